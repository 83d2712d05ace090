// The small marks that stand for a food or a tenant, wherever it's named.
import icons { Icon }
import ../rules/census { Account }
import ../rules/food { Food }
import ../rules/spaces { max_tenants }

pub view FoodIcon(food: Food) {
  <Icon class="food-icon" data-food={food} name={drawing_of(food)}/>
}

table drawing_of(food: Food) -> icons.Drawing {
  :ready       => icons.sandwich
  :produce     => icons.carrot
  :seafood     => icons.fish
  :whole_cuts  => icons.beef
  :eggs        => icons.egg
  :ground_meat => icons.hamburger
  :poultry     => icons.drumstick
}

// A removed tenant's color may be someone else's by now, so they get the gray that follows the
// twelve.
pub fn color_of(holder: Account) -> Int {
  if holder.is_removed { max_tenants } else { holder.tenant.id }
}

// With no tenant, it's the hollow dot of a vacant space.
pub view TenantDot(id: Int?) {
  <span class="tenant-dot" data-tenant={id}></span>
}
