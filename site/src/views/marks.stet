// The small marks that stand for a food or a tenant, wherever it's named.
import icons { Icon }
import ../rules/food { Food }
import ../rules/spaces { TenantId }

pub view FoodIcon(food: Food) {
  <Icon class="food-icon" data-food={food} name={drawing_of(food)}/>
}

table drawing_of(food: Food) -> icons.Drawing {
  :ready       => icons.sandwich
  :produce     => icons.carrot
  :seafood     => icons.fish
  :whole_cuts  => icons.beef
  :eggs        => icons.egg
  :ground_meat => icons.hamburger
  :poultry     => icons.drumstick
}

// With no tenant, it's the hollow dot of a vacant space.
pub view TenantDot(id: TenantId?) {
  <span class="tenant-dot" data-tenant={id}></span>
}
