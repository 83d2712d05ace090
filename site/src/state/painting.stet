// The tool in the manager's hand, and what it paints with.
import ../rules/brush { Brush }
import ../rules/food { Food }
import ../rules/spaces { Bin, BinSize, Lease, Place, TenantId }
import ./kitchen
import ./moving

pub table Tool | label: Str   | hint: Str {
  paint        | "Paint"      | "Choose a tenant and what they keep, and then click or drag across spaces."
  move         | "Move"       | "Drag a bin, or click it and then its new space. The safe ones turn green."
  tray         | "Solid tray" | "Click or drag to lay trays. A tray goes under the bin in its space."
  wire         | "Wire shelf" | "Click or drag to take trays away."
  vacate       | "Vacate"     | "Click or drag to take spaces back from their tenants."
}

pub var tool = Tool.paint
pub var food: Food? = Food.poultry
pub var size = BinSize.tub
var chosen_tenant: TenantId = 0

// The one that was chosen may have been removed since.
pub live tenant = kitchen.cooler.tenant(@chosen_tenant) else kitchen.cooler.tenants.first()

// There's nothing to paint with until the kitchen has a tenant.
pub live brush: Brush? = match @tool {
  :paint => @tenant.map(it => Brush.lease(Lease { tenant: it.id, bin: @bin }))
  :move => none
  :tray => Brush.tray
  :wire => Brush.wire
  :vacate => Brush.vacate
}

live bin = @food.map(it => Bin { food: it, size: @size })

pub fn choose_tool(chosen: Tool) {
  @tool = chosen
  moving.let_go()
}

pub fn choose_tenant(id: TenantId) {
  @chosen_tenant = id
  choose_tool(:paint)
}

pub fn choose_food(chosen: Food?) {
  @food = chosen
  choose_tool(:paint)
}

pub fn choose_size(chosen: BinSize) {
  @size = chosen
  choose_tool(:paint)
}

// Returns whether the space changed.
pub fn paint(place: Place, extends_step: Bool = false) -> ignorable Bool {
  loaded = @brush else return false
  at = kitchen.cooler.position_of(place) else return false
  kitchen.change(cooler => cooler.paint(at, loaded), extends_step: extends_step)
}
