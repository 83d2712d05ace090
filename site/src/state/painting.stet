// The tool in the manager's hand, and the stroke that's under way.
import ../rules/brush { Brush }
import ../rules/food { Food }
import ../rules/spaces { Bin, BinSize, Lease, Place, TenantId }
import ./kitchen
import ./moving

pub table Tool | label: Str   | hint: Str {
  paint        | "Paint"      | "Choose a tenant and what they keep, and then click or drag across spaces."
  move         | "Move"       | "Drag a bin, or click it and then its new space. The safe ones turn green."
  tray         | "Solid tray" | "Click or drag to lay trays. A tray goes under the bin in its space."
  wire         | "Wire shelf" | "Click or drag to take trays away."
  vacate       | "Vacate"     | "Click or drag to take spaces back from their tenants."
}

// A hand that moves the pointer no more than this many pixels either way has only slipped.
const max_slip = 4.0

// `revision` is the cooler's, just after this stroke last changed it. `travel` is how far the hand
// has moved the pointer on the space that it's over, until that space is painted.
data Stroke { revision: Int? = none, travel: (F64, F64)? = none }

pub var tool = Tool.paint
pub var food: Food? = Food.poultry
pub var size = BinSize.tub
var chosen_tenant: TenantId = 0
var stroke: Stroke? = none

// The one that was chosen may have been removed since.
pub live tenant = kitchen.cooler.tenant(@chosen_tenant) else kitchen.cooler.tenants.first()

// There's nothing to paint with until the kitchen has a tenant.
pub live brush: Brush? = match @tool {
  :paint => @tenant.map(it => Brush.lease(Lease { tenant: it.id, bin: @bin }))
  :move => none
  :tray => Brush.tray
  :wire => Brush.wire
  :vacate => Brush.vacate
}

live bin = @food.map(it => Bin { food: it, size: @size })

pub fn choose_tool(chosen: Tool) {
  @tool = chosen
  moving.let_go()
}

pub fn choose_tenant(id: TenantId) {
  @chosen_tenant = id
  choose_tool(:paint)
}

pub fn choose_food(chosen: Food?) {
  @food = chosen
  choose_tool(:paint)
}

pub fn choose_size(chosen: BinSize) {
  @size = chosen
  choose_tool(:paint)
}

// Returns whether the space changed.
pub fn paint(place: Place, extends_step: Bool = false) -> ignorable Bool {
  loaded = @brush else return false
  at = kitchen.cooler.position_of(place) else return false
  kitchen.change(cooler => cooler.paint(at, loaded), extends_step: extends_step)
}

pub fn begin_stroke(place: Place) {
  @stroke = Stroke {}
  continue_stroke(place)
}

// This paints nothing yet, since the page may have moved under a pointer that's at rest.
pub fn enter_space() {
  if edit @stroke is some(stroke) { stroke.travel = (0.0, 0.0) }
}

pub fn drag_over(place: Place, dx: F64, dy: F64) {
  edit current = @stroke else return
  (across, down) = current.travel else return
  if max((across + dx).abs(), (down + dy).abs()) <= max_slip {
    current.travel = (across + dx, down + dy)
  } else {
    current.travel = none
    continue_stroke(place)
  }
}

// A whole stroke is one step for Undo, unless something else changes the cooler partway.
fn continue_stroke(place: Place) {
  is_unbroken = (@stroke else return).revision == kitchen.revision
  if paint(place, extends_step: is_unbroken) { @stroke = Stroke { revision: kitchen.revision } }
}

task end_stroke {
  loop {
    await Window.wait_for(["pointerup", "pointercancel", "contextmenu", "blur"])
    @stroke = none
  }
}
