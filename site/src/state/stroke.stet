// Painting by a drag. A stroke paints the space that's pressed, and then each one that the hand
// moves on. Coming under the pointer isn't enough, since the page may move while the hand is still.
import ../rules/spaces { Place }
import ./kitchen
import ./painting

// A hand that moves the pointer no more than this many pixels either way has only slipped.
const max_slip = 4.0

type Phase =
  // No stroke is under way.
  | lifted
  // The space under the pointer has had its paint.
  | painted
  // The pointer is on a space that hasn't, and the hand has moved this far since it came there.
  | arrived(across: F64, down: F64)

var phase = Phase.lifted

// The cooler's revision just after this stroke last changed it, if it has.
var own_revision: Int? = none

pub fn press(place: Place) {
  @own_revision = none
  paint_space(place)
}

pub fn arrive() {
  if @phase is not :lifted { @phase = :arrived(0.0, 0.0) }
}

pub fn slide(place: Place, dx: F64, dy: F64) {
  :arrived(across, down) = @phase else return
  is_slip = max((across + dx).abs(), (down + dy).abs()) <= max_slip
  if is_slip { @phase = :arrived(across + dx, down + dy) } else { paint_space(place) }
}

task lift {
  loop {
    await Window.wait_for(["pointerup", "pointercancel", "contextmenu", "blur"])
    @phase = :lifted
  }
}

// A whole stroke is one step for Undo, unless something else changes the cooler partway.
fn paint_space(place: Place) {
  @phase = :painted
  is_unbroken = @own_revision == kitchen.revision
  if painting.paint(place, extends_step: is_unbroken) { @own_revision = kitchen.revision }
}
