// Moving a bin by hand, either by dragging it or by picking it up and putting it down.
import page
import extra/sortable/dragging { Point }
import ../rules/moves { Objection, objection_to }
import ../rules/spaces { Place }
import ./kitchen
import ./pointing { tile_id }

// A bin stays in the hand only as long as the cooler is at this revision.
data Grip { at: Size, revision: Int }

var grip: Grip? = none

live drag = dragging.drag<Place>(
  on.lift: pick_up(value),
  on.follow: follow_pointer(),
  on.drop: drop(),
  on.cancel: @grip = none,
)

pub live held: Size? = if @grip is some(it) and it.revision == kitchen.revision {
  it.at
} else {
  none
}

pub live dragged_to: Point? = if @drag.is_lifted and @held is not none {
  @drag.pointer
} else {
  none
}

// For each space, what would be wrong with putting the held bin there.
pub live objections: List<Objection?> = if @held is some(from) {
  List.filled_by(
    kitchen.cooler.spaces.size,
    to => objection_to(kitchen.cooler.spaces, kitchen.cooler.order, :swap(from, to)),
  )
} else {
  []
}

pub fn press(place: Place, handle: EventHandle) { @drag.begin(place, handle) }

pub fn choose(place: Place) {
  if @held is none { pick_up(place) } else { put_down(place) }
}

pub fn let_go() { @grip = none }

fn pick_up(place: Place) {
  @grip = none
  at = kitchen.cooler.position_of(place) else return
  if kitchen.cooler.spaces[at].bin() is not none { @grip = Grip { at, revision: kitchen.revision } }
}

// A move that isn't safe is allowed, since the manager may be recording what someone has done.
fn put_down(place: Place) {
  from = @held else return
  to = kitchen.cooler.position_of(place) else return
  @grip = none
  kitchen.change(cooler => cooler.make(:swap(from, to)))
}

fn follow_pointer() { pointing.look_at(place_under(@drag.pointer) else return) }

fn drop() {
  if place_under(@drag.pointer) is some(place) { put_down(place) }
  @grip = none
}

fn place_under(point: Point) -> Place? {
  for space in kitchen.cooler.spaces {
    box = page.rect("#{tile_id(space.place)}") else continue
    if 0.0 <= point.x - box.x < box.width and 0.0 <= point.y - box.y < box.height {
      return space.place
    }
  }

  none
}
