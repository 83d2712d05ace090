// Which spaces the manager is looking at.
import ../rules/spaces { Place }
import ./kitchen

var lit: List<Place> = []
var lit_at_revision = 0
var last_seen: Place? = none

// The space that last had the pointer or the focus, if it's still there.
pub live current: Size? = if @last_seen is some(place) {
  kitchen.cooler.position_of(place)
} else {
  none
}

// The spaces that a problem or a proposed move is about. A change may take that row away from under
// the pointer, so it puts the light out.
pub live spotlight: List<Place> = if @lit_at_revision == kitchen.revision { @lit } else { [] }

pub fn tile_id(place: Place) -> HtmlName { "space-{place.code()}" }

pub fn shine_on(places: List<Place>) { (@lit, @lit_at_revision) = (places, kitchen.revision) }

pub fn look_at(place: Place) { @last_seen = place }
