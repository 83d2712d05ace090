// Which spaces the manager is looking at.
import ../rules/spaces { Place }
import ./kitchen

var lit: List<Place> = []
var lit_at_revision = 0

// The spaces that a problem or a proposed move is about. A change may take that row away from under
// the pointer, so it puts the light out.
pub live spotlight: List<Place> = if @lit_at_revision == kitchen.revision { @lit } else { [] }

pub fn shine_on(places: List<Place>) { (@lit, @lit_at_revision) = (places, kitchen.revision) }
