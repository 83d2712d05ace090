// The shape of each rack, and the spaces that follow from it.
import ./spaces { Headroom, Place, RackLetter, Space }

pub const max_columns = 6
pub const max_shelves = 7

pub type Columns = Int where 1 <= it <= max_columns

// `shelves` has each shelf's headroom, from the top down.
pub data Rack { key letter: RackLetter, name: Text = "", columns: Columns, shelves: List<Headroom> }
  where 1 <= shelves.size <= max_shelves

pub fn Rack.standard(letter: RackLetter) -> Rack {
  Rack { letter, columns: 4, shelves: [12, 12, 12, 12, 18] }
}

// The racks' spaces, all vacant, in the order that spaces.stet describes.
pub fn bare_spaces(racks: [Rack]) -> List<Space> {
  var bare = List<Space>()
  for rack in racks {
    for column in 0..rack.columns {
      for shelf, headroom in rack.shelves {
        bare.push(Space { place: Place { rack: rack.letter, shelf, column }, headroom })
      }
    }
  }

  bare
}

// The racks' spaces, each with the tray and the lease that its place had before.
pub fn refitted(racks: [Rack], before: [Space]) -> List<Space> {
  bare_spaces(racks).map(bare => {
    kept = before.first_where(space => space.place == bare.place) else bare
    Space { ..bare, has_tray: kept.has_tray, lease: kept.lease }
  })
}

// Whether the racks are in order of their letters, and these are just their spaces.
pub fn is_laid_out(racks: [Rack], spaces: [Space]) -> Bool {
  for at in 1..racks.size {
    if Int(racks[at - 1].letter) >= Int(racks[at].letter) { return false }
  }

  bare_spaces(racks) == spaces.map(space => Space { ..space, has_tray: false, lease: none })
}

pub type Direction = up | down | left | right

// The next place that way, which may be in the next rack. It's none at the edge of the cooler.
pub fn neighbor(racks: [Rack], place: Place, direction: Direction) -> Place? {
  at = try racks.find_where(rack => rack.letter == place.rack)
  (shelf, column) = (place.shelf, place.column)
  match direction {
    :up if shelf > 0 => Place { ..place, shelf: shelf - 1 }
    :down if shelf + 1 < racks[at].shelves.size => Place { ..place, shelf: shelf + 1 }
    :left if column > 0 => Place { ..place, column: column - 1 }
    :left if at > 0 => racks[at - 1].nearest_place(shelf, max_columns)
    :right if column + 1 < racks[at].columns => Place { ..place, column: column + 1 }
    :right if at + 1 < racks.size => racks[at + 1].nearest_place(shelf, 0)
    else => none
  }
}

fn Rack.nearest_place(self, shelf: Size, column: Size) -> Place {
  Place { rack: @letter, shelf: min(shelf, @shelves.size - 1), column: min(column, @columns - 1) }
}
