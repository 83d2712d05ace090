// The shape of each rack, and the spaces that follow from it.
import ./spaces { Headroom, Place, RackLetter, Space }

pub const max_columns = 6
pub const max_shelves = 7
pub const max_spaces = RackLetter.all.size * max_columns * max_shelves

pub type Columns = Int where 1 <= it <= max_columns

// `shelves` has each shelf's headroom, from the top down.
pub data Rack { key letter: RackLetter, name: Text = "", columns: Columns, shelves: List<Headroom> }
  where 1 <= shelves.size <= max_shelves

pub fn Rack.standard(letter: RackLetter) -> Rack {
  Rack { letter, columns: 4, shelves: [12, 12, 12, 12, 18] }
}

pub spec fn Rack.has(self, place: Place) -> Bool {
  place.rack == @letter and place.column < @columns and place.shelf < @shelves.size
}

// Each space is on one of the racks' shelves, and has that shelf's headroom.
pub spec fn are_in_racks(spaces: [Space], racks: [Rack]) -> Bool {
  every space in spaces {
    any rack in racks {
      rack.has(space.place) and space.headroom == rack.shelves[space.place.shelf]
    }
  }
}

pub spec fn has_space_at(spaces: [Space], place: Place) -> Bool {
  any space in spaces { space.place == place }
}

pub spec fn are_in_letter_order(racks: [Rack]) -> Bool {
  every later, rack in racks {
    every earlier in 0..later { Int(racks[earlier].letter) < Int(rack.letter) }
  }
}

// Places go by rack, then by column, and then by shelf.
spec fn comes_before(place: Place, rack: RackLetter, column: Int, shelf: Int) -> Bool {
  if place.rack != rack { return Int(place.rack) < Int(rack) }
  if place.column != column { place.column < column } else { place.shelf < shelf }
}

pub spec fn are_in_place_order(spaces: [Space]) -> Bool {
  every later, space in spaces {
    every earlier in 0..later {
      comes_before(spaces[earlier].place, space.place.rack, space.place.column, space.place.shelf)
    }
  }
}

// The racks' spaces, all vacant, in the order that spaces.stet describes.
pub fn bare_spaces(racks: [Rack]) -> List<Space> {
  claim result.size <= racks.size * max_columns * max_shelves
  claim every space in result { space.lease is none and not space.has_tray }
  claim are_in_racks(result, racks)
  claim every rack in racks {
    every place: Place {
      if rack.has(place) { has_space_at(result, place) }
    }
  }

  claim if are_in_letter_order(racks) { are_in_place_order(result) }

  var bare = List<Space>()
  spec var done = 0
  for rack in racks {
    for column in 0..rack.columns {
      for shelf, headroom in rack.shelves {
        invariant is_listed_up_to(bare, racks, done, column, shelf)

        bare.push(Space { place: Place { rack: rack.letter, shelf, column }, headroom })
      }
    }

    spec done += 1
  }

  bare
}

// What `bare_spaces` has listed when it comes to this column and shelf of `racks[at]`.
spec fn is_listed_up_to(bare: [Space], racks: [Rack], at: Int, column: Int, shelf: Int) -> Bool {
  0 <= at <= racks.size
    and bare.size <= (at * max_columns + column) * max_shelves + shelf
    and (every space in bare { space.lease is none and not space.has_tray })
    and are_in_racks(bare, racks)
    and (every earlier, rack in racks {
      every place: Place {
        if rack.has(place)
            and (earlier < at
              or (earlier == at and comes_before(place, rack.letter, column, shelf))) {
          has_space_at(bare, place)
        }
      }
    })
    and if are_in_letter_order(racks) {
      are_in_place_order(bare)
        and (at == racks.size
          or every space in bare { comes_before(space.place, racks[at].letter, column, shelf) })
    }
}

// A place that was there before has the same tenant, bin and tray, and a new one is vacant wire.
pub spec fn keeps_contents(before: [Space], after: [Space]) -> Bool {
  every space in after {
    (every was in before {
      was.place != space.place or (space.lease == was.lease and space.has_tray == was.has_tray)
    }) and (has_space_at(before, space.place) or (space.lease is none and not space.has_tray))
  }
}

// The racks' spaces, each with the tray and the lease that its place had before.
pub fn refitted(racks: [Rack], before: [Space]) -> List<Space> {
  claim if are_in_place_order(before) { keeps_contents(before, result) }

  bare_spaces(racks).map(bare => {
    kept = before.first_where(space => space.place == bare.place) else bare
    Space { ..bare, has_tray: kept.has_tray, lease: kept.lease }
  })
}

// Whether the racks are in order of their letters, and these are just their spaces.
pub fn is_laid_out(racks: [Rack], spaces: [Space]) -> Bool {
  claim if result { are_in_letter_order(racks) and spaces.size <= max_spaces }
  claim if result { are_in_place_order(spaces) and are_in_racks(spaces, racks) }
  claim if result {
    every rack in racks {
      every place: Place {
        if rack.has(place) { has_space_at(spaces, place) }
      }
    }
  }

  for at in 1..racks.size {
    invariant at > racks.size or Int(racks[at - 1].letter) >= at - 1

    if Int(racks[at - 1].letter) >= Int(racks[at].letter) { return false }
  }

  bare_spaces(racks) == spaces.map(space => Space { ..space, has_tray: false, lease: none })
}

pub type Direction = up | down | left | right

// The next place that way, which may be in the next rack. It's none at the edge of the cooler.
pub fn neighbor(racks: [Rack], place: Place, direction: Direction) -> Place? {
  at = try racks.find_where(rack => rack.letter == place.rack)
  (shelf, column) = (place.shelf, place.column)
  match direction {
    :up if shelf > 0 => Place { ..place, shelf: shelf - 1 }
    :down if shelf + 1 < racks[at].shelves.size => Place { ..place, shelf: shelf + 1 }
    :left if column > 0 => Place { ..place, column: column - 1 }
    :left if at > 0 => racks[at - 1].nearest_place(shelf, max_columns)
    :right if column + 1 < racks[at].columns => Place { ..place, column: column + 1 }
    :right if at + 1 < racks.size => racks[at + 1].nearest_place(shelf, 0)
    else => none
  }
}

fn Rack.nearest_place(self, shelf: Size, column: Size) -> Place {
  Place { rack: @letter, shelf: min(shelf, @shelves.size - 1), column: min(column, @columns - 1) }
}
