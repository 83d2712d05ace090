// drips.stet goes by neighbors in the list of spaces. This proves what that means in any cooler, by
// the racks, columns and shelves that are on the labels.
import ./cooler { Cooler }
import ./drips { Hazard, hazards, is_exposed }
import ./racks { has_space_at, max_shelves }
import ./spaces { Place, Space, is_lowest }

spec fn is_above(upper: Place, lower: Place) -> Bool {
  upper.rack == lower.rack and upper.column == lower.column and upper.shelf < lower.shelf
}

// The order of the list plays no part in this.
spec fn can_drip_on(spaces: [Space], upper: Space, lower: Space) -> Bool {
  is_above(upper.place, lower.place) and not upper.has_tray and every between in spaces {
    if is_above(upper.place, between.place) and is_above(between.place, lower.place) {
      not between.has_tray and between.bin() is none
    }
  }
}

pub proof fn next_space_is_underneath(cooler: Cooler, at: Size) {
  require at < cooler.spaces.size

  spec here = cooler.spaces[at].place

  // The floor is under each rack's bottom shelf, and under no other.
  claim every rack in cooler.racks {
    if rack.letter == here.rack {
      is_lowest(cooler.spaces, at) == (here.shelf + 1 == rack.shelves.size)
    }
  }

  claim if not is_lowest(cooler.spaces, at) {
    is_above(here, cooler.spaces[at + 1].place)
      and cooler.spaces[at + 1].place.shelf == here.shelf + 1
  }

  // A shelf that isn't the bottom one has a space under it somewhere in the list.
  if here.shelf < max_shelves {
    below = Place { ..here, shelf: here.shelf + 1 }
    prove every rack in cooler.racks {
      if rack.has(below) { has_space_at(cooler.spaces, below) }
    }
  }
}

pub proof fn drips_fall_straight_down(cooler: Cooler, from: Size, to: Size) {
  require from < cooler.spaces.size and to < cooler.spaces.size

  spec upper = cooler.spaces[from]
  spec lower = cooler.spaces[to]

  claim is_exposed(cooler.spaces, from, to) == can_drip_on(cooler.spaces, upper, lower)

  claim hazards(cooler.spaces, cooler.order).has(Hazard { from, to })
    == (can_drip_on(cooler.spaces, upper, lower)
      and upper.bin() is some(source)
      and lower.bin() is some(target)
      and cooler.order.rank(source.food) > cooler.order.rank(target.food))
}
