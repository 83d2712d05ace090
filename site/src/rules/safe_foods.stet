// Which foods could be put in an empty space.
import ./drips { is_hazard }
import ./food { Food, StackingOrder }
import ./spaces { Bin, Lease, Space }

// A bin's owner and size make no difference to a hazard.
spec fn with_bin(spaces: [Space], at: Size, food: Food) -> [Space] {
  require at < spaces.size

  var stocked: List<Space> = spaces
  stocked[at].lease = Lease { tenant: 0, bin: Bin { food, size: :pan } }
  stocked
}

// A bin of this food, put there now, would be at neither end of a hazard.
pub spec fn is_safe_for(spaces: [Space], order: StackingOrder, at: Size, food: Food) -> Bool {
  at < spaces.size and every other: Size {
    not is_hazard(with_bin(spaces, at, food), order, at, other)
      and not is_hazard(with_bin(spaces, at, food), order, other, at)
  }
}
