// Whether a bin is in the kitchen's order with its whole column, and not just with the bins that a
// drip would reach.
import ./drips { is_open_below, nearest_above, stops_drips }
import ./food { StackingOrder }
import ./spaces { Space }

// The food in `from` is above one that it belongs below. Other bins may be between them, but no
// tray.
spec fn is_out_of_order(spaces: [Space], order: StackingOrder, from: Size, to: Size) -> Bool {
  from < to < spaces.size
    and (every at in from..to { is_open_below(spaces, at) })
    and spaces[from].bin() is some(upper)
    and spaces[to].bin() is some(lower)
    and order.rank(upper.food) > order.rank(lower.food)
}

pub spec fn is_in_order(spaces: [Space], order: StackingOrder, at: Size) -> Bool {
  opaque

  every other: Size {
    not is_out_of_order(spaces, order, at, other) and not is_out_of_order(spaces, order, other, at)
  }
}

pub fn is_misplaced(spaces: [Space], order: StackingOrder, at: Size) -> Bool {
  require at < spaces.size
  claim result == not is_in_order(spaces, order, at)

  food = spaces[at].bin()?.food else return false
  too_high = nearest_above(spaces, at, space => {
    space.bin() is some(upper) and order.belongs_below(upper.food, food)
  })

  if too_high is not none { return true }
  for below in at + 1..spaces.size {
    if stops_drips(spaces, below - 1) { break }
    if spaces[below].bin() is some(lower) and order.belongs_below(food, lower.food) { return true }
  }

  false
}
