// Which foods could be put in an empty space.
import ./drips { is_exposed, is_hazard, nearest_above, trace_drip }
import ./food { Food, StackingOrder, ranks_are_positions }
import ./spaces { Bin, Lease, Space }

// A bin's owner and size make no difference to a hazard.
spec fn with_bin(spaces: [Space], at: Size, food: Food) -> [Space] {
  require at < spaces.size

  var stocked: List<Space> = spaces
  stocked[at].lease = Lease { tenant: 0, bin: Bin { food, size: :pan } }
  stocked
}

// A bin of this food, put there now, would be at neither end of a hazard.
pub spec fn is_safe_for(spaces: [Space], order: StackingOrder, at: Size, food: Food) -> Bool {
  opaque

  at < spaces.size and every other: Size {
    not is_hazard(with_bin(spaces, at, food), order, at, other)
      and not is_hazard(with_bin(spaces, at, food), order, other, at)
  }
}

pub fn safe_foods(spaces: [Space], order: StackingOrder, at: Size) -> List<Food> {
  require at < spaces.size
  claim every food: Food { result.has(food) == is_safe_for(spaces, order, at, food) }

  // They're a run of the kitchen's order, so they can be given by its ends.
  claim if result.first() is some(first) {
    every step, food in result { order.foods.get(order.rank(first) + step) == food }
  }

  first_rank = food_over(spaces, at).map(food => order.rank(food)) else 0
  end_rank = food_under(spaces, at).map(food => order.rank(food) + 1) else order.foods.size
  prove every food: Food {
    is_safe_for(spaces, order, at, food) == (first_rank <= order.rank(food) < end_rank)
  } by {
    neighbors_decide(spaces, order, at, food)
  }

  proof ranks_are_positions(order)
  if first_rank < end_rank { order.foods[first_rank..end_rank] } else { [] }
}

// What the page says of an empty rented space.
pub data Advice { safe_foods: List<Food>, needs_warning: Bool }

// The warning is for where a drip could pass between this space and an empty rented one, since the
// safe foods of each hold only while the other stays empty. Where no food is safe, there's nothing
// to warn of.
pub fn advice_for(spaces: [Space], order: StackingOrder, at: Size) -> Advice {
  require at < spaces.size
  claim result.safe_foods == safe_foods(spaces, order, at)
  claim result.needs_warning
    == ((any food: Food { is_safe_for(spaces, order, at, food) }) and any other, space in spaces {
      space.is_reserved() and (is_exposed(spaces, other, at) or is_exposed(spaces, at, other))
    })

  foods = safe_foods(spaces, order, at)
  needs_warning = not foods.is_empty() and shares_a_drip_with_reserved(spaces, at)
  Advice { safe_foods: foods, needs_warning }
}

fn shares_a_drip_with_reserved(spaces: [Space], at: Size) -> Bool {
  require at < spaces.size

  // A rented space either has a bin, which stops any drip from higher up, or is empty.
  rented = nearest_above(spaces, at, space => space.lease is not none)
  if rented is some(above) and spaces[above].is_reserved() { return true }
  spaces[at + 1..trace_drip(spaces, at).to + 1].any(space => space.is_reserved())
}

// The food that drips into this space.
fn food_over(spaces: [Space], at: Size) -> Food? {
  require at < spaces.size
  claim every food: Food {
    (result == food) == any from: Size {
      is_exposed(spaces, from, at) and spaces[from].bin()?.food == food
    }
  }

  from = try nearest_above(spaces, at, space => space.bin() is not none)
  spaces[from].bin()?.food
}

// The food that a bin in this space would drip on.
fn food_under(spaces: [Space], at: Size) -> Food? {
  require at < spaces.size
  claim every food: Food {
    (result == food) == any to: Size {
      is_exposed(spaces, at, to) and spaces[to].bin()?.food == food
    }
  }

  drip = trace_drip(spaces, at)
  if drip.lands_on == :bin { spaces[drip.to].bin()?.food } else { none }
}

proof fn neighbors_decide(spaces: [Space], order: StackingOrder, at: Size, food: Food) {
  require at < spaces.size <= Size.max_items()

  spec is_endangered = food_over(spaces, at) is some(upper) and order.belongs_below(upper, food)
  spec endangers = food_under(spaces, at) is some(lower) and order.belongs_below(food, lower)
  claim is_safe_for(spaces, order, at, food) == not (is_endangered or endangers)

  stocked = with_bin(spaces, at, food)
  prove every from: Size {
    is_exposed(stocked, from, at) == is_exposed(spaces, from, at)
  }

  prove every to: Size { is_exposed(stocked, at, to) == is_exposed(spaces, at, to) }
}

// `now` is the empty rented space at `at`, whose label has no warning, with a bin that it allows.
spec fn is_filled_as_labeled(spaces: [Space], order: StackingOrder, at: Size, now: Space) -> Bool {
  at < spaces.size <= Size.max_items()
    and spaces[at].is_reserved()
    and now == Space { ..spaces[at], lease: now.lease }
    and now.bin() is some(bin)
    and advice_for(spaces, order, at).safe_foods.has(bin.food)
    and not advice_for(spaces, order, at).needs_warning
}

// However many tenants follow their labels, any hazard was there before.
pub proof fn following_labels_makes_no_hazard(
  before: [Space],
  after: [Space],
  order: StackingOrder,
  from: Size,
  to: Size,
) {
  require after.size == before.size <= Size.max_items()
  require every at, now in after {
    now == before[at] or is_filled_as_labeled(before, order, at, now)
  }

  claim if is_hazard(after, order, from, to) { is_hazard(before, order, from, to) }

  if not is_hazard(after, order, from, to) { return }
  prove is_exposed(before, from, to)
  (some(upper), some(lower)) = (after[from].bin(), after[to].bin()) else return

  // If both had been filled, both would have had the warning. So one was judged against the other.
  if after[from] != before[from] {
    prove is_safe_for(before, order, from, upper.food)
    prove after[to] == before[to]
    prove is_hazard(with_bin(before, from, upper.food), order, from, to)
  } else if after[to] != before[to] {
    prove is_safe_for(before, order, to, lower.food)
    prove is_hazard(with_bin(before, to, lower.food), order, from, to)
  }
}

pub proof fn trays_keep_food_safe(
  before: [Space],
  after: [Space],
  order: StackingOrder,
  at: Size,
  food: Food,
) {
  require after.size == before.size <= Size.max_items() and is_safe_for(before, order, at, food)
  require every each, was in before {
    after[each].place == was.place
      and after[each].lease == was.lease
      and (after[each].has_tray or not was.has_tray)
  }

  claim is_safe_for(after, order, at, food)

  prove every from: Size {
    every to: Size {
      if is_exposed(with_bin(after, at, food), from, to) {
        is_exposed(with_bin(before, at, food), from, to)
      }
    }
  }
}
