import random
import ../rules/drips { hazards }
import ../rules/food { StackingOrder }
import ../rules/safe_foods { advice_for }
import ../rules/sketch { random_cooler, stocked }
import ../rules/spaces { Lease }

fn words_at(cooler: Cooler, at: Size) -> Text {
  describe_advice(advice_for(cooler.spaces, cooler.order, at))
}

// The foods that a reader would take these words to allow.
fn foods_meant(words: Str, order: StackingOrder) -> List<Food> {
  if words.starts_with("Safe for any food.") { return order.foods }
  (before, some(after)) = words.cut_text(" through ") else return foods_named(words, order)
  ([first], [last]) =
    (foods_named(before, order), foods_named(after, order)) else panic("a run has two ends")
  order.foods[order.rank(first)..order.rank(last) + 1]
}

fn foods_named(words: Str, order: StackingOrder) -> List<Food> {
  order.foods.filter(food => words.contains(food.label.lower_ascii()))
}

test "a food is called safe exactly when a bin of it there would be in no hazard" (seed: u64) {
  var rng = random.new(seed)
  cooler = random_cooler(edit rng)
  for at, space in cooler.spaces {
    if not space.is_reserved() { continue }
    harmless = cooler.order.foods.filter(food => {
      var tried = copy cooler.spaces
      tried[at].lease = stocked(food).lease
      hazards(tried, cooler.order).all(hazard => hazard.from != at and hazard.to != at)
    })

    expect foods_meant(words_at(cooler, at), cooler.order) == harmless
  }
}

test "filling any spaces as their labels allow, where they have no warning, makes no hazard" (
  seed: u64,
) {
  var rng = random.new(seed)
  var cooler = random_cooler(edit rng)
  for at in 0..cooler.spaces.size {
    if rng.below(3) == 0 { cooler.paint(at, :lease(Lease { tenant: 0 })) }
  }

  var filled = copy cooler.spaces
  for at, space in cooler.spaces {
    if not space.is_reserved() or rng.below(4) == 0 { continue }
    words = words_at(cooler, at)
    allowed = foods_meant(words, cooler.order)
    if words.contains("Ask the manager") or allowed.is_empty() { continue }
    filled[at].lease = stocked(allowed[rng.below(allowed.size)]).lease
  }

  before = hazards(cooler.spaces, cooler.order)
  expect hazards(filled, cooler.order).all(hazard => before.has(hazard))
}
