import random
import ./food { Food }
import ./moves { objection_to }
import ./sketch { empty, rack_of, random_cooler, stocked, vacant }
import ./spaces { Bin, BinSize, Lease }

const usual = StackingOrder.usual()

test "a cooler with nothing wrong needs no moves" {
  expect plan([], usual).is_empty()
  expect plan(rack_of([[stocked(:ready), vacant(), stocked(:poultry)]]), usual).is_empty()
}

test "two bins that are the wrong way up are swapped" {
  expect plan(rack_of([[stocked(:poultry), stocked(:ready, tenant: 1)]]), usual) == [:swap(0, 1)]
}

test "a tenant's own empty space is tried before a vacant one, and a neighbor's is left alone" {
  rack =
    rack_of([[stocked(:poultry), stocked(:ready, tenant: 1)], [empty(2)], [vacant()], [empty(0)]])
  expect plan(rack, usual) == [:swap(0, 4)]
  expect plan(rack[..4], usual) == [:swap(0, 3)]
  expect plan(rack[..3], usual) == [:swap(0, 1)]
}

test "one swap that clears two hazards is better than two moves" {
  rack =
    rack_of([[stocked(:poultry), stocked(:eggs)], [stocked(:eggs), stocked(:ready)], [vacant()]])
  expect plan(rack, usual) == [:swap(0, 3)]
}

test "a tray is proposed when the only swap would cost someone headroom" {
  rack = rack_of([[stocked(:poultry), stocked(:ready, tenant: 1, headroom: 18)]])
  expect plan(rack, usual) == [:add_tray(0)]
}

test "a bin that's too tall is moved if there's room, and otherwise left" {
  bucket = stocked(:produce, size: :bucket)
  expect plan(rack_of([[bucket, vacant(headroom: 15)]]), usual) == [:swap(0, 1)]
  expect plan(rack_of([[bucket, vacant(headroom: 14)]]), usual).is_empty()
}

test "two buckets don't take turns at the only space that's tall enough" {
  rack = rack_of([[stocked(:eggs, size: :bucket), stocked(:eggs, size: :bucket, headroom: 15)]])
  expect plan(rack, usual).is_empty()
}

test "a tall bin that had nowhere to go is moved once another has made way" {
  (poultry, ready) = (stocked(:poultry, size: :bucket), stocked(:ready, size: :bucket))
  in_the_way = stocked(:ready, tenant: 1, size: :bucket)
  blocked_there = rack_of([
    [poultry],
    [empty(0, headroom: 18), in_the_way],
    [vacant(headroom: 18), stocked(:ready)],
  ])
  expect plan(blocked_there, usual) == [:swap(2, 3), :swap(0, 1)]

  blocked_here = rack_of([
    [ready, in_the_way],
    [stocked(:poultry, headroom: 18)],
    [stocked(:poultry, tenant: 1, headroom: 18)],
  ])
  expect plan(blocked_here, usual) == [:swap(1, 3), :swap(0, 2)]
}

test "poultry isn't moved over a neighbor's empty space" {
  rack = rack_of([[stocked(:poultry), stocked(:ready)], [vacant(), empty(1)]])
  expect plan(rack, usual) == [:swap(1, 2)]
}

test "a neighbor isn't handed an empty space that's safe for less than theirs was" {
  rack = rack_of([[stocked(:poultry), stocked(:ready, headroom: 18), empty(1)]])
  expect plan(rack, usual) == [:add_tray(0)]
}

test "a bin may go to its tenant's own empty space, whatever is safe in the one that it leaves" {
  rack = rack_of([[stocked(:poultry), stocked(:ready)], [empty(0), stocked(:poultry)]])
  expect plan(rack, usual) == [:swap(0, 2)]
}

test "ready-to-eat food isn't moved under a neighbor's empty space" {
  rack = rack_of([[stocked(:poultry), stocked(:ready)], [empty(1), vacant()]])
  expect plan(rack, usual) == [:swap(0, 3)]
  expect not may_propose(rack, usual, :swap(1, 3))
}

test "produce isn't moved under poultry, though another bin would be between them" {
  rack = rack_of([
    [stocked(:produce), stocked(:ready), stocked(:ready)],
    [stocked(:poultry), stocked(:ready), vacant()],
  ])
  expect plan(rack, usual)[0] == :swap(0, 2)
  check_plan(rack, usual)
}

fn random_space(edit rng: random.Rng) -> Space {
  bin = Bin { food: Food.all[rng.below(7)], size: BinSize.all[rng.below(3)] }
  lease: Lease? = match rng.below(6) {
    0 => none
    1 => Lease { tenant: rng.below(3) }
    else => Lease { tenant: rng.below(3), bin }
  }

  Space { ..vacant(headroom: 8 + 4 * rng.below(3)), has_tray: rng.below(8) == 0, lease }
}

fn share_a_column(one: Space, other: Space) -> Bool {
  one.place.rack == other.place.rack and one.place.column == other.place.column
}

// Which bins drip on which, by their names. This is a model, which shares no code with the rules:
// it goes by shelf numbers, and not by the order of the list.
fn dripping_pairs(rack: [Space], order: StackingOrder, names: [Int]) -> List<(Int, Int)> {
  var pairs = List<(Int, Int)>()
  for i, upper in rack {
    for j, lower in rack {
      (some(top), some(bottom)) = (upper.bin(), lower.bin()) else continue
      if not share_a_column(upper, lower) or upper.place.shelf >= lower.place.shelf { continue }

      between = rack.filter(
        it => share_a_column(it, upper) and upper.place.shelf < it.place.shelf < lower.place.shelf
      )
      if upper.has_tray or between.any(it => it.has_tray or it.bin() is not none) { continue }
      belongs_on_top = order.foods.first_where(food => food == top.food or food == bottom.food)
      if belongs_on_top != top.food { pairs.push((names[i], names[j])) }
    }
  }

  pairs
}

// Tries a bin of each food in the space.
fn foods_by_trial(rack: [Space], order: StackingOrder, at: Size) -> List<Food> {
  order.foods.filter(food => {
    var column = rack.filter(it => share_a_column(it, rack[at]))
    shelf = rack[at].place.shelf
    column[shelf].lease = stocked(food).lease
    dripping_pairs(column, order, column.map(it => Int(it.place.shelf)))
      .all(((upper, lower)) => upper != shelf and lower != shelf)
  })
}

fn loses_a_food(rack: [Space], order: StackingOrder, move: Move) -> Bool {
  after = after_move(rack, move)
  var origins = List.filled_by(rack.size, at => at)
  if move is :swap(from, to) { origins.swap(from, to) }
  for now, was in origins {
    if rack[was].lease is none or rack[was].bin() is not none { continue }
    if after[was].bin() is not none and after[was].tenant() == rack[was].tenant() { continue }
    left = foods_by_trial(after, order, now)
    if foods_by_trial(rack, order, was).any(food => not left.has(food)) { return true }
  }

  false
}

fn breaks_the_order(rack: [Space], order: StackingOrder, move: Move) -> Bool {
  :swap(from, to) = move else return false
  after = after_move(rack, move)
  for i, upper in after {
    for j, lower in after {
      if i != from and i != to and j != from and j != to { continue }
      (some(top), some(bottom)) = (upper.bin(), lower.bin()) else continue
      if not share_a_column(upper, lower) or upper.place.shelf >= lower.place.shelf { continue }

      is_parted = after.any(
        it => it.has_tray
          and share_a_column(it, upper)
          and upper.place.shelf <= it.place.shelf < lower.place.shelf
      )
      belongs_on_top = order.foods.first_where(food => food == top.food or food == bottom.food)
      if not is_parted and belongs_on_top != top.food { return true }
    }
  }

  false
}

fn check_plan(take rack: List<Space>, order: StackingOrder) {
  var names = List.filled_by(rack.size, at => at)
  moves = plan(rack, order)
  for turn, move in moves {
    before = dripping_pairs(rack, order, names)
    expect before.size == hazards(rack, order).size
    expect not loses_a_food(rack, order, move)
    expect not breaks_the_order(rack, order, move)
    rack = after_move(rack, move)
    if move is :swap(from, to) { names.swap(from, to) }
    expect dripping_pairs(rack, order, names).all(pair => before.has(pair))
    expect plan(rack, order) == moves[turn + 1..]
  }

  expect dripping_pairs(rack, order, names).is_empty()
}

test "following a plan exposes no bin to a new drip, and leaves the rest of the plan alone" (
  seed: u64,
) {
  var rng = random.new(seed), foods = usual.foods, columns = List<List<Space>>()
  rng.shuffle(edit foods)
  order = StackingOrder { foods }
  for _ in 0..3 { columns.push(List.filled_by(4, _ => random_space(edit rng))) }
  check_plan(rack_of(columns), order)
}

test "so does following a plan for racks of different shapes" (seed: u64) {
  var rng = random.new(seed)
  cooler = random_cooler(edit rng)
  check_plan(cooler.spaces, cooler.order)
}

test "a swap is refused for an empty space or a column's order just when the model says so" (
  seed: u64,
) {
  var rng = random.new(seed)
  cooler = random_cooler(edit rng)
  (rack, order, from) = (cooler.spaces, cooler.order, rng.below(cooler.spaces.size))
  for to in 0..rack.size {
    swap = Move.swap(from, to)
    match objection_to(rack, order, swap) {
      none => expect not loses_a_food(rack, order, swap) and not breaks_the_order(rack, order, swap)
      some(:spoiled_space) => expect loses_a_food(rack, order, swap)
      some(:out_of_order) => expect breaks_the_order(rack, order, swap)
      else => continue
    }
  }
}

fn has_safe_swap(spaces: [Space], order: StackingOrder, from: Size) -> Bool {
  for to in 0..spaces.size {
    if may_propose(spaces, order, :swap(from, to)) { return true }
  }

  false
}

// The claims would allow a plan of nothing but trays. The search traces only two columns, and this
// tries each swap on the whole cooler.
test "a tray is laid, or a tall bin left, only where no swap is safe" (seed: u64) {
  var rng = random.new(seed), cooler = random_cooler(edit rng)
  for move in plan(cooler.spaces, cooler.order) {
    if move is :add_tray(at) {
      [hazard] = hazards(cooler.spaces, cooler.order).filter(it => it.from == at)
        else panic("a tray goes under the source of a hazard")
      expect not has_safe_swap(cooler.spaces, cooler.order, hazard.from)
      expect not has_safe_swap(cooler.spaces, cooler.order, hazard.to)
    }

    cooler.make(move)
  }

  for at, space in cooler.spaces {
    expect not (space.is_overfull() and has_safe_swap(cooler.spaces, cooler.order, at))
  }
}

// The wording of a proposed move relies on this.
test "a bin is never sent to a neighbor's empty space" (seed: u64) {
  var rng = random.new(seed)
  cooler = random_cooler(edit rng)
  for step in steps_of(cooler.spaces, plan(cooler.spaces, cooler.order)) {
    if step.to is some(to) and to.is_reserved() { expect to.tenant() == step.from.tenant() }
  }
}

test "a step shows its spaces as the earlier moves left them" {
  rack = rack_of([[stocked(:poultry), vacant()]])
  steps = steps_of(rack, [:swap(0, 1), :add_tray(1)])
  expect steps[0] == Step { from: rack[0], to: rack[1] }
  expect steps[1].from.lease == rack[0].lease and steps[1].from.place == rack[1].place
}
