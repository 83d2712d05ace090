// Looks for a good swap. That it's safe isn't proved here, since the planner checks whatever it
// finds.
import ./drips { hazards }
import ./food { StackingOrder }
import ./moves { Move, after_move, may_propose }
import ./spaces { Space, is_lowest }

// What's wrong with a swap, with what matters most first.
data Cost {
  change_in_problems: Int,
  bins_lifted: Int,
  tenants_disturbed: Int,
  racks_away: Int,
  spaces_away: Int,
}

Cost is Ordered

pub spec fn moves_one_of(spaces: [Space], movable: [Size], move: Move) -> Bool {
  move.is_within(spaces) and move is :swap(from, _) and movable.has(from)
}

// The best safe swap that moves the bin in one of these spaces. If they had none just before the
// move `stuck_until`, only a swap in a column that it changed can be safe now.
pub fn best_swap(
  spaces: [Space],
  order: StackingOrder,
  movable: [Size],
  stuck_until: Move?,
) -> Move? {
  proved require every from in movable { from < spaces.size }
  proved require if stuck_until is some(move) { move.is_within(spaces) }
  claim if result is some(move) { moves_one_of(spaces, movable, move) }

  var best: (Cost, Move)? = none
  for from in movable {
    invariant if best is some((_, move)) { moves_one_of(spaces, movable, move) }

    for to in 0..spaces.size {
      invariant if best is some((_, move)) { moves_one_of(spaces, movable, move) }

      if stuck_until is some(last)
          and not touches_column(spaces, last, from)
          and not touches_column(spaces, last, to) {
        continue
      }

      cost = cost_of(spaces, order, from, to) else continue
      if best is some((least, _)) and least <= cost { continue }
      best = (cost, Move.swap(from, to))
    }
  }

  (try best).1
}

fn touches_column(spaces: [Space], move: Move, at: Size) -> Bool {
  here = spaces[at].place
  match move {
    :swap(from, to) =>
      here.shares_column_with(spaces[from].place) or here.shares_column_with(spaces[to].place)
    :add_tray(tray) => here.shares_column_with(spaces[tray].place)
  }
}

// This is none for a swap that isn't safe. Drips stay in their column, so only the one or two
// columns that the swap touches are traced.
fn cost_of(spaces: [Space], order: StackingOrder, from: Size, to: Size) -> Cost? {
  (nearby, swap) = columns_around(spaces, from, to)
  if not may_propose(nearby, order, swap) { return none }
  (here, there) = (spaces[from].place, spaces[to].place)
  Cost {
    change_in_problems: count_problems(after_move(nearby, swap), order)
      - count_problems(nearby, order),
    bins_lifted: if spaces[to].bin() is none { 1 } else { 2 },
    tenants_disturbed: tenants_disturbed(spaces[from], spaces[to]),
    racks_away: (Int(here.rack) - Int(there.rack)).abs(),
    spaces_away: (here.shelf - there.shelf).abs() + (here.column - there.column).abs(),
  }
}

// How many tenants would be renting a different space after the swap.
fn tenants_disturbed(from: Space, to: Space) -> Int {
  if to.tenant() == from.tenant() { 0 } else if to.lease is none { 1 } else { 2 }
}

// The columns that hold two spaces, and the swap of those two within them.
fn columns_around(spaces: [Space], from: Size, to: Size) -> (List<Space>, Move) {
  (start, end) = column_bounds(spaces, from)
  var nearby: List<Space> = spaces[start..end]
  if start <= to < end { return (nearby, :swap(from - start, to - start)) }
  (other_start, other_end) = column_bounds(spaces, to)
  swap = Move.swap(from - start, nearby.size + to - other_start)
  nearby.extend(spaces[other_start..other_end])
  (nearby, swap)
}

fn column_bounds(spaces: [Space], at: Size) -> (Size, Size) {
  var top = at, bottom = at
  while top > 0 and not is_lowest(spaces, top - 1) { top -= 1 }
  while not is_lowest(spaces, bottom) { bottom += 1 }
  (top, bottom + 1)
}

fn count_problems(spaces: [Space], order: StackingOrder) -> Int {
  hazards(spaces, order).size + spaces.count(space => space.is_overfull())
}
