// Proposes the moves that clear a cooler's hazards, and finds room for bins that are too tall.
import ./drips { hazards, is_hazard }
import ./food { StackingOrder }
import ./moves { Move, after_move, after_moves, is_safe, may_propose, tray_is_safe }
import ./progress {
  has_problem, problem_count, safe_swap_clears_a_problem, tray_clears_a_problem, clears_a_problem,
}
import ./search { best_swap }
import ./spaces { Space }

pub fn plan(spaces: [Space], order: StackingOrder) -> List<Move> {
  // Each move is safe when its turn comes, so the manager can stop after any of them.
  claim every turn, move in result { is_safe(after_moves(spaces, result[..turn]), order, move) }

  // No hazard is left at the end.
  claim every from: Size {
    every to: Size { not is_hazard(after_moves(spaces, result), order, from, to) }
  }

  // The plan is made again whenever the shelves are shown, so one that didn't end, or that
  // panicked, would shut the manager out of a saved cooler.
  claim every turn, move in result {
    clears_a_problem(after_moves(spaces, result[..turn]), order, move)
  }

  claim result.size <= problem_count(spaces, order)
  claim terminates
  claim never panics

  var moves = List<Move>(), current: List<Space> = spaces, last_tall_move: Move? = none
  while next_move(current, order, last_tall_move) is some(move) {
    invariant if last_tall_move is some(last) { last.is_within(current) }
    invariant current == after_moves(spaces, moves)
    invariant every turn, made in moves { is_safe(after_moves(spaces, moves[..turn]), order, made) }
    invariant every turn, made in moves {
      clears_a_problem(after_moves(spaces, moves[..turn]), order, made)
    }

    invariant moves.size + problem_count(current, order) <= problem_count(spaces, order)
    decreases problem_count(current, order)

    if hazards(current, order).is_empty() { last_tall_move = move }
    current = after_move(current, move)
    moves.push(move)
  }

  moves
}

// The answer goes only by the shelves as they are, so making a plan's first move leaves the rest of
// the plan as it was. `last_tall_move` just saves searching again.
fn next_move(spaces: [Space], order: StackingOrder, last_tall_move: Move?) -> Move? {
  proved require if last_tall_move is some(last) { last.is_within(spaces) }
  claim if result is some(move) {
    is_safe(spaces, order, move) and clears_a_problem(spaces, order, move)
  }

  claim if result is none {
    every from: Size {
      every to: Size { not is_hazard(spaces, order, from, to) }
    }
  }

  // A tray has to be bought and washed, so it's the last resort.
  if hazards(spaces, order).first() is some(hazard) {
    proof tray_is_safe(spaces, order, hazard.from)
    proof tray_clears_a_problem(spaces, order, hazard.from, hazard.to)
    return checked_swap(spaces, order, [hazard.from, hazard.to]) else Move.add_tray(hazard.from)
  }

  // Tall bins are tried in order, so those before the one that last moved had nowhere to go then.
  for at, space in spaces {
    if not space.is_overfull() { continue }
    stuck_until = if last_tall_move is some(:swap(from, _)) and at < from {
      last_tall_move
    } else {
      none
    }

    if checked_swap(spaces, order, [at], stuck_until: stuck_until) is some(move) { return move }
  }

  none
}

fn checked_swap(
  spaces: [Space],
  order: StackingOrder,
  movable: [Size],
  stuck_until: Move? = none,
) -> Move? {
  proved require every at in movable { has_problem(spaces, order, at) }
  proved require if stuck_until is some(move) { move.is_within(spaces) }
  claim if result is some(move) {
    is_safe(spaces, order, move) and clears_a_problem(spaces, order, move)
  }

  swap = try best_swap(spaces, order, movable, stuck_until)
  if not may_propose(spaces, order, swap) { return none }
  proof safe_swap_clears_a_problem(spaces, order, swap)
  swap
}

// A move's spaces, as they are just before it's made. A tray has no `to`.
pub data Step { from: Space, to: Space? }

spec fn shows(step: Step, spaces: [Space], move: Move) -> Bool {
  move.is_within(spaces) and match move {
    :swap(from, to) => step.from == spaces[from] and step.to == spaces[to]
    :add_tray(at) => step.from == spaces[at] and step.to is none
  }
}

pub fn steps_of(spaces: [Space], moves: [Move]) -> List<Step> {
  claim result.size == moves.size
  claim every turn, move in moves {
    shows(result[turn], after_moves(spaces, moves[..turn]), move)
  }

  var steps = List<Step>(), current: List<Space> = spaces
  for done, move in moves {
    invariant steps.size == done and current == after_moves(spaces, moves[..done])

    steps.push(match move {
      :swap(from, to) => Step { from: current[from], to: current[to] }
      :add_tray(at) => Step { from: current[at], to: none }
    })

    current = after_move(current, move)
  }

  steps
}
