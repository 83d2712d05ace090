// Why planning comes to an end: each move that's proposed leaves fewer problems than it found.
import ./drips { hazard_count, is_hazard, is_hazard_source }
import ./food { StackingOrder }
import ./moves { Move, after_move, is_safe }
import ./spaces { Space }

// A problem is a hazard, or a bin that's too tall.
pub spec fn problem_count(spaces: [Space], order: StackingOrder) -> Int {
  claim result >= 0

  hazard_count(spaces, order) + spaces.count(space => space.is_overfull())
}

pub spec fn clears_a_problem(spaces: [Space], order: StackingOrder, move: Move) -> Bool {
  move.is_within(spaces)
    and problem_count(after_move(spaces, move), order) < problem_count(spaces, order)
}

// The bin here is too tall, or is at either end of a hazard.
pub spec fn has_problem(spaces: [Space], order: StackingOrder, at: Size) -> Bool {
  at < spaces.size
    and (spaces[at].is_overfull() or any other: Size {
      is_hazard(spaces, order, at, other) or is_hazard(spaces, order, other, at)
    })
}

pub proof fn safe_swap_clears_a_problem(spaces: [Space], order: StackingOrder, move: Move) {
  require is_safe(spaces, order, move)
  require move is :swap(from, _) and has_problem(spaces, order, from)
  claim clears_a_problem(spaces, order, move)

  :swap(moved, _) = move else return
  after = after_move(spaces, move)
  hazards_only_go(spaces, after, order, spaces.size)

  // A bin that has been moved is in no hazard, and fits.
  prove every from: Size {
    every to: Size {
      if is_hazard(spaces, order, from, to) and (from == moved or to == moved) {
        is_hazard_source(spaces, order, from) and not is_hazard_source(after, order, from)
      }
    }
  }

  prove spaces[moved].is_overfull() or hazard_count(after, order) < hazard_count(spaces, order)
  prove after.count(space => space.is_overfull())
    <= spaces.count(space => space.is_overfull()) - Int(spaces[moved].is_overfull())
}

pub proof fn tray_clears_a_problem(spaces: [Space], order: StackingOrder, from: Size, to: Size) {
  require is_hazard(spaces, order, from, to)
  claim clears_a_problem(spaces, order, :add_tray(from))

  after = after_move(spaces, :add_tray(from))
  hazards_only_go(spaces, after, order, spaces.size)
  prove not is_hazard(after, order, from, to)
  prove after.count(space => space.is_overfull()) == spaces.count(space => space.is_overfull())
}

// Where no hazard is new, the first `size` spaces have no more of them, and fewer if one has gone.
proof fn hazards_only_go(before: [Space], after: [Space], order: StackingOrder, size: Int) {
  require 0 <= size <= before.size and after.size == before.size
  require every from: Size {
    every to: Size {
      if is_hazard(after, order, from, to) { is_hazard(before, order, from, to) }
    }
  }

  spec were = range_list(0, size).count(at => is_hazard_source(before, order, at))
  spec left = range_list(0, size).count(at => is_hazard_source(after, order, at))
  claim left <= were
  claim every at in 0..size {
    if is_hazard_source(before, order, at) and not is_hazard_source(after, order, at) {
      left < were
    }
  }

  if size == 0 { return }
  last = size - 1
  hazards_only_go(before, after, order, last)
  count_one_more(before, order, last)

  // The last space adds to this count only if it adds to that one.
  count_one_more(after, order, last)
}

proof fn count_one_more(spaces: [Space], order: StackingOrder, size: Int) {
  require size >= 0
  claim range_list(0, size + 1).count(at => is_hazard_source(spaces, order, at))
    == range_list(0, size).count(at => is_hazard_source(spaces, order, at))
      + Int(is_hazard_source(spaces, order, size))
}
