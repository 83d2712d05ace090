// What "Make the first" and "Make all" do to a cooler, from the start of the plan to where they
// stop.
import ./cooler { Cooler, are_rented_alike, differ_only_in_spaces }
import ./drips { is_hazard }
import ./food { StackingOrder }
import ./moves { Move, after_move, after_moves, headroom_rented, is_safe }
import ./planner { plan }
import ./spaces { Space, TenantId, spaces_rented }

spec fn is_no_worse(before: [Space], after: [Space], order: StackingOrder) -> Bool {
  after.size == before.size
    // Any hazard was there at the start, with the same tenants and bins.
    and (every from: Size {
      every to: Size {
        if is_hazard(after, order, from, to) {
          is_hazard(before, order, from, to)
            and after[from].lease == before[from].lease
            and after[to].lease == before[to].lease
        }
      }
    })
    // Each tenant has the same bins, as many spaces, and no less headroom.
    and is_permutation(after.map(space => space.lease), before.map(space => space.lease))
    and (every tenant: TenantId {
      spaces_rented(after, tenant) == spaces_rented(before, tenant)
        and headroom_rented(after, tenant) >= headroom_rented(before, tenant)
    })
    // Every tray is still there, and a bin is too tall only where one already was.
    and every at, was in before {
      (after[at].has_tray or not was.has_tray)
        and (was.is_overfull() or not after[at].is_overfull())
    }
}

// The page makes these two calls apart, since it already has the plan on show when a button is
// pressed. They're put together here so that their joint effect can be proved.
pub fn after_proposed(cooler: Cooler, count: Size) -> Cooler {
  claim differ_only_in_spaces(cooler, result)
  claim is_no_worse(cooler.spaces, result.spaces, cooler.order)
  claim are_rented_alike(cooler, result)
  claim if count == plan(cooler.spaces, cooler.order).size {
    every from: Size {
      every to: Size { not is_hazard(result.spaces, result.order, from, to) }
    }
  }

  moves = plan(cooler.spaces, cooler.order)
  var after = cooler
  after.make_each(moves[..count])
  proof safe_moves_add_up(cooler.spaces, cooler.order, moves, count)
  after
}

proof fn safe_moves_add_up(spaces: [Space], order: StackingOrder, moves: [Move], count: Int) {
  require spaces.size <= Size.max_items() and 0 <= count <= moves.size
  require every turn, move in moves { is_safe(after_moves(spaces, moves[..turn]), order, move) }
  claim is_no_worse(spaces, after_moves(spaces, moves[..count]), order)

  if count == 0 { return }
  safe_moves_add_up(spaces, order, moves, count - 1)
  one_more_safe_move(spaces, after_moves(spaces, moves[..count - 1]), order, moves[count - 1])
}

proof fn one_more_safe_move(start: [Space], current: [Space], order: StackingOrder, move: Move) {
  require start.size <= Size.max_items()
  require is_no_worse(start, current, order) and is_safe(current, order, move)
  claim is_no_worse(start, after_move(current, move), order)
}
