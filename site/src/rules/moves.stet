// The moves that the page may propose, and the check that each of them has to pass.
import ./drips { endangered_by, is_hazard }
import ./food { Food, StackingOrder }
import ./safe_foods { is_safe_for, safe_foods, trays_keep_food_safe }
import ./spaces { Space, TenantId, spaces_rented }
import ./stacking { is_in_order, is_misplaced }

// In a swap, two spaces trade their tenants and their bins. Trays stay on their shelves.
pub type Move = swap(from: Size, to: Size) | add_tray(at: Size)

pub type Objection = too_tall | less_headroom | drip_hazard | spoiled_space | out_of_order

pub fn Move.is_within(self, spaces: [Space]) -> Bool {
  match self {
    :swap(from, to) => from < spaces.size and to < spaces.size
    :add_tray(at) => at < spaces.size
  }
}

// Whether the move gives this space another tenant's lease, or another bin.
pub fn Move.changes(self, at: Size) -> Bool { self is :swap(from, to) and (at == from or at == to) }

// The space that this one is traded with, or itself if it isn't traded.
fn Move.counterpart(self, at: Size) -> Size {
  match self {
    :swap(from, to) if at == from => to
    :swap(from, to) if at == to => from
    else => at
  }
}

pub fn after_move(spaces: [Space], move: Move) -> List<Space> {
  require move.is_within(spaces)

  // No bin is lost or handed to another tenant, and the shelves stay as they are.
  claim is_permutation(result.map(space => space.lease), spaces.map(space => space.lease))
  claim result.size == spaces.size
  claim every at, space in spaces {
    result[at].place == space.place and result[at].headroom == space.headroom
  }

  // Only the two spaces of a swap change hands, and each gets just what the other had.
  claim every at, space in spaces {
    result[at].lease == match move {
      :swap(from, to) if at == from => spaces[to].lease
      :swap(from, to) if at == to => spaces[from].lease
      else => space.lease
    }
  }

  claim every at, space in spaces { result[move.counterpart(at)].lease == space.lease }

  // No tray is moved or taken away, and the only new one is the one that was asked for.
  claim every at, space in spaces {
    result[at].has_tray == (space.has_tray or move == :add_tray(at))
  }

  var after: List<Space> = spaces
  match move {
    :swap(from, to) => {
      after[from].lease = spaces[to].lease
      after[to].lease = spaces[from].lease
    }
    :add_tray(at) => after[at].has_tray = true
  }

  after
}

pub spec fn after_moves(spaces: [Space], moves: [Move]) -> [Space] {
  require spaces.size <= Size.max_items()
  claim result.size == spaces.size

  last = moves.last() else return spaces
  before = after_moves(spaces, moves[..moves.size - 1])
  if last.is_within(before) { after_move(before, last) } else { before }
}

// Any hazard after the move was there before it, between the same two bins.
pub spec fn creates_no_hazard(spaces: [Space], order: StackingOrder, move: Move) -> Bool {
  move.is_within(spaces) and every from: Size {
    every to: Size {
      if is_hazard(after_move(spaces, move), order, from, to) {
        is_hazard(spaces, order, from, to) and not move.changes(from) and not move.changes(to)
      }
    }
  }
}

pub spec fn headroom_rented(spaces: [Space], tenant: TenantId) -> Int {
  spaces.sum(space => if space.tenant() == tenant { space.headroom } else { 0 })
}

// Every tenant has as many spaces after the move, and no less headroom in all.
pub spec fn keeps_space(spaces: [Space], move: Move) -> Bool {
  move.is_within(spaces) and every tenant: TenantId {
    spaces_rented(after_move(spaces, move), tenant) == spaces_rented(spaces, tenant)
      and headroom_rented(after_move(spaces, move), tenant) >= headroom_rented(spaces, tenant)
  }
}

pub spec fn moved_bins_fit(spaces: [Space], move: Move) -> Bool {
  move.is_within(spaces) and every at, space in after_move(spaces, move) {
    not (move.changes(at) and space.is_overfull())
  }
}

spec fn receives_own_bin(spaces: [Space], move: Move, at: Size) -> Bool {
  move.is_within(spaces)
    and at < spaces.size
    and after_move(spaces, move)[at].bin() is not none
    and after_move(spaces, move)[at].tenant() == spaces[at].tenant()
}

// Each empty rented space, wherever it ends up, is safe for every food that it was before, unless
// its own tenant's bin moves in.
pub spec fn keeps_safe_foods(spaces: [Space], order: StackingOrder, move: Move) -> Bool {
  move.is_within(spaces) and every at, space in spaces {
    if space.lease is not none and space.bin() is none and not receives_own_bin(spaces, move, at) {
      every food: Food {
        if is_safe_for(spaces, order, at, food) {
          is_safe_for(after_move(spaces, move), order, move.counterpart(at), food)
        }
      }
    }
  }
}

pub spec fn moved_bins_are_in_order(spaces: [Space], order: StackingOrder, move: Move) -> Bool {
  move.is_within(spaces) and every at: Size {
    if move.changes(at) { is_in_order(after_move(spaces, move), order, at) }
  }
}

pub spec fn is_safe(spaces: [Space], order: StackingOrder, move: Move) -> Bool {
  creates_no_hazard(spaces, order, move)
    and keeps_space(spaces, move)
    and moved_bins_fit(spaces, move)
    and keeps_safe_foods(spaces, order, move)
    and moved_bins_are_in_order(spaces, order, move)
}

// So a plan can always fall back on a tray.
pub proof fn tray_is_safe(spaces: [Space], order: StackingOrder, tray: Size) {
  require tray < spaces.size
  claim is_safe(spaces, order, :add_tray(tray))

  after = after_move(spaces, :add_tray(tray))
  prove every at: Size {
    every food: Food {
      if is_safe_for(spaces, order, at, food) { is_safe_for(after, order, at, food) }
    }
  } by {
    trays_keep_food_safe(spaces, after, order, at, food)
  }
}

// Planning asks this of every swap that it considers, so the quick checks come first.
pub fn may_propose(spaces: [Space], order: StackingOrder, move: Move) -> Bool {
  require move.is_within(spaces)
  claim result == is_safe(spaces, order, move)

  if squeezes_a_bin(spaces, move) or takes_headroom(spaces, move) { return false }
  not misplaces_a_bin(spaces, order, move)
    and not creates_hazard(spaces, order, move)
    and not spoils_a_space(spaces, order, move)
}

// Why the page wouldn't propose this move, or none if it's safe.
pub fn objection_to(spaces: [Space], order: StackingOrder, move: Move) -> Objection? {
  require move.is_within(spaces)
  claim (result is none) == is_safe(spaces, order, move)

  // The reason is a true one. The manager may overrule it, so it never hides a new hazard.
  claim (result == :drip_hazard) == not creates_no_hazard(spaces, order, move)
  claim if result == :too_tall { not moved_bins_fit(spaces, move) }
  claim if result == :less_headroom { not keeps_space(spaces, move) }
  claim if result == :spoiled_space { not keeps_safe_foods(spaces, order, move) }
  claim if result == :out_of_order { not moved_bins_are_in_order(spaces, order, move) }

  if creates_hazard(spaces, order, move) { return :drip_hazard }
  if squeezes_a_bin(spaces, move) { return :too_tall }
  if takes_headroom(spaces, move) { return :less_headroom }
  if spoils_a_space(spaces, order, move) { return :spoiled_space }
  if misplaces_a_bin(spaces, order, move) { return :out_of_order }
  none
}

fn squeezes_a_bin(spaces: [Space], move: Move) -> Bool {
  require move.is_within(spaces)
  claim result == not moved_bins_fit(spaces, move)

  :swap(from, to) = move else return false
  not (spaces[to].has_room_for(spaces[from].bin()) and spaces[from].has_room_for(spaces[to].bin()))
}

fn takes_headroom(spaces: [Space], move: Move) -> Bool {
  require move.is_within(spaces)
  claim result == not keeps_space(spaces, move)

  :swap(from, to) = move else return false
  loses_by_trading(spaces[from], spaces[to]) or loses_by_trading(spaces[to], spaces[from])
}

// Whether the tenant of `given` would have less headroom for trading it for `taken`.
fn loses_by_trading(given: Space, taken: Space) -> Bool {
  given.lease is not none and given.tenant() != taken.tenant() and taken.headroom < given.headroom
}

fn creates_hazard(spaces: [Space], order: StackingOrder, move: Move) -> Bool {
  require move.is_within(spaces)
  claim result == not creates_no_hazard(spaces, order, move)

  after = after_move(spaces, move)
  for from in 0..after.size {
    to = endangered_by(after, order, from) else continue
    if move.changes(from) or move.changes(to) { return true }
    if endangered_by(spaces, order, from) != to { return true }
  }

  false
}

fn spoils_a_space(spaces: [Space], order: StackingOrder, move: Move) -> Bool {
  require move.is_within(spaces)
  claim result == not keeps_safe_foods(spaces, order, move)

  after = after_move(spaces, move)
  for at, space in spaces {
    if not space.is_reserved() { continue }
    if after[at].bin() is not none and after[at].tenant() == space.tenant() { continue }
    left = safe_foods(after, order, move.counterpart(at))
    if safe_foods(spaces, order, at).any(food => not left.has(food)) { return true }
  }

  false
}

fn misplaces_a_bin(spaces: [Space], order: StackingOrder, move: Move) -> Bool {
  require move.is_within(spaces)
  claim result == not moved_bins_are_in_order(spaces, order, move)

  :swap(from, to) = move else return false
  after = after_move(spaces, move)
  is_misplaced(after, order, from) or is_misplaced(after, order, to)
}
