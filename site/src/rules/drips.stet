// Where each bin would drip, and which of those drips are hazards.
import ./food { StackingOrder }
import ./spaces { Space, is_lowest }

pub type Surface = bin | tray | floor

// A drip from the bin in space `from` ends in space `to`, or on the floor under it.
pub data Drip { from: Size, to: Size, lands_on: Surface }

// A drip leaves a space downward if that has no tray, and enters the next if there is one.
pub spec fn is_open_below(spaces: [Space], at: Size) -> Bool {
  at < spaces.size and not spaces[at].has_tray and not is_lowest(spaces, at)
}

// `to` is under `from`, with only wire and empty spaces between them.
pub spec fn is_exposed(spaces: [Space], from: Size, to: Size) -> Bool {
  from < to < spaces.size
    and (every at in from..to { is_open_below(spaces, at) })
    and (every at in from + 1..to { spaces[at].bin() is none })
}

// The food in `from` can drip onto the food in `to`, and belongs below it.
pub spec fn is_hazard(spaces: [Space], order: StackingOrder, from: Size, to: Size) -> Bool {
  is_exposed(spaces, from, to)
    and spaces[from].bin() is some(upper)
    and spaces[to].bin() is some(lower)
    and order.rank(upper.food) > order.rank(lower.food)
}

// Follows a drip down from the bottom of the bin in `from`.
pub fn trace_drip(spaces: [Space], from: Size) -> Drip {
  require from < spaces.size

  // It passes through nothing but empty wire shelves.
  claim result.from == from and (result.to == from or is_exposed(spaces, from, result.to))

  // It ends only where something stops it.
  spec has_hit_bin = result.to != from and spaces[result.to].bin() is not none
  claim match result.lands_on {
    :bin => has_hit_bin
    :tray => not has_hit_bin and spaces[result.to].has_tray
    :floor => not has_hit_bin and not spaces[result.to].has_tray and is_lowest(spaces, result.to)
  }

  var to = from
  loop {
    if spaces[to].has_tray { return Drip { from, to, lands_on: :tray } }
    if is_lowest(spaces, to) { return Drip { from, to, lands_on: :floor } }
    to += 1
    if spaces[to].bin() is not none { return Drip { from, to, lands_on: :bin } }
  }
}

// Whether a tray or the floor is right under this space.
pub fn stops_drips(spaces: [Space], at: Size) -> Bool {
  require at < spaces.size
  claim result == not is_open_below(spaces, at)

  spaces[at].has_tray or is_lowest(spaces, at)
}

// The nearest such space up the column, as far as the first tray.
pub fn nearest_above(spaces: [Space], at: Size, is_wanted: fn(Space) -> Bool) -> Size? {
  require at < spaces.size

  for above in reverse 0..at {
    if stops_drips(spaces, above) { break }
    if is_wanted(spaces[above]) { return above }
  }

  none
}

// The space whose food the bin in `from` could spoil, if there is one.
pub fn endangered_by(spaces: [Space], order: StackingOrder, from: Size) -> Size? {
  require from < spaces.size
  claim every to: Size { (result == to) == is_hazard(spaces, order, from, to) }

  upper = try spaces[from].bin()
  drip = trace_drip(spaces, from)
  if drip.lands_on != :bin { return none }
  lower = try spaces[drip.to].bin()
  if order.belongs_below(upper.food, lower.food) { drip.to } else { none }
}

pub data Hazard { from: Size, to: Size }

pub spec fn is_hazard_source(spaces: [Space], order: StackingOrder, from: Int) -> Bool {
  opaque

  0 <= from < spaces.size <= Size.max_items()
    and any to: Size { is_hazard(spaces, order, from, to) }
}

// A bin's drip lands on one other at most, so this counts the hazards by their sources.
pub spec fn hazard_count(spaces: [Space], order: StackingOrder) -> Int {
  range_list(0, spaces.size).count(from => is_hazard_source(spaces, order, from))
}

pub fn hazards(spaces: [Space], order: StackingOrder) -> List<Hazard> {
  claim every hazard: Hazard {
    result.has(hazard) == is_hazard(spaces, order, hazard.from, hazard.to)
  }

  // None is listed twice.
  claim result.size == hazard_count(spaces, order)

  var found = List<Hazard>()
  for from in 0..spaces.size {
    invariant found.size == range_list(0, from).count(at => is_hazard_source(spaces, order, at))
    invariant every hazard: Hazard {
      found.has(hazard) == (hazard.from < from and is_hazard(spaces, order, hazard.from, hazard.to))
    }

    if endangered_by(spaces, order, from) is some(to) { found.push(Hazard { from, to }) }
  }

  found
}

// A real drip may run off a lid and go on falling. If the page finds no hazard, that's harmless
// too: unless there's a tray between them, no food is anywhere above one that it belongs below.
pub proof fn no_hazard_means_stacked_in_order(
  spaces: [Space],
  order: StackingOrder,
  from: Size,
  to: Size,
) {
  require from < to < spaces.size <= Size.max_items()
  require hazards(spaces, order).is_empty()
  require every at in from..to { not spaces[at].has_tray and not is_lowest(spaces, at) }
  claim if spaces[from].bin() is some(upper) and spaces[to].bin() is some(lower) {
    order.rank(upper.food) <= order.rank(lower.food)
  }

  decreases to - from

  next = trace_drip(spaces, from).to
  if next < to { no_hazard_means_stacked_in_order(spaces, order, next, to) }
}
