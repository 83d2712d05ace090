// Each month's rent and minimum charge, which follow the same rules.
part of books

// The rents, or the minimums, from the record's first month on. Those after `listed` are `later`.
data Schedule { listed: [Sum], later: Sum }

fn Schedule.at(self, months_in: Int) -> Sum { @listed.get(months_in) else @later }

// Only this and `set_schedule` know where each kind is kept.
fn Books.schedule(self, kind: SumKind) -> Schedule {
  match kind {
    :rent => Schedule { listed: @record.rents, later: @cooler.rent }
    :minimum => Schedule { listed: @record.minimums, later: @record.minimum }
  }
}

fn Books.set_schedule(edit self, kind: SumKind, take listed: List<Sum>, later: Sum) {
  self = match kind {
    :rent => Books {
      cooler: Cooler { ..@cooler, rent: later },
      record: Record { ..@record, rents: listed },
    }
    :minimum => Books { ..self, record: Record { ..@record, minimums: listed, minimum: later } }
  }
}

// How many of the record's months come before this one.
fn Books.months_before(self, month: YearMonth) -> Int {
  @record.started.year_month().months_until(month)
}

// A closed month's is the one in its bill, whatever the schedule has come to say.
pub fn Books.sum_of(self, kind: SumKind, month: YearMonth) -> Sum {
  closing = @record.closed.get(month) else return @schedule(kind).at(@months_before(month))
  closing.bill.sum_of(kind)
}

// Sets the sum for this month and the later open ones, unless this one isn't open or has it
// already.
pub fn Books.set_sum(edit self, kind: SumKind, month: YearMonth, sum: Sum) {
  claim differ_only_in(kind, old self, self)

  spec is_new = (old self).is_open(month) and sum != (old self).sum_of(kind, month)
  claim is_new or identical(self, old self)
  claim every other: YearMonth {
    if @has_charges(other) {
      is_typed = is_new and (old self).is_open(other) and month <= other
      @sum_of(kind, other) == if is_typed { sum } else { (old self).sum_of(kind, other) }
    }
  }

  if not @is_open(month) or sum == @sum_of(kind, month) { return }
  var listed = List.filled_by(@months_before(month), at => @schedule(kind).at(at))
  while listed.last() == sum { _ = listed.pop() }
  @set_schedule(kind, listed, sum)
}

spec fn differ_only_in(kind: SumKind, before: Books, after: Books) -> Bool {
  (was, now) = (before.record, after.record)
  match kind {
    :rent => after.cooler == Cooler { ..before.cooler, rent: after.cooler.rent }
      and identical(now, Record { ..was, rents: now.rents })
    :minimum => after.cooler == before.cooler
      and identical(now, Record { ..was, minimums: now.minimums, minimum: now.minimum })
  }
}

// Copies a closed month's sum from its bill to the schedule, where an earlier month's may have been
// typed over it since.
fn Books.restore_sum(edit self, kind: SumKind, month: YearMonth) {
  (schedule, months_in) = (@schedule(kind), @months_before(month))
  var listed = List.filled_by(max(schedule.listed.size, months_in + 1), at => schedule.at(at))
  listed[months_in] = @sum_of(kind, month)
  @set_schedule(kind, listed, schedule.later)
}

// The first later month that would lose a sum of its own, if this one were typed for `month`.
pub fn Books.first_overridden(self, kind: SumKind, month: YearMonth, typed: Sum) -> YearMonth? {
  claim if result is some(first) { is_overridden(self, kind, month, typed, first) }
  claim every later: YearMonth {
    if is_overridden(self, kind, month, typed, later) { result is some(first) and first <= later }
  }

  was = @sum_of(kind, month)
  if not @is_open(month) or typed == was { return none }
  var later = month
  loop {
    invariant month <= later and every other: YearMonth {
      if other <= later { not is_overridden(self, kind, month, typed, other) }
    }

    later = try later.plus_months(1)
    if not @is_open(later) { continue }
    if @sum_of(kind, later) != was and @sum_of(kind, later) != typed { return later }

    // From here on, every open month has the same sum.
    if @months_before(later) >= @schedule(kind).listed.size { return none }
  }
}

// The typed sum reaches `later`, which had neither that one nor the one that `month` had.
spec fn is_overridden(
  books: Books,
  kind: SumKind,
  month: YearMonth,
  typed: Sum,
  later: YearMonth,
) -> Bool {
  books.is_open(month)
    and books.is_open(later)
    and month < later
    and typed != books.sum_of(kind, month)
    and books.sum_of(kind, later) != books.sum_of(kind, month)
    and books.sum_of(kind, later) != typed
}
