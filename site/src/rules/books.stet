// The cooler, with the record that its bills are drawn from. This is what Undo brings back.
import format { Flat }
import json { Json }
import time { Date, YearMonth }
import ./audit { adds_up, closings_stay_fair, is_fair_closing }
import ./bill {
  Bill, draw_up, harms_nobody, has_same_amounts, is_bill_for, is_exact, is_minimum_applied,
  right_bills_agree, right_bills_keep_the_minimum,
}
import ./census { Account, Census, accounts_for, present_tenants, take_census }
import ./cooler { Cooler, are_rented_alike }
import ./corrections { Correction, is_corrected, refusal_of }
import ./money { Sum, SumKind }
import ./past { Past }
import ./rent { Days }

pub data Closing { on: Date, bill: Bill }

// `rents` and the cooler's own rent make one Schedule, and `minimums` and `minimum` make another.
pub data Record {
  started: Date,
  accounts: List<Account>,
  past: Past = Past(),
  rents: List<Sum> = [],
  minimums: List<Sum> = [],
  minimum: Sum = 0,
  closed: Map<YearMonth, Closing> = Map(),
}

pub type Books { pub readonly cooler: Cooler, pub readonly record: Record }
  where present_tenants(record.accounts) == cooler.tenants
  claim adds_up(@record)
  // Nothing but reopening a month changes its closed bill, or the date of its closing.
  claim every method except [reopen] {
    every month, closing in (old @record).closed { @record.closed.get(month) == closing }
  }

// What's saved, and what a copy holds. The cooler's fields are at the top, as they were before
// there was a record.
pub type Saved { pub readonly cooler: Flat<Cooler>, pub readonly record: Record? = none }
  where record is not some(kept) or present_tenants(kept.accounts) == cooler.value.tenants
  claim @record is not some(kept) or adds_up(kept)

pub Saved is Json { is_saved = true }

pub fn Saved.without_record(cooler: Cooler) -> Saved { Saved { cooler: Flat(cooler) } }

pub fn Saved.opened_on(self, clock: Date) -> Books {
  Books { cooler: @cooler.value, record: @record else return Books.start(@cooler.value, clock) }
}

pub fn Books.saved(self) -> Saved { Saved { cooler: Flat(@cooler), record: @record } }

pub fn Books.start(cooler: Cooler, today: Date) -> Books {
  accounts = cooler.tenants.map(tenant => Account { tenant })
  Books { cooler, record: Record { started: today, accounts } }
}

// The clock's date, unless it has gone back behind the record.
pub fn Books.today(self, clock: Date) -> Date {
  claim result >= clock and result >= @record.started
  claim every span in @record.past.spans { result >= span.until }
  claim result == clock or result == @record.started or @record.past.end() == result

  written = @record.past.end() else @record.started
  if clock < written { written } else { clock }
}

pub fn Books.has_charges(self, month: YearMonth) -> Bool { @record.started.year_month() <= month }

// Whether the shelves still count from the 1st of the month. A correction ends that, since it
// writes the earlier days down.
fn Books.is_first_day(self, clock: Date) -> Bool {
  clock <= @record.started and @record.past.end() is none
}

fn Books.census_now(self) -> Census { take_census(@cooler, @record.accounts) }

pub fn Books.census_on(self, day: Date) -> Census { @record.past.on(day) else @census_now() }

fn Books.is_over(self, month: YearMonth, clock: Date) -> Bool { month < @today(clock).year_month() }

fn Books.days_of(self, month: YearMonth) -> Days {
  claim result.size == time.days_in_month(month.year, month.month)
  claim every at, census in result {
    census == @census_on(Date { year: month.year, month: month.month, day: at + 1 })
  }

  claim terminates
  claim never panics

  @record.past.days_of(month, @census_now())
}

pub fn Books.is_open(self, month: YearMonth) -> Bool {
  @has_charges(month) and not @record.closed.has(month)
}

fn Books.can_close(self, month: YearMonth, clock: Date) -> Bool {
  @is_open(month) and @is_over(month, clock)
}

pub type Standing = estimate | finished | closed(on: Date)

pub fn Books.standing(self, month: YearMonth, clock: Date) -> Standing {
  if @record.closed.get(month) is some(closing) { return :closed(closing.on) }
  if @is_over(month, clock) { :finished } else { :estimate }
}

pub fn Books.months_to_close(self, clock: Date) -> List<YearMonth> {
  months = @record.started.year_month().through(@today(clock).year_month())
  months.filter(month => @can_close(month, clock))
}

// There's none for a month before the record.
pub fn Books.bill(self, month: YearMonth) -> Bill? {
  claim (result is none) == (month < @record.started.year_month())
  claim if @record.closed.get(month) is some(closing) { result == closing.bill }
  claim if result is some(bill) {
    bill.rent == @sum_of(:rent, month)
      and bill.minimum == @sum_of(:minimum, month)
      and is_bill_for(bill, @days_of(month))
  }

  claim if result is some(bill) { is_exact(bill, @days_of(month)) }
  claim if result is some(bill) { harms_nobody(bill) and is_minimum_applied(bill) }

  if not @has_charges(month) { return none }
  if @record.closed.get(month) is some(closing) {
    prove is_fair_closing(@record, month, closing)
    proof right_bills_keep_the_minimum(closing.bill, @days_of(month))
    return closing.bill
  }

  draw_up(@sum_of(:rent, month), @sum_of(:minimum, month), @days_of(month), @record.accounts)
}

// Takes one change to the cooler, such as a painted space or a new tenant.
pub fn Books.set_cooler(edit self, cooler: Cooler, clock: Date) {
  require cooler.rent == @cooler.rent
  claim @cooler == cooler and @record.rents == (old @record).rents
  claim @record.minimums == (old @record).minimums and @record.minimum == (old @record).minimum
  claim @record.accounts == accounts_for(cooler, (old @record).accounts)

  // Today and the days to come go by the new shelves, and no earlier day changes, save on the
  // record's first day.
  spec today = (old self).today(clock)
  spec is_first_day = today == (old @record).started and (old @record).past.spans.is_empty()
  claim every day: Date {
    @census_on(day)
      == if day < today and not is_first_day {
        (old self).census_on(day)
      } else {
        take_census(cooler, @record.accounts)
      }
  }

  // So a move changes nobody's charge in any month, since it leaves the cooler rented alike.
  claim if are_rented_alike(old @cooler, cooler) {
    every month: YearMonth { @bill(month) == (old self).bill(month) }
  }

  spec before = self
  accounts = accounts_for(cooler, @record.accounts)
  prove if are_rented_alike(@cooler, cooler) { take_census(cooler, accounts) == @census_now() }
  var past = @record.past
  if take_census(cooler, accounts) != @census_now() and not @is_first_day(clock) {
    past.extend(@today(clock), @census_now())
  }

  record = Record { ..@record, accounts, past }
  proof closings_stay_fair(@record, record)
  self = Books { cooler, record }
  prove if are_rented_alike(before.cooler, @cooler) {
    identical(@record, before.record) and @census_now() == before.census_now()
  }
}

// The rents, or the minimums, from the record's first month on. Those after `listed` are `later`.
data Schedule { listed: [Sum], later: Sum }

fn Schedule.at(self, months_in: Int) -> Sum { @listed.get(months_in) else @later }

// Only this and `set_schedule` know where each kind is kept.
fn Books.schedule(self, kind: SumKind) -> Schedule {
  match kind {
    :rent => Schedule { listed: @record.rents, later: @cooler.rent }
    :minimum => Schedule { listed: @record.minimums, later: @record.minimum }
  }
}

fn Books.set_schedule(edit self, kind: SumKind, take listed: List<Sum>, later: Sum) {
  self = match kind {
    :rent => Books {
      cooler: Cooler { ..@cooler, rent: later },
      record: Record { ..@record, rents: listed },
    }
    :minimum => Books { ..self, record: Record { ..@record, minimums: listed, minimum: later } }
  }
}

// How many of the record's months come before this one.
fn Books.months_before(self, month: YearMonth) -> Int {
  @record.started.year_month().months_until(month)
}

// A closed month's is the one in its bill, whatever the schedule has come to say.
pub fn Books.sum_of(self, kind: SumKind, month: YearMonth) -> Sum {
  closing = @record.closed.get(month) else return @schedule(kind).at(@months_before(month))
  closing.bill.sum_of(kind)
}

// Sets the sum for this month and the later open ones, unless this one isn't open or has it
// already.
pub fn Books.set_sum(edit self, kind: SumKind, month: YearMonth, sum: Sum) {
  claim differ_only_in(kind, old self, self)

  spec is_new = (old self).is_open(month) and sum != (old self).sum_of(kind, month)
  claim is_new or identical(self, old self)
  claim every other: YearMonth {
    if @has_charges(other) {
      is_typed = is_new and (old self).is_open(other) and month <= other
      @sum_of(kind, other) == if is_typed { sum } else { (old self).sum_of(kind, other) }
    }
  }

  if not @is_open(month) or sum == @sum_of(kind, month) { return }
  var listed = List.filled_by(@months_before(month), at => @schedule(kind).at(at))
  while listed.last() == sum { _ = listed.pop() }
  @set_schedule(kind, listed, sum)
}

spec fn differ_only_in(kind: SumKind, before: Books, after: Books) -> Bool {
  (was, now) = (before.record, after.record)
  match kind {
    :rent => after.cooler == Cooler { ..before.cooler, rent: after.cooler.rent }
      and identical(now, Record { ..was, rents: now.rents })
    :minimum => after.cooler == before.cooler
      and identical(now, Record { ..was, minimums: now.minimums, minimum: now.minimum })
  }
}

// Copies a closed month's sum from its bill to the schedule, where an earlier month's may have been
// typed over it since.
fn Books.restore_sum(edit self, kind: SumKind, month: YearMonth) {
  (schedule, months_in) = (@schedule(kind), @months_before(month))
  var listed = List.filled_by(max(schedule.listed.size, months_in + 1), at => schedule.at(at))
  listed[months_in] = @sum_of(kind, month)
  @set_schedule(kind, listed, schedule.later)
}

// The first later month that would lose a sum of its own, if this one were typed for `month`.
pub fn Books.first_overridden(self, kind: SumKind, month: YearMonth, typed: Sum) -> YearMonth? {
  claim if result is some(first) { is_overridden(self, kind, month, typed, first) }
  claim every later: YearMonth {
    if is_overridden(self, kind, month, typed, later) { result is some(first) and first <= later }
  }

  was = @sum_of(kind, month)
  if not @is_open(month) or typed == was { return none }
  var later = month
  loop {
    invariant month <= later and every other: YearMonth {
      if other <= later { not is_overridden(self, kind, month, typed, other) }
    }

    later = try later.plus_months(1)
    if not @is_open(later) { continue }
    if @sum_of(kind, later) != was and @sum_of(kind, later) != typed { return later }

    // From here on, every open month has the same sum.
    if @months_before(later) >= @schedule(kind).listed.size { return none }
  }
}

// The typed sum reaches `later`, which had neither that one nor the one that `month` had.
spec fn is_overridden(
  books: Books,
  kind: SumKind,
  month: YearMonth,
  typed: Sum,
  later: YearMonth,
) -> Bool {
  books.is_open(month)
    and books.is_open(later)
    and month < later
    and typed != books.sum_of(kind, month)
    and books.sum_of(kind, later) != books.sum_of(kind, month)
    and books.sum_of(kind, later) != typed
}

// Fails with a Refusal.
pub fn Books.correct(edit self, correction: Correction, clock: Date) {
  claim fails == (refusal_of(old self, correction, clock) is not none)
  claim if fails { identical(self, old self) }
  claim @cooler == old @cooler and identical(@record, Record { ..old @record, past: @record.past })
  claim if succeeds {
    every day: Date {
      was = (old self).census_on(day)
      if correction.first <= day <= correction.last {
        is_corrected(was, @census_on(day), correction)
      } else {
        @census_on(day) == was
      }
    }
  }

  if refusal_of(self, correction, clock) is some(refusal) { fail refusal }
  var past = @record.past
  past.extend(@today(clock), @census_now())
  for at, day in correction.days() {
    invariant past.end() == @today(clock)
    invariant every span in past.spans { span.census.rented.size <= @record.accounts.size }
    invariant every other: Date {
      was = @census_on(other)
      if other.year_month() == correction.month and 0 <= other.day - correction.first.day < at {
        past.on(other) is some(census) and is_corrected(was, census, correction)
      } else {
        (past.on(other) else @census_now()) == was
      }
    }

    // Saying this first keeps the proof of the second invariant short.
    prove @census_on(day).rented.size <= @record.accounts.size
    past.rewrite(day, @census_on(day).corrected(correction.account, correction.spaces))
  }

  proof closings_stay_fair(@record, Record { ..@record, past })
  @record.past = past
}

pub fn Books.close(edit self, month: YearMonth, clock: Date) {
  spec today = (old self).today(clock)
  claim if (old self).is_open(month) and month < today.year_month() {
    @record.closed.get(month) is some(closing)
      and closing.on == today
      and (old self).bill(month) == closing.bill
  } else {
    identical(self, old self)
  }

  claim every other: YearMonth {
    other == month or @record.closed.get(other) == (old @record).closed.get(other)
  }

  claim keeps_days_and_sums(old self, self)

  if not @can_close(month, clock) { return }
  bill = @bill(month) else panic("an open month has a bill")
  on = @today(clock)

  // With its days written down, no change to the shelves reaches them, even if the clock goes back.
  var past = @record.past, closed = @record.closed
  past.extend(on, @census_now())
  closed[month] = Closing { on, bill }
  record = Record { ..@record, past, closed }
  proof closings_stay_fair(@record, record)
  prove record.past.spans.last() is some(last)
    and record.past.days_of(month, last.census) == @days_of(month)
  prove record.closed.get(month) is some(closing) and is_fair_closing(record, month, closing)
  @record = record
}

pub fn Books.reopen(edit self, month: YearMonth) {
  claim not @record.closed.has(month) and keeps_days_and_sums(old self, self)
  claim every other: YearMonth {
    other == month or @record.closed.get(other) == (old @record).closed.get(other)
  }

  claim if (old self).bill(month) is some(was) and @bill(month) is some(now) {
    has_same_amounts(was, now)
  }

  if not @record.closed.has(month) { return }
  spec before = self
  @restore_sum(:rent, month)
  @restore_sum(:minimum, month)
  var closed = @record.closed
  _ = closed.swap_remove(month)
  record = Record { ..@record, closed }
  proof closings_stay_fair(@record, record)
  @record = record
  proof same_days_same_amounts(before, self, month)
}

pub spec fn keeps_days_and_sums(before: Books, after: Books) -> Bool {
  after.cooler == before.cooler
    and after.record.started == before.record.started
    and after.record.accounts == before.record.accounts
    and (every day: Date { after.census_on(day) == before.census_on(day) })
    and every month: YearMonth {
      if before.has_charges(month) { has_same_sums(before, after, month) }
    }
}

spec fn has_same_sums(before: Books, after: Books, month: YearMonth) -> Bool {
  every kind: SumKind { after.sum_of(kind, month) == before.sum_of(kind, month) }
}

proof fn same_days_same_amounts(before: Books, after: Books, month: YearMonth) {
  require after.days_of(month) == before.days_of(month) and has_same_sums(before, after, month)
  claim if before.bill(month) is some(was) and after.bill(month) is some(now) {
    has_same_amounts(was, now)
  }

  (some(was), some(now)) = (before.bill(month), after.bill(month)) else return
  right_bills_agree(was, now, before.days_of(month))
}
