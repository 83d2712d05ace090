// Closing a month, so that its bill stays as it is, and reopening it.
part of books

pub type Standing = estimate | finished | closed(on: Date)

pub fn Books.standing(self, month: YearMonth, clock: Date) -> Standing {
  if @record.closed.get(month) is some(closing) { return :closed(closing.on) }
  if @is_over(month, clock) { :finished } else { :estimate }
}

fn Books.is_over(self, month: YearMonth, clock: Date) -> Bool { month < @today(clock).year_month() }

fn Books.can_close(self, month: YearMonth, clock: Date) -> Bool {
  @is_open(month) and @is_over(month, clock)
}

pub fn Books.months_to_close(self, clock: Date) -> List<YearMonth> {
  months = @record.started.year_month().through(@today(clock).year_month())
  months.filter(month => @can_close(month, clock))
}

pub fn Books.close(edit self, month: YearMonth, clock: Date) {
  spec today = (old self).today(clock)
  claim if (old self).is_open(month) and month < today.year_month() {
    @record.closed.get(month) is some(closing)
      and closing.on == today
      and (old self).bill(month) == closing.bill
  } else {
    identical(self, old self)
  }

  claim every other: YearMonth {
    other == month or @record.closed.get(other) == (old @record).closed.get(other)
  }

  claim keeps_days_and_sums(old self, self)

  if not @can_close(month, clock) { return }
  bill = @bill(month) else panic("an open month has a bill")
  on = @today(clock)

  // With its days written down, no change to the shelves reaches them, even if the clock goes back.
  var past = @record.past, closed = @record.closed
  past.extend(on, @census_now())
  closed[month] = Closing { on, bill }
  record = Record { ..@record, past, closed }
  proof closings_stay_fair(@record, record)
  prove record.past.spans.last() is some(last)
    and record.past.days_of(month, last.census) == @days_of(month)
  prove record.closed.get(month) is some(closing) and is_fair_closing(record, month, closing)
  @record = record
}

pub fn Books.reopen(edit self, month: YearMonth) {
  claim not @record.closed.has(month) and keeps_days_and_sums(old self, self)
  claim every other: YearMonth {
    other == month or @record.closed.get(other) == (old @record).closed.get(other)
  }

  claim if (old self).bill(month) is some(was) and @bill(month) is some(now) {
    has_same_amounts(was, now)
  }

  if not @record.closed.has(month) { return }
  spec before = self
  @restore_sum(:rent, month)
  @restore_sum(:minimum, month)
  var closed = @record.closed
  _ = closed.swap_remove(month)
  record = Record { ..@record, closed }
  proof closings_stay_fair(@record, record)
  @record = record
  proof same_days_same_amounts(before, self, month)
}

pub spec fn keeps_days_and_sums(before: Books, after: Books) -> Bool {
  after.cooler == before.cooler
    and after.record.started == before.record.started
    and after.record.accounts == before.record.accounts
    and (every day: Date { after.census_on(day) == before.census_on(day) })
    and every month: YearMonth {
      if before.has_charges(month) { has_same_sums(before, after, month) }
    }
}

spec fn has_same_sums(before: Books, after: Books, month: YearMonth) -> Bool {
  every kind: SumKind { after.sum_of(kind, month) == before.sum_of(kind, month) }
}

proof fn same_days_same_amounts(before: Books, after: Books, month: YearMonth) {
  require after.days_of(month) == before.days_of(month) and has_same_sums(before, after, month)
  claim if before.bill(month) is some(was) and after.bill(month) is some(now) {
    has_same_amounts(was, now)
  }

  (some(was), some(now)) = (before.bill(month), after.bill(month)) else return
  right_bills_agree(was, now, before.days_of(month))
}
