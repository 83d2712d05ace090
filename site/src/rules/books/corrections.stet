// Setting a tenant's spaces for days that have passed, and when that's refused.
part of books

pub type Count = Int where it >= 0, "Enter a whole number, from 0 up."

// The days are from `first` to `last`, with both.
pub data Correction { month: YearMonth, account: Size, first: Date, last: Date, spaces: Count }

pub type Refusal =
  | not_open
  | not_billed
  | backwards
  | outside_month
  | not_past
  | overbooked(day: Date, room: Int)

fn Correction.days(self) -> List<Date> {
  require @first <= @last and @first.year_month() == @last.year_month()

  List.filled_by(@last.day - @first.day + 1, at => Date { ..@first, day: @first.day + at })
}

spec fn is_corrected(before: Census, after: Census, correction: Correction) -> Bool {
  after.spaces == before.spaces and every account: Size {
    after.rented_by(account)
      == if account == correction.account { correction.spaces } else { before.rented_by(account) }
  }
}

// Whether the correction would leave this day with more spaces rented than the cooler then had.
spec fn overbooks(books: Books, correction: Correction, day: Date) -> Bool {
  was = books.census_on(day)
  correction.first <= day <= correction.last
    and was.rented.sum() - was.rented_by(correction.account) + correction.spaces > was.spaces
}

fn refusal_of(books: Books, correction: Correction, clock: Date) -> Refusal? {
  spec is_in_order = books.is_open(correction.month)
    and (books.bill(correction.month) is some(bill)
      and any line in bill.lines { line.account == correction.account })
    and correction.first.year_month() == correction.month
    and correction.last.year_month() == correction.month
    and correction.first <= correction.last < books.today(clock)
  claim (result is none)
    == (is_in_order and every day: Date { not overbooks(books, correction, day) })

  claim if result is none { correction.account < books.record.accounts.size }

  // The day that's named is the first that's overbooked.
  claim if result is some(:overbooked(first, _)) {
    overbooks(books, correction, first)
      and every day: Date { day >= first or not overbooks(books, correction, day) }
  }

  Correction { month, account, first, last, spaces } = correction
  if not books.is_open(month) { return :not_open }
  bill = books.bill(month) else panic("an open month has a bill")
  if bill.lines.all(line => line.account != account) { return :not_billed }
  if last < first { return :backwards }
  if first.year_month() != month or last.year_month() != month { return :outside_month }
  if last >= books.today(clock) { return :not_past }
  for at, day in correction.days() {
    invariant every earlier: Date {
      earlier.day - first.day >= at or not overbooks(books, correction, earlier)
    }

    census = books.census_on(day)
    room = census.vacant() + census.rented_by(account)
    if spaces > room { return :overbooked(day, room) }
  }

  none
}

// Fails with a Refusal.
pub fn Books.correct(edit self, correction: Correction, clock: Date) {
  claim fails == (refusal_of(old self, correction, clock) is not none)
  claim if fails { identical(self, old self) }
  claim @cooler == old @cooler and identical(@record, Record { ..old @record, past: @record.past })
  claim if succeeds {
    every day: Date {
      was = (old self).census_on(day)
      if correction.first <= day <= correction.last {
        is_corrected(was, @census_on(day), correction)
      } else {
        @census_on(day) == was
      }
    }
  }

  if refusal_of(self, correction, clock) is some(refusal) { fail refusal }
  var past = @record.past
  past.extend(@today(clock), @census_now())
  for at, day in correction.days() {
    invariant past.end() == @today(clock)
    invariant every span in past.spans { span.census.rented.size <= @record.accounts.size }
    invariant every other: Date {
      was = @census_on(other)
      if other.year_month() == correction.month and 0 <= other.day - correction.first.day < at {
        past.on(other) is some(census) and is_corrected(was, census, correction)
      } else {
        (past.on(other) else @census_now()) == was
      }
    }

    // Saying this first keeps the proof of the second invariant short.
    prove @census_on(day).rented.size <= @record.accounts.size
    past.rewrite(day, @census_on(day).corrected(correction.account, correction.spaces))
  }

  proof closings_stay_fair(@record, Record { ..@record, past })
  @record.past = past
}
