// Setting a tenant's spaces for days that have passed, and when that's refused.
import time { Date, YearMonth }
import ./books { Books }

pub type Count = Int where it >= 0, "Enter a whole number, from 0 up."

// The days are from `first` to `last`, with both.
pub data Correction { month: YearMonth, account: Size, first: Date, last: Date, spaces: Count }

pub type Refusal =
  | not_open
  | not_billed
  | backwards
  | outside_month
  | not_past
  | overbooked(day: Date, room: Int)

pub fn Correction.days(self) -> List<Date> {
  require @first <= @last and @first.year_month() == @last.year_month()

  List.filled_by(@last.day - @first.day + 1, at => Date { ..@first, day: @first.day + at })
}

pub fn refusal_of(books: Books, correction: Correction, clock: Date) -> Refusal? {
  Correction { month, account, first, last, spaces } = correction
  if not books.is_open(month) { return :not_open }
  bill = books.bill(month) else panic("an open month has a bill")
  if bill.lines.all(line => line.account != account) { return :not_billed }
  if last < first { return :backwards }
  if first.year_month() != month or last.year_month() != month { return :outside_month }
  if last >= books.today(clock) { return :not_past }
  for day in correction.days() {
    census = books.census_on(day)
    room = census.vacant() + census.rented_by(account)
    if spaces > room { return :overbooked(day, room) }
  }

  none
}
