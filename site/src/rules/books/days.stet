// How many spaces each tenant had on each day, and how a change to the cooler is written down.
part of books

// The clock's date, unless it has gone back behind the record.
pub fn Books.today(self, clock: Date) -> Date {
  claim result >= clock and result >= @record.started
  claim every span in @record.past.spans { result >= span.until }
  claim result == clock or result == @record.started or @record.past.end() == result

  written = @record.past.end() else @record.started
  if clock < written { written } else { clock }
}

// Whether the shelves still count from the 1st of the month. A correction ends that, since it
// writes the earlier days down.
fn Books.is_first_day(self, clock: Date) -> Bool {
  clock <= @record.started and @record.past.end() is none
}

fn Books.census_now(self) -> Census { take_census(@cooler, @record.accounts) }

pub fn Books.census_on(self, day: Date) -> Census { @record.past.on(day) else @census_now() }

fn Books.days_of(self, month: YearMonth) -> Days {
  claim result.size == time.days_in_month(month.year, month.month)
  claim every at, census in result {
    census == @census_on(Date { year: month.year, month: month.month, day: at + 1 })
  }

  claim terminates
  claim never panics

  @record.past.days_of(month, @census_now())
}

// Takes one change to the cooler, such as a painted space or a new tenant.
pub fn Books.set_cooler(edit self, cooler: Cooler, clock: Date) {
  require cooler.rent == @cooler.rent
  claim @cooler == cooler and @record.rents == (old @record).rents
  claim @record.minimums == (old @record).minimums and @record.minimum == (old @record).minimum
  claim @record.accounts == accounts_for(cooler, (old @record).accounts)

  // Today and the days to come go by the new shelves, and no earlier day changes, save on the
  // record's first day.
  spec today = (old self).today(clock)
  spec is_first_day = today == (old @record).started and (old @record).past.spans.is_empty()
  claim every day: Date {
    @census_on(day)
      == if day < today and not is_first_day {
        (old self).census_on(day)
      } else {
        take_census(cooler, @record.accounts)
      }
  }

  // So a move changes nobody's charge in any month, since it leaves the cooler rented alike.
  claim if are_rented_alike(old @cooler, cooler) {
    every month: YearMonth { @bill(month) == (old self).bill(month) }
  }

  spec before = self
  accounts = accounts_for(cooler, @record.accounts)
  prove if are_rented_alike(@cooler, cooler) { take_census(cooler, accounts) == @census_now() }
  var past = @record.past
  if take_census(cooler, accounts) != @census_now() and not @is_first_day(clock) {
    past.extend(@today(clock), @census_now())
  }

  record = Record { ..@record, accounts, past }
  proof closings_stay_fair(@record, record)
  self = Books { cooler, record }
  prove if are_rented_alike(before.cooler, @cooler) {
    identical(@record, before.record) and @census_now() == before.census_now()
  }
}
