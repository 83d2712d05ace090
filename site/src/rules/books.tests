import ./money { Usd }
import ./sketch { april, march, small_cooler }
import ./spaces { Lease }
import ./tenants { Tenant }

pub fn change(edit books: Books, clock: Date, make_change: fn(edit Cooler)) {
  var cooler = copy books.cooler
  make_change(edit cooler)
  books.set_cooler(cooler, clock)
}

fn rent_to_y(edit books: Books, clock: Date, at: Size) {
  change(edit books, clock, cooler => cooler.paint(at, :lease(Lease { tenant: 1 })))
}

fn spaces_of(books: Books, account: Size, days: [Date]) -> List<Int> {
  days.map(day => Int(books.census_on(day).rented_by(account)))
}

test "a day is recorded as it ended" {
  var books = Books.start(small_cooler(), march(1))
  for at in [7, 8, 9] { rent_to_y(edit books, march(16), at) }
  change(edit books, march(16), cooler => cooler.paint(9, :vacate))
  expect spaces_of(books, 1, [march(1), march(15), march(16), april(30)]) == [3, 3, 5, 5]
  expect books.record.past.spans.size == 1
}

test "on the record's first day, and only then, the shelves count from the 1st" {
  var books = Books.start(small_cooler(), march(10))
  rent_to_y(edit books, march(10), 7)
  rent_to_y(edit books, march(11), 8)
  expect spaces_of(books, 1, [march(1), march(10), march(11)]) == [4, 4, 5]
  expect books.has_charges(march(1).year_month())
  expect not books.has_charges(YearMonth { year: 2027, month: 2 })
}

test "a move or a tray writes nothing down" {
  var books = Books.start(small_cooler(), march(1))
  change(edit books, march(5), cooler => cooler.make_each([:swap(0, 9)]))
  change(edit books, march(6), cooler => cooler.paint(0, :tray))
  expect books.record == Books.start(small_cooler(), march(1)).record
}

test "a removed tenant keeps their days and last name, and whoever gets their id starts afresh" {
  var books = Books.start(small_cooler(), march(1))
  change(edit books, march(5), cooler => cooler.put_tenant(Tenant { id: 0, name: "W", tag: "W" }))
  change(edit books, march(11), cooler => cooler.remove_tenant(0))
  change(edit books, march(11), cooler => cooler.put_tenant(Tenant { id: 0, name: "Z", tag: "Z" }))
  change(edit books, march(11), cooler => cooler.paint(0, :lease(Lease { tenant: 0 })))
  expect books.record.accounts.map(it => (Text(it.tenant.name), it.is_removed))
    == [("W", true), ("Y", false), ("Z", false)]
  expect spaces_of(books, 0, [march(10), march(11)]) == [4, 0]
  expect spaces_of(books, 2, [march(10), march(11)]) == [0, 1]
}

test "after the clock goes back, a change counts from the last day that was written" {
  var books = Books.start(small_cooler(), march(10))
  rent_to_y(edit books, march(16), 7)
  rent_to_y(edit books, each(march(2), march(10), march(15)), 8)
  expect spaces_of(books, 1, [march(1), march(15), march(16)]) == [3, 3, 5]
}

fn in_2027(month: Int) -> YearMonth { YearMonth { year: 2027, month } }

fn rents_from_march(books: Books) -> List<Usd> {
  [3, 4, 5, 6, 7].filter_map(month => books.bill(in_2027(month))).map(bill => Usd(bill.rent))
}

test "a rent applies from its month on, even over one that was set for a later month" {
  var books = Books.start(small_cooler(), march(1))
  books.set_sum(:rent, in_2027(6), 600)
  expect rents_from_march(books) == [3100, 3100, 3100, 600, 600]
  books.set_sum(:rent, in_2027(7), 700)
  books.set_sum(:rent, in_2027(4), 400)
  expect rents_from_march(books) == [3100, 400, 400, 400, 400]
  books.set_sum(:rent, in_2027(4), 3100)
  expect books == Books.start(small_cooler(), march(1))
}

test "so does a minimum, and typing the same one again changes nothing" {
  var books = Books.start(small_cooler(), march(1))
  for (month, minimum) in [(7, 70), (5, 50), (6, 60), (2, 20)] {
    books.set_sum(:minimum, in_2027(month), Usd.units(100 * minimum))
  }

  expect [3, 4, 5, 6, 7].map(month => Usd(books.sum_of(:minimum, in_2027(month))))
    == [0, 0, 50, 60, 60]
  books.set_sum(:minimum, in_2027(5), 0)
  expect books == Books.start(small_cooler(), march(1))
}

test "the first month to lose its own sum is found past closed months, and years ahead" {
  var books = Books.start(small_cooler(), march(1))
  for (month, rent) in [(4, 3300), (7, 3200), (9, 3500)] {
    books.set_sum(:rent, in_2027(month), Usd.units(100 * rent))
  }

  for month in [4, 5] { books.close(in_2027(month), in_2027(6).first_day()) }
  expect books.first_overridden(:rent, in_2027(3), 3200) == in_2027(6)
  expect books.first_overridden(:rent, in_2027(6), 3200) == in_2027(9)
  expect books.first_overridden(:rent, in_2027(7), 3500) is none
  expect books.first_overridden(:rent, in_2027(4), 1) is none
  expect books.first_overridden(:minimum, in_2027(3), 1) is none

  far_off = YearMonth { year: 9999, month: 12 }
  books.set_sum(:minimum, far_off, 50)
  expect books.first_overridden(:minimum, in_2027(3), 1) == far_off
  expect books.first_overridden(:minimum, in_2027(3), 50) is none
}
