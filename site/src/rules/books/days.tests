import ../sketch { april, march, small_cooler }
import ../spaces { Lease }
import ../tenants { Tenant }

fn change(edit books: Books, clock: Date, make_change: fn(edit Cooler)) {
  var cooler = copy books.cooler
  make_change(edit cooler)
  books.set_cooler(cooler, clock)
}

fn rent_to_y(edit books: Books, clock: Date, at: Size) {
  change(edit books, clock, cooler => cooler.paint(at, :lease(Lease { tenant: 1 })))
}

fn spaces_of(books: Books, account: Size, days: [Date]) -> List<Int> {
  days.map(day => Int(books.census_on(day).rented_by(account)))
}

test "a day is recorded as it ended" {
  var books = Books.start(small_cooler(), march(1))
  for at in [7, 8, 9] { rent_to_y(edit books, march(16), at) }
  change(edit books, march(16), cooler => cooler.paint(9, :vacate))
  expect spaces_of(books, 1, [march(1), march(15), march(16), april(30)]) == [3, 3, 5, 5]
  expect books.record.past.spans.size == 1
}

test "on the record's first day, and only then, the shelves count from the 1st" {
  var books = Books.start(small_cooler(), march(10))
  rent_to_y(edit books, march(10), 7)
  rent_to_y(edit books, march(11), 8)
  expect spaces_of(books, 1, [march(1), march(10), march(11)]) == [4, 4, 5]
  expect books.has_charges(march(1).year_month())
  expect not books.has_charges(YearMonth { year: 2027, month: 2 })
}

test "a move or a tray writes nothing down" {
  var books = Books.start(small_cooler(), march(1))
  change(edit books, march(5), cooler => cooler.make_each([:swap(0, 9)]))
  change(edit books, march(6), cooler => cooler.paint(0, :tray))
  expect books.record == Books.start(small_cooler(), march(1)).record
}

test "a removed tenant keeps their days and last name, and whoever gets their id starts afresh" {
  var books = Books.start(small_cooler(), march(1))
  change(edit books, march(5), cooler => cooler.put_tenant(Tenant { id: 0, name: "W", tag: "W" }))
  change(edit books, march(11), cooler => cooler.remove_tenant(0))
  change(edit books, march(11), cooler => cooler.put_tenant(Tenant { id: 0, name: "Z", tag: "Z" }))
  change(edit books, march(11), cooler => cooler.paint(0, :lease(Lease { tenant: 0 })))
  expect books.record.accounts.map(it => (Text(it.tenant.name), it.is_removed))
    == [("W", true), ("Y", false), ("Z", false)]
  expect spaces_of(books, 0, [march(10), march(11)]) == [4, 0]
  expect spaces_of(books, 2, [march(10), march(11)]) == [0, 1]
}

test "after the clock goes back, a change counts from the last day that was written" {
  var books = Books.start(small_cooler(), march(10))
  rent_to_y(edit books, march(16), 7)
  rent_to_y(edit books, each(march(2), march(10), march(15)), 8)
  expect spaces_of(books, 1, [march(1), march(15), march(16)]) == [3, 3, 5]
}
