import ../money { Usd }
import ../sketch { march, small_cooler }

fn in_2027(month: Int) -> YearMonth { YearMonth { year: 2027, month } }

fn rents_from_march(books: Books) -> List<Usd> {
  [3, 4, 5, 6, 7].filter_map(month => books.bill(in_2027(month))).map(bill => Usd(bill.rent))
}

test "a rent applies from its month on, even over one that was set for a later month" {
  var books = Books.start(small_cooler(), march(1))
  books.set_sum(:rent, in_2027(6), 600)
  expect rents_from_march(books) == [3100, 3100, 3100, 600, 600]
  books.set_sum(:rent, in_2027(7), 700)
  books.set_sum(:rent, in_2027(4), 400)
  expect rents_from_march(books) == [3100, 400, 400, 400, 400]
  books.set_sum(:rent, in_2027(4), 3100)
  expect books == Books.start(small_cooler(), march(1))
}

test "so does a minimum, and typing the same one again changes nothing" {
  var books = Books.start(small_cooler(), march(1))
  for (month, minimum) in [(7, 70), (5, 50), (6, 60), (2, 20)] {
    books.set_sum(:minimum, in_2027(month), Usd.units(100 * minimum))
  }

  expect [3, 4, 5, 6, 7].map(month => Usd(books.sum_of(:minimum, in_2027(month))))
    == [0, 0, 50, 60, 60]
  before = copy books
  books.set_sum(:minimum, in_2027(5), 50)
  expect books == before
  books.set_sum(:minimum, in_2027(5), 0)
  expect books == Books.start(small_cooler(), march(1))
}

test "the first month to lose its own sum is found past closed months, and years ahead" {
  var books = Books.start(small_cooler(), march(1))
  for (month, rent) in [(4, 3300), (7, 3200), (9, 3500)] {
    books.set_sum(:rent, in_2027(month), Usd.units(100 * rent))
  }

  for month in [4, 5] { books.close(in_2027(month), in_2027(6).first_day()) }
  expect books.first_overridden(:rent, in_2027(3), 3200) == in_2027(6)
  expect books.first_overridden(:rent, in_2027(6), 3200) == in_2027(9)
  expect books.first_overridden(:rent, in_2027(7), 3500) is none
  expect books.first_overridden(:rent, in_2027(4), 1) is none
  expect books.first_overridden(:minimum, in_2027(3), 1) is none

  far_off = YearMonth { year: 9999, month: 12 }
  books.set_sum(:minimum, far_off, 50)
  expect books.first_overridden(:minimum, in_2027(3), 1) == far_off
  expect books.first_overridden(:minimum, in_2027(3), 50) is none
}
