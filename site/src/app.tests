import json
import random
import test_tabs { BrowserTab, css, open_tab }
import time { Date }
import ./rules/books { Books }
import ./rules/cooler { Cooler }
import ./rules/example { example_cooler }
import ./rules/food { Food }
import ./rules/racks { Rack, max_columns }
import ./rules/spaces { Bin, BinSize, Lease, RackLetter }
import ./rules/tenants { Tenant }
import ./steps { charges, column, go_to, open_with, paint, saved_cooler, tile, totals }

with test_tabs

test "the example in README.md runs as it's written" {
  set_time_limit(120s)
  tab = open_tab("/")
  if each(false, true) {
    paint(tab, ["Vacate"], ["A2-2"])
    go_to(tab, "Setup")
    for button in ["Load the example", "Replace"] { tab.click(button) }
    go_to(tab, "Shelves")
  }

  for finding in [
    "3 drip hazards",
    "A2-2 Cluck Truck → A5-2",
    "2 spaces short",
    "bucket too tall",
  ] {
    expect tab.has_text(css("aside"), finding)
  }

  paint(tab, ["Green", "Produce"], ["A2-3", "B2-4"])
  tab.click("Make all 4")
  expect tab.is_visible("No drip hazards") and tab.is_visible("Everyone's bins fit")
  go_to(tab, "Labels")
  tab.click("Print 47 labels")
  expect tab.texts(css(".shelf-label:has(.reserved) :is(b, .safe-foods)"))[..2]
    == ["A3-1", "Safe for produce, raw seafood and raw whole cuts only."]
  expect charges(tab)[2] == "$369.23" and column(tab, 1)[2] == "Green Fork Salads"
  expect totals(tab) == ["$2,123.08", "$276.92", "$2,400.00"]
  tab.click("Print")
  expect tab.count(css(".slip")) == 8
}

// Every rack is as large as it can be, and every space has a bin that was chosen at random.
fn largest_jumble() -> Cooler {
  var jumble = example_cooler(), rng = random.new(1)
  for letter in RackLetter.all {
    jumble.put_rack(Rack { letter, columns: max_columns, shelves: [9, 10, 12, 12, 12, 15, 18] })
  }

  for at in 0..jumble.spaces.size {
    bin = Bin { food: Food.all[rng.below(7)], size: BinSize.all[rng.below(3)] }
    jumble.paint(at, :lease(Lease { tenant: rng.below(8), bin }))
  }

  jumble
}

test "the largest cooler, stocked at random, is cleared of hazards" {
  set_time_limit(120s)
  tab = open_with(largest_jumble())
  expect tab.count(css(".space")) == 336 and tab.count(css(".endangered")) > 100
  tab.click(css(".proposal .primary"))
  expect tab.is_visible("No drip hazards") and tab.count(css(".endangered")) == 0
}

// For five years up to the tests' first day, each week repaints 30 spaces, and every fourth one
// replaces a tenant. The minimum is the largest, which no month covers. All but the last
// `open_months` are closed.
fn five_years(open_months: Int) -> Books {
  first = Date { year: 2022, month: 3, day: 1 }
  var books = Books.start(largest_jumble(), first), rng = random.new(2)
  for week in 0..=260 {
    day = first.plus_days(7 * week) else panic("it's a date")
    var cooler = copy books.cooler
    if week % 4 == 0 {
      cooler.remove_tenant(week / 4 % 12)
      books.set_cooler(cooler, day)
      cooler.put_tenant(Tenant { id: week / 4 % 12, name: "Tenant {week}", tag: "T{week}" })
    }

    for _ in 0..30 {
      tenant = cooler.tenants[rng.below(cooler.tenants.size)].id
      bin = Bin { food: Food.all[rng.below(7)], size: BinSize.all[rng.below(3)] }
      cooler.paint(rng.below(336), :lease(Lease { tenant, bin }))
    }

    books.set_cooler(cooler, day)
  }

  books.set_sum(:minimum, first.year_month(), 1_000_000)
  today = Date { year: 2027, month: 3, day: 1 }
  for month in books.months_to_close(today)[..60 - open_months] { books.close(month, today) }
  books
}

test "five years of weekly changes are read back, painted on and billed, on a phone" {
  set_time_limit(5m)
  open_months = each(0, 60)
  tab = open_tab("/")
  tab.resize(360, 740)
  tab.store(:unsent, "cooler", json.encode(five_years(open_months).saved()))
  before = charges(tab)
  expect before.size == 13 and tab.count(css(".months button")) == open_months
  go_to(tab, "Shelves")
  paint(tab, ["T260"], ["A1-1"])
  expect charges(tab) != before
  tab.click("Previous month")
  expect totals(tab)[2] == "$2,400.00" and not tab.overflows_horizontally(css("html"))
  expect tab.bounding_box(css(".stats")).y < 740.0
  expect tab.has_text(css(".minimum"), "can't cover the minimum charge of $1,000,000.00")
}

// The example, cut down to this much of its first rack.
fn open_corner(rack: Rack) -> BrowserTab {
  var corner = example_cooler()
  for letter in [RackLetter.b, :c] { corner.remove_rack(letter) }
  corner.put_rack(rack)
  open_with(corner)
}

test "two tenants' bins are swapped, by name, where a neighbor's empty space would be spoiled" {
  tab = open_corner(Rack { letter: :a, columns: 2, shelves: [12, 12] })
  paint(tab, ["Cluck"], ["A1-1"])
  paint(tab, ["Zest", "Nothing"], ["A2-2"])
  expect tab.texts(css(".proposal :is(strong, small)"))
    == ["Swap A1-1 with A2-1", "Cluck Truck's raw poultry and Bao House's produce"]
  tab.click("Make this move")
  expect tab.name_of(tile("A2-1")) == "A2-1: Cluck Truck, tub of raw poultry, wire shelf"
  expect tab.name_of(tile("A2-2")) == "A2-2: Zest Juice Bar, empty, wire shelf"
}

test "a tray is proposed and laid where no swap is safe" {
  tab = open_corner(Rack { letter: :a, columns: 1, shelves: [12, 18] })
  paint(tab, ["Cluck"], ["A1-1"])
  expect tab.texts(css(".proposal :is(strong, small)"))
    == ["Put a solid tray in A1-1", "Under Cluck Truck's raw poultry"]
  tab.click("Make this move")
  expect tab.count(tile("A1-1", part: ".tray")) == 1 and tab.count(css(".count")) == 0
}

test "Undo goes back 200 changes, and no further" {
  set_time_limit(120s)
  tab = open_with(Cooler.blank())
  go_to(tab, "Charges")
  for rent in 1..=201 {
    tab.type("Monthly rent ($)", "{rent}")
    tab.press("tab")
  }

  for _ in 0..200 { tab.click("Undo") }
  expect tab.is_disabled("Undo") and saved_cooler(tab) == Cooler { ..Cooler.blank(), rent: 1 }
}

test "every screen fits a phone" {
  tab = open_tab("/")
  tab.resize(360, 740)
  for screen in Screen.all {
    go_to(tab, screen.label)
    expect not tab.overflows_horizontally(css("html"))
  }
}

test "no screen breaks under random use" {
  set_time_limit(5m)
  tab = open_tab("/")
  go_to(tab, Screen.all[each(0..Screen.all.size)].label)
  tab.run_random_steps(60)
}
