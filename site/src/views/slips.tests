import clock { FakeClock }
import json
import test_tabs { css, open_blank_tab, open_tab, wait }
import time
import ../rules/books { Books }
import ../rules/cooler { Cooler }
import ../rules/example { example_cooler }
import ../rules/sketch { march, small_cooler }
import ../rules/spaces { Lease }
import ../rules/tenants { Tenant }
import ../steps {
  add_tenant, charges, column, come_back, first_open_on, go_to, open_with, paint, remove_tenant,
  slip, small_cooler_charges, small_cooler_on, type_sum, wait_until,
}

with test_tabs

test "a cooler that's first opened on March 10 is billed from March 1, and not for February" {
  tab = first_open_on(march(10), each(none, some(example_cooler())))
  expect charges(tab)[0] == "$276.92" and charges(tab)[8] == "$369.23"
  expect slip(tab, 1)[2..5]
    == ["Estimate", "$276.92", "186 of 1,612 space-days, on a rent of $2,400.00"]
  expect tab.texts(css(".badge")) == ["Estimate"]
  tab.click("Previous month")
  expect tab.is_visible(
    "There are no charges for this month, since the cooler's record begins in March 2027."
  )
  expect tab.count(css("table, .slip, .stats")) == 0 and tab.is_disabled("Monthly rent ($)")
  tab.click("Next month")
  go_to(tab, "Shelves")
  paint(tab, ["Nothing"], ["C4-3"])
  expect charges(tab)[0] == "$323.08"
}

test "moves on a later day change no amount, and split no run of days" {
  var tab = first_open_on(march(10), none)
  before = charges(tab)
  come_back(edit tab, march(16))
  tab.click("Make all 4")
  expect charges(tab) == before and tab.count(css(".runs li")) == 8
  expect tab.count(css(".runs li"), showing: "March 1 to 31") == 8
}

test "spaces are billed from the day that they're painted, until that's undone" {
  var tab = open_with(small_cooler())
  expect charges(tab) == small_cooler_charges
  come_back(edit tab, march(16))
  paint(tab, ["Y"], ["A4-2", "A5-2"])
  paint(tab, ["X"], ["A3-2"])
  paint(tab, ["Vacate"], ["A3-2"])
  expect charges(tab) == ["$1,240.00", "$1,250.00", "$610.00"]
  expect column(tab, 2) == ["124", "125", "61"]
  expect slip(tab, 2) == [
    "Y",
    "Cooler rent, March 2027",
    "Estimate",
    "$1,250.00",
    "125 of 310 space-days, on a rent of $3,100.00",
    "March 1 to 15: 3 spaces",
    "March 16 to 31: 5 spaces",
    "Rented now",
    "A1-2",
    "A2-2",
    "A4-2",
    "A5-1",
    "A5-2",
  ]
  tab.click("Next month")
  expect charges(tab) == ["$1,240.00", "$1,550.00", "$310.00"]
  tab.click("Previous month")
  wait_until(march(17))
  for _ in 0..4 { tab.click("Undo") }
  expect charges(tab) == small_cooler_charges
}

test "a removed tenant owes for their days, and a newcomer doesn't inherit them" {
  newcomer = each("Z", "X")
  var tab = small_cooler_on(march(11), "Charges")
  remove_tenant(tab, "X")
  come_back(edit tab, march(21))
  add_tenant(tab, newcomer)
  go_to(tab, "Shelves")
  paint(tab, [newcomer], ["A1-1", "A2-1"])
  expect charges(tab) == ["$400.00", "$930.00", "$220.00", "$1,550.00"]
  expect column(tab, 1) == ["X Removed", "Y", newcomer, "Vacant spaces"]
  expect tab.texts(css(".slip h4")) == ["X", "Y", newcomer]
  expect slip(tab, 1)[5..] == ["March 1 to 10: 4 spaces"]
  expect slip(tab, 3)[5..] == ["March 21 to 31: 2 spaces", "Rented now", "A1-1", "A2-1"]
  tab.click("Next month")
  expect charges(tab) == ["$930.00", "$620.00", "$1,550.00"]
  expect column(tab, 1) == ["Y", newcomer, "Vacant spaces"]
}

test "a new rack counts from the day that it's added" {
  var tab = open_with(small_cooler())
  type_sum(tab, :rent, "1000")
  come_back(edit tab, march(22))
  go_to(tab, "Setup")
  tab.click("Add a rack")
  expect charges(tab) == ["$243.14", "$182.35", "$574.51"]
  expect column(tab, 2) == ["124", "93", "293"]
    and tab.has_text(css("hgroup"), "over 510 space-days")
}

test "a day ends at midnight in the kitchen, and a leap day counts" {
  opened = time.parse("2028-02-01T23:50:00-08:00") else panic("it's a time")
  with Clock = FakeClock { ms: opened.ms() } {
    first = open_blank_tab()
    first.set_time_zone("America/Los_Angeles")
    first.visit("/")
    first.store(:unsent, "cooler", json.encode(Cooler { ..small_cooler(), rent: 2900 }))
    first.close()
    wait(24h * 28)
    tab = open_blank_tab()
    tab.set_time_zone("America/Los_Angeles")
    tab.visit("/")
    paint(tab, ["Y"], ["A4-2"])
    expect charges(tab) == ["$1,160.00", "$880.00", "$860.00"]
    expect slip(tab, 2)[4..7] == [
      "88 of 290 space-days, on a rent of $2,900.00",
      "February 1 to 28: 3 spaces",
      "February 29: 4 spaces",
    ]
  }
}

test "a month with a new tenant each day has a row and a slip for all of them" {
  var books = Books.start(small_cooler(), march(1))
  for day in 2..=31 {
    var cooler = copy books.cooler
    cooler.remove_tenant(0)
    books.set_cooler(cooler, march(day))
    cooler.put_tenant(Tenant { id: 0, name: "Pop-up {day}", tag: "P" })
    cooler.paint(0, :lease(Lease { tenant: 0 }))
    books.set_cooler(cooler, march(day))
  }

  tab = open_tab("/")
  tab.store(:unsent, "cooler", json.encode(books.saved()))
  expect charges(tab).size == 33 and tab.count(css(".slip")) == 32
  tab.click("Charge")
  expect charges(tab).size == 33 and charges(tab)[0] == "$10.00"
}
