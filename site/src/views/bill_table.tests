// The minimum charge, from its field to the table and the slips.
import test_tabs { BrowserTab, css, open_tab }
import time { Date }
import ../rules/audit { copy_before_minimum }
import ../rules/sketch { march, small_cooler }
import ../steps {
  add_tenant, charges, charges_in, column, come_back, correct, go_to, open_copy, open_screen,
  open_with, paint, remove_tenant, slip, small_cooler_charges, small_cooler_on, totals, turn_to,
  type_sum,
}

with test_tabs

const y_at_1000: List<Text> = ["$1,240.00", "Raised $1,000.00", "$860.00"]

fn open_with_minimum(typed: Str) -> BrowserTab {
  tab = open_with(small_cooler())
  type_sum(tab, :minimum, typed)
  tab
}

fn minimum_shown(tab: BrowserTab) -> Text { tab.value("Minimum charge ($)") }

test "a minimum raises four of the example's tenants, and the moves change no amount" {
  tab = open_screen("Charges")
  expect minimum_shown(tab) == "0.00"
  type_sum(tab, :minimum, "250")
  raised = "Raised $250.00"
  expected: List<Text> = [
    "$276.92",
    "$276.92",
    "$276.92",
    raised,
    raised,
    "$323.08",
    raised,
    raised,
    "$246.16",
  ]
  expect charges(tab) == expected
  expect totals(tab) == ["$2,153.84", "$246.16", "$2,400.00"]
  go_to(tab, "Shelves")
  tab.click("Make all 4")
  expect charges(tab) == expected
}

test "only a raised charge is marked, and explained on its slip, and a minimum can be undone" {
  tab = open_with_minimum("$1,000")
  expect charges(tab) == y_at_1000
  expect slip(tab, 2)[3..7] == [
    "$1,000.00",
    "93 of 310 space-days, on a rent of $3,100.00",
    "A share of $930.00, plus $70.00 toward the minimum charge of $1,000.00",
    "March 1 to 31: 3 spaces",
  ]
  expect slip(tab, 1)[3..7] == [
    "$1,240.00",
    "124 of 310 space-days, on a rent of $3,100.00",
    "March 1 to 31: 4 spaces",
    "Rented now",
  ]
  type_sum(tab, :minimum, "930")
  expect charges(tab) == small_cooler_charges and tab.count(css(".slip"), showing: "minimum") == 0
  expect tab.count(css(".minimum")) == 0
  tab.click("Undo")
  expect charges(tab) == y_at_1000 and minimum_shown(tab) == "1000.00"
}

test "a few days cost the whole minimum, and no days cost nothing" {
  var tab = open_with_minimum("150")
  come_back(edit tab, march(29))
  for name in ["Z", "W"] { add_tenant(tab, name) }
  go_to(tab, "Shelves")
  paint(tab, ["Z"], ["A4-2"])
  expect charges(tab) == ["$1,240.00", "$930.00", "Raised $150.00", "$0.00", "$780.00"]
  expect tab.texts(css(".slip h4")) == ["X", "Y", "Z"]
  tab.click("Next month")
  expect charges(tab) == ["$1,240.00", "$930.00", "$310.00", "$0.00", "$620.00"]
}

test "a removed tenant pays the minimum, until their days are corrected away" {
  var tab = open_with_minimum("150")
  come_back(edit tab, march(3))
  remove_tenant(tab, "X")
  expect charges(tab) == ["Raised $150.00", "$930.00", "$2,020.00"]
  expect slip(tab, 1)[5] == "A share of $80.00, plus $70.00 toward the minimum charge of $150.00"
  correct(tab, "X (removed)", march(1), march(2), "0")
  expect charges(tab) == ["$930.00", "$2,170.00"]
}

test "a tenant who's removed and added again counts as two, and each is held to the minimum" {
  var tab = open_with_minimum("150")
  come_back(edit tab, march(3))
  remove_tenant(tab, "X")
  add_tenant(tab, "X")
  go_to(tab, "Shelves")
  paint(tab, ["X"], ["A1-1", "A2-1", "A3-1", "A4-1"])
  expect charges(tab) == ["Raised $150.00", "$930.00", "$1,160.00", "$860.00"]
  expect column(tab, 1) == ["X Removed", "Y", "X", "Vacant spaces"]
  expect tab.count(css(".slip")) == 3
}

test "a minimum applies from the month shown, and a closed month keeps its own" {
  set_time_limit(120s)
  tab = small_cooler_on(Date { year: 2027, month: 6, day: 2 }, "Charges")
  expect charges_in(tab, "April") == small_cooler_charges
  type_sum(tab, :minimum, "1000")
  expect charges_in(tab, "March") == small_cooler_charges and minimum_shown(tab) == "0.00"
  for month in ["April", "May", "June"] { expect charges_in(tab, month) == y_at_1000 }

  turn_to(tab, "May")
  tab.click("Close the month")
  expect tab.is_disabled("Minimum charge ($)")
  turn_to(tab, "April")
  type_sum(tab, :minimum, "")
  expect charges_in(tab, "April") == small_cooler_charges and minimum_shown(tab) == "0.00"
  expect charges_in(tab, "May") == y_at_1000
  expect charges_in(tab, "June") == small_cooler_charges
  tab.reload()
  expect charges_in(tab, "May") == y_at_1000

  go_to(tab, "Setup")
  tab.click("Download a copy")
  elsewhere = open_tab("/", browser: "phone")
  open_copy(elsewhere, tab.downloads()[0].body)
  expect charges_in(elsewhere, "May") == y_at_1000

  go_to(tab, "Charges")
  for button in ["Reopen the month", "Reopen"] { tab.click(button) }
  expect charges_in(tab, "May") == y_at_1000
  expect minimum_shown(tab) == "1000.00" and charges_in(tab, "June") == small_cooler_charges
}

test "a minimum that isn't a sum is refused, and leaves the one that was there" {
  tab = open_with_minimum("150")
  type_sum(tab, :minimum, each("-5", "2,50", "lots", "$1,000,000.01"))
  expect minimum_shown(tab) == "150.00"
  expect tab.is_visible("Enter the minimum charge as a sum from $0 to $1,000,000, such as $150.00.")
  tab.click("Undo")
  expect minimum_shown(tab) == "0.00" and tab.is_disabled("Undo")
}

test "emptying a minimum of $0 leaves nothing to undo, and a month before the record has none" {
  tab = open_with_minimum("")
  expect minimum_shown(tab) == "0.00" and tab.is_disabled("Undo") and tab.count(css(".toast")) == 0
  tab.click("Previous month")
  expect minimum_shown(tab) == "" and tab.is_disabled("Minimum charge ($)")
}

test "a copy from before there was a minimum opens with one of $0, and the same bills" {
  tab = open_with_minimum("2000")
  open_copy(tab, copy_before_minimum)
  expect charges_in(tab, "April") == ["$165.33", "$930.00", "$2,004.67"]
  expect minimum_shown(tab) == "0.00"
  expect charges_in(tab, "March") == ["$1,240.00", "$1,030.00", "$830.00"]
  expect minimum_shown(tab) == "0.00" and tab.is_visible("Reopen the month")
}

test "a minimum that's typed in two tabs ends up the same in both" {
  tab = open_with_minimum("150")
  other = open_tab("/")
  type_sum(other, :minimum, "1000")
  expect charges(tab) == y_at_1000 and minimum_shown(tab) == "1000.00" and tab.is_disabled("Undo")
}

test "where the vacant share can't cover the minimum, Charges says how far it goes" {
  tab = open_with_minimum("1550")
  expect charges(tab) == ["Raised $1,550.00", "Raised $1,550.00", "$0.00"]
  expect tab.count(css(".alert")) == 0
  type_sum(tab, :minimum, "2000")
  expect charges(tab) == ["Raised $1,550.00", "Raised $1,550.00", "$0.00"]
  expect totals(tab) == ["$3,100.00", "$0.00", "$3,100.00"]
  expect tab.texts(css(".alert")) == [
    "The vacant share can't cover the minimum charge of $2,000.00, and the tenants never pay more than the rent between them. So this month no charge is raised above $1,550.00.",
  ]
  expect slip(tab, 2)[5]
    == "A share of $930.00, plus $620.00 toward the minimum charge of $2,000.00"
}

test "in a full cooler the minimum adds nothing, and Charges says why" {
  tab = open_with(small_cooler())
  paint(tab, ["X"], ["A3-2", "A4-2", "A5-2"])
  type_sum(tab, :minimum, "1000")
  expect charges(tab) == ["$2,170.00", "$930.00", "$0.00"]
  expect tab.has_text(css(".alert"), "this month no charge is raised above $930.00.")
  expect tab.count(css(".slip"), showing: "minimum") == 0
}

test "a minimum can be typed and read on a phone, and is printed without its field" {
  tab = open_with(small_cooler())
  tab.resize(360, 740)
  type_sum(tab, :minimum, "1000")
  expect charges(tab) == y_at_1000 and not tab.overflows_horizontally(css("html"))
  (rent, minimum) = (tab.bounding_box("Monthly rent ($)"), tab.bounding_box("Minimum charge ($)"))
  expect minimum.y == rent.y and minimum.x > rent.x
  tab.set_printing(true)
  expect not tab.is_visible("Minimum charge ($)")
  expect tab.texts(css("td .badge, .minimum, .slip .raised")) == [
    "A share under the minimum charge of $1,000.00 is raised to it, and the kitchen pays that much less for the vacant spaces.",
    "Raised",
    "A share of $930.00, plus $70.00 toward the minimum charge of $1,000.00",
  ]
}
