import test_tabs { BrowserTab, css, open_tab, wait }
import time { Date }
import ../rules/money { Usd }
import ../rules/sketch { april, small_cooler }
import ../steps {
  charges, charges_in, go_to, open_copy, open_screen, open_with, open_with_minimum, saved_cooler,
  slip, small_cooler_charges, small_cooler_on, sum_shown, totals, turn_to, type_sum, y_at_1000,
}

with test_tabs

test "a new rent is divided, and one that isn't a sum of money is refused" {
  tab = open_screen("Charges")
  for typed in ["520", "-5", "lots", "", "1.005", "2000000"] {
    tab.type("Monthly rent ($)", typed)
    tab.press("tab")
    expect totals(tab) == ["$440.00", "$80.00", "$520.00"]
  }
}

test "a rent can be typed as the page writes it" {
  tab = open_screen("Charges")
  for (typed, rent) in [
    ("$2,500", "$2,500.00"), (" 1,234.50 ", "$1,234.50"), ("$1,000,000.00", "$1,000,000.00"),
  ] {
    type_sum(tab, :rent, typed)
    expect totals(tab)[2] == rent
  }

  expect tab.count(css(".toast")) == 0
}

test "whatever the page writes for a rent, of any length, can be typed back in" {
  tab = open_screen("Charges")
  for dropped in 0..=8 {
    rent = Usd.units(90_807_065 / 10.pow(dropped))
    type_sum(tab, :rent, "{rent}")
    written = totals(tab)[2]
    type_sum(tab, :rent, "1")
    expect totals(tab)[2] == "$1.00"
    type_sum(tab, :rent, written)
    expect totals(tab)[2] == written and saved_cooler(tab)?.rent == rent
  }
}

test "a rent that's refused changes nothing, and gets an example of a sum" {
  tab = open_screen("Charges")
  type_sum(tab, :rent, each("2,50", "25,00.00", "2.500,00", "$1,000,000.01", "lots"))
  expect totals(tab)[2] == "$2,400.00"
  expect sum_shown(tab, :rent) == "2400.00" and tab.is_disabled("Undo")
  expect tab.is_visible("Enter the rent as a sum from $0 to $1,000,000, such as $2,500.00.")
}

test "a minimum that isn't a sum is refused, and leaves the one that was there" {
  tab = open_with_minimum("150")
  type_sum(tab, :minimum, each("-5", "2,50", "lots", "$1,000,000.01"))
  expect sum_shown(tab, :minimum) == "150.00"
  expect tab.is_visible("Enter the minimum charge as a sum from $0 to $1,000,000, such as $150.00.")
  tab.click("Undo")
  expect sum_shown(tab, :minimum) == "0.00" and tab.is_disabled("Undo")
}

test "emptying a minimum of $0 leaves nothing to undo, and a month before the record has none" {
  tab = open_with_minimum("")
  expect sum_shown(tab, :minimum) == "0.00"
    and tab.is_disabled("Undo")
    and tab.count(css(".toast")) == 0
  tab.click("Previous month")
  expect sum_shown(tab, :minimum) == "" and tab.is_disabled("Minimum charge ($)")
}

test "a minimum that's typed in two tabs ends up the same in both" {
  tab = open_with_minimum("150")
  other = open_tab("/")
  type_sum(other, :minimum, "1000")
  expect charges(tab) == y_at_1000
    and sum_shown(tab, :minimum) == "1000.00"
    and tab.is_disabled("Undo")
}

test "a minimum can be typed and read on a phone, and is printed without its field" {
  tab = open_with(small_cooler())
  tab.resize(360, 740)
  type_sum(tab, :minimum, "1000")
  expect charges(tab) == y_at_1000 and not tab.overflows_horizontally(css("html"))
  (rent, minimum) = (tab.bounding_box("Monthly rent ($)"), tab.bounding_box("Minimum charge ($)"))
  expect minimum.y == rent.y and minimum.x > rent.x
  tab.set_printing(true)
  expect not tab.is_visible("Minimum charge ($)")
  expect tab.texts(css("td .badge, .minimum, .slip .raised")) == [
    "A share under the minimum charge of $1,000.00 is raised to it, and the kitchen pays that much less for the vacant spaces.",
    "Raised",
    "A share of $930.00, plus $70.00 toward the minimum charge of $1,000.00",
  ]
}

test "a new rent leaves an earlier month as it was, and that month is no estimate" {
  tab = small_cooler_on(april(2), "Charges")
  expect tab.texts(css(".months > *")) == ["Finished, but still open:", "March 2027"]
  type_sum(tab, :rent, "3300")
  expect charges(tab) == ["$1,320.00", "$990.00", "$990.00"]
  tab.click("Next month")
  expect charges(tab) == ["$1,320.00", "$990.00", "$990.00"] and tab.is_visible("Estimate")
  for _ in 0..2 { tab.click("Previous month") }
  expect charges(tab) == small_cooler_charges and not tab.is_visible("Estimate")
  expect sum_shown(tab, :rent) == "3100.00"
  expect slip(tab, 1) == [
    "X",
    "Cooler rent, March 2027",
    "$1,240.00",
    "124 of 310 space-days, on a rent of $3,100.00",
    "March 1 to 31: 4 spaces",
  ]
}

test "a minimum applies from the month shown, and a closed month keeps its own" {
  set_time_limit(120s)
  tab = small_cooler_on(Date { year: 2027, month: 6, day: 2 }, "Charges")
  expect charges_in(tab, "April") == small_cooler_charges
  type_sum(tab, :minimum, "1000")
  expect charges_in(tab, "March") == small_cooler_charges and sum_shown(tab, :minimum) == "0.00"
  for month in ["April", "May", "June"] { expect charges_in(tab, month) == y_at_1000 }

  turn_to(tab, "May")
  tab.click("Close the month")
  expect tab.is_disabled("Minimum charge ($)")
  turn_to(tab, "April")
  type_sum(tab, :minimum, "")
  expect charges_in(tab, "April") == small_cooler_charges and sum_shown(tab, :minimum) == "0.00"
  expect charges_in(tab, "May") == y_at_1000
  expect charges_in(tab, "June") == small_cooler_charges
  tab.reload()
  expect charges_in(tab, "May") == y_at_1000

  go_to(tab, "Setup")
  tab.click("Download a copy")
  elsewhere = open_tab("/", browser: "phone")
  open_copy(elsewhere, tab.downloads()[0].body)
  expect charges_in(elsewhere, "May") == y_at_1000

  go_to(tab, "Charges")
  for button in ["Reopen the month", "Reopen"] { tab.click(button) }
  expect charges_in(tab, "May") == y_at_1000
  expect sum_shown(tab, :minimum) == "1000.00" and charges_in(tab, "June") == small_cooler_charges
}

test "a rent that's still being typed goes to its own month when another is chosen" {
  tab = open_with(small_cooler())
  go_to(tab, "Charges")
  tab.type("Monthly rent ($)", "1000")
  for button in ["Next month", "Previous month"] { tab.click(button) }
  expect charges(tab) == ["$400.00", "$300.00", "$300.00"]
}

test "a rent that's entered just after midnight is for the month that was shown" {
  open_with(small_cooler()).close()
  wait(april(1).start_of_day() - 10s - Clock.now())
  tab = open_screen("Charges")
  wait(20s)
  expect tab.texts(css("h2")) == ["Charges for March 2027"]
  type_sum(tab, :rent, "1000")
  tab.click("March 2027")
  expect charges(tab) == ["$400.00", "$300.00", "$300.00"]
}

// Takes these steps in April, and turns back to March.
fn in_april(tab: BrowserTab, steps: fn()) {
  go_to(tab, "Charges")
  tab.click("Next month")
  steps()
  tab.click("Previous month")
}

fn expect_x_pays(tab: BrowserTab, for_march: Text, for_april: Text) {
  expect charges(tab)[0] == for_march
  in_april(tab, () => { expect charges(tab)[0] == for_april })
}

test "typing the rent that a month has already leaves a later rise, and no step to undo" {
  tab = open_with(small_cooler())
  in_april(tab, () => type_sum(tab, :rent, "3300"))
  type_sum(tab, :rent, each("3100", "$3,100"))
  expect_x_pays(tab, "$1,240.00", "$1,320.00")
  expect tab.count(css(".toast")) == 0 and sum_shown(tab, :rent) == "3100.00"
  tab.click("Undo")
  expect tab.is_disabled("Undo")
}

test "emptying a minimum of $0 leaves a later one" {
  tab = open_with(small_cooler())
  in_april(tab, () => type_sum(tab, :minimum, "150"))
  type_sum(tab, :minimum, "")
  in_april(tab, () => { expect sum_shown(tab, :minimum) == "150.00" })
}

test "a rent that replaces a later rise says so, and Undo brings the rise back" {
  tab = open_with(small_cooler())
  in_april(tab, () => type_sum(tab, :rent, "3300"))
  type_sum(tab, :rent, "3200")
  expect tab.is_visible(
    "That also replaced the rent of $3,300.00 for April 2027. Undo brings it back."
  )
  expect_x_pays(tab, "$1,280.00", "$1,280.00")
  tab.click("Undo")
  expect_x_pays(tab, "$1,240.00", "$1,320.00")
}

test "there's a message only if a later month had neither the old sum nor the new" {
  tab = open_with(small_cooler())
  type_sum(tab, :rent, "3200")
  in_april(tab, () => type_sum(tab, :minimum, "150"))
  type_sum(tab, :minimum, "150")
  expect tab.count(css(".toast")) == 0
  tab.click("Undo")
  type_sum(tab, :minimum, "100")
  expect tab.is_visible(
    "That also replaced the minimum charge of $150.00 for April 2027. Undo brings it back."
  )
}

// On June 3, April is closed with sums of its own, and then March is given others.
fn type_sums_around_closed_april() -> BrowserTab {
  tab = small_cooler_on(Date { year: 2027, month: 6, day: 3 }, "Charges")
  tab.click("April 2027")
  type_sum(tab, :rent, "3300")
  type_sum(tab, :minimum, "1000")
  for button in ["Close the month", "March 2027"] { tab.click(button) }
  type_sum(tab, :rent, "3000")
  type_sum(tab, :minimum, "950")
  tab
}

// The page downloaded this after those steps, when the rent and the minimum each had their own
// code.
const copy_with_closed_april: [u8] = embed "copy_with_closed_april.json"

const y_at_950: List<Text> = ["$1,200.00", "Raised $950.00", "$850.00"]
const closed_april: List<Text> = ["$1,320.00", "Raised $1,000.00", "$980.00"]

fn charges_from_march_to_june(tab: BrowserTab) -> List<List<Text>> {
  ["March", "April", "May", "June"].map(month => charges_in(tab, month))
}

test "a rent and a minimum pass over a closed month, and each names the month after it" {
  set_time_limit(120s)
  tab = type_sums_around_closed_april()
  for lost in ["rent of $3,300.00", "minimum charge of $1,000.00"] {
    expect tab.is_visible("That also replaced the {lost} for May 2027. Undo brings it back.")
  }

  expect charges_from_march_to_june(tab) == [y_at_950, closed_april, y_at_950, y_at_950]
  go_to(tab, "Setup")
  tab.click("Download a copy")
  expect tab.downloads()[0].body == copy_with_closed_april
}

test "a copy with a closed month's own rent and minimum opens with the same bills" {
  tab = open_screen("Setup")
  open_copy(tab, copy_with_closed_april)
  expect charges_from_march_to_june(tab) == [y_at_950, closed_april, y_at_950, y_at_950]
}

test "a reopened month keeps its sums, and gets no message if the same one is typed before it" {
  set_time_limit(120s)
  tab = type_sums_around_closed_april()
  for button in ["Next month", "Reopen the month", "Reopen"] { tab.click(button) }
  expect sum_shown(tab, :rent) == "3300.00" and sum_shown(tab, :minimum) == "1000.00"
  expect charges_from_march_to_june(tab) == [y_at_950, closed_april, y_at_950, y_at_950]
  tab.reload()
  turn_to(tab, "March")
  type_sum(tab, :minimum, "1,000")
  expect tab.count(css(".toast")) == 0
  raised: List<Text> = ["$1,200.00", "Raised $1,000.00", "$800.00"]
  expect charges_from_march_to_june(tab) == [raised, closed_april, raised, raised]
}
