import clock { FakeClock }
import test_tabs { BrowserTab, css, open_blank_tab, wait }
import time { Date }
import ../rules/money { Usd }
import ../rules/sketch { april, small_cooler }
import ../steps {
  charges, charges_in, column, go_to, open_copy, open_screen, open_with, paint, saved_cooler,
  saved_record, slip, small_cooler_charges, small_cooler_on, totals, turn_to, type_sum,
}

with test_tabs

// A space is $2,400 / 52 = $46.1538…. Rounding down leaves five cents, which go to the shares of
// five spaces (.92 of a cent each), seven (.69) and four (.54).
const example_charges: List<Text> = [
  "$276.92", "$276.92", "$276.92", "$230.77", "$230.77", "$323.08", "$184.62", "$230.77", "$369.23",
]

test "the charges and the vacant share add up to the rent" {
  tab = open_screen("Charges")
  expect column(tab, 1)[5..]
    == ["Sugarloaf Bakery", "Tamales Lupita", "Zest Juice Bar", "Vacant spaces"]
  expect column(tab, 2) == ["186", "186", "186", "155", "155", "217", "124", "155", "248"]
  expect column(tab, 3)[5..] == ["13.5%", "7.7%", "9.6%", "15.4%"]
  expect column(tab, 4) == example_charges
  expect totals(tab) == ["$2,030.77", "$369.23", "$2,400.00"]
}

test "the bar is drawn to scale" {
  bars = open_screen("Charges").bounding_boxes(css(".share-bar span"))
  expect (bars[8].width - 2.0 * bars[6].width).abs() < 1.0
}

test "the proposed moves change nobody's charge, and painting does" {
  tab = open_screen("Shelves")
  tab.click("Make all 4")
  go_to(tab, "Charges")
  expect column(tab, 4) == example_charges
  go_to(tab, "Shelves")
  paint(tab, ["Nothing"], ["C4-3"])
  go_to(tab, "Charges")
  expect column(tab, 4)[0] == "$323.08" and column(tab, 4)[8] == "$323.08"
}

test "a new rent is divided, and one that isn't a sum of money is refused" {
  tab = open_screen("Charges")
  for typed in ["520", "-5", "lots", "", "1.005", "2000000"] {
    tab.type("Monthly rent ($)", typed)
    tab.press("tab")
    expect totals(tab) == ["$440.00", "$80.00", "$520.00"]
  }
}

test "a rent can be typed as the page writes it" {
  tab = open_screen("Charges")
  for (typed, rent) in [
    ("$2,500", "$2,500.00"), (" 1,234.50 ", "$1,234.50"), ("$1,000,000.00", "$1,000,000.00"),
  ] {
    type_sum(tab, :rent, typed)
    expect totals(tab)[2] == rent
  }

  expect tab.count(css(".toast")) == 0
}

test "whatever the page writes for a rent, of any length, can be typed back in" {
  tab = open_screen("Charges")
  for dropped in 0..=8 {
    rent = Usd.units(90_807_065 / 10.pow(dropped))
    type_sum(tab, :rent, "{rent}")
    written = totals(tab)[2]
    type_sum(tab, :rent, "1")
    expect totals(tab)[2] == "$1.00"
    type_sum(tab, :rent, written)
    expect totals(tab)[2] == written and saved_cooler(tab)?.rent == rent
  }
}

test "a rent that's refused changes nothing, and gets an example of a sum" {
  tab = open_screen("Charges")
  type_sum(tab, :rent, each("2,50", "25,00.00", "2.500,00", "$1,000,000.01", "lots"))
  expect totals(tab)[2] == "$2,400.00"
  expect tab.value("Monthly rent ($)") == "2400.00" and tab.is_disabled("Undo")
  expect tab.is_visible("Enter the rent as a sum from $0 to $1,000,000, such as $2,500.00.")
}

test "a slip has the month, the charge and the spaces, and is printed without the controls" {
  tab = open_screen("Charges")
  expect tab.is_visible("Charges for March 2027")
  for _ in 0..10 { tab.click("Next month") }
  tab.click("Previous month")
  tab.click("Print")
  tab.set_printing(true)
  expect tab.count(css(".slip")) == 8 and not tab.is_visible("Print")
  expect tab.texts(css(`.slip[data-tenant="6"] :is(h4, p, strong, li)`)) == [
    "Tamales Lupita",
    "Cooler rent, December 2027",
    "Estimate",
    "$184.62",
    "124 of 1,612 space-days, on a rent of $2,400.00",
    "December 1 to 31: 4 spaces",
    "Rented now",
    "B1-4",
    "B3-4",
    "B5-3",
    "B5-4",
  ]
}

test "a page that's left open into April doesn't bill for March" {
  set_time_limit(120s)
  tab = open_screen("Charges")
  go_to(tab, "Tenants")
  wait(24h * 31)
  go_to(tab, "Charges")
  expect tab.texts(css("h2")) == ["Charges for April 2027"]
}

test "once a month has begun in the kitchen, an open page bills for it" {
  (zone, evening, period) = each(
    ("America/Los_Angeles", "2027-03-31T23:50:00-07:00", "April 2027"),
    ("Asia/Tokyo", "2027-12-31T23:50:00+09:00", "January 2028"),
    ("UTC", "2028-02-29T23:50:00Z", "March 2028"),
  )
  with Clock = FakeClock { ms: (time.parse(evening) else panic("it's a time")).ms() } {
    tab = open_blank_tab()
    tab.set_time_zone(zone)
    tab.visit("/")
    go_to(tab, "Charges")
    if each(false, true) { tab.click("Previous month") }
    heading = tab.texts(css("h2"))
    wait(5m)
    expect tab.texts(css("h2")) == heading and heading != ["Charges for {period}"]
    wait(10m)
    expect tab.texts(css("h2")) == ["Charges for {period}"]
    expect tab.count(css(".slip"), showing: period) == 8
  }
}

test "a new rent leaves an earlier month as it was, and that month is no estimate" {
  tab = small_cooler_on(april(2), "Charges")
  expect tab.texts(css(".months > *")) == ["Finished, but still open:", "March 2027"]
  type_sum(tab, :rent, "3300")
  expect charges(tab) == ["$1,320.00", "$990.00", "$990.00"]
  tab.click("Next month")
  expect charges(tab) == ["$1,320.00", "$990.00", "$990.00"] and tab.is_visible("Estimate")
  for _ in 0..2 { tab.click("Previous month") }
  expect charges(tab) == small_cooler_charges and not tab.is_visible("Estimate")
  expect tab.value("Monthly rent ($)") == "3100.00"
  expect slip(tab, 1) == [
    "X",
    "Cooler rent, March 2027",
    "$1,240.00",
    "124 of 310 space-days, on a rent of $3,100.00",
    "March 1 to 31: 4 spaces",
  ]
}

test "a rent that's still being typed goes to its own month when another is chosen" {
  tab = open_with(small_cooler())
  go_to(tab, "Charges")
  tab.type("Monthly rent ($)", "1000")
  for button in ["Next month", "Previous month"] { tab.click(button) }
  expect charges(tab) == ["$400.00", "$300.00", "$300.00"]
}

test "a rent that's entered just after midnight is for the month that was shown" {
  open_with(small_cooler()).close()
  wait(april(1).start_of_day() - 10s - Clock.now())
  tab = open_screen("Charges")
  wait(20s)
  expect tab.texts(css("h2")) == ["Charges for March 2027"]
  type_sum(tab, :rent, "1000")
  tab.click("March 2027")
  expect charges(tab) == ["$400.00", "$300.00", "$300.00"]
}

// Takes these steps in April, and turns back to March.
fn in_april(tab: BrowserTab, steps: fn()) {
  go_to(tab, "Charges")
  tab.click("Next month")
  steps()
  tab.click("Previous month")
}

fn expect_x_pays(tab: BrowserTab, for_march: Text, for_april: Text) {
  expect charges(tab)[0] == for_march
  in_april(tab, () => { expect charges(tab)[0] == for_april })
}

test "typing the rent that a month has already leaves a later rise, and no step to undo" {
  tab = open_with(small_cooler())
  in_april(tab, () => type_sum(tab, :rent, "3300"))
  type_sum(tab, :rent, each("3100", "$3,100"))
  expect_x_pays(tab, "$1,240.00", "$1,320.00")
  expect tab.count(css(".toast")) == 0 and tab.value("Monthly rent ($)") == "3100.00"
  tab.click("Undo")
  expect tab.is_disabled("Undo")
}

test "emptying a minimum of $0 leaves a later one" {
  tab = open_with(small_cooler())
  in_april(tab, () => type_sum(tab, :minimum, "150"))
  type_sum(tab, :minimum, "")
  in_april(tab, () => { expect tab.value("Minimum charge ($)") == "150.00" })
}

test "a rent that replaces a later rise says so, and Undo brings the rise back" {
  tab = open_with(small_cooler())
  in_april(tab, () => type_sum(tab, :rent, "3300"))
  type_sum(tab, :rent, "3200")
  expect tab.is_visible(
    "That also replaced the rent of $3,300.00 for April 2027. Undo brings it back."
  )
  expect_x_pays(tab, "$1,280.00", "$1,280.00")
  tab.click("Undo")
  expect_x_pays(tab, "$1,240.00", "$1,320.00")
}

test "there's a message only if a later month had neither the old sum nor the new" {
  tab = open_with(small_cooler())
  type_sum(tab, :rent, "3200")
  in_april(tab, () => type_sum(tab, :minimum, "150"))
  type_sum(tab, :minimum, "150")
  expect tab.count(css(".toast")) == 0
  tab.click("Undo")
  type_sum(tab, :minimum, "100")
  expect tab.is_visible(
    "That also replaced the minimum charge of $150.00 for April 2027. Undo brings it back."
  )
}

test "the keys for Undo and Redo work in a sum that has just been entered" {
  tab = open_with(small_cooler())
  for typed in ["150", ""] { type_sum(tab, :minimum, typed) }
  tab.press("ctrl+z")
  expect saved_record(tab)?.minimum == 150 and tab.value("Minimum charge ($)") == "150.00"
  tab.press("ctrl+shift+z")
  expect saved_record(tab)?.minimum == 0 and tab.value("Minimum charge ($)") == "0.00"
}

test "Ctrl+Z takes back a half-typed rent, and not the change before it" {
  tab = open_with(small_cooler())
  paint(tab, ["Y"], ["A3-2"])
  painted = saved_cooler(tab)
  go_to(tab, "Charges")
  tab.type("Monthly rent ($)", "32")
  tab.press("ctrl+z")
  expect saved_cooler(tab) == painted and tab.value("Monthly rent ($)") == "3100.00"
  tab.press("tab")
  expect saved_cooler(tab) == painted and painted != small_cooler()
}

test "Ctrl+Z in a dialog leaves the rent's field behind it alone" {
  tab = small_cooler_on(april(2), "Charges")
  type_sum(tab, :rent, "3200")
  tab.click("Correct days")
  tab.press_in("Spaces on each day", "ctrl+z")
  tab.click("Cancel")
  expect tab.value("Monthly rent ($)") == "3200.00" and saved_cooler(tab)?.rent == 3200
}

// On June 3, April is closed with sums of its own, and then March is given others.
fn type_sums_around_closed_april() -> BrowserTab {
  tab = small_cooler_on(Date { year: 2027, month: 6, day: 3 }, "Charges")
  tab.click("April 2027")
  type_sum(tab, :rent, "3300")
  type_sum(tab, :minimum, "1000")
  for button in ["Close the month", "March 2027"] { tab.click(button) }
  type_sum(tab, :rent, "3000")
  type_sum(tab, :minimum, "950")
  tab
}

// The page downloaded this after those steps, when the rent and the minimum each had their own
// code.
const copy_with_closed_april: [u8] = embed "copy_with_closed_april.json"

const y_at_950: List<Text> = ["$1,200.00", "Raised $950.00", "$850.00"]
const closed_april: List<Text> = ["$1,320.00", "Raised $1,000.00", "$980.00"]

fn charges_from_march_to_june(tab: BrowserTab) -> List<List<Text>> {
  ["March", "April", "May", "June"].map(month => charges_in(tab, month))
}

test "a rent and a minimum pass over a closed month, and each names the month after it" {
  set_time_limit(120s)
  tab = type_sums_around_closed_april()
  for lost in ["rent of $3,300.00", "minimum charge of $1,000.00"] {
    expect tab.is_visible("That also replaced the {lost} for May 2027. Undo brings it back.")
  }

  expect charges_from_march_to_june(tab) == [y_at_950, closed_april, y_at_950, y_at_950]
  go_to(tab, "Setup")
  tab.click("Download a copy")
  expect tab.downloads()[0].body == copy_with_closed_april
}

test "a copy with a closed month's own rent and minimum opens with the same bills" {
  tab = open_screen("Setup")
  open_copy(tab, copy_with_closed_april)
  expect charges_from_march_to_june(tab) == [y_at_950, closed_april, y_at_950, y_at_950]
}

test "a reopened month keeps its sums, and gets no message if the same one is typed before it" {
  set_time_limit(120s)
  tab = type_sums_around_closed_april()
  for button in ["Next month", "Reopen the month", "Reopen"] { tab.click(button) }
  expect tab.value("Monthly rent ($)") == "3300.00" and tab.value("Minimum charge ($)") == "1000.00"
  expect charges_from_march_to_june(tab) == [y_at_950, closed_april, y_at_950, y_at_950]
  tab.reload()
  turn_to(tab, "March")
  type_sum(tab, :minimum, "1,000")
  expect tab.count(css(".toast")) == 0
  raised: List<Text> = ["$1,200.00", "Raised $1,000.00", "$800.00"]
  expect charges_from_march_to_june(tab) == [raised, closed_april, raised, raised]
}
