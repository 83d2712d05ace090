import test_tabs { css }
import ../rules/sketch { march, small_cooler }
import ../steps {
  add_tenant, charges, column, come_back, correct, go_to, open_screen, open_with, open_with_minimum,
  paint, remove_tenant, slip, small_cooler_charges, sum_shown, totals, type_sum, y_at_1000,
}

with test_tabs

// A space is $2,400 / 52 = $46.1538…. Rounding down leaves five cents, which go to the shares of
// five spaces (.92 of a cent each), seven (.69) and four (.54).
const example_charges: List<Text> = [
  "$276.92", "$276.92", "$276.92", "$230.77", "$230.77", "$323.08", "$184.62", "$230.77", "$369.23",
]

test "the charges and the vacant share add up to the rent" {
  tab = open_screen("Charges")
  expect column(tab, 1)[5..]
    == ["Sugarloaf Bakery", "Tamales Lupita", "Zest Juice Bar", "Vacant spaces"]
  expect column(tab, 2) == ["186", "186", "186", "155", "155", "217", "124", "155", "248"]
  expect column(tab, 3)[5..] == ["13.5%", "7.7%", "9.6%", "15.4%"]
  expect column(tab, 4) == example_charges
  expect totals(tab) == ["$2,030.77", "$369.23", "$2,400.00"]
}

test "the bar is drawn to scale" {
  bars = open_screen("Charges").bounding_boxes(css(".share-bar span"))
  expect (bars[8].width - 2.0 * bars[6].width).abs() < 1.0
}

test "the proposed moves change nobody's charge, and painting does" {
  tab = open_screen("Shelves")
  tab.click("Make all 4")
  go_to(tab, "Charges")
  expect column(tab, 4) == example_charges
  go_to(tab, "Shelves")
  paint(tab, ["Nothing"], ["C4-3"])
  go_to(tab, "Charges")
  expect column(tab, 4)[0] == "$323.08" and column(tab, 4)[8] == "$323.08"
}

test "a minimum raises four of the example's tenants, and the moves change no amount" {
  tab = open_screen("Charges")
  expect sum_shown(tab, :minimum) == "0.00"
  type_sum(tab, :minimum, "250")
  raised = "Raised $250.00"
  expected: List<Text> = [
    "$276.92",
    "$276.92",
    "$276.92",
    raised,
    raised,
    "$323.08",
    raised,
    raised,
    "$246.16",
  ]
  expect charges(tab) == expected
  expect totals(tab) == ["$2,153.84", "$246.16", "$2,400.00"]
  go_to(tab, "Shelves")
  tab.click("Make all 4")
  expect charges(tab) == expected
}

test "only a raised charge is marked, and explained on its slip, and a minimum can be undone" {
  tab = open_with_minimum("$1,000")
  expect charges(tab) == y_at_1000
  expect slip(tab, 2)[3..7] == [
    "$1,000.00",
    "93 of 310 space-days, on a rent of $3,100.00",
    "A share of $930.00, plus $70.00 toward the minimum charge of $1,000.00",
    "March 1 to 31: 3 spaces",
  ]
  expect slip(tab, 1)[3..7] == [
    "$1,240.00",
    "124 of 310 space-days, on a rent of $3,100.00",
    "March 1 to 31: 4 spaces",
    "Rented now",
  ]
  type_sum(tab, :minimum, "930")
  expect charges(tab) == small_cooler_charges and tab.count(css(".slip"), showing: "minimum") == 0
  expect tab.count(css(".minimum")) == 0
  tab.click("Undo")
  expect charges(tab) == y_at_1000 and sum_shown(tab, :minimum) == "1000.00"
}

test "a few days cost the whole minimum, and no days cost nothing" {
  var tab = open_with_minimum("150")
  come_back(edit tab, march(29))
  for name in ["Z", "W"] { add_tenant(tab, name) }
  go_to(tab, "Shelves")
  paint(tab, ["Z"], ["A4-2"])
  expect charges(tab) == ["$1,240.00", "$930.00", "Raised $150.00", "$0.00", "$780.00"]
  expect tab.texts(css(".slip h4")) == ["X", "Y", "Z"]
  tab.click("Next month")
  expect charges(tab) == ["$1,240.00", "$930.00", "$310.00", "$0.00", "$620.00"]
}

test "a removed tenant pays the minimum, until their days are corrected away" {
  var tab = open_with_minimum("150")
  come_back(edit tab, march(3))
  remove_tenant(tab, "X")
  expect charges(tab) == ["Raised $150.00", "$930.00", "$2,020.00"]
  expect slip(tab, 1)[5] == "A share of $80.00, plus $70.00 toward the minimum charge of $150.00"
  correct(tab, "X (removed)", march(1), march(2), "0")
  expect charges(tab) == ["$930.00", "$2,170.00"]
}

test "a tenant who's removed and added again counts as two, and each is held to the minimum" {
  var tab = open_with_minimum("150")
  come_back(edit tab, march(3))
  remove_tenant(tab, "X")
  add_tenant(tab, "X")
  go_to(tab, "Shelves")
  paint(tab, ["X"], ["A1-1", "A2-1", "A3-1", "A4-1"])
  expect charges(tab) == ["Raised $150.00", "$930.00", "$1,160.00", "$860.00"]
  expect column(tab, 1) == ["X Removed", "Y", "X", "Vacant spaces"]
  expect tab.count(css(".slip")) == 3
}

test "where the vacant share can't cover the minimum, Charges says how far it goes" {
  tab = open_with_minimum("1550")
  expect charges(tab) == ["Raised $1,550.00", "Raised $1,550.00", "$0.00"]
  expect tab.count(css(".alert")) == 0
  type_sum(tab, :minimum, "2000")
  expect charges(tab) == ["Raised $1,550.00", "Raised $1,550.00", "$0.00"]
  expect totals(tab) == ["$3,100.00", "$0.00", "$3,100.00"]
  expect tab.texts(css(".alert")) == [
    "The vacant share can't cover the minimum charge of $2,000.00, and the tenants never pay more than the rent between them. So this month no charge is raised above $1,550.00.",
  ]
  expect slip(tab, 2)[5]
    == "A share of $930.00, plus $620.00 toward the minimum charge of $2,000.00"
}

test "in a full cooler the minimum adds nothing, and Charges says why" {
  tab = open_with(small_cooler())
  paint(tab, ["X"], ["A3-2", "A4-2", "A5-2"])
  type_sum(tab, :minimum, "1000")
  expect charges(tab) == ["$2,170.00", "$930.00", "$0.00"]
  expect tab.has_text(css(".alert"), "this month no charge is raised above $930.00.")
  expect tab.count(css(".slip"), showing: "minimum") == 0
}
