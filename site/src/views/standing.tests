import json
import test_tabs { BrowserTab, css, open_tab }
import time { Date }
import ../rules/books { Books }
import ../rules/sketch { april, march, small_cooler }
import ../steps {
  charges, column, come_back, correct, go_to, open_copy, paint, remove_tenant, slip,
  small_cooler_charges, small_cooler_on, type_sum,
}

with test_tabs

fn still_open(tab: BrowserTab) -> List<Text> { tab.texts(css(".months button")) }

fn all_of_the_bill(tab: BrowserTab) -> List<Text> {
  tab.texts(css("hgroup, .standing p, .stats, .share-bar, tbody tr, .slip"))
}

fn last_months_bill(tab: BrowserTab) -> List<Text> {
  go_to(tab, "Charges")
  tab.click("Previous month")
  all_of_the_bill(tab)
}

test "a closed month stays as it was, here and in a copy, and has the same amounts when reopened" {
  set_time_limit(120s)
  var tab = small_cooler_on(march(31), "Charges")
  expect tab.is_disabled("Close the month") and still_open(tab) == []
  come_back(edit tab, april(1))
  go_to(tab, "Charges")
  for button in ["March 2027", "Close the month"] { tab.click(button) }
  expect slip(tab, 1)[..4]
    == ["X", "Cooler rent, March 2027", "Closed on April 1, 2027", "$1,240.00"]
  expect tab.texts(css(".standing .badge")) == ["Closed on April 1, 2027"] and still_open(tab) == []
  expect tab.is_disabled("Monthly rent ($)") and tab.is_disabled("Correct days")
  closed = all_of_the_bill(tab)

  go_to(tab, "Tenants")
  tab.click("Edit X")
  for field in ["Business name", "Shelf tag"] { tab.type(field, "W") }
  tab.click("Save")
  remove_tenant(tab, "Y")
  go_to(tab, "Setup")
  tab.click("Add a rack")
  go_to(tab, "Charges")
  tab.click("Next month")
  type_sum(tab, :rent, "5000")
  expect last_months_bill(tab) == closed
  tab.reload()
  expect last_months_bill(tab) == closed

  go_to(tab, "Setup")
  tab.click("Download a copy")
  elsewhere = open_tab("/", browser: "phone")
  open_copy(elsewhere, tab.downloads()[0].body)
  expect last_months_bill(elsewhere) == closed

  go_to(tab, "Charges")
  for button in ["Reopen the month", "Cancel"] { tab.click(button) }
  expect all_of_the_bill(tab) == closed
  for button in ["Reopen the month", "Reopen"] { tab.click(button) }
  expect charges(tab) == small_cooler_charges
    and column(tab, 1) == ["W", "Y Removed", "Vacant spaces"]
  correct(tab, "W", march(1), march(1), "5")
  expect charges(tab) == ["$1,250.00", "$930.00", "$920.00"]
}

test "months close in any order, and a rent passes over a closed one, even once it's reopened" {
  tab = small_cooler_on(Date { year: 2027, month: 6, day: 3 }, "Charges")
  expect still_open(tab) == ["March 2027", "April 2027", "May 2027"]
  for button in ["April 2027", "Close the month", "March 2027"] { tab.click(button) }
  expect still_open(tab) == ["March 2027", "May 2027"]
  type_sum(tab, :rent, "1000")
  for button in ["Next month", "Reopen the month", "Reopen"] { tab.click(button) }
  expect charges(tab) == small_cooler_charges
  for month in ["March 2027", "May 2027"] {
    tab.click(month)
    expect charges(tab) == ["$400.00", "$300.00", "$300.00"]
  }
}

test "Undo takes back a reopening, and then a closing" {
  tab = small_cooler_on(april(1), "Charges")
  for button in ["March 2027", "Close the month"] { tab.click(button) }
  closed = all_of_the_bill(tab)
  for button in ["Reopen the month", "Reopen", "Undo"] { tab.click(button) }
  expect all_of_the_bill(tab) == closed
  tab.click("Undo")
  expect still_open(tab) == ["March 2027"] and tab.is_disabled("Undo")
}

test "a correction that's being typed is refused once another tab has closed the month" {
  set_time_limit(120s)
  tab = small_cooler_on(april(1), "Charges")
  tab.click("March 2027")
  correct(tab, "X", march(1), march(2), "")
  other = open_tab("/")
  go_to(other, "Charges")
  for button in ["March 2027", "Close the month"] { other.click(button) }
  tab.type("Spaces on each day", "1")
  tab.click("Save")
  expect tab.is_visible("March 2027 isn't open. Nothing has changed.")
    and charges(other) == small_cooler_charges
}

test "an estimate and a closed month say so on paper, without the controls" {
  tab = small_cooler_on(april(1), "Charges")
  tab.set_printing(true)
  expect tab.texts(css(".badge, .slip .standing")) == ["Estimate", "Estimate", "Estimate"]
  expect not tab.is_visible(css(".months, .standing button"))
  tab.set_printing(false)
  for button in ["March 2027", "Close the month"] { tab.click(button) }
  tab.set_printing(true)
  expect tab.texts(css(".badge, .slip .standing")) == List.filled(3, "Closed on April 1, 2027")
}

test "when the clock is behind the record, Charges says so, and a closed month stays as it is" {
  var books = Books.start(small_cooler(), march(1))
  books.close(march(1).year_month(), april(11))
  var tab = open_tab("/")
  tab.store(:unsent, "cooler", json.encode(books.saved()))
  paint(tab, ["Y"], ["A4-2"])
  go_to(tab, "Charges")
  expect tab.has_text(
    css(".alert"),
    "says March 1, 2027, but the record was last written on April 11, 2027",
  )
  expect tab.has_text(
    css(".alert"),
    "If the record's date is the wrong one, Undo or an earlier copy puts it right.",
  )
  expect slip(tab, 2)[5..7] == ["April 1 to 10: 3 spaces", "April 11 to 30: 4 spaces"]
  tab.click("Previous month")
  expect charges(tab) == small_cooler_charges and slip(tab, 2)[2] == "Closed on April 11, 2027"
  for button in ["Reopen the month", "Reopen"] { tab.click(button) }
  expect charges(tab) == small_cooler_charges
  come_back(edit tab, april(11))
  go_to(tab, "Charges")
  expect tab.count(css(".alert.warning")) == 0
}

test "an earlier copy puts right a record whose date is ahead, and so does Undo" {
  earlier = Books.start(small_cooler(), march(1))
  var ahead = copy earlier
  ahead.close(march(1).year_month(), april(11))
  tab = open_tab("/")
  for (books, notices) in [(ahead, 1), (earlier, 0), (ahead, 1)] {
    open_copy(tab, json.encode(books.saved()))
    go_to(tab, "Charges")
    expect tab.count(css(".alert.warning")) == notices
  }

  tab.click("Undo")
  expect tab.count(css(".alert.warning")) == 0 and tab.is_visible("Charges for March 2027")
}
