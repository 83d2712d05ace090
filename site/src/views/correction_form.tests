import test_tabs { css, role }
import ../rules/sketch { april, march, small_cooler }
import ../steps {
  add_tenant, charges, come_back, correct, first_open_on, go_to, paint, remove_tenant, saved_cooler,
  saved_record, slip, small_cooler_charges, small_cooler_on,
}

with test_tabs

test "a correction changes its days and not the shelves, and one that overbooks is refused whole" {
  set_time_limit(120s)
  tab = small_cooler_on(march(20), "Charges")
  correct(tab, "Y", march(6), march(10), "5")
  expect charges(tab) == ["$1,240.00", "$1,030.00", "$830.00"]
    and saved_cooler(tab) == small_cooler()
  expect slip(tab, 2)[5..8]
    == ["March 1 to 5: 3 spaces", "March 6 to 10: 5 spaces", "March 11 to 31: 3 spaces"]
  corrected = saved_record(tab)
  correct(tab, "X", march(4), march(8), "6")
  expect tab.texts(role(:alert)) == [
    "On March 6 the cooler had room for this tenant to rent only 5 spaces. Nothing has changed.",
  ]
  expect saved_record(tab) == corrected
  for button in ["Cancel", "Undo"] { tab.click(button) }
  expect charges(tab) == small_cooler_charges
}

test "a run of days that can't be corrected is refused, with the reason" {
  set_time_limit(120s)
  (first, last, spaces, reason) = each(
    (march(18), march(20), "1", "Only days before today"),
    (march(9), march(8), "1", "The last day comes before the first"),
    (Date { year: 2027, month: 2, day: 28 }, march(2), "1", "have to be in March 2027"),
    (march(2), march(3), "9007199254740991", "On March 2 the cooler had room"),
    (march(2), march(3), "", "a number of spaces"),
    (march(2), march(3), "-1", "a number of spaces"),
  )
  tab = small_cooler_on(march(20), "Charges")
  correct(tab, "Y", first, last, spaces)
  expect tab.has_text(role(:alert), reason) and saved_record(tab)?.past.end() is none
}

test "a removed tenant can be corrected, down to nothing, but only in a month with their days" {
  set_time_limit(120s)
  var tab = small_cooler_on(march(11), "Charges")
  remove_tenant(tab, "X")
  come_back(edit tab, april(5))
  go_to(tab, "Charges")
  tab.click("Correct days")
  expect tab.texts(css("dialog option")) == ["Choose a tenant", "Y"]
  for button in ["Cancel", "Previous month"] { tab.click(button) }
  correct(tab, "X (removed)", march(3), march(3), "0")
  expect slip(tab, 1)[4..] == ["March 1 to 2: 4 spaces", "March 4 to 10: 4 spaces"]
  correct(tab, "X (removed)", march(1), march(31), "0")
  expect charges(tab) == ["$930.00", "$2,170.00"]
}

test "a tenant who was added late can be given the days before that" {
  set_time_limit(120s)
  tab = small_cooler_on(april(2), "Charges")
  add_tenant(tab, "Z")
  go_to(tab, "Charges")
  tab.click("Previous month")
  correct(tab, "Z", march(28), march(31), "3")
  expect charges(tab) == ["$1,240.00", "$930.00", "$120.00", "$810.00"]
}

test "after a correction on the record's first day, the shelves count from that day" {
  set_time_limit(120s)
  tab = first_open_on(march(10), small_cooler())
  correct(tab, "Y", march(1), march(2), "0")
  go_to(tab, "Shelves")
  paint(tab, ["Y"], ["A4-2"])
  go_to(tab, "Charges")
  expect slip(tab, 2)[5..7] == ["March 3 to 9: 3 spaces", "March 10 to 31: 4 spaces"]
}

test "there's nothing to correct until a day of the month has passed" {
  tab = small_cooler_on(march(each(1, 2)), "Charges")
  expect tab.is_disabled("Correct days") == (time.date(Clock.now()) == march(1))
  tab.click("Next month")
  expect tab.is_disabled("Correct days")
}
