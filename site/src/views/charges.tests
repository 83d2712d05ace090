import clock { FakeClock }
import test_tabs { css, open_blank_tab, wait }
import time
import ../steps { go_to, open_screen }

with test_tabs

test "a slip has the month, the charge and the spaces, and is printed without the controls" {
  tab = open_screen("Charges")
  expect tab.is_visible("Charges for March 2027")
  for _ in 0..10 { tab.click("Next month") }
  tab.click("Previous month")
  tab.click("Print")
  tab.set_printing(true)
  expect tab.count(css(".slip")) == 8 and not tab.is_visible("Print")
  expect tab.texts(css(`.slip[data-tenant="6"] :is(h4, p, strong, li)`)) == [
    "Tamales Lupita",
    "Cooler rent, December 2027",
    "Estimate",
    "$184.62",
    "124 of 1,612 space-days, on a rent of $2,400.00",
    "December 1 to 31: 4 spaces",
    "Rented now",
    "B1-4",
    "B3-4",
    "B5-3",
    "B5-4",
  ]
}

test "a page that's left open into April doesn't bill for March" {
  set_time_limit(120s)
  tab = open_screen("Charges")
  go_to(tab, "Tenants")
  wait(24h * 31)
  go_to(tab, "Charges")
  expect tab.texts(css("h2")) == ["Charges for April 2027"]
}

test "once a month has begun in the kitchen, an open page bills for it" {
  (zone, evening, period) = each(
    ("America/Los_Angeles", "2027-03-31T23:50:00-07:00", "April 2027"),
    ("Asia/Tokyo", "2027-12-31T23:50:00+09:00", "January 2028"),
    ("UTC", "2028-02-29T23:50:00Z", "March 2028"),
  )
  with Clock = FakeClock { ms: (time.parse(evening) else panic("it's a time")).ms() } {
    tab = open_blank_tab()
    tab.set_time_zone(zone)
    tab.visit("/")
    go_to(tab, "Charges")
    if each(false, true) { tab.click("Previous month") }
    heading = tab.texts(css("h2"))
    wait(5m)
    expect tab.texts(css("h2")) == heading and heading != ["Charges for {period}"]
    wait(10m)
    expect tab.texts(css("h2")) == ["Charges for {period}"]
    expect tab.count(css(".slip"), showing: period) == 8
  }
}
