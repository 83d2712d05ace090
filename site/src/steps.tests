// What the page tests share.
import json
import test_tabs { BrowserTab, css, open_tab, wait }
import time { Date }
import ./rules/books { Record, Saved }
import ./rules/cooler { Cooler }
import ./rules/money { SumKind }
import ./rules/sketch { small_cooler }

// For X, Y and the vacant share, in a month when nothing changed.
pub const small_cooler_charges: List<Text> = ["$1,240.00", "$930.00", "$930.00"]

// The same, with a minimum of $1,000.
pub const y_at_1000: List<Text> = ["$1,240.00", "Raised $1,000.00", "$860.00"]

// The target for a space's tile, by its code, or for something in it.
pub fn tile(code: Str, part: Str = "") -> Text { css("#space-{code} {part}") }

// The codes of the spaces that match a selector, in reading order.
pub fn codes(tab: BrowserTab, selector: Str) -> List<Text> {
  var found = List<Text>()
  for rack in ["A", "B", "C"] {
    for shelf in 1..=5 {
      for across in 1..=4 {
        code = "{rack}{shelf}-{across}"
        if tab.count(css("#space-{code}{selector}")) > 0 { found.push(code) }
      }
    }
  }

  found
}

// Picks each of the choices in the toolbox, and then clicks each of the spaces.
pub fn paint(tab: BrowserTab, choices: [Str], spaces: [Str]) {
  for choice in choices { tab.click(choice) }
  for code in spaces { tab.click(tile(code)) }
}

pub fn open_with(saved: Cooler) -> BrowserTab {
  tab = open_tab("/")
  tab.store(:unsent, "cooler", json.encode(saved))
  tab
}

pub fn open_screen(name: Str) -> BrowserTab {
  tab = open_tab("/")
  go_to(tab, name)
  tab
}

pub fn go_to(tab: BrowserTab, screen: Str) { tab.click(css("[role=tab]", showing: screen)) }

// The cells in one of a table's columns, which count from 1.
pub fn column(tab: BrowserTab, number: Int) -> List<Text> {
  tab.texts(css("tbody tr > :nth-child({number})"))
}

pub fn saved_cooler(tab: BrowserTab) -> Cooler? {
  json.try_decode<Cooler>(try tab.stored(:unsent, "cooler"))
}

pub fn saved_record(tab: BrowserTab) -> Record? {
  (try json.try_decode<Saved>(try tab.stored(:unsent, "cooler"))).record
}

// Waits until noon on that day. That takes about a second for each day that a page is open.
pub fn wait_until(day: Date) { wait(day.start_of_day() + 12h - Clock.now()) }

// Shuts the page, and opens it again at noon on that day.
pub fn come_back(edit tab: BrowserTab, day: Date) {
  tab.close()
  wait_until(day)
  tab = open_tab("/")
}

// The small cooler, which was set up on March 1, on that screen on a later day.
pub fn small_cooler_on(day: Date, screen: Str) -> BrowserTab {
  var tab = open_with(small_cooler())
  come_back(edit tab, day)
  go_to(tab, screen)
  tab
}

pub fn add_tenant(tab: BrowserTab, name: Str) {
  go_to(tab, "Tenants")
  tab.click("Add a tenant")
  tab.type("Business name", name)
  tab.click("Save")
}

pub fn remove_tenant(tab: BrowserTab, name: Str) {
  go_to(tab, "Tenants")
  for button in ["Edit {name}", "Remove"] { tab.click(button) }
}

table field_for(kind: SumKind) -> Str {
  :rent    => "Monthly rent ($)"
  :minimum => "Minimum charge ($)"
}

// Enters a sum for the month that Charges shows.
pub fn type_sum(tab: BrowserTab, kind: SumKind, typed: Str) {
  go_to(tab, "Charges")
  tab.type(field_for(kind), typed)
  tab.press("enter")
}

pub fn sum_shown(tab: BrowserTab, kind: SumKind) -> Text { tab.value(field_for(kind)) }

// The small cooler, on Charges.
pub fn open_with_minimum(typed: Str) -> BrowserTab {
  tab = open_with(small_cooler())
  type_sum(tab, :minimum, typed)
  tab
}

// What the tenants pay, what the kitchen pays, and the rent.
pub fn totals(tab: BrowserTab) -> List<Text> { tab.texts(css(".stats dd")) }

// The charges for the month that Charges shows, with the vacant share last.
pub fn charges(tab: BrowserTab) -> List<Text> {
  go_to(tab, "Charges")
  column(tab, 4)
}

// Turns Charges to that month, from another in the first half of 2027.
pub fn turn_to(tab: BrowserTab, month: Str) {
  go_to(tab, "Charges")
  months: List<Text> = ["January", "February", "March", "April", "May", "June"]
  shown = months.find_where(name => tab.is_visible("Charges for {name} 2027"))
  (some(from), some(to)) = (shown, months.find(month)) else panic("both are among those months")
  for _ in from..to { tab.click("Next month") }
  for _ in to..from { tab.click("Previous month") }
  expect tab.is_visible("Charges for {month} 2027")
}

pub fn charges_in(tab: BrowserTab, month: Str) -> List<Text> {
  turn_to(tab, month)
  charges(tab)
}

// The lines of one of the slips, which count from 1.
pub fn slip(tab: BrowserTab, number: Int) -> List<Text> {
  tab.texts(css(".slip:nth-child({number}) :is(h4, p, strong, li)"))
}

// Fills in and sends a correction, for the month that Charges shows.
pub fn correct(tab: BrowserTab, tenant: Str, first: Date, last: Date, spaces: Str) {
  go_to(tab, "Charges")
  tab.click("Correct days")
  tab.type("Tenant", tenant)
  tab.type("First day", "{first}")
  tab.type("Last day", "{last}")
  tab.type("Spaces on each day", spaces)
  tab.click("Save")
}

// The page finds this cooler, or nothing, and no record. It takes a first tab to start the
// browser's clock, which would count a wait before that twice.
pub fn first_open_on(day: Date, old_save: Cooler?) -> BrowserTab {
  var tab = open_tab("/")
  tab.store(:unsent, "cooler", old_save.map(cooler => json.encode(cooler)), is_heard: false)
  come_back(edit tab, day)
  tab
}

pub fn choose_file(tab: BrowserTab, contents: [u8]) {
  tab.add_file("old.json", "application/json", contents)
  tab.type(css("input[type=file]"), "old.json")
}

// Replaces the cooler with the one in this copy.
pub fn open_copy(tab: BrowserTab, contents: [u8]) {
  go_to(tab, "Setup")
  choose_file(tab, contents)
  tab.click("Replace")
}
