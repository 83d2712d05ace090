import test_tabs { css }
import ../rules/example { example_cooler }
import ../rules/sketch { small_cooler }
import ../steps { codes, go_to, open_screen, open_with, saved_cooler, tile }

with test_tabs

test "racks, columns and shelves are added vacant, up to their limits" {
  tab = open_screen("Setup")
  buttons = ["Add a column to rack A", "Add a shelf to rack A"]
  for button in buttons { tab.double_click(button) }
  for _ in 0..5 { tab.click("Add a rack") }
  expect buttons.all(button => tab.is_disabled(button)) and tab.is_disabled("Add a rack")
  tab.type("Name of rack H", "Far corner")
  go_to(tab, "Shelves")
  expect tab.count(css(".space.vacant")) == 8 + 22 + 5 * 20
  expect tab.name_of(tile("A7-6")) == "A7-6: vacant, wire shelf"
  expect tab.has_text(css(".rack h2"), "Far corner")
}

test "the manager is told how many rented spaces a change removed" {
  tab = open_screen("Setup")
  tab.click("Remove a shelf from rack C")
  expect tab.has_text(css(".toast"), "That removed 2 rented spaces.")
  tab.click("Remove a column from rack B")
  expect tab.has_text(css(".toast"), "That removed 3 rented spaces.")
  for button in ["Remove rack A", "Remove rack B"] { tab.click(button) }
  expect tab.is_disabled("Remove rack C")
  go_to(tab, "Shelves")
  expect tab.count(css(".space")) == 9
}

test "a rack that grows and shrinks again leaves the saved cooler as it was" {
  tab = open_screen("Setup")
  for button in ["Add a shelf to rack B", "Add a column to rack B"] { tab.click(button) }
  grown = saved_cooler(tab)?.spaces else []
  expect grown.size == 62 and example_cooler().spaces.all(space => grown.has(space))
  for button in ["Remove a shelf from rack B", "Remove a column from rack B"] { tab.click(button) }
  expect saved_cooler(tab) == example_cooler()
}

test "Undo can take away the rack that's being pointed at" {
  tab = open_screen("Setup")
  tab.click("Add a rack")
  go_to(tab, "Shelves")
  tab.hover(tile("D5-4"))
  tab.press("ctrl+z")
  expect tab.count(css(".space")) == 52
}

test "headroom decides which bins fit, and one that's out of range is refused" {
  tab = open_screen("Setup")
  for (shelf, typed) in [("C2", "15"), ("B5", "14"), ("A5", "2")] {
    tab.type("Headroom of {shelf}", typed)
    tab.press("tab")
  }

  go_to(tab, "Shelves")
  expect codes(tab, ":has(.too-tall)") == ["B5-1"]
}

test "Ctrl+Z after Enter puts back both a headroom's field and its shelf" {
  tab = open_screen("Setup")
  tab.type("Headroom of A1", each("15", "015", "15 "))
  tab.press("enter")
  expect saved_cooler(tab) != example_cooler()
  tab.press("ctrl+z")
  expect saved_cooler(tab) == example_cooler() and tab.value("Headroom of A1") == "12"
}

test "Ctrl+Z takes back a headroom that was refused, and leaves its field valid" {
  tab = open_screen("Setup")
  tab.click("Add a rack")
  tab.type("Headroom of A1", "2")
  tab.press("enter")
  expect tab.count(css("input:invalid")) == 1
  tab.press("ctrl+z")
  expect tab.value("Headroom of A1") == "12" and tab.count(css("input:invalid")) == 0
  expect saved_cooler(tab)?.racks.size == 4
}

test "a rack's name is trimmed, and entering it again is no step to undo" {
  tab = open_with(small_cooler())
  go_to(tab, "Setup")
  field = "Name of rack A"
  for typed in ["  Door  ", "Door "] {
    tab.type(field, typed)
    tab.press("enter")
    expect tab.value(field) == "Door"
  }

  tab.press("ctrl+z")
  expect tab.value(field) == "" and tab.is_disabled("Undo")
  tab.press("ctrl+y")
  expect tab.value(field) == "Door"
}
