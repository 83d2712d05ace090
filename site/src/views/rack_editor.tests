import test_tabs { css }
import ../rules/example { example_cooler }
import ../steps { codes, go_to, open_screen, saved_cooler, tile }

with test_tabs

test "racks, columns and shelves are added vacant, up to their limits" {
  tab = open_screen("Setup")
  buttons = ["Add a column to rack A", "Add a shelf to rack A"]
  for button in buttons { tab.double_click(button) }
  for _ in 0..5 { tab.click("Add a rack") }
  expect buttons.all(button => tab.is_disabled(button)) and tab.is_disabled("Add a rack")
  tab.type("Name of rack H", "Far corner")
  go_to(tab, "Shelves")
  expect tab.count(css(".space.vacant")) == 8 + 22 + 5 * 20
  expect tab.name_of(tile("A7-6")) == "A7-6: vacant, wire shelf"
  expect tab.has_text(css(".rack h2"), "Far corner")
}

test "the manager is told how many rented spaces a change removed" {
  tab = open_screen("Setup")
  tab.click("Remove a shelf from rack C")
  expect tab.has_text(css(".toast"), "That removed 2 rented spaces.")
  tab.click("Remove a column from rack B")
  expect tab.has_text(css(".toast"), "That removed 3 rented spaces.")
  for button in ["Remove rack A", "Remove rack B"] { tab.click(button) }
  expect tab.is_disabled("Remove rack C")
  go_to(tab, "Shelves")
  expect tab.count(css(".space")) == 9
}

test "a rack that grows and shrinks again leaves the saved cooler as it was" {
  tab = open_screen("Setup")
  for button in ["Add a shelf to rack B", "Add a column to rack B"] { tab.click(button) }
  grown = saved_cooler(tab)?.spaces else []
  expect grown.size == 62 and example_cooler().spaces.all(space => grown.has(space))
  for button in ["Remove a shelf from rack B", "Remove a column from rack B"] { tab.click(button) }
  expect saved_cooler(tab) == example_cooler()
}

test "Undo can take away the rack that's being pointed at" {
  tab = open_screen("Setup")
  tab.click("Add a rack")
  go_to(tab, "Shelves")
  tab.hover(tile("D5-4"))
  tab.press("ctrl+z")
  expect tab.count(css(".space")) == 52
}

test "headroom decides which bins fit, and one that's out of range is refused" {
  tab = open_screen("Setup")
  for (shelf, typed) in [("C2", "15"), ("B5", "14"), ("A5", "2")] {
    tab.type("Headroom of {shelf}", typed)
    tab.press("tab")
  }

  go_to(tab, "Shelves")
  expect codes(tab, ":has(.too-tall)") == ["B5-1"]
}
