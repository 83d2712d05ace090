import test_tabs { css, open_tab }
import ../rules/example { example_cooler }
import ../rules/outcome { after_proposed }
import ../steps { codes, paint, saved_cooler, tile }

with test_tabs

test "the moves do what they say, clear every hazard, and are one step to undo" {
  tab = open_tab("/")
  expect tab.texts(css(".proposal :is(strong, small)")) == [
    "Move A5-2 to A4-4",
    "Green Fork Salads' produce, into their own empty space",
    "Move B1-2 to B4-2",
    "Sugarloaf Bakery's raw eggs, into their own empty space",
    "Move B3-4 to B5-2",
    "Tamales Lupita's raw ground meat, trading for a vacant space",
    "Move C2-2 to C3-1",
    "Zest Juice Bar's produce, into their own empty space",
  ]
  tab.click("Make all 4")
  expect tab.name_of(tile("B4-2")) == "B4-2: Sugarloaf Bakery, pan of raw eggs, wire shelf"
  expect tab.name_of(tile("B5-2")) == "B5-2: Tamales Lupita, tub of raw ground meat, wire shelf"
  expect tab.name_of(tile("C2-2")) == "C2-2: Zest Juice Bar, empty, wire shelf"
  expect tab.is_visible("No drip hazards") and tab.count(css(".proposal, .hazard, .too-tall")) == 0
  tab.click("Undo")
  expect tab.is_visible("3 drip hazards")
}

test "making the first move leaves the others as they were" {
  tab = open_tab("/")
  tab.click("Make the first")
  expect tab.texts(css(".proposal strong"))
    == ["Move B1-2 to B4-2", "Move B3-4 to B5-2", "Move C2-2 to C3-1"]
  tab.click("Make the first")
  expect codes(tab, ".endangered") == ["B5-4"] and tab.is_visible("Make both")
}

// What's proved of `after_proposed` holds for the buttons as long as this does.
test "each button saves just its moves" {
  (button, count) = each(("Make the first", 1), ("Make all 4", 4))
  tab = open_tab("/")
  tab.click(button)
  expect saved_cooler(tab) == after_proposed(example_cooler(), count)
}

test "a move that another tab has made isn't made again" {
  (first, second) = (open_tab("/"), open_tab("/"))
  first.click("Make the first")
  second.click("Make the first")
  expect saved_cooler(first) == after_proposed(example_cooler(), 2)
}

test "the cooler isn't left dimmed when the move under the pointer goes" {
  tab = open_tab("/")
  for button in ["Make all 4", "Undo"] { tab.click(button) }
  tab.hover(css(".proposal li:last-child"))
  expect codes(tab, ".lit") == ["C2-2", "C3-1"]
  tab.press("ctrl+y")
  expect tab.count(css(".dimmed")) == 0
}

test "the shelves and the moves are printed without the tools" {
  tab = open_tab("/")
  tab.click("Print the moves")
  tab.set_printing(true)
  expect tab.is_visible("Move A5-2 to A4-4") and tab.is_visible(tile("A2-2"))
  expect not tab.is_visible("Make all 4") and not tab.is_visible("Paint")
}
