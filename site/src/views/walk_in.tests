import test_tabs { css, open_tab }
import ../steps { codes, tile }

with test_tabs

test "each space shows its tenant, its contents and its shelf" {
  tab = open_tab("/")
  expect tab.count(css(".space")) == 52
  expect tab.texts(tile("A2-2", part: ":is(.food, .tag)")) == ["Poultry", "Cluck"]
  expect tab.name_of(tile("B2-1")) == "B2-1: Marea Ceviche, tub of raw seafood, solid tray"
  expect tab.name_of(tile("A4-2")) == "A4-2: Cluck Truck, empty, wire shelf"
  expect codes(tab, ":has(.tray)") == ["B2-1", "C3-3"]
  expect codes(tab, ":has(.too-tall)") == ["C2-2"]
}

test "a hazard is drawn from its bin, through the empty shelves, to the food that it hits" {
  tab = open_tab("/")
  expect codes(tab, ":has(.edge .hazard)") == ["A2-2", "A3-2", "A4-2", "B1-2", "B3-4", "B4-4"]
  expect codes(tab, ":has(.room .hazard)") == ["A3-2", "A4-2", "A5-2", "B2-2", "B4-4", "B5-4"]
  expect codes(tab, ".endangered") == ["A5-2", "B2-2", "B5-4"]
}

test "a drip is drawn into a tray and not out of it, and from a bottom shelf to the floor" {
  tab = open_tab("/")
  expect tab.count(tile("C3-3", part: ".room .drips")) == 1
  expect tab.count(tile("C3-3", part: ".edge .drips")) == 0
  expect tab.count(tile("C4-3", part: ".drips")) == 0
  expect tab.count(tile("C4-2", part: ".edge .drips")) == 1
}

test "the arrow keys go from space to space and rack to rack, and stop at the edges" {
  tab = open_tab("/")
  tab.focus(tile("B4-4"))
  for (key, code) in [
    ("down", "B5-4"), ("down", "B5-4"), ("right", "C4-1"), ("up", "C3-1"), ("left", "B3-4"),
    ("left", "B3-3"), ("right", "B3-4"),
  ] {
    tab.press(key)
    expect tab.is_focused(tile(code))
  }

  expect codes(tab, `[tabindex="0"]`) == ["B3-4"]
}

test "shelves are marked with their headroom, and bins are drawn to the same scale" {
  tab = open_tab("/")
  marks = tab.texts(css(`[aria-label="Rack C"] small`))
  expect marks == ["12\u{2033}", "12\u{2033}", "18\u{2033}", "18\u{2033}"]
  inch = tab.bounding_box(tile("A5-3", part: ".room")).height / 18.0
  for (code, height) in [("A1-3", 6.0), ("A3-3", 9.0), ("A5-3", 15.0)] {
    expect (tab.bounding_box(tile(code, part: ".bin")).height - height * inch).abs() < 1.0
  }
}
