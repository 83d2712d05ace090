import test_tabs { css, open_blank_tab, open_tab, wait }
import ../rules/sketch { cooler_of, empty, stocked, vacant }
import ../steps { codes, open_with, paint, tile }

with test_tabs

test "a bin that's picked up shows where it can safely go" {
  tab = open_tab("/")
  paint(tab, ["Move"], ["C2-2"])
  expect codes(tab, ".safe") == ["C3-1", "C4-3"]
  tab.click(tile("C4-3"))
  expect tab.name_of(tile("C4-3")) == "C4-3: Zest Juice Bar, bucket of produce, wire shelf"
  expect tab.name_of(tile("C2-2")) == "C2-2: vacant, wire shelf"
  expect tab.count(css(".held, .safe, .dimmed")) == 0
}

test "the page says why a space isn't safe, and lets the bin go there anyway" {
  tab = open_tab("/")
  tab.click("Move")
  for (from, to, verdict) in [
    ("C2-2", "C3-1", "This move is safe."),
    ("C2-2", "A2-3", "A bin wouldn't fit after this move."),
    ("A5-2", "A2-3", "This move would cost a tenant headroom."),
    ("A2-2", "A2-3", "This move would create a drip hazard."),
  ] {
    tab.press("escape")
    tab.click(tile(from))
    tab.hover(tile(to))
    expect tab.texts(css(".fate")) == [verdict]
  }

  tab.click(tile("A2-3"))
  expect codes(tab, ".endangered") == ["A3-3", "B2-2", "B5-4"]
}

test "a move that would drip poultry on produce says so, though it costs headroom too" {
  tab = open_tab("/")
  paint(tab, ["Move"], ["B5-3"])
  tab.hover(tile("A2-3"))
  expect tab.texts(css(".fate")) == ["This move would create a drip hazard."]
}

test "a move that spoils an empty rented space isn't marked safe, and can still be made" {
  (neighbors, from, to, food) = each(
    ([vacant(), empty(1)], "A1-1", "A1-2", "Poultry"),
    ([empty(1), vacant()], "A2-1", "A2-2", "Ready"),
  )
  tab = open_with(cooler_of([[stocked(:poultry), stocked(:ready)], neighbors]))
  paint(tab, ["Move"], [from])
  tab.hover(tile(to))
  expect not codes(tab, ".safe").has(to)
  expect tab.texts(css(".fate"))
    == ["This move would make an empty rented space unsafe for a food that it could hold now."]
  tab.click(tile(to))
  expect tab.texts(tile(to, part: ".food")) == [food]
}

test "a move that's out of order in its column isn't marked safe, and can still be made" {
  tab = open_with(cooler_of([
    [stocked(:produce), stocked(:ready), stocked(:ready)],
    [stocked(:poultry), stocked(:ready), vacant()],
  ]))
  paint(tab, ["Move"], ["A1-1"])
  tab.hover(tile("A3-2"))
  expect codes(tab, ".safe") == ["A3-1"]
  expect tab.texts(css(".fate")) == ["This move would put a bin out of order in its column."]
  tab.click(tile("A3-2"))
  expect tab.texts(tile("A3-2", part: ".food")) == ["Produce"]
}

test "a bin is let go at a second click, another tool or an Undo, and an empty space isn't picked up" {
  tab = open_tab("/")
  paint(tab, ["Solid tray"], ["A1-1"])
  for interruption in [tile("A2-2"), "Vacate", "Undo"] {
    paint(tab, ["Move"], ["A3-1", "A2-2"])
    expect codes(tab, ".held") == ["A2-2"]
    tab.click(interruption)
    expect tab.count(css(".held")) == 0
  }

  expect tab.is_disabled("Undo")
}

test "a bin can be dragged to a space, and stays put if it's dropped outside" {
  tab = open_tab("/")
  tab.click("Move")
  tab.drag(tile("B1-2"), css("h1"))
  expect tab.is_disabled("Undo") and tab.count(css(".held")) == 0
  tab.drag(tile("B1-2"), tile("B2-2"))
  expect tab.texts(tile("B2-2", part: ".food")) == ["Eggs"] and tab.count(css(".held")) == 0
}

test "a finger paints by a tap, and a drag that's interrupted moves nothing" {
  tab = open_blank_tab()
  tab.add_touch_screen()
  tab.visit("/")
  tab.finger_down(tile("A2-3"), 20.0, 20.0)
  tab.cancel_touch()
  tab.tap("Move")
  tab.finger_down(tile("A2-2"), 20.0, 20.0)
  wait(1s)
  tab.finger_move(tile("A2-3"), 20.0, 20.0)
  expect tab.count(css(".held")) == 1
  tab.cancel_touch()
  expect tab.count(css(".held")) == 0 and tab.is_disabled("Undo")
  tab.tap("Paint")
  tab.tap(tile("A2-3"))
  expect tab.texts(tile("A2-3", part: ".food")) == ["Poultry"]
}
