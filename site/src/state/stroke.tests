import random { Rng }
import test_tabs { BrowserTab, css, open_tab, wait }
import ../rules/brush { Brush }
import ../rules/cooler { Cooler }
import ../rules/example { example_cooler }
import ../rules/spaces { Bin, Lease }
import ../steps { charges, codes, paint, saved_cooler, tile }

with test_tabs

test "a stroke ends wherever the button is let go, and is one step to undo" {
  tab = open_tab("/")
  tab.click("Solid tray")
  tab.hover(tile("B2-1"))
  tab.pointer_down()
  for target in [tile("B2-2"), tile("B2-3"), css("h1")] { tab.hover(target) }
  tab.pointer_up()
  tab.hover(tile("B2-4"))
  expect codes(tab, ":has(.tray)") == ["B2-1", "B2-2", "B2-3", "C3-3"]
  tab.click("Undo")
  expect codes(tab, ":has(.tray)") == ["B2-1", "C3-3"] and tab.is_disabled("Undo")
  tab.press("ctrl+shift+z")
  expect tab.count(css(".tray")) == 4 and tab.is_disabled("Redo")
}

test "what's painted after an Undo in the middle of a stroke can be undone too" {
  tab = open_tab("/")
  tab.click("Solid tray")
  tab.hover(tile("A1-1"))
  tab.pointer_down()
  tab.press("ctrl+z")
  tab.hover(tile("A1-2"))
  tab.pointer_up()
  expect codes(tab, ":has(.tray)") == ["A1-2", "B2-1", "C3-3"]
  tab.click("Undo")
  expect codes(tab, ":has(.tray)") == ["B2-1", "C3-3"]
}

test "a right click paints nothing, and a double click is one step" {
  tab = open_tab("/")
  tab.right_click(tile("A2-3"))
  expect tab.is_disabled("Undo")
  tab.double_click(tile("A2-3"))
  tab.click("Undo")
  expect tab.is_disabled("Undo")
}

test "two tabs paint the same cooler, and neither can undo the other's work" {
  (first, second) = (open_tab("/"), open_tab("/"))
  for tab in [first, second] { tab.click("Solid tray") }
  first.hover(tile("A1-1"))
  first.pointer_down()
  second.click(tile("A1-4"))
  expect first.is_disabled("Undo")
  first.hover(tile("A1-2"))
  first.pointer_up()
  first.click("Undo")
  expect codes(second, ":has(.tray)") == ["A1-1", "A1-4", "B2-1", "C3-3"]
}

// The example on a laptop, scrolled to its end after these spaces were painted.
fn open_at_bottom(window: (Int, Int), painted: [Str], tool: Str) -> BrowserTab {
  tab = open_tab("/")
  tab.resize(window.0, window.1)
  paint(tab, [], painted)
  tab.click(tool)
  tab.scroll_by(tile("A2-1"), 0.0, 5000.0)
  wait(100ms)
  tab
}

// Moves the mouse to a point in the window, wherever the page is by now.
fn point(tab: BrowserTab, x: F64, y: F64) {
  page = tab.bounding_box(css("main"))
  tab.point_at(css("main"), x - page.x, y - page.y)
}

fn middle(tab: BrowserTab, code: Str) -> (F64, F64) {
  box = tab.bounding_box(tile(code))
  (box.x + box.width / 2.0, box.y + box.height / 2.0)
}

// The mouse goes `slip` pixels up while its button is down.
fn click_slowly(tab: BrowserTab, code: Str, slip: F64) {
  (x, y) = middle(tab, code)
  point(tab, x, y)
  tab.pointer_down()
  wait(200ms)
  point(tab, x, y - slip)
  tab.pointer_up()
}

fn cooler_in(tab: BrowserTab) -> Cooler { saved_cooler(tab) else panic("it's saved") }

fn newly_vacant(tab: BrowserTab) -> List<Text> {
  at_first = example_cooler().spaces
  vacated = cooler_in(tab).spaces.filter(space => space.lease is none and not at_first.has(space))
  vacated.map(space => space.place.code())
}

test "a click at the end of the page vacates one space, though it shortens the checks" {
  tab = open_at_bottom(each((1366, 650), (1536, 730)), ["A1-1"], "Vacate")
  click_slowly(tab, "A5-2", each(0.0, 2.0))
  expect newly_vacant(tab) == ["A5-2"]
  paid = charges(tab)
  expect paid[1..3] == ["$276.92", "$230.77"] and paid[8] == "$415.38"
}

test "a drag there vacates just the spaces that it crosses, and is one step to undo" {
  tab = open_at_bottom(each((1366, 650), (1536, 730)), ["A1-1"], "Vacate")
  ((x, from), (_, to)) = (middle(tab, "A5-2"), middle(tab, "A4-2"))
  point(tab, x, from)
  tab.pointer_down()
  for step in 1..=20 { point(tab, x, from + (to - from) * F64(step) / 20.0) }
  tab.pointer_up()
  expect newly_vacant(tab) == ["A4-2", "A5-2"]
  tab.click("Undo")
  expect newly_vacant(tab) == []
}

test "a click there lays one tray, and the hazard above it is still listed" {
  tab = open_at_bottom((1366, 650), ["B2-4", "A1-1"], "Solid tray")
  click_slowly(tab, "B3-4", 0.0)
  expect codes(tab, ":has(.tray)") == ["B2-1", "B3-4", "C3-3"] and tab.is_visible("4 drip hazards")
  expect tab.has_text(css(".drip-report"), "B2-4 Bao House → B3-4 Tamales Lupita")
}

// A space that's wholly in the window.
fn pick_in_sight(tab: BrowserTab, window: (Int, Int), edit rng: Rng) -> Place {
  var places = cooler_in(tab).spaces.map(space => space.place)
  rng.shuffle(edit places)
  places.first_where(place => {
    box = tab.bounding_box(tile(place.code()))
    0.0 <= box.y <= F64(window.1) - box.height and 0.0 <= box.x <= F64(window.0) - box.width - 40.0
  }) else panic("some space is in sight")
}

// Presses a space, perhaps at its very edge, and then slips, scrolls and drags at random.
// Returns the spaces that the hand went to.
fn make_gesture(tab: BrowserTab, window: (Int, Int), edit rng: Rng) -> List<Place> {
  var visited: List<Place> = [pick_in_sight(tab, window, edit rng)]
  box = tab.bounding_box(tile(visited[0].code()))
  var (x, y) = (box.x + box.width / 2.0, box.y + [1.0, 20.0, box.height - 1.0][rng.below(3)])
  var racks = tab.bounding_boxes(css(".rack"))
  point(tab, x, y)
  tab.pointer_down()
  for _ in 0..rng.below(5) {
    match rng.below(3) {
      0 => point(tab, x + F64(rng.below(5) - 2), y + F64(rng.below(5) - 2))
      1 => {
        tab.press(["pageup", "pagedown"][rng.below(2)])
        wait(500ms)
        racks = tab.bounding_boxes(css(".rack"))
      }
      else => {
        next = pick_in_sight(tab, window, edit rng)
        visited.push(next)
        (x, y) = middle(tab, next.code())
        point(tab, x, y)
      }
    }

    wait(50ms)
  }

  tab.pointer_up()
  wait(50ms)

  // Otherwise a drag, or the second half of a double click, would miss what it was aimed at.
  expect tab.bounding_boxes(css(".rack")) == racks
  visited
}

test "a gesture paints just the spaces that the hand went to, however the page moves" {
  set_time_limit(5m)
  window = each((1366, 650), (1536, 730), (1100, 600), (800, 1200))
  var rng = random.new(u64(window.0))
  tab = open_at_bottom(window, ["A1-1"], "Vacate")
  for _ in 0..12 {
    (tool, brush): (Text, Brush) = match rng.below(3) {
      0 => ("Vacate", :vacate)
      1 => ("Solid tray", :tray)
      else => ("Paint", :lease(Lease { tenant: 0, bin: Bin { food: :poultry, size: :tub } }))
    }

    tab.click(tool)
    tab.scroll_by(tile("A2-1"), 0.0, [100.0, 5000.0][rng.below(2)])
    wait(100ms)
    before = cooler_in(tab)
    var expected = copy before
    for place in make_gesture(tab, window, edit rng) {
      expected.paint(before.position_of(place) else panic("it's a space"), brush)
    }

    expect cooler_in(tab) == expected
    if expected != before {
      tab.press("ctrl+z")
      expect cooler_in(tab) == before
    }
  }
}
