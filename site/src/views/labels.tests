import test_tabs { BrowserTab, css }
import ../rules/cooler { Cooler }
import ../rules/food { StackingOrder }
import ../rules/sketch { cooler_of, empty, small_cooler, stocked, vacant }
import ../steps { go_to, open_screen, open_with, paint, tile }

with test_tabs

const lines = ":is(h3, b, .contents, .notes > *)"
const warning = "Ask the manager before filling."

test "every rented space and every tray gets a label, and vacant wire only if it's asked for" {
  tab = open_screen("Labels")
  expect tab.count(css(".shelf-label")) == 45 and tab.is_visible("Print 45 labels")
  expect tab.texts(css(".shelf-label:not([data-tenant]) {lines}"))
    == ["Vacant", "C3-3", "Available to rent", "Bins up to 18\u{2033}", "Keep the solid tray here"]
  tab.click("Include vacant spaces")
  expect tab.count(css(".shelf-label")) == 52
}

test "labels can be printed for one tenant or one rack" {
  tab = open_screen("Labels")
  tab.type("Tenant", "Cluck Truck")
  expect tab.texts(css(".shelf-label b")) == ["A1-3", "A2-2", "A3-3", "A4-2", "A4-3", "A5-3"]
  expect tab.texts(css(".shelf-label:nth-child(2) {lines}"))
    == ["Cluck Truck", "A2-2", "Raw poultry", "Bins up to 12\u{2033}", "Wire shelf"]
  expect tab.texts(css(".shelf-label:nth-child(4) .reserved > *"))
    == ["Reserved", "No food is safe here."]
  tab.type("Rack", "Rack B")
  expect tab.is_visible("There are no such spaces to label.") and tab.is_disabled("Print 0 labels")
}

test "there's a warning until the hazards are cleared, and only the labels are printed" {
  tab = open_screen("Labels")
  expect tab.has_text(css(".alert"), "3 drip hazards")
  tab.set_printing(true)
  expect not tab.is_visible(css("h1, h2, select, .alert")) and tab.is_visible("A2-2")
  tab.set_printing(false)
  go_to(tab, "Shelves")
  tab.click("Make all 4")
  go_to(tab, "Labels")
  expect not tab.is_visible(css(".alert"))
}

test "the labels come back when the chosen rack is undone" {
  tab = open_screen("Setup")
  tab.click("Add a rack")
  go_to(tab, "Labels")
  tab.type("Rack", "Rack D")
  tab.click("Undo")
  expect tab.count(css(".shelf-label")) == 45
}

// Rack C has five spaces of Smoke's, five of Zest's and a vacant one with a tray.
test "a filter is dropped when its tenant or rack goes, and the other is kept" {
  (screen, buttons, count) = each(
    ("Tenants", ["Edit Smoke & Oak", "Remove"], 6),
    ("Tenants", ["Edit Zest Juice Bar", "Remove"], 5),
    ("Setup", ["Remove rack B", "Remove rack C"], 1),
  )
  (tab, other) = (open_screen("Labels"), open_screen("Shelves"))
  paint(other, ["Smoke"], ["A1-1"])
  tab.type("Tenant", "Smoke & Oak")
  tab.type("Rack", "Rack C")
  go_to(other, screen)
  for button in buttons { other.click(button) }
  expect tab.count(css(".shelf-label")) == count
}

// The space's label has these words, and so has the readout when the space is pointed at.
fn expect_safe_foods(tab: BrowserTab, code: Str, words: Text) {
  go_to(tab, "Labels")
  at = tab.texts(css(".shelf-label:has(.safe-foods) b")).find(code) else panic("it has a label")
  expect tab.texts(css(".safe-foods"))[at] == words
  go_to(tab, "Shelves")
  tab.hover(tile(code))
  expect tab.texts(css(".safe-foods")) == [words]
}

test "an empty rented space says what's safe in it, as trays come and go" {
  tab = open_with(cooler_of([
    [stocked(:seafood), empty(1), stocked(:eggs)],
    [stocked(:poultry), empty(1), stocked(:ready)],
  ]))
  expect_safe_foods(tab, "A2-1", "Safe for raw seafood, raw whole cuts and raw eggs only.")
  expect_safe_foods(tab, "A2-2", "No food is safe here.")
  paint(tab, ["Solid tray"], ["A2-2"])
  expect_safe_foods(tab, "A2-2", "Safe for raw poultry only.")
  paint(tab, ["Solid tray"], ["A1-2"])
  expect_safe_foods(tab, "A2-2", "Safe for any food.")
  paint(tab, ["Wire shelf"], ["A2-2"])
  expect_safe_foods(tab, "A2-2", "Safe for ready-to-eat food only.")
}

test "a neighbor's space stays safe after the proposed move, and says so if one by hand spoils it" {
  tab = open_with(cooler_of([[stocked(:poultry), stocked(:ready)], [vacant(), empty(1)]]))
  tab.click("Make this move")
  expect_safe_foods(tab, "A2-2", "Safe for any food.")
  paint(tab, ["Undo", "Move"], ["A1-1", "A1-2"])
  expect_safe_foods(tab, "A2-2", "Safe for raw poultry only.")
}

test "a tenant who moves into their own empty space is told what's safe in the one they left" {
  tab = open_with(cooler_of([[stocked(:poultry), stocked(:ready)], [empty(0), stocked(:poultry)]]))
  tab.click("Make this move")
  expect_safe_foods(tab, "A1-1", "Safe for ready-to-eat food only.")
}

test "only the empty rented spaces' labels name safe foods, whatever the filter" {
  tab = open_screen("Labels")
  expect tab.texts(css(".shelf-label:has(.safe-foods) b"))
    == ["A3-1", "A4-2", "A4-4", "B4-2", "C3-1"]
  tab.type("Tenant", "Green Fork Salads")
  expect tab.texts(css(".safe-foods")) == ["Safe for produce only."]
}

// A4 paper is 718 pixels wide inside its margins.
test "the longest words fit a printed label, and make it no larger than the others" {
  (order, words) = each(
    (
      StackingOrder.usual(),
      "Safe for ready-to-eat food through raw ground meat in the stacking order.",
    ),
    (
      StackingOrder {
        foods: [:ready, :whole_cuts, :ground_meat, :produce, :seafood, :eggs, :poultry],
      },
      "Safe for ready-to-eat food, raw whole cuts and raw ground meat only.",
    ),
  )
  (neighbor, ending) = each((vacant(), ""), (empty(0), " {warning}"))
  cooler = cooler_of([
    [stocked(:ready), empty(1), neighbor, stocked(:ground_meat)],
    List.filled(4, stocked(:ready)),
    List.filled(4, stocked(:ready)),
  ])
  tab = open_with(Cooler { ..cooler, order })
  go_to(tab, "Labels")
  tab.resize(718, 1000)
  tab.set_printing(true)
  expect tab.is_visible("{words}{ending}") and not tab.overflows_horizontally(css(".reserved"))
  boxes = tab.bounding_boxes(css(".shelf-label"))
  expect boxes.all(
    box => box.height == boxes[0].height and (box.width - boxes[0].width).abs() < 1.0
  )
}

test "an empty space's safe foods are in larger print than the word Reserved" {
  tab = open_with(cooler_of([[empty(1)]]))
  go_to(tab, "Labels")
  tab.set_printing(true)
  expect tab.bounding_box(css(".safe-foods")).height
    > tab.bounding_box(css(".reserved small")).height
}

// The spaces whose labels have the warning. Pointing at a space gives it for just the same ones.
fn warned(tab: BrowserTab) -> List<Text> {
  go_to(tab, "Labels")
  (reserved, words) = (tab.texts(css(".shelf-label:has(.reserved) b")), tab.texts(css(".reserved")))
  go_to(tab, "Shelves")
  var found = List<Text>()
  for at, code in reserved {
    tab.hover(tile(code))
    expect tab.has_text(css(".readout"), warning) == words[at].contains(warning)
    if words[at].contains(warning) { found.push(code) }
  }

  found
}

test "two empty rented spaces are warned of each other, unless a bin or a tray comes between" {
  tab = open_with(small_cooler())
  go_to(tab, "Labels")
  expect tab.texts(css(".reserved")) == List.filled(7, "Reserved Safe for any food. {warning}")
  expect warned(tab).size == 7
  paint(tab, ["Solid tray"], ["A1-2"])
  expect warned(tab) == ["A1-1", "A2-1", "A3-1", "A4-1", "A5-1"]
  paint(tab, ["X", "Produce"], ["A4-1"])
  paint(tab, ["Vacate"], ["A2-1"])
  expect warned(tab) == ["A1-1", "A3-1"]
}

test "a tray in the lower space leaves both warned, and a bin on top limits its whole column" {
  tab = open_with(small_cooler())
  paint(tab, ["Solid tray"], ["A2-2"])
  for code in ["A1-2", "A2-2"] { expect_safe_foods(tab, code, "Safe for any food. {warning}") }
  paint(tab, ["X", "Eggs"], ["A1-1"])
  words = "Safe for raw eggs, raw ground meat and raw poultry only. {warning}"
  for shelf in 2..=5 { expect_safe_foods(tab, "A{shelf}-1", words) }
}

test "there's no warning in the example, or where no food is safe" {
  expect warned(open_screen("Labels")) == []
  tab = open_with(cooler_of([[stocked(:poultry), empty(0), empty(1), stocked(:ready)]]))
  expect warned(tab) == []
  expect_safe_foods(tab, "A2-1", "No food is safe here.")
}
