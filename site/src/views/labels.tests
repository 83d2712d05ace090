import test_tabs { css }
import ../steps { go_to, open_screen, paint }

with test_tabs

const lines = ":is(h3, b, .contents, .notes > *)"

test "every rented space and every tray gets a label, and vacant wire only if it's asked for" {
  tab = open_screen("Labels")
  expect tab.count(css(".shelf-label")) == 45 and tab.is_visible("Print 45 labels")
  expect tab.texts(css(".shelf-label:not([data-tenant]) {lines}"))
    == ["Vacant", "C3-3", "Available to rent", "Bins up to 18\u{2033}", "Keep the solid tray here"]
  tab.click("Include vacant spaces")
  expect tab.count(css(".shelf-label")) == 52
}

test "labels can be printed for one tenant or one rack" {
  tab = open_screen("Labels")
  tab.type("Tenant", "Cluck Truck")
  expect tab.texts(css(".shelf-label b")) == ["A1-3", "A2-2", "A3-3", "A4-2", "A4-3", "A5-3"]
  expect tab.texts(css(".shelf-label:nth-child(2) {lines}"))
    == ["Cluck Truck", "A2-2", "Raw poultry", "Bins up to 12\u{2033}", "Wire shelf"]
  expect tab.texts(css(".shelf-label .contents"))[3] == "Reserved"
  tab.type("Rack", "Rack B")
  expect tab.is_visible("There are no such spaces to label.") and tab.is_disabled("Print 0 labels")
}

test "there's a warning until the hazards are cleared, and only the labels are printed" {
  tab = open_screen("Labels")
  expect tab.has_text(css(".alert"), "3 drip hazards")
  tab.set_printing(true)
  expect not tab.is_visible(css("h1, h2, select, .alert")) and tab.is_visible("A2-2")
  tab.set_printing(false)
  go_to(tab, "Shelves")
  tab.click("Make all 4")
  go_to(tab, "Labels")
  expect not tab.is_visible(css(".alert"))
}

test "the labels come back when the chosen rack is undone" {
  tab = open_screen("Setup")
  tab.click("Add a rack")
  go_to(tab, "Labels")
  tab.type("Rack", "Rack D")
  tab.click("Undo")
  expect tab.count(css(".shelf-label")) == 45
}

// Rack C has five spaces of Smoke's, five of Zest's and a vacant one with a tray.
test "a filter is dropped when its tenant or rack goes, and the other is kept" {
  (screen, buttons, count) = each(
    ("Tenants", ["Edit Smoke & Oak", "Remove"], 6),
    ("Tenants", ["Edit Zest Juice Bar", "Remove"], 5),
    ("Setup", ["Remove rack B", "Remove rack C"], 1),
  )
  (tab, other) = (open_screen("Labels"), open_screen("Shelves"))
  paint(other, ["Smoke"], ["A1-1"])
  tab.type("Tenant", "Smoke & Oak")
  tab.type("Rack", "Rack C")
  go_to(other, screen)
  for button in buttons { other.click(button) }
  expect tab.count(css(".shelf-label")) == count
}
