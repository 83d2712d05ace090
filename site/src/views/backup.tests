import test_tabs { BrowserTab, css }
import ../steps { column, go_to, open_screen, tile }

with test_tabs

fn choose_file(tab: BrowserTab, contents: [u8]) {
  tab.add_file("old.json", "application/json", contents)
  tab.type(css("input[type=file]"), "old.json")
}

test "a downloaded copy brings the cooler back" {
  tab = open_screen("Setup")
  for button in ["Remove rack C", "Download a copy", "Start an empty cooler", "Replace"] {
    tab.click(button)
  }

  expect tab.texts(css("h3")) == ["Rack A"]
  choose_file(tab, tab.downloads()[0].body)
  tab.click("Replace")
  go_to(tab, "Shelves")
  expect tab.count(css(".space")) == 40 and tab.is_visible("3 drip hazards")
}

test "a file that isn't a cooler changes nothing, and nor does Cancel" {
  tab = open_screen("Setup")
  choose_file(tab, `{"racks": []}`)
  expect tab.has_text(css(".toast"), "old.json can't be read as a cooler")
  for button in ["Start an empty cooler", "Cancel"] { tab.click(button) }
  expect tab.is_disabled("Undo")
}

test "every screen makes sense with no tenants" {
  tab = open_screen("Shelves")
  expect tab.is_visible(css(".example"))
  go_to(tab, "Setup")
  for button in ["Start an empty cooler", "Replace"] { tab.click(button) }
  go_to(tab, "Shelves")
  tab.click(tile("A1-1"))
  expect tab.count(css(".space.vacant")) == 20 and tab.is_visible("No drip hazards")
  expect tab.has_text(css(".toolbox"), "Add a business under Tenants")
  expect not tab.is_visible(css(".example"))
  go_to(tab, "Tenants")
  expect tab.has_text(css("main"), "Add the first tenant.")
  go_to(tab, "Labels")
  expect tab.is_disabled("Print 0 labels")
  go_to(tab, "Charges")
  tab.type("Monthly rent ($)", "1,250.50")
  tab.press("enter")
  expect column(tab, 1) == ["Vacant spaces"]
  expect tab.texts(css(".stats dd")) == ["$0.00", "$1,250.50", "$1,250.50"]
}
