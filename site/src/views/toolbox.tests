import test_tabs { BrowserTab, css, open_tab }
import ../rules/example { example_cooler }
import ../rules/tenants { Tenant }
import ../steps { codes, open_with, paint, tile }

with test_tabs

test "a space is painted with the chosen tenant, food and bin, and is still so after a reload" {
  tab = open_tab("/")
  for choice in ["Solid tray", "Zest", "Eggs", "Pan 6\u{2033}"] { tab.click(choice) }
  tab.click(tile("A2-3"))
  tab.reload()
  expect tab.name_of(tile("A2-3")) == "A2-3: Zest Juice Bar, pan of raw eggs, wire shelf"
  expect codes(tab, ".endangered") == ["A3-3", "A5-2", "B2-2", "B5-4"]
}

test "a space can be emptied or vacated, by the keyboard too" {
  tab = open_tab("/")
  tab.click("Nothing")
  tab.press_in(tile("A2-2"), "enter")
  expect tab.name_of(tile("A2-2")) == "A2-2: Bao House, empty, wire shelf"
  tab.click("Vacate")
  tab.click(tile("A2-2"))
  expect tab.name_of(tile("A2-2")) == "A2-2: vacant, wire shelf"
}

test "a tray stops a drip, and wire lets one through" {
  tab = open_tab("/")
  tab.click("Solid tray")
  tab.click(tile("A4-2"))
  tab.click("Wire shelf")
  tab.click(tile("B2-1"))
  expect codes(tab, ".endangered") == ["B2-2", "B3-1", "B5-4"]
}

test "a first visit on a phone shows the chosen tenant, food and bin" {
  tab = open_tab("/")
  tab.resize(390, 800)
  expect chosen_in_sight(tab) == ["Paint", "Tub 9\u{2033}", "Bao", "Poultry"]
}

test "no choice can be out of sight on any phone, even with twelve wide tags" {
  var crowded = example_cooler()
  for id in 0..12 {
    crowded.put_tenant(Tenant { id, name: "Tenant {id}", tag: "WWWWWW{id}" })
  }

  tab = open_with(crowded)
  paint(tab, ["WWWWWW11", "Bucket 15\u{2033}", "Nothing", "Vacate"], [])
  for width in [320, 390, 640] {
    tab.resize(width, 800)
    expect chosen_in_sight(tab) == ["Vacate", "Bucket 15\u{2033}", "WWWWWW11", "Nothing"]
    expect tab.bounding_boxes(css(".toolbox button"))
      .all(button => 0.0 <= button.x <= F64(width) - button.width)
  }
}

// The pressed buttons that lie wholly within the toolbox, on a page that doesn't scroll sideways.
fn chosen_in_sight(tab: BrowserTab) -> List<Text> {
  expect not tab.overflows_horizontally(css("html"))
  toolbox = tab.bounding_box(css(".toolbox"))
  tab.texts(css(".toolbox [aria-pressed=true]")).filter(label => {
    button = tab.bounding_box(css(".toolbox button", text: label))
    toolbox.x <= button.x and button.x + button.width <= toolbox.x + toolbox.width
  })
}
