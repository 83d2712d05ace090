import json
import test_tabs { BrowserTab, css, open_tab }
import ../steps { go_to, paint, saved_cooler, tile }

with test_tabs

const newer = Cooler { ..Cooler.blank(), rent: 999 }

// Another tab saves this, and the news doesn't reach `tab`.
fn save_unheard(tab: BrowserTab, saved: Cooler) {
  tab.store(:unsent, "cooler", json.encode(saved), is_heard: false)
}

test "laying a tray doesn't erase a rent that this tab hadn't heard of" {
  tab = open_tab("/")
  save_unheard(tab, Cooler { ..example_cooler(), rent: 999 })
  paint(tab, ["Solid tray"], ["A1-1"])
  expect saved_cooler(tab)?.rent == 999
}

test "no control acts on a cooler that its tab hasn't shown yet" {
  (screen, first, last) = each(
    ("Shelves", "Move", "Make all 3"),
    ("Shelves", "Vacate", tile("A1-1")),
    ("Shelves", "Paint", "Undo"),
    ("Shelves", "Undo", "Redo"),
    ("Tenants", "Edit Bao House", "Save"),
    ("Tenants", "Edit Bao House", "Remove"),
    ("Setup", "Add a rack", "Remove a shelf from rack A"),
    ("Setup", "Load the example", "Replace"),
  )
  tab = open_tab("/")
  paint(tab, ["Solid tray"], ["A5-1"])
  go_to(tab, screen)
  tab.click(first)
  save_unheard(tab, newer)
  tab.press_in(last, "enter")
  expect saved_cooler(tab) == newer
  expect tab.count(css(".toast")) == 1 and tab.has_text(css(".toast"), "Another tab")
}
