import json
import test_tabs { BrowserTab, css, open_tab, role, wait }
import ../rules/sketch { march, small_cooler }
import ../steps {
  codes, come_back, first_open_on, go_to, open_with, paint, saved_cooler, saved_record, tile,
  wait_until,
}

with test_tabs

const newer = Cooler { ..Cooler.blank(), rent: 999 }

// Another tab saves this, and the news doesn't reach `tab`.
fn save_unheard(tab: BrowserTab, saved: Cooler) {
  tab.store(:unsent, "cooler", json.encode(saved), is_heard: false)
}

test "laying a tray doesn't erase a rent that this tab hadn't heard of" {
  tab = open_tab("/")
  save_unheard(tab, Cooler { ..example_cooler(), rent: 999 })
  paint(tab, ["Solid tray"], ["A1-1"])
  expect saved_cooler(tab)?.rent == 999
}

test "no control acts on a cooler that its tab hasn't shown yet" {
  (screen, first, last) = each(
    ("Shelves", "Move", "Make all 4"),
    ("Shelves", "Vacate", tile("A1-1")),
    ("Shelves", "Paint", "Undo"),
    ("Shelves", "Undo", "Redo"),
    ("Tenants", "Edit Bao House", "Save"),
    ("Tenants", "Edit Bao House", "Remove"),
    ("Setup", "Add a rack", "Remove a shelf from rack A"),
    ("Setup", "Load the example", "Replace"),
    ("Setup", "Add a rack", "Download a copy"),
  )
  tab = open_tab("/")
  paint(tab, ["Solid tray"], ["A5-1"])
  go_to(tab, screen)
  tab.click(first)
  save_unheard(tab, newer)
  tab.press_in(last, "enter")
  expect saved_cooler(tab) == newer and tab.downloads().is_empty()
  expect tab.count(css(".toast")) == 1 and tab.has_text(css(".toast"), "Another tab")
}

test "a new tenant stays in the form while the tab catches up" {
  tab = open_tab("/")
  go_to(tab, "Tenants")
  tab.click("Add a tenant")
  tab.type("Business name", "Newcomer")
  save_unheard(tab, newer)
  for _ in 0..2 { tab.click("Save") }
  expect saved_cooler(tab)?.rent == 999
  expect (saved_cooler(tab)?.tenants else []).map(tenant => tenant.name) == ["Newcomer"]
}

test "changes that couldn't be saved are kept, and saved with the next one that can be" {
  tab = open_tab("/")
  paint(tab, ["Solid tray"], ["A1-1"])
  tab.set_storage_full(true)
  paint(tab, [], ["A1-2", "A1-3"])
  expect tab.has_text(role(:alert), "couldn't be saved")
  tab.set_storage_full(false)
  tab.click(tile("A1-4"))
  tab.reload()
  expect codes(tab, ":has(.tray)") == ["A1-1", "A1-2", "A1-3", "A1-4", "B2-1", "C3-3"]
}

test "a record starts when the example or an old save is first opened, and isn't a step to undo" {
  old_save = each(none, some(small_cooler()))
  var tab = first_open_on(march(10), old_save)
  expect tab.is_disabled("Undo")
  come_back(edit tab, march(12))
  expect saved_record(tab)?.started == march(10)
  expect saved_cooler(tab) == (old_save else example_cooler())
}

test "Undo takes a change out of the record on a later day, and Redo puts it back on its own day" {
  var tab = open_with(small_cooler())
  before = saved_record(tab)
  come_back(edit tab, march(16))
  paint(tab, ["Y"], ["A4-2"])
  after = saved_record(tab)
  expect after?.past.end() == march(16)
  wait_until(march(17))
  tab.click("Undo")
  expect saved_record(tab) == before
  tab.click("Redo")
  expect saved_record(tab) == after
}

test "a change just after midnight belongs to the new day" {
  open_with(small_cooler()).close()
  wait(march(2).start_of_day() - 10s - Clock.now())
  tab = open_tab("/")
  wait(20s)
  paint(tab, ["Y"], ["A4-2"])
  expect saved_record(tab)?.past.end() == march(2)
}
