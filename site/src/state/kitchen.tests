import json
import test_tabs { BrowserTab, open_tab }
import ../steps { paint, saved_cooler }

with test_tabs

// Another tab saves this, and the news doesn't reach `tab`.
fn save_unheard(tab: BrowserTab, saved: Cooler) {
  tab.store(:unsent, "cooler", json.encode(saved), is_heard: false)
}

test "laying a tray doesn't erase a rent that this tab hadn't heard of" {
  tab = open_tab("/")
  save_unheard(tab, Cooler { ..example_cooler(), rent: 999 })
  paint(tab, ["Solid tray"], ["A1-1"])
  expect saved_cooler(tab)?.rent == 999
}
