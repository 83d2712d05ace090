import json
import random
import test_tabs { BrowserTab, css, open_tab, role }
import ../rules/cooler { Cooler }
import ../rules/example { example_cooler }
import ../steps { codes, go_to, open_screen, paint, saved_cooler, tile }
import ./backup { edited_example, with_altered_bill }

with test_tabs

test "the page says so if what was saved can't be read" {
  tab = open_tab("/")
  tab.store(:unsent, "cooler", "not a cooler")
  tab.reload()
  expect tab.has_text(role(:alert), "can't be read") and tab.count(css(".space")) == 52
}

test "opening the page doesn't save over what can't be read" {
  tab = open_tab("/")
  tab.store(:unsent, "cooler", "not a cooler")
  tab.reload()
  expect tab.stored(:unsent, "cooler") == "not a cooler"
}

fn open_with_unreadable(saved: Str) -> BrowserTab {
  tab = open_screen("Shelves")
  tab.store(:unsent, "cooler", saved)
  tab
}

test "a save whose bills don't add up counts as unreadable" {
  tab = open_with_unreadable(with_altered_bill())
  tab.click("Download it")
  expect tab.downloads().map(file => file.text()) == [with_altered_bill()]
}

test "a click on a space doesn't take away the warning about an unreadable save" {
  tab = open_with_unreadable("not a cooler")
  paint(tab, ["Solid tray"], ["A1-2"])
  expect codes(tab, ":has(.tray)") == ["A1-2", "B2-1", "C3-3"]
  expect tab.has_text(css("main"), "can't be read")
}

test "a save that can't be read can be downloaded, whatever is done next" {
  set_time_limit(120s)
  saved = each("not a cooler", edited_example("eggs", "a food from a later version"))
  tab = open_with_unreadable(saved)
  go_to(tab, "Setup")
  buttons: List<Text> =
    each([], ["Add a rack", "Add a rack", "Undo"], ["Start an empty cooler", "Replace"])
  for button in buttons { tab.click(button) }
  if each(false, true) { tab.reload() }
  tab.click("Download it")
  expect tab.downloads().map(file => file.text()) == [saved]
}

test "an unreadable save goes only when that's confirmed, and the cooler on show stays" {
  tab = open_with_unreadable("not a cooler")
  trays: List<Text> = each([], ["A1-1"])
  tab.click("Solid tray")
  for code in trays { tab.click(tile(code)) }
  for button in ["Discard it", "Cancel"] { tab.click(button) }
  expect tab.is_visible("Download it")
  for button in ["Discard it", "Discard"] { tab.click(button) }
  expect not tab.is_visible("Download it")
  tab.reload()
  expect not tab.is_visible("Download it") and codes(tab, ":has(.tray)") == trays + ["B2-1", "C3-3"]
}

test "discarding spares a good cooler that another tab has saved meanwhile" {
  tab = open_with_unreadable("not a cooler")
  good = each(example_cooler(), Cooler.blank())
  tab.click("Discard it")
  tab.store(:unsent, "cooler", json.encode(good), is_heard: each(false, true))
  tab.click("Discard")
  expect saved_cooler(tab) == good
}

// Downloads the save that's on offer, and returns its text.
fn download_offered(tab: BrowserTab) -> Text {
  tab.click("Download it")
  (tab.downloads().last() else panic("it was downloaded")).text()
}

fn discard_offered(tab: BrowserTab) {
  for button in ["Discard it", "Discard"] { tab.click(button) }
}

test "each of three unreadable saves is offered once, and the notice goes with the last" {
  tab = open_screen("Shelves")
  damaged = [100, 300, 200].map(size => Text(json.encode(example_cooler()).first_bytes(size)))
  for text in damaged {
    tab.store(:unsent, "cooler", text)
    tab.reload()
    tab.click(tile("A2-3"))
  }

  if each(false, true) { tab.reload() }
  var offered = List<Text>()
  for count in ["3 coolers", "2 coolers", "A cooler"] {
    expect tab.has_text(css(".alert"), "{count} saved in this browser can't be read")
    offered.push(download_offered(tab))
    discard_offered(tab)
  }

  expect offered.sorted() == damaged.sorted() and not tab.is_visible(css(".alert"))
}

// A page that hears of damage goes on showing its last cooler, so A2-3 may be painted already.
fn make_a_change(tab: BrowserTab) {
  tool = if tab.name_of(tile("A2-3")).contains("vacant") { "Paint" } else { "Vacate" }
  paint(tab, [tool], ["A2-3"])
}

test "an unreadable save stays on offer until it's the one that's discarded, in either tab" {
  set_time_limit(5m)
  var rng = random.new(u64(each(0..4))), kept = List<Text>()
  tabs = [open_screen("Shelves"), open_screen("Shelves")]
  for _ in 0..25 {
    tab = tabs[rng.below(2)]
    match rng.below(5) {
      0 | 1 => {
        // The same damage may come twice. It's set aside first, as only the page writes over it.
        text = "\{".repeat(rng.below(12))
        make_a_change(tab)
        tab.store(:unsent, "cooler", text)
        if not kept.has(text) { kept.push(text) }
      }
      2 => make_a_change(tab)
      3 => tab.reload()
      else => if not kept.is_empty() {
        // Whatever comes between, what's discarded is what was downloaded.
        offered = download_offered(tab)
        if rng.below(2) == 0 { make_a_change(tabs[rng.below(2)]) }
        if rng.below(2) == 0 { tab.reload() }
        discard_offered(tab)
        kept.remove(kept.find(offered) else panic("only a save that's kept is offered"))
      }
    }

    count = if kept.size == 1 { "A cooler" } else { "{kept.size} coolers" }
    for shown in tabs {
      expect shown.texts(css(".alert p")).map(notice => Text(notice.cut_text(" saved").0))
        == if kept.is_empty() { [] } else { [count] }
    }
  }

  while not kept.is_empty() {
    kept.remove(kept.find(download_offered(tabs[0])) else panic("it's kept"))
    discard_offered(tabs[0])
  }

  expect not tabs[1].is_visible("Download it")
}

test "confirming a discard spares the other saves, if another tab has discarded that one" {
  tab = open_with_unreadable("first")
  make_a_change(tab)
  tab.store(:unsent, "cooler", "second")
  make_a_change(tab)
  other = open_screen("Shelves")
  tab.click("Discard it")
  discard_offered(other)
  tab.click("Discard")
  expect download_offered(tab) == "second"
}

test "damage that the page hadn't heard of is offered once a change has saved over it" {
  tab = open_screen("Setup")
  tab.store(:unsent, "cooler", "not a cooler", is_heard: false)
  tab.click("Add a rack")
  expect download_offered(tab) == "not a cooler"
}
