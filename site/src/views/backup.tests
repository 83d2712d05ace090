import json
import random
import test_tabs { BrowserTab, css }
import ../rules/audit { copy_before_minimum }
import ../rules/books { Books }
import ../rules/sketch { april, march, small_cooler }
import ../steps {
  charges_in, choose_file, codes, column, come_back, go_to, open_copy, open_screen,
  open_with_minimum, paint, saved_cooler, saved_record, sum_shown, tile, totals, type_sum,
  wait_until,
}

with test_tabs

test "a downloaded copy brings the cooler back" {
  tab = open_screen("Setup")
  for button in ["Remove rack C", "Download a copy", "Start an empty cooler", "Replace"] {
    tab.click(button)
  }

  expect tab.texts(css("h3")) == ["Rack A"]
  choose_file(tab, tab.downloads()[0].body)
  tab.click("Replace")
  go_to(tab, "Shelves")
  expect tab.count(css(".space")) == 40 and tab.is_visible("3 drip hazards")
}

test "a copy brings its record along, and any other cooler starts one that day" {
  var tab = open_screen("Shelves")
  come_back(edit tab, march(5))
  go_to(tab, "Setup")
  for button in ["Remove rack C", "Download a copy"] { tab.click(button) }
  copied = saved_record(tab)
  wait_until(march(6))
  match each("Start an empty cooler", "Load the example", "an old copy") {
    "an old copy" => choose_file(tab, json.encode(example_cooler()))
    button => tab.click(button)
  }

  expect tab.has_text(css("dialog"), "and so will its record of days and its closed months")
  tab.click("Replace")
  expect saved_record(tab)?.started == march(6) and saved_record(tab)?.past.spans == []
  choose_file(tab, tab.downloads()[0].body)
  tab.click("Replace")
  expect saved_record(tab) == copied and copied?.past.end() == march(5)
}

test "a copy from before there was a minimum opens with one of $0, and the same bills" {
  tab = open_with_minimum("2000")
  open_copy(tab, copy_before_minimum)
  expect charges_in(tab, "April") == ["$165.33", "$930.00", "$2,004.67"]
  expect sum_shown(tab, :minimum) == "0.00"
  expect charges_in(tab, "March") == ["$1,240.00", "$1,030.00", "$830.00"]
  expect sum_shown(tab, :minimum) == "0.00" and tab.is_visible("Reopen the month")
}

test "a file that isn't a cooler changes nothing, and nor does Cancel" {
  tab = open_screen("Setup")
  choose_file(tab, `{"racks": []}`)
  expect tab.has_text(css(".toast"), "old.json can't be read as a cooler")
  for button in ["Start an empty cooler", "Cancel"] { tab.click(button) }
  expect tab.is_disabled("Undo")
}

test "a copy whose bills don't add up is refused, and such a save is set aside" {
  var books = Books.start(small_cooler(), march(1))
  books.close(march(1).year_month(), april(1))
  altered = json.encode(books.saved()).replace("1240", "1239")
  tab = open_screen("Setup")
  choose_file(tab, altered)
  expect not tab.is_visible("Replace") and tab.is_disabled("Undo")
  expect tab.has_text(css(".toast"), "old.json has a record or bills that don't add up")
  tab.store(:unsent, "cooler", altered)
  tab.click("Download it")
  expect tab.downloads().map(file => file.text()) == [altered]
}

// The example's file, after one of its names or tags has been changed by hand.
fn edited_example(was: Str, now: Str) -> Text {
  json.encode(example_cooler()).replace("\"{was}\"", "\"{now}\"")
}

test "a file in which two tenants share a name or a tag is refused, with the reason" {
  (contents, reason) = each(
    (edited_example("Zest Juice Bar", "Bao House").replace("Zest", "Bao"), "named Bao House"),
    (edited_example("Zest Juice Bar", " BAO house"), "named Bao House"),
    (edited_example("Zest", "lupita"), "with the tag Lupita"),
  )
  tab = open_screen("Setup")
  choose_file(tab, contents)
  expect not tab.is_visible("Replace") and tab.is_disabled("Undo")
  expect tab.has_text(css(".toast"), "old.json has two tenants {reason}, so nothing has changed.")
}

test "twins that are already saved in the browser still load, and can be told apart" {
  tab = open_screen("Tenants")
  tab.store(:unsent, "cooler", edited_example("Zest", "Bao"))
  for button in ["Edit Zest Juice Bar", "Save"] { tab.click(button) }
  expect tab.texts(css(".alert")) == ["Bao House already has the tag Bao."]
  tab.type("Shelf tag", "Juice")
  tab.click("Save")
  go_to(tab, "Shelves")
  expect tab.texts(tile("C1-1", part: ".tag")) == ["Juice"]
}

test "a cooler with twins isn't downloaded as if its copy would open" {
  tab = open_screen("Setup")
  tab.store(:unsent, "cooler", edited_example("Zest", "Bao"))
  tab.click("Download a copy")
  expect tab.downloads().size == 0
  expect tab.has_text(css(".toast"), "two tenants with the tag Bao")
}

test "a cooler is downloaded exactly when its copy would open" {
  name = each("Bao", "bao house", "Bao  House")
  saved = edited_example("Zest Juice Bar", name).replace("Zest", each("Juice", "LUPITA "))
  tab = open_screen("Setup")
  tab.store(:unsent, "cooler", saved)
  tab.click("Download a copy")
  choose_file(tab, saved)
  with_record = tab.stored(:unsent, "cooler") else panic("it's saved")
  expect json.try_decode<Cooler>(with_record) == json.decode<Cooler>(saved)
  expected: List<Text> = if tab.is_visible("Replace") { [with_record] } else { [] }
  expect tab.downloads().map(file => file.text()) == expected
}

test "every screen makes sense with no tenants" {
  tab = open_screen("Shelves")
  expect tab.is_visible(css(".example"))
  go_to(tab, "Setup")
  for button in ["Start an empty cooler", "Replace"] { tab.click(button) }
  go_to(tab, "Shelves")
  tab.click(tile("A1-1"))
  expect tab.count(css(".space.vacant")) == 20 and tab.is_visible("No drip hazards")
  expect tab.has_text(css(".toolbox"), "Add a business under Tenants")
  expect not tab.is_visible(css(".example"))
  go_to(tab, "Tenants")
  expect tab.has_text(css("main"), "Add the first tenant.")
  go_to(tab, "Labels")
  expect tab.is_disabled("Print 0 labels")
  type_sum(tab, :rent, "1,250.50")
  expect column(tab, 1) == ["Vacant spaces"]
  expect totals(tab) == ["$0.00", "$1,250.50", "$1,250.50"]
}

fn open_with_unreadable(saved: Str) -> BrowserTab {
  tab = open_screen("Shelves")
  tab.store(:unsent, "cooler", saved)
  tab
}

test "a click on a space doesn't take away the warning about an unreadable save" {
  tab = open_with_unreadable("not a cooler")
  paint(tab, ["Solid tray"], ["A1-2"])
  expect codes(tab, ":has(.tray)") == ["A1-2", "B2-1", "C3-3"]
  expect tab.has_text(css("main"), "can't be read")
}

test "a save that can't be read can be downloaded, whatever is done next" {
  set_time_limit(120s)
  saved = each("not a cooler", edited_example("eggs", "a food from a later version"))
  tab = open_with_unreadable(saved)
  go_to(tab, "Setup")
  buttons: List<Text> =
    each([], ["Add a rack", "Add a rack", "Undo"], ["Start an empty cooler", "Replace"])
  for button in buttons { tab.click(button) }
  if each(false, true) { tab.reload() }
  tab.click("Download it")
  expect tab.downloads().map(file => file.text()) == [saved]
}

test "an unreadable save goes only when that's confirmed, and the cooler on show stays" {
  tab = open_with_unreadable("not a cooler")
  trays: List<Text> = each([], ["A1-1"])
  tab.click("Solid tray")
  for code in trays { tab.click(tile(code)) }
  for button in ["Discard it", "Cancel"] { tab.click(button) }
  expect tab.is_visible("Download it")
  for button in ["Discard it", "Discard"] { tab.click(button) }
  expect not tab.is_visible("Download it")
  tab.reload()
  expect not tab.is_visible("Download it") and codes(tab, ":has(.tray)") == trays + ["B2-1", "C3-3"]
}

test "discarding spares a good cooler that another tab has saved meanwhile" {
  tab = open_with_unreadable("not a cooler")
  good = each(example_cooler(), Cooler.blank())
  tab.click("Discard it")
  tab.store(:unsent, "cooler", json.encode(good), is_heard: each(false, true))
  tab.click("Discard")
  expect saved_cooler(tab) == good
}

// Downloads the save that's on offer, and returns its text.
fn download_offered(tab: BrowserTab) -> Text {
  tab.click("Download it")
  (tab.downloads().last() else panic("it was downloaded")).text()
}

fn discard_offered(tab: BrowserTab) {
  for button in ["Discard it", "Discard"] { tab.click(button) }
}

test "each of three unreadable saves is offered once, and the notice goes with the last" {
  tab = open_screen("Shelves")
  damaged = [100, 300, 200].map(size => Text(json.encode(example_cooler()).first_bytes(size)))
  for text in damaged {
    tab.store(:unsent, "cooler", text)
    tab.reload()
    tab.click(tile("A2-3"))
  }

  if each(false, true) { tab.reload() }
  var offered = List<Text>()
  for count in ["3 coolers", "2 coolers", "A cooler"] {
    expect tab.has_text(css(".alert"), "{count} saved in this browser can't be read")
    offered.push(download_offered(tab))
    discard_offered(tab)
  }

  expect offered.sorted() == damaged.sorted() and not tab.is_visible(css(".alert"))
}

// A page that hears of damage goes on showing its last cooler, so A2-3 may be painted already.
fn make_a_change(tab: BrowserTab) {
  tool = if tab.name_of(tile("A2-3")).contains("vacant") { "Paint" } else { "Vacate" }
  paint(tab, [tool], ["A2-3"])
}

test "an unreadable save stays on offer until it's the one that's discarded, in either tab" {
  set_time_limit(5m)
  var rng = random.new(u64(each(0..4))), kept = List<Text>()
  tabs = [open_screen("Shelves"), open_screen("Shelves")]
  for _ in 0..25 {
    tab = tabs[rng.below(2)]
    match rng.below(5) {
      0 | 1 => {
        // The same damage may come twice. It's set aside first, as only the page writes over it.
        text = "\{".repeat(rng.below(12))
        make_a_change(tab)
        tab.store(:unsent, "cooler", text)
        if not kept.has(text) { kept.push(text) }
      }
      2 => make_a_change(tab)
      3 => tab.reload()
      else => if not kept.is_empty() {
        // Whatever comes between, what's discarded is what was downloaded.
        offered = download_offered(tab)
        if rng.below(2) == 0 { make_a_change(tabs[rng.below(2)]) }
        if rng.below(2) == 0 { tab.reload() }
        discard_offered(tab)
        kept.remove(kept.find(offered) else panic("only a save that's kept is offered"))
      }
    }

    count = if kept.size == 1 { "A cooler" } else { "{kept.size} coolers" }
    for shown in tabs {
      expect shown.texts(css(".alert p")).map(notice => Text(notice.cut_text(" saved").0))
        == if kept.is_empty() { [] } else { [count] }
    }
  }

  while not kept.is_empty() {
    kept.remove(kept.find(download_offered(tabs[0])) else panic("it's kept"))
    discard_offered(tabs[0])
  }

  expect not tabs[1].is_visible("Download it")
}

test "confirming a discard spares the other saves, if another tab has discarded that one" {
  tab = open_with_unreadable("first")
  make_a_change(tab)
  tab.store(:unsent, "cooler", "second")
  make_a_change(tab)
  other = open_screen("Shelves")
  tab.click("Discard it")
  discard_offered(other)
  tab.click("Discard")
  expect download_offered(tab) == "second"
}

test "damage that the page hadn't heard of is offered once a change has saved over it" {
  tab = open_screen("Setup")
  tab.store(:unsent, "cooler", "not a cooler", is_heard: false)
  tab.click("Add a rack")
  expect download_offered(tab) == "not a cooler"
}
