import json
import test_tabs { css }
import ../rules/audit { copy_before_minimum }
import ../rules/books { Books }
import ../rules/sketch { april, march, small_cooler }
import ../steps {
  charges_in, choose_file, column, come_back, go_to, open_copy, open_screen, open_with_minimum,
  saved_record, sum_shown, tile, totals, type_sum, wait_until,
}

with test_tabs

test "a downloaded copy brings the cooler back" {
  tab = open_screen("Setup")
  for button in ["Remove rack C", "Download a copy", "Start an empty cooler", "Replace"] {
    tab.click(button)
  }

  expect tab.texts(css("h3")) == ["Rack A"]
  choose_file(tab, tab.downloads()[0].body)
  tab.click("Replace")
  go_to(tab, "Shelves")
  expect tab.count(css(".space")) == 40 and tab.is_visible("3 drip hazards")
}

test "a copy brings its record along, and any other cooler starts one that day" {
  var tab = open_screen("Shelves")
  come_back(edit tab, march(5))
  go_to(tab, "Setup")
  for button in ["Remove rack C", "Download a copy"] { tab.click(button) }
  copied = saved_record(tab)
  wait_until(march(6))
  match each("Start an empty cooler", "Load the example", "an old copy") {
    "an old copy" => choose_file(tab, json.encode(example_cooler()))
    button => tab.click(button)
  }

  expect tab.has_text(css("dialog"), "and so will its record of days and its closed months")
  tab.click("Replace")
  expect saved_record(tab)?.started == march(6) and saved_record(tab)?.past.spans == []
  choose_file(tab, tab.downloads()[0].body)
  tab.click("Replace")
  expect saved_record(tab) == copied and copied?.past.end() == march(5)
}

test "a copy from before there was a minimum opens with one of $0, and the same bills" {
  tab = open_with_minimum("2000")
  open_copy(tab, copy_before_minimum)
  expect charges_in(tab, "April") == ["$165.33", "$930.00", "$2,004.67"]
  expect sum_shown(tab, :minimum) == "0.00"
  expect charges_in(tab, "March") == ["$1,240.00", "$1,030.00", "$830.00"]
  expect sum_shown(tab, :minimum) == "0.00" and tab.is_visible("Reopen the month")
}

test "a file that isn't a cooler changes nothing, and nor does Cancel" {
  tab = open_screen("Setup")
  choose_file(tab, `{"racks": []}`)
  expect tab.has_text(css(".toast"), "old.json can't be read as a cooler")
  for button in ["Start an empty cooler", "Cancel"] { tab.click(button) }
  expect tab.is_disabled("Undo")
}

pub fn with_altered_bill() -> Text {
  var books = Books.start(small_cooler(), march(1))
  books.close(march(1).year_month(), april(1))
  json.encode(books.saved()).replace("1240", "1239")
}

test "a copy whose bills don't add up is refused" {
  tab = open_screen("Setup")
  choose_file(tab, with_altered_bill())
  expect not tab.is_visible("Replace") and tab.is_disabled("Undo")
  expect tab.has_text(css(".toast"), "old.json has a record or bills that don't add up")
}

// The example's file, after one of its names or tags has been changed by hand.
pub fn edited_example(was: Str, now: Str) -> Text {
  json.encode(example_cooler()).replace("\"{was}\"", "\"{now}\"")
}

test "a file in which two tenants share a name or a tag is refused, with the reason" {
  (contents, reason) = each(
    (edited_example("Zest Juice Bar", "Bao House").replace("Zest", "Bao"), "named Bao House"),
    (edited_example("Zest Juice Bar", " BAO house"), "named Bao House"),
    (edited_example("Zest", "lupita"), "with the tag Lupita"),
  )
  tab = open_screen("Setup")
  choose_file(tab, contents)
  expect not tab.is_visible("Replace") and tab.is_disabled("Undo")
  expect tab.has_text(css(".toast"), "old.json has two tenants {reason}, so nothing has changed.")
}

test "twins that are already saved in the browser still load, and can be told apart" {
  tab = open_screen("Tenants")
  tab.store(:unsent, "cooler", edited_example("Zest", "Bao"))
  for button in ["Edit Zest Juice Bar", "Save"] { tab.click(button) }
  expect tab.texts(css(".alert")) == ["Bao House already has the tag Bao."]
  tab.type("Shelf tag", "Juice")
  tab.click("Save")
  go_to(tab, "Shelves")
  expect tab.texts(tile("C1-1", part: ".tag")) == ["Juice"]
}

test "a cooler with twins isn't downloaded as if its copy would open" {
  tab = open_screen("Setup")
  tab.store(:unsent, "cooler", edited_example("Zest", "Bao"))
  tab.click("Download a copy")
  expect tab.downloads().size == 0
  expect tab.has_text(css(".toast"), "two tenants with the tag Bao")
}

test "a cooler is downloaded exactly when its copy would open" {
  name = each("Bao", "bao house", "Bao  House")
  saved = edited_example("Zest Juice Bar", name).replace("Zest", each("Juice", "LUPITA "))
  tab = open_screen("Setup")
  tab.store(:unsent, "cooler", saved)
  tab.click("Download a copy")
  choose_file(tab, saved)
  with_record = tab.stored(:unsent, "cooler") else panic("it's saved")
  expect json.try_decode<Cooler>(with_record) == json.decode<Cooler>(saved)
  expected: List<Text> = if tab.is_visible("Replace") { [with_record] } else { [] }
  expect tab.downloads().map(file => file.text()) == expected
}

test "every screen makes sense with no tenants" {
  tab = open_screen("Shelves")
  expect tab.is_visible(css(".example"))
  go_to(tab, "Setup")
  for button in ["Start an empty cooler", "Replace"] { tab.click(button) }
  go_to(tab, "Shelves")
  tab.click(tile("A1-1"))
  expect tab.count(css(".space.vacant")) == 20 and tab.is_visible("No drip hazards")
  expect tab.has_text(css(".toolbox"), "Add a business under Tenants")
  expect not tab.is_visible(css(".example"))
  go_to(tab, "Tenants")
  expect tab.has_text(css("main"), "Add the first tenant.")
  go_to(tab, "Labels")
  expect tab.is_disabled("Print 0 labels")
  type_sum(tab, :rent, "1,250.50")
  expect column(tab, 1) == ["Vacant spaces"]
  expect totals(tab) == ["$0.00", "$1,250.50", "$1,250.50"]
}
