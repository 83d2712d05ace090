import random
import test_tabs { css }
import ../rules/example { example_cooler }
import ../rules/sketch { april, small_cooler }
import ../steps {
  go_to, open_screen, open_with, paint, saved_cooler, saved_record, small_cooler_on, sum_shown,
  type_sum,
}

with test_tabs

// `ending` is what the field adds to a whole number.
test "in any field that saves itself, the keys undo unsaved typing, or else do as the buttons do" {
  set_time_limit(5m)
  (screen, field, ending) = each(
    ("Charges", "Monthly rent ($)", ".00"),
    ("Charges", "Minimum charge ($)", ".00"),
    ("Setup", "Headroom of B2", ""),
    ("Setup", "Name of rack C", ""),
  )
  tab = open_screen(screen)
  tab.focus(field)

  // What was saved and what the field read, at each step of the history.
  var history: List<(Text?, Text)> = [(tab.stored(:unsent, "cooler"), tab.value(field))]
  var at = 0, rng = random.new(u64(field.size))
  for _ in 0..30 {
    (typed, redo) = ("{13 + rng.below(18)}", ["ctrl+shift+z", "ctrl+y"][rng.below(2)])
    match rng.below(4) {
      _ if "{typed}{ending}" == history[at].1 => continue
      0 => {
        tab.type(field, typed)
        tab.press("enter")
        at += 1
        history = history[..at] + [(tab.stored(:unsent, "cooler"), "{typed}{ending}")]
      }
      1 => {
        if rng.below(2) == 0 { tab.type(field, typed) } else { tab.press("7") }
        for key in [redo, "ctrl+z"] { tab.press(key) }
      }
      2 => {
        tab.press("ctrl+z")
        at = max(at - 1, 0)
      }
      else => {
        tab.press(redo)
        at = min(at + 1, history.size - 1)
      }
    }

    expect tab.value(field) == history[at].1 and tab.stored(:unsent, "cooler") == history[at].0
  }

  tab.press("tab")
  expect tab.stored(:unsent, "cooler") == history[at].0 and tab.count(css(".toast")) == 0
}

test "the keys for Undo and Redo work in a sum that has just been entered" {
  tab = open_with(small_cooler())
  for typed in ["150", ""] { type_sum(tab, :minimum, typed) }
  tab.press("ctrl+z")
  expect saved_record(tab)?.minimum == 150 and sum_shown(tab, :minimum) == "150.00"
  tab.press("ctrl+shift+z")
  expect saved_record(tab)?.minimum == 0 and sum_shown(tab, :minimum) == "0.00"
}

test "Ctrl+Z takes back a half-typed rent, and not the change before it" {
  tab = open_with(small_cooler())
  paint(tab, ["Y"], ["A3-2"])
  painted = saved_cooler(tab)
  go_to(tab, "Charges")
  tab.type("Monthly rent ($)", "32")
  tab.press("ctrl+z")
  expect saved_cooler(tab) == painted and sum_shown(tab, :rent) == "3100.00"
  tab.press("tab")
  expect saved_cooler(tab) == painted and painted != small_cooler()
}

test "Ctrl+Z in a dialog leaves the rent's field behind it alone" {
  tab = small_cooler_on(april(2), "Charges")
  type_sum(tab, :rent, "3200")
  tab.click("Correct days")
  tab.press_in("Spaces on each day", "ctrl+z")
  tab.click("Cancel")
  expect sum_shown(tab, :rent) == "3200.00" and saved_cooler(tab)?.rent == 3200
}

test "Ctrl+Z after Enter puts back both a headroom's field and its shelf" {
  tab = open_screen("Setup")
  tab.type("Headroom of A1", each("15", "015", "15 "))
  tab.press("enter")
  expect saved_cooler(tab) != example_cooler()
  tab.press("ctrl+z")
  expect saved_cooler(tab) == example_cooler() and tab.value("Headroom of A1") == "12"
}

test "Ctrl+Z takes back a headroom that was refused, and leaves its field valid" {
  tab = open_screen("Setup")
  tab.click("Add a rack")
  tab.type("Headroom of A1", "2")
  tab.press("enter")
  expect tab.count(css("input:invalid")) == 1
  tab.press("ctrl+z")
  expect tab.value("Headroom of A1") == "12" and tab.count(css("input:invalid")) == 0
  expect saved_cooler(tab)?.racks.size == 4
}

test "a rack's name is trimmed, and entering it again is no step to undo" {
  tab = open_with(small_cooler())
  go_to(tab, "Setup")
  field = "Name of rack A"
  for typed in ["  Door  ", "Door "] {
    tab.type(field, typed)
    tab.press("enter")
    expect tab.value(field) == "Door"
  }

  tab.press("ctrl+z")
  expect tab.value(field) == "" and tab.is_disabled("Undo")
  tab.press("ctrl+y")
  expect tab.value(field) == "Door"
}

test "Escape in a field with unsaved typing puts a held bin back, and leaves the typing" {
  tab = open_screen("Shelves")
  paint(tab, ["Move"], ["A2-2"])
  go_to(tab, "Setup")
  tab.type("Name of rack A", "Door")
  tab.press("escape")
  expect tab.value("Name of rack A") == "Door"
  tab.press("ctrl+z")
  go_to(tab, "Shelves")
  expect tab.count(css(".held")) == 0 and tab.is_disabled("Undo")
}
