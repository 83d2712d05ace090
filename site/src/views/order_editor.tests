import test_tabs { BrowserTab, css }
import ../steps { codes, go_to, open_screen }

with test_tabs

fn raise_eggs(tab: BrowserTab, places: Int) {
  tab.press_in(css("li:has([data-food=eggs]) button"), "space")
  for _ in 0..places { tab.press("up") }
  tab.press("space")
}

test "the hazards follow the kitchen's order, with a warning once raw food is on top" {
  tab = open_screen("Setup")
  raise_eggs(tab, 2)
  expect tab.texts(css(".named"))[1..4] == ["Produce", "Raw eggs", "Raw seafood"]
  expect not tab.is_visible(css(".alert"))
  raise_eggs(tab, 2)
  expect tab.is_visible(css(".alert")) and tab.texts(css(".count")) == ["3"]
  go_to(tab, "Shelves")
  expect codes(tab, ".endangered") == ["A5-2", "B4-3", "B5-4"]
  expect tab.has_text(css(".drip-report"), "lets raw food drip")
  go_to(tab, "Setup")
  tab.click("Go back to the usual order")
  expect tab.texts(css(".named"))[4] == "Raw eggs"
}
