import test_tabs { css, open_tab }
import ../steps { codes, paint }

with test_tabs

test "each hazard says what drips on what, and whose they are" {
  tab = open_tab("/")
  expect tab.texts(css(".drip-report :is(h2, strong, small)")) == [
    "3 drip hazards",
    "Raw poultry onto produce",
    "A2-2 Cluck Truck → A5-2 Green Fork Salads",
    "Raw eggs onto ready-to-eat food",
    "B1-2 Sugarloaf Bakery → B2-2 Sugarloaf Bakery",
    "Raw ground meat onto produce",
    "B3-4 Tamales Lupita → B5-4 Tamales Lupita",
  ]
}

test "bins that don't fit are listed until they do" {
  tab = open_tab("/")
  expect tab.texts(css(".fit-report :is(h2, strong, small)")) == [
    "2 tenants' bins don't fit",
    "Green Fork Salads: 2 spaces short",
    "They rent 6, and need 8 at their busiest",
    "Zest Juice Bar: bucket too tall",
    "It needs 15\u{2033}, and C2-2 has 12\u{2033}",
  ]
  paint(tab, ["Zest", "Produce"], ["C2-2"])
  expect tab.is_visible("1 tenant's bins don't fit")
  paint(tab, ["Green", "Nothing"], ["A2-3", "A3-2"])
  expect tab.is_visible("Everyone's bins fit")
}

test "pointing at a hazard lights up its two spaces" {
  tab = open_tab("/")
  tab.hover(css(".drip-report li:first-child"))
  expect codes(tab, ":not(.dimmed)") == ["A2-2", "A5-2"]
  tab.hover(css("h1"))
  expect tab.count(css(".dimmed")) == 0
}
