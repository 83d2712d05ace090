import test_tabs
import ../steps { column, open_screen }

test "each tenant's spaces and bins are counted, with whether they fit" with test_tabs {
  tab = open_screen("Tenants")
  expect column(tab, 1)[2] == "Green Fork Salads"
  expect column(tab, 2) == ["6", "6", "6", "5", "5", "7", "4", "5"]
  expect column(tab, 3) == ["5", "5", "5", "5", "5", "6", "4", "4"]
  expect column(tab, 4) == ["6", "6", "8", "5", "5", "6", "4", "5"]
  fits = "Everything fits"
  expect column(tab, 5) == [fits, fits, "2 spaces short", fits, fits, fits, fits, "1 bin too tall"]
}
