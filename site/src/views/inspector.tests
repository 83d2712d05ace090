import test_tabs { css, open_tab }
import ../steps { codes, tile }

with test_tabs

test "pointing at a space says where its drip ends" {
  tab = open_tab("/")
  for (code, fate) in [
    ("A2-2", "A drip lands on the produce in A5-2, which your stacking order forbids."),
    ("A2-1", "A drip lands on the raw whole cuts in A4-1, which your stacking order allows."),
    ("C2-3", "A drip is caught by the tray in C3-3."),
    ("C3-3", "Its tray catches any drip from above."),
    ("A3-2", "A drip from above passes straight through."),
    ("A5-1", "A drip falls to the floor."),
    ("C2-1", "A drip lands on the raw whole cuts in C4-1, which your stacking order allows."),
  ] {
    tab.hover(tile(code))
    expect tab.texts(css(".fate")) == [fate]
  }

  expect codes(tab, ":has(.followed)") == ["C2-1", "C3-1", "C4-1"]
}
