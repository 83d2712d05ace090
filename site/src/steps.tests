// What the page tests share.
import test_tabs { BrowserTab, css }

// The target for a space's tile, by its code, or for something in it.
pub fn tile(code: Str, part: Str = "") -> Text { css("#space-{code} {part}") }

// The codes of the spaces that match a selector, in reading order.
pub fn codes(tab: BrowserTab, selector: Str) -> List<Text> {
  var found = List<Text>()
  for rack in ["A", "B", "C"] {
    for shelf in 1..=5 {
      for column in 1..=4 {
        code = "{rack}{shelf}-{column}"
        if tab.count(css("#space-{code}{selector}")) > 0 { found.push(code) }
      }
    }
  }

  found
}

// Picks each of the choices in the toolbox, and then clicks each of the spaces.
pub fn paint(tab: BrowserTab, choices: [Str], spaces: [Str]) {
  for choice in choices { tab.click(choice) }
  for code in spaces { tab.click(tile(code)) }
}
