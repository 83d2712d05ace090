// Reads a rent or a minimum charge as the manager types it, such as "$2,500" or "1234.50".
import unicode
import ./money { Sum, SumKind, Usd }

pub fn read_sum(kind: SumKind, typed: Str) -> Sum? {
  text = with_plain_digits(unicode.trim(typed))

  // A kitchen may do without a minimum, but not without a rent.
  if kind == :minimum and text.is_empty() { return 0 }
  number = text.strip_prefix("$") else text
  (dollars, after_point) = number.cut('.')
  if dollars.has(',') and not is_grouped_in_threes(dollars) { return none }

  // Whoever types "2.500" is unlikely to mean $2.50.
  if after_point is some(cents) {
    (digits, rest) = unicode.split_prefix_where(cents, unicode.is_digit)
    if digits.size > 2 or rest.has(',') { return none }
  }

  Sum.of(try Usd.read(number.replace(",", "")))
}

fn is_grouped_in_threes(dollars: Str) -> Bool {
  dollars.replace(",", "").parse_digits(10)?.with_commas() == dollars
}

// Some keyboards type their own script's digits.
fn with_plain_digits(text: Str) -> Text {
  var plain = ""
  for character in text.chars {
    match unicode.digit_value(character) {
      some(digit) => plain.add("{digit}")
      none => plain.push_char(character)
    }
  }

  plain
}
