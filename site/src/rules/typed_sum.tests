test read_sum {
  :rent, "$2,500"           => 2500
  :rent, " 1,234.50 "       => 1234.50
  :rent, "\u{a0}$999.9\t"   => 999.90
  :rent, "$1,000,000.00"    => 1_000_000
  :rent, "$0"               => 0
  :rent, ".5"               => 0.50
  :rent, "2,500."           => 2500
  :rent, "１２"             => 12
  :minimum, ""              => 0
  :minimum, " \u{a0}"       => 0
  :minimum, "$1,000"        => 1000
  :minimum, "$"             => none
  :minimum, "$1,000,000.01" => none
}

test "a comma that doesn't group the dollars in threes is refused" {
  typed = each(
    "2,50",
    "25,00.00",
    "2.500,00",
    "2,5000",
    "1000,000",
    ",500",
    "0,500",
    "500,",
    "1,,000",
    "1.5,0",
  )
  expect read_sum(:rent, typed) is none
}

test "so is text that isn't a sum, or is outside the limits" {
  typed = each(
    "",
    "$",
    ".",
    "$$5",
    "5$",
    "2 500",
    "2.500",
    "1.2.3",
    "-5",
    "$-5",
    "$1,000,000.01",
    "9".repeat(40),
  )
  expect read_sum(:rent, typed) is none
}

test "a comma is read in just the places where it belongs" (rent: Sum) {
  (dollars, cents) = ("{rent.units / 100}", (rent.units % 100).zero_pad(2))
  plain = "{dollars}.{cents}"
  expect read_sum(:rent, plain) == rent and read_sum(:rent, " ${plain} ") == rent
  for at in 0..=plain.size {
    is_grouped = 1 <= at <= 3 and at + 3 == dollars.size
    expect read_sum(:rent, "{plain[..at]},{plain[at..]}")
      == if is_grouped { some(rent) } else { none }
  }
}
