// The phrases in which the page speaks of spaces, bins and money.
import locale
import time { YearMonth }
import ../rules/cooler { Cooler }
import ../rules/food { Food }
import ../rules/money { Usd }
import ../rules/safe_foods { Advice }
import ../rules/spaces { Bin, Space }

pub fn dollars(amount: Usd) -> Text { locale.money(amount, "USD") }

pub fn month_and_year(month: YearMonth) -> Text { "{locale.month_name(month.month)} {month.year}" }

pub fn inches(count: Int) -> Text { "{count}\u{2033}" }

pub fn bin_phrase(bin: Bin) -> Text { "{bin.size.label} of {bin.food.label}".lower_ascii() }

pub fn tenant_name(cooler: Cooler, space: Space) -> Text {
  cooler.tenant(space.tenant())?.name else "Vacant"
}

pub fn describe_space(cooler: Cooler, space: Space) -> Text {
  shelf = if space.has_tray { "solid tray" } else { "wire shelf" }
  tenant = cooler.tenant(space.tenant()) else return "{space.place.code()}: vacant, {shelf}"
  contents = space.bin().map(bin_phrase) else "empty"
  "{space.place.code()}: {tenant.name}, {contents}, {shelf}"
}

pub fn describe_advice(advice: Advice) -> Text {
  allowed = name_safe_foods(advice.safe_foods)
  if advice.needs_warning { "{allowed} Ask the manager before filling." } else { allowed }
}

// A long run is given by its ends, so that it fits on a label.
fn name_safe_foods(foods: [Food]) -> Text {
  names = foods.map(food => food.label.lower_ascii())
  if names.size == Food.all.size { return "Safe for any food." }
  match names {
    [] => "No food is safe here."
    [one] => "Safe for {one} only."
    [one, two] => "Safe for {one} and {two} only."
    [one, two, three] => "Safe for {one}, {two} and {three} only."
    else => "Safe for {names[0]} through {names[names.size - 1]} in the stacking order."
  }
}
