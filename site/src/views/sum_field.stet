// The field in which a month's rent, or its minimum charge, is entered.
import time { YearMonth }
import widgets/toasts
import ../rules/money { Sum, SumKind }
import ../rules/typed_sum { read_sum }
import ../state/kitchen
import ./saving_field { SavingField }
import ./wording { dollars, month_and_year }

data Words { label: Str, name: Str, example: Str }

table words_for(kind: SumKind) -> Words {
  :rent    => Words { label: "Monthly rent ($)", name: "rent", example: "$2,500.00" }
  :minimum => Words { label: "Minimum charge ($)", name: "minimum charge", example: "$150.00" }
}

// A month before the record has no sum.
pub view SumField(kind: SumKind, month: YearMonth, sum: Sum?) {
  <label>
    {words_for(kind).label}
    <SavingField
      inputmode="decimal"
      saved={sum.map(amount => "{amount}") else ""}
      disabled={not kitchen.books.is_open(month)}
      on.save={enter_sum(kind, month, value)}
    />
  </label>
}

fn enter_sum(kind: SumKind, month: YearMonth, typed: Str) {
  words = words_for(kind)
  sum = read_sum(kind, typed) else {
    advice = "Enter the {words.name} as a sum from $0 to $1,000,000, such as {words.example}."
    return toasts.show(advice, kind: :error)
  }

  // The later months aren't in sight, so the manager is told if one loses a sum of its own.
  overridden = kitchen.books.first_overridden(kind, month, sum)
    .map(later => (later, kitchen.books.sum_of(kind, later)))
  has_changed = kitchen.change_books(books => books.set_sum(kind, month, sum))
  if has_changed and overridden is some((later, lost)) {
    toasts.show(
      "That also replaced the {words.name} of {dollars(lost)} for {month_and_year(later)}. Undo brings it back.",
      kind: :warning,
      duration: 15s,
    )
  }
}
