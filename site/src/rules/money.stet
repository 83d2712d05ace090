// Dollars, and the two sums that the manager sets for each month.

pub type Usd = Decimal(2)

// A month's rent, or its minimum charge. The page never shows this message, but saved/ records it,
// and would take a new one for a change to the saved form.
pub type Sum = Usd where 0 <= it <= 1_000_000, "The rent is from $0 to $1,000,000."
pub type SumKind = rent | minimum
