// Amounts are exact, and all in the freelancer's one currency.

pub type Money = Decimal(2)

// A fee, or a rate for an hour. The limit keeps every total within an Int.
pub type Price = Money where 0 <= it <= 100_000_000
