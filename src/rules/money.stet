// Amounts are exact, and all in the freelancer's one currency.

pub type Money = Decimal(2)
pub type Worth = Money where it >= 0

// A fee, or a rate for an hour. The limit keeps every total within an Int.
pub type Price = Money where 0 <= it <= 100_000_000

// What `minutes` cost at an hourly rate, to the nearest cent. Half a cent goes up.
pub fn charge_for(minutes: Size, rate: Price) -> Money {
  claim is_cost_of(result.units, minutes, rate)

  Money.units((rate.units * minutes + 30) / 60)
}

pub spec fn is_cost_of(cents: Int, minutes: Int, rate: Price) -> Bool {
  -30 < 60 * cents - rate.units * minutes <= 30
}

expect charge_for(50, 100) == 83.33 and charge_for(10, 100) == 16.67
expect charge_for(30, 0.01) == 0.01
