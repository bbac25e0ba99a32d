// The fee at which a contract would meet the target rate, if nothing else changed. An hourly
// contract has no fee, and its answer is the break-even rate of its totals.
import ./agreement { Agreement }
import ./calendar { Month, Period }
import ./fixed_fee
import ./history
import ./money { Money, Price }
import ./totals { Totals }

// A retainer is judged on the period. A fixed fee is judged on the whole project, including what's
// left of its estimate, since no part of it has a price of its own.
pub fn fee(
  agreed: Agreement,
  months: [Totals],
  period: Period,
  this_month: Month,
  target: Price,
) -> Money? {
  match agreed.terms.value {
    :hourly(_) => none
    :fixed(fixed) => {
      whole = totals.add_up(months)
      covered =
        fixed_fee.minutes_covered(whole.billed, fixed.estimated_minutes, agreed.ends_by(this_month))
      least_fee(whole.spent() + covered - whole.billed, target, fees: 1, other_income: 0)
    }
    :retainer(retainer) => {
      fees = period.from.through(period.to).count(month => agreed.covers(month))
      if fees == 0 { return none }
      sum = history.during(months, period)
      least_fee(sum.spent(), target, fees, other_income: sum.earned - retainer.monthly_fee * fees)
    }
  }
}

// The least that each of several equal fees can be, for them and `other_income` to pay for
// `minutes` at the target rate.
fn least_fee(minutes: Size, target: Price, fees: Size, other_income: Money) -> Money {
  require fees > 0
  claim result >= 0 and (result.units * fees + other_income.units) * 60 >= target.units * minutes
  claim result == 0
    or ((result.units - 1) * fees + other_income.units) * 60 < target.units * minutes

  missing = (target.units * minutes).ceil_div(60) - other_income.units
  Money.units(max(missing, 0).ceil_div(fees))
}

expect least_fee(50, 100, 1, 0) == 83.34
expect least_fee(600, 100, 3, 100) == 300
expect least_fee(60, 100, 1, 500) == 0
