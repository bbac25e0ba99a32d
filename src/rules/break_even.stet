// The fee at which a contract would meet the target rate, if nothing else changed. An hourly
// contract has no fee, and its answer is the break-even rate of its totals.
import ./agreement { Agreement }
import ./calendar { Month, Period }
import ./fixed_fee
import ./history { amount_during }
import ./money { Money, Price }
import ./totals { Totals }

// A retainer is judged on the period. A fixed fee is judged on the whole project, including what's
// left of its estimate, since no part of it has a price of its own.
pub fn fee(
  agreed: Agreement,
  months: [Totals],
  period: Period,
  this_month: Month,
  target: Price,
) -> Money? {
  claim is_break_even_fee(result, agreed, months, period, this_month, target)

  match agreed.terms.value {
    :hourly(_) => none
    :fixed(fixed) => {
      whole = totals.add_up(months)
      is_finished = agreed.stage_in(this_month) is :finished
      covered = fixed_fee.minutes_covered(whole.billed, fixed.estimated_minutes, is_finished)
      least_fee(whole.spent() + covered - whole.billed, target, fees: 1, other_income: 0)
    }
    :retainer(retainer) => {
      fees = agreed.months_during(period)
      if fees == 0 { return none }
      sum = history.during(months, period)
      least_fee(sum.spent(), target, fees, other_income: sum.earned - retainer.monthly_fee * fees)
    }
  }
}

// The least that each of several equal fees can be, for them and `other_income` to pay for
// `minutes` at the target rate.
fn least_fee(minutes: Size, target: Price, fees: Size, other_income: Money) -> Money {
  require fees > 0
  claim is_least_fee(result, minutes, target, fees, other_income.units)

  missing = (target.units * minutes).ceil_div(60) - other_income.units
  Money.units(max(missing, 0).ceil_div(fees))
}

expect least_fee(50, 100, 1, 0) == 83.34
expect least_fee(600, 100, 3, 100) == 300
expect least_fee(60, 100, 1, 500) == 0

// ## The terms of the claims

pub spec fn is_break_even_fee(
  shown: Money?,
  agreed: Agreement,
  months: [Totals],
  period: Period,
  this_month: Month,
  target: Price,
) -> Bool {
  match agreed.terms.value {
    :hourly(_) => shown is none
    :fixed(fixed) => {
      spent = months.sum(each => each.worked) + months.sum(each => each.switching)
      left = max(fixed.estimated_minutes - months.sum(each => each.billed), 0)
      to_come = if agreement.is_over(agreed, this_month) { 0 } else { left }
      shown is some(least) and is_least_fee(least, spent + to_come, target, 1, 0)
    }
    :retainer(retainer) => {
      fees = agreement.months_through(agreed, period.to)
        - max(agreement.months_in(agreed, period.from), 0)
      least = shown else return fees <= 0
      spent = amount_during(months, period, :worked) + amount_during(months, period, :switching)
      overage = amount_during(months, period, :earned) - retainer.monthly_fee.units * fees
      fees > 0 and is_least_fee(least, spent, target, fees, overage)
    }
  }
}

spec fn is_least_fee(
  least: Money,
  minutes: Int,
  target: Price,
  fees: Int,
  other_cents: Int,
) -> Bool {
  least >= 0
    and (least.units * fees + other_cents) * 60 >= target.units * minutes
    and (least == 0 or ((least.units - 1) * fees + other_cents) * 60 < target.units * minutes)
}
