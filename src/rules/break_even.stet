// The fee at which a contract would meet the target rate, if nothing else changed. An hourly
// contract has no fee, and its answer is the break-even rate of its totals.
import ./agreement { Agreement }
import ./calendar { Month, MonthNumber, Period }
import ./fixed_fee
import ./history { amount_during }
import ./money { Money, Price }
import ./totals { Totals }

// A retainer is judged on the period, with one fee in place of each month's own. A fixed fee is
// judged on the whole project, including what's left of its estimate, since no part of it has a
// price of its own.
pub fn fee(
  agreed: Agreement,
  months: [Totals],
  period: Period,
  this_month: Month,
  target: Price,
) -> Money? {
  claim is_break_even_fee(result, agreed, months, period, this_month, target)

  match agreed.terms.value {
    :hourly(_) => none
    :fixed(fixed) => {
      whole = totals.add_up(months)
      is_finished = agreed.stage_in(this_month) is :finished
      covered = fixed_fee.minutes_covered(whole.billed, fixed.estimated_minutes, is_finished)
      least_fee(whole.spent() + covered - whole.billed, target, fees: 1, other_income: 0)
    }
    :retainer(_) => {
      fees = agreed.months_during(period)
      if fees == 0 { return none }
      sum = history.during(months, period)
      least_fee(sum.spent(), target, fees, other_income: sum.earned - fees_charged(agreed, period))
    }
  }
}

fn fees_charged(agreed: Agreement, period: Period) -> Money {
  claim result.units == fees_during(agreed, period)

  Money.units(period.months().sum(month => {
    if agreed.covers(month) and agreed.terms_in(calendar.number(month)) is :retainer(retainer) {
      retainer.monthly_fee.units
    } else {
      0
    }
  }))
}

// The least that each of several equal fees can be, for them and `other_income` to pay for
// `minutes` at the target rate.
fn least_fee(minutes: Size, target: Price, fees: Size, other_income: Money) -> Money {
  require fees > 0
  claim is_least_fee(result, minutes, target, fees, other_income.units)

  missing = (target.units * minutes).ceil_div(60) - other_income.units
  Money.units(max(missing, 0).ceil_div(fees))
}

expect least_fee(50, 100, 1, 0) == 83.34
expect least_fee(600, 100, 3, 100) == 300
expect least_fee(60, 100, 1, 500) == 0

// ## The terms of the claims

pub spec fn is_break_even_fee(
  shown: Money?,
  agreed: Agreement,
  months: [Totals],
  period: Period,
  this_month: Month,
  target: Price,
) -> Bool {
  match agreed.terms.value {
    :hourly(_) => shown is none
    :fixed(fixed) => {
      spent = months.sum(each => each.worked) + months.sum(each => each.switching)
      left = max(fixed.estimated_minutes - months.sum(each => each.billed), 0)
      to_come = if agreement.is_over(agreed, this_month) { 0 } else { left }
      shown is some(least) and is_least_fee(least, spent + to_come, target, 1, 0)
    }
    :retainer(_) => {
      fees = agreement.months_through(agreed, period.to)
        - max(agreement.offset_of(agreed, period.from), 0)
      least = shown else return fees <= 0
      spent = amount_during(months, period, :time(:worked))
        + amount_during(months, period, :time(:switching))
      overage = amount_during(months, period, :earned) - fees_during(agreed, period)
      fees > 0 and is_least_fee(least, spent, target, fees, overage)
    }
  }
}

spec fn fees_during(agreed: Agreement, period: Period) -> Int {
  range_list(calendar.number(period.from), calendar.number(period.to) + 1)
    .sum(month_number => fee_in(agreed, month_number))
}

spec fn fee_in(agreed: Agreement, month_number: MonthNumber) -> Int {
  if month_number < calendar.number(agreed.first_month) { return 0 }
  if agreed.last_month is some(last) and month_number > calendar.number(last) { return 0 }
  if agreed.terms_in(month_number) is :retainer(retainer) { retainer.monthly_fee.units } else { 0 }
}

spec fn is_least_fee(
  least: Money,
  minutes: Int,
  target: Price,
  fees: Int,
  other_cents: Int,
) -> Bool {
  least >= 0
    and (least.units * fees + other_cents) * 60 >= target.units * minutes
    and (least == 0 or ((least.units - 1) * fees + other_cents) * 60 < target.units * minutes)
}
