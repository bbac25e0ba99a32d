// The three kinds of contract, and what each charges and earns in a month.
import json { Json }
import ./fixed_fee
import ./money { Money, Price, charge_for, is_cost_of }
import ./retainer { Allowance, Usage }

pub type Terms = hourly(Hourly) | fixed(Fixed) | retainer(Retainer)

pub Terms is Json {
  tag = :member("kind")
  is_saved = true
}

pub type AgreedMinutes = Int where 0 <= it <= 10_000_000
pub type RolloverMonths = Int where 0 <= it <= 120

pub data Hourly { rate: Price }
pub data Fixed { fee: Price, estimated_minutes: AgreedMinutes }

pub data Retainer {
  monthly_fee: Price,
  included_minutes: AgreedMinutes,
  overage_rate: Price,
  rollover_months: RolloverMonths = 0,
  rollover_cap_minutes: AgreedMinutes? = none,
}

pub type Kind = hourly | fixed | retainer
pub Kind is Json

pub fn Terms.kind(self) -> Kind {
  match self {
    :hourly(_) => :hourly
    :fixed(_) => :fixed
    :retainer(_) => :retainer
  }
}

// One month of a contract. The client is asked for `charge`, and the true rate counts `earned`.
// They differ only for a fixed fee, which is charged at the end but earned along the way.
pub data Bill { charge: Money, earned: Money, usage: Usage? = none }

// Whether a contract's last month is still to come, has begun, or is over.
pub type Stage = running | in_last_month | finished

// Bills each month from the contract's first, given the minutes billed in each. Unless it's still
// running, the last of these is its last month.
pub fn Terms.bills(self, billed: [Size], stage: Stage) -> List<Bill> {
  claim result.size == billed.size
  claim are_bills_for(self, result, billed, stage)
  claim every bill in result { bill.charge >= 0 and bill.earned >= 0 }

  // Once a contract is finished, it has earned just what it has charged.
  claim if stage is :finished {
    result.sum(bill => bill.earned.units) == result.sum(bill => bill.charge.units)
  }

  match self {
    :hourly(hourly) => hourly.bills(billed)
    :fixed(fixed) => fixed.bills(billed, stage)
    :retainer(monthly) => monthly.bills(billed, ends: stage is not :running)
  }
}

fn Hourly.bills(self, billed: [Size]) -> List<Bill> {
  claim are_hourly_bills(self, result, billed)

  billed.map(minutes => {
    charge = charge_for(minutes, @rate)
    Bill { charge, earned: charge }
  })
}

fn Fixed.bills(self, billed: [Size], stage: Stage) -> List<Bill> {
  claim are_fixed_bills(self, result, billed, stage)

  // The fee is charged once, and not before the last month.
  claim result.sum(bill => bill.charge.units)
    == if stage is not :running and billed.size > 0 { @fee.units } else { 0 }

  shares = fixed_fee.earnings(@fee, billed, @estimated_minutes, stage is :finished)
  var bills = shares.map(earned => Bill { charge: 0, earned })
  if stage is not :running and not bills.is_empty() { bills[bills.size - 1].charge = @fee }
  bills
}

fn Retainer.bills(self, billed: [Size], ends: Bool) -> List<Bill> {
  claim are_retainer_bills(self, result, billed, ends)

  // A client who keeps within the monthly hours pays just the fee.
  claim every month, bill in result {
    if billed[month] <= @included_minutes { bill.charge == @monthly_fee }
  }

  allowance = Allowance {
    included_minutes: @included_minutes,
    rollover_months: @rollover_months,
    rollover_cap_minutes: @rollover_cap_minutes,
  }

  retainer.settle(List.filled(billed.size, allowance), billed, ends).map(usage => {
    charge = @monthly_fee + charge_for(usage.overage, @overage_rate)
    Bill { charge, earned: charge, usage }
  })
}

// Billing more months changes nothing that the client was shown for the earlier ones.
pub proof fn charges_stand(
  terms: Terms,
  earlier: [Bill],
  later: [Bill],
  earlier_billed: [Size],
  later_billed: [Size],
  stage: Stage,
) {
  require are_bills_for(terms, earlier, earlier_billed, :running)
  require are_bills_for(terms, later, later_billed, stage)
  require earlier_billed.is_prefix_of(later_billed) and earlier.size < later.size
  claim every month, bill in earlier {
    bill.charge == later[month].charge and bill.usage == later[month].usage
  }

  if terms is :retainer(monthly) {
    retainer.settled_months_stand(
      earlier_billed.map(_ => allowance_of(monthly)),
      later_billed.map(_ => allowance_of(monthly)),
      usages(earlier),
      usages(later),
      earlier_billed,
      later_billed,
      stage is not :running,
    )
  }
}

// ## The terms of the claims

// Whether `bills` are what the terms call for, given the minutes billed in each month.
pub spec fn are_bills_for(terms: Terms, bills: [Bill], billed: [Size], stage: Stage) -> Bool {
  match terms {
    :hourly(hourly) => are_hourly_bills(hourly, bills, billed)
    :fixed(fixed) => are_fixed_bills(fixed, bills, billed, stage)
    :retainer(monthly) => are_retainer_bills(monthly, bills, billed, stage is not :running)
  }
}

spec fn are_hourly_bills(hourly: Hourly, bills: [Bill], billed: [Size]) -> Bool {
  bills.size == billed.size and every month, bill in bills {
    is_cost_of(bill.charge.units, billed[month], hourly.rate)
      and bill.earned == bill.charge
      and bill.usage is none
  }
}

spec fn are_fixed_bills(fixed: Fixed, bills: [Bill], billed: [Size], stage: Stage) -> Bool {
  bills.size == billed.size and every month, bill in bills {
    bill.charge == (if stage is not :running and month == bills.size - 1 { fixed.fee } else { 0 })
      and fixed_fee.is_share(
        bill.earned,
        month,
        fixed.fee,
        billed,
        fixed.estimated_minutes,
        stage is :finished,
      )
      and bill.usage is none
  }
}

// The hours are settled by this retainer's own terms, and each month costs its fee and its overage.
spec fn are_retainer_bills(monthly: Retainer, bills: [Bill], billed: [Size], ends: Bool) -> Bool {
  retainer.is_settlement(billed.map(_ => allowance_of(monthly)), usages(bills), billed, ends)
    and every bill in bills {
      bill.usage is some(usage)
        and is_cost_of(
          bill.charge.units - monthly.monthly_fee.units,
          usage.overage,
          monthly.overage_rate,
        )
        and bill.earned == bill.charge
    }
}

spec fn allowance_of(monthly: Retainer) -> Allowance {
  Allowance {
    included_minutes: monthly.included_minutes,
    rollover_months: monthly.rollover_months,
    rollover_cap_minutes: monthly.rollover_cap_minutes,
  }
}

spec fn usages(bills: [Bill]) -> [Usage] {
  bills.map(bill => bill.usage else Usage { lots: [], overage: 0 })
}
