// The three kinds of contract, and what each charges and earns in a month.
import json { Json }
import ./fixed_fee
import ./money { Money, Price, charge_for }
import ./retainer { Allowance, Usage }

pub type Terms = hourly(Hourly) | fixed(Fixed) | retainer(Retainer)

pub Terms is Json {
  tag = :member("kind")
  is_saved = true
}

pub type AgreedMinutes = Int where 0 <= it <= 10_000_000
pub type RolloverMonths = Int where 0 <= it <= 120

pub data Hourly { rate: Price }
pub data Fixed { fee: Price, estimated_minutes: AgreedMinutes }

pub data Retainer {
  monthly_fee: Price,
  included_minutes: AgreedMinutes,
  overage_rate: Price,
  rollover_months: RolloverMonths = 0,
  rollover_cap_minutes: AgreedMinutes? = none,
}

pub type Kind = hourly | fixed | retainer
pub Kind is Json

pub fn Terms.kind(self) -> Kind {
  match self {
    :hourly(_) => :hourly
    :fixed(_) => :fixed
    :retainer(_) => :retainer
  }
}

// One month of a contract. The client is asked for `charge`, and the true rate counts `earned`.
// They differ only for a fixed fee, which is charged at the end but earned along the way.
pub data Bill { charge: Money, earned: Money, usage: Usage? = none }

// Bills each month from the contract's first, given the minutes billed in each. If it `ends`, the
// last of these is its last month.
pub fn Terms.bills(self, billed: [Size], ends: Bool) -> List<Bill> {
  claim result.size == billed.size
  claim every bill in result { bill.charge >= 0 and bill.earned >= 0 }

  // Once a contract has ended, it has earned just what it has charged.
  claim if ends {
    result.sum(bill => bill.earned.units) == result.sum(bill => bill.charge.units)
  }

  match self {
    :hourly(hourly) => hourly.bills(billed)
    :fixed(fixed) => fixed.bills(billed, ends)
    :retainer(monthly) => monthly.bills(billed, ends)
  }
}

fn Hourly.bills(self, billed: [Size]) -> List<Bill> {
  billed.map(minutes => {
    charge = charge_for(minutes, @rate)
    Bill { charge, earned: charge }
  })
}

fn Fixed.bills(self, billed: [Size], ends: Bool) -> List<Bill> {
  // The fee is charged once, and not before the end.
  claim result.sum(bill => bill.charge.units)
    == if ends and billed.size > 0 { @fee.units } else { 0 }

  shares = fixed_fee.earnings(@fee, billed, @estimated_minutes, ends)
  var bills = shares.map(earned => Bill { charge: 0, earned })
  if ends and not bills.is_empty() { bills[bills.size - 1].charge = @fee }
  bills
}

fn Retainer.bills(self, billed: [Size], ends: Bool) -> List<Bill> {
  // A client who keeps within the monthly hours pays just the fee.
  claim every month, bill in result {
    if billed[month] <= @included_minutes { bill.charge == @monthly_fee }
  }

  allowance = Allowance {
    included_minutes: @included_minutes,
    rollover_months: @rollover_months,
    rollover_cap_minutes: @rollover_cap_minutes,
  }

  allowance.settle(billed, ends).map(usage => {
    charge = @monthly_fee + charge_for(usage.overage, @overage_rate)
    Bill { charge, earned: charge, usage }
  })
}
