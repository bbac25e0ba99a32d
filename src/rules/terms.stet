// The three kinds of contract, and what each charges and earns in a month.
import json { Json }
import ./fixed_fee
import ./money { Money, Price, Worth, charge_for, is_cost_of }
import ./retainer { Allowance, Usage }

pub type Terms = hourly(Hourly) | fixed(Fixed) | retainer(Retainer)

pub Terms is Json {
  tag = :member("kind")
  is_saved = true
}

pub type AgreedMinutes = Int where 0 <= it <= 10_000_000
pub type RolloverMonths = Int where 0 <= it <= 120

pub data Hourly { rate: Price }
pub data Fixed { fee: Price, estimated_minutes: AgreedMinutes }

pub data Retainer {
  monthly_fee: Price,
  included_minutes: AgreedMinutes,
  overage_rate: Price,
  rollover_months: RolloverMonths = 0,
  rollover_cap_minutes: AgreedMinutes? = none,
}

pub type Kind = hourly | fixed | retainer
pub Kind is Json

pub fn Terms.kind(self) -> Kind {
  match self {
    :hourly(_) => :hourly
    :fixed(_) => :fixed
    :retainer(_) => :retainer
  }
}

// Whether these terms can take over from a contract's `own`. A fixed fee is for the whole project,
// so nothing takes over from one.
pub fn Terms.can_follow(self, own: Terms) -> Bool { @kind() == own.kind() and own is not :fixed(_) }

// One month of a contract. The client is asked for `charge`, and the true rate counts `earned`.
// They differ only for a fixed fee, which is charged at the end but earned along the way.
pub data Bill {
  charge: Money,
  earned: Money,
  usage: Usage? = none,
  prepaid_worth: Worth = 0,  // Of the billed minutes that a retainer's earlier fees paid for
}

// Whether a contract's last month is still to come, has begun, or is over.
pub type Stage = running | in_last_month | finished

// Bills each month from the contract's first, given the terms and the minutes billed in each.
// Unless it's still running, the last of these is its last month.
pub fn bills_for(terms: [Terms], billed: [Size], stage: Stage) -> List<Bill> {
  require terms.size == billed.size
  require every each in terms { each == terms[0] or each.can_follow(terms[0]) }
  claim result.size == billed.size
  claim are_bills_for(terms, result, billed, stage)
  claim every bill in result { bill.charge >= 0 and bill.earned >= 0 }

  // Once a contract is finished, it has earned just what it has charged.
  claim if stage is :finished {
    result.sum(bill => bill.earned.units) == result.sum(bill => bill.charge.units)
  }

  first = terms.first() else return []
  match first {
    :hourly(_) => hourly_bills(terms, billed)
    :fixed(fixed) => fixed.bills(billed, stage)
    :retainer(_) => retainer_bills(terms, billed, ends: stage is not :running)
  }
}

fn hourly_bills(terms: [Terms], billed: [Size]) -> List<Bill> {
  claim are_hourly_bills(terms, result, billed)

  List.filled_by(billed.size, offset => {
    :hourly(hourly) = terms[offset] else panic("a contract keeps its kind")
    charge = charge_for(billed[offset], hourly.rate)
    Bill { charge, earned: charge }
  })
}

fn Fixed.bills(self, billed: [Size], stage: Stage) -> List<Bill> {
  claim are_fixed_bills(self, result, billed, stage)

  // The fee is charged once, and not before the last month.
  claim result.sum(bill => bill.charge.units)
    == if stage is not :running and billed.size > 0 { @fee.units } else { 0 }

  shares = fixed_fee.earnings(@fee, billed, @estimated_minutes, stage is :finished)
  var bills = shares.map(earned => Bill { charge: 0, earned })
  if stage is not :running and not bills.is_empty() { bills[bills.size - 1].charge = @fee }
  bills
}

fn retainer_bills(terms: [Terms], billed: [Size], ends: Bool) -> List<Bill> {
  claim are_retainer_bills(terms, result, billed, ends)

  // A client who keeps within the monthly hours pays just the fee.
  claim every offset, bill in result {
    if terms[offset] is :retainer(monthly) and billed[offset] <= monthly.included_minutes {
      bill.charge == monthly.monthly_fee
    }
  }

  retainers = terms.map(each => {
    :retainer(monthly) = each else panic("a contract keeps its kind")
    monthly
  })

  allowances = retainers.map(monthly => Allowance {
    included_minutes: monthly.included_minutes,
    rollover_months: monthly.rollover_months,
    rollover_cap_minutes: monthly.rollover_cap_minutes,
  })

  var bills = List<Bill>()
  for offset, usage in take retainer.settle(allowances, billed, ends) {
    monthly = retainers[offset]
    charge = monthly.monthly_fee + charge_for(usage.overage, monthly.overage_rate)
    prepaid_worth = monthly.prepaid_worth(billed[offset], usage.overage)
    bills.push(Bill { charge, earned: charge, usage, prepaid_worth })
  }

  bills
}

// Minutes are prepaid if neither the month's fee nor its overage pays for them. They're worth what
// the month's own included minutes cost.
fn Retainer.prepaid_worth(self, billed: Size, overage: Size) -> Worth {
  claim is_prepaid_worth(result.units, self, billed, overage)

  if @included_minutes == 0 { return 0 }
  minutes = max(billed - @included_minutes - overage, 0)
  Money.units((@monthly_fee.units * minutes).ceil_div(@included_minutes))
}

// Billing more months changes nothing that the client was shown for the earlier ones.
pub proof fn charges_stand(
  earlier_terms: [Terms],
  later_terms: [Terms],
  earlier: [Bill],
  later: [Bill],
  earlier_billed: [Size],
  later_billed: [Size],
  stage: Stage,
) {
  require are_bills_for(earlier_terms, earlier, earlier_billed, :running)
  require are_bills_for(later_terms, later, later_billed, stage)
  require earlier_terms.is_prefix_of(later_terms)
  require earlier_billed.is_prefix_of(later_billed) and earlier.size < later.size
  claim every offset, bill in earlier {
    bill.charge == later[offset].charge and bill.usage == later[offset].usage
  }

  if earlier_terms.first() is some(:retainer(_)) {
    retainer.settled_months_stand(
      allowances_of(earlier_terms),
      allowances_of(later_terms),
      usages(earlier),
      usages(later),
      earlier_billed,
      later_billed,
      stage is not :running,
    )
  }
}

// ## The terms of the claims

// Whether `bills` are what each month's terms call for, given the minutes billed in each.
pub spec fn are_bills_for(terms: [Terms], bills: [Bill], billed: [Size], stage: Stage) -> Bool {
  terms.size == billed.size and match terms.first() {
    none => bills.size == 0
    some(:hourly(_)) => are_hourly_bills(terms, bills, billed)
    some(:fixed(fixed)) => are_fixed_bills(fixed, bills, billed, stage)
    some(:retainer(_)) => are_retainer_bills(terms, bills, billed, stage is not :running)
  }
}

spec fn are_hourly_bills(terms: [Terms], bills: [Bill], billed: [Size]) -> Bool {
  bills.size == billed.size and every offset, bill in bills {
    terms.get(offset) is some(:hourly(hourly))
      and is_cost_of(bill.charge.units, billed[offset], hourly.rate)
      and bill.earned == bill.charge
      and bill.usage is none
      and bill.prepaid_worth == 0
  }
}

spec fn are_fixed_bills(fixed: Fixed, bills: [Bill], billed: [Size], stage: Stage) -> Bool {
  bills.size == billed.size and every offset, bill in bills {
    bill.charge == (if stage is not :running and offset == bills.size - 1 { fixed.fee } else { 0 })
      and fixed_fee.is_share(
        bill.earned,
        offset,
        fixed.fee,
        billed,
        fixed.estimated_minutes,
        stage is :finished,
      )
      and bill.usage is none
      and bill.prepaid_worth == 0
  }
}

// The hours are settled by this retainer's own terms, and each month costs its fee and its overage.
spec fn are_retainer_bills(terms: [Terms], bills: [Bill], billed: [Size], ends: Bool) -> Bool {
  retainer.is_settlement(allowances_of(terms), usages(bills), billed, ends)
    and every offset, bill in bills {
      terms.get(offset) is some(:retainer(monthly))
        and bill.usage is some(usage)
        and is_cost_of(
          bill.charge.units - monthly.monthly_fee.units,
          usage.overage,
          monthly.overage_rate,
        )
        and bill.earned == bill.charge
        and is_prepaid_worth(bill.prepaid_worth.units, monthly, billed[offset], usage.overage)
    }
}

spec fn is_prepaid_worth(cents: Int, monthly: Retainer, billed: Int, overage: Int) -> Bool {
  (included, minutes) = (monthly.included_minutes, billed - monthly.included_minutes - overage)
  if included == 0 or minutes <= 0 { return cents == 0 }
  (cents - 1) * included < monthly.monthly_fee.units * minutes <= cents * included
}

spec fn allowances_of(terms: [Terms]) -> [Allowance] { terms.map(each => allowance_of(each)) }

spec fn allowance_of(terms: Terms) -> Allowance {
  :retainer(monthly) = terms
    else return Allowance { included_minutes: 0, rollover_months: 0, rollover_cap_minutes: none }

  Allowance {
    included_minutes: monthly.included_minutes,
    rollover_months: monthly.rollover_months,
    rollover_cap_minutes: monthly.rollover_cap_minutes,
  }
}

spec fn usages(bills: [Bill]) -> [Usage] {
  bills.map(bill => bill.usage else Usage { lots: [], overage: 0 })
}
