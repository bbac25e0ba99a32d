// A month's billable usage, which is all that a client may know.
part lemmas/allowance, lemmas/later_changes, lemmas/private_work

import json { Json }
import time { YearMonth }
import ./contracts { Contract }
import ./rules/agreement { Agreement }
import ./rules/calendar { Month }
import ./rules/money { Money, is_cost_of }
import ./rules/retainer { Lot }
import ./rules/terms { Bill, Kind, Terms }
import ./rules/timesheet { Work, billable, work_on }

pub data Statement is Json { month: YearMonth, charge: Money, contracts: List<Line> }

// Only the freelancer is sent the first of these, and only a retainer has the last three.
data Line {
  contract_id: Int?,
  title: Text,
  kind: Kind,
  billed_minutes: Int,
  charge: Money,
  overage_minutes: Int?,
  allowance: List<LotLine>?,
  next_month_minutes: Int?,
}

data LotLine {
  granted_in: YearMonth,
  available_minutes: Int,
  used_minutes: Int,
  carried_minutes: Int,
  expiring_minutes: Int,
}

// One client's contracts, and the billable work on them in order of time.
pub data Records { contracts: List<Contract>, work: List<Work> }

pub fn statement(records: Records, month: Month) -> Statement {
  claim result.month == month
  claim result.charge.units == result.contracts.sum(each => each.charge.units)

  // There's one line for each contract that covers the month, made from that contract's work.
  spec current = records.contracts.filter(contract => contract.agreement.value.covers(month))
  claim result.contracts.size == current.size
  claim every at, each in result.contracts {
    line(current[at], work_on(records.work, current[at].id.value), month) returns _
      and each == line(current[at], work_on(records.work, current[at].id.value), month)
  }

  claim every at, each in result.contracts {
    keeps_terms(each, current[at].agreement.value, month)
      and each.billed_minutes == agreement.billed_in(
        current[at].agreement.value,
        work_on(records.work, current[at].id.value),
        calendar.number(month),
      )
  }

  work = records.work.group_by(entry => entry.contract_id)
  prove every id: Int { (work.get(id) else []) == work_on(records.work, id) }
  lines = records.contracts
    .filter(contract => contract.agreement.value.covers(month))
    .map(contract => line(contract, work.get(contract.id.value) else [], month))
  Statement { month, charge: lines.sum(each => each.charge), contracts: lines }
}

fn line(contract: Contract, work: [Work], month: Month) -> Line {
  require contract.agreement.value.covers(month)
  claim result.contract_id == contract.id.value and result.title == contract.agreement.value.title
  claim result.billed_minutes
    == agreement.billed_in(contract.agreement.value, work, calendar.number(month))
  claim keeps_terms(result, contract.agreement.value, month)
  claim shows_next_month(result, contract.agreement.value, month)
  claim promises_no_lost_minute(result, contract.agreement.value, month)

  // It shows the month's own bill, which `Agreement.bills` ties to the months before it.
  claim contract.agreement.value.bills(work, month).last() is some(bill)
    and shows(result, bill, contract.agreement.value.first_month)

  agreed = contract.agreement.value
  offset = agreed.first_month.months_until(month)
  (bills, billed) = (agreed.bills(work, month), agreed.billed_minutes(work, month))
  bill = bills[offset]
  allowance = bill.usage.map(usage => usage.lots.map(lot => lot_line(lot, agreed.first_month)))

  // This carries the rules about a retainer's hours over from its bills.
  proof allowance_keeps_terms(allowance, agreed, agreed.monthly_terms(month), bills, billed, month)

  Line {
    contract_id: contract.id.value,
    title: agreed.title,
    kind: agreed.terms.value.kind(),
    billed_minutes: billed[offset],
    charge: bill.charge,
    overage_minutes: bill.usage?.overage,
    next_month_minutes: allowance.map(lots => next_month_minutes(agreed, lots, month)),
    allowance,
  }
}

// This takes it that the month's terms go on. Reading the next month's would let a change alter the
// statement before it, and tell the client early (NOTES.md, rule 8).
fn next_month_minutes(agreed: Agreement, lots: [LotLine], month: Month) -> Int {
  if agreed.last_month == month { return 0 }
  :retainer(monthly) =
    agreed.terms_in(calendar.number(month)) else panic("only a retainer has hours")
  lots.sum(lot => lot.carried_minutes) + monthly.included_minutes
}

fn lot_line(lot: Lot, first_month: YearMonth) -> LotLine {
  claim shows_lot(result, lot, first_month)

  LotLine {
    granted_in: first_month.plus_months(lot.granted_in)
      else panic("a lot is from the contract's months"),
    available_minutes: lot.available,
    used_minutes: lot.used,
    carried_minutes: lot.carried,
    expiring_minutes: lot.expired(),
  }
}

// Contracts are numbered as they're added, so an id would tell a client how many others there are.
pub fn Statement.without_ids(self) -> Statement {
  Statement { ..self, contracts: @contracts.map(each => Line { ..each, contract_id: none }) }
}

// ## The terms of the claims

pub spec fn is_without_ids(sent: Statement, made: Statement) -> Bool {
  sent.month == made.month
    and sent.charge == made.charge
    and sent.contracts == made.contracts.map(each => Line { ..each, contract_id: none })
}

// What a client can check from one line and their contract alone.
spec fn keeps_terms(shown: Line, agreed: Agreement, month: Month) -> Bool {
  match agreed.terms_in(calendar.number(month)) {
    :hourly(hourly) =>
      shown.kind is :hourly and is_cost_of(shown.charge.units, shown.billed_minutes, hourly.rate)
    :fixed(fixed) => shown.kind is :fixed
      and shown.charge == if agreed.last_month == month { fixed.fee } else { 0 }
    :retainer(monthly) => shown.kind is :retainer
      and shown.allowance is some(lots)
      and shown.overage_minutes is some(overage)
      and is_cost_of(shown.charge.units - monthly.monthly_fee.units, overage, monthly.overage_rate)
      and uses_hours_rightly(lots, shown.billed_minutes, overage, agreed, month)
  }
}

// Each billed minute comes from the oldest unexpired lot, and is overage only if none is left.
spec fn uses_hours_rightly(
  lots: [LotLine],
  billed: Int,
  overage: Int,
  agreed: Agreement,
  month: Month,
) -> Bool {
  lots.sum(lot => lot.used_minutes) + overage == billed
    and (overage == 0 or every lot in lots { lot.used_minutes == lot.available_minutes })
    and (every lot in lots { is_unexpired(lot, agreed, month) })
    and is_oldest_first(lots)
}

// Only a retainer has the figure: what it carries and its monthly minutes, unless it ends here.
spec fn shows_next_month(shown: Line, agreed: Agreement, month: Month) -> Bool {
  :retainer(monthly) =
    agreed.terms_in(calendar.number(month)) else return shown.next_month_minutes is none
  minutes = shown.next_month_minutes else return false
  if agreed.last_month == month { return minutes == 0 }
  shown.allowance is some(lots)
    and minutes == lots.sum(lot => lot.carried_minutes) + monthly.included_minutes
}

// Beyond a new month's minutes, a client is promised only unused ones that outlast this month.
spec fn promises_no_lost_minute(shown: Line, agreed: Agreement, month: Month) -> Bool {
  minutes = shown.next_month_minutes else return true
  agreed.terms_in(calendar.number(month)) is :retainer(monthly)
    and shown.allowance is some(lots)
    and minutes - monthly.included_minutes <= lots.sum(lot => usable_after(lot, agreed, month))
}

spec fn usable_after(lot: LotLine, agreed: Agreement, month: Month) -> Int {
  lasts = agreed.terms_in(calendar.number(lot.granted_in)) is :retainer(then)
    and lot.granted_in.months_until(month) < then.rollover_months
  if lasts { lot.available_minutes - lot.used_minutes } else { 0 }
}

// Hours last for as long as the terms of the month that granted them say.
spec fn is_unexpired(lot: LotLine, agreed: Agreement, month: Month) -> Bool {
  agreed.terms_in(calendar.number(lot.granted_in)) is :retainer(then)
    and 0 <= lot.granted_in.months_until(month) <= then.rollover_months
}

spec fn is_oldest_first(lots: [LotLine]) -> Bool {
  every older in lots {
    every newer in lots {
      if older.granted_in.months_until(newer.granted_in) > 0 and newer.used_minutes > 0 {
        older.used_minutes == older.available_minutes
      }
    }
  }
}

spec fn shows(shown: Line, bill: Bill, first_month: YearMonth) -> Bool {
  if shown.charge != bill.charge { return false }
  usage = bill.usage else return shown.overage_minutes is none and shown.allowance is none
  shown.overage_minutes == usage.overage
    and shown.allowance is some(lots)
    and shows_lots(lots, usage.lots, first_month)
}

spec fn shows_lots(shown: [LotLine], lots: [Lot], first_month: YearMonth) -> Bool {
  shown.size == lots.size and every at, lot in shown { shows_lot(lot, lots[at], first_month) }
}

spec fn shows_lot(shown: LotLine, lot: Lot, first_month: YearMonth) -> Bool {
  first_month.months_until(shown.granted_in) == lot.granted_in
    and shown.available_minutes == lot.available
    and shown.used_minutes == lot.used
    and shown.carried_minutes == lot.carried
    and shown.expiring_minutes == lot.available - lot.used - lot.carried
}
