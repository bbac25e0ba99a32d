// A month's billable usage, which is all that a client may know. It's made from a Viewer's rows
// alone, so unbilled time, notes and other clients are never even read.
import error
import json { Json }
import time { YearMonth }
import server/db { Tx }
import server/http
import server/verbs { Verbs }
import ./access { Freelancer, Identity, Viewer }
import ./contracts { Contract }
import ./rules/agreement { Agreement }
import ./rules/calendar { Month }
import ./rules/money { Money, is_cost_of }
import ./rules/retainer { Lot }
import ./rules/terms { Bill, Kind }
import ./rules/timesheet { Work, billable, work_on }

pub fn add_routes(edit router: http.Router<Identity>) {
  router.read("GET /usage/:month", show_to_client)
  router.read("GET /clients/:id/usage/:month", show_to_freelancer)
}

data Statement is Json { month: YearMonth, charge: Money, contracts: List<Line> }

// Only the freelancer is sent the first of these, and only a retainer has the last three.
data Line {
  contract_id: Int?,
  title: Text,
  kind: Kind,
  billed_minutes: Int,
  charge: Money,
  overage_minutes: Int?,
  allowance: List<LotLine>?,
  next_month_minutes: Int?,
}

data LotLine {
  granted_in: YearMonth,
  available_minutes: Int,
  used_minutes: Int,
  carried_minutes: Int,
  expiring_minutes: Int,
}

data Records { contracts: List<Contract>, work: List<Work> }

fn show_to_client(viewer: Viewer, request: http.Request, month: Month) -> Statement {
  // The reply is the statement of the caller's own records, with nothing added and no ids.
  claim before load(reader, _) { reader == viewer }
  claim before statement(records, asked) {
    asked == month and any load(_, _) returned loaded { loaded == records }
  }

  claim if succeeds {
    any statement(_, _) returned made { is_without_ids(result, made) }
  }

  // The handler makes no refusal of its own from what it has read.
  claim if fails {
    check_has_begun failed _ or db.snapshot failed _ or http.Request.compute failed _
  }

  check_has_begun(month)
  records = db.snapshot(tx => load(viewer, edit tx))
  request.compute(() => statement(records, month).without_ids())
}

// Contracts are numbered as they're added, so an id would tell a client how many others there are.
fn Statement.without_ids(self) -> Statement {
  Statement { ..self, contracts: @contracts.map(each => Line { ..each, contract_id: none }) }
}

fn show_to_freelancer(me: Freelancer, request: http.Request, id: Int, month: Month) -> Statement {
  check_has_begun(month)
  records = db.snapshot(tx => load(me.as_viewer(edit tx, id), edit tx))
  request.compute(() => statement(records, month))
}

// A client doesn't know the freelancer's time zone, so a month has begun once it has anywhere.
fn check_has_begun(month: YearMonth) {
  if month > time.date(Clock.now() + 14h).year_month() {
    fail error.bad_request("That month hasn't begun.")
  }
}

fn load(viewer: Viewer, edit tx: Tx) -> Records {
  Records {
    contracts: tx.all<Contract>("select * from {viewer.contracts()} order by id"),
    work: tx.all<Work>("select * from {viewer.billable_work()} order by day, start"),
  }
}

fn statement(records: Records, month: Month) -> Statement {
  claim result.month == month
  claim result.charge.units == result.contracts.sum(each => each.charge.units)

  // There's one line for each contract that covers the month, made from that contract's work.
  spec current = records.contracts.filter(contract => contract.agreement.value.covers(month))
  claim result.contracts.size == current.size
  claim every at, each in result.contracts {
    line(current[at], work_on(records.work, current[at].id.value), month) returns _
      and each == line(current[at], work_on(records.work, current[at].id.value), month)
  }

  claim every at, each in result.contracts {
    keeps_terms(each, current[at].agreement.value, month)
      and each.billed_minutes == agreement.billed_in(
        current[at].agreement.value,
        work_on(records.work, current[at].id.value),
        calendar.number(month),
      )
  }

  work = records.work.group_by(entry => entry.contract_id)
  prove every id: Int { (work.get(id) else []) == work_on(records.work, id) }
  lines = records.contracts
    .filter(contract => contract.agreement.value.covers(month))
    .map(contract => line(contract, work.get(contract.id.value) else [], month))
  Statement { month, charge: lines.sum(each => each.charge), contracts: lines }
}

fn line(contract: Contract, work: [Work], month: Month) -> Line {
  require contract.agreement.value.covers(month)
  claim result.contract_id == contract.id.value and result.title == contract.agreement.value.title
  claim result.billed_minutes
    == agreement.billed_in(contract.agreement.value, work, calendar.number(month))
  claim keeps_terms(result, contract.agreement.value, month)
  claim shows_next_month(result, contract.agreement.value, month)
  claim promises_no_lost_minute(result, contract.agreement.value, month)

  // It shows the month's own bill, which `Agreement.bills` ties to the months before it.
  claim contract.agreement.value.bills(work, month).last() is some(bill)
    and shows(result, bill, contract.agreement.value.first_month)

  agreed = contract.agreement.value
  at = agreed.first_month.months_until(month)
  bills = agreed.bills(work, month)
  spec terms_by_month = agreed.monthly_terms(month)
  prove terms_by_month[at] == agreed.terms_in(calendar.number(month))
  prove if bills[at].usage is some(usage) {
    every lot in usage.lots {
      lot.granted_in <= at
        and terms_by_month[lot.granted_in] is :retainer(then)
        and at <= lot.granted_in + then.rollover_months
        and (lot.carried == 0 or at < lot.granted_in + then.rollover_months)
    }
  }

  allowance = bills[at].usage.map(usage => usage.lots.map(lot => lot_line(lot, agreed.first_month)))
  spec billed = agreed.billed_minutes(work, month)
  prove if allowance is some(lots) and bills[at].usage is some(usage) {
    lots.sum(lot => lot.used_minutes) + usage.overage == billed[at]
  }

  prove if allowance is some(lots) { is_oldest_first(lots) }
  prove if allowance is some(lots) {
    every lot in lots { is_unexpired(lot, agreed, month) }
  }

  prove if allowance is some(lots) {
    every lot in lots { lot.carried_minutes <= usable_after(lot, agreed, month) }
  }

  prove if allowance is some(lots) {
    lots.sum(lot => lot.carried_minutes) <= lots.sum(lot => usable_after(lot, agreed, month))
  }

  Line {
    contract_id: contract.id.value,
    title: agreed.title,
    kind: agreed.terms.value.kind(),
    billed_minutes: agreed.billed_minutes(work, month)[at],
    charge: bills[at].charge,
    overage_minutes: bills[at].usage?.overage,
    next_month_minutes: allowance.map(lots => next_month_minutes(agreed, lots, month)),
    allowance,
  }
}

// This takes it that the month's terms go on. Reading the next month's would let a change alter the
// statement before it, and tell the client early (NOTES.md, rule 8).
fn next_month_minutes(agreed: Agreement, lots: [LotLine], month: Month) -> Int {
  if agreed.last_month == month { return 0 }
  :retainer(monthly) =
    agreed.terms_in(calendar.number(month)) else panic("only a retainer has hours")
  lots.sum(lot => lot.carried_minutes) + monthly.included_minutes
}

fn lot_line(lot: Lot, first_month: YearMonth) -> LotLine {
  claim shows_lot(result, lot, first_month)

  LotLine {
    granted_in: first_month.plus_months(lot.granted_in)
      else panic("a lot is from the contract's months"),
    available_minutes: lot.available,
    used_minutes: lot.used,
    carried_minutes: lot.carried,
    expiring_minutes: lot.expired(),
  }
}

// Even if a query let them through, unbilled time, switches and work on other contracts would make
// no difference to a statement.
pub proof fn private_work_changes_no_statement(one: Records, other: Records, month: Month) {
  require one.contracts == other.contracts
  require every contract in one.contracts {
    billable(work_on(one.work, contract.id.value))
      == billable(work_on(other.work, contract.id.value))
  }

  claim if statement(one, month) returns first and statement(other, month) returns second {
    first == second
  }

  if statement(one, month) returns first and statement(other, month) returns second {
    spec current = one.contracts.filter(contract => contract.agreement.value.covers(month))
    prove every at in 0..current.size { first.contracts[at] == second.contracts[at] } by {
      spec id = current[at].id.value
      private_work_changes_no_line(
        current[at],
        work_on(one.work, id),
        work_on(other.work, id),
        month,
      )
    }
  }
}

proof fn private_work_changes_no_line(
  contract: Contract,
  one: [Work],
  other: [Work],
  month: Month,
) {
  require contract.agreement.value.covers(month) and billable(one) == billable(other)
  claim if line(contract, one, month) returns first
      and line(contract, other, month) returns second {
    first == second
  }

  agreement.only_billable_time_is_billed(contract.agreement.value, one, other, month)
}

// Changes for later months make no difference to a statement, so a client can't learn of one early.
pub proof fn later_changes_alter_no_statement(one: Records, other: Records, month: Month) {
  require one.work == other.work and one.contracts.size == other.contracts.size
  require every at, contract in one.contracts {
    is_same_through(contract, other.contracts[at], month)
  }

  claim if statement(one, month) returns first and statement(other, month) returns second {
    first == second
  }

  if statement(one, month) returns first and statement(other, month) returns second {
    spec ones = one.contracts.filter(contract => contract.agreement.value.covers(month))
    spec others = other.contracts.filter(contract => contract.agreement.value.covers(month))
    same_contracts_cover(one.contracts, other.contracts, month)
    prove every at in 0..ones.size { first.contracts[at] == second.contracts[at] } by {
      later_changes_alter_no_line(ones[at], others[at], work_on(one.work, ones[at].id.value), month)
    }
  }
}

proof fn same_contracts_cover(one: [Contract], other: [Contract], month: Month) {
  require one.size == other.size
  require every at, contract in one { is_same_through(contract, other[at], month) }

  spec ones = one.filter(contract => contract.agreement.value.covers(month))
  spec others = other.filter(contract => contract.agreement.value.covers(month))
  claim ones.size == others.size
  claim every at, contract in ones { is_same_through(contract, others[at], month) }

  if one.size > 0 {
    same_contracts_cover(one[..one.size - 1], other[..one.size - 1], month)
  }
}

proof fn later_changes_alter_no_line(one: Contract, other: Contract, work: [Work], month: Month) {
  require one.agreement.value.covers(month) and is_same_through(one, other, month)
  claim if line(one, work, month) returns first and line(other, work, month) returns second {
    first == second
  }

  agreement.later_changes_alter_no_bill(one.agreement.value, other.agreement.value, work, month)
}

// ## The terms of the claims

spec fn is_same_through(one: Contract, other: Contract, month: Month) -> Bool {
  one.id.value == other.id.value
    and agreement.is_same_before(
      one.agreement.value,
      other.agreement.value,
      calendar.number(month) + 1,
    )
}

spec fn is_without_ids(sent: Statement, made: Statement) -> Bool {
  sent.month == made.month
    and sent.charge == made.charge
    and sent.contracts == made.contracts.map(each => Line { ..each, contract_id: none })
}

// What a client can check from one line and their contract alone.
spec fn keeps_terms(shown: Line, agreed: Agreement, month: Month) -> Bool {
  match agreed.terms_in(calendar.number(month)) {
    :hourly(hourly) =>
      shown.kind is :hourly and is_cost_of(shown.charge.units, shown.billed_minutes, hourly.rate)
    :fixed(fixed) => shown.kind is :fixed
      and shown.charge == if agreed.last_month == month { fixed.fee } else { 0 }
    :retainer(monthly) => shown.kind is :retainer
      and shown.allowance is some(lots)
      and shown.overage_minutes is some(overage)
      and is_cost_of(shown.charge.units - monthly.monthly_fee.units, overage, monthly.overage_rate)
      and lots.sum(lot => lot.used_minutes) + overage == shown.billed_minutes
      and (overage == 0 or every lot in lots { lot.used_minutes == lot.available_minutes })
      and (every lot in lots { is_unexpired(lot, agreed, month) })
      and is_oldest_first(lots)
  }
}

// Only a retainer has the figure: what it carries and its monthly minutes, unless it ends here.
spec fn shows_next_month(shown: Line, agreed: Agreement, month: Month) -> Bool {
  :retainer(monthly) =
    agreed.terms_in(calendar.number(month)) else return shown.next_month_minutes is none
  minutes = shown.next_month_minutes else return false
  if agreed.last_month == month { return minutes == 0 }
  shown.allowance is some(lots)
    and minutes == lots.sum(lot => lot.carried_minutes) + monthly.included_minutes
}

// Beyond a new month's minutes, a client is promised only unused ones that outlast this month.
spec fn promises_no_lost_minute(shown: Line, agreed: Agreement, month: Month) -> Bool {
  minutes = shown.next_month_minutes else return true
  agreed.terms_in(calendar.number(month)) is :retainer(monthly)
    and shown.allowance is some(lots)
    and minutes - monthly.included_minutes <= lots.sum(lot => usable_after(lot, agreed, month))
}

spec fn usable_after(lot: LotLine, agreed: Agreement, month: Month) -> Int {
  lasts = agreed.terms_in(calendar.number(lot.granted_in)) is :retainer(then)
    and lot.granted_in.months_until(month) < then.rollover_months
  if lasts { lot.available_minutes - lot.used_minutes } else { 0 }
}

// Hours last for as long as the terms of the month that granted them say.
spec fn is_unexpired(lot: LotLine, agreed: Agreement, month: Month) -> Bool {
  agreed.terms_in(calendar.number(lot.granted_in)) is :retainer(then)
    and 0 <= lot.granted_in.months_until(month) <= then.rollover_months
}

spec fn is_oldest_first(lots: [LotLine]) -> Bool {
  every older in lots {
    every newer in lots {
      if older.granted_in.months_until(newer.granted_in) > 0 and newer.used_minutes > 0 {
        older.used_minutes == older.available_minutes
      }
    }
  }
}

spec fn shows(shown: Line, bill: Bill, first_month: YearMonth) -> Bool {
  if shown.charge != bill.charge { return false }
  usage = bill.usage else return shown.overage_minutes is none and shown.allowance is none
  shown.overage_minutes == usage.overage
    and shown.allowance is some(lots)
    and lots.size == usage.lots.size
    and every at, lot in lots { shows_lot(lot, usage.lots[at], first_month) }
}

spec fn shows_lot(shown: LotLine, lot: Lot, first_month: YearMonth) -> Bool {
  first_month.months_until(shown.granted_in) == lot.granted_in
    and shown.available_minutes == lot.available
    and shown.used_minutes == lot.used
    and shown.carried_minutes == lot.carried
    and shown.expiring_minutes == lot.available - lot.used - lot.carried
}
