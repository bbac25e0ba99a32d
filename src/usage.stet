// A month's billable usage, which is all that a client may know. It's made from a Viewer's rows
// alone, so unbilled time, notes and other clients are never even read.
import error
import json { Json }
import time { YearMonth }
import server/db { Tx }
import server/http
import server/verbs { Verbs }
import ./access { Freelancer, Viewer }
import ./contracts { Contract }
import ./rules/calendar { Month }
import ./rules/money { Money }
import ./rules/retainer { Lot }
import ./rules/terms { Kind }
import ./rules/timesheet { Work }

pub fn add_routes(edit router: http.Router<Text>) {
  router.read("GET /usage/:month", show_to_client)
  router.read("GET /clients/:id/usage/:month", show_to_freelancer)
}

data Statement is Json { month: YearMonth, charge: Money, contracts: List<Line> }

// Only a retainer has the last two.
data Line {
  contract_id: Int,
  title: Text,
  kind: Kind,
  billed_minutes: Int,
  charge: Money,
  overage_minutes: Int?,
  allowance: List<LotLine>?,
}

data LotLine {
  granted_in: YearMonth,
  available_minutes: Int,
  used_minutes: Int,
  carried_minutes: Int,
  expiring_minutes: Int,
}

data Records { contracts: List<Contract>, work: List<Work> }

fn show_to_client(viewer: Viewer, request: http.Request, month: Month) -> Statement {
  check_has_begun(month)
  records = db.snapshot(tx => load(viewer, edit tx))
  request.compute(() => statement(records, month))
}

fn show_to_freelancer(me: Freelancer, request: http.Request, id: Int, month: Month) -> Statement {
  check_has_begun(month)
  records = db.snapshot(tx => load(me.as_viewer(edit tx, id), edit tx))
  request.compute(() => statement(records, month))
}

// A client doesn't know the freelancer's time zone, so a month has begun once it has anywhere.
fn check_has_begun(month: YearMonth) {
  if month > time.date(Clock.now() + 14h).year_month() {
    fail error.bad_request("That month hasn't begun.")
  }
}

fn load(viewer: Viewer, edit tx: Tx) -> Records {
  Records {
    contracts: tx.all<Contract>("select * from {viewer.contracts()} order by id"),
    work: tx.all<Work>("select * from {viewer.billable_work()}"),
  }
}

fn statement(records: Records, month: YearMonth) -> Statement {
  work = records.work.group_by(entry => entry.contract_id)
  lines = records.contracts
    .filter(contract => contract.agreement.value.covers(month))
    .map(contract => line(contract, work.get(contract.id.value) else [], month))
  Statement { month, charge: lines.sum(each => each.charge), contracts: lines }
}

fn line(contract: Contract, work: [Work], month: YearMonth) -> Line {
  agreed = contract.agreement.value
  at = agreed.first_month.months_until(month)
  bills = agreed.bills(work, month)
  Line {
    contract_id: contract.id.value,
    title: agreed.title,
    kind: agreed.terms.value.kind(),
    billed_minutes: agreed.billed_minutes(work, month)[at],
    charge: bills[at].charge,
    overage_minutes: bills[at].usage?.overage,
    allowance: bills[at].usage.map(
      usage => usage.lots.map(lot => lot_line(lot, agreed.first_month))
    ),
  }
}

fn lot_line(lot: Lot, first_month: YearMonth) -> LotLine {
  LotLine {
    granted_in: first_month.plus_months(lot.granted_in)
      else panic("a lot is from the contract's months"),
    available_minutes: lot.available,
    used_minutes: lot.used,
    carried_minutes: lot.carried,
    expiring_minutes: lot.expired(),
  }
}
