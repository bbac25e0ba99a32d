// The routes that show a statement. It's made from a Viewer's rows alone, so unbilled time, notes
// and other clients are never even read.
import error
import time { YearMonth }
import server/db { Tx }
import server/http
import server/verbs { Verbs }
import ./access { Freelancer, Identity, Viewer }
import ./contracts { Contract }
import ./rules/calendar { Month }
import ./rules/timesheet { Work }
import ./statement { Records, Statement, is_without_ids, statement }

pub fn add_routes(edit router: http.Router<Identity>) {
  router.read("GET /usage/:month", show_to_client)
  router.read("GET /clients/:id/usage/:month", show_to_freelancer)
}

fn show_to_client(viewer: Viewer, request: http.Request, month: Month) -> Statement {
  // The reply is the statement of the caller's own records, with nothing added and no ids.
  claim before load(reader, _) { reader == viewer }
  claim before statement(records, asked) {
    asked == month and any load(_, _) returned loaded { loaded == records }
  }

  claim if succeeds {
    any statement(_, _) returned made { is_without_ids(result, made) }
  }

  // The handler makes no refusal of its own from what it has read.
  claim if fails {
    check_has_begun failed _ or db.snapshot failed _ or http.Request.compute failed _
  }

  check_has_begun(month)
  records = db.snapshot(tx => load(viewer, edit tx))
  request.compute(() => statement(records, month).without_ids())
}

fn show_to_freelancer(me: Freelancer, request: http.Request, id: Int, month: Month) -> Statement {
  check_has_begun(month)
  records = db.snapshot(tx => load(me.as_viewer(edit tx, id), edit tx))
  request.compute(() => statement(records, month))
}

// A client doesn't know the freelancer's time zone, so a month has begun once it has anywhere.
fn check_has_begun(month: YearMonth) {
  if month > time.date(Clock.now() + 14h).year_month() {
    fail error.bad_request("That month hasn't begun.")
  }
}

fn load(viewer: Viewer, edit tx: Tx) -> Records {
  Records {
    contracts: tx.all<Contract>("select * from {viewer.contracts()} order by id"),
    work: tx.all<Work>("select * from {viewer.billable_work()} order by day, start"),
  }
}
