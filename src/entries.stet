// The time that a freelancer logs. An entry keeps the minutes as they were worked, and its day and
// start are by her own clock. Rounding is applied when it's billed, and is never saved.
import error
import format { Flat }
import json { Json }
import sql { Row }
import time { Date, TimeOfDay }
import server/db { Page, Tx }
import server/http { Created }
import server/owned
import server/row
import server/row_ids { Id }
import server/verbs { Verbs }
import ./access { Entries, Freelancer, Identity }
import ./contracts
import ./freelancers
import ./quota
import ./rules/calendar { Day }
import ./rules/rounding { Length, minutes_in_a_day }

pub fn add_routes(edit router: http.Router<Identity>) {
  router.change("POST /entries", add_entry)
  router.read("GET /entries", list_entries)
  router.change("PATCH /entries/:id", correct_entry)
  router.change("DELETE /entries/:id", delete_entry)
}

type Start = TimeOfDay where it.second == 0 and it.ms == 0, "must be a whole minute, such as 09:30"
type Note = Text where it.char_count() <= 2_000

data Logged is Json, Row {
  contract_id: Int,
  day: Day,
  start: Start,
  minutes: Length,
  billable: Bool = true,
  note: Note = "",
}
  where start.hour * 60 + start.minute + minutes <= minutes_in_a_day,
    "can't run past midnight, so log the rest on the next day"

data Entry is Json, Row { id: Id<Entries>, logged: Flat<Logged> }

// The database itself refuses an overlap, and billable time outside its contract's months.
fn check(me: Freelancer, edit tx: Tx, new: Logged) {
  _ = contracts.find(me, edit tx, new.contract_id)
  if new.day > freelancers.profile(me, edit tx).today() {
    fail error.bad_request("That day hasn't come yet.", code: "in_future")
  }
}

fn add_entry(me: Freelancer, edit tx: Tx, new: Logged) -> Created<Entry> {
  check(me, edit tx, new)
  stored = row.required(tx.one<Int>("select count(*) from {me.entries()}"))
  quota.check_room(stored, quota.max_entries)
  Created(row.required(tx.execute_one<Entry>("""
    insert into {me.entries()} (contract_id, day, start, minutes, billable, note)
    values ({new.contract_id}, {new.day}, {new.start}, {new.minutes}, {new.billable}, {new.note})
    returning *
    """)))
}

data Filter is http.Query { contract_id: Int? = none, from: Day? = none, to: Day? = none }

fn list_entries(me: Freelancer, filter: Filter, paging: owned.Wanted<200>) -> Page<Entry> {
  var rows = me.entries().read_only()
  if filter.contract_id is some(id) { rows = rows.where("contract_id = {id}") }
  if filter.from is some(first) { rows = rows.where("day >= {first}") }
  if filter.to is some(last) { rows = rows.where("day <= {last}") }
  db.page<Entry>(rows, "day, start, id", paging.page())
}

fn correct_entry(me: Freelancer, edit tx: Tx, id: Int, patch: http.Patch<Logged>) -> Entry {
  entry = error.found(tx.find<Entry>(me.entries(), id))
  corrected = Entry { id: entry.id, logged: Flat(patch.applied_to(entry.logged.value)) }
  check(me, edit tx, corrected.logged.value)
  tx.save(me.entries(), entry, corrected)
  corrected
}

fn delete_entry(me: Freelancer, edit tx: Tx, id: Int) {
  tx.must_change("delete from {me.entries()} where id = {id}")
}
