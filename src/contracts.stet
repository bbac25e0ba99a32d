// What a freelancer has agreed with each client. She can alter that in two ways. A correction
// (PATCH) rewrites the contract itself, and applies to past months too, since nothing is worked out
// in advance. A change (PUT) sets new terms from one month on, and leaves earlier months alone.
import error
import format { Flat }
import json { AsText, Json }
import sql { Row }
import server/db { Page, Tx }
import server/http { Created }
import server/owned
import server/row
import server/row_ids { Id }
import server/verbs { Verbs }
import ./access { Contracts, Freelancer, Identity }
import ./clients
import ./quota
import ./rules/agreement { Agreement, Change, Title }
import ./rules/calendar { Month }
import ./rules/rounding { PartialRounding, Rounding }
import ./rules/terms { Terms }

pub fn add_routes(edit router: http.Router<Identity>) {
  router.change("POST /clients/:id/contracts", add_contract)
  router.query("GET /clients/:id/contracts", list_contracts)
  router.query("GET /contracts/:id", find)
  router.change("PATCH /contracts/:id", correct_contract)
  router.change("DELETE /contracts/:id", delete_contract)
  router.change("PUT /contracts/:id/changes/:month", put_change)
  router.change("DELETE /contracts/:id/changes/:month", delete_change)
}

pub data Contract is Json, Row { id: Id<Contracts>, client_id: Int, agreement: Flat<Agreement> }

// What a POST or a PATCH can set, which is all of an Agreement but its changes.
data Draft is Json {
  title: Title,
  terms: AsText<Terms>,
  rounding: Rounding = Rounding {},
  first_month: Month,
  last_month: Month? = none,
} where (last_month else first_month) >= first_month, "last_month can't be before first_month"

pub fn find(me: Freelancer, edit tx: Tx, id: Int) -> Contract {
  error.found(tx.find<Contract>(me.contracts(), id))
}

fn add_contract(me: Freelancer, edit tx: Tx, id: Int, new: Draft) -> Created<Contract> {
  client = clients.find(me, edit tx, id)
  stored = row.required(tx.one<Int>("select count(*) from {me.contracts()}"))
  quota.check_room(stored, quota.max_contracts)
  Created(row.required(tx.execute_one<Contract>("""
    insert into {me.contracts()}
      (client_id, title, terms, increment_minutes, direction, first_month, last_month)
    values ({client.id}, {new.title}, {new.terms}, {new.rounding.increment_minutes},
      {new.rounding.direction}, {new.first_month}, {new.last_month})
    returning *
    """)))
}

fn list_contracts(
  me: Freelancer,
  edit tx: Tx,
  id: Int,
  paging: owned.Wanted<200>,
) -> Page<Contract> {
  client = clients.find(me, edit tx, id)
  tx.page<Contract>(me.contracts().where("client_id = {client.id}"), "id", paging.page())
}

fn correct_contract(me: Freelancer, edit tx: Tx, id: Int, patch: http.Patch<Draft>) -> Contract {
  contract = find(me, edit tx, id)
  Agreement { title, terms, rounding, first_month, last_month, changes } = contract.agreement.value
  new = patch.applied_to(Draft { title, terms, rounding, first_month, last_month })

  // allow(slow-guard): a patch can't alter the kind, and there are at most 50 changes to check.
  save(me, edit tx, contract, Agreement {
    title: new.title,
    terms: new.terms,
    rounding: new.rounding,
    first_month: new.first_month,
    last_month: new.last_month,
    changes,
  })
}

// The database itself refuses a change or billable time that's left outside the contract's months.
fn save(me: Freelancer, edit tx: Tx, contract: Contract, agreed: Agreement) -> Contract {
  saved = Contract { ..contract, agreement: Flat(agreed) }
  tx.save(me.contracts(), contract, saved)
  saved
}

fn delete_contract(me: Freelancer, edit tx: Tx, id: Int) {
  if tx.one<Int>("select id from {me.entries()} where contract_id = {id} limit 1") is not none {
    fail error.conflict("That contract has time logged against it.", code: "in_use")
  }

  tx.must_change("delete from {me.contracts()} where id = {id}")
}

// ## Changes of terms

pub data NewTerms is Json { terms: Terms, rounding: PartialRounding? = none }

pub fn NewTerms.check_fits(self, contract: Contract) {
  if not @terms.can_follow(contract.agreement.value.terms.value) {
    fail error.bad_request(
      "Only an hourly contract or a retainer takes new terms, and only of its own kind."
    )
  }
}

fn put_change(me: Freelancer, edit tx: Tx, id: Int, month: Month, new: NewTerms) -> Contract {
  contract = find(me, edit tx, id)
  new.check_fits(contract)
  agreed = contract.agreement.value
  quota.check_room(agreed.changes.value.count(change => change.month != month), quota.max_changes)
  save(me, edit tx, contract, agreed.with_change(Change {
    month,
    terms: new.terms,
    rounding: new.rounding,
  }))
}

fn delete_change(me: Freelancer, edit tx: Tx, id: Int, month: Month) {
  contract = find(me, edit tx, id)
  agreed = contract.agreement.value
  _ = error.found(agreed.changes.value.find_where(change => change.month == month))
  _ = save(me, edit tx, contract, agreed.without_change(month))
}
