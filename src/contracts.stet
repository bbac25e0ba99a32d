// What a freelancer has agreed with each client. Nothing is worked out from a contract in advance,
// so a correction to its terms applies to all of its months.
import error
import format { Flat }
import json { Json }
import sql { Row }
import server/db { Page, Tx }
import server/http { Created }
import server/owned
import server/row
import server/row_ids { Id }
import server/verbs { Verbs }
import ./access { Contracts, Freelancer }
import ./clients
import ./quota
import ./rules/agreement { Agreement }

pub fn add_routes(edit router: http.Router<Text>) {
  router.change("POST /clients/:id/contracts", add_contract)
  router.query("GET /clients/:id/contracts", list_contracts)
  router.change("PATCH /contracts/:id", change_contract)
  router.change("DELETE /contracts/:id", delete_contract)
}

pub data Contract is Json, Row { id: Id<Contracts>, client_id: Int, agreement: Flat<Agreement> }

pub fn find(me: Freelancer, edit tx: Tx, id: Int) -> Contract {
  error.found(tx.find<Contract>(me.contracts(), id))
}

fn add_contract(me: Freelancer, edit tx: Tx, id: Int, new: Agreement) -> Created<Contract> {
  client = clients.find(me, edit tx, id)
  stored = row.required(tx.one<Int>("select count(*) from {me.contracts()}"))
  quota.check_room(stored, quota.max_contracts)
  Created(row.required(tx.execute_one<Contract>("""
    insert into {me.contracts()}
      (client_id, title, terms, increment_minutes, direction, first_month, last_month)
    values ({client.id}, {new.title}, {new.terms}, {new.rounding.increment_minutes},
      {new.rounding.direction}, {new.first_month}, {new.last_month})
    returning *
    """)))
}

fn list_contracts(
  me: Freelancer,
  edit tx: Tx,
  id: Int,
  paging: owned.Wanted<200>,
) -> Page<Contract> {
  client = clients.find(me, edit tx, id)
  tx.page<Contract>(me.contracts().where("client_id = {client.id}"), "id", paging.page())
}

fn change_contract(me: Freelancer, edit tx: Tx, id: Int, patch: http.Patch<Agreement>) -> Contract {
  contract = find(me, edit tx, id)
  changed = Contract { ..contract, agreement: Flat(patch.applied_to(contract.agreement.value)) }
  tx.save(me.contracts(), contract, changed)
  changed
}

fn delete_contract(me: Freelancer, edit tx: Tx, id: Int) {
  if tx.one<Int>("select id from {me.entries()} where contract_id = {id} limit 1") is not none {
    fail error.conflict("That contract has time logged against it.", code: "in_use")
  }

  tx.must_change("delete from {me.contracts()} where id = {id}")
}
