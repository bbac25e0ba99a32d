// A freelancer's clients.
import error
import json { Json }
import sql { Row }
import server/db { Page, Tx }
import server/http { Created }
import server/owned
import server/row
import server/row_ids { Id }
import server/verbs { Verbs }
import ./access { Clients, Freelancer, Identity }
import ./freelancers { Name }
import ./quota

pub fn add_routes(edit router: http.Router<Identity>) {
  router.change("POST /clients", add_client)
  router.read("GET /clients", list_clients)
  router.change("PATCH /clients/:id", rename_client)
  router.change("DELETE /clients/:id", delete_client)
}

pub data Client is Json, Row { id: Id<Clients>, name: Text }
data ClientName is Json { name: Name }

// Another freelancer's client gets 404, as if it didn't exist.
pub fn find(me: Freelancer, edit tx: Tx, id: Int) -> Client {
  error.found(tx.find<Client>(me.clients(), id))
}

fn add_client(me: Freelancer, edit tx: Tx, new: ClientName) -> Created<Client> {
  stored = row.required(tx.one<Int>("select count(*) from {me.clients()}"))
  quota.check_room(stored, quota.max_clients)
  Created(
    row.required(
      tx.execute_one<Client>(
        "insert into {me.clients()} (name) values ({new.name}) returning id, name"
      )
    )
  )
}

fn list_clients(me: Freelancer, paging: owned.Wanted<200>) -> Page<Client> {
  db.page<Client>(me.clients(), "id", paging.page())
}

fn rename_client(me: Freelancer, edit tx: Tx, id: Int, new: ClientName) -> Client {
  error.found(
    tx.execute_one<Client>(
      "update {me.clients()} set name = {new.name} where id = {id} returning id, name"
    )
  )
}

fn delete_client(me: Freelancer, edit tx: Tx, id: Int) {
  if tx.one<Int>("select id from {me.contracts()} where client_id = {id} limit 1") is not none {
    fail error.conflict("That client still has a contract.", code: "in_use")
  }

  tx.must_change("delete from {me.clients()} where id = {id}")
}
