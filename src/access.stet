// Who is calling, and which rows they may reach. A statement takes each table from one of these
// functions, and the library adds the owner's condition, so a handler can't forget it.

import error
import keys
import sql { Row }
import server/auth
import server/db { Tx }
import server/http { SignedIn, Staff }
import server/row_ids
import server/tables
import server/verbs
import ./contracts { Contract }
import ./quota
import ./rules/timesheet { Work }

// ## Callers

// In order of rank, since the library knows a role by its number.
pub type Role = client | freelancer | admin

// A freelancer is known by her row's id, so this keeps a client from being taken for one.
const client_prefix: Str = "client:"

// Whose account a request signed in to, and with which stored token. The admin's isn't stored.
pub data Identity { account: Text, token_hash: [u8; 32]? = none }

data TokenOwner is Row { id: Int }

// The admin's token is a setting. Every other is stored, as its hash.
pub fn sign_in(request: http.SignInRequest, admin_token: keys.Key) -> auth.SignIn<Identity> {
  proof = auth.verify_key("ADMIN_TOKEN", request.bearer(), admin_token) catch e {
    return auth.key_unavailable(e)
  }

  if proof is not none {
    return auth.by_proof_lookup_with_id(
      proof,
      _ => :found(Identity { account: "admin" }, Int(Role.admin)),
      caller => caller.account,
    )
  }

  auth.by_hash_with_id(request.bearer(), holder_of, caller => caller.account)
}

fn holder_of(take token_hash: [u8; 32]) -> auth.LookupResult<Identity> {
  if Freelancers.whole().find_by_token<TokenOwner>("token_hash", token_hash) is some(freelancer) {
    return :found(Identity { account: "{freelancer.id}", token_hash }, Int(Role.freelancer))
  }

  client = Clients.whole().find_by_token<TokenOwner>("token_hash", token_hash) else return :unknown
  :found(Identity { account: "{client_prefix}{client.id}", token_hash }, Int(Role.client))
}

// A freelancer, who reaches all of her own rows. The admin isn't one.
pub check Freelancer { owner: auth.Owner }

pub fn Freelancer.new(by: SignedIn<Identity>) -> Freelancer {
  if by.role != Int(Role.freelancer) { fail error.forbidden() }
  Freelancer { owner: by.owner() }
}

pub Freelancer is verbs.Caller<Identity> {
  checks = ["freelancer"]

  fn admit(take by: SignedIn<Identity>, _given: (), edit _tx: verbs.NoDatabase) -> Freelancer {
    Freelancer(by)
  }

  fn enter(by: SignedIn<Identity>, request: http.Request) {
    if request.may_write() { quota.count_write(by.id.account) }
  }
}

// ## Tables

pub type Freelancers {}

Freelancers is tables.OfMember {
  name = "freelancer"
  member_column = "id"
}

pub Freelancers is row_ids.Table {
  Key = Int
  fn column() -> row_ids.Column { Freelancers.whole().ids_in("id") }
}

pub fn Freelancer.account(self) -> sql.Writable<Freelancers> { Freelancers.writable(@owner) }

pub fn all_freelancers(admin: Staff<Identity>) -> sql.Writable<Freelancers, sql.Everyone> {
  Freelancers.whole().for_staff(admin)
}

pub type Clients {}

Clients is tables.OfMember {
  name = "client"
  member_column = "freelancer_id"
}

pub Clients is row_ids.Table {
  Key = Int
  fn column() -> row_ids.Column { Clients.whole().ids_in("id") }
}

pub fn Freelancer.clients(self) -> sql.Writable<Clients> { Clients.writable(@owner) }

pub fn all_clients(admin: Staff<Identity>) -> sql.Writable<Clients, sql.Everyone> {
  Clients.whole().for_staff(admin)
}

pub type Contracts {}

Contracts is tables.OfMember {
  name = "contract"
  member_column = "freelancer_id"
  fixed = ["client_id"]
}

pub Contracts is row_ids.Table {
  Key = Int
  fn column() -> row_ids.Column { Contracts.whole().ids_in("id") }
}

pub fn Freelancer.contracts(self) -> sql.Writable<Contracts> { Contracts.writable(@owner) }

pub type Entries {}

Entries is tables.OfMember {
  name = "entry"
  member_column = "freelancer_id"
}

pub Entries is row_ids.Table {
  Key = Int
  fn column() -> row_ids.Column { Entries.whole().ids_in("id") }
}

pub fn Freelancer.entries(self) -> sql.Writable<Entries> { Entries.writable(@owner) }

// ## What a client may see

// Reaches one client's contracts and billable time, and can change nothing.
pub check Viewer { client_id: Int }

pub Viewer is verbs.Caller<Identity> {
  checks = ["client"]
  may_write = false
  fn admit(take by: SignedIn<Identity>, _given: (), edit _tx: verbs.NoDatabase) -> Viewer {
    id = by.id.account.strip_prefix(client_prefix) else fail error.forbidden()
    Viewer { client_id: id.to_int() else panic("sign_in puts a number after the prefix") }
  }
}

// A freelancer can see what each of her own clients sees.
pub fn Freelancer.as_viewer(self, edit tx: Tx, client_id: Int) -> Viewer {
  Viewer {
    client_id: error.found(tx.one<Int>("select id from {@clients()} where id = {client_id}")),
  }
}

pub fn Viewer.contracts(self) -> sql.Rows<Contract> {
  Contracts.whole().any_owner_read<Contract>("client_id = {@client_id}")
}

pub fn Viewer.billable_work(self) -> sql.Rows<Work> {
  Entries.whole().any_owner_read<Work>(
    "billable and contract_id in (select id from {@contracts()})"
  )
}
