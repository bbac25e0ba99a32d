// Replacing, issuing and revoking tokens. A freelancer gets her first one with her account, and
// access.stet finds whose a request's is.
import error
import server/auth
import server/db { Tx }
import server/http { SignedIn, Staff }
import server/repeats
import server/verbs { Verbs }
import ./access { Freelancer, Identity }
import ./quota

pub fn add_routes(edit router: http.Router<Identity>) {
  // A token is never stored, so a retry can't be sent the same one. It gets a new one.
  router.change("POST /freelancers/:id/token", replace_freelancer_token, key: :ignored)
  router.change("POST /clients/:id/token", issue_client_token, key: :ignored)

  // This one takes its key itself, and only if there's a token to revoke.
  router.change("DELETE /clients/:id/token", revoke_client_token, key: :ignored)
}

// The last token stops working. It may have leaked, so her clients' tokens stop too.
fn replace_freelancer_token(admin: Staff<Identity>, edit tx: Tx, id: Int) -> http.Response {
  token = auth.new_token()
  tx.must_change(
    "update {access.all_freelancers(admin)} set token_hash = {token.hash} where id = {id}"
  )
  tx.execute("update {access.all_clients(admin)} set token_hash = null where freelancer_id = {id}")
  http.json_with_token(201, "token", token)
}

// ## Issuing a client's token

// A freelancer's own token may have been replaced since her request signed in. One that she issued
// then would outlive that, so hers is checked again in the same transaction.
check Issuer { freelancer: Freelancer }

Issuer is verbs.Caller<Identity> {
  checks = Freelancer.checks + ["current token"]

  fn admit(take by: SignedIn<Identity>, _given: (), edit tx: Tx) -> Issuer {
    me = Freelancer(by)
    if tx.one<Int>("select id from {me.account()} where token_hash = {by.id.token_hash}") is none {
      fail error.new(401, "That token has been replaced.")
    }

    Issuer { freelancer: me }
  }

  fn enter(by: SignedIn<Identity>, request: http.Request) { Freelancer.enter(by, request) }
}

// The token lets the client see their own usage. Their last one stops working.
fn issue_client_token(caller: Issuer, edit tx: Tx, id: Int) -> http.Response {
  me = caller.freelancer
  token = auth.new_token()
  tx.must_change("update {me.clients()} set token_hash = {token.hash} where id = {id}")
  http.json_with_token(201, "token", token)
}

// ## Revoking a client's token

// A revocation counts as a write, but her limit never refuses it. So the handler has to bound what
// it stores.
check Revoker { freelancer: Freelancer, account: Text }

Revoker is verbs.Caller<Identity> {
  checks = Freelancer.checks

  fn admit(take by: SignedIn<Identity>, _given: (), edit _tx: verbs.NoDatabase) -> Revoker {
    Revoker { freelancer: Freelancer(by), account: by.id.account }
  }

  fn enter(by: SignedIn<Identity>, _request: http.Request) { quota.count_revocation(by.id.account) }
}

// If there's no token, nothing is written, not even the idempotency key. So each key that's kept
// took a token, and issuing those is limited.
fn revoke_client_token(caller: Revoker, edit tx: Tx, request: http.Request, id: Int) {
  me = caller.freelancer
  has_token = tx.one<Bool>("select token_hash is not null from {me.clients()} where id = {id}")
  if not error.found(has_token) { return }

  match tx.claim_key(revocation_key(caller, request)) {
    :first | :lapsed => {}
    :same(_) => return
    :different(refusal) => fail refusal
    :running => fail repeats.still_running()
    :unsettled => fail repeats.unsettled()
  }

  tx.must_change("update {me.clients()} set token_hash = null where id = {id}")
  tx.remember("")
}

fn revocation_key(caller: Revoker, request: http.Request) -> repeats.Key? {
  text = try request.header("idempotency-key")
  if text.is_empty() { return none }
  repeats.key(request, caller.account, text, compared: "")
}
