// Issuing, replacing and revoking tokens.
import keys
import tasks
import server/scenarios { Reply, TestClient, wait }
import ../main { fake_keys, with_server, with_write_limit }
import ./helpers { add_client, add_freelancer, admin, ann_with, as_client, correct, with_token }
import ./samples { hourly }

with scenarios
with Keys, keys.KeyChecks = fake_keys()

// ## A freelancer's token

test "only the admin replaces a freelancer's token, which ends the last one" {
  with_server(() => {
    ann = add_freelancer("ann")
    expect ann.post("/freelancers/1/token", "").status() == 403
    expect admin().post("/freelancers/2/token", "").status() == 404
    token = admin().post("/freelancers/1/token", "").text_at("token")
    expect ann.get("/me").status() == 401
    expect with_token("ann", token).get("/me").status() == 200
  })
}

test "replacing a leaked token ends her clients' tokens too, and nobody else's" {
  with_server(() => {
    (ann, bo) = (add_freelancer("ann"), add_freelancer("bo"))
    holders = [ann, bo, ann].map(me => as_client(me, add_client(me, "Acme")))
    renewed = with_token("ann", admin().post("/freelancers/1/token", "").text_at("token"))
    expect holders.map(client => client.get("/usage/2027-02").status()) == [401, 200, 401]
    expect bo.get("/me").status() == 200
    expect as_client(renewed, 1).get("/usage/2027-02").status() == 200
  })
}

// Returns none if the thief is shut out. The library times out a request that's held back for more
// than a few seconds, before any handler sees it.
fn post_as_thief(thief: TestClient, path: Str, body: Str) -> Reply? {
  reply = thief.post(path, body)
  if reply.status() == 201 { return reply }
  expect reply.status() == if thief.send_duration >= 10s { 503 } else { 401 }
  none
}

// With no `client`, the thief adds one first.
fn steal_token(thief: TestClient, client: Int?) -> TestClient? {
  id = client else (try post_as_thief(thief, "/clients", `{"name":"Mine"}`)).int_at("id")
  issued = try post_as_thief(thief, "/clients/{id}/token", `{}`)
  with_token("thief", issued.text_at("token"))
}

test "no token outlives a replacement, however a thief's requests race with it" {
  // A request is signed in as it begins, so a slow one can still be on its way afterwards.
  delay = each(0s, 1s, 10s)
  with_server(() => {
    ann = ann_with(hourly)
    (thief, acme) = (ann.with_slow_body(delay), as_client(ann, 1))
    targets: List<Int?> = [1, add_client(ann, "Bolt"), none]
    simulate(only: [], () => {
      (stolen, replaced) = tasks.all(
        () => tasks.map(targets, client => steal_token(thief, client)),
        () => {
          wait(delay / 2)
          admin().post("/freelancers/1/token", "").status()
        },
      )

      expect replaced == 201
      for holder in [ann, acme] + stolen.filter_map(token => token) {
        expect holder.get("/usage/2027-02").status() == 401
      }
    })
  })
}

// ## A client's token

test "a client's token isn't a freelancer's, and stops working when it's replaced or revoked" {
  with_server(() => {
    ann = ann_with(hourly)
    first = as_client(ann, 1)
    expect first.get("/me").status() == 403 and first.get("/entries").status() == 403
    expect ann.get("/usage/2026-10").status() == 403

    second = as_client(ann, 1)
    expect first.get("/usage/2026-10").status() == 401
    expect second.get("/usage/2026-10").status() == 200
    expect ann.delete("/clients/1/token").status() == 204
    expect second.get("/usage/2026-10").status() == 401
  })
}

test "a late retry of a revocation leaves the client's next token alone" {
  with_write_limit(each(5, 100), () => {
    ann = ann_with(hourly)
    retrying = ann.with_header("idempotency-key", "k")
    _ = as_client(ann, 1)
    expect retrying.delete("/clients/1/token").status() == 204
    acme = as_client(ann, 1)
    expect retrying.delete("/clients/1/token").status() == 204
    expect acme.get("/usage/2026-10").status() == 200
  })
}

test "issuing a token runs again on a retry, and so does a revocation that found none" {
  with_server(() => {
    ann = add_freelancer("ann")
    id = add_client(ann, "Acme")
    revoking = ann.with_header("idempotency-key", "r")
    issuing = ann.with_header("idempotency-key", "t")
    expect revoking.delete("/clients/{id}/token").status() == 204

    first = as_client(issuing, id)
    second = as_client(issuing, id)
    expect first.headers != second.headers
    expect [first, second].map(client => client.get("/usage/2026-10").status()) == [401, 200]

    expect revoking.delete("/clients/{id}/token").status() == 204
    expect second.get("/usage/2026-10").status() == 401
  })
}

test "an empty key doesn't make one revocation a retry of another" {
  with_server(() => {
    ann = ann_with(hourly)
    for _ in 0..2 {
      acme = as_client(ann, 1)
      expect ann.with_header("idempotency-key", "").delete("/clients/1/token").status() == 204
      expect acme.get("/usage/2026-10").status() == 401
    }
  })
}

test "a revocation's key only clashes with her own other revocations" {
  with_server(() => {
    (ann, bo) = (add_freelancer("ann"), add_freelancer("bo"))
    holders = [ann, ann, bo].map(me => as_client(me, add_client(me, "Acme")))
    (hers, his) = (ann.with_header("idempotency-key", "k"), bo.with_header("idempotency-key", "k"))
    correct(hers, "/me", `{}`)
    expect hers.delete("/clients/1/token").status() == 204
    expect hers.delete("/clients/2/token").text_at("code") == "key_reused"
    expect his.delete("/clients/3/token").status() == 204
    expect holders.map(client => client.get("/usage/2026-10").status()) == [401, 200, 401]
  })
}
