// Retrying a write, and the limit on a day's writes.
import keys
import tasks
import server/scenarios { wait }
import server/test_db
import ../main { fake_keys, with_server, with_write_limit }
import ./helpers {
  add_client, add_freelancer, admin, ann_with, as_client, change_terms, correct, log, post_entry,
  post_trial, put_change,
}
import ./samples { half_rate, hourly }

with scenarios
with Keys, keys.KeyChecks = fake_keys()

test "a retry gets the first reply, even if that was lost" {
  with_server(() => {
    ann = ann_with(hourly).with_header("idempotency-key", "k")
    _ = simulate(only: [:lost_reply], () => post_entry(ann, 1, "2026-10-05 09:00", 60))
    log(ann, 1, "2026-10-05 09:00", 60)
    expect ann.get("/entries").int_at("items.size") == 1
  })
}

test "a retry of adding a freelancer is refused, without her id or her token" {
  with_server(() => {
    retrying = admin().with_header("idempotency-key", "k")
    body = `{"name":"Ann","target_rate":100}`
    first = retrying.post("/freelancers", body)
    second = retrying.post("/freelancers", body)
    expect (first.status(), second.status()) == (201, 409)
    expect not second.body.contains(`"id":`) and not second.body.contains(`"token":`)
    expect not second.contains(first.text_at("token"))
  })
}

test "at the limit of writes, even a retry of a saved one is refused" {
  with_write_limit(2, () => {
    ann = add_freelancer("ann")
    for (key, status) in [("a", 201), ("b", 201), ("a", 429)] {
      reply = ann.with_header("idempotency-key", key).post("/clients", `{"name":"Acme"}`)
      expect reply.status() == status
    }

    expect ann.get("/clients").int_at("items.size") == 2
  })
}

test "a freelancer's writes are limited, so the replies kept for retries can't fill the database" {
  with_write_limit(10, () => {
    (ann, bo) = (ann_with(hourly), add_freelancer("bo"))
    log(ann, 1, "2026-10-05 09:00", 60)
    acme = as_client(ann, 1)  // That's her fourth write.

    // These add no row of hers, and several come at once.
    paths = ["/me", "/contracts/1", "/entries/1"]
    statuses = tasks.map_index(12, i => {
      ann.with_header("idempotency-key", "k{i}").patch(paths[i % 3], `{}`).status()
    })

    expect statuses.sorted() == List.filled(6, 200) + List.filled(6, 429)
    expect test_db.rows("select key from acted_once").size == 6
    expect post_entry(ann, 1, "2026-10-06 09:00", 60).status() == 429
    expect ann.delete("/entries/1").status() == 429

    // She and her client can still read, and nobody else is held up.
    expect ann.get("/entries").int_at("items.size") == 1
    expect acme.get("/usage/2026-10").status() == 200
    correct(bo, "/me", `{"name":"Bo"}`)

    wait(25h)
    log(ann, 1, "2026-10-06 09:00", 60)
  })
}

test "a change counts as a write, and a trial doesn't" {
  with_write_limit(3, () => {
    ann = ann_with(hourly)
    expect post_trial(ann, half_rate).status() == 200
    change_terms(ann, "2027-02", half_rate)
    expect put_change(ann, "2027-01", half_rate).status() == 429
    expect post_trial(ann, half_rate).status() == 200
  })
}

test "a client's token can be revoked at the limit of writes" {
  with_write_limit(2, () => {
    (ann, bo) = (add_freelancer("ann"), add_freelancer("bo"))
    acme = as_client(ann, add_client(ann, "Acme"))
    expect ann.post("/clients", `{"name":"Bolt"}`).status() == 429
    expect [bo, acme, admin()].map(other => other.delete("/clients/1/token").status())
      == [404, 403, 403]
    expect acme.get("/usage/2026-10").status() == 200

    expect ann.delete("/clients/1/token").status() == 204
    expect acme.get("/usage/2026-10").status() == 401
    expect ann.delete("/clients/2/token").status() == 404
    expect ann.post("/clients/1/token", "").status() == 429
    expect ann.delete("/clients/1").status() == 429
  })
}

test "of many revocations at once past the limit, only the one that ends the token stores anything" {
  with_write_limit(2, () => {
    ann = add_freelancer("ann")
    acme = as_client(ann, add_client(ann, "Acme"))
    simulate(only: [], () => {
      statuses = tasks.map_index(6, i => {
        revoked = ann.with_header("idempotency-key", "k{i}").delete("/clients/1/token")
        (revoked.status(), acme.get("/usage/2026-10").status())
      })

      expect statuses.all(pair => pair == (204, 401))
    })

    expect test_db.rows("select key from acted_once").size == 1
  })
}

type OneOfTwo = Int where 1 <= it <= 2
type Write = issue(OneOfTwo) | revoke(OneOfTwo) | rename(OneOfTwo)
type Writes = List<Write> where it.size <= 12
type Spare = Int where 0 <= it <= 4

test "whatever she has written, she can shut out any client, and can't fill the database by it" (
  spare: Spare,
  writes: Writes,
) {
  set_time_limit(5m)
  with_write_limit(4 + spare, () => {
    ann = add_freelancer("ann")
    var holders = ["Acme", "Bolt"].map(name => as_client(ann, add_client(ann, name)))
    for at, write in writes {
      me = ann.with_header("idempotency-key", "k{at}")
      match write {
        :issue(id) if at < spare => holders[id - 1] = as_client(me, id)
        :issue(id) => expect me.post("/clients/{id}/token", "").status() == 429
        :rename(id) => {
          reply = me.patch("/clients/{id}", `{"name":"New"}`)
          expect reply.status() == if at < spare { 200 } else { 429 }
        }
        :revoke(id) => {
          expect me.delete("/clients/{id}/token").status() == 204
          expect holders[id - 1].get("/usage/2026-10").status() == 401
        }
      }
    }

    // One for each write that she had left, and one for each token that was out already.
    expect test_db.rows("select key from acted_once").size <= spare + 2
  })
}
