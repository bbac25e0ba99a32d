// Runs the real server beside an empty database, on a simulated network and clock. The clock starts
// on 2027-03-01, just after 09:00 UTC. The tests here call every route, and scenes/ has a file of
// tests for each topic.
import json
import keys { FakeKeys }
import sql
import server/access_test { Customer }
import server/db { Schema }
import server/request_search
import server/scenarios
import server/test_db
import ./scenes/helpers {
  add_client, add_contract, add_freelancer, admin_token, as_client, correct, post_entry, post_trial,
  put_change,
}
import ./scenes/samples { Rounding, half_rate, hourly, monthly }

with scenarios
with Keys, KeyChecks = fake_keys()

// The test database accepts any client, so its password is empty.
pub fn fake_keys() -> FakeKeys {
  FakeKeys.with_keys([("DATABASE_URL", "".bytes), ("ADMIN_TOKEN", admin_token.bytes)])
}

pub fn with_server(scene: fn()) { test_db.run(main, database.Migrations.steps, scene) }

pub fn with_write_limit(per_day: Int, scene: fn()) {
  test_db.run(main, database.Migrations.steps, settings: ["WRITES_PER_DAY={per_day}"], scene)
}

pub fn with_saved_rows(inserts: Sql, scene: fn()) {
  test_db.run(main, database.Migrations.steps, inserts: [inserts], scene)
}

// ## Every route

fn set_up_freelancer(name: Str) -> Customer {
  me = add_freelancer(name)
  client = add_client(me, "{name}'s client")
  contract = add_contract(me, client, monthly)
  correct(
    me,
    "/contracts/{contract}",
    `{"title":"`
      + name
      + `'s retainer","last_month":"2027-12",`
      + `"rounding":{"increment_minutes":6,"direction":"nearest"}}`,
  )
  rounding = Rounding { increment_minutes: 15, direction: "down" }
  expect put_change(me, "2026-11", monthly, rounding, contract).status() == 200
  by_the_hour = add_contract(me, client, hourly)
  for month in ["2026-11", "2026-12"] {
    expect put_change(me, month, half_rate, contract: by_the_hour).status() == 200
  }

  expect me.delete("/contracts/{by_the_hour}/changes/2026-12").status() == 204
  expect post_trial(me, monthly, "?from=2026-10&to=2026-12", rounding, contract).status() == 200
  expect post_trial(me, hourly, contract: by_the_hour).status() == 200
  entry = post_entry(me, contract, "2026-10-05 09:00", 60).int_at("id")
  correct(me, "/entries/{entry}", json.object().put("note", "{name}'s private note").finish())
  _ = me.get("/clients/{client}/usage/2026-10")
  _ = me.get("/ranking?from=2026-10&to=2026-12")
  _ = me.get("/clients/{client}/months?from=2026-10&to=2026-12")
  viewer = as_client(me, client, "{name}-client")
  _ = viewer.get("/usage/2026-10")
  Customer {
    people: [me, viewer],
    refused: [(viewer, "/* except /usage/:month /healthz")],
    never_sees: [([viewer], "select note from entry")],
  }
}

// This finds each route by itself, and fails if one freelancer, or a client of hers, can see or
// change another's data.
test "each route keeps freelancers apart" {
  set_time_limit(5m)
  access_test.run(
    with_server,
    set_up_freelancer,
    [:untested("/freelancers/*")],
    read_rows: test_db.rows,
  )
}

test "no generated request panics or gets a 500" (seed: request_search.Seed) {
  set_time_limit(5m)
  request_search.run(with_server, seed, set_up_freelancer, except: [
    "POST /freelancers",
    "POST /freelancers/:id/token",
  ])
}
