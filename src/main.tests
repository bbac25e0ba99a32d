// These tests run the real server beside an empty database, on a simulated network and clock. The
// clock starts on 2027-03-01, just after 09:00 UTC.
import json
import keys { FakeKeys }
import sql
import tasks
import server/access_test { Customer }
import server/db { Schema }
import server/request_search
import server/scenarios { Reply, TestClient, anonymous }
import server/test_db
import server/two_worlds
import ./scenes/helpers {
  add_client, add_contract, add_freelancer, admin, admin_token, ann_with, ann_with_hours_left,
  ann_with_three_clients, as_client, change_terms, charges, column, correct, fields, flag, log,
  log_monthly, post_entry, post_trial, put_change, with_token,
}
import ./scenes/samples {
  Rounding, Terms, half_rate, hourly, in_steps_of, last_four, monthly, project, raised, rolling,
}

with scenarios

// `inserts` are rows that the database has before the server starts.
pub fn run_server(settings: [Str] = [], inserts: [Sql] = [], scene: fn()) {
  // The test database accepts any client, so its password is empty.
  with Keys, KeyChecks =
      FakeKeys.with_keys([("DATABASE_URL", "".bytes), ("ADMIN_TOKEN", admin_token.bytes)]) {
    test_db.run(main, database.Migrations.steps, settings: settings, inserts: inserts, scene)
  }
}

pub fn with_server(scene: fn()) { run_server(scene) }

pub fn with_write_limit(per_day: Int, scene: fn()) {
  run_server(settings: ["WRITES_PER_DAY={per_day}"], scene)
}

// ## Changes of terms

fn changed_months(me: TestClient) -> Text { column(me.get("/contracts/1"), "changes", "month") }

test "a contract is shown with its changes, earliest first, and they're deleted with it" {
  with_server(() => {
    ann = ann_with(hourly)
    change_terms(ann, "2027-06", half_rate, in_steps_of(1))
    shown = put_change(ann, "2026-11", hourly)
    expect shown.json_at("changes")
      == `[{"month":"2026-11","terms":{"kind":"hourly","rate":120.00}},`
        + `{"month":"2027-06","terms":{"kind":"hourly","rate":50.00},`
        + `"rounding":{"increment_minutes":1}}]`
    expect ann.get("/contracts/1").body == shown.body
    expect ann.get("/clients/1/contracts").json_at("items.0") == shown.body
    expect ann.patch("/contracts/1", `{}`).body == shown.body

    expect ann.delete("/contracts/1/changes/2026-12").status() == 404
    expect ann.delete("/contracts/1/changes/2026-11").status() == 204
    expect changed_months(ann) == `"2027-06"`
    expect ann.delete("/contracts/1").status() == 204
    expect ann.get("/contracts/1").status() == 404
    expect ann.delete("/contracts/1/changes/2027-06").status() == 404
  })
}

test "a change or a trial has whole terms of its contract's kind, and a fixed fee has neither" {
  with_server(() => {
    ann = ann_with(monthly)
    for bad in [hourly, project, Terms { kind: "retainer", monthly_fee: 1200 }] {
      expect put_change(ann, "2027-02", bad).status() == 400
      expect post_trial(ann, bad).status() == 400
    }

    expect ann.put("/contracts/1/changes/2027-02", `{"terms":null}`).status() == 400
    expect ann.post("/contracts/1/trial", `{"terms":null}`).status() == 400

    fixed = add_contract(ann, 1, project)
    for terms in [project, hourly] {
      expect put_change(ann, "2027-02", terms, contract: fixed).status() == 400
      expect post_trial(ann, terms, contract: fixed).status() == 400
    }
  })
}

test "a change stays after its contract's first month, and no later than its last" {
  with_server(() => {
    ann = ann_with(monthly, "2027-01")
    correct(ann, "/contracts/1", `{"last_month":"2027-06"}`)
    for month in ["2026-12", "2027-01", "2027-07"] {
      expect put_change(ann, month, monthly).status() == 409
    }

    for month in ["2027-02", "2027-06"] { change_terms(ann, month, monthly) }
    for bad in [`{"first_month":"2027-02"}`, `{"last_month":"2027-05"}`] {
      expect ann.patch("/contracts/1", bad).status() == 409
    }

    correct(ann, "/contracts/1", `{"first_month":"2026-12","last_month":null}`)
    expect changed_months(ann) == `"2027-02" "2027-06"`
  })
}

// February 2027 is 0.
fn month_at(count: Int) -> Text {
  "{2027 + (count + 1) / 12}-{((count + 1) % 12 + 1).zero_pad(2)}"
}

test "a contract holds 50 changes, and any of them can still be replaced" {
  with_server(() => {
    ann = ann_with(monthly, "2027-01")
    for at in 0..50 { change_terms(ann, month_at(at), monthly) }
    refused = put_change(ann, month_at(50), monthly)
    expect refused.status() == 409 and refused.text_at("code") == "over_quota"
    expect put_change(ann, "2027-02", monthly).int_at("changes.size") == 50
    expect post_trial(ann, raised).status() == 200
  })
}

test "a new rate applies from its month, and can be replaced or removed" {
  with_server(() => {
    ann = ann_with(Terms { ..hourly, rate: 80 }, "2026-11", rounding: in_steps_of(15))
    log_monthly(ann, last_four, 50)
    change_terms(ann, "2027-02", hourly)
    expect charges(ann, last_four) == "80.00 80.00 80.00 120.00"
    expect fields(ann.get("/ranking"), "overall", ["earned", "true_rate"]) == "360.00 108.00"
    expect flag(ann) == (0, "false") and flag(ann, "?to=2027-01") == (3, "true")

    change_terms(ann, "2027-02", Terms { ..hourly, rate: 90 }, in_steps_of(1))
    expect changed_months(ann) == `"2027-02"`
    expect fields(ann.get("/clients/1/usage/2027-02"), "contracts.0", ["billed_minutes", "charge"])
      == "50 75.00"
    expect fields(ann.get("/ranking"), "overall", ["worked_minutes", "billed_minutes"]) == "200 230"
    expect flag(ann) == (4, "true")

    expect ann.delete("/contracts/1/changes/2027-02").status() == 204
    expect charges(ann, ["2027-02"]) == "80.00"
    expect ann.delete("/contracts/1/changes/2027-02").status() == 404
  })
}

test "a change with no rounding follows a correction to the month before's" {
  with_server(() => {
    ann = ann_with(hourly, "2026-11")
    log_monthly(ann, last_four, 50)
    for month in ["2026-12", "2027-02"] { change_terms(ann, month, hourly) }
    correct(ann, "/contracts/1", `{"rounding":{"increment_minutes":15}}`)
    expect charges(ann, last_four) == "120.00 120.00 120.00 120.00"
    change_terms(ann, "2027-01", hourly, in_steps_of(1))
    expect charges(ann, last_four) == "120.00 120.00 100.00 100.00"
  })
}

test "a change or a trial with only a direction keeps the increment, and follows its correction" {
  with_server(() => {
    ann = ann_with(hourly, "2027-01", rounding: in_steps_of(30))
    log(ann, 1, "2027-02-05 09:00", 40)
    expect charges(ann, ["2027-02"]) == "120.00"

    to_nearest = Rounding { direction: "nearest" }
    expect post_trial(ann, hourly, rounding: to_nearest).json_at("tried.earned") == "60.00"
    change_terms(ann, "2027-02", hourly, to_nearest)
    expect ann.get("/contracts/1").json_at("changes.0.rounding") == `{"direction":"nearest"}`
    expect charges(ann, ["2027-02"]) == "60.00"

    correct(ann, "/contracts/1", `{"rounding":{"increment_minutes":15}}`)
    expect charges(ann, ["2027-02"]) == "90.00"
  })
}

const saved_with_both_fields: Sql = """
  insert into freelancer values (1, 'Ann', 100, 15, 3, 'UTC', 'lost');
  insert into client values (1, 1, 'Acme');
  insert into contract values (1, 1, 1, 'Work', '\{"kind":"hourly","rate":120}', 30, 'up', '2027-01',
    null, '[\{"month":"2027-02","terms":\{"kind":"hourly","rate":120},
      "rounding":\{"direction":"nearest","increment_minutes":1}}]')
  """

test "a change that was saved with both fields of its rounding keeps them" {
  run_server(inserts: [saved_with_both_fields], () => {
    ann = with_token("ann", admin().post("/freelancers/1/token", "").text_at("token"))
    log(ann, 1, "2027-02-05 09:00", 40)
    expect charges(ann, ["2027-02"]) == "80.00"
    expect ann.get("/contracts/1").json_at("changes.0.rounding")
      == `{"increment_minutes":1,"direction":"nearest"}`
  })
}

test "a field of a change's rounding can be left out, but can't be null or make no sense" {
  with_server(() => {
    ann = ann_with(hourly)
    for bad in [`{"direction":null}`, `{"increment_minutes":null}`, `{"increment_minutes":0}`] {
      body = json.object().put("terms", hourly).raw("rounding", bad).finish()
      expect ann.put("/contracts/1/changes/2027-02", body).status() == 400
    }
  })
}

// The minutes used, carried and expiring of each lot in a statement, oldest first.
fn lots(me: TestClient, month: Str) -> List<Text> {
  statement = me.get("/clients/1/usage/{month}")
  List.filled_by(statement.int_at("contracts.0.allowance.size"), at => {
    fields(statement, "contracts.0.allowance.{at}", [
      "used_minutes", "carried_minutes", "expiring_minutes",
    ])
  })
}

test "rolled-over hours survive a new price, and the contract stays one line" {
  with_server(() => {
    ann = ann_with_hours_left()
    change_terms(ann, "2027-02", raised)
    expect charges(ann, ["2027-01", "2027-02"]) == "1000.00 1350.00"
    expect lots(ann, "2027-01") == ["300 300 0"] and lots(ann, "2027-02") == ["300 0 0", "600 0 0"]
    expect ann.get("/clients/1/usage/2027-02").int_at("contracts.0.overage_minutes") == 60

    ranking = ann.get("/ranking")
    expect ranking.int_at("clients.0.contracts.size") == 1
    expect fields(ranking, "clients.0.contracts.0", ["earned", "break_even_fee"])
      == "2350.00 975.00"
  })
}

test "a change doesn't shorten or cap the hours that were granted before it" {
  with_server(() => {
    ann = ann_with(rolling, "2026-11")
    for at, minutes in [100, 100, 420, 410] { log(ann, 1, "{last_four[at]}-05 00:00", minutes) }
    smaller = Terms {
      ..rolling,
      included_minutes: 300,
      rollover_months: 1,
      rollover_cap_minutes: 50,
    }

    change_terms(ann, "2026-12", smaller)
    expect lots(ann, "2026-11") == ["100 500 0"]
    expect lots(ann, "2026-12") == ["100 400 0", "0 50 250"]
    expect lots(ann, "2027-01") == ["400 0 0", "20 0 30", "0 50 250"]
    expect lots(ann, "2027-02") == ["50 0 0", "300 0 0"]
    expect charges(ann, last_four) == "1000.00 1000.00 1000.00 1120.00"
  })
}

test "a change doesn't lengthen the life of earlier hours" {
  with_server(() => {
    ann = ann_with(Terms { ..rolling, rollover_months: 1 }, "2026-12")
    log(ann, 1, "2027-02-05 00:00", 1260)
    change_terms(ann, "2027-01", Terms { ..rolling, rollover_months: 6 })
    expect lots(ann, "2027-01") == ["0 0 600", "0 600 0"]
    expect fields(ann.get("/clients/1/usage/2027-02"), "contracts.0", ["overage_minutes", "charge"])
      == "60 1120.00"
  })
}

test "a future change alters nothing yet, and a correction stops at the first change" {
  with_server(() => {
    ann = ann_with_hours_left()
    change_terms(ann, "2027-02", raised)
    paths = [
      "/ranking", "/clients/1/usage/2027-01", "/clients/1/usage/2027-02",
      "/clients/1/usage/2027-03",
    ]
    before = paths.map(path => ann.get(path).body)

    change_terms(ann, "2027-05", Terms { ..rolling, monthly_fee: 2000, rollover_months: 0 })
    expect changed_months(ann) == `"2027-02" "2027-05"`
    expect paths.map(path => ann.get(path).body) == before

    expect ann.patch("/contracts/1", `{"last_month":"2027-04"}`).status() == 409
    correct(ann, "/contracts/1", `{"terms":{"monthly_fee":900}}`)
    expect charges(ann, ["2027-01", "2027-02"]) == "900.00 1350.00"
  })
}

test "changes that race are all kept, unless the contract's end gets there first" {
  with_server(() => {
    ann = ann_with(hourly)
    simulate(only: [], () => {
      statuses = tasks.map_index(3, at => put_change(ann, month_at(at), half_rate).status())
      expect statuses == [200, 200, 200]
      outcome = tasks.all(
        () => put_change(ann, "2027-05", half_rate).status(),
        () => ann.patch("/contracts/1", `{"last_month":"2027-04"}`).status(),
      )
      expect outcome is (200, 409) | (409, 200)
      expect ann.get("/contracts/1").int_at("changes.size") == if outcome.0 == 200 { 4 } else { 3 }
    })
  })
}

test "only a contract's own freelancer sees its changes, makes them or tries terms" {
  with_server(() => {
    ann = ann_with(hourly)
    change_terms(ann, "2027-02", half_rate)
    for (other, status) in [(as_client(ann, 1), 403), (add_freelancer("bo"), 404)] {
      expect other.get("/contracts/1").status() == status
      expect put_change(other, "2027-01", monthly).status() == status
      expect post_trial(other, monthly).status() == status
      expect other.delete("/contracts/1/changes/2027-02").status() == status
    }
  })
}

// ## Trials

// What was earned and the true rate, as they are and then as they'd have been.
fn compared(trial: Reply) -> Text {
  ["actual", "tried"].map(side => fields(trial, side, ["earned", "true_rate"])).join(" ")
}

test "a trial shows what new terms would have paid, and alters nothing" {
  with_server(() => {
    ann = ann_with_hours_left()
    paths = ["/contracts/1", "/entries", "/ranking", "/clients/1/usage/2027-02"]
    before = paths.map(path => ann.get(path).body)
    expect compared(post_trial(ann, raised, "?from=2027-02&to=2027-02"))
      == "1120.00 70.00 1350.00 84.38"
    expect compared(post_trial(ann, raised, "?from=2027-01&to=2027-02"))
      == "2120.00 100.95 2550.00 121.43"
    expect paths.map(path => ann.get(path).body) == before
    expect changed_months(ann) == "" and charges(ann, ["2027-02"]) == "1120.00"
  })
}

test "a trial overrides the period's changes, but not their rounding unless it has one" {
  with_server(() => {
    ann = ann_with(hourly, "2026-11", rounding: in_steps_of(15))
    log_monthly(ann, last_four, 50)
    change_terms(ann, "2027-01", half_rate, in_steps_of(1))
    (terms, names) = (Terms { ..hourly, rate: 60 }, ["earned", "billed_minutes", "worked_minutes"])
    expect fields(post_trial(ann, terms), "tried", names) == "220.00 220 200"
    expect fields(post_trial(ann, terms, "?from=2027-01"), "tried", names) == "100.00 100 100"
    expect fields(post_trial(ann, terms, rounding: in_steps_of(40)), "tried", names)
      == "320.00 320 200"
  })
}

test "a trial has the ranking's period, and its figures for that contract alone" {
  with_server(() => {
    ann = ann_with_three_clients()
    usual = post_trial(ann, raised)
    expect (usual.text_at("from"), usual.text_at("to")) == ("2026-03", "2027-02")
    expect fields(usual, "actual", ["earned", "spent_minutes", "switches"]) == "5000.00 750 1"

    // The contract hadn't begun.
    nothing = ann.get("/ranking?to=2026-09").json_at("overall")
    expect fields(post_trial(ann, raised, "?to=2026-09"), "actual", ["earned", "true_rate"])
      == "0.00 null"
    for side in ["actual", "tried"] {
      expect post_trial(ann, raised, "?to=2026-09").json_at(side) == nothing
    }

    for query in ["to=2027-04", "from=2027-02&to=2027-01", "from=1999-12", "to=soon"] {
      expect post_trial(ann, raised, "?{query}").status() == 400
    }
  })
}

test "a change counts as a write, and a trial doesn't" {
  with_write_limit(3, () => {
    ann = ann_with(hourly)
    expect post_trial(ann, half_rate).status() == 200
    change_terms(ann, "2027-02", half_rate)
    expect put_change(ann, "2027-01", half_rate).status() == 429
    expect post_trial(ann, half_rate).status() == 200
  })
}

// ## Who sees what

test "nothing that's private changes what a client sees" {
  with_server(() => {
    ann = ann_with(monthly)
    for terms in [hourly, project] { _ = add_contract(ann, 1, terms) }
    for contract in 1..=3 { log(ann, contract, "2026-10-05 1{contract}:00", 20) }
    acme = as_client(ann, 1)
    seen = acme.get("/usage/2026-10")
    expect seen.json_at("charge") == "1040.00"
    var hers = ann.get("/clients/1/usage/2026-10").body
    for id in 1..=3 { hers = hers.replace(`"contract_id":` + "{id},", "") }
    expect seen.body == hers and not seen.contains("contract_id")

    for contract in 1..=3 {
      log(ann, contract, "2026-10-06 1{contract}:00", 50, billable: false)
    }

    log(ann, add_contract(ann, add_client(ann, "Bolt"), hourly), "2026-10-05 11:30", 20)
    correct(ann, "/entries/1", `{"note":"Rude again"}`)
    correct(ann, "/me", `{"target_rate":500,"switch_minutes":60}`)
    expect acme.get("/usage/2026-10").body == seen.body
  })
}

// Acme has contracts 1 to 3, and a first entry. None of this is any of Acme's business.
fn do_private_things(ann: TestClient) -> Reply {
  for contract in 1..=3 {
    log(ann, contract, "2026-10-0{contract} 09:00", 700, billable: false)
  }

  log(ann, 1, "2026-09-05 09:00", 60, billable: false)
  correct(ann, "/entries/1", `{"note":"Rude again"}`)
  correct(ann, "/clients/1", `{"name":"The slow payer"}`)

  // Next month
  halved = Terms {
    ..monthly,
    included_minutes: 300,
    rollover_months: none,
    rollover_cap_minutes: 0,
  }

  change_terms(ann, "2027-04", halved)

  bolt = add_contract(ann, add_client(ann, "Bolt"), monthly)
  log(ann, bolt, "2026-10-05 11:30", 20)  // Acme then bears a switch.
  correct(ann, "/me", `{"target_rate":5000,"switch_minutes":60,"months_to_flag":1}`)
  ann.patch("/me", `{"time_zone":"Pacific/Honolulu"}`)  // It's still February there.
}

// This plays the scene with the secret and without it, and has the outsiders call every route.
test "no reply or refusal tells a client anything that's private" {
  set_time_limit(5m)
  two_worlds.run(with_server, worlds => {
    ann = ann_with(monthly)
    for terms in [hourly, project] { _ = add_contract(ann, 1, terms) }
    for contract in 1..=3 { log(ann, contract, "2026-10-05 1{contract}:00", 20) }
    acme = as_client(ann, 1, "acme")
    _ = worlds.secretly(owner: ann, outsiders: [acme, anonymous()], () => do_private_things(ann))

    // This one's id depends on how many contracts came before it.
    log(ann, add_contract(ann, 1, hourly), "2026-10-07 09:00", 30)
    expect acme.get("/usage/2026-10").json_at("charge") == "1100.00"
    expect put_change(acme, "2027-04", monthly).status() == 403
    worlds.also_get(["2026-09", "2026-11", "2027-03", "2027-04"].map(month => "/usage/{month}"))
  })
}

fn do_business(ann: TestClient, client: Str, terms: Terms, at: Str, minutes: Int) -> Reply {
  id = add_client(ann, client)
  log(ann, add_contract(ann, id, terms), at, minutes)
  ann.patch(
    "/me",
    json.object().put("name", "Ann of {client}").put("target_rate", minutes).finish(),
  )
}

// Ann adds as many rows in one world as in the other, since a new row's id counts everyone's rows
// before it (NOTES.md). All else differs. In the first, she has the name and the time that Bo uses.
test "no reply or refusal tells a freelancer what another's rows hold" {
  set_time_limit(5m)
  two_worlds.run(with_server, worlds => {
    (ann, bo) = (add_freelancer("ann"), add_freelancer("bo"))
    _ = worlds.secretly_either(
      owner: ann,
      outsiders: [bo],
      () => do_business(ann, "Acme", monthly, "2026-10-05 09:00", 700),
      () => do_business(ann, "Bolt", project, "2026-12-01 14:00", 20),
    )

    log(bo, add_contract(bo, add_client(bo, "Acme"), hourly), "2026-10-05 10:00", 60)
    expect bo.get("/ranking").json_at("overall.true_rate") == "120.00"
    expect [1, 2].map(id => put_change(bo, "2026-11", half_rate, contract: id).status())
      == [404, 200]
  })
}

fn set_up_freelancer(name: Str) -> Customer {
  me = add_freelancer(name)
  client = add_client(me, "{name}'s client")
  contract = add_contract(me, client, monthly)
  correct(
    me,
    "/contracts/{contract}",
    `{"title":"`
      + name
      + `'s retainer","last_month":"2027-12",`
      + `"rounding":{"increment_minutes":6,"direction":"nearest"}}`,
  )
  rounding = Rounding { increment_minutes: 15, direction: "down" }
  expect put_change(me, "2026-11", monthly, rounding, contract).status() == 200
  by_the_hour = add_contract(me, client, hourly)
  for month in ["2026-11", "2026-12"] {
    expect put_change(me, month, half_rate, contract: by_the_hour).status() == 200
  }

  expect me.delete("/contracts/{by_the_hour}/changes/2026-12").status() == 204
  expect post_trial(me, monthly, "?from=2026-10&to=2026-12", rounding, contract).status() == 200
  expect post_trial(me, hourly, contract: by_the_hour).status() == 200
  entry = post_entry(me, contract, "2026-10-05 09:00", 60).int_at("id")
  correct(me, "/entries/{entry}", json.object().put("note", "{name}'s private note").finish())
  _ = me.get("/clients/{client}/usage/2026-10")
  _ = me.get("/ranking?from=2026-10&to=2026-12")
  _ = me.get("/clients/{client}/months?from=2026-10&to=2026-12")
  viewer = as_client(me, client, "{name}-client")
  _ = viewer.get("/usage/2026-10")
  Customer {
    people: [me, viewer],
    refused: [(viewer, "/* except /usage/:month /healthz")],
    never_sees: [([viewer], "select note from entry")],
  }
}

// This finds each route by itself, and fails if one freelancer, or a client of hers, can see or
// change another's data.
test "each route keeps freelancers apart" {
  set_time_limit(5m)
  access_test.run(
    with_server,
    set_up_freelancer,
    [:untested("/freelancers/*")],
    read_rows: test_db.rows,
  )
}

test "no generated request panics or gets a 500" (seed: request_search.Seed) {
  set_time_limit(5m)
  request_search.run(with_server, seed, set_up_freelancer, except: [
    "POST /freelancers",
    "POST /freelancers/:id/token",
  ])
}
