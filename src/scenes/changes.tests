// Changes of terms, which apply from a month on.
import json
import keys
import sql
import tasks
import server/scenarios { TestClient }
import ../main { fake_keys, with_saved_rows, with_server }
import ./helpers {
  add_contract, admin, ann_with, ann_with_hours_left, change_terms, charges, column, correct,
  fields, flag, log, log_monthly, post_trial, put_change, with_token,
}
import ./samples {
  Rounding, Terms, half_rate, hourly, in_steps_of, last_four, monthly, project, raised, rolling,
}

with scenarios
with Keys, keys.KeyChecks = fake_keys()

// ## Saving changes

fn changed_months(me: TestClient) -> Text { column(me.get("/contracts/1"), "changes", "month") }

test "a contract is shown with its changes, earliest first, and they're deleted with it" {
  with_server(() => {
    ann = ann_with(hourly)
    change_terms(ann, "2027-06", half_rate, in_steps_of(1))
    shown = put_change(ann, "2026-11", hourly)
    expect shown.json_at("changes")
      == `[{"month":"2026-11","terms":{"kind":"hourly","rate":120.00}},`
        + `{"month":"2027-06","terms":{"kind":"hourly","rate":50.00},`
        + `"rounding":{"increment_minutes":1}}]`
    expect ann.get("/contracts/1").body == shown.body
    expect ann.get("/clients/1/contracts").json_at("items.0") == shown.body
    expect ann.patch("/contracts/1", `{}`).body == shown.body

    expect ann.delete("/contracts/1/changes/2026-12").status() == 404
    expect ann.delete("/contracts/1/changes/2026-11").status() == 204
    expect changed_months(ann) == `"2027-06"`
    expect ann.delete("/contracts/1").status() == 204
    expect ann.get("/contracts/1").status() == 404
    expect ann.delete("/contracts/1/changes/2027-06").status() == 404
  })
}

test "a change or a trial has whole terms of its contract's kind, and a fixed fee has neither" {
  with_server(() => {
    ann = ann_with(monthly)
    for bad in [hourly, project, Terms { kind: "retainer", monthly_fee: 1200 }] {
      expect put_change(ann, "2027-02", bad).status() == 400
      expect post_trial(ann, bad).status() == 400
    }

    expect ann.put("/contracts/1/changes/2027-02", `{"terms":null}`).status() == 400
    expect ann.post("/contracts/1/trial", `{"terms":null}`).status() == 400

    fixed = add_contract(ann, 1, project)
    for terms in [project, hourly] {
      expect put_change(ann, "2027-02", terms, contract: fixed).status() == 400
      expect post_trial(ann, terms, contract: fixed).status() == 400
    }
  })
}

test "a change stays after its contract's first month, and no later than its last" {
  with_server(() => {
    ann = ann_with(monthly, "2027-01")
    correct(ann, "/contracts/1", `{"last_month":"2027-06"}`)
    for month in ["2026-12", "2027-01", "2027-07"] {
      expect put_change(ann, month, monthly).status() == 409
    }

    for month in ["2027-02", "2027-06"] { change_terms(ann, month, monthly) }
    for bad in [`{"first_month":"2027-02"}`, `{"last_month":"2027-05"}`] {
      expect ann.patch("/contracts/1", bad).status() == 409
    }

    correct(ann, "/contracts/1", `{"first_month":"2026-12","last_month":null}`)
    expect changed_months(ann) == `"2027-02" "2027-06"`
  })
}

// February 2027 is 0.
fn month_at(count: Int) -> Text {
  "{2027 + (count + 1) / 12}-{((count + 1) % 12 + 1).zero_pad(2)}"
}

test "a contract holds 50 changes, and any of them can still be replaced" {
  with_server(() => {
    ann = ann_with(monthly, "2027-01")
    for at in 0..50 { change_terms(ann, month_at(at), monthly) }
    refused = put_change(ann, month_at(50), monthly)
    expect refused.status() == 409 and refused.text_at("code") == "over_quota"
    expect put_change(ann, "2027-02", monthly).int_at("changes.size") == 50
    expect post_trial(ann, raised).status() == 200
  })
}

test "changes that race are all kept, unless the contract's end gets there first" {
  with_server(() => {
    ann = ann_with(hourly)
    simulate(only: [], () => {
      statuses = tasks.map_index(3, at => put_change(ann, month_at(at), half_rate).status())
      expect statuses == [200, 200, 200]
      outcome = tasks.all(
        () => put_change(ann, "2027-05", half_rate).status(),
        () => ann.patch("/contracts/1", `{"last_month":"2027-04"}`).status(),
      )
      expect outcome is (200, 409) | (409, 200)
      expect ann.get("/contracts/1").int_at("changes.size") == if outcome.0 == 200 { 4 } else { 3 }
    })
  })
}

// ## Rates and rounding

test "a new rate applies from its month, and can be replaced or removed" {
  with_server(() => {
    ann = ann_with(Terms { ..hourly, rate: 80 }, "2026-11", rounding: in_steps_of(15))
    log_monthly(ann, last_four, 50)
    change_terms(ann, "2027-02", hourly)
    expect charges(ann, last_four) == "80.00 80.00 80.00 120.00"
    expect fields(ann.get("/ranking"), "overall", ["earned", "true_rate"]) == "360.00 108.00"
    expect flag(ann) == (0, "false") and flag(ann, "?to=2027-01") == (3, "true")

    change_terms(ann, "2027-02", Terms { ..hourly, rate: 90 }, in_steps_of(1))
    expect changed_months(ann) == `"2027-02"`
    expect fields(ann.get("/clients/1/usage/2027-02"), "contracts.0", ["billed_minutes", "charge"])
      == "50 75.00"
    expect fields(ann.get("/ranking"), "overall", ["worked_minutes", "billed_minutes"]) == "200 230"
    expect flag(ann) == (4, "true")

    expect ann.delete("/contracts/1/changes/2027-02").status() == 204
    expect charges(ann, ["2027-02"]) == "80.00"
    expect ann.delete("/contracts/1/changes/2027-02").status() == 404
  })
}

test "a change with no rounding follows a correction to the month before's" {
  with_server(() => {
    ann = ann_with(hourly, "2026-11")
    log_monthly(ann, last_four, 50)
    for month in ["2026-12", "2027-02"] { change_terms(ann, month, hourly) }
    correct(ann, "/contracts/1", `{"rounding":{"increment_minutes":15}}`)
    expect charges(ann, last_four) == "120.00 120.00 120.00 120.00"
    change_terms(ann, "2027-01", hourly, in_steps_of(1))
    expect charges(ann, last_four) == "120.00 120.00 100.00 100.00"
  })
}

test "a change or a trial with only a direction keeps the increment, and follows its correction" {
  with_server(() => {
    ann = ann_with(hourly, "2027-01", rounding: in_steps_of(30))
    log(ann, 1, "2027-02-05 09:00", 40)
    expect charges(ann, ["2027-02"]) == "120.00"

    to_nearest = Rounding { direction: "nearest" }
    expect post_trial(ann, hourly, rounding: to_nearest).json_at("tried.earned") == "60.00"
    change_terms(ann, "2027-02", hourly, to_nearest)
    expect ann.get("/contracts/1").json_at("changes.0.rounding") == `{"direction":"nearest"}`
    expect charges(ann, ["2027-02"]) == "60.00"

    correct(ann, "/contracts/1", `{"rounding":{"increment_minutes":15}}`)
    expect charges(ann, ["2027-02"]) == "90.00"
  })
}

test "a change with an empty rounding is listed with it, and keeps both fields as they were" {
  with_server(() => {
    down = Rounding { increment_minutes: 30, direction: "down" }
    ann = ann_with(hourly, "2026-09", rounding: down)
    log(ann, 1, "2026-10-05 09:00", 40)
    change_terms(ann, "2026-10", Terms { ..hourly, rate: 150 }, Rounding {})
    expect ann.get("/contracts/1").json_at("changes.0.rounding") == `{}`
    expect charges(ann, ["2026-10"]) == "75.00"
  })
}

const saved_with_both_fields: Sql = """
  insert into freelancer values (1, 'Ann', 100, 15, 3, 'UTC', 'lost');
  insert into client values (1, 1, 'Acme');
  insert into contract values (1, 1, 1, 'Work', '\{"kind":"hourly","rate":120}', 30, 'up', '2027-01',
    null, '[\{"month":"2027-02","terms":\{"kind":"hourly","rate":120},
      "rounding":\{"direction":"nearest","increment_minutes":1}}]')
  """

test "a change that was saved with both fields of its rounding keeps them" {
  with_saved_rows(saved_with_both_fields, () => {
    ann = with_token("ann", admin().post("/freelancers/1/token", "").text_at("token"))
    log(ann, 1, "2027-02-05 09:00", 40)
    expect charges(ann, ["2027-02"]) == "80.00"
    expect ann.get("/contracts/1").json_at("changes.0.rounding")
      == `{"increment_minutes":1,"direction":"nearest"}`
  })
}

test "a field of a change's rounding can be left out, but can't be null or make no sense" {
  with_server(() => {
    ann = ann_with(hourly)
    for bad in [`{"direction":null}`, `{"increment_minutes":null}`, `{"increment_minutes":0}`] {
      body = json.object().put("terms", hourly).raw("rounding", bad).finish()
      expect ann.put("/contracts/1/changes/2027-02", body).status() == 400
    }
  })
}

// ## Retainers

// The minutes used, carried and expiring of each lot in a statement, oldest first.
fn lots(me: TestClient, month: Str) -> List<Text> {
  statement = me.get("/clients/1/usage/{month}")
  List.filled_by(statement.int_at("contracts.0.allowance.size"), at => {
    fields(statement, "contracts.0.allowance.{at}", [
      "used_minutes", "carried_minutes", "expiring_minutes",
    ])
  })
}

test "rolled-over hours survive a new price, and the contract stays one line" {
  with_server(() => {
    ann = ann_with_hours_left()
    change_terms(ann, "2027-02", raised)
    expect charges(ann, ["2027-01", "2027-02"]) == "1000.00 1350.00"
    expect lots(ann, "2027-01") == ["300 300 0"] and lots(ann, "2027-02") == ["300 0 0", "600 0 0"]
    expect ann.get("/clients/1/usage/2027-02").int_at("contracts.0.overage_minutes") == 60

    ranking = ann.get("/ranking")
    expect ranking.int_at("clients.0.contracts.size") == 1
    expect fields(ranking, "clients.0.contracts.0", ["earned", "break_even_fee"])
      == "2350.00 975.00"
  })
}

test "a change doesn't shorten or cap the hours that were granted before it" {
  with_server(() => {
    ann = ann_with(rolling, "2026-11")
    for at, minutes in [100, 100, 420, 410] { log(ann, 1, "{last_four[at]}-05 00:00", minutes) }
    smaller = Terms {
      ..rolling,
      included_minutes: 300,
      rollover_months: 1,
      rollover_cap_minutes: 50,
    }

    change_terms(ann, "2026-12", smaller)
    expect lots(ann, "2026-11") == ["100 500 0"]
    expect lots(ann, "2026-12") == ["100 400 0", "0 50 250"]
    expect lots(ann, "2027-01") == ["400 0 0", "20 0 30", "0 50 250"]
    expect lots(ann, "2027-02") == ["50 0 0", "300 0 0"]
    expect charges(ann, last_four) == "1000.00 1000.00 1000.00 1120.00"
  })
}

test "a change doesn't lengthen the life of earlier hours" {
  with_server(() => {
    ann = ann_with(Terms { ..rolling, rollover_months: 1 }, "2026-12")
    log(ann, 1, "2027-02-05 00:00", 1260)
    change_terms(ann, "2027-01", Terms { ..rolling, rollover_months: 6 })
    expect lots(ann, "2027-01") == ["0 0 600", "0 600 0"]
    expect fields(ann.get("/clients/1/usage/2027-02"), "contracts.0", ["overage_minutes", "charge"])
      == "60 1120.00"
  })
}

test "a future change alters nothing yet, and a correction stops at the first change" {
  with_server(() => {
    ann = ann_with_hours_left()
    change_terms(ann, "2027-02", raised)
    paths = [
      "/ranking", "/clients/1/usage/2027-01", "/clients/1/usage/2027-02",
      "/clients/1/usage/2027-03",
    ]
    before = paths.map(path => ann.get(path).body)

    change_terms(ann, "2027-05", Terms { ..rolling, monthly_fee: 2000, rollover_months: 0 })
    expect changed_months(ann) == `"2027-02" "2027-05"`
    expect paths.map(path => ann.get(path).body) == before

    expect ann.patch("/contracts/1", `{"last_month":"2027-04"}`).status() == 409
    correct(ann, "/contracts/1", `{"terms":{"monthly_fee":900}}`)
    expect charges(ann, ["2027-01", "2027-02"]) == "900.00 1350.00"
  })
}
