// A month's statement, as a client or their freelancer reads it.
import keys
import server/scenarios { TestClient, day, move_clock }
import ../main { fake_keys, with_server }
import ./helpers {
  add_contract, ann_with, ann_with_hours_left, as_client, change_terms, charges, column, correct,
  fields, log, log_monthly,
}
import ./samples { Terms, hourly, in_steps_of, last_four, monthly, project, rolling }

with scenarios
with Keys, keys.KeyChecks = fake_keys()

// ## Charges and hours

test "a retainer's statement shows hours rolling over, expiring and running out" {
  with_server(() => {
    ann = ann_with(monthly)
    log(ann, 1, "2026-10-05 09:00", 200)
    log(ann, 1, "2026-11-05 09:00", 300)
    log(ann, 1, "2026-12-05 01:00", 1260)
    expect ann.get("/clients/1/usage/2026-11").json_at("contracts.0.allowance")
      == "["
        + `{"granted_in":"2026-10","available_minutes":400,"used_minutes":300,"carried_minutes":0,"expiring_minutes":100},`
        + `{"granted_in":"2026-11","available_minutes":600,"used_minutes":0,"carried_minutes":600,"expiring_minutes":0}]`

    december = ann.get("/clients/1/usage/2026-12")
    expect december.int_at("contracts.0.overage_minutes") == 60
    expect december.json_at("charge") == "1090.00"

    correct(ann, "/contracts/1", `{"last_month":"2027-01"}`)
    expect ann.get("/clients/1/usage/2027-01").int_at("contracts.0.allowance.0.expiring_minutes")
      == 600
    for month in ["2026-09", "2027-02"] {
      expect ann.get("/clients/1/usage/{month}").int_at("contracts.size") == 0
    }
  })
}

test "a billing increment changes the charge, and not the minutes recorded" {
  with_server(() => {
    ann = ann_with(hourly)
    log(ann, 1, "2026-10-05 09:00", 20)
    recorded = ann.get("/entries").body
    expect ann.get("/clients/1/usage/2026-10").json_at("charge") == "40.00"

    correct(ann, "/contracts/1", `{"rounding":{"increment_minutes":15}}`)
    expect ann.get("/clients/1/usage/2026-10").body
      == `{"month":"2026-10","charge":60.00,"contracts":[`
        + `{"contract_id":1,"title":"Work","kind":"hourly","billed_minutes":30,"charge":60.00}]}`
    expect ann.get("/entries").body == recorded
  })
}

test "a fixed fee is charged in the project's last month, beside the client's other contracts" {
  with_server(() => {
    ann = ann_with(project)
    _ = add_contract(ann, 1, monthly)
    log(ann, 1, "2026-10-05 09:00", 60)
    correct(ann, "/contracts/1", `{"last_month":"2026-11"}`)
    expect charges(ann, ["2026-10", "2026-11", "2026-12"]) == "1000.00 1900.00 1000.00"
  })
}

test "there's no statement for a month until it has begun somewhere" {
  with_server(() => {
    ann = ann_with(monthly)
    acme = as_client(ann, 1)
    move_clock(day * 30)  // To 09:00 UTC on March 31
    expect acme.get("/usage/2027-04").status() == 400
    expect ann.get("/clients/1/usage/2027-04").status() == 400
    move_clock(1h)
    expect acme.get("/usage/2027-04").json_at("charge") == "1000.00"
  })
}

// ## Work that passes midnight

test "a call that's split at midnight is rounded once, whichever part is logged first" {
  (evening, morning) = ("2027-02-01 23:50", "2027-02-02 00:00")
  starts = each([evening, morning], [morning, evening])
  with_server(() => {
    ann = ann_with(hourly, "2027-01", rounding: in_steps_of(60))
    for at in starts { log(ann, 1, at, 10) }
    statement = as_client(ann, 1).get("/usage/2027-02")
    expect fields(statement, "contracts.0", ["billed_minutes", "charge"]) == "60 120.00"
    expect fields(ann.get("/ranking"), "overall", ["worked_minutes", "true_rate"]) == "20 360.00"
    expect column(ann.get("/entries"), "items", "minutes") == "10 10"

    correct(ann, "/contracts/1", `{"rounding":{"increment_minutes":15,"direction":"down"}}`)
    expect charges(ann, ["2027-02"]) == "30.00"
  })
}

test "a gap, unbilled time or a new month keeps the parts apart" {
  (evening, morning, minutes, billable, charged) = each(
    ("2027-02-01 23:50", "2027-02-02 00:01", 10, true, "0.00 240.00"),
    ("2027-02-01 23:50", "2027-02-02 00:00", 55, false, "0.00 120.00"),
    ("2027-01-31 23:50", "2027-02-01 00:00", 10, true, "120.00 120.00"),
  )

  with_server(() => {
    ann = ann_with(hourly, "2027-01", rounding: in_steps_of(60))
    log(ann, 1, evening, 10)
    log(ann, 1, morning, minutes, billable)
    expect charges(ann, ["2027-01", "2027-02"]) == charged
  })
}

test "work that passes two midnights is rounded once" {
  with_server(() => {
    ann = ann_with(hourly, "2027-01", rounding: in_steps_of(60))
    log(ann, 1, "2027-02-01 23:50", 10)
    log(ann, 1, "2027-02-02 00:00", 1440)
    log(ann, 1, "2027-02-03 00:00", 10)
    expect fields(ann.get("/clients/1/usage/2027-02"), "contracts.0", ["billed_minutes", "charge"])
      == "1500 3000.00"
  })
}

test "parts are rounded together only on one contract, and only where they meet at midnight" {
  with_server(() => {
    ann = ann_with(hourly, "2026-09", rounding: in_steps_of(60))
    other = add_contract(ann, 1, hourly, "2026-09", rounding: in_steps_of(60))
    log(ann, 1, "2026-10-01 23:50", 10)
    log(ann, other, "2026-10-02 00:00", 10)
    expect charges(ann, ["2026-10"]) == "240.00"

    correct(ann, "/entries/2", `{"contract_id":1}`)
    expect charges(ann, ["2026-10"]) == "120.00"

    log(ann, 1, "2026-10-02 00:10", 10)
    expect charges(ann, ["2026-10"]) == "240.00"
  })
}

test "a whole month without a break is rounded once, and a day off splits it in two" {
  with_server(() => {
    ann = ann_with(hourly, "2026-09", rounding: in_steps_of(1000))
    for date in 1..=31 { log(ann, 1, "2026-10-{date.zero_pad(2)} 00:00", 1440) }
    (october, names) = ("/clients/1/usage/2026-10", ["billed_minutes", "charge"])
    expect fields(ann.get(october), "contracts.0", names) == "45000 90000.00"

    expect ann.delete("/entries/16").status() == 204
    expect fields(ann.get(october), "contracts.0", names) == "44000 88000.00"
  })
}

// ## Next month's minutes

// What her first client's first line shows in each month, which has to be the same for them both.
fn next_minutes(me: TestClient, months: [Str]) -> List<Int> {
  (client, field) = (as_client(me, 1), "contracts.0.next_month_minutes")
  months.map(month => {
    shown = client.get("/usage/{month}").int_at(field)
    expect me.get("/clients/1/usage/{month}").int_at(field) == shown
    shown
  })
}

test "next month starts with what's carried and its own minutes, by the time logged so far" {
  with_server(() => {
    ann = ann_with_hours_left()
    expect next_minutes(ann, ["2027-01", "2027-02", "2027-03"]) == [900, 600, 1200]
    expect charges(ann, ["2027-02"]) == "1120.00"

    log(ann, 1, "2027-03-01 07:00", 100)
    expect next_minutes(ann, ["2027-02", "2027-03"]) == [600, 1100]
  })
}

test "next month's minutes leave out those that expire" {
  with_server(() => {
    ann = ann_with(rolling, "2026-12")
    log_monthly(ann, last_four[1..], 100)
    expect next_minutes(ann, last_four[1..]) == [1100, 1600, 1800]
  })
}

test "next month's minutes keep to the cap, and follow a correction" {
  with_server(() => {
    ann = ann_with(Terms { ..rolling, rollover_cap_minutes: 120 }, "2027-02")
    log(ann, 1, "2027-02-05 09:00", 100)
    expect next_minutes(ann, ["2027-02"]) == [720]
    correct(ann, "/contracts/1", `{"terms":{"rollover_months":0}}`)
    expect next_minutes(ann, ["2027-02"]) == [600]
  })
}

test "no minutes follow a retainer's last month" {
  with_server(() => {
    months = last_four[2..]
    ann = ann_with(rolling, "2027-01", last_month: "2027-02")
    log_monthly(ann, months, 200)
    expect next_minutes(ann, months) == [1000, 0]
  })
}

test "next month's minutes follow a change from its own month on, and never before" {
  with_server(() => {
    (ann, months) = (ann_with(rolling, "2026-12"), last_four[1..])
    for at, minutes in [500, 50, 100] { log(ann, 1, "{months[at]}-05 09:00", minutes) }
    expect next_minutes(ann, ["2026-12"]) == [700]
    change_terms(ann, "2027-01", Terms { ..rolling, included_minutes: 300 })
    expect next_minutes(ann, months) == [700, 650, 850]

    expect next_minutes(ann, ["2027-03"]) == [900]
    change_terms(ann, "2027-04", rolling)
    expect next_minutes(ann, ["2027-03"]) == [900]
  })
}

test "each retainer has next month's minutes of its own, and no other line has any" {
  with_server(() => {
    ann = ann_with(rolling, "2027-02")
    log(ann, 1, "2027-02-05 09:00", 100)
    for terms in [rolling, hourly, project] { _ = add_contract(ann, 1, terms, "2027-02") }
    log(ann, 2, "2027-02-06 09:00", 700)
    for seen in [as_client(ann, 1).get("/usage/2027-02"), ann.get("/clients/1/usage/2027-02")] {
      expect column(seen, "contracts", "kind") == `"retainer" "retainer" "hourly" "fixed"`
      expect [0, 1].map(at => seen.int_at("contracts.{at}.next_month_minutes")) == [1100, 600]
      expect seen.body.count("next_month_minutes") == 2
    }
  })
}
