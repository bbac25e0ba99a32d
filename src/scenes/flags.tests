// When a client's month is below the target, and when they're flagged as underpaying.
import keys
import server/scenarios { TestClient, day, move_clock }
import ../main { fake_keys, with_server }
import ./helpers {
  add_client, add_contract, ann_with, ann_with_three_clients, correct, fields, flag, log,
  log_monthly,
}
import ./samples { Terms, half_rate, hourly, last_four, monthly, rolling }

with scenarios
with Keys, keys.KeyChecks = fake_keys()

// February's true rate and shortfall for her first client, and whether it's below the target.
fn february(me: TestClient) -> Text {
  fields(me.get("/clients/1/months"), "months.11", ["true_rate", "shortfall", "below_target"])
}

fn chase_for_three_months(me: TestClient, minutes: Int) {
  for month in last_four[1..] { log(me, 1, "{month}-06 09:00", minutes, billable: false) }
}

// ## One month

test "a client's month is judged on all of their contracts, and nobody else's" {
  with_server(() => {
    ann = ann_with_three_clients()
    months = ann.get("/clients/1/months?from=2026-10&to=2026-11")
    expect months.text_at("months.0.month") == "2026-10" and months.int_at("months.size") == 2
    expect months.json_at("months.0.true_rate") == "80.00"
    expect [0, 1].map(at => months.json_at("months.{at}.below_target")) == ["true", "false"]

    log(ann, add_contract(ann, 1, Terms { ..hourly, rate: 350 }), "2026-10-07 09:00", 60)
    expect ann.get("/clients/1/months?from=2026-10").json_at("months.0.below_target") == "false"
    expect ann.get("/clients/9/months").status() == 404
  })
}

test "a client who pays the target rate on several contracts isn't flagged for their rounding" {
  with_server(() => {
    at_target = Terms { ..hourly, rate: 100 }
    ann = ann_with(at_target)
    for _ in 0..2 { _ = add_contract(ann, 1, at_target) }
    for month in ["2026-12", "2027-01", "2027-02"] {
      for contract in 1..=3 { log(ann, contract, "{month}-0{contract} 09:00", 50) }  // 83.33 each
    }

    below_target = "months.0.below_target"
    expect ann.get("/ranking").json_at("clients.0.true_rate") == "100.00"
    expect flag(ann) == (0, "false")
    expect ann.get("/clients/1/months?from=2027-02").json_at(below_target) == "false"

    correct(ann, "/me", `{"target_rate":100.01}`)
    expect flag(ann) == (3, "true")
    expect ann.get("/clients/1/months?from=2027-02").json_at(below_target) == "true"
  })
}

// ## Runs of months

test "a client is flagged once a third bad month is over, by the freelancer's own clock" {
  with_server(() => {
    ann = ann_with(monthly)
    for month in ["2026-11", "2027-01", "2027-02", "2027-03"] {
      log(ann, 1, "{month}-01 00:00", 601, billable: false)
    }

    log(ann, 1, "2026-12-01 09:00", 600)  // This is exactly the target rate.
    expect flag(ann) == (2, "false")

    move_clock(day * 31)  // To 09:00 UTC on April 1
    expect flag(ann) == (3, "true")
    expect flag(ann, "?from=2027-04&to=2027-04") == (3, "true")
    expect flag(ann, "?to=2027-02") == (2, "false")

    correct(ann, "/me", `{"time_zone":"Pacific/Honolulu"}`)
    expect flag(ann) == (2, "false")
    correct(ann, "/me", `{"months_to_flag":2}`)
    expect flag(ann) == (2, "true")
    correct(ann, "/me", `{"target_rate":99}`)
    expect flag(ann) == (0, "false")
  })
}

test "idle months neither clear a flag nor add to it" {
  with_server(() => {
    ann = ann_with(half_rate, "2026-08")
    log_monthly(ann, ["2026-08", "2026-09", "2026-10", "2027-01"], 60)
    expect flag(ann, "?to=2026-12") == (3, "true")
    expect flag(ann) == (4, "true")
    expect flag(ann, "?from=2027-02") == (4, "true")
    expect ann.get("/clients/1/months?from=2026-11").json_at("months.0.below_target") == "false"
  })
}

test "an idle month ends a run that's too short to flag" {
  with_server(() => {
    ann = ann_with(half_rate, "2026-10")
    log_monthly(ann, ["2026-10", "2026-11", "2027-01", "2027-02"], 60)
    expect flag(ann, "?to=2026-12") == (0, "false")
    expect flag(ann) == (2, "false")
  })
}

test "a month that none of the client's own contracts covers clears a flag" {
  with_server(() => {
    ann = ann_with(half_rate, "2026-11")
    log_monthly(ann, ["2026-11", "2026-12", "2027-01"], 60)
    correct(ann, "/contracts/1", `{"last_month":"2027-01"}`)
    _ = add_contract(ann, add_client(ann, "Bolt"), hourly)
    next = add_contract(ann, 1, hourly, "2027-03")
    expect flag(ann, "?to=2027-01") == (3, "true")
    expect flag(ann) == (0, "false")

    correct(ann, "/contracts/{next}", `{"first_month":"2027-02"}`)
    expect flag(ann) == (3, "true")
  })
}

test "a month with a fee and no time clears a flag" {
  with_server(() => {
    ann = ann_with(Terms { ..monthly, monthly_fee: 500, rollover_months: none }, "2026-11")
    log_monthly(ann, ["2026-11", "2026-12", "2027-01"], 600)
    expect flag(ann, "?to=2027-01") == (3, "true")
    expect flag(ann) == (0, "false")
  })
}

// ## Prepaid minutes

const saving = Terms { ..rolling, rollover_months: 3 }

// November takes no time, and each month since takes an hour more than it includes.
fn ann_catching_up(terms: Terms) -> TestClient {
  ann = ann_with(terms, "2026-11")
  for month in last_four[1..] { log(ann, 1, "{month}-05 09:00", 660) }
  ann
}

test "a client isn't flagged for using prepaid hours" {
  with_server(() => {
    ann = ann_catching_up(saving)
    expect fields(ann.get("/ranking"), "clients.0", ["earned", "true_rate"]) == "4000.00 121.21"
    expect flag(ann) == (0, "false")
    expect february(ann) == "90.91 100.00 false"
  })
}

test "a client who falls short even with their prepaid hours is flagged" {
  (terms, is_chased, true_rate) = each(
    (Terms { ..saving, monthly_fee: 700 }, false, "84.85"),
    (saving, true, "115.94"),
    (Terms { ..saving, overage_rate: 50, rollover_months: 0 }, false, "125.76"),
  )

  with_server(() => {
    ann = ann_catching_up(terms)
    if is_chased { chase_for_three_months(ann, 30) }
    expect ann.get("/ranking").json_at("clients.0.true_rate") == true_rate
    expect flag(ann) == (3, "true")
  })
}

test "one contract's prepaid minutes make up for another's unbilled time, as far as they go" {
  (unbilled, judged) = each((132, "120.00 false"), (133, "121.66 true"))
  with_server(() => {
    ann = ann_with(Terms { ..monthly, monthly_fee: 1200, overage_rate: 120 }, "2026-09")
    log(ann, 1, "2026-10-01 09:00", 660)
    log(ann, add_contract(ann, 1, hourly, "2026-09"), "2026-10-02 09:00", unbilled, billable: false)
    months = ann.get("/clients/1/months?from=2026-10&to=2026-10")
    expect fields(months, "months.0", ["shortfall", "below_target"]) == judged
  })
}

// ## Months with no contract

const dear = Terms { ..hourly, rate: 500 }

test "chasing an invoice after the contract has ended flags nobody, though its time counts" {
  with_server(() => {
    ann = ann_with(dear, "2026-11", last_month: "2026-11")
    log(ann, 1, "2026-11-05 00:00", 1200)
    chase_for_three_months(ann, 5)
    expect ann.get("/ranking").json_at("clients.0.true_rate") == "493.83"
    expect flag(ann) == (0, "false")
    expect february(ann) == "0.00 8.33 false"

    correct(ann, "/contracts/1", `{"last_month":null}`)
    expect flag(ann) == (3, "true")
  })
}

test "chasing a contract before it begins flags nobody" {
  with_server(() => {
    ann = ann_with(dear, "2027-03")
    chase_for_three_months(ann, 5)
    expect ann.get("/ranking").json_at("clients.0.true_rate") == "0.00"
    expect flag(ann) == (0, "false")
  })
}
