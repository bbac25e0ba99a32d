// A ranking's order, period and figures.
import keys
import server/scenarios { TestClient, day, move_clock }
import ../main { fake_keys, with_server }
import ./helpers {
  add_client, add_contract, add_freelancer, ann_with, ann_with_three_clients, as_client, column,
  correct, log,
}
import ./samples { Amount, Terms, half_rate, hourly, monthly, project }

with scenarios
with Keys, keys.KeyChecks = fake_keys()

test "the largest client is ranked below one that pays more for each hour spent" {
  with_server(() => {
    ranking = ann_with_three_clients().get("/ranking?from=2026-10&to=2026-10")
    expect [0, 1, 2].map(at => ranking.text_at("clients.{at}.name")) == ["Bolt", "Acme", "Idle"]
    expect ranking.json_at("clients.0.true_rate") == "120.00"
    expect ranking.json_at("clients.1").contains(
      `"true_rate":80.00,"billed_rate":100.00,"break_even_rate":125.00,"shortfall":250.00,`
        + `"earned":1000.00,"spent_minutes":750,"worked_minutes":735,"unbilled_minutes":135,`
        + `"billed_minutes":600,"switches":1,"switching_minutes":15`
    )
    expect ranking.json_at("clients.2.true_rate") == "null"
    expect ranking.json_at("overall.earned") == "1240.00"
    expect ranking.int_at("overall.spent_minutes") == 870
  })
}

test "clients, contracts and kinds that paid and took no time are ranked first" {
  with_server(() => {
    ann = add_freelancer("ann")
    for name in ["A", "B", "C", "D"] { _ = add_client(ann, name) }
    log(ann, add_contract(ann, 2, half_rate, "2027-02"), "2027-02-05 09:00", 60)
    _ = add_contract(ann, 3, Terms { ..monthly, monthly_fee: 500 }, "2027-02")
    _ = add_contract(ann, 4, Terms { ..monthly, monthly_fee: 900 }, "2027-02")

    ranking = ann.get("/ranking")
    expect column(ranking, "clients", "name") == `"C" "D" "B" "A"`
    expect column(ranking, "clients", "true_rate") == "null null 50.00 null"
    expect column(ranking, "kinds", "kind") == `"retainer" "hourly"`

    // These are B's contracts 4 and 5.
    for fee in [1, 2] {
      _ = add_contract(ann, 2, Terms { ..monthly, monthly_fee: Amount(fee) }, "2027-02")
    }

    expect column(ann.get("/ranking"), "clients.2.contracts", "id") == "4 5 1"
  })
}

test "a ranking covers the last twelve finished months, unless it's asked for others" {
  with_server(() => {
    ann = ann_with(monthly)
    usual = ann.get("/ranking")
    expect (usual.text_at("from"), usual.text_at("to")) == ("2026-03", "2027-02")
    expect usual.json_at("overall.earned") == "5000.00"
    expect ann.get("/ranking?from=2027-02&to=2027-03").json_at("overall.earned") == "2000.00"
    expect ann.get("/ranking?to=2000-02").text_at("from") == "2000-01"
    for query in ["to=2027-04", "from=2027-02&to=2027-01", "from=1999-12", "to=soon"] {
      expect ann.get("/ranking?{query}").status() == 400
    }
  })
}

test "kinds of contract are compared, and each has a price that would meet the target" {
  with_server(() => {
    ann = ann_with_three_clients()
    log(ann, add_contract(ann, 1, project), "2026-10-07 09:00", 120)
    log(ann, 3, "2026-10-07 11:00", 60, billable: false)
    _ = add_contract(ann, 1, hourly)  // It has nothing to show.
    october = "/ranking?from=2026-10&to=2026-10"

    ranking = ann.get(october)
    expect [0, 1, 2].map(at => ranking.text_at("kinds.{at}.kind"))
      == ["hourly", "retainer", "fixed"]
    expect ranking.json_at("kinds.2.true_rate") == "60.00"  // A fifth of 900, in three hours
    expect ranking.int_at("clients.1.contracts.size") == 2
    expect ranking.json_at("clients.0.contracts.0.break_even_rate") == "100.00"
    expect ranking.json_at("clients.1.contracts.0.break_even_fee") == "1250.00"

    // 3 hours, and 8 to go
    expect ranking.json_at("clients.1.contracts.1.break_even_fee") == "1100.00"

    correct(ann, "/contracts/3", `{"last_month":"2026-10"}`)
    finished = ann.get(october)  // The whole fee is now earned, which puts Acme first.
    expect finished.json_at("clients.0.contracts.0.break_even_fee") == "300.00"

    for (id, price) in [(1, `"monthly_fee":1250`), (2, `"rate":100`), (3, `"fee":300`)] {
      correct(ann, "/contracts/{id}", `{"terms":{` + price + "}}")
    }

    repriced = ann.get(october)
    for at in 0..3 { expect repriced.json_at("kinds.{at}.true_rate") == "100.00" }
  })
}

test "a retainer's break-even fee allows for its overage, and for only its own months" {
  with_server(() => {
    ann = ann_with(monthly)
    log(ann, 1, "2026-10-05 00:00", 1200)  // 900 of overage, and 2,000 at the target rate
    log(ann, 1, "2026-09-05 09:00", 60, billable: false)
    expect ann.get("/ranking?to=2026-11").json_at("clients.0.contracts.0.break_even_fee")
      == "600.00"
    expect not ann.get("/ranking?to=2026-09").contains("break_even_fee")
  })
}

// ## Unfinished projects

// It's a tenth done, at 50 an hour, and the present month is its last.
fn ann_with_a_late_project() -> TestClient {
  ann = ann_with(Terms { ..project, fee: 5000, estimated_minutes: 6000 })
  correct(ann, "/contracts/1", `{"first_month":"2026-12","last_month":"2027-03"}`)
  for month in ["2026-12", "2027-01", "2027-02"] { log(ann, 1, "{month}-05 09:00", 200) }
  ann
}

// What it has earned, its true rate and its break-even fee, and then its client's flag.
fn project_figures(me: TestClient) -> Text {
  ranking = me.get("/ranking")
  ["earned", "true_rate", "contracts.0.break_even_fee", "months_below_target", "underpaying"]
    .map(field => ranking.json_at("clients.0.{field}"))
    .join(" ")
}

const by_estimate: Str = "500.00 50.00 10000.00 3 true"
const as_finished: Str = "5000.00 500.00 1000.00 0 false"

test "a project goes by its estimate until its last month is over, by the freelancer's own clock" {
  with_server(() => {
    ann = ann_with_a_late_project()
    expect project_figures(ann) == by_estimate
    expect as_client(ann, 1).get("/usage/2027-03").json_at("charge") == "5000.00"

    move_clock(day * 31)  // To 09:00 UTC on April 1
    expect project_figures(ann) == as_finished
    correct(ann, "/me", `{"time_zone":"Pacific/Honolulu"}`)
    expect project_figures(ann) == by_estimate
  })
}

test "an earlier last month or a lower estimate shows a project's final figures at once" {
  correction = each(`{"last_month":"2027-02"}`, `{"terms":{"estimated_minutes":600}}`)
  with_server(() => {
    ann = ann_with_a_late_project()
    correct(ann, "/contracts/1", correction)
    expect project_figures(ann) == as_finished
  })
}
