// Trying other terms on past work.
import keys
import server/scenarios { Reply }
import ../main { fake_keys, with_server }
import ./helpers {
  ann_with, ann_with_hours_left, ann_with_three_clients, change_terms, charges, fields, log_monthly,
  post_trial,
}
import ./samples { Terms, half_rate, hourly, in_steps_of, last_four, raised }

with scenarios
with Keys, keys.KeyChecks = fake_keys()

// What was earned and the true rate, as they are and then as they'd have been.
fn compared(trial: Reply) -> Text {
  ["actual", "tried"].map(side => fields(trial, side, ["earned", "true_rate"])).join(" ")
}

test "a trial shows what new terms would have paid, and alters nothing" {
  with_server(() => {
    ann = ann_with_hours_left()
    paths = ["/contracts/1", "/entries", "/ranking", "/clients/1/usage/2027-02"]
    before = paths.map(path => ann.get(path).body)
    expect compared(post_trial(ann, raised, "?from=2027-02&to=2027-02"))
      == "1120.00 70.00 1350.00 84.38"
    expect compared(post_trial(ann, raised, "?from=2027-01&to=2027-02"))
      == "2120.00 100.95 2550.00 121.43"
    expect paths.map(path => ann.get(path).body) == before
    expect ann.get("/contracts/1").json_at("changes") == "[]"
    expect charges(ann, ["2027-02"]) == "1120.00"
  })
}

test "a trial overrides the period's changes, but not their rounding unless it has one" {
  with_server(() => {
    ann = ann_with(hourly, "2026-11", rounding: in_steps_of(15))
    log_monthly(ann, last_four, 50)
    change_terms(ann, "2027-01", half_rate, in_steps_of(1))
    (terms, names) = (Terms { ..hourly, rate: 60 }, ["earned", "billed_minutes", "worked_minutes"])
    expect fields(post_trial(ann, terms), "tried", names) == "220.00 220 200"
    expect fields(post_trial(ann, terms, "?from=2027-01"), "tried", names) == "100.00 100 100"
    expect fields(post_trial(ann, terms, rounding: in_steps_of(40)), "tried", names)
      == "320.00 320 200"
  })
}

test "a trial has the ranking's period, and its figures for that contract alone" {
  with_server(() => {
    ann = ann_with_three_clients()
    usual = post_trial(ann, raised)
    expect (usual.text_at("from"), usual.text_at("to")) == ("2026-03", "2027-02")
    expect fields(usual, "actual", ["earned", "spent_minutes", "switches"]) == "5000.00 750 1"

    // The contract hadn't begun.
    nothing = ann.get("/ranking?to=2026-09").json_at("overall")
    expect fields(post_trial(ann, raised, "?to=2026-09"), "actual", ["earned", "true_rate"])
      == "0.00 null"
    for side in ["actual", "tried"] {
      expect post_trial(ann, raised, "?to=2026-09").json_at(side) == nothing
    }

    for query in ["to=2027-04", "from=2027-02&to=2027-01", "from=1999-12", "to=soon"] {
      expect post_trial(ann, raised, "?{query}").status() == 400
    }
  })
}
