// What a client, or another freelancer, can't learn (NOTES.md, rule 6).
import json
import keys
import server/scenarios { Reply, TestClient, anonymous }
import server/two_worlds
import ../main { fake_keys, with_server }
import ./helpers {
  add_client, add_contract, add_freelancer, ann_with, as_client, change_terms, correct, log,
  post_trial, put_change,
}
import ./samples { Terms, half_rate, hourly, monthly, project }

with scenarios
with Keys, keys.KeyChecks = fake_keys()

test "only a contract's own freelancer sees its changes, makes them or tries terms" {
  with_server(() => {
    ann = ann_with(hourly)
    change_terms(ann, "2027-02", half_rate)
    for (other, status) in [(as_client(ann, 1), 403), (add_freelancer("bo"), 404)] {
      expect other.get("/contracts/1").status() == status
      expect put_change(other, "2027-01", monthly).status() == status
      expect post_trial(other, monthly).status() == status
      expect other.delete("/contracts/1/changes/2027-02").status() == status
    }
  })
}

test "nothing that's private changes what a client sees" {
  with_server(() => {
    ann = ann_with(monthly)
    for terms in [hourly, project] { _ = add_contract(ann, 1, terms) }
    for contract in 1..=3 { log(ann, contract, "2026-10-05 1{contract}:00", 20) }
    acme = as_client(ann, 1)
    seen = acme.get("/usage/2026-10")
    expect seen.json_at("charge") == "1040.00"
    var hers = ann.get("/clients/1/usage/2026-10").body
    for id in 1..=3 { hers = hers.replace(`"contract_id":` + "{id},", "") }
    expect seen.body == hers and not seen.contains("contract_id")

    for contract in 1..=3 {
      log(ann, contract, "2026-10-06 1{contract}:00", 50, billable: false)
    }

    log(ann, add_contract(ann, add_client(ann, "Bolt"), hourly), "2026-10-05 11:30", 20)
    correct(ann, "/entries/1", `{"note":"Rude again"}`)
    correct(ann, "/me", `{"target_rate":500,"switch_minutes":60}`)
    expect acme.get("/usage/2026-10").body == seen.body
  })
}

// Acme has contracts 1 to 3, and a first entry. None of this is any of Acme's business.
fn do_private_things(ann: TestClient) -> Reply {
  for contract in 1..=3 {
    log(ann, contract, "2026-10-0{contract} 09:00", 700, billable: false)
  }

  log(ann, 1, "2026-09-05 09:00", 60, billable: false)
  correct(ann, "/entries/1", `{"note":"Rude again"}`)
  correct(ann, "/clients/1", `{"name":"The slow payer"}`)

  // Next month
  halved = Terms {
    ..monthly,
    included_minutes: 300,
    rollover_months: none,
    rollover_cap_minutes: 0,
  }

  change_terms(ann, "2027-04", halved)

  bolt = add_contract(ann, add_client(ann, "Bolt"), monthly)
  log(ann, bolt, "2026-10-05 11:30", 20)  // Acme then bears a switch.
  correct(ann, "/me", `{"target_rate":5000,"switch_minutes":60,"months_to_flag":1}`)
  ann.patch("/me", `{"time_zone":"Pacific/Honolulu"}`)  // It's still February there.
}

// This plays the scene with the secret and without it, and has the outsiders call every route.
test "no reply or refusal tells a client anything that's private" {
  set_time_limit(5m)
  two_worlds.run(with_server, worlds => {
    ann = ann_with(monthly)
    for terms in [hourly, project] { _ = add_contract(ann, 1, terms) }
    for contract in 1..=3 { log(ann, contract, "2026-10-05 1{contract}:00", 20) }
    acme = as_client(ann, 1, "acme")
    _ = worlds.secretly(owner: ann, outsiders: [acme, anonymous()], () => do_private_things(ann))

    // This one's id depends on how many contracts came before it.
    log(ann, add_contract(ann, 1, hourly), "2026-10-07 09:00", 30)
    expect acme.get("/usage/2026-10").json_at("charge") == "1100.00"
    expect put_change(acme, "2027-04", monthly).status() == 403
    worlds.also_get(["2026-09", "2026-11", "2027-03", "2027-04"].map(month => "/usage/{month}"))
  })
}

fn do_business(ann: TestClient, client: Str, terms: Terms, at: Str, minutes: Int) -> Reply {
  id = add_client(ann, client)
  log(ann, add_contract(ann, id, terms), at, minutes)
  ann.patch(
    "/me",
    json.object().put("name", "Ann of {client}").put("target_rate", minutes).finish(),
  )
}

// Ann adds as many rows in one world as in the other, since a new row's id counts everyone's rows
// before it (NOTES.md). All else differs. In the first, she has the name and the time that Bo uses.
test "no reply or refusal tells a freelancer what another's rows hold" {
  set_time_limit(5m)
  two_worlds.run(with_server, worlds => {
    (ann, bo) = (add_freelancer("ann"), add_freelancer("bo"))
    _ = worlds.secretly_either(
      owner: ann,
      outsiders: [bo],
      () => do_business(ann, "Acme", monthly, "2026-10-05 09:00", 700),
      () => do_business(ann, "Bolt", project, "2026-12-01 14:00", 20),
    )

    log(bo, add_contract(bo, add_client(bo, "Acme"), hourly), "2026-10-05 10:00", 60)
    expect bo.get("/ranking").json_at("overall.true_rate") == "120.00"
    expect [1, 2].map(id => put_change(bo, "2026-11", half_rate, contract: id).status())
      == [404, 200]
  })
}
