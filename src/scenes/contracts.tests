// Adding, correcting and deleting contracts.
import json
import keys
import server/scenarios
import ../main { fake_keys, with_server }
import ./helpers {
  add_client, add_contract, add_freelancer, ann_with, as_client, correct, post_contract,
}
import ./samples { Terms, hourly, monthly, project }

with scenarios
with Keys, keys.KeyChecks = fake_keys()

test "a contract of each kind is kept, and can be corrected or ended" {
  with_server(() => {
    ann = add_freelancer("ann")
    acme = add_client(ann, "Acme")
    for terms in [hourly, project, monthly] { _ = add_contract(ann, acme, terms) }
    correct(ann, "/contracts/1", `{"rounding":{"increment_minutes":15},"terms":{"rate":125}}`)
    correct(ann, "/contracts/1", `{"last_month":"2026-10"}`)

    listed = ann.get("/clients/{acme}/contracts")
    expect listed.json_at("items.0")
      == `{"id":1,"client_id":1,"title":"Work",`
        + `"terms":{"kind":"hourly","rate":125.00},"rounding":{"increment_minutes":15,"direction":"up"},`
        + `"first_month":"2026-10","last_month":"2026-10","changes":[]}`
    expect listed.text_at("items.1.terms.kind") == "fixed"
    expect listed.int_at("items.2.terms.rollover_months") == 1
  })
}

test "terms that make no sense are refused" {
  with_server(() => {
    ann = add_freelancer("ann")
    acme = add_client(ann, "Acme")
    for bad in [
      Terms { kind: "barter" },
      Terms { kind: "hourly", fee: 100 },
      Terms { ..hourly, rate: 100_000_000.01 },
    ] {
      expect post_contract(ann, acme, bad).status() == 400
    }

    expect post_contract(ann, acme, hourly, "1999-12").status() == 400

    id = add_contract(ann, acme, hourly)
    expect ann.patch("/contracts/{id}", `{"last_month":"2026-09"}`).status() == 400
    expect ann.patch("/contracts/{id}", `{"rounding":{"increment_minutes":0}}`).status() == 400
  })
}

test "a contract's kind can't be changed" {
  with_server(() => {
    ann = ann_with(hourly)
    clearing_the_rate: Text = `{"kind":"fixed","fee":900,"estimated_minutes":600,"rate":null}`
    for terms in [json.encode(project), json.encode(monthly), clearing_the_rate] {
      expect ann.patch("/contracts/1", `{"terms":` + terms + "}").status() == 400
    }
  })
}

test "neither a new contract nor a correction can set changes" {
  with_server(() => {
    ann = ann_with(hourly)
    new =
      `{"title":"Work","first_month":"2026-10","terms":{"kind":"hourly","rate":120},"changes":[]}`
    expect ann.post("/clients/1/contracts", new).status() == 400
    expect ann.patch("/contracts/1", `{"changes":[]}`).status() == 400
  })
}

test "a client can't be deleted before their contracts" {
  with_server(() => {
    ann = add_freelancer("ann")
    acme = add_client(ann, "Acme")
    id = add_contract(ann, acme, hourly)
    expect ann.delete("/clients/{acme}").text_at("code") == "in_use"
    expect ann.delete("/contracts/{id}").status() == 204
    expect ann.delete("/clients/{acme}").status() == 204
  })
}

test "deleting a retainer erases its fees, and deleting its client ends their token" {
  with_server(() => {
    ann = ann_with(Terms { ..monthly, monthly_fee: 1200, overage_rate: 120 }, "2026-09")
    october = "/ranking?from=2026-10&to=2026-10"
    expect ann.get(october).json_at("overall.earned") == "1200.00"
    expect ann.get("{october}&colour=red").body == ann.get(october).body

    expect ann.delete("/contracts/1").status() == 204
    expect ann.get(october).json_at("overall.earned") == "0.00"
    expect ann.get("/clients/1/usage/2026-10").int_at("contracts.size") == 0

    acme = as_client(ann, 1)
    expect acme.get("/usage/2026-10").status() == 200
    expect ann.delete("/clients/1").status() == 204
    expect acme.get("/usage/2026-10").status() == 401
  })
}
