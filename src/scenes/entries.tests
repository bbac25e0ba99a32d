// Logging time.
import keys
import tasks
import server/scenarios
import ../main { fake_keys, with_server }
import ./helpers { add_client, add_contract, ann_with, correct, log, post_contract, post_entry }
import ./samples { hourly, monthly, project }

with scenarios
with Keys, keys.KeyChecks = fake_keys()

test "entries are listed in order of time, and can be corrected or deleted" {
  with_server(() => {
    ann = ann_with(hourly)
    other = add_contract(ann, 1, project)
    log(ann, 1, "2026-10-06 09:00", 30)
    log(ann, 1, "2026-10-05 14:00", 45)
    log(ann, other, "2026-10-05 09:00", 60)
    correct(ann, "/entries/1", `{"start":"09:15","billable":false,"note":"A call"}`)
    expect ann.get("/entries").json_at("items.2")
      == `{"id":1,"contract_id":1,"day":"2026-10-06",`
        + `"start":"09:15:00","minutes":30,"billable":false,"note":"A call"}`
    expect ann.get("/entries?to=2026-10-05").int_at("items.size") == 2
    expect ann.get("/entries?from=2026-10-06").int_at("items.size") == 1
    expect ann.get("/entries?contract_id={other}").int_at("items.size") == 1
    expect ann.get("/entries?after={ann.get("/entries?limit=1").text_at("next")}")
        .int_at("items.0.id")
      == 2

    expect ann.delete("/contracts/{other}").text_at("code") == "in_use"
    expect ann.delete("/entries/3").status() == 204
    expect ann.delete("/contracts/{other}").status() == 204
  })
}

test "a minute is logged once, within a day that has come" {
  with_server(() => {
    ann = ann_with(hourly)
    log(ann, 1, "2026-10-05 09:00", 60)
    log(ann, 1, "2026-10-05 10:00", 840)
    expect post_entry(ann, 1, "2026-10-05 08:00", 61).text_at("code") == "overlap"
    expect ann.patch("/entries/1", `{"minutes":61}`).text_at("code") == "overlap"
    expect ann.patch("/entries/2", `{"minutes":841}`).status() == 400
    expect post_entry(ann, 1, "2026-10-06 09:00:30", 1).status() == 400

    expect post_entry(ann, 1, "2027-03-02 09:00", 60).text_at("code") == "in_future"
    log(ann, 1, "2027-03-01 08:00", 60)
    correct(ann, "/me", `{"time_zone":"Pacific/Honolulu"}`)  // It's still February there.
    expect post_entry(ann, 1, "2027-03-01 07:00", 60).text_at("code") == "in_future"
  })
}

test "only unbilled time can be outside a contract's months" {
  with_server(() => {
    ann = ann_with(hourly)
    expect post_entry(ann, 1, "2026-09-30 09:00", 60).status() == 409
    pitch = post_entry(ann, 1, "2026-09-30 09:00", 60, billable: false).int_at("id")
    expect ann.patch("/entries/{pitch}", `{"billable":true}`).status() == 409

    log(ann, 1, "2026-10-01 09:00", 60)
    log(ann, 1, "2026-11-30 09:00", 60)
    expect ann.patch("/contracts/1", `{"first_month":"2026-11"}`).status() == 409
    expect ann.patch("/contracts/1", `{"last_month":"2026-10"}`).status() == 409
    correct(ann, "/contracts/1", `{"last_month":"2026-11"}`)
    expect post_entry(ann, 1, "2026-12-01 09:00", 60).status() == 409
  })
}

test "of requests that race for the same minutes, or with the contract's end, only one wins" {
  with_server(() => {
    ann = ann_with(hourly)
    simulate(only: [], () => {
      replies = tasks.map_index(3, i => post_entry(ann, 1, "2026-10-05 09:0{i}", 60))
      expect replies.map(reply => reply.status()).sorted() == [201, 409, 409]
      expect replies.all(reply => reply.status() == 201 or reply.text_at("code") == "overlap")

      outcome = tasks.all(
        () => post_entry(ann, 1, "2026-11-05 09:00", 60).status(),
        () => ann.patch("/contracts/1", `{"last_month":"2026-10"}`).status(),
      )
      expect outcome is (201, 409) | (409, 200)
    })
  })
}

test "a delete that races with a new entry or contract leaves neither without its parent" {
  with_server(() => {
    ann = ann_with(hourly)
    bolt = add_client(ann, "Bolt")
    simulate(only: [], () => {
      entry = tasks.all(
        () => post_entry(ann, 1, "2026-10-05 09:00", 60).status(),
        () => ann.delete("/contracts/1").status(),
      )
      contract = tasks.all(
        () => post_contract(ann, bolt, monthly).status(),
        () => ann.delete("/clients/{bolt}").status(),
      )
      expect entry is (201, 409) | (404, 204) and contract is (201, 409) | (404, 204)

      ranking = ann.get("/ranking?from=2026-10&to=2026-10")
      expect ranking.int_at("overall.worked_minutes") == if entry.0 == 201 { 60 } else { 0 }
      expect ranking.int_at("clients.size") == if contract.0 == 201 { 2 } else { 1 }
    })
  })
}
