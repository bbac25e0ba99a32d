// What the server's tests share.
import json
import server/scenarios { Reply, TestClient, as_user }

// ## Callers

pub const admin_token: Str = "the admin's token for tests"

pub fn with_token(name: Str, token: Str) -> TestClient {
  as_user(name).with_header("authorization", "Bearer {token}")
}

pub fn admin() -> TestClient { with_token("admin", admin_token) }

// Her target is 100 an hour, a switch costs 15 minutes, and three bad months flag a client.
pub fn add_freelancer(name: Str) -> TestClient {
  body = json.object().put("name", name).put("target_rate", 100).finish()
  with_token(name, admin().post("/freelancers", body).text_at("token"))
}

pub fn as_client(me: TestClient, id: Int, name: Str = "client") -> TestClient {
  with_token(name, me.post("/clients/{id}/token", "").text_at("token"))
}

// ## Samples

pub const hourly: Str = `{"kind":"hourly","rate":120}`
pub const half_rate: Str = `{"kind":"hourly","rate":50}`
pub const project: Str = `{"kind":"fixed","fee":900,"estimated_minutes":600}`

// Ten hours a month, which roll over for one more.
pub const monthly: Str = `{"kind":"retainer","monthly_fee":1000,"included_minutes":600,"overage_rate":90,"rollover_months":1}`

pub const rolling: Str = `{"kind":"retainer","monthly_fee":1000,"included_minutes":600,"overage_rate":120,"rollover_months":2}`
pub const raised: Str = `{"kind":"retainer","monthly_fee":1200,"included_minutes":600,"overage_rate":150,"rollover_months":2}`

pub const last_four: [Str] = ["2026-11", "2026-12", "2027-01", "2027-02"]

// ## Requests

pub fn add_client(me: TestClient, name: Str) -> Int {
  me.post("/clients", json.object().put("name", name).finish()).int_at("id")
}

pub fn contract_json(terms: Str, first_month: Str = "2026-10") -> Text {
  `{"title":"Work","first_month":"` + first_month + `","terms":` + terms + "}"
}

pub fn add_contract(me: TestClient, client: Int, terms: Str, first_month: Str = "2026-10") -> Int {
  me.post("/clients/{client}/contracts", contract_json(terms, first_month)).int_at("id")
}

// `at` is a day and a start, as in "2026-10-05 09:00".
pub fn try_log(
  me: TestClient,
  contract: Int,
  at: Str,
  minutes: Int,
  billable: Bool = true,
) -> Reply {
  entry = json.object().put("contract_id", contract).put("day", at[..10]).put("start", at[11..])
  me.post("/entries", entry.put("minutes", minutes).put("billable", billable).finish())
}

pub fn log(me: TestClient, contract: Int, at: Str, minutes: Int, billable: Bool = true) {
  expect try_log(me, contract, at, minutes, billable).status() == 201
}

pub fn change(me: TestClient, path: Str, body: Str) { expect me.patch(path, body).status() == 200 }

pub fn put_change(me: TestClient, month: Str, terms: Str, contract: Int = 1) -> Reply {
  me.put("/contracts/{contract}/changes/{month}", `{"terms":` + terms + "}")
}

pub fn change_from(me: TestClient, month: Str, terms: Str) {
  expect put_change(me, month, terms).status() == 200
}

pub fn try_terms(me: TestClient, terms: Str, query: Str = "", contract: Int = 1) -> Reply {
  me.post("/contracts/{contract}/trial{query}", `{"terms":` + terms + "}")
}

// ## Accounts to start from

// A freelancer who has one client, with one contract. All three have the id 1.
pub fn ann_with(terms: Str) -> TestClient {
  ann = add_freelancer("ann")
  expect add_contract(ann, add_client(ann, "Acme"), terms) == 1
  ann
}

// Her one contract begins in `first_month`.
pub fn ann_from(first_month: Str, terms: Str) -> TestClient {
  ann = add_freelancer("ann")
  expect add_contract(ann, add_client(ann, "Acme"), terms, first_month) == 1
  ann
}

// Her one contract begins with the first of these months, and takes `minutes` in each.
pub fn ann_working(terms: Str, minutes: Int, months: [Str]) -> TestClient {
  ann = add_freelancer("ann")
  contract = add_contract(ann, add_client(ann, "Acme"), terms, months[0])
  for month in months { log(ann, contract, "{month}-05 09:00", minutes) }
  ann
}

// Acme's retainer brings in the most, but Acme breaks up Bolt's days with calls that aren't billed.
pub fn ann_with_three_clients() -> TestClient {
  ann = ann_with(monthly)
  bolt = add_contract(ann, add_client(ann, "Bolt"), hourly)
  change(ann, "/contracts/{bolt}", `{"rounding":{"increment_minutes":30}}`)
  _ = add_client(ann, "Idle")

  log(ann, 1, "2026-10-05 08:00", 600)
  log(ann, bolt, "2026-10-06 13:00", 55)  // It's logged first, but worked last.
  log(ann, bolt, "2026-10-06 09:00", 50)
  log(ann, 1, "2026-10-06 10:00", 135, billable: false)
  ann
}

// January leaves 300 minutes, and February needs 60 more than it then has.
pub fn ann_with_hours_left() -> TestClient {
  ann = ann_from("2027-01", rolling)
  log(ann, 1, "2027-01-05 00:00", 300)
  log(ann, 1, "2027-02-05 00:00", 960)
  ann
}

// ## Reading replies

// Some fields of one record in a reply, as JSON.
pub fn fields(reply: Reply, record: Str, names: [Str]) -> Text {
  names.map(name => reply.json_at("{record}.{name}")).join(" ")
}

// One field of each line in a list, as JSON.
pub fn column(ranking: Reply, list: Str, field: Str) -> Text {
  List
    .filled_by(ranking.int_at("{list}.size"), at => ranking.json_at("{list}.{at}.{field}"))
    .join(" ")
}

pub fn charges(me: TestClient, months: [Str]) -> Text {
  months.map(month => me.get("/clients/1/usage/{month}").json_at("charge")).join(" ")
}

pub fn flag(me: TestClient, query: Str = "") -> (Int, Text) {
  ranking = me.get("/ranking{query}")
  (ranking.int_at("clients.0.months_below_target"), ranking.json_at("clients.0.underpaying"))
}
