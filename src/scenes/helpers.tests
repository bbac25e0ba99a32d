// What the server's tests share.
import json { Json }
import server/scenarios { Reply, TestClient, as_user }
import ./samples { Rounding, Terms, hourly, monthly, rolling }

// ## Callers

pub const admin_token: Str = "the admin's token for tests"

pub fn with_token(name: Str, token: Str) -> TestClient {
  as_user(name).with_header("authorization", "Bearer {token}")
}

pub fn admin() -> TestClient { with_token("admin", admin_token) }

// Her target is 100 an hour, a switch costs 15 minutes, and three bad months flag a client.
pub fn add_freelancer(name: Str) -> TestClient {
  body = json.object().put("name", name).put("target_rate", 100).finish()
  with_token(name, admin().post("/freelancers", body).text_at("token"))
}

pub fn as_client(me: TestClient, id: Int, name: Str = "client") -> TestClient {
  with_token(name, me.post("/clients/{id}/token", "").text_at("token"))
}

// ## Requests
// Those that are named after a method return the reply. The rest expect to succeed.

pub fn add_client(me: TestClient, name: Str) -> Int {
  me.post("/clients", json.object().put("name", name).finish()).int_at("id")
}

data NewContract is Json {
  title: Text = "Work",
  terms: Terms,
  first_month: Text,
  last_month: Text?,
  rounding: Rounding?,
}

pub fn post_contract(
  me: TestClient,
  client: Int,
  terms: Terms,
  first_month: Str = "2026-10",
  last_month: Str? = none,
  rounding: Rounding? = none,
) -> Reply {
  body = json.encode(NewContract { terms, first_month, last_month, rounding })
  me.post("/clients/{client}/contracts", body)
}

pub fn add_contract(
  me: TestClient,
  client: Int,
  terms: Terms,
  first_month: Str = "2026-10",
  last_month: Str? = none,
  rounding: Rounding? = none,
) -> Int {
  post_contract(me, client, terms, first_month, last_month, rounding).int_at("id")
}

// `at` is a day and a start, as in "2026-10-05 09:00".
pub fn post_entry(
  me: TestClient,
  contract: Int,
  at: Str,
  minutes: Int,
  billable: Bool = true,
) -> Reply {
  entry = json.object().put("contract_id", contract).put("day", at[..10]).put("start", at[11..])
  me.post("/entries", entry.put("minutes", minutes).put("billable", billable).finish())
}

pub fn log(me: TestClient, contract: Int, at: Str, minutes: Int, billable: Bool = true) {
  expect post_entry(me, contract, at, minutes, billable).status() == 201
}

// Logs `minutes` on her first contract in each of the months.
pub fn log_monthly(me: TestClient, months: [Str], minutes: Int) {
  for month in months { log(me, 1, "{month}-05 09:00", minutes) }
}

pub fn correct(me: TestClient, path: Str, body: Str) { expect me.patch(path, body).status() == 200 }

data NewTerms is Json { terms: Terms, rounding: Rounding? }

pub fn put_change(
  me: TestClient,
  month: Str,
  terms: Terms,
  rounding: Rounding? = none,
  contract: Int = 1,
) -> Reply {
  me.put("/contracts/{contract}/changes/{month}", json.encode(NewTerms { terms, rounding }))
}

pub fn change_terms(me: TestClient, month: Str, terms: Terms, rounding: Rounding? = none) {
  expect put_change(me, month, terms, rounding).status() == 200
}

pub fn post_trial(
  me: TestClient,
  terms: Terms,
  query: Str = "",
  rounding: Rounding? = none,
  contract: Int = 1,
) -> Reply {
  me.post("/contracts/{contract}/trial{query}", json.encode(NewTerms { terms, rounding }))
}

// ## Accounts to start from

// A freelancer who has one client, with one contract. All three have the id 1.
pub fn ann_with(
  terms: Terms,
  first_month: Str = "2026-10",
  last_month: Str? = none,
  rounding: Rounding? = none,
) -> TestClient {
  ann = add_freelancer("ann")
  expect add_contract(ann, add_client(ann, "Acme"), terms, first_month, last_month, rounding) == 1
  ann
}

// Acme's retainer brings in the most, but Acme breaks up Bolt's days with calls that aren't billed.
pub fn ann_with_three_clients() -> TestClient {
  ann = ann_with(monthly)
  bolt = add_contract(ann, add_client(ann, "Bolt"), hourly)
  correct(ann, "/contracts/{bolt}", `{"rounding":{"increment_minutes":30}}`)
  _ = add_client(ann, "Idle")

  log(ann, 1, "2026-10-05 08:00", 600)
  log(ann, bolt, "2026-10-06 13:00", 55)  // It's logged first, but worked last.
  log(ann, bolt, "2026-10-06 09:00", 50)
  log(ann, 1, "2026-10-06 10:00", 135, billable: false)
  ann
}

// January leaves 300 minutes, and February needs 60 more than it then has.
pub fn ann_with_hours_left() -> TestClient {
  ann = ann_with(rolling, "2027-01")
  log(ann, 1, "2027-01-05 00:00", 300)
  log(ann, 1, "2027-02-05 00:00", 960)
  ann
}

// ## Reading replies

// Some fields of one record in a reply, as JSON.
pub fn fields(reply: Reply, record: Str, names: [Str]) -> Text {
  names.map(name => reply.json_at("{record}.{name}")).join(" ")
}

// One field of each line in a list, as JSON.
pub fn column(reply: Reply, list: Str, field: Str) -> Text {
  List.filled_by(reply.int_at("{list}.size"), at => reply.json_at("{list}.{at}.{field}")).join(" ")
}

// What her first client is charged in each month.
pub fn charges(me: TestClient, months: [Str]) -> Text {
  months.map(month => me.get("/clients/1/usage/{month}").json_at("charge")).join(" ")
}

// The top client's `months_below_target` and `underpaying`.
pub fn flag(me: TestClient, query: Str = "") -> (Int, Text) {
  ranking = me.get("/ranking{query}")
  (ranking.int_at("clients.0.months_below_target"), ranking.json_at("clients.0.underpaying"))
}
