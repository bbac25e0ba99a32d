// A freelancer's account, and the settings by which her clients are judged.
import format { Flat }
import json { Json }
import sql { Row }
import time { Date }
import tzdata
import server/auth
import server/db { Tx }
import server/http { Staff }
import server/row
import server/row_ids { Id }
import server/verbs { Verbs }
import ./access { Freelancer, Freelancers, Identity }
import ./rules/money { Price }

pub fn add_routes(edit router: http.Router<Identity>) {
  router.change("POST /freelancers", add_freelancer)
  router.query("GET /me", show_account)
  router.change("PATCH /me", correct_account)
}

pub type Name = Text where 1 <= it.char_count() <= 200
type ZoneName = Text where tzdata.tzif(it) is not none, "must be a time zone, such as Europe/Berlin"
type SwitchMinutes = Int where 0 <= it <= 240
type MonthsToFlag = Int where 1 <= it <= 120

pub data Profile is Json, Row {
  name: Name,
  target_rate: Price,
  switch_minutes: SwitchMinutes = 15,
  months_to_flag: MonthsToFlag = 3,
  time_zone: ZoneName = "UTC",
}

pub fn Profile.today(self) -> Date {
  local = tzdata.load(@time_zone) else panic("a profile's time zone exists")
  local.to_local(Clock.now()).date
}

pub fn profile(me: Freelancer, edit tx: Tx) -> Profile { show_account(me, edit tx).profile.value }

data Account is Json, Row { id: Id<Freelancers>, profile: Flat<Profile> }

fn add_freelancer(admin: Staff<Identity>, edit tx: Tx, new: Profile) -> http.Response {
  token = auth.new_token()
  id = row.required(tx.execute_one<Int>("""
    insert into {access.all_freelancers(admin)}
      (name, target_rate, switch_minutes, months_to_flag, time_zone, token_hash)
    values ({new.name}, {new.target_rate}, {new.switch_minutes}, {new.months_to_flag},
      {new.time_zone}, {token.hash})
    returning id
    """))
  http.json(201, json.object().put("id", id).finish()).with_token("token", token)
}

fn show_account(me: Freelancer, edit tx: Tx) -> Account {
  row.required(tx.one<Account>("select * from {me.account()}"))
}

fn correct_account(me: Freelancer, edit tx: Tx, patch: http.Patch<Profile>) -> Account {
  account = show_account(me, edit tx)
  corrected = Account { id: account.id, profile: Flat(patch.applied_to(account.profile.value)) }
  tx.save(me.account(), account, corrected)
  corrected
}
