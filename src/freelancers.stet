// A freelancer's account, and the settings by which her clients are judged.
import json { Json }
import sql { Row }
import tzdata
import server/auth
import server/db { Tx }
import server/http { Staff }
import server/row
import server/verbs { Verbs }
import ./access
import ./rules/money { Price }

pub fn add_routes(edit router: http.Router<Text>) {
  // A token is never stored, so a retry can't be sent the same one.
  router.change("POST /freelancers", add_freelancer)
}

pub type Name = Text where 1 <= it.char_count() <= 200
type ZoneName = Text where tzdata.tzif(it) is not none, "must be a time zone, such as Europe/Berlin"
type SwitchMinutes = Int where 0 <= it <= 240
type MonthsToFlag = Int where 1 <= it <= 120

pub data Profile is Json, Row {
  name: Name,
  target_rate: Price,
  switch_minutes: SwitchMinutes = 15,
  months_to_flag: MonthsToFlag = 3,
  time_zone: ZoneName = "UTC",
}

fn add_freelancer(admin: Staff<Text>, edit tx: Tx, new: Profile) -> http.Response {
  token = auth.new_token()
  id = row.required(tx.execute_one<Int>("""
    insert into {access.all_freelancers(admin)}
      (name, target_rate, switch_minutes, months_to_flag, time_zone, token_hash)
    values ({new.name}, {new.target_rate}, {new.switch_minutes}, {new.months_to_flag},
      {new.time_zone}, {token.hash})
    returning id
    """))
  http.json(201, json.object().put("id", id).finish()).with_token("token", token)
}
