// These tests run the real server beside an empty database, on a simulated network and clock. The
// clock starts on 2027-03-01, just after 09:00 UTC.
import keys { FakeKeys }
import server/db { Schema }
import server/scenarios { TestClient, anonymous, as_user }
import server/test_db

with scenarios

const admin_token: Str = "the admin's token for tests"

// The test database accepts any client, so its password is empty.
with Keys, KeyChecks =
  FakeKeys.with_keys([("DATABASE_URL", "".bytes), ("ADMIN_TOKEN", admin_token.bytes)])

fn with_server(scene: fn()) { test_db.run(main, database.Migrations.steps, scene) }

fn with_token(name: Str, token: Str) -> TestClient {
  as_user(name).with_header("authorization", "Bearer {token}")
}

fn admin() -> TestClient { with_token("admin", admin_token) }

// ## Freelancers

test "only the admin adds a freelancer, whose settings have to make sense" {
  with_server(() => {
    body = `{"name":"Ann","target_rate":80}`
    expect anonymous().post("/freelancers", body).status() == 401
    expect admin().post("/freelancers", body).status() == 201
    for bad in [
      `{"name":"Ann"}`,
      `{"name":"Ann","target_rate":-1}`,
      `{"name":"Ann","target_rate":80.001}`,
      `{"name":"Ann","target_rate":80,"months_to_flag":0}`,
      `{"name":"Ann","target_rate":80,"time_zone":"Mars/Olympus"}`,
    ] {
      expect admin().post("/freelancers", bad).status() == 400
    }
  })
}
