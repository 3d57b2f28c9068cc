// These tests run the real server beside an empty database, on a simulated network and clock.
import json
import keys { FakeKeys }
import tasks
import server/db { Schema }
import server/scenarios {
  Reply, TestClient, anonymous, as_user, becomes_true, day, kill, start, wait,
}
import server/test_db

with scenarios

const admin_token: Str = "the admin's token for tests"

// The test database accepts any client, so its password is empty.
with Keys, KeyChecks =
  FakeKeys.with_keys([("DATABASE_URL", "".bytes), ("ADMIN_TOKEN", admin_token.bytes)])

fn with_server(scene: fn()) { test_db.run(main, database.Migrations.steps, scene) }

fn with_token(name: Str, token: Str) -> TestClient {
  as_user(name).with_header("authorization", "Bearer {token}")
}

fn master() -> TestClient { with_token("master", admin_token) }

fn add_worker(name: Str) -> TestClient {
  body = json.object().text("name", name).text("role", "worker").finish()
  id = master().post("/accounts", body).int_at("id")
  with_token(name, master().post("/accounts/{id}/token", "").text_at("token"))
}

test "only the master hands out tokens, and a new token ends the last one" {
  with_server(() => {
    ann = add_worker("ann")
    expect ann.post("/accounts/2/token", "").status() == 403
    expect master().post("/accounts/2/token", "").status() == 201
    expect ann.post("/accounts/2/token", "").status() == 401
  })
}

// ## Barrels

test "only the master adds a barrel, under a number of its own" {
  with_server(() => {
    barrel = `{"number":1,"tier":1,"capacity":50,"floor":30.5}`
    expect anonymous().post("/barrels", barrel).status() == 401
    expect add_worker("ann").post("/barrels", barrel).status() == 403
    expect master().post("/barrels", barrel.replace("30.5", "51")).status() == 400
    expect master().post("/barrels", barrel).json_at("floor") == "30.500"
    expect master().post("/barrels", barrel).text_at("code") == "number_taken"
  })
}
