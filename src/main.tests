// These tests run the real server beside an empty database, on a simulated network and clock.
import error
import json
import keys { FakeKeys }
import tasks
import server/db { Schema }
import server/scenarios {
  Reply, TestClient, anonymous, as_user, becomes_true, day, kill, start, wait,
}
import server/test_db

with scenarios

const admin_token: Str = "the admin's token for tests"

// The test database accepts any client, so its password is empty.
with Keys, KeyChecks =
  FakeKeys.with_keys([("DATABASE_URL", "".bytes), ("ADMIN_TOKEN", admin_token.bytes)])

fn with_server(scene: fn()) { test_db.run(main, database.Migrations.steps, scene) }

fn with_token(name: Str, token: Str) -> TestClient {
  as_user(name).with_header("authorization", "Bearer {token}")
}

fn master() -> TestClient { with_token("master", admin_token) }

fn add_worker(name: Str) -> TestClient {
  body = json.object().text("name", name).text("role", "worker").finish()
  id = master().post("/accounts", body).int_at("id")
  with_token(name, master().post("/accounts/{id}/token", "").text_at("token"))
}

test "only the master hands out tokens, and a new token ends the last one" {
  with_server(() => {
    ann = add_worker("ann")
    expect ann.post("/accounts/2/token", "").status() == 403
    expect master().post("/accounts/2/token", "").status() == 201
    expect ann.post("/accounts/2/token", "").status() == 401
  })
}

// ## Barrels

test "only the master adds a barrel, under a number of its own" {
  with_server(() => {
    barrel = `{"number":1,"tier":1,"capacity":50,"floor":30.5}`
    expect anonymous().post("/barrels", barrel).status() == 401
    expect add_worker("ann").post("/barrels", barrel).status() == 403
    expect master().post("/barrels", barrel.replace("30.5", "51")).status() == 409
    expect master().post("/barrels", barrel).json_at("floor") == "30.500"
    expect master().post("/barrels", barrel).text_at("code") == "number_taken"
  })
}

// The clock starts on 2027-03-01.
fn add_barrel(number: Int, tier: Int, harvest: Str, litres: Int) {
  portion = json.object().text("harvest", harvest).int("litres", litres).finish()
  reply = master().post(
    "/barrels",
    """
      \{"number":{number},"tier":{tier},"capacity":100,"floor":60,"on":"2027-01-01","portions":[{portion}]}
      """,
  )
  expect reply.status() == 201
}

test "a barrel opens with the harvests that it already holds" {
  with_server(() => {
    portions = `[{"harvest":"2023-03-01","litres":10},{"harvest":"2007-03-01","litres":30}]`
    barrel = `{"number":4,"tier":1,"capacity":50,"floor":30,"portions":` + portions + "}"
    expect master().post("/barrels", barrel.replace("50", "39")).text_at("code") == "over_capacity"
    expect master().post("/barrels", barrel.replace("2023", "2028")).text_at("code")
      == "harvest_to_come"
    expect master().post("/barrels", barrel.replace(":10", ":0.0001")).status() == 400
    expect master().post("/barrels", barrel.replace("2007", "0000")).status() == 400
    expect master().post("/barrels", barrel).status() == 201

    ann = add_worker("ann")
    shown = ann.get("/barrels/4")
    expect shown.json_at("litres") == "40.000" and shown.json_at("ages.average_years") == "16.00"
    expect shown.json_at("portions.0")
      == `{"harvest":"2007-03-01","litres":30.000000,"percent":75.0000}`
    expect ann.get("/barrels").json_at("items.0.ages.youngest_years") == "4.00"
    expect ann.get("/barrels/5").status() == 404 and anonymous().get("/barrels").status() == 401
  })
}

test "the database refuses portions that don't add up, and a level above capacity" {
  with_server(() => {
    add_barrel(1, 1, "2010-10-01", 80)
    with db.Pool = db.new_pool(), db.Db = test_db.of_scene() {
      expect db.transaction(tx => tx.execute("update barrel set capacity = 79")) fails error.Error {
        cause: :constraint("within_capacity"),
        ..,
      }

      expect db.transaction(tx => {
        tx.execute("update barrel set contents = jsonb_set(contents, array['litres'], '79')")
      }) fails error.Error { cause: :rejected, code: "23R01", .. }  // That code is a broken rule.
    }
  })
}
