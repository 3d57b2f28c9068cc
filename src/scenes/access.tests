// Who may call each route, and what happens when a token is replaced.
import sql
import tasks
import server/access_test { Customer }
import server/scenarios { Reply, wait }
import ../main { with_server, with_solera, with_upgraded_server }
import ./api { add_worker, master, transfer, with_token, yearly_brief }

with main

// ## Tokens

test "only the master hands out tokens, and a new token ends the last one" {
  with_server(() => {
    ann = add_worker("ann")
    expect ann.post("/accounts/2/token", "").status() == 403
    expect master().post("/accounts/2/token", "").status() == 201
    expect ann.post("/accounts/2/token", "").status() == 401
  })
}

test "a request for a token makes another when it's repeated, even under the same key" {
  with_server(() => {
    _ = add_worker("ann")
    client = master().with_header("idempotency-key", "k")
    replies = [1, 2].map(_ => client.post("/accounts/2/token", ""))
    expect replies.map(reply => reply.status()) == [201, 201]
    expect replies.map(reply => with_token("ann", reply.text_at("token")).get("/barrels").status())
      == [401, 200]
    expect master().post("/accounts/99/token", "").status() == 404
  })
}

test "the admin's token is a setting, so no request can replace it" {
  with_server(() => {
    reply = master().post("/accounts/1/token", "")
    expect reply.status() == 409 and reply.text_at("code") == "token_is_a_setting"
  })
}

test "an upgrade ends a second token that the admin was given, and no other" {
  inserts: List<Sql> = [
    "update account set token_hash = sha256('the second admin token')",
    "insert into account (name, role, token_hash) values ('ann', 'worker', sha256('the token of ann'))",
  ]

  with_upgraded_server(inserts, () => {
    expect with_token("admin", "the second admin token").get("/barrels").status() == 401
    expect with_token("ann", "the token of ann").get("/barrels").status() == 200
    expect master().get("/barrels").status() == 200
  })
}

// Sends a request with account 2's token, which the master replaces while the body is on its way.
// The library only signs a caller in again if their body takes several seconds.
fn outlast_token(method: Str, path: Str, body: Str) -> Reply {
  token = master().post("/accounts/2/token", "").text_at("token")
  replies = tasks.map_index(2, i => if i == 0 {
    with_token("leaver", token).with_slow_body(1s).call(method, path, body)
  } else {
    wait(500ms)
    master().post("/accounts/2/token", "")
  })

  expect replies[1].status() == 201
  replies[0]
}

test "a master whose token was replaced can't get another, by a request that began earlier" {
  with_server(() => {
    expect master().post("/accounts", `{"name":"bo","role":"master"}`).int_at("id") == 2
    expect outlast_token("POST", "/accounts/2/token", "        ").status() == 401
  })
}

test "a request does nothing once its token has been replaced, whichever route it's for" {
  (method, path, body) = each(
    ("POST", "/accounts", `{"name":"cy","role":"master"}`),
    ("POST", "/barrels", `{"number":4,"tier":1,"capacity":50,"floor":30}`),
    ("PATCH", "/barrels/1", `{"floor":0}`),
    ("DELETE", "/barrels/3", "        "),
    ("POST", "/entries", `{"kind":"measurement","barrel":1,"level":0}`),
    ("POST", "/entries/1/undo", "        "),
    ("POST", "/plans", yearly_brief),
    ("GET", "/entries", "        "),
  )

  with_solera(() => {
    expect master().post("/accounts", `{"name":"bo","role":"master"}`).int_at("id") == 2
    expect transfer(master(), 2, 1, 1).status() == 201
    shown = ["/barrels", "/entries", "/plans"]
    before = shown.map(list => master().get(list).body)
    expect outlast_token(method, path, body).status() == 401
    expect shown.map(list => master().get(list).body) == before

    // It's just as slow with a token that's still good, and works.
    token = master().post("/accounts/2/token", "").text_at("token")
    expect with_token("bo", token).with_slow_body(1s).call(method, path, body).status() < 300
  })
}

// ## Roles

fn set_up_worker(name: Str) -> Customer {
  worker = add_worker(name)
  _ = transfer(worker, 2, 1, 1)
  _ = master().post("/plans", yearly_brief)
  Customer {
    people: [worker],
    staff: [master()],
    staff_only: [
      "/accounts/*",
      "POST /barrels",
      "PATCH DELETE /barrels/:number",
      "/entries/:id/undo",
      "POST /plans",
    ],
    refused: [(worker, "POST PUT PATCH DELETE /* except /entries")],
  }
}

// This finds each route by itself, including any that's added later. Everyone shares one cellar.
test "the only write that a worker may make is an entry" {
  set_time_limit(5m)
  access_test.run(with_solera, set_up_worker, [:shared("/*")])
}
