// The requests that the scenes make. Each scene runs the real server (../main.tests).
import json
import time { Date }
import server/scenarios { Reply, TestClient, as_user }
import ../barrel { Level, Number }
import ../cellar { Action }
import ../helpers { date, measure_step, today, years_ago }
import ../main { admin_token }
import ../mix { Litres, Volume }

// ## Callers

pub fn with_token(name: Str, token: Str) -> TestClient {
  as_user(name).with_header("authorization", "Bearer {token}")
}

pub fn master() -> TestClient { with_token("master", admin_token) }

pub fn add_worker(name: Str) -> TestClient {
  body = json.object().text("name", name).text("role", "worker").finish()
  id = master().post("/accounts", body).int_at("id")
  with_token(name, master().post("/accounts/{id}/token", "").text_at("token"))
}

// Follows a list to its last page, and returns that field of each page's items.
pub fn pages_of(path: Str, field: Str) -> List<List<Int>> {
  var pages = List<List<Int>>(), page = master().get(path)
  loop {
    pages.push(List.filled_by(page.int_at("items.size"), at => page.int_at("items.{at}.{field}")))
    next = json.parse(page.body).at("next").opt_text() else return pages
    page = master().get("{path}&after={next}")
  }
}

// ## Barrels

// Each portion is its harvest and its litres.
pub fn add_barrel(
  number: Int,
  tier: Int,
  portions: [(Text, Volume)],
  on: Date = date("2027-01-01"),
  capacity: Level = 100,
  floor: Level = 60,
) {
  listed = portions.map(
    ((harvest, litres)) => json.object().put("harvest", harvest).put("litres", litres).finish()
  )
  barrel = """
    \{"number":{number},"tier":{tier},"capacity":{capacity},"floor":{floor},"on":"{on}","portions":[{listed.join(",")}]}
    """
  expect master().post("/barrels", barrel).status() == 201
}

// Each barrel is its tier, its litres and their age in years. They're numbered from 1.
pub fn add_aged(barrels: [(Int, Volume, Int)]) {
  for at, (tier, litres, years) in barrels {
    add_barrel(at + 1, tier, [(years_ago(years), litres)])
  }
}

// Barrel 1 is bottled, 2 refills it, and 3 takes new stock.
pub fn add_solera() { add_aged([(1, 80, 15), (2, 80, 8), (3, 80, 3)]) }

// Three barrels in tier 1, of which the first has two harvests.
pub fn add_bottling_barrels() {
  add_aged([(1, 80, 15), (1, 80, 12), (1, 80, 8)])
  expect transfer(master(), 3, 1, 20).status() == 201
}

pub fn set_floor(number: Int, floor: Int) {
  body = json.object().int("floor", floor).finish()
  expect master().patch("/barrels/{number}", body).status() == 200
}

pub fn level(number: Int) -> Text { master().get("/barrels/{number}").json_at("litres") }

// ## Entries

pub fn record_on(on: Date, action: Action) -> Reply {
  master().post("/entries", `{"on":"` + "{on}\"," + json.encode(action)[1..])
}

pub fn measure(number: Number, litres: Level) -> Reply {
  record_on(today(), measure_step(number, litres))
}

pub fn transfer(client: TestClient, from: Int, to: Int, litres: Int) -> Reply {
  body =
    json.object().text("kind", "transfer").int("from", from).int("to", to).int("litres", litres)
  client.post("/entries", body.finish())
}

pub fn bottle(client: TestClient, litres: Int, min_age_years: Int) -> Reply {
  client.post(
    "/entries",
    """
      \{"kind":"bottling","draws":[\{"barrel":1,"litres":{litres}}],"min_age_years":{min_age_years}}
      """,
  )
}

// Draws from each of `add_bottling_barrels`, and empties the last.
pub const from_three: Str = `{"kind":"bottling","draws":[{"barrel":1,"litres":10},{"barrel":2,"litres":5},{"barrel":3,"litres":60}]}`

pub fn undo(client: TestClient, id: Int) -> Reply { client.post("/entries/{id}/undo", "") }

// ## Plans

pub const yearly_brief: Str = `{"min_age_years":8,"evaporation_percent":3,"targets":[{"on":"2027-03-01","litres":25,"new_stock":90}]}`

// Asks for one sale today. `fields` are more of the brief, as JSON.
pub fn plan_today(
  litres: Litres,
  fields: [Str] = [],
  min_age: Int = 0,
  evaporation_percent: Int = 0,
  more_years: Int = 0,
) -> Reply {
  more = fields.map(field => ",{field}").join("")
  brief = """
    \{"targets":[\{"on":"{today()}","litres":{litres}}],"min_age_years":{min_age},
      "evaporation_percent":{evaporation_percent},"more_years":{more_years}{more}}
    """
  master().post("/plans", brief)
}

pub fn steps_in(made: Reply) -> List<Action> {
  json.decode<List<Action>>(made.json_at("order.steps"))
}

pub fn levels_in(made: Reply) -> List<Text> {
  List.filled_by(made.int_at("order.levels.size"), at => made.json_at("order.levels.{at}.litres"))
}

// The level that a plan expects in each barrel today, at that rate of evaporation.
pub fn expected_levels(rate: Int) -> List<Text> {
  levels_in(plan_today(30, min_age: 12, evaporation_percent: rate))
}
