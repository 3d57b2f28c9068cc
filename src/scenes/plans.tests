// Asking for plans, reading them and carrying them out.
import json
import server/scenarios { anonymous }
import ../helpers { fill_step, pour_step, sale_step, today, years_ago }
import ../main { with_server, with_solera }
import ../planning { selling }
import ./api {
  add_aged, add_barrel, add_solera, add_worker, level, levels_in, master, plan_today, steps_in,
  transfer, yearly_brief,
}

with main

test "a worker carries out the master's plan, and the bottling is as projected" {
  with_solera(() => {
    ann = add_worker("ann")
    for number in 1..=3 {
      measured = json.object().text("kind", "measurement").int("barrel", number).int("level", 80)
      expect ann.post("/entries", measured.finish()).status() == 201
    }

    made = master().post("/plans", yearly_brief)
    expect made.status() == 201 and made.int_at("projection.size") == 11
    expect [level(1), level(2), level(3)] == ["80.000", "80.000", "80.000"]

    shown = ann.get("/plans/{made.int_at("id")}")
    expect shown.body == made.body and ann.get("/plans").int_at("items.0.brief.min_age_years") == 8
    for at in 0..shown.int_at("order.steps.size") {
      expect ann.post("/entries", shown.json_at("order.steps.{at}")).status() == 201
    }

    bottled = ann.get("/entries?kind=bottling")
    expect bottled.json_at("items.0.moved.litres") == "25.000"
    expect bottled.json_at("items.0.moved.ages") == shown.json_at("projection.0.ages")
    expect [level(1), level(2), level(3)] == ["75.000", "80.000", "100.000"]
    for at in 0..3 {
      expect level(at + 1) == shown.json_at("projection.0.tiers.{at}.litres")
    }
  })
}

test "a plan passes over a retired barrel, and over tiers that have no barrel" {
  with_server(() => {
    add_barrel(1, 1, [(years_ago(20), 100)], on: today())
    add_barrel(2, 2, [], on: today(), capacity: 0, floor: 0)
    add_barrel(3, 5, [(years_ago(10), 100)], on: today())
    made = master().post("/plans", json.encode(selling(20, new_stock: 50)))
    expect levels_in(made) == ["100.000", "0.000", "100.000"]
    expect steps_in(made) == [sale_step([(1, 20)]), pour_step(3, 1, 20), fill_step(3, 20)]

    expect made.int_at("projection.0.tiers.size") == 2
    for at, tier in [1, 5] {
      expect made.int_at("projection.0.tiers.{at}.tier") == tier
      expect made.json_at("projection.0.tiers.{at}.litres") == "100.000"
    }

    expect made.json_at("projection.0.stock_unused") == "30.000"
  })
}

test "only the master gets a plan, and only for targets that make sense" {
  with_server(() => {
    expect add_worker("ann").post("/plans", yearly_brief).status() == 403
    expect anonymous().get("/plans").status() == 401 and master().get("/plans/1").status() == 404
    expect master().post("/plans", yearly_brief.replace("03-01", "02-28")).text_at("code")
      == "in_the_past"

    more = `},{"on":"2027-04-01","litres":1},{"on":"2027-05-01","litres":1}]`
    expect master()
        .post("/plans", yearly_brief.replace("}]", more + `,"more_years":80`))
        .text_at("code")
      == "too_many_rounds"
    expect master().post("/plans", yearly_brief.replace("}]", more.replace("05", "04"))).status()
      == 400
    expect master()
        .post("/plans", `{"min_age_years":8,"evaporation_percent":3,"targets":[]}`)
        .status()
      == 400
    expect master().post("/plans", yearly_brief.replace(`"min_age_years":8,`, "")).status() == 400
    expect master().get("/plans").int_at("items.size") == 0

    add_solera()
    far = yearly_brief.replace("2027-03-01", "2999-12-31").replace("}]", `}],"more_years":100`)
    expect master().post("/plans", far).text_at("code") == "too_far_ahead"
    expect master().post("/plans", far.replace("2999", "2127")).text_at("projection.100.on")
      == "2227-12-31"
  })
}

// ## A minimum average

test "an order's bottling claims the plan's average, if it has one, and is accepted as an entry" {
  with_server(() => {
    add_aged([(1, 70, 20), (1, 100, 5)])
    for bad in ["10.001", "-0.01", "1000.01"] {
      expect plan_today(50, [`"min_average_years":` + bad]).status() == 400
    }

    plain = plan_today(50)
    expect plain.status() == 201 and not plain.contains("min_average_years")

    made = plan_today(50, [`"min_average_years":10`])
    expect made.json_at("brief.min_average_years") == "10.00"
      and made.int_at("order.steps.size") == 1
    expect master().get("/plans/{made.int_at("id")}").body == made.body

    entry = master().post("/entries", made.json_at("order.steps.0"))
    expect entry.json_at("min_average_years") == "10.00"
      and entry.json_at("moved.litres") == "29.940"
    expect entry.json_at("moved.ages") == made.json_at("projection.0.ages")
  })
}

// ## The steady sale

const at_ten: Str = `"min_average_years":10`
const steadily: Str = `"steady":true`

test "a steady plan is the ordinary plan for the cut targets, saved once with the brief as sent" {
  with_server(() => {
    add_aged([(1, 100, 12), (2, 100, 2)])
    made = plan_today(40, [at_ten, steadily], more_years: 1)
    expect made.int_at("steady_percent") == 85
    expect made.json_at("brief.targets.0.litres") == "40.000"
      and made.json_at("brief.steady") == "true"
    expect made.int_at("order.steps.size") == 2
    expect made.json_at("order.steps.0.draws") == `[{"barrel":1,"litres":34.000}]`
    expect made.json_at("order.steps.1") == `{"kind":"transfer","from":2,"to":1,"litres":28.151}`
    for row in ["projection.0", "projection.1"] {
      expect made.json_at("{row}.bottled") == "34.000"
        and made.json_at("{row}.shortfall") == "0.000"
    }

    expect master().get("/plans/{made.int_at("id")}").body == made.body
    expect master().get("/plans").int_at("items.size") == 1

    ordinary = plan_today(34, [at_ten], more_years: 1)
    expect not ordinary.contains("steady")
    for part in ["order", "projection"] { expect made.json_at(part) == ordinary.json_at(part) }
  })
}

test "the steady percentage runs from 0 to 100, with or without an average, and only on request" {
  with_server(() => {
    add_aged([(1, 100, 12), (2, 100, 2)])
    expect plan_today(20, [at_ten, steadily], more_years: 1).int_at("steady_percent") == 100
    expect plan_today(40, [`"min_average_years":13`, steadily], more_years: 1)
        .int_at("steady_percent")
      == 0
    expect plan_today(100, [steadily], more_years: 1).int_at("steady_percent") == 40
    expect plan_today(100, [steadily], more_years: 7).int_at("steady_percent") == 10

    declined = plan_today(40, [at_ten, `"steady":false`], more_years: 1)
    expect declined.json_at("projection.1.shortfall") == "14.408"
      and not declined.contains("steady_percent")
    for bad in ["1", `"true"`] {
      expect plan_today(40, [at_ten, `"steady":` + bad], more_years: 1).status() == 400
    }
  })
}

test "a steady plan's cut targets say which repeat, and have to fit the quota of rounds" {
  with_server(() => {
    add_aged([(1, 100, 20)])
    asked = """
      \{"min_age_years":0,"evaporation_percent":0,"more_years":79,"steady":true,"targets":[
        \{"on":"2027-03-02","litres":0.001},\{"on":"2027-03-03","litres":0.001},\{"on":"2028-03-01","litres":6}]}
      """
    expect master().post("/plans", asked.replace("true", "false")).int_at("projection.size") == 82
    expect master().post("/plans", asked).int_at("projection.size") == 240
    expect master().post("/plans", asked.replace("79", "80")).text_at("code") == "too_many_rounds"
  })
}

// ## A jug

fn jug_of(litres: Str) -> Text { `"jug_litres":` + litres }

test "a plan with a jug pours whole jugs, steady or not, and is saved with the jug in its brief" {
  with_server(() => {
    add_aged([(1, 100, 20), (2, 100, 10)])
    made = plan_today(23.4, [jug_of("5")])
    expect made.int_at("order.steps.size") == 2 and made.json_at("brief.jug_litres") == "5.000"
    expect made.json_at("order.steps.0.draws") == `[{"barrel":1,"litres":23.400}]`
    expect made.json_at("order.steps.1") == `{"kind":"transfer","from":2,"to":1,"litres":20.000}`
    expect [0, 1].map(at => made.json_at("projection.0.tiers.{at}.litres")) == ["96.600", "80.000"]
    expect master().get("/plans/{made.int_at("id")}").body == made.body
    expect master().get("/plans").json_at("items.0.brief") == made.json_at("brief")

    kept_up = plan_today(23.4, [jug_of("5"), steadily])
    expect kept_up.int_at("steady_percent") == 100
      and kept_up.json_at("order") == made.json_at("order")
  })
}

test "a jug is from a millilitre to 1,000 litres, and without one nothing is rounded" {
  with_server(() => {
    add_aged([(1, 100, 20), (2, 100, 10)])
    for bad in ["0", "-1", "0.0005", "5.0005", "1000.001", `"five"`, "true"] {
      expect plan_today(23.4, [jug_of(bad)]).status() == 400
    }

    expect master().get("/plans").int_at("items.size") == 0

    for plain in [plan_today(23.4), plan_today(23.4, [jug_of("null")])] {
      expect plain.json_at("order.steps.1.litres") == "23.400" and not plain.contains("jug")
    }

    smallest = plan_today(23.4, [jug_of("0.001")])
    expect smallest.json_at("order.steps.1.litres") == "23.400"
      and smallest.json_at("brief.jug_litres") == "0.001"
    expect plan_today(23.4, [jug_of("1000")]).int_at("order.steps.size") == 1
  })
}

test "a top-up is rounded up to whole jugs, and what's over stays in the barrel" {
  with_server(() => {
    add_aged([(1, 65, 20), (2, 100, 10)])
    (exact, made) = (plan_today(15, [jug_of("5")]), plan_today(17, [jug_of("5")]))
    for (reply, topped, sold, refilled) in [(exact, 10, 15, 30), (made, 15, 17, 25)] {
      expect reply.int_at("order.steps.size") == 3
      expect reply.json_at("order.steps.1.draws") == `[{"barrel":1,"litres":` + "{sold}.000}]"
      for (at, litres) in [(0, topped), (2, refilled)] {
        expect reply.json_at("order.steps.{at}")
          == `{"kind":"transfer","from":2,"to":1,"litres":` + "{litres}.000}"
      }
    }

    expect made.json_at("projection.0.ages.average_years") == "18.12"
    for at in 0..3 {
      expect master().post("/entries", made.json_at("order.steps.{at}")).status() == 201
    }

    expect level(1) == "88.000"
  })
}

test "workers may still record any amount after a plan with a jug" {
  with_server(() => {
    add_aged([(1, 65, 20), (2, 100, 10)])
    expect plan_today(17, [jug_of("5")]).status() == 201
    expect transfer(add_worker("ann"), 2, 1, 3).status() == 201 and level(1) == "68.000"
  })
}
