// Adding, showing, changing and removing a barrel.
import tasks
import server/scenarios { anonymous }
import ../barrel
import ../helpers { fill_step, pour_step, sale_step, today, years_ago }
import ../main { with_server, with_solera }
import ../mix { Volume }
import ./api {
  add_aged, add_barrel, add_worker, expected_levels, level, master, measure, pages_of, plan_today,
  record_on, steps_in, transfer, undo,
}

with main

test "only the master adds a barrel, under a number of its own" {
  with_server(() => {
    barrel = `{"number":1,"tier":1,"capacity":50,"floor":30.5}`
    expect anonymous().post("/barrels", barrel).status() == 401
    expect add_worker("ann").post("/barrels", barrel).status() == 403
    expect master().post("/barrels", barrel.replace("30.5", "51")).status() == 409
    expect master().post("/barrels", barrel).json_at("floor") == "30.500"
    expect master().post("/barrels", barrel).text_at("code") == "number_taken"
  })
}

test "a barrel opens with the harvests that it already holds" {
  with_server(() => {
    portions = `[{"harvest":"2023-03-01","litres":10},{"harvest":"2007-03-01","litres":30}]`
    barrel = `{"number":4,"tier":1,"capacity":50,"floor":30,"portions":` + portions + "}"
    expect master().post("/barrels", barrel.replace("50", "39")).text_at("code") == "over_capacity"
    expect master().post("/barrels", barrel.replace("2023", "2028")).text_at("code")
      == "harvest_to_come"
    expect master().post("/barrels", barrel.replace(":10", ":0.0001")).status() == 400
    expect master().post("/barrels", barrel.replace("2007", "0000")).status() == 400
    expect master().post("/barrels", barrel).status() == 201

    ann = add_worker("ann")
    shown = ann.get("/barrels/4")
    expect shown.json_at("litres") == "40.000" and shown.json_at("ages.average_years") == "16.00"
    expect shown.json_at("portions.0")
      == `{"harvest":"2007-03-01","litres":30.000000,"percent":75.0000}`
    expect ann.get("/barrels").json_at("items.0.ages.youngest_years") == "4.00"
    expect ann.get("/barrels/5").status() == 404 and anonymous().get("/barrels").status() == 401
  })
}

test "a barrel shows each harvest once, oldest first, however its portions were listed" {
  with_server(() => {
    portions: List<(Text, Volume)> = [(years_ago(10), 15), (years_ago(20), 60), (years_ago(10), 5)]
    add_barrel(1, 1, portions, on: today())
    shown = master().get("/barrels/1")
    expect shown.int_at("portions.size") == 2
    expect shown.json_at("portions.0")
      == `{"harvest":"2007-03-01","litres":60.000000,"percent":75.0000}`
    expect shown.json_at("portions.1")
      == `{"harvest":"2017-03-01","litres":20.000000,"percent":25.0000}`
    expect shown.json_at("ages.average_years") == "17.50"
      and shown.json_at("ages.youngest_years") == "10.00"
  })
}

test "a trace is shown as a portion of 0 litres, and sets the barrel's youngest age" {
  with_server(() => {
    add_barrel(1, 1, [(years_ago(20), 1_000)], on: today(), capacity: 2_000)
    expect record_on(today(), fill_step(1, 0.001)).status() == 201
    expect measure(1, 0.5).status() == 201

    shown = master().get("/barrels/1")
    expect shown.json_at("portions.1")
      == `{"harvest":"2027-03-01","litres":0.000000,"percent":0.0000}`
    expect shown.json_at("ages.youngest_years") == "0.00"
    expect record_on(today(), sale_step([(1, 0.1)], min_age: 1)).text_at("code") == "too_young"
  })
}

test "the barrels are listed by number, a page at a time" {
  with_server(() => {
    for number in [7, 3, 5] { add_barrel(number, 1, [(years_ago(20), 100)], on: today()) }
    expect pages_of("/barrels?limit=2", "number") == [[3, 5], [7]]
  })
}

// ## Changing a barrel

test "a barrel that's moved to another tier is filled, poured and planned as part of that tier" {
  with_server(() => {
    add_aged([(1, 80, 20), (2, 80, 10)])
    expect master().patch("/barrels/1", `{"tier":3}`).status() == 200
    expect record_on(today(), fill_step(2, 5)).text_at("code") == "not_youngest_tier"
    expect record_on(today(), fill_step(1, 5)).status() == 201
    expect transfer(master(), 2, 1, 5).text_at("code") == "wrong_direction"
    expect transfer(master(), 1, 2, 5).status() == 201

    made = plan_today(10)
    expect made.json_at("projection.0.shortfall") == "10.000"
    expect steps_in(made) == [pour_step(1, 2, 15)]
  })
}

test "the master changes a barrel's setup, as far as its contents allow" {
  with_solera(() => {
    expect add_worker("ann").patch("/barrels/1", `{"floor":0}`).status() == 403
    expect master().patch("/barrels/1", `{"floor":90}`).json_at("floor") == "90.000"
    expect master().patch("/barrels/1", `{"capacity":85}`).text_at("code") == "floor_above_capacity"
    expect master().patch("/barrels/2", `{"capacity":79}`).text_at("code") == "over_capacity"
    expect master().patch("/barrels/2", `{"tier":0}`).status() == 400

    // Nor can an undo put back more than the barrel now takes.
    id = transfer(master(), 2, 1, 10).int_at("id")
    expect master().patch("/barrels/2", `{"capacity":70}`).status() == 200
    expect undo(master(), id).text_at("code") == "over_capacity"
    expect [level(1), level(2)] == ["90.000", "70.000"]
  })
}

test "a barrel with entries can't be removed, but once it's retired it isn't the youngest" {
  with_solera(() => {
    expect master().post("/entries", `{"kind":"measurement","barrel":3,"level":0}`).status() == 201
    expect master().delete("/barrels/3").text_at("code") == "has_entries"
    expect master().patch("/barrels/3", `{"capacity":0,"floor":0}`).status() == 200
    expect master()
        .post("/entries", `{"kind":"fill","barrel":2,"harvest":"2026-10-01","litres":1}`)
        .status()
      == 201

    expect add_worker("ann").delete("/barrels/1").status() == 403
    expect master().delete("/barrels/1").status() == 204
      and master().get("/barrels/1").status() == 404
  })
}

test "a barrel whose entries are all undone can be removed, and its number starts afresh" {
  with_server(() => {
    add_aged([(1, 80, 20), (2, 100, 15)])
    expect measure(1, 79).status() == 201 and transfer(master(), 2, 1, 10).status() == 201
    expect undo(master(), 2).status() == 200
    expect master().delete("/barrels/1").text_at("code") == "has_entries"
    expect undo(master(), 1).status() == 200

    shown = ["/entries/1", "/entries/2", "/barrels/2"]
    before = shown.map(path => master().get(path).body)
    expect master().delete("/barrels/1").status() == 204
    expect shown.map(path => master().get(path).body) == before
    expect master().delete("/barrels/1").status() == 404

    again = `{"number":1,"tier":1,"capacity":100,"floor":60,"on":"2023-03-01","portions":[{"harvest":"2021-03-01","litres":100}]}`
    added = master().post("/barrels", again)
    expect expected_levels(10)[0] == "65.610"
    expect undo(master(), 1).text_at("code") == "already_undone"

    sale =
      `{"kind":"bottling","on":"2027-02-28","draws":[{"barrel":1,"litres":10}],"min_age_years":12}`
    expect master().post("/entries", sale).text_at("code") == "too_young"
    expect master().post("/entries", sale.replace("12", "5")).status() == 201
    expect transfer(master(), 2, 1, 10).status() == 201
    expect undo(master(), 4).status() == 200 and undo(master(), 3).status() == 200
    expect master().get("/barrels/1").body == added.body
    expect shown.map(path => master().get(path).body) == before
  })
}

test "a removal that races a worker never leaves a standing entry without its barrel" {
  // The second changes nothing, so it locks the barrel without writing it.
  entry = each(
    `{"kind":"transfer","from":2,"to":1,"litres":7}`,
    `{"kind":"measurement","barrel":1,"level":80,"on":"2027-01-01"}`,
  )

  with_solera(() => {
    expect undo(master(), measure(1, 79).int_at("id")).status() == 200
    statuses = simulate(only: [], () => tasks.map_index(2, i => if i == 0 {
      master().delete("/barrels/1").status()
    } else {
      master().post("/entries", entry).status()
    }))

    entries = master().get("/entries").int_at("items.size")
    expect (statuses, master().get("/barrels/1").status(), entries) is ([204, 404], 404, 1)
      | ([409, 201], 200, 2)
  })
}
