// Recording entries, reading the book, and undoing them.
import json
import tasks
import server/scenarios { Reply, anonymous, kill, start, wait }
import server/test_db
import ../helpers { fill_step }
import ../main { with_server, with_solera }
import ../mix { Litres }
import ./api {
  add_aged, add_barrel, add_bottling_barrels, add_worker, bottle, from_three, level, master,
  measure, pages_of, transfer, undo, with_token,
}

with main

test "a worker measures, bottles, refills and adds stock, and it outlasts a kill" {
  with_solera(() => {
    ann = add_worker("ann")
    measured =
      ann.post("/entries", `{"kind":"measurement","barrel":1,"level":75,"on":"2027-02-01"}`)
    expect measured.json_at("moved.litres") == "5.000" and measured.int_at("recorded_by") == 2
    expect bottle(ann, 15, 15).json_at("moved.ages.youngest_years") == "15.00"
    expect transfer(ann, 2, 1, 20).status() == 201 and transfer(ann, 3, 2, 20).status() == 201
    expect ann.post("/entries", `{"kind":"fill","barrel":3,"harvest":"2026-10-01","litres":20}`)
        .status()
      == 201

    kill()
    start([])
    expect bottle(ann, 4, 9).text_at("code") == "too_young"
    id = bottle(ann, 4, 8).int_at("id")
    shown = ann.get("/entries/{id}")
    expect shown.json_at("moved.ages")
      == `{"average_years":13.25,"youngest_years":8.00,"youngest_harvest":"2019-03-01"}`
    expect shown.json_at("moved.portions.1")
      == `{"harvest":"2019-03-01","litres":1.000000,"percent":25.0000}`
    expect [level(1), level(2), level(3)] == ["76.000", "80.000", "80.000"]

    bottlings = ann.get("/entries?kind=bottling")
    expect bottlings.int_at("items.size") == 2 and bottlings.int_at("items.0.id") == id
    expect ann.get("/entries").int_at("items.size") == 6
  })
}

test "a bottling keeps the ages of its own day, while its barrel goes on ageing" {
  with_server(() => {
    add_barrel(1, 1, [("2015-03-01", 80)])
    ages = `{"average_years":11.83,"youngest_years":11.83,"youngest_harvest":"2015-03-01"}`
    entry =
      `{"kind":"bottling","on":"2027-01-01","draws":[{"barrel":1,"litres":5}],"min_age_years":11}`
    expect master().post("/entries", entry.replace("11", "12")).text_at("code") == "too_young"
    expect master().post("/entries", entry).json_at("moved.ages") == ages
    expect master().get("/entries/1").json_at("moved.ages") == ages
    expect master().get("/entries").json_at("items.0.moved.ages") == ages
    expect master().get("/barrels/1").json_at("ages") == ages.replace("11.83", "12.00")
  })
}

test "an entry that's refused changes nothing" {
  with_solera(() => {
    ann = add_worker("ann")
    for (body, status, code) in [
      (`{"kind":"transfer","from":2,"to":1,"litres":21}`, 409, "over_capacity"),
      (`{"kind":"transfer","from":2,"to":9,"litres":1}`, 404, "unknown_barrel"),
      (`{"kind":"transfer","from":2,"to":1,"litres":1,"on":"2027-03-02"}`, 400, "in_the_future"),
      (
        `{"kind":"transfer","from":2,"to":1,"litres":1,"on":"2026-12-31"}`,
        409,
        "before_last_entry",
      ),
      (`{"kind":"fill","barrel":2,"harvest":"2026-10-01","litres":1}`, 409, "not_youngest_tier"),
      (`{"kind":"measurement","barrel":2,"level":81}`, 409, "level_rose"),
      (
        `{"kind":"bottling","draws":[{"barrel":1,"litres":1},{"barrel":2,"litres":1}]}`,
        409,
        "not_bottling_tier",
      ),
    ] {
      reply = ann.post("/entries", body)
      expect reply.status() == status and reply.text_at("code") == code
    }

    expect transfer(ann, 2, 1, 0).status() == 400 and transfer(ann, 2, 1, -1).status() == 400
    expect ann.post("/entries", `{"kind":"bottling","draws":[]}`).status() == 400

    // A misspelled claim mustn't pass as no claim.
    misspelled = `{"kind":"bottling","draws":[{"barrel":1,"litres":1}],"min_age":99}`
    expect ann.post("/entries", misspelled).status() == 400
    expect transfer(anonymous(), 2, 1, 1).status() == 401
    expect [level(1), level(2), level(3)] == ["80.000", "80.000", "80.000"]
    expect ann.get("/entries").int_at("items.size") == 0
  })
}

// Bottles 10 litres from barrel 1, and `second` from barrel 2.
fn bottle_both(second: Str, fields: Str) -> Reply {
  master().post(
    "/entries",
    """
      \{"kind":"bottling","draws":[\{"barrel":1,"litres":10},\{"barrel":2,"litres":{second}}],{fields}}
      """,
  )
}

test "a bottling is refused if its average is below its claim, and the book shows a claim" {
  with_server(() => {
    add_aged([(1, 100, 20), (1, 100, 5)])
    for (second, fields, code) in [
      ("20.001", `"min_average_years":10`, "average_too_young"),
      ("20", `"min_average_years":10.01`, "average_too_young"),
      ("20", `"min_average_years":1000`, "average_too_young"),
      ("20", `"min_average_years":10,"on":"2027-02-28"`, "average_too_young"),
      ("20.001", `"min_average_years":10,"min_age_years":6`, "too_young"),
      ("100.001", `"min_average_years":10`, "not_enough"),
      ("20", `"min_average_years":10,"on":"2026-12-31"`, "before_last_entry"),
    ] {
      reply = bottle_both(second, fields)
      expect reply.status() == 409 and reply.text_at("code") == code
    }

    for bad in ["10.001", "-0.01", "1000.01", `"ten"`, "true"] {
      expect bottle_both("20", `"min_average_years":` + bad).status() == 400
    }

    expect [level(1), level(2)] == ["100.000", "100.000"]
    expect master().get("/entries").int_at("items.size") == 0

    claimed = bottle_both("20", `"min_average_years":10`)
    expect claimed.status() == 201 and claimed.json_at("min_average_years") == "10.00"
    expect master().get("/entries/{claimed.int_at("id")}").body == claimed.body
    expect master().get("/entries").json_at("items.0.min_average_years") == "10.00"

    plain = bottle_both("30", `"min_age_years":5`)
    expect plain.status() == 201 and not plain.contains("min_average_years")
  })
}

test "the book is listed newest first, a page at a time, and can be filtered by kind" {
  with_server(() => {
    add_aged([(1, 100, 20)])
    for id in 1..=5 {
      reply = if id % 2 == 1 { bottle(master(), 1, 0) } else { measure(1, Litres(100 - id)) }
      expect reply.int_at("id") == id
    }

    expect pages_of("/entries?kind=bottling&limit=2", "id") == [[5, 3], [1]]
  })
}

// ## Undo

test "the master undoes entries, last first, and no trace is left in the barrels" {
  with_solera(() => {
    (ann, before) =
      (add_worker("ann"), [1, 2].map(number => master().get("/barrels/{number}").body))
    (poured, bottled) = (transfer(ann, 2, 1, 7).int_at("id"), bottle(ann, 11, 0).int_at("id"))
    expect ann.post("/entries", `{"kind":"measurement","barrel":3,"level":8}`).status() == 201

    expect undo(ann, bottled).status() == 403 and undo(master(), 99).status() == 404
    expect undo(master(), poured).text_at("code") == "has_later_entry"
    expect undo(master(), bottled).status() == 200 and undo(master(), poured).status() == 200
    expect undo(master(), poured).text_at("code") == "already_undone"

    expect [1, 2].map(number => master().get("/barrels/{number}").body) == before
    expect level(3) == "8.000" and ann.get("/entries/{poured}").json_at("is_undone") == "true"
  })
}

// ## Races

test "workers who pour at once can't overfill a barrel, or lose a litre" {
  with_solera(() => {
    workers = [add_worker("ann"), add_worker("bo"), add_worker("cy")]
    statuses = tasks.map_index(3, i => transfer(workers[i], 2, 1, 8).status())
    expect statuses.sorted() == [201, 201, 409]
    expect [level(1), level(2)] == ["96.000", "64.000"]
  })
}

test "an undo that races a worker never loses the worker's entry" {
  with_solera(() => {
    ann = add_worker("ann")
    id = transfer(ann, 2, 1, 7).int_at("id")
    statuses = tasks.map_index(2, i => if i == 0 {
      undo(master(), id).status()
    } else {
      bottle(ann, 5, 0).status()
    })

    expect (statuses, level(1), level(2)) is ([200, 201], "75.000", "80.000")
      | ([409, 201], "82.000", "73.000")
  })
}

test "a measurement that changes nothing keeps its place in the book, if it races a transfer" {
  with_solera(() => {
    same = `{"kind":"measurement","barrel":1,"level":80,"on":"2027-01-01"}`
    replies = simulate(only: [], () => tasks.map_index(2, i => if i == 0 {
      transfer(master(), 2, 1, 7)
    } else {
      master().post("/entries", same)
    }))

    expect replies[0].status() == 201
    if replies[1].status() == 201 {
      undone = undo(master(), replies[1].int_at("id"))
      expect [level(1), level(2)] == ["87.000", "73.000"]
      expect undone.text_at("code") == "has_later_entry"
    } else {
      expect replies[1].text_at("code") == "before_last_entry"
    }
  })
}

// ## Retries and faults

test "a retry doesn't pour twice, even if a reply is lost" {
  with_solera(() => {
    ann = add_worker("ann").with_header("idempotency-key", "k")
    _ = simulate(only: [:lost_reply], () => transfer(ann, 2, 1, 5))
    retried = transfer(ann, 2, 1, 5)
    expect retried.status() == 201
    expect [level(1), level(2)] == ["85.000", "75.000"]

    // A key belongs to the account, and not to its token.
    again = with_token("ann", master().post("/accounts/2/token", "").text_at("token"))
    expect transfer(again.with_header("idempotency-key", "k"), 2, 1, 5).body == retried.body
    expect level(1) == "85.000"
  })
}

test "a key can't be used for another request, until a day has passed" {
  with_server(() => {
    add_aged([(1, 80, 10)])
    client = master().with_header("idempotency-key", "k")
    expect client.post("/entries", json.encode(fill_step(1, 5))).status() == 201

    other = json.encode(fill_step(1, 6))
    reply = client.post("/entries", other)
    expect reply.status() == 409 and reply.text_at("code") == "key_reused" and level(1) == "85.000"

    wait(23h)
    expect client.post("/entries", other).text_at("code") == "key_reused"
    wait(2h)
    expect client.post("/entries", other).status() == 201 and level(1) == "91.000"
  })
}

test "whatever fails during a transfer, it's saved in full or not at all" {
  set_time_limit(120s)
  with_solera(() => {
    reply = simulate(() => transfer(master(), 2, 1, 5))
    wait(1m)  // If its client was cut off, it could otherwise commit between these reads.
    entries = master().get("/entries").int_at("items.size")
    expect (entries, level(1), level(2)) is (0, "80.000", "80.000") | (1, "85.000", "75.000")
    if reply.end is :status(201) { expect entries == 1 }
  })
}

// Returns whether `from_three` counts, and expects the book and each barrel's portions to agree on
// that. It's one query, since a write whose client was cut off may still commit between two.
fn is_bottled() -> Bool {
  found = test_db.rows("""
    select concat(
      (select count(*) from entry where action->>'kind' = 'bottling' and not is_undone),
      ': ',
      string_agg(jsonb_path_query_array(contents, '$.portions.litres')::text, ' ' order by number))
    from barrel
    """)
  state = (found[0][0] else panic("concat gives no null")).replace(".000000", "")
  expect state is "0: [80, 20] [80] [60]" | "1: [72, 18] [75] []"
  state.starts_with("1")
}

test "whatever fails during a bottling from several barrels, it counts in full or not at all" {
  set_time_limit(120s)
  with_server(() => {
    add_bottling_barrels()
    client = master().with_header("idempotency-key", "k")
    reply = simulate(() => client.post("/entries", from_three))
    expect is_bottled() or reply.end is not :status(201)

    // A retry makes it count once, and all that an undo needs was saved with it.
    id = client.post("/entries", from_three).int_at("id")
    expect is_bottled()
    expect undo(master(), id).status() == 200 and not is_bottled()
  })
}

test "whatever fails during an undo, it counts in full or not at all" {
  set_time_limit(120s)
  with_server(() => {
    add_bottling_barrels()
    id = master().post("/entries", from_three).int_at("id")
    client = master().with_header("idempotency-key", "k")
    reply = simulate(() => undo(client, id))
    expect not is_bottled() or reply.end is not :status(200)
    expect undo(client, id).status() == 200 and not is_bottled()
  })
}
