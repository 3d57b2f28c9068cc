// The quota of 1,000 harvests. test/largest.py tries the quota of barrels.
import json
import tasks
import time { Date }
import server/scenarios { Reply }
import ../helpers { today }
import ../main { with_server }
import ../mix { Volume }
import ./api { add_barrel, master, undo }

with main

// Adds a barrel with that many harvests, all from the 1970s.
fn add_crowded_barrel(number: Int, harvests: Size) {
  portions = List.filled_by(harvests, days => ("{Date.from_day_number(days)}", Volume(1)))
  add_barrel(number, 1, portions, on: today(), capacity: 1_000, floor: 0)
}

fn fill(number: Int, year: Int) -> Reply {
  body = json.object().text("kind", "fill").int("barrel", number).text("harvest", "{year}-03-01")
  master().post("/entries", body.int("litres", 1).finish())
}

test "a fill that's undone gives back its place in the quota" {
  with_server(() => {
    add_crowded_barrel(1, 999)
    add_crowded_barrel(2, 0)
    mistake = fill(2, 2016).int_at("id")
    expect fill(2, 2026).text_at("code") == "too_many_harvests"
    expect undo(master(), mistake).status() == 200
    expect fill(2, 2026).status() == 201
  })
}

// Barrel 2 is filled, emptied and has its last entry undone. Barrel 3 is added, or else removed.
type Year = Int where 2025 <= it <= 2026
type Change = fill(Year) | empty | undo_last | add_or_remove(Year)
type Changes = List<Change> where it.size <= 12

// There's room for one harvest. Returns whether the request was accepted.
fn expect_quota(reply: Reply, years_after: [Int]) -> Bool {
  fits = Set.of(years_after).size <= 1
  expect if fits { reply.status() < 300 } else { reply.text_at("code") == "too_many_harvests" }
  fits
}

fn expect_quota_follows_barrels(changes: [Change]) {
  add_crowded_barrel(1, 999)
  add_crowded_barrel(2, 0)

  // The years in barrels 2 and 3, and for each entry, its id and those that were in 2 before it.
  var second = List<Int>(), third = List<Int>(), book = List<(Int, List<Int>)>()
  for change in changes {
    match change {
      :fill(year) => {
        reply = fill(2, year)
        if expect_quota(reply, second + third + [year]) {
          book.push((reply.int_at("id"), second))
          second.push(year)
        }
      }
      :empty => {
        reply = master().post("/entries", `{"kind":"measurement","barrel":2,"level":0}`)
        book.push((reply.int_at("id"), second))
        second.clear()
      }
      :undo_last => {
        (id, before) = book.last() else continue
        if expect_quota(undo(master(), id), before + third) {
          second = before
          _ = book.pop()
        }
      }
      :add_or_remove(year) if third.is_empty() => {
        barrel = """
          \{"number":3,"tier":1,"capacity":1,"floor":0,"portions":[\{"harvest":"{year}-03-01","litres":1}]}
          """
        if expect_quota(master().post("/barrels", barrel), second + [year]) { third.push(year) }
      }
      :add_or_remove(_) => {
        expect master().delete("/barrels/3").status() == 204
        third.clear()
      }
    }
  }
}

test "the quota refuses just what would leave too many harvests in the barrels" (changes: Changes) {
  set_time_limit(120s)
  with_server(() => expect_quota_follows_barrels(changes))
}

test "workers who race for the last place in the quota don't both get it" {
  with_server(() => {
    for (number, harvests) in [(1, 999), (2, 0), (3, 0)] { add_crowded_barrel(number, harvests) }
    expect undo(master(), fill(2, 2016).int_at("id")).status() == 200
    expect tasks.map_index(2, i => fill(2 + i, 2025 + i).status()).sorted() == [201, 409]
  })
}

test "an undo brings back a harvest only if there's room for it" {
  with_server(() => expect_quota_follows_barrels([
    :fill(2025),
    :empty,
    :add_or_remove(2026),
    :undo_last,
    :add_or_remove(2026),
    :undo_last,
  ]))
}
