// The server against a replay of its book.
import json
import server/scenarios { kill, start }
import ../cellar { Action, Cellar }
import ../helpers { aged, blend, date, put, today, years_ago }
import ../main { with_server }
import ../shares
import ./api { add_barrel, master, set_floor, undo }
import ./steps { Place, Step }

with main

type Steps = List<Step> where it.size <= 16
data Line { id: Int, action: Action }

// What the opening portions and the entries give, with no database and no undo.
fn replay(book: [Line]) -> Cellar {
  var made = aged([])
  for number in 1..=3 {
    put(edit made, number, 1, blend([("201{number}-03-01", 70)]), as_of: date("2027-01-01"))
  }

  for line in book { _ = made.apply(line.action, today()) }
  made
}

fn record_in_both(edit book: List<Line>, action: Action) {
  reply = master().post("/entries", json.encode(action))
  _ = replay(book + [Line { id: 0, action }]) catch e {
    expect reply.text_at("code") == e.why.name
    return
  }

  book.push(Line { id: reply.int_at("id"), action })
}

fn undo_in_both(edit book: List<Line>, at: Int) {
  named = book[at].action.barrels()
  is_built_on = book[at + 1..].any(later => later.action.barrels().any(number => named.has(number)))
  expect undo(master(), book[at].id).status() == if is_built_on { 409 } else { 200 }
  if not is_built_on { _ = book.remove(at) }
}

fn add_as_replayed(number: Int) { add_barrel(number, 1, [("201{number}-03-01", 70)]) }

fn expect_replay_agrees(take book: List<Line>, steps: [Step]) {
  for step in steps {
    if step.action() is some(action) { record_in_both(edit book, action) }
    match step {
      :fill(_, _) | :pour(_, _, _) | :measure(_, _) | :sell(_, _, _) => {}
      :undo_from_end(back) => if back <= book.size { undo_in_both(edit book, book.size - back) }
      :set_floor(number, floor) => set_floor(number, floor)
      :crash => {
        kill()
        start([])
      }
    }

    for number, cask in replay(book).barrels {
      shown = master().get("/barrels/{number}")
      expect shown.json_at("portions") == json.encode(shares.of(cask.contents))
      expect shown.text_at("as_of") == "{cask.as_of}"
    }
  }
}

test "after any requests, the barrels hold what a replay of the book gives" (steps: Steps) {
  set_time_limit(120s)
  with_server(() => {
    for number in 1..=3 { add_as_replayed(number) }
    expect_replay_agrees([], steps)
  })
}

type FewSteps = List<Step> where it.size <= 6

test "only a standing entry keeps a barrel, and one that replaces it starts afresh" (
  mistyped: Place,
  earlier: FewSteps,
  later: FewSteps,
) {
  set_time_limit(120s)
  with_server(() => {
    others = [1, 2, 3].filter(number => number != mistyped)
    for number in others { add_as_replayed(number) }
    add_barrel(mistyped, 1, [(years_ago(20), 70)], on: today())

    var book = List<Line>()
    for action in earlier.filter_map(step => step.action()) { record_in_both(edit book, action) }
    shown = book.map(line => "/entries/{line.id}") + others.map(number => "/barrels/{number}")
    while book.any(line => line.action.barrels().has(mistyped)) {
      expect master().delete("/barrels/{mistyped}").text_at("code") == "has_entries"
      undo_in_both(edit book, book.size - 1)
    }

    before = shown.map(path => master().get(path).body)
    expect master().delete("/barrels/{mistyped}").status() == 204
    expect shown.map(path => master().get(path).body) == before

    add_as_replayed(mistyped)
    expect_replay_agrees(book, later)
  })
}
