// What a plan expects each barrel to hold, after work that wasn't measured.
import json
import sql
import time { Date }
import ../barrel { Amount }
import ../cellar { Action }
import ../helpers { date, in_days, pour_step, today, years_ago }
import ../main { mix_of, with_server, with_upgraded_server }
import ../mix { Litres }
import ./api {
  add_barrel, bottle, expected_levels, level, levels_in, master, measure, plan_today, record_on,
  set_floor, transfer, undo, yearly_brief,
}
import ./steps { Place, Step }

with main

test "a bottling doesn't hide what a barrel has lost, and only a measurement that stands ends it" {
  with_server(() => {
    add_barrel(1, 1, [(years_ago(20), 80)], on: in_days(-365))
    expect bottle(master(), 1, 0).status() == 201
    unmeasured = plan_today(30, min_age: 12, evaporation_percent: 3)
    expect levels_in(unmeasured) == ["76.602"] and level(1) == "79.000"
    row = ["evaporated", "bottled", "shortfall"].map(
      name => unmeasured.json_at("projection.0.{name}")
    )
    expect row == ["2.398", "16.602", "13.398"]

    id = master().post("/entries", `{"kind":"measurement","barrel":1,"level":78}`).int_at("id")
    measured = plan_today(30, min_age: 12, evaporation_percent: 3)
    expect levels_in(measured) == ["78.000"]
    expect measured.json_at("projection.0.bottled") == "18.000"
    expect master().get("/plans/1").body == unmeasured.body

    expect undo(master(), id).status() == 200
    again = plan_today(30, min_age: 12, evaporation_percent: 3)
    for part in ["order", "projection"] { expect again.json_at(part) == unmeasured.json_at(part) }
  })
}

test "an order keeps the floor of a barrel that has been evaporating since its last entry" {
  with_server(() => {
    add_barrel(1, 1, [("2010-10-01", 80)], on: date("2026-03-01"))
    made = master().post("/plans", yearly_brief)

    // The year has taken just the 3% that the master said it would.
    measured = `{"kind":"measurement","barrel":1,"level":77.602}`
    expect master().post("/entries", measured).status() == 201
    expect master().post("/entries", made.json_at("order.steps.0")).status() == 201
    expect level(1) == "60.000"
  })
}

test "vinegar that's poured in evaporates only from that day" {
  with_server(() => {
    add_barrel(1, 1, [(years_ago(20), 10)], on: in_days(-365))
    add_barrel(2, 2, [(years_ago(20), 100)], on: today())
    expect transfer(master(), 2, 1, 70).status() == 201
    expect expected_levels(3) == ["79.700", "30.000"]
  })
}

test "vinegar that's drawn evaporates until that day" {
  with_server(() => {
    add_barrel(1, 1, [(years_ago(20), 100)], on: in_days(-2_922))
    entry = """
      \{"kind":"bottling","on":"{in_days(-1_461)}","draws":[\{"barrel":1,"litres":15.61}]}
      """
    expect master().post("/entries", entry).status() == 201
    expect expected_levels(10) == ["32.805"]
  })
}

test "a draw of more than was expected leaves a millilitre, until the books are empty" {
  with_server(() => {
    add_barrel(1, 1, [(years_ago(20), 80)], on: in_days(-365))
    expect bottle(master(), 79, 0).status() == 201
    expect expected_levels(3) == ["0.001"]
    expect bottle(master(), 1, 0).status() == 201
    expect expected_levels(3) == ["0.000"]
  })
}

test "a bottling that the first build recorded doesn't hide what a barrel has lost" {
  // Barrel 1 opened with 80 litres. Today a litre was bottled, and a measurement was undone.
  inserts: List<Sql> = [
    mix_of,
    "insert into barrel values (1, 1, 100, 60, mix_of(79), '2027-03-01')",
    """
      insert into entry (done_on, recorded_by, action, moved, is_undone) values
        ('2027-03-01', 1, jsonb_build_object('kind', 'bottling', 'min_age_years', 0,
          'draws', jsonb_build_array(jsonb_build_object('barrel', 1, 'litres', 1))), mix_of(1), false),
        ('2027-03-01', 1, jsonb_build_object('kind', 'measurement', 'barrel', 1, 'level', 7), mix_of(72), true)
      """,
    "insert into snapshot values (1, 1, mix_of(80), '2026-03-01'), (2, 1, mix_of(79), '2027-03-01')",
  ]

  with_upgraded_server(inserts, () => { expect expected_levels(3) == ["76.602"] })
}

test "moving vinegar to a spare barrel and back doesn't bring back what had evaporated" {
  with_server(() => {
    add_barrel(1, 1, [(years_ago(20), 100)], on: in_days(-1_461))
    add_barrel(2, 1, [], on: date("2023-03-01"))
    for (from, to) in [(1, 2), (2, 1)] {
      expect transfer(master(), from, to, 100).status() == 201
      made = plan_today(30, min_age: 12, evaporation_percent: 10)
      expect levels_in(made)[from - 1] == "0.000" and level(to) == "100.000"
      expect levels_in(made)[to - 1] == "65.610"
      expect made.json_at("projection.0.evaporated") == "34.390"
      expect made.json_at("projection.0.bottled") == "5.610"
    }
  })
}

// Eight years ago, barrel 1 was full and barrel 2 was empty. The transfer was four years later.
fn transfer_long_ago(litres: Amount) {
  add_barrel(1, 1, [(years_ago(20), 100)], on: in_days(-2_922))
  add_barrel(2, 1, [], on: date("2019-03-01"))
  expect record_on(in_days(-1_461), pour_step(1, 2, litres)).status() == 201
}

test "a transfer brings what its source was expected to hold, even if that's been measured since" {
  with_server(() => {
    transfer_long_ago(80)
    expect expected_levels(10) == ["0.001", "43.047"]
    expect measure(1, 5).status() == 201
    expect expected_levels(10) == ["5.000", "43.047"]
    expect measure(2, 70).status() == 201
    expect expected_levels(10) == ["5.000", "70.000"]
  })
}

test "a transfer of less than its source was expected to hold arrives in full" {
  with_server(() => {
    transfer_long_ago(50)
    expect expected_levels(10) == ["10.242", "32.805"]
  })
}

test "a transfer that the first build recorded brings no more than its source was expected to hold" {
  // Barrel 1 opened with 100 litres. Today 80 went to barrel 2, and then it was measured at 5.
  inserts: List<Sql> = [
    mix_of,
    "insert into barrel values (1, 1, 100, 60, mix_of(5), '2027-03-01'), (2, 1, 100, 60, mix_of(90), '2027-03-01')",
    """
      insert into entry (done_on, recorded_by, action, moved) values
        ('2027-03-01', 1, jsonb_build_object('kind', 'transfer', 'from', 1, 'to', 2, 'litres', 80), mix_of(80)),
        ('2027-03-01', 1, jsonb_build_object('kind', 'measurement', 'barrel', 1, 'level', 5), mix_of(15))
      """,
    """
      insert into snapshot values (1, 1, mix_of(100), '2023-03-01'), (1, 2, mix_of(10), '2027-03-01'),
        (2, 1, mix_of(20), '2027-03-01')
      """,
  ]

  with_upgraded_server(inserts, () => { expect expected_levels(10) == ["5.000", "75.610"] })
}

// ## Any run of entries

// Each step comes that many days after the last.
type Gap = Int where 0 <= it <= 25
type Diary = List<(Gap, Step)> where it.size <= 16
type Rate = Int where 0 <= it <= 100
data Done { id: Int, on: Date, action: Action }

fn added_on(number: Int) -> Date { in_days(-400 - 50 * number) }

// Works three barrels that open with 60 litres, and returns the entries that stand.
fn work_through(diary: Diary) -> List<Done> {
  for number in 1..=3 {
    add_barrel(number, 1, [(years_ago(20), 60)], on: added_on(number))
  }

  var book = List<Done>(), ago = diary.sum(((gap, _)) => gap)
  for (gap, step) in diary {
    ago -= gap
    if step.action() is some(action) {
      reply = record_on(in_days(-ago), action)
      expect reply.status() is 201 | 409
      if reply.status() == 201 {
        book.push(Done { id: reply.int_at("id"), on: in_days(-ago), action })
      }
    } else if step is :undo_from_end(back) and back <= book.size {
      if undo(master(), book[book.size - back].id).status() == 200 {
        _ = book.remove(book.size - back)
      }
    } else if step is :set_floor(number, floor) {
      set_floor(number, floor)
    }
  }

  book
}

// What an action records as added to a barrel, or if it's negative, as drawn, one move at a time.
fn moves_of(action: Action, number: Int) -> List<Litres> {
  match action {
    :fill(fill) if fill.barrel == number => [fill.litres]
    :transfer(transfer) if transfer.to == number => [transfer.litres]
    :transfer(transfer) if transfer.from == number => [-transfer.litres]
    :bottling(bottling) =>
      bottling.draws.filter(draw => draw.barrel == number).map(draw => -draw.litres)
    else => []
  }
}

// Follows the three barrels a day at a time, from when each was added until today.
fn litres_in_the_wood(book: [Done], rate: Rate) -> List<F64> {
  kept_daily = (1 - F64(rate) / 100).pow(1 / 365.25)
  var real = List.filled(3, F64(60)), recorded = List.filled(3, Litres(60))
  for on in added_on(3).through(today()) {
    for at in 0..3 {
      if on > added_on(at + 1) { real[at] *= kept_daily }
    }

    for done in book.filter(each => each.on == on) {
      most = if done.action is :transfer(poured) { real[poured.from - 1] } else { F64.infinity() }
      for at in 0..3 {
        if done.action is :measurement(measured) and measured.barrel == at + 1 {
          (real[at], recorded[at]) = (F64(measured.level), measured.level)
        }

        for move in moves_of(done.action, at + 1) {
          recorded[at] += move
          real[at] = if recorded[at] == 0 { 0 } else { max(real[at] + min(F64(move), most), 0.001) }
        }
      }
    }
  }

  real
}

fn expect_model_agrees(diary: Diary, rate: Rate) {
  real = litres_in_the_wood(work_through(diary), rate)
  for at, shown in expected_levels(rate) {
    litres = shown.to_float() else panic("a level is a number")
    expect (litres - real[at]).abs() < 0.000_501
  }
}

test "after any entries, a plan expects what evaporating day by day would leave" (
  diary: Diary,
  rate: Rate,
) {
  set_time_limit(120s)
  with_server(() => expect_model_agrees(diary, rate))
}

// Each is a barrel, and whether it's measured or else poured into the next.
type Chain = List<(Place, Bool)> where it.size <= 16

test "a plan agrees with the daily model along any chain of transfers from nearly dry barrels" (
  chain: Chain,
) {
  set_time_limit(120s)
  diary: Diary = chain.map(((number, is_measured)) => {
    (
      Gap(20),
      if is_measured { Step.measure(number, 23) } else { :pour(number, number % 3 + 1, 20) },
    )
  })

  with_server(() => expect_model_agrees(diary, 80))
}

test "a plan follows a chain of transfers back past each source's later measurements" {
  diary: Diary = [
    (0, :measure(1, 20)),
    (25, :sell(1, 3, 5)),
    (25, :pour(1, 2, 25)),
    (25, :measure(1, 30)),
    (25, :pour(2, 1, 30)),
    (0, :undo_from_end(1)),
    (25, :pour(2, 3, 30)),
    (25, :measure(2, 20)),
    (25, :fill(2, 10)),
    (25, :measure(2, 20)),
    (25, :pour(3, 1, 30)),
    (25, :measure(3, 25)),
    (25, :pour(2, 1, 30)),
  ]
  with_server(() => expect_model_agrees(diary, 80))
}

test "a plan counts from the last of several measurements, and skips a run of undone entries" {
  with_server(
    () => expect_model_agrees(
      [
        (0, :measure(1, 11)),
        (25, :measure(1, 12)),
        (25, :pour(2, 1, 20)),
        (25, :sell(1, 2, 10)),
        (25, :measure(1, 20)),
        (25, :sell(1, 2, 5)),
        (0, :undo_from_end(1)),
        (0, :undo_from_end(1)),
        (25, :undo_from_end(1)),
      ],
      10,
    )
  )
}

// For each barrel, the millilitres that a plan expects, and how many fewer that is than the books'.
fn expected_and_lost(rate: Rate) -> List<(Int, Int)> {
  shown = expected_levels(rate)
  List.filled_by(3, at => {
    expected = json.decode<Litres>(shown[at])
    (expected.units, json.decode<Litres>(level(at + 1)).units - expected.units)
  })
}

test "no entry but a measurement makes a plan forget what a barrel had lost" (
  diary: Diary,
  last: Step,
  rate: Rate,
) {
  set_time_limit(120s)
  action = last.action() else return
  if action is :measurement(_) { return }

  with_server(() => {
    _ = work_through(diary)
    before = expected_and_lost(rate)
    status = master().post("/entries", json.encode(action)).status()
    expect status is 201 | 409

    // A barrel can't be short of more than the books have left in it. A transfer passes the rest
    // on, which the rounded levels show only to a millilitre.
    for at, (expected, lost) in expected_and_lost(rate) {
      if status == 201
          and action is :transfer(poured)
          and poured.to == at + 1
          and Size.of(poured.litres.units - before[poured.from - 1].0) is some(passed_on) {
        expect (lost - before[at].1 - passed_on).abs() <= 1
      } else {
        expect lost == before[at].1 or expected <= 1
      }
    }
  })
}

test "no transfer raises the total that a plan expects, beyond the odd millilitre" (
  diary: Diary,
  from: Place,
  rate: Rate,
) {
  set_time_limit(120s)
  with_server(() => {
    _ = work_through(diary)
    to = from % 3 + 1
    most = min(json.decode<Litres>(level(from)), 100 - json.decode<Litres>(level(to)))
    poured = pour_step(from, to, Amount.of(most) else return)

    // One millilitre may be left in the source, and another may come of rounding.
    before = expected_and_lost(rate).sum(((expected, _)) => expected)
    expect record_on(today(), poured).status() == 201
    expect expected_and_lost(rate).sum(((expected, _)) => expected) <= before + 2
  })
}
