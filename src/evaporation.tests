// What a plan expects to evaporate.
import ./barrel { Setup }
import ./generated { AnyBarrels, AnyTargets, Small, any_cellar, any_targets }
import ./helpers { aged, blend, date, next_year, pour_step, sale_step, today }
import ./plan { Brief }
import ./planning { plan_for, selling }
import ./schedule { Target }

test "a small barrel that's worked every day loses as much as one that's left alone" {
  // It loses less than half a millilitre a day, and each day has a litre drawn and put back.
  (first, last) = (date("2026-03-01"), date("2027-03-01"))
  var levels: List<BookLevel> = [BookLevel { entry: 0, on: first, litres: 4, cause: :measured }]
  for on in first.through(last) {
    for litres in [Litres(3), 4] {
      levels.push(BookLevel { entry: levels.size, on, litres, cause: :other_work })
    }
  }

  (setup, contents) = (Setup { tier: 1, capacity: 5, floor: 0 }, blend([("2007-03-01", 4)]))
  expect expected_level(Barrel(1, setup, contents, first), 3, last) == 3.88
  expect follow_book(Map.of_pairs([(1, levels)]), 3)[1].level(3, last) == 3.88
}

test "evaporation compounds, and can take a barrel below its floor" {
  var forecast = aged([(1, 100, 17), (2, 60, 7)])
  expect evaporate(edit forecast, Map(), 100, date("2027-03-01")) == 0
  expect evaporate(edit forecast, Map(), 10, date("2031-03-01")) == 55.024
  expect forecast.barrels[1].contents.litres == 65.61
    and forecast.barrels[2].contents.litres == 39.366
}

test "once everything has evaporated, a round bottles nothing and shows no ages for it" {
  later = [Target { on: next_year(), litres: 10, new_stock: 30 }]
  made = plan_for(
    aged([(1, 100, 20), (2, 100, 10)]),
    selling(10, later: later, evaporation_percent: 100),
  )
  expect made.order.steps == [sale_step([(1, 10)]), pour_step(2, 1, 10)]

  row = made.projection[1]
  expect [row.evaporated, row.bottled, row.shortfall, row.stock_added] == [190, 0, 10, 30]
  expect row.ages is none and row.tiers[0].tier == 1 and row.tiers[0].ages is none
}

test "what was lost before the last entry counts in the first round, and in no other" {
  start = aged([(1, 79, 21)])
  var past: History = Map()
  past[1] = [
    BookLevel { entry: 0, on: date("2026-03-01"), litres: 80, cause: :measured },
    BookLevel { entry: 1, on: today(), litres: 79, cause: :other_work },
  ]
  made = plan.make(
    start,
    past,
    selling(0, new_stock: 200, min_age: 12, evaporation_percent: 3, more_years: 100),
  )
  expect made.projection[..2].map(year => year.evaporated) == [2.398, 2.303]
}

test "an order expects each barrel to have evaporated on every day since it was measured" (
  barrels: AnyBarrels,
  targets: AnyTargets,
  rate: Small,
) {
  start = any_cellar(barrels)
  brief = Brief {
    ..selling(0, evaporation_percent: Evaporation(rate)),
    targets: any_targets(targets),
  }

  order = plan_for(start, brief).order

  kept_daily = (1 - F64(rate) / 100).pow(1 / 365.25)
  for expected in order.levels {
    cask = start.barrels[expected.barrel]
    var litres = F64(cask.contents.litres)
    for _ in cask.as_of.day_number()..order.on.day_number() { litres *= kept_daily }
    expect (F64(expected.litres) - litres).abs() < 0.001
  }
}
