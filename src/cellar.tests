import ./helpers { aged, blend, date, fill_step, measure_step, pour_step, sale_step, today }
import ./mix { Litres }

// Barrels 1 and 2 are bottled, 3 refills them, and 4 takes new stock.
fn solera() -> Cellar { aged([(1, 80, 17), (1, 80, 12), (2, 80, 7), (3, 80, 2)]) }

test "a bottling blends its barrels, and is judged by the youngest portion" {
  var cellar = solera()
  expect cellar.apply(sale_step([(1, 10), (2, 10)], min_age: 12), today())
    == blend([("2010-03-01", 10), ("2015-03-01", 10)])

  _ = cellar.apply(pour_step(3, 1, 0.001), today())
  _ = cellar.apply(sale_step([(1, 10)], min_age: 7), today())
  expect cellar.apply(sale_step([(2, 10), (1, 10)], min_age: 8), today()) fails Refused {
    barrel: 1,
    why: :too_young,
  }
}

test "a bottling may draw from one barrel twice" {
  var cellar = solera()
  _ = cellar.apply(pour_step(3, 1, 20), today())
  expect cellar.apply(sale_step([(1, 10), (2, 10), (1, 10)], min_age: 7), today())
    == blend([("2010-03-01", 16), ("2015-03-01", 10), ("2020-03-01", 4)])
  expect cellar.barrels[1].contents == blend([("2010-03-01", 64), ("2020-03-01", 16)])
}

test "a cellar refuses an action with its reason, and names the barrel at fault" {
  cases: List<(Action, Int, barrel.Refusal)> = [
    (fill_step(3, 10, date("2026-10-01")), 3, :not_youngest_tier),
    (fill_step(4, 10, date("2027-03-02")), 4, :harvest_to_come),
    (fill_step(5, 10, date("2026-10-01")), 5, :unknown_barrel),
    (pour_step(1, 3, 1), 3, :wrong_direction),
    (pour_step(1, 1, 1), 1, :wrong_direction),
    (pour_step(3, 1, 20.001), 1, :over_capacity),
    (pour_step(3, 1, 80.001), 3, :not_enough),
    (sale_step([(3, 10)]), 3, :not_bottling_tier),
    (sale_step([(1, 10); 9]), 1, :not_enough),
  ]

  for (action, number, why) in cases {
    var cellar = solera()
    _ = cellar.apply(action, today()) catch e {
      expect e == Refused { barrel: number, why }
      continue
    }

    expect false
  }
}

// ## A plain model
// Each barrel is its litres of each harvest's year, as floats, with no rounding to speak of.

type Model = Map<Int, F64>

fn take_from(edit model: Model, litres: F64) -> Model {
  share = litres / model.values().sum()
  var taken = Model()
  for year, held in copy model {
    taken[year] = held * share
    model[year] = held * (1 - share)
  }

  if share > 1 - 1e-9 { model.clear() }
  taken
}

fn expect_alike(contents: Mix, model: Model, steps: Int) {
  expect contents.portions.map(portion => Int(portion.harvest.year)) == model.keys().sorted()
  for portion in contents.portions {
    expect (F64(portion.litres) - model[portion.harvest.year]).abs() <= 2e-6 * F64(steps + 1)
  }
}

type Place = Int where 1 <= it <= 4
type Step = stock(u8) | pour(Place, Place) | dry(Place) | sell(Place)

test "after any run of actions, each barrel has the harvests that the plain model gives" (
  steps: List<(Step, u16)>,
) {
  var cellar = solera(), models = Map<Int, Model>()
  for number in 1..=4 { models[number] = Map.of_pairs([(2005 + 5 * number, 80.0)]) }

  for at, (step, size) in steps {
    wanted = Litres.units(Int(size) * 2 + 1)
    match step {
      :stock(years) => {
        litres = min(wanted, cellar.barrels[4].room())
        if litres == 0 { continue }
        harvest = date("{2026 - Int(years) % 30}-03-01")
        _ = cellar.apply(fill_step(4, litres, harvest), today())
        models[4].get_or_insert(harvest.year, 0) += F64(litres)
      }
      :pour(a, b) => {
        (from, to) = (max(a, b), min(a, b))
        litres = min(wanted, min(cellar.barrels[from].contents.litres, cellar.barrels[to].room()))
        if litres == 0 or from == to { continue }
        _ = cellar.apply(pour_step(from, to, litres), today())
        for year, held in take_from(edit models[from], F64(litres)) {
          models[to].get_or_insert(year, 0) += held
        }
      }
      :dry(number) => {
        litres = min(wanted, cellar.barrels[number].contents.litres)
        if litres == 0 { continue }
        level = cellar.barrels[number].contents.litres - litres
        lost = cellar.apply(measure_step(number, level), today())
        expect_alike(lost, take_from(edit models[number], F64(litres)), at)
      }
      :sell(place) => {
        number = place % 2 + 1
        litres = min(wanted, cellar.barrels[number].contents.litres)
        if litres == 0 { continue }
        sold = cellar.apply(sale_step([(number, litres)]), today())
        expect_alike(sold, take_from(edit models[number], F64(litres)), at)
      }
    }

    for number, model in models { expect_alike(cellar.barrels[number].contents, model, at) }
  }
}
