import ./barrel { Barrel }
import ./generated {
  AnyBarrels, AnyTargets, CoarseTier, Fives, Fullness, Row, Small, any_cellar, any_jug, any_targets,
  coarse_cellar,
}
import ./helpers {
  aged, blend, date, fill_step, in_days, measure_step, next_year, pour_step, put, sale_step, today,
}
import ./planning { averages_ten, plan_for, selling, steps_for }
import ./schedule { Quantity }
import ./steady

// With a part p of each of n tiers moved on each year, the bottled age tends to n / p years.
test "a steady solera drifts to the age that theory gives" {
  made = plan_for(
    aged([(1, 100, 20), (2, 100, 10), (3, 100, 1)]),
    selling(25, new_stock: 200, min_age: 3, more_years: 100),
  )
  expect made.projection.all(year => year.shortfall == 0 and year.stock_added == 25)
  expect made.projection[0].ages?.average_years == 20
  expect made.projection[100].ages is some(last)
    and last.youngest_years == 3
    and 11.99 <= last.average_years <= 12
}

test "a claim of more years than there are tiers is kept up, by letting barrels rest" {
  one_of_each: List<(Tier, Volume, Int)> = [(1, 100, 20), (2, 100, 12), (3, 100, 6), (4, 100, 1)]
  start = aged(one_of_each.flat_map(shape => List.filled(4, shape)))
  made = plan_for(
    start,
    selling(10, new_stock: 200, min_age: 12, evaporation_percent: 1, more_years: 100),
  )
  for year in made.projection {
    expect year.shortfall == 0 and year.ages is some(found) and found.youngest_years >= 12
  }
}

test "a target that can't be met old enough falls short, until the vinegar has aged" {
  made = plan_for(
    aged([(1, 100, 10), (2, 100, 1)]),
    selling(25, new_stock: 200, min_age: 12, more_years: 100),
  )
  expect made.projection[..5].map(year => year.shortfall) == [25, 25, 0, 10, 25]
}

test "a tier with old vinegar to spare takes just what will be old enough when its turn comes" {
  // What goes into tier 2 today could be bottled in two years, and into tier 3 in three.
  for (harvest, litres) in [("2017-03-01", 100), ("2017-03-02", 90)] {
    var start = aged([(1, 100, 22), (2, 100, 22)])
    put(edit start, 3, 3, blend([(harvest, 100)]))
    made = plan_for(start, selling(10, new_stock: 200, min_age: 12, more_years: 100))
    expect made.projection[0].tiers[1].litres == Litres(litres)
  }

  for (years, litres) in [(3, 10), (4, 0)] {
    made = plan_for(
      aged([(1, 100, 22), (2, 100, 22), (3, 100, 22)]),
      selling(10, new_stock: 200, min_age: years, more_years: 100),
    )
    expect made.projection[0].stock_added == Litres(litres)
  }
}

// For a claim of 12 years, this is far from the limit either way.
fn old_or_young(litres: Volume, is_young: Bool) -> Mix {
  blend([(if is_young { "2026-10-01" } else { "2005-10-01" }, litres)])
}

test "old vinegar isn't buried in a young barrel while the next sale needs it" {
  var start = aged([])
  put(edit start, 1, 1, old_or_young(90, is_young: false))
  put(edit start, 2, 1, old_or_young(55, is_young: true))
  put(edit start, 3, 2, old_or_young(100, is_young: false))
  made = plan_for(start, selling(30, new_stock: 200, min_age: 12, more_years: 100))
  expect made.projection[..2].map(year => year.shortfall) == [0, 0]
}

// Barrel 2 holds that harvest, and tier 2 has more old vinegar to spare than barrel 1 has room for.
fn plan_beside(harvest: Str) -> Plan {
  var start = aged([(1, 70, 20)])
  put(edit start, 2, 1, blend([(harvest, 60)]))
  put(edit start, 3, 2, blend([("2007-03-01", 140)]), capacity: 140)
  plan_for(start, selling(10, min_age: 12, more_years: 8))
}

test "old vinegar stays where it is, if the only room is in a barrel that's too young" {
  made = plan_beside(each("2025-03-01", "2016-03-02"))
  expect made.order.steps == [sale_step([(1, 10)], min_age: 12), pour_step(3, 1, 40)]
  expect made.projection.map(year => year.bottled) == List.filled(9, Litres(10))
}

test "a barrel that will be old enough on the day of the next sale gets old vinegar" {
  expect plan_beside("2016-03-01").order.steps
    == [sale_step([(1, 10)], min_age: 12), pour_step(3, 1, 40), pour_step(3, 2, 40)]
}

// Barrel 2 is empty, and tier 2 can spare 40 litres of that age.
fn plan_with_empty_barrel(first: Volume, years: Int, litres: Quantity) -> Plan {
  start = aged([(1, first, 20), (1, 0, 0), (2, 100, years)])
  plan_for(start, selling(litres, min_age: 12, more_years: 2))
}

test "an empty bottling barrel doesn't take the vinegar that the next sale needs" {
  made = plan_with_empty_barrel(90, 20, 30)
  expect made.order.steps == [sale_step([(1, 30)], min_age: 12), pour_step(3, 1, 40)]
  expect made.projection.map(year => year.bottled) == [30, 30, 10]
}

test "nor does it in a later round" {
  // Tier 2 is too young to pour until the second round.
  made = plan_with_empty_barrel(100, 10, 20)
  expect made.order.steps == [sale_step([(1, 20)], min_age: 12)]
  expect made.projection.map(year => year.bottled) == [20, 20, 20]
}

test "an empty bottling barrel comes first if the next sale is covered either way" {
  expect plan_with_empty_barrel(100, 20, 10).order.steps
    == [sale_step([(1, 10)], min_age: 12), pour_step(3, 2, 40)]
}

test "what was lost before the last entry counts in the first round, and in no other" {
  start = aged([(1, 79, 21)])
  var unmeasured: Unmeasured = Map()
  unmeasured[1] = [
    evaporation.BookLevel { entry: 0, on: date("2026-03-01"), litres: 80, cause: :measured },
    evaporation.BookLevel { entry: 1, on: today(), litres: 79, cause: :other_work },
  ]
  made = make(
    start,
    unmeasured,
    selling(0, new_stock: 200, min_age: 12, evaporation_percent: 3, more_years: 100),
  )
  expect made.projection[..2].map(year => year.evaporated) == [2.398, 2.303]
}

test "an empty cellar has nothing to do" {
  made = plan_for(
    aged([]),
    selling(25, new_stock: 200, min_age: 3, evaporation_percent: 5, more_years: 100),
  )
  expect made.order.steps.is_empty() and made.projection.all(year => year.shortfall == 25)
}

// ## Any cellar

fn total(of: Cellar) -> Litres { of.barrels.map((_, cask) => cask.contents.litres).sum() }

test "any plan's order can be carried out, and its projection adds up" (
  barrels: AnyBarrels,
  targets: AnyTargets,
  years: Small,
  rate: Small,
  size: Small,
) {
  var real = any_cellar(barrels)
  brief = Brief {
    targets: any_targets(targets),
    min_age_years: years,
    evaporation_percent: Evaporation(rate),
    more_years: 2,
    jug_litres: any_jug(size, 0.25),
  }

  made = plan_for(real, brief)

  var held = total(real)
  for outlook in made.projection {
    held += outlook.stock_added - outlook.evaporated - outlook.bottled
    expect held == outlook.tiers.sum(tier => tier.litres)
    expect outlook.shortfall >= 0 and outlook.stock_unused >= 0
    if outlook.ages is some(found) { expect found.youngest_years >= age.Years(years) }
  }

  on = made.order.on
  for expected in made.order.levels {
    _ = real.apply(measure_step(expected.barrel, expected.litres), on)
  }

  later = made.projection[1..]
  next_sale = (later.first_where(row => row.bottled + row.shortfall > 0) else later[0]).on
  var bottled = Mix.empty()
  for step in made.order.steps {
    before = copy real
    moved = real.apply(step, on)
    if step is :bottling(_) { bottled.add(moved) }

    for number, cask in real.barrels {
      was = before.barrels[number].contents
      expect cask.contents.litres >= min(was.litres, cask.setup.floor)

      if cask.setup.tier == 1 and age.is_old_enough(was, years, next_sale) {
        expect age.is_old_enough(cask.contents, years, next_sale)
      }
    }
  }

  expect bottled.litres == made.projection[0].bottled
    and age.ages(bottled, on) == made.projection[0].ages

  for projected in made.projection[0].tiers {
    var pooled = Mix.empty()
    for _, cask in real.barrels {
      if cask.setup.tier == projected.tier { pooled.add(cask.contents) }
    }

    expect projected.litres == pooled.litres and projected.ages == age.ages(pooled, on)
  }
}

test "an order expects each barrel to have evaporated on every day since it was measured" (
  barrels: AnyBarrels,
  targets: AnyTargets,
  rate: Small,
) {
  start = any_cellar(barrels)
  brief = Brief {
    ..selling(0, evaporation_percent: Evaporation(rate)),
    targets: any_targets(targets),
  }

  order = plan_for(start, brief).order

  kept_daily = (1 - F64(rate) / 100).pow(1 / 365.25)
  for expected in order.levels {
    cask = start.barrels[expected.barrel]
    var litres = F64(cask.contents.litres)
    for _ in cask.as_of.day_number()..order.on.day_number() { litres *= kept_daily }
    expect (F64(expected.litres) - litres).abs() < 0.001
  }
}

test "a bottling barrel that's too young never gets old vinegar" (
  first_tier: Row,
  second_tier: Row,
  sold: Fullness,
) {
  var real = aged([])
  for at, row in [first_tier, second_tier] {
    for (is_young, litres) in row {
      put(edit real, real.barrels.size + 1, at + 1, old_or_young(Litres(litres), is_young))
    }
  }

  made = plan_for(real, selling(Litres(sold - 50), new_stock: 200, min_age: 12))
  for step in made.order.steps {
    if step is :transfer(transfer) and is_old(real.barrels[transfer.from]) {
      expect is_old(real.barrels[transfer.to])
    }

    _ = real.apply(step, today())
  }
}

fn is_old(cask: Barrel) -> Bool { age.is_old_enough(cask.contents, 12, today()) }

// ## Refilling tier 1

// Each barrel takes 100 litres.
data Bottler { is_young: Bool, level: Fives, floor: Fives }
type Bottlers = List<Bottler> where 2 <= it.size <= 4

// Shares out old vinegar, and returns how many litres each barrel gets, by its position.
fn share_out(row: Bottlers, spare: Int, is_fullest_first: Bool) -> List<(Int, Int)> {
  sign = if is_fullest_first { -1 } else { 1 }
  queue = List.filled_by(row.size, at => (sign * (row[at].level - row[at].floor), at)).sorted()
  var left = spare, given = List<(Int, Int)>()
  for (_, at) in queue {
    litres = if is_sellable(row[at]) { min(left, 100 - 5 * row[at].level) } else { 0 }
    if litres > 0 { given.push((at, litres)) }
    left -= litres
  }

  given
}

fn is_sellable(shape: Bottler) -> Bool { not shape.is_young or shape.level == 0 }

// The millilitres that could be bottled after that, once only the part `kept` hasn't evaporated.
fn sellable_after(row: Bottlers, given: [(Int, Int)], kept: F64) -> F64 {
  var sellable: F64 = 0
  for at, shape in row {
    litres = 5 * shape.level + given.sum(((to, poured)) => if to == at { poured } else { 0 })
    if is_sellable(shape) {
      sellable += max((F64(litres * 1000) * kept).round() - F64(5_000 * shape.floor), 0)
    }
  }

  sellable
}

test "tier 1 is refilled lowest first, unless fullest first would sell more next time" (
  row: Bottlers,
  spare: Fives,
  wanted: Fives,
  rate: Small,
  months: Small,
) {
  var start = aged([])
  for at, shape in row {
    contents = old_or_young(Litres(5 * shape.level), shape.is_young)
    put(edit start, at + 1, 1, contents, floor: Litres(5 * shape.floor))
  }

  put(edit start, 9, 2, old_or_young(Litres(5 * spare), is_young: false), floor: 0)

  days = 1 + 30 * months
  later = [Target { on: in_days(days), litres: Litres(5 * wanted) }]
  brief = selling(0, later: later, min_age: 12, evaporation_percent: Evaporation(rate))
  made = plan_for(start, brief)

  kept = (1 - F64(rate) / 100).pow(F64(days) / 365.25)
  ways = [false, true].map(is_fullest_first => share_out(row, 5 * spare, is_fullest_first))
  sold = ways.map(given => min(sellable_after(row, given, kept), F64(5_000 * wanted)))
  expect F64(made.projection[1].bottled.units) >= max(sold[0], sold[1])

  best = ways[if sold[1] > sold[0] { 1 } else { 0 }]
  expect made.order.steps == best.map(((at, litres)) => pour_step(9, at + 1, Litres(litres)))
}

// ## A minimum average

test "a refill stops where the barrel will be at the aim on the day of the next sale" {
  made = plan_for(aged([(1, 100, 12), (2, 100, 2)]), selling(40, average: 10, more_years: 1))
  expect made.order.steps == [sale_step([(1, 40)], average: 10), pour_step(2, 1, 25.592)]
  second = made.projection[1]
  expect second.bottled == 25.592
    and second.ages?.average_years == 10.01
    and second.shortfall == 14.408
}

test "a barrel that misses the average takes nothing younger, and isn't topped up" {
  expect steps_for(aged([(1, 60, 5), (2, 70, 7), (2, 100, 2)]), selling(10, average: 10))
    == [pour_step(2, 1, 10)]
  expect steps_for(aged([(1, 60, 5), (2, 70, 5)]), selling(10, average: 10))
    == [pour_step(2, 1, 10)]
  expect steps_for(aged([(1, 60, 9), (2, 100, 30)]), selling(10, average: 10))
    == [pour_step(2, 1, 40)]
}

test "a barrel that will miss the average is refilled last, and covers none of the next sale" {
  expect steps_for(aged([(1, 50, 5), (1, 90, 12), (2, 80, 20)]), selling(0, average: 10))
    == [pour_step(3, 2, 10), pour_step(3, 1, 10)]

  // If barrel 1 covered the next sale, the empty barrel would come first.
  brief = selling(0, later: [Target { on: next_year(), litres: 20 }], average: 10)
  start = aged([(1, 100, 5), (1, 0, 0), (1, 60, 12), (2, 80, 20)])
  expect steps_for(start, brief) == [pour_step(4, 3, 20)]
}

test "an empty barrel takes only vinegar that will meet the average" {
  expect steps_for(aged([(1, 0, 0), (2, 100, 9)]), selling(10, average: 10))
    == [pour_step(2, 1, 40)]
  expect steps_for(aged([(1, 0, 0), (2, 100, 8)]), selling(10, average: 10)).is_empty()
}

test "after a pour that the aim shortens, a barrel takes only what meets the average" {
  // Barrels 3 to 5 come after 2 for their young portions. At the next sale, only 4 misses it.
  var start = aged([(1, 60, 12), (2, 100, 2)])
  put(edit start, 3, 2, blend([("2007-03-01", 64), ("2026-03-01", 1)]))
  put(edit start, 4, 2, blend([("2018-03-01", 99), ("2026-09-01", 1)]))
  put(edit start, 5, 2, blend([("2017-03-01", 90), ("2027-03-01", 10)]))
  expect steps_for(start, selling(0, average: 10))
    == [pour_step(2, 1, 25.592), pour_step(3, 1, 5), pour_step(5, 1, 9.408)]
  expect steps_for(start, selling(0, average: 10, jug_litres: 5))
    == [pour_step(2, 1, 25), pour_step(3, 1, 5), pour_step(5, 1, 10)]

  // A pour that's shortened to nothing doesn't count.
  put(edit start, 1, 1, blend([("2018-03-01", 60)]))
  expect steps_for(start, selling(0, average: 10)) == [pour_step(3, 1, 5), pour_step(4, 1, 35)]
}

test "in a cellar of one tier, new stock stops at the aim, and goes to the lowest barrel first" {
  brief = selling(0, new_stock: 30, average: 10)
  expect steps_for(aged([(1, 70, 20), (1, 60, 12), (1, 50, 5), (1, 0, 0)]), brief)
    == [fill_step(2, 19.911), fill_step(1, 10.089)]
}

test "a pour is left out only if its rounding would dilute a barrel below the average" {
  // Barrel 2 will average just ten years at the next sale, and 10 litres of it a little less.
  for (litres, years, is_poured) in [(60, 9, false), (60, 10, true), (0, 0, true)] {
    var start = aged([(1, Litres(litres), years)])
    contents = blend([("2008-03-01", 30), ("2023-03-01", 60)])
    put(edit start, 2, 2, contents, floor: 80)
    expect steps_for(start, selling(0, average: 10))
      == if is_poured { [pour_step(2, 1, 10)] } else { [] }
  }
}

test "a source is weighed again once it has been drawn from" {
  // Its first two millilitres round below the average, and leave the third above it.
  var start = aged([(1, 99.999, 20), (1, 99.999, 20), (1, 99.999, 9)])
  contents = blend([("2008-03-01", 0.001), ("2023-03-01", 0.002)])
  put(edit start, 4, 2, contents, floor: 0)
  expect steps_for(start, selling(0, average: 10)) == [1, 2, 3].map(to => pour_step(4, to, 0.001))
}

// ## Any cellar, with an average

test "no plan bottles below its average or dilutes a barrel, even one of millilitres" (
  tiers: [CoarseTier; 3],
  sold: Fives,
  stock: Small,
  gap: u8,
  rate: Small,
  size: Small,
) {
  unit = Litres.units(each(1, 7, 1_000))
  second = Target { on: in_days(1 + Int(gap)), litres: unit * sold, new_stock: unit * stock }
  var real = coarse_cellar(tiers, unit)
  brief = selling(
    second.litres,
    second.new_stock,
    later: [second],
    average: 10,
    evaporation_percent: Evaporation(rate),
    more_years: 4,
    jug_litres: any_jug(size % 6, unit),
  )
  made = plan_for(real, brief)

  for row in made.projection {
    expect row.bottled == 0 or (row.ages is some(found) and found.average_years >= 10)
  }

  for step in made.order.steps {
    before = copy real
    moved = real.apply(step, today())
    if step is :bottling(_) { expect averages_ten(moved, today()) }

    for number, cask in real.barrels {
      if cask.setup.tier == 1 and averages_ten(before.barrels[number].contents, second.on) {
        expect cask.contents.litres == 0 or averages_ten(cask.contents, second.on)
      }
    }
  }
}

// ## A jug

test "a refill is rounded down to whole jugs, and rounding doesn't end the barrel's turn" {
  start = aged([(1, 100, 20), (2, 63, 15), (2, 72, 12), (2, 100, 10)])
  expect steps_for(start, selling(30, jug_litres: 5))
    == [sale_step([(1, 30)]), pour_step(3, 1, 10), pour_step(4, 1, 20)]
}

test "every tier is refilled by the jug, but a bottling and new stock aren't rounded" {
  start = aged([(1, 100, 20), (2, 100, 10), (3, 100, 5)])
  expect steps_for(start, selling(12.3, new_stock: 11.8, jug_litres: 0.5))
    == [sale_step([(1, 12.3)]), pour_step(2, 1, 12), pour_step(3, 2, 12), fill_step(3, 11.8)]
}

test "a refill of less than a jug waits for a later round" {
  made = plan_for(aged([(1, 100, 20), (2, 100, 10)]), selling(4, more_years: 1, jug_litres: 5))
  expect made.order.steps == [sale_step([(1, 4)])]
    and made.projection.map(row => row.bottled) == [4, 4]
  expect made.projection.flat_map(row => row.tiers.map(tier => tier.litres)) == [96, 100, 97, 95]
}

test "a refill that the aim limits is rounded down too" {
  expect steps_for(aged([(1, 100, 12), (2, 100, 2)]), selling(40, average: 10, jug_litres: 5))
    == [sale_step([(1, 40)], average: 10), pour_step(2, 1, 25)]

  // That's so even if one more jug would meet the minimum itself.
  expect steps_for(aged([(1, 60, 12), (2, 100, 2)]), selling(0, average: 10, jug_litres: 0.1))
    == [pour_step(2, 1, 25.5)]
}

test "a pour that the aim shortens to less than a jug rules out no later source" {
  // The aim allows 25.592 litres of barrel 2. Barrel 3 comes second for its young portion.
  var start = aged([(1, 60, 12), (2, 100, 2)])
  put(edit start, 3, 2, blend([("2007-03-01", 99), ("2026-03-01", 1)]))
  expect steps_for(start, selling(0, average: 10, jug_litres: 5))
    == [pour_step(2, 1, 25), pour_step(3, 1, 15)]
  expect steps_for(start, selling(0, average: 10, jug_litres: 30)) == [pour_step(3, 1, 30)]

  // Now barrel 3 misses the average too.
  put(edit start, 3, 2, blend([("2019-03-01", 99), ("2026-03-01", 1)]))
  expect steps_for(start, selling(0, average: 10, jug_litres: 5)) == [pour_step(2, 1, 25)]
  expect steps_for(start, selling(0, average: 10, jug_litres: 30)) == [pour_step(3, 1, 30)]
}

test "a barrel with less than a jug to spare doesn't rest from new stock" {
  brief = selling(30, new_stock: 20, min_age: 6, jug_litres: 5)
  filled = plan_for(aged([(1, 100, 20), (2, 92, 10)]), brief)
  expect filled.order.steps
    == [sale_step([(1, 30)], min_age: 6), pour_step(2, 1, 30), fill_step(2, 20)]

  rested = plan_for(aged([(1, 100, 20), (2, 95, 10)]), brief)
  expect rested.order.steps == [sale_step([(1, 30)], min_age: 6), pour_step(2, 1, 30)]
  expect rested.projection[0].stock_unused == 20
}

test "nor does it rest from younger vinegar, unless it's a bottling barrel" {
  brief = selling(0, min_age: 6, jug_litres: 5)
  expect steps_for(aged([(1, 100, 20), (2, 64.999, 10), (3, 100, 0)]), brief)
    == [pour_step(3, 2, 35)]
  expect steps_for(aged([(1, 100, 20), (2, 65, 10), (3, 100, 0)]), brief).is_empty()
  expect steps_for(aged([(1, 62, 20), (2, 100, 0)]), brief).is_empty()
}

test "without a jug, a millilitre to spare is enough for a barrel to rest" {
  brief = selling(0, new_stock: 20, min_age: 6)
  expect steps_for(aged([(1, 100, 20), (2, 60.001, 10)]), brief).is_empty()
  expect steps_for(aged([(1, 100, 20), (2, 60, 10)]), brief) == [fill_step(2, 20)]
}

test "in every round of any plan, steady or not, only whole jugs pass between tiers" (
  tiers: [CoarseTier; 3],
  sold: Fives,
  stock: Small,
  years: Small,
  size: Small,
) {
  start = coarse_cellar(tiers, 1)
  jug_litres = Litres.units(301 * (size + 1))
  brief = selling(
    Litres(sold),
    new_stock: Litres(stock),
    min_age: years,
    average: if each(false, true) { 10 } else { none },
    more_years: 5,
    jug_litres: jug_litres,
  )

  made = if each(false, true) { steady.make(start, Map(), brief) } else { plan_for(start, brief) }

  for step in made.order.steps {
    if step is :transfer(transfer) { expect transfer.litres.units % jug_litres.units == 0 }
  }

  var was = List.filled(3, Litres(0))
  for _, cask in start.barrels { was[cask.setup.tier - 1] += cask.contents.litres }
  for row in made.projection {
    was[0] -= row.bottled
    was[start.youngest_tier - 1] += row.stock_added
    for now in row.tiers {
      expect (now.litres - was[now.tier - 1]).units % jug_litres.units == 0
      was[now.tier - 1] = now.litres
    }
  }
}

// Whether a jug that meets the average could still go from tier 2 to tier 1.
fn could_pour_more(real: Cellar, size: Jug) -> Bool {
  real.barrels.any((_, cask) => cask.setup.tier == 1 and cask.room() >= size)
    and real.barrels.any((_, cask) => {
      cask.setup.tier == 2 and cask.spare() >= size and averages_ten(cask.contents, today())
    })
}

test "no sale or refill is left short while vinegar that meets the average could be poured" (
  first_tier: Row,
  second_tier: Row,
  sold: Fives,
  size: Small,
) {
  // Every bottling barrel meets the average, and starts at or above its floor.
  var real = aged(first_tier.map(((_, litres)) => (Tier(1), Volume(Litres(max(litres, 60))), 11)))
  for (is_young, litres) in second_tier {
    // A drop of last year's harvest puts the old sources after the young ones.
    (bulk, drop) = if is_young {
      ("2025-03-01", "2025-03-01")
    } else {
      ("1997-03-01", "2026-03-01")
    }

    put(edit real, real.barrels.size + 1, 2, blend([(bulk, Litres(litres - 1)), (drop, 1)]))
  }

  (wanted, jug_litres) = (Litres(7 * sold), any_jug(size, 0.5))
  for step in steps_for(real, selling(wanted, average: 10, jug_litres: jug_litres)) {
    ready = real.barrels.values().filter(cask => cask.setup.tier == 1).sum(cask => cask.spare())
    if step is :bottling(_) and ready < wanted {
      expect not could_pour_more(real, jug_litres else jug.millilitre)
    }

    _ = real.apply(step, today())
  }

  expect not could_pour_more(real, jug_litres else jug.millilitre)
}

// ## The steady sale

fn plan_at(percent: Int, start: Cellar, brief: Brief) -> Plan {
  targets = brief.targets.map(target => Target {
    ..target,
    litres: target.litres.mul_div(percent, 100, :down) else panic("it's at most the target"),
  })

  plan_for(start, Brief { ..brief, targets })
}

fn is_short(made: Plan) -> Bool { made.projection.any(row => row.shortfall > 0) }

test "any steady plan is an ordinary one with no shortfall, where one more percent has one" (
  barrels: AnyBarrels,
  targets: AnyTargets,
  average: Small?,
  rate: Small,
  size: Small,
) {
  start = any_cellar(barrels)
  brief = Brief {
    targets: any_targets(targets),
    min_age_years: 0,
    min_average_years: average.map(years => age.Years(years)),
    evaporation_percent: Evaporation(rate),
    more_years: 2,
    jug_litres: any_jug(size, 0.25),
  }

  made = steady.make(start, Map(), brief)
  percent = made.steady_percent else panic("it's a steady plan")
  expect not is_short(made)
    and Plan { ..made, steady_percent: none } == plan_at(percent, start, brief)
  expect (percent < 100) == is_short(plan_for(start, brief))
  expect percent == 100 or is_short(plan_at(percent + 1, start, brief))
}

// ## A day with no sale

// A sale today and another in a year, with a day for new stock between them.
fn around_new_stock(litres: Quantity) -> Brief {
  later = [
    Target { on: in_days(200), litres: 0, new_stock: 40 },
    Target { on: next_year(), litres },
  ]
  selling(litres, later: later, min_age: 12)
}

test "a day with no sale doesn't bury the next sale's vinegar in a young barrel" {
  (start, brief) = (aged([(1, 100, 20), (1, 60, 2), (2, 100, 11)]), around_new_stock(30))
  made = plan_for(start, brief)
  expect made.order.steps == [sale_step([(1, 30)], min_age: 12), pour_step(3, 1, 30)]
  expect made.projection.map(row => row.bottled) == [30, 0, 30]
  expect steady.make(start, Map(), brief).steady_percent == 100

  // The next sale is then a repeat, beyond the years that are projected.
  expect steps_for(start, Brief { ..brief, targets: brief.targets[..2] }) == made.order.steps
}

test "a day with no sale doesn't send the next sale's vinegar below an empty barrel's floor" {
  made = plan_for(aged([(1, 80, 20), (1, 0, 0), (2, 100, 15)]), around_new_stock(20))
  expect made.order.steps == [sale_step([(1, 20)], min_age: 12), pour_step(3, 1, 40)]
  expect made.projection.map(row => row.bottled) == [20, 0, 20]
  expect made.projection[1].stock_added == 40
}

test "a higher tier's vinegar needn't be old enough on a day with no sale" {
  later = [Target { on: in_days(100), litres: 0 }, Target { on: in_days(200), litres: 0 }]
  brief = selling(10, later: later, min_age: 12)
  expect steps_for(aged([(1, 100, 20), (2, 90, 15), (3, 100, 11)]), brief)
    == [sale_step([(1, 10)], min_age: 12), pour_step(2, 1, 10), pour_step(3, 2, 20)]
}

test "nor need a bottling barrel be, so it takes new stock that's in time for the next sale" {
  brief = selling(10, new_stock: 10, later: [Target { on: in_days(1), litres: 0 }], min_age: 1)
  expect steps_for(aged([(1, 100, 20)]), brief)
    == [sale_step([(1, 10)], min_age: 1), fill_step(1, 10)]
}

// Four sales, 400 days apart. The days with no sale begin `offset` days after each of the first
// three, and `idle` says how many there are.
type IdleDays = Int where 0 <= it <= 2

fn with_idle_days(first: Target, idle: [IdleDays; 3], offset: Int) -> List<Target> {
  var targets: List<Target> = [first]
  for at, days in idle {
    for day in 0..days {
      targets.push(Target { ..first, on: in_days(400 * at + offset + day), litres: 0 })
    }

    targets.push(Target { ..first, on: in_days(400 * (at + 1)) })
  }

  targets
}

test "days with no sale change nothing in tier 1 today, and their dates matter to no tier" (
  tiers: [CoarseTier; 3],
  idle: [IdleDays; 3],
  sold: Fives,
  stock: Small,
  years: Small,
  size: Small,
) {
  start = coarse_cellar(tiers, 1)
  first = Target { on: today(), litres: Litres(sold + 1), new_stock: Litres(stock) }
  brief = Brief {
    targets: with_idle_days(first, [0, 0, 0], 0),
    min_age_years: years,
    min_average_years: if each(false, true) { 10 } else { none },
    evaporation_percent: 3,
    more_years: 0,
    jug_litres: any_jug(size, 0.25),
  }

  early = steps_for(start, Brief { ..brief, targets: with_idle_days(first, idle, 1) })
  late = steps_for(start, Brief { ..brief, targets: with_idle_days(first, idle, 398) })
  expect early == late
  expect in_tier_one(early, start) == in_tier_one(steps_for(start, brief), start)
}

fn in_tier_one(steps: [Action], start: Cellar) -> List<Action> {
  steps.filter(step => step.barrels().any(number => start.barrels[number].setup.tier == 1))
}

test "a steady plan looks past a target that it has cut to nothing" {
  start = aged([(1, 100, 20), (1, 60, 2), (2, 100, 11)])
  later = [Target { on: in_days(200), litres: 0.001 }, Target { on: next_year(), litres: 50 }]
  made = steady.make(start, Map(), selling(50, later: later, min_age: 12))
  expect made.steady_percent == 80
    and made.order.steps == [sale_step([(1, 40)], min_age: 12), pour_step(3, 1, 40)]
}

// ## A sale whose date slips

// A steady plan for 6 litres on 2040-10-02, a second target, and ten more years.
fn plan_after_slip(on: Str, litres: Quantity) -> Plan {
  targets: Targets = [Target { on: date("2040-10-02"), litres: 6 }, Target { on: date(on), litres }]
  brief = Brief { targets, min_age_years: 0, evaporation_percent: 0, more_years: 10 }
  steady.make(aged([(1, 100, 20), (2, 100, 10)]), Map(), brief)
}

test "a yearly sale isn't doubled if it comes less than seven days earlier" {
  made = plan_after_slip("2041-10-01", 6)
  expect made.steady_percent == 100 and made.projection.size == 12
  expect made.projection[11].on == date("2051-10-01")
  expect plan_after_slip("2041-09-26", 6).projection.size == 12
  expect plan_after_slip("2041-09-25", 6).projection.size == 22
  expect plan_after_slip("2041-10-01", 0).projection.size == 22
}
