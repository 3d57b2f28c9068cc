// What a round pours into the bottling barrels after it bottles.
import ./age
import ./barrel { Barrel }
import ./evaporation { Evaporation }
import ./generated { Fives, Fullness, Row, Small }
import ./helpers { aged, blend, in_days, next_year, pour_step, put, sale_step, today, years_ago }
import ./mix { Litres, Mix, Volume }
import ./plan { Plan }
import ./planning { draft_of, levels, plan_for, selling, steps_for }
import ./round
import ./schedule { Quantity, Target }

// ## Old vinegar and young are kept apart

test "a refill takes the oldest first, and nothing that would be too young at the next sale" {
  var work = draft_of(aged([(1, 60, 17), (1, 50, 17), (2, 100, 10), (2, 90, 11), (2, 90, 15)]), 12)
  round.refill_bottling_tier(edit work, 2)
  expect levels(work) == [70, 100, 100, 60, 60]
  expect work.steps[0] == pour_step(5, 2, 30)
}

test "a bottling barrel that's too young takes only what's also too young, and no younger" {
  var work = draft_of(aged([(1, 10, 7), (2, 100, 11), (2, 70, 10), (2, 80, 7), (2, 100, 6)]), 12)
  round.refill_bottling_tier(edit work, 2)
  expect levels(work) == [40, 100, 60, 60, 100]
}

// For a claim of 12 years, this is far from the limit either way.
fn old_or_young(litres: Volume, is_young: Bool) -> Mix {
  blend([(if is_young { "2026-10-01" } else { "2005-10-01" }, litres)])
}

test "old vinegar isn't buried in a young barrel while the next sale needs it" {
  var start = aged([])
  put(edit start, 1, 1, old_or_young(90, is_young: false))
  put(edit start, 2, 1, old_or_young(55, is_young: true))
  put(edit start, 3, 2, old_or_young(100, is_young: false))
  made = plan_for(start, selling(30, new_stock: 200, min_age: 12, more_years: 100))
  expect made.projection[..2].map(year => year.shortfall) == [0, 0]
}

// Barrel 2 holds that harvest, and tier 2 has more old vinegar to spare than barrel 1 has room for.
fn plan_beside(harvest: Str) -> Plan {
  var start = aged([(1, 70, 20)])
  put(edit start, 2, 1, blend([(harvest, 60)]))
  put(edit start, 3, 2, blend([("2007-03-01", 140)]), capacity: 140)
  plan_for(start, selling(10, min_age: 12, more_years: 8))
}

test "old vinegar stays where it is, if the only room is in a barrel that's too young" {
  made = plan_beside(each("2025-03-01", "2016-03-02"))
  expect made.order.steps == [sale_step([(1, 10)], min_age: 12), pour_step(3, 1, 40)]
  expect made.projection.map(year => year.bottled) == List.filled(9, Litres(10))
}

test "a barrel that will be old enough on the day of the next sale gets old vinegar" {
  expect plan_beside("2016-03-01").order.steps
    == [sale_step([(1, 10)], min_age: 12), pour_step(3, 1, 40), pour_step(3, 2, 40)]
}

fn is_old(cask: Barrel) -> Bool { age.is_old_enough(cask.contents, 12, today()) }

test "a bottling barrel that's too young never gets old vinegar" (
  first_tier: Row,
  second_tier: Row,
  sold: Fullness,
) {
  var real = aged([])
  for at, row in [first_tier, second_tier] {
    for (is_young, litres) in row {
      put(edit real, real.barrels.size + 1, at + 1, old_or_young(Litres(litres), is_young))
    }
  }

  made = plan_for(real, selling(Litres(sold - 50), new_stock: 200, min_age: 12))
  for step in made.order.steps {
    if step is :transfer(transfer) and is_old(real.barrels[transfer.from]) {
      expect is_old(real.barrels[transfer.to])
    }

    _ = real.apply(step, today())
  }
}

// ## Which barrel comes first

test "sources go by their youngest harvest, then by their average, and then by number" {
  var start = aged([(1, 60, 20), (2, 70, 8)])
  put(edit start, 3, 2, blend([(years_ago(10), 69), (years_ago(5), 1)]))
  put(edit start, 4, 2, blend([(years_ago(12), 69), (years_ago(5), 1)]))
  put(edit start, 5, 2, blend([(years_ago(8), 70)]))
  expect steps_for(start, selling(0)) == [2, 5, 4, 3].map(from => pour_step(from, 1, 10))
}

// Barrel 2 is empty, and tier 2 can spare 40 litres of that age.
fn plan_with_empty_barrel(first: Volume, years: Int, litres: Quantity) -> Plan {
  start = aged([(1, first, 20), (1, 0, 0), (2, 100, years)])
  plan_for(start, selling(litres, min_age: 12, more_years: 2))
}

test "an empty bottling barrel doesn't take the vinegar that the next sale needs" {
  made = plan_with_empty_barrel(90, 20, 30)
  expect made.order.steps == [sale_step([(1, 30)], min_age: 12), pour_step(3, 1, 40)]
  expect made.projection.map(year => year.bottled) == [30, 30, 10]
}

test "an empty bottling barrel doesn't take the next sale's vinegar in a later round" {
  // Tier 2 is too young to pour until the second round.
  made = plan_with_empty_barrel(100, 10, 20)
  expect made.order.steps == [sale_step([(1, 20)], min_age: 12)]
  expect made.projection.map(year => year.bottled) == [20, 20, 20]
}

test "an empty bottling barrel comes first if the next sale is covered either way" {
  expect plan_with_empty_barrel(100, 20, 10).order.steps
    == [sale_step([(1, 10)], min_age: 12), pour_step(3, 2, 40)]
}

test "barrels that are too young still come last when the fullest are served first" {
  var work =
    draft_of(aged([(1, 80, 7), (1, 90, 7), (1, 0, 17), (1, 60, 17), (2, 100, 17), (2, 70, 7)]), 12)
  round.refill_bottling_tier(edit work, 2)
  expect work.steps == [pour_step(5, 4, 40), pour_step(6, 2, 10)]
}

// Each barrel takes 100 litres.
data Bottler { is_young: Bool, level: Fives, floor: Fives }
type Bottlers = List<Bottler> where 2 <= it.size <= 4

// Shares out old vinegar, and returns how many litres each barrel gets, by its position.
fn share_out(row: Bottlers, spare: Int, is_fullest_first: Bool) -> List<(Int, Int)> {
  sign = if is_fullest_first { -1 } else { 1 }
  queue = List.filled_by(row.size, at => (sign * (row[at].level - row[at].floor), at)).sorted()
  var left = spare, given = List<(Int, Int)>()
  for (_, at) in queue {
    litres = if is_sellable(row[at]) { min(left, 100 - 5 * row[at].level) } else { 0 }
    if litres > 0 { given.push((at, litres)) }
    left -= litres
  }

  given
}

fn is_sellable(shape: Bottler) -> Bool { not shape.is_young or shape.level == 0 }

// The millilitres that could be bottled after that, once only the part `kept` hasn't evaporated.
fn sellable_after(row: Bottlers, given: [(Int, Int)], kept: F64) -> F64 {
  var sellable: F64 = 0
  for at, shape in row {
    litres = 5 * shape.level + given.sum(((to, poured)) => if to == at { poured } else { 0 })
    if is_sellable(shape) {
      sellable += max((F64(litres * 1000) * kept).round() - F64(5_000 * shape.floor), 0)
    }
  }

  sellable
}

test "tier 1 is refilled lowest first, unless fullest first would sell more next time" (
  row: Bottlers,
  spare: Fives,
  wanted: Fives,
  rate: Small,
  months: Small,
) {
  var start = aged([])
  for at, shape in row {
    contents = old_or_young(Litres(5 * shape.level), shape.is_young)
    put(edit start, at + 1, 1, contents, floor: Litres(5 * shape.floor))
  }

  put(edit start, 9, 2, old_or_young(Litres(5 * spare), is_young: false), floor: 0)

  days = 1 + 30 * months
  later = [Target { on: in_days(days), litres: Litres(5 * wanted) }]
  brief = selling(0, later: later, min_age: 12, evaporation_percent: Evaporation(rate))
  made = plan_for(start, brief)

  kept = (1 - F64(rate) / 100).pow(F64(days) / 365.25)
  ways = [false, true].map(is_fullest_first => share_out(row, 5 * spare, is_fullest_first))
  sold = ways.map(given => min(sellable_after(row, given, kept), F64(5_000 * wanted)))
  expect F64(made.projection[1].bottled.units) >= max(sold[0], sold[1])

  best = ways[if sold[1] > sold[0] { 1 } else { 0 }]
  expect made.order.steps == best.map(((at, litres)) => pour_step(9, at + 1, Litres(litres)))
}

// ## With a minimum average

test "a refill stops where the barrel will be at the aim on the day of the next sale" {
  made = plan_for(aged([(1, 100, 12), (2, 100, 2)]), selling(40, average: 10, more_years: 1))
  expect made.order.steps == [sale_step([(1, 40)], average: 10), pour_step(2, 1, 25.592)]
  second = made.projection[1]
  expect second.bottled == 25.592
    and second.ages?.average_years == 10.01
    and second.shortfall == 14.408
}

test "a barrel that misses the average takes nothing younger, and isn't topped up" {
  expect steps_for(aged([(1, 60, 5), (2, 70, 7), (2, 100, 2)]), selling(10, average: 10))
    == [pour_step(2, 1, 10)]
  expect steps_for(aged([(1, 60, 5), (2, 70, 5)]), selling(10, average: 10))
    == [pour_step(2, 1, 10)]
  expect steps_for(aged([(1, 60, 9), (2, 100, 30)]), selling(10, average: 10))
    == [pour_step(2, 1, 40)]
}

test "a barrel that will miss the average is refilled last, and covers none of the next sale" {
  expect steps_for(aged([(1, 50, 5), (1, 90, 12), (2, 80, 20)]), selling(0, average: 10))
    == [pour_step(3, 2, 10), pour_step(3, 1, 10)]

  // If barrel 1 covered the next sale, the empty barrel would come first.
  brief = selling(0, later: [Target { on: next_year(), litres: 20 }], average: 10)
  start = aged([(1, 100, 5), (1, 0, 0), (1, 60, 12), (2, 80, 20)])
  expect steps_for(start, brief) == [pour_step(4, 3, 20)]
}

test "an empty barrel takes only vinegar that will meet the average" {
  expect steps_for(aged([(1, 0, 0), (2, 100, 9)]), selling(10, average: 10))
    == [pour_step(2, 1, 40)]
  expect steps_for(aged([(1, 0, 0), (2, 100, 8)]), selling(10, average: 10)).is_empty()
}

test "after a pour that the aim shortens, a barrel takes only what meets the average" {
  // Barrels 3 to 5 come after 2 for their young portions. At the next sale, only 4 misses it.
  var start = aged([(1, 60, 12), (2, 100, 2)])
  put(edit start, 3, 2, blend([("2007-03-01", 64), ("2026-03-01", 1)]))
  put(edit start, 4, 2, blend([("2018-03-01", 99), ("2026-09-01", 1)]))
  put(edit start, 5, 2, blend([("2017-03-01", 90), ("2027-03-01", 10)]))
  expect steps_for(start, selling(0, average: 10))
    == [pour_step(2, 1, 25.592), pour_step(3, 1, 5), pour_step(5, 1, 9.408)]
  expect steps_for(start, selling(0, average: 10, jug_litres: 5))
    == [pour_step(2, 1, 25), pour_step(3, 1, 5), pour_step(5, 1, 10)]

  // A pour that's shortened to nothing doesn't count.
  put(edit start, 1, 1, blend([("2018-03-01", 60)]))
  expect steps_for(start, selling(0, average: 10)) == [pour_step(3, 1, 5), pour_step(4, 1, 35)]
}

test "a pour is left out only if its rounding would dilute a barrel below the average" {
  // Barrel 2 will average just ten years at the next sale, and 10 litres of it a little less.
  for (litres, years, is_poured) in [(60, 9, false), (60, 10, true), (0, 0, true)] {
    var start = aged([(1, Litres(litres), years)])
    contents = blend([("2008-03-01", 30), ("2023-03-01", 60)])
    put(edit start, 2, 2, contents, floor: 80)
    expect steps_for(start, selling(0, average: 10))
      == if is_poured { [pour_step(2, 1, 10)] } else { [] }
  }
}

test "a source is weighed again once it has been drawn from" {
  // Its first two millilitres round below the average, and leave the third above it.
  var start = aged([(1, 99.999, 20), (1, 99.999, 20), (1, 99.999, 9)])
  contents = blend([("2008-03-01", 0.001), ("2023-03-01", 0.002)])
  put(edit start, 4, 2, contents, floor: 0)
  expect steps_for(start, selling(0, average: 10)) == [1, 2, 3].map(to => pour_step(4, to, 0.001))
}

// ## With a jug

test "a refill is rounded down to whole jugs, and rounding doesn't end the barrel's turn" {
  start = aged([(1, 100, 20), (2, 63, 15), (2, 72, 12), (2, 100, 10)])
  expect steps_for(start, selling(30, jug_litres: 5))
    == [sale_step([(1, 30)]), pour_step(3, 1, 10), pour_step(4, 1, 20)]
}

test "a refill of less than a jug waits for a later round" {
  made = plan_for(aged([(1, 100, 20), (2, 100, 10)]), selling(4, more_years: 1, jug_litres: 5))
  expect made.order.steps == [sale_step([(1, 4)])]
    and made.projection.map(row => row.bottled) == [4, 4]
  expect made.projection.flat_map(row => row.tiers.map(tier => tier.litres)) == [96, 100, 97, 95]
}

test "a refill that the aim limits is rounded down too" {
  expect steps_for(aged([(1, 100, 12), (2, 100, 2)]), selling(40, average: 10, jug_litres: 5))
    == [sale_step([(1, 40)], average: 10), pour_step(2, 1, 25)]

  // That's so even if one more jug would meet the minimum itself.
  expect steps_for(aged([(1, 60, 12), (2, 100, 2)]), selling(0, average: 10, jug_litres: 0.1))
    == [pour_step(2, 1, 25.5)]
}

test "a pour that the aim shortens to less than a jug rules out no later source" {
  // The aim allows 25.592 litres of barrel 2. Barrel 3 comes second for its young portion.
  var start = aged([(1, 60, 12), (2, 100, 2)])
  put(edit start, 3, 2, blend([("2007-03-01", 99), ("2026-03-01", 1)]))
  expect steps_for(start, selling(0, average: 10, jug_litres: 5))
    == [pour_step(2, 1, 25), pour_step(3, 1, 15)]
  expect steps_for(start, selling(0, average: 10, jug_litres: 30)) == [pour_step(3, 1, 30)]

  // Now barrel 3 misses the average too.
  put(edit start, 3, 2, blend([("2019-03-01", 99), ("2026-03-01", 1)]))
  expect steps_for(start, selling(0, average: 10, jug_litres: 5)) == [pour_step(2, 1, 25)]
  expect steps_for(start, selling(0, average: 10, jug_litres: 30)) == [pour_step(3, 1, 30)]
}
