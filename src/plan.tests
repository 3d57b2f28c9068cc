import ./generated {
  AnyBarrels, AnyTargets, CoarseTier, Fives, Small, any_cellar, any_jug, any_targets, coarse_cellar,
}
import ./helpers {
  aged, date, fill_step, in_days, measure_step, next_year, pour_step, sale_step, today,
}
import ./planning { plan_for, selling, steps_for }
import ./schedule { Quantity }
import ./steady

// With a part p of each of n tiers moved on each year, the bottled age tends to n / p years.
test "a steady solera drifts to the age that theory gives" {
  made = plan_for(
    aged([(1, 100, 20), (2, 100, 10), (3, 100, 1)]),
    selling(25, new_stock: 200, min_age: 3, more_years: 100),
  )
  expect made.projection.all(year => year.shortfall == 0 and year.stock_added == 25)
  expect made.projection[0].ages?.average_years == 20
  expect made.projection[100].ages is some(last)
    and last.youngest_years == 3
    and 11.99 <= last.average_years <= 12
}

test "a claim of more years than there are tiers is kept up, by letting barrels rest" {
  one_of_each: List<(Tier, Volume, Int)> = [(1, 100, 20), (2, 100, 12), (3, 100, 6), (4, 100, 1)]
  start = aged(one_of_each.flat_map(shape => List.filled(4, shape)))
  made = plan_for(
    start,
    selling(10, new_stock: 200, min_age: 12, evaporation_percent: 1, more_years: 100),
  )
  for year in made.projection {
    expect year.shortfall == 0 and year.ages is some(found) and found.youngest_years >= 12
  }
}

test "a target that can't be met old enough falls short, until the vinegar has aged" {
  made = plan_for(
    aged([(1, 100, 10), (2, 100, 1)]),
    selling(25, new_stock: 200, min_age: 12, more_years: 100),
  )
  expect made.projection[..5].map(year => year.shortfall) == [25, 25, 0, 10, 25]
}

test "an empty cellar has nothing to do" {
  made = plan_for(
    aged([]),
    selling(25, new_stock: 200, min_age: 3, evaporation_percent: 5, more_years: 100),
  )
  expect made.order.steps.is_empty() and made.projection.all(year => year.shortfall == 25)
}

// ## Any cellar

fn total(of: Cellar) -> Litres { of.barrels.map((_, cask) => cask.contents.litres).sum() }

test "any plan's order can be carried out, and its projection adds up" (
  barrels: AnyBarrels,
  targets: AnyTargets,
  years: Small,
  rate: Small,
  size: Small,
) {
  var real = any_cellar(barrels)
  brief = Brief {
    targets: any_targets(targets),
    min_age_years: years,
    evaporation_percent: Evaporation(rate),
    more_years: 2,
    jug_litres: any_jug(size, 0.25),
  }

  made = plan_for(real, brief)

  var held = total(real)
  for outlook in made.projection {
    held += outlook.stock_added - outlook.evaporated - outlook.bottled
    expect held == outlook.tiers.sum(tier => tier.litres)
    expect outlook.shortfall >= 0 and outlook.stock_unused >= 0
    if outlook.ages is some(found) { expect found.youngest_years >= age.Years(years) }
  }

  on = made.order.on
  for expected in made.order.levels {
    _ = real.apply(measure_step(expected.barrel, expected.litres), on)
  }

  later = made.projection[1..]
  next_sale = (later.first_where(row => row.bottled + row.shortfall > 0) else later[0]).on
  var bottled = Mix.empty()
  for step in made.order.steps {
    before = copy real
    moved = real.apply(step, on)
    if step is :bottling(_) { bottled.add(moved) }

    for number, cask in real.barrels {
      was = before.barrels[number].contents
      expect cask.contents.litres >= min(was.litres, cask.setup.floor)

      if cask.setup.tier == 1 and age.is_old_enough(was, years, next_sale) {
        expect age.is_old_enough(cask.contents, years, next_sale)
      }
    }
  }

  expect bottled.litres == made.projection[0].bottled
    and age.ages(bottled, on) == made.projection[0].ages

  for projected in made.projection[0].tiers {
    var pooled = Mix.empty()
    for _, cask in real.barrels {
      if cask.setup.tier == projected.tier { pooled.add(cask.contents) }
    }

    expect projected.litres == pooled.litres and projected.ages == age.ages(pooled, on)
  }
}

// ## A minimum average

// ## Any cellar, with an average

// ## A jug

// ## The steady sale

fn plan_at(percent: Int, start: Cellar, brief: Brief) -> Plan {
  targets = brief.targets.map(target => Target {
    ..target,
    litres: target.litres.mul_div(percent, 100, :down) else panic("it's at most the target"),
  })

  plan_for(start, Brief { ..brief, targets })
}

fn is_short(made: Plan) -> Bool { made.projection.any(row => row.shortfall > 0) }

test "any steady plan is an ordinary one with no shortfall, where one more percent has one" (
  barrels: AnyBarrels,
  targets: AnyTargets,
  average: Small?,
  rate: Small,
  size: Small,
) {
  start = any_cellar(barrels)
  brief = Brief {
    targets: any_targets(targets),
    min_age_years: 0,
    min_average_years: average.map(years => age.Years(years)),
    evaporation_percent: Evaporation(rate),
    more_years: 2,
    jug_litres: any_jug(size, 0.25),
  }

  made = steady.make(start, Map(), brief)
  percent = made.steady_percent else panic("it's a steady plan")
  expect not is_short(made)
    and Plan { ..made, steady_percent: none } == plan_at(percent, start, brief)
  expect (percent < 100) == is_short(plan_for(start, brief))
  expect percent == 100 or is_short(plan_at(percent + 1, start, brief))
}

// ## A day with no sale

// A sale today and another in a year, with a day for new stock between them.
fn around_new_stock(litres: Quantity) -> Brief {
  later = [
    Target { on: in_days(200), litres: 0, new_stock: 40 },
    Target { on: next_year(), litres },
  ]
  selling(litres, later: later, min_age: 12)
}

test "a day with no sale doesn't bury the next sale's vinegar in a young barrel" {
  (start, brief) = (aged([(1, 100, 20), (1, 60, 2), (2, 100, 11)]), around_new_stock(30))
  made = plan_for(start, brief)
  expect made.order.steps == [sale_step([(1, 30)], min_age: 12), pour_step(3, 1, 30)]
  expect made.projection.map(row => row.bottled) == [30, 0, 30]
  expect steady.make(start, Map(), brief).steady_percent == 100

  // The next sale is then a repeat, beyond the years that are projected.
  expect steps_for(start, Brief { ..brief, targets: brief.targets[..2] }) == made.order.steps
}

test "a day with no sale doesn't send the next sale's vinegar below an empty barrel's floor" {
  made = plan_for(aged([(1, 80, 20), (1, 0, 0), (2, 100, 15)]), around_new_stock(20))
  expect made.order.steps == [sale_step([(1, 20)], min_age: 12), pour_step(3, 1, 40)]
  expect made.projection.map(row => row.bottled) == [20, 0, 20]
  expect made.projection[1].stock_added == 40
}

test "a higher tier's vinegar needn't be old enough on a day with no sale" {
  later = [Target { on: in_days(100), litres: 0 }, Target { on: in_days(200), litres: 0 }]
  brief = selling(10, later: later, min_age: 12)
  expect steps_for(aged([(1, 100, 20), (2, 90, 15), (3, 100, 11)]), brief)
    == [sale_step([(1, 10)], min_age: 12), pour_step(2, 1, 10), pour_step(3, 2, 20)]
}

test "nor need a bottling barrel be, so it takes new stock that's in time for the next sale" {
  brief = selling(10, new_stock: 10, later: [Target { on: in_days(1), litres: 0 }], min_age: 1)
  expect steps_for(aged([(1, 100, 20)]), brief)
    == [sale_step([(1, 10)], min_age: 1), fill_step(1, 10)]
}

// Four sales, 400 days apart. The days with no sale begin `offset` days after each of the first
// three, and `idle` says how many there are.
type IdleDays = Int where 0 <= it <= 2

fn with_idle_days(first: Target, idle: [IdleDays; 3], offset: Int) -> List<Target> {
  var targets: List<Target> = [first]
  for at, days in idle {
    for day in 0..days {
      targets.push(Target { ..first, on: in_days(400 * at + offset + day), litres: 0 })
    }

    targets.push(Target { ..first, on: in_days(400 * (at + 1)) })
  }

  targets
}

test "days with no sale change nothing in tier 1 today, and their dates matter to no tier" (
  tiers: [CoarseTier; 3],
  idle: [IdleDays; 3],
  sold: Fives,
  stock: Small,
  years: Small,
  size: Small,
) {
  start = coarse_cellar(tiers, 1)
  first = Target { on: today(), litres: Litres(sold + 1), new_stock: Litres(stock) }
  brief = Brief {
    targets: with_idle_days(first, [0, 0, 0], 0),
    min_age_years: years,
    min_average_years: if each(false, true) { 10 } else { none },
    evaporation_percent: 3,
    more_years: 0,
    jug_litres: any_jug(size, 0.25),
  }

  early = steps_for(start, Brief { ..brief, targets: with_idle_days(first, idle, 1) })
  late = steps_for(start, Brief { ..brief, targets: with_idle_days(first, idle, 398) })
  expect early == late
  expect in_tier_one(early, start) == in_tier_one(steps_for(start, brief), start)
}

fn in_tier_one(steps: [Action], start: Cellar) -> List<Action> {
  steps.filter(step => step.barrels().any(number => start.barrels[number].setup.tier == 1))
}

test "a steady plan looks past a target that it has cut to nothing" {
  start = aged([(1, 100, 20), (1, 60, 2), (2, 100, 11)])
  later = [Target { on: in_days(200), litres: 0.001 }, Target { on: next_year(), litres: 50 }]
  made = steady.make(start, Map(), selling(50, later: later, min_age: 12))
  expect made.steady_percent == 80
    and made.order.steps == [sale_step([(1, 40)], min_age: 12), pour_step(3, 1, 40)]
}

// ## A sale whose date slips

// A steady plan for 6 litres on 2040-10-02, a second target, and ten more years.
fn plan_after_slip(on: Str, litres: Quantity) -> Plan {
  targets: Targets = [Target { on: date("2040-10-02"), litres: 6 }, Target { on: date(on), litres }]
  brief = Brief { targets, min_age_years: 0, evaporation_percent: 0, more_years: 10 }
  steady.make(aged([(1, 100, 20), (2, 100, 10)]), Map(), brief)
}

test "a yearly sale isn't doubled if it comes less than seven days earlier" {
  made = plan_after_slip("2041-10-01", 6)
  expect made.steady_percent == 100 and made.projection.size == 12
  expect made.projection[11].on == date("2051-10-01")
  expect plan_after_slip("2041-09-26", 6).projection.size == 12
  expect plan_after_slip("2041-09-25", 6).projection.size == 22
  expect plan_after_slip("2041-10-01", 0).projection.size == 22
}
