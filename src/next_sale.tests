// A plan looks past a target of 0 litres, to the next day that has a sale.
import ./cellar { Action, Cellar }
import ./generated { CoarseTier, Fives, Small, any_jug, coarse_cellar }
import ./helpers { aged, fill_step, in_days, next_year, pour_step, sale_step, today }
import ./mix { Litres }
import ./plan { Brief }
import ./planning { plan_for, selling, steps_for }
import ./schedule { Quantity, Target }
import ./steady

// A sale today and another in a year, with a day for new stock between them.
fn around_new_stock(litres: Quantity) -> Brief {
  later = [
    Target { on: in_days(200), litres: 0, new_stock: 40 },
    Target { on: next_year(), litres },
  ]
  selling(litres, later: later, min_age: 12)
}

test "a day with no sale doesn't bury the next sale's vinegar in a young barrel" {
  (start, brief) = (aged([(1, 100, 20), (1, 60, 2), (2, 100, 11)]), around_new_stock(30))
  made = plan_for(start, brief)
  expect made.order.steps == [sale_step([(1, 30)], min_age: 12), pour_step(3, 1, 30)]
  expect made.projection.map(row => row.bottled) == [30, 0, 30]
  expect steady.make(start, Map(), brief).steady_percent == 100

  // The next sale is then a repeat, beyond the years that are projected.
  expect steps_for(start, Brief { ..brief, targets: brief.targets[..2] }) == made.order.steps
}

test "a day with no sale doesn't send the next sale's vinegar below an empty barrel's floor" {
  made = plan_for(aged([(1, 80, 20), (1, 0, 0), (2, 100, 15)]), around_new_stock(20))
  expect made.order.steps == [sale_step([(1, 20)], min_age: 12), pour_step(3, 1, 40)]
  expect made.projection.map(row => row.bottled) == [20, 0, 20]
  expect made.projection[1].stock_added == 40
}

test "a higher tier's vinegar needn't be old enough on a day with no sale" {
  later = [Target { on: in_days(100), litres: 0 }, Target { on: in_days(200), litres: 0 }]
  brief = selling(10, later: later, min_age: 12)
  expect steps_for(aged([(1, 100, 20), (2, 90, 15), (3, 100, 11)]), brief)
    == [sale_step([(1, 10)], min_age: 12), pour_step(2, 1, 10), pour_step(3, 2, 20)]
}

test "a bottling barrel takes new stock that's in time for the next sale, past a day with none" {
  brief = selling(10, new_stock: 10, later: [Target { on: in_days(1), litres: 0 }], min_age: 1)
  expect steps_for(aged([(1, 100, 20)]), brief)
    == [sale_step([(1, 10)], min_age: 1), fill_step(1, 10)]
}

// Four sales, 400 days apart. The days with no sale begin `offset` days after each of the first
// three, and `idle` says how many there are.
type IdleDays = Int where 0 <= it <= 2

fn with_idle_days(first: Target, idle: [IdleDays; 3], offset: Int) -> List<Target> {
  var targets: List<Target> = [first]
  for at, days in idle {
    for day in 0..days {
      targets.push(Target { ..first, on: in_days(400 * at + offset + day), litres: 0 })
    }

    targets.push(Target { ..first, on: in_days(400 * (at + 1)) })
  }

  targets
}

fn in_tier_one(steps: [Action], start: Cellar) -> List<Action> {
  steps.filter(step => step.barrels().any(number => start.barrels[number].setup.tier == 1))
}

test "days with no sale change nothing in tier 1 today, and their dates matter to no tier" (
  tiers: [CoarseTier; 3],
  idle: [IdleDays; 3],
  sold: Fives,
  stock: Small,
  years: Small,
  size: Small,
) {
  start = coarse_cellar(tiers, 1)
  first = Target { on: today(), litres: Litres(sold + 1), new_stock: Litres(stock) }
  brief = Brief {
    targets: with_idle_days(first, [0, 0, 0], 0),
    min_age_years: years,
    min_average_years: if each(false, true) { 10 } else { none },
    evaporation_percent: 3,
    more_years: 0,
    jug_litres: any_jug(size, 0.25),
  }

  early = steps_for(start, Brief { ..brief, targets: with_idle_days(first, idle, 1) })
  late = steps_for(start, Brief { ..brief, targets: with_idle_days(first, idle, 398) })
  expect early == late
  expect in_tier_one(early, start) == in_tier_one(steps_for(start, brief), start)
}
