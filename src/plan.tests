// The order and the projection as a whole.
import ./generated { AnyBarrels, AnyTargets, Small, any_cellar, any_jug, any_targets }
import ./helpers { aged, measure_step }
import ./planning { plan_for, selling }

// With a part p of each of n tiers moved on each year, the bottled age tends to n / p years.
test "a steady solera drifts to the age that theory gives" {
  made = plan_for(
    aged([(1, 100, 20), (2, 100, 10), (3, 100, 1)]),
    selling(25, new_stock: 200, min_age: 3, more_years: 100),
  )
  expect made.projection.all(year => year.shortfall == 0 and year.stock_added == 25)
  expect made.projection[0].ages?.average_years == 20
  expect made.projection[100].ages is some(last)
    and last.youngest_years == 3
    and 11.99 <= last.average_years <= 12
}

test "a claim of more years than there are tiers is kept up, by letting barrels rest" {
  one_of_each: List<(Tier, Volume, Int)> = [(1, 100, 20), (2, 100, 12), (3, 100, 6), (4, 100, 1)]
  start = aged(one_of_each.flat_map(shape => List.filled(4, shape)))
  made = plan_for(
    start,
    selling(10, new_stock: 200, min_age: 12, evaporation_percent: 1, more_years: 100),
  )
  for year in made.projection {
    expect year.shortfall == 0 and year.ages is some(found) and found.youngest_years >= 12
  }
}

test "a target that can't be met old enough falls short, until the vinegar has aged" {
  made = plan_for(
    aged([(1, 100, 10), (2, 100, 1)]),
    selling(25, new_stock: 200, min_age: 12, more_years: 100),
  )
  expect made.projection[..5].map(year => year.shortfall) == [25, 25, 0, 10, 25]
}

test "an empty cellar has nothing to do" {
  made = plan_for(
    aged([]),
    selling(25, new_stock: 200, min_age: 3, evaporation_percent: 5, more_years: 100),
  )
  expect made.order.steps.is_empty() and made.projection.all(year => year.shortfall == 25)
}

// ## Any cellar

fn total(of: Cellar) -> Litres { of.barrels.map((_, cask) => cask.contents.litres).sum() }

test "any plan's order can be carried out, and its projection adds up" (
  barrels: AnyBarrels,
  targets: AnyTargets,
  years: Small,
  rate: Small,
  size: Small,
) {
  var real = any_cellar(barrels)
  brief = Brief {
    targets: any_targets(targets),
    min_age_years: years,
    evaporation_percent: Evaporation(rate),
    more_years: 2,
    jug_litres: any_jug(size, 0.25),
  }

  made = plan_for(real, brief)

  var held = total(real)
  for outlook in made.projection {
    held += outlook.stock_added - outlook.evaporated - outlook.bottled
    expect held == outlook.tiers.sum(tier => tier.litres)
    expect outlook.shortfall >= 0 and outlook.stock_unused >= 0
    if outlook.ages is some(found) { expect found.youngest_years >= age.Years(years) }
  }

  on = made.order.on
  for expected in made.order.levels {
    _ = real.apply(measure_step(expected.barrel, expected.litres), on)
  }

  later = made.projection[1..]
  next_sale = (later.first_where(row => row.bottled + row.shortfall > 0) else later[0]).on
  var bottled = Mix.empty()
  for step in made.order.steps {
    before = copy real
    moved = real.apply(step, on)
    if step is :bottling(_) { bottled.add(moved) }

    for number, cask in real.barrels {
      was = before.barrels[number].contents
      expect cask.contents.litres >= min(was.litres, cask.setup.floor)

      if cask.setup.tier == 1 and age.is_old_enough(was, years, next_sale) {
        expect age.is_old_enough(cask.contents, years, next_sale)
      }
    }
  }

  expect bottled.litres == made.projection[0].bottled
    and age.ages(bottled, on) == made.projection[0].ages

  for projected in made.projection[0].tiers {
    var pooled = Mix.empty()
    for _, cask in real.barrels {
      if cask.setup.tier == projected.tier { pooled.add(cask.contents) }
    }

    expect projected.litres == pooled.litres and projected.ages == age.ages(pooled, on)
  }
}
