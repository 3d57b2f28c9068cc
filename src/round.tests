// What holds of a whole round, in generated cellars.
import ./evaporation { Evaporation }
import ./generated { CoarseTier, Fives, Row, Small, any_jug, coarse_cellar }
import ./helpers { aged, blend, in_days, put, today }
import ./planning { averages_ten, plan_for, selling, steps_for }
import ./schedule { Target }
import ./steady

test "no plan bottles below its average or dilutes a barrel, even one of millilitres" (
  tiers: [CoarseTier; 3],
  sold: Fives,
  stock: Small,
  gap: u8,
  rate: Small,
  size: Small,
) {
  unit = Litres.units(each(1, 7, 1_000))
  second = Target { on: in_days(1 + Int(gap)), litres: unit * sold, new_stock: unit * stock }
  var real = coarse_cellar(tiers, unit)
  brief = selling(
    second.litres,
    second.new_stock,
    later: [second],
    average: 10,
    evaporation_percent: Evaporation(rate),
    more_years: 4,
    jug_litres: any_jug(size % 6, unit),
  )
  made = plan_for(real, brief)

  for row in made.projection {
    expect row.bottled == 0 or (row.ages is some(found) and found.average_years >= 10)
  }

  for step in made.order.steps {
    before = copy real
    moved = real.apply(step, today())
    if step is :bottling(_) { expect averages_ten(moved, today()) }

    for number, cask in real.barrels {
      if cask.setup.tier == 1 and averages_ten(before.barrels[number].contents, second.on) {
        expect cask.contents.litres == 0 or averages_ten(cask.contents, second.on)
      }
    }
  }
}

// Whether a jug that meets the average could still go from tier 2 to tier 1.
fn could_pour_more(real: Cellar, size: Jug) -> Bool {
  real.barrels.any((_, cask) => cask.setup.tier == 1 and cask.room() >= size)
    and real.barrels.any((_, cask) => {
      cask.setup.tier == 2 and cask.spare() >= size and averages_ten(cask.contents, today())
    })
}

test "no sale or refill is left short while vinegar that meets the average could be poured" (
  first_tier: Row,
  second_tier: Row,
  sold: Fives,
  size: Small,
) {
  // Every bottling barrel meets the average, and starts at or above its floor.
  var real = aged(first_tier.map(((_, litres)) => (Tier(1), Volume(Litres(max(litres, 60))), 11)))
  for (is_young, litres) in second_tier {
    // A drop of last year's harvest puts the old sources after the young ones.
    (bulk, drop) = if is_young {
      ("2025-03-01", "2025-03-01")
    } else {
      ("1997-03-01", "2026-03-01")
    }

    put(edit real, real.barrels.size + 1, 2, blend([(bulk, Litres(litres - 1)), (drop, 1)]))
  }

  (wanted, jug_litres) = (Litres(7 * sold), any_jug(size, 0.5))
  for step in steps_for(real, selling(wanted, average: 10, jug_litres: jug_litres)) {
    ready = real.barrels.values().filter(cask => cask.setup.tier == 1).sum(cask => cask.spare())
    if step is :bottling(_) and ready < wanted {
      expect not could_pour_more(real, jug_litres else jug.millilitre)
    }

    _ = real.apply(step, today())
  }

  expect not could_pour_more(real, jug_litres else jug.millilitre)
}

test "in every round of any plan, steady or not, only whole jugs pass between tiers" (
  tiers: [CoarseTier; 3],
  sold: Fives,
  stock: Small,
  years: Small,
  size: Small,
) {
  start = coarse_cellar(tiers, 1)
  jug_litres = Litres.units(301 * (size + 1))
  brief = selling(
    Litres(sold),
    new_stock: Litres(stock),
    min_age: years,
    average: if each(false, true) { 10 } else { none },
    more_years: 5,
    jug_litres: jug_litres,
  )

  made = if each(false, true) { steady.make(start, Map(), brief) } else { plan_for(start, brief) }

  for step in made.order.steps {
    if step is :transfer(transfer) { expect transfer.litres.units % jug_litres.units == 0 }
  }

  var was = List.filled(3, Litres(0))
  for _, cask in start.barrels { was[cask.setup.tier - 1] += cask.contents.litres }
  for row in made.projection {
    was[0] -= row.bottled
    was[start.youngest_tier - 1] += row.stock_added
    for now in row.tiers {
      expect (now.litres - was[now.tier - 1]).units % jug_litres.units == 0
      was[now.tier - 1] = now.litres
    }
  }
}
