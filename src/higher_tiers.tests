// What a round pours into the tiers above tier 1, and where its new stock goes.
import ./helpers { aged, blend, date, fill_step, pour_step, put, sale_step }
import ./mix { Litres }
import ./planning { draft_of, levels, plan_for, selling, steps_for }
import ./round

test "above tier 1, the lowest barrel comes first even if the next sale isn't covered" {
  var work = draft_of(aged([(2, 60, 17), (2, 0, 17), (3, 100, 17)]), 12)
  round.refill_higher_tier(edit work, 2, 3, date("2029-03-01"))
  expect levels(work) == [60, 40, 60]
}

test "young vinegar only goes where it spoils nothing" {
  // Barrel 1 has old vinegar to spare, 2 has none, and 3 is already as young as the source.
  var work = draft_of(aged([(2, 61, 17), (2, 60, 17), (2, 95, 2), (3, 100, 2), (3, 100, 2)]), 12)
  round.refill_higher_tier(edit work, 2, 3, date("2029-03-01"))
  expect levels(work) == [61, 100, 100, 60, 95]
  expect round.add_stock(edit work, 99, date("2030-03-01")) == 40
  expect levels(work) == [61, 100, 100, 100, 95]
}

test "a tier with old vinegar to spare takes just what will be old enough when its turn comes" {
  // What goes into tier 2 today could be bottled in two years, and into tier 3 in three.
  for (harvest, litres) in [("2017-03-01", 100), ("2017-03-02", 90)] {
    var start = aged([(1, 100, 22), (2, 100, 22)])
    put(edit start, 3, 3, blend([(harvest, 100)]))
    made = plan_for(start, selling(10, new_stock: 200, min_age: 12, more_years: 100))
    expect made.projection[0].tiers[1].litres == Litres(litres)
  }

  for (years, litres) in [(3, 10), (4, 0)] {
    made = plan_for(
      aged([(1, 100, 22), (2, 100, 22), (3, 100, 22)]),
      selling(10, new_stock: 200, min_age: years, more_years: 100),
    )
    expect made.projection[0].stock_added == Litres(litres)
  }
}

// ## With a jug

test "every tier is refilled by the jug, but a bottling and new stock aren't rounded" {
  start = aged([(1, 100, 20), (2, 100, 10), (3, 100, 5)])
  expect steps_for(start, selling(12.3, new_stock: 11.8, jug_litres: 0.5))
    == [sale_step([(1, 12.3)]), pour_step(2, 1, 12), pour_step(3, 2, 12), fill_step(3, 11.8)]
}

test "a barrel with less than a jug to spare doesn't rest from new stock" {
  brief = selling(30, new_stock: 20, min_age: 6, jug_litres: 5)
  filled = plan_for(aged([(1, 100, 20), (2, 92, 10)]), brief)
  expect filled.order.steps
    == [sale_step([(1, 30)], min_age: 6), pour_step(2, 1, 30), fill_step(2, 20)]

  rested = plan_for(aged([(1, 100, 20), (2, 95, 10)]), brief)
  expect rested.order.steps == [sale_step([(1, 30)], min_age: 6), pour_step(2, 1, 30)]
  expect rested.projection[0].stock_unused == 20
}

test "above tier 1, a barrel with less than a jug to spare doesn't rest from younger vinegar" {
  brief = selling(0, min_age: 6, jug_litres: 5)
  expect steps_for(aged([(1, 100, 20), (2, 64.999, 10), (3, 100, 0)]), brief)
    == [pour_step(3, 2, 35)]
  expect steps_for(aged([(1, 100, 20), (2, 65, 10), (3, 100, 0)]), brief).is_empty()
  expect steps_for(aged([(1, 62, 20), (2, 100, 0)]), brief).is_empty()
}

test "without a jug, a millilitre to spare is enough for a barrel to rest" {
  brief = selling(0, new_stock: 20, min_age: 6)
  expect steps_for(aged([(1, 100, 20), (2, 60.001, 10)]), brief).is_empty()
  expect steps_for(aged([(1, 100, 20), (2, 60, 10)]), brief) == [fill_step(2, 20)]
}

// ## New stock in a cellar of one tier

test "a cellar of one tier takes new stock only if it will be old enough to sell" {
  var young = draft_of(aged([(1, 60, 17)]), 1), older = draft_of(aged([(1, 60, 17)]), 2)
  expect round.add_stock(edit young, 25, date("2028-03-01")) == 25
  expect round.add_stock(edit older, 25, date("2028-03-01")) == 0
}

test "in a cellar of one tier, new stock stops at the aim, and goes to the lowest barrel first" {
  brief = selling(0, new_stock: 30, average: 10)
  expect steps_for(aged([(1, 70, 20), (1, 60, 12), (1, 50, 5), (1, 0, 0)]), brief)
    == [fill_step(2, 19.911), fill_step(1, 10.089)]
}
