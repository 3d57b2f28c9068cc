// What a round pours into the bottling barrels before it bottles.
import ./barrel { Tier }
import ./generated { Fives, Row, Small }
import ./helpers { aged, blend, date, pour_step, put, sale_step, today }
import ./mix { Litres, Mix, Volume }
import ./planning { draft_of, levels, plan_for, selling, steps_for, thirds }
import ./round
import ./schedule { Target }

test "a top-up brings just what's missing, from any tier that's old enough today" {
  var work =
    draft_of(aged([(1, 50, 17), (1, 65, 17), (2, 100, 11), (3, 100, 12), (3, 100, 13)]), 12)
  round.top_up(edit work, 45)
  expect levels(work) == [65, 100, 100, 90, 60]
  expect round.bottle(edit work, 45).litres == 45
}

test "a top-up pours into a barrel only if its sources together can lift it above its floor" {
  var to_the_floor = draft_of(aged([(1, 40, 17), (2, 70, 17), (2, 70, 17), (2, 100, 7)]), 12)
  round.top_up(edit to_the_floor, 10)
  expect to_the_floor.steps.is_empty()

  var above = draft_of(aged([(1, 40, 17), (2, 70, 17), (2, 70.001, 17), (2, 100, 7)]), 12)
  round.top_up(edit above, 10)
  expect levels(above) == [60.001, 60, 60, 100]
}

test "a top-up leaves an empty barrel alone, and the next sale gets that vinegar" {
  var start = aged([(1, 60, 20), (1, 0, 0)])
  put(edit start, 3, 2, blend([("2007-03-01", 140)]), capacity: 140)
  made = plan_for(start, selling(50, more_years: 1))
  expect made.order.steps == [pour_step(3, 1, 40), sale_step([(1, 40)]), pour_step(3, 1, 40)]
  expect made.projection.map(year => year.bottled) == [40, 40]
}

// ## With a minimum average

test "a top-up stops where the barrel is at the aim today" {
  expect steps_for(aged([(1, 60, 12), (2, 100, 2)]), selling(30, average: 10))
    == [pour_step(2, 1, 14.906), sale_step([(1, 14.906)], average: 10), pour_step(2, 1, 8.559)]
}

test "a top-up is left out if blending would bottle as much" {
  start = aged([(1, 70, 11), (1, 100, 9), (2, 100, 1)])
  expect steps_for(start, selling(19, average: 10))
    == [sale_step([(1, 10), (2, 9)], average: 10), pour_step(3, 1, 14.906)]
  expect steps_for(start, selling(11, average: 10))
    == [sale_step([(1, 10), (2, 1)], average: 10), pour_step(3, 1, 14.906)]
}

test "a top-up passes over a barrel that the aim would stop below its floor" {
  steps = steps_for(aged([(1, 50, 11), (1, 45, 20), (2, 80, 2)]), selling(5, average: 10))
  expect steps == [pour_step(3, 2, 20), sale_step([(2, 5)], average: 10)]
}

test "a top-up doesn't start an empty barrel with a pour that rounds below the average" {
  // A millilitre of barrel 2 would meet it by tomorrow, until one of barrel 3 was added.
  var start = aged([])
  put(edit start, 1, 1, Mix.empty(), floor: 0)
  for at, contents in [blend([("2015-03-01", 30), ("2018-03-01", 60)]), thirds()] {
    put(edit start, at + 2, 2, contents, floor: 89.999)
  }

  brief = selling(1, later: [Target { on: date("2027-03-02"), litres: 1 }], average: 10)
  expect steps_for(start, brief) == [pour_step(2, 1, 0.001)]
}

test "after a pour that the aim shortens, an older source makes up the sale" {
  start = aged([(1, 60, 11), (2, 100, 5), (3, 100, 30)])
  expect steps_for(start, selling(20, average: 10, jug_litres: 5)) == [
    pour_step(2, 1, 10),
    pour_step(3, 1, 10),
    sale_step([(1, 20)], average: 10),
    pour_step(2, 1, 30),
    pour_step(3, 2, 30),
  ]
  expect steps_for(start, selling(20, average: 10)) == [
    pour_step(2, 1, 11.856),
    pour_step(3, 1, 8.144),
    sale_step([(1, 20)], average: 10),
    pour_step(2, 1, 28.144),
    pour_step(3, 2, 31.856),
  ]
}

test "with a jug, a larger target can sell less if every later source misses the average" {
  start = aged([(1, 60, 11), (2, 100, 5), (3, 100, 9)])
  for (wanted, sold) in [(11, 11), (20, 10)] {
    made = plan_for(start, selling(Litres(wanted), average: 10, jug_litres: 5))
    expect made.projection[0].bottled == Litres(sold)
  }
}

// ## With a jug

test "a top-up's next source brings what the last one left short, rounded up" {
  expect steps_for(aged([(1, 60, 20), (2, 70, 15), (2, 100, 10)]), selling(12, jug_litres: 5))
    == [pour_step(2, 1, 10), pour_step(3, 1, 5), sale_step([(1, 12)]), pour_step(3, 1, 35)]
}

test "a top-up ends once its last jug has covered the sale" {
  start = aged([(1, 61, 20), (1, 60, 20), (2, 100, 15), (2, 100, 10)])
  expect steps_for(start, selling(2, jug_litres: 5))[..2]
    == [pour_step(3, 1, 5), sale_step([(1, 2)])]
}

test "a top-up is rounded down where its last jug would break the source's floor" {
  expect steps_for(aged([(1, 60, 20), (2, 75, 15)]), selling(12, jug_litres: 5))
    == [pour_step(2, 1, 15), sale_step([(1, 12)])]
  expect steps_for(aged([(1, 60, 20), (2, 74.999, 15)]), selling(12, jug_litres: 5))
    == [pour_step(2, 1, 10), sale_step([(1, 10)])]
  expect steps_for(
    aged([(1, 60, 20), (2, 73, 15), (2, 64, 12), (2, 65, 10)]),
    selling(12, jug_litres: 5),
  ) == [pour_step(2, 1, 10), pour_step(4, 1, 5), sale_step([(1, 12)])]
}

test "a top-up is rounded down where its last jug would overfill the barrel" {
  expect steps_for(aged([(1, 85, 20), (2, 75, 15)]), selling(37, jug_litres: 5))
    == [pour_step(2, 1, 15), sale_step([(1, 37)])]
  expect steps_for(aged([(1, 86, 20), (2, 70, 15), (2, 65, 10)]), selling(37, jug_litres: 5))
    == [pour_step(2, 1, 10), sale_step([(1, 36)]), pour_step(3, 1, 5)]

  // The next barrel makes up the rest.
  expect steps_for(aged([(1, 86, 20), (1, 60, 20), (2, 100, 15)]), selling(37, jug_litres: 5))[..2]
    == [pour_step(3, 1, 10), pour_step(3, 2, 5)]
}

test "a top-up's last jug may pass the aim, but not the minimum average" {
  // The aim allows 14.906 litres, and 15 make the average just ten years.
  start = aged([(1, 60, 12), (2, 100, 2)])
  expect steps_for(start, selling(30, average: 10, jug_litres: 5))
    == [pour_step(2, 1, 15), sale_step([(1, 15)], average: 10), pour_step(2, 1, 5)]

  // Sixteen litres would stop today's sale, and 28 the next one too.
  for (wanted, size, litres) in [(30, 4, 12), (13, 4, 12), (30, 14, 14)] {
    steps = steps_for(start, selling(Litres(wanted), average: 10, jug_litres: Litres(size)))
    expect steps[..2]
      == [pour_step(2, 1, Litres(litres)), sale_step([(1, Litres(litres))], average: 10)]
  }
}

test "a last jug that leaves a barrel just at the average can cost the sale its rounding" {
  start = aged([(1, 60, 11), (2, 65, 2), (2, 63, 2), (3, 62, 30)])
  expect steps_for(start, selling(7, average: 10, jug_litres: 1.5))[..3]
    == [pour_step(2, 1, 4.5), pour_step(3, 1, 3), sale_step([(1, 6.993)], average: 10)]
}

test "a top-up pours nothing into a barrel that whole jugs can't lift above its floor" {
  expect steps_for(aged([(1, 50, 20), (2, 74, 15)]), selling(1, jug_litres: 5))
    == [pour_step(2, 1, 10)]
  expect steps_for(aged([(1, 50, 20), (2, 75, 15)]), selling(1, jug_litres: 5))
    == [pour_step(2, 1, 15), sale_step([(1, 1)])]

  // A second jug would lift it, but there's no room, so the first waits for the refill.
  var start = aged([(1, 0, 0), (2, 100, 15), (1, 61, 20)])
  put(edit start, 1, 1, blend([("2007-03-01", 53)]), capacity: 62)
  put(edit start, 3, 1, blend([("2007-03-01", 61)]), capacity: 62)
  expect steps_for(start, selling(2, jug_litres: 5)) == [sale_step([(3, 1)]), pour_step(2, 1, 5)]
}

test "a jug leaves a sale short only if no barrel could spare one for a barrel with room" (
  first_tier: Row,
  second_tier: Row,
  sold: Fives,
  size: Small,
) {
  // Every bottling barrel starts at or above its floor, so any jug would add to the sale.
  var real = aged(
    first_tier.map(((_, litres)) => (Tier(1), Volume(Litres(max(litres, 60))), 20))
      + second_tier.map(((_, litres)) => (Tier(2), Volume(Litres(litres)), 10))
  )
  (wanted, jug_litres) = (Litres(7 * sold), Litres(size + 1))
  made = plan_for(real, selling(wanted, jug_litres: jug_litres))
  if made.projection[0].shortfall == 0 { return }

  for step in made.order.steps {
    if step is :bottling(_) { break }
    _ = real.apply(step, today())
  }

  expect real.barrels.all((_, cask) => cask.setup.tier == 1 or cask.spare() < jug_litres)
    or real.barrels.all((_, cask) => cask.setup.tier == 2 or cask.room() < jug_litres)
}
