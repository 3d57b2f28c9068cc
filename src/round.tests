import ./helpers { aged, date, next_year, pour_step, today }

// Today's round, where the next sale is of 30 litres in a year.
fn draft_of(start: Cellar, min_age_years: age.ClaimedYears) -> Draft {
  Draft(start, Terms {
    on: today(),
    next_sale: next_year(),
    next_litres: 30,
    min_age_years,
    min_average_years: none,
    evaporation_percent: 0,
    jug_litres: jug.millilitre,
  })
}

fn levels(work: Draft) -> List<Litres> {
  work.cellar.barrels.map((_, cask) => cask.contents.litres)
}

test "a bottling is spread over the barrels that are old enough, and stops at their floors" {
  start = aged([(1, 90, 12), (1, 70, 17), (1, 100, 11), (1, 50, 27), (2, 100, 27)])
  var some_of_it = draft_of(start, 12)
  var all_of_it = draft_of(start, 12)
  var none_of_it = draft_of(start, 30)
  expect bottle(edit some_of_it, 20).litres == 20 and levels(some_of_it) == [75, 65, 100, 50, 100]
  expect bottle(edit all_of_it, 99).litres == 40 and levels(all_of_it) == [60, 60, 100, 50, 100]
  expect bottle(edit none_of_it, 1).litres == 0 and none_of_it.steps.is_empty()
}

test "shares that don't divide evenly still reach the total" {
  var work = draft_of(aged([(1, 70, 17), (1, 70, 17), (1, 70, 17)]), 0)
  expect bottle(edit work, 10).litres == 10 and bottle(edit work, 0.001).litres == 0.001
}

test "evaporation compounds, and can take a barrel below its floor" {
  var forecast = aged([(1, 100, 17), (2, 60, 7)])
  expect evaporation.evaporate(edit forecast, Map(), 100, date("2027-03-01")) == 0
  expect evaporation.evaporate(edit forecast, Map(), 10, date("2031-03-01")) == 55.024
  expect forecast.barrels[1].contents.litres == 65.61
    and forecast.barrels[2].contents.litres == 39.366
}

test "a refill takes the oldest first, and nothing that would be too young at the next sale" {
  var work = draft_of(aged([(1, 60, 17), (1, 50, 17), (2, 100, 10), (2, 90, 11), (2, 90, 15)]), 12)
  refill(edit work, 1, 2, work.terms.next_sale)
  expect levels(work) == [70, 100, 100, 60, 60]
  expect work.steps[0] == pour_step(5, 2, 30)
}

test "a bottling barrel that's too young takes only what's also too young, and no younger" {
  var work = draft_of(aged([(1, 10, 7), (2, 100, 11), (2, 70, 10), (2, 80, 7), (2, 100, 6)]), 12)
  refill(edit work, 1, 2, work.terms.next_sale)
  expect levels(work) == [40, 100, 60, 60, 100]
}

test "barrels that are too young still come last when the fullest are served first" {
  var work =
    draft_of(aged([(1, 80, 7), (1, 90, 7), (1, 0, 17), (1, 60, 17), (2, 100, 17), (2, 70, 7)]), 12)
  refill(edit work, 1, 2, work.terms.next_sale)
  expect work.steps == [pour_step(5, 4, 40), pour_step(6, 2, 10)]
}

test "above tier 1, the lowest barrel comes first even if the next sale isn't covered" {
  var work = draft_of(aged([(2, 60, 17), (2, 0, 17), (3, 100, 17)]), 12)
  refill(edit work, 2, 3, date("2029-03-01"))
  expect levels(work) == [60, 40, 60]
}

test "young vinegar only goes where it spoils nothing" {
  // Barrel 1 has old vinegar to spare, 2 has none, and 3 is already as young as the source.
  var work = draft_of(aged([(2, 61, 17), (2, 60, 17), (2, 95, 2), (3, 100, 2), (3, 100, 2)]), 12)
  refill(edit work, 2, 3, date("2029-03-01"))
  expect levels(work) == [61, 100, 100, 60, 95]
  expect add_stock(edit work, 99, date("2030-03-01")) == 40
  expect levels(work) == [61, 100, 100, 100, 95]
}

test "a cellar of one tier takes new stock only if it will be old enough to sell" {
  var young = draft_of(aged([(1, 60, 17)]), 1), older = draft_of(aged([(1, 60, 17)]), 2)
  expect add_stock(edit young, 25, date("2028-03-01")) == 25
  expect add_stock(edit older, 25, date("2028-03-01")) == 0
}

test "a top-up brings just what's missing, from any tier that's old enough today" {
  var work =
    draft_of(aged([(1, 50, 17), (1, 65, 17), (2, 100, 11), (3, 100, 12), (3, 100, 13)]), 12)
  top_up(edit work, 45)
  expect levels(work) == [65, 100, 100, 90, 60]
  expect bottle(edit work, 45).litres == 45
}

test "a top-up pours into a barrel only if its sources together can lift it above its floor" {
  var to_the_floor = draft_of(aged([(1, 40, 17), (2, 70, 17), (2, 70, 17), (2, 100, 7)]), 12)
  top_up(edit to_the_floor, 10)
  expect to_the_floor.steps.is_empty()

  var above = draft_of(aged([(1, 40, 17), (2, 70, 17), (2, 70.001, 17), (2, 100, 7)]), 12)
  top_up(edit above, 10)
  expect levels(above) == [60.001, 60, 60, 100]
}
