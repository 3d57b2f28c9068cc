import ./helpers { aged, date, pour_step }
import ./planning { draft_of, levels }

test "evaporation compounds, and can take a barrel below its floor" {
  var forecast = aged([(1, 100, 17), (2, 60, 7)])
  expect evaporation.evaporate(edit forecast, Map(), 100, date("2027-03-01")) == 0
  expect evaporation.evaporate(edit forecast, Map(), 10, date("2031-03-01")) == 55.024
  expect forecast.barrels[1].contents.litres == 65.61
    and forecast.barrels[2].contents.litres == 39.366
}

test "a refill takes the oldest first, and nothing that would be too young at the next sale" {
  var work = draft_of(aged([(1, 60, 17), (1, 50, 17), (2, 100, 10), (2, 90, 11), (2, 90, 15)]), 12)
  refill(edit work, 1, 2, work.terms.next_sale)
  expect levels(work) == [70, 100, 100, 60, 60]
  expect work.steps[0] == pour_step(5, 2, 30)
}

test "a bottling barrel that's too young takes only what's also too young, and no younger" {
  var work = draft_of(aged([(1, 10, 7), (2, 100, 11), (2, 70, 10), (2, 80, 7), (2, 100, 6)]), 12)
  refill(edit work, 1, 2, work.terms.next_sale)
  expect levels(work) == [40, 100, 60, 60, 100]
}

test "barrels that are too young still come last when the fullest are served first" {
  var work =
    draft_of(aged([(1, 80, 7), (1, 90, 7), (1, 0, 17), (1, 60, 17), (2, 100, 17), (2, 70, 7)]), 12)
  refill(edit work, 1, 2, work.terms.next_sale)
  expect work.steps == [pour_step(5, 4, 40), pour_step(6, 2, 10)]
}

test "above tier 1, the lowest barrel comes first even if the next sale isn't covered" {
  var work = draft_of(aged([(2, 60, 17), (2, 0, 17), (3, 100, 17)]), 12)
  refill(edit work, 2, 3, date("2029-03-01"))
  expect levels(work) == [60, 40, 60]
}

test "young vinegar only goes where it spoils nothing" {
  // Barrel 1 has old vinegar to spare, 2 has none, and 3 is already as young as the source.
  var work = draft_of(aged([(2, 61, 17), (2, 60, 17), (2, 95, 2), (3, 100, 2), (3, 100, 2)]), 12)
  refill(edit work, 2, 3, date("2029-03-01"))
  expect levels(work) == [61, 100, 100, 60, 95]
  expect add_stock(edit work, 99, date("2030-03-01")) == 40
  expect levels(work) == [61, 100, 100, 100, 95]
}

test "a cellar of one tier takes new stock only if it will be old enough to sell" {
  var young = draft_of(aged([(1, 60, 17)]), 1), older = draft_of(aged([(1, 60, 17)]), 2)
  expect add_stock(edit young, 25, date("2028-03-01")) == 25
  expect add_stock(edit older, 25, date("2028-03-01")) == 0
}
