import ./helpers { aged, date }
import ./planning { draft_of, levels }

test "evaporation compounds, and can take a barrel below its floor" {
  var forecast = aged([(1, 100, 17), (2, 60, 7)])
  expect evaporation.evaporate(edit forecast, Map(), 100, date("2027-03-01")) == 0
  expect evaporation.evaporate(edit forecast, Map(), 10, date("2031-03-01")) == 55.024
  expect forecast.barrels[1].contents.litres == 65.61
    and forecast.barrels[2].contents.litres == 39.366
}

test "above tier 1, the lowest barrel comes first even if the next sale isn't covered" {
  var work = draft_of(aged([(2, 60, 17), (2, 0, 17), (3, 100, 17)]), 12)
  refill(edit work, 2, 3, date("2029-03-01"))
  expect levels(work) == [60, 40, 60]
}

test "young vinegar only goes where it spoils nothing" {
  // Barrel 1 has old vinegar to spare, 2 has none, and 3 is already as young as the source.
  var work = draft_of(aged([(2, 61, 17), (2, 60, 17), (2, 95, 2), (3, 100, 2), (3, 100, 2)]), 12)
  refill(edit work, 2, 3, date("2029-03-01"))
  expect levels(work) == [61, 100, 100, 60, 95]
  expect add_stock(edit work, 99, date("2030-03-01")) == 40
  expect levels(work) == [61, 100, 100, 100, 95]
}

test "a cellar of one tier takes new stock only if it will be old enough to sell" {
  var young = draft_of(aged([(1, 60, 17)]), 1), older = draft_of(aged([(1, 60, 17)]), 2)
  expect add_stock(edit young, 25, date("2028-03-01")) == 25
  expect add_stock(edit older, 25, date("2028-03-01")) == 0
}
