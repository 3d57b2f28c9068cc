// What a round bottles from each barrel.
import ./helpers { aged, blend, put, sale_step }
import ./planning { draft_of, levels, selling, steps_for, thirds }
import ./round

test "a bottling is spread over the barrels that are old enough, and stops at their floors" {
  start = aged([(1, 90, 12), (1, 70, 17), (1, 100, 11), (1, 50, 27), (2, 100, 27)])
  var some_of_it = draft_of(start, 12)
  var all_of_it = draft_of(start, 12)
  var none_of_it = draft_of(start, 30)
  expect round.bottle(edit some_of_it, 20).litres == 20
    and levels(some_of_it) == [75, 65, 100, 50, 100]
  expect round.bottle(edit all_of_it, 99).litres == 40
    and levels(all_of_it) == [60, 60, 100, 50, 100]
  expect round.bottle(edit none_of_it, 1).litres == 0 and none_of_it.steps.is_empty()
}

test "shares that don't divide evenly still reach the total" {
  var work = draft_of(aged([(1, 70, 17), (1, 70, 17), (1, 70, 17)]), 0)
  expect round.bottle(edit work, 10).litres == 10 and round.bottle(edit work, 0.001).litres == 0.001
}

// ## With a minimum average

test "a bottling blends in a barrel that misses only the average, down to the aim" {
  start = aged([(1, 70, 20), (1, 100, 5)])
  expect steps_for(start, selling(50, average: 10))
    == [sale_step([(1, 10), (2, 19.94)], average: 10)]
  expect steps_for(start, selling(15, average: 10)) == [sale_step([(1, 10), (2, 5)], average: 10)]
  expect steps_for(start, selling(10, average: 10)) == [sale_step([(1, 10)], average: 10)]
  expect steps_for(start, selling(50, min_age: 6, average: 10))
    == [sale_step([(1, 10)], min_age: 6, average: 10)]
}

test "blending goes by average and then number, and passes over a barrel that's at its floor" {
  start = aged([(1, 100, 5), (1, 61, 8), (1, 62, 8), (1, 60, 9), (1, 61, 20), (1, 100, 4)])
  expect steps_for(start, selling(50, average: 10))
    == [sale_step([(5, 1), (2, 1), (3, 2), (1, 0.79)], average: 10)]
}

test "a barrel that's just at the minimum average is bottled, with nothing blended in" {
  expect steps_for(aged([(1, 70, 10), (1, 100, 9)]), selling(50, average: 10))
    == [sale_step([(1, 10)], average: 10)]
}

test "a draw is cut only if rounding would take the whole bottling below the average" {
  var start = aged([])
  put(edit start, 1, 1, thirds())
  expect steps_for(start, selling(9, average: 10)) == [sale_step([(1, 9)], average: 10)]
  expect steps_for(start, selling(10, average: 10)) == [sale_step([(1, 9.999)], average: 10)]
  expect steps_for(start, selling(0.002, average: 10)).is_empty()

  put(edit start, 2, 1, blend([("2016-03-01", 90)]))
  expect steps_for(start, selling(20, average: 10)) == [sale_step([(1, 10), (2, 10)], average: 10)]
}

test "a millilitre isn't blended in if its rounding is more than the aim allows for" {
  // Barrel 2 averages 9.4 years, but a millilitre of it has only a trace of the older harvest.
  var start = aged([])
  put(edit start, 1, 1, blend([("2016-06-01", 60.001)]))
  put(edit start, 2, 1, blend([("1527-03-01", 0.08), ("2018-03-01", 99.92)]))
  expect steps_for(start, selling(10, average: 10)) == [sale_step([(1, 0.001)], average: 10)]
}
