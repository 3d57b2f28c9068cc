import ./barrel { Setup }
import ./helpers { blend, date }

test "a small barrel that's worked every day loses as much as one that's left alone" {
  // It loses less than half a millilitre a day, and each day has a litre drawn and put back.
  (first, last) = (date("2026-03-01"), date("2027-03-01"))
  var levels: List<BookLevel> = [BookLevel { entry: 0, on: first, litres: 4, cause: :measured }]
  for on in first.through(last) {
    for litres in [Litres(3), 4] {
      levels.push(BookLevel { entry: levels.size, on, litres, cause: :other_work })
    }
  }

  (setup, contents) = (Setup { tier: 1, capacity: 5, floor: 0 }, blend([("2007-03-01", 4)]))
  expect expected_level(Barrel(1, setup, contents, first), 3, last) == 3.88
  expect follow_book(Map.of_pairs([(1, levels)]), 3)[1].level(3, last) == 3.88
}
