import ./barrel { Setup }
import ./helpers { blend, date }

test "a small barrel that's worked every day loses as much as one that's left alone" {
  // It loses less than half a millilitre a day, and each day has a litre drawn and put back.
  (first, last) = (date("2026-03-01"), date("2027-03-01"))
  var earlier: List<BookLevel> = [BookLevel { on: first, litres: 4 }]
  for on in first.through(last) {
    earlier.extend([BookLevel { on, litres: 3 }, BookLevel { on, litres: 4 }])
  }

  _ = earlier.pop()
  (setup, contents) = (Setup { tier: 1, capacity: 5, floor: 0 }, blend([("2007-03-01", 4)]))
  expect expected_level(Barrel(1, setup, contents, first), [], 3, last) == 3.88
  expect expected_level(Barrel(1, setup, contents, last), earlier, 3, last) == 3.88
}
