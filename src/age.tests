import ./helpers { blend, date }

fn ages_on(on: Str, parts: [(Str, mix.Volume)]) -> Ages {
  ages(blend(parts), date(on)) else panic("the mix isn't empty")
}

test "the average goes by volume, and the youngest by any portion at all" {
  found = ages_on("2027-03-01", [("2007-03-01", 75), ("2023-03-01", 25)])
  expect found.average_years == 16 and found.youngest_years == 4

  tainted = ages_on("2027-03-01", [("2007-03-01", 1_000), ("2026-08-30", 0.001)])
  expect tainted.average_years == 19.99 and tainted.youngest_years == 0.5
  expect ages(Mix.empty(), date("2027-03-01")) is none
}

test "an average of just twelve years isn't shown as less" {
  // These are 100 days over and 100 days under.
  expect ages_on("2026-09-01", [("2014-05-24", 50), ("2014-12-10", 50)]).average_years == 12
}

test "a claim is met on the anniversary, and not a day sooner" {
  for (harvest, eve, day) in [
    ("2015-10-01", "2026-09-30", "2026-10-01"),
    ("2016-02-29", "2027-02-28", "2027-03-01"),
    ("2017-03-01", "2028-02-29", "2028-03-01"),
  ] {
    expect not is_old_enough(blend([(harvest, 1)]), 11, date(eve))
    expect is_old_enough(blend([(harvest, 1)]), 11, date(day))
    expect ages_on(eve, [(harvest, 1)]).youngest_years == 10.99
    expect ages_on(day, [(harvest, 1)]).youngest_years == 11
  }
}

test "the average agrees with a count of days" (first: u16, rest: List<(u16, u16)>) {
  var contents = Mix.empty(), litre_days = 0, litres = 0
  for (days, more) in rest + [(first, u16(0))] {
    harvest = Date.from_day_number(20_000 - Int(days))
    contents.add(Mix.of_harvest(harvest, mix.Litres(Int(more) + 1)))
    litre_days += (Int(more) + 1) * days
    litres += Int(more) + 1
  }

  found = ages(contents, Date.from_day_number(20_000)) else panic("the mix isn't empty")
  expect found.youngest_years <= found.average_years

  // Rounding down takes up to 0.01, and leap days move an anniversary by up to two days.
  by_days = F64(litre_days) / F64(litres) / 365.2425
  expect -0.016 < F64(found.average_years) - by_days < 0.006
}
