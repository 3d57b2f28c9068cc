import ./helpers { blend, date }

fn ten_years() -> Gauge { Gauge(10, date("2027-03-01")) }

fn lot(litres: Volume, years: Int) -> Lot {
  ten_years().weigh(blend([("{2027 - years}-03-01", litres)]))
}

test "young vinegar is absorbed down to the aim, to the millilitre" {
  expect lot(60, 12).can_absorb(lot(100, 2), 40) == 14.906
  expect lot(60, 12).can_absorb(lot(100, 2), 14) == 14
  expect lot(1.01, 11).can_absorb(lot(100, 9), 40) == 0.99
  expect lot(60, 10).can_absorb(lot(100, 9), 40) == 0
  expect lot(0, 20).can_absorb(lot(100, 9), 40) == 0
}

test "averages are compared unrounded" {
  tainted = ten_years().weigh(blend([("2017-03-01", 999_999.999), ("2017-03-02", 0.001)]))
  expect lot(1, 10).meets_average() and not tainted.meets_average()
  expect lot(1, 10).is_older_than(tainted) and not lot(1, 12).is_older_than(lot(7, 12))
}

test "a gauge gives every harvest its own age, around leap days too" {
  on = date(
    each(
      "2027-02-28",
      "2027-03-01",
      "2028-02-28",
      "2028-02-29",
      "2028-12-31",
      "2100-02-28",
      "2100-03-01",
    )
  )
  gauge = Gauge(0, on)
  for harvest in date("2023-01-01").through(date("2026-12-31")) + [date("1500-01-01")] {
    expect gauge.weigh(Mix.of_harvest(harvest, 0.001)).surplus == 1000 * age.fine_age(harvest, on)
  }
}

// Each portion is its age in days and one less than its millilitres.
type AnyPortions = List<(u16, u16)> where it.size >= 1

fn any_mix(portions: AnyPortions, on: Date) -> Mix {
  var contents = Mix.empty()
  for (days, size) in portions {
    harvest = Date.from_day_number(on.day_number() - Int(days))
    contents.add(Mix.of_harvest(harvest, Litres.units(Int(size) + 1)))
  }

  contents
}

test "vinegar meets the average that it's shown to have, and none higher" (
  portions: AnyPortions,
  day: u16,
) {
  on = Date.from_day_number(Int(day))
  contents = any_mix(portions, on)
  shown = age.ages(contents, on) else panic("the mix isn't empty")
  expect Gauge(shown.average_years, on).weigh(contents).meets_average()
  expect not Gauge(shown.average_years + 0.01, on).weigh(contents).meets_average()
}

test "a draw never leaves its barrel younger" (portions: AnyPortions, size: u16) {
  var contents = any_mix(portions, date("2027-03-01"))
  litres = Litres.units(Int(size) % contents.litres.units + 1)
  (before, drawn) = (ten_years().weigh(contents), ten_years().weigh_draw(contents, litres))
  _ = contents.draw(litres)
  after = ten_years().weigh(contents)
  expect after.plus(drawn) == before and not before.is_older_than(after)
}
