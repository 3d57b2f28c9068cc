import ./helpers { blend, date }

const setup = Setup { tier: 1, capacity: 50, floor: 30 }

fn opened(litres: Volume) -> Barrel {
  Barrel(7, setup, blend([("2010-10-01", litres)]), date("2027-01-01"))
}

test "a barrel is filled to the brim and no further" {
  var cask = opened(40)
  cask.pour(blend([("2020-10-01", 10)]), date("2027-01-01"))
  expect cask.pour(blend([("2020-10-01", 0.001)]), date("2027-01-01")) fails Refused {
    barrel: 7,
    why: :over_capacity,
  }

  expect opened(50.001) fails Refused { why: :over_capacity, .. }
}

test "evaporation takes each harvest in proportion, and a level can't rise" {
  var cask = opened(40)
  cask.pour(blend([("2020-10-01", 10)]), date("2027-01-01"))
  expect cask.measure(25, date("2027-06-01")).litres == 25
  expect cask.contents == blend([("2010-10-01", 20), ("2020-10-01", 5)])
  expect cask.spare() == 0 and cask.room() == 25
  expect cask.measure(25, date("2027-06-01")).litres == 0
  expect cask.measure(25.001, date("2027-06-01")) fails Refused { why: :level_rose, .. }
  expect cask.draw(1, date("2027-05-31")) fails Refused { why: :before_last_entry, .. }
}
