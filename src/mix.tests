import ./helpers { blend, date }

test "a draw takes each harvest in proportion" {
  var mix = blend([("2020-10-01", 10), ("2010-10-01", 20), ("2020-10-01", 10), ("2015-10-01", 60)])
  expect mix.draw(5) == blend([("2010-10-01", 1), ("2015-10-01", 3), ("2020-10-01", 1)])
  expect mix == blend([("2010-10-01", 19), ("2015-10-01", 57), ("2020-10-01", 19)])
}

test "a draw's shares add up, even if each is a third" {
  var mix = blend([("2010-10-01", 1), ("2011-10-01", 1), ("2012-10-01", 1)])
  expect mix.draw(1).portions.map(portion => portion.litres.units) == [333_333, 333_333, 333_334]
}

test "a trace stays the youngest portion until the barrel is emptied" {
  var mix = blend([("2000-10-01", 1_000_000), ("2026-10-01", 0.001)])
  _ = mix.draw(999_999)
  expect mix.portions[1].litres == 0
  expect mix.draw(1).youngest() == date("2026-10-01")
  expect mix.draw(0.001).youngest() == date("2026-10-01")
  expect mix.youngest() is none
}

test "stored portions that don't add up are refused" {
  text = json.encode(blend([("2010-10-01", 1)]))
  expect json.try_decode<Mix>(text) == blend([("2010-10-01", 1)])
  expect json.try_decode<Mix>(text.replace("1.000000", "1.000001")) is none
}
