// The days, vinegar, cellars and steps that the tests are made of.
import time { Date }
import ./age { ClaimedAverage, ClaimedYears }
import ./barrel { Amount, Barrel, Level, Number, Setup, Tier }
import ./cellar { Action, Bottling, Cellar, Draw, Fill, Measurement, Transfer }
import ./mix { Mix, Volume }

pub fn date(text: Str) -> Date { Date.parse(text) else panic("the test has a bad date") }

// A scene's clock starts on this day too.
pub fn today() -> Date { date("2027-03-01") }

pub fn next_year() -> Date { date("2028-03-01") }

pub fn in_days(days: Int) -> Date { Date.from_day_number(today().day_number() + days) }

pub fn years_ago(years: Int) -> Text { "{2027 - years}-03-01" }

// Each part is its harvest and its litres.
pub fn blend(parts: [(Str, Volume)]) -> Mix {
  var blended = Mix.empty()
  for (harvest, litres) in parts {
    if litres > 0 { blended.add(Mix.of_harvest(date(harvest), litres)) }
  }

  blended
}

// Each barrel is its tier, its litres and their age in years. They're numbered from 1.
pub fn aged(barrels: [(Tier, Volume, Int)]) -> Cellar {
  var start = Cellar { barrels: Map(), youngest_tier: 1 }
  for at, (tier, litres, years) in barrels {
    put(edit start, at + 1, tier, blend([(years_ago(years), litres)]))
  }

  start
}

// Adds or replaces a barrel. One with no capacity is retired, so its tier doesn't count.
pub fn put(
  edit start: Cellar,
  number: Number,
  tier: Tier,
  contents: Mix,
  capacity: Level = 100,
  floor: Level = 60,
  as_of: Date = today(),
) {
  start.barrels[number] = Barrel(number, Setup { tier, capacity, floor }, contents, as_of)
  if capacity > 0 { start.youngest_tier = max(start.youngest_tier, tier) }
}

pub fn fill_step(number: Number, litres: Amount, harvest: Date = today()) -> Action {
  :fill(Fill { barrel: number, harvest, litres })
}

pub fn pour_step(from: Number, to: Number, litres: Amount) -> Action {
  :transfer(Transfer { from, to, litres })
}

pub fn measure_step(number: Number, level: Level) -> Action {
  :measurement(Measurement { barrel: number, level })
}

// Each draw is its barrel and its litres.
pub fn sale_step(
  draws: [(Number, Amount)],
  min_age: ClaimedYears = 0,
  average: ClaimedAverage? = none,
) -> Action {
  :bottling(Bottling {
    draws: draws.map(((number, litres)) => Draw { barrel: number, litres }),
    min_age_years: min_age,
    min_average_years: average,
  })
}
