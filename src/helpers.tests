import time { Date }
import ./mix { Mix, Volume }

pub fn date(text: Str) -> Date { Date.parse(text) else panic("the test has a bad date") }

pub fn blend(parts: [(Str, Volume)]) -> Mix {
  var blended = Mix.empty()
  for (harvest, litres) in parts {
    if litres > 0 { blended.add(Mix.of_harvest(date(harvest), litres)) }
  }

  blended
}
