// What the barrels are expected to lose to the air.
import time { Date }
import ./barrel { Barrel, Level }
import ./cellar { Cellar, Measurement }
import ./mix { Litres }

// The percentage of a barrel's contents that evaporates in a year.
pub type Evaporation = Decimal(2) where 0 <= it <= 100

// Whether a barrel is no fuller than it was, and has the same harvests unless it's empty.
spec fn has_dried(before: Barrel, after: Barrel?) -> Bool {
  after is some(cask)
    and cask.setup == before.setup
    and cask.contents.litres <= before.contents.litres
    and (cask.contents.litres == 0 or every harvest: Date {
      mix.is_in(cask.contents.portions, harvest) == mix.is_in(before.contents.portions, harvest)
    })
}

// Lowers each level by what's expected to evaporate after its barrel's last entry, and returns the
// total.
pub fn evaporate(edit forecast: Cellar, rate: Evaporation, until: Date) -> Litres {
  require every _, cask in forecast.barrels { cask.as_of <= until }
  claim every number, before in old forecast.barrels {
    has_dried(before, forecast.barrels.get(number))
  }

  // So the next round doesn't count those days again.
  claim every _, cask in forecast.barrels { cask.as_of == until }

  var lost = Litres(0)
  numbers = forecast.barrels.keys()
  for at, number in numbers {
    invariant every each, cask in forecast.barrels {
      cask.as_of == until or numbers[at..].has(each)
    }

    invariant every each, before in old forecast.barrels {
      has_dried(before, forecast.barrels.get(each))
    }

    cask = forecast.barrels[number]
    held = cask.contents.litres.units
    kept = (1 - F64(rate) / 100).pow(F64(time.days_between(cask.as_of, until)) / 365.25)
    level: Level =
      Litres.units((F64(held) * kept).round().to_int() else panic("it's at most what was held"))
    gone = forecast.apply(:measurement(Measurement { barrel: number, level }), until) catch _ {
      panic("a forecast level is no higher and no earlier than the last")
    }

    lost += gone.litres
  }

  lost
}
