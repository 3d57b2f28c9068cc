// What the barrels are expected to lose to the air.
import time { Date }
import ./barrel { Barrel, Level }
import ./cellar { Cellar, Measurement }
import ./history { BookLevel, History }
import ./mix { Litres, Volume }

// The percentage of a barrel's contents that evaporates in a year.
pub type Evaporation = Decimal(2) where 0 <= it <= 100

// What a barrel is expected to hold on a day, beside what the books give it. That's only rounded at
// the end, or a barrel that's worked daily might never lose anything.
data Estimate { on: Date, in_books: Volume, millilitres: F64 }

fn Estimate.measured(on: Date, litres: Volume) -> Estimate {
  Estimate { on, in_books: litres, millilitres: F64(litres.units) }
}

fn Estimate.millilitres_left(self, rate: Evaporation, until: Date) -> F64 {
  require @on <= until

  @millilitres * (1 - F64(rate) / 100).pow(F64(time.days_between(@on, until)) / 365.25)
}

fn Estimate.level(self, rate: Evaporation, until: Date) -> Level {
  rounded = @millilitres_left(rate, until).round()
  Litres.units(rounded.to_int() else panic("it's at most what the books give"))
}

// Takes off what evaporated before and between the entries, up to each barrel's last.
fn follow_book(past: History, rate: Evaporation) -> Map<Int, Estimate> {
  var estimates = Map<Int, Estimate>()
  for turn in history.turns(past) {
    number = turn.barrel
    BookLevel { on, litres, cause, .. } = past[number][turn.at]
    if cause is :measured {
      estimates[number] = Estimate.measured(on, litres)
      continue
    }

    before = estimates[number]
    var gain = F64((litres - before.in_books).units)
    if cause is :transfer_from(source) {
      gain = min(gain, estimates[source].millilitres_left(rate, on))
    }

    // A draw that leaves something in the books leaves their harvests in the barrel.
    millilitres = if litres == 0 { 0 } else { max(before.millilitres_left(rate, on) + gain, 1) }
    estimates[number] = Estimate { on, in_books: litres, millilitres }
  }

  estimates
}

// For a barrel whose level is known on its `as_of` day, as it is in a forecast.
pub fn expected_level(cask: Barrel, rate: Evaporation, until: Date) -> Level {
  Estimate.measured(cask.as_of, cask.contents.litres).level(rate, until)
}

// Whether a barrel is no fuller than it was, and has the same harvests unless it's empty.
spec fn has_dried(before: Barrel, after: Barrel?) -> Bool {
  after is some(cask)
    and cask.setup == before.setup
    and cask.contents.litres <= before.contents.litres
    and (cask.contents.litres == 0 or every harvest: Date {
      mix.is_in(cask.contents.portions, harvest) == mix.is_in(before.contents.portions, harvest)
    })
}

// Lowers each level to what's expected on that day, and returns the total that was lost.
pub fn evaporate(edit forecast: Cellar, past: History, rate: Evaporation, until: Date) -> Litres {
  require every _, cask in forecast.barrels { cask.as_of <= until }
  claim every number, before in old forecast.barrels {
    has_dried(before, forecast.barrels.get(number))
  }

  // So the next round doesn't count those days again.
  claim every _, cask in forecast.barrels { cask.as_of == until }

  estimates = follow_book(past, rate)
  var lost = Litres(0)
  numbers = forecast.barrels.keys()
  for at, number in numbers {
    invariant every each, cask in forecast.barrels {
      cask.as_of == until or numbers[at..].has(each)
    }

    invariant every each, before in old forecast.barrels {
      has_dried(before, forecast.barrels.get(each))
    }

    level = estimates.get(number)?.level(rate, until)
      else expected_level(forecast.barrels[number], rate, until)
    gone = forecast.apply(:measurement(Measurement { barrel: number, level }), until) catch _ {
      panic("a forecast level is no higher and no earlier than the last")
    }

    lost += gone.litres
  }

  lost
}
