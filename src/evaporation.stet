// What the barrels are expected to lose to the air.
import time { Date }
import ./barrel { Barrel, Level }
import ./cellar { Cellar, Measurement }
import ./mix { Litres }

// The percentage of a barrel's contents that evaporates in a year.
pub type Evaporation = Decimal(2) where 0 <= it <= 100

// What the books gave a barrel on a day.
pub data BookLevel { on: Date, litres: Level }

// For each barrel that has been worked since it was last measured, or else added, its level then
// and after each later entry but the last, which the barrel itself has.
pub type Unmeasured = Map<Int, List<BookLevel>>

fn part_kept(rate: Evaporation, from: Date, until: Date) -> F64 {
  require from <= until

  (1 - F64(rate) / 100).pow(F64(time.days_between(from, until)) / 365.25)
}

// Takes off what evaporates before, between and after the entries. `earlier` is the barrel's part
// of `Unmeasured`.
pub fn expected_level(cask: Barrel, earlier: [BookLevel], rate: Evaporation, until: Date) -> Level {
  levels = earlier + [BookLevel { on: cask.as_of, litres: cask.contents.litres }]

  // This is only rounded at the end, or a barrel that's worked daily might never lose anything.
  var millilitres = F64(levels[0].litres.units)
  for at in 1..levels.size {
    (before, after) = (levels[at - 1], levels[at])
    millilitres *= part_kept(rate, before.on, after.on)
    millilitres += F64((after.litres - before.litres).units)

    // A draw that leaves something in the books leaves their harvests in the barrel.
    millilitres = if after.litres == 0 { 0 } else { max(millilitres, 1) }
  }

  millilitres *= part_kept(rate, cask.as_of, until)
  Litres.units(millilitres.round().to_int() else panic("it's at most what the books give"))
}

// Whether a barrel is no fuller than it was, and has the same harvests unless it's empty.
spec fn has_dried(before: Barrel, after: Barrel?) -> Bool {
  after is some(cask)
    and cask.setup == before.setup
    and cask.contents.litres <= before.contents.litres
    and (cask.contents.litres == 0 or every harvest: Date {
      mix.is_in(cask.contents.portions, harvest) == mix.is_in(before.contents.portions, harvest)
    })
}

// Lowers each level to what's expected on that day, and returns the total that was lost.
pub fn evaporate(
  edit forecast: Cellar,
  unmeasured: Unmeasured,
  rate: Evaporation,
  until: Date,
) -> Litres {
  require every _, cask in forecast.barrels { cask.as_of <= until }
  claim every number, before in old forecast.barrels {
    has_dried(before, forecast.barrels.get(number))
  }

  // So the next round doesn't count those days again.
  claim every _, cask in forecast.barrels { cask.as_of == until }

  var lost = Litres(0)
  numbers = forecast.barrels.keys()
  for at, number in numbers {
    invariant every each, cask in forecast.barrels {
      cask.as_of == until or numbers[at..].has(each)
    }

    invariant every each, before in old forecast.barrels {
      has_dried(before, forecast.barrels.get(each))
    }

    level = expected_level(forecast.barrels[number], unmeasured.get(number) else [], rate, until)
    gone = forecast.apply(:measurement(Measurement { barrel: number, level }), until) catch _ {
      panic("a forecast level is no higher and no earlier than the last")
    }

    lost += gone.litres
  }

  lost
}
