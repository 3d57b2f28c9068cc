// One day's work as it's being planned, on a copy of the cellar. The fields can only be changed
// here, and a step is only added by `perform`, so its rules cover whatever the planner decides.
import time { Date }
import ./age { ClaimedYears }
import ./barrel { Barrel, Level, bottling_tier }
import ./cellar { Action, Cellar, Measurement, drawn_from, poured_into }
import ./mix { Litres, Mix }

// What the day's work has to protect: the age on the label, today and at the next sale.
pub data Terms { on: Date, next_sale: Date, min_age_years: ClaimedYears } where on <= next_sale

pub type Draft {
  pub readonly cellar: Cellar,
  pub readonly terms: Terms,
  pub readonly steps: List<Action> = [],
}

pub fn Draft.new(take start: Cellar, terms: Terms) -> Draft { Draft { cellar: start, terms } }

pub spec fn is_ready(contents: Mix, terms: Terms) -> Bool {
  every portion in contents.portions {
    age.has_turned(portion.harvest, terms.min_age_years, terms.next_sale)
  }
}

// Whether it's a bottling barrel that could be bottled at the next sale. An empty one counts.
spec fn is_protected(cask: Barrel?, terms: Terms) -> Bool {
  cask is some(found) and found.setup.tier == bottling_tier and is_ready(found.contents, terms)
}

spec fn spoils_nothing(action: Action, barrels: Map<Int, Barrel>, terms: Terms) -> Bool {
  match action {
    :transfer(transfer) => not is_protected(barrels.get(transfer.to), terms)
      or (barrels.get(transfer.from) is some(source) and is_ready(source.contents, terms))
    :fill(fill) => not is_protected(barrels.get(fill.barrel), terms)
      or age.has_turned(fill.harvest, terms.min_age_years, terms.next_sale)
    :bottling(bottling) => bottling.min_age_years == terms.min_age_years
    :measurement(_) => false
  }
}

pub fn Draft.perform(edit self, action: Action) -> Mix {
  proved require every number, cask in @cellar.barrels {
    drawn_from(action, number) <= cask.spare().units
      and poured_into(action, number) <= cask.room().units
  }

  proved require spoils_nothing(action, @cellar.barrels, @terms)

  claim @steps == old @steps + [action] and @terms == old @terms

  // A barrel ends at or above its floor, or if it was already below that, no lower than it was.
  claim every number, before in old @cellar.barrels {
    @cellar.barrels.get(number) is some(after)
      and min(before.setup.floor, before.contents.litres)
        <= after.contents.litres
        <= before.setup.capacity
  }

  moved = @cellar.apply(action, @terms.on) catch _ { panic("the cellar accepts a planned step") }
  @steps.push(action)
  moved
}

// The percentage of a barrel's contents that evaporates in a year.
pub type Evaporation = Decimal(2) where 0 <= it <= 100

// Lowers each level by what's expected to evaporate between the two days, and returns the total.
pub fn evaporate(edit forecast: Cellar, rate: Evaporation, since: Date, until: Date) -> Litres {
  require since <= until

  kept = (1 - F64(rate) / 100).pow(F64(time.days_between(since, until)) / 365.25)
  var lost = Litres(0)
  for number in forecast.barrels.keys() {
    held = forecast.barrels[number].contents.litres.units
    level: Level =
      Litres.units((F64(held) * kept).round().to_int() else panic("it's at most what was held"))
    gone = forecast.apply(:measurement(Measurement { barrel: number, level }), until) catch _ {
      panic("a forecast level is no higher and no earlier than the last")
    }

    lost += gone.litres
  }

  lost
}
