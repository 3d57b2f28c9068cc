// How the planner's tests ask for a plan.
import time { Date }
import ./age { ClaimedAverage, ClaimedYears }
import ./cellar { Action, Cellar }
import ./draft { Draft, Terms }
import ./evaporation { Evaporation }
import ./helpers { blend, next_year, today }
import ./jug { Jug }
import ./mix { Litres, Mix }
import ./plan { Brief, MoreYears, Plan }
import ./schedule { Quantity, Target }

// A brief whose first target is today. It has nothing that the test doesn't name.
pub fn selling(
  litres: Quantity,
  new_stock: Quantity = 0,
  later: [Target] = [],
  min_age: ClaimedYears = 0,
  average: ClaimedAverage? = none,
  evaporation_percent: Evaporation = 0,
  more_years: MoreYears = 0,
  jug_litres: Jug? = none,
) -> Brief {
  Brief {
    targets: [Target { on: today(), litres, new_stock }] + later,
    min_age_years: min_age,
    min_average_years: average,
    evaporation_percent,
    more_years,
    jug_litres,
  }
}

// Every barrel counts as measured on its `as_of` day.
pub fn plan_for(start: Cellar, brief: Brief) -> Plan { plan.make(start, Map(), brief) }

pub fn steps_for(start: Cellar, brief: Brief) -> List<Action> { plan_for(start, brief).order.steps }

pub fn averages_ten(contents: Mix, on: Date) -> Bool {
  age.ages(contents, on) is some(found) and found.average_years >= 10
}

// Today's round, where the next sale is of 30 litres in a year.
pub fn draft_of(start: Cellar, min_age_years: ClaimedYears) -> Draft {
  Draft(start, Terms {
    on: today(),
    next_sale: next_year(),
    next_litres: 30,
    min_age_years,
    min_average_years: none,
    evaporation_percent: 0,
    jug_litres: jug.millilitre,
  })
}

pub fn levels(work: Draft) -> List<Litres> {
  work.cellar.barrels.map((_, cask) => cask.contents.litres)
}

// Its average is just ten years, and most draws from it round to less.
pub fn thirds() -> Mix { blend([("2007-03-01", 30), ("2022-03-01", 60)]) }
