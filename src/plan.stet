// Plays the sales targets through a copy of the cellar, a round for each.
import json { Json }
import time { Date }
import ./age { Ages, ClaimedAverage, ClaimedYears }
import ./barrel { Number, Tier, bottling_tier }
import ./cellar { Action, Cellar }
import ./draft { Draft, Terms }
import ./evaporation { Evaporation }
import ./history { History }
import ./jug { Jug }
import ./mix { Litres, Mix, Volume }
import ./round
import ./schedule { Schedule, Target, Targets }

pub type MoreYears = Int where 0 <= it <= 100
pub type Percentage = Int where 0 <= it <= 100

// What the cellar master asks for.
pub data Brief is Json {
  targets: Targets,
  min_age_years: ClaimedYears,
  min_average_years: ClaimedAverage? = none,
  evaporation_percent: Evaporation,
  more_years: MoreYears = 10,
  steady: Bool? = none,
  jug_litres: Jug? = none,
}

pub data ExpectedLevel { barrel: Number, litres: Volume }

// The steps for the first target, which keep to the floors and capacities if the barrels start at
// `levels`. Later targets get orders of their own, from later plans and fresh measurements.
pub data Order { on: Date, levels: List<ExpectedLevel>, steps: List<Action> }

pub data TierOutlook { tier: Tier, litres: Volume, ages: Ages? }

// One round of the projection. `tiers` is the cellar at the end of that day.
pub data Outlook {
  on: Date,
  evaporated: Litres,
  bottled: Volume,
  shortfall: Litres,
  ages: Ages?,
  stock_added: Litres,
  stock_unused: Litres,
  tiers: List<TierOutlook>,
}

pub data Plan { steady_percent: Percentage? = none, order: Order, projection: List<Outlook> }
pub Plan is Json { is_saved = true }

pub fn Brief.rounds(self) -> Size { Schedule(@targets).size(@more_years) }

// Whether the order expects each barrel at a level that's no higher than the books', and from there
// never draws it below its floor or fills it past capacity.
spec fn is_safe(order: Order, recorded: Cellar) -> Bool {
  every number, cask in recorded.barrels {
    (any level in order.levels { level.barrel == number }) and every level in order.levels {
      if level.barrel == number {
        level.litres <= cask.contents.litres
          and draft.keeps_limits(order.steps, number, cask.setup, level.litres)
      }
    }
  }
}

// Whether the order's bottling claims the brief's minimums, and its transfers are whole jugs.
spec fn follows(order: Order, brief: Brief) -> Bool {
  every step in order.steps {
    draft.is_planned(step, brief.min_age_years, brief.min_average_years)
      and if brief.jug_litres is some(size) { draft.is_in_jugs(step, size) } else { true }
  }
}

// Whether all that's bottled in a round has ages, and its youngest portion has that many years.
spec fn shows_old_enough(outlook: Outlook, years: Int) -> Bool {
  found = outlook.ages else return outlook.bottled == 0
  age.has_turned(found.youngest_harvest, years, outlook.on)
    and found.youngest_years.units >= 100 * years
}

// Whether a round is on its target's day, and reports all that it doesn't sell or use.
spec fn accounts_for(outlook: Outlook, target: Target) -> Bool {
  outlook.on == target.on
    and outlook.bottled + outlook.shortfall == target.litres
    and outlook.stock_added + outlook.stock_unused == target.new_stock
    and outlook.shortfall >= 0
    and outlook.stock_unused >= 0
}

// Whether the row of round `at` meets both minimums, and accounts for its target if that's one of
// the brief's. If nothing is wanted, no round falls short, even a repeated one.
spec fn fits(outlook: Outlook, brief: Brief, at: Int) -> Bool {
  shows_old_enough(outlook, brief.min_age_years)
    and age.meets_average(outlook.ages, brief.min_average_years)
    and (if brief.targets.get(at) is some(target) { accounts_for(outlook, target) } else { true })
    and (outlook.shortfall == 0 or any target in brief.targets { target.litres > 0 })
}

// Whether the terms of round `at` protect the first later target that has litres to sell, if any.
spec fn protects_next_sale(terms: Terms, targets: [Target], at: Int) -> Bool {
  every next, sale in targets {
    if at < next and sale.litres > 0 and every between, target in targets {
      if at < between < next { target.litres == 0 }
    } {
      terms.next_sale == sale.on and terms.next_litres == sale.litres
    }
  }
}

// `start` is the cellar as the books have it.
pub fn make(take start: Cellar, past: History, brief: Brief) -> Plan {
  require every _, cask in start.barrels { cask.as_of <= brief.targets[0].on }
  claim result.order.on == brief.targets[0].on
  claim is_safe(result.order, start) and follows(result.order, brief)

  // There's a row for every round, including those after the last target.
  claim brief.targets.size <= result.projection.size == brief.rounds()
  claim every at, outlook in result.projection { fits(outlook, brief, at) }

  // The order bottles as much as the projection says.
  claim result.projection[0].bottled.units == draft.bottled_by(result.order.steps)

  // Every round has the jug, so by `Draft`'s claim, its transfers are whole jugs.
  claim before play(work, _, _) {
    if brief.jug_litres is some(size) { work.terms.jug_litres == size }
  }

  // No day without a sale takes the protection that `Draft` gives the next one.
  claim before play(work, _, at) { protects_next_sale(work.terms, brief.targets, at) }

  sales = Schedule(brief.targets)
  Round { order, outlook: first, left } = take plan_round(start, past, brief, sales, 0)
  var forecast = left, projection: List<Outlook> = [first]
  for at in 1..brief.rounds() {
    // Each row so far fits the brief, by `plan_round`'s claim.
    invariant every i, outlook in projection { fits(outlook, brief, i) }
    invariant projection.size == at

    // Each round leaves the forecast as if every barrel had been measured, so it needs no history.
    next = plan_round(forecast, Map(), brief, sales, at)
    projection.push(next.outlook)
    forecast = next.left
  }

  Plan { order, projection }
}

// One round's work, its row of the projection, and the cellar that it leaves.
data Round { order: Order, outlook: Outlook, left: Cellar }

fn plan_round(take start: Cellar, past: History, brief: Brief, sales: Schedule, at: Size) -> Round {
  proved require sales.targets == brief.targets
  claim result.order.on == result.outlook.on
  claim is_safe(result.order, start) and follows(result.order, brief)
  claim fits(result.outlook, brief, at)
  claim result.outlook.bottled.units == draft.bottled_by(result.order.steps)

  target = sales.target(at)
  var forecast = start
  evaporated = evaporation.evaporate(edit forecast, past, brief.evaporation_percent, target.on)
  levels = levels_of(forecast)

  var work = Draft(forecast, terms_of(brief, sales, at))
  (bottled, stock_added) = play(edit work, sales, at)
  outlook = outlook_of(work, target, evaporated, bottled, stock_added)
  Round { order: Order { on: target.on, levels, steps: work.steps }, outlook, left: work.cellar }
}

fn terms_of(brief: Brief, sales: Schedule, at: Size) -> Terms {
  claim protects_next_sale(result, sales.targets, at)

  next = sales.sale_from(at + 1)
  Terms {
    on: sales.target(at).on,
    next_sale: next.on,
    next_litres: next.litres,
    min_age_years: brief.min_age_years,
    min_average_years: brief.min_average_years,
    evaporation_percent: brief.evaporation_percent,
    jug_litres: brief.jug_litres else jug.millilitre,
  }
}

fn levels_of(forecast: Cellar) -> List<ExpectedLevel> {
  claim every number, _ in forecast.barrels {
    any level in result { level.barrel == number }
  }

  claim every level in result {
    forecast.barrels.get(level.barrel)?.contents.litres == level.litres
  }

  forecast.barrels.map((number, cask) => ExpectedLevel {
    barrel: number,
    litres: cask.contents.litres,
  })
}

// Returns what was bottled, and how much new stock was added.
fn play(edit work: Draft, sales: Schedule, at: Size) -> (Mix, Litres) {
  claim age.has_all_turned(result.0, work.terms.min_age_years, work.terms.on)
  claim age.meets_average(age.ages(result.0, work.terms.on), work.terms.min_average_years)
  claim draft.bottled_by(work.steps) == draft.bottled_by(old work.steps) + result.0.litres.units
  claim result.0.litres <= sales.target(at).litres and result.1 <= sales.target(at).new_stock
  claim identical(work.start, old work.start) and work.terms == old work.terms

  target = sales.target(at)
  round.top_up(edit work, target.litres)
  bottled = round.bottle(edit work, target.litres)

  // Vinegar moves down a tier each round, so what goes into the tier at `depth` today is bottled at
  // the first sale that's at least `depth + 1` rounds from now. Refilling from the oldest tier up
  // keeps it from moving faster.
  tiers = round.tiers(work.cellar)
  for depth in 0..tiers.size - 1 {
    (tier, younger) = (tiers[depth], tiers[depth + 1])
    if tier == bottling_tier {
      round.refill_bottling_tier(edit work, younger)
    } else {
      round.refill_higher_tier(edit work, tier, younger, sales.sale_from(at + depth + 1).on)
    }
  }

  (bottled, round.add_stock(edit work, target.new_stock, sales.sale_from(at + tiers.size).on))
}

fn outlook_of(
  work: Draft,
  target: Target,
  evaporated: Litres,
  bottled: Mix,
  stock_added: Litres,
) -> Outlook {
  claim every years: Int {
    if age.has_all_turned(bottled, years, target.on) { shows_old_enough(result, years) }
  }

  Outlook {
    on: target.on,
    evaporated,
    bottled: bottled.litres,
    shortfall: target.litres - bottled.litres,
    ages: age.ages(bottled, target.on),
    stock_added,
    stock_unused: target.new_stock - stock_added,
    tiers: round.tiers(work.cellar).map(tier => tier_outlook(work, tier)),
  }
}

fn tier_outlook(work: Draft, tier: Tier) -> TierOutlook {
  var all = Mix.empty()
  for _, cask in work.cellar.barrels {
    if cask.setup.tier == tier { all.add(cask.contents) }
  }

  TierOutlook { tier, litres: all.litres, ages: age.ages(all, work.terms.on) }
}
