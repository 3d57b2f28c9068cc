// Finds a percentage of the sales targets that the cellar can keep up.
import ./cellar { Cellar }
import ./history { History }
import ./mix { Litres }
import ./plan { Brief, Percentage, Plan }
import ./schedule { Target }

// Rounds each target down to a millilitre.
fn cut(brief: Brief, percent: Percentage) -> Brief {
  claim result == Brief { ..brief, targets: result.targets }
  claim result.targets.size == brief.targets.size
  claim every at, target in result.targets {
    target.on == brief.targets[at].on
      and target.new_stock == brief.targets[at].new_stock
      and 0 <= brief.targets[at].litres.units * percent - target.litres.units * 100 < 100
  }

  targets = brief.targets.map(target => Target {
    ..target,
    litres: Litres.units(target.litres.units * percent / 100),
  })

  Brief { ..brief, targets }
}

fn falls_short(made: Plan) -> Bool { made.projection.any(outlook => outlook.shortfall != 0) }

// This makes up to eight plans. A smaller sale can fall short where a larger one doesn't, so the
// percentage may not be the highest that works.
pub fn make(start: Cellar, past: History, brief: Brief) -> Plan {
  claim every outlook in result.projection { outlook.shortfall == 0 }
  claim result.steady_percent is some(percent)
    and result == Plan { ..plan.make(start, past, cut(brief, percent)), steady_percent: percent }

  claim if result.steady_percent is some(percent) and percent < 100 {
    falls_short(plan.make(start, past, cut(brief, 100)))
      and falls_short(plan.make(start, past, cut(brief, percent + 1)))
  }

  in_full = plan.make(start, past, cut(brief, 100))
  if not falls_short(in_full) { return Plan { ..in_full, steady_percent: 100 } }

  var low: Percentage = 0, high: Percentage = 100, at_low: Plan? = none
  while high - low > 1 {
    invariant low < high and falls_short(plan.make(start, past, cut(brief, high)))
    invariant if at_low is some(kept) {
      kept == plan.make(start, past, cut(brief, low)) and not falls_short(kept)
    } else {
      low == 0
    }

    middle = (low + high) / 2
    tried = plan.make(start, past, cut(brief, middle))
    if falls_short(tried) {
      high = middle
    } else {
      low = middle
      at_low = tried
    }
  }

  // Selling nothing can't fall short.
  found = at_low else plan.make(start, past, cut(brief, 0))
  Plan { ..found, steady_percent: low }
}
