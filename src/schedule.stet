// The cellar master's sales targets, carried on into the years after them.
import json { Json }
import time { Date }
import ./barrel { Day }
import ./mix { Litres }

pub type Quantity = Litres where 0 <= it <= 1_000_000_000

// On that day, bottle `litres`. `new_stock` is how much there is to add, counted as that day's
// harvest.
pub data Target is Json { on: Day, litres: Quantity, new_stock: Quantity = 0 }

pub type Targets = List<Target>
  where it.size >= 1 and every i in 1..it.size { it[i - 1].on < it[i].on },
    "needs one or more, each later than the last"

// After the last target, those of the twelve months up to it come round again each year.
pub type Schedule { pub readonly targets: Targets, yearly: Targets }
  claim every repeated in @yearly { @targets.has(repeated) }

pub fn Schedule.new(targets: Targets) -> Schedule {
  last = targets[targets.size - 1]
  Schedule { targets, yearly: targets.filter(target => repeats(target, last)) }
}

// One that would come round less than a week after the last target is taken to be the same one,
// whose date has slipped. But a sale is never the same as a day with no sale.
fn repeats(target: Target, last: Target) -> Bool {
  days_after = time.days_between(last.on, years_after(target.on, 1))
  is_alike = (target.litres == 0) == (last.litres == 0)
  days_after >= if is_alike { 7 } else { 1 }
}

fn years_after(day: Date, years: Int) -> Date {
  day.plus_months(12 * years) else panic("dates are checked to be well within the calendar")
}

// How many rounds there are, up to that many years after the last target.
pub fn Schedule.size(self, more_years: Size) -> Size { @targets.size + @yearly.size * more_years }

pub fn Schedule.target(self, round: Size) -> Target {
  if round < @targets.size { return @targets[round] }

  past = round - @targets.size
  repeated = @yearly[past % @yearly.size]
  Target { ..repeated, on: years_after(repeated.on, past / @yearly.size + 1) }
}

// The first target with litres to sell, in that round or a later one. If there's none, it's that
// round's own.
pub fn Schedule.sale_from(self, round: Size) -> Target {
  // One year of repeats has every target that will come again.
  for later in round..max(round, @targets.size) + @yearly.size {
    target = @target(later)
    if target.litres > 0 { return target }
  }

  @target(round)
}
