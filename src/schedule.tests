import ./helpers { aged, date }
import ./plan { Brief, Plan }
import ./steady

fn days_of(given: [Str], more_years: Size) -> List<Text> {
  schedule = Schedule(given.map(on => Target { on: date(on), litres: 1 }))
  List.filled_by(schedule.size(more_years), round => "{schedule.target(round).on}")
}

test "the last twelve months come round again" {
  expect days_of(["2027-04-01"], 2) == ["2027-04-01", "2028-04-01", "2029-04-01"]
  expect days_of(["2027-10-01", "2028-04-01", "2028-10-01"], 1)[3..] == ["2029-04-01", "2029-10-01"]
}

test "each target comes round with its own litres and new stock" {
  spring = Target { on: date("2027-04-01"), litres: 10 }
  autumn = Target { on: date("2027-10-01"), litres: 30, new_stock: 50 }
  schedule = Schedule([spring, autumn])
  expect schedule.target(4) == Target { ..spring, on: date("2029-04-01") }
  expect schedule.target(5) == Target { ..autumn, on: date("2029-10-01") }
}

test "a sale and a day with no sale both repeat, however close, if they're within twelve months" {
  (first, last) = each((Litres(6), Litres(0)), (0, 6))
  for (on, repeated) in [("2028-10-01", 2), ("2028-10-02", 1), ("2028-10-03", 1)] {
    schedule = Schedule([
      Target { on: date("2027-10-02"), litres: first },
      Target { on: date(on), litres: last },
    ])
    expect schedule.size(1) == 2 + repeated
  }
}

test "a leap day doesn't double a sale" {
  expect days_of(["2028-02-29", "2029-02-28"], 1) == ["2028-02-29", "2029-02-28", "2030-02-28"]
  expect days_of(["2028-02-29"], 4)[3..] == ["2031-02-28", "2032-02-29"]
}

// A steady plan for 6 litres on 2040-10-02, a second target, and ten more years.
fn plan_after_slip(on: Str, litres: Quantity) -> Plan {
  targets: Targets = [Target { on: date("2040-10-02"), litres: 6 }, Target { on: date(on), litres }]
  brief = Brief { targets, min_age_years: 0, evaporation_percent: 0, more_years: 10 }
  steady.make(aged([(1, 100, 20), (2, 100, 10)]), Map(), brief)
}

test "a yearly sale isn't doubled if it comes less than seven days earlier" {
  made = plan_after_slip("2041-10-01", 6)
  expect made.steady_percent == 100 and made.projection.size == 12
  expect made.projection[11].on == date("2051-10-01")
  expect plan_after_slip("2041-09-26", 6).projection.size == 12
  expect plan_after_slip("2041-09-25", 6).projection.size == 22
  expect plan_after_slip("2041-10-01", 0).projection.size == 22
}

type Sells = List<Bool> where 1 <= it.size <= 6

test "looking ahead finds the first round with litres to sell, or else stays put" (sells: Sells) {
  // The first targets are too early to repeat, so a schedule's sales can run out.
  schedule = Schedule(List.filled_by(sells.size, at => Target {
    on: Date.from_day_number(21_000 + 150 * at),
    litres: if sells[at] { 0.001 } else { 0 },
  }))

  rounds = List.filled_by(schedule.size(5), round => schedule.target(round))
  for round in 0..schedule.size(2) {
    first = rounds[round..].first_where(target => target.litres > 0) else rounds[round]
    expect schedule.sale_from(round) == first
  }
}

// More gaps than this could pass the year 2999, and a target there is refused.
type Gaps = List<u8> where it.size <= 1_000

test "rounds never go back in time" (first: u16, gaps: Gaps) {
  var on = 20_000 + Int(first), targets = List<Target>()
  for gap in gaps + [0] {
    on += Int(gap) + 1
    targets.push(Target { on: Date.from_day_number(on), litres: 1 })
  }

  schedule = Schedule(targets)
  for round in 1..schedule.size(5) {
    expect schedule.target(round - 1).on <= schedule.target(round).on
  }
}

// A yearly target's month, whether it sells anything, and its day in each of two years.
type Month = Int where 1 <= it <= 12
type DayOfFirstWeek = Int where 1 <= it <= 7
data Fixture { month: Month, sells: Bool, days: [DayOfFirstWeek; 2] }
type Calendar = List<Fixture> where 1 <= it.size <= 12

test "however a year's targets slip within a week, later years have each once" (given: Calendar) {
  var calendar = given.sorted_by(fixture => fixture.month), targets = List<Target>()
  calendar.dedup_by(fixture => fixture.month)
  for year in 0..2 {
    for fixture in calendar {
      on = Date { year: 2027 + year, month: fixture.month, day: fixture.days[year] }
      targets.push(Target { on, litres: if fixture.sells { Litres(5 + year) } else { 0 } })
    }
  }

  schedule = Schedule(targets)
  expect schedule.size(1) == 3 * calendar.size
  for at, latest in targets[calendar.size..] {
    expect schedule.target(targets.size + at)
      == Target { ..latest, on: Date { ..latest.on, year: 2029 } }
  }
}
