// The percentage that a steady plan answers.
import ./age
import ./evaporation { Evaporation }
import ./generated { AnyBarrels, AnyTargets, Small, any_cellar, any_jug, any_targets }
import ./helpers { aged, in_days, next_year, pour_step, sale_step }
import ./planning { plan_for, selling }

fn plan_at(percent: Int, start: Cellar, brief: Brief) -> Plan {
  targets = brief.targets.map(target => Target {
    ..target,
    litres: target.litres.mul_div(percent, 100, :down) else panic("it's at most the target"),
  })

  plan_for(start, Brief { ..brief, targets })
}

fn is_short(made: Plan) -> Bool { made.projection.any(row => row.shortfall > 0) }

test "any steady plan is an ordinary one with no shortfall, where one more percent has one" (
  barrels: AnyBarrels,
  targets: AnyTargets,
  average: Small?,
  rate: Small,
  size: Small,
) {
  start = any_cellar(barrels)
  brief = Brief {
    targets: any_targets(targets),
    min_age_years: 0,
    min_average_years: average.map(years => age.Years(years)),
    evaporation_percent: Evaporation(rate),
    more_years: 2,
    jug_litres: any_jug(size, 0.25),
  }

  made = make(start, Map(), brief)
  percent = made.steady_percent else panic("it's a steady plan")
  expect not is_short(made)
    and Plan { ..made, steady_percent: none } == plan_at(percent, start, brief)
  expect (percent < 100) == is_short(plan_for(start, brief))
  expect percent == 100 or is_short(plan_at(percent + 1, start, brief))
}

test "a steady plan looks past a target that it has cut to nothing" {
  start = aged([(1, 100, 20), (1, 60, 2), (2, 100, 11)])
  later = [Target { on: in_days(200), litres: 0.001 }, Target { on: next_year(), litres: 50 }]
  made = make(start, Map(), selling(50, later: later, min_age: 12))
  expect made.steady_percent == 80
    and made.order.steps == [sale_step([(1, 40)], min_age: 12), pour_step(3, 1, 40)]
}
