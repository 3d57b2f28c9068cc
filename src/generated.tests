// The cellars, targets and jugs that the planner's tests generate.
import ./cellar { Cellar }
import ./helpers { aged, blend, date, in_days, put, years_ago }
import ./jug { Jug }
import ./mix { Litres, Mix, Volume }
import ./schedule { Target }

pub type Small = Int where 0 <= it <= 15

// A volume in fives of litres, so that there are ties.
pub type Fives = Int where 0 <= it <= 20

// A test that calls this runs both without a jug and with one.
pub fn any_jug(size: Small, unit: Volume) -> Jug? {
  if each(false, true) { unit * (size + 1) } else { none }
}

// ## Any cellar and targets

pub data AnyBarrel {
  tier: Small,
  floor: Small,
  headroom: Small,
  idle_weeks: u8,
  portions: List<(Small, u16)>,
}

pub data AnyTarget { gap: u8, litres: u16, new_stock: u16 }
pub type AnyBarrels = List<AnyBarrel> where it.size <= 12
pub type AnyTargets = List<AnyTarget> where 1 <= it.size <= 8

pub fn any_cellar(shapes: AnyBarrels) -> Cellar {
  var start = aged([])
  for at, shape in shapes {
    var contents = Mix.empty()
    for (years, size) in shape.portions.first_items(3) {
      contents.add(Mix.of_harvest(date("{2026 - years}-09-01"), Litres.units(Int(size) + 1)))
    }

    capacity = contents.litres + Litres(shape.headroom)
    floor = Litres.units(capacity.units * shape.floor / 15)
    last_entry = in_days(-7 * Int(shape.idle_weeks))
    as_of = max(last_entry, contents.youngest() else last_entry)
    put(edit start, at + 1, shape.tier % 4 + 1, contents, capacity, floor, as_of)
  }

  start
}

pub fn any_targets(shapes: AnyTargets) -> List<Target> {
  var targets = List<Target>(), day = 0
  for shape in shapes {
    day += 3 * Int(shape.gap)
    targets.push(Target {
      on: in_days(day),
      litres: Litres.units(shape.litres),
      new_stock: Litres.units(shape.new_stock),
    })

    day += 1
  }

  targets
}

// ## A coarse cellar

// Coarse volumes and ages make ties, and barrels that are just at the minimum. Each portion is its
// age in years and its volume, and each volume is a number of the test's units.
pub type Parts = List<(Small, Small)> where it.size <= 2
pub data Coarse { floor: Small, headroom: Small, portions: Parts }
pub type CoarseTier = List<Coarse> where it.size <= 4

pub fn coarse_cellar(tiers: [CoarseTier], unit: Volume) -> Cellar {
  var start = aged([])
  for at, shapes in tiers {
    for shape in shapes {
      var contents = Mix.empty()
      for (years, size) in shape.portions {
        contents.add(blend([(years_ago(2 * years), unit * (size + 1))]))
      }

      floor = unit * shape.floor
      capacity = max(contents.litres, floor) + unit * shape.headroom
      put(edit start, start.barrels.size + 1, at + 1, contents, capacity, floor)
    }
  }

  start
}

// ## A row of barrels

pub type Fullness = Int where 50 <= it <= 100

// Each barrel is whether it's young, and its litres.
pub type Row = List<(Bool, Fullness)> where 1 <= it.size <= 4
