// A plain model of today's round, in a cellar of two tiers, for an average of ten years and the
// same sale a year later. It tries each choice on a copy, and counts up to each limit.
import time { Date }
import ./age { ClaimedYears }
import ./barrel { Barrel, Number, Tier }
import ./cellar { Action, Cellar }
import ./generated { Coarse, CoarseTier, Fives, Small, any_jug, coarse_cellar }
import ./helpers { next_year, pour_step, sale_step, today }
import ./jug { Jug }
import ./mix { Litres, Mix, Volume }
import ./planning { averages_ten, selling, steps_for }

data Model {
  real: Cellar,
  years: ClaimedYears,
  wanted: Volume,
  jug_litres: Jug?,
  steps: List<Action> = [],
}

// The microlitres times the fine age of all of it.
fn total_age(contents: Mix, on: Date) -> i128 {
  contents.portions.sum(portion => i128(portion.litres.units) * age.fine_age(portion.harvest, on))
}

fn is_younger(left: Mix, right: Mix, on: Date) -> Bool {
  total_age(left, on) * right.litres.units < total_age(right, on) * left.litres.units
}

fn down_to_aim(held: Mix, young: Mix, most: Litres, on: Date) -> Litres {
  (held_age, young_age) = (total_age(held, on), total_age(young, on))
  for added in 1..=most.units {
    blended =
      (held_age + young_age * added / young.litres.units) / (1000 * (held.litres.units + added))
    if blended * 100 < 1001 * age.one_year { return Litres.units(added - 1) }
  }

  most
}

fn Model.perform(edit self, step: Action) -> Mix {
  @steps.push(step)
  @real.apply(step, today())
}

fn Model.tier(self, tier: Tier) -> List<Barrel> {
  @real.barrels.values().filter(cask => cask.setup.tier == tier)
}

fn Model.meets_both(self, cask: Barrel, on: Date) -> Bool {
  cask.contents.litres == 0
    or (age.is_old_enough(cask.contents, @years, on) and averages_ten(cask.contents, on))
}

fn Model.ready(self, on: Date) -> Litres {
  @tier(1).filter(cask => @meets_both(cask, on)).sum(cask => cask.spare())
}

fn Model.sources(self) -> List<Barrel> {
  @tier(2).filter(cask => cask.spare() > 0).sorted_by(cask => {
    days =
      cask.contents.portions.sum(portion => portion.litres.units * portion.harvest.day_number())
    (cask.contents.youngest() else today(), days / (1000 * cask.contents.litres.units))
  })
}

// Counts the jugs for a transfer. One for today's sale gets a last jug, if that does no harm.
fn Model.counted(self, from: Number, to: Number, litres: Litres, on: Date) -> Litres {
  size = @jug_litres else return litres
  var poured = Litres(0)
  while poured + size <= litres { poured += size }
  if poured == litres or on != today() { return poured }

  var trial = copy self
  _ = trial.perform(pour_step(from, to, poured + size)) catch _ { return poured }
  (source, target) = (trial.real.barrels[from], trial.real.barrels[to])
  is_harmless = source.contents.litres >= source.setup.floor and averages_ten(target.contents, on)
  if is_harmless { poured + size } else { poured }
}

fn Model.fill_to(edit self, to: Number, level: Litres, sources: [Barrel], on: Date) {
  var may_blend = true
  for listed in sources {
    (source, target) = (@real.barrels[listed.number], @real.barrels[to])
    (given, held) = (source.contents, target.contents)
    most = min(source.spare(), min(level, target.setup.capacity) - held.litres)
    is_ready = age.is_old_enough(held, @years, next_year())
    if most <= 0 or age.is_old_enough(given, @years, next_year()) != is_ready { continue }
    if not is_ready and (given.youngest() else on) > (held.youngest() else on) { continue }

    if not may_blend and not averages_ten(given, on) { continue }

    misses = held.litres > 0 and not averages_ten(held, on)
    if misses and is_younger(given, held, on) { continue }

    allowed = if misses or averages_ten(given, on) {
      most
    } else {
      down_to_aim(held, given, most, on)
    }

    litres = @counted(source.number, to, allowed, on)
    if litres == 0 { continue }

    var trial = copy self
    _ = trial.perform(pour_step(source.number, to, litres))
    must_meet_it = averages_ten(held, on) or on == today()
    if must_meet_it and not averages_ten(trial.real.barrels[to].contents, on) { continue }

    self = trial
    if allowed < most { may_blend = false }
  }
}

fn Model.top_up(edit self) {
  sources = @sources().filter(cask => age.is_old_enough(cask.contents, @years, today()))
  var short = @wanted - @ready(today())
  for cask in reverse @tier(1).sorted_by(cask => cask.contents.litres - cask.setup.floor) {
    if short <= 0 or not @meets_both(cask, today()) { continue }

    var trial = copy self
    trial.fill_to(
      cask.number,
      max(cask.contents.litres, cask.setup.floor) + short,
      sources,
      today(),
    )
    spare = trial.real.barrels[cask.number].spare()
    if spare > 0 { self = trial }
    short -= spare - cask.spare()
  }
}

type Shares = List<(Number, Litres)>

fn Model.bottles(self, shares: Shares) -> Mix {
  var bottled = Mix.empty()
  for (number, litres) in shares {
    var rest = copy @real.barrels[number].contents
    if litres > 0 { bottled.add(rest.draw(litres)) }
  }

  bottled
}

// Adds as much of a draw as rounding allows.
fn Model.with_share(self, shares: Shares, number: Number, litres: Litres) -> Shares {
  for cut in 0..min(litres.units, 1_001) {
    more = shares + [(number, litres - Litres.units(cut))]
    if averages_ten(@bottles(more), today()) { return more }
  }

  shares
}

fn Model.bottle(edit self) -> Litres {
  casks =
    @tier(1).filter(cask => cask.spare() > 0 and age.is_old_enough(cask.contents, @years, today()))
  var shares = Shares()
  for cask in casks.filter(each => averages_ten(each.contents, today())) {
    fair = Litres.units((cask.spare().units * @wanted.units).ceil_div(@ready(today()).units))
    shares.push((cask.number, min(min(fair, cask.spare()), @wanted - @bottles(shares).litres)))
  }

  if not averages_ten(@bottles(shares), today()) {
    for (number, litres) in replace(edit shares, []) {
      shares = @with_share(shares, number, litres)
    }
  }

  var young = casks.filter(cask => not averages_ten(cask.contents, today()))
  young.sort_with((left, right) => is_younger(right.contents, left.contents, today()))
  for cask in young {
    most = min(cask.spare(), @wanted - @bottles(shares).litres)
    litres = down_to_aim(@bottles(shares), cask.contents, most, today())
    shares = @with_share(shares, cask.number, litres)
    if litres < most { break }
  }

  draws: List<(Number, barrel.Amount)> =
    shares.filter_map(((number, litres)) => (number, try barrel.Amount.of(litres)))
  if draws.is_empty() {
    0
  } else {
    @perform(sale_step(draws, min_age: @years, average: 10)).litres
  }
}

fn Model.refilled(self, sign: Int) -> Model {
  var trial = copy self
  queue = @tier(1).sorted_by(cask => {
    (not @meets_both(cask, next_year()), (cask.contents.litres - cask.setup.floor) * sign)
  })

  for cask in queue {
    trial.fill_to(cask.number, cask.setup.capacity, @sources(), next_year())
  }

  trial
}

fn Model.order(self) -> List<Action> {
  var plain = copy self, topped = copy self
  topped.top_up()
  (without, with_top_up) = (plain.bottle(), topped.bottle())
  sold = if without >= with_top_up { plain } else { topped }
  ways = [sold.refilled(1), sold.refilled(-1)]
  covered = ways.map(way => min(way.ready(next_year()), @wanted))
  ways[if covered[1] > covered[0] { 1 } else { 0 }].steps
}

test "an order for an average is what the plain model gives" (
  tiers: [CoarseTier; 2],
  sold: Fives,
  size: Small,
) {
  (start, wanted, years) = (coarse_cellar(tiers, 0.3), Litres.units(600 * sold), each(0, 5))
  jug_litres = any_jug(size, 0.1)
  steps = steps_for(start, selling(wanted, min_age: years, average: 10, jug_litres: jug_litres))
  expect steps == Model { real: start, years, wanted, jug_litres }.order()
}

test "an order agrees with the plain model where a top-up would round an empty barrel below the average" {
  start = coarse_cellar(
    [
      [
        Coarse { floor: 0, headroom: 0, portions: [(6, 0)] },
        Coarse { floor: 0, headroom: 1, portions: [] },
      ],
      [Coarse { floor: 0, headroom: 0, portions: [(13, 4), (0, 7)] }],
    ],
    0.3,
  )
  expect steps_for(start, selling(0.6, average: 10))
    == Model { real: start, years: 0, wanted: 0.6, jug_litres: none }.order()
}
