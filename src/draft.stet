// One day's work as it's being planned, on a copy of the cellar. The fields can only be changed
// here, and a step is only added by `perform`, so its rules cover whatever the planner decides.
import time { Date }
import ./age { ClaimedAverage, ClaimedYears }
import ./average { Gauge }
import ./barrel { Amount, Barrel, Number, Setup, bottling_tier }
import ./cellar { Action, Cellar, Transfer, drawn_from, poured_into }
import ./evaporation { Evaporation }
import ./jug { Jug }
import ./mix { Mix, Volume }

// What the day's work has to protect: the ages on the label, today and at the next sale, and the
// litres that are wanted then. Its transfers are poured with a jug of `jug_litres`.
pub data Terms {
  on: Date,
  next_sale: Date,
  next_litres: Volume,
  min_age_years: ClaimedYears,
  min_average_years: ClaimedAverage?,
  evaporation_percent: Evaporation,
  jug_litres: Jug,
} where on <= next_sale

pub type Draft {
  pub readonly start: ProofOnly<Cellar>,
  pub readonly cellar: Cellar,
  pub readonly terms: Terms,
  pub readonly today: Gauge,
  pub readonly at_next_sale: Gauge,
  pub readonly steps: List<Action> = [],
}
  // The steps are all that has happened to the levels since the start of the day.
  claim every number, first in @start.barrels {
    @cellar.barrels.get(number) is some(cask)
      and cask.setup == first.setup
      and cask.contents.litres.units == first.contents.litres.units + gain(@steps, number)
  }

  claim every number, first in @start.barrels {
    keeps_limits(@steps, number, first.setup, first.contents.litres)
  }

  claim every step in @steps {
    is_planned(step, @terms.min_age_years, @terms.min_average_years)
  }

  claim every step in @steps { is_in_jugs(step, @terms.jug_litres) }

  // A bottling barrel that began the day old enough for the next sale still is.
  claim every number, first in @start.barrels {
    if is_protected(first, @terms) { is_protected(@cellar.barrels.get(number), @terms) }
  }

pub fn Draft.new(take start: Cellar, terms: Terms) -> Draft {
  Draft {
    start: proof_only(start),
    cellar: start,
    terms,
    today: Gauge(terms.min_average_years, terms.on),
    at_next_sale: Gauge(terms.min_average_years, terms.next_sale),
  }
}

// How many millilitres the steps add to a barrel, less those that they take out.
spec fn gain(steps: [Action], number: Int) -> Int {
  steps.sum(step => poured_into(step, number) - drawn_from(step, number))
}

// Whether no step draws a barrel below its floor or fills it past capacity, if it starts at
// `first`.
pub spec fn keeps_limits(steps: [Action], number: Int, setup: Setup, first: Volume) -> Bool {
  every at, step in steps {
    is_within(step, number, setup, first.units + gain(steps[..at], number))
  }
}

spec fn is_within(step: Action, number: Int, setup: Setup, level: Int) -> Bool {
  (drawn_from(step, number) == 0 or level - drawn_from(step, number) >= setup.floor.units)
    and level + poured_into(step, number) <= setup.capacity.units
}

// How many millilitres the steps bottle.
pub spec fn bottled_by(steps: [Action]) -> Int {
  steps.sum(step => if step is :bottling(bottling) {
    bottling.draws.sum(draw => draw.litres.units)
  } else {
    0
  })
}

// A plan has no measurements, and labels each bottling with its minimums.
pub spec fn is_planned(
  step: Action,
  min_age_years: Int,
  min_average_years: ClaimedAverage?,
) -> Bool {
  match step {
    :fill(_) | :transfer(_) => true
    :bottling(bottling) =>
      bottling.min_age_years == min_age_years and bottling.min_average_years == min_average_years
    :measurement(_) => false
  }
}

// Only transfers are poured with the jug.
pub spec fn is_in_jugs(step: Action, size: Jug) -> Bool {
  if step is :transfer(transfer) { jug.is_whole(transfer.litres, size) } else { true }
}

// Whether it's old enough for the next sale.
pub spec fn is_ready(contents: Mix, terms: Terms) -> Bool {
  age.has_all_turned(contents, terms.min_age_years, terms.next_sale)
}

// Whether it's a bottling barrel that could be bottled at the next sale. An empty one counts.
spec fn is_protected(cask: Barrel?, terms: Terms) -> Bool {
  cask is some(found) and found.setup.tier == bottling_tier and is_ready(found.contents, terms)
}

spec fn spoils_nothing(action: Action, barrels: Map<Int, Barrel>, terms: Terms) -> Bool {
  match action {
    :transfer(transfer) => not is_protected(barrels.get(transfer.to), terms)
      or (barrels.get(transfer.from) is some(source) and is_ready(source.contents, terms))
    :fill(fill) => not is_protected(barrels.get(fill.barrel), terms)
      or age.has_turned(fill.harvest, terms.min_age_years, terms.next_sale)
    :bottling(bottling) => bottling.min_age_years == terms.min_age_years
      and bottling.min_average_years == terms.min_average_years
    :measurement(_) => false
  }
}

// Whether it pours vinegar that could be bottled at the next sale into a bottling barrel that
// couldn't.
spec fn buries(action: Action, barrels: Map<Int, Barrel>, terms: Terms) -> Bool {
  match action {
    :transfer(transfer) => is_too_young(barrels.get(transfer.to), terms)
      and barrels.get(transfer.from) is some(source)
      and is_ready(source.contents, terms)
    :fill(fill) => is_too_young(barrels.get(fill.barrel), terms)
      and age.has_turned(fill.harvest, terms.min_age_years, terms.next_sale)
    :bottling(_) | :measurement(_) => false
  }
}

spec fn is_too_young(cask: Barrel?, terms: Terms) -> Bool {
  cask is some(found) and found.setup.tier == bottling_tier and not is_ready(found.contents, terms)
}

proof fn stays_protected(action: Action, moved: Mix, before: Cellar, after: Cellar, terms: Terms) {
  require spoils_nothing(action, before.barrels, terms)
  require if action is :transfer(transfer) { transfer.from != transfer.to }
  require if action is :fill(fill) {
    every portion in moved.portions { portion.harvest == fill.harvest }
  }

  require every number, was in before.barrels {
    after.barrels.get(number) is some(cask)
      and cask.setup == was.setup
      and cellar.has_effect(action, moved, number, was.contents, cask.contents)
  }

  claim every number, was in before.barrels {
    if is_protected(was, terms) { is_protected(after.barrels.get(number), terms) }
  } by {
    cask = after.barrels[number]
    ready_by_harvest(was.contents, terms)
    ready_by_harvest(cask.contents, terms)
    ready_by_harvest(moved, terms)
    if action is :transfer(transfer) and before.barrels.get(transfer.from) is some(source) {
      ready_by_harvest(source.contents, terms)
    }
  }
}

proof fn ready_by_harvest(contents: Mix, terms: Terms) {
  claim is_ready(contents, terms) == every harvest: Date {
    if mix.is_in(contents.portions, harvest) {
      age.has_turned(harvest, terms.min_age_years, terms.next_sale)
    }
  }
}

// Whether it's a bottling barrel that would meet the average at the next sale. An empty one does.
fn holds_average(cask: Barrel, at_next_sale: Gauge) -> Bool {
  cask.setup.tier == bottling_tier and at_next_sale.weigh(cask.contents).meets_average()
}

pub fn Draft.perform(edit self, action: Action) -> Mix {
  proved require every number, cask in @cellar.barrels {
    drawn_from(action, number) <= cask.spare().units
      and poured_into(action, number) <= cask.room().units
  }

  proved require spoils_nothing(action, @cellar.barrels, @terms)
  proved require not buries(action, @cellar.barrels, @terms)
  proved require is_in_jugs(action, @terms.jug_litres)

  claim @steps == old @steps + [action] and @terms == old @terms
  claim bottled_by(@steps)
    == bottled_by(old @steps) + if action is :bottling(_) { result.litres.units } else { 0 }
  claim if action is :bottling(_) { age.has_all_turned(result, @terms.min_age_years, @terms.on) }
  claim if action is :bottling(_) {
    age.meets_average(age.ages(result, @terms.on), @terms.min_average_years)
  }

  // A barrel ends at or above its floor, or if it was already below that, no lower than it was.
  claim every number, before in old @cellar.barrels {
    @cellar.barrels.get(number) is some(after)
      and min(before.setup.floor, before.contents.litres)
        <= after.contents.litres
        <= before.setup.capacity
  }

  // A transfer changes just its two barrels.
  claim if action is :transfer(_) {
    every number, before in old @cellar.barrels {
      @cellar.barrels.get(number) is some(after)
        and after.setup == before.setup
        and after.contents.litres.units
          == before.contents.litres.units + poured_into(action, number) - drawn_from(action, number)
        and cellar.has_effect(action, result, number, before.contents, after.contents)
    }
  }

  // No step dilutes a barrel below the average. This holds because it's tested below.
  claim every number, before in old @cellar.barrels {
    if before.contents.litres > 0 and holds_average(before, @at_next_sale) {
      @cellar.barrels.get(number) is some(after) and holds_average(after, @at_next_sale)
    }
  }

  named = action.barrels()
  sound = named.filter(number => {
    @cellar.barrels[number].contents.litres > 0
      and holds_average(@cellar.barrels[number], @at_next_sale)
  })

  moved = @cellar.apply(action, @terms.on) catch _ { panic("the cellar accepts a planned step") }
  if not sound.all(number => holds_average(@cellar.barrels[number], @at_next_sale)) {
    panic("a planned step dilutes no bottling barrel below the average")
  }

  prove every number, before in old @cellar.barrels {
    @cellar.barrels.get(number) is some(after)
      and after.setup == before.setup
      and (named.has(number) or after.contents == before.contents)
  }

  prove every number, before in old @cellar.barrels {
    if named.has(number) and before.contents.litres > 0 and holds_average(before, @at_next_sale) {
      sound.has(number)
    }
  }

  prove every number in sound { holds_average(@cellar.barrels[number], @at_next_sale) }

  proof stays_protected(action, moved, old @cellar, @cellar, @terms)
  @steps.push(action)
  moved
}

// What each source gives to one barrel, in the order that it's poured.
pub type Pours = Map<Int, Amount>

pub spec fn poured_by(pours: Pours) -> Int { pours.values().sum(litres => litres.units) }

spec fn can_give(source: Barrel?, litres: Amount, target: Barrel, terms: Terms) -> Bool {
  source is some(found)
    and litres <= found.spare()
    and jug.is_whole(litres, terms.jug_litres)
    and (target.setup.tier != bottling_tier
      or is_ready(found.contents, terms) == is_ready(target.contents, terms))
}

// Whether `perform` would take each of those pours, one after another.
pub spec fn can_pour(pours: Pours, to: Int, barrels: Map<Int, Barrel>, terms: Terms) -> Bool {
  barrels.get(to) is some(target)
    and poured_by(pours) <= target.room().units
    and every from, litres in pours { can_give(barrels.get(from), litres, target, terms) }
}

proof fn ready_after_pour(source: Mix, moved: Mix, held: Mix, blend: Mix, terms: Terms) {
  claim if moved.litres > 0 and mix.is_sample(moved, source) and mix.is_blend(blend, held, moved) {
    is_ready(blend, terms) == (is_ready(held, terms) and is_ready(source, terms))
  }

  ready_by_harvest(held, terms)
}

pub fn Draft.pour_all(edit self, pours: Pours, to: Number) {
  proved require can_pour(pours, to, @cellar.barrels, @terms)
  claim bottled_by(@steps) == bottled_by(old @steps)

  for from, litres in pours {
    invariant @cellar.barrels.get(to) is some(target)
      and _rest.entry_list().sum(each => each.value.units) <= target.room().units
      and every later, amount in _rest {
        can_give(@cellar.barrels.get(later), amount, target, @terms)
      }

    spec before = @cellar.barrels
    moved = @perform(:transfer(Transfer { from, to, litres }))
    proof ready_after_pour(
      before[from].contents,
      moved,
      before[to].contents,
      @cellar.barrels[to].contents,
      @terms,
    )
  }
}
