// The four things that are done in a cellar. Workers' entries and a plan's steps both go through
// `Cellar.apply`, so a plan can't ask for what an entry would be refused.
import json { Json }
import time { Date }
import ./age { ClaimedAverage, ClaimedYears }
import ./barrel { Amount, Barrel, Day, Level, Number, Refused, Tier, bottling_tier }
import ./mix { Mix }

pub data Fill { barrel: Number, harvest: Day, litres: Amount }
pub data Transfer { from: Number, to: Number, litres: Amount }
pub data Measurement { barrel: Number, level: Level }
pub data Draw { barrel: Number, litres: Amount }
pub type Draws = List<Draw> where it.size >= 1

pub data Bottling {
  draws: Draws,
  min_age_years: ClaimedYears = 0,
  min_average_years: ClaimedAverage? = none,
}

pub type Action = fill(Fill) | transfer(Transfer) | measurement(Measurement) | bottling(Bottling)

pub Action is Json {
  tag = :member("kind")
  is_saved = true
}

// The barrels that it names, each once.
pub fn Action.barrels(self) -> List<Int> {
  claim every number: Int {
    if names(self, number) { result.has(number) }
  }

  var named = Set<Int>()
  match self {
    :fill(fill) => named.add(fill.barrel)
    :transfer(transfer) => named.extend([transfer.from, transfer.to])
    :measurement(measurement) => named.add(measurement.barrel)
    :bottling(bottling) => for draw in bottling.draws { named.add(draw.barrel) }
  }

  named.keys()
}

pub spec fn millilitres_of(draws: [Draw], number: Int) -> Int {
  draws.sum(draw => if draw.barrel == number { draw.litres.units } else { 0 })
}

// How many millilitres an action takes out of a barrel, not counting evaporation.
pub spec fn drawn_from(action: Action, number: Int) -> Int {
  match action {
    :transfer(transfer) => if transfer.from == number { transfer.litres.units } else { 0 }
    :bottling(bottling) => millilitres_of(bottling.draws, number)
    :fill(_) | :measurement(_) => 0
  }
}

pub spec fn poured_into(action: Action, number: Int) -> Int {
  match action {
    :transfer(transfer) => if transfer.to == number { transfer.litres.units } else { 0 }
    :fill(fill) => if fill.barrel == number { fill.litres.units } else { 0 }
    :bottling(_) | :measurement(_) => 0
  }
}

// It may hold just the barrels that an action names.
pub data Cellar { barrels: Map<Int, Barrel>, youngest_tier: Tier }

// Whether a barrel is still there, set up as it was, with its level changed by that many
// millilitres.
spec fn has_moved(before: Barrel, after: Barrel?, change: Int) -> Bool {
  after is some(cask)
    and cask.setup == before.setup
    and cask.contents.litres.units == before.contents.litres.units + change
}

spec fn times_drawn(draws: [Draw], number: Int) -> Int {
  draws.count(draw => draw.barrel == number)
}

spec fn names(action: Action, number: Int) -> Bool {
  match action {
    :fill(fill) => fill.barrel == number
    :transfer(transfer) => transfer.from == number or transfer.to == number
    :measurement(measurement) => measurement.barrel == number
    :bottling(bottling) => times_drawn(bottling.draws, number) > 0
  }
}

// Whether a barrel's harvests went from `before` to `after` as they should, if the action added,
// moved, lost or bottled `moved`.
pub spec fn has_effect(action: Action, moved: Mix, number: Int, before: Mix, after: Mix) -> Bool {
  match action {
    :fill(fill) if fill.barrel == number => mix.is_blend(after, before, moved)
    :transfer(transfer) if transfer.to == number => mix.is_blend(after, before, moved)
    :transfer(transfer) if transfer.from == number => mix.is_split(before, moved, after)
    :measurement(measurement) if measurement.barrel == number =>
      mix.is_split(before, moved, after) and after.litres == measurement.level
    :bottling(bottling) if times_drawn(bottling.draws, number) > 0 =>
      mix.is_left_of(after, before, times_drawn(bottling.draws, number))
    else => after == before
  }
}

spec fn microlitres_in(barrels: Map<Int, Barrel>, harvest: Date) -> Int {
  barrels.entry_list().sum(entry => mix.microlitres_of(entry.value.contents.portions, harvest))
}

spec fn have_lost(before: Map<Int, Barrel>, after: Map<Int, Barrel>, lost: Mix) -> Bool {
  every harvest: Date {
    microlitres_in(before, harvest) - microlitres_in(after, harvest)
      == mix.microlitres_of(lost.portions, harvest)
  }
}

spec fn is_fit_to_bottle(cask: Barrel, years: Int, on: Date) -> Bool {
  cask.as_of <= on
    and cask.setup.tier == bottling_tier
    and age.has_all_turned(cask.contents, years, on)
}

spec fn can_bottle(barrels: Map<Int, Barrel>, bottling: Bottling, on: Date) -> Bool {
  every draw in bottling.draws {
    barrels.get(draw.barrel) is some(cask)
      and is_fit_to_bottle(cask, bottling.min_age_years, on)
      and millilitres_of(bottling.draws, draw.barrel) <= cask.contents.litres.units
  }
}

// All that an entry needs, apart from a bottling's average.
spec fn allows(cellar: Cellar, action: Action, on: Date) -> Bool {
  match action {
    :fill(fill) => cellar.barrels.get(fill.barrel) is some(cask)
      and cask.as_of <= on
      and cask.setup.tier == cellar.youngest_tier
      and fill.harvest <= on
      and cask.contents.litres + fill.litres <= cask.setup.capacity
    :transfer(transfer) => cellar.barrels.get(transfer.from) is some(source)
      and cellar.barrels.get(transfer.to) is some(target)
      and source.as_of <= on
      and target.as_of <= on
      and transfer.from != transfer.to
      and source.setup.tier >= target.setup.tier
      and transfer.litres <= source.contents.litres
      and target.contents.litres + transfer.litres <= target.setup.capacity
    :measurement(measurement) => cellar.barrels.get(measurement.barrel) is some(cask)
      and cask.as_of <= on
      and measurement.level <= cask.contents.litres
    :bottling(bottling) => can_bottle(cellar.barrels, bottling, on)
  }
}

// What would go into the bottles. Only claims call this.
fn bottles_of(cellar: Cellar, bottling: Bottling, on: Date) -> Mix? {
  var trial = copy cellar
  trial.bottle(bottling, on) catch _ { return none }
}

spec fn keeps_its_average(cellar: Cellar, action: Action, on: Date) -> Bool {
  :bottling(bottling) = action else return true
  bottles_of(cellar, bottling, on) is some(bottled)
    and age.meets_average(age.ages(bottled, on), bottling.min_average_years)
}

// Returns the vinegar that was added, moved, lost or bottled. If it fails, the action may be half
// done, so discard the cellar.
pub fn Cellar.apply(edit self, action: Action, on: Date) -> Mix {
  claim succeeds == (allows(old self, action, on) and keeps_its_average(old self, action, on))

  // Each barrel's level changes by just what the action says.
  claim if succeeds and action is not :measurement(_) {
    every number, before in old @barrels {
      has_moved(
        before,
        @barrels.get(number),
        poured_into(action, number) - drawn_from(action, number),
      )
    }
  }

  // Every action takes the harvests in proportion, and leaves the other barrels alone.
  claim if succeeds {
    every number, before in old @barrels {
      @barrels.get(number) is some(after)
        and after.number == before.number
        and after.setup == before.setup
        and has_effect(action, result, number, before.contents, after.contents)
    }
  }

  claim if succeeds {
    every number: Int { @barrels.has(number) == (old @barrels).has(number) }
  }

  // It becomes the last entry of just the barrels that it names.
  claim if succeeds {
    every number, before in old @barrels {
      @barrels.get(number)?.as_of == if names(action, number) { on } else { before.as_of }
    }
  }

  // New stock is all of the harvest that's named.
  claim if succeeds and action is :fill(fill) {
    result.portions.size == 1 and result.portions[0].harvest == fill.harvest
  }

  // The bottles have just as much of each harvest as the barrels lost.
  claim if succeeds and action is :bottling(_) { have_lost(old @barrels, @barrels, result) }

  // No portion in the bottles is younger than the label says.
  claim if succeeds and action is :bottling(bottling) {
    age.has_all_turned(result, bottling.min_age_years, on)
  }

  // Nor is their average lower than it says.
  claim if succeeds and action is :bottling(bottling) {
    age.meets_average(age.ages(result, on), bottling.min_average_years)
  }

  match action {
    :fill(fill) => @fill(fill, on)
    :transfer(transfer) => @transfer(transfer, on)
    :measurement(measurement) => @barrel(measurement.barrel).measure(measurement.level, on)
    :bottling(bottling) => {
      bottled = @bottle(bottling, on)
      if not age.meets_average(age.ages(bottled, on), bottling.min_average_years) {
        fail Refused { barrel: bottling.draws[0].barrel, why: :average_too_young }
      }

      bottled
    }
  }
}

fn Cellar.barrel(self, number: Int) -> edit Barrel fails Refused {
  @barrels.get(number) else fail Refused { barrel: number, why: :unknown_barrel }
}

fn Cellar.fill(edit self, fill: Fill, on: Date) -> Mix {
  youngest_tier = @youngest_tier
  edit cask = @barrel(fill.barrel)
  cask.refuse_if(cask.setup.tier != youngest_tier, :not_youngest_tier)
  cask.refuse_if(fill.harvest > on, :harvest_to_come)

  stock = Mix.of_harvest(fill.harvest, fill.litres)
  cask.pour(stock, on)
  stock
}

fn Cellar.transfer(edit self, transfer: Transfer, on: Date) -> Mix {
  is_backward = @barrel(transfer.from).setup.tier < @barrel(transfer.to).setup.tier
  @barrel(transfer.to).refuse_if(is_backward or transfer.from == transfer.to, :wrong_direction)

  moved = @barrel(transfer.from).draw(transfer.litres, on)
  @barrel(transfer.to).pour(moved, on)
  moved
}

spec fn has_all_of(blend: Mix, part: Mix) -> Bool {
  every harvest: Date {
    if mix.is_in(part.portions, harvest) { mix.is_in(blend.portions, harvest) }
  }
}

spec fn keeps_its_mix(before: Barrel, after: Barrel?, draws: Int) -> Bool {
  after is some(cask)
    and cask.number == before.number
    and mix.is_left_of(cask.contents, before.contents, draws)
    and (draws > 0 or cask == before)
}

fn draw_to_bottle(edit cask: Barrel, litres: Amount, years: ClaimedYears, on: Date) -> Mix {
  claim succeeds == (is_fit_to_bottle(old cask, years, on) and litres <= old cask.contents.litres)
  claim if succeeds { is_fit_to_bottle(cask, years, on) }

  cask.refuse_if(cask.setup.tier != bottling_tier, :not_bottling_tier)
  cask.refuse_if(not age.is_old_enough(cask.contents, years, on), :too_young)
  cask.draw(litres, on)
}

fn Cellar.bottle(edit self, bottling: Bottling, on: Date) -> Mix {
  claim succeeds == can_bottle(old @barrels, bottling, on)
  claim if succeeds {
    result.litres.units == bottling.draws.sum(draw => draw.litres.units)
  }

  claim if succeeds {
    every number, before in old @barrels {
      has_moved(before, @barrels.get(number), -millilitres_of(bottling.draws, number))
    }
  }

  claim if succeeds { have_lost(old @barrels, @barrels, result) }
  claim if succeeds {
    every number: Int { @barrels.has(number) == (old @barrels).has(number) }
  }

  claim if succeeds {
    every number, before in old @barrels {
      keeps_its_mix(before, @barrels.get(number), times_drawn(bottling.draws, number))
    }
  }

  claim if succeeds {
    every number, cask in @barrels {
      if times_drawn(bottling.draws, number) > 0 { cask.as_of == on }
    }
  }

  // The bottles have every harvest of each barrel that's drawn, even a trace.
  claim if succeeds {
    every draw in bottling.draws {
      (old @barrels).get(draw.barrel) is some(before) and has_all_of(result, before.contents)
    }
  }

  // No portion in the bottles is younger than the label says.
  claim if succeeds { age.has_all_turned(result, bottling.min_age_years, on) }

  var bottled = Mix.empty()
  for at, draw in bottling.draws {
    invariant bottled.litres.units == bottling.draws[..at].sum(each => each.litres.units)
    invariant every number, before in old @barrels {
      has_moved(before, @barrels.get(number), -millilitres_of(bottling.draws[..at], number))
    }

    invariant age.has_all_turned(bottled, bottling.min_age_years, on)

    invariant every number, cask in @barrels {
      (old @barrels).get(number) is some(before)
        and (cask == before or has_all_of(bottled, before.contents))
    }

    invariant every done in bottling.draws[..at] {
      (old @barrels).get(done.barrel) is some(before) and has_all_of(bottled, before.contents)
    }

    invariant every number, cask in @barrels {
      if times_drawn(bottling.draws[..at], number) > 0 {
        cask.as_of == on
          and is_fit_to_bottle(cask, bottling.min_age_years, on)
          and is_fit_to_bottle((old @barrels)[number], bottling.min_age_years, on)
      }
    }

    invariant have_lost(old @barrels, @barrels, bottled)
    invariant every number, before in old @barrels {
      keeps_its_mix(before, @barrels.get(number), times_drawn(bottling.draws[..at], number))
    }

    prove millilitres_of(bottling.draws[..at], draw.barrel) + draw.litres.units
      <= millilitres_of(bottling.draws, draw.barrel)
    edit cask = @barrel(draw.barrel)
    spec held = cask.contents
    bottled.add(draw_to_bottle(edit cask, draw.litres, bottling.min_age_years, on))
    proof mix.one_more_draw(
      (old @barrels)[draw.barrel].contents,
      held,
      cask.contents,
      times_drawn(bottling.draws[..at], draw.barrel),
    )
  }

  bottled
}
