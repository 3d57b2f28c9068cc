// The four things that are done in a cellar. Workers' entries and a plan's steps both go through
// `Cellar.apply`, so a plan can't ask for what an entry would be refused.
import json { Json }
import time { Date }
import ./age { ClaimedYears }
import ./barrel { Amount, Barrel, Day, Level, Number, Refused, Tier, bottling_tier }
import ./mix { Mix }

pub data Fill { barrel: Number, harvest: Day, litres: Amount }
pub data Transfer { from: Number, to: Number, litres: Amount }
pub data Measurement { barrel: Number, level: Level }
pub data Draw { barrel: Number, litres: Amount }
pub type Draws = List<Draw> where it.size >= 1
pub data Bottling { draws: Draws, min_age_years: ClaimedYears = 0 }

pub type Action = fill(Fill) | transfer(Transfer) | measurement(Measurement) | bottling(Bottling)

pub Action is Json {
  tag = :member("kind")
  is_saved = true
}

// The barrels that it names, each once.
pub fn Action.barrels(self) -> List<Int> {
  var named = Set<Int>()
  match self {
    :fill(fill) => named.add(fill.barrel)
    :transfer(transfer) => named.extend([transfer.from, transfer.to])
    :measurement(measurement) => named.add(measurement.barrel)
    :bottling(bottling) => for draw in bottling.draws { named.add(draw.barrel) }
  }

  named.keys()
}

pub spec fn millilitres_of(draws: [Draw], number: Int) -> Int {
  draws.sum(draw => if draw.barrel == number { draw.litres.units } else { 0 })
}

// How many millilitres an action takes out of a barrel, not counting evaporation.
pub spec fn drawn_from(action: Action, number: Int) -> Int {
  match action {
    :transfer(transfer) => if transfer.from == number { transfer.litres.units } else { 0 }
    :bottling(bottling) => millilitres_of(bottling.draws, number)
    :fill(_) | :measurement(_) => 0
  }
}

pub spec fn poured_into(action: Action, number: Int) -> Int {
  match action {
    :transfer(transfer) => if transfer.to == number { transfer.litres.units } else { 0 }
    :fill(fill) => if fill.barrel == number { fill.litres.units } else { 0 }
    :bottling(_) | :measurement(_) => 0
  }
}

// It may hold just the barrels that an action names.
pub data Cellar { barrels: Map<Int, Barrel>, youngest_tier: Tier }

// Whether a barrel is still there, set up as it was, with its level changed by that many
// millilitres.
spec fn has_moved(before: Barrel, after: Barrel?, change: Int) -> Bool {
  after is some(cask)
    and cask.setup == before.setup
    and cask.contents.litres.units == before.contents.litres.units + change
}

// Returns the vinegar that was added, moved, lost or bottled. If it fails, the action may be half
// done, so discard the cellar.
pub fn Cellar.apply(edit self, action: Action, on: Date) -> Mix {
  // Each barrel's level changes by just what the action says.
  claim if succeeds and action is not :measurement(_) {
    every number, before in old @barrels {
      has_moved(
        before,
        @barrels.get(number),
        poured_into(action, number) - drawn_from(action, number),
      )
    }
  }

  match action {
    :fill(fill) => @fill(fill, on)
    :transfer(transfer) => @transfer(transfer, on)
    :measurement(measurement) => @barrel(measurement.barrel).measure(measurement.level, on)
    :bottling(bottling) => @bottle(bottling, on)
  }
}

fn Cellar.barrel(self, number: Int) -> edit Barrel fails Refused {
  @barrels.get(number) else fail Refused { barrel: number, why: :unknown_barrel }
}

fn Cellar.fill(edit self, fill: Fill, on: Date) -> Mix {
  youngest_tier = @youngest_tier
  edit cask = @barrel(fill.barrel)
  cask.refuse_if(cask.setup.tier != youngest_tier, :not_youngest_tier)
  cask.refuse_if(fill.harvest > on, :harvest_to_come)

  stock = Mix.of_harvest(fill.harvest, fill.litres)
  cask.pour(stock, on)
  stock
}

fn Cellar.transfer(edit self, transfer: Transfer, on: Date) -> Mix {
  // The barrel that's filled gains every harvest of the one that's drawn, and no other.
  claim if succeeds {
    every harvest: Date {
      mix.is_in(@barrels[transfer.to].contents.portions, harvest)
        == (mix.is_in((old @barrels)[transfer.to].contents.portions, harvest)
          or mix.is_in((old @barrels)[transfer.from].contents.portions, harvest))
    }
  }

  is_backward = @barrel(transfer.from).setup.tier < @barrel(transfer.to).setup.tier
  @barrel(transfer.to).refuse_if(is_backward or transfer.from == transfer.to, :wrong_direction)

  moved = @barrel(transfer.from).draw(transfer.litres, on)
  @barrel(transfer.to).pour(moved, on)
  moved
}

spec fn has_all_of(blend: Mix, part: Mix) -> Bool {
  every harvest: Date {
    if mix.is_in(part.portions, harvest) { mix.is_in(blend.portions, harvest) }
  }
}

fn Cellar.bottle(edit self, bottling: Bottling, on: Date) -> Mix {
  claim if succeeds {
    result.litres.units == bottling.draws.sum(draw => draw.litres.units)
  }

  claim if succeeds {
    every number, before in old @barrels {
      has_moved(before, @barrels.get(number), -millilitres_of(bottling.draws, number))
    }
  }

  // The bottles have every harvest of each barrel that's drawn, even a trace.
  claim if succeeds {
    every draw in bottling.draws {
      (old @barrels).get(draw.barrel) is some(before) and has_all_of(result, before.contents)
    }
  }

  // No portion in the bottles is younger than the label says.
  claim if succeeds {
    every harvest: Date {
      if mix.is_in(result.portions, harvest) { age.has_turned(harvest, bottling.min_age_years, on) }
    }
  }

  var bottled = Mix.empty()
  for at, draw in bottling.draws {
    invariant bottled.litres.units == bottling.draws[..at].sum(each => each.litres.units)
    invariant every number, before in old @barrels {
      has_moved(before, @barrels.get(number), -millilitres_of(bottling.draws[..at], number))
    }

    invariant every harvest: Date {
      if mix.is_in(bottled.portions, harvest) {
        age.has_turned(harvest, bottling.min_age_years, on)
      }
    }

    invariant every number, cask in @barrels {
      (old @barrels).get(number) is some(before)
        and (cask == before or has_all_of(bottled, before.contents))
    }

    invariant every done in bottling.draws[..at] {
      (old @barrels).get(done.barrel) is some(before) and has_all_of(bottled, before.contents)
    }

    edit cask = @barrel(draw.barrel)
    cask.refuse_if(cask.setup.tier != bottling_tier, :not_bottling_tier)
    cask.refuse_if(not age.is_old_enough(cask.contents, bottling.min_age_years, on), :too_young)
    bottled.add(cask.draw(draw.litres, on))
  }

  bottled
}
