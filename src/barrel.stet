// One barrel, and what it has room for.
import json { Json }
import time { Date }
import ./mix { Litres, Mix, Volume }

pub type Number = Int where it >= 1

// Tier 1 is the oldest, and is the one that's bottled. A higher tier is younger.
pub type Tier = Int where 1 <= it <= 100
pub const bottling_tier = 1

// The volumes and dates that a caller may give.
pub type Level = Litres where 0 <= it <= 1_000_000
pub type Amount = Litres where 0 < it <= 1_000_000
pub type Day = Date where 1500 <= it.year <= 2999

pub data Setup is Json { tier: Tier, capacity: Level, floor: Level }

// Why something can't be done to a barrel.
pub type Refusal =
  | unknown_barrel
  | floor_above_capacity
  | over_capacity
  | not_enough
  | level_rose
  | before_last_entry
  | harvest_to_come
  | not_youngest_tier
  | not_bottling_tier
  | wrong_direction
  | too_young
  | average_too_young

// An average is that of a whole bottling, so its refusal goes under the first barrel that's drawn.
pub data Refused { barrel: Int, why: Refusal }

// `as_of` is the day of the last entry, since an earlier one would change the mix of those after
// it.
pub type Barrel {
  pub readonly number: Number,
  pub readonly setup: Setup,
  pub readonly contents: Mix,
  pub readonly as_of: Date,
}
  claim @contents.litres <= @setup.capacity
  claim @setup.floor <= @setup.capacity

pub fn Barrel.new(number: Number, setup: Setup, take contents: Mix, as_of: Date) -> Barrel {
  if setup.floor > setup.capacity { fail Refused { barrel: number, why: :floor_above_capacity } }
  if contents.litres > setup.capacity { fail Refused { barrel: number, why: :over_capacity } }
  if contents.youngest() is some(youngest) and youngest > as_of {
    fail Refused { barrel: number, why: :harvest_to_come }
  }

  Barrel { number, setup, contents, as_of }
}

pub fn Barrel.room(self) -> Volume { @setup.capacity - @contents.litres }

// What's above the floor. Evaporation or a worker may have left the level below it.
pub fn Barrel.spare(self) -> Volume { max(@contents.litres - @setup.floor, 0) }

pub fn Barrel.refuse_if(self, is_wrong: Bool, why: Refusal) {
  if is_wrong { fail Refused { barrel: @number, why } }
}

pub fn Barrel.draw(edit self, litres: Amount, on: Date) -> Mix {
  claim fails == (on < old @as_of or litres > old @contents.litres)
  claim @number == old @number and @setup == old @setup
  claim if succeeds {
    result.litres == litres and @contents.litres == old @contents.litres - litres
  }

  // What's drawn and what stays each have the barrel's harvests, in its proportions.
  claim if succeeds {
    mix.is_split(old @contents, result, @contents) and @as_of == on
  }

  @refuse_if(on < @as_of, :before_last_entry)
  @refuse_if(litres > @contents.litres, :not_enough)
  @as_of = on
  @contents.draw(litres)
}

pub fn Barrel.pour(edit self, added: Mix, on: Date) {
  claim fails == (on < old @as_of or old @contents.litres + added.litres > @setup.capacity)
  claim @number == old @number and @setup == old @setup
  claim if succeeds {
    mix.is_blend(@contents, old @contents, added) and @as_of == on
  }

  @refuse_if(on < @as_of, :before_last_entry)
  @refuse_if(added.litres > @room(), :over_capacity)
  @as_of = on
  @contents.add(added)
}

// Returns what has evaporated, which comes out of the harvests in proportion, as a draw does.
pub fn Barrel.measure(edit self, level: Level, on: Date) -> Mix {
  claim fails == (on < old @as_of or level > old @contents.litres)
  claim @number == old @number and @setup == old @setup
  claim if succeeds {
    @contents.litres == level and result.litres == old @contents.litres - level
  }

  claim if succeeds {
    mix.is_split(old @contents, result, @contents) and @as_of == on
  }

  // Evaporation never raises a barrel's youngest age, however little is left.
  claim if succeeds and level > 0 { @contents.youngest() == (old @contents).youngest() }

  @refuse_if(on < @as_of, :before_last_entry)
  @refuse_if(level > @contents.litres, :level_rose)
  @as_of = on
  if level == @contents.litres { Mix.empty() } else { @contents.draw(@contents.litres - level) }
}
