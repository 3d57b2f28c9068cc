// How vinegar compares with a plan's minimum average, and how much of it may be blended.
import time { Date }
import ./age { ClaimedAverage, one_year }
import ./mix { Litres, Mix, Volume }

const hundredth_of_a_year = one_year / 100

// Some vinegar, as a `Gauge` finds it. `surplus` is its microlitres times the fine age by which its
// average is above the minimum. Nothing in that is rounded, and a blend's is the sum of its parts'.
pub data Lot { litres: Volume = 0, surplus: i128 = 0 }

pub fn Lot.plus(self, other: Lot) -> Lot {
  Lot { litres: @litres + other.litres, surplus: @surplus + other.surplus }
}

// An empty lot meets it too.
pub fn Lot.meets_average(self) -> Bool { @surplus >= 0 }

// Whether it has the higher average.
pub fn Lot.is_older_than(self, other: Lot) -> Bool {
  @surplus * other.litres.units > other.surplus * @litres.units
}

// The aim is a hundredth of a year above the minimum.
fn Lot.surplus_over_aim(self) -> i128 {
  @surplus - i128(@litres.units) * 1000 * hundredth_of_a_year
}

// How much vinegar like `young` it can take and stay at or above the aim, up to `most`.
pub fn Lot.can_absorb(self, young: Lot, most: Volume) -> Volume {
  require not young.meets_average() and young.litres > 0
  claim result <= most
  claim result == 0 or stays_at_aim(self, young, result.units)
  claim result == most or not stays_at_aim(self, young, result.units + 1)

  if @surplus_over_aim() <= 0 { return 0 }

  millilitres = @surplus_over_aim() * young.litres.units / -young.surplus_over_aim()
  if millilitres < most.units { Litres.units(Int(millilitres)) } else { most }
}

spec fn stays_at_aim(held: Lot, young: Lot, millilitres: Int) -> Bool {
  held.surplus * young.litres.units + young.surplus * millilitres
    >= (held.litres.units + millilitres) * 1000 * hundredth_of_a_year * young.litres.units
}

// How much of `most` a bottling barrel that holds `held` may take from `source`.
pub fn allowance(held: Lot, source: Lot, most: Volume) -> Volume {
  require source.litres > 0
  claim result <= most

  // In exact proportions, the blend meets the minimum if the barrel did, and is otherwise no
  // younger than the barrel was.
  spec blended = held.surplus * source.litres.units + source.surplus * result.units
  claim if held.surplus >= 0 { blended >= 0 }
  claim if held.surplus < 0 {
    blended * held.litres.units >= held.surplus * source.litres.units * (held.litres + result).units
  }

  if source.meets_average() { return most }
  if held.meets_average() { return held.can_absorb(source, most) }
  if held.is_older_than(source) { 0 } else { most }
}

// Weighs vinegar against a minimum average on one day. A plan weighs millions of portions in a
// round, so the calendar is worked out once: `margins` has, for each day of the year, how far above
// the minimum a harvest on that day of the year 0 would be.
pub type Gauge { margins: List<Int>? }

pub fn Gauge.new(minimum: ClaimedAverage?, on: Date) -> Gauge {
  years = minimum else return Gauge { margins: none }
  leap_year = 2000
  var margins = List.filled(12 * 31, 0)
  for month in 1..=12 {
    for day in 1..=31 {
      harvest = Date.of(leap_year, month, day) else continue
      margins[place_in_year(harvest)] =
        age.fine_age(harvest, on) + leap_year * one_year - years.units * hundredth_of_a_year
    }
  }

  Gauge { margins }
}

fn place_in_year(harvest: Date) -> Int { (harvest.month - 1) * 31 + harvest.day - 1 }

// If there's no minimum, all vinegar just meets it, so no rule about averages holds any back.
pub fn Gauge.weigh(self, contents: Mix) -> Lot {
  margins = @margins else return Lot { litres: contents.litres }
  surplus = contents.portions.sum(portion => {
    margin = margins[place_in_year(portion.harvest)] - portion.harvest.year * one_year
    i128(portion.litres.units) * margin
  })

  Lot { litres: contents.litres, surplus }
}

// Weighs just what a draw would take. Its portions are rounded, which can make it a little younger
// than the barrel, and leave the barrel a little older.
pub fn Gauge.weigh_draw(self, contents: Mix, litres: Volume) -> Lot {
  claim result.litres == litres

  if @margins is none or litres == 0 { return Lot { litres } }
  if litres == contents.litres { return @weigh(contents) }

  var rest = copy contents
  @weigh(rest.draw(litres))
}
