// How old a mix is. Ages are rounded down, so that none is overstated.
import json { Json }
import time { Date }
import ./mix { Mix }

pub type Years = Decimal(2)

// The age on a label, in whole years.
pub type ClaimedYears = Int where 0 <= it <= 1_000

// The average age on a label.
pub type ClaimedAverage = Years where 0 <= it <= 1_000

pub data Ages is Json { average_years: Years, youngest_years: Years, youngest_harvest: Date }

// Whether a harvest has reached that anniversary by that day.
pub spec fn has_turned(harvest: Date, years: Int, on: Date) -> Bool {
  (harvest.year + years) * 10_000 + harvest.month * 100 + harvest.day
    <= on.year * 10_000 + on.month * 100 + on.day
}

pub spec fn has_all_turned(contents: Mix, years: Int, on: Date) -> Bool {
  every portion in contents.portions { has_turned(portion.harvest, years, on) }
}

fn whole_years(harvest: Date, on: Date) -> Int {
  claim has_turned(harvest, result, on) and not has_turned(harvest, result + 1, on)

  is_early = on.month < harvest.month or (on.month == harvest.month and on.day < harvest.day)
  on.year - harvest.year - if is_early { 1 } else { 0 }
}

pub fn has_aged(harvest: Date, years: ClaimedYears, on: Date) -> Bool {
  claim result == has_turned(harvest, years, on)

  whole_years(harvest, on) >= years
}

pub fn is_old_enough(contents: Mix, years: ClaimedYears, on: Date) -> Bool {
  claim result == has_all_turned(contents, years, on)

  youngest = contents.youngest() else return true
  has_aged(youngest, years, on)
}

// A harvest of February 29 has its anniversary on March 1 in other years.
fn anniversary(harvest: Date, years: Int) -> Date {
  year = harvest.year + years
  Date.of(year, harvest.month, harvest.day)
    else Date.of(year, 3, 1)
    else panic("dates are checked to be well within the calendar")
}

// Fine ages are in units of which every day has a whole number, as does a hundredth of a year.
pub const one_year = 365 * 366 * 100
type PartOfYear = Int where 0 <= it < one_year
type DaysInYear = Int where it == 365 or it == 366

// A fine age is a whole number of years on each anniversary.
pub fn fine_age(harvest: Date, on: Date) -> Int {
  claim whole_years(harvest, on) * one_year <= result < (whole_years(harvest, on) + 1) * one_year

  // Nothing is rounded here, since an average would add up the errors.
  spec age = whole_years(harvest, on)
  claim (result - age * one_year)
      * time.days_between(anniversary(harvest, age), anniversary(harvest, age + 1))
    == time.days_between(anniversary(harvest, age), on) * one_year

  years = whole_years(harvest, on)
  (last, next) = (anniversary(harvest, years), anniversary(harvest, years + 1))
  length: DaysInYear = time.days_between(last, next)
  part: PartOfYear = time.days_between(last, on) * (one_year / length)
  years * one_year + part
}

fn in_years(fine: Int) -> Years { Years.units(fine.floor_div(one_year / 100)) }

// Returns none if there's no vinegar.
pub fn ages(contents: Mix, on: Date) -> Ages? {
  claim (result is none) == (contents.litres == 0)

  // No portion is short of the years that are given as the youngest age.
  claim if result is some(found) {
    has_all_turned(contents, found.youngest_years.units.floor_div(100), on)
  }

  // Nor is it understated by a year, and the harvest that's named is the youngest.
  claim if result is some(found) {
    contents.youngest() == found.youngest_harvest
      and not has_turned(found.youngest_harvest, found.youngest_years.units.floor_div(100) + 1, on)
  }

  youngest = try contents.youngest()
  weighted =
    contents.portions.sum(portion => i128(portion.litres.units) * fine_age(portion.harvest, on))
  Ages {
    average_years: in_years(Int(weighted / (i128(contents.litres.units) * 1000))),
    youngest_years: in_years(fine_age(youngest, on)),
    youngest_harvest: youngest,
  }
}

// Rounding the average down can't change the answer, since a claim has no more places than it has.
pub fn meets_average(found: Ages?, claimed: ClaimedAverage?) -> Bool {
  claim result
    == not (found is some(shown) and claimed is some(least) and shown.average_years < least)

  (found else return true).average_years >= (claimed else return true)
}
