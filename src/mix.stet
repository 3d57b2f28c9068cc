// A body of vinegar, as the harvests that it's made of.
import json { Json }
import time { Date }

// Workers measure to the millilitre.
pub type Litres = Decimal(3)
pub type Volume = Litres where it >= 0

// Portions are kept to the microlitre, so that even a small draw has the mix of its barrel.
pub type FineLitres = Decimal(6)
pub type FineVolume = FineLitres where it >= 0

// A portion of no litres is a trace: too little to count, but still present.
pub data Portion { harvest: Date, litres: FineVolume }

pub type Mix { pub readonly litres: Volume = 0, pub readonly portions: List<Portion> = [] }
  // The portions add up exactly to the volume.
  claim @portions.sum(portion => portion.litres.units) == @litres.units * 1000

  // Each harvest is listed once, oldest first.
  claim every i in 1..@portions.size { @portions[i - 1].harvest < @portions[i].harvest }

  claim @portions.is_empty() == (@litres == 0)

pub Mix is Json { is_saved = true }

pub fn Mix.empty() -> Mix { Mix {} }

pub fn Mix.of_harvest(harvest: Date, litres: Volume) -> Mix {
  require litres > 0
  claim result.litres == litres
  claim result.portions.size == 1 and result.portions[0].harvest == harvest

  Mix { litres, portions: [Portion { harvest, litres: FineLitres.units(litres.units * 1000) }] }
}

spec fn total(portions: [Portion]) -> Int { portions.sum(portion => portion.litres.units) }

spec fn is_in_order(portions: [Portion]) -> Bool {
  every i in 1..portions.size { portions[i - 1].harvest < portions[i].harvest }
}

pub spec fn is_in(portions: [Portion], harvest: Date) -> Bool {
  any portion in portions { portion.harvest == harvest }
}

pub spec fn microlitres_of(portions: [Portion], harvest: Date) -> Int {
  portions.sum(portion => if portion.harvest == harvest { portion.litres.units } else { 0 })
}

pub fn Mix.youngest(self) -> Date? {
  claim (result is none) == (@litres == 0)
  claim if result is some(youngest) {
    is_in(@portions, youngest) and every portion in @portions { portion.harvest <= youngest }
  }

  @portions.last()?.harvest
}

pub spec fn has_share(part: Mix, whole: Mix, harvest: Date) -> Bool {
  is_in(part.portions, harvest) == is_in(whole.portions, harvest)
    and is_share(
      microlitres_of(part.portions, harvest),
      microlitres_of(whole.portions, harvest),
      part.litres.units,
      whole.litres.units,
    )
}

// Whether `part` has every harvest of `whole` and no other, each within a microlitre of its exact
// share. Only an empty part may lack one.
pub spec fn is_sample(part: Mix, whole: Mix) -> Bool {
  part.litres == 0 or every harvest: Date { has_share(part, whole, harvest) }
}

// Whether `both` has just what the other two have between them, harvest by harvest.
pub spec fn is_blend(both: Mix, left: Mix, right: Mix) -> Bool {
  both.litres == left.litres + right.litres and every harvest: Date {
    is_joined(both.portions, left.portions, right.portions, harvest)
  }
}

// Whether `whole` was divided in proportion, with nothing made or lost.
pub spec fn is_split(whole: Mix, taken: Mix, left: Mix) -> Bool {
  is_blend(whole, taken, left) and is_sample(taken, whole) and is_sample(left, whole)
}

// Takes some out, and returns it.
pub fn Mix.draw(edit self, litres: Volume) -> Mix {
  require 0 < litres <= @litres
  spec before = old self
  claim result.litres == litres and @litres == before.litres - litres

  // Every harvest is drawn, and within a microlitre of its exact share.
  claim result.portions.size == before.portions.size
  claim every i, drawn in result.portions {
    drawn.harvest == before.portions[i].harvest
      and is_share(
        drawn.litres.units,
        before.portions[i].litres.units,
        litres.units,
        before.litres.units,
      )
  }

  // Unless that empties it, every harvest stays, less just what was drawn.
  claim if @litres > 0 { @portions.size == before.portions.size }
  claim every i, kept in @portions {
    kept.harvest == before.portions[i].harvest
      and kept.litres + result.portions[i].litres == before.portions[i].litres
  }

  // Those two again, by harvest and not by position, which is how callers need them.
  claim is_split(before, result, self) by { split_by_position(before, result, self) }

  // What one share loses by rounding is carried to the next, so that the shares add up.
  (part, whole) = (litres.units, @litres.units)
  var drawn = List<Portion>(), kept = List<Portion>(), carry = i128(0)
  for at, portion in @portions {
    invariant 0 <= carry < whole and drawn.size == at and kept.size == at
    invariant total(drawn) * whole + carry == total(@portions[..at]) * part
    invariant every i in 0..at {
      drawn[i].harvest == @portions[i].harvest
        and is_share(drawn[i].litres.units, @portions[i].litres.units, part, whole)
    }

    due = i128(portion.litres.units) * part + carry
    share = FineLitres.units(Int(due / whole))
    carry = due % whole
    drawn.push(Portion { harvest: portion.harvest, litres: share })
    kept.push(Portion { harvest: portion.harvest, litres: portion.litres - share })
  }

  prove total(drawn) == part * 1000
  left = @litres - litres
  self = if left == 0 { Mix {} } else { Mix { litres: left, portions: kept } }
  Mix { litres, portions: drawn }
}

// Whether `share` is less than 1 away from `amount * part / whole`.
pub spec fn is_share(share: Int, amount: Int, part: Int, whole: Int) -> Bool {
  (share - 1) * whole < amount * part < (share + 1) * whole
}

// In a list that's in order, a harvest's amount is that of its one portion.
proof fn one_portion_each(portions: [Portion], harvest: Date) {
  require is_in_order(portions)
  claim every portion in portions { portion.harvest <= portions[portions.size - 1].harvest }
  claim is_in(portions, harvest) or microlitres_of(portions, harvest) == 0
  claim every portion in portions {
    if portion.harvest == harvest { microlitres_of(portions, harvest) == portion.litres.units }
  }

  if not portions.is_empty() { one_portion_each(portions[..portions.size - 1], harvest) }
}

// What holds of each position in the lists holds of each harvest.
proof fn split_by_position(whole: Mix, taken: Mix, left: Mix) {
  require taken.litres > 0 and whole.litres == taken.litres + left.litres
  require taken.portions.size == whole.portions.size
  require left.litres == 0 or left.portions.size == whole.portions.size
  require every i, drawn in taken.portions {
    drawn.harvest == whole.portions[i].harvest
      and is_share(
        drawn.litres.units,
        whole.portions[i].litres.units,
        taken.litres.units,
        whole.litres.units,
      )
  }

  require every i, kept in left.portions {
    kept.harvest == whole.portions[i].harvest
      and kept.litres + taken.portions[i].litres == whole.portions[i].litres
  }

  claim is_split(whole, taken, left)

  prove every harvest: Date {
    is_joined(whole.portions, taken.portions, left.portions, harvest)
      and has_share(taken, whole, harvest)
      and (left.litres == 0 or has_share(left, whole, harvest))
  } by {
    one_portion_each(whole.portions, harvest)
    one_portion_each(taken.portions, harvest)
    one_portion_each(left.portions, harvest)
    prove is_in(taken.portions, harvest) == is_in(whole.portions, harvest)
    prove is_in(left.portions, harvest) == (left.litres > 0 and is_in(whole.portions, harvest))
    prove is_joined(whole.portions, taken.portions, left.portions, harvest)
  }
}

// Whether `share` is at most `error` away from `amount * part / whole`.
spec fn is_near(share: Int, amount: Int, part: Int, whole: Int, error: Int) -> Bool {
  (share - error) * whole <= amount * part <= (share + error) * whole
}

// Like `is_sample`, for what's left after several draws, each of which may round by a microlitre.
pub spec fn is_left_of(left: Mix, whole: Mix, draws: Int) -> Bool {
  opaque
  left.litres == 0 or every harvest: Date {
    is_in(left.portions, harvest) == is_in(whole.portions, harvest)
      and is_near(
        microlitres_of(left.portions, harvest),
        microlitres_of(whole.portions, harvest),
        left.litres.units,
        whole.litres.units,
        draws,
      )
  }
}

// A draw scales the earlier error down, and adds less than a microlitre of its own.
pub proof fn one_more_draw(whole: Mix, before: Mix, after: Mix, draws: Int) {
  require draws >= 0 and after.litres <= before.litres <= whole.litres
  require is_left_of(before, whole, draws) and is_sample(after, before)
  claim is_left_of(after, whole, draws + 1)
}

pub fn Mix.add(edit self, other: Mix) {
  spec before = old self
  claim @litres == before.litres + other.litres

  // No harvest grows, shrinks, appears or vanishes by being mixed.
  claim every harvest: Date {
    is_joined(@portions, before.portions, other.portions, harvest)
  }

  self = Mix { litres: @litres + other.litres, portions: merge(@portions, other.portions) }
}

pub spec fn is_joined(both: [Portion], left: [Portion], right: [Portion], harvest: Date) -> Bool {
  microlitres_of(both, harvest) == microlitres_of(left, harvest) + microlitres_of(right, harvest)
    and is_in(both, harvest) == (is_in(left, harvest) or is_in(right, harvest))
}

fn merge(left: [Portion], right: [Portion]) -> List<Portion> {
  proved require is_in_order(left) and is_in_order(right)
  claim is_in_order(result) and total(result) == total(left) + total(right)
  claim result.is_empty() == (left.is_empty() and right.is_empty())
  claim every harvest: Date { is_joined(result, left, right, harvest) }

  var merged = List<Portion>(), i = 0, j = 0
  while i < left.size or j < right.size {
    invariant 0 <= i <= left.size and 0 <= j <= right.size and merged.is_empty() == (i + j == 0)
    invariant is_in_order(merged) and total(merged) == total(left[..i]) + total(right[..j])
    invariant if merged.last() is some(last) {
      (i == left.size or last.harvest < left[i].harvest)
        and (j == right.size or last.harvest < right[j].harvest)
    }

    invariant every harvest: Date { is_joined(merged, left[..i], right[..j], harvest) }

    if j == right.size or (i < left.size and left[i].harvest < right[j].harvest) {
      merged.push(left[i])
      i += 1
    } else if i == left.size or right[j].harvest < left[i].harvest {
      merged.push(right[j])
      j += 1
    } else {
      merged.push(Portion { harvest: left[i].harvest, litres: left[i].litres + right[j].litres })
      i += 1
      j += 1
    }
  }

  merged
}
