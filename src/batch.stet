// Chooses what a round bottles from each barrel.
import ./age
import ./average { Lot }
import ./barrel { Barrel, bottling_tier }
import ./draft { Draft }
import ./mix { Litres, Volume }

// The litres from each barrel, and all of them as they'd be in the bottles.
pub data Batch { shares: Map<Int, Volume> = Map(), lot: Lot = Lot {} }

// Whether each share is one that its barrel can spare, and they come to no more than the lot.
pub spec fn is_spared(chosen: Batch, barrels: Map<Int, Barrel>) -> Bool {
  chosen.shares.values().sum(litres => litres.units) <= chosen.lot.litres.units
    and every number, litres in chosen.shares {
      barrels.get(number) is some(cask) and litres <= cask.spare()
    }
}

fn Batch.add(edit self, number: Int, drawn: Lot) {
  if drawn.litres == 0 { return }

  @shares[number] = drawn.litres
  @lot = @lot.plus(drawn)
}

// Whether it's a bottling barrel that meets the minimum age today.
fn is_of_bottling_age(work: Draft, cask: Barrel) -> Bool {
  cask.setup.tier == bottling_tier
    and age.is_old_enough(cask.contents, work.terms.min_age_years, work.terms.on)
}

// Whether it meets both minimums today.
pub fn can_be_bottled(work: Draft, cask: Barrel) -> Bool {
  is_of_bottling_age(work, cask) and work.today.weigh(cask.contents).meets_average()
}

pub fn ready_to_bottle(work: Draft) -> Volume {
  work.cellar.barrels
    .map((_, cask) => if can_be_bottled(work, cask) { cask.spare() } else { 0 })
    .sum()
}

// Takes as much of `wanted` as meets both minimums, from each barrel in proportion to what it can
// spare.
fn spread(work: Draft, wanted: Volume) -> Batch {
  claim result.lot.litres <= wanted and is_spared(result, work.cellar.barrels)

  ready = ready_to_bottle(work)
  litres = min(wanted, ready)
  if litres == 0 { return Batch {} }

  var chosen = Batch {}
  for number, cask in work.cellar.barrels {
    if not can_be_bottled(work, cask) { continue }

    // Shares are rounded up, so that they reach the total.
    fair = cask.spare().mul_div(litres.units, ready.units, :up) else panic("it's at most the spare")
    chosen.add(number, work.today.weigh_draw(cask.contents, min(fair, litres - chosen.lot.litres)))
  }

  chosen
}

// How far to look for a draw whose portions round well enough.
const most_millilitres_cut = 1_000

// Adds a draw, but cuts it or leaves it out if its rounding would take the batch below the average.
fn Batch.add_or_cut(edit self, work: Draft, number: Int, litres: Volume) {
  claim @lot.litres <= old @lot.litres + litres
  claim if (old @lot).meets_average() { @lot.meets_average() }
  claim if is_spared(old self, work.cellar.barrels)
      and work.cellar.barrels.get(number) is some(cask)
      and litres <= cask.spare() {
    is_spared(self, work.cellar.barrels)
  }

  for cut in 0..=min(litres.units, most_millilitres_cut) {
    drawn = work.today.weigh_draw(work.cellar.barrels[number].contents, litres - Litres.units(cut))
    if @lot.plus(drawn).meets_average() { return @add(number, drawn) }
  }
}

// The barrels that miss only the average, highest average first and then by number.
fn to_blend(work: Draft) -> List<(Int, Lot)> {
  var found = work.cellar.barrels.filter_map((number, cask) => {
    if not is_of_bottling_age(work, cask) { return none }
    held = work.today.weigh(cask.contents)
    if held.meets_average() { none } else { (number, held) }
  })

  found.sort_by(((number, _)) => number)
  found.sort_with((left, right) => left.1.is_older_than(right.1))
  found
}

pub fn choose(work: Draft, wanted: Volume) -> Batch {
  claim result.lot.litres <= wanted and is_spared(result, work.cellar.barrels)
  claim result.lot.meets_average()

  var chosen = spread(work, wanted)

  // A draw's portions are rounded to microlitres, which can make it a little younger than its
  // barrel. So the batch can miss the average if its barrels only just meet it.
  if not chosen.lot.meets_average() {
    uncut = replace(edit chosen, Batch {})
    for number, litres in uncut.shares {
      invariant chosen.lot.litres.units + _rest.entry_list().sum(each => each.value.units)
        <= wanted.units

      chosen.add_or_cut(work, number, litres)
    }
  }

  if chosen.lot.litres == wanted { return chosen }

  for (number, young) in to_blend(work) {
    most = min(wanted - chosen.lot.litres, work.cellar.barrels[number].spare())
    litres = chosen.lot.can_absorb(young, most)
    chosen.add_or_cut(work, number, litres)
    if litres < most { break }
  }

  chosen
}
