// Plans one day's work: bottle, refill each tier from the next younger, and add the new stock.
//
// One young drop resets a barrel's youngest age, so the hard part is knowing when not to refill.
// The choices here are greedy. They're safe, by draft.stet's rules, but may not sell the most.
import ./age
import ./barrel { Barrel, Tier, bottling_tier }
import ./cellar { Bottling, Cellar, Draw, Fill, Transfer, millilitres_of }
import ./draft { Draft }
import ./mix { Litres, Mix, Volume }

// The tiers that have a barrel in use, oldest first.
pub fn tiers(of: Cellar) -> List<Tier> {
  in_use =
    of.barrels.filter_map((_, cask) => if cask.setup.capacity > 0 { cask.setup.tier } else { none })
  Set.of(in_use).keys().sorted()
}

fn can_be_bottled(work: Draft, cask: Barrel) -> Bool {
  cask.setup.tier == bottling_tier
    and age.is_old_enough(cask.contents, work.terms.min_age_years, work.terms.on)
}

fn ready_to_bottle(work: Draft) -> Volume {
  work.cellar.barrels
    .map((_, cask) => if can_be_bottled(work, cask) { cask.spare() } else { 0 })
    .sum()
}

// Bottles as much of `wanted` as is old enough, from each barrel in proportion to what it can
// spare.
pub fn bottle(edit work: Draft, wanted: Volume) -> Mix {
  ready = ready_to_bottle(work)
  litres = min(wanted, ready)
  if litres == 0 { return Mix.empty() }

  var draws = List<Draw>(), left = litres
  for number, cask in work.cellar.barrels {
    invariant every each, other in work.cellar.barrels {
      millilitres_of(draws, each) <= if _rest.has(each) { 0 } else { other.spare().units }
    }

    if not can_be_bottled(work, cask) { continue }

    // Shares are rounded up, so that they reach the total.
    fair = cask.spare().mul_div(litres.units, ready.units, :up) else panic("it's at most the spare")
    share = min(fair, left)
    if share > 0 { draws.push(Draw { barrel: number, litres: share }) }
    left -= share
  }

  work.perform(:bottling(Bottling { draws, min_age_years: work.terms.min_age_years }))
}
