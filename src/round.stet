// Plans one day's work: bottle, refill each tier from the next younger, and add the new stock.
//
// One young drop resets a barrel's youngest age, so the hard part is knowing when not to refill.
// The choices here are greedy. They're safe, by draft.stet's rules, but may not sell the most.
import time { Date }
import ./age
import ./average { Gauge, Lot }
import ./barrel { Barrel, Number, Setup, Tier, bottling_tier }
import ./batch { can_be_bottled, ready_to_bottle }
import ./cellar { Bottling, Cellar, Draw, Fill, Transfer }
import ./draft { Draft, Pours, Terms, bottled_by }
import ./evaporation
import ./jug { Jug }
import ./mix { Litres, Mix, Volume }

// The tiers that have a barrel in use, oldest first.
pub fn tiers(of: Cellar) -> List<Tier> {
  in_use =
    of.barrels.filter_map((_, cask) => if cask.setup.capacity > 0 { cask.setup.tier } else { none })
  Set.of(in_use).keys().sorted()
}

fn is_too_young(work: Draft, cask: Barrel) -> Bool {
  cask.setup.tier == bottling_tier
    and not age.is_old_enough(cask.contents, work.terms.min_age_years, work.terms.next_sale)
}

// Whether it's a bottling barrel that won't meet both minimums at the next sale.
fn misses_next_sale(work: Draft, cask: Barrel) -> Bool {
  cask.setup.tier == bottling_tier
    and (is_too_young(work, cask) or not work.at_next_sale.weigh(cask.contents).meets_average())
}

// Bottles as much of `wanted` as the minimums allow.
pub fn bottle(edit work: Draft, wanted: Volume) -> Mix {
  claim result.litres <= wanted

  shares = batch.choose(work, wanted).shares
  draws = shares.map((number, litres) => Draw { barrel: number, litres })
  prove draws.sum(draw => draw.litres.units) == shares.values().sum(litres => litres.units)
  prove draws.sum(draw => draw.litres.units) <= wanted.units
  if draws.is_empty() { return Mix.empty() }

  Terms { min_age_years, min_average_years, .. } = work.terms
  work.perform(:bottling(Bottling { draws, min_age_years, min_average_years }))
}

// Returns the numbers of the barrels in a tier, the one that's furthest below its floor first.
fn lowest_first(work: Draft, tier: Int) -> List<Int> {
  ranked = work.cellar.barrels.filter_map((number, cask) => {
    if cask.setup.tier == tier { (cask.contents.litres - cask.setup.floor, number) } else { none }
  })

  ranked.sorted().map(((_, number)) => number)
}

// The other way round, but ties still go to the lower number.
fn fullest_first(work: Draft, tier: Int) -> List<Int> {
  lowest_first(work, tier).sorted_by(number => {
    cask = work.cellar.barrels[number]
    (cask.setup.floor - cask.contents.litres, number)
  })
}

// Returns the numbers of the barrels in a tier that have something to spare, oldest first.
fn oldest_first(work: Draft, tier: Int) -> List<Int> {
  ranked = work.cellar.barrels.filter_map((number, cask) => {
    if cask.setup.tier != tier or cask.spare() == 0 { return none }
    youngest = cask.contents.youngest() else panic("it has something to spare")
    (youngest, mean_harvest_day(cask.contents), number)
  })

  ranked.sorted().map(((_, _, number)) => number)
}

fn mean_harvest_day(contents: Mix) -> i128 {
  require contents.litres > 0

  weighted =
    contents.portions.sum(portion => i128(portion.litres.units) * portion.harvest.day_number())
  weighted / (i128(contents.litres.units) * 1000)
}

fn is_no_younger(harvest: Date, cask: Barrel) -> Bool {
  cask.contents.youngest() is some(youngest) and harvest <= youngest
}

// Whether a bottling barrel may be given vinegar whose youngest harvest is `harvest`. What's old
// enough for the next sale and what isn't are kept apart.
fn suits_next_sale(work: Draft, cask: Barrel, harvest: Date) -> Bool {
  is_ready = age.has_aged(harvest, work.terms.min_age_years, work.terms.next_sale)
  if is_too_young(work, cask) { is_no_younger(harvest, cask) and not is_ready } else { is_ready }
}

// The same for a barrel in any tier. Above tier 1, `due` is the first day on which what's poured in
// today could be bottled.
fn may_take(work: Draft, cask: Barrel, harvest: Date, due: Date) -> Bool {
  if cask.setup.tier == bottling_tier { return suits_next_sale(work, cask, harvest) }

  // A barrel without a jug to spare has nothing to spoil, so it's where young vinegar can wait.
  is_no_younger(harvest, cask)
    or age.has_aged(harvest, work.terms.min_age_years, due)
    or cask.spare() < work.terms.jug_litres
}

// The barrels that one top-up or refill draws on, in order, and the gauge for the sale that it
// serves. Every bottling barrel may try every source, so each draw is weighed just once, and kept
// by its barrel's number and level and its own litres. A source is only drawn from, so its level
// tells its contents apart.
type Supply {
  sources: List<Int>,
  gauge: Gauge,
  is_top_up: Bool = false,
  weighed: Map<(Int, Litres, Litres), Lot> = Map(),
}
  claim every key, lot in @weighed { lot.litres == key.2 }

fn Supply.weigh(edit self, source: Barrel, litres: Volume) -> Lot {
  claim result.litres == litres

  key = (source.number, source.contents.litres, litres)
  @weighed.get_or_insert_by(key, () => @gauge.weigh_draw(source.contents, litres))
}

// Rounds a pour into a bottling barrel that holds `held` by then. A top-up's goes up, unless its
// last jug would break the source's floor, the barrel's capacity or the minimum average.
fn Supply.in_jugs(
  edit self,
  source: Barrel,
  held: Lot,
  capacity: Volume,
  litres: Volume,
  size: Jug,
) -> Volume {
  down = jug.round_down(litres, size)
  if not @is_top_up or down == litres { return down }

  up = down + size
  fits = up <= source.spare() and held.litres + up <= capacity
  if fits and held.plus(@weigh(source, up)).meets_average() { up } else { down }
}

// Decides what a bottling barrel takes from each source, up to `most` in all, but for a top-up's
// last jug. It pours nothing, since a top-up drops pours that wouldn't lift the barrel above its
// floor.
fn Supply.pours_into(edit self, work: Draft, to: Number, most: Volume) -> Pours {
  claim draft.can_pour(result, to, work.cellar.barrels, work.terms)

  target = work.cellar.barrels[to]
  var pours = Pours()
  var held = @gauge.weigh(target.contents)
  var left = min(most, target.room())
  var was_shortened = false
  for at in 0..@sources.size {
    invariant draft.can_pour(pours, to, work.cellar.barrels, work.terms)
    invariant held.litres + left <= target.setup.capacity
    invariant target.contents.litres.units + draft.poured_by(pours)
      <= held.litres.units
      <= target.setup.capacity.units

    if left <= 0 { break }

    from = @sources[at]
    source = work.cellar.barrels[from]
    offered = min(left, source.spare())
    if offered == 0 { continue }

    harvest = source.contents.youngest() else panic("it has something to spare")
    if not suits_next_sale(work, target, harvest) { continue }

    // Once the aim has shortened a pour, the barrel takes only what meets the average.
    given = @weigh(source, source.contents.litres)
    if was_shortened and not given.meets_average() { continue }

    allowed = average.allowance(held, given, offered)
    litres = @in_jugs(source, held, target.setup.capacity, allowed, work.terms.jug_litres)
    if litres == 0 { continue }

    // Rounding could still take a barrel below the average. An empty one has nothing to dilute, but
    // it couldn't then be topped up.
    blended = held.plus(@weigh(source, litres))
    drops_below = held.meets_average() and not blended.meets_average()
    if drops_below and (held.litres > 0 or @is_top_up) { continue }

    pours[from] = litres
    if allowed < offered { was_shortened = true }
    held = blended
    left -= litres
  }

  pours
}

// Tops the bottling barrels up, unless as much of `wanted` could be bottled without that.
pub fn top_up(edit work: Draft, wanted: Volume) {
  claim bottled_by(work.steps) == bottled_by(old work.steps)
  claim identical(work.start, old work.start) and work.terms == old work.terms

  // With no average to hold, whatever is lifted above a floor adds to the bottling.
  if work.terms.min_average_years is none { return top_up_in_turn(edit work, wanted) }
  if ready_to_bottle(work) >= wanted { return }

  var topped = copy work
  top_up_in_turn(edit topped, wanted)
  if batch.choose(topped, wanted).lot.litres > batch.choose(work, wanted).lot.litres {
    work = topped
  }
}

// If the bottling barrels can't spare `wanted`, makes it up from whatever else is old enough today.
fn top_up_in_turn(edit work: Draft, wanted: Volume) {
  claim bottled_by(work.steps) == bottled_by(old work.steps)

  var short = wanted - ready_to_bottle(work)
  if short <= 0 { return }

  (years, on) = (work.terms.min_age_years, work.terms.on)
  sources = tiers(work.cellar)
    .filter(tier => tier != bottling_tier)
    .flat_map(tier => oldest_first(work, tier))
    .filter(number => age.is_old_enough(work.cellar.barrels[number].contents, years, on))

  var supply = Supply { sources, gauge: work.today, is_top_up: true }

  // Fullest first, since what it takes to reach a floor can't be bottled.
  for to in reverse lowest_first(work, bottling_tier) {
    Setup { floor, capacity, .. } = work.cellar.barrels[to].setup
    if floor == capacity or not can_be_bottled(work, work.cellar.barrels[to]) { continue }

    held = work.cellar.barrels[to].contents.litres
    goal = max(held, floor) + short
    pours = supply.pours_into(work, to, goal - held)
    if held + pours.values().sum() <= floor { continue }

    work.pour_all(pours, to)
    short = goal - max(work.cellar.barrels[to].contents.litres, floor)
    if short <= 0 { return }
  }
}

// How much of the next sale the bottling barrels would have above their floors, on its day.
fn next_sale_covered(work: Draft) -> Volume {
  Terms { next_sale, next_litres, evaporation_percent, .. } = work.terms
  spares = work.cellar.barrels.map((_, cask) => {
    if cask.setup.tier != bottling_tier or misses_next_sale(work, cask) { return Litres(0) }
    max(evaporation.expected_level(cask, evaporation_percent, next_sale) - cask.setup.floor, 0)
  })

  min(spares.sum(), next_litres)
}

// Refills each bottling barrel of `queue`. Those that miss the next sale come last.
fn refill_in_turn(edit work: Draft, queue: [Int], younger: Tier) {
  claim bottled_by(work.steps) == bottled_by(old work.steps)

  var supply = Supply { sources: oldest_first(work, younger), gauge: work.at_next_sale }
  ranked = queue.map(number => (misses_next_sale(work, work.cellar.barrels[number]), number))
  for (_, to) in ranked.sorted_by(((is_last, _)) => is_last) {
    pours = supply.pours_into(work, to, work.cellar.barrels[to].room())
    work.pour_all(pours, to)
  }
}

// Refills the bottling barrels from a younger tier.
pub fn refill_bottling_tier(edit work: Draft, younger: Tier) {
  claim bottled_by(work.steps) == bottled_by(old work.steps)
  claim identical(work.start, old work.start) and work.terms == old work.terms

  // What it takes to reach a floor can't be bottled, so refilling the fullest first may sell more.
  var other = copy work
  refill_in_turn(edit work, lowest_first(work, bottling_tier), younger)
  covered = next_sale_covered(work)
  if covered == work.terms.next_litres { return }

  refill_in_turn(edit other, fullest_first(other, bottling_tier), younger)
  if next_sale_covered(other) > covered { work = other }
}

// Refills a tier above tier 1 from a younger one.
pub fn refill_higher_tier(edit work: Draft, tier: Tier, younger: Tier, due: Date) {
  claim bottled_by(work.steps) == bottled_by(old work.steps)
  claim identical(work.start, old work.start) and work.terms == old work.terms

  sources = oldest_first(work, younger)
  for to in lowest_first(work, tier) {
    for from in sources {
      (source, target) = (work.cellar.barrels[from], work.cellar.barrels[to])
      litres = jug.round_down(min(source.spare(), target.room()), work.terms.jug_litres)
      if litres == 0 { continue }

      harvest = source.contents.youngest() else panic("it has something to spare")
      if may_take(work, target, harvest, due) {
        _ = work.perform(:transfer(Transfer { from, to, litres }))
      }
    }
  }
}

// Adds what it can of today's harvest to the youngest tier, and returns how much.
pub fn add_stock(edit work: Draft, stock: Volume, due: Date) -> Litres {
  claim bottled_by(work.steps) == bottled_by(old work.steps)
  claim 0 <= result <= stock

  harvest = work.terms.on
  var left = stock
  for number in lowest_first(work, work.cellar.youngest_tier) {
    cask = work.cellar.barrels[number]
    var litres = min(left, cask.room())
    if litres > 0 and cask.setup.tier == bottling_tier {
      fresh = work.at_next_sale.weigh(Mix.of_harvest(harvest, litres))
      litres = average.allowance(work.at_next_sale.weigh(cask.contents), fresh, litres)
    }

    if litres == 0 or not may_take(work, cask, harvest, due) { continue }

    _ = work.perform(:fill(Fill { barrel: number, harvest, litres }))
    left -= litres
  }

  stock - left
}
