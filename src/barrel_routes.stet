// The routes for setting up barrels and looking into them.
import error
import json { Json }
import sql { Row }
import time { Date }
import server/db { Page, Tx }
import server/http { Created }
import server/owned
import server/verbs { Verbs }
import ./access { Bearer, Master, Worker }
import ./age { Ages }
import ./barrel { Amount, Barrel, Day, Level, Number, Setup, Tier }
import ./barrel_rows { BarrelRow }
import ./mix { Mix, Volume }
import ./quotas
import ./refusals
import ./shares { Share }
import ./snapshot_rows
import ./days

pub fn add_routes(edit router: http.Router<Bearer>) {
  router.change("POST /barrels", add_barrel)
  router.query("GET /barrels", list_barrels)
  router.query("GET /barrels/:number", show_barrel)
  router.change("PATCH /barrels/:number", change_setup)
  router.change("DELETE /barrels/:number", remove_barrel)
}

// The ages are today's. A list leaves the portions out.
data BarrelView is Json {
  number: Number,
  tier: Tier,
  capacity: Level,
  floor: Level,
  litres: Volume,
  as_of: Date,
  ages: Ages?,
  portions: List<Share>? = none,
}

fn summary(stored: BarrelRow) -> BarrelView {
  BarrelView {
    number: stored.number,
    tier: stored.tier,
    capacity: stored.capacity,
    floor: stored.floor,
    litres: stored.contents.value.litres,
    as_of: stored.as_of,
    ages: age.ages(stored.contents.value, days.today()),
  }
}

fn in_full(stored: BarrelRow) -> BarrelView {
  BarrelView { ..summary(stored), portions: shares.of(stored.contents.value) }
}

data Opening is Json { harvest: Day, litres: Amount }

data NewBarrel is Json {
  number: Number,
  tier: Tier,
  capacity: Level,
  floor: Level,
  portions: List<Opening> = [],
  on: Day? = none,
}

// Only the database's rules read `opening`.
data NewRow is Row { stored: BarrelRow, opening: json.AsText<Mix> }

fn add_barrel(master: Master, edit tx: Tx, new: NewBarrel) -> Created<BarrelView> {
  var contents = Mix.empty()
  for portion in new.portions {
    contents.add(Mix.of_harvest(portion.harvest, portion.litres))
  }

  setup = Setup { tier: new.tier, capacity: new.capacity, floor: new.floor }
  on = days.day_done(new.on)
  added = Barrel(new.number, setup, contents, on) catch e { fail refusals.as_error(e) }

  barrels = access.barrels_for_master(master)
  if tx.find<BarrelRow>(barrels, new.number) is not none {
    fail error.conflict("Another barrel has that number.", "number_taken")
  }

  stored = BarrelRow.of(added)
  tx.insert(barrels, NewRow { stored, opening: stored.contents })
  quotas.check_barrels(edit tx, barrels.read_only())
  quotas.check_harvests(edit tx, barrels.read_only(), contents)
  Created(in_full(stored))
}

fn list_barrels(caller: Worker, edit tx: Tx, paging: owned.Wanted<100>) -> Page<BarrelView> {
  page = tx.page<BarrelRow>(access.barrels(caller), "number", paging.page())
  Page { items: page.items.map(stored => summary(stored)), next: page.next }
}

fn show_barrel(caller: Worker, edit tx: Tx, number: Number) -> BarrelView {
  in_full(error.found(tx.find<BarrelRow>(access.barrels(caller), number)))
}

fn change_setup(
  master: Master,
  edit tx: Tx,
  number: Number,
  patch: http.Patch<Setup>,
) -> BarrelView {
  barrels = access.barrels_for_master(master)
  stored = error.found(tx.find<BarrelRow>(barrels, number))
  setup = patch.applied_to(stored.setup())
  changed = Barrel(number, setup, stored.contents.value, stored.as_of) catch e {
    fail refusals.as_error(e)
  }

  saved = BarrelRow.of(changed)
  tx.save(barrels, stored, saved)
  in_full(saved)
}

// This is for a barrel that was added by mistake. One with an entry that isn't undone has to stay.
fn remove_barrel(master: Master, edit tx: Tx, number: Number) {
  if snapshot_rows.has_standing_entry(edit tx, master, number) {
    fail error.conflict(
      "That barrel has entries. To retire it, set its capacity to 0.",
      "has_entries",
    )
  }

  snapshot_rows.forget_barrel(edit tx, master, number)
  tx.must_change("delete from {access.barrels_for_master(master)} where number = {number}")
}
