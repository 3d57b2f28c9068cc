// The cellar book: workers record what they've done, and each entry changes the barrels it names.
import error
import format { Flat }
import json { Json }
import sql { Row }
import time { Date }
import server/db { Page, Tx }
import server/http { Created }
import server/owned
import server/row
import server/verbs { Verbs }
import ./access { Bearer, Master, Worker }
import ./age { Ages }
import ./barrel { Barrel, Day, Number }
import ./barrel_rows { BarrelRow }
import ./cellar { Action }
import ./mix { Mix, Volume }
import ./quotas
import ./refusals
import ./shares { Share }

pub fn add_routes(edit router: http.Router<Bearer>) {
  // At the quotas, a bottling from every barrel rewrites 20 MB of portions.
  router.with(http.Options { cpu: 2s, time_limit: 120s }, slow => {
    slow.change("POST /entries", record)
    slow.change("POST /entries/:id/undo", undo)
  })

  router.query("GET /entries", list_entries)
  router.query("GET /entries/:id", show_entry)
}

data Entry is Row {
  id: Int,
  done_on: Date,
  recorded_by: Int,
  action: json.AsText<Action>,
  moved: json.AsText<Mix>,
  is_undone: Bool,
}

// What was added, transferred, lost or bottled, with its ages on that day. A list leaves the
// portions out.
data Moved { litres: Volume, ages: Ages?, portions: List<Share>? }

data EntryView is Json {
  id: Int,
  on: Date,
  recorded_by: Int,
  action: Flat<Action>,
  moved: Moved,
  is_undone: Bool,
}

fn Entry.view(self, has_portions: Bool) -> EntryView {
  moved = @moved.value
  EntryView {
    id: @id,
    on: @done_on,
    recorded_by: @recorded_by,
    action: Flat(@action.value),
    moved: Moved {
      litres: moved.litres,
      ages: age.ages(moved, @done_on),
      portions: if has_portions { shares.of(moved) } else { none },
    },
    is_undone: @is_undone,
  }
}

data Snapshot is Row { entry_id: Int, barrel: Number, contents: json.AsText<Mix>, as_of: Date }

// Only the database's rules read `digest_after`.
data NewSnapshot is Row { before: Snapshot, digest_after: Text }
data Digest is Row { number: Int, digest: Text }

data NewEntry is Json { on: Day? = none, action: Flat<Action> }

fn record(worker: Worker, edit tx: Tx, new: NewEntry) -> Created<EntryView> {
  (action, on) = (new.action.value, refusals.day_done(new.on))
  barrels = access.barrels_to_work(worker)

  // Undo relies on a barrel's entries being numbered in the order that they took effect. Being
  // serializable isn't enough for that, since an entry that changes nothing writes no barrel.
  loaded = tx.all<BarrelRow>(
    "select * from {barrels} where number = any({action.barrels()}) order by number for update"
  )

  var named = barrel_rows.cellar_of(edit tx, barrels.read_only(), loaded)
  moved = named.apply(action, on) catch e { fail refusals.as_error(e) }
  for before in loaded {
    tx.save(barrels, before, BarrelRow.of(named.barrels[before.number]))
  }

  if action is :fill(_) { quotas.check_harvests(edit tx, barrels.read_only(), moved) }

  entry = row.required(tx.execute_one<Entry>("""
    insert into {access.entries_to_add(worker)} (done_on, recorded_by, action, moved)
    values ({on}, {worker.account}, {json.AsText(action)}, {json.AsText(moved)}) returning *
    """))
  saved =
    tx.all<Digest>("select number, digest from {barrels} where number = any({action.barrels()})")
  digests = Map.of(saved, each => (each.number, each.digest))
  snapshots = loaded.map(before => NewSnapshot {
    before: Snapshot {
      entry_id: entry.id,
      barrel: before.number,
      contents: before.contents,
      as_of: before.as_of,
    },
    digest_after: digests[before.number],
  })

  _ = tx.insert_all(access.snapshots(worker), snapshots)
  Created(entry.view(has_portions: true))
}

// Puts the barrels back as they were before a mistaken entry. It stays in the book, marked as
// undone.
fn undo(master: Master, edit tx: Tx, id: Int) -> EntryView {
  (entries, snapshots) = (access.entries_for_master(master), access.snapshots_for_master(master))
  entry = error.found(tx.find<Entry>(entries, id))
  if entry.is_undone {
    fail error.conflict("That entry is already undone.", "already_undone")
  }

  later = tx.one<Int>("""
    select entry.id from {snapshots} join {entries} on entry.id = snapshot.entry_id
    where snapshot.barrel = any({entry.action.value.barrels()}) and snapshot.entry_id > {id} and not entry.is_undone
    order by entry.id desc limit 1
    """)
  if later is some(later_id) {
    fail error.conflict("Entry {later_id} builds on that one, so undo it first.", "has_later_entry")
  }

  barrels = access.barrels_for_master(master)
  for snapshot in tx.all<Snapshot>(
    "select * from {snapshots} where entry_id = {id} order by barrel"
  ) {
    stored = row.required(tx.find<BarrelRow>(barrels, snapshot.barrel))
    restored = Barrel(
      stored.number,
      stored.setup(),
      snapshot.contents.value,
      snapshot.as_of,
    ) catch e {
      fail refusals.as_error(e)
    }

    tx.save(barrels, stored, BarrelRow.of(restored))
  }

  // The entry may have taken the last of a harvest out of the cellar.
  quotas.check_harvests(edit tx, barrels.read_only(), entry.moved.value)

  tx.execute("update {snapshots} set digest_after = null where entry_id = {id}")
  undone = Entry { ..entry, is_undone: true }
  tx.save(entries, entry, undone)
  undone.view(has_portions: true)
}

type Kind = fill | transfer | measurement | bottling
data Filter is http.Query { kind: Kind? = none }

fn list_entries(
  caller: Worker,
  edit tx: Tx,
  filter: Filter,
  paging: owned.Wanted<100>,
) -> Page<EntryView> {
  var rows = access.entries(caller)
  if filter.kind is some(kind) { rows = rows.where("action->>'kind' = {kind.name}") }
  page = tx.page<Entry>(rows, "id desc", paging.page())
  Page { items: page.items.map(entry => entry.view(has_portions: false)), next: page.next }
}

fn show_entry(caller: Worker, edit tx: Tx, id: Int) -> EntryView {
  error.found(tx.find<Entry>(access.entries(caller), id)).view(has_portions: true)
}
