// The cellar book: workers record what they've done, and each entry changes the barrels it names.
import error
import format { Flat }
import json { Json }
import sql { Row }
import time { Date }
import server/db { Page, Tx }
import server/http { Created }
import server/owned
import server/row
import server/verbs { Verbs }
import ./access { Bearer, Master, Worker }
import ./age { Ages }
import ./barrel { Day, Refused }
import ./barrel_rows { BarrelRow }
import ./cellar { Action }
import ./mix { Mix, Volume }
import ./quotas
import ./refusals
import ./shares { Share }
import ./snapshot_rows
import ./days

pub fn add_routes(edit router: http.Router<Bearer>) {
  // At the quotas, a bottling from every barrel rewrites 20 MB of portions.
  router.with(http.Options { cpu: 2s, time_limit: 120s }, slow => {
    slow.change("POST /entries", record)
    slow.change("POST /entries/:id/undo", undo)
  })

  router.query("GET /entries", list_entries)
  router.query("GET /entries/:id", show_entry)
}

data Entry is Row {
  id: Int,
  done_on: Date,
  recorded_by: Int,
  action: json.AsText<Action>,
  moved: json.AsText<Mix>,
  is_undone: Bool,
}

// What was added, transferred, lost or bottled, with its ages on that day. A list leaves the
// portions out.
data Moved { litres: Volume, ages: Ages?, portions: List<Share>? }

data EntryView is Json {
  id: Int,
  on: Date,
  recorded_by: Int,
  action: Flat<Action>,
  moved: Moved,
  is_undone: Bool,
}

fn Entry.view(self, has_portions: Bool) -> EntryView {
  moved = @moved.value
  EntryView {
    id: @id,
    on: @done_on,
    recorded_by: @recorded_by,
    action: Flat(@action.value),
    moved: Moved {
      litres: moved.litres,
      ages: age.ages(moved, @done_on),
      portions: if has_portions { shares.of(moved) } else { none },
    },
    is_undone: @is_undone,
  }
}

data NewEntry is Json { on: Day? = none, action: Flat<Action> }

fn record(worker: Worker, edit tx: Tx, new: NewEntry) -> Created<EntryView> {
  (action, on) = (new.action.value, days.day_done(new.on))
  barrels = access.barrels_to_work(worker)

  // Undo relies on a barrel's entries being numbered in the order that they took effect. Being
  // serializable isn't enough for that, since an entry that changes nothing writes no barrel.
  loaded = tx.all<BarrelRow>(
    "select * from {barrels} where number = any({action.barrels()}) order by number for update"
  )

  var named = barrel_rows.cellar_of(edit tx, barrels.read_only(), loaded)
  moved = named.apply(action, on) catch e { fail refusals.as_error(e) }
  for before in loaded {
    tx.save(barrels, before, BarrelRow.of(named.barrels[before.number]))
  }

  if action is :fill(_) { quotas.check_harvests(edit tx, barrels.read_only(), moved) }

  entry = row.required(tx.execute_one<Entry>("""
    insert into {access.entries_to_add(worker)} (done_on, recorded_by, action, moved)
    values ({on}, {worker.account}, {json.AsText(action)}, {json.AsText(moved)}) returning *
    """))
  snapshot_rows.keep(edit tx, worker, entry.id, loaded)
  Created(entry.view(has_portions: true))
}

// Puts the barrels back as they were before a mistaken entry. It stays in the book, marked as
// undone.
fn undo(master: Master, edit tx: Tx, id: Int) -> EntryView {
  entries = access.entries_for_master(master)
  entry = error.found(tx.find<Entry>(entries, id))
  if entry.is_undone {
    fail error.conflict("That entry is already undone.", "already_undone")
  }

  later = snapshot_rows.last_standing_after(edit tx, master, id, entry.action.value.barrels())
  if later is some(later_id) {
    fail error.conflict("Entry {later_id} builds on that one, so undo it first.", "has_later_entry")
  }

  // A barrel's capacity may have been lowered since.
  snapshot_rows.restore(edit tx, master, id) catch Refused(refused) {
    fail refusals.as_error(refused)
  }

  // The entry may have taken the last of a harvest out of the cellar.
  quotas.check_harvests(edit tx, access.barrels_for_master(master).read_only(), entry.moved.value)

  undone = Entry { ..entry, is_undone: true }
  tx.save(entries, entry, undone)
  undone.view(has_portions: true)
}

type Kind = fill | transfer | measurement | bottling
data Filter is http.Query { kind: Kind? = none }

fn list_entries(
  caller: Worker,
  edit tx: Tx,
  filter: Filter,
  paging: owned.Wanted<100>,
) -> Page<EntryView> {
  var rows = access.entries(caller)
  if filter.kind is some(kind) { rows = rows.where("action->>'kind' = {kind.name}") }
  page = tx.page<Entry>(rows, "id desc", paging.page())
  Page { items: page.items.map(entry => entry.view(has_portions: false)), next: page.next }
}

fn show_entry(caller: Worker, edit tx: Tx, id: Int) -> EntryView {
  error.found(tx.find<Entry>(access.entries(caller), id)).view(has_portions: true)
}
