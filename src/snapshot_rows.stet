// A snapshot is what a barrel held just before an entry. An undo puts that back, and a plan reads
// the barrel's history from it.
import json
import sql { Row }
import time { Date }
import server/db { Tx }
import server/row
import ./access { Master, Snapshots, Worker }
import ./barrel { Barrel, Number }
import ./barrel_rows { BarrelRow }
import ./mix { Mix }

data Snapshot is Row { entry_id: Int, barrel: Number, contents: json.AsText<Mix>, as_of: Date }

// The database's rules compare `digest_after` with the barrel, or with its next snapshot.
data NewSnapshot is Row { before: Snapshot, digest_after: Text }
data Digest is Row { number: Int, digest: Text }

// The snapshots of the entries that still stand. An undo clears `digest_after`, and the database
// keeps that in step with the entry's `is_undone`. Asking the entry instead, by a join, can make
// Postgres scan the book at every step of a history.
pub fn standing(master: Master) -> sql.Rows<Snapshots> {
  access.snapshots_for_master(master).read_only().where("digest_after is not null")
}

pub fn has_standing_entry(edit tx: Tx, master: Master, number: Number) -> Bool {
  tx.one<Int>("select entry_id from {standing(master)} where barrel = {number} limit 1") is not none
}

// The last entry that stands on any of those barrels, if it's later than entry `id`.
pub fn last_standing_after(edit tx: Tx, master: Master, id: Int, numbers: [Int]) -> Int? {
  tx.one<Int>("""
    select entry_id from {standing(master)} where barrel = any({numbers}) and entry_id > {id}
    order by entry_id desc limit 1
    """)
}

// Call this once entry `id` and its barrels are saved. `loaded` is those barrels as they were.
pub fn keep(edit tx: Tx, worker: Worker, id: Int, loaded: [BarrelRow]) {
  (barrels, numbers) = (access.barrels(worker), loaded.map(before => Int(before.number)))
  saved = tx.all<Digest>("select number, digest from {barrels} where number = any({numbers})")
  digests = Map.of(saved, each => (each.number, each.digest))
  snapshots = loaded.map(before => NewSnapshot {
    before: Snapshot {
      entry_id: id,
      barrel: before.number,
      contents: before.contents,
      as_of: before.as_of,
    },
    digest_after: digests[before.number],
  })

  _ = tx.insert_all(access.snapshots(worker), snapshots)
}

// Puts entry `id`'s barrels back as they were, after which its snapshots no longer stand.
pub fn restore(edit tx: Tx, master: Master, id: Int) {
  (barrels, snapshots) = (access.barrels_for_master(master), access.snapshots_for_master(master))
  for snapshot in tx.all<Snapshot>(
    "select * from {snapshots} where entry_id = {id} order by barrel"
  ) {
    stored = row.required(tx.find<BarrelRow>(barrels, snapshot.barrel))
    restored = Barrel(stored.number, stored.setup(), snapshot.contents.value, snapshot.as_of)
    tx.save(barrels, stored, BarrelRow.of(restored))
  }

  tx.execute("update {snapshots} set digest_after = null where entry_id = {id}")
}

// Only its snapshots tie a barrel to its entries, so the next one with this number has no past.
pub fn forget_barrel(edit tx: Tx, master: Master, number: Number) {
  tx.execute("delete from {access.snapshots_for_master(master)} where barrel = {number}")
}
