// A plan's work grows with the barrels times the harvests, so both are limited.
import error
import sql
import time { Date }
import server/db { Tx }
import server/row
import ./access { Barrels }

const max_barrels = 500
const max_harvests = 1_000

// Call this after adding a barrel.
pub fn check_barrels(edit tx: Tx, barrels: sql.Rows<Barrels>) {
  if row.required(tx.one<Int>("select count(*) from {barrels}")) > max_barrels {
    fail error.conflict("A cellar has at most {max_barrels} barrels.", "too_many_barrels")
  }
}

pub fn admit_harvests(edit tx: Tx, days: [Date]) {
  harvests = access.harvests()
  tx.execute(
    "insert into {harvests} (day) select unnest({days}::date[]) on conflict (day) do nothing"
  )
  if row.required(tx.one<Int>("select count(*) from {harvests}")) > max_harvests {
    fail error.conflict("A cellar has at most {max_harvests} harvests.", "too_many_harvests")
  }
}
