// A plan's work grows with the barrels times the harvests, so both are limited.
import error
import sql
import server/db { Tx }
import server/row
import ./access { Barrels }
import ./mix { Mix }

const max_barrels = 500
const max_harvests = 1_000

// Call this after adding a barrel.
pub fn check_barrels(edit tx: Tx, barrels: sql.Rows<Barrels>) {
  if row.required(tx.one<Int>("select count(*) from {barrels}")) > max_barrels {
    fail error.conflict("A cellar has at most {max_barrels} barrels.", "too_many_barrels")
  }
}

// Call this after saving barrels that may have gained a harvest of `added`.
pub fn check_harvests(edit tx: Tx, barrels: sql.Rows<Barrels>, added: Mix) {
  (harvests, days) = (access.harvests(), added.portions.map(portion => portion.harvest))
  tx.execute(
    "insert into {harvests} (day) select unnest({days}::date[]) on conflict (day) do nothing"
  )
  if count_harvests(edit tx) <= max_harvests { return }

  // Finding those that have left means reading every barrel, so it waits until room is needed.
  tx.execute("""
    delete from {harvests} where day not in (
      select distinct portion.harvest
      from {barrels}, jsonb_to_recordset(barrel.contents->'portions') portion (harvest date))
    """)
  if count_harvests(edit tx) > max_harvests {
    fail error.conflict("A cellar has at most {max_harvests} harvests.", "too_many_harvests")
  }
}

fn count_harvests(edit tx: Tx) -> Int {
  row.required(tx.one<Int>("select count(*) from {access.harvests()}"))
}
