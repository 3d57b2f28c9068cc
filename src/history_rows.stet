// Reads the barrels' history from the book.
import json
import sql { Row }
import time { Date }
import server/db { Tx }
import ./access { Master }
import ./barrel { Level }
import ./history { BookLevel, Cause, History }
import ./snapshot_rows

// One barrel's `BookLevel`s, with a list for each field. A row for each would take several times
// the memory, and nothing limits the book.
data Columns is Row {
  number: Int,
  entries: List<Int>,
  days: List<Date>,
  levels: List<Level>,
  causes: List<json.AsText<Cause>>,
}

fn Columns.book_levels(self) -> List<BookLevel> {
  List.filled_by(@entries.size, at => BookLevel {
    entry: @entries[at],
    on: @days[at],
    litres: @levels[at],
    cause: @causes[at].value,
  })
}

// Steps back from the end of the book, an entry at a time, through each barrel and the source of
// each transfer to it. It stops at a measurement, so it reads no more of a long book than it needs.
// Each row of `needed` is an entry `id` on a barrel, and that barrel's `next_id` after it. Its
// `source` is null unless it's a transfer to that barrel.
//
// A snapshot is of a barrel just before an entry. So what one entry left is in the next one's
// snapshot, or else in the barrel itself.
pub fn load(edit tx: Tx, master: Master) -> History {
  // Postgres overrates a recursive query, and would spend 300 ms compiling this one for any cellar.
  _ = tx.one<Text>("select set_config('jit', 'off', true)")

  (entries, standing) = (access.entries_for_master(master), snapshot_rows.standing(master))
  (barrels, end_of_book) = (access.barrels_for_master(master), Int.max_value())
  loaded = tx.all<Columns>("""
    with recursive needed (number, id, next_id, is_measured, source) as (
      select number, {end_of_book}, null::bigint, false, null::bigint from {barrels}
      union
      select named.number, coalesce(last.id, 0), needed.id,
        coalesce(last.action->>'kind' = 'measurement', true),
        nullif((last.action->>'from')::bigint, named.number)
      from needed
        cross join lateral (values (needed.number), (needed.source)) named (number)
        left join lateral (
          select entry_id as id, (select action from {entries} where entry.id = snapshot.entry_id)
          from {standing}
          where snapshot.barrel = named.number and entry_id < needed.id
          order by entry_id desc limit 1) last on true
      where not needed.is_measured and named.number is not null)
    select needed.number, array_agg(needed.id) as entries, array_agg(after.as_of) as days,
      array_agg((after.contents->>'litres')::numeric) as levels,
      array_agg(case
        when needed.is_measured then '"measured"'
        when needed.source is null then '"other_work"'
        else '\{"transfer_from":' || needed.source || '}' end) as causes
    from needed, lateral (
      select as_of, contents from {standing}
      where snapshot.barrel = needed.number and snapshot.entry_id = needed.next_id
      union all
      select as_of, contents from {barrels}
      where barrel.number = needed.number and needed.next_id = {end_of_book}
      limit 1) after
    group by needed.number
    """)
  Map.of(loaded, each => (each.number, each.book_levels()))
}
