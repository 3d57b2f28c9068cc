// The rules that the database keeps by itself, whichever route writes.
import error
import sql
import server/db
import server/test_db
import ../main { mix_of, with_server, with_solera, with_upgraded_server }
import ./api { add_barrel, add_bottling_barrels, from_three, level, master, transfer, undo }

with main

test "the database refuses portions that don't add up, and a level above capacity" {
  with_server(() => {
    add_barrel(1, 1, [("2010-10-01", 80)])
    with db.Pool = db.new_pool(), db.Db = test_db.of_scene() {
      expect db.transaction(tx => tx.execute("update barrel set capacity = 79")) fails error.Error {
        cause: :constraint("within_capacity"),
        ..,
      }

      expect db.transaction(tx => {
        tx.execute("update barrel set contents = jsonb_set(contents, array['litres'], '79')")
      }) fails error.Error { cause: :rejected, code: "23R01", .. }  // That code is a broken rule.
    }
  })
}

// Sends one transaction straight to the database, as a faulty route might, and returns the rule
// that it broke.
fn rule_broken_by(statements: [Sql]) -> Text? {
  with db.Pool = db.new_pool(), db.Db = test_db.of_scene() {
    db.transaction(
      tx => for statement in statements { tx.execute(db.unchecked(statement)) }
    ) catch e {
      return "{e}".replace("it broke the rule ", "")
    }
  }

  none
}

test "the database refuses a barrel that doesn't hold what the book gives it" {
  with_solera(() => {
    for _ in 0..3 { expect transfer(master(), 2, 1, 5).status() == 201 }
    expect undo(master(), 3).status() == 200

    cases: List<(Sql, Str)> = [
      ("update barrel set contents = opening where number = 1", "barrel_follows_book"),
      (
        "update barrel set contents = replace(contents::text, '2024', '2004')::jsonb",
        "barrel_follows_book",
      ),
      ("update entry set is_undone = true where id = 2", "entry_is_undone_whole"),
      ("update barrel set opening = contents", "opening_is_final"),
      ("update snapshot set digest_after = null where entry_id = 1", "only_the_last_is_undone"),
      ("update snapshot set as_of = as_of - 1 where entry_id = 3", "only_the_last_is_undone"),
      ("delete from snapshot where entry_id = 1", "snapshot_goes_with_barrel"),
      ("delete from snapshot where entry_id = 3", "snapshot_goes_with_barrel"),
      ("update entry set is_undone = false where id = 3", "entry_is_undone_whole"),
      (
        "update entry set action = jsonb_set(action, array['litres'], '6') where id = 3",
        "entry_is_undone_whole",
      ),
    ]

    for (statement, rule) in cases { expect rule_broken_by([statement]) == rule }

    removal: List<Sql> = [
      "delete from snapshot where barrel = 1",
      "delete from barrel where number = 1",
    ]
    expect rule_broken_by(removal) == "snapshot_goes_with_barrel"

    // An undo has to be of the last entry, and to put the barrels back.
    for (id, rule) in [(1, "only_the_last_is_undone"), (2, "barrel_follows_book")] {
      broken = rule_broken_by([
        "update entry set is_undone = true where id = {id}",
        "update snapshot set digest_after = null where entry_id = {id}",
      ])
      expect broken == rule
    }

    unrecorded: List<Sql> = [
      "update snapshot set digest_after = null where entry_id <= 2",
      "update barrel set contents = opening",
    ]
    expect rule_broken_by(unrecorded) == "undo_is_in_the_book"

    // A measurement that finds a barrel as it opened fits only one that has no other entries.
    for (id, number) in [(0, 1), (99, 1), (99, 3)] {
      broken = rule_broken_by([
        """
          insert into entry values ({id}, '2027-03-01', 1,
            jsonb_build_object('kind', 'measurement', 'barrel', {number}, 'level', 80),
            jsonb_build_object('litres', 0, 'portions', jsonb_build_array()))
          """,
        """
          insert into snapshot (entry_id, barrel, contents, as_of, digest_after)
          select {id}, number, opening, as_of, opening_digest from barrel where number = {number}
          """,
        "update barrel set contents = opening where number = {number} and {id} = (select max(id) from entry)",
      ])
      expect broken == if number == 1 { "entry_follows_last" } else { none }
    }
  })
}

// Records the one undone entry again. `mistake` may change it, as `redo`, or the barrels.
fn rule_broken_by_redo(mistake: Sql) -> Text? {
  rule_broken_by([
    "create temp table redo on commit drop as select * from entry where is_undone",
    "update barrel set contents = done.contents from done where done.number = barrel.number",
    mistake,
    "insert into entry select 99, done_on, recorded_by, action, moved from redo",
    """
      insert into snapshot (entry_id, barrel, contents, as_of, digest_after)
      select 99, number, snapshot.contents, snapshot.as_of, barrel.digest
      from redo join snapshot on entry_id = redo.id join barrel on number = snapshot.barrel
      """,
  ])
}

test "the database refuses an entry that doesn't say what happened to its barrels" {
  entry = each(
    `{"kind":"fill","barrel":3,"harvest":"2019-03-01","litres":10}`,
    `{"kind":"transfer","from":1,"to":2,"litres":10}`,
    `{"kind":"measurement","barrel":1,"level":10}`,
    from_three,
  )

  with_server(() => {
    add_bottling_barrels()
    id = master().post("/entries", entry).int_at("id")
    expect rule_broken_by(["create table done as select * from barrel"]) is none
    expect undo(master(), id).status() == 200

    cases: List<(Sql, Str)> = [
      (
        "update redo set action = replace(action::text, '10.000', '10.001')::jsonb",
        "entry_moves_its_litres",
      ),
      (
        "update redo set moved = replace(moved::text, '2019', '2018')::jsonb",
        "entry_moves_its_harvests",
      ),
      (
        """
          update redo set moved = jsonb_insert(moved, array['portions', '9'],
            jsonb_build_object('harvest', '2026-03-01', 'litres', 0))
          """,
        "entry_moves_its_harvests",
      ),
    ]

    for (mistake, rule) in cases { expect rule_broken_by_redo(mistake) == rule }
    expect rule_broken_by_redo(
      "update redo set moved = jsonb_set(moved, array['portions', '0', 'litres'], '1')"
    ) == "entry_moves_its_harvests"

    // This one changes no barrel at all.
    expect rule_broken_by([
      "insert into entry select 99, done_on, recorded_by, action, moved from entry where is_undone",
    ]) == "entry_moves_its_litres"
    expect rule_broken_by_redo("update redo set id = id") is none
  })
}

test "an upgrade brings the first build's cellar under the database's rules" {
  // Barrel 1 opened with 80 litres, and was measured at 70, by mistake at 7, and then at 65.
  inserts: List<Sql> = [
    mix_of,
    "insert into barrel values (1, 1, 100, 0, mix_of(65), '2027-01-01'), (2, 1, 100, 0, mix_of(50), '2027-01-01')",
    """
      insert into entry (done_on, recorded_by, action, moved, is_undone)
      select '2027-01-01', 1, jsonb_build_object('kind', 'measurement', 'barrel', 1, 'level', level),
        mix_of(lost), level = 7
      from (values (70, 10), (7, 63), (65, 5)) measured (level, lost)
      """,
    """
      insert into snapshot
      select id, 1, mix_of((action->>'level')::int + (moved->'litres')::int), done_on from entry
      """,
  ]

  with_upgraded_server(inserts, () => {
    expect transfer(master(), 2, 1, 1).int_at("id") == 4
    for (id, litres) in [(4, "65.000"), (3, "70.000"), (1, "80.000")] {
      expect master().delete("/barrels/1").text_at("code") == "has_entries"
      expect undo(master(), id).status() == 200 and level(1) == litres
    }

    expect master().delete("/barrels/1").status() == 204
  })
}
