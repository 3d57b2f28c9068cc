// The tables, and the rules that the database itself keeps.
import server/db
import server/db_rules
import server/idempotency_sql

pub type Migrations {}

// At startup the server runs any of these that it hasn't run before. To change a table, add a step
// at the end, and never edit one that has run.
pub Migrations is db.Schema {
  steps = [
    // Another app has another id, so neither starts on the other's database. Only change it if you
    // copy this project to begin a new app.
    db.app_id("189571b4e8aef58a"),
    idempotency_sql.create_table,
    db.step(
      "create_account",
      """
        create table account (
          id bigserial primary key,
          name text not null,
          role text not null,
          token_hash bytea unique);
        insert into account (name, role) values ('admin', 'master')
        """,
    ),
    db.step(
      "create_barrel",
      """
        create table barrel (
          number bigint primary key,
          tier bigint not null check (tier >= 1),
          capacity numeric(10, 3) not null,
          floor numeric(10, 3) not null,
          constraint floor_fits check (floor between 0 and capacity))
        """,
    ),

    // A barrel's portions are always read and written together, so they're one value: a `Mix`.
    db.step(
      "add_contents",
      """
        alter table barrel
          add contents jsonb not null,
          add as_of date not null,
          add constraint within_capacity check ((contents->>'litres')::numeric between 0 and capacity)
        """,
    ),
    db_rules.always(
      "portions_add_up",
      "barrel",
      """
        (contents->>'litres')::numeric = (
          select coalesce(sum((portion->>'litres')::numeric), 0)
          from jsonb_array_elements(barrel.contents->'portions') portion)
        """,
    ),
    db.step(
      "create_entry",
      """
        create table entry (
          id bigserial primary key,
          done_on date not null,
          recorded_by bigint not null references account,
          action jsonb not null,
          moved jsonb not null);
        create index barrel_by_tier on barrel (tier) where capacity > 0;
        create index entry_by_kind on entry ((action->>'kind'), id)
        """,
    ),
    db.step(
      "add_undo",
      """
        alter table entry add is_undone boolean not null default false;
        create table snapshot (
          entry_id bigint not null references entry,
          barrel bigint not null references barrel,
          contents jsonb not null,
          as_of date not null,
          primary key (entry_id, barrel));
        create index snapshot_by_barrel on snapshot (barrel, entry_id)
        """,
    ),
    db.step(
      "create_plan",
      """
        create table plan (
          id bigserial primary key,
          made_on date not null,
          brief jsonb not null,
          plan jsonb not null)
        """,
    ),
    db.step("create_harvest", "create table harvest (day date primary key)"),

    // A barrel's history is a chain: its opening portions, and then what it held before and after
    // each entry that isn't undone. The rules compare digests, since whole mixes made the largest
    // entries four times slower. So a change to how a `Mix` is written needs a migration.
    //
    // An older build keeps no chain, so stop it first.
    db.step(
      "add_opening",
      """
        alter table barrel
          add opening jsonb,
          add opening_digest text generated always as (md5(opening::text)) stored,
          add digest text not null generated always as (md5(contents::text)) stored;
        update barrel set opening = coalesce(
          (select snapshot.contents from snapshot join entry on entry.id = snapshot.entry_id
            where snapshot.barrel = barrel.number and not entry.is_undone
            order by snapshot.entry_id limit 1),
          contents)
        """,
    ).block_rollback(),

    // An undo takes a snapshot out of the chain, by clearing its `digest_after`.
    db.step(
      "add_digest_after",
      """
        alter table snapshot
          add digest text generated always as (md5(contents::text)) stored,
          add digest_after text;
        update snapshot set digest_after = coalesce(
          (select later.digest from snapshot later join entry on entry.id = later.entry_id
            where later.barrel = snapshot.barrel and later.entry_id > snapshot.entry_id
              and not entry.is_undone
            order by later.entry_id limit 1),
          (select barrel.digest from barrel where barrel.number = snapshot.barrel))
        where entry_id in (select id from entry where not is_undone)
        """,
    ),
    db_rules.always(
      "barrel_follows_book",
      "barrel",
      """
        digest = coalesce(
          (select digest_after from snapshot
            where snapshot.barrel = barrel.number and digest_after is not null
            order by entry_id desc limit 1),
          opening_digest)
        """,
    ),
    db_rules.on_insert(
      "entry_follows_last",
      "snapshot",
      """
        new.digest_after is not null
        and not exists (
          select 1 from snapshot where snapshot.barrel = new.barrel and entry_id > new.entry_id)
        and new.digest = coalesce(
          (select digest_after from snapshot
            where snapshot.barrel = new.barrel and entry_id < new.entry_id and digest_after is not null
            order by entry_id desc limit 1),
          (select opening_digest from barrel where barrel.number = new.barrel))
        """,
    ),

    // The only change to the past is to undo a whole entry that's the last of all its barrels.
    db_rules.on_update("opening_is_final", "barrel", "new.opening_digest = old.opening_digest"),
    db_rules.on_delete("snapshot_is_kept", "snapshot", "false"),
    db_rules.on_update(
      "entry_is_undone_whole",
      "entry",
      """
        new.is_undone
        and (new.done_on, new.recorded_by, new.action, new.moved)
          = (old.done_on, old.recorded_by, old.action, old.moved)
        and not exists (
          select 1 from snapshot where snapshot.entry_id = new.id and digest_after is not null)
        """,
    ),
    db_rules.on_update(
      "only_the_last_is_undone",
      "snapshot",
      """
        new.digest_after is null
        and (new.entry_id, new.barrel, new.digest, new.as_of)
          = (old.entry_id, old.barrel, old.digest, old.as_of)
        and not exists (
          select 1 from snapshot
          where snapshot.barrel = new.barrel and entry_id > new.entry_id and digest_after is not null)
        """,
    ),

    // As part of `only_the_last_is_undone`, this would make every entry wait for every other.
    db_rules.on_update(
      "undo_is_in_the_book",
      "snapshot",
      "exists (select 1 from entry where entry.id = new.entry_id and is_undone)",
    ),

    // This rule and the next check each link of the chain as it's added, by comparing an entry's
    // snapshots with its barrels. So a transaction can record only one entry for a barrel.
    db_rules.on_insert(
      "entry_moves_its_litres",
      "entry",
      """
        (select jsonb_object_agg(barrel.number, case
            when new.action->>'kind' = 'measurement' then (barrel.contents->'litres')::numeric
            else (barrel.contents->'litres')::numeric - (snapshot.contents->'litres')::numeric end)
          from snapshot join barrel on barrel.number = snapshot.barrel
          where snapshot.entry_id = new.id)
        = case new.action->>'kind'
          when 'measurement' then jsonb_build_object(new.action->>'barrel', new.action->'level')
          when 'fill' then jsonb_build_object(new.action->>'barrel', new.action->'litres')
          when 'transfer' then jsonb_build_object(
            new.action->>'to', new.action->'litres',
            new.action->>'from', -(new.action->'litres')::numeric)
          when 'bottling' then (
            select jsonb_object_agg(drawn.number, -drawn.litres) from (
              select draw->>'barrel' as number, sum((draw->'litres')::numeric) as litres
              from jsonb_array_elements(new.action->'draws') draw group by 1) drawn)
        end
        """,
    ),

    // Of each harvest, the barrel that's filled gains what was moved, and those that are drawn
    // lose it between them.
    db_rules.on_insert(
      "entry_moves_its_harvests",
      "entry",
      """
        not exists (
          select 1
          from (
            select barrel.contents->'litres' > snapshot.contents->'litres' as is_filled,
              snapshot.contents as was, barrel.contents as now,
              row_number() over (partition by barrel.contents->'litres' > snapshot.contents->'litres') as place
            from snapshot join barrel on barrel.number = snapshot.barrel
            where snapshot.entry_id = new.id) link,
            lateral (values
              (1, case when link.is_filled then link.now else link.was end),
              (-1, case when link.is_filled then link.was else link.now end),
              (-1, case when link.place = 1 then new.moved end)) term (sign, mix),
            jsonb_to_recordset(term.mix->'portions') portion (harvest text, litres numeric)
          group by link.is_filled, portion.harvest
          having sum(term.sign * portion.litres) <> 0 or min(term.sign) = max(term.sign))
        """,
    ),

    // An account has one token, and the admin's is ADMIN_TOKEN.
    db.step(
      "admin_has_one_token",
      """
        update account set token_hash = null where id = 1;
        alter table account add constraint admin_has_one_token check (id <> 1 or token_hash is null)
        """,
    ),

    // An undone entry's snapshot of a barrel may go with that barrel. The entry itself stays.
    db_rules.on_delete(
      "snapshot_goes_with_barrel",
      "snapshot",
      "old.digest_after is null and not exists (select 1 from barrel where barrel.number = old.barrel)",
    ),
    db_rules.drop("snapshot_is_kept"),
  ]
}
