// The tables, and the rules that the database itself keeps.
import server/db
import server/db_rules
import server/idempotency_sql

pub type Migrations {}

// At startup the server runs any of these that it hasn't run before. To change a table, add a step
// at the end, and never edit one that has run.
pub Migrations is db.Schema {
  steps = [
    // Another app has another id, so neither starts on the other's database. Only change it if you
    // copy this project to begin a new app.
    db.app_id("189571b4e8aef58a"),
    idempotency_sql.create_table,
    db.step(
      "create_account",
      """
        create table account (
          id bigserial primary key,
          name text not null,
          role text not null,
          token_hash bytea unique);
        insert into account (name, role) values ('admin', 'master')
        """,
    ),
    db.step(
      "create_barrel",
      """
        create table barrel (
          number bigint primary key,
          tier bigint not null check (tier >= 1),
          capacity numeric(10, 3) not null,
          floor numeric(10, 3) not null,
          constraint floor_fits check (floor between 0 and capacity))
        """,
    ),

    // A barrel's portions are always read and written together, so they're one value: a `Mix`.
    db.step(
      "add_contents",
      """
        alter table barrel
          add contents jsonb not null,
          add as_of date not null,
          add constraint within_capacity check ((contents->>'litres')::numeric between 0 and capacity)
        """,
    ),
    db_rules.always(
      "portions_add_up",
      "barrel",
      """
        (contents->>'litres')::numeric = (
          select coalesce(sum((portion->>'litres')::numeric), 0)
          from jsonb_array_elements(barrel.contents->'portions') portion)
        """,
    ),
    db.step(
      "create_entry",
      """
        create table entry (
          id bigserial primary key,
          done_on date not null,
          recorded_by bigint not null references account,
          action jsonb not null,
          moved jsonb not null);
        create index barrel_by_tier on barrel (tier) where capacity > 0;
        create index entry_by_kind on entry ((action->>'kind'), id)
        """,
    ),
    db.step(
      "add_undo",
      """
        alter table entry add is_undone boolean not null default false;
        create table snapshot (
          entry_id bigint not null references entry,
          barrel bigint not null references barrel,
          contents jsonb not null,
          as_of date not null,
          primary key (entry_id, barrel));
        create index snapshot_by_barrel on snapshot (barrel, entry_id)
        """,
    ),
    db.step(
      "create_plan",
      """
        create table plan (
          id bigserial primary key,
          made_on date not null,
          brief jsonb not null,
          plan jsonb not null)
        """,
    ),
    db.step("create_harvest", "create table harvest (day date primary key)"),
  ]
}
