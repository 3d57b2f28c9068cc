// The cellar master asks for plans, and everyone can read them. A plan changes no barrel.
import error
import format { Flat }
import json { Json }
import sql { Row }
import time { Date }
import server/db { Page, Tx }
import server/http { Created }
import server/owned
import server/row
import server/verbs { Verbs }
import ./access { Bearer, Master, Worker }
import ./barrel { Level, Number }
import ./barrel_rows { BarrelRow }
import ./evaporation { BookLevel, Unmeasured }
import ./plan { Brief, Plan }
import ./refusals
import ./steady

pub fn add_routes(edit router: http.Router<Bearer>) {
  // At the quotas, a plan loads 20 MB of portions and takes several seconds, and a steady one
  // takes up to eight times as long.
  router.with(
    http.Options { cpu: 2s, time_limit: 10m },
    slow => slow.change_after("POST /plans", make_plan, save_plan),
  )

  router.query("GET /plans", list_plans)
  router.query("GET /plans/:id", show_plan)
}

const max_rounds = 240

fn check_rounds(rounds: Size) {
  if rounds > max_rounds {
    fail error.bad_request(
      "A plan has at most {max_rounds} rounds, counting its more_years.",
      "too_many_rounds",
    )
  }
}

data Made { on: Date, brief: Brief, plan: Plan }

// A large cellar takes a while to plan, so this holds no transaction open as it works.
fn make_plan(master: Master, take _: http.CallKey, request: http.Request, brief: Brief) -> Made {
  check_rounds(brief.rounds())

  barrels = access.barrels_for_master(master).read_only()
  (start, unmeasured) = db.snapshot(tx => {
    loaded = tx.all<BarrelRow>("select * from {barrels} order by number")
    (barrel_rows.cellar_of(edit tx, barrels, loaded), load_unmeasured(edit tx, master))
  })

  today = refusals.today()
  if brief.targets[0].on < today {
    fail error.bad_request("The first target's day has passed.", "in_the_past")
  }

  // This leaves room in a `Day` for the years that are projected after it.
  if brief.targets.any(target => target.on.year > today.year + 100) {
    fail error.bad_request("A target is more than a century away.", "too_far_ahead")
  }

  planned = request.compute(() => if brief.steady == true {
    steady.make(start, unmeasured, brief)
  } else {
    plan.make(start, unmeasured, brief)
  })

  // A target that a steady plan has cut to nothing may repeat, where it didn't before.
  check_rounds(planned.projection.size)
  Made { on: today, brief, plan: planned }
}

// A row for each entry would take several times the memory, and nothing limits the book.
data Worked is Row {
  number: Int,
  entries: List<Int>,
  days: List<Date>,
  levels: List<Level>,
  are_measured: List<Bool>,
  sources: List<Number>,  // the barrel's own number, except in a transfer to it
}

fn Worked.book_level(self, at: Size) -> BookLevel {
  BookLevel {
    entry: @entries[at],
    on: @days[at],
    litres: @levels[at],
    cause: if @are_measured[at] {
      :measured
    } else if @sources[at] == @number {
      :other_work
    } else {
      :transfer_from(@sources[at])
    },
  }
}

// Steps back from the end of the book, an entry at a time, through each barrel and the source of
// each transfer to it. It stops at a measurement, so it reads no more of a long book than it needs.
//
// A snapshot is of a barrel just before an entry. So what one entry left is in the next one's
// snapshot, or else in the barrel itself. An undone entry's snapshots have no `digest_after`.
// Asking the entry instead, by a join, can make Postgres scan the book at every step.
fn load_unmeasured(edit tx: Tx, master: Master) -> Unmeasured {
  // Postgres overrates a recursive query, and would spend 300 ms compiling this one for any cellar.
  _ = tx.one<Text>("select set_config('jit', 'off', true)")

  (entries, snapshots) = (access.entries_for_master(master), access.snapshots_for_master(master))
  (barrels, end_of_book) = (access.barrels_for_master(master), Int.max_value())
  worked = tx.all<Worked>("""
    with recursive needed (number, id, next_id, is_measured, source) as (
      select number, {end_of_book}, null::bigint, false, number from {barrels}
      union
      select named.number, coalesce(last.id, 0), needed.id,
        coalesce(last.action->>'kind' = 'measurement', true),
        coalesce((last.action->>'from')::bigint, named.number)
      from needed
        cross join lateral (values (needed.number), (nullif(needed.source, needed.number))) named (number)
        left join lateral (
          select entry_id as id, (select action from {entries} where entry.id = snapshot.entry_id)
          from {snapshots}
          where snapshot.barrel = named.number and entry_id < needed.id and digest_after is not null
          order by entry_id desc limit 1) last on true
      where not needed.is_measured and named.number is not null)
    select needed.number, array_agg(needed.id) as entries, array_agg(after.as_of) as days,
      array_agg((after.contents->>'litres')::numeric) as levels,
      array_agg(needed.is_measured) as are_measured, array_agg(needed.source) as sources
    from needed, lateral (
      select as_of, contents from {snapshots}
      where snapshot.barrel = needed.number and snapshot.entry_id = needed.next_id
      union all
      select as_of, contents from {barrels}
      where barrel.number = needed.number and needed.next_id = {end_of_book}
      limit 1) after
    group by needed.number
    """)
  Map.of(worked, each => (each.number, List.filled_by(each.days.size, at => each.book_level(at))))
}

data Stored is Row { id: Int, made_on: Date, brief: json.AsText<Brief>, plan: json.AsText<Plan> }
data PlanView is Json { id: Int, made_on: Date, brief: Brief, plan: Flat<Plan> }

fn save_plan(master: Master, edit tx: Tx, made: Made) -> Created<PlanView> {
  id = row.required(tx.execute_one<Int>("""
    insert into {access.plans_for_master(master)} (made_on, brief, plan)
    values ({made.on}, {json.AsText(made.brief)}, {json.AsText(made.plan)}) returning id
    """))
  Created(PlanView { id, made_on: made.on, brief: made.brief, plan: Flat(made.plan) })
}

data Listed is Json, Row { id: Int, made_on: Date, brief: json.AsText<Brief> }

fn list_plans(caller: Worker, edit tx: Tx, paging: owned.Wanted<100>) -> Page<Listed> {
  tx.page<Listed>(access.plans(caller), "id desc", paging.page())
}

fn show_plan(caller: Worker, edit tx: Tx, id: Int) -> PlanView {
  stored = error.found(tx.find<Stored>(access.plans(caller), id))
  PlanView { id, made_on: stored.made_on, brief: stored.brief.value, plan: Flat(stored.plan.value) }
}
