// The cellar master asks for plans, and everyone can read them. A plan changes no barrel.
import error
import format { Flat }
import json { Json }
import sql { Row }
import time { Date }
import server/db { Page, Tx }
import server/http { Created }
import server/owned
import server/row
import server/verbs { Verbs }
import ./access { Bearer, Master, Worker }
import ./barrel_rows { BarrelRow }
import ./history_rows
import ./plan { Brief, Plan }
import ./refusals
import ./steady
import ./days

pub fn add_routes(edit router: http.Router<Bearer>) {
  // At the quotas, a plan loads 20 MB of portions and takes several seconds, and a steady one
  // takes up to eight times as long.
  router.with(
    http.Options { cpu: 2s, time_limit: 10m },
    slow => slow.change_after("POST /plans", make_plan, save_plan),
  )

  router.query("GET /plans", list_plans)
  router.query("GET /plans/:id", show_plan)
}

const max_rounds = 240

fn check_rounds(rounds: Size) {
  if rounds > max_rounds {
    fail error.bad_request(
      "A plan has at most {max_rounds} rounds, counting its more_years.",
      "too_many_rounds",
    )
  }
}

data Made { on: Date, brief: Brief, plan: Plan }

// A large cellar takes a while to plan, so this holds no transaction open as it works.
fn make_plan(master: Master, take _: http.CallKey, request: http.Request, brief: Brief) -> Made {
  check_rounds(brief.rounds())

  barrels = access.barrels_for_master(master).read_only()
  (start, past) = db.snapshot(tx => {
    loaded = tx.all<BarrelRow>("select * from {barrels} order by number")
    (barrel_rows.cellar_of(edit tx, barrels, loaded), history_rows.load(edit tx, master))
  })

  today = days.today()
  if brief.targets[0].on < today {
    fail error.bad_request("The first target's day has passed.", "in_the_past")
  }

  // This leaves room in a `Day` for the years that are projected after it.
  if brief.targets.any(target => target.on.year > today.year + 100) {
    fail error.bad_request("A target is more than a century away.", "too_far_ahead")
  }

  planned = request.compute(() => if brief.steady == true {
    steady.make(start, past, brief)
  } else {
    plan.make(start, past, brief)
  })

  // A target that a steady plan has cut to nothing may repeat, where it didn't before.
  check_rounds(planned.projection.size)
  Made { on: today, brief, plan: planned }
}

data Stored is Row { id: Int, made_on: Date, brief: json.AsText<Brief>, plan: json.AsText<Plan> }
data PlanView is Json { id: Int, made_on: Date, brief: Brief, plan: Flat<Plan> }

fn save_plan(master: Master, edit tx: Tx, made: Made) -> Created<PlanView> {
  id = row.required(tx.execute_one<Int>("""
    insert into {access.plans_for_master(master)} (made_on, brief, plan)
    values ({made.on}, {json.AsText(made.brief)}, {json.AsText(made.plan)}) returning id
    """))
  Created(PlanView { id, made_on: made.on, brief: made.brief, plan: Flat(made.plan) })
}

data Listed is Json, Row { id: Int, made_on: Date, brief: json.AsText<Brief> }

fn list_plans(caller: Worker, edit tx: Tx, paging: owned.Wanted<100>) -> Page<Listed> {
  tx.page<Listed>(access.plans(caller), "id desc", paging.page())
}

fn show_plan(caller: Worker, edit tx: Tx, id: Int) -> PlanView {
  stored = error.found(tx.find<Stored>(access.plans(caller), id))
  PlanView { id, made_on: stored.made_on, brief: stored.brief.value, plan: Flat(stored.plan.value) }
}
