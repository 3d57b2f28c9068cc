# The Age in the Barrel

An HTTP service on Postgres for a cellar of vinegar barrels that are topped up from one another. Workers record what they pour, measure and bottle. The service tracks each harvest's share of each barrel, and gives each bottling its average and youngest age. The cellar master enters sales targets, and gets a transfer order and a projection of the ages over the years.

## Running it
Build it with `stet build`, which writes tmp/main. It needs `ADMIN_TOKEN`, which is the first cellar master's token, and `DATABASE_URL`. It listens on `HOST` and `PORT`, or else 127.0.0.1:8080. To try it on a development database, with Postgres 14 or later installed:

    export ADMIN_TOKEN=$(openssl rand -hex 16)
    kit/bin/with-database tmp/main &

Then set up a barrel to bottle from and a younger one, record some work, and ask for a plan:

    api() { curl -s "127.0.0.1:8080$1" -H "Authorization: Bearer $ADMIN_TOKEN" --json "$2"; echo; }
    api /barrels '{"number":1,"tier":1,"capacity":100,"floor":60,"portions":[{"harvest":"2010-10-01","litres":90}]}'
    api /barrels '{"number":2,"tier":2,"capacity":100,"floor":60,"portions":[{"harvest":"2020-10-01","litres":95}]}'
    api /entries '{"kind":"measurement","barrel":1,"level":87.5}'
    api /entries '{"kind":"transfer","from":2,"to":1,"litres":12.5}'
    api /entries '{"kind":"bottling","draws":[{"barrel":1,"litres":10}],"min_age_years":5}'
    api /entries '{"kind":"fill","barrel":2,"harvest":"2026-10-01","litres":15}'
    api /plans '{"min_age_years":1,"evaporation_percent":3,"targets":[{"on":"'$(date -u +%F)'","litres":8,"new_stock":40}]}'

To upgrade from a build that lacks the migration `add_opening`, stop that build first. It can't be started again afterwards. The entries that it recorded are taken as they stand, and aren't checked.

## The API
Volumes are in litres, to three places. Tier 1 is the oldest, and a higher tier is younger. Every route but `GET /healthz` needs a bearer token. A write that's repeated with the same `idempotency-key` header is done once. A list takes `limit`, and `after` with the last page's `next`.

| Route | Who | What it does |
|-|-|-|
| `POST /accounts` | master | Adds an account, with a `name` and a `role` of `worker` or `master` |
| `POST /accounts/:id/token` | master | Gives it a new token, which ends the last one. For account 1, change `ADMIN_TOKEN` and restart instead |
| `POST /barrels` | master | Adds a barrel, with the `portions` that it held `on` a day |
| `PATCH /barrels/:number` | master | Changes its `tier`, `capacity` or `floor` |
| `DELETE /barrels/:number` | master | Removes one whose entries, if any, are all undone. Those stay in the book, and its number starts afresh |
| `GET /barrels`, `GET /barrels/:number` | all | Levels and today's ages, and for one barrel, each harvest's share |
| `POST /entries` | all | Records one of the four kinds above, done today or `on` an earlier day |
| `GET /entries`, `GET /entries/:id` | all | The cellar book, newest first, with the ages of what `moved`. Filter as in `?kind=bottling` |
| `POST /entries/:id/undo` | master | Takes back an entry, if its barrels have no later one |
| `POST /plans` | master | Makes and saves a plan. It changes no barrel |
| `GET /plans`, `GET /plans/:id` | all | The plans, newest first |

A refusal has an `error` to read and usually a `code`, such as `too_young` or `over_capacity`.

A bottling may claim `min_age_years`, which is judged by its youngest portion, and `min_average_years`, from 0 to 1,000 with up to two places. If the whole bottling's average is lower, it's refused as `average_too_young`.

### Plans
Each target is one round of work: bottle `litres`, refill each tier from the next younger, and add up to `new_stock`. The last twelve months of targets then repeat for `more_years`, which is 10 unless you say. The yearly `evaporation_percent` is the master's guess, and isn't estimated from the measurements.
- `order` has the `steps` for the first target. Once a step is done, post it to `/entries` as it is. They assume the order's `levels`, which allow for evaporation since each barrel was last measured, or else added. A recorded transfer brings them no more than its source was expected to hold. So record a measurement of each barrel first, and plan again if those are off.
- `projection` has a row for each round, with what's `bottled`, its `ages`, any `shortfall`, and the litres and ages of each tier. The first row's `evaporated` is all that the order's `levels` are short of the books.

A yearly sale's date may slip. So a target doesn't repeat if its first repeat would come less than seven days after the last target, unless just one of those two is for 0 litres. Dates can't always tell which sales are the same: **a sale that slips further is still doubled, and a separate sale that close isn't repeated.**

To plan new stock for a day with no sale, give that day a target of 0 litres. It has its row, refills and new stock, but the planner looks past it for the next sale, and for the day when a higher tier's vinegar could be bottled.

The planner holds a refill back if it would make the product too young, or put old vinegar in a bottling barrel that's too young. It refills the lowest barrels first, or in tier 1 the fullest, if that covers more of the next sale. It's greedy, so a shortfall doesn't show that no plan could do better. A barrel that keeps evaporating to its floor keeps getting new stock, and that trickle can keep it too young for good.

A plan may also have any of these:
- `min_average_years`, which every bottling then meets and claims. The planner blends younger vinegar into a bottling or a bottling barrel only down to 0.01 years above it, though a top-up's last jug may use that margin. A barrel that this has stopped still takes vinegar that meets the average. NOTES.md has the rules.
- `"steady": true`, which cuts every target's `litres` to one whole percentage that has no shortfall. The reply has that `steady_percent`, your brief as you sent it, and the order and projection for the cut targets. Unless it's 100, one more would fall short, though a still higher one might not. **The answer covers only the years projected,** so the cellar may run short in the very next one. It takes up to eight plans to find, which has taken 40 to 240 seconds at the quotas, depending on the cellar and the machine. The server allows ten minutes, so let your client wait.
- `jug_litres`, from 0.001 to 1,000, which makes every transfer in every round a whole number of jugs. Steps still give `litres`. Bottlings and new stock aren't rounded, and workers may record any amount.
  - A refill is rounded down. A transfer that comes to nothing is left out, and the next source is tried.
  - A top-up, which comes before the bottling, is rounded up, and what's over stays in the barrel. But if its last jug would break a floor, a capacity or the minimum average, it's rounded down, and the sale may be short.
  - A barrel above tier 1 with less than a jug to spare counts as having nothing, so it may be given younger vinegar or new stock.

## What's proved and what's tested
The proofs, of both entries and plans, stop at the cellar in memory. They don't cover loading, saving or replies.

**Proved of an entry,** for every cellar:
- A barrel's portions add up exactly to its volume, and it never holds more than its capacity.
- A transfer or a measurement takes every harvest, each within a microlitre of its exact share, and leaves the rest. A barrel that's filled gains just what was moved, harvest by harvest. Each level changes by just what the entry says, and no other barrel's contents change.
- A bottling leaves each barrel in its old proportions, to a microlitre for each draw from it. The bottles have just as much of each harvest as the barrels lost.
- No draw or evaporation removes a harvest from a barrel without emptying it, even a trace. So a measurement never raises a barrel's youngest age.
- A bottling has every harvest of the barrels that it's drawn from. If it's accepted, none of them is younger than its claim. Its youngest age is right in whole years.
- A bottling is accepted only if the average that's worked out for it meets its claim. Working that out is only tested.
- An entry sets the `as_of` day of the barrels that it names, and of no others.
- The cellar accepts an entry exactly when its barrels exist, and its dates, tiers, volumes and claims allow it. The route's own refusals, such as a quota or a future day, are only tested.

**Proved of a plan,** whenever one is returned:
- Its order expects a level for every barrel, no higher than the recorded one. From those levels, no step draws a barrel below its floor or fills it past capacity.
- Each later round keeps those limits too, from the levels that it starts with. That it starts from what the round before it left is only tested.
- Every projected bottling meets the minimum age by its youngest harvest. The order's bottling claims that age, and any minimum average. The forecast of evaporation drops no harvest from a barrel that it doesn't empty.
- Each target that you gave has a round on its day, where what's bottled and the shortfall add up to the target. For the rounds that `more_years` adds, that's only tested. The order bottles as many litres as the first round shows.
- If a bottling barrel is old enough for the next sale, no step of a plan pours in anything that isn't. If it's too young, no step pours in anything that's old enough. That sale is the first later target of yours with litres to sell. Finding it among the repeats is only tested.
- With a jug, every transfer in the order or in a later round is a whole number of jugs. Which way it's rounded is only tested.
- A steady plan shows no shortfall in any round, and is the ordinary plan for the targets cut to its percentage. It's only tested that a cut was needed, and that one percent more would fall short.

**Checked by the database at each commit,** whichever route wrote, and not proved:
- A barrel's portions add up, and fit its capacity.
- A barrel holds what its last entry that isn't undone left in it, or else its opening portions. Each entry starts from what the one before it left. These compare MD5 digests, so they catch mistakes and not forgery.
- A new entry changes the levels that it says, and its barrels gain or lose just what it `moved` of each harvest. The database doesn't check proportions, or that a drawn barrel keeps its traces, which are proved above.
- Opening portions and entries can't be edited. An undo covers a whole entry, and only one that's the last of all its barrels.
- A barrel can't be removed while it has an entry that isn't undone.

**Checked on every call:** that each planned step would be accepted as an entry, if the books had the levels that the plan expects. The quota of harvests isn't checked. The minimum average is, so no ordered or projected bottling is below it. It's also checked that no step dilutes a bottling barrel that holds vinegar and would meet the average at the next sale. If a check fails, so does the request, and no plan is saved.

**Only tested:**
- Average ages, the fractions of a year in an age, and percentages. Runs of entries are compared with a plain model.
- How much evaporates in a forecast, and that unmeasured work hides none of it, even along a chain of transfers. Runs of requests are compared with a day-by-day model.
- Which barrels are refilled first. For tier 1, generated cellars are compared with a plain model.
- Top-ups, what's blended and poured for an average, and how many jugs are poured. Orders for generated cellars of two tiers are compared with a plain model, with a jug and without. Others, down to barrels of a few millilitres, test that rounding never trips the checks above.
- Which barrels above tier 1 rest from younger vinegar and new stock, and that the date of a day with no sale doesn't decide that.
- How much a plan sells, the days of the repeated targets, each tier's outlook, and that the order's bottling has the ages that were projected.
- That the routes accept good requests and show what's saved. Runs of requests are compared with a replay of the book, also after a barrel is removed and added again.
- Retries, and workers who act at once. A transfer, a bottling from several barrels and an undo each count in full or not at all, under every kind of simulated fault.
- Who may call each route, and that a replaced token is refused.
- The quotas: 500 barrels, 1,000 harvests and 240 rounds in a plan. At all three at once, a plan has taken up to 17 seconds, or 14 to 46 with an average, with or without a jug, and a bottling from every barrel about 5. slow/steady.py, which is run by hand, asks for a steady plan there. Unmeasured work adds to a plan's time: 10,000 transfers have added 0.2 seconds, and 500 bottlings from every barrel about 6.
