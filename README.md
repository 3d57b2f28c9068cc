# The Age in the Barrel

This is an HTTP service for a vinegar cellar whose barrels are topped up from one another. Workers record what they pour, measure and bottle. The service tracks each harvest's share of each barrel, and gives each bottling its average and youngest age. The cellar master enters sales targets, and gets back an order of work and a projection of the ages over the years. The data is kept in Postgres.

## How the cellar works
- A **harvest** is named by its date, and its age counts from that day. A barrel holds a **portion** of each harvest that has reached it, and every draw takes those in proportion. A portion that's too small to count is a **trace**, and is still present.
- A **tier** is a group of barrels at one stage of ageing. Tier 1 is the oldest, and only its barrels, the **bottling barrels**, are bottled. A higher tier is younger, and **new stock** goes only into the highest. Vinegar may be transferred to an older tier or within a tier, but never to a younger one.
- A barrel's **floor** is the level that a plan never draws it below. What it holds above that is what it can **spare**.
- An **entry** records one piece of work in the cellar **book**. It's a `fill` with new stock, a `transfer`, a `measurement` of a level, or a `bottling`.
- A **target** gives a day, the litres to sell on it, and the new stock that's on hand then.
- A **top-up** pours vinegar into the bottling barrels before a bottling, if they can't spare enough for it.
- A **refill** comes after the bottling, and fills a tier's barrels from the next younger tier.
- A **round** is the work for one target. It tops up if it has to, bottles, refills each tier from the oldest on, and adds the new stock.

## Making a first plan
You need Stet, Postgres 14 or later, and curl 7.82 or later. From the project's folder, build the server and start it on an empty development database:

    stet build
    export ADMIN_TOKEN=$(openssl rand -hex 16)
    DATA=$(mktemp -d) kit/bin/with-database tmp/main &
    until curl -sf -o /dev/null 127.0.0.1:8080/healthz; do sleep 1; done

Add a bottling barrel and a younger one, and record an entry of each kind:

    api() { curl -s "127.0.0.1:8080$1" -H "Authorization: Bearer $ADMIN_TOKEN" --json "$2"; echo; }
    api /barrels '{"number":1,"tier":1,"capacity":100,"floor":60,"portions":[{"harvest":"2010-10-01","litres":90}]}'
    api /barrels '{"number":2,"tier":2,"capacity":100,"floor":60,"portions":[{"harvest":"2020-10-01","litres":95}]}'
    api /entries '{"kind":"measurement","barrel":1,"level":87.5}'
    api /entries '{"kind":"transfer","from":2,"to":1,"litres":12.5}'
    api /entries '{"kind":"bottling","draws":[{"barrel":1,"litres":10}],"min_age_years":5}'
    api /entries '{"kind":"fill","barrel":2,"harvest":"2026-10-01","litres":15}'

Now plan to sell 8 litres today and again in a year, with nothing in the bottles under a year old. Then stop the server.

    api /plans '{"min_age_years":1,"evaporation_percent":3,"more_years":1,"targets":[{"on":"'$(date -u +%F)'","litres":8,"new_stock":40}]}'
    kill $!

The reply has the plan's `id`, your request as its `brief`, an `order` and a `projection`. Those below are from 2027-01-08, with line breaks added. On another day, the dates and ages differ, and a leap day adds a little evaporation.

### Reading the order
The order is the work for the first target.

```json
{"on":"2027-01-08",
 "levels":[{"barrel":1,"litres":90.000},{"barrel":2,"litres":97.500}],
 "steps":[
  {"kind":"bottling","draws":[{"barrel":1,"litres":8.000}],"min_age_years":1},
  {"kind":"transfer","from":2,"to":1,"litres":18.000},
  {"kind":"fill","barrel":2,"harvest":"2027-01-08","litres":20.500}]}
```

The `levels` are what the plan expects the barrels to hold before you begin. They allow for evaporation since each barrel was last measured, or else added. So record a measurement of each barrel first, and plan again if those are off.

Do the `steps` in order. Here you bottle 8 litres from barrel 1, refill it with 18 from barrel 2, and fill barrel 2 with 20.5 of new stock. A top-up would show as a transfer before the bottling. Once a step is done, post it to `/entries` as it is, since a plan itself changes no barrel.

### Reading the projection
The projection has a row for each round. The first is the order's, and this is the second:

```json
{"on":"2028-01-08","evaporated":5.996,"bottled":8.000,"shortfall":0.000,
 "ages":{"average_years":14.27,"youngest_years":1.27,"youngest_harvest":"2026-10-01"},
 "stock_added":13.996,"stock_unused":26.004,
 "tiers":[
  {"tier":1,"litres":100.000,"ages":{"average_years":13.28,"youngest_years":1.00,"youngest_harvest":"2027-01-08"}},
  {"tier":2,"litres":100.000,"ages":{"average_years":4.51,"youngest_years":0.00,"youngest_harvest":"2028-01-08"}}]}
```

- About 6 litres have `evaporated` since the round before. In the first row, that field is all that the order's `levels` are short of the book.
- All 8 litres are `bottled`, so there's no `shortfall`. Where a target and a minimum age or average conflict, the minimum wins, and the rest of the target shows as the shortfall.
- The `ages` are those of the bottles. Their average is 14.27 years, but a label can claim only one year, because of the youngest portion. The field is left out if nothing is bottled.
- The cellar has room for about 14 litres of the new stock, which is `stock_added`. The `stock_unused` isn't carried over to the next round.
- The `tiers` show the cellar at the end of that day.

## Running it for real
The server needs `ADMIN_TOKEN`, which is the first cellar master's token, and `DATABASE_URL`. It listens on `HOST` and `PORT`, or else on 127.0.0.1:8080.

To upgrade from a build that lacks the migration `add_opening`, stop that build first. It can't be started again afterwards. The entries that it recorded are taken as they stand, and aren't checked.

## The API
Volumes are in litres, to three places. Every route but `GET /healthz` needs a bearer token. To retry a write safely, send it again with the same `idempotency-key` header. A different request under that key gets `key_reused`. A list takes a `limit`, and an `after` with the last page's `next`.

| Route | Who | What it does |
|-|-|-|
| `POST /accounts` | master | Adds an account, with a `name` and a `role` of `worker` or `master` |
| `POST /accounts/:id/token` | master | Gives it a new token, which ends the last one. For account 1, change `ADMIN_TOKEN` and restart instead |
| `POST /barrels` | master | Adds a barrel, with the `portions` that it held `on` a day |
| `PATCH /barrels/:number` | master | Changes its `tier`, `capacity` or `floor` |
| `DELETE /barrels/:number` | master | Removes one whose entries, if any, are all undone. Those stay in the book, and its number starts afresh |
| `GET /barrels`, `GET /barrels/:number` | all | Shows levels and today's ages, by number, and for one barrel, each harvest's share |
| `POST /entries` | all | Records an entry, done today or `on` an earlier day |
| `GET /entries`, `GET /entries/:id` | all | Shows the book, newest first, with the ages of what `moved`. Filter as in `?kind=bottling` |
| `POST /entries/:id/undo` | master | Takes back an entry, if its barrels have no later one |
| `POST /plans` | master | Makes and saves a plan |
| `GET /plans`, `GET /plans/:id` | all | Shows the plans, newest first |

A refusal has an `error` to read and usually a `code`, such as `too_young` or `over_capacity`.

A bottling may claim `min_age_years`, which is judged by its youngest portion, and `min_average_years`, from 0 to 1,000 with up to two places. If the whole bottling's average is lower, it's refused as `average_too_young`.

### Asking for a plan
A plan needs its `targets`, a `min_age_years` and a yearly `evaporation_percent`. That rate is the master's guess, and isn't estimated from the measurements. The last twelve months of targets repeat for `more_years`, which is 10 unless you say.

A yearly sale's date may slip. So a target doesn't repeat if its first repeat would come less than seven days after the last target, unless just one of those two is for 0 litres.

To plan new stock for a day with no sale, give that day a target of 0 litres. It has its row, refills and new stock, but the planner looks past it for the next sale.

The planner holds a refill back if it would make the product too young, or put old vinegar in a bottling barrel that's too young. It refills the lowest barrels first, or in tier 1 the fullest, if that covers more of the next sale. NOTES.md has the exact rules.

You may also ask for any of these:
- With `min_average_years`, every bottling meets and claims that average. The planner blends younger vinegar into a bottling or a bottling barrel only down to its **aim**, which is 0.01 years above it.
- With `"steady": true`, every target's `litres` is cut to one whole percentage that has no shortfall, and rounded down to a millilitre. It's 100 if the full targets can be met. Otherwise, one percent more would fall short. The reply has that `steady_percent`, your brief as you sent it, and the order and projection for the cut targets.
- With `jug_litres`, from 0.001 to 1,000, every transfer in every round is a whole number of jugs. Steps still give `litres`. Bottlings and new stock aren't rounded, and workers may record any amount.
  - A refill is rounded down. A transfer that comes to nothing is left out, and the next source is tried.
  - A top-up is rounded up, even past the aim, and what's over stays in the barrel. But if its last jug would break a floor, a capacity or the minimum average, it's rounded down, and the sale may be short.

## Limits
### Sizes and times
- A cellar has at most 500 barrels and 1,000 harvests, and a plan has at most 240 rounds. These are the three **quotas**.
- A barrel holds at most 1,000,000 litres, tiers go up to 100, and dates start in 1500. Targets are in order of date, from today to a century ahead.
- At all three quotas, a plan has taken up to 17 seconds, or 14 to 46 with an average, with or without a jug. A bottling from every barrel has taken about 5.
- A steady plan takes up to eight plans to find, which has taken 40 to 240 seconds at the quotas. The server allows ten minutes, so let your client wait.
- Work since the last measurements adds to a plan's time. 10,000 transfers have added 0.2 seconds, and 500 bottlings from every barrel about 6.

### The server
- An idempotency key lasts a day. After that, a repeated write is done again.
- A repeated request for a token makes another, even under the same key, and only the last one works.
- A reply of over 1 MiB, such as a very large plan, isn't kept for a repeat. The repeat gets 409 `already_done`, so look for the result in its list.
- `/healthz` doesn't check the database, so it answers 200 even while that's down.

### Plans
- The planner is greedy, so a shortfall doesn't show that no plan could do better.
- A steady plan covers only the years that are projected, so the cellar may run short in the very next one.
- A steady percentage can be well below one that works, because a smaller sale can fall short where a larger one doesn't. One sale that can't be made at all takes it to 0.
- Above tier 1, a refill can put old vinegar in a younger barrel, where it can't be sold until that barrel is old enough.
- Filling an empty bottling barrel can cost later sales, since what lies below its floor can't be bottled.
- With a jug and an average, a larger target can still sell less. Say that tiers 1, 2 and 3 hold 60 litres at 11 years, 100 at 5 and 100 at 9, with floors of 60. At an average of 10 and with a jug of 5, a target of 11 is met, but one of 20 sells 10. The aim shortens the pour from tier 2, and no source that misses the average may follow that.
- A barrel that keeps evaporating to its floor keeps getting new stock, and that trickle can keep it too young for good.
- Dates can't always tell which yearly sales are the same. A sale that slips a week or more earlier is doubled in the repeats, and a separate sale that's within the week isn't repeated.

## What's proved and what's tested
A rule that's proved holds for every input, and one that's tested has only been tried on some. `stet prove` checks the proofs, and `stet test --scripts` runs the tests. The proofs stop at the cellar in memory, so they don't cover loading, saving or replies.

**Proved of an entry,** for every cellar:
- A barrel's portions add up exactly to its volume, and it never holds more than its capacity.
- A transfer or a measurement takes every harvest, each within a microlitre of its exact share, and leaves the rest. A barrel that's filled gains just what was moved, harvest by harvest. Each level changes by just what the entry says, and no other barrel's contents change.
- A bottling leaves each barrel in its old proportions, to a microlitre for each draw from it. The bottles have just as much of each harvest as the barrels lost.
- No draw or evaporation removes a harvest from a barrel without emptying it, even a trace. So a measurement never raises a barrel's youngest age.
- A bottling has every harvest of the barrels that it's drawn from. If it's accepted, none of them is younger than its claim. Its youngest age is right in whole years.
- A bottling is accepted only if the average that's worked out for it meets its claim. Working that out is only tested.
- An entry sets the `as_of` day of the barrels that it names, and of no others.
- The cellar accepts an entry exactly when its barrels exist, and its dates, tiers, volumes and claims allow it. The route's own refusals, such as a quota or a future day, are only tested.

**Proved of a plan,** whenever one is returned:
- Its order expects a level for every barrel, no higher than the recorded one. From those levels, no step draws a barrel below its floor or fills it past capacity.
- Each later round keeps those limits too, from the levels that it starts with. That it starts from what the round before it left is only tested.
- Every projected bottling meets the minimum age by its youngest harvest. The order's bottling claims that age, and any minimum average. The forecast of evaporation drops no harvest from a barrel that it doesn't empty.
- Each target that you gave has a round on its day, where what's bottled and the shortfall add up to the target. For the rounds that `more_years` adds, that's only tested. The order bottles as many litres as the first round shows.
- If a bottling barrel is old enough for the next sale, no step of a plan pours in anything that isn't. If it's too young, no step pours in anything that's old enough. That sale is the first later target of yours with litres to sell. Finding it among the repeats is only tested.
- With a jug, every transfer in the order or in a later round is a whole number of jugs. Which way it's rounded is only tested.
- A steady plan shows no shortfall in any round, and is the ordinary plan for the targets cut to its percentage. It's only tested that a cut was needed, and that one percent more would fall short.

**Checked by the database at each commit,** whichever route wrote, and not proved:
- A barrel's portions add up, and fit its capacity.
- A barrel holds what its last entry that isn't undone left in it, or else its opening portions. Each entry starts from what the one before it left. These compare MD5 digests, so they catch mistakes and not forgery.
- A new entry changes the levels that it says, and its barrels gain or lose just what it `moved` of each harvest. The database doesn't check proportions, or that a drawn barrel keeps its traces, which are proved above.
- Opening portions and entries can't be edited. An undo covers a whole entry, and only one that's the last of all its barrels.
- A barrel can't be removed while it has an entry that isn't undone.

**Checked on every call,** and not proved:
- Each planned step would be accepted as an entry, if the books had the levels that the plan expects. That includes the minimum average, so no ordered or projected bottling is below it. It doesn't include the quota of harvests.
- No step dilutes a bottling barrel below the average, if it holds vinegar and would meet the average at the next sale.

If one of those checks fails, so does the request, and no plan is saved.

**These parts are only tested:**
- Average ages, the fractions of a year in an age, and percentages. Runs of entries are compared with a plain model.
- How much evaporates in a forecast, and that unmeasured work hides none of it, even along a chain of transfers. Runs of requests are compared with a day-by-day model.
- Which barrels are refilled first, and which are drawn from first. For tier 1, generated cellars are compared with a plain model.
- Top-ups, what's blended and poured for an average, and how many jugs are poured. Orders for generated cellars of two tiers are compared with a plain model, with a jug and without. Others, down to barrels of a few millilitres, test that rounding never trips the checks above.
- Which barrels above tier 1 rest from younger vinegar and new stock, and that the date of a day with no sale doesn't decide that.
- How much a plan sells, the days of the repeated targets, each tier's outlook, and that the order's bottling has the ages that were projected.
- That the routes accept good requests and show what's saved. Runs of requests are compared with a replay of the book, also after a barrel is removed and added again.
- Retries, and workers who act at once. A transfer, a bottling from several barrels and an undo each count in full or not at all, under every kind of simulated fault.
- Who may call each route, and that a replaced token is refused.
- The quotas. test/largest.py runs the built server at all three at once, and slow/steady.py, which is run by hand, asks for a steady plan there.
