# Reviews

## 2027-01-08, at 0831db9
**No bug found.**

### What was tried
All of it went through HTTP, on Postgres. No request got a 5xx.
- 21,200 plans for 2,650 generated cellars, with barrels from a few millilitres to a million litres, ties, leap days, jugs, averages and steady sales. Each order was replayed in exact fractions, and kept the floors, capacities, ages and whole jugs. Every round's litres added up, and every plan read back the same.
- 4,000 entries, undos, changes of setup and plans from twelve callers at once, most sent twice under one key. None counted twice, and the barrels matched a replay of the book.
- A kill during a large plan and a run of 300 transfers, and then all of them again under the same keys. Each counted once.
- Strangers, workers on the master's routes, a replaced token, odd numbers, dates and names, misspelt and doubled fields, and paging.
- 480 barrels of 1,000 harvests in two tiers, for 240 rounds. A plan took 10 to 15 seconds, 26 to 46 with an average, and 235 if steady with an average. README.md gave lower times. Entries weren't held up by six plans at once.

### For the owner to decide
Each follows the rules as they're written, but could hurt. Unless it says otherwise, a barrel has a capacity of 100 and a floor of 60, a plan has one target, today, and nothing evaporates. "90 at 20" means 90 litres that are 20 years old.

1. **A yearly sale that comes a day earlier is doubled in the projection.** Tier 1 has 100 at 20, and tier 2 has 100 at 10. With targets of 6 litres on 2027-10-02 and 2028-10-02, and ten more years, a steady plan has 12 rounds at 100%. Move the second to 2028-10-01, and both are in "the last twelve months". Every later year then has two sales, a day apart, and the answer is 22 rounds at 60%. Should the master say which targets repeat?
2. **The steady percentage can be far below one that works.** Tier 1 has 90 at 20, and tier 2 has two barrels of 90 at 10. Plan 30 with 40 of new stock, a minimum age of 3, 5% evaporation and ten more years. The answer is 54%, yet an ordinary plan for 84% has no shortfall. A higher percentage was found in 33 of 2,173 such cellars. Should the search try every percentage, where that's quick?
3. **A trickle of new stock can stop sales for good, at an ordinary rate of evaporation.** Tier 1 has 100 at 20, and tier 2 has 100 at 15. Plan 3 with 40 of new stock, a minimum age of 12 and 60 more years. At 2%, sales go on past the twentieth year. At 3%, the last 41 rounds sell nothing, with a jug of 5 or without. The owner has accepted this rule before, but 3% is the rate in README.md's example.
4. **A larger target can sell less.** Tiers 1, 2 and 3 have 60 at 11, 100 at 5 and 100 at 30. With a minimum average of 10 and a jug of 5, a target of 11 is met, but one of 20 sells only 10. The aim shortens the pour from tier 2, which ends the barrel's turn, though tier 3 could spare 40. Should a source that meets the average still be tried?
5. **Emptying a barrel "by the book" hides what it had lost.** One that held 100 ten years ago is expected at 73.745 at 3%, so a plan for 30 bottles 13.745. Record moving the books' 100 litres to an empty barrel and back, as for a repair. The plan now expects 100 and bottles 30, which would really leave 43.745. That's the agreed formula, but it goes against the intent of rule 11. Should emptying a barrel need a measurement first?
6. **An order's step can be refused after it's been poured.** Tiers 1 and 2 each have a barrel that was full a year ago. At 3%, a plan for 20 bottles 20 and transfers 22.998. Unless the barrels are measured first, as README.md says, that transfer gets `over_capacity`. And in a cellar of 1,000 harvests, an order's fill gets `too_many_harvests`.
7. **A steady plan may use the cellar up.** With the cellar of item 1, a target of 10 and ten more years, the answer is 72%. The year after that sells 0.8 of 7.2 litres. README.md warns of this, but the reply doesn't.
8. **A jug that's large for a barrel can stop its sales.** A full bottling barrel has a capacity of 10 and a floor of 6, and tier 2 has 100 at 10. Plan 3 with 3 of new stock, a jug of 5, 3% and five more years. The rounds sell 3, 0.79 and then nothing, since no jug fits. Nothing in the reply points to the jug.

## 2027-01-08, at 81f73d0
**One bug found.** This review looked where the one above didn't. As there, a barrel has a capacity of 100 and a floor of 60, and nothing evaporates. Today is 2027-01-08.

### Bug: a target of 0 litres counts as "the next sale", and the real sale is lost
Such a target is the only way to say that new stock arrives on a day when nothing is sold. Put one between two sales, and today's order has either of two faults that the owner has already had mended, in the ticket of d06a552. Both cases use this plan:

    {"min_age_years":12,"evaporation_percent":0,"more_years":0,"targets":[
      {"on":"2027-01-08","litres":N},
      {"on":"2027-10-01","litres":0,"new_stock":40},
      {"on":"2028-01-08","litres":N}]}

**It buries old vinegar.** In tier 1, barrel 1 has 100 at 20, and barrel 2 has 60 at 2. In tier 2, barrel 3 has 100 at 11. N is 30.
- Right: bottle 30, transfer 30 from 3 to 1, and sell all 30 in 2028. Barrel 3 is old enough for that sale, and none comes sooner, so rule 12 of NOTES.md keeps it out of barrel 2. The program gives this answer without the middle target.
- Seen: the order bottles 30, and transfers 40 from 3 to **2**, where it can't be sold for ten years. The sale in 2028 gets 10. A steady plan falls from 100% to 66%, and orders the same transfer while it shows no shortfall.

**An empty barrel takes the sale's vinegar.** In tier 1, barrel 1 has 80 at 20, and barrel 2 is empty. In tier 2, barrel 3 has 100 at 15. N is 20.
- Right: bottle 20, transfer 40 from 3 to 1, and sell all 20 in 2028, since the fullest barrel comes first if that covers more of the next sale. The program gives this answer without the middle target, or if that sells 0.001 litres.
- Seen: the 40 go to barrel **2**, all below its floor, and the sale in 2028 gets nothing. A steady plan answers 50%.

Both happen with no `new_stock` too, so a target that asks for nothing loses the sale. No page defines "the next sale". I took it that a day when nothing is to be sold isn't one.

### What was tried
All of it went through HTTP, on Postgres. The only 5xx was 503, while the database's connections were being cut.
- 17,205 plans for 3,441 cellars of up to six tiers, with gaps in the tiers, retired barrels, leap days, jugs and averages. Every order, and every figure of all 182,631 rounds, matched a model in exact fractions. I wrote that after reading the code, so it finds slips, and not misread rules such as the bug above.
- 1,500 plans without a jug, on this build and the one before the jug. All were the same, and the old build's plans read back the same.
- An upgrade from c02cccc, before `add_opening`, with 625 entries and 30 plans. All read the same, and an old key was honoured. After more work, undoing the whole book gave back every opening.
- 1,200 entries and 75 undos through two servers on one database, with 239 connections cut, 19 of them just after a commit was sent. Each counted once, and every harvest added up.
- A transfer that races the removal or retirement of its barrel, with each side winning, and eight callers on two servers who race past the quotas of barrels and harvests.
- 100 tiers at all three quotas, where a plan took 17 seconds. Of its 887 steps, only the fill was refused, as in item 6 above. Also full pages of the largest entries, and a plan after 6,000 unmeasured ones, which took half a second.

### For the owner to decide
These are numbered on from the list above.

9. **A refill can bury the next sale's vinegar in tier 2.** Tiers 1, 2 and 3 have 100 at 20, 60 at 1 and 100 at 15. Plan 40 today and 40 in a year, with a minimum age of 12. The order pours tier 3's 40 into tier 2, and the second sale gets nothing. If tier 2 is full, they stay, and that sale is met. Should rule 12 cover every tier?
10. **Adding an empty bottling barrel can halve the sales.** Tier 1 has 100 at 20, and tier 2 has 100 at 15. A target of 10 with seven more years is met in full. Add an empty barrel to tier 1, and the first order gives it all 40 that tier 2 can spare, which leaves it below its floor. The last four sales get nothing, and the steady answer is 50%. Should a refill skip a barrel that it can't lift above its floor, as a top-up does?
11. **One sale that can't be made takes a steady plan to 0%.** Tiers 1 and 2 each have 100 at 11. Plan 5 today, with a minimum age of 12 and ten more years. An ordinary plan meets every sale but the first. The steady one sells nothing, and doesn't say which round was the cause.
12. **A wrong opening can't be taken back after a first entry, even one that's undone.** Add a barrel, measure it, and undo that. Removing it gets `has_entries`, and its portions can't be changed, so a mistyped harvest goes on setting its bottlings' ages. Should undone entries block a removal?
13. **README.md says that a write repeated under one key is done once, but there are exceptions.** A key lasts 24 hours. With its row aged by 25 in the database, a repeated transfer counted twice. And a repeated `POST /accounts/:id/token` makes a second token, which ends the first. Also, the repeat of a 3 MB plan gets 409 `already_done`, without the plan's id. Should README.md say so?
14. **`GET /healthz` answers 200 while the database can't be reached,** though `GET /barrels` gets 503. It still did after 15 seconds. Should it check the database?
