# Reviews

## 2027-01-08, at 0831db9
**No bug found.**

### What was tried
All of it went through HTTP, on Postgres. No request got a 5xx.
- 21,200 plans for 2,650 generated cellars, with barrels from a few millilitres to a million litres, ties, leap days, jugs, averages and steady sales. Each order was replayed in exact fractions, and kept the floors, capacities, ages and whole jugs. Every round's litres added up, and every plan read back the same.
- 4,000 entries, undos, changes of setup and plans from twelve callers at once, most sent twice under one key. None counted twice, and the barrels matched a replay of the book.
- A kill during a large plan and a run of 300 transfers, and then all of them again under the same keys. Each counted once.
- Strangers, workers on the master's routes, a replaced token, odd numbers, dates and names, misspelt and doubled fields, and paging.
- 480 barrels of 1,000 harvests in two tiers, for 240 rounds. A plan took 10 to 15 seconds, 26 to 46 with an average, and 235 if steady with an average. README.md gave lower times. Entries weren't held up by six plans at once.

### For the owner to decide
Each follows the rules as they're written, but could hurt. Unless it says otherwise, a barrel has a capacity of 100 and a floor of 60, a plan has one target, today, and nothing evaporates. "90 at 20" means 90 litres that are 20 years old.

1. **A yearly sale that comes a day earlier is doubled in the projection.** Tier 1 has 100 at 20, and tier 2 has 100 at 10. With targets of 6 litres on 2027-10-02 and 2028-10-02, and ten more years, a steady plan has 12 rounds at 100%. Move the second to 2028-10-01, and both are in "the last twelve months". Every later year then has two sales, a day apart, and the answer is 22 rounds at 60%. Should the master say which targets repeat?
2. **The steady percentage can be far below one that works.** Tier 1 has 90 at 20, and tier 2 has two barrels of 90 at 10. Plan 30 with 40 of new stock, a minimum age of 3, 5% evaporation and ten more years. The answer is 54%, yet an ordinary plan for 84% has no shortfall. A higher percentage was found in 33 of 2,173 such cellars. Should the search try every percentage, where that's quick?
3. **A trickle of new stock can stop sales for good, at an ordinary rate of evaporation.** Tier 1 has 100 at 20, and tier 2 has 100 at 15. Plan 3 with 40 of new stock, a minimum age of 12 and 60 more years. At 2%, sales go on past the twentieth year. At 3%, the last 41 rounds sell nothing, with a jug of 5 or without. The owner has accepted this rule before, but 3% is the rate in README.md's example.
4. **A larger target can sell less.** Tiers 1, 2 and 3 have 60 at 11, 100 at 5 and 100 at 30. With a minimum average of 10 and a jug of 5, a target of 11 is met, but one of 20 sells only 10. The aim shortens the pour from tier 2, which ends the barrel's turn, though tier 3 could spare 40. Should a source that meets the average still be tried?
5. **Emptying a barrel "by the book" hides what it had lost.** One that held 100 ten years ago is expected at 73.745 at 3%, so a plan for 30 bottles 13.745. Record moving the books' 100 litres to an empty barrel and back, as for a repair. The plan now expects 100 and bottles 30, which would really leave 43.745. That's the agreed formula, but it goes against the intent of rule 11. Should emptying a barrel need a measurement first?
6. **An order's step can be refused after it's been poured.** Tiers 1 and 2 each have a barrel that was full a year ago. At 3%, a plan for 20 bottles 20 and transfers 22.998. Unless the barrels are measured first, as README.md says, that transfer gets `over_capacity`. And in a cellar of 1,000 harvests, an order's fill gets `too_many_harvests`.
7. **A steady plan may use the cellar up.** With the cellar of item 1, a target of 10 and ten more years, the answer is 72%. The year after that sells 0.8 of 7.2 litres. README.md warns of this, but the reply doesn't.
8. **A jug that's large for a barrel can stop its sales.** A full bottling barrel has a capacity of 10 and a floor of 6, and tier 2 has 100 at 10. Plan 3 with 3 of new stock, a jug of 5, 3% and five more years. The rounds sell 3, 0.79 and then nothing, since no jug fits. Nothing in the reply points to the jug.
