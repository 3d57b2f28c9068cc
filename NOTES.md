# Notes

## Open questions about the spec
Each was decided as follows, and the owner may want otherwise.
- **When does age start?** On the harvest's date, which is also what names a harvest. Two lots with one date are one harvest. If age should count from the day that stock went into wood, enter that day.
- **Does a trace count as present?** Yes. A harvest leaves a barrel only when the barrel is emptied, even if its portion has rounded to nothing. So no rounding can make a bottling look older.
- **Does the floor bind the workers too?** No, only plans. A record says what happened, and a barrel may have to be emptied for repair.
- **What if a level is measured above the books?** It's refused, since the extra liquid has no known harvest. Record the missing transfer, or undo the wrong entry.
- **What if a sales target and the minimum age conflict?** The age wins, and the plan reports the shortfall.
- **Should a plan hold back new stock, to let a barrel rest?** Only while that barrel is above its floor. So if evaporation keeps taking it back there, each fill resets its youngest age, and it may never be old enough. The alternative is to let it rest below its floor.
- **Should traces count toward the 1,000 harvests?** They do. A cellar that names a new harvest each week, and never empties its barrels, is refused new stock after 19 years.
- **Are the staff trusted?** Yes. Nothing limits or prunes the book, where an entry on a barrel of 1,000 harvests takes 37 KB. A master can get a token for any account but the first, and no route lists the accounts. So after dismissing one, replace the token of every id.

## What must always hold
1. Each barrel's harvest portions add up exactly to its volume.
2. Every draw takes the harvests in proportion, and moving vinegar neither makes nor loses any.
3. No bottle claims more years than its youngest portion has, however small that is.
4. A plan never draws a barrel below its floor, and no barrel is filled past its capacity.
5. A plan never spoils a bottling barrel with vinegar that's too young for the next sale.
6. An entry counts once and in full, even if it's sent twice or workers act at the same time.
7. Only the cellar master sets up barrels, undoes entries and makes plans.
8. A barrel holds just what its opening portions and the entries that aren't undone give it.
9. Every bottling that a plan orders or projects meets the plan's minimum age.
10. A token that has been replaced starts no more work, even in a request that's still arriving.
11. Recording work without measuring never makes a plan forget what a barrel had already lost.
12. A plan never buries vinegar that's old enough for the next sale in a bottling barrel that's too young for it, even one that's below its floor.

## Other rules
- One server keeps one cellar, and everyone who's signed in sees all of it.
- A write that the database has already begun may still be saved after its token is replaced. It counts as having come first.
- Days are in UTC. An entry can't be dated in the future, or before its barrels' last entry or the day that they were added `on`.
- New stock goes only into the highest tier, and only tier 1 is bottled. A transfer goes to an older tier or within a tier, and never to a younger one.
- A barrel with a capacity of 0 is retired, and doesn't count toward its tier.
- Evaporation takes the harvests in proportion, as a draw does.
- Ages are in years, rounded down to two places, and the average goes by volume. A harvest of February 29 has its anniversary on March 1 in other years.
- A trace is shown as a portion of 0 litres.
- An undone entry stays in the book, with `is_undone`.
- A harvest counts toward the quota while any barrel holds it, even as a trace. An undo that would bring back one too many is refused.
- If a very large entry keeps conflicting with other writes, they wait for it, for up to 20 seconds.
- A plan is never updated, and has one minimum age for all its targets. Those are in order of date, from today to a century ahead.
- A plan counts evaporation from each barrel's last measurement, or else from the day that it was added `on`, through each later entry on its day. Undone entries don't count. No plan is refused for want of a measurement.
- If a recorded draw took all that was expected or more, a plan takes it to have left a millilitre, unless it emptied the barrel in the books.
- An order's expected level is rounded once, to the nearest millilitre. It has the books' harvests in their proportions, unless evaporation has taken it to 0.
- A plan spreads a bottling over the barrels that are old enough, by what each has above its floor. If that's too little, it first tops them up from any tier that's old enough.
- A plan refills the barrel that's furthest below its floor first. But a bottling barrel that's too young for the next sale comes after those that aren't.
- In each round, tier 1 is refilled fullest first instead, by level less floor, if that would cover more of the next sale. What's covered is what the barrels that are old enough will have above their floors on that day, after evaporation, up to its target. Either way, barrels that tie go by the lower number.
- A bottling barrel that's too young for the next sale gets only vinegar that's also too young for it, and no younger than what it holds.
- Above tier 1, a plan pours only what will be old enough by the round in which it could be bottled, unless the barrel is already that young or has nothing above its floor.
- A plan counts `new_stock` as harvested on its target's day. What it can't place is reported as `stock_unused`, and isn't carried over.
- Volumes are at most 1,000,000 litres for a barrel, tiers go up to 100, and dates start in 1500.
