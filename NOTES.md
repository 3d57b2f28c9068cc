# Notes

## Open questions about the spec
Each was decided as follows, and the owner may want otherwise.
- **Should a top-up pour into a barrel that it can't lift above its floor?** It does, since only refills look to the next sale. With one bottling barrel at its floor, another empty and 80 litres to spare, a sale of 50 gets 40. The other 40 go into the empty barrel, where the next sale can't draw them.
- **In a cellar of one tier, should new stock go to the fullest barrel, if that covers more of the next sale?** It doesn't. It goes to the one that's furthest below its floor, as in any other cellar.

## What must always hold
1. Each barrel's harvest portions add up exactly to its volume.
2. Every draw takes the harvests in proportion, and moving vinegar neither makes nor loses any.
3. No bottle claims more years than its youngest portion has, however small that is.
4. A plan never draws a barrel below its floor, and no barrel is filled past its capacity.
5. A plan never spoils a bottling barrel with vinegar that's too young for the next sale.
6. An entry counts once and in full, even if it's sent twice or workers act at the same time.
7. Only the cellar master sets up barrels, undoes entries and makes plans.
8. A barrel holds just what its opening portions and the entries that aren't undone give it.
9. Every bottling that a plan orders or projects meets the plan's minimum age.
10. A token that has been replaced starts no more work, even in a request that's still arriving.
11. Recording work without measuring never makes a plan forget what a barrel had already lost.
12. A plan never buries vinegar that's old enough for the next sale in a bottling barrel that's too young for it, even one that's below its floor.

## Other rules
- One server keeps one cellar, and everyone who's signed in sees all of it.
- The staff are trusted. Nothing limits or prunes the book, where an entry on a barrel of 1,000 harvests takes 37 KB. A master can get a token for any account but the first, and no route lists the accounts. So after dismissing one, replace the token of every id.
- A write that the database has already begun may still be saved after its token is replaced. It counts as having come first.
- Days are in UTC. An entry can't be dated in the future, or before its barrels' last entry or the day that they were added `on`.
- New stock goes only into the highest tier, and only tier 1 is bottled. A transfer goes to an older tier or within a tier, and never to a younger one.
- A floor binds only plans. Workers may record a draw below it, as when a barrel is emptied for repair.
- A level that's measured above the books is refused, since the extra liquid has no known harvest.
- A barrel with a capacity of 0 is retired, and doesn't count toward its tier.
- Evaporation takes the harvests in proportion, as a draw does.
- Age starts on the harvest's date, which is also what names a harvest. Two lots with one date are one harvest.
- Ages are in years, rounded down to two places, and the average goes by volume. A harvest of February 29 has its anniversary on March 1 in other years.
- A harvest leaves a barrel only when the barrel is emptied. A trace counts as present, and is shown as a portion of 0 litres.
- An undone entry stays in the book, with `is_undone`.
- A harvest counts toward the quota while any barrel holds it, even as a trace. An undo that would bring back one too many is refused.
- If a very large entry keeps conflicting with other writes, they wait for it, for up to 20 seconds.
- A plan is never updated, and has one minimum age for all its targets. Those are in order of date, from today to a century ahead.
- If a target and the minimum age conflict, the age wins, and the plan reports the shortfall.
- A plan counts evaporation from each barrel's last measurement, or else from the day that it was added `on`, through each later entry on its day. Undone entries don't count. No plan is refused for want of a measurement.
- If a recorded draw took all that was expected or more, a plan takes it to have left a millilitre, unless it emptied the barrel in the books.
- An order's expected level is rounded once, to the nearest millilitre. It has the books' harvests in their proportions, unless evaporation has taken it to 0.
- A plan spreads a bottling over the barrels that are old enough, by what each has above its floor. If that's too little, it first tops them up from any tier that's old enough.
- A plan refills the barrel that's furthest below its floor first. But a bottling barrel that's too young for the next sale comes after those that aren't.
- In each round, tier 1 is refilled fullest first instead, by level less floor, if that would cover more of the next sale. What's covered is what the barrels that are old enough will have above their floors on that day, after evaporation, up to its target. Either way, barrels that tie go by the lower number.
- A bottling barrel that's too young for the next sale gets only vinegar that's also too young for it, and no younger than what it holds.
- Above tier 1, a plan pours only what will be old enough by the round in which it could be bottled, unless the barrel is already that young or has nothing above its floor.
- A barrel rests from new stock only while it's above its floor. If evaporation takes it back there, it's filled again, which resets its youngest age.
- A plan counts `new_stock` as harvested on its target's day. What it can't place is reported as `stock_unused`, and isn't carried over.
- Volumes are at most 1,000,000 litres for a barrel, tiers go up to 100, and dates start in 1500.
