# Notes

## Open questions about the spec
There are none.

## What must always hold
1. Each barrel's harvest portions add up exactly to its volume.
2. Every draw takes the harvests in proportion, and moving vinegar neither makes nor loses any.
3. No bottling, whether recorded, ordered or projected, is younger than its claim or its plan's minimums. The minimum age goes by the youngest portion, however small, and the minimum average by the whole bottling.
4. A plan never draws a barrel below its floor, and no barrel is filled past its capacity.
5. A plan protects the next sale, and a day when nothing is to be sold never takes that protection away:
   - A bottling barrel that's old enough for that sale gets no vinegar that isn't.
   - One that's too young for it gets no vinegar that's old enough, even if it's below its floor.
   - One that holds vinegar and would meet the minimum average at that sale is never diluted below it.
6. An entry counts once and in full, even if workers act at the same time, or it's sent again while its idempotency key lasts.
7. A barrel holds just what its opening portions and the entries that aren't undone give it. Removing a barrel changes no other barrel and no entry.
8. Only the cellar master sets up barrels, undoes entries and makes plans.
9. A token that has been replaced starts no more work, even in a request that's still arriving.
10. Recording work without measuring never makes a plan forget what had already evaporated. So a transfer never raises the total that a plan expects in the cellar, beyond the odd millilitre.
11. A steady plan has no shortfall, and is just what an ordinary plan gives for the cut targets.
12. With a jug, every transfer that a plan orders or projects is a whole number of jugs.

## Other rules
- One server keeps one cellar, and everyone who's signed in sees all of it.
- The staff are trusted. Nothing limits or prunes the book, where an entry on a barrel of 1,000 harvests takes 37 KB. A master can get a token for any account but the first, and no route lists the accounts. So after dismissing one, replace the token of every id.
- A write that the database has already begun may still be saved after its token is replaced. It counts as having come first.
- Days are in UTC. An entry can't be dated in the future, or before its barrels' last entry or the day that they were added `on`.
- New stock goes only into the highest tier, and only tier 1 is bottled. A transfer goes to an older tier or within a tier, and never to a younger one.
- A floor binds only plans. Workers may record a draw below it, as when a barrel is emptied for repair.
- A level that's measured above the books is refused, since the extra liquid has no known harvest.
- A barrel with a capacity of 0 is retired, and doesn't count toward its tier.
- Evaporation takes the harvests in proportion, as a draw does.
- Age starts on the harvest's date, which is also what names a harvest. Two lots with one date are one harvest.
- Ages are in years, rounded down to two places, and the average goes by volume. A harvest of February 29 has its anniversary on March 1 in other years.
- A claimed average is judged on the whole bottling, on the entry's day, after every other refusal.
- A `min_average_years`, `steady` or `jug_litres` that's null counts as left out. A brief shows `"steady": false` if it was sent.
- A harvest leaves a barrel only when the barrel is emptied. A trace counts as present, and is shown as a portion of 0 litres.
- An undone entry stays in the book, with `is_undone`. It still names a barrel that's been removed, even if another now has that number.
- A harvest counts toward the quota while any barrel holds it, even as a trace. An undo that would bring back one too many is refused.
- If a very large entry keeps conflicting with other writes, they wait for it, for up to 20 seconds.
- A plan is never updated, and has one minimum age, and at most one minimum average, for all its targets. Those are in order of date, from today to a century ahead.
- A target of 0 litres isn't a sale. Where a plan looks ahead to such a round, for the next sale or for when a higher tier's vinegar could be bottled, it looks on to the first with litres to sell, even a repeat beyond `more_years`. If there's none, it goes by that round itself. A steady plan goes by its cut targets.
- If a target and a minimum age or average conflict, the minimum wins, and the plan reports the shortfall.
- A plan counts evaporation from each barrel's last measurement, or else from the day that it was added `on`, through each later entry on its day. Undone entries don't count. No plan is refused for want of a measurement.
- In a plan's levels, a recorded transfer brings no more than its source was expected to hold just before it, even if the source has been measured since. The rest counts as evaporated, until the receiver is measured. The books still show all of it.
- If a recorded draw took all that was expected or more, a plan takes it to have left a millilitre, unless it emptied the barrel in the books.
- An order's expected level is rounded once, to the nearest millilitre. It has the books' harvests in their proportions, unless evaporation has taken it to 0.
- A plan compares averages unrounded. Its aim is the minimum average plus 0.01 years. An amount that the aim limits is worked out from the average of the barrel that it's drawn from, and rounded down to a millilitre.
- Where a draw's rounding to microlitres would alone break the average, the average wins. Such a pour is left out, unless it refills an empty barrel. In such a bottling, each draw is cut by up to a litre until it meets the average, or else left out. So 30 litres at 20 years with 60 at 5 sell 9.999 of a target of 10, at an average of 10.
- A plan spreads a bottling over the barrels that meet both minimums, by what each has above its floor. If that's too little, it first tops them up from any tier that's old enough.
- A top-up brings what the barrels that meet both minimums are short of, and doesn't count on what blending will add.
- A top-up pours nothing into a barrel that it can't lift above its floor. A round's whole top-up is left out if the bottling would be at least as large without it.
- A bottling that's still short blends in the barrels that miss only the average, highest average first and then lower number, while it stays at or above the aim. It stops after the first barrel that the aim limits.
- A pour into tier 1 is judged by the averages on the day of its sale: this round's for a top-up, and the next for a refill or new stock.
- Vinegar that misses the average goes into a bottling barrel that meets it only down to the aim, apart from a top-up's last jug, and never into an empty one. After a pour that this shortens, the barrel takes only from sources that meet the average, for the rest of that top-up or refill. A pour that's shortened or rounded to nothing doesn't count.
- A bottling barrel that misses the average isn't topped up, and takes only vinegar whose average is no lower than its own.
- With a jug, each transfer is worked out from what the earlier steps really leave, and then rounded to whole jugs: down for a refill, and up for a top-up. One that comes to nothing is left out, and rounding doesn't end a barrel's turn.
- A top-up is rounded down instead where its last jug would break a floor, a capacity or the minimum average. So with a jug of 5, a source with 13 litres to spare gives 10 toward a need of 12.
- Within a tier, sources are drawn in order of their youngest harvest, the earliest first. Ties go to the earlier average harvest date, by volume and in whole days, and then to the lower number. A top-up tries the tiers in turn, from the oldest above tier 1.
- With a jug and an average, a larger target can sell less, if every source after a pour that the aim shortens misses the average.
- A plan refills the barrel that's furthest below its floor first. But the bottling barrels that miss either minimum at the next sale come after the rest, as one group.
- New stock goes to the barrel that's furthest below its floor first, even in a cellar of one tier.
- In each round, tier 1 is refilled fullest first instead, by level less floor, if that would cover more of the next sale. What's covered is what the barrels that meet both minimums will have above their floors on that day, after evaporation, up to its target. Either way, barrels that tie go by the lower number.
- A bottling barrel that's too young for the next sale gets only vinegar that's also too young for it, and no younger than what it holds.
- Above tier 1, a plan pours only what will be old enough by the round in which it could be bottled, unless the barrel is already that young or has nothing to spare. With a jug, less than one jug above its floor counts as nothing.
- A barrel rests from new stock only while it has something to spare, in the same sense. If evaporation takes that away, it's filled again, which resets its youngest age.
- A plan counts `new_stock` as harvested on its target's day. What it can't place is reported as `stock_unused`, and isn't carried over.
- A steady plan cuts every target's litres to one whole percentage, rounded down to a millilitre. That's 100 if no round then falls short, and otherwise any with no shortfall where one more would have one.
- A steady plan's repeats go by its cut targets. It's refused as `too_many_rounds` if either those or the targets as sent make more than 240 rounds.
- Volumes are at most 1,000,000 litres for a barrel, tiers go up to 100, and dates start in 1500.
