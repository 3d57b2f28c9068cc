# Notes

## Open questions about the spec
There are none.

## What must always hold
1. Each barrel's harvest portions add up exactly to its volume.
2. Every draw takes the harvests in proportion, and moving vinegar neither makes nor loses any.
3. No bottling, whether recorded, ordered or projected, is younger than its claim or its plan's minimums. The minimum age goes by the youngest portion, however small, and the minimum average by the whole bottling.
4. A plan never draws a barrel below its floor, and no barrel is filled past its capacity.
5. A plan protects the next sale, and a day when nothing is to be sold never takes that protection away:
   - A bottling barrel that's old enough for that sale gets no vinegar that isn't.
   - One that's too young for it gets no vinegar that's old enough, even if it's below its floor.
   - One that holds vinegar and would meet the minimum average at that sale is never diluted below it.
6. An entry counts once and in full, even if workers act at the same time, or it's sent again while its idempotency key lasts.
7. A barrel holds just what its opening portions and the entries that aren't undone give it. Removing a barrel changes no other barrel and no entry.
8. Only the cellar master sets up barrels, undoes entries and makes plans.
9. A token that has been replaced starts no more work, even in a request that's still arriving.
10. Recording work without measuring never makes a plan forget what had already evaporated. So a transfer never raises the total that a plan expects in the cellar, beyond the odd millilitre.
11. A steady plan has no shortfall, and is just what an ordinary plan gives for the cut targets.
12. With a jug, every transfer that a plan orders or projects is a whole number of jugs.

## Other rules
README.md explains the words that these use.

### The server
- One server keeps one cellar, and everyone who's signed in sees all of it.
- The staff are trusted. Nothing limits or prunes the book, where an entry on a barrel of 1,000 harvests takes 37 KB. A master can get a token for any account but the first, and no route lists the accounts. So after dismissing one, replace the token of every id.
- A write that the database has already begun may still be saved after its token is replaced. It counts as having come first.
- If a very large entry keeps conflicting with other writes, they wait for it, for up to 20 seconds.
- A `min_average_years`, `steady` or `jug_litres` that's null counts as left out. A brief shows `"steady": false` if it was sent.

### Barrels and entries
- Days are in UTC. An entry can't be dated in the future, or before its barrels' last entry or the day that they were added `on`.
- A floor binds only plans. Workers may record a draw below it, as when a barrel is emptied for repair.
- A level that's measured above the books is refused, since the extra liquid has no known harvest.
- A barrel with a capacity of 0 is retired, and doesn't count toward its tier.
- Two lots with one date are one harvest. A barrel shows its harvests oldest first.
- Ages are in years, rounded down to two places, and the average goes by volume. A harvest of February 29 has its anniversary on March 1 in other years.
- A claimed average is judged on the entry's day, after every other refusal.
- A trace of a harvest is shown as a portion of 0 litres, and counts toward the quota while any barrel holds it. An undo that would bring back one harvest too many is refused.
- An undone entry stays in the book, with `is_undone`. It still names a barrel that's been removed, even if another now has that number.

### A plan's targets
- A plan is never updated, and its minimums apply to all its targets.
- Where a plan looks ahead to a target of 0 litres, for the next sale or for when a higher tier's vinegar could be bottled, it looks on to the first with litres to sell, even a repeat beyond `more_years`. If there's none, it goes by that round itself.
- A steady plan's next sales and repeats go by its cut targets. It's refused as `too_many_rounds` if either those or the targets as sent make more than 240 rounds.

### A plan's levels
- A plan follows evaporation through each entry since a barrel's last measurement, on that entry's day. Undone entries don't count.
- A recorded transfer brings no more than its source was expected to hold just before it, even if the source has been measured since. The rest counts as evaporated, until the receiver is measured.
- If a recorded draw took all that was expected or more, a plan takes it to have left a millilitre, unless it emptied the barrel in the books.
- An order's expected level is rounded once, to the nearest millilitre. It has the books' harvests in their proportions, unless evaporation has taken it to 0.

### A plan's bottling
- A bottling is spread over the barrels that meet both minimums, by what each can spare.
- One that's still short after a top-up blends in the barrels that miss only the average, highest average first and then lower number, while it stays at or above the aim. It stops after the first barrel that the aim limits.
- A plan compares averages unrounded. An amount that the aim limits is worked out from the average of the barrel that it's drawn from, and rounded down to a millilitre.
- Where a draw's rounding to microlitres would alone break the average, the average wins. Such a pour is left out, unless it refills an empty barrel. In such a bottling, each draw is cut by up to a litre until it meets the average, or else left out. So 30 litres at 20 years with 60 at 5 sell 9.999 of a target of 10, at an average of 10.

### A plan's pours
- Within a tier, sources are drawn in order of their youngest harvest, the earliest first. Ties go to the earlier average harvest date, by volume and in whole days, and then to the lower number.
- A top-up draws on any barrel above tier 1 that's old enough today, a tier at a time from the oldest. It goes only to the barrels that meet both minimums, fullest first, and brings what they're short of, without counting on what blending will add.
- A top-up pours nothing into a barrel that it can't lift above its floor. A round's whole top-up is left out if the bottling would be at least as large without it.
- Refills and new stock go first to the barrel that's furthest below its floor, and barrels that tie go by the lower number. But the bottling barrels that miss either minimum at the next sale are refilled after the rest, as one group.
- Tier 1 is refilled fullest first instead, by level less floor and then lower number, if that would cover more of the next sale. What's covered is what the barrels that meet both minimums can spare on that day, after evaporation, up to its target.
- A bottling barrel that's too young for the next sale takes nothing younger than what it holds, and one that misses the average takes nothing with a lower average than its own.
- A pour into tier 1 is judged by the averages on the day of its sale: this round's for a top-up, and the next for a refill or new stock.
- Vinegar that misses the average never goes into an empty bottling barrel. After a pour that the aim shortens, the barrel takes only from sources that meet the average, for the rest of that top-up or refill. A pour that's shortened or rounded to nothing doesn't count.
- With a jug, each transfer is worked out from what the earlier steps really leave, and then rounded. Rounding doesn't end a barrel's turn.
- Above tier 1, a barrel rests from vinegar and new stock that won't be old enough by the round in which it could be bottled, unless it's already that young or has nothing to spare. With a jug, less than one jug counts as nothing.
- A plan counts `new_stock` as harvested on its target's day.
