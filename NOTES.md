# Notes

## Open questions about the spec
Each was decided as follows, and the owner may want otherwise.
- **When does age start?** On the harvest's date, which is also what names a harvest. Two lots with one date are one harvest. If age should count from the day that stock went into wood, enter that day.
- **Does a trace count as present?** Yes. A harvest leaves a barrel only when the barrel is emptied, even if its portion has rounded to nothing. So no rounding can make a bottling look older.
- **Does the floor bind the workers too?** No, only plans. A record says what happened, and a barrel may have to be emptied for repair.
- **What if a level is measured above the books?** It's refused, since the extra liquid has no known harvest. Record the missing transfer, or undo the wrong entry.
- **What if a sales target and the minimum age conflict?** The age wins, and the plan reports the shortfall.

## What must always hold
1. Each barrel's harvest portions add up exactly to its volume.
2. Every draw takes the harvests in proportion, and moving vinegar neither makes nor loses any.
3. No bottle claims more years than its youngest portion has, however small that is.
4. A plan never draws a barrel below its floor, and no barrel is filled past its capacity.
5. A plan never spoils a bottling barrel with vinegar that's too young for the next sale.
6. An entry counts once and in full, even if it's sent twice or workers act at the same time.
7. Only the cellar master sets up barrels, undoes entries and makes plans.
