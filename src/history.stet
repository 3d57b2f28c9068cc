// The part of the cellar book that a plan needs, to tell how much has evaporated.
import json { Json }
import time { Date }
import ./barrel { Level, Number }

// How a barrel came by a level. The one that it was added with counts as measured.
pub type Cause = measured | transfer_from(Number) | other_work
pub Cause is Json

// What the books gave a barrel after an entry, or when it was added, which counts as entry 0.
pub data BookLevel { entry: Int, on: Date, litres: Level, cause: Cause }

// Each barrel's levels from its last measurement on, in any order. For each transfer among them, it
// also has the source's levels, from its last measurement before that transfer, and so on back. A
// barrel that's left out counts as measured on its `as_of` day.
pub type History = Map<Int, List<BookLevel>>

// What a transfer brings depends on what its source held just before. So within an entry, the
// barrel that receives one comes first, while its source is still as it was.
type Side = receiver | other

// The place of `history[barrel][at]` in the book.
pub data Turn { entry: Int, side: Side, barrel: Int, at: Int }

// Every level, in the order that it came about.
pub fn turns(history: History) -> List<Turn> {
  var found = List<Turn>()
  for number, levels in history {
    for at, level in levels {
      side: Side = if level.cause is :transfer_from(_) { :receiver } else { :other }
      found.push(Turn { entry: level.entry, side, barrel: number, at })
    }
  }

  found.sort_by(turn => (turn.entry, Int(turn.side)))
  found
}
