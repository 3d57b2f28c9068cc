// How a caller is told that the cellar refuses something.
import error
import ./barrel { Day, Refused }

pub fn as_error(refused: Refused) -> error.Error {
  number = refused.barrel
  match refused.why {
    :unknown_barrel => error.new(404, "There's no barrel {number}.", "unknown_barrel")
    :floor_above_capacity =>
      error.conflict("Barrel {number}'s floor would be above its capacity.", "floor_above_capacity")
    :over_capacity => error.conflict("Barrel {number} can't hold that much.", "over_capacity")
    :not_enough => error.conflict("Barrel {number} doesn't have that much.", "not_enough")
    :level_rose =>
      error.conflict("Barrel {number} had less than that. Is an entry missing?", "level_rose")
    :before_last_entry =>
      error.conflict("Barrel {number} already has a later entry.", "before_last_entry")
    :harvest_to_come =>
      error.conflict("Barrel {number} can't hold a harvest before its date.", "harvest_to_come")
    :not_youngest_tier =>
      error.conflict("Barrel {number} isn't in the youngest tier.", "not_youngest_tier")
    :not_bottling_tier => error.conflict("Barrel {number} isn't in tier 1.", "not_bottling_tier")
    :wrong_direction => error.conflict(
      "Barrel {number} can't be filled from itself or an older tier.",
      "wrong_direction",
    )
    :too_young => error.conflict("Barrel {number} has a portion that's too young.", "too_young")
    :average_too_young =>
      error.conflict("The bottling's average age is below its claim.", "average_too_young")
  }
}
