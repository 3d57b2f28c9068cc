// The requests that the generated scenes make, of three barrels.
import ../cellar { Action }
import ../helpers { date, fill_step, measure_step, pour_step, sale_step }
import ../mix { Litres }

pub type Place = Int where 1 <= it <= 3
pub type Dose = Int where 1 <= it <= 30

pub type Step =
  | fill(Place, Dose)
  | pour(Place, Place, Dose)
  | measure(Place, Dose)
  | sell(Place, Place, Dose)
  | undo_from_end(Place)
  | set_floor(Place, Dose)
  | crash

// The entry that a step records, if any.
pub fn Step.action(self) -> Action? {
  match self {
    :fill(number, dose) => fill_step(number, Litres(dose), date("{1995 + dose}-03-01"))
    :pour(from, to, dose) => pour_step(from, to, Litres(dose))
    :measure(number, dose) => measure_step(number, Litres(90 - 3 * dose))
    :sell(first, second, dose) => sale_step([(first, Litres(dose)), (second, Litres(dose))])
    :undo_from_end(_) | :set_floor(_, _) | :crash => none
  }
}
