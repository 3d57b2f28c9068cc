// Workers move vinegar between barrels with a jug, and count the jugs.
import ./mix { Litres, Volume }

pub type Jug = Litres where 0 < it <= 1_000

// Every volume is a whole number of these, so a plan without a jug uses it, and rounds nothing.
pub const millilitre: Jug = 0.001

pub fn round_down(litres: Volume, size: Jug) -> Volume {
  Litres.units(litres.units - litres.units % size.units)
}
