// Workers move vinegar between barrels with a jug, and count the jugs.
import ./mix { Litres, Volume }

pub type Jug = Litres where 0 < it <= 1_000

// Every volume is a whole number of these, so a plan without a jug uses it, and rounds nothing.
pub const millilitre: Jug = 0.001

pub spec fn is_whole(litres: Litres, size: Jug) -> Bool { litres.units % size.units == 0 }

pub fn round_down(litres: Volume, size: Jug) -> Volume {
  claim is_whole(result, size) and result <= litres < result + size

  Litres.units(litres.units - litres.units % size.units)
}
