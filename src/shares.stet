// A mix's portions as a reply shows them.
import json { Json }
import time { Date }
import ./mix { FineVolume, Mix }

pub type Percent = Decimal(4)
pub data Share is Json { harvest: Date, litres: FineVolume, percent: Percent }

pub fn of(contents: Mix) -> List<Share> {
  contents.portions.map(portion => Share {
    harvest: portion.harvest,
    litres: portion.litres,
    percent: Percent.from_ratio(portion.litres.units, contents.litres.units * 10, :half_even)
      else panic("a mix that has portions isn't empty"),
  })
}
