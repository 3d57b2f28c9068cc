// How a barrel is stored.
import json
import sql { Row }
import time { Date }
import ./barrel { Barrel, Level, Number, Setup, Tier }
import ./mix { Mix }

pub data BarrelRow {
  number: Number,
  tier: Tier,
  capacity: Level,
  floor: Level,
  contents: json.AsText<Mix>,
  as_of: Date,
}

pub BarrelRow is Row { keyed_by = ["number"] }

pub fn BarrelRow.of(cask: Barrel) -> BarrelRow {
  Setup { tier, capacity, floor } = cask.setup
  BarrelRow {
    number: cask.number,
    tier,
    capacity,
    floor,
    contents: json.AsText(cask.contents),
    as_of: cask.as_of,
  }
}

pub fn BarrelRow.setup(self) -> Setup { Setup { tier: @tier, capacity: @capacity, floor: @floor } }
