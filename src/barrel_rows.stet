// How a barrel is stored.
import json
import sql { Row }
import time { Date }
import server/db { Tx }
import server/row
import ./access { Barrels }
import ./barrel { Barrel, Level, Number, Setup, Tier }
import ./cellar { Cellar }
import ./mix { Mix }

pub data BarrelRow {
  number: Number,
  tier: Tier,
  capacity: Level,
  floor: Level,
  contents: json.AsText<Mix>,
  as_of: Date,
}

pub BarrelRow is Row { keyed_by = ["number"] }

pub fn BarrelRow.of(cask: Barrel) -> BarrelRow {
  Setup { tier, capacity, floor } = cask.setup
  BarrelRow {
    number: cask.number,
    tier,
    capacity,
    floor,
    contents: json.AsText(cask.contents),
    as_of: cask.as_of,
  }
}

pub fn BarrelRow.setup(self) -> Setup { Setup { tier: @tier, capacity: @capacity, floor: @floor } }

pub fn BarrelRow.barrel(self) -> Barrel {
  Barrel(@number, @setup(), @contents.value, @as_of) catch _ {
    panic("a stored barrel keeps the rules that it was saved under")
  }
}

// `barrels` is the whole table, of which `loaded` may be a part.
pub fn cellar_of(edit tx: Tx, barrels: sql.Rows<Barrels>, loaded: [BarrelRow]) -> Cellar {
  Cellar {
    barrels: Map.of(loaded, stored => (Int(stored.number), stored.barrel())),
    youngest_tier: row.required(
      tx.one<Tier>("select coalesce(max(tier), 1) from {barrels} where capacity > 0")
    ),
  }
}
