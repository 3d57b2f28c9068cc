// The routes for setting up barrels and looking into them.
import error
import json { Json }
import sql { Row }
import server/db { Tx }
import server/http { Created, Staff }
import server/verbs { Verbs }
import ./access

pub fn add_routes(edit router: http.Router<Text>) { router.change("POST /barrels", add_barrel) }

type Litres = Decimal(3)
type Volume = Litres where 0 <= it <= 1_000_000
type Number = Int where it >= 1
type Tier = Int where 1 <= it <= 100

data NewBarrel is Json, Row { number: Number, tier: Tier, capacity: Volume, floor: Volume }

fn add_barrel(master: Staff<Text>, edit tx: Tx, new: NewBarrel) -> Created<NewBarrel> {
  if new.floor > new.capacity { fail error.bad_request("The floor is above the capacity.") }

  Created(
    tx.execute_one<NewBarrel>("""
      insert into {access.barrels_for_master(master)} (number, tier, capacity, floor)
      values ({new.number}, {new.tier}, {new.capacity}, {new.floor})
      on conflict (number) do nothing returning *
      """)
      else fail error.conflict("Another barrel has that number.", code: "number_taken")
  )
}
