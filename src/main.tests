// Runs the real server beside a database, on a simulated network and clock, for the tests in
// scenes/.
import sql
import server/db { Schema }
import server/test_db
import ./scenes/api { add_solera }

pub fn with_server(scene: fn()) { test_db.run(main, database.Migrations.steps, scene) }

pub fn with_solera(scene: fn()) {
  with_server(() => {
    add_solera()
    scene()
  })
}

// An SQL function for `inserts`, which gives that many litres of one harvest.
pub const mix_of: Sql = """
  create function mix_of(litres int) returns jsonb language sql return jsonb_build_object(
    'litres', round(litres, 3),
    'portions', jsonb_build_array(jsonb_build_object('harvest', '2010-10-01', 'litres', round(litres, 6))))
  """

// The first build had the migrations before `add_opening`.
const first_build_steps = 10

// Starts the server on a database that the first build left, with the rows that `inserts` add.
pub fn with_upgraded_server(inserts: [Sql], scene: fn()) {
  test_db.run(main, database.Migrations.steps[..first_build_steps], inserts: inserts, scene)
}
