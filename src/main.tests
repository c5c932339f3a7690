// These tests run the real server beside an empty database, on a simulated network and clock.
import server/db { Schema }
import server/scenarios { anonymous }
import server/test_db
import ./helpers { admin, named, refusal }

with scenarios
with Keys, KeyChecks = helpers.fake_keys()

fn with_server(scene: fn()) { test_db.run(main, database.Migrations.steps, scene) }

// ## Parties

test "a party is registered once, however its name is typed" {
  with_server(() => {
    expect anonymous().post("/parties", named("Mauka Farms")).status() == 401
    expect admin().post("/parties", named("Mauka Farms")).body == `{"id":1,"name":"Mauka Farms"}`
    expect refusal(admin().post("/parties", named(" MAUKA  farms"))) == "409 name_taken"
    expect admin().post("/parties", named(" ")).status() == 400
  })
}
