// These tests run the real server beside an empty database, on a simulated network and clock.
import server/db { Schema }
import server/scenarios { anonymous }
import server/test_db
import ./helpers { add_clerk, add_party, admin, named, refusal }

with scenarios
with Keys, KeyChecks = helpers.fake_keys()

fn with_server(scene: fn()) { test_db.run(main, database.Migrations.steps, scene) }

// ## Clerks

test "only the admin hands out tokens, and one that's replaced or revoked stops working" {
  with_server(() => {
    (ann, bo) = (add_clerk("ann"), add_clerk("bo"))
    expect ann.post("/parties", named("Mauka Farms")).status() == 201
    expect ann.post("/clerks/2/token", "").status() == 403 and ann.get("/clerks").status() == 403

    expect admin().post("/clerks/1/token", "").status() == 201
    expect admin().delete("/clerks/2/token").status() == 204
    expect each(ann, bo).post("/parties", named("Makai Homes")).status() == 401
    expect admin().get("/clerks").json_at("items.1") == `{"id":2,"name":"bo","has_token":false}`
  })
}

// ## Parties

test "a party is registered once, however its name is typed" {
  with_server(() => {
    expect anonymous().post("/parties", named("Mauka Farms")).status() == 401
    expect admin().post("/parties", named("Mauka Farms")).body == `{"id":1,"name":"Mauka Farms"}`
    expect refusal(admin().post("/parties", named(" MAUKA  farms"))) == "409 name_taken"
    expect admin().post("/parties", named(" ")).status() == 400
  })
}

test "anyone can find a party by part of its name" {
  with_server(() => {
    for name in ["Mauka Farms", "Makai Homes"] { _ = add_party(name) }
    expect anonymous().get("/parties").int_at("items.size") == 2
    expect anonymous().get("/parties?name=HOME").json_at("items")
      == `[{"id":2,"name":"Makai Homes"}]`
    expect anonymous().get("/parties?name=%25").int_at("items.size") == 0
  })
}
