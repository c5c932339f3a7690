// Tests of the server as a whole. Each subject's own tests are in a file of scenes/. They all run
// the real server beside a database of its own, on a simulated network and clock.
import server/access_test { Customer }
import server/request_search
import server/scenarios
import ./comparison
import ./helpers {
  Motion, add_case, add_clerk, add_party, admin, consolidate, decide, declare_in_parcel,
  file_exhibit, petition, post_commissioner, set_quorum, sever, take_position, with_server,
  withdraw_case, withdraw_interest,
}
import ./histories
import ./model

with scenarios
with Keys, KeyChecks = helpers.fake_keys()

// ## Against a model

type Steps = List<model.Step> where it.size <= 24

fn compare_after(steps: [model.Step]) { with_server(() => comparison.run(steps)) }

test "the server agrees with a plain docket" (steps: Steps) {
  set_time_limit(5m)
  compare_after(steps)
}

test "the server agrees with a plain docket through a long history" (seed: Int) {
  set_time_limit(5m)
  compare_after(histories.generate(seed).steps)
}

test "the server agrees with a plain docket through histories that reach each rare situation" {
  set_time_limit(5m)
  compare_after(histories.generate(each(histories.fixed_seeds)).steps)
}

test "the server agrees with a plain docket as cases are joined, split and joined again" {
  compare_after([
    :file(1, :a, true),
    :file(3, :a, true),
    :file(4, :b, false),
    :file(5, :b, true),
    :stand(2, 4, :oppose),
    :sever(1),
    :join(2, 3),
    :file(2, :a, true),
    :sever(4),
    :join(1, 2),
    :work_for(1, 4),
    :own(2, 5),
    :join(1, 5),
    :join(4, 5),
    :stand(2, 4, :withdrawn),
    :join(1, 5),
  ])
}

test "the server agrees with a plain docket when an exhibit returns to a case that it left" {
  compare_after([:file(2, :a, false), :file(3, :a, true), :sever(2), :join(2, 3), :join(1, 2)])
}

test "the server agrees with a plain docket as petitions arrive and the commission changes" {
  compare_after([
    :own(1, 6),
    :petition(4, [6, 7]),
    :file_for([1, 2], :a),
    :file(5, :a, true),
    :file(7, :a, false),
    :seat(2, false),
    :join_several([1, 5, 6]),
    :withdraw_interest(1),
    :join_several([1, 5, 6]),
    :sever_several([2, 7]),
    :set_quorum(3),
    :join(2, 3),
    :seat(2, true),
    :join(2, 3),
  ])
}

test "the server agrees with a plain docket as cases end and their land comes back" {
  compare_after([
    :file(1, :a, true),
    :stand(1, 4, :oppose),
    :work_for(1, 4),
    :sever(2),
    :decide(1, [:aye, :aye, :no]),
    :decide(1, [:absent, :aye, :absent]),
    :decide(1, [:absent, :aye, :abstain]),
    :withdraw(1),
    :join(1, 2),
    :stand(1, 4, :withdrawn),
    :decide_apart([4], [:aye, :aye, :no], none),
    :decide_apart([4], [:aye, :aye, :no], [:no, :no, :aye]),
    :petition(3, [1, 4, 6]),
    :file(1, :a, true),
    :join(1, 2),
    :sever(2),
    :withdraw(1),
    :seat(2, false),
    :petition(1, [1, 3]),
    :join(1, 2),
  ])
}

test "the server agrees with a plain docket that a case stays closed when some of its land is back" {
  compare_after([
    :decide(1, [:aye, :aye, :aye]),
    :petition(1, [1]),
    :file(2, :b, true),
    :decide(2, [:aye, :aye, :aye]),
  ])
}

// ## Every route

// Gives each route something to work on.
fn set_up_clerk(name: Str) -> Customer {
  clerk = add_clerk(name)
  member = post_commissioner(name).int_at("id")
  _ = admin().put("/quorum", `{"quorum":1}`)
  (first, second) = (add_case(["{name}-1", "{name}-2"]), add_case(["{name}-3", "{name}-4"]))
  _ = take_position(add_party(name), "oppose", "{name}-1")
  _ = (file_exhibit(first, "A", "Survey"), file_exhibit(second, "A", "Deed"))
  _ = (declare_in_parcel(member, "{name}-9"), sever(first, ["{name}-2"]))
  _ = clerk.get("/consolidations/preview?cases={first}&cases={second}")
  _ = (consolidate([first, second]), withdraw_case(add_case(["{name}-5"])))
  _ = decide(add_case(["{name}-6"]), [Motion { aye: [member] }])
  Customer { people: [admin(), clerk] }
}

test "no sequence of requests gets a 500 or breaks one of the database's rules" (
  seed: request_search.Seed,
) {
  set_time_limit(5m)
  request_search.run(with_server, seed, set_up_clerk)
}
