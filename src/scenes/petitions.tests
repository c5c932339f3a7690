// Petitions, for new land and for land whose case has ended.
import json
import keys
import tasks
import server/scenarios { anonymous }
import ../helpers {
  add_case, add_party, admin, consolidate, declare_in_party, eligible_in, exhibits_in, file_exhibit,
  look_up, now_in, petition, positions_in, refusal, seat_commission, set_quorum, sever,
  take_position, with_server, withdraw_case,
}
import ./support/older_dockets { with_docket_before_spellings }
import ./support/races { hold_up_writes, later }
import ./support/set_ups { change_commission, decide_z, set_up_hearing }

with scenarios
with Keys, keys.KeyChecks = helpers.fake_keys()

test "a petition opens a case that anyone can look up" {
  with_server(() => {
    filed = petition(add_party("Mauka Farms"), ["p-2", "P-1"])
    expect filed.status() == 201 and filed.text_at("origin") == "petition"
    expect filed.json_at("parcels") == `["P-1","P-2"]`
    expect look_up(1).body == filed.body and look_up(2).status() == 404
  })
}

test "a parcel can't be petitioned for twice, however it's spelled" {
  with_server(() => {
    _ = add_case(["P-1"])
    second = petition(1, ["P-2", "p-1"])
    expect refusal(second) == "409 parcel_taken" and second.text_at("field") == "parcels[1]"
    expect petition(1, ["P-2", "p-2"]).status() == 400 and petition(1, []).status() == 400
    expect petition(1, ["P-2"]).status() == 201
  })
}

// ## Petitioning again

// Mauka's case 1 had 4-1 and 4-2, which Kai opposed, and an exhibit on both. 4-2 is now in case 2,
// and case 1 was withdrawn. Ana works for Mauka, Ben works for Kai, and Makai is party 3.
fn set_up_ended_case() {
  seat_commission(["Ana", "Ben", "Cy"], quorum: 1)
  _ = (add_party("Mauka"), add_party("Kai"), add_party("Makai"), petition(1, ["4-1", "4-2"]))
  _ = (take_position(2, "oppose", "4-1"), take_position(2, "oppose", "4-2"))
  _ = (declare_in_party(1, 1), declare_in_party(2, 2), file_exhibit(1, "A", "Deed"))
  _ = (sever(1, ["4-2"]), withdraw_case(1))
}

test "a new petition for a parcel starts afresh, and its positions leave the ended case alone" {
  with_server(() => {
    set_up_ended_case()
    ended = look_up(1).body
    expect refusal(petition(3, ["4-1", "4-2"])) == "409 parcel_taken"

    again = petition(3, ["04.1", "5-1"])
    expect positions_in(again) == ["Makai support 4-1", "Makai support 5-1"]
    expect exhibits_in(again).is_empty() and eligible_in(again) == ["Ana", "Ben", "Cy"]
    expect refusal(petition(1, ["4-1"])) == "409 parcel_taken"

    expect admin().delete("/parcels/4-1/positions/{each(1, 2)}").status() == 404
    for party in [1, 2] {
      expect take_position(party, "neutral", "4-1").status() == 204
    }

    expect admin().delete("/parcels/4-1/positions/2").status() == 204
    expect eligible_in(look_up(3)) == ["Ben", "Cy"] and look_up(1).body == ended
  })
}

test "an earlier party doesn't cost a new petition its quorum" {
  with_server(() => {
    set_up_ended_case()
    _ = (set_quorum(3), petition(3, ["4-1"]), petition(3, ["5-1"]))
    expect eligible_in(consolidate([3, 4])) == ["Ana", "Ben", "Cy"]
  })
}

test "an earlier exhibit follows its parcels that are still open, and not the new petition" {
  with_server(() => {
    set_up_ended_case()
    _ = (petition(3, ["4-1"]), file_exhibit(3, "B", "Map"))
    expect exhibits_in(consolidate([2, 3])) == ["A Deed", "B Map"]
    expect exhibits_in(sever(4, ["4-2"])) == ["A Deed"] and exhibits_in(look_up(4)) == ["B Map"]
    expect exhibits_in(look_up(4), "former_exhibits") == ["A Deed"]
    expect exhibits_in(look_up(1)) == ["A Deed"]

    labels = anonymous().get("/exhibits/1")
    expect [0, 1, 2, 3].map(at => labels.json_at("labels.{at}.is_current"))
      == ["true", "false", "false", "true"]
  })
}

test "a parcel's trail goes through all of its petitions, but a former case follows only its own" {
  with_server(() => {
    set_up_ended_case()
    _ = (withdraw_case(2), petition(3, ["4-1", "4-2"]), sever(3, ["4-2"]))
    expect look_up(1).json_at("former_parcels") == `[{"parcel":"4-2","went_to":2,"now_in":2}]`
    expect look_up(3).json_at("former_parcels") == `[{"parcel":"4-2","went_to":4,"now_in":4}]`
    expect anonymous().get("/parcels/4-2").body
      == `{"parcel":"4-2","now_in":4,"trail":[1,2,3,4],"outcomes":[{"case":2,"outcome":"withdrawn"}]}`
  })
}

test "denied land is petitioned for again, joined to its old neighbor, severed and withdrawn" {
  with_server(() => {
    set_up_hearing()
    decided = decide_z().body
    change_commission()

    // This is case N, which is 5.
    n = petition(3, ["04-1", "5-1"])
    expect n.json_at("parcels") == `["4-1","5-1"]` and n.json_at("formed_from") == "[]"
    expect positions_in(n) == ["Kai support 4-1", "Kai support 5-1"] and exhibits_in(n).is_empty()
    expect eligible_in(n) == ["Ana", "Cy", "Di"]
      and n.text_at("panel.recused.0.commissioner.name") == "Ben"
    expect take_position(1, "oppose", "4-1").status() == 204 and look_up(3).body == decided
    expect now_in("4-1") == 5 and anonymous().get("/parcels/4-1").json_at("trail") == "[1,3,5]"
    expect look_up(1).int_at("former_parcels.0.now_in") == 3
    expect refusal(petition(2, ["4-1"])) == "409 parcel_taken"

    // These are M and T, which are 6 and 7.
    _ = file_exhibit(5, "A", "Map")
    expect exhibits_in(consolidate([5, 4])) == ["A@1 Survey", "A Map"]
    expect exhibits_in(sever(6, ["4-1"])) == ["A Map"]
    expect exhibits_in(look_up(6)) == ["A@1 Survey", "A Map"]
    survey = json.parse(anonymous().get("/cases/1/exhibits/A").body)
    expect survey.at("labels")
        .items()
        .map(cited => (cited.at("case").int(), cited.at("is_current").bool()))
      == [(1, false), (3, true), (4, false), (6, true)]

    _ = set_quorum(9)
    expect admin().post("/cases/7/withdrawal", "\{}").status() == 400
    t = withdraw_case(7, "Sale fell through")
    expect t.text_at("status") == "withdrawn" and t.text_at("reason") == "Sale fell through"
    expect t.json_at("motions") == "null" and t.json_at("panel.has_quorum") == "false"
    parcel = anonymous().get("/parcels/4-1")
    expect parcel.json_at("trail") == "[1,3,5,6,7]"
    expect parcel.json_at("outcomes")
      == `[{"case":3,"outcome":"denied"},{"case":7,"outcome":"withdrawn"}]`
    expect look_up(5).json_at("former_parcels.0") == `{"parcel":"4-1","went_to":6,"now_in":7}`
    expect petition(2, ["4-1"]).status() == 201

    // All that changes in Z is where its severed parcel is now.
    expect look_up(3).body == decided.replace(`"now_in":4`, `"now_in":6`)
  })
}

// ## Races for a parcel

test "of two petitions for one parcel at once, only one is filed" {
  with_server(() => {
    party = add_party("Mauka Farms")
    statuses = tasks.map_index(2, i => petition(party, ["OWN-{i}", "P-1"]).status())
    expect statuses.sorted() == [201, 409]
  })
}

// Parties 1 and 2 petition for 4-1, the second as `spelling`. Both find it free before either
// saves.
fn expect_one_petition_filed(spelling: Str) {
  // Postgres only reads by an index, and notices fewer conflicts, once there are many rows.
  for batch in 0..4 { _ = petition(1, List.filled_by(500, i => "P-{batch}-{i}")) }
  (_, first, other) = tasks.all(
    () => hold_up_writes(),
    () => later(500ms, () => petition(1, ["4-1"])),
    () => later(1s, () => petition(2, [spelling])),
  )

  (filed, refused) = if first.status() == 201 { (first, other) } else { (other, first) }
  expect filed.status() == 201 and refusal(refused) == "409 parcel_taken"
}

test "of two petitions that both found a parcel free, in any spelling, one is refused" {
  spelling = each("4-1", "04.1")
  with_server(() => {
    _ = (add_party("Mauka"), add_party("Kai"))
    expect_one_petition_filed(spelling)
  })
}

test "of two new petitions for land whose cases have ended, in either spelling, one is refused" {
  spelling = each("4-1", "04-1")
  with_docket_before_spellings(() => {
    _ = (withdraw_case(1), withdraw_case(2))
    expect_one_petition_filed(spelling)
  })
}
