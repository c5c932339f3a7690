// The commissioners, their interests, and who has to step aside from a case.
import keys
import sql
import server/scenarios { anonymous }
import ../helpers {
  add_case, add_clerk, add_party, admin, consolidate, declare_in_parcel, declare_in_party,
  eligible_in, look_up, named, petition, post_commissioner, refusal, seat_commission, set_sitting,
  sever, take_position, with_server, withdraw_interest,
}
import ./support/by_hand { open_by_hand, refused_by }
import ./support/older_dockets { older_consolidation, with_docket_before_spellings }
import ./support/set_ups { set_up_neighbors }

with scenarios
with Keys, keys.KeyChecks = helpers.fake_keys()

// ## Seats and interests

test "only the admin seats commissioners and sets the quorum" {
  with_server(() => {
    expect anonymous().get("/quorum").body == `{"quorum":5}`
    seat_commission(["Ana", "Ben"], quorum: 2)
    expect refusal(post_commissioner("ana")) == "409 name_taken"
    expect admin().put("/quorum", `{"quorum":0}`).status() == 400
    expect admin().patch("/commissioners/2", `{"is_sitting":false}`).status() == 204

    clerk = add_clerk("ann")
    expect clerk.post("/commissioners", named("Cy")).status() == 403
    expect clerk.patch("/commissioners/2", `{"is_sitting":true}`).status() == 403
    expect clerk.put("/quorum", `{"quorum":1}`).status() == 403

    expect anonymous().get("/quorum").body == `{"quorum":2}`
    expect anonymous().get("/commissioners").json_at("items")
      == `[{"id":1,"name":"Ana","is_sitting":true},{"id":2,"name":"Ben","is_sitting":false}]`
  })
}

test "an unknown commissioner has no seat to give up, and no interests to list" {
  with_server(() => {
    expect set_sitting(9, false).status() == 404
    expect anonymous().get("/commissioners/9/interests").status() == 404
  })
}

test "an interest is in one parcel or one party, and stays on record once it's withdrawn" {
  with_server(() => {
    seat_commission(["Ana", "Ben"], quorum: 1)
    expect declare_in_parcel(1, "p-1").text_at("parcel") == "P-1"
    expect declare_in_party(1, add_party("Mauka")).status() == 201
    expect refusal(declare_in_party(1, 9)) == "422 unknown_party"
    expect declare_in_parcel(9, "P-1").status() == 404
    for body in [`{"nature":"Neither"}`, `{"parcel":"P-1","party":1,"nature":"Both"}`] {
      expect admin().post("/commissioners/1/interests", body).status() == 400
    }

    expect admin().delete("/commissioners/2/interests/1").status() == 404
    expect admin().delete("/commissioners/1/interests/1").status() == 204
    declared = anonymous().get("/commissioners/1/interests")
    expect declared.json_at("items.0").contains("withdrawn_at")
    expect not declared.json_at("items.1").contains("withdrawn_at")
    expect anonymous().get("/commissioners/2/interests").int_at("items.size") == 0
  })
}

test "the database lets an interest be withdrawn, but not deleted, changed or revived" {
  with_server(() => {
    seat_commission(["Ana", "Ben"], quorum: 1)
    _ = (declare_in_parcel(1, "P-1"), declare_in_party(1, add_party("Mauka")), add_party("Kai"))
    expect withdraw_interest(1, 1).status() == 204 and withdraw_interest(1, 1).status() == 204

    expect refused_by("delete from interest where id = {each(1, 2)}") == "interest_is_kept"
    changes: List<sql.Statement> = [
      "update interest set id = 3 where id = 2",
      "update interest set commissioner = 2",
      "update interest set parcel = 'P-2' where id = 1",
      "update interest set party = 2 where id = 2",
      "update interest set nature = 'None'",
      "update interest set declared_at = declared_at + interval '1 day'",
      "update interest set withdrawn_at = null",
      "update interest set withdrawn_at = declared_at where id = 1",
    ]

    for change in changes { expect refused_by(change) == "interest_only_ends" }
  })
}

// ## Stepping aside

test "an interest in a parcel, a petitioner or an opponent disqualifies, but only from that case" {
  with_server(() => {
    seat_commission(["Ana", "Ben", "Cy", "Di"], quorum: 2)
    _ = declare_in_parcel(1, "p-1")
    (mauka, kai) = (add_party("Mauka"), add_party("Kai"))
    (case, other) = (petition(mauka, ["P-1"]).int_at("number"), add_case(["P-2"]))
    _ = (declare_in_party(2, mauka), declare_in_party(3, kai))
    expect eligible_in(look_up(case)) == ["Cy", "Di"]
    expect look_up(case).json_at("panel.has_quorum") == "true"
    expect look_up(case).json_at("panel.recused.1.interests")
      == `[{"id":2,"commissioner":2,"party":1}]`

    _ = take_position(kai, "oppose", "P-1")
    expect eligible_in(look_up(case)) == ["Di"]
    expect look_up(case).json_at("panel.has_quorum") == "false"
    expect eligible_in(look_up(other)) == ["Ana", "Ben", "Cy", "Di"]
  })
}

test "an interest in a party disqualifies whatever its stance, until it withdraws" {
  with_server(() => {
    seat_commission(["Ana", "Ben"], quorum: 2)
    _ = (add_case(["P-1"]), add_case(["P-2"]), declare_in_party(1, add_party("Kai")))
    _ = take_position(3, each("support", "oppose", "neutral"), "P-1")
    expect eligible_in(look_up(1)) == ["Ben"] and refusal(consolidate([1, 2])) == "409 no_quorum"
    expect refused_by(open_by_hand("consolidation", ["P-1", "P-2"])) == "consolidation_needs_quorum"

    _ = admin().delete("/parcels/P-1/positions/3")
    expect eligible_in(consolidate([1, 2])) == ["Ana", "Ben"]
  })
}

test "the panel follows a severance, a withdrawn interest and a commissioner who leaves" {
  with_server(() => {
    seat_commission(["Ana", "Ben", "Cy"], quorum: 2)
    case = add_case(["P-1", "P-2"])
    _ = (declare_in_parcel(1, "P-2"), declare_in_parcel(2, "P-2"))
    expect eligible_in(look_up(case)) == ["Cy"]

    // A severance isn't refused, though the new case has no quorum.
    expect eligible_in(sever(case, ["P-2"])) == ["Cy"]
    expect eligible_in(look_up(case)) == ["Ana", "Ben", "Cy"]

    _ = admin().delete("/commissioners/1/interests/1")
    _ = admin().patch("/commissioners/3", `{"is_sitting":false}`)
    expect eligible_in(look_up(2)) == ["Ana"]
  })
}

test "an interest in another spelling of a parcel disqualifies, and can cost the quorum" {
  with_server(() => {
    set_up_neighbors()
    _ = declare_in_parcel(1, "4-8-03:35")
    expect eligible_in(look_up(1)) == ["Ana", "Ben"] and eligible_in(look_up(2)) == ["Ben"]
    expect look_up(2).text_at("panel.recused.0.interests.0.parcel") == "4-8-03:35"
    expect look_up(2).json_at("panel.has_quorum") == "false"
    expect eligible_in(admin().get("/consolidations/preview?cases=1&cases=2")) == ["Ben"]

    expect refusal(consolidate([1, 2])) == "409 no_quorum"
    expect look_up(1).text_at("status") == "open" and look_up(2).text_at("status") == "open"
  })
}

test "an interest that's declared before the petition counts in any spelling, but in no other parcel" {
  with_server(() => {
    set_up_neighbors()
    _ = declare_in_parcel(2, "9.01")
    for other in ["9-10", "91", "9-1-0"] { _ = declare_in_parcel(1, other) }
    filed = petition(1, ["9-1", "9-2"])
    expect eligible_in(filed) == ["Ana"]
      and filed.text_at("panel.recused.0.commissioner.name") == "Ben"
  })
}

test "an older consolidation stands, though its commissioners' interests now count" {
  with_docket_before_spellings([older_consolidation], () => {
    expect look_up(3).text_at("status") == "open" and eligible_in(look_up(3)).is_empty()
    expect sever(3, ["4-1"]).status() == 201
  })
}
