// Parties' positions on parcels.
import keys
import server/scenarios
import ../helpers {
  add_case, add_party, admin, look_up, petition, positions_in, refusal, take_position, with_server,
}
import ./support/by_hand { refused_by }

with scenarios
with Keys, keys.KeyChecks = helpers.fake_keys()

test "a party takes, changes and withdraws a position on each parcel separately" {
  with_server(() => {
    case = petition(add_party("Mauka"), ["P-1", "P-2"]).int_at("number")
    kai = add_party("Kai")
    for parcel in ["P-1", "p-2"] { expect take_position(kai, "oppose", parcel).status() == 204 }
    expect take_position(kai, "support", "P-2").status() == 204
    expect positions_in(look_up(case))
      == ["Mauka support P-1", "Mauka support P-2", "Kai oppose P-1", "Kai support P-2"]

    expect admin().delete("/parcels/P-1/positions/{kai}").status() == 204
    expect admin().delete("/parcels/P-1/positions/{kai}").status() == 404
    expect look_up(case).json_at("parties.1.positions")
      == `[{"parcel":"P-2","stance":"support","is_petitioner":false}]`
  })
}

test "a petitioner can't oppose or leave their own petition" {
  with_server(() => {
    case = add_case(["P-1"])
    expect refusal(take_position(1, "oppose", "P-1")) == "409 is_petitioner"
    expect refusal(admin().delete("/parcels/P-1/positions/1")) == "409 is_petitioner"
    expect take_position(1, "support", "P-1").status() == 204
    expect look_up(case).json_at("parties.0.positions.0.is_petitioner") == "true"
  })
}

test "a position needs a known party and parcel, and can't be moved to another" {
  with_server(() => {
    _ = (add_case(["P-1"]), add_case(["P-2"]))
    expect refusal(petition(9, ["P-3"])) == "422 unknown_party"
    expect take_position(9, "oppose", "P-1").status() == 404
    expect take_position(1, "oppose", "P-9").status() == 404
    expect refused_by("update party_position set parcel = 'P-2' where party_id = 1")
      == "parcel_has_one_petitioner"

    _ = take_position(add_party("Kai"), "oppose", "P-2")
    expect refused_by("update party_position set parcel = 'P-1' where party_id = 3")
      == "position_stays_with_parcel"
    expect refused_by("update party_position set party_id = 3 where party_id = 1")
      == "position_stays_with_parcel"
  })
}

test "the database keeps each parcel's one petitioner, and their support" {
  with_server(() => {
    _ = (add_case(["P-1"]), take_position(add_party("Kai"), "support", "P-1"), add_party("Lani"))
    expect refused_by("delete from party_position where party_id = 1") == "petitioner_is_kept"
    expect refused_by("update party_position set is_petitioner = false") == "petitioner_is_final"
    expect refused_by("update party_position set stance = 'oppose'") == "party_position_check"
    expect refused_by("insert into party_position values ('P-1', 3, 'support', true)")
      == "parcel_has_one_petitioner"
    expect refused_by("delete from party_position where party_id = 2") is none
  })
}
