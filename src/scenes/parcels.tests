// Where each parcel is and has been, and which numbers are the same parcel.
import keys
import random
import server/db
import server/scenarios { anonymous }
import server/test_db
import ../helpers {
  Motion, add_case, admin, consolidate, decide, declare_in_parcel, eligible_in, exhibits_in,
  file_exhibit, look_up, now_in, petition, positions_in, refusal, sever, take_position, with_server,
  withdraw_case,
}
import ../spellings
import ./support/by_hand { refused_by }
import ./support/older_dockets { with_docket_before_spellings }
import ./support/set_ups { set_up_neighbors }

with scenarios
with Keys, keys.KeyChecks = helpers.fake_keys()

// ## Where a parcel is

test "a case shows where each parcel went next, and where it is now" {
  with_server(() => {
    _ = add_case(["P-1", "P-2", "P-3"])
    _ = (sever(1, ["P-2", "P-3"]), sever(2, ["P-3"]))
    expect look_up(1).json_at("former_parcels")
      == `[{"parcel":"P-2","went_to":2,"now_in":2},{"parcel":"P-3","went_to":2,"now_in":3}]`
    expect anonymous().get("/parcels/p-3").body
      == `{"parcel":"P-3","now_in":3,"trail":[1,2,3],"outcomes":[]}`
    expect anonymous().get("/parcels/P-4").status() == 404
  })
}

test "the database keeps each parcel in exactly one case" {
  with_server(() => {
    _ = (add_case(["P-1"]), add_case(["P-2"]))
    expect refused_by("insert into placement (case_number, parcel) values (2, 'P-1')")
      == "parcel_in_one_case"
    expect refused_by("insert into parcel (number, petition) values ('P-3', 1)")
      == "parcel_petition_number_fkey"
    expect refused_by("update placement set went_to = 2 where parcel = 'P-1'")
      == "placement_went_to_parcel_fkey"
    expect refused_by("update placement set case_number = 2 where parcel = 'P-1'")
      == "parcel_petition_number_fkey"
    expect refused_by("delete from placement") == "parcel_petition_number_fkey"
    expect refused_by("update docket_case set title = 'To rural'") is none
  })
}

test "the database won't rewrite or erase where a parcel went" {
  with_server(() => {
    _ = (add_case(["P-1", "P-2", "P-3"]), sever(1, ["P-2", "P-3"]), sever(2, ["P-3"]))
    expect refused_by("update placement set went_to = 3 where case_number = 1 and parcel = 'P-3'")
      == "placement_only_ends"
    expect refused_by("""
      with refiled as (update parcel set petition = 2 where number = 'P-2')
      delete from placement where case_number = 1 and parcel = 'P-2'
      """)
      == "placement_is_kept"
  })
}

// ## Spellings

test "a petition can't bring a parcel onto the docket again under another spelling" {
  with_server(() => {
    set_up_neighbors()
    for again in ["4-8-3:34", "4-8-3-34"] {
      expect refusal(petition(1, [again])) == "409 parcel_taken"
    }

    expect petition(1, ["7-0", "7-000"]).status() == 400
    expect petition(1, ["7-0", "7-000"]).body == petition(1, ["7-0", "7-0"]).body
    expect anonymous().get("/cases").int_at("items.size") == 2

    expect petition(1, ["7-a01"]).json_at("parcels") == `["7-A01"]`
    expect refusal(petition(1, ["7.A1"])) == "409 parcel_taken"
  })
}

test "anyone can look a parcel up by any of its spellings" {
  with_server(() => {
    set_up_neighbors()
    expect anonymous().get("/parcels/{each("04.8.3.34", "4-8-003:034")}").body
      == `{"parcel":"4-8-003:034","now_in":1,"trail":[1],"outcomes":[]}`
    expect anonymous().get("/parcels/4-8-3-340").status() == 404
  })
}

test "positions, exhibits and severances take any spelling of a parcel, but labels stay exact" {
  with_server(() => {
    set_up_neighbors()
    _ = (declare_in_parcel(2, "9.01"), petition(1, ["9-1", "9-2"]))
    expect take_position(2, "oppose", "09-02").status() == 204
    for label in ["A1", "A01"] {
      expect file_exhibit(3, label, "Deed", ["9:2"]).status() == 201
    }

    severed = sever(3, ["9.2"])
    expect severed.json_at("parcels") == `["9-2"]` and eligible_in(severed) == ["Ana", "Ben"]
    expect positions_in(severed) == ["O'Neil support 9-2", "Kai oppose 9-2"]
    expect exhibits_in(severed) == ["A1 Deed", "A01 Deed"]
    expect look_up(3).text_at("former_parcels.0.parcel") == "9-2"

    expect admin().delete("/parcels/9-002/positions/2").status() == 204
    expect positions_in(look_up(4)) == ["O'Neil support 9-2"]
  })
}

test "a list that spells a parcel twice is refused as a repeat, before anything else is looked at" {
  with_server(() => {
    _ = add_case(["9-1", "9-2"])
    (case, parcel) = (each(1, 9), each("9-1", "8-1"))
    (repeated, respelled): (List<Text>, List<Text>) = ([parcel, parcel], [parcel, "0{parcel}"])
    expect sever(case, respelled).status() == 400
    expect sever(case, respelled).body == sever(case, repeated).body
    expect file_exhibit(case, "A", "Deed", respelled).body == sever(case, repeated).body
    expect petition(case, respelled).body == sever(case, repeated).body
  })
}

test "the database won't take a second spelling of a parcel" {
  with_server(() => {
    _ = add_case(["4-1"])
    expect refused_by("insert into parcel (number, petition) values ('04.1', 1)")
      == "parcel_has_one_spelling"
  })
}

test "the database's key for a parcel is also its plainest spelling" {
  var rng = random.new(0)
  plain = spellings.short_parcel_numbers()
  typed = plain.map(number => spellings.respell_parcel(edit rng, number).upper_ascii())
  with_server(() => {
    with db.Pool = db.new_pool(), db.Db = test_db.of_scene() {
      expect db.all<Text>("select parcel_key(unnest({each(plain, typed)}::text[]))") == plain
    }
  })
}

// ## Twins on an older docket

test "two spellings on an older docket stay two parcels, and a third finds neither" {
  with_docket_before_spellings(() => {
    expect now_in("4-1") == 1 and now_in("04-1") == 2 and now_in("5.01") == 2
    expect anonymous().get("/cases/2/exhibits/A").json_at("parcels") == `["04-1"]`
    expect eligible_in(look_up(1)) == ["Ben"] and eligible_in(look_up(2)) == ["Ben"]

    expect anonymous().get("/parcels/004-1").status() == 404
    expect take_position(2, "oppose", "004-1").status() == 404
    expect refusal(sever(2, ["004-1"])) == "409 not_in_case"
    expect refusal(file_exhibit(1, "B", "Map", ["04-1"])) == "409 not_in_case"
    for again in ["004-1", "4-1", "04-1", "5-1"] {
      expect refusal(petition(1, [again])) == "409 parcel_taken"
    }

    expect refused_by("insert into parcel (number, petition) values ('004-1', 1)")
      == "parcel_has_one_spelling"
  })
}

test "two such parcels can be joined, named in one list, and severed together or apart" {
  with_docket_before_spellings(() => {
    expect consolidate([1, 2]).json_at("parcels") == `["04-1","05-1","4-1"]`
    expect file_exhibit(3, "B", "Map", ["4-1", "04-1"]).status() == 201
    expect sever(3, ["4-1", "04-1"]).json_at("parcels") == `["04-1","4-1"]`
    expect take_position(1, "oppose", "04-1").status() == 204

    severed = sever(4, ["04-1"])
    expect positions_in(severed) == ["O'Neil oppose 04-1", "O’Neil support 04-1"]
    expect exhibits_in(severed) == ["A Deed", "B Map"]
    expect look_up(4).json_at("parcels") == `["4-1"]` and exhibits_in(look_up(4)) == ["B Map"]
  })
}

test "two such parcels are decided separately, each by its exact spelling" {
  with_docket_before_spellings(() => {
    _ = consolidate([1, 2])
    rest = Motion { parcels: ["04-1", "5-1"], no: [2] }
    expect refusal(decide(3, [Motion { parcels: ["004-1"], aye: [2] }, rest])) == "409 not_in_case"
    expect decide(3, [Motion { parcels: ["4-1"], aye: [2] }, rest]).status() == 201
    expect ["4-1", "04-1"].map(
      parcel => anonymous().get("/parcels/{parcel}").text_at("outcomes.0.outcome")
    ) == ["approved", "denied"]
  })
}

test "a new petition may name just one of two such parcels, exactly, once both are free" {
  with_docket_before_spellings(() => {
    expect withdraw_case(2).status() == 201 and refusal(petition(1, ["04-1"])) == "409 parcel_taken"
    expect withdraw_case(1).status() == 201
    for again in [petition(1, ["004-1"]), petition(1, ["4-1", "04-1"])] {
      expect refusal(again) == "409 parcel_taken"
    }

    expect petition(1, ["04-1"]).json_at("parcels") == `["04-1"]`
    expect anonymous().get("/parcels/4-1").json_at("now_in") == "null" and now_in("04-1") == 3
    expect refusal(petition(1, ["4-1"])) == "409 parcel_taken"
    expect exhibits_in(look_up(2)) == ["A Deed"] and exhibits_in(look_up(3)).is_empty()
  })
}
