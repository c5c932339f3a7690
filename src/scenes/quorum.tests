// A consolidation needs a quorum. decisions.tests has the quorum for a motion.
import keys
import tasks
import server/scenarios { anonymous, wait }
import ../helpers {
  add_case, consolidate, declare_in_parcel, declare_in_party, eligible_in, look_up, now_in, refusal,
  seat_commission, set_sitting, with_server, withdraw_interest,
}
import ./support/by_hand { open_by_hand, refused_by }
import ./support/races { Setback, overtake }
import ./support/set_ups { set_up_for_setback }

with scenarios
with Keys, keys.KeyChecks = helpers.fake_keys()

test "a consolidation is refused one short of the quorum, though each case has one" {
  with_server(() => {
    seat_commission(["Ana", "Ben", "Cy"], quorum: 2)
    _ = (add_case(["P-1"]), add_case(["P-2"]), add_case(["P-3"]))
    _ = (declare_in_parcel(1, "P-1"), declare_in_party(2, 2), declare_in_party(1, 3))
    before = [look_up(1).body, look_up(2).body]
    expect each(before[0], before[1]).contains(`"has_quorum":true`)

    expect refusal(consolidate([1, 2])) == "409 no_quorum"
    expect [look_up(1).body, look_up(2).body] == before

    // Ana has an interest in both of these, and steps aside only once.
    expect eligible_in(consolidate([1, 3])) == ["Ben", "Cy"]
  })
}

// ## The database's rules

test "the database refuses a consolidation without a quorum" {
  with_server(() => {
    seat_commission(["Ana", "Ben"], quorum: 2)
    _ = (add_case(["P-1"]), add_case(["P-2"]), add_case(["P-3"]))
    _ = (declare_in_parcel(1, "P-1"), declare_in_party(2, 2))
    expect refused_by(open_by_hand("consolidation", [each("P-1", "P-2")]))
      == "consolidation_needs_quorum"
    expect refused_by(open_by_hand("consolidation", ["P-3"])) is none
  })
}

test "the database doesn't count a commissioner who isn't sitting" {
  with_server(() => {
    seat_commission(["Ana", "Ben"], quorum: 2)
    _ = (add_case(["P-1"]), add_case(["P-2"]), set_sitting(2, false))
    expect refused_by(open_by_hand("consolidation", ["P-1", "P-2"])) == "consolidation_needs_quorum"
  })
}

test "the database counts an interest in any spelling of a parcel, and in no other parcel" {
  with_server(() => {
    seat_commission(["Ana"], quorum: 1)
    _ = (add_case(["04.0:A010"]), add_case(["P-2"]))
    for other in ["4-0-A1", "4--A10", "40-A10", "4-0-A-10", "4-0-A10-0"] {
      _ = declare_in_parcel(1, other)
    }

    join = open_by_hand("consolidation", ["04.0:A010", "P-2"])
    for same in ["4-0-a10", "004:000.A0010"] {
      id = declare_in_parcel(1, same).int_at("id")
      expect refused_by(join) == "consolidation_needs_quorum"
      _ = withdraw_interest(1, id)
    }

    expect refused_by(join) is none
  })
}

test "the database has no way to join cases that skips the quorum" {
  with_server(() => {
    _ = (add_case(["P-1"]), add_case(["P-2"]))
    expect refused_by(open_by_hand("severance", ["P-1", "P-2"])) == "only_consolidation_joins"
    expect refused_by("""
      with moved as (update placement set went_to = 2 where parcel = 'P-1' returning parcel)
      insert into placement (case_number, parcel) select 2, parcel from moved
      """)
      == "case_opens_with_its_parcels"

    expect refused_by("update docket_case set opened_at = now()") == "opening_is_final"
    expect refused_by("update docket_case set origin = 'consolidation'") == "opening_is_final"
  })
}

// ## Races for the quorum

test "a consolidation that loses its quorum between its count and its commit is refused" {
  setback = each(Setback.all)
  with_server(() => {
    set_up_for_setback()
    overtake(
      "lock table docket_case in share mode",
      () => { expect refusal(consolidate([1, 2])) == "409 no_quorum" },
      () => setback.send(),
    )

    expect now_in("P-1") == 1 and now_in("P-2") == 2
    expect anonymous().get("/cases").int_at("items.size") == 3
  })
}

test "a change that a consolidation overtakes is kept, and the new case shows no quorum" {
  setback = each(Setback.all)
  with_server(() => {
    set_up_for_setback()
    overtake(
      "lock table interest, party_position, commissioner, commission in share mode",
      () => setback.send(),
      () => {
        expect consolidate([1, 2]).json_at("panel.has_quorum") == "true"
      },
    )

    expect look_up(now_in("P-2")).json_at("panel.has_quorum") == "false"
  })
}

test "in any order, cases aren't joined once the public has seen them apart and short of a quorum" {
  (setback, head_start) = (each(Setback.all), each(0ms, 50ms, 100ms, 200ms))
  with_server(() => {
    set_up_for_setback()
    (joined, was_apart) = simulate(
      only: [],
      () => tasks.all(
        () => consolidate([1, 2]),
        () => {
          wait(head_start)
          setback.send()
          now_in("P-2") == 2
        },
      ),
    )

    if joined.status() == 201 {
      expect not was_apart
      expect look_up(now_in("P-2")).json_at("panel.has_quorum") == "false"
    } else {
      expect refusal(joined) == "409 no_quorum" and now_in("P-2") == 2
    }
  })
}
