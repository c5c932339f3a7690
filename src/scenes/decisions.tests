// Deciding a case by its motions. endings.tests has what holds once it's decided.
import keys
import sql
import tasks
import server/scenarios { anonymous, wait }
import ../helpers {
  Motion, add_case, admin, decide, declare_in_parcel, eligible_in, exhibits_in, listed_as, look_up,
  positions_in, post_commissioner, refusal, seat_commission, set_sitting, sever, with_server,
}
import ./support/by_hand { refused_by }
import ./support/races { Setback, overtake }
import ./support/set_ups { approve_both, carried, decide_z, set_up_for_vote, set_up_hearing }

with scenarios
with Keys, keys.KeyChecks = helpers.fake_keys()

test "a decision is refused for the first thing that's wrong with it, and changes nothing" {
  with_server(() => {
    set_up_hearing()
    before = look_up(3).body
    malformed: List<List<Motion>> = [
      [carried(["4-1"]), carried(["04.1", "4-3"])],
      [carried(["4-1"]), carried(["4-1", "4-3"])],
      [carried(["9-1"]), carried(["9-01"])],
      [carried(["4-1"]), carried(none)],
      [carried([])],
      [],
      [Motion { aye: [2, 3, 4], no: [2] }],
      [Motion { aye: [2, 2, 3] }],
    ]

    for motions in malformed { expect decide(3, motions).status() == 400 }

    expect refusal(decide(3, [carried(["4-1", "4-2"])])) == "409 not_in_case"
    expect decide(3, [Motion { parcels: ["4-1"] }, carried(["9-9"])]).text_at("field")
      == "motions[1].parcels[0]"
    for lone in [carried(["4-1"]), Motion { parcels: ["4-1"], aye: [1] }] {
      expect refusal(decide(3, [lone])) == "409 parcels_left"
    }

    // Ana's interest only touches 4-1.
    with_ana = Motion { ..carried(["4-3"]), abstain: [1] }
    for first in [carried(["4-1"]), Motion { parcels: ["4-1"] }] {
      expect refusal(decide(3, [first, with_ana])) == "409 not_eligible"
    }

    expect refusal(decide(3, [Motion { aye: [1] }])) == "409 not_eligible"
    expect refusal(decide(3, [Motion { aye: [2, 3] }])) == "409 no_quorum"
    expect refusal(decide(3, [carried(["4-1"]), Motion { parcels: ["4-3"] }])) == "409 no_quorum"
    expect anonymous().post("/cases/3/decision", `{"motions":[{"aye":[2,3,4]}]}`).status() == 401
    expect decide(9, [carried(none)]).status() == 404
    expect look_up(3).body == before
  })
}

test "a refusal names the commissioner who is unknown, not sitting or recused" {
  with_server(() => {
    set_up_hearing()
    _ = set_sitting(5, false)
    for id in [77, 0, -1, 5, 1] {
      refused = decide(3, [Motion { ..carried(none), no: [id] }])
      expect refusal(refused) == "409 not_eligible" and refused.contains("commissioner {id} ")
    }
  })
}

test "a refusal names the motion that has no quorum, or the list that has a parcel twice" {
  with_server(() => {
    seat_commission(["Ana", "Ben"], quorum: 2)
    case = add_case(["4-1", "4-2"])
    first = Motion { parcels: ["4-1"], aye: [1, 2] }
    short = decide(case, [first, Motion { parcels: ["4-2"], aye: [1] }])
    expect refusal(short) == "409 no_quorum" and short.text_at("field") == "motions[1]"
    repeated = decide(case, [first, Motion { parcels: ["04.1"], aye: [1] }])
    expect repeated.status() == 400 and repeated.text_at("field") == "motions"
  })
}

test "a lone motion covers the whole case, and needs only the votes that were cast" {
  with_server(() => {
    set_up_hearing()
    decided = admin().post("/cases/3/decision", `{"motions":[{"no":[4,2,3]}]}`)
    expect decided.json_at("motions")
      == `[{"parcels":["4-1","4-3"],"aye":[],"no":[4,2,3],"abstain":[],"outcome":"denied"}]`
  })
}

test "a decided case shows its motions, and all that it had" {
  with_server(() => {
    set_up_hearing()
    (decided, z) = (decide_z(), look_up(3))
    expect decided.status() == 201 and decided.body == z.body and z.text_at("status") == "decided"
    expect z.json_at("motions.0")
      == `{"parcels":["4-1"],"aye":[2,3],"no":[4],"abstain":[5],"outcome":"denied"}`
    expect z.json_at("motions.1")
      == `{"parcels":["4-3"],"aye":[2,3],"no":[],"abstain":[4],"outcome":"approved"}`
    expect z.json_at("parcels") == `["4-1","4-3"]` and exhibits_in(z) == ["A@1 Survey", "A@2 Deed"]
    expect positions_in(z) == ["Mauka support 4-1", "Makai support 4-3", "Kai oppose 4-1"]
    expect z.text_at("panel.recused.0.commissioner.name") == "Ana"
    expect z.json_at("consolidated_into") == "null" and z.json_at("reason") == "null"
    expect z.text_at("ended_at").starts_with("2027-03-01T09:00")

    expect listed_as("decided") == [3]
      and listed_as("open") == [4]
      and listed_as("consolidated") == [1, 2]
    expect anonymous().get("/parcels/4-1").body
      == `{"parcel":"4-1","now_in":null,"trail":[1,3],"outcomes":[{"case":3,"outcome":"denied"}]}`
    expect look_up(1).json_at("former_parcels")
      == `[{"parcel":"4-1","went_to":3,"now_in":3},{"parcel":"4-2","went_to":3,"now_in":4}]`
  })
}

// ## The database's rules

// Decides Z by one motion, which covers these parcels and gives both of Z's the outcome `approved`.
// Its parties, whose ids count from 1, are kept under `names`.
fn approve_by_hand(
  aye: List<Int>,
  parcels: List<Text> = ["4-1", "4-3"],
  names: List<Text> = ["Mauka", "Makai", "Kai"],
) -> sql.Statement {
  """
    with ended as (insert into ending values (3, 'decided', null, '\{}')),
      kept as (
        insert into ending_party
        select 3, id, name from unnest({names}::text[]) with ordinality given (name, id)),
      moved as (insert into motion values (3, 0, {parcels}::text[], {aye}::bigint[], '\{}', '\{}', 'approved'))
    update placement set outcome = 'approved' where case_number = 3 and went_to is null
    """
}

test "the database refuses a motion without a quorum, or with anyone who isn't eligible" {
  with_server(() => {
    set_up_hearing()
    for name in ["Flo", "Gus"] { _ = post_commissioner(name) }
    _ = (set_sitting(5, false), declare_in_parcel(6, "04.3"), declare_in_parcel(7, "4-2"))
    for aye in [[2, 3, 3], [1, 2, 3], [2, 3, 5], [2, 3, 6], [2, 3, 9]] {
      expect refused_by(approve_by_hand(aye)) == "motions_need_eligible_quorum"
    }

    // The parcel that Gus has an interest in was severed.
    expect refused_by(approve_by_hand([2, 3, 7])) is none
  })
}

test "the database only ends a case whole, with the outcomes that its votes give" {
  with_server(() => {
    set_up_hearing()
    partial_endings: List<sql.Statement> = [
      approve_by_hand([2, 3, 4], ["4-1"]),
      """
        with kept as (insert into ending_party select 3, id, name from party)
        insert into ending values (3, 'withdrawn', 'Sold', '\{}')
        """,
      "insert into ending values (1, 'withdrawn', 'Sold', '\{}')",
    ]

    for partial in partial_endings { expect refused_by(partial) == "ending_settles_every_parcel" }
    expect refused_by(approve_by_hand([])) == "motion_check"
    expect refused_by("update placement set outcome = 'denied' where case_number = 4")
      == "outcome_comes_with_ending"
  })
}

test "the database only ends a case with a name for each of its parties, which it then keeps" {
  with_server(() => {
    set_up_hearing()
    too_few: List<List<Text>> = [[], ["Mauka", "Makai"]]
    for names in too_few {
      expect refused_by(approve_by_hand([2, 3, 4], names: names)) == "ending_keeps_every_party"
    }

    expect refused_by(approve_by_hand([2, 3, 4])) is none
    decided = look_up(3).body
    expect refused_by("update party set name = upper(name)") is none
    expect look_up(3).body == decided and positions_in(look_up(4)) == ["MAUKA support 4-2"]
  })
}

// ## Races with a decision

test "a decision that loses a voter or its quorum between its count and its commit is refused" {
  setback = each(Setback.all)
  code = if setback == :quorum_raised { "no_quorum" } else { "not_eligible" }
  with_server(() => {
    set_up_for_vote()
    overtake(
      "lock table ending in share mode",
      () => { expect refusal(approve_both()) == "409 {code}" },
      () => setback.send(),
    )

    expect look_up(4).text_at("status") == "open"
  })
}

test "in any order, a declaration is accepted, and no vote of the declarer's is recorded after it" {
  head_start = each(0ms, 50ms, 100ms, 200ms)
  with_server(() => {
    set_up_for_vote()
    (decided, was_open) = simulate(
      only: [],
      () => tasks.all(
        () => approve_both(),
        () => {
          wait(head_start)
          expect declare_in_parcel(2, "P-2").status() == 201
          look_up(4).text_at("status") == "open"
        },
      ),
    )

    if decided.status() == 201 {
      expect not was_open and eligible_in(look_up(4)) == ["Ana", "Ben"]
    } else {
      expect refusal(decided) == "409 not_eligible" and was_open
    }
  })
}

test "of a decision and a severance at once, exactly one is accepted" {
  with_server(() => {
    set_up_for_vote()
    (decided, severed) =
      simulate(only: [], () => tasks.all(() => approve_both(), () => sever(4, ["P-2"])))
    if decided.status() == 201 {
      expect refusal(severed) == "409 case_closed"
    } else {
      expect severed.status() == 201 and refusal(decided) == "409 not_in_case"
    }
  })
}
