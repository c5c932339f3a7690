// These tests run the real server beside an empty database, on a simulated network and clock.
import sql
import tasks
import server/access_test { Customer }
import server/request_search
import server/scenarios { anonymous, kill, start, wait }
import ./comparison
import ./helpers {
  Motion, Request, add_case, add_clerk, add_party, admin, consolidate, decide, declare_in_parcel,
  declare_in_party, eligible_in, exhibits_in, file_exhibit, listed_as, look_up, petition,
  positions_in, post_commissioner, refusal, seat_commission, set_quorum, set_sitting, sever,
  take_position, with_server, withdraw_case, withdraw_interest,
}
import ./histories
import ./model
import ./scenes/support/by_hand { refused_by }
import ./scenes/support/races { Setback, hold_up_writes, later, overtake }
import ./scenes/support/set_ups {
  approve_both, carried, change_commission, decide_z, set_up_for_vote, set_up_hearing,
}

with scenarios
with Keys, KeyChecks = helpers.fake_keys()

// ## Withdrawal

test "a case is withdrawn with a reason, and needs no quorum" {
  with_server(() => {
    _ = (add_case(["P-1", "P-2"]), sever(1, ["P-2"]))
    for field in ["ended_at", "motions", "reason"] { expect look_up(1).json_at(field) == "null" }
    expect admin().post("/cases/1/withdrawal", "\{}").status() == 400
    for bad in [" ", "two\nlines", "x".repeat(201)] { expect withdraw_case(1, bad).status() == 400 }
    expect withdraw_case(9).status() == 404

    wait(24h)
    ended = withdraw_case(1)
    expect ended.status() == 201 and ended.body == look_up(1).body
    expect ended.text_at("status") == "withdrawn" and ended.text_at("reason") == "Sale fell through"
    expect ended.text_at("ended_at").starts_with("2027-03-02T09:00")
    expect ended.json_at("parcels") == `["P-1"]` and ended.json_at("panel.has_quorum") == "false"
    expect ended.json_at("consolidated_into") == "null"

    expect listed_as("withdrawn") == [1] and listed_as("open") == [2]
    expect listed_as("consolidated").is_empty()
    expect anonymous().get("/parcels/p.01").body
      == `{"parcel":"P-1","now_in":null,"trail":[1],"outcomes":[{"case":1,"outcome":"withdrawn"}]}`
  })
}

test "a withdrawn case stays as it stood, and can't be changed" {
  with_server(() => {
    seat_commission(["Ana", "Ben", "Cy"], quorum: 1)
    _ = (add_case(["P-1", "P-2"]), add_case(["P-3"]), add_case(["P-4"]), add_party("Kai"))
    _ = (take_position(4, "oppose", "P-1"), declare_in_party(1, 4), file_exhibit(1, "A", "Deed"))
    (open, ended) = (consolidate([1, 2]), withdraw_case(4))
    for field in ["parcels", "parties", "exhibits", "panel"] {
      expect ended.json_at(field) == open.json_at(field)
    }

    _ = (withdraw_interest(1, 1), declare_in_parcel(2, "P-1"), set_sitting(3, false))
    _ = set_quorum(2)
    for refused in [
      withdraw_case(4),
      withdraw_case(1),
      file_exhibit(4, "B", "Map"),
      sever(4, ["P-1"]),
      consolidate([3, 4]),
      admin().get("/consolidations/preview?cases=3&cases=4"),
      take_position(4, "support", "P-1"),
      take_position(1, "oppose", "P-1"),
      admin().delete("/parcels/P-1/positions/4"),
      admin().delete("/parcels/P-2/positions/4"),
    ] {
      expect refusal(refused) == "409 case_closed"
    }

    expect look_up(4).body == ended.body and look_up(1).int_at("former_parcels.0.now_in") == 4
    expect anonymous().get("/cases/1/exhibits/A").json_at("labels")
      == `[{"case":1,"label":"A","is_current":false},{"case":4,"label":"A","is_current":true}]`
  })
}

// ## Deciding

test "a decision is refused for the first thing that's wrong with it, and changes nothing" {
  with_server(() => {
    set_up_hearing()
    before = look_up(3).body
    malformed: List<List<Motion>> = [
      [carried(["4-1"]), carried(["04.1", "4-3"])],
      [carried(["4-1"]), carried(["4-1", "4-3"])],
      [carried(["9-1"]), carried(["9-01"])],
      [carried(["4-1"]), carried(none)],
      [carried([])],
      [],
      [Motion { aye: [2, 3, 4], no: [2] }],
      [Motion { aye: [2, 2, 3] }],
    ]

    for motions in malformed { expect decide(3, motions).status() == 400 }

    expect refusal(decide(3, [carried(["4-1", "4-2"])])) == "409 not_in_case"
    expect decide(3, [Motion { parcels: ["4-1"] }, carried(["9-9"])]).text_at("field")
      == "motions[1].parcels[0]"
    for lone in [carried(["4-1"]), Motion { parcels: ["4-1"], aye: [1] }] {
      expect refusal(decide(3, [lone])) == "409 parcels_left"
    }

    // Ana's interest only touches 4-1.
    with_ana = Motion { ..carried(["4-3"]), abstain: [1] }
    for first in [carried(["4-1"]), Motion { parcels: ["4-1"] }] {
      expect refusal(decide(3, [first, with_ana])) == "409 not_eligible"
    }

    expect refusal(decide(3, [Motion { aye: [1] }])) == "409 not_eligible"
    expect refusal(decide(3, [Motion { aye: [2, 3] }])) == "409 no_quorum"
    expect refusal(decide(3, [carried(["4-1"]), Motion { parcels: ["4-3"] }])) == "409 no_quorum"
    expect anonymous().post("/cases/3/decision", `{"motions":[{"aye":[2,3,4]}]}`).status() == 401
    expect decide(9, [carried(none)]).status() == 404
    expect look_up(3).body == before
  })
}

test "a refusal names the commissioner who is unknown, not sitting or recused" {
  with_server(() => {
    set_up_hearing()
    _ = set_sitting(5, false)
    for id in [77, 0, -1, 5, 1] {
      refused = decide(3, [Motion { ..carried(none), no: [id] }])
      expect refusal(refused) == "409 not_eligible" and refused.contains("commissioner {id} ")
    }
  })
}

test "a lone motion covers the whole case, and needs only the votes that were cast" {
  with_server(() => {
    set_up_hearing()
    decided = admin().post("/cases/3/decision", `{"motions":[{"no":[4,2,3]}]}`)
    expect decided.json_at("motions")
      == `[{"parcels":["4-1","4-3"],"aye":[],"no":[4,2,3],"abstain":[],"outcome":"denied"}]`
  })
}

test "a decided case shows its motions, and all that it had" {
  with_server(() => {
    set_up_hearing()
    (decided, z) = (decide_z(), look_up(3))
    expect decided.status() == 201 and decided.body == z.body and z.text_at("status") == "decided"
    expect z.json_at("motions.0")
      == `{"parcels":["4-1"],"aye":[2,3],"no":[4],"abstain":[5],"outcome":"denied"}`
    expect z.json_at("motions.1")
      == `{"parcels":["4-3"],"aye":[2,3],"no":[],"abstain":[4],"outcome":"approved"}`
    expect z.json_at("parcels") == `["4-1","4-3"]` and exhibits_in(z) == ["A@1 Survey", "A@2 Deed"]
    expect positions_in(z) == ["Mauka support 4-1", "Makai support 4-3", "Kai oppose 4-1"]
    expect z.text_at("panel.recused.0.commissioner.name") == "Ana"
    expect z.json_at("consolidated_into") == "null" and z.json_at("reason") == "null"
    expect z.text_at("ended_at").starts_with("2027-03-01T09:00")

    expect listed_as("decided") == [3]
      and listed_as("open") == [4]
      and listed_as("consolidated") == [1, 2]
    expect anonymous().get("/parcels/4-1").body
      == `{"parcel":"4-1","now_in":null,"trail":[1,3],"outcomes":[{"case":3,"outcome":"denied"}]}`
    expect look_up(1).json_at("former_parcels")
      == `[{"parcel":"4-1","went_to":3,"now_in":3},{"parcel":"4-2","went_to":3,"now_in":4}]`
  })
}

// Decides Z by one motion, which covers these parcels and gives both of Z's the outcome `approved`.
// Its parties, whose ids count from 1, are kept under `names`.
fn approve_by_hand(
  aye: List<Int>,
  parcels: List<Text> = ["4-1", "4-3"],
  names: List<Text> = ["Mauka", "Makai", "Kai"],
) -> sql.Statement {
  """
    with ended as (insert into ending values (3, 'decided', null, '\{}')),
      kept as (
        insert into ending_party
        select 3, id, name from unnest({names}::text[]) with ordinality given (name, id)),
      moved as (insert into motion values (3, 0, {parcels}::text[], {aye}::bigint[], '\{}', '\{}', 'approved'))
    update placement set outcome = 'approved' where case_number = 3 and went_to is null
    """
}

test "the database refuses a motion without a quorum, or with anyone who isn't eligible" {
  with_server(() => {
    set_up_hearing()
    for name in ["Flo", "Gus"] { _ = post_commissioner(name) }
    _ = (set_sitting(5, false), declare_in_parcel(6, "04.3"), declare_in_parcel(7, "4-2"))
    for aye in [[2, 3, 3], [1, 2, 3], [2, 3, 5], [2, 3, 6], [2, 3, 9]] {
      expect refused_by(approve_by_hand(aye)) == "motions_need_eligible_quorum"
    }

    // The parcel that Gus has an interest in was severed.
    expect refused_by(approve_by_hand([2, 3, 7])) is none
  })
}

test "the database only ends a case whole, with the outcomes that its votes give" {
  with_server(() => {
    set_up_hearing()
    partial_endings: List<sql.Statement> = [
      approve_by_hand([2, 3, 4], ["4-1"]),
      """
        with kept as (insert into ending_party select 3, id, name from party)
        insert into ending values (3, 'withdrawn', 'Sold', '\{}')
        """,
      "insert into ending values (1, 'withdrawn', 'Sold', '\{}')",
    ]

    for partial in partial_endings { expect refused_by(partial) == "ending_settles_every_parcel" }
    expect refused_by(approve_by_hand([])) == "motion_check"
    expect refused_by("update placement set outcome = 'denied' where case_number = 4")
      == "outcome_comes_with_ending"
  })
}

test "the database only ends a case with a name for each of its parties, which it then keeps" {
  with_server(() => {
    set_up_hearing()
    too_few: List<List<Text>> = [[], ["Mauka", "Makai"]]
    for names in too_few {
      expect refused_by(approve_by_hand([2, 3, 4], names: names)) == "ending_keeps_every_party"
    }

    expect refused_by(approve_by_hand([2, 3, 4])) is none
    decided = look_up(3).body
    expect refused_by("update party set name = upper(name)") is none
    expect look_up(3).body == decided and positions_in(look_up(4)) == ["MAUKA support 4-2"]
  })
}

test "the database won't change a case that has ended, even once its land is in another" {
  with_server(() => {
    set_up_hearing()
    _ = (decide_z(), withdraw_case(4), petition(2, ["4-1"]), take_position(1, "oppose", "4-1"))
    changes: List<(sql.Statement, Text)> = [
      ("update ending set panel = '\{}'", "ending_is_final"),
      ("delete from ending where case_number = 4", "ending_party_case_number_fkey"),
      (
        """
          with ended as (delete from ending where case_number = 4 returning case_number)
          delete from ending_party where case_number in (select case_number from ended)
          """,
        "ending_is_kept",
      ),
      ("update ending_party set name = 'Lani'", "ending_party_is_final"),
      ("delete from ending_party where party_id = 3", "ending_party_is_kept"),
      ("update motion set aye = '\{3,2}'", "motion_is_final"),
      ("delete from motion where place = 1", "motion_is_kept"),
      (
        "insert into motion select 3, 2, parcels, aye, no, abstain, outcome from motion limit 1",
        "motion_comes_with_decision",
      ),
      (
        "update placement set outcome = 'approved' where outcome = 'denied'",
        "outcome_comes_with_ending",
      ),
      (
        "update placement set outcome = null where outcome = 'approved'",
        "outcome_comes_with_ending",
      ),
      ("update placement set round = 2 where case_number = 5", "outcome_comes_with_ending"),
      ("insert into party_position values ('4-1', 2, 'oppose')", "position_is_taken_while_open"),
      (
        "update party_position set stance = 'neutral' where party_id = 3",
        "position_is_changed_while_open",
      ),
      ("update party_position set round = 2 where round = 1", "position_is_changed_while_open"),
      ("delete from party_position where party_id = 3", "position_is_deleted_while_open"),
      (
        """
          with filed as (insert into exhibit values (9, 'Deed', 3, 'B')),
            labeled as (insert into exhibit_label values (3, 9, 'B'))
          insert into exhibit_parcel values (9, '4-3')
          """,
        "exhibit_starts_in_open_case",
      ),
      ("update placement set went_to = 5 where outcome = 'denied'", "outcome_is_in_last_case"),
      ("insert into placement values (5, '4-3')", "round_has_one_last_stay"),
      (
        """
          with opened as (insert into docket_case values (9, 'By hand', 'petition'))
          insert into placement (case_number, parcel, round) values (9, '4-3', 2)
          """,
        "round_counts_outcomes",
      ),
    ]

    for (change, rule) in changes { expect refused_by(change) == rule }
  })
}

test "a decided case outlasts its commission and a restart, and can't be changed" {
  with_server(() => {
    set_up_hearing()
    decided = decide_z().body
    change_commission()
    expect look_up(3).body == decided
    kill()
    start([])

    for refused in [
      decide_z(),
      decide(1, [carried(none)]),
      withdraw_case(3),
      withdraw_case(1),
      file_exhibit(3, "B", "Map"),
      sever(3, ["4-3"]),
      consolidate([3, 4]),
      admin().get("/consolidations/preview?cases=3&cases=4"),
      take_position(3, "support", "4-1"),
      admin().delete("/parcels/4-1/positions/3"),
    ] {
      expect refusal(refused) == "409 case_closed"
    }

    expect look_up(3).body == decided
  })
}

// ## Against a model

type Steps = List<model.Step> where it.size <= 24

fn compare_after(steps: [model.Step]) { with_server(() => comparison.run(steps)) }

test "the server agrees with a plain docket" (steps: Steps) {
  set_time_limit(5m)
  compare_after(steps)
}

test "the server agrees with a plain docket through a long history" (seed: Int) {
  set_time_limit(5m)
  compare_after(histories.generate(seed).steps)
}

test "the server agrees with a plain docket through histories that reach each rare situation" {
  set_time_limit(5m)
  compare_after(histories.generate(each(histories.fixed_seeds)).steps)
}

test "the server agrees with a plain docket as cases are joined, split and joined again" {
  compare_after([
    :file(1, :a, true),
    :file(3, :a, true),
    :file(4, :b, false),
    :file(5, :b, true),
    :stand(2, 4, :oppose),
    :sever(1),
    :join(2, 3),
    :file(2, :a, true),
    :sever(4),
    :join(1, 2),
    :work_for(1, 4),
    :own(2, 5),
    :join(1, 5),
    :join(4, 5),
    :stand(2, 4, :withdrawn),
    :join(1, 5),
  ])
}

test "the server agrees with a plain docket when an exhibit returns to a case that it left" {
  compare_after([:file(2, :a, false), :file(3, :a, true), :sever(2), :join(2, 3), :join(1, 2)])
}

test "the server agrees with a plain docket as petitions arrive and the commission changes" {
  compare_after([
    :own(1, 6),
    :petition(4, [6, 7]),
    :file_for([1, 2], :a),
    :file(5, :a, true),
    :file(7, :a, false),
    :seat(2, false),
    :join_several([1, 5, 6]),
    :withdraw_interest(1),
    :join_several([1, 5, 6]),
    :sever_several([2, 7]),
    :set_quorum(3),
    :join(2, 3),
    :seat(2, true),
    :join(2, 3),
  ])
}

test "the server agrees with a plain docket as cases end and their land comes back" {
  compare_after([
    :file(1, :a, true),
    :stand(1, 4, :oppose),
    :work_for(1, 4),
    :sever(2),
    :decide(1, [:aye, :aye, :no]),
    :decide(1, [:absent, :aye, :absent]),
    :decide(1, [:absent, :aye, :abstain]),
    :withdraw(1),
    :join(1, 2),
    :stand(1, 4, :withdrawn),
    :decide_apart([4], [:aye, :aye, :no], none),
    :decide_apart([4], [:aye, :aye, :no], [:no, :no, :aye]),
    :petition(3, [1, 4, 6]),
    :file(1, :a, true),
    :join(1, 2),
    :sever(2),
    :withdraw(1),
    :seat(2, false),
    :petition(1, [1, 3]),
    :join(1, 2),
  ])
}

test "the server agrees with a plain docket that a case stays closed when some of its land is back" {
  compare_after([
    :decide(1, [:aye, :aye, :aye]),
    :petition(1, [1]),
    :file(2, :b, true),
    :decide(2, [:aye, :aye, :aye]),
  ])
}

// ## Races with the end of a case

test "a decision that loses a voter or its quorum between its count and its commit is refused" {
  setback = each(Setback.all)
  code = if setback == :quorum_raised { "no_quorum" } else { "not_eligible" }
  with_server(() => {
    set_up_for_vote()
    overtake(
      "lock table ending in share mode",
      () => { expect refusal(approve_both()) == "409 {code}" },
      () => setback.send(),
    )

    expect look_up(4).text_at("status") == "open"
  })
}

test "a withdrawal keeps the panel that its case had at its commit" {
  setback = each(Setback.all)
  with_server(() => {
    set_up_for_vote()
    overtake(
      "lock table ending in share mode",
      () => {
        expect withdraw_case(4).json_at("panel.has_quorum") == "false"
      },
      () => setback.send(),
    )
  })
}

test "in any order, a declaration is accepted, and no vote of the declarer's is recorded after it" {
  head_start = each(0ms, 50ms, 100ms, 200ms)
  with_server(() => {
    set_up_for_vote()
    (decided, was_open) = simulate(
      only: [],
      () => tasks.all(
        () => approve_both(),
        () => {
          wait(head_start)
          expect declare_in_parcel(2, "P-2").status() == 201
          look_up(4).text_at("status") == "open"
        },
      ),
    )

    if decided.status() == 201 {
      expect not was_open and eligible_in(look_up(4)) == ["Ana", "Ben"]
    } else {
      expect refusal(decided) == "409 not_eligible" and was_open
    }
  })
}

test "of a decision and a severance at once, exactly one is accepted" {
  with_server(() => {
    set_up_for_vote()
    (decided, severed) =
      simulate(only: [], () => tasks.all(() => approve_both(), () => sever(4, ["P-2"])))
    if decided.status() == 201 {
      expect refusal(severed) == "409 case_closed"
    } else {
      expect severed.status() == 201 and refusal(decided) == "409 not_in_case"
    }
  })
}

// Each kind of change to case 4.
const changes_to_case: List<Request> = [
  Request("POST", "/cases/4/exhibits", `{"label":"B","title":"Map"}`),
  Request("PUT", "/parcels/P-1/positions/3", `{"stance":"oppose"}`),
  Request("PUT", "/parcels/P-1/positions/2", `{"stance":"neutral"}`),
  Request("DELETE", "/parcels/P-1/positions/2"),
  Request("POST", "/cases/4/severances", `{"parcels":["P-2"]}`),
  Request("POST", "/consolidations", `{"cases":[3,4]}`),
]

test "a change that found its case open is refused if the case ends before its commit" {
  (change, is_decided) = (each(changes_to_case), each(true, false))
  with_server(() => {
    set_up_for_vote()
    _ = take_position(2, "oppose", "P-1")
    overtake(
      "lock table exhibit, party_position, docket_case in share mode",
      () => { expect refusal(change.send(admin())) == "409 case_closed" },
      () => {
        ended = if is_decided { approve_both() } else { withdraw_case(4) }
        expect ended.status() == 201
      },
    )
  })
}

test "of several clerks who end a case at once, only one does" {
  with_server(() => {
    set_up_for_vote()
    (_, replies) = tasks.all(
      () => hold_up_writes(),
      () => later(500ms, () => tasks.map_index(4, i => if i < 2 {
        approve_both()
      } else {
        withdraw_case(4)
      })),
    )

    expect replies.filter(reply => reply.status() != 201).map(refusal)
      == List.filled(3, "409 case_closed")
    expect replies.any(reply => reply.body == look_up(4).body)
  })
}

// ## Every route

// Gives each route something to work on.
fn set_up_clerk(name: Str) -> Customer {
  clerk = add_clerk(name)
  member = post_commissioner(name).int_at("id")
  _ = admin().put("/quorum", `{"quorum":1}`)
  (first, second) = (add_case(["{name}-1", "{name}-2"]), add_case(["{name}-3", "{name}-4"]))
  _ = take_position(add_party(name), "oppose", "{name}-1")
  _ = (file_exhibit(first, "A", "Survey"), file_exhibit(second, "A", "Deed"))
  _ = (declare_in_parcel(member, "{name}-9"), sever(first, ["{name}-2"]))
  _ = clerk.get("/consolidations/preview?cases={first}&cases={second}")
  _ = (consolidate([first, second]), withdraw_case(add_case(["{name}-5"])))
  _ = decide(add_case(["{name}-6"]), [Motion { aye: [member] }])
  Customer { people: [admin(), clerk] }
}

test "no sequence of requests gets a 500 or breaks one of the database's rules" (
  seed: request_search.Seed,
) {
  set_time_limit(5m)
  request_search.run(with_server, seed, set_up_clerk)
}
