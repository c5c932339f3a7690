// Withdrawing a case, and what holds of any case that has ended.
import keys
import sql
import tasks
import server/scenarios { anonymous, kill, start, wait }
import ../helpers {
  Request, add_case, add_party, admin, consolidate, decide, declare_in_parcel, declare_in_party,
  file_exhibit, listed_as, look_up, petition, refusal, seat_commission, set_quorum, set_sitting,
  sever, take_position, with_server, withdraw_case, withdraw_interest,
}
import ./support/by_hand { refused_by }
import ./support/races { Setback, hold_up_writes, later, overtake }
import ./support/set_ups {
  approve_both, carried, change_commission, decide_z, set_up_for_vote, set_up_hearing,
}

with scenarios
with Keys, keys.KeyChecks = helpers.fake_keys()

// ## Withdrawal

test "a case is withdrawn with a reason, and needs no quorum" {
  with_server(() => {
    _ = (add_case(["P-1", "P-2"]), sever(1, ["P-2"]))
    for field in ["ended_at", "motions", "reason"] { expect look_up(1).json_at(field) == "null" }
    expect admin().post("/cases/1/withdrawal", "\{}").status() == 400
    for bad in [" ", "two\nlines", "x".repeat(201)] { expect withdraw_case(1, bad).status() == 400 }
    expect withdraw_case(9).status() == 404

    wait(24h)
    ended = withdraw_case(1)
    expect ended.status() == 201 and ended.body == look_up(1).body
    expect ended.text_at("status") == "withdrawn" and ended.text_at("reason") == "Sale fell through"
    expect ended.text_at("ended_at").starts_with("2027-03-02T09:00")
    expect ended.json_at("parcels") == `["P-1"]` and ended.json_at("panel.has_quorum") == "false"
    expect ended.json_at("consolidated_into") == "null"

    expect listed_as("withdrawn") == [1] and listed_as("open") == [2]
    expect listed_as("consolidated").is_empty()
    expect anonymous().get("/parcels/p.01").body
      == `{"parcel":"P-1","now_in":null,"trail":[1],"outcomes":[{"case":1,"outcome":"withdrawn"}]}`
  })
}

test "a withdrawal keeps the panel that its case had at its commit" {
  setback = each(Setback.all)
  with_server(() => {
    set_up_for_vote()
    overtake(
      "lock table ending in share mode",
      () => {
        expect withdraw_case(4).json_at("panel.has_quorum") == "false"
      },
      () => setback.send(),
    )
  })
}

// ## An ended case never changes

test "a withdrawn case stays as it stood, and can't be changed" {
  with_server(() => {
    seat_commission(["Ana", "Ben", "Cy"], quorum: 1)
    _ = (add_case(["P-1", "P-2"]), add_case(["P-3"]), add_case(["P-4"]), add_party("Kai"))
    _ = (take_position(4, "oppose", "P-1"), declare_in_party(1, 4), file_exhibit(1, "A", "Deed"))
    (open, ended) = (consolidate([1, 2]), withdraw_case(4))
    for field in ["parcels", "parties", "exhibits", "panel"] {
      expect ended.json_at(field) == open.json_at(field)
    }

    _ = (withdraw_interest(1, 1), declare_in_parcel(2, "P-1"), set_sitting(3, false))
    _ = set_quorum(2)
    for refused in [
      withdraw_case(4),
      withdraw_case(1),
      file_exhibit(4, "B", "Map"),
      sever(4, ["P-1"]),
      consolidate([3, 4]),
      admin().get("/consolidations/preview?cases=3&cases=4"),
      take_position(4, "support", "P-1"),
      take_position(1, "oppose", "P-1"),
      admin().delete("/parcels/P-1/positions/4"),
      admin().delete("/parcels/P-2/positions/4"),
    ] {
      expect refusal(refused) == "409 case_closed"
    }

    expect look_up(4).body == ended.body and look_up(1).int_at("former_parcels.0.now_in") == 4
    expect anonymous().get("/cases/1/exhibits/A").json_at("labels")
      == `[{"case":1,"label":"A","is_current":false},{"case":4,"label":"A","is_current":true}]`
  })
}

test "a decided case outlasts its commission and a restart, and can't be changed" {
  with_server(() => {
    set_up_hearing()
    decided = decide_z().body
    change_commission()
    expect look_up(3).body == decided
    kill()
    start([])

    for refused in [
      decide_z(),
      decide(1, [carried(none)]),
      withdraw_case(3),
      withdraw_case(1),
      file_exhibit(3, "B", "Map"),
      sever(3, ["4-3"]),
      consolidate([3, 4]),
      admin().get("/consolidations/preview?cases=3&cases=4"),
      take_position(3, "support", "4-1"),
      admin().delete("/parcels/4-1/positions/3"),
    ] {
      expect refusal(refused) == "409 case_closed"
    }

    expect look_up(3).body == decided
  })
}

test "the database won't change a case that has ended, even once its land is in another" {
  with_server(() => {
    set_up_hearing()
    _ = (decide_z(), withdraw_case(4), petition(2, ["4-1"]), take_position(1, "oppose", "4-1"))
    changes: List<(sql.Statement, Text)> = [
      ("update ending set panel = '\{}'", "ending_is_final"),
      ("delete from ending where case_number = 4", "ending_party_case_number_fkey"),
      (
        """
          with ended as (delete from ending where case_number = 4 returning case_number)
          delete from ending_party where case_number in (select case_number from ended)
          """,
        "ending_is_kept",
      ),
      ("update ending_party set name = 'Lani'", "ending_party_is_final"),
      ("delete from ending_party where party_id = 3", "ending_party_is_kept"),
      ("update motion set aye = '\{3,2}'", "motion_is_final"),
      ("delete from motion where place = 1", "motion_is_kept"),
      (
        "insert into motion select 3, 2, parcels, aye, no, abstain, outcome from motion limit 1",
        "motion_comes_with_decision",
      ),
      (
        "update placement set outcome = 'approved' where outcome = 'denied'",
        "outcome_comes_with_ending",
      ),
      (
        "update placement set outcome = null where outcome = 'approved'",
        "outcome_comes_with_ending",
      ),
      ("update placement set round = 2 where case_number = 5", "outcome_comes_with_ending"),
      ("insert into party_position values ('4-1', 2, 'oppose')", "position_is_taken_while_open"),
      (
        "update party_position set stance = 'neutral' where party_id = 3",
        "position_is_changed_while_open",
      ),
      ("update party_position set round = 2 where round = 1", "position_is_changed_while_open"),
      ("delete from party_position where party_id = 3", "position_is_deleted_while_open"),
      (
        """
          with filed as (insert into exhibit values (9, 'Deed', 3, 'B')),
            labeled as (insert into exhibit_label values (3, 9, 'B'))
          insert into exhibit_parcel values (9, '4-3')
          """,
        "exhibit_starts_in_open_case",
      ),
      ("update placement set went_to = 5 where outcome = 'denied'", "outcome_is_in_last_case"),
      ("insert into placement values (5, '4-3')", "round_has_one_last_stay"),
      (
        """
          with opened as (insert into docket_case values (9, 'By hand', 'petition'))
          insert into placement (case_number, parcel, round) values (9, '4-3', 2)
          """,
        "round_counts_outcomes",
      ),
    ]

    for (change, rule) in changes { expect refused_by(change) == rule }
  })
}

// ## Races with the end of a case

// Each kind of change to case 4.
const changes_to_case: List<Request> = [
  Request("POST", "/cases/4/exhibits", `{"label":"B","title":"Map"}`),
  Request("PUT", "/parcels/P-1/positions/3", `{"stance":"oppose"}`),
  Request("PUT", "/parcels/P-1/positions/2", `{"stance":"neutral"}`),
  Request("DELETE", "/parcels/P-1/positions/2"),
  Request("POST", "/cases/4/severances", `{"parcels":["P-2"]}`),
  Request("POST", "/consolidations", `{"cases":[3,4]}`),
]

test "a change that found its case open is refused if the case ends before its commit" {
  (change, is_decided) = (each(changes_to_case), each(true, false))
  with_server(() => {
    set_up_for_vote()
    _ = take_position(2, "oppose", "P-1")
    overtake(
      "lock table exhibit, party_position, docket_case in share mode",
      () => { expect refusal(change.send(admin())) == "409 case_closed" },
      () => {
        ended = if is_decided { approve_both() } else { withdraw_case(4) }
        expect ended.status() == 201
      },
    )
  })
}

test "of several clerks who end a case at once, only one does" {
  with_server(() => {
    set_up_for_vote()
    (_, replies) = tasks.all(
      () => hold_up_writes(),
      () => later(500ms, () => tasks.map_index(4, i => if i < 2 {
        approve_both()
      } else {
        withdraw_case(4)
      })),
    )

    expect replies.filter(reply => reply.status() != 201).map(refusal)
      == List.filled(3, "409 case_closed")
    expect replies.any(reply => reply.body == look_up(4).body)
  })
}
