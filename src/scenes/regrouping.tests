// Consolidation and severance. quorum.tests has when a consolidation is refused, and exhibits.tests
// has what becomes of labels.
import keys
import tasks
import server/scenarios
import ../helpers {
  add_case, add_clerk, add_party, admin, consolidate, declare_in_parcel, exhibits_in, file_exhibit,
  look_up, now_in, petition, positions_in, refusal, seat_commission, sever, take_position,
  with_server,
}
import ./support/set_ups { set_up_three_cases }

with scenarios
with Keys, keys.KeyChecks = helpers.fake_keys()

// ## Consolidation

test "a consolidated case lists each party once, with its own stance on each parcel" {
  with_server(() => {
    seat_commission(["Ana"], quorum: 1)
    (mauka, makai) = (add_party("Mauka"), add_party("Makai"))
    _ = (petition(mauka, ["P-1"]), petition(makai, ["P-2", "P-3"]))
    _ = take_position(mauka, "oppose", "P-2")

    joined = consolidate([2, 1])
    expect joined.status() == 201 and joined.text_at("title") == "Consolidation of cases 1, 2"
    expect joined.json_at("parcels") == `["P-1","P-2","P-3"]`
    expect joined.json_at("formed_from") == "[1,2]" and joined.int_at("parties.size") == 2
    expect positions_in(joined)
      == ["Mauka support P-1", "Mauka oppose P-2", "Makai support P-2", "Makai support P-3"]
  })
}

test "a consolidation is titled by its cases' numbers if they fit, and otherwise by their count" {
  with_server(() => {
    seat_commission(["Ana"], quorum: 1)
    numbers = List.filled_by(93, i => add_case(["P-{i}"]))
    expect consolidate(numbers[..47]).text_at("title").ends_with("45, 46, 47")
    expect consolidate(numbers[47..]).text_at("title") == "Consolidation of 46 cases"
  })
}

test "a clerk can preview who would step aside and which labels would change" {
  with_server(() => {
    seat_commission(["Ana", "Ben"], quorum: 2)
    _ = (
      file_exhibit(add_case(["P-1"]), "A", "Survey"),
      file_exhibit(add_case(["P-2"]), "A", "Deed"),
    )
    _ = declare_in_parcel(2, "P-2")

    preview = add_clerk("ann").get("/consolidations/preview?cases=1&cases=2")
    expect preview.json_at("panel.has_quorum") == "false"
    expect preview.text_at("panel.recused.0.commissioner.name") == "Ben"
    expect preview.json_at("exhibits") == `[{"id":1,"label":"A@1"},{"id":2,"label":"A@2"}]`
    expect preview.int_at("parties.size") == 2 and look_up(3).status() == 404
    expect admin().get("/consolidations/preview?cases=1&cases=1").status() == 400
    expect admin().get("/consolidations/preview").status() == 400
  })
}

test "of two consolidations that want the same case at once, only one gets it" {
  with_server(() => {
    set_up_three_cases()
    statuses = simulate(only: [], () => tasks.map_index(2, i => consolidate([i + 1, 3]).status()))
    expect statuses.sorted() == [201, 409]

    (winner, loser) = if statuses[0] == 201 { (1, 2) } else { (2, 1) }
    expect look_up(now_in("P-3")).json_at("formed_from") == "[{winner},3]"
    expect now_in("P-{loser}") == loser
  })
}

// ## Severance

test "a severed parcel takes its own parties and exhibits, and shares those of the whole case" {
  with_server(() => {
    case = petition(add_party("Mauka"), ["P-1", "P-2"]).int_at("number")
    _ = take_position(add_party("Kai"), "oppose", "P-2")
    _ = file_exhibit(case, "A", "Survey")
    _ = file_exhibit(case, "B", "First deed", ["P-1"])
    _ = file_exhibit(case, "C", "Second deed", ["P-2"])

    severed = sever(case, ["P-2"])
    expect severed.status() == 201 and severed.text_at("title") == "Severed from case 1"
    expect severed.json_at("parcels") == `["P-2"]` and severed.json_at("formed_from") == "[1]"
    expect positions_in(severed) == ["Mauka support P-2", "Kai oppose P-2"]
    expect exhibits_in(severed) == ["A Survey", "C Second deed"]

    rest = look_up(case)
    expect rest.json_at("parcels") == `["P-1"]` and positions_in(rest) == ["Mauka support P-1"]
    expect exhibits_in(rest) == ["A Survey", "B First deed"]
    expect exhibits_in(rest, "former_exhibits") == ["C Second deed"]
  })
}

test "a severance can't take another case's parcel or empty its own, even with another at once" {
  with_server(() => {
    (case, _) = (add_case(["P-0", "P-1"]), add_case(["Q-1"]))
    expect refusal(sever(case, ["Q-1"])) == "409 not_in_case"
    expect refusal(sever(case, ["P-0", "P-1"])) == "409 nothing_left"
    expect sever(9, ["P-1"]).status() == 404
    expect tasks.map_index(2, i => sever(case, ["P-{i}"]).status()).sorted() == [201, 409]
    expect look_up(case).int_at("parcels.size") == 1
  })
}
