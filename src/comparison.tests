// Takes the same steps in the server and in the model, and expects them to agree. A party's or a
// commissioner's name is its id, and so is an exhibit's title.
import json
import server/scenarios { Reply, anonymous }
import ./helpers { admin }
import ./model { Docket, Step }

fn code(parcel: Int) -> Text { "P-{parcel}" }

// The server has to be new.
pub fn run(steps: [Step]) {
  var docket = Docket {}
  helpers.seat_commission(["1", "2", "3"], docket.quorum)
  for party in 1..=4 { _ = helpers.add_party("{party}") }

  for step in model.first_steps + steps {
    reply = send(docket, step)
    answer = if reply.status() == 409 { helpers.refusal(reply) } else { "{reply.status()}" }
    expect answer == docket.apply(step)
  }

  compare(docket)
}

fn send(docket: Docket, step: Step) -> Reply {
  title = "{docket.exhibit_count + 1}"
  match step {
    :join(left, right) => helpers.consolidate(docket.holders([left, right]))
    :join_several(parcels) => helpers.consolidate(docket.holders(parcels))
    :sever(parcel) => helpers.sever(docket.holder(parcel), [code(parcel)])
    :sever_several(parcels) => helpers.sever(docket.holder(parcels[0]), parcels.map(code))
    :file(parcel, letter, is_for_whole_case) => {
      named: List<Text> = if is_for_whole_case { [] } else { [code(parcel)] }
      helpers.file_exhibit(docket.holder(parcel), letter.label(), title, named)
    }
    :file_for(parcels, letter) =>
      helpers.file_exhibit(docket.holder(parcels[0]), letter.label(), title, parcels.map(code))
    :petition(party, parcels) => helpers.petition(party, parcels.map(code))
    :stand(parcel, party, :withdrawn) => admin().delete("/parcels/{code(parcel)}/positions/{party}")
    :stand(parcel, party, stance) => helpers.take_position(party, stance.name, code(parcel))
    :own(member, parcel) => helpers.declare_in_parcel(member, code(parcel))
    :work_for(member, party) => helpers.declare_in_party(member, party)
    :withdraw_interest(id) =>
      helpers.withdraw_interest(docket.interests.get(id - 1)?.member else 1, id)
    :seat(member, is_sitting) => helpers.set_sitting(member, is_sitting)
    :set_quorum(quorum) => helpers.set_quorum(quorum)
  }
}

// Expects the public to see every case, open or not, as the model has it.
fn compare(docket: Docket) {
  for index, case in docket.cases {
    number = index + 1
    seen = helpers.look_up(number)
    expect seen.json_at("parcels") == json.encode(case.parcels.sorted().map(code))
    expect seen.text_at("status") == if case.parcels.is_empty() { "consolidated" } else { "open" }
    expect helpers.positions_in(seen).sorted()
      == case.positions.map(held => "{held.party} {held.stance} {code(held.parcel)}").sorted()
    expect helpers.exhibits_in(seen) == case.exhibits.map(exhibit => "{exhibit.label} {exhibit.id}")
    if not case.parcels.is_empty() {
      expect helpers.eligible_in(seen) == docket.eligible(case).map(member => "{member}")
    }

    departures = case.went_to.sorted().map(((parcel, next)) => {
      json.object()
        .put("parcel", code(parcel))
        .put("went_to", next)
        .put("now_in", docket.holder(parcel))
        .finish()
    })

    expect seen.json_at("former_parcels") == "[{departures.join(",")}]"
    for (label, id) in case.labels_given {
      expect anonymous().get("/cases/{number}/exhibits/{label}").int_at("id") == id
    }
  }

  expect helpers.look_up(docket.cases.size + 1).status() == 404
}
