// Takes the same steps in the server and in the model, and expects them to agree.
import json { Json }
import server/scenarios { Reply, anonymous }
import ./helpers { admin }
import ./model { Docket, Step }
import ./views

// The server has to be new.
pub fn run(steps: [Step]) {
  var docket = Docket {}
  helpers.seat_commission(["1", "2", "3"], docket.quorum)
  for name in docket.names { _ = helpers.add_party(name.typed()) }

  for step in model.first_steps + steps { take_step(edit docket, step) }

  compare_parties(docket)
  compare_cases(docket)
  compare_parcels(docket)
  compare_exhibits(docket)
}

fn take_step(edit docket: Docket, step: Step) {
  before = docket
  reply = send(before, step)
  answer = if reply.status() == 409 { helpers.refusal(reply) } else { "{reply.status()}" }
  expect answer == docket.apply(step)

  for index, case in docket.cases {
    is_shown = before.cases.get(index)?.ending != case.ending or index == before.cases.size
    if is_shown {
      expect decode<views.Case>(reply) == views.case(docket, index + 1)
    }
  }
}

fn decode<T: Json + Owned>(reply: Reply) -> T { json.decode<T>(reply.body) }

fn get<T: Json + Owned>(path: Str) -> T { decode<T>(anonymous().get(path)) }

data Page<T> { items: List<T>, next: Text? }
Page<T: Json> is Json

fn get_pages<T: Json + Owned + Copy>(path: Str) -> List<T> {
  var page = get<Page<T>>(path), items = copy page.items
  while page.next is some(next) {
    page = get<Page<T>>("{path}&after={next}")
    items += page.items
  }

  items
}

// ## Steps

fn send(docket: Docket, step: Step) -> Reply {
  title = "{docket.filed.size + 1}"
  match step {
    :join(left, right) => preview_and_join(docket, docket.holders([left, right]))
    :join_several(parcels) => preview_and_join(docket, docket.holders(parcels))
    :sever(parcel) => helpers.sever(docket.holder(parcel), docket.typed([parcel]))
    :sever_several(parcels) => helpers.sever(docket.holder(parcels[0]), docket.typed(parcels))
    :file(parcel, letter, is_for_whole_case) => {
      named: List<Text> = if is_for_whole_case { [] } else { docket.typed([parcel]) }
      helpers.file_exhibit(docket.holder(parcel), letter.label(), title, named)
    }
    :file_for(parcels, letter) =>
      helpers.file_exhibit(docket.holder(parcels[0]), letter.label(), title, docket.typed(parcels))
    :petition(party, parcels) => helpers.petition(party, docket.typed(parcels))
    :stand(parcel, party, :withdrawn) =>
      admin().delete("/parcels/{docket.typed_one(parcel)}/positions/{party}")
    :stand(parcel, party, stance) =>
      helpers.take_position(party, stance.name, docket.typed_one(parcel))
    :own(member, parcel) => helpers.declare_in_parcel(member, docket.typed_one(parcel))
    :work_for(member, party) => helpers.declare_in_party(member, party)
    :withdraw_interest(id) =>
      helpers.withdraw_interest(docket.interests.get(id - 1)?.member else 1, id)
    :seat(member, is_sitting) => helpers.set_sitting(member, is_sitting)
    :set_quorum(quorum) => helpers.set_quorum(quorum)
    :decide(parcel, ballot) => {
      votes = as_sent(docket, model.Motion { parcels: [], ballot })
      helpers.decide(docket.holder(parcel), [helpers.Motion { ..votes, parcels: none }])
    }
    :decide_apart(parcels, ballot, rest) => {
      motions = docket.motions_apart(parcels, ballot, rest)
      helpers.decide(docket.holder(parcels[0]), motions.map(motion => as_sent(docket, motion)))
    }
    :withdraw(parcel) => helpers.withdraw_case(docket.holder(parcel))
    :rename(party, name) => helpers.rename(party, name.typed())
  }
}

fn as_sent(docket: Docket, motion: model.Motion) -> helpers.Motion {
  helpers.Motion {
    parcels: docket.typed(motion.parcels),
    aye: motion.voting(:aye),
    no: motion.voting(:no),
    abstain: motion.voting(:abstain),
  }
}

fn preview_and_join(docket: Docket, numbers: List<Int>) -> Reply {
  query = numbers.map(number => "cases={number}").join("&")
  preview = admin().get("/consolidations/preview?{query}")
  reply = helpers.consolidate(numbers)
  if reply.status() is 400 | 404 {
    expect preview.status() == reply.status()
  } else if reply.status() == 409 and reply.text_at("code") == "case_closed" {
    expect helpers.refusal(preview) == "409 case_closed"
  } else {
    expect decode<views.Preview>(preview) == views.preview(docket, numbers)
  }

  reply
}

// ## The public's lookups

fn compare_parties(docket: Docket) {
  expected = views.listed_parties(docket)
  expect get_pages<views.ListedParty>("/parties?limit=100") == expected
  for number in 1..=6 {
    for part in ["neil {number}", "ōneíl {number}"] {
      expect get_pages<views.ListedParty>("/parties?name={part.percent_encode()}")
        == expected.filter(party => docket.names[party.id - 1].number == number)
    }
  }
}

fn compare_cases(docket: Docket) {
  expected = List.filled_by(docket.cases.size, index => views.case(docket, index + 1))
  for case in expected { expect get<views.Case>("/cases/{case.number}") == case }
  expect helpers.look_up(expected.size + 1).status() == 404

  for status in ["open", "consolidated", "decided", "withdrawn"] {
    expect get_pages<views.Heading>("/cases?status={status}").map(heading => heading.number)
      == expected.filter(case => case.status == status).map(case => case.number)
  }
}

fn compare_parcels(docket: Docket) {
  for parcel in 1..=8 {
    reply = anonymous().get("/parcels/{docket.typed_one(parcel)}")
    if docket.holder(parcel) == 0 {
      expect reply.status() == 404
    } else {
      expect decode<views.Parcel>(reply) == views.parcel(docket, parcel)
    }
  }
}

fn compare_exhibits(docket: Docket) {
  expected = docket.filed.map(filed => views.exhibit(docket, filed))
  for exhibit in expected {
    expect get<views.Exhibit>("/exhibits/{exhibit.id}") == exhibit
    for cited in exhibit.labels {
      expect get<views.Exhibit>("/cases/{cited.case}/exhibits/{cited.label}") == exhibit
    }
  }

  // This includes the qualified labels that were never given, which should find nothing.
  for label in Set.of(docket.filed.flat_map(filed => [filed.label, filed.qualified])) {
    found = expected.filter(exhibit => exhibit.labels.any(cited => cited.label == label))
    expect get_pages<views.Exhibit>("/exhibits?label={label}") == found
  }

  for number in 1..=docket.cases.size {
    expect get_pages<views.Exhibit>("/exhibits?label=A&case={number}")
      == expected.filter(exhibit => {
        exhibit.labels.any(cited => cited.label == "A")
          and exhibit.labels.any(cited => cited.case == number)
      })
  }
}
