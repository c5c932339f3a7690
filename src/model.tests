// A slow, plain docket, written from SPEC.md and NOTES.md, for main.tests to compare the server
// with. It calls none of the server's code. Where the server derives a case's contents from its
// parcels, this moves them from case to case as a clerk would move papers between folders.
import json
import server/scenarios { Reply, anonymous }
import ./helpers

// There are few of each, so that steps often meet.
pub type Parcel = Int where 1 <= it <= 5
pub type Party = Int where 1 <= it <= 4
pub type Member = Int where 1 <= it <= 3
pub type Letter = a | b
pub type Stance = support | oppose | withdrawn

// A step names a case by a parcel that's in it, so that most steps are possible.
pub type Step =
  | join(Parcel, Parcel)
  | sever(Parcel)
  | file(Parcel, Letter, is_for_whole_case: Bool)
  | stand(Parcel, Party, Stance)
  | own(Member, Parcel)
  | work_for(Member, Party)

data Position { party: Int, parcel: Int, stance: Text, is_petitioner: Bool }
data Exhibit { id: Int, label: Text, qualified: Text, parcels: List<Int> }

data Case {
  parcels: List<Int> = [],
  positions: List<Position> = [],
  exhibits: List<Exhibit> = [],
  went_to: List<(Int, Int)> = [],
  labels_given: List<(Text, Int)> = [],
}

pub type Docket {
  cases: List<Case> = [],  // Case n is at index n - 1.
  exhibit_count: Int = 0,
  owns: List<(Int, Int)> = [],
  works_for: List<(Int, Int)> = [],
}

const quorum = 2

fn code(parcel: Int) -> Text { "P-{parcel}" }

// Starts both the server and the model with three petitions.
pub fn set_up() -> Docket {
  helpers.seat_commission(["1", "2", "3"], quorum)
  for party in 1..=4 { _ = helpers.add_party("{party}") }

  var docket = Docket {}
  petitions: List<List<Int>> = [[1, 2], [3, 4], [5]]
  for index, parcels in petitions {
    party = index + 1
    _ = helpers.petition(party, parcels.map(code))
    positions =
      parcels.map(parcel => Position { party, parcel, stance: "support", is_petitioner: true })
    docket.cases.push(Case { parcels, positions })
  }

  docket
}

fn Docket.holder(self, parcel: Int) -> Int {
  holders = @cases.count(case => case.parcels.has(parcel))
  expect holders == 1
  1 + (@cases.find_where(case => case.parcels.has(parcel)) else panic("it was just counted"))
}

fn Docket.eligible(self, case: Case) -> List<Text> {
  [1, 2, 3]
    .filter(member => not case.parcels.any(parcel => @owns.has((member, parcel))))
    .filter(member => not case.positions.any(held => @works_for.has((member, held.party))))
    .map(member => "{member}")
}

// Takes a step in both, and expects them to agree on whether it's allowed.
pub fn Docket.take_step(edit self, step: Step) {
  match step {
    :join(left, right) => {
      (first, second) = (@holder(left), @holder(right))
      expect helpers.consolidate([first, second]).status() == @join(first, second)
    }
    :sever(parcel) => {
      number = @holder(parcel)
      expect helpers.sever(number, [code(parcel)]).status() == @sever(number, parcel)
    }
    :file(parcel, letter, is_for_whole_case) => {
      (number, label) = (@holder(parcel), letter.name.upper_ascii())
      named: List<Text> = if is_for_whole_case { [] } else { [code(parcel)] }
      parcels: List<Int> = if is_for_whole_case { @cases[number - 1].parcels } else { [parcel] }
      reply = helpers.file_exhibit(number, label, "{@exhibit_count + 1}", named)
      expect reply.status() == @file(number, label, parcels)
    }
    :stand(parcel, party, stance) => {
      reply = if stance == :withdrawn {
        helpers.admin().delete("/parcels/{code(parcel)}/positions/{party}")
      } else {
        helpers.take_position(party, stance.name, code(parcel))
      }

      expect reply.status() == @stand(parcel, party, stance)
    }
    :own(member, parcel) => {
      expect helpers.declare_in_parcel(member, code(parcel)).status() == 201
      @owns.push((member, parcel))
    }
    :work_for(member, party) => {
      expect helpers.declare_in_party(member, party).status() == 201
      @works_for.push((member, party))
    }
  }
}

fn Docket.open(edit self, take case: Case) {
  case.labels_given = case.exhibits.map(exhibit => (copy exhibit.label, exhibit.id))
  @cases.push(case)
}

fn Docket.join(edit self, first: Int, second: Int) -> Int {
  if first == second { return 400 }
  (left, right) = (@cases[first - 1], @cases[second - 1])
  var joined = Case {
    parcels: left.parcels + right.parcels,
    positions: left.positions + right.positions,
  }

  if @eligible(joined).size < quorum { return 409 }

  brought = (left.exhibits + right.exhibits).sorted_by(exhibit => (exhibit.id, exhibit.label.size))
  for exhibit in brought {
    if joined.exhibits.any(other => other.id == exhibit.id) { continue }
    clashes = brought.any(other => other.label == exhibit.label and other.id != exhibit.id)
    joined.exhibits.push(Exhibit {
      ..copy exhibit,
      label: if clashes { exhibit.qualified } else { exhibit.label },
    })
  }

  opened = @cases.size + 1
  for number in [first, second] {
    edit closed = @cases[number - 1]
    went_to = closed.went_to + closed.parcels.map(parcel => (parcel, opened))
    closed = Case { went_to, labels_given: closed.labels_given }
  }

  @open(joined)
  201
}

fn Docket.sever(edit self, number: Int, parcel: Int) -> Int {
  opened = @cases.size + 1
  edit rest = @cases[number - 1]
  if rest.parcels.size == 1 { return 409 }

  severed = Case {
    parcels: [parcel],
    positions: rest.positions.filter(held => held.parcel == parcel),
    exhibits: rest.exhibits.filter(exhibit => exhibit.parcels.has(parcel)),
  }

  rest.parcels.retain(other => other != parcel)
  rest.positions.retain(held => held.parcel != parcel)
  rest.exhibits =
    rest.exhibits.filter(exhibit => exhibit.parcels.any(other => rest.parcels.has(other)))
  rest.went_to.push((parcel, opened))
  @open(severed)
  201
}

fn Docket.file(edit self, number: Int, label: Str, parcels: [Int]) -> Int {
  edit case = @cases[number - 1]
  if case.labels_given.any(given => given.0 == label) { return 409 }
  @exhibit_count += 1
  case.exhibits.push(Exhibit { id: @exhibit_count, label, qualified: "{label}@{number}", parcels })
  case.labels_given.push((label, @exhibit_count))
  201
}

fn Docket.stand(edit self, parcel: Int, party: Int, stance: Stance) -> Int {
  number = @holder(parcel)
  edit positions = @cases[number - 1].positions
  if positions.find_where(held => held.party == party and held.parcel == parcel) is some(at) {
    if positions[at].is_petitioner {
      return if stance == :support { 204 } else { 409 }
    }

    _ = positions.remove(at)
  } else if stance == :withdrawn {
    return 404
  }

  if stance != :withdrawn {
    positions.push(Position { party, parcel, stance: stance.name, is_petitioner: false })
  }

  204
}

// Expects the public to see every case, open or not, as the model has it.
pub fn Docket.compare(self) {
  for index, case in @cases {
    number = index + 1
    seen = helpers.look_up(number)
    expect seen.json_at("parcels") == json.encode(case.parcels.sorted().map(code))
    expect seen.text_at("status") == if case.parcels.is_empty() { "consolidated" } else { "open" }
    expect helpers.positions_in(seen).sorted()
      == case.positions.map(held => "{held.party} {held.stance} {code(held.parcel)}").sorted()
    expect helpers.exhibits_in(seen) == case.exhibits.map(exhibit => "{exhibit.label} {exhibit.id}")
    if not case.parcels.is_empty() { expect helpers.eligible_in(seen) == @eligible(case) }

    departures = case.went_to.sorted().map(((parcel, next)) => {
      json.object()
        .put("parcel", code(parcel))
        .put("went_to", next)
        .put("now_in", @holder(parcel))
        .finish()
    })

    expect seen.json_at("former_parcels") == "[{departures.join(",")}]"
    for (label, id) in case.labels_given {
      expect anonymous().get("/cases/{number}/exhibits/{label}").int_at("id") == id
    }
  }

  expect helpers.look_up(@cases.size + 1).status() == 404
}
