// What the API should show of the model's docket, apart from times and the titles of cases. A
// commissioner's name is its id, and so is an exhibit's title.
import json { Json }
import ./model { Docket }

fn shown(docket: Docket, parcels: [Int]) -> List<Text> {
  parcels.map(parcel => docket.shown(parcel)).sorted()
}

// ## Cases

pub data Heading is Json { number: Int }
pub data Departure is Json { parcel: Text, went_to: Int, now_in: Int }
pub data ExhibitInCase is Json { id: Int, label: Text, title: Text }

pub data Case is Json {
  number: Int,
  origin: Text,
  status: Text,
  formed_from: List<Int>,
  consolidated_into: Int?,
  parcels: List<Text>,
  former_parcels: List<Departure>,
  parties: List<Party>,
  exhibits: List<ExhibitInCase>,
  former_exhibits: List<ExhibitInCase>,
  panel: Panel?,
  motions: List<Motion>?,
  reason: Text?,
}

pub fn case(docket: Docket, number: Int) -> Case {
  folder = docket.cases[number - 1]
  status = status_of(folder)
  Case {
    number,
    origin: folder.origin,
    status,
    formed_from: folder.formed_from,
    consolidated_into: folder.consolidated_into,
    parcels: shown(docket, folder.parcels),
    former_parcels: folder.went_to
      .sorted_by(((gone, _)) => docket.shown(gone))
      .map(((gone, went_to)) => {
        Departure { parcel: docket.shown(gone), went_to, now_in: follow(docket, gone, went_to) }
      }),
    parties: parties(docket, folder),
    exhibits: folder.exhibits.map(held => in_case(held.id, held.label)),
    former_exhibits: folder.labels_given
      .filter(((_, id)) => not folder.exhibits.any(held => held.id == id))
      .map(((label, id)) => in_case(id, label)),
    panel: if status == "consolidated" { none } else { panel(as_it_ended(docket, folder), folder) },
    motions: if status == "decided" {
      folder.ending?.motions.map(one => motion(docket, one))
    } else {
      none
    },
    reason: if status == "withdrawn" { "Sale fell through" } else { none },
  }
}

fn status_of(folder: model.Case) -> Text {
  ending = folder.ending else return if folder.is_open() { "open" } else { "consolidated" }
  if ending.motions.is_empty() { "withdrawn" } else { "decided" }
}

// Follows a parcel on from a case, to the one that it hasn't left.
fn follow(docket: Docket, parcel: Int, number: Int) -> Int {
  (_, next) =
    docket.cases[number - 1].went_to.first_where(((gone, _)) => gone == parcel) else return number
  follow(docket, parcel, next)
}

// The commission and the parties' names as they stood when a case ended, or as they stand now if it
// hasn't.
fn as_it_ended(docket: Docket, folder: model.Case) -> Docket {
  ending = folder.ending else return docket
  Docket {
    interests: ending.interests,
    sitting: ending.sitting,
    quorum: ending.quorum,
    names: ending.names,
  }
}

pub data Motion is Json {
  parcels: List<Text>,
  aye: List<Int>,
  no: List<Int>,
  abstain: List<Int>,
  outcome: Text,
}

fn motion(docket: Docket, made: model.Motion) -> Motion {
  Motion {
    parcels: made.parcels.map(parcel => docket.shown(parcel)),
    aye: made.voting(:aye),
    no: made.voting(:no),
    abstain: made.voting(:abstain),
    outcome: made.outcome(),
  }
}

fn in_case(id: Int, label: Str) -> ExhibitInCase { ExhibitInCase { id, label, title: "{id}" } }

pub data PlannedLabel is Json { id: Int, label: Text }
pub data Preview is Json { parties: List<Party>, exhibits: List<PlannedLabel>, panel: Panel }

pub fn preview(docket: Docket, numbers: [Int]) -> Preview {
  joined = docket.joined(numbers)
  Preview {
    parties: parties(docket, joined),
    exhibits: joined.exhibits.map(held => PlannedLabel { id: held.id, label: held.label }),
    panel: panel(docket, joined),
  }
}

// ## Parties

pub data Position is Json { parcel: Text, stance: Text, is_petitioner: Bool }
pub data Party is Json { id: Int, name: Text, positions: List<Position> }
pub data ListedParty is Json { id: Int, name: Text }

pub fn listed_parties(docket: Docket) -> List<ListedParty> {
  List.filled_by(4, index => ListedParty { id: index + 1, name: docket.names[index].typed() })
}

fn parties(docket: Docket, folder: model.Case) -> List<Party> {
  in_order = folder.positions.sorted_by(held => (held.party, docket.shown(held.parcel)))
  in_order.group_by(held => held.party).map((id, own) => {
    positions = own.map(held => Position {
      parcel: docket.shown(held.parcel),
      stance: held.stance,
      is_petitioner: held.is_petitioner,
    })

    Party { id, name: as_it_ended(docket, folder).names[id - 1].typed(), positions }
  })
}

// ## Panels

pub data Member is Json { id: Int, name: Text }
pub data Interest is Json { id: Int, parcel: Text?, party: Int? }
pub data Recusal is Json { commissioner: Member, interests: List<Interest> }

pub data Panel is Json {
  quorum: Int,
  has_quorum: Bool,
  eligible: List<Member>,
  recused: List<Recusal>,
}

fn panel(docket: Docket, folder: model.Case) -> Panel {
  eligible = docket.eligible(folder)
  recused = docket.sitting.filter(id => not eligible.has(id)).map(id => {
    interests = docket.conflicts(id, folder).map(interest => {
      Interest { id: interest.id, parcel: interest.declared_as, party: interest.party }
    })

    Recusal { commissioner: member(id), interests }
  })

  has_quorum = eligible.size >= docket.quorum
  Panel { quorum: docket.quorum, has_quorum, eligible: eligible.map(member), recused }
}

fn member(id: Int) -> Member { Member { id, name: "{id}" } }

// ## Parcels and exhibits

pub data Outcome is Json { case: Int, outcome: Text }
pub data Parcel is Json { parcel: Text, now_in: Int?, trail: List<Int>, outcomes: List<Outcome> }

pub fn parcel(docket: Docket, number: Int) -> Parcel {
  var trail = List<Int>(), outcomes = List<Outcome>()
  for index, folder in docket.cases {
    if folder.parcels.has(number) or folder.went_to.any(((gone, _)) => gone == number) {
      trail.push(index + 1)
    }

    if folder.parcels.has(number) and folder.ending is some(ending) {
      outcome =
        ending.motions.first_where(made => made.parcels.has(number))?.outcome() else "withdrawn"
      outcomes.push(Outcome { case: index + 1, outcome })
    }
  }

  now_in: Int? = if docket.is_pending(number) { docket.holder(number) } else { none }
  Parcel { parcel: docket.shown(number), now_in, trail, outcomes }
}

pub data Citation is Json { case: Int, label: Text, is_current: Bool }
pub data Exhibit is Json { id: Int, title: Text, parcels: List<Text>, labels: List<Citation> }

pub fn exhibit(docket: Docket, filed: model.Exhibit) -> Exhibit {
  var labels = List<Citation>()
  for index, folder in docket.cases {
    (label, _) = folder.labels_given.first_where(((_, id)) => id == filed.id) else continue
    is_current = folder.exhibits.any(held => held.id == filed.id)
    labels.push(Citation { case: index + 1, label, is_current })
  }

  Exhibit { id: filed.id, title: "{filed.id}", parcels: shown(docket, filed.parcels), labels }
}
