// A slow, plain docket, written from SPEC.md and NOTES.md, for comparison.tests to compare the
// server with. It calls none of the server's code. Where the server derives a case's contents from
// its parcels, this moves them from case to case as a clerk would move papers between folders.
import random
import ./spellings

// There are few of each, so that steps often meet. Parcels 6 to 8 are left for later petitions.
pub type Parcel = Int where 1 <= it <= 8
pub type Parcels = List<Parcel> where 1 <= it.size <= 4
pub type Party = Int where 1 <= it <= 4
pub type Member = Int where 1 <= it <= 3
pub type Quorum = Int where 1 <= it <= 3
pub type InterestId = Int where it >= 1
pub type Letter = a | b
pub type Stance = support | oppose | neutral | withdrawn
pub type Vote = aye | no | abstain | absent
pub type Ballot = [Vote; 3]  // Member n's vote is at index n - 1.

// Two names are the same if they have the same number. Party n starts with the number n.
pub type NameNumber = Int where 1 <= it <= 6
pub data Name { number: NameNumber, is_respelled: Bool = false }

pub fn Name.typed(self) -> Text {
  if @is_respelled { "O’NEİL  {@number}" } else { "O'Neil {@number}" }
}

// A step names a case by a parcel that's in it, or last ended in it, so that most steps are
// possible. Where it has a list of one case's parcels, that's the first.
pub type Step =
  | join(Parcel, Parcel)
  | join_several(Parcels)
  | sever(Parcel)
  | sever_several(Parcels)
  | file(Parcel, Letter, is_for_whole_case: Bool)
  | file_for(Parcels, Letter)
  | petition(Party, Parcels)
  | stand(Parcel, Party, Stance)
  | own(Member, Parcel)
  | work_for(Member, Party)
  | withdraw_interest(InterestId)
  | seat(Member, is_sitting: Bool)
  | set_quorum(Quorum)
  | decide(Parcel, Ballot)
  | decide_apart(Parcels, Ballot, rest: Ballot?)
  | withdraw(Parcel)
  | rename(Party, Name)

pub data Position { party: Int, parcel: Int, stance: Text, is_petitioner: Bool }

// In a case, its `parcels` are just those that it still follows.
pub data Exhibit { id: Int, label: Text, qualified: Text, parcels: List<Int> }

pub data Interest {
  id: Int,
  member: Int,
  parcel: Int? = none,
  declared_as: Text? = none,
  party: Int? = none,
  is_withdrawn: Bool = false,
}

pub data Motion { parcels: List<Int>, ballot: Ballot }

// A withdrawal has no motions. The other fields are copies of the docket's as the case ended.
pub data Ending {
  motions: List<Motion>,
  interests: List<Interest>,
  sitting: List<Int>,
  quorum: Int,
  names: List<Name>,
}

pub data Case {
  origin: Text,
  formed_from: List<Int> = [],
  consolidated_into: Int? = none,
  parcels: List<Int> = [],
  positions: List<Position> = [],
  exhibits: List<Exhibit> = [],
  went_to: List<(Int, Int)> = [],
  labels_given: List<(Text, Int)> = [],
  ending: Ending? = none,
}

pub data Docket {
  cases: List<Case> = [],     // Case n is at index n - 1.
  filed: List<Exhibit> = [],  // Each exhibit, as it was when it was filed.
  interests: List<Interest> = [],
  sitting: List<Int> = [1, 2, 3],
  quorum: Int = 2,
  names: List<Name> = [1, 2, 3, 4].map(number => Name { number: NameNumber(number) }),
  petitioned_as: Map<Int, Text> = Map(),
  steps_taken: Int = 0,
}

// Every history starts with these.
pub const first_steps: List<Step> = [:petition(1, [1, 2]), :petition(2, [3, 4]), :petition(3, [5])]

pub fn Letter.label(self) -> Text { @name.upper_ascii() }

// Each is a different parcel, though a comparison that's too loose would take one for another.
const plain_numbers: List<Text> = ["4-1", "41", "4-10", "4-1-0", "4-A1", "4A1", "4-1A", "4-0"]

// How these parcels are typed in the next step. That changes from step to step, and within a list.
pub fn Docket.typed(self, parcels: [Int]) -> List<Text> {
  var rng = random.new(@steps_taken)
  parcels.map(parcel => spellings.respell_parcel(edit rng, plain_numbers[parcel - 1]))
}

pub fn Docket.typed_one(self, parcel: Int) -> Text { @typed([parcel])[0] }

pub fn Docket.shown(self, parcel: Int) -> Text {
  @petitioned_as.get(parcel) else panic("only a parcel that's on the docket is shown")
}

pub fn Case.is_open(self) -> Bool { @consolidated_into is none and @ending is none }

// The number of the case that a parcel is in, or else last ended in. If there's none, it's 0, which
// no case has.
pub fn Docket.holder(self, parcel: Int) -> Int {
  expect @cases.count(case => case.is_open() and case.parcels.has(parcel)) <= 1
  1 + (@cases.find_last_where(case => case.parcels.has(parcel)) else return 0)
}

pub fn Docket.is_pending(self, parcel: Int) -> Bool {
  @cases.any(case => case.is_open() and case.parcels.has(parcel))
}

// Why a case can't be changed, if it can't.
fn Docket.closure(self, number: Int) -> Text? {
  case = @cases.get(number - 1) else return "404"
  if case.is_open() { none } else { "409 case_closed" }
}

pub fn Docket.holders(self, parcels: [Int]) -> List<Int> { parcels.map(parcel => @holder(parcel)) }

// The interests that make a commissioner step aside from a case.
pub fn Docket.conflicts(self, member: Int, case: Case) -> List<Interest> {
  @interests
    .filter(interest => interest.member == member and not interest.is_withdrawn)
    .filter(interest => {
      case.parcels.any(parcel => interest.parcel == parcel)
        or case.positions.any(held => interest.party == held.party)
    })
}

pub fn Docket.eligible(self, case: Case) -> List<Int> {
  @sitting.filter(member => @conflicts(member, case).is_empty())
}

// Takes a step, and returns the status that it should get, with the code of a 409.
pub fn Docket.apply(edit self, step: Step) -> Text {
  answer = @answer(step)
  @steps_taken += 1
  answer
}

fn Docket.answer(edit self, step: Step) -> Text {
  match step {
    :join(left, right) => @join(@holders([left, right]))
    :join_several(parcels) => @join(@holders(parcels))
    :sever(parcel) => @sever([parcel])
    :sever_several(parcels) => @sever(parcels)
    :file(parcel, letter, is_for_whole_case) => {
      if @closure(@holder(parcel)) is some(refusal) { return refusal }
      whole = @cases[@holder(parcel) - 1]
      parcels: List<Int> = if is_for_whole_case { whole.parcels } else { [parcel] }
      @file(parcels, letter.label())
    }
    :file_for(parcels, letter) => @file(parcels, letter.label())
    :petition(party, parcels) => @petition(party, parcels)
    :stand(parcel, party, stance) => @stand(parcel, party, stance)
    :own(member, parcel) => {
      declared_as = @typed_one(parcel).upper_ascii()
      @interests.push(Interest { id: @interests.size + 1, member, parcel, declared_as })
      "201"
    }
    :work_for(member, party) => {
      @interests.push(Interest { id: @interests.size + 1, member, party })
      "201"
    }
    :withdraw_interest(id) => {
      edit interest = @interests.get(id - 1) else return "404"
      interest.is_withdrawn = true
      "204"
    }
    :seat(member, is_sitting) => {
      @sitting = [1, 2, 3].filter(one => if one == member { is_sitting } else { @sitting.has(one) })
      "204"
    }
    :set_quorum(quorum) => {
      @quorum = quorum
      "204"
    }
    :decide(parcel, ballot) => {
      if @closure(@holder(parcel)) is some(refusal) { return refusal }
      whole = @cases[@holder(parcel) - 1]
      @decide([Motion { parcels: whole.parcels.sorted_by(one => @shown(one)), ballot }])
    }
    :decide_apart(parcels, ballot, rest) => @decide(@motions_apart(parcels, ballot, rest))
    :withdraw(parcel) => {
      if @closure(@holder(parcel)) is some(refusal) { return refusal }
      @end(@holder(parcel), [])
      "201"
    }
    :rename(party, name) => {
      is_taken = [1, 2, 3, 4].any(one => one != party and @names[one - 1].number == name.number)
      if is_taken { return "409 name_taken" }
      @names[party - 1] = name
      "200"
    }
  }
}

fn has_repeat(numbers: [Int]) -> Bool { Set.of(numbers).size < numbers.size }

fn Docket.open(edit self, take case: Case) {
  case.labels_given = case.exhibits.map(exhibit => (copy exhibit.label, exhibit.id))
  @cases.push(case)
}

fn Docket.petition(edit self, party: Int, parcels: [Int]) -> Text {
  if has_repeat(parcels) { return "400" }
  if parcels.any(parcel => @is_pending(parcel)) { return "409 parcel_taken" }
  for at, typed in @typed(parcels) {
    if not @petitioned_as.has(parcels[at]) { @petitioned_as[parcels[at]] = typed.upper_ascii() }
  }

  positions =
    parcels.map(parcel => Position { party, parcel, stance: "support", is_petitioner: true })
  @open(Case { origin: "petition", parcels, positions })
  "201"
}

// The case that these would make, whether or not it would have a quorum.
pub fn Docket.joined(self, numbers: [Int]) -> Case {
  sources = numbers.map(number => @cases[number - 1])
  var joined = Case {
    origin: "consolidation",
    formed_from: numbers.sorted(),
    parcels: sources.flat_map(case => case.parcels),
    positions: sources.flat_map(case => case.positions),
  }

  brought =
    sources.flat_map(case => case.exhibits).sorted_by(exhibit => (exhibit.id, exhibit.label.size))
  for exhibit in brought {
    if joined.exhibits.any(other => other.id == exhibit.id) { continue }
    clashes = brought.any(other => other.label == exhibit.label and other.id != exhibit.id)
    joined.exhibits.push(Exhibit {
      ..copy exhibit,
      label: if clashes { exhibit.qualified } else { exhibit.label },
    })
  }

  joined
}

fn Docket.join(edit self, numbers: [Int]) -> Text {
  if numbers.size < 2 or has_repeat(numbers) { return "400" }
  for number in numbers {
    if @closure(number) is some(refusal) { return refusal }
  }

  joined = @joined(numbers)
  if @eligible(joined).size < @quorum { return "409 no_quorum" }

  opened = @cases.size + 1
  for number in numbers {
    edit closed = @cases[number - 1]
    closed.consolidated_into = opened
    closed.went_to += closed.parcels.map(parcel => (parcel, opened))
    closed.parcels.clear()
    closed.positions.clear()
    closed.exhibits.clear()
  }

  @open(joined)
  "201"
}

// Why these can't be named as parcels of one case, if they can't.
fn Docket.misfit(self, parcels: [Int]) -> Text? {
  number = @holder(parcels[0])
  if has_repeat(parcels) { return "400" }
  if @closure(number) is some(refusal) { return refusal }
  if parcels.any(parcel => @holder(parcel) != number) { "409 not_in_case" } else { none }
}

fn Docket.sever(edit self, parcels: [Int]) -> Text {
  if @misfit(parcels) is some(refusal) { return refusal }
  (number, opened) = (@holder(parcels[0]), @cases.size + 1)
  edit rest = @cases[number - 1]
  if rest.parcels.all(parcel => parcels.has(parcel)) { return "409 nothing_left" }

  severed = Case {
    origin: "severance",
    formed_from: [number],
    parcels,
    positions: rest.positions.filter(held => parcels.has(held.parcel)),
    exhibits: rest.exhibits.filter(exhibit => exhibit.parcels.any(one => parcels.has(one))),
  }

  rest.parcels.retain(other => not parcels.has(other))
  rest.positions.retain(held => not parcels.has(held.parcel))
  rest.exhibits =
    rest.exhibits.filter(exhibit => exhibit.parcels.any(other => rest.parcels.has(other)))
  rest.went_to += parcels.map(parcel => (parcel, opened))
  @open(severed)
  "201"
}

fn Docket.file(edit self, parcels: [Int], label: Str) -> Text {
  if @misfit(parcels) is some(refusal) { return refusal }
  number = @holder(parcels[0])
  edit case = @cases[number - 1]
  if case.labels_given.any(given => given.0 == label) { return "409 label_taken" }
  exhibit = Exhibit { id: @filed.size + 1, label, qualified: "{label}@{number}", parcels }
  case.exhibits.push(exhibit)
  case.labels_given.push((label, exhibit.id))
  @filed.push(exhibit)
  "201"
}

fn Docket.stand(edit self, parcel: Int, party: Int, stance: Stance) -> Text {
  number = @holder(parcel)
  if @closure(number) is some(refusal) { return refusal }
  edit positions = @cases[number - 1].positions
  if positions.find_where(held => held.party == party and held.parcel == parcel) is some(at) {
    if positions[at].is_petitioner {
      return if stance == :support { "204" } else { "409 is_petitioner" }
    }

    _ = positions.remove(at)
  } else if stance == :withdrawn {
    return "404"
  }

  if stance != :withdrawn {
    positions.push(Position { party, parcel, stance: stance.name, is_petitioner: false })
  }

  "204"
}

pub fn Motion.voting(self, vote: Vote) -> List<Int> {
  [1, 2, 3].filter(member => @ballot[member - 1] == vote)
}

fn Motion.present(self) -> List<Int> { [1, 2, 3].filter(member => @ballot[member - 1] != :absent) }

pub fn Motion.outcome(self) -> Text {
  if 2 * @voting(:aye).size > @present().size { "approved" } else { "denied" }
}

// One motion on these parcels. With `rest`, there's a second on any others that their case has.
pub fn Docket.motions_apart(self, parcels: [Int], ballot: Ballot, rest: Ballot?) -> List<Motion> {
  var motions: List<Motion> = [Motion { parcels, ballot }]
  if rest is some(second) and @cases.get(@holder(parcels[0]) - 1) is some(case) {
    others = case.parcels.filter(parcel => not parcels.has(parcel))
    if not others.is_empty() { motions.push(Motion { parcels: others, ballot: second }) }
  }

  motions
}

fn Docket.decide(edit self, motions: [Motion]) -> Text {
  named = motions.flat_map(motion => motion.parcels)
  number = @holder(named[0])
  if @misfit(named) is some(refusal) { return refusal }
  case = @cases[number - 1]
  if named.size < case.parcels.size { return "409 parcels_left" }
  eligible = @eligible(case)
  if motions.flat_map(motion => motion.present()).any(member => not eligible.has(member)) {
    return "409 not_eligible"
  }

  if motions.any(motion => motion.present().size < @quorum) { return "409 no_quorum" }
  @end(number, motions)
  "201"
}

// The folder is closed with all that's in it. Copies of its exhibits in other folders stop
// following its parcels.
fn Docket.end(edit self, number: Int, motions: [Motion]) {
  freed = @cases[number - 1].parcels
  @cases[number - 1].ending = Ending {
    motions,
    interests: @interests,
    sitting: @sitting,
    quorum: @quorum,
    names: @names,
  }

  for edit case in @cases {
    for edit exhibit in case.exhibits { exhibit.parcels.retain(parcel => not freed.has(parcel)) }
  }
}
