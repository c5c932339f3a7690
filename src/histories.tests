// Long histories for the model. Steps that are drawn blindly are mostly refused, and seldom move an
// exhibit more than once. These look at the model's docket first, and steer toward what's rare.
import random { Rng }
import ./model { Case, Docket, Letter, Stance, Step, Vote }

// No case ends in a history's early steps, or few exhibits would last long enough to move often.
const early_steps = 80
const length = 140

// main.tests takes the server through these in every run.
pub const fixed_seeds: List<Int> = [0, 1, 2, 3]

pub data History { steps: List<Step> = [], reached: Set<Situation> = Set() }

pub fn generate(seed: Int) -> History {
  var rng = random.new(seed), docket = Docket {}, history = History {}
  var names_rng = random.new(~seed)
  for step in model.first_steps { _ = docket.apply(step) }

  for taken in 0..length {
    // Of several steps, take one that reaches something new, or else just the first.
    var step = draw(edit rng, docket, taken)
    for _ in 0..12 {
      other = draw(edit rng, docket, taken)
      if situations(docket, other).any(one => not history.reached.has(one)) { step = other }
    }

    history.add(edit docket, step)

    // A renaming doesn't bear on any other step, so it comes between them, and displaces none.
    if names_rng.chance(0.15) { history.add(edit docket, draw_renaming(edit names_rng)) }
  }

  history
}

fn History.add(edit self, edit docket: Docket, step: Step) {
  @reached.extend(situations(docket, step))
  _ = docket.apply(step)
  @steps.push(step)
}

// ## Drawing a step

fn draw(edit rng: Rng, docket: Docket, taken: Int) -> Step {
  if taken < early_steps { draw_step(edit rng, docket) } else { draw_late_step(edit rng, docket) }
}

fn pick<T: Copy>(edit rng: Rng, items: [T]) -> T { rng.choice(items) else panic("there are none") }

// Usually one of the parcels, but sometimes two or three.
fn some_of(edit rng: Rng, parcels: [Int]) -> model.Parcels {
  count = min(pick(edit rng, [1, 1, 1, 2, 3]), parcels.size)
  rng.sample(parcels, count).map(parcel => model.Parcel(parcel))
}

fn draw_step(edit rng: Rng, docket: Docket) -> Step {
  open = docket.cases.filter(case => case.is_open()).map(case => case.parcels)
  divisible = open.filter(parcels => parcels.size > 1)
  held = pick(edit rng, open)
  (parcel, party, member) = (1 + rng.below(8), 1 + rng.below(4), 1 + rng.below(3))
  letter = pick(edit rng, [Letter.a, :a, :a, :b])

  match rng.below(32) {
    0..=6 if open.size > 2 => {
      count = pick(edit rng, [2, 2, 2, 3])
      :join_several(rng.sample(open, count).map(parcels => model.Parcel(parcels[0])))
    }
    0..=14 => :sever_several(some_of(edit rng, rng.choice(divisible) else held))
    15..=20 => :file_for(some_of(edit rng, held), letter)
    21 => :file(held[0], letter, true)
    22 => :petition(party, some_of(edit rng, [6, 7, 8]))
    23..=25 => :stand(parcel, party, pick(edit rng, Stance.all))
    26 => :own(member, parcel)
    27 => :work_for(member, party)
    28 | 29 => {
      standing = docket.interests.filter(interest => not interest.is_withdrawn)
      :withdraw_interest(rng.choice(standing)?.id else 1)
    }
    30 => :seat(member, docket.sitting.size < 3)
    else => :set_quorum(pick(edit rng, [1, 1, 2, 3]))
  }
}

// Usually those who are eligible all take part, and the others don't.
fn draw_ballot(edit rng: Rng, eligible: [Int]) -> model.Ballot {
  var ballot = [Vote.absent; 3]
  for member in 1..=3 {
    is_present = eligible.has(member) != rng.chance(0.1)
    if is_present {
      ballot[member - 1] = pick(edit rng, [Vote.aye, :aye, :aye, :no, :abstain])
    }
  }

  ballot
}

// Also ends cases, and soon petitions for their land again.
fn draw_late_step(edit rng: Rng, docket: Docket) -> Step {
  open = docket.cases.filter(case => case.is_open())
  freed = docket.petitioned_as.keys().filter(parcel => not docket.is_pending(parcel))
  if open.is_empty() or (not freed.is_empty() and rng.chance(0.5)) {
    return :petition(1 + rng.below(4), some_of(edit rng, freed))
  }

  case = pick(edit rng, open)
  eligible = docket.eligible(case)
  match rng.below(16) {
    0 => :decide(case.parcels[0], draw_ballot(edit rng, eligible))
    1 => {
      (first, rest) = (draw_ballot(edit rng, eligible), draw_ballot(edit rng, eligible))
      :decide_apart(some_of(edit rng, case.parcels), first, rest)
    }
    2 => :withdraw(case.parcels[0])
    else => draw_step(edit rng, docket)
  }
}

fn draw_renaming(edit rng: Rng) -> Step {
  :rename(1 + rng.below(4), model.Name { number: 1 + rng.below(6), is_respelled: rng.chance(0.5) })
}

// ## How far they get

// What a history has to reach for a slip in that rule to show.
pub type Situation =
  | several_parcels_severed
  | former_label_refused
  | refused_one_short
  | joined_with_bare_quorum
  | joined_despite_withdrawn_interest
  | joined_with_empty_seat
  | three_cases_joined
  | later_petition_joined
  | exhibit_brings_two_labels
  | exhibit_relabeled_while_away
  | plain_label_filed_beside_qualified
  | exhibit_left_another_label_behind
  | label_left_behind_is_anothers
  | decided_both_ways
  | voter_refused
  | ended_with_recusal
  | joined_despite_earlier_party
  | earlier_exhibit_meets_new_petition
  | new_petition_leaves_earlier_exhibit
  | name_refused
  | own_name_respelled
  | renamed_after_case_ended

fn situations(docket: Docket, step: Step) -> List<Situation> {
  match step {
    :decide(parcel, _) | :withdraw(parcel) => situations_in_ending(docket, step, parcel)
    :decide_apart(parcels, _, _) => situations_in_ending(docket, step, parcels[0])
    :sever_several(parcels) if leaves_earlier_exhibit(docket, parcels) => [
      :new_petition_leaves_earlier_exhibit,
    ]
    :sever_several(parcels) if 1 < parcels.size < docket.case_with(parcels[0]).parcels.size => [
      :several_parcels_severed,
    ]
    :file_for(parcels, letter) => situations_in_filing(docket.case_with(parcels[0]), letter.label())
    :join_several(parcels) => situations_in_join(docket, parcels)
    :rename(party, name) => situations_in_renaming(docket, party, name)
    else => []
  }
}

fn Docket.case_with(self, parcel: Int) -> read Case { @cases[@holder(parcel) - 1] }

fn former_labels(case: Case) -> List<(Text, Int)> {
  case.labels_given.filter(((_, id)) => not case.exhibits.any(exhibit => exhibit.id == id))
}

fn situations_in_filing(case: Case, label: Str) -> List<Situation> {
  if former_labels(case).any(former => former.0 == label) { return [:former_label_refused] }
  labels = case.exhibits.map(exhibit => exhibit.label)
  is_beside = not labels.has(label) and labels.any(other => other.starts_with(label))
  if is_beside { [:plain_label_filed_beside_qualified] } else { [] }
}

fn situations_in_ending(docket: Docket, step: Step, parcel: Int) -> List<Situation> {
  var after = copy docket
  if after.apply(step) == "409 not_eligible" { return [:voter_refused] }
  case = after.case_with(parcel)
  ending = case.ending else return []
  if Set.of(ending.motions.map(motion => motion.outcome())).size == 2 {
    return [:decided_both_ways]
  }

  if docket.eligible(case) != docket.sitting { [:ended_with_recusal] } else { [] }
}

fn situations_in_renaming(docket: Docket, party: model.Party, name: model.Name) -> List<Situation> {
  var after = copy docket
  if after.apply(:rename(party, name)) != "200" { return [:name_refused] }
  former = docket.names[party - 1]
  if former == name { return [] }
  if former.number == name.number { return [:own_name_respelled] }

  is_in_ended_case = docket.cases.any(case => {
    case.ending is not none and case.positions.any(held => held.party == party)
  })

  if is_in_ended_case { [:renamed_after_case_ended] } else { [] }
}

// Whether an exhibit was filed on one of these parcels, under a petition that has since ended.
fn is_earlier(docket: Docket, exhibit: model.Exhibit, parcels: [Int]) -> Bool {
  filed_on = docket.filed[exhibit.id - 1].parcels
  parcels.any(parcel => filed_on.has(parcel) and not exhibit.parcels.has(parcel))
}

fn leaves_earlier_exhibit(docket: Docket, severed: [Int]) -> Bool {
  docket.case_with(severed[0]).exhibits.any(exhibit => {
    is_earlier(docket, exhibit, severed) and not exhibit.parcels.any(parcel => severed.has(parcel))
  })
}

fn situations_in_join(docket: Docket, parcels: [Int]) -> List<Situation> {
  joined = docket.joined(docket.holders(parcels))
  eligible = docket.eligible(joined)
  if eligible.size == docket.quorum - 1 { return [:refused_one_short] }
  if eligible.size < docket.quorum { return [] }

  brought = parcels.flat_map(parcel => docket.case_with(parcel).exhibits)
  left_behind = parcels
    .flat_map(parcel => former_labels(docket.case_with(parcel)))
    .filter(((label, id)) => {
      own = brought.filter(exhibit => exhibit.id == id)
      not own.is_empty() and own.all(exhibit => exhibit.label != label)
    })

  bystanders = docket.cases.filter(
    case => case.is_open() and case.parcels.any(parcel => not joined.parcels.has(parcel))
  )
  is_relabeled_while_away = bystanders.flat_map(former_labels).any(((label, id)) => {
    joined.exhibits.any(exhibit => exhibit.id == id and exhibit.label != label)
  })

  earlier_parties = docket.cases
    .filter(case => case.ending is not none)
    .flat_map(case => case.positions.filter(held => joined.parcels.has(held.parcel)))
    .map(held => held.party)

  tests: List<(Situation, Bool)> = [
    (
      :joined_despite_earlier_party,
      docket.interests.any(interest => {
        not interest.is_withdrawn
          and eligible.has(interest.member)
          and earlier_parties.any(party => interest.party == party)
      }),
    ),
    (
      :earlier_exhibit_meets_new_petition,
      joined.exhibits.any(exhibit => is_earlier(docket, exhibit, joined.parcels)),
    ),
    (:joined_with_bare_quorum, eligible.size == docket.quorum),
    (
      :joined_despite_withdrawn_interest,
      docket.interests.any(interest => {
        eligible.has(interest.member) and joined.parcels.any(parcel => interest.parcel == parcel)
      }),
    ),
    (:joined_with_empty_seat, docket.sitting.size < 3),
    (:three_cases_joined, parcels.size == 3),
    (:later_petition_joined, joined.parcels.any(parcel => parcel > 5)),
    (
      :exhibit_brings_two_labels,
      brought.any(a => brought.any(b => a.id == b.id and a.label != b.label)),
    ),
    (:exhibit_relabeled_while_away, is_relabeled_while_away),
    (:exhibit_left_another_label_behind, not left_behind.is_empty()),
    (
      :label_left_behind_is_anothers,
      left_behind.any(((label, _)) => { brought.count(exhibit => exhibit.label == label) == 1 }),
    ),
  ]

  tests.filter(((_, is_met)) => is_met).map(((situation, _)) => situation)
}

test "the fixed histories reach every situation" {
  reached = fixed_seeds.flat_map(seed => generate(seed).reached.keys())
  expect Situation.all.filter(situation => not reached.has(situation)).is_empty()
}

test "each situation arises in at least a fifth of all histories" {
  reached = List.filled_by(100, seed => generate(seed).reached)
  for situation in Situation.all { expect reached.count(one => one.has(situation)) >= 20 }
}
