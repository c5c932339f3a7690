// Motions to approve parcels: who may vote on them, and what the votes come to.
import error
import json { Json }
import sql { Row }
import ./access { CommissionerId }
import ./docket { Outcome, ParcelList }
import ./parcel_numbers { ParcelNumber }
import ./recusal { Panel }

// A motion as a clerk sends it. Without `parcels`, it covers the whole case.
pub data NewMotion is Json {
  parcels: ParcelList? = none,
  aye: List<CommissionerId> = [],
  no: List<CommissionerId> = [],
  abstain: List<CommissionerId> = [],
}
  where Set.of(aye + no + abstain).size == (aye + no + abstain).size,
    "can't name a commissioner twice"

pub data Motion is Json, Row {
  parcels: List<ParcelNumber>,
  aye: List<CommissionerId>,
  no: List<CommissionerId>,
  abstain: List<CommissionerId>,
  outcome: Outcome,
}

fn Motion.present(self) -> List<CommissionerId> { @aye + @no + @abstain }

pub fn tally(new: NewMotion, parcels: [ParcelNumber]) -> Motion {
  // The parcels and votes are kept as they were sent.
  claim result.parcels == parcels
    and result.aye == new.aye
    and result.no == new.no
    and result.abstain == new.abstain

  // It's approved if more than half of those present say aye, and otherwise denied.
  claim result.outcome
    == if 2 * new.aye.size > new.aye.size + new.no.size + new.abstain.size {
      Outcome.approved
    } else {
      Outcome.denied
    }

  // Land is never reclassified by a tie, by a minority, or by abstentions.
  claim if result.outcome == :approved {
    result.aye.size > result.no.size and result.aye.size > result.abstain.size
  }

  outcome: Outcome = if new.aye.size > new.no.size + new.abstain.size { :approved } else { :denied }
  Motion { parcels, aye: new.aye, no: new.no, abstain: new.abstain, outcome }
}

spec fn has_eligible_quorum(motion: Motion, panel: Panel) -> Bool {
  present = motion.aye + motion.no + motion.abstain
  (every id in present {
    any member in panel.eligible { member.id == id }
  }) and present.size >= panel.quorum
}

// Refuses motions that can't decide a case which has these parcels and this panel.
pub fn check(motions: [Motion], held: [ParcelNumber], panel: Panel) {
  // They pass exactly if no parcel is left out, and each has a quorum and nobody who isn't
  // eligible.
  claim succeeds
    == ((every parcel in held {
      any motion in motions { motion.parcels.has(parcel) }
    }) and (every motion in motions { has_eligible_quorum(motion, panel) }))

  // No parcel is disposed of without a quorum of its own, whoever was there for the others.
  claim if succeeds {
    every parcel in held {
      any motion in motions {
        motion.parcels.has(parcel)
          and motion.aye.size + motion.no.size + motion.abstain.size >= panel.quorum
      }
    }
  }

  covered = Set.of(motions.flat_map(motion => motion.parcels))
  if not held.all(parcel => covered.has(parcel)) {
    fail error.conflict("one of the case's parcels is in no motion", code: "parcels_left")
  }

  eligible = Set.of(panel.eligible.map(member => member.id))
  for motion in motions {
    id = motion.present().first_where(id => not eligible.has(id)) else continue
    fail error.conflict(
      "commissioner {id.value} isn't eligible to decide this case",
      code: "not_eligible",
    )
  }

  if motions.find_where(motion => motion.present().size < panel.quorum) is some(index) {
    fail error.with_field(
      error.conflict(
        "too few commissioners are present, for a quorum of {panel.quorum}",
        code: "no_quorum",
      ),
      "motions[{index}]",
    )
  }
}
