// Motions to approve parcels: who may vote on them, and what the votes come to.
import error
import json { Json }
import sql { Row }
import ./access { CommissionerId }
import ./docket { Outcome, ParcelList }
import ./names { ParcelNumber }
import ./recusal { Panel }

// A motion as a clerk sends it. Without `parcels`, it covers the whole case.
pub data NewMotion is Json {
  parcels: ParcelList? = none,
  aye: List<CommissionerId> = [],
  no: List<CommissionerId> = [],
  abstain: List<CommissionerId> = [],
}
  where Set.of(aye + no + abstain).size == (aye + no + abstain).size,
    "can't name a commissioner twice"

pub data Motion is Json, Row {
  parcels: List<ParcelNumber>,
  aye: List<CommissionerId>,
  no: List<CommissionerId>,
  abstain: List<CommissionerId>,
  outcome: Outcome,
}

fn Motion.present(self) -> List<CommissionerId> { @aye + @no + @abstain }

pub fn tally(new: NewMotion, parcels: [ParcelNumber]) -> Motion {
  outcome: Outcome = if new.aye.size > new.no.size + new.abstain.size { :approved } else { :denied }
  Motion { parcels, aye: new.aye, no: new.no, abstain: new.abstain, outcome }
}

// Refuses motions that can't decide a case which has these parcels and this panel.
pub fn check(motions: [Motion], held: [ParcelNumber], panel: Panel) {
  covered = Set.of(motions.flat_map(motion => motion.parcels))
  if not held.all(parcel => covered.has(parcel)) {
    fail error.conflict("one of the case's parcels is in no motion", code: "parcels_left")
  }

  eligible = Set.of(panel.eligible.map(member => member.id))
  for motion in motions {
    id = motion.present().first_where(id => not eligible.has(id)) else continue
    fail error.conflict(
      "commissioner {id.value} isn't eligible to decide this case",
      code: "not_eligible",
    )
  }

  if motions.find_where(motion => motion.present().size < panel.quorum) is some(index) {
    fail error.with_field(
      error.conflict(
        "too few commissioners are present, for a quorum of {panel.quorum}",
        code: "no_quorum",
      ),
      "motions[{index}]",
    )
  }
}
