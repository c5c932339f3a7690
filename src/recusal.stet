// Who has to step aside from a case, and whether enough remain to decide it.
import json { Json }
import sql { Row }
import ./access { CommissionerId, InterestId, PartyId }
import ./parcel_numbers { ParcelKey, ParcelNumber }

// A sitting commissioner.
pub data Member is Json, Row { id: CommissionerId, name: Text }

// An interest that hasn't been withdrawn.
pub data Interest is Json, Row {
  id: InterestId,
  commissioner: CommissionerId,
  parcel: ParcelNumber?,
  party: PartyId?,
}

// What a case is about: its parcels, and whoever has a position on one of them.
pub data Matter { parcels: Set<ParcelKey>, parties: Set<PartyId> }

pub data Recusal is Json { commissioner: Member, interests: List<Interest> }

pub data Panel is Json {
  quorum: Int,
  has_quorum: Bool,
  eligible: List<Member>,
  recused: List<Recusal>,
}

spec fn has_interest(member: Member, interests: [Interest], matter: Matter) -> Bool {
  any interest in interests {
    interest.commissioner == member.id
      and ((interest.parcel is some(parcel) and matter.parcels.has(parcel.key()))
        or (interest.party is some(party) and matter.parties.has(party)))
  }
}

pub fn convene(sitting: [Member], interests: [Interest], matter: Matter, quorum: Int) -> Panel {
  // Those with an interest step aside, and nobody else does.
  claim result.eligible == sitting.filter(member => not has_interest(member, interests, matter))
  claim result.recused.map(recusal => recusal.commissioner)
    == sitting.filter(member => has_interest(member, interests, matter))
  claim result.quorum == quorum and result.has_quorum == (result.eligible.size >= quorum)

  // Nobody sits in judgment on their own land, however it's spelled, or their own associate.
  claim every member in result.eligible {
    every interest in interests {
      if interest.commissioner == member.id {
        (every parcel in matter.parcels { interest.parcel?.key() != some(parcel) })
          and (every party in matter.parties { interest.party != some(party) })
      }
    }
  }

  conflicts = interests.filter(interest => interest.touches(matter))
  var eligible = List<Member>(), recused = List<Recusal>()
  for at, member in sitting {
    invariant eligible == sitting[..at].filter(one => not has_interest(one, interests, matter))
    invariant recused.map(recusal => recusal.commissioner)
      == sitting[..at].filter(one => has_interest(one, interests, matter))

    own = conflicts.filter(interest => interest.commissioner == member.id)
    prove own.is_empty() == not has_interest(member, interests, matter)
    if own.is_empty() {
      eligible.push(member)
    } else {
      recused.push(Recusal { commissioner: member, interests: own })
    }
  }

  Panel { quorum, has_quorum: eligible.size >= quorum, eligible, recused }
}

fn Interest.touches(self, matter: Matter) -> Bool {
  if @parcel is some(parcel) and matter.parcels.has(parcel.key()) { return true }
  @party is some(party) and matter.parties.has(party)
}
