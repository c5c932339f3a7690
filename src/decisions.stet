// A decision ends a case by motions to approve its parcels. voting.stet has the rules for those.
import json { Json }
import server/db { Tx }
import server/http
import server/verbs { Verbs }
import ./access { CaseNumber, Clerk }
import ./cases
import ./commission
import ./docket
import ./endings
import ./parcel_numbers { ParcelNumber }
import ./voting { Motion, NewMotion }

pub fn add_routes(edit router: http.Router<access.User>) {
  // A decision may list the whole commission once for each parcel.
  router.with(http.Options { max_body: 1 << 20 }, group => {
    group.change_then("POST /cases/:number/decision", decide, cases.show_changed)
  })
}

type MotionList = List<NewMotion>
  where it.size == 1 or (it.size > 1 and it.all(motion => motion.parcels is not none)),
    "must be one motion, or several that each name their parcels"

data Decision is Json { motions: MotionList }

fn decide(clerk: Clerk, edit tx: Tx, number: CaseNumber, decision: Decision) -> cases.Changed {
  // Motions are only recorded once they've passed the check against the panel for all of their
  // case's parcels, and that's the panel that is kept.
  claim before endings.record_decision(_, _, decided, recorded, kept) {
    last docket.parcels_in_open_case(_, decided) returned all
      and (last commission.panel_for(_, all) returned found and found == kept)
      and last voting.check(recorded, all, kept) returned _
  }

  named = identify_parcels(edit tx, decision.motions)
  held = docket.parcels_in_open_case(edit tx, number)
  var motions = List<Motion>()
  for index, new in decision.motions {
    parcels = if new.parcels is none { held } else { named[index] }
    docket.check_all_held(parcels, held, "motions[{index}].parcels")
    motions.push(voting.tally(new, parcels))
  }

  panel = commission.panel_for(edit tx, held)
  voting.check(motions, held, panel)
  endings.record_decision(edit tx, clerk, number, motions, panel)
  cases.changed(number)
}

// The parcels that each motion names, as the docket spells them. They're looked up together, so one
// that's in two motions is refused as a repeat.
fn identify_parcels(edit tx: Tx, motions: [NewMotion]) -> List<List<ParcelNumber>> {
  typed: List<List<ParcelNumber>> = motions.map(motion => motion.parcels else [])
  found = docket.identify_all(edit tx, typed.flat_map(own => own), "motions")
  var named = List<List<ParcelNumber>>(), from = 0
  for own in typed {
    named.push(copy found[from..from + own.size])
    from += own.size
  }

  named
}
