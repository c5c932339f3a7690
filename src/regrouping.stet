// Consolidation and severance, which both move parcels into a new case. Their exhibits are carried
// along, and their parties follow by themselves (see positions.stet).
import error
import json { Json }
import server/db { Tx }
import server/http
import server/verbs { Verbs }
import ./access { CaseNumber, Clerk, ExhibitId }
import ./cases
import ./docket { Origin, ParcelList }
import ./exhibits
import ./labels { Label }
import ./parcel_numbers { ParcelNumber }
import ./commission
import ./parties
import ./positions
import ./recusal
import ./quotas
import ./typed_text { Line }

pub fn add_routes(edit router: http.Router<access.User>) {
  router.query("GET /consolidations/preview", preview)
  router.change_then("POST /consolidations", consolidate, cases.show_changed)
  router.change_then("POST /cases/:number/severances", sever, cases.show_changed)
}

// Opens a case for these parcels, with their exhibits. The labels have to be worked out first,
// since they come from the cases that the parcels are still in, and be entered once the case
// exists.
fn regroup(
  edit tx: Tx,
  clerk: Clerk,
  title: Line,
  origin: Origin,
  parcels: [ParcelNumber],
) -> CaseNumber {
  carried = exhibits.labels_for_new_case(edit tx, parcels)
  opened = docket.move_to_new_case(edit tx, clerk, title, origin, parcels)
  exhibits.enter(edit tx, clerk, opened, carried)
  opened
}

// ## Consolidation

type CaseList = List<CaseNumber>
  where it.size >= 2 and Set.of(it).size == it.size, "must name at least two cases, and none twice"

fn joined_parcels(edit tx: Tx, numbers: [CaseNumber]) -> List<ParcelNumber> {
  parcels = numbers.flat_map(number => docket.parcels_in_open_case(edit tx, number))
  quotas.check(:parcels, parcels.size)
  quotas.check(:positions, positions.count_on(edit tx, parcels))
  quotas.check(:exhibits, exhibits.count_on(edit tx, parcels))
  parcels
}

data Proposal is http.Query { cases: CaseList }
data PlannedLabel is Json { id: ExhibitId, label: Label }

data Preview is Json {
  parties: List<positions.PartyInCase>,
  exhibits: List<PlannedLabel>,
  panel: recusal.Panel,
}

// Shows what a consolidation would give, even one that would be refused for want of a quorum.
fn preview(_: Clerk, edit tx: Tx, proposal: Proposal) -> Preview {
  parcels = joined_parcels(edit tx, proposal.cases)
  carried = exhibits.labels_for_new_case(edit tx, parcels)
  Preview {
    parties: positions.parties_to(edit tx, docket.open_stays_of(parcels), parties.current()),
    exhibits: carried.map((id, label) => PlannedLabel { id, label }),
    panel: commission.panel_for(edit tx, parcels),
  }
}

data Consolidation is Json { cases: CaseList, title: Line? = none }

// The cases close, and a new one has all of their parcels.
fn consolidate(clerk: Clerk, edit tx: Tx, wanted: Consolidation) -> cases.Changed {
  // Parcels only move once enough commissioners were found eligible to hear those same parcels.
  claim before docket.move_to_new_case(_, _, _, _, moved) {
    last commission.panel_for(_, moved) returned panel and panel.eligible.size >= panel.quorum
  }

  parcels = joined_parcels(edit tx, wanted.cases)
  panel = commission.panel_for(edit tx, parcels)
  if not panel.has_quorum {
    fail error.conflict(
      "too few eligible commissioners would remain: {panel.eligible.size}, for a quorum of {panel.quorum}",
      code: "no_quorum",
    )
  }

  title = wanted.title else default_title(wanted.cases)
  cases.changed(regroup(edit tx, clerk, title, :consolidation, parcels))
}

// Lists the cases, unless that would be too long for a title.
fn default_title(joined: [CaseNumber]) -> Line {
  numbers = joined.map(number => number.value).sorted().map(number => "{number}")
  Line.of("Consolidation of cases {numbers.join(", ")}") else "Consolidation of {joined.size} cases"
}

// ## Severance

data Severance is Json { parcels: ParcelList, title: Line? = none }

// The case keeps its number and its other parcels. No quorum is needed, since neither part can have
// a conflict that the whole didn't.
fn sever(clerk: Clerk, edit tx: Tx, number: CaseNumber, wanted: Severance) -> cases.Changed {
  parcels = docket.identify_all(edit tx, wanted.parcels)
  held = docket.parcels_in_open_case(edit tx, number)
  docket.check_all_held(parcels, held)
  if parcels.size == held.size {
    fail error.conflict("at least one parcel has to stay in the case", code: "nothing_left")
  }

  title: Line = wanted.title else "Severed from case {number.value}"
  cases.changed(regroup(edit tx, clerk, title, :severance, parcels))
}
