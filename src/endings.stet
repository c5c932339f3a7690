// How a case ends. Its parcels each get an outcome, and its panel and its parties' names are kept
// as they then stood.
import json { Json }
import sql { Row }
import server/db { Tx }
import server/http
import server/verbs { Verbs }
import ./access { CaseNumber, Clerk, PartyId }
import ./cases
import ./commission
import ./docket
import ./parcel_numbers { ParcelNumber }
import ./parties { Party }
import ./recusal { Panel }
import ./typed_text { Line }
import ./voting { Motion, NewMotion }

pub fn add_routes(edit router: http.Router<access.User>) {
  router.change_then("POST /cases/:number/withdrawal", withdraw, cases.show_changed)

  // A decision may list the whole commission once for each parcel.
  router.with(http.Options { max_body: 1 << 20 }, group => {
    group.change_then("POST /cases/:number/decision", decide, cases.show_changed)
  })
}

// ## Deciding

type MotionList = List<NewMotion>
  where it.size == 1 or (it.size > 1 and it.all(motion => motion.parcels is not none)),
    "must be one motion, or several that each name their parcels"

data Decision is Json { motions: MotionList }

fn decide(clerk: Clerk, edit tx: Tx, number: CaseNumber, decision: Decision) -> cases.Changed {
  // Motions are only recorded once they've passed the check against the panel for all of their
  // case's parcels, and that's the panel that is kept.
  claim before record_decision(_, _, decided, recorded, kept) {
    last docket.parcels_in_open_case(_, decided) returned all
      and (last commission.panel_for(_, all) returned found and found == kept)
      and last voting.check(recorded, all, kept) returned _
  }

  named = identify_parcels(edit tx, decision.motions)
  held = docket.parcels_in_open_case(edit tx, number)
  var motions = List<Motion>()
  for index, new in decision.motions {
    parcels = if new.parcels is none { held } else { named[index] }
    docket.check_all_held(parcels, held, "motions[{index}].parcels")
    motions.push(voting.tally(new, parcels))
  }

  panel = commission.panel_for(edit tx, held)
  voting.check(motions, held, panel)
  record_decision(edit tx, clerk, number, motions, panel)
  cases.changed(number)
}

// The parcels that each motion names, as the docket spells them. They're looked up together, so one
// that's in two motions is refused as a repeat.
fn identify_parcels(edit tx: Tx, motions: [NewMotion]) -> List<List<ParcelNumber>> {
  typed: List<List<ParcelNumber>> = motions.map(motion => motion.parcels else [])
  found = docket.identify_all(edit tx, typed.flat_map(own => own), "motions")
  var named = List<List<ParcelNumber>>(), from = 0
  for own in typed {
    named.push(copy found[from..from + own.size])
    from += own.size
  }

  named
}

data StoredMotion is Row { case_number: CaseNumber, place: Int, motion: Motion }

fn record_decision(
  edit tx: Tx,
  clerk: Clerk,
  case_number: CaseNumber,
  motions: [Motion],
  panel: Panel,
) {
  add_ending(edit tx, clerk, NewEnding { case_number, status: :decided, panel: json.AsText(panel) })

  for place, motion in motions {
    tx.insert(access.motions_for(clerk), StoredMotion { case_number, place, motion })
    docket.give_outcome(edit tx, clerk, motion.parcels, motion.outcome)
  }
}

// ## Withdrawing

data Withdrawal is Json { reason: Line }

// No quorum is needed, since nobody votes.
fn withdraw(clerk: Clerk, edit tx: Tx, number: CaseNumber, wanted: Withdrawal) -> cases.Changed {
  held = docket.parcels_in_open_case(edit tx, number)
  panel = commission.panel_for(edit tx, held)
  add_ending(edit tx, clerk, NewEnding {
    case_number: number,
    status: :withdrawn,
    reason: wanted.reason,
    panel: json.AsText(panel),
  })

  docket.give_outcome(edit tx, clerk, held, :withdrawn)
  cases.changed(number)
}

// ## The record

data NewEnding is Row {
  case_number: CaseNumber,
  status: cases.Status,
  reason: Text? = none,
  panel: json.AsText<Panel>,
}

// A conflict can only be with an ending that this transaction can't see. With `on_conflict`,
// Postgres always has it run again, and it then finds the case closed.
fn add_ending(edit tx: Tx, clerk: Clerk, ending: NewEnding) {
  _ = tx.insert_all(access.endings_for(clerk), [ending], on_conflict: "do nothing")
  keep_party_names(edit tx, clerk, ending.case_number)
}

// The lock makes this run again if a party has been renamed since it began, and makes a later
// renaming wait. Being serializable doesn't do that.
fn keep_party_names(edit tx: Tx, clerk: Clerk, number: CaseNumber) {
  ids = tx.all<PartyId>(
    "select distinct party_id from {docket.held_by(number)} join {access.positions()} using (parcel, round)"
  )

  tx.execute("""
    insert into {access.ending_parties_for(clerk)} (case_number, party_id, name)
    select {number}, id, name from {access.parties_for(clerk)} where id = any({ids}) for share
    """)
}

pub data Ending is Row { ended_at: Moment, reason: Text?, panel: json.AsText<Panel> }

// How a case ended, or none if it's open or was consolidated.
pub fn of(edit tx: Tx, number: CaseNumber) -> Ending? {
  tx.one<Ending>("select * from {access.endings()} where case_number = {number}")
}

// An ended case's parties, under the names that they had as it ended.
pub fn parties_in(number: CaseNumber) -> sql.Rows<Party> {
  "select party_id as id, name from {access.ending_parties()} where case_number = {number}"
}

pub fn motions_in(edit tx: Tx, number: CaseNumber) -> List<Motion> {
  tx.all<Motion>("select * from {access.motions()} where case_number = {number} order by place")
}
