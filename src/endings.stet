// The record of how a case ended. Its parcels each get an outcome, and its panel and its parties'
// names are kept as they then stood. decisions.stet and withdrawals.stet have the routes.
import json
import sql { Row }
import server/db { Tx }
import server/row
import ./access { CaseNumber, Clerk, PartyId }
import ./docket
import ./parcel_numbers { ParcelNumber }
import ./parties { Party }
import ./positions
import ./recusal { Panel }
import ./voting { Motion }

type Status = decided | withdrawn
Status is Row

// ## Writing it

data StoredMotion is Row { case_number: CaseNumber, place: Int, motion: Motion }

pub fn record_decision(
  edit tx: Tx,
  clerk: Clerk,
  case_number: CaseNumber,
  motions: [Motion],
  panel: Panel,
) {
  add_ending(edit tx, clerk, NewEnding { case_number, status: :decided, panel: json.AsText(panel) })

  for place, motion in motions {
    tx.insert(access.motions_for(clerk), StoredMotion { case_number, place, motion })
    docket.give_outcome(edit tx, clerk, motion.parcels, motion.outcome)
  }
}

// `held` are all of the case's parcels.
pub fn record_withdrawal(
  edit tx: Tx,
  clerk: Clerk,
  case_number: CaseNumber,
  held: [ParcelNumber],
  reason: Str,
  panel: Panel,
) {
  ending = NewEnding { case_number, status: :withdrawn, reason, panel: json.AsText(panel) }
  add_ending(edit tx, clerk, ending)
  docket.give_outcome(edit tx, clerk, held, :withdrawn)
}

data NewEnding is Row {
  case_number: CaseNumber,
  status: Status,
  reason: Text? = none,
  panel: json.AsText<Panel>,
}

// A conflict can only be with an ending that this transaction can't see. With `on_conflict`,
// Postgres always has it run again, and it then finds the case closed.
fn add_ending(edit tx: Tx, clerk: Clerk, ending: NewEnding) {
  _ = tx.insert_all(access.endings_for(clerk), [ending], on_conflict: "do nothing")
  keep_party_names(edit tx, clerk, ending.case_number)
}

// The lock makes this run again if a party has been renamed since it began, and makes a later
// renaming wait. Being serializable doesn't do that.
fn keep_party_names(edit tx: Tx, clerk: Clerk, number: CaseNumber) {
  held = positions.held_in(docket.open_or_ended_stays_in(number))
  ids = tx.all<PartyId>("select distinct party_id from {held} held")
  tx.execute("""
    insert into {access.ending_parties_for(clerk)} (case_number, party_id, name)
    select {number}, id, name from {access.parties_for(clerk)} where id = any({ids}) for share
    """)
}

// ## Reading it

data Stored is Row { status: Status, ended_at: Moment, reason: Text?, panel: json.AsText<Panel> }

// A decided case has `motions`, and a withdrawn one has a `reason`.
pub data Ending { ended_at: Moment, panel: Panel, motions: List<Motion>?, reason: Text? }

// The case has to be one that has ended.
pub fn of(edit tx: Tx, number: CaseNumber) -> Ending {
  stored =
    row.required(tx.one<Stored>("select * from {access.endings()} where case_number = {number}"))
  Ending {
    ended_at: stored.ended_at,
    panel: stored.panel.value,
    motions: if stored.status == :decided { motions_in(edit tx, number) } else { none },
    reason: stored.reason,
  }
}

// An ended case's parties, under the names that they had as it ended.
pub fn parties_in(number: CaseNumber) -> sql.Rows<Party> {
  "select party_id as id, name from {access.ending_parties()} where case_number = {number}"
}

fn motions_in(edit tx: Tx, number: CaseNumber) -> List<Motion> {
  tx.all<Motion>("select * from {access.motions()} where case_number = {number} order by place")
}
