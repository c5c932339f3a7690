// How a case ends. Its parcels each get an outcome, and its panel is kept as it then stood.
import json { Json }
import sql { Row }
import server/db { Tx }
import server/http
import server/verbs { Verbs }
import ./access { CaseNumber, Clerk }
import ./cases
import ./commission
import ./docket
import ./names { Name }
import ./recusal { Panel }

pub fn add_routes(edit router: http.Router<access.User>) {
  router.change_then("POST /cases/:number/withdrawal", withdraw, cases.show_changed)
}

// ## Withdrawing

data Withdrawal is Json { reason: Name }

// No quorum is needed, since nobody votes.
fn withdraw(clerk: Clerk, edit tx: Tx, number: CaseNumber, wanted: Withdrawal) -> cases.Changed {
  held = docket.parcels_in_open_case(edit tx, number)
  panel = commission.panel_for(edit tx, held)
  tx.insert(access.endings_for(clerk), NewEnding {
    case_number: number,
    status: :withdrawn,
    reason: wanted.reason,
    panel: json.AsText(panel),
  })

  docket.give_outcome(edit tx, clerk, held, :withdrawn)
  cases.changed(number)
}

// ## The record

data NewEnding is Row {
  case_number: CaseNumber,
  status: cases.Status,
  reason: Text? = none,
  panel: json.AsText<Panel>,
}

pub data Ending is Row { ended_at: Moment, reason: Text?, panel: json.AsText<Panel> }

// How a case ended, or none if it's open or was consolidated.
pub fn of(edit tx: Tx, number: CaseNumber) -> Ending? {
  tx.one<Ending>("select * from {access.endings()} where case_number = {number}")
}
