// A withdrawal ends a case without a vote, so it needs no quorum.
import json { Json }
import server/db { Tx }
import server/http
import server/verbs { Verbs }
import ./access { CaseNumber, Clerk }
import ./cases
import ./commission
import ./docket
import ./endings
import ./typed_text { Line }

pub fn add_routes(edit router: http.Router<access.User>) {
  router.change_then("POST /cases/:number/withdrawal", withdraw, cases.show_changed)
}

data Withdrawal is Json { reason: Line }

fn withdraw(clerk: Clerk, edit tx: Tx, number: CaseNumber, wanted: Withdrawal) -> cases.Changed {
  held = docket.parcels_in_open_case(edit tx, number)
  panel = commission.panel_for(edit tx, held)
  endings.record_withdrawal(edit tx, clerk, number, held, wanted.reason, panel)
  cases.changed(number)
}
