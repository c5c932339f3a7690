// Severance, which moves parcels into a new case. Their exhibits are carried along, and their
// parties follow by themselves (see positions.stet).
import error
import json { Json }
import server/db { Tx }
import server/http
import server/verbs { Verbs }
import ./access { CaseNumber, Clerk }
import ./cases
import ./docket { ParcelList }
import ./exhibits
import ./names { Name }

pub fn add_routes(edit router: http.Router<Text>) {
  router.change_then("POST /cases/:number/severances", sever, cases.show_opened)
}

data Severance is Json { parcels: ParcelList, title: Name? = none }

// The case keeps its number and its other parcels.
fn sever(clerk: Clerk, edit tx: Tx, number: CaseNumber, wanted: Severance) -> cases.Opened {
  held = docket.parcels_in_open_case(edit tx, number)
  docket.check_all_held(wanted.parcels, held)
  if wanted.parcels.size == held.size {
    fail error.conflict("at least one parcel has to stay in the case", code: "nothing_left")
  }

  title: Text = wanted.title else "Severed from case {number.value}"
  carried = exhibits.labels_for_new_case(edit tx, [number], wanted.parcels)
  opened = docket.move_to_new_case(edit tx, clerk, title, :severance, wanted.parcels)
  exhibits.enter(edit tx, clerk, opened, carried)
  cases.opened(opened)
}
