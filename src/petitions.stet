// A petition opens a case for parcels that are new to the docket, or whose last case has ended.
import json { Json }
import server/db { Tx }
import server/http
import server/verbs { Verbs }
import ./access { CaseNumber, Clerk, PartyId }
import ./cases
import ./docket { ParcelList }
import ./parties
import ./positions
import ./quotas
import ./typed_text { Line }

pub fn add_routes(edit router: http.Router<access.User>) {
  router.change_then("POST /petitions", file, cases.show_changed)
}

data Petition is Json { title: Line, petitioner: PartyId, parcels: ParcelList }

fn file(clerk: Clerk, edit tx: Tx, petition: Petition) -> cases.Changed {
  parcels = docket.identify_all(edit tx, petition.parcels)
  quotas.check(:parcels, parcels.size)
  parties.check_exists(edit tx, petition.petitioner, "petitioner")
  number = docket.open_petition(edit tx, clerk, petition.title, parcels)
  positions.add_petitioner(edit tx, clerk, petition.petitioner, parcels)
  cases.changed(number)
}
