// The interests that commissioners declare, each in a parcel or in a party.
import error
import json { Json }
import sql { Row }
import server/db { Page, Tx }
import server/http { Anyone, Created }
import server/owned
import server/row
import server/verbs { Verbs }
import ./access { Clerk, CommissionerId, InterestId, PartyId }
import ./commission
import ./parcel_numbers { ParcelNumber }
import ./parties
import ./typed_text { Line }

pub fn add_routes(edit router: http.Router<access.User>) {
  router.query("GET /commissioners/:commissioner/interests", list)
  router.change("POST /commissioners/:commissioner/interests", declare)
  router.change("DELETE /commissioners/:commissioner/interests/:id", withdraw)
}

data Declaration is Json, Row {
  id: InterestId,
  parcel: ParcelNumber?,
  party: PartyId?,
  nature: Text,
  declared_at: Moment,
  withdrawn_at: Moment?,
}

fn list(
  _: Anyone,
  edit tx: Tx,
  commissioner: CommissionerId,
  paging: owned.Wanted<100>,
) -> Page<Declaration> {
  commission.check_exists(edit tx, commissioner)
  tx.page<Declaration>(
    access.interests().where("commissioner = {commissioner}"),
    "id",
    paging.page(),
  )
}

data NewInterest is Json { parcel: ParcelNumber? = none, party: PartyId? = none, nature: Line }

// The parcel needn't be on the docket yet. A declaration is accepted even if it costs a case its
// quorum, since the interest exists either way.
fn declare(
  clerk: Clerk,
  edit tx: Tx,
  commissioner: CommissionerId,
  new: NewInterest,
) -> Created<Declaration> {
  error.check((new.parcel is none) != (new.party is none), "name either a parcel or a party")
  commission.check_exists(edit tx, commissioner)
  if new.party is some(party) { parties.check_exists(edit tx, party, "party") }

  Created(row.required(tx.execute_one<Declaration>("""
    insert into {access.interests_for(clerk)} (commissioner, parcel, party, nature)
    values ({commissioner}, {new.parcel}, {new.party}, {new.nature}) returning *
    """)))
}

// It stays on the record, with the time at which it ended.
fn withdraw(clerk: Clerk, edit tx: Tx, commissioner: CommissionerId, id: InterestId) {
  tx.must_change("""
    update {access.interests_for(clerk)} set withdrawn_at = coalesce(withdrawn_at, now())
    where id = {id} and commissioner = {commissioner}
    """)
}
