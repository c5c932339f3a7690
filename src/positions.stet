// Where each party stands on each parcel. A position names a parcel and its round, and never a
// case. So it follows its parcel by itself until that ends, and a case's parties are whoever has a
// position on one of its parcels.
import error
import json { Json }
import sql { Row }
import server/db { Tx }
import server/http
import server/row
import server/verbs { Verbs }
import ./access { Clerk, PartyId }
import ./docket { Stay }
import ./parcel_numbers { ParcelNumber }
import ./parties
import ./quotas

pub fn add_routes(edit router: http.Router<access.User>) {
  router.change("PUT /parcels/:parcel/positions/:party", record)
  router.change("DELETE /parcels/:parcel/positions/:party", withdraw)
}

pub type Stance = support | oppose | neutral
pub Stance is Json
pub Stance is Row

data Stored is Row {
  parcel: ParcelNumber,
  round: Int,
  party_id: PartyId,
  stance: Stance,
  is_petitioner: Bool,
}

// A petitioner supports each parcel of their own petition.
pub fn add_petitioner(edit tx: Tx, clerk: Clerk, party_id: PartyId, parcels: [ParcelNumber]) {
  rows = docket.read_open_stays(edit tx, parcels).map(stay => Stored {
    parcel: stay.parcel,
    round: stay.round,
    party_id,
    stance: :support,
    is_petitioner: true,
  })

  _ = tx.insert_all(access.positions_for(clerk), rows)
}

data NewPosition is Json { stance: Stance }

fn record(clerk: Clerk, edit tx: Tx, parcel: ParcelNumber, party: PartyId, new: NewPosition) {
  stay = docket.open_stay(edit tx, docket.identify(edit tx, parcel))
  if not parties.exists(edit tx, party) { fail error.not_found() }
  if new.stance != :support { refuse_petitioner(edit tx, stay, party) }

  tx.execute("""
    insert into {access.positions_for(clerk)} (parcel, round, party_id, stance)
    values ({stay.parcel}, {stay.round}, {party}, {new.stance})
    on conflict (parcel, round, party_id) do update set stance = excluded.stance
    """)

  parcels = docket.parcels_in(edit tx, stay.case_number)
  quotas.check(:positions, count_on(edit tx, parcels))
}

fn withdraw(clerk: Clerk, edit tx: Tx, parcel: ParcelNumber, party: PartyId) {
  stay = docket.open_stay(edit tx, docket.identify(edit tx, parcel))
  refuse_petitioner(edit tx, stay, party)
  tx.must_change("""
    delete from {access.positions_for(clerk)}
    where parcel = {stay.parcel} and round = {stay.round} and party_id = {party}
    """)
}

fn refuse_petitioner(edit tx: Tx, stay: Stay, party: PartyId) {
  is_petitioner = tx.one<Bool>("""
    select is_petitioner from {access.positions()}
    where parcel = {stay.parcel} and round = {stay.round} and party_id = {party}
    """)

  if is_petitioner == true {
    fail error.conflict("a parcel's petitioner always supports it", code: "is_petitioner")
  }
}

pub data Position is Json, Row { parcel: ParcelNumber, stance: Stance, is_petitioner: Bool }
pub data PartyInCase is Json { id: PartyId, name: Text, positions: List<Position> }

pub data Held is Row { party_id: PartyId, position: Position }

// The positions on these stays' parcels. Without `round`, an earlier petition's would come back.
pub fn held_in(stays: sql.Rows<access.Stays>) -> sql.Rows<Held> {
  """
    select party_id, parcel, stance, is_petitioner
    from {stays} join {access.positions()} using (parcel, round)
    """
}

// How many positions there are on these parcels, which are in open cases.
pub fn count_on(edit tx: Tx, parcels: [ParcelNumber]) -> Int {
  row.required(tx.one<Int>("select count(*) from {held_in(docket.open_stays_of(parcels))} held"))
}

// Lists each party once, with its positions on these stays' parcels and on no others. Its name is
// the one that it has in `named`.
pub fn parties_to(
  edit tx: Tx,
  stays: sql.Rows<access.Stays>,
  named: sql.Rows<parties.Party>,
) -> List<PartyInCase> {
  by_party = tx.all<Held>("select * from {held_in(stays)} held order by parcel")
    .group_by(held => held.party_id)

  parties.with_ids(edit tx, named, by_party.keys()).map(party => {
    held = by_party.get(party.id) else panic("only parties with a position were asked for")
    PartyInCase { id: party.id, name: party.name, positions: held.map(one => one.position) }
  })
}
