// The commissioners, and how many of them it takes to decide a case.
import error
import json { Json }
import sql { Row }
import server/db { Page, Tx }
import server/http { Anyone, Created }
import server/owned
import server/row
import server/verbs { Verbs }
import ./access { Admin, CommissionerId, PartyId }
import ./docket
import ./names
import ./parcel_numbers { ParcelNumber }
import ./positions
import ./recusal { Panel }
import ./typed_text { Line }

pub fn add_routes(edit router: http.Router<access.User>) {
  router.query("GET /quorum", show_quorum)
  router.change("PUT /quorum", set_quorum)
  router.read("GET /commissioners", list)
  router.change("POST /commissioners", appoint)
  router.change("PATCH /commissioners/:id", set_sitting)
}

type Quorum = Int where it >= 1
data QuorumSetting is Json { quorum: Quorum }

pub fn quorum(edit tx: Tx) -> Quorum {
  row.required(tx.one<Quorum>("select quorum from {access.commission()}"))
}

fn show_quorum(_: Anyone, edit tx: Tx) -> QuorumSetting {
  QuorumSetting { quorum: quorum(edit tx) }
}

fn set_quorum(admin: Admin, edit tx: Tx, new: QuorumSetting) {
  tx.must_change("update {access.commission_for(admin)} set quorum = {new.quorum}")
}

data Commissioner is Json, Row { id: CommissionerId, name: Text, is_sitting: Bool }

fn list(_: Anyone, paging: owned.Wanted<100>) -> Page<Commissioner> {
  db.page<Commissioner>(access.commissioners(), "id", paging.page())
}

pub fn check_exists(edit tx: Tx, id: CommissionerId) {
  _ = error.found(tx.find<Commissioner>(access.commissioners(), id))
}

data Appointment is Json { name: Line }

// A name is only entered once, or one person could count twice, and once without their interests.
fn appoint(admin: Admin, edit tx: Tx, new: Appointment) -> Created<Commissioner> {
  appointed = tx.execute_one<Commissioner>("""
    insert into {access.commissioners_for(admin)} (name, name_key)
    values ({new.name}, {names.fold(new.name)})
    on conflict do nothing returning *
    """)
    else fail error.conflict("a commissioner already has that name", code: "name_taken")

  Created(appointed)
}

data Seat is Json { is_sitting: Bool }

fn set_sitting(admin: Admin, edit tx: Tx, id: CommissionerId, seat: Seat) {
  tx.must_change(
    "update {access.commissioners_for(admin)} set is_sitting = {seat.is_sitting} where id = {id}"
  )
}

// Who could hear a case with these parcels, which are in open cases, as things stand now.
pub fn panel_for(edit tx: Tx, parcels: [ParcelNumber]) -> Panel {
  // The panel is convened for these parcels, from all of the rows that were read.
  claim if succeeds { last recusal.convene returned panel and panel == result }
  claim before recusal.convene(members, declared, about, needed) {
    about.parcels == Set.of(parcels.map(parcel => parcel.key()))
      and (last Tx.all<PartyId> returned found and about.parties == Set.of(found))
      and (last Tx.all<recusal.Member> returned seated and members == seated)
      and (last Tx.all<recusal.Interest> returned standing and declared == standing)
      and (last quorum returned setting and needed == setting)
  }

  sitting = tx.all<recusal.Member>(
    "select id, name from {access.commissioners()} where is_sitting order by id"
  )
  interests = tx.all<recusal.Interest>("""
    select id, commissioner, parcel, party from {access.interests()} where withdrawn_at is null
    order by id
    """)

  parties = tx.all<PartyId>(
    "select distinct party_id from {positions.held_in(docket.open_stays_of(parcels))} held"
  )
  matter = recusal.Matter {
    parcels: Set.of(parcels.map(parcel => parcel.key())),
    parties: Set.of(parties),
  }

  recusal.convene(sitting, interests, matter, quorum(edit tx))
}
