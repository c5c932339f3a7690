// Exhibits. Each concerns some parcels, and is in every case that holds one of those in the same
// round. It has a label in each case that it has ever been in, and that label is never changed or
// given to another.
import error
import json { Json }
import sql { Row }
import server/db { Page, Tx }
import server/http { Anyone, Created }
import server/owned
import server/row
import server/verbs { Verbs }
import ./access { CaseNumber, Clerk, ExhibitId }
import ./docket { ParcelList }
import ./labels { Label, PlainLabel }
import ./parcel_numbers { ParcelNumber }
import ./quotas
import ./typed_text { Line }

pub fn add_routes(edit router: http.Router<access.User>) {
  router.change("POST /cases/:number/exhibits", file)
  router.query("GET /cases/:number/exhibits/:label", show_by_label)
  router.query("GET /exhibits/:id", show)
  router.query("GET /exhibits", search)
}

// ## Filing

// Without `parcels`, it concerns all that the case holds now.
data NewExhibit is Json { label: PlainLabel, title: Line, parcels: ParcelList? = none }

pub data ExhibitInCase is Json, Row { id: ExhibitId, label: Label, title: Text }

data Concern is Row { exhibit_id: ExhibitId, parcel: ParcelNumber, round: Int }
data StoredLabel is Row { case_number: CaseNumber, exhibit_id: ExhibitId, label: Label }

fn file(clerk: Clerk, edit tx: Tx, number: CaseNumber, new: NewExhibit) -> Created<ExhibitInCase> {
  named = new.parcels.map(typed => docket.identify_all(edit tx, typed))
  held = docket.parcels_in_open_case(edit tx, number)
  parcels = named else held
  docket.check_all_held(parcels, held)
  if labeled(edit tx, number, new.label) is not none {
    fail error.conflict("that label has already been used in this case", code: "label_taken")
  }

  id = row.required(tx.execute_one<ExhibitId>("""
    insert into {access.exhibits_for(clerk)} (title, filed_in, filed_as)
    values ({new.title}, {number}, {new.label}) returning id
    """))

  _ = tx.insert_all(
    access.concerns_for(clerk),
    docket.read_open_stays(edit tx, parcels)
      .map(stay => Concern { exhibit_id: id, parcel: stay.parcel, round: stay.round }),
  )
  tx.insert(access.labels_for(clerk), StoredLabel {
    case_number: number,
    exhibit_id: id,
    label: new.label,
  })

  // Former exhibits count too, since the case still lists them.
  quotas.check(:exhibits, count_ever_in(edit tx, number))
  Created(ExhibitInCase { id, label: new.label, title: new.title })
}

// ## Moving

// An exhibit, and the cases that it's leaving with a parcel.
data Leaving is Row { exhibit: ExhibitId, cases: List<CaseNumber> }

// One of an exhibit's labels, and the cases that gave it that.
data Given is Row { held: labels.Held, cases: List<CaseNumber> }

// Returns the exhibits that a new case would get with these parcels, which haven't moved yet, and
// the label that each would have there. An exhibit brings its label from each case that it leaves
// with a parcel, and none from a case that it left earlier.
pub fn labels_for_new_case(edit tx: Tx, parcels: [ParcelNumber]) -> Map<ExhibitId, Label> {
  // Each query may read a million rows where Postgres expects one, so it could take minutes to join
  // them there (see slow/moves.py). No round is later than an open stay's, so `>=` finds the same
  // rows as `=`, which makes Postgres expect even fewer.
  leaving = tx.all<Leaving>("""
    select exhibit_id as exhibit, array_agg(distinct case_number) as cases
    from {docket.open_stays_of(parcels)} stay
    join {access.concerns()} concern on concern.parcel = stay.parcel and concern.round >= stay.round
    group by exhibit_id
    """)

  sources = Set.of(leaving.flat_map(one => one.cases)).keys()
  given = tx.all<Given>("""
    select given.exhibit_id as exhibit, given.label, array_agg(given.case_number) as cases,
      (select filed.filed_in from {access.exhibits()} filed where filed.id = given.exhibit_id)
    from {access.labels()} given where given.case_number = any({sources})
    group by given.exhibit_id, given.label order by given.exhibit_id
    """)

  leaves = Map.of(leaving, one => (one.exhibit, Set.of(one.cases)))
  brought = given.filter(one => {
    leaves.get(one.held.exhibit) is some(cases) and one.cases.any(case => cases.has(case))
  })

  labels.reconcile(brought.map(one => one.held))
}

pub fn enter(edit tx: Tx, clerk: Clerk, case_number: CaseNumber, carried: Map<ExhibitId, Label>) {
  rows = carried.map((exhibit_id, label) => StoredLabel { case_number, exhibit_id, label })
  _ = tx.insert_all(access.labels_for(clerk), rows)
}

// ## Looking up

// What concerns these parcels, in the rounds that `stays` gives them. The lowest round lets an
// index skip earlier petitions. The `is true` keeps Postgres from making this a join, which can
// take ten times as long (see slow/moves.py).
fn concerns_of(
  parcels: [ParcelNumber],
  stays: sql.Rows<access.Stays>,
) -> sql.Rows<access.Concerns> {
  access.concerns().where("""
    parcel = any({parcels}) and round >= (select min(stay.round) from {stays} stay)
    and ((parcel, round) in (select stay.parcel, stay.round from {stays} stay)) is true
    """)
}

// The exhibits that are in a case now, or were when it ended, given the parcels that it has.
pub fn now_in(edit tx: Tx, number: CaseNumber, parcels: [ParcelNumber]) -> List<ExhibitId> {
  tx.all<ExhibitId>(
    "select distinct exhibit_id from {concerns_of(parcels, docket.open_or_ended_stays_in(number))}"
  )
}

// How many exhibits concern these parcels, which are in open cases.
pub fn count_on(edit tx: Tx, parcels: [ParcelNumber]) -> Int {
  concerns = concerns_of(parcels, docket.open_stays_of(parcels))
  row.required(
    tx.one<Int>("select count(*) from (select distinct exhibit_id from {concerns}) brought")
  )
}

// The exhibit that has or had this label in a case.
fn labeled(edit tx: Tx, number: CaseNumber, label: Label) -> ExhibitId? {
  tx.one<ExhibitId>(
    "select exhibit_id from {access.labels()} where case_number = {number} and label = {label}"
  )
}

// The exhibits that are or were in a case, in the order that they were filed.
pub fn ever_in(edit tx: Tx, number: CaseNumber) -> List<ExhibitInCase> {
  tx.all<ExhibitInCase>("""
    select id, label, title from {access.labels()} join {access.exhibits()} on id = exhibit_id
    where case_number = {number} order by id
    """)
}

fn count_ever_in(edit tx: Tx, number: CaseNumber) -> Int {
  row.required(tx.one<Int>("select count(*) from {access.labels()} where case_number = {number}"))
}

data Heading is Row { id: ExhibitId, title: Text, filed_at: Moment }
data Citation is Json, Row { case: CaseNumber, label: Label, is_current: Bool }

data Exhibit is Json {
  id: ExhibitId,
  title: Text,
  filed_at: Moment,
  parcels: List<ParcelNumber>,
  labels: List<Citation>,
}

fn show(_: Anyone, edit tx: Tx, id: ExhibitId) -> Exhibit { with_id(edit tx, id) }

fn show_by_label(_: Anyone, edit tx: Tx, number: CaseNumber, label: Label) -> Exhibit {
  with_id(edit tx, error.found(labeled(edit tx, number, label)))
}

fn with_id(edit tx: Tx, id: ExhibitId) -> Exhibit {
  describe(edit tx, error.found(tx.find<Heading>(access.exhibits(), id)))
}

fn describe(edit tx: Tx, heading: Heading) -> Exhibit {
  id = heading.id
  parcels = tx.all<ParcelNumber>(
    "select parcel from {access.concerns()} where exhibit_id = {id} order by parcel"
  )
  citations = tx.all<Citation>("""
    select given.case_number as case, given.label, given.case_number in (
      select held.case_number from {access.open_or_ended_stays()} held
      join {access.concerns()} concern using (parcel, round)
      where concern.exhibit_id = {id}) as is_current
    from {access.labels()} given where given.exhibit_id = {id} order by given.case_number
    """)

  Exhibit { id, title: heading.title, filed_at: heading.filed_at, parcels, labels: citations }
}

data Search is http.Query { label: Label, case: CaseNumber? = none }

// Finds the exhibits that have ever had a label, in any case. `case` narrows that to those which
// are or were in that case, under whatever label.
fn search(_: Anyone, edit tx: Tx, wanted: Search, paging: owned.Wanted<20>) -> Page<Exhibit> {
  var found = access.exhibits().where("""
    id in (select given.exhibit_id from {access.labels()} given where given.label = {wanted.label})
    """)

  if wanted.case is some(number) {
    found = found.where("""
      id in (select given.exhibit_id from {access.labels()} given where given.case_number = {number})
      """)
  }

  page = tx.page<Heading>(found, "id", paging.page())
  Page { items: page.items.map(heading => describe(edit tx, heading)), next: page.next }
}
