// Which case each parcel is in. A case is open for as long as it holds a parcel with no outcome.
// A parcel may then be petitioned for again, and its `round` counts those earlier petitions.
import error
import json { Json }
import sql { Row }
import server/db { Tx }
import server/row
import ./access { CaseNumber, Clerk }
import ./parcel_numbers { ParcelKey, ParcelNumber }
import ./typed_text { Line }

// How a case came to be opened.
pub type Origin = petition | consolidation | severance
pub Origin is Json
pub Origin is Row

// How a petition for a parcel ended.
pub type Outcome = approved | denied | withdrawn
pub Outcome is Json
pub Outcome is Row

// The parcels that a request names, as they were typed. Pass them through `identify_all`.
pub type ParcelList = List<ParcelNumber>
  where not it.is_empty() and Set.of(it).size == it.size,
    "must name at least one parcel, and none twice"

// Spells each parcel as the docket does, and leaves a number that names none as it was typed. Two
// spellings are refused as a repeat, unless the docket holds them as two parcels, which is why
// ParcelList can't tell. A refusal names the request's `field`.
pub fn identify_all(
  edit tx: Tx,
  typed: [ParcelNumber],
  field: Str = "parcels",
) -> List<ParcelNumber> {
  docketed = docketed_by_key(edit tx, typed)
  var seen = Set<(ParcelKey, ParcelNumber?)>(), parcels = List<ParcelNumber>()
  for number in typed {
    key = number.key()
    found = if docketed.get(key) is some(alike) { choose(number, alike) } else { none }
    if not seen.add((key, found)) {
      fail error.with_field(
        error.bad_request("must name at least one parcel, and none twice"),
        field,
      )
    }

    parcels.push(found else number)
  }

  parcels
}

// Like `identify_all`, for the parcel in a path.
pub fn identify(edit tx: Tx, typed: ParcelNumber) -> ParcelNumber {
  identify_all(edit tx, [typed])[0]
}

// Which parcel a number names, of those on the docket that have its key. Only an older docket can
// have several.
fn choose(typed: ParcelNumber, alike: [ParcelNumber]) -> ParcelNumber? {
  // An exact spelling finds its own parcel, and any other finds one only if there's no doubt which.
  claim if alike.has(typed) { result == typed }
  claim (result is none) == (alike.size != 1 and not alike.has(typed))
  claim if result is some(parcel) { alike.has(parcel) }

  if alike is [only] { only } else if alike.has(typed) { typed } else { none }
}

// The docket's parcels that have the same key as one of these.
fn docketed_by_key(edit tx: Tx, typed: [ParcelNumber]) -> Map<ParcelKey, List<ParcelNumber>> {
  keys = typed.map(number => number.key().text)
  found = tx.all<ParcelNumber>(
    "select number from {access.parcels()} where parcel_key(number) = any({keys})"
  )
  found.group_by(number => number.key())
}

// Says which of a request's `parcels` an error is about.
pub fn about_parcel(take refusal: error.Error, index: Int, field: Str = "parcels") -> error.Error {
  error.with_field(refusal, "{field}[{index}]")
}

data NewParcel is Row { number: ParcelNumber, petition: CaseNumber }

// Opens a case for parcels that aren't in an open one. They're spelled as `identify_all` left them.
pub fn open_petition(
  edit tx: Tx,
  clerk: Clerk,
  title: Line,
  parcels: [ParcelNumber],
) -> CaseNumber {
  check_all_free(edit tx, parcels)
  petition = add_case(edit tx, clerk, title, :petition)

  // A parcel that's on the docket already keeps its row. Any other conflict is with a petition that
  // this transaction can't see. With `on_conflict`, Postgres always has it run again, and it's then
  // refused above.
  _ = tx.insert_all(
    access.parcels_for(clerk),
    parcels.map(number => NewParcel { number, petition }),
    on_conflict: "do nothing",
  )
  add_stays(edit tx, clerk, parcels, petition)
  petition
}

// Refuses a petition for land that's in an open case under any spelling. Where an older docket
// holds that land as several parcels, the petition has to name just one of them, exactly.
fn check_all_free(edit tx: Tx, parcels: [ParcelNumber]) {
  docketed = docketed_by_key(edit tx, parcels)
  if docketed.is_empty() { return }

  open = read_open_stays(edit tx, docketed.values().flat_map(alike => alike))
  taken = Set.of(open.map(stay => stay.parcel.key()))
  var named = Set<ParcelKey>()
  for index, parcel in parcels {
    alike = docketed.get(parcel.key()) else continue
    if taken.has(parcel.key()) {
      fail about_parcel(
        error.conflict("that parcel is already in an open case", code: "parcel_taken"),
        index,
      )
    }

    if not alike.has(parcel) or not named.add(parcel.key()) {
      fail about_parcel(
        error.conflict(
          "several parcels have that number, so name just one, exactly",
          code: "parcel_taken",
        ),
        index,
      )
    }
  }
}

// Opens a case for parcels that are in other cases now, and records where they went.
pub fn move_to_new_case(
  edit tx: Tx,
  clerk: Clerk,
  title: Line,
  origin: Origin,
  parcels: [ParcelNumber],
) -> CaseNumber {
  opened = add_case(edit tx, clerk, title, origin)
  tx.execute(
    "update {access.open_stays_for(clerk)} set went_to = {opened} where parcel = any({parcels})"
  )

  add_stays(edit tx, clerk, parcels, opened)
  opened
}

fn add_case(edit tx: Tx, clerk: Clerk, title: Line, origin: Origin) -> CaseNumber {
  row.required(tx.execute_one<CaseNumber>("""
    insert into {access.cases_for(clerk)} (title, origin) values ({title}, {origin})
    returning number
    """))
}

// The parcels are in no open case, so this counts their ended stays, one for each earlier petition.
// As in `open_petition`, `on conflict` makes the later of two petitions for a parcel run again.
fn add_stays(edit tx: Tx, clerk: Clerk, parcels: [ParcelNumber], case_number: CaseNumber) {
  tx.execute("""
    insert into {access.stays_for(clerk)} (case_number, parcel, round)
    select {case_number}, added.parcel, (
      select count(*) from {access.open_or_ended_stays()} ended where ended.parcel = added.parcel)
    from unnest({parcels}::text[]) added (parcel)
    on conflict do nothing
    """)
}

// Ends these parcels' stays in the open case that they're in.
pub fn give_outcome(edit tx: Tx, clerk: Clerk, parcels: [ParcelNumber], outcome: Outcome) {
  tx.execute(
    "update {access.open_stays_for(clerk)} set outcome = {outcome} where parcel = any({parcels})"
  )
}

// The parcels that are in a case now, or were when it ended.
pub fn parcels_in(edit tx: Tx, case_number: CaseNumber) -> List<ParcelNumber> {
  tx.all<ParcelNumber>("select parcel from {open_or_ended_stays_in(case_number)} order by parcel")
}

// A stay's parcel and round name one petition, which is what positions and exhibits are tied to.
pub fn open_stays_of(parcels: [ParcelNumber]) -> sql.Rows<access.Stays> {
  access.open_stays().where("parcel = any({parcels})")
}

pub fn open_or_ended_stays_in(case_number: CaseNumber) -> sql.Rows<access.Stays> {
  access.open_or_ended_stays().where("case_number = {case_number}")
}

pub data Stay is Row { case_number: CaseNumber, parcel: ParcelNumber, round: Int }

// Leaves out a parcel whose last case has ended, or that isn't on the docket.
pub fn read_open_stays(edit tx: Tx, parcels: [ParcelNumber]) -> List<Stay> {
  tx.all<Stay>("select * from {open_stays_of(parcels)}")
}

// Like `read_open_stays`, for a parcel that's about to be changed. Fails unless it's in an open
// case.
pub fn open_stay(edit tx: Tx, parcel: ParcelNumber) -> Stay {
  read_open_stays(edit tx, [parcel]).first()
    else fail has_ended(error.found(trail_of(edit tx, parcel).last()))
}

fn has_ended(case_number: CaseNumber) -> error.Error {
  error.conflict("case {case_number.value} has ended", code: "case_closed")
}

// Like `parcels_in`, for a case that's about to be changed. Fails unless that case is open.
pub fn parcels_in_open_case(edit tx: Tx, case_number: CaseNumber) -> List<ParcelNumber> {
  parcels = tx.all<ParcelNumber>(
    "select parcel from {access.open_stays()} where case_number = {case_number} order by parcel"
  )
  if not parcels.is_empty() { return parcels }
  if not parcels_in(edit tx, case_number).is_empty() { fail has_ended(case_number) }

  successor = last_destination(edit tx, case_number)
    else fail error.not_found("there's no case {case_number.value}")
  fail error.conflict(
    "case {case_number.value} was consolidated into case {successor.value}",
    code: "case_closed",
  )
}

// Where the last parcels to leave a case went. A severance never takes them all, so for a
// consolidated case this is the one that it was consolidated into.
pub fn last_destination(edit tx: Tx, case_number: CaseNumber) -> CaseNumber? {
  row.required(
    tx.one<CaseNumber?>(
      "select max(went_to) from {access.stays()} where case_number = {case_number}"
    )
  )
}

// Refuses a request that names a parcel which isn't among those that its case holds.
pub fn check_all_held(named: [ParcelNumber], held: [ParcelNumber], field: Str = "parcels") {
  index = named.find_where(parcel => not held.has(parcel)) else return
  fail about_parcel(
    error.conflict("that parcel isn't in this case", code: "not_in_case"),
    index,
    field,
  )
}

// A parcel that has left a case: the case that it went to next, and the one that the same
// petition for it is in now, or ended in.
pub data Departure is Json, Row { parcel: ParcelNumber, went_to: CaseNumber, now_in: CaseNumber }

pub fn departures_from(edit tx: Tx, case_number: CaseNumber) -> List<Departure> {
  tx.all<Departure>("""
    select past.parcel, past.went_to, present.case_number as now_in
    from {access.stays()} past
    join {access.open_or_ended_stays()} present
      on present.parcel = past.parcel and present.round = past.round
    where past.case_number = {case_number} and past.went_to is not null
    order by past.parcel
    """)
}

// The cases whose parcels a case was opened with.
pub fn sources_of(edit tx: Tx, case_number: CaseNumber) -> List<CaseNumber> {
  tx.all<CaseNumber>("""
    select distinct case_number from {access.stays()} where went_to = {case_number}
    order by case_number
    """)
}

// Every case that a parcel has been in, through all of its petitions, oldest first.
pub fn trail_of(edit tx: Tx, parcel: ParcelNumber) -> List<CaseNumber> {
  tx.all<CaseNumber>(
    "select case_number from {access.stays()} where parcel = {parcel} order by case_number"
  )
}

pub data Disposal is Json, Row { case: CaseNumber, outcome: Outcome }

// What became of each petition for a parcel that has ended, oldest first.
pub fn outcomes_of(edit tx: Tx, parcel: ParcelNumber) -> List<Disposal> {
  tx.all<Disposal>("""
    select case_number as case, outcome from {access.stays()}
    where parcel = {parcel} and outcome is not null order by case_number
    """)
}
