// Which case each parcel is in. A case is open for as long as it holds a parcel.
import error
import json { Json }
import sql { Row }
import server/db { Tx }
import server/row
import ./access { CaseNumber, Clerk }
import ./names { ParcelNumber }

// How a case came to be opened.
pub type Origin = petition
pub Origin is Json
pub Origin is Row

// The parcels that a request names.
pub type ParcelList = List<ParcelNumber>
  where not it.is_empty() and Set.of(it).size == it.size,
    "must name at least one parcel, and none twice"

// Says which of a request's `parcels` an error is about.
pub fn about_parcel(take refusal: error.Error, index: Int) -> error.Error {
  error.with_field(refusal, "parcels[{index}]")
}

data NewParcel is Row { number: ParcelNumber, petition: CaseNumber }
data Placement is Row { case_number: CaseNumber, parcel: ParcelNumber }

// Opens a case for parcels that aren't on the docket yet.
pub fn open_petition(edit tx: Tx, clerk: Clerk, title: Str, parcels: [ParcelNumber]) -> CaseNumber {
  taken =
    tx.all<ParcelNumber>("select number from {access.parcels()} where number = any({parcels})")
  if parcels.find_where(parcel => taken.has(parcel)) is some(index) {
    fail about_parcel(
      error.conflict("that parcel is already in an open case", code: "parcel_taken"),
      index,
    )
  }

  petition = add_case(edit tx, clerk, title, :petition)
  _ = tx.insert_all(
    access.parcels_for(clerk),
    parcels.map(number => NewParcel { number, petition }),
  )
  place(edit tx, clerk, parcels, petition)
  petition
}

fn add_case(edit tx: Tx, clerk: Clerk, title: Str, origin: Origin) -> CaseNumber {
  row.required(tx.execute_one<CaseNumber>("""
    insert into {access.cases_for(clerk)} (title, origin) values ({title}, {origin})
    returning number
    """))
}

fn place(edit tx: Tx, clerk: Clerk, parcels: [ParcelNumber], case_number: CaseNumber) {
  _ = tx.insert_all(
    access.placements_for(clerk),
    parcels.map(parcel => Placement { case_number, parcel }),
  )
}

// The parcels that are in a case now.
pub fn parcels_in(edit tx: Tx, case_number: CaseNumber) -> List<ParcelNumber> {
  tx.all<ParcelNumber>("""
    select parcel from {access.current_placements()} where case_number = {case_number}
    order by parcel
    """)
}

// The open case that a parcel is in, or none if it isn't on the docket.
pub fn case_holding(edit tx: Tx, parcel: ParcelNumber) -> CaseNumber? {
  tx.one<CaseNumber>(
    "select case_number from {access.current_placements()} where parcel = {parcel}"
  )
}

// Like `parcels_in`, for a case that's about to be changed. Fails unless that case is open.
pub fn parcels_in_open_case(edit tx: Tx, case_number: CaseNumber) -> List<ParcelNumber> {
  parcels = parcels_in(edit tx, case_number)
  if parcels.is_empty() { fail error.not_found("there's no case {case_number.value}") }
  parcels
}

// Refuses a request that names a parcel which isn't among those that its case holds.
pub fn check_all_held(named: [ParcelNumber], held: [ParcelNumber]) {
  index = named.find_where(parcel => not held.has(parcel)) else return
  fail about_parcel(error.conflict("that parcel isn't in this case", code: "not_in_case"), index)
}
