// The most that one case may hold. A case is shown and moved whole, so it has to fit in a request.
import error
import server/db { Tx }
import server/row
import ./access { CaseNumber }
import ./docket
import ./exhibits
import ./parcel_numbers { ParcelNumber }

pub table Quota | most: Int {
  parcels       | 500
  exhibits      | 2_000
  positions     | 20_000
}

pub fn check(quota: Quota, count: Int) {
  if count > quota.most {
    fail error.conflict("a case can't have more than {quota.most} {quota}", code: "case_too_large")
  }
}

// Refuses a new case that would hold these parcels, with all of their exhibits and positions.
pub fn check_new_case(edit tx: Tx, parcels: [ParcelNumber]) {
  check(:parcels, parcels.size)
  check_positions(edit tx, parcels)
  check(:exhibits, row.required(tx.one<Int>("""
    select count(*) from (
      select distinct exhibit_id from {exhibits.concerns_of(parcels, docket.open_stays_of(parcels))}) brought
    """)))
}

pub fn check_positions(edit tx: Tx, parcels: [ParcelNumber]) {
  check(:positions, row.required(tx.one<Int>("""
    select count(*) from {docket.open_stays_of(parcels)} join {access.positions()} using (parcel, round)
    """)))
}

// Former exhibits count too, since the case still lists them.
pub fn check_exhibits(edit tx: Tx, number: CaseNumber) {
  check(:exhibits, row.required(tx.one<Int>("""
    select count(*) from {access.labels()} where case_number = {number}
    """)))
}
