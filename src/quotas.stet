// The most that one case may hold. A case is shown and moved whole, so it has to fit in a request.
import error

pub table Quota | most: Int {
  parcels       | 500
  exhibits      | 2_000
  positions     | 20_000
}

pub fn check(quota: Quota, count: Int) {
  if count > quota.most {
    fail error.conflict("a case can't have more than {quota.most} {quota}", code: "case_too_large")
  }
}
