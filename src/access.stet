// Who is calling, and which rows they may reach. The docket is a public record, so anyone may read
// it, but a table's rows can only be had for writing by showing who is signed in.

import error
import keys
import sql { Row }
import server/auth
import server/db { Tx }
import server/http { SignedIn, Staff }
import server/row_ids { Id }
import server/tables
import server/verbs

// ## Callers

// In order of rank, since the library knows a role by its number.
pub type Role = clerk | admin

// Who sent a request. A clerk's token is kept, since it may be revoked before the request is done.
pub type User = admin | clerk(id: Int, token_hash: [u8; 32])

fn account_id(user: User) -> Text {
  match user {
    :admin => "admin"
    :clerk(id, _) => "clerk:{id}"
  }
}

data TokenOwner is Row { id: Int }

// The admin's token is a setting. A clerk's is stored, as its hash.
pub fn sign_in(request: http.SignInRequest, admin_token: keys.Key) -> auth.SignIn<User> {
  proof = auth.verify_key("ADMIN_TOKEN", request.bearer(), admin_token) catch e {
    return auth.key_unavailable(e)
  }

  if proof is not none {
    return auth.by_proof_lookup_with_id(proof, _ => :found(User.admin, Int(Role.admin)), account_id)
  }

  auth.by_hash_with_id(request.bearer(), find_clerk, account_id)
}

fn find_clerk(take hash: [u8; 32]) -> auth.LookupResult<User> {
  owner = Clerks.whole().find_by_token<TokenOwner>("token_hash", hash) else return :unknown
  :found(:clerk(owner.id, hash), Int(Role.clerk))
}

pub type Admin = Staff<User>

// Someone who may do a clerk's work, including the admin. Their token lasts until the transaction
// ends.
pub check Clerk {}

pub Clerk is verbs.Caller<User> {
  checks = ["current_token"]

  fn admit(take by: SignedIn<User>, _given: (), edit tx: Tx) -> Clerk {
    if by.id is :clerk(id, hash) and not hold_token(edit tx, id, hash) {
      fail error.new(401, "sign in to do this")
    }

    Clerk {}
  }
}

// Returns whether a clerk still has this token. If the transaction can write, revoking the token
// then has to wait for it. The lock isn't a shared one, since a clerk could keep one of those for
// ever by overlapping their requests.
fn hold_token(edit tx: Tx, id: Int, hash: [u8; 32]) -> Bool {
  holder = Clerks.rows().where("id = {id} and token_hash = {hash}")
  is_read_only = tx.one<Bool>(
    "select current_setting('transaction_read_only') = 'on' from {holder}"
  ) else return false
  is_read_only or tx.one<Int>("select id from {holder} for no key update") is not none
}

// Unlike the docket, these rows aren't public.
pub type Clerks {}
Clerks is tables.Shared { name = "clerk" }

pub fn clerks_for(_: Admin) -> sql.Writable<Clerks, sql.Everyone> { Clerks.rows() }

// ## Parties

pub type Parties {}
pub type PartyId = Id<Parties>
Parties is tables.Shared { name = "party" }

pub Parties is row_ids.Table {
  Key = Int
  fn column() -> row_ids.Column { Parties.whole().ids_in("id") }
}

pub fn parties() -> sql.Rows<Parties> { Parties.rows().read_only() }
pub fn parties_for(_: Clerk) -> sql.Writable<Parties, sql.Everyone> { Parties.rows() }

// ## Cases and parcels

pub type Cases {}
pub type CaseNumber = Id<Cases>
Cases is tables.Shared { name = "docket_case" }

pub Cases is row_ids.Table {
  Key = Int
  fn column() -> row_ids.Column { Cases.whole().ids_in("number") }
}

pub fn cases() -> sql.Rows<Cases> { Cases.rows().read_only() }
pub fn cases_for(_: Clerk) -> sql.Writable<Cases, sql.Everyone> { Cases.rows() }

pub type Parcels {}
Parcels is tables.Shared { name = "parcel" }

pub fn parcels() -> sql.Rows<Parcels> { Parcels.rows().read_only() }
pub fn parcels_for(_: Clerk) -> sql.Writable<Parcels, sql.Everyone> { Parcels.rows() }

// A stay is a parcel's time in a case. It's open while the parcel is there and the case is open,
// ended if the case ended with the parcel in it, and former once the parcel has left.
pub type Stays {}
Stays is tables.Shared { name = "placement" }

pub fn stays() -> sql.Rows<Stays> { Stays.rows().read_only() }
pub fn stays_for(_: Clerk) -> sql.Writable<Stays, sql.Everyone> { Stays.rows() }

pub fn open_or_ended_stays() -> sql.Rows<Stays> { stays().where("went_to is null") }

fn is_open() -> sql.Where<Stays> { "went_to is null and outcome is null" }

pub fn open_stays() -> sql.Rows<Stays> { stays().where(is_open()) }

pub fn open_stays_for(clerk: Clerk) -> sql.Writable<Stays, sql.Everyone> {
  stays_for(clerk).where(is_open())
}

pub type Endings {}
Endings is tables.Shared { name = "ending" }

pub fn endings() -> sql.Rows<Endings> { Endings.rows().read_only() }
pub fn endings_for(_: Clerk) -> sql.Writable<Endings, sql.Everyone> { Endings.rows() }

// The names that a case's parties had as it ended.
pub type EndingParties {}
EndingParties is tables.Shared { name = "ending_party" }

pub fn ending_parties() -> sql.Rows<EndingParties> { EndingParties.rows().read_only() }

pub fn ending_parties_for(_: Clerk) -> sql.Writable<EndingParties, sql.Everyone> {
  EndingParties.rows()
}

pub type Motions {}
Motions is tables.Shared { name = "motion" }

pub fn motions() -> sql.Rows<Motions> { Motions.rows().read_only() }
pub fn motions_for(_: Clerk) -> sql.Writable<Motions, sql.Everyone> { Motions.rows() }

// ## Positions

pub type Positions {}

Positions is tables.Shared {
  name = "party_position"
  fixed = ["parcel", "round", "party_id"]
}

pub fn positions() -> sql.Rows<Positions> { Positions.rows().read_only() }
pub fn positions_for(_: Clerk) -> sql.Writable<Positions, sql.Everyone> { Positions.rows() }

// ## Exhibits

pub type Exhibits {}
pub type ExhibitId = Id<Exhibits>
Exhibits is tables.Shared { name = "exhibit" }

pub Exhibits is row_ids.Table {
  Key = Int
  fn column() -> row_ids.Column { Exhibits.whole().ids_in("id") }
}

pub fn exhibits() -> sql.Rows<Exhibits> { Exhibits.rows().read_only() }
pub fn exhibits_for(_: Clerk) -> sql.Writable<Exhibits, sql.Everyone> { Exhibits.rows() }

// Which parcels each exhibit concerns.
pub type Concerns {}
Concerns is tables.Shared { name = "exhibit_parcel" }

pub fn concerns() -> sql.Rows<Concerns> { Concerns.rows().read_only() }
pub fn concerns_for(_: Clerk) -> sql.Writable<Concerns, sql.Everyone> { Concerns.rows() }

pub type Labels {}
Labels is tables.Shared { name = "exhibit_label" }

pub fn labels() -> sql.Rows<Labels> { Labels.rows().read_only() }
pub fn labels_for(_: Clerk) -> sql.Writable<Labels, sql.Everyone> { Labels.rows() }

// ## The commission

pub type Commission {}
Commission is tables.Shared { name = "commission" }

pub fn commission() -> sql.Rows<Commission> { Commission.rows().read_only() }
pub fn commission_for(_: Admin) -> sql.Writable<Commission, sql.Everyone> { Commission.rows() }

pub type Commissioners {}
pub type CommissionerId = Id<Commissioners>
Commissioners is tables.Shared { name = "commissioner" }

pub Commissioners is row_ids.Table {
  Key = Int
  fn column() -> row_ids.Column { Commissioners.whole().ids_in("id") }
}

pub fn commissioners() -> sql.Rows<Commissioners> { Commissioners.rows().read_only() }

pub fn commissioners_for(_: Admin) -> sql.Writable<Commissioners, sql.Everyone> {
  Commissioners.rows()
}

pub type Interests {}
pub type InterestId = Id<Interests>

Interests is tables.Shared {
  name = "interest"
  fixed = ["commissioner", "parcel", "party"]
}

pub Interests is row_ids.Table {
  Key = Int
  fn column() -> row_ids.Column { Interests.whole().ids_in("id") }
}

pub fn interests() -> sql.Rows<Interests> { Interests.rows().read_only() }
pub fn interests_for(_: Clerk) -> sql.Writable<Interests, sql.Everyone> { Interests.rows() }
