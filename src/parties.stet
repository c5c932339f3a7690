// The register of parties. A party is entered once and then named by its id, so that it's known to
// be the same party in every petition.
import error
import json { Json }
import sql { Row }
import server/db { Page, Tx }
import server/http { Anyone, Created }
import server/owned
import server/verbs { Verbs }
import ./access { Clerk, PartyId }
import ./names
import ./typed_text { Line }

pub fn add_routes(edit router: http.Router<access.User>) {
  router.read("GET /parties", search)
  router.change("POST /parties", register)
  router.change("PATCH /parties/:id", rename)
}

pub data Party is Json, Row { id: PartyId, name: Text }
data Search is http.Query { name: Line? = none }

fn search(_: Anyone, wanted: Search, paging: owned.Wanted<100>) -> Page<Party> {
  var found = access.parties()
  if wanted.name is some(part) { found = found.where(names.found_by(part)) }
  db.page<Party>(found, "id", paging.page())
}

data NewName is Json { name: Line }

fn name_taken() -> error.Error {
  error.conflict("a party already has that name", code: "name_taken")
}

fn register(clerk: Clerk, edit tx: Tx, new: NewName) -> Created<Party> {
  party = tx.execute_one<Party>("""
    insert into {access.parties_for(clerk)} (name, name_key)
    values ({new.name}, {names.fold(new.name)})
    on conflict do nothing returning *
    """)
    else fail name_taken()

  Created(party)
}

data Stored is Row { id: PartyId, name: Text, name_key: Text }

// Positions and interests name a party by its id, so they follow it by themselves.
fn rename(clerk: Clerk, edit tx: Tx, id: PartyId, new: NewName) -> Party {
  party = error.found(tx.find<Stored>(access.parties(), id))
  if new.name != party.name {
    take_name(edit tx, clerk, id, new.name)
    keep_taken(edit tx, clerk, party.name_key)
  }

  Party { id, name: new.name }
}

fn take_name(edit tx: Tx, clerk: Clerk, id: PartyId, name: Line) {
  folded = names.fold(name)
  if holders_of(edit tx, folded).any(holder => holder != id) { fail name_taken() }

  // A duplicate is a party that this transaction can't see. An update has no `on conflict` to make
  // Postgres run it again.
  _ = tx.execute_and_count(
    "update {access.parties_for(clerk)} set name = {name}, name_key = {folded}, twin = 0 where id = {id}"
  ) catch error.Error { cause: :duplicate(_), .. } {
    fail name_taken()
  }
}

// The unique index only keeps a name from others while a party has it with a `twin` of 0. So when
// one of an older docket's twins gives its name up, the first of the rest has to take that place.
fn keep_taken(edit tx: Tx, clerk: Clerk, folded: Str) {
  first = holders_of(edit tx, folded).first() else return
  tx.execute("update {access.parties_for(clerk)} set twin = 0 where id = {first} and twin > 0")
}

// Only an older docket can have several holders of a name.
fn holders_of(edit tx: Tx, folded: Str) -> List<PartyId> {
  tx.all<PartyId>("select id from {access.parties().where(names.same_as(folded))} order by id")
}

// Every party, under the name that it has now.
pub fn current() -> sql.Rows<Party> { "select id, name from {access.parties()}" }

pub fn with_ids(edit tx: Tx, among: sql.Rows<Party>, ids: [PartyId]) -> List<Party> {
  tx.all<Party>("select id, name from {among} named where id = any({ids}) order by id")
}

pub fn exists(edit tx: Tx, id: PartyId) -> Bool {
  not with_ids(edit tx, current(), [id]).is_empty()
}

// Refuses a request whose `field` has an id that isn't a party's.
pub fn check_exists(edit tx: Tx, id: PartyId, field: Str) {
  if not exists(edit tx, id) {
    fail error.with_field(error.new(422, "there's no such party", code: "unknown_party"), field)
  }
}
