// The register of parties. A party is entered once and then named by its id, so that it's known to
// be the same party in every petition.
import error
import json { Json }
import sql { Row }
import server/db { Page, Tx }
import server/http { Anyone, Created }
import server/owned
import server/verbs { Verbs }
import ./access { Clerk, PartyId }
import ./names { Name }

pub fn add_routes(edit router: http.Router<Text>) {
  router.read("GET /parties", search)
  router.change("POST /parties", register)
}

data Party is Json, Row { id: PartyId, name: Text }
data Search is http.Query { name: Name? = none }

fn search(_: Anyone, wanted: Search, paging: owned.Wanted<100>) -> Page<Party> {
  var found = access.parties()
  if wanted.name is some(part) {
    found = found.where("name_key like '%' || {db.escape_like(names.key(part))} || '%'")
  }

  db.page<Party>(found, "id", paging.page())
}

data NewParty is Json { name: Name }

fn register(clerk: Clerk, edit tx: Tx, new: NewParty) -> Created<Party> {
  party = tx.execute_one<Party>("""
    insert into {access.parties_for(clerk)} (name, name_key)
    values ({new.name}, {names.key(new.name)})
    on conflict (name_key) do nothing returning *
    """)
    else fail error.conflict("a party already has that name", code: "name_taken")

  Created(party)
}
