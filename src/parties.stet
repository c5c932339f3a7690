// The register of parties. A party is entered once and then named by its id, so that it's known to
// be the same party in every petition.
import error
import json { Json }
import sql { Row }
import server/db { Tx }
import server/http { Created }
import server/verbs { Verbs }
import ./access { Clerk, PartyId }
import ./names { Name }

pub fn add_routes(edit router: http.Router<Text>) { router.change("POST /parties", register) }

data Party is Json, Row { id: PartyId, name: Text }
data NewParty is Json { name: Name }

fn register(clerk: Clerk, edit tx: Tx, new: NewParty) -> Created<Party> {
  party = tx.execute_one<Party>("""
    insert into {access.parties_for(clerk)} (name, name_key)
    values ({new.name}, {names.key(new.name)})
    on conflict (name_key) do nothing returning *
    """)
    else fail error.conflict("a party already has that name", code: "name_taken")

  Created(party)
}
