// The admin adds clerks, and hands out and revokes their tokens.
import json { Json }
import sql { Row }
import server/auth
import server/db { Page, Tx }
import server/http { Created }
import server/owned
import server/row
import server/verbs { Verbs }
import ./access { Admin }
import ./typed_text { Line }

pub fn add_routes(edit router: http.Router<access.User>) {
  router.read("GET /clerks", list)
  router.change("POST /clerks", add)
  router.change("DELETE /clerks/:id/token", revoke_token)

  // A token is never stored, so a retry can't be sent the same one. It gets a new one.
  router.change("POST /clerks/:id/token", replace_token, key: :ignored)
}

data Account is Json, Row { id: Int, name: Text, has_token: Bool }

fn list(admin: Admin, paging: owned.Wanted<100>) -> Page<Account> {
  accounts: sql.Rows<Account> =
    "select id, name, token_hash is not null as has_token from {access.clerks_for(admin)}"
  db.page<Account>(accounts, "id", paging.page())
}

data NewClerk is Json { name: Line }
data Added is Json, Row { id: Int }

fn add(admin: Admin, edit tx: Tx, new: NewClerk) -> Created<Added> {
  clerks = access.clerks_for(admin)
  Created(
    row.required(
      tx.execute_one<Added>("insert into {clerks} (name) values ({new.name}) returning id")
    )
  )
}

// The clerk's last token stops working.
fn replace_token(admin: Admin, edit tx: Tx, id: Int) -> http.Response {
  token = auth.new_token()
  tx.must_change("update {access.clerks_for(admin)} set token_hash = {token.hash} where id = {id}")
  http.json_with_token(201, "token", token)
}

fn revoke_token(admin: Admin, edit tx: Tx, id: Int) {
  tx.must_change("update {access.clerks_for(admin)} set token_hash = null where id = {id}")
}
