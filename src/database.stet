// The tables, and the rules that the database keeps, whichever route or program writes to it.
import server/db
import server/idempotency_sql

pub type Migrations {}

// At startup the server runs any of these that it hasn't run before. To change a table, add a step
// at the end, and never edit one that has run.
pub Migrations is db.Schema {
  steps = [
    // Another app has another id, so neither starts on the other's database.
    db.app_id("7c53e08ba0a324b2"),
    idempotency_sql.create_table,
    db.step(
      "create_party",
      """
        create table party (
          id bigserial primary key,
          name text not null,
          name_key text not null unique)
        """,
    ),
    db.step(
      "create_clerk",
      "create table clerk (id bigserial primary key, name text not null, token_hash bytea unique)",
    ),
  ]
}
