// Writes that go straight to the database, to test the rules that it keeps by itself.
import sql
import server/db
import server/test_db

// Sends a write that no route would, and returns the name of the rule or constraint that refuses
// it, or none if it's saved. Any other error fails the test, so a typo can't pass for a refusal.
pub fn refused_by(statement: sql.Statement) -> Text? {
  with db.Pool = db.new_pool(), db.Db = test_db.of_scene() {
    db.transaction(tx => tx.execute(statement)) catch e {
      match e.cause {
        :duplicate(name) | :foreign_key(name) | :constraint(name) => return name
        else => return "{e}".strip_prefix("it broke the rule ") else fail e
      }
    }
  }

  none
}

// Moves these parcels into a new case 9.
pub fn open_by_hand(origin: Str, parcels: List<Text>) -> sql.Statement {
  """
    with opened as (insert into docket_case values (9, 'By hand', {origin})),
      moved as (update placement set went_to = 9 where parcel = any({parcels}) returning parcel)
    insert into placement (case_number, parcel) select 9, parcel from moved
    """
}
