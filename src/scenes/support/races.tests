// Ways to make requests overlap, by holding one up in the database.
import sql
import tasks
import server/db
import server/scenarios { wait }
import server/test_db
import ../../helpers { declare_in_parcel, declare_in_party, set_quorum, set_sitting, take_position }

pub fn later<T>(delay: Duration, step: fn() -> T) -> T {
  wait(delay)
  step()
}

// Makes each write that a clerk sends wait in the database for the next two seconds.
pub fn hold_up_writes() {
  with db.Pool = db.new_pool(), db.Db = test_db.of_scene() {
    db.transaction_no_retry(tx => {
      _ = tx.execute_and_count(
        "lock table party, docket_case, party_position, exhibit, interest, ending in share mode"
      )
      wait(2s)
    })
  }
}

// Starts `held`, which has to wait for `lock` at its first write, and runs `meanwhile` before
// letting it go on. So it has made its decisions from rows that are out of date by its commit.
pub fn overtake(lock: sql.Statement, held: fn(), meanwhile: concurrent fn()) {
  with db.Pool = db.new_pool(), db.Db = test_db.of_scene() {
    _ = tasks.all(
      () => {
        wait(500ms)
        held()
      },
      () => db.transaction_no_retry(tx => {
        _ = tx.execute_and_count(lock)
        wait(1500ms)
        expect test_db.rows(waiting_for_lock) == [["1"]]
        meanwhile()
      }),
    )
  }
}

const waiting_for_lock: Sql = """
  select count(*) from pg_locks
  where not granted and pid in (select pid from pg_stat_activity where datname = current_database())
  """

// The changes that can cost P-1 and P-2 their quorum, after `set_up_for_setback`.
pub type Setback =
  | parcel_declared
  | respelled_parcel_declared
  | party_declared
  | position_taken
  | member_unseated
  | quorum_raised

// None of them is ever refused.
pub fn Setback.send(self) {
  match self {
    :parcel_declared => expect declare_in_parcel(1, "P-2").status() == 201
    :respelled_parcel_declared => expect declare_in_parcel(1, "p.02").status() == 201
    :party_declared => expect declare_in_party(1, 2).status() == 201
    :position_taken => expect take_position(4, "oppose", "P-2").status() == 204
    :member_unseated => expect set_sitting(1, false).status() == 204
    :quorum_raised => expect set_quorum(3).status() == 204
  }
}
