// The database, which is described by the files in database/:
// - tables.sql has its tables, indexes and functions as they are today.
// - rules.stet has the rules that it keeps today, whichever route or program writes to it.
// - history.stet has the migrations that led there, including the rules that were retired.
import server/db
import ./database/history

pub type Migrations {}

// At startup the server runs any of these that it hasn't run before. To change a table or a rule,
// add a group of steps at the end, and bring tables.sql up to date. Never edit a step that has run.
pub Migrations is db.Schema {
  steps = history.first_docket
    + history.spellings
    + history.endings
    + history.renaming
    + history.one_letter_i
    + history.bare_search
}
