// How the names of parties and commissioners are compared. A name is shown as it was typed, and has
// three more forms, each made from the one before. The SQL is in database/tables.sql.
//
// | Form   | Made by      | Column      | Also ignores                                             |
// |--------|--------------|-------------|----------------------------------------------------------|
// | Folded | `fold`, here | `name_key`  | Case, spacing, unseen characters, how accents are typed  |
// | Plain  | `plain_name` | `plain_key` | Which apostrophe it has, and which letter I              |
// | Bare   | `bare_name`  | `bare_key`  | Whether it has accents and apostrophes at all            |
//
// - The folded form is only stored, to make the others from. Those are made in SQL, so that they
//   also cover the names that an earlier version stored. `plain_apostrophes` is a step of
//   `plain_name`.
// - The plain form decides whether a name is taken. Each table has a unique index on it and `twin`.
// - The search for parties matches either the plain form or the bare one. Commissioners aren't
//   searched, so their table has neither column.
//
// An older docket may have several rows with one plain form, which are called twins. `twin` tells
// them apart, and is 0 for the first of them and for every other name. So a new name can only clash
// with a row whose `twin` is 0, and `keep_taken` in parties.stet sees that there still is one.
import sql
import unicode
import ./access { Parties }
import ./typed_text

// Names that fold differently may still be the same name, so this alone doesn't compare them.
pub fn fold(name: Str) -> Text { unicode.name_key(typed_text.visible_words(name)) }

expect fold(" Mauka  Farms LLC") == fold("mauka farms llc")
expect fold("Mauka\u{a0}Far\u{200b}ms") == fold("Mauka Farms")
expect fold("Mauka Farms") != fold("Makai Farms")

// Picks the parties that have the same name as one that was folded to this.
pub fn same_as(folded: Str) -> sql.Where<Parties> { "plain_key = plain_name({folded})" }

// Picks the parties that a search for this finds.
pub fn found_by(search: Str) -> sql.Where<Parties> {
  // In a subquery, the search is converted once, and not again for each party. If it has only
  // accents and apostrophes, its bare form is empty, and mustn't match every name.
  folded = fold(search)
  """
    strpos(plain_key, (select plain_name({folded}))) > 0
    or strpos(bare_key, (select nullif(bare_name({folded}), ''))) > 0
    """
}
