// The names and titles that people type, and how they're compared.
import unicode

// This has its own message, since whoever pasted one of those characters can't see it.
type Line = Text
  where it.char_list().all(c => not c.is_unsafe_to_print()),
    "must be one line, and direction marks and control characters aren't allowed"

pub type Name = Line
  where it.char_count() <= 200 and not key(it).is_empty(), "must be one line of 1 to 200 characters"

// Two names have the same key if they differ only in case, in spacing, in invisible characters or
// in how accents were typed. Never compare two keys directly. The database does that by
// `plain_name`, which also treats the apostrophes alike, and the I's, even in keys that it stored
// before that.
pub fn key(name: Str) -> Text {
  visible = unicode.split_where(name, unicode.is_default_ignorable).join("")
  words = unicode.split_where(visible, c => c.is_space()).filter(word => not word.is_empty())
  unicode.name_key(words.join(" "))
}

expect key(" Mauka  Farms LLC") == key("mauka farms llc")
expect key("Mauka\u{a0}Far\u{200b}ms") == key("Mauka Farms")
expect key("Mauka Farms") != key("Makai Farms")
expect Name.of("  ") is none and Name.of("two\nlines") is none
