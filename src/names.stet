// The names and titles that people type, and how they're compared.
import unicode

pub type Name = Text
  where it.char_count() <= 200 and is_one_line(it), "must be one line of 1 to 200 characters"

fn is_one_line(text: Str) -> Bool {
  not key(text).is_empty() and text.char_list().all(c => not c.is_unsafe_to_print())
}

// Two names have the same key if they differ only in case, in spacing, in invisible characters or
// in how accents were typed.
pub fn key(name: Str) -> Text {
  visible = unicode.split_where(name, unicode.is_default_ignorable).join("")
  words = unicode.split_where(visible, c => c.is_space()).filter(word => not word.is_empty())
  unicode.name_key(words.join(" "))
}

expect key(" Mauka  Farms LLC") == key("mauka farms llc")
expect key("Mauka\u{a0}Far\u{200b}ms") == key("Mauka Farms")
expect key("Mauka Farms") != key("Makai Farms")
expect Name.of("  ") is none and Name.of("two\nlines") is none
