// The names and titles that people type, and how they're compared.
import unicode

// This has its own message, since whoever pasted one of those characters can't see it.
type Line = Text
  where it.char_list().all(c => not c.is_unsafe_to_print()),
    "must be one line, and direction marks and control characters aren't allowed"

pub type Name = Line
  where it.char_count() <= 200 and not key(it).is_empty(), "must be one line of 1 to 200 characters"

// Two names have the same key if they differ only in case, in spacing, in invisible characters or
// in how accents were typed. Never compare two keys directly. The database does that by
// `plain_name`, which also treats the apostrophes alike, and the I's, even in keys that it stored
// before that.
pub fn key(name: Str) -> Text {
  visible = unicode.split_where(name, unicode.is_default_ignorable).join("")
  words = unicode.split_where(visible, c => c.is_space()).filter(word => not word.is_empty())
  unicode.name_key(words.join(" "))
}

expect key(" Mauka  Farms LLC") == key("mauka farms llc")
expect key("Mauka\u{a0}Far\u{200b}ms") == key("Mauka Farms")
expect key("Mauka Farms") != key("Makai Farms")
expect Name.of("  ") is none and Name.of("two\nlines") is none

pub const code_format: Str =
  "must be 1 to 40 letters, digits, hyphens, periods or colons, starting with a letter or digit"

// Returns a short identifier in upper case, or none if the text isn't one. Its characters need no
// escaping in a URL.
pub fn read_code(text: Str) -> Text? {
  first = try text.bytes.first()
  is_code = text.size <= 40
    and (first.is_letter() or first.is_digit())
    and text.bytes.all(b => b.is_letter() or b.is_digit() or b is '-' | '.' | ':')
  if is_code { text.upper_ascii() } else { none }
}

// One spelling of the assessor's number for a parcel. To ask whether two are the same land, compare
// their keys.
pub type ParcelNumber { code: Text }

pub ParcelNumber is Shown, FromText {
  misfit = code_format

  fn text(self) -> Text { @code }
  fn read(text: Str) -> ParcelNumber? { ParcelNumber { code: try read_code(text) } }
}

// What all spellings of a parcel's number have in common.
pub type ParcelKey { pub readonly text: Text }

// Makes each separator a hyphen, and drops the leading zeros from each run of digits.
pub fn ParcelNumber.key(self) -> ParcelKey {
  var text = "", is_in_number = false
  for at, c in @code.bytes {
    is_padding = c == '0' and not is_in_number and @code.get(at + 1) is some('0'..='9')
    if is_padding { continue }
    text.push_char(Char(if c is '.' | ':' { '-' } else { c }))
    is_in_number = c.is_digit()
  }

  ParcelKey { text }
}

expect read_code("3-8-004:002a") == "3-8-004:002A"
expect read_code(each("", "..", "-1", "a b", "a/b", "a@1", "é", "1".repeat(41))) is none
