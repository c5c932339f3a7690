// The short codes that parcel numbers and exhibits' labels are both written as.

pub const misfit: Str =
  "must be 1 to 40 letters, digits, hyphens, periods or colons, starting with a letter or digit"

// Returns the code in upper case, or none if the text isn't one. Its characters need no escaping in
// a URL.
pub fn parse(text: Str) -> Text? {
  first = try text.bytes.first()
  is_code = text.size <= 40
    and (first.is_letter() or first.is_digit())
    and text.bytes.all(b => b.is_letter() or b.is_digit() or b is '-' | '.' | ':')
  if is_code { text.upper_ascii() } else { none }
}

expect parse("3-8-004:002a") == "3-8-004:002A"
expect parse(each("", "..", "-1", "a b", "a/b", "a@1", "é", "1".repeat(41))) is none
