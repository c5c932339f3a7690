// Parcels' numbers, and which spellings are the same parcel. The database's `parcel_key` gives the
// same key, and docket.stet finds the parcel that a spelling names.
import ./codes

// One spelling of the assessor's number for a parcel. To ask whether two are the same land, compare
// their keys.
pub type ParcelNumber { code: Text }

pub ParcelNumber is Shown, FromText {
  misfit = codes.misfit

  fn text(self) -> Text { @code }
  fn read(text: Str) -> ParcelNumber? { ParcelNumber { code: try codes.parse(text) } }
}

// What all spellings of a parcel's number have in common.
pub type ParcelKey { pub readonly text: Text }

// Makes each separator a hyphen, and drops the leading zeros from each run of digits.
pub fn ParcelNumber.key(self) -> ParcelKey {
  var text = "", is_in_number = false
  for at, c in @code.bytes {
    is_padding = c == '0' and not is_in_number and @code.get(at + 1) is some('0'..='9')
    if is_padding { continue }
    text.push_char(Char(if c is '.' | ':' { '-' } else { c }))
    is_in_number = c.is_digit()
  }

  ParcelKey { text }
}
