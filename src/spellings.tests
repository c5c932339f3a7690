// The ways in which people write the same thing, from NOTES.md. This calls none of the server's
// code.
import random { Rng }

// Changes the case of letters, pads runs of digits with zeros and swaps separators, all at random.
pub fn respell_parcel(edit rng: Rng, plain: Str) -> Text {
  var typed = ""
  for at, c in plain.bytes {
    starts_digits = c.is_digit() and (at == 0 or not plain[at - 1].is_digit())
    if starts_digits { typed.add("0".repeat(rng.below(3))) }
    piece = if c == '-' { ["-", ".", ":"][rng.below(3)] } else { plain[at..at + 1] }
    typed.add(if rng.chance(0.5) { piece.lower_ascii() } else { piece })
  }

  typed
}
