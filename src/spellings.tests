// The ways in which people write the same thing, from NOTES.md. This calls none of the server's
// code.
import random { Rng }

// Every number of up to five of these characters that isn't padded. No two are the same parcel.
pub fn short_parcel_numbers() -> List<Text> {
  var longest: List<Text> = ["0", "1", "A"], numbers = copy longest
  for _ in 2..=5 {
    longest = longest.flat_map(start => ["0", "1", "A", "-"].map(last => "{start}{last}"))
    numbers += longest
  }

  numbers.filter(number => {
    runs = number.replace("A", "-").split('-').list()
    runs.all(digits => digits == "0" or not digits.starts_with("0"))
  })
}

// Changes the case of letters, pads runs of digits with zeros and swaps separators, all at random.
pub fn respell_parcel(edit rng: Rng, plain: Str) -> Text {
  var typed = ""
  for at, c in plain.bytes {
    starts_digits = c.is_digit() and (at == 0 or not plain[at - 1].is_digit())
    if starts_digits { typed.add("0".repeat(rng.below(3))) }
    piece = if c == '-' { ["-", ".", ":"][rng.below(3)] } else { plain[at..at + 1] }
    typed.add(if rng.chance(0.5) { piece.lower_ascii() } else { piece })
  }

  typed
}

pub const apostrophes: List<Text> = [
  "\u{27}",
  "\u{60}",
  "\u{2018}",
  "\u{2019}",
  "\u{2bb}",
  "\u{2bc}",
]

// These look much the same, but each makes another name.
pub const other_marks: List<Text> = [
  "",
  "\"",
  "\u{b4}",
  "\u{2b9}",
  "\u{2bd}",
  "\u{201b}",
  "\u{2032}",
]
