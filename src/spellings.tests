// The ways in which people write the same thing, from NOTES.md. This calls none of the server's
// code.
import random { Rng }
import unicode

// Every number of up to five of these characters that isn't padded. No two are the same parcel.
pub fn short_parcel_numbers() -> List<Text> {
  var longest: List<Text> = ["0", "1", "A"], numbers = copy longest
  for _ in 2..=5 {
    longest = longest.flat_map(start => ["0", "1", "A", "-"].map(last => "{start}{last}"))
    numbers += longest
  }

  numbers.filter(number => {
    runs = number.replace("A", "-").split('-').list()
    runs.all(digits => digits == "0" or not digits.starts_with("0"))
  })
}

// Changes the case of letters, pads runs of digits with zeros and swaps separators, all at random.
pub fn respell_parcel(edit rng: Rng, plain: Str) -> Text {
  var typed = ""
  for at, c in plain.bytes {
    starts_digits = c.is_digit() and (at == 0 or not plain[at - 1].is_digit())
    if starts_digits { typed.add("0".repeat(rng.below(3))) }
    piece = if c == '-' { ["-", ".", ":"][rng.below(3)] } else { plain[at..at + 1] }
    typed.add(if rng.chance(0.5) { piece.lower_ascii() } else { piece })
  }

  typed
}

pub const apostrophes: List<Text> = [
  "\u{27}",
  "\u{60}",
  "\u{2018}",
  "\u{2019}",
  "\u{2bb}",
  "\u{2bc}",
]

// These look much the same, but each makes another name.
pub const other_marks: List<Text> = [
  "",
  "\"",
  "\u{b4}",
  "\u{2b9}",
  "\u{2bd}",
  "\u{201b}",
  "\u{2032}",
]

// Every character that has another case, a few dozen to a name.
pub fn names_with_every_letter() -> List<Text> {
  var letters = List<Text>()
  for code in 0..0x20000 {
    letter = "{Char.of(u32(code)) else continue}"
    if unicode.upper(letter) != unicode.lower(letter) { letters.push(letter) }
  }

  letters.chunks(60).map(chunk => chunk.join(""))
}

// A name in capitals and in small letters, as most languages write them and then as Turkish does.
pub fn recased(name: Str) -> List<Text> {
  [
    unicode.upper(name),
    unicode.lower(name),
    unicode.upper(name.replace("i", "İ")),
    unicode.lower(name.replace("I", "ı").replace("İ", "i")),
  ]
}

pub const letter_i: List<Text> = ["I", "i", "\u{130}", "I\u{307}", "i\u{307}", "\u{131}"]

fn characters(first: Int, last: Int) -> List<Text> {
  List.filled_by(last - first + 1, n => "{Char.of(u32(first + n)) else panic("it's a character")}")
}

pub fn combining_marks() -> List<Text> { characters(0x300, 0x36f) }

// The separators of lines and paragraphs are among them.
pub fn controls_and_direction_marks() -> List<Text> {
  [
    (0, 0x1f),
    (0x7f, 0x9f),
    (0x61c, 0x61c),
    (0x200e, 0x200f),
    (0x2028, 0x202e),
    (0x2066, 0x2069),
  ].flat_map(((first, last)) => characters(first, last))
}

// A letter or a sign, in each way that it can be typed. `bare` is what's left of it without accents
// and apostrophes.
pub data Letter { typed: List<Text>, bare: Text }

// There are few, so that names overlap. Some have marks that aren't accents, or look as if they do.
const alphabet: List<Letter> = [
  Letter { typed: ["a", "A"], bare: "a" },
  Letter { typed: ["ā", "Ā", "a\u{304}"], bare: "a" },
  Letter { typed: ["ậ", "Â\u{323}", "a\u{323}\u{302}"], bare: "a" },
  Letter { typed: letter_i, bare: "i" },
  Letter { typed: ["í", "Í", "ı\u{301}"], bare: "i" },
  Letter { typed: ["o", "O"], bare: "o" },
  Letter { typed: ["ø", "Ø"], bare: "ø" },
  Letter { typed: ["ά", "Ά"], bare: "α" },
  Letter { typed: ["か"], bare: "か" },
  Letter { typed: ["が", "か\u{3099}"], bare: "が" },
  Letter { typed: ["하"], bare: "하" },
  Letter { typed: ["한"], bare: "한" },
  Letter { typed: ["%"], bare: "%" },
  Letter { typed: ["_"], bare: "_" },
  Letter { typed: ["\\"], bare: "\\" },
  Letter { typed: apostrophes, bare: "" },
  Letter { typed: [" ", "\u{a0}"], bare: " " },
]

// A name or a search. Two are the same name if they have the same `usual` spelling.
pub data Phrase { typed: Text, usual: Text, bare: Text }

pub fn draw_phrase(edit rng: Rng, max_letters: Int) -> Phrase {
  loop {
    var typed = "", usual = "", bare = ""
    for _ in 0..=rng.below(max_letters) {
      // The last two are an apostrophe and a space, which are drawn more often.
      letter = alphabet[
        if rng.chance(0.3) { alphabet.size - 1 - rng.below(2) } else { rng.below(alphabet.size) }
      ]
      typed.add(letter.typed[rng.below(letter.typed.size)])
      usual.add(letter.typed[0])
      bare.add(letter.bare)
    }

    if not usual.is_blank() {
      return Phrase {
        typed,
        usual: usual.words().list().join(" "),
        bare: bare.words().list().join(" "),
      }
    }
  }
}

pub fn Phrase.finds(self, name: Phrase) -> Bool {
  name.usual.contains(@usual) or (not @bare.is_empty() and name.bare.contains(@bare))
}
