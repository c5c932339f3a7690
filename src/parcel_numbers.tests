import random
import ./spellings

fn key_of(typed: Str) -> Text {
  (ParcelNumber.read(typed) else panic("it's a number")).key().text
}

// So two numbers have one key just when they're spellings of the same plain one.
test "a parcel's key is its plainest spelling, however it was typed" (seed: Int) {
  var rng = random.new(seed)
  for plain in spellings.short_parcel_numbers() {
    expect key_of(plain) == plain and key_of(spellings.respell_parcel(edit rng, plain)) == plain
  }
}

expect key_of("04.8.003:034a") == "4-8-3-34A"
expect key_of("0".repeat(40)) == "0" and key_of("0{"9".repeat(39)}") == "9".repeat(39)
expect key_of(each("41", "4-10", "4-1-0", "4--1", "4-1-", "40-1")) != key_of("4-1")
