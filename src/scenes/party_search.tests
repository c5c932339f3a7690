// What the search for parties finds.
import keys
import random
import server/scenarios { anonymous }
import ../helpers { add_party, parties_found, post_party, rename, with_server }
import ../spellings

with scenarios
with Keys, keys.KeyChecks = helpers.fake_keys()

test "anyone can find a party by part of its name" {
  with_server(() => {
    for name in ["Mauka Farms", "Makai Homes"] { _ = add_party(name) }
    expect anonymous().get("/parties").int_at("items.size") == 2
    expect anonymous().get("/parties?name=HOME").json_at("items")
      == `[{"id":2,"name":"Makai Homes"}]`
    expect anonymous().get("/parties?name=%25").int_at("items.size") == 0
  })
}

test "a search with any apostrophe finds the names with any of them or none, and no others" {
  with_server(() => {
    alike = spellings.apostrophes.map(mark => "O{mark}Neil {Int(mark.char_list()[0])}")
    others = spellings.other_marks.map(mark => "O{mark}Neil")
    for name in alike + others { _ = add_party(name) }
    for mark in spellings.apostrophes {
      expect parties_found("o{mark}neil") == alike + ["ONeil"] and parties_found(mark) == alike
    }

    for name in others {
      expect parties_found(name) == if name == "ONeil" { alike + [name] } else { [name] }
    }

    expect parties_found("neil") == alike + others and parties_found("o_neil").is_empty()
  })
}

test "a search needn't have a name's accents or apostrophes, though they still tell names apart" {
  with_server(() => {
    (ranch, jose, kai, makai) =
      ("K\u{101}ne\u{2bb}ohe Ranch", "José Peña", "Kai O'Neil", "Makai Homes")
    for name in [ranch, jose, kai, makai] { _ = add_party(name) }
    for part in ["Kaneohe", "Kane'ohe", "KĀNEOHE"] { expect parties_found(part) == [ranch] }
    expect parties_found("jose pena") == [jose] and parties_found("oneil") == [kai]
    expect parties_found("Mākai") == [makai] and parties_found("'") == [ranch, kai]
    for part in ["kane ohe", "%"] { expect parties_found(part).is_empty() }

    expect post_party("Kaneohe Ranch").status() == 201
    expect parties_found("Kāneʻohe") == [ranch, "Kaneohe Ranch"]
    expect rename(2, "Zoë Peña").status() == 200
    expect parties_found("zoe") == ["Zoë Peña"] and parties_found("jose").is_empty()
  })
}

test "any combining accent may be left out of a name or a search, unless that leaves nothing" {
  with_server(() => {
    // U+0345 is a Greek letter in capitals.
    accents = spellings.combining_marks().filter(mark => mark != "\u{345}")
    accented = accents.chunks(60).map(marks => "Pali{marks.join("")} Q{marks.join("")}")
    for name in accented + ["Pali Q", "Pali ʻ Q"] { _ = add_party(name) }
    for part in accented + ["pali q"] {
      expect parties_found(part) == accented + ["Pali Q", "Pali ʻ Q"]
    }

    expect parties_found("\u{310}") == [accented[0]] and parties_found("' '").is_empty()
  })
}

test "a search for just an accent doesn't find one that Unicode joins to its letter" {
  with_server(() => {
    for name in ["K\u{101}ne", "Q\u{304} Ranch"] { _ = add_party(name) }
    expect parties_found("\u{304}") == ["Q\u{304} Ranch"]
  })
}

test "a search finds just the names that match it, with or without accents and apostrophes" (
  seed: Int,
) {
  set_time_limit(5m)
  with_server(() => {
    var rng = random.new(seed), entered = List<spellings.Phrase>()
    for _ in 0..15 {
      name = spellings.draw_phrase(edit rng, max_letters: 6)
      is_free = entered.all(other => other.usual != name.usual)
      expect post_party(name.typed).status() == if is_free { 201 } else { 409 }
      if is_free { entered.push(name) }
    }

    for name in entered {
      expect parties_found(name.typed).has(name.typed)
      expect name.bare.is_empty() or parties_found(name.bare).has(name.typed)
      part = spellings.draw_phrase(edit rng, max_letters: 3)
      expect parties_found(part.typed)
        == entered.filter(other => part.finds(other)).map(other => other.typed)
    }
  })
}

test "a search's pages have each party once, whether it matches with its accents or without" {
  with_server(() => {
    for name in ["Peña", "Kai", "Pena"] { _ = add_party(name) }
    path = "/parties?limit=1&name={"peña".percent_encode()}"
    first = anonymous().get(path)
    second = anonymous().get("{path}&after={first.text_at("next").percent_encode()}")
    expect [first, second].map(page => page.text_at("items.0.name")) == ["Peña", "Pena"]
  })
}
