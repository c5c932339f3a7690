// When a party's or a commissioner's name is taken, including in a race and on an older docket.
import keys
import sql
import tasks
import server/scenarios { Reply, anonymous }
import ../helpers {
  Motion, add_clerk, add_party, admin, decide, declare_in_party, eligible_in, look_up, named,
  parties_found, petition, positions_in, post_commissioner, post_party, refusal, rename,
  seat_commission, set_sitting, with_server, with_token,
}
import ../spellings
import ./support/by_hand { refused_by }
import ./support/older_dockets {
  third_twin, with_docket_before_one_letter_i, with_docket_before_spellings,
}
import ./support/races { overtake }
import ./support/set_ups { set_up_neighbors }

with scenarios
with Keys, keys.KeyChecks = helpers.fake_keys()

// ## Case and spacing

test "a party is registered once, however its name is typed" {
  with_server(() => {
    expect post_party("Mauka Farms", anonymous()).status() == 401
    expect post_party("Mauka Farms").body == `{"id":1,"name":"Mauka Farms"}`
    expect refusal(post_party(" MAUKA  farms")) == "409 name_taken"
    expect post_party(" ").status() == 400
  })
}

// Enters `name` as a party and a commissioner. Each of the `others` is then the same name.
fn expect_one_name(name: Str, others: [Text], rival: Int) {
  for path in ["/parties", "/commissioners"] {
    expect admin().post(path, named(name)).text_at("name") == name
    for other in others {
      expect refusal(admin().post(path, named(other))) == "409 name_taken"
    }
  }

  for other in others {
    expect refusal(rename(rival, other)) == "409 name_taken" and parties_found(other).has(name)
  }
}

test "a name is taken and found in either case, whatever its letters and its language" {
  set_time_limit(5m)
  with_server(() => {
    rival = add_party("Makai Homes")
    for index, letters in spellings.names_with_every_letter() {
      name = "{index} {letters}"
      expect_one_name(name, spellings.recased(name), rival)
    }
  })
}

// ## Apostrophes

test "a party can't be registered again with another apostrophe" {
  with_server(() => {
    set_up_neighbors()
    for again in ["O’Neil", "oʻneil"] { expect refusal(post_party(again)) == "409 name_taken" }

    expect post_party("ONeil").status() == 201
    expect parties_found("O’Neil") == ["O'Neil", "ONeil"]
  })
}

test "a name is taken whichever apostrophes it's typed with, and is shown as it was first typed" {
  (path, first) = (each("/parties", "/commissioners"), each(spellings.apostrophes))
  with_server(() => {
    name = "Ka{first}iu O{first}Neil"
    expect admin().post(path, named(name)).text_at("name") == name
    for left in spellings.apostrophes {
      for right in spellings.apostrophes {
        expect refusal(admin().post(path, named("KA{left}IU o{right}neil"))) == "409 name_taken"
      }
    }

    for mark in spellings.other_marks {
      expect admin().post(path, named("Ka{first}iu O{mark}Neil")).status() == 201
    }
  })
}

// ## The letter I

test "a Turkish name in capitals is the same party, so an interest in it still counts" {
  with_server(() => {
    seat_commission(["Ana", "Ben"], quorum: 2)
    (k, makai) = (add_party("Kılıç Farms"), add_party("Makai Homes"))
    _ = (petition(k, ["4-1"]), declare_in_party(1, k))
    expect refusal(post_party("KILIÇ FARMS")) == "409 name_taken"
    expect refusal(rename(makai, "KILIÇ FARMS")) == "409 name_taken"
    for part in ["KILIÇ", "kiliç", "KİLİÇ"] { expect parties_found(part) == ["Kılıç Farms"] }

    expect rename(k, "KILIÇ FARMS").status() == 200
    expect refusal(decide(1, [Motion { aye: [1, 2] }])) == "409 not_eligible"
  })
}

test "an I is one letter with or without its dot, but another with an accent" {
  with_server(() => {
    _ = add_party("İpek")
    for again in ["ipek", "IPEK", "ıpek", "I\u{307}pek"] {
      expect refusal(post_party(again)) == "409 name_taken"
    }

    expect post_party("\u{cd}pek").status() == 201
    seat_commission(["Yıldız"], quorum: 1)
    expect refusal(post_commissioner("YILDIZ")) == "409 name_taken"
  })
}

test "every way to type an I is the same letter, whatever mark is added to it" {
  with_server(() => {
    rival = add_party("Makai Homes")
    for marks in spellings.combining_marks().chunks(56) {
      typed = spellings.letter_i.map(letter => marks.map(mark => "{letter}{mark}").join(""))
      expect_one_name(typed[0], typed, rival)
    }

    // Any other mark on an I, and a dot on any other letter, still makes another name.
    for name in ["I", "Í", "Ì", "Ï", "Ị", "Į", "Í\u{307}", "IZ", "IŻ", "J", "J\u{307}", "L"] {
      expect_one_name(name, [], rival)
    }
  })
}

// ## Races for a name

test "of several spellings of a name that are sent at once, only one is entered" {
  path = each("/parties", "/commissioners")
  with_server(() => {
    replies = tasks.map(spellings.apostrophes, mark => admin().post(path, named("O{mark}Neil")))
    expect replies.filter(reply => reply.status() != 201).map(refusal)
      == List.filled(5, "409 name_taken")
  })
}

test "of two clerks who enter a Turkish name and its capitals at once, exactly one is accepted" {
  with_server(() => {
    (ann, bo) = (add_clerk("ann"), add_clerk("bo"))
    (first, other) = simulate(
      only: [],
      () => tasks.all(() => post_party("Işık", ann), () => post_party("IŞIK", bo)),
    )

    expect [first.status(), other.status()].sorted() == [201, 409]
    expect refusal(if first.status() == 201 { other } else { first }) == "409 name_taken"
  })
}

// A way to get a name: as a new party, or as a party that's there already.
fn ask_for(name: Str, party: Int?) -> Reply {
  if party is some(id) { rename(id, name) } else { post_party(name) }
}

// Party 1 is renamed to Pali Ranch, and party 2 or a new one asks for the same.
const rivals: List<Int?> = [2, none]

test "of a renaming and another request for its name at once, exactly one is accepted" {
  rival = each(rivals)
  with_server(() => {
    _ = (add_party("Mauka"), add_party("Makai"))
    (first, other) = simulate(
      only: [],
      () => tasks.all(() => rename(1, "Pali Ranch"), () => ask_for("PALI RANCH", rival)),
    )

    (accepted, refused) = if first.status() == 200 { (first, other) } else { (other, first) }
    expect refusal(refused) == "409 name_taken"
    expect parties_found("pali") == [accepted.text_at("name")]
  })
}

test "a renaming that found its name free is refused if it's taken before the commit" {
  (rival, spelling) = (each(rivals), each("PALI'S RANCH", "Pali’s Ranch"))
  with_server(() => {
    _ = (add_party("Mauka"), add_party("Makai"))
    overtake(
      "select 1 from party where id = 1 for update",
      () => {
        expect refusal(rename(1, "Pali's Ranch")) == "409 name_taken"
      },
      () => { expect ask_for(spelling, rival).text_at("name") == spelling },
    )

    expect parties_found("pali") == [spelling] and parties_found("mauka") == ["Mauka"]
  })
}

// ## Twins on an older docket

// Neither a new party nor `other` can have this name, even by hand.
fn expect_taken(name: Str, other: Int) {
  expect refusal(post_party(name)) == "409 name_taken"
  expect refusal(rename(other, name)) == "409 name_taken"
  expect refused_by("update party set name_key = lower({name}) where id = {other}")
    == "party_has_one_spelling"
}

test "names on an older docket that now match stay separate, and a search finds them all" {
  seats: Sql =
    "insert into commissioner values (8, 'Ka’i', 'ka’i', false), (9, 'Kaʻi', 'kaʻi', false)"
  with_docket_before_spellings([seats], () => {
    for mark in spellings.apostrophes {
      expect parties_found("O{mark}Neil") == ["O'Neil", "O’Neil"]
      expect refusal(post_party("O{mark}Neil")) == "409 name_taken"
      expect refusal(post_commissioner("Ka{mark}i")) == "409 name_taken"
    }

    _ = (set_sitting(8, true), set_sitting(9, true), declare_in_party(9, 2))
    expect eligible_in(look_up(1)) == ["Ben", "Ka’i", "Kaʻi"]
    expect eligible_in(look_up(2)) == ["Ben", "Ka’i"]
  })
}

test "two such parties keep their names or take free ones, and theirs is taken until both have" {
  with_docket_before_spellings(() => {
    expect rename(1, "O'Neil").status() == 200 and rename(2, "O’Neil").status() == 200
    expect refusal(rename(1, "O'NEIL")) == "409 name_taken"
    expect refusal(rename(2, "O’NEIL")) == "409 name_taken"
    expect parties_found("neil") == ["O'Neil", "O’Neil"]

    expect rename(1, "O'Neil (Hilo)").status() == 200
    expect refusal(post_party("O'Neil")) == "409 name_taken"
    expect rename(2, "O'Neil (Kona)").status() == 200
    expect post_party("O'Neil").status() == 201
    expect refusal(post_party("O’Neil (Kona)")) == "409 name_taken"
  })
}

test "in whatever order three such parties are renamed, each name that one of them has is taken" {
  order = each([1, 2, 3], [1, 3, 2], [2, 1, 3], [2, 3, 1], [3, 1, 2], [3, 2, 1])
  with_docket_before_spellings([third_twin], () => {
    kai = add_party("Kai")
    for party in order {
      expect_taken("O`Neil", kai)
      expect rename(party, "O'Neil {party}").status() == 200
      expect_taken("O`Neil {party}", kai)
    }

    expect rename(kai, "O`Neil").status() == 200
  })
}

test "when two of three twins are renamed at once, the name stays taken for the third" {
  with_docket_before_spellings([third_twin], () => {
    kai = add_party("Kai")
    statuses =
      simulate(only: [], () => tasks.map_index(2, i => rename(i + 1, "O'Neil {i}").status()))
    expect statuses == [200, 200]
    expect_taken("O`Neil", kai)
  })
}

test "Turkish names on an older docket stay separate, and theirs is taken until both give it up" {
  with_docket_before_one_letter_i(() => {
    expect look_up(1).text_at("status") == "withdrawn" and look_up(2).text_at("status") == "open"
    expect positions_in(look_up(1)) == ["Işık support 4-1"]
    expect positions_in(look_up(2)) == ["IŞIK support 4-2"]
    expect eligible_in(look_up(2)) == ["Yıldız", "YILDIZ"]
    for part in ["işik", "isik"] { expect parties_found(part) == ["Işık", "IŞIK"] }
    expect refusal(post_commissioner("Yildiz")) == "409 name_taken"

    lee = with_token("lee", "the token that Lee was issued")
    expect lee.patch("/parties/1", named("Işık")).status() == 200
    expect lee.patch("/parties/2", named("IŞIK")).status() == 200
    for (party, name) in [(1, "Işık (Hilo)"), (2, "Işık (Kona)")] {
      expect refusal(post_party("işik", lee)) == "409 name_taken"
      expect rename(party, name).status() == 200
    }

    expect post_party("işik", lee).status() == 201
  })
}
