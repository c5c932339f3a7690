// Renaming a party. names.tests has which names are free.
import keys
import server/scenarios { anonymous, kill, start }
import ../helpers {
  Motion, add_clerk, add_party, admin, consolidate, decide, declare_in_party, eligible_in, look_up,
  named, parties_found, petition, positions_in, post_party, recused_in, refusal, rename,
  seat_commission, sever, take_position, with_server, withdraw_case,
}
import ./support/by_hand { refused_by }
import ./support/older_dockets { with_docket_before_renaming }
import ./support/races { overtake }
import ./support/set_ups { approve_both, set_up_for_vote }

with scenarios
with Keys, keys.KeyChecks = helpers.fake_keys()

// Parties M, H and K are 1 to 3. M has case 1, where K opposes 4-1, and H has case 2. Ana works
// for M.
fn set_up_mistyped_name() {
  seat_commission(["Ana", "Ben", "Cy"], quorum: 2)
  _ = (add_party("Mauka Frams"), add_party("Makai Homes"), add_party("Kai O'Neil"))
  _ = (petition(1, ["4-1", "4-2"]), petition(2, ["4-3"]))
  _ = (take_position(3, "oppose", "4-1"), declare_in_party(1, 1))
}

test "a renamed party keeps its positions and interests, and is only found by its new name" {
  with_server(() => {
    set_up_mistyped_name()
    renamed = add_clerk("ann").patch("/parties/1", named("Mauka Farms"))
    expect renamed.status() == 200 and renamed.body == `{"id":1,"name":"Mauka Farms"}`
    if each(false, true) {
      kill()
      start([])
    }

    x = look_up(1)
    expect positions_in(x)
      == ["Mauka Farms support 4-1", "Mauka Farms support 4-2", "Kai O'Neil oppose 4-1"]
    expect x.json_at("parties.0.positions.{each(0, 1)}.is_petitioner") == "true"
    expect x.int_at("parties.0.id") == 1 and recused_in(x) == ["Ana"]
    expect parties_found("farms") == ["Mauka Farms"] and parties_found("frams").is_empty()
    expect anonymous().get("/parties").int_at("items.size") == 3
  })
}

test "a renaming is refused for the first thing that's wrong with it, and changes nothing" {
  with_server(() => {
    set_up_mistyped_name()
    _ = rename(1, "Mauka Farms")
    before = anonymous().get("/parties").body
    for taken in ["mauka  FARMS", "Kai O’Neil"] {
      expect refusal(rename(2, taken)) == "409 name_taken"
    }

    for party in [2, 999] {
      expect admin().patch("/parties/{party}", "\{}").status() == 400
      for bad in ["", " ", "Mauka\nFarms", "x".repeat(201)] {
        expect rename(party, bad).status() == 400
      }
    }

    expect anonymous().patch("/parties/2", named("Makai Estates")).status() == 401
    expect rename(999, "Mauka Farms").status() == 404
    expect anonymous().get("/parties").body == before
    expect rename(2, "x".repeat(200)).status() == 200
  })
}

test "a party may respell its name, a former name is free, and later cases show the new ones" {
  with_server(() => {
    set_up_mistyped_name()
    _ = rename(1, "Mauka Farms")
    for own in ["Kai O'Neil", "KAI OʻNEIL"] {
      renamed = rename(3, own)
      expect renamed.status() == 200 and renamed.text_at("name") == own
    }

    expect look_up(1).text_at("parties.1.name") == "KAI OʻNEIL"
    expect parties_found("o'neil") == ["KAI OʻNEIL"]
    expect refusal(post_party("Kai O'Neil")) == "409 name_taken"

    newcomer = add_party("Mauka Frams")
    expect newcomer > 3 and eligible_in(petition(newcomer, ["5-1"])) == ["Ana", "Ben", "Cy"]
    expect refusal(rename(1, "Mauka Frams")) == "409 name_taken"

    expect rename(2, "Makai Estates").status() == 200
    for joined in [admin().get("/consolidations/preview?cases=1&cases=2"), consolidate([1, 2])] {
      expect [0, 1, 2].map(at => joined.text_at("parties.{at}.name"))
        == ["Mauka Farms", "Makai Estates", "KAI OʻNEIL"]
      expect recused_in(joined) == ["Ana"]
    }

    expect positions_in(sever(4, ["4-3"])) == ["Makai Estates support 4-3"]
    expect refusal(take_position(2, "oppose", "4-3")) == "409 is_petitioner"
  })
}

test "a commissioner can't be renamed" {
  with_server(() => {
    seat_commission(["Ana"], quorum: 1)
    expect admin().patch("/commissioners/1", `{"is_sitting":true,"name":"Anna"}`).status() == 400
  })
}

// ## The names that an ended case keeps

test "each ended case keeps the name that its party then had, which is still free" {
  with_server(() => {
    set_up_mistyped_name()
    _ = sever(1, ["4-2"])
    decided = decide(1, [Motion { aye: [2, 3] }]).body
    expect rename(1, "Mauka Farms").status() == 200
    withdrawn = withdraw_case(3)
    expect positions_in(withdrawn) == ["Mauka Farms support 4-2"]

    expect rename(1, "Mauka Ranch").status() == 200 and rename(3, "Mauka Frams").status() == 200
    expect positions_in(petition(1, ["4-1"])) == ["Mauka Ranch support 4-1"]
    expect look_up(1).body == decided and look_up(3).body == withdrawn.body
    expect parties_found("farms").is_empty()
  })
}

test "the cases that had ended on an older docket keep their parties' names" {
  with_docket_before_renaming(() => {
    expect refused_by("update party set name = upper(name)") is none
    expect positions_in(look_up(1)) == ["Mauka support 4-1", "Kai oppose 4-1"]
    expect positions_in(look_up(2)) == ["MAUKA support 4-2", "LANI oppose 4-2"]
    expect positions_in(look_up(3)) == ["Lani support 4-1"]
  })
}

test "a case ends with the name that its party has at the commit" {
  is_decided = each(true, false)
  with_server(() => {
    set_up_for_vote()
    overtake(
      "lock table ending in share mode",
      () => {
        ended = if is_decided { approve_both() } else { withdraw_case(4) }
        expect ended.text_at("parties.0.name") == "OWNER OF P-1"
      },
      () => { expect rename(1, "OWNER OF P-1").status() == 200 },
    )
  })
}

test "a renaming that the end of a case overtakes is accepted, and leaves that case alone" {
  with_server(() => {
    set_up_for_vote()
    before = look_up(4).json_at("parties")
    overtake(
      "lock table party in share mode",
      () => { expect rename(1, "Lani").status() == 200 },
      () => { expect approve_both().json_at("parties") == before },
    )

    expect look_up(4).json_at("parties") == before and parties_found("lani") == ["Lani"]
  })
}
