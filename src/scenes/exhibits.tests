// Exhibits and their labels.
import json
import keys
import sql
import tasks
import server/scenarios { anonymous }
import ../helpers {
  add_case, consolidate, exhibits_in, file_exhibit, look_up, now_in, refusal, seat_commission,
  sever, with_server,
}
import ./support/by_hand { open_by_hand, refused_by }
import ./support/set_ups { set_up_three_cases }

with scenarios
with Keys, keys.KeyChecks = helpers.fake_keys()

// ## Filing and finding

test "an exhibit concerns the parcels that are named, or else all of its case's" {
  with_server(() => {
    (case, _) = (add_case(["P-1", "P-2"]), add_case(["P-3"]))
    expect file_exhibit(case, "a", "Survey").body == `{"id":1,"label":"A","title":"Survey"}`
    expect file_exhibit(case, "B", "Deed", ["P-2"]).status() == 201
    expect refusal(file_exhibit(case, "C", "Deed", ["P-2", "P-3"])) == "409 not_in_case"
    expect file_exhibit(case, "C@2", "Deed").status() == 400
    expect file_exhibit(9, "C", "Deed").status() == 404

    expect exhibits_in(look_up(case)) == ["A Survey", "B Deed"]
    expect anonymous().get("/exhibits/1").json_at("parcels") == `["P-1","P-2"]`
    expect anonymous().get("/cases/{case}/exhibits/b").json_at("parcels") == `["P-2"]`
  })
}

test "a label is used once in a case, even by two clerks at once, and may be used in another" {
  with_server(() => {
    (first, second) = (add_case(["P-1"]), add_case(["P-2"]))
    statuses = tasks.map_index(2, i => file_exhibit(first, "A", "Survey {i}").status())
    expect statuses.sorted() == [201, 409]
    expect refusal(file_exhibit(first, "a", "Deed")) == "409 label_taken"
    expect file_exhibit(second, "A", "Deed").status() == 201

    expect anonymous().get("/exhibits?label=a").int_at("items.size") == 2
    narrowed = anonymous().get("/exhibits?label=a&case={second}")
    expect narrowed.int_at("items.size") == 1 and narrowed.text_at("items.0.title") == "Deed"
  })
}

test "a search matches the whole label" {
  with_server(() => {
    case = add_case(["P-1"])
    for label in ["A", "A-1", "BA"] { _ = file_exhibit(case, label, "Filed as {label}") }
    found = anonymous().get("/exhibits?label=A")
    expect found.int_at("items.size") == 1 and found.text_at("items.0.title") == "Filed as A"
  })
}

test "an unknown exhibit isn't found, and a search needs a label" {
  with_server(() => {
    expect anonymous().get("/exhibits/9").status() == 404
    expect anonymous().get("/exhibits").status() == 400
  })
}

// ## When parcels move

test "a label that left with a parcel still finds its exhibit, and isn't given to another" {
  with_server(() => {
    case = add_case(["P-1", "P-2"])
    _ = (file_exhibit(case, "A", "Deed", ["P-2"]), sever(case, ["P-2"]))
    expect refusal(file_exhibit(case, "A", "Survey")) == "409 label_taken"
    expect anonymous().get("/cases/{case}/exhibits/A").json_at("labels")
      == `[{"case":1,"label":"A","is_current":false},{"case":2,"label":"A","is_current":true}]`
  })
}

test "exhibits whose labels clash get new ones, and the former labels still find them" {
  with_server(() => {
    seat_commission(["Ana"], quorum: 1)
    _ = (add_case(["P-1"]), add_case(["P-2"]))
    _ = (file_exhibit(1, "A", "Survey"), file_exhibit(2, "A", "Deed"), file_exhibit(2, "B", "Map"))
    expect exhibits_in(consolidate([1, 2])) == ["A@1 Survey", "A@2 Deed", "B Map"]

    cited = anonymous().get("/cases/2/exhibits/A")
    expect cited.json_at("labels")
      == `[{"case":2,"label":"A","is_current":false},{"case":3,"label":"A@2","is_current":true}]`
    expect anonymous().get("/cases/3/exhibits/a@2").body == cited.body
    expect anonymous().get("/exhibits?label=A&case=3").int_at("items.size") == 2
    expect exhibits_in(look_up(1), "former_exhibits") == ["A Survey"]
  })
}

test "a case only finds the labels that it gave, and may give out the plain one after a clash" {
  with_server(() => {
    seat_commission(["Ana", "Ben"], quorum: 2)
    _ = (add_case(["4-1"]), add_case(["4-2"]))
    _ = (file_exhibit(1, "A", "Survey"), file_exhibit(2, "A", "Deed"), consolidate([1, 2]))
    for path in ["/cases/3/exhibits/A", "/cases/1/exhibits/A@1"] {
      expect anonymous().get(path).status() == 404
    }

    expect file_exhibit(3, "A", "Map").status() == 201
    expect anonymous().get("/cases/3/exhibits/A").text_at("title") == "Map"
    found = json.parse(anonymous().get("/exhibits?label=A&case=3").body)
    expect found.at("items").items().map(one => one.at("title").text()) == ["Survey", "Deed", "Map"]
  })
}

test "an exhibit that both halves of a severed case kept is there once when they're rejoined" {
  with_server(() => {
    seat_commission(["Ana"], quorum: 1)
    _ = (file_exhibit(add_case(["P-1", "P-2"]), "A", "Survey"), sever(1, ["P-2"]))
    _ = (file_exhibit(1, "B", "Deed"), file_exhibit(2, "B", "Map"))
    expect exhibits_in(consolidate([1, 2])) == ["A Survey", "B@1 Deed", "B@2 Map"]
  })
}

test "a label that an exhibit left behind in one of the cases doesn't come back" {
  with_server(() => {
    seat_commission(["Ana"], quorum: 1)
    _ = (add_case(["P-1", "P-2"]), add_case(["P-3"]))
    _ = (file_exhibit(1, "A", "Deed", ["P-2"]), file_exhibit(2, "A", "Survey"))
    _ = (sever(1, ["P-2"]), consolidate([2, 3]))

    // Case 1 lists the deed as its former A.
    expect exhibits_in(consolidate([1, 4])) == ["A@1 Deed", "A@2 Survey"]
    expect anonymous().get("/cases/1/exhibits/A").text_at("title") == "Deed"
  })
}

test "a label that an exhibit left behind doesn't clash with a current one" {
  with_server(() => {
    seat_commission(["Ana"], quorum: 1)
    _ = (add_case(["P-1", "P-2"]), add_case(["P-3"]))
    _ = (file_exhibit(1, "A", "Deed", ["P-2"]), file_exhibit(2, "A", "Survey"))
    _ = (sever(1, ["P-2"]), consolidate([2, 3]), file_exhibit(4, "A", "Map"))
    expect exhibits_in(consolidate([1, 4])) == ["A@1 Deed", "A@2 Survey", "A Map"]
  })
}

test "an exhibit that's filed during a consolidation is carried along or refused" {
  with_server(() => {
    set_up_three_cases()
    statuses = simulate(only: [], () => tasks.map_index(2, i => {
      if i == 0 { consolidate([1, 2]).status() } else { file_exhibit(1, "B", "Map").status() }
    }))

    is_carried = exhibits_in(look_up(now_in("P-1"))).has("B Map")
    expect statuses == [201, if is_carried { 201 } else { 409 }]
  })
}

// ## The database's rules

test "the database keeps labels unique, and never loses one" {
  with_server(() => {
    _ = (
      file_exhibit(add_case(["P-1"]), "A", "Survey"),
      file_exhibit(add_case(["P-2"]), "B", "Deed"),
    )
    expect refused_by("insert into exhibit_label values (1, 2, 'A')") == "label_is_unique_in_case"
    expect refused_by("update exhibit_label set label = 'C'") == "label_is_final"
    expect refused_by("delete from exhibit_label") == "label_is_kept"
    expect refused_by("insert into exhibit_label values (1, 2, 'B')") is none
  })
}

test "the database only gives an exhibit the label that it was filed as, plain or qualified" {
  with_server(() => {
    _ = (file_exhibit(add_case(["P-1"]), "A", "Survey"), add_case(["P-2"]))
    for label in ["B", "a", "A@2", "B@1", "A@01"] {
      expect refused_by("insert into exhibit_label values (2, 1, {label})") == "label_is_as_filed"
    }

    for label in ["A@1", "a", ""] {
      expect refused_by("insert into exhibit values (9, 'Deed', 1, {label})")
        == "exhibit_is_filed_plain"
    }

    expect refused_by("insert into exhibit_label values (2, 1, 'A@1')") is none
    expect file_exhibit(1, "p-1.2:{"3".repeat(34)}", "Deed").status() == 201
  })
}

test "the database won't change an exhibit's parcels, or where and how it was filed" {
  with_server(() => {
    _ = (add_case(["P-1", "P-2", "P-3"]), add_case(["Q-1"]))
    _ = file_exhibit(1, "A", "Deed", ["P-1", "P-2"])
    expect refused_by("insert into exhibit_parcel values (1, 'P-3')")
      == "concern_is_filed_with_exhibit"
    expect refused_by("update exhibit_parcel set parcel = 'P-3' where parcel = 'P-2'")
      == "concern_is_final"
    expect refused_by("delete from exhibit_parcel where parcel = 'P-2'") == "concern_is_kept"

    expect refused_by("update exhibit set filed_in = 2") == "filing_is_final"
    expect refused_by("update exhibit set filed_as = 'B'") == "filing_is_final"
    expect refused_by("update exhibit set filed_at = now()") == "filing_is_final"
    expect refused_by("update exhibit set title = 'Warranty deed'") is none
  })
}

// Files an exhibit in case 1.
fn file_by_hand(parcels: List<Text>, labeled_in: Int) -> sql.Statement {
  """
    with filed as (insert into exhibit values (9, 'Deed', 1, 'A')),
      labeled as (insert into exhibit_label values ({labeled_in}, 9, 'A'))
    insert into exhibit_parcel select 9, unnest({parcels}::text[])
    """
}

test "the database only takes an exhibit that's labeled in the case that has all of its parcels" {
  with_server(() => {
    _ = (add_case(["P-1", "P-2"]), sever(1, ["P-2"]))
    for statement in [
      file_by_hand([], labeled_in: 1),
      file_by_hand(["P-1", "P-2"], labeled_in: 1),
      file_by_hand(["P-1"], labeled_in: 2),
    ] {
      expect refused_by(statement) == "exhibit_starts_in_open_case"
    }

    expect refused_by(file_by_hand(["P-1"], labeled_in: 1)) is none
  })
}

test "the database won't move a parcel without its exhibits" {
  with_server(() => {
    _ = (add_case(["P-1", "P-2"]), add_case(["P-3"]), file_exhibit(1, "A", "Deed", ["P-1"]))
    expect refused_by(open_by_hand("severance", ["P-1"])) == "exhibits_come_with_round"
    expect refused_by(open_by_hand("severance", ["P-2"])) is none
  })
}
