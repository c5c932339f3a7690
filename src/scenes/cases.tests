// Looking up and listing cases.
import keys
import server/scenarios { anonymous, wait }
import ../helpers {
  add_case, admin, consolidate, file_exhibit, look_up, refusal, seat_commission, sever, with_server,
}

with scenarios
with Keys, keys.KeyChecks = helpers.fake_keys()

test "a case has the title that its clerk gave it, and the time at which it was opened" {
  with_server(() => {
    seat_commission(["Ana"], quorum: 1)
    _ = (add_case(["P-1"]), add_case(["P-2"]))
    wait(24h)
    _ = admin().post("/consolidations", `{"cases":[1,2],"title":"Both"}`)
    _ = admin().post("/cases/3/severances", `{"parcels":["P-2"],"title":"Shore"}`)
    expect [1, 3, 4].map(number => look_up(number).text_at("title"))
      == ["To urban", "Both", "Shore"]
    expect look_up(1).text_at("opened_at").starts_with("2027-03-01T09:00")
    expect look_up(3).text_at("opened_at").starts_with("2027-03-02T09:00")
  })
}

test "a former case shows where its parcels went, and can't be changed" {
  with_server(() => {
    seat_commission(["Ana"], quorum: 1)
    _ = (add_case(["P-1", "P-2", "P-3"]), add_case(["Q-1"]))
    _ = (sever(1, ["P-1"]), consolidate([1, 2]), sever(4, ["P-3"]))

    former = look_up(1)
    expect former.text_at("status") == "consolidated" and former.int_at("consolidated_into") == 4
    expect former.json_at("parcels") == "[]" and former.json_at("panel") == "null"
    expect former.json_at("former_parcels.0") == `{"parcel":"P-1","went_to":3,"now_in":3}`
    expect former.json_at("former_parcels.1") == `{"parcel":"P-2","went_to":4,"now_in":4}`
    expect former.json_at("former_parcels.2") == `{"parcel":"P-3","went_to":4,"now_in":5}`

    expect refusal(consolidate([1, 3])) == "409 case_closed"
    expect refusal(sever(1, ["P-2"])) == "409 case_closed"
    expect refusal(file_exhibit(1, "A", "Survey")) == "409 case_closed"
    expect consolidate([3, 9]).status() == 404
    expect consolidate([3, 3]).status() == 400 and consolidate([3]).status() == 400
  })
}

test "anyone can page through the cases, or just the open ones" {
  with_server(() => {
    seat_commission(["Ana"], quorum: 1)
    _ = (add_case(["P-1"]), add_case(["P-2"]), add_case(["P-3"]), consolidate([1, 3]))
    expect anonymous().get("/cases").int_at("items.size") == 4
    expect anonymous().get("/cases?status=consolidated").int_at("items.1.number") == 3

    first = anonymous().get("/cases?status=open&limit=1")
    rest = anonymous().get("/cases?status=open&after={first.text_at("next")}")
    expect first.int_at("items.0.number") == 2
    expect rest.int_at("items.size") == 1 and rest.int_at("items.0.number") == 4
  })
}

test "a list of cases refuses an unknown status, a page of the wrong size and a made-up place" {
  with_server(() => {
    for query in ["status=closed", "limit=0", "limit=101", "after=x"] {
      expect anonymous().get("/cases?{query}").status() == 400
    }
  })
}
