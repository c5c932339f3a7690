// Clerks' tokens, and who may use which route.
import keys
import tasks
import server/scenarios { anonymous }
import server/test_db
import ../helpers {
  add_case, add_clerk, admin, look_up, named, post_party, refusal, with_server, with_token,
}
import ./support/races { hold_up_writes, later }
import ./support/set_ups { clerk_writes, docket_sizes, set_up_for_writes, set_up_three_cases }

with scenarios
with Keys, keys.KeyChecks = helpers.fake_keys()

// ## Who may do what

test "only the admin hands out tokens, and one that's replaced or revoked stops working" {
  with_server(() => {
    (ann, bo) = (add_clerk("ann"), add_clerk("bo"))
    expect post_party("Mauka Farms", ann).status() == 201
    expect ann.post("/clerks/2/token", "").status() == 403 and ann.get("/clerks").status() == 403

    expect admin().post("/clerks/1/token", "").status() == 201
    expect admin().delete("/clerks/2/token").status() == 204
    expect post_party("Makai Homes", each(ann, bo)).status() == 401
    expect admin().get("/clerks").json_at("items.1") == `{"id":2,"name":"bo","has_token":false}`
  })
}

// The helpers all act as the admin, so they wouldn't notice a route that turned clerks away.
test "a clerk can do all of the docket's work, but can't manage other clerks" {
  with_server(() => {
    set_up_three_cases()
    clerk = add_clerk("ann")
    for (path, body) in [
      ("/parties", `{"name":"Kai"}`),
      ("/petitions", `{"title":"To urban","petitioner":4,"parcels":["P-4"]}`),
      ("/cases/4/exhibits", `{"label":"A","title":"Deed"}`),
      ("/consolidations", `{"cases":[1,4]}`),
      ("/cases/5/severances", `{"parcels":["P-4"]}`),
      ("/cases/6/withdrawal", `{"reason":"Sold"}`),
      ("/commissioners/1/interests", `{"parcel":"P-4","nature":"Owns it"}`),
    ] {
      expect clerk.post(path, body).status() == 201
    }

    expect clerk.put("/parcels/P-1/positions/4", `{"stance":"oppose"}`).status() == 204
    for path in ["/parcels/P-1/positions/4", "/commissioners/1/interests/1"] {
      expect clerk.delete(path).status() == 204
    }

    expect clerk.post("/cases/5/decision", `{"motions":[{"aye":[1,2]}]}`).status() == 201
    expect clerk.post("/clerks", named("bo")).status() == 403
    expect clerk.delete("/clerks/1/token").status() == 403
  })
}

test "the public can't change anything" {
  with_server(() => {
    set_up_three_cases()
    for client in [anonymous(), with_token("stranger", "a token that was never issued")] {
      for path in [
        "/clerks", "/clerks/1/token", "/parties", "/petitions", "/consolidations",
        "/cases/1/severances", "/cases/1/exhibits", "/commissioners", "/commissioners/1/interests",
        "/cases/1/decision", "/cases/1/withdrawal",
      ] {
        expect client.post(path, `{}`).status() == 401
      }

      for path in ["/quorum", "/parcels/P-1/positions/2"] {
        expect client.put(path, `{}`).status() == 401
      }

      for path in ["/clerks/1/token", "/parcels/P-1/positions/2", "/commissioners/1/interests/1"] {
        expect client.delete(path).status() == 401
      }

      for path in ["/commissioners/1", "/parties/1"] {
        expect client.patch(path, `{}`).status() == 401
      }
    }
  })
}

test "a clerk's writes are all saved if they're sent at once" {
  with_server(() => {
    (ann, _) = (add_clerk("ann"), add_case(["P-1"]))
    statuses = tasks.map_index(8, i => {
      ann.post("/cases/1/exhibits", `{"title":"Deed","label":"N"}`.replace("N", "{i}")).status()
    })

    expect statuses.all(status => status == 201) and look_up(1).int_at("exhibits.size") == 8
  })
}

test "two clerks may share a name, and a token can be revoked that was never issued" {
  with_server(() => {
    for id in [1, 2] {
      expect admin().post("/clerks", named("Lee")).int_at("id") == id
    }

    for _ in 0..2 { expect admin().delete("/clerks/1/token").status() == 204 }
  })
}

test "an unknown clerk has no token to issue or revoke" {
  with_server(() => {
    expect admin().call(each("POST", "DELETE"), "/clerks/9/token", "").status() == 404
  })
}

// ## Races with the end of a token

// Revokes or replaces the first clerk's token, and returns the docket as the admin then finds it.
fn end_token(method: Str) -> List<List<Text?>> {
  status = admin().call(method, "/clerks/1/token", "").status()
  expect status == if method == "DELETE" { 204 } else { 201 }
  test_db.rows(docket_sizes)
}

test "no write that's still being sent when its token ends is saved" {
  write = each(clerk_writes.filter(one => not one.request.body.is_empty()))
  ending = each("DELETE", "POST")
  with_server(() => {
    set_up_for_writes()
    (ann, before) = (add_clerk("ann").with_slow_body(2s), test_db.rows(docket_sizes))
    (late, found) =
      tasks.all(() => write.request.send(ann), () => later(1s, () => end_token(ending)))
    expect late.status() == 401 and found == before and test_db.rows(docket_sizes) == before
  })
}

test "a write that's under way is saved before the admin is told that its token has ended" {
  write = each(clerk_writes)
  ending = each("DELETE", "POST")
  with_server(() => {
    set_up_for_writes()
    (ann, before) = (add_clerk("ann"), test_db.rows(docket_sizes))
    (_, held, found) = tasks.all(
      () => hold_up_writes(),
      () => later(500ms, () => write.request.send(ann)),
      () => later(1500ms, () => end_token(ending)),
    )

    expect found != before and test_db.rows(docket_sizes) == found

    // A clerk whose token ends just as a case is opened is told so, but isn't shown the case.
    expect held.status() == write.status or refusal(held) == "409 already_done"
  })
}

test "a clerk can't put off the end of their token by overlapping their writes" {
  with_server(() => {
    ann = add_clerk("ann")
    (_, first, _, second) = tasks.all(
      () => hold_up_writes(),
      () => later(500ms, () => post_party("Kai", ann)),
      () => later(1s, () => end_token("DELETE")),
      () => later(1500ms, () => post_party("Lani", ann)),
    )

    expect first.status() == 201 and second.status() == 401
  })
}
