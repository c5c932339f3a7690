// Writes that are sent again with the same idempotency key.
import keys
import server/scenarios { anonymous, kill, move_clock, start }
import server/test_db
import ../helpers {
  add_clerk, admin, exhibits_in, look_up, named, now_in, post_party, refusal, with_server,
  with_token,
}
import ./support/set_ups {
  clerk_writes, docket_sizes, set_up_for_vote, set_up_for_writes, set_up_three_cases,
}

with scenarios
with Keys, keys.KeyChecks = helpers.fake_keys()

test "a clerk's write that's repeated with its key gets the same reply, and isn't done twice" {
  write = each(clerk_writes)
  with_server(() => {
    set_up_for_writes()
    ann = add_clerk("ann").with_header("idempotency-key", "once")
    first = write.request.send(ann)
    done = test_db.rows(docket_sizes)
    again = write.request.send(ann)
    expect first.status() == write.status and again.status() == write.status
    expect again.body == first.body
    expect test_db.rows(docket_sizes) == done
  })
}

test "a request for a token that's repeated with its key gets another, and only that one works" {
  with_server(() => {
    _ = add_clerk("ann")
    client = admin().with_header("idempotency-key", "token-for-ann")
    replies = [1, 2].map(_ => client.post("/clerks/1/token", ""))
    expect replies.all(reply => reply.status() == 201)
    tokens = replies.map(reply => reply.text_at("token"))
    expect tokens[0] != tokens[1]
    expect tokens.map(token => post_party("Kai", with_token("ann", token)).status()) == [401, 201]
  })
}

test "a key lasts for 24 hours from its first use" {
  with_server(() => {
    client = admin().with_header("idempotency-key", "add-ann")
    expect client.post("/clerks", named("ann")).int_at("id") == 1
    move_clock(24h - 1m)
    expect client.post("/clerks", named("ann")).int_at("id") == 1
    expect refusal(client.post("/clerks", named("bo"))) == "409 key_reused"
    move_clock(2m)
    expect client.post("/clerks", named("ann")).int_at("id") == 2
  })
}

// ## After a crash or a lost reply

test "whatever fails, a consolidation that's sent again with its key happens once, and whole" {
  set_time_limit(5m)
  with_server(() => {
    set_up_three_cases()
    client = admin().with_header("idempotency-key", "join-1-2")
    _ = simulate(() => client.post("/consolidations", `{"cases":[1,2]}`))

    joined = client.post("/consolidations", `{"cases":[1,2]}`)
    expect joined.status() == 201 and joined.json_at("parcels") == `["P-1","P-2"]`
    expect exhibits_in(joined) == ["A@1 Deed to P-1", "A@2 Deed to P-2"]

    kill()
    start([])
    expect look_up(now_in("P-1")).body == joined.body
    expect anonymous().get("/cases").int_at("items.size") == 4
  })
}

test "whatever fails, a decision that's sent again with its key is recorded once, and whole" {
  set_time_limit(5m)
  with_server(() => {
    set_up_for_vote()
    client = admin().with_header("idempotency-key", "decide-4")
    body = `{"motions":[{"parcels":["P-1"],"aye":[1,2]},{"parcels":["P-2"],"no":[1,2]}]}`
    _ = simulate(() => client.post("/cases/4/decision", body))

    decided = client.post("/cases/4/decision", body)
    expect decided.status() == 201 and decided.int_at("motions.size") == 2
    expect anonymous().get("/parcels/P-2").json_at("outcomes") == `[{"case":4,"outcome":"denied"}]`
  })
}
