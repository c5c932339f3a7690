// The settings that the server needs before it starts.
import keys { FakeKeys }
import server/db { Schema }
import server/scenarios { run_command }
import server/test_db
import ../database
import ../helpers { with_server, with_token }
import ../main

with scenarios

fn expect_refusal_to_start() {
  test_db.run(main.main, database.Migrations.steps, autostart: false, () => {
    ended = run_command("")
    expect ended.exit_code == 2 and ended.stderr.contains("ADMIN_TOKEN")
  })
}

test "the server won't start without an admin's token"
    with Keys, keys.KeyChecks = FakeKeys.with_keys([("DATABASE_URL", "".bytes)]) {
  expect_refusal_to_start()
}

test "the server won't start with an admin's token of 15 bytes"
    with Keys, keys.KeyChecks = helpers.fake_keys("x".repeat(15)) {
  expect_refusal_to_start()
}

test "the server starts with an admin's token of 16 bytes"
    with Keys, keys.KeyChecks = helpers.fake_keys("x".repeat(16)) {
  with_server(() => {
    expect with_token("admin", "x".repeat(16)).get("/clerks").status() == 200
  })
}
