// Steps for the scenes, which run the real server beside an empty database.
import json { Json }
import keys { FakeKeys }
import server/db { Schema }
import server/scenarios { Reply, TestClient, anonymous, as_user }
import server/test_db
import ./database
import ./main

const admin_token: Str = "the admin's token for tests"

// The test database accepts any client, so its password is empty.
pub fn fake_keys(token: Str = admin_token) -> FakeKeys {
  FakeKeys.with_keys([("DATABASE_URL", "".bytes), ("ADMIN_TOKEN", token.bytes)])
}

pub fn with_server(scene: fn()) { test_db.run(main.main, database.Migrations.steps, scene) }

pub fn with_token(name: Str, token: Str) -> TestClient {
  as_user(name).with_header("authorization", "Bearer {token}")
}

pub fn admin() -> TestClient { with_token("admin", admin_token) }

pub data Request { method: Text, path: Text, body: Text }

pub fn Request.new(method: Str, path: Str, body: Str = "") -> Request {
  Request { method, path, body }
}

pub fn Request.send(self, client: TestClient) -> Reply { client.call(@method, @path, @body) }

pub fn named(name: Str) -> Text { json.object().put("name", name).finish() }

pub fn add_clerk(name: Str) -> TestClient {
  id = admin().post("/clerks", named(name)).int_at("id")
  with_token(name, admin().post("/clerks/{id}/token", "").text_at("token"))
}

pub fn post_party(name: Str, client: TestClient = admin()) -> Reply {
  client.post("/parties", named(name))
}

pub fn add_party(name: Str) -> Int { post_party(name).int_at("id") }

pub fn rename(party: Int, name: Str) -> Reply { admin().patch("/parties/{party}", named(name)) }

// The names that a search for parties finds.
pub fn parties_found(part: Str) -> List<Text> {
  doc = json.parse(anonymous().get("/parties?name={part.percent_encode()}").body)
  doc.at("items").items().map(party => party.at("name").text())
}

pub fn petition(petitioner: Int, parcels: List<Text>) -> Reply {
  body =
    json.object().put("title", "To urban").put("petitioner", petitioner).put("parcels", parcels)
  admin().post("/petitions", body.finish())
}

// Files a petition by a new party, and returns its case's number.
pub fn add_case(parcels: List<Text>) -> Int {
  petition(add_party("Owner of {parcels.join(", ")}"), parcels).int_at("number")
}

pub fn take_position(party: Int, stance: Str, parcel: Str) -> Reply {
  admin().put("/parcels/{parcel}/positions/{party}", json.object().put("stance", stance).finish())
}

// A case's positions, such as "Kai oppose P-1", in the order that it lists them.
pub fn positions_in(case: Reply) -> List<Text> {
  var lines = List<Text>()
  doc = json.parse(case.body)
  for party in doc.at("parties").items() {
    for held in party.at("positions").items() {
      lines.push("{party.at("name").text()} {held.at("stance").text()} {held.at("parcel").text()}")
    }
  }

  lines
}

// With no parcels, the exhibit concerns all of the case's.
pub fn file_exhibit(case_number: Int, label: Str, title: Str, parcels: List<Text> = []) -> Reply {
  var body = json.object().put("label", label).put("title", title)
  if not parcels.is_empty() { body = body.put("parcels", parcels) }
  admin().post("/cases/{case_number}/exhibits", body.finish())
}

// A case's exhibits, such as "A Survey", in the order that it lists them.
pub fn exhibits_in(case: Reply, field: Str = "exhibits") -> List<Text> {
  doc = json.parse(case.body)
  doc.at(field).items().map(exhibit => "{exhibit.at("label").text()} {exhibit.at("title").text()}")
}

pub fn consolidate(cases: List<Int>) -> Reply {
  admin().post("/consolidations", json.object().put("cases", cases).finish())
}

pub fn sever(case_number: Int, parcels: List<Text>) -> Reply {
  admin().post("/cases/{case_number}/severances", json.object().put("parcels", parcels).finish())
}

pub data Motion is Json {
  parcels: List<Text>? = none,
  aye: List<Int> = [],
  no: List<Int> = [],
  abstain: List<Int> = [],
}

pub fn decide(case_number: Int, motions: List<Motion>) -> Reply {
  admin().post("/cases/{case_number}/decision", json.object().put("motions", motions).finish())
}

pub fn withdraw_case(case_number: Int, reason: Str = "Sale fell through") -> Reply {
  admin().post("/cases/{case_number}/withdrawal", json.object().put("reason", reason).finish())
}

pub fn look_up(case_number: Int) -> Reply { anonymous().get("/cases/{case_number}") }

// The numbers of the cases that have a status.
pub fn listed_as(status: Str) -> List<Int> {
  doc = json.parse(anonymous().get("/cases?status={status}").body)
  doc.at("items").items().map(heading => heading.at("number").int())
}

pub fn now_in(parcel: Str) -> Int { anonymous().get("/parcels/{parcel}").int_at("now_in") }

pub fn post_commissioner(name: Str) -> Reply { admin().post("/commissioners", named(name)) }

// Appoints commissioners, whose ids count from 1, and sets the quorum.
pub fn seat_commission(names: [Str], quorum: Int) {
  for name in names { expect post_commissioner(name).status() == 201 }

  expect set_quorum(quorum).status() == 204
}

pub fn set_quorum(quorum: Int) -> Reply {
  admin().put("/quorum", json.object().put("quorum", quorum).finish())
}

pub fn set_sitting(commissioner: Int, is_sitting: Bool) -> Reply {
  body = json.object().put("is_sitting", is_sitting).finish()
  admin().patch("/commissioners/{commissioner}", body)
}

pub fn declare_in_parcel(commissioner: Int, parcel: Str) -> Reply {
  body = json.object().put("parcel", parcel).put("nature", "Owns it").finish()
  admin().post("/commissioners/{commissioner}/interests", body)
}

pub fn declare_in_party(commissioner: Int, party: Int) -> Reply {
  body = json.object().put("party", party).put("nature", "Works for it").finish()
  admin().post("/commissioners/{commissioner}/interests", body)
}

pub fn withdraw_interest(commissioner: Int, id: Int) -> Reply {
  admin().delete("/commissioners/{commissioner}/interests/{id}")
}

// The names of those who can decide a case.
pub fn eligible_in(case: Reply) -> List<Text> {
  doc = json.parse(case.body)
  doc.at("panel").at("eligible").items().map(member => member.at("name").text())
}

pub fn recused_in(case: Reply) -> List<Text> {
  doc = json.parse(case.body)
  doc.at("panel").at("recused").items().map(recusal => recusal.at("commissioner").at("name").text())
}

// A refusal's status and code, such as "409 name_taken".
pub fn refusal(reply: Reply) -> Text { "{reply.status()} {reply.text_at("code")}" }
