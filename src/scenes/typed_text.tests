// What may be typed as a name, a search, a title, a nature or a reason.
import json
import keys
import server/scenarios { anonymous }
import server/test_db
import ../helpers { Request, add_party, admin, post_party, refusal, rename, with_server }
import ../spellings
import ./support/set_ups { docket_sizes, set_up_for_writes }

with scenarios
with Keys, keys.KeyChecks = helpers.fake_keys()

test "a name that ends in a direction mark is refused for that, but one with a zero-width space isn't" {
  with_server(() => {
    (kai, pasted) = (add_party("Kai"), "Pali Ranch\u{200e}")
    titled = json.object().put("title", pasted).put("petitioner", kai).put("parcels", ["4-1"])
    before = test_db.rows(docket_sizes)
    for reply in [
      post_party(pasted),
      rename(kai, pasted),
      anonymous().get("/parties?name={pasted.percent_encode()}"),
      admin().post("/petitions", titled.finish()),
    ] {
      expect reply.status() == 400 and reply.text_at("error").contains("direction marks")
    }

    expect test_db.rows(docket_sizes) == before
    expect post_party("Pali Ranch\u{200b}").status() == 201
    expect refusal(post_party("Pali Ranch")) == "409 name_taken"
  })
}

test "a name that's too long and has a direction mark is refused for the mark" {
  with_server(() => {
    refused = post_party("{"x".repeat(201)}\u{200e}")
    expect refused.status() == 400 and refused.text_at("error").contains("direction marks")
    expect not refused.text_at("error").contains("200")
  })
}

// Each place where a name, a title, a nature or a reason is typed. TEXT stands for it.
const typed_fields: List<Request> = [
  Request("POST", "/parties", `{"name":TEXT}`),
  Request("PATCH", "/parties/1", `{"name":TEXT}`),
  Request("GET", "/parties?name=TEXT"),
  Request("POST", "/commissioners", `{"name":TEXT}`),
  Request("POST", "/clerks", `{"name":TEXT}`),
  Request("POST", "/petitions", `{"title":TEXT,"petitioner":1,"parcels":["P-9"]}`),
  Request("POST", "/cases/1/exhibits", `{"label":"B","title":TEXT}`),
  Request("POST", "/consolidations", `{"cases":[1,2],"title":TEXT}`),
  Request("POST", "/cases/4/severances", `{"parcels":["P-4"],"title":TEXT}`),
  Request("POST", "/commissioners/1/interests", `{"parcel":"P-1","nature":TEXT}`),
  Request("POST", "/cases/4/withdrawal", `{"reason":TEXT}`),
]

fn reason_for_refusing(field: Request, text: Str) -> Text {
  reply = admin().call(
    field.method,
    field.path.replace("TEXT", text.percent_encode()),
    field.body.replace("TEXT", json.quote(text)),
  )
  expect reply.status() == 400
  reply.text_at("error")
}

test "whatever is typed, a refusal names the rule that it broke, and not one that it kept" {
  field = each(typed_fields)
  with_server(() => {
    set_up_for_writes()
    for mark in spellings.controls_and_direction_marks() {
      for text in [mark, "Pali{mark}Ranch", "Pali Ranch{mark}"] {
        reason = reason_for_refusing(field, text)
        expect reason.contains("direction marks and control characters aren't allowed")
        expect not reason.contains("200")
      }
    }

    for text in [" ", "\u{200b}", "x".repeat(201)] {
      expect reason_for_refusing(field, text).ends_with(" must be one line of 1 to 200 characters")
    }
  })
}
