// The limits on a request's body and on a case. test/largest.py fills a case to each of its own.
import keys
import server/scenarios
import ../helpers {
  add_case, admin, consolidate, exhibits_in, file_exhibit, look_up, named, refusal, seat_commission,
  sever, with_server,
}
import ./support/by_hand { refused_by }

with scenarios
with Keys, keys.KeyChecks = helpers.fake_keys()

fn post_padded(path: Str, body: Str, size: Int) -> Int {
  admin().post(path, body.pad_end(size)).status()
}

test "a body may be up to 64 KiB" {
  with_server(() => {
    expect post_padded("/parties", named("Kai"), 65_537) == 413
    expect post_padded("/parties", named("Kai"), 65_536) == 201
  })
}

test "a decision's body may be up to 1 MiB" {
  with_server(() => {
    seat_commission(["Ana"], quorum: 1)
    (path, body) = ("/cases/{add_case(["4-1"])}/decision", `{"motions":[{"aye":[1]}]}`)
    expect post_padded(path, body, 1_048_577) == 413
    expect post_padded(path, body, 1_048_576) == 201
  })
}

test "former exhibits count toward a case's limit, but don't pass to its consolidation" {
  with_server(() => {
    seat_commission(["Ana", "Ben"], quorum: 2)
    _ = add_case(["10-1", "10-2"])
    expect refused_by("""
      with filed as (
          insert into exhibit (title, filed_in, filed_as)
          select 'Deed', 1, 'E' || n from generate_series(1, 2000) n returning id, filed_as),
        labeled as (insert into exhibit_label select 1, id, filed_as from filed)
      insert into exhibit_parcel select id, '10-2' from filed
      """)
      is none

    expect sever(1, ["10-2"]).int_at("exhibits.size") == 2000 and exhibits_in(look_up(1)).is_empty()
    expect refusal(file_exhibit(1, "A", "Map")) == "409 case_too_large"

    joined = consolidate([1, add_case(["11-1"])])
    expect exhibits_in(joined).is_empty() and exhibits_in(joined, "former_exhibits").is_empty()
    expect file_exhibit(joined.int_at("number"), "A", "Map").status() == 201
  })
}
