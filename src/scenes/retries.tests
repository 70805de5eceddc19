// Writes that are sent again under an Idempotency-Key. sealing.tests checks that a key gives no
// ranking away.
import sql
import server/scenarios { TestClient, kill, start }
import server/test_db
import ./calls {
  accept, add_vendor, admin, close_entries, enter, id_of, is_repeat_of, issue_permit, join, menu_of,
  open_week, ranking_in, repeat, set_menu, week_a, week_b, week_c, week_d, with_key, with_new_token,
  with_token, withdraw,
}
import ./harness { is_conflict, move_clock_to, noon_on, run_sql, with_server }
import ./markets { four_weeks, open_market, trader, with_drawn_week, with_three_weeks }

with harness

test "a retry doesn't issue a permit twice, even if a reply is lost" {
  with_server(() => {
    (clerk, ann_id) = (join("Cleo", "clerk"), id_of(join("Ann", "vendor")))
    retrying = with_key(clerk, "k")
    _ = simulate(only: [:lost_reply], () => issue_permit(retrying, ann_id))
    expect issue_permit(retrying, ann_id).status() == 201
    expect clerk.get("/permits").int_at("items.size") == 1
  })
}

test "a retried entry is saved once, and doesn't undo a later one" {
  with_server(() => {
    clerk = open_market()
    (ann, bo) = (trader(clerk, "Ann", ["Tea"]), trader(clerk, "Bo", ["Pie"]))
    move_clock_to("2027-03-05T11:00:00Z")  // A key lasts for a day.

    retrying = with_key(ann, "entry-1")
    _ = simulate(only: [:lost_reply], () => enter(retrying, [3, 1]))
    expect enter(retrying, [3, 1]).status() == 204
    expect ann.get("{week_a}/entry").json_at("ranking") == "[3,1]"

    expect enter(ann, [2]).status() == 204 and enter(retrying, [3, 1]).status() == 204
    expect enter(retrying, [1, 3]).text_at("code") == "key_reused"
    expect enter(with_key(bo, "entry-1"), [1]).status() == 204

    close_entries()
    expect enter(retrying, [3, 1]).status() == 204
    expect clerk.get("{week_a}/entries").json_at("items")
      == `[{"vendor_id":2,"ranking":[2]},{"vendor_id":3,"ranking":[1]}]`
  })
}

test "a retried repeat gets its first answer, and doesn't undo a later entry" {
  with_server(() => {
    (_, ann, _) = four_weeks()
    retrying = with_key(ann, "repeat-1")
    expect is_repeat_of(repeat(retrying, week_c), week_a, [3, 1, 2])
    _ = (enter(ann, [1], week_b), enter(ann, [2], week_c))
    expect is_repeat_of(repeat(retrying, week_c), week_a, [3, 1, 2])
    expect is_conflict(repeat(retrying, week_d), "key_reused")
    expect is_conflict(enter(retrying, [3], week_c), "key_reused")
    expect ranking_in(ann, week_c) == [2] and ranking_in(ann, week_d) == []
  })
}

test "an entry with an empty key is only confirmed if it's saved" {
  with_server(() => {
    ann = trader(open_market(), "Ann", ["Tea"])
    _ = (enter(with_key(ann, " "), [1]), withdraw(ann))
    is_confirmed = enter(with_key(ann, " "), [1]).status() == 204
    expect is_confirmed == (ann.get("{week_a}/entry").status() == 200)
  })
}

test "an entry treats any key as the library's routes do" {
  key: Text = each(" ", "\t", "k", " k ", "a, b", `""`, "cl\u{e9}", "k".repeat(9000))
  with_server(() => {
    ann = with_key(trader(open_market(), "Ann", ["Tea"]), key)
    entries = [1, 1, 2].map(pitch => enter(ann, [pitch]).status())
    expect entries == [1, 1, 2].map(dish => set_menu(ann, ["Dish {dish}"]).status())
  })
}

test "an entry has keys of its own and is compared as it's read, unlike a menu or a withdrawal" {
  with_server(() => {
    ann = trader(open_market(), "Ann", ["Pie"])
    retrying = with_key(ann, "k")
    expect retrying.put("{week_a}/entry", `{"ranking":[1]}`).status() == 204
    expect enter(ann, [2]).status() == 204
    expect retrying.put("{week_a}/entry", `{ "ranking": [1] }`).status() == 204
    expect ranking_in(ann, week_a) == [2]

    expect retrying.put("/me/menu", `{"menu":["Tea"]}`).status() == 204
    expect is_conflict(retrying.put("/me/menu", `{ "menu": ["Tea"] }`), "key_reused")
    expect is_conflict(withdraw(retrying), "key_reused") and ranking_in(ann, week_a) == [2]

    expect enter(retrying, []).status() == 400 and set_menu(retrying, []).status() == 400

    // A test's client leaves an empty header out, and a space arrives as an empty value.
    empty = with_key(ann, " ")
    for reply in [enter(empty, [1]), set_menu(empty, ["Tea"])] {
      expect reply.status() == 400 and reply.text_at("code") == "odd_key"
    }
  })
}

test "making or exchanging an invitation ignores its key" {
  with_server(() => {
    (clerk, path) =
      (with_key(join("Cleo", "clerk"), "i"), "/accounts/{add_vendor("Ann")}/invitation")
    first = clerk.post(path, "").text_at("invitation")
    invited = with_key(with_token("Ann", first), "t")
    ann = accept(invited, "Ann")
    expect invited.post("/token", "").status() == 401 and ann.get("/me").status() == 200

    again = clerk.post(path, "")
    expect again.status() == 201 and again.text_at("invitation") != first
    expect ann.get("/me").status() == 401
  })
}

// These are the rows that an earlier build saved for Ann's entry, repeat and withdrawal in week B.
const saved_keys: Sql = """
  insert into acted_once (who, key, sum, status, at, rank, outcome, response, until_ms)
  select who, chr(10) || chr(10) || key, decode(sum, 'hex'), status, now(), 0, 'saved',
    decode(response, 'hex'), 1803978000000
  from (values
    ('1/2', 200,
      '4462fc7c32ff867a8edf52aba6e763cb7e3285f061f8d33de04facd1f44b8c63',
      'd0e0be27bcf315d1d9c0b22ef535aca5c639118c106cd6d11b59499360662448',
      '6b6570743196d2e34bc146ef87445d0e005bbec95d1a56c0d51d424398d568ac11df1976f06204901972576edb137cfd36af'),
    ('1/2', 200,
      '0d52c10cce99bd99f833d4628660c8b51a28bcb64076669b92a1bb9dad88f1cf',
      'ee5a55e1e48e7cab38ac875b96c642242288f6affd72ca67a360b6e9a6f3592c',
      '6b65707431322f67af537d83b5faa4f0470802e63f6fc523102028cd8a9dd169d985de93b7ce8239df696f25c39c9026de3e032f298518b1e4238e8d059f66e33e49659ab4d2ee7e480f162d0855450ce8ac'),
    ('1/2/writes', 204,
      'a929136c4910d110dac1c9d7d85405a45ba2114adcbba531e9af6682858ffb67',
      'ad5ba6bb8c67a3511fbdfcf4522099db1665c4e8538e21eb670b52fa87bfdc27',
      '6b657074313cf46ed008dce87a116cb5be6a28cef86ead00221ef1d9e9ba1c7cda0308766ab8ab74984803ea43a6615d113ae2e1a1abf7b292a5')
  ) saved (who, status, key, sum, response)
  """

test "keys that an earlier build saved for a token still count" {
  with_drawn_week(scene: cast => {
    ann = cast.ann
    expect open_week(cast.clerk, week_b).status() == 204 and enter(ann, [2], week_b).status() == 204
    run_sql(saved_keys)

    expect enter(with_key(ann, "entry"), [1], week_b).status() == 204
    expect is_repeat_of(repeat(with_key(ann, "repeat"), week_b), week_a, [1])
    expect withdraw(with_key(ann, "withdrawal"), week_b).status() == 204
    expect ranking_in(ann, week_b) == [2]
  })
}

// ## New tokens

test "a withdrawal is done again under a new token, though its key was used before" {
  with_server(() => {
    var ann = trader(open_market(), "Ann", ["Pie"])
    for _ in 0..2 {
      ann = with_new_token(ann)
      expect enter(with_key(ann, "1"), [1]).status() == 204
      expect withdraw(with_key(ann, "2")).status() == 204
      expect ann.get("{week_a}/entry").status() == 404
    }

    expect enter(ann, [1]).status() == 204 and withdraw(with_key(ann, "2")).status() == 204
    expect ranking_in(ann, week_a) == [1]
  })
}

test "a menu is set again under a new token, though its key was used before" {
  with_server(() => {
    earlier = join("Ann", "vendor")
    expect set_menu(with_key(earlier, "3"), ["tea"]).status() == 204
    expect set_menu(earlier, ["soup"]).status() == 204

    ann = with_new_token(earlier)
    expect set_menu(with_key(ann, "3"), ["tea"]).status() == 204 and menu_of(ann) == `["tea"]`
  })
}

// `undo` is a method and a body for the same path, after which the write has something to do again.
type KeyedWrite { route: Text, body: Text, undo: (Text, Text)? }

fn keyed(route: Str, body: Str = "", undo: (Text, Text)? = none) -> KeyedWrite {
  KeyedWrite { route, body, undo }
}

fn closing_on(day: Int) -> Text { `{"closes_at":"` + noon_on(day) + `"}` }

const admins_writes: List<KeyedWrite> = [
  keyed("POST /accounts", `{"name":"Gus","role":"vendor"}`),
  keyed("DELETE /accounts/2/token"),
]

const clerks_writes: List<KeyedWrite> = admins_writes + [
  keyed("POST /permits", `{"vendor_id":1,"first_day":"2028-01-01","last_day":"2028-01-02"}`),
  keyed("PATCH /permits/1", `{"is_revoked":true}`, ("PATCH", `{"is_revoked":false}`)),
  keyed("POST /pitches", `{"name":"Quay"}`),
  keyed("PATCH /pitches/4", `{"name":"Quay"}`, ("PATCH", `{"name":"Yard"}`)),
  keyed("PUT /pitches/2/neighbors/3", undo: ("DELETE", "")),
  keyed("DELETE /pitches/1/neighbors/2"),
  keyed("PUT {week_d}", closing_on(20), ("PUT", closing_on(21))),
  keyed("POST {week_b}/draw"),
  keyed("POST {week_a}/fill"),
  keyed("POST {week_a}/vendors/1/release"),
]

const vendors_writes: List<KeyedWrite> = [
  keyed("POST {week_a}/vendors/1/release"),
  keyed("PUT /me/menu", `{"menu":["Nuts"]}`, ("PUT", `{"menu":["Tea"]}`)),
  keyed("PUT {week_c}/entry", `{"ranking":[2]}`, ("DELETE", "")),
  keyed("POST {week_c}/entry/repeat"),
  keyed("DELETE {week_c}/entry"),
]

fn all_rows() -> List<List<Text?>> {
  test_db.rows("""
    select concat(
      array(select (id, token_number) from account order by id),
      array(select vendor from vendor order by 1), array(select permit from permit order by 1),
      array(select pitch from pitch order by 1), array(select neighbor from neighbor order by 1),
      array(select week from week order by 1), array(select entry from entry order by 1),
      array(select change from change order by 1))
    """)
}

// A retry gets the first reply and does nothing. The same request under a new token is carried out.
fn KeyedWrite.check(self, by: TestClient, renew: fn() -> TestClient) {
  [method, path] = @route.words().list() else panic("a route has two words")
  first = with_key(by, "k").call(method, path, @body)
  expect first.status() < 300
  if @undo is some((undoing, body)) { expect by.call(undoing, path, body).status() == 204 }

  before_retry = all_rows()
  retry = with_key(by, "k").call(method, path, @body)
  expect retry.status() == first.status() and retry.body == first.body
  expect all_rows() == before_retry

  renewed = renew()
  before_again = all_rows()
  again = with_key(renewed, "k").call(method, path, @body)
  expect again.status() != first.status() or again.body != first.body or all_rows() != before_again
  expect again.status() is 200..=204 | 404 | 409 and not again.contains("key_reused")
}

test "each vendor's write has keys that belong to the token" {
  write = each(vendors_writes)
  with_three_weeks(cast => write.check(cast.ann, () => with_new_token(cast.ann)))
}

test "each clerk's write has keys that belong to the token" {
  write = each(clerks_writes)
  with_three_weeks(cast => write.check(cast.clerk, () => with_new_token(cast.clerk)))
}

test "each of the admin's writes has keys that belong to the token, which is a setting" {
  write = each(admins_writes)
  with_three_weeks(_ => write.check(admin(), () => {
    token = "the admin's next token for tests"
    Keys.put("ADMIN_TOKEN", token.bytes)
    kill()
    start([])
    with_token("admin", token)
  }))
}
