// The requests that tests send, and short ways to read their replies. Those for a week go to week
// A, unless they're given another.
import json
import server/scenarios { Reply, TestClient, as_user }
import ./harness { admin_token, is_conflict, items, march, move_clock_to }

// ## Accounts

pub fn with_token(name: Str, token: Str) -> TestClient {
  as_user(name).with_header("authorization", "Bearer {token}")
}

pub fn admin() -> TestClient { with_token("admin", admin_token) }

pub fn add_account(by: TestClient, name: Str, role: Str) -> Reply {
  by.post("/accounts", json.object().put("name", name).put("role", role).finish())
}

pub fn add_vendor(name: Str) -> Int { add_account(admin(), name, "vendor").int_at("id") }

pub fn invite(by: TestClient, name: Str, id: Int) -> TestClient {
  with_token(name, by.post("/accounts/{id}/invitation", "").text_at("invitation"))
}

pub fn accept(invited: TestClient, name: Str) -> TestClient {
  with_token(name, invited.post("/token", "").text_at("token"))
}

// `by` invites that account, and the invitation is exchanged.
pub fn new_token(by: TestClient, name: Str, id: Int) -> TestClient {
  accept(invite(by, name, id), name)
}

pub fn join(name: Str, role: Str) -> TestClient {
  new_token(admin(), name, add_account(admin(), name, role).int_at("id"))
}

pub fn id_of(client: TestClient) -> Int { client.get("/me").int_at("id") }

pub fn with_new_token(client: TestClient) -> TestClient {
  new_token(admin(), "renewed", id_of(client))
}

pub fn with_key(client: TestClient, key: Str) -> TestClient {
  client.with_header("idempotency-key", key)
}

// ## Menus

pub fn set_menu(vendor: TestClient, menu: [Text]) -> Reply {
  vendor.put("/me/menu", json.object().put("menu", menu).finish())
}

pub fn menu_of(vendor: TestClient) -> Text { vendor.get("/vendors").json_at("items.0.menu") }

pub fn is_same_as_neighbor(reply: Reply) -> Bool { is_conflict(reply, "same_as_neighbor") }

// ## Permits

pub fn issue_permit(
  clerk: TestClient,
  vendor_id: Int,
  first_day: Str = "2027-01-01",
  last_day: Str = "2027-12-31",
) -> Reply {
  body =
    json.object().put("vendor_id", vendor_id).put("first_day", first_day).put("last_day", last_day)
  clerk.post("/permits", body.finish())
}

pub fn move_permit(clerk: TestClient, id: Int, first_day: Str, last_day: Str) -> Reply {
  terms = json.object().put("first_day", first_day).put("last_day", last_day)
  clerk.patch("/permits/{id}", terms.finish())
}

// Each permit is a first and a last day of March.
pub fn issue_permits(
  clerk: TestClient,
  vendor_id: Int,
  valid: [(Int, Int)],
  revoked: [(Int, Int)],
) {
  for at, (first_day, last_day) in valid + revoked {
    id = issue_permit(clerk, vendor_id, march(first_day), march(last_day)).int_at("id")
    if at >= valid.size {
      expect clerk.patch("/permits/{id}", `{"is_revoked":true}`).status() == 204
    }
  }
}

// ## Pitches

pub fn add_pitch(clerk: TestClient, name: Str) -> Reply {
  clerk.post("/pitches", json.object().put("name", name).finish())
}

// ## Weeks

pub const week_a: Str = "/weeks/2027-03-08"
pub const week_b: Str = "/weeks/2027-03-15"
pub const week_c: Str = "/weeks/2027-03-22"
pub const week_d: Str = "/weeks/2027-03-29"

// Returns the path of the week that starts on that day of March.
pub fn week_of(monday: Int) -> Text { "/weeks/{march(monday)}" }

pub fn open_week(
  clerk: TestClient,
  week_path: Str = week_a,
  closes_at: Str = "2027-03-05T12:00:00Z",
) -> Reply {
  clerk.put(week_path, json.object().put("closes_at", closes_at).finish())
}

pub fn close_entries() { move_clock_to("2027-03-05T12:00:00Z") }

// ## Entries

pub fn enter(vendor: TestClient, ranking: [Int], week_path: Str = week_a) -> Reply {
  vendor.put("{week_path}/entry", json.object().put("ranking", ranking).finish())
}

pub fn withdraw(vendor: TestClient, week_path: Str = week_a) -> Reply {
  vendor.delete("{week_path}/entry")
}

// An empty ranking is no entry.
pub fn set_entry(vendor: TestClient, ranking: [Int], week_path: Str = week_a) -> Reply {
  if ranking.is_empty() { withdraw(vendor, week_path) } else { enter(vendor, ranking, week_path) }
}

pub fn enter_both_weeks(vendor: TestClient, ranking: [Int]) -> Reply {
  expect enter(vendor, ranking).status() == 204
  enter(with_key(vendor, "entry-1"), ranking, week_b)
}

// An empty ranking is no entry.
pub fn ranking_in(vendor: TestClient, week_path: Str) -> List<Int> {
  reply = vendor.get("{week_path}/entry")
  if reply.status() == 404 { [] } else { json.decode<List<Int>>(reply.json_at("ranking")) }
}

pub fn repeat(vendor: TestClient, week_path: Str) -> Reply {
  vendor.post("{week_path}/entry/repeat", "")
}

pub fn is_repeat_of(reply: Reply, week_path: Str, ranking: [Int]) -> Bool {
  body = json.object().put("from", week_path.trim_prefix("/weeks/")).put("ranking", ranking)
  reply.status() == 200 and reply.body == body.finish()
}

// ## Draws

pub fn run_draw(clerk: TestClient, week_path: Str = week_a) -> Reply {
  clerk.post("{week_path}/draw", "")
}

// Returns the pitch that the vendor won, or why they didn't.
pub fn outcome_of(vendor: TestClient, week_path: Str = week_a) -> Text {
  reply = vendor.get("{week_path}/outcomes")
  expect reply.int_at("items.size") == 1
  result = reply.text_at("items.0.result")
  if result == "won" { "pitch {reply.int_at("items.0.pitch_id")}" } else { result }
}

pub fn count_winners(client: TestClient, week_path: Str = week_a) -> Int {
  client.get("{week_path}/outcomes").body.count(`"won"`)
}

// ## After the draw

pub fn release_vendor(by: TestClient, id: Int, week_path: Str = week_a) -> Reply {
  by.post("{week_path}/vendors/{id}/release", "")
}

pub fn fill(by: TestClient, week_path: Str = week_a) -> Reply { by.post("{week_path}/fill", "") }

// ## The report

pub const report: Str = "/reports/unlucky-vendors"

// Returns each line as a name and a count of losses.
pub fn unlucky(clerk: TestClient, query: Str = "") -> List<Text> {
  lines = items(clerk.get("{report}?{query}"))
  lines.map(line => "{line.text_at("name")} {line.int_at("losses")}")
}
