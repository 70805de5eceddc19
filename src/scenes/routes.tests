// Tests that find every route by themselves, including any that are added later.
import time
import server/access_test { Customer }
import server/request_search
import server/scenarios { checkpoint, move_clock }
import server/test_db
import ./calls {
  enter, fill, id_of, is_repeat_of, issue_permit, join, new_token, open_week, release_vendor,
  repeat, run_draw, week_a,
}
import ./harness { with_server }
import ./markets { open_market, trader }

with harness

// Both vendors share the street and two open weeks. Each has drawn weeks of their own: one that
// they won, one that they wait in, and one that they left.
fn with_market(scene: fn()) {
  with_server(() => {
    clerk = open_market()
    _ = clerk.post("/pitches", `{"name":"Yard","is_offered":false}`)
    _ = open_week(clerk, "/weeks/2027-05-03")
    scene()
  })
}

fn set_up_vendor(name: Str) -> Customer {
  (clerk, auditor) = (join("clerk", "clerk"), join("auditor", "auditor"))
  vendor = new_token(clerk, name, id_of(trader(clerk, name, ["{name}'s pie"])))
  _ = issue_permit(clerk, id_of(vendor))
  for list in ["/permits", "/permit-changes", "/invitations"] {
    _ = vendor.get("{list}?after={vendor.get("{list}?limit=1").text_at("next")}")
  }

  (won, lost, left) = if name == access_test.names[0] {
    ("2027-03-15", "2027-04-05", "2027-04-19")
  } else {
    ("2027-03-22", "2027-04-12", "2027-04-26")
  }

  entered: List<(Text, List<Int>)> = [(won, [1, 2]), (lost, [4]), (left, [1])]
  for (monday, ranking) in entered {
    _ = open_week(clerk, "/weeks/{monday}", time.format(Moment.from_ms(checkpoint().at) + 1m))
    _ = enter(vendor, ranking, "/weeks/{monday}")
    move_clock(2m)
    _ = run_draw(clerk, "/weeks/{monday}")
  }

  _ = release_vendor(vendor, id_of(vendor), "/weeks/{left}")
  for path in ["draw", "outcomes", "street"] { _ = vendor.get("/weeks/{won}/{path}") }
  _ = (vendor.get("/weeks/{lost}/waiting"), vendor.get("/weeks/{left}/changes"))
  _ = fill(clerk, "/weeks/{lost}")
  _ = (enter(vendor, [3, 1]), vendor.get("{week_a}/entry"))
  expect is_repeat_of(repeat(vendor, "/weeks/2027-05-03"), "/weeks/{left}", [1])

  Customer {
    people: [vendor],
    staff: [clerk, auditor],
    staff_only: [
      "/accounts/*",
      "/reports/*",
      "POST PATCH /permits/*",
      "POST PUT PATCH DELETE /pitches/*",
      "PUT /weeks/:week",
      "POST /weeks/:week/draw",
      "POST /weeks/:week/fill",
      "/weeks/:week/entries",
      "/weeks/:week/inputs",
      "/weeks/:week/replay",
    ],
    refused: [(auditor, "POST PUT PATCH DELETE /*")],
    never_changes: [([clerk], "select * from entry")],
  }
}

// This finds each route by itself, including any that are added later.
test "each route keeps vendors apart" {
  set_time_limit(5m)
  access_test.run(with_market, set_up_vendor, read_rows: test_db.rows, except: [
    :shared("GET /pitches"),
    :shared("GET /weeks"),
    :shared("GET /weeks/:week"),
    :shared("GET /weeks/:week/draw"),
    :shared_input("/weeks/:week/*", "week"),  // A week belongs to no one vendor.
  ])
}

test "no request breaks a rule of the database or gets a 500" (seed: request_search.Seed) {
  set_time_limit(5m)
  request_search.run(with_market, seed, set_up_vendor)
}
