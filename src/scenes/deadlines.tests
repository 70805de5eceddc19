// Opening a week, and moving its deadline. sealing.tests has the moves that race a look at a
// ranking.
import tasks
import time
import server/scenarios { wait }
import ./calls {
  close_entries, enter, join, open_week, run_draw, set_entry, week_a, week_b, with_new_token,
}
import ./harness { hold_lock, is_conflict, is_refused, move_clock_to, with_server }
import ./markets { open_market, trader }

with harness

test "a week is open until its deadline" {
  with_server(() => {
    (clerk, ann) = (join("Cleo", "clerk"), join("Ann", "vendor"))
    expect ann.get(week_a).status() == 404
    expect open_week(clerk).status() == 204
    expect open_week(clerk, week_b, "2027-03-12T12:00:00Z").status() == 204

    move_clock_to("2027-03-05T11:59:59Z")
    expect ann.get(week_a).text_at("phase") == "open"
    move_clock_to("2027-03-05T12:00:00Z")
    expect ann.get(week_a).text_at("phase") == "closed"
    expect ann.get("/weeks").text_at("items.0.phase") == "open"
  })
}

test "a week starts on a Monday, and its deadline is between now and then" {
  with_server(() => {
    clerk = join("Cleo", "clerk")
    expect open_week(clerk, "/weeks/2027-03-09").status() == 404
    expect open_week(clerk, closes_at: "2027-03-01T08:00:00Z").status() == 400
    expect open_week(clerk, closes_at: "2027-03-09T00:00:00Z").status() == 400
    expect open_week(clerk, closes_at: "2027-03-07T23:00:00-08:00").status() == 204
    expect open_week(clerk, "/weeks/9999-12-27").status() == 204
    expect open_week(join("Aud", "auditor")).status() == 403
  })
}

// ## Moving a deadline

test "an open week's deadline can be put off, and its entries stay sealed until then" {
  with_server(() => {
    clerk = open_market()
    (ann, bo) = (trader(clerk, "Ann", ["Tea"]), trader(clerk, "Bo", ["Pie"]))
    expect enter(ann, [1]).status() == 204

    move_clock_to("2027-03-05T11:59:57Z")
    expect open_week(clerk, closes_at: "2027-03-05T12:00:03Z").status() == 204
    expect open_week(clerk, closes_at: "2027-03-05T12:00:02Z").status() == 409
    expect open_week(clerk, closes_at: "2027-03-09T00:00:00Z").status() == 400

    move_clock_to("2027-03-05T12:00:01Z")
    expect enter(bo, [2]).status() == 204
    expect clerk.get("{week_a}/entries").text_at("code") == "sealed"
    expect with_new_token(ann).get("{week_a}/entry").text_at("code") == "sealed"
    expect is_conflict(run_draw(clerk), "entries_open")

    move_clock_to("2027-03-05T12:00:04Z")
    expect open_week(clerk, closes_at: "2027-03-06T12:00:00Z").status() == 409
    expect clerk.get("{week_a}/entries").json_at("items")
      == `[{"vendor_id":2,"ranking":[1]},{"vendor_id":3,"ranking":[2]}]`
  })
}

test "once a vendor has entered, the deadline can't be brought forward or reopened" {
  with_server(() => {
    clerk = open_market()
    _ = enter(trader(clerk, "Ann", ["Tea"]), [1])
    expect open_week(clerk, closes_at: "2027-03-01T10:00:00Z").status() == 409
    expect open_week(clerk).status() == 204  // It's the same deadline.

    close_entries()
    expect open_week(clerk, closes_at: "2027-03-06T12:00:00Z").status() == 409
  })
}

// The deadline is at noon. Each is tried through the route, and straight in the database.
test "a deadline moves if nobody has entered, or else only later and while entries are open" {
  set_time_limit(120s)
  (has_entry, is_direct) = (each(false, true), each(false, true))
  (now, target): (Str, Str) = each(
    ("11:59:58", "11:59:59"),
    ("11:59:59", "12:00:00"),
    ("11:59:59", "12:00:00.000001"),
    ("12:00:00", "12:00:01"),
  )
  with_server(() => {
    clerk = open_market()
    _ = set_entry(trader(clerk, "Ann", ["Tea"]), if has_entry { [1] } else { [] })
    move_clock_to("2027-03-05T{now}Z")

    closes_at = "2027-03-05T{target}Z"
    is_allowed = not has_entry or now < "12:00:00" <= target
    if is_direct {
      expect is_refused("update week set closes_at = {closes_at}::text::timestamptz") != is_allowed
    } else {
      expect open_week(clerk, closes_at: closes_at).status() == if is_allowed { 204 } else { 409 }
    }

    kept = if is_allowed { closes_at } else { "2027-03-05T12:00:00Z" }
    expect time.parse(clerk.get(week_a).text_at("closes_at")) == time.parse(kept)
  })
}

test "when the first entry races a change of deadline, the deadline is the same ever after" {
  with_server(() => {
    clerk = open_market()
    ann = trader(clerk, "Ann", ["Tea"])
    (seen, moved) = simulate(
      only: [],
      () => tasks.all(
        () => {
          expect enter(ann, [1]).status() == 204
          ann.get(week_a).text_at("closes_at")
        },
        () => open_week(clerk, closes_at: "2027-03-02T12:00:00Z").status(),
      ),
    )

    expect ann.get(week_a).text_at("closes_at") == seen
    expect moved == if seen.starts_with("2027-03-02") { 204 } else { 409 }
  })
}

// Bo's is the first entry, and is held up as it's saved.
test "an entry that's being saved doesn't hold up a later deadline, and stops any other" {
  (sent_at, closes_at, status): (Duration, Str, Int) = each(
    (700ms, "2027-03-06T12:00:00Z", 204),
    (700ms, "2027-03-05T11:59:59.9Z", 409),
    (1.5s, "2027-03-06T12:00:00Z", 409),
  )
  with_server(() => {
    clerk = open_market()
    bo = trader(clerk, "Bo", ["Pie"])
    move_clock_to("2027-03-05T11:59:59Z")

    (_, entered, moved) = tasks.all(
      () => hold_lock("select id from vendor for update"),
      () => {
        wait(500ms)
        enter(bo, [1])
      },
      () => {
        wait(sent_at)
        open_week(clerk, closes_at: closes_at)
      },
    )

    expect entered.status() == 204 and moved.status() == status
  })
}
