// Permits, and the list of changes to them.
import json
import sql
import tasks
import server/scenarios { Reply, TestClient, wait }
import ./calls {
  admin, close_entries, count_winners, enter, id_of, issue_permit, join, move_permit, open_week,
  outcome_of, run_draw, set_menu, week_a, week_b,
}
import ./harness {
  hold_lock, is_refused, items, moment_at, revocation, steps_before_permit_changes, with_server,
}
import ./markets { changes, open_market, release, street, trader, with_drawn_week }

with harness

test "a clerk maintains permits, and a vendor only reads their own" {
  with_server(() => {
    (clerk, ann, bo) = (join("Cleo", "clerk"), join("Ann", "vendor"), join("Bo", "vendor"))
    id = issue_permit(clerk, id_of(ann)).int_at("id")
    expect clerk.patch("/permits/{id}", `{"last_day":"2028-06-30","is_revoked":true}`).status()
      == 204
    expect ann.get("/permits").json_at("items.0")
      == `{"id":1,"vendor_id":2,"first_day":"2027-01-01","last_day":"2028-06-30","is_revoked":true}`
    expect bo.get("/permits").int_at("items.size") == 0
    expect clerk.get("/permits?vendor_id={id_of(ann)}").int_at("items.size") == 1
    expect clerk.get("/permits?vendor_id={id_of(bo)}").int_at("items.size") == 0

    for other in [ann, join("Aud", "auditor"), admin()] {
      expect issue_permit(other, id_of(ann)).status() == 403
      expect other.patch("/permits/{id}", `{"is_revoked":false}`).status() == 403
    }
  })
}

test "a permit needs a vendor, and days that are in order" {
  with_server(() => {
    (clerk, ann_id) = (join("Cleo", "clerk"), id_of(join("Ann", "vendor")))
    expect issue_permit(clerk, id_of(clerk)).text_at("code") == "unknown_vendor"
    expect issue_permit(clerk, ann_id, "2027-03-02", "2027-03-01").status() == 400
    expect issue_permit(clerk, ann_id, "0000-01-01").status() == 400

    id = issue_permit(clerk, ann_id, "0001-01-01", "9999-12-31").int_at("id")
    expect clerk.patch("/permits/{id}", `{"first_day":"2027-03-02"}`).status() == 204
    expect clerk.patch("/permits/{id}", `{"last_day":"2027-03-01"}`).status() == 400
    expect clerk.patch("/permits/99", `{"is_revoked":true}`).status() == 404
  })
}

// ## The list of changes

fn terms_at(reply: Reply, path: Str) -> Text {
  if reply.json_at(path) == "null" { return "new" }
  days = "{reply.text_at("{path}.first_day")}..{reply.text_at("{path}.last_day")}"
  if reply.json_at("{path}.is_revoked") == "true" { "{days} revoked" } else { days }
}

// Returns a line for each, such as "1 of 2: new > 2027-01-01..2027-12-31, by 1 Cleo".
fn permit_changes(client: TestClient, query: Str = "") -> List<Text> {
  items(client.get("/permit-changes?{query}")).map(change => {
    permit = "{change.int_at("permit_id")} of {change.int_at("vendor_id")}"
    terms = "{terms_at(change, "before")} > {terms_at(change, "after")}"
    "{permit}: {terms}, by {change.int_at("clerk_id")} {change.text_at("clerk_name")}"
  })
}

test "a permit that's moved for a draw and then moved back is listed, on either side of the draw" {
  with_server(() => {
    (clerk, ann, bo) = (open_market(), join("Ann", "vendor"), join("Bo", "vendor"))
    for (vendor, dish) in [(ann, "Tea"), (bo, "Pie")] {
      expect issue_permit(clerk, id_of(vendor), "2027-01-01", "2029-12-31").status() == 201
      expect set_menu(vendor, [dish]).status() == 204 and enter(vendor, [1]).status() == 204
    }

    close_entries()
    expect move_permit(clerk, 1, "2030-01-01", "2030-12-31").status() == 204
    drawn_at = moment_at(run_draw(clerk), "drawn_at")
    expect move_permit(clerk, 1, "2027-01-01", "2029-12-31").status() == 204
    expect outcome_of(bo) == "pitch 1"

    auditor = join("Aud", "auditor")
    all = permit_changes(auditor)
    expect all == [
      "1 of 2: new > 2027-01-01..2029-12-31, by 1 Cleo",
      "2 of 3: new > 2027-01-01..2029-12-31, by 1 Cleo",
      "1 of 2: 2027-01-01..2029-12-31 > 2030-01-01..2030-12-31, by 1 Cleo",
      "1 of 2: 2030-01-01..2030-12-31 > 2027-01-01..2029-12-31, by 1 Cleo",
    ]

    page = auditor.get("/permit-changes")
    expect moment_at(page, "items.2.made_at") < drawn_at < moment_at(page, "items.3.made_at")
    expect page.json_at("items.0").replace(page.text_at("items.0.made_at"), "TIME")
      == `{"id":1,"permit_id":1,"vendor_id":2,"before":null,"after":{"first_day":"2027-01-01","last_day":"2029-12-31","is_revoked":false},"clerk_id":1,"clerk_name":"Cleo","made_at":"TIME"}`

    expect permit_changes(ann) == [all[0], all[2], all[3]] and permit_changes(bo) == [all[1]]
    expect permit_changes(bo, "vendor_id=2").is_empty()
    expect permit_changes(clerk, "vendor_id=3") == [all[1]]
    next = clerk.get("/permit-changes?limit=3").text_at("next")
    expect permit_changes(clerk, "after={next}") == [all[3]]
    expect admin().get("/permit-changes").status() == 403
  })
}

test "an older permit is listed once it's edited, and an edit that changes nothing isn't" {
  with_drawn_week(steps_before_permit_changes, cast => {
    clerk = cast.clerk
    expect permit_changes(clerk).is_empty()
    for _ in 0..2 {
      expect clerk.patch("/permits/2", `{"is_revoked":true}`).status() == 204
    }

    expect clerk.patch("/permits/2", `{"last_day":"2026-12-31"}`).status() == 400
    expect permit_changes(clerk)
      == ["2 of 2: 2027-01-01..2027-12-31 > 2027-01-01..2027-12-31 revoked, by 7 Cleo"]
  })
}

test "an empty patch is accepted, and isn't listed" {
  with_server(() => {
    clerk = join("Cleo", "clerk")
    _ = trader(clerk, "Ann", ["Tea"])
    expect clerk.patch("/permits/1", "\{}").status() == 204 and permit_changes(clerk).size == 1
  })
}

test "the database itself refuses a change to a permit that isn't listed just as it was" {
  with_server(() => {
    clerk = open_market()
    _ = (trader(clerk, "Ann", ["Tea"]), trader(clerk, "Bo", ["Pie"]))
    for is_revoked in [true, false] {
      _ = clerk.patch("/permits/1", json.object().put("is_revoked", is_revoked).finish())
    }

    expect is_refused("update permit set is_revoked = true where id = 1")
    expect is_refused("update permit set first_day = '2027-01-02' where id = 1")
    expect is_refused("update permit set last_day = '2027-01-02' where id = 1")
    expect is_refused("update permit set vendor_id = 3 where id = 1")
    expect is_refused("insert into permit select 9, 2, first_day, last_day from permit limit 1")
    expect is_refused("delete from permit")

    expect is_refused("update permit_change set clerk_name = 'Max'")
    expect is_refused("delete from permit_change")
    expect is_refused("""
      with moved as (update permit set last_day = '2027-01-02' where id = 2) {revocation(2)}
      """)
    expect not is_refused("""
      with revoked as (update permit set is_revoked = true where id = 2) {revocation(2)}
      """)
  })
}

// Flo wins the next week, or is granted Bo's pitch, unless her permit is revoked first. A lock
// holds up one of the two requests, so the one that began first needn't be the one that counts
// first.
test "a revocation is listed as before a draw or a fill just if that went by it" {
  set_time_limit(120s)
  (is_draw, revoked_at) = (each(true, false), each(500ms, 1.5s))
  stall: Sql = each(
    "select id from permit for update",
    "select starts_on from week for update",
    "lock table outcome, change in share mode",
  )
  with_drawn_week(scene: cast => {
    clerk = cast.clerk
    _ = (open_week(clerk, week_b), enter(cast.flo, [1], week_b))
    close_entries()
    _ = tasks.all(
      () => hold_lock(stall),
      () => {
        wait(revoked_at)
        expect clerk.patch("/permits/5", `{"is_revoked":true}`).status() == 204
      },
      () => {
        wait(1s)
        reply = if is_draw { run_draw(clerk, week_b) } else { release(clerk, "Bo") }
        expect reply.status() < 300
      },
    )

    (has_pitch, decided_at) = if is_draw {
      drawn_at = moment_at(clerk.get("{week_b}/draw"), "drawn_at")
      (count_winners(cast.flo, week_b) == 1, drawn_at)
    } else {
      last = changes(clerk).size - 1
      (
        street(cast.flo) == ["2 Flo"],
        moment_at(clerk.get("{week_a}/changes"), "items.{last}.made_at"),
      )
    }

    made_at = moment_at(clerk.get("/permit-changes"), "items.0.made_at")
    expect if has_pitch { decided_at < made_at } else { made_at < decided_at }
  })
}

test "edits to permits at once are listed in order, each from where the last left its permit" {
  set_time_limit(120s)
  with_drawn_week(scene: cast => {
    edits: List<(Int, Text)> = [
      (1, `{"is_revoked":true}`),
      (1, `{"last_day":"2028-01-01"}`),
      (2, `{"is_revoked":true}`),
    ]
    _ = simulate(only: [], () => tasks.map(edits, ((id, terms)) => {
      expect cast.clerk.patch("/permits/{id}", terms).status() == 204
    }))

    listed = items(cast.auditor.get("/permit-changes"))
    expect listed.size == 3

    var terms: Map<Int, Text> = Map.of([1, 2], id => (id, "2027-01-01..2027-12-31"))
    for change in listed {
      edit present = terms.get(change.int_at("permit_id")) else panic("it's one of those")
      expect terms_at(change, "before") == present
      present = terms_at(change, "after")
    }

    expect terms.values() == ["2027-01-01..2028-01-01 revoked", "2027-01-01..2027-12-31 revoked"]
    expect listed.map(change => moment_at(change, "made_at")).is_sorted()
  })
}
