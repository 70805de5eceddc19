// These tests run the real server beside an empty database, on a simulated network and clock.
import json
import random
import sql
import tasks
import time
import server/db { Schema }
import server/scenarios { Reply, TestClient, checkpoint, wait }
import server/test_db
import ./menus
import ./model
import ./scenes/calls {
  add_account, add_pitch, admin, close_entries, count_winners, enter, enter_both_weeks, fill, id_of,
  is_repeat_of, is_same_as_neighbor, issue_permit, issue_permits, join, menu_of, move_permit,
  new_token, open_week, outcome_of, release_vendor, repeat, report, run_draw, set_entry, set_menu,
  unlucky, week_a, week_b, week_c, week_of, with_key, withdraw,
}
import ./scenes/harness {
  add_stall_function, hold_lock, is_conflict, is_refused, items, march, move_clock_to, noon_on,
  run_sql, stall_lock, steps_before_one_i, steps_before_releases, with_saved_rows, with_server,
}
import ./scenes/markets {
  Cast, Setback, changes, drawn_week, during_bos_release, open_market, problems, release, street,
  three_winners, trader, vendor_names, waiting, with_drawn_week, with_three_weeks,
}

with harness

// ## Vendors

test "a vendor sets their menu, which only they and the office see" {
  with_server(() => {
    (clerk, ann, bo) = (join("Cleo", "clerk"), join("Ann", "vendor"), join("Bo", "vendor"))
    expect set_menu(ann, ["Tea", "Soup, hot"]).status() == 204
    expect clerk.get("/vendors/2").body == `{"id":2,"name":"Ann","menu":["Tea","Soup, hot"]}`
    expect clerk.get("/vendors").int_at("items.size") == 2
    expect bo.get("/vendors").json_at("items") == `[{"id":3,"name":"Bo","menu":[]}]`
    expect bo.get("/vendors/2").status() == 404

    expect set_menu(ann, []).status() == 400
    expect set_menu(ann, ["Tea", " "]).status() == 400
    expect set_menu(ann, ["Tea\u{0}"]).status() == 400
    expect set_menu(clerk, ["Tea"]).status() == 403
  })
}

// ## Draws

test "a pitch stays empty rather than put the same menu next door, however it's spelled" {
  with_server(() => {
    clerk = open_market()
    (ann, bo) =
      (trader(clerk, "Ann", ["Tea", "Fish tacos"]), trader(clerk, "Bo", ["fish  TACOS", "tea"]))
    _ = (enter(ann, [1]), enter(bo, [2]))
    close_entries()
    _ = run_draw(clerk)

    outcomes = (outcome_of(ann), outcome_of(bo))
    expect outcomes == ("pitch 1", "nothing_left") or outcomes == ("nothing_left", "pitch 2")
  })
}

test "a control character or wide letters don't get the same menu next door" {
  disguised = each("Tea\u{1}", "\u{ff34}\u{ff45}\u{ff41}")
  with_server(() => {
    clerk = open_market()
    (ann, bo) = (trader(clerk, "Ann", ["Tea"]), trader(clerk, "Bo", [disguised]))
    _ = (enter(ann, [1]), enter(bo, [2]))
    close_entries()
    expect run_draw(clerk).status() == 201 and count_winners(clerk) == 1
  })
}

test "Turkish capitals don't get the same menu next door, but another accent does" {
  (anns, bos, winners): (Text, Text, Int) = each(
    ("Balık ekmek", "BALIK EKMEK", 1),
    ("Tavuk şiş", "TAVUK ŞİŞ", 1),
    ("İskender", "iskender", 1),
    ("Phở bò", "Phở bơ", 2),
  )
  with_server(() => {
    clerk = open_market()
    (ann, bo) = (trader(clerk, "Ann", [anns]), trader(clerk, "Bo", [bos]))
    _ = (enter(ann, [1]), enter(bo, [2]))
    close_entries()
    expect run_draw(clerk).status() == 201 and count_winners(clerk) == winners
    expect clerk.get("{week_a}/outcomes").text_at("items.0.result") == "won"
  })
}

// That release set Bo's menu either before an upgrade, or after a rollback.
test "two draws at once both work out a key from an earlier release again" {
  earlier_write: Sql = each(
    "update vendor set menu = array['Tea', chr(1)], menu_key = 'old', checked_key = null where id = 3",
    "update vendor set menu = array['Tea' || chr(1)], menu_key = 'old' where id = 3",
  )
  with_server(() => {
    clerk = open_market()
    _ = open_week(clerk, week_b)
    (ann, bo) = (trader(clerk, "Ann", ["Tea"]), trader(clerk, "Bo", ["Pie"]))
    _ = (enter_both_weeks(ann, [1]), enter_both_weeks(bo, [2]))
    run_sql(earlier_write)
    close_entries()

    (first, second) = tasks.all(() => run_draw(clerk), () => run_draw(clerk, week_b))
    expect first.status() == 201 and count_winners(clerk) == 1
    expect second.status() == 201 and count_winners(clerk, week_b) == 1
  })
}

test "the draw goes by a vendor's latest menu" {
  (at_entry, at_draw, winners) = each(("Pie", "TEA", 1), ("Tea", "Pie", 2))
  with_server(() => {
    clerk = open_market()
    (ann, bo) = (trader(clerk, "Ann", ["Tea"]), trader(clerk, "Bo", [at_entry]))
    _ = (enter(ann, [1]), enter(bo, [2]))
    close_entries()
    expect set_menu(bo, [at_draw]).status() == 204
    expect run_draw(clerk).status() == 201 and count_winners(clerk) == winners
  })
}

// ## Changes during a draw

test "a draw holds up no reads, and no entries for another week" {
  with_server(() => {
    clerk = open_market()
    _ = open_week(clerk, week_b, "2027-03-12T12:00:00Z")
    cy = three_winners(clerk)[2]

    (_, drawn, phase_once_entered) = tasks.all(
      () => hold_lock("lock table outcome in share mode"),
      () => {
        wait(500ms)
        run_draw(clerk)
      },
      () => {
        wait(1s)
        for path in ["/permits", "/vendors", "/pitches"] { expect cy.get(path).status() == 200 }
        expect enter(cy, [1], week_b).status() == 204
        clerk.get(week_a).text_at("phase")
      },
    )

    expect drawn.status() == 201 and phase_once_entered == "closed"
  })
}

test "menus that wait for a draw don't make another week's entry late" {
  with_server(() => {
    clerk = open_market()
    _ = open_week(clerk, week_b, "2027-03-05T12:00:01.8Z")
    vendors = three_winners(clerk)

    (_, _, _, entered) = tasks.all(
      () => hold_lock("lock table outcome in share mode"),
      () => {
        wait(500ms)
        run_draw(clerk)
      },
      () => {
        wait(1s)
        tasks.map_index(20, _ => set_menu(vendors[0], ["Soup"]))
      },
      () => {
        wait(1.5s)
        enter(vendors[1], [1], week_b)
      },
    )

    expect entered.status() == 204
  })
}

// The writes that wait for a draw.
type Waiter = setback(Setback) | new_menu | new_vendor | new_deadline | second_draw

// Sends it, and checks the reply that it gets once the week has been drawn.
fn Waiter.check(self, clerk: TestClient, cy: TestClient) {
  match self {
    :setback(setback) => setback.check_too_late(clerk, cy)
    :new_menu => expect set_menu(cy, ["Soup"]).status() == 204
    :new_vendor => expect add_account(admin(), "Di", "vendor").status() == 201
    :new_deadline => expect open_week(clerk, closes_at: "2027-03-06T12:00:00Z").status() == 409
    :second_draw => expect run_draw(clerk).text_at("code") == "already_drawn"
  }
}

// The crowd is larger than the server's 16 connections.
test "a crowd of any write that waits for a draw holds up no reads or entries" {
  set_time_limit(120s)
  waiter: Waiter = each(
    Setback.all.map(setback => Waiter.setback(setback))
      + [Waiter.new_menu, Waiter.new_vendor, Waiter.new_deadline, Waiter.second_draw]
  )
  with_server(() => {
    clerk = open_market()
    _ = open_week(clerk, week_b, "2027-03-12T12:00:00Z")
    cy = three_winners(clerk)[2]

    (_, drawn, _, phase_once_served) = tasks.all(
      () => hold_lock("lock table outcome in share mode"),
      () => {
        wait(500ms)
        run_draw(clerk)
      },
      () => {
        wait(1s)
        tasks.map_index(20, _ => waiter.check(clerk, cy))
      },
      () => {
        wait(1.5s)
        expect enter(cy, [1], week_b).status() == 204
        expect withdraw(cy, week_b).status() == 204
        expect is_repeat_of(repeat(cy, week_b), week_a, [2])
        clerk.get(week_a).text_at("phase")
      },
    )

    expect drawn.status() == 201 and phase_once_served == "closed"
  })
}

// ## Menus after a draw

// Ann holds pitch 1, Bo holds its neighbor 2, and Di holds 3, which has no neighbors.
fn three_holders(clerk: TestClient) -> (TestClient, TestClient, TestClient) {
  expect clerk.delete("/pitches/2/neighbors/3").status() == 204
  (ann, bo) = (trader(clerk, "Ann", ["Tea"]), trader(clerk, "Bo", ["Tea", "Water"]))
  di = trader(clerk, "Di", ["Soup"])
  _ = (enter(ann, [1]), enter(bo, [2]), enter(di, [3]))
  close_entries()
  expect run_draw(clerk).status() == 201 and count_winners(clerk) == 3
  (ann, bo, di)
}

test "a winner can't copy a neighbor's present menu" {
  with_server(() => {
    (ann, bo, _) = three_holders(open_market())
    refusal = set_menu(bo, [" TEA "])
    expect is_same_as_neighbor(refusal) and menu_of(bo) == `["Tea","Water"]`

    // They're both told the same, so it names neither.
    expect set_menu(ann, ["water", "tea"]).body == refusal.body
    expect set_menu(ann, ["Soup"]).status() == 204
    expect set_menu(bo, ["Tea"]).status() == 204
  })
}

test "a winner can't copy a neighbor's menu in Turkish capitals" {
  with_server(() => {
    (ann, bo, _) = three_holders(open_market())
    expect set_menu(ann, ["Balık ekmek"]).status() == 204
    expect is_same_as_neighbor(set_menu(bo, ["BALIK EKMEK"]))
  })
}

test "a clerk may make neighbors of identical menus, which can be kept but not gone back to" {
  with_server(() => {
    clerk = open_market()
    (ann, _, di) = three_holders(clerk)
    expect set_menu(ann, ["Soup"]).status() == 204
    expect clerk.put("/pitches/1/neighbors/3", "").status() == 204

    expect set_menu(di, ["SOUP"]).status() == 204 and menu_of(di) == `["SOUP"]`
    expect set_menu(di, ["Pie"]).status() == 204
    expect set_menu(di, ["Soup"]).status() == 409
    expect clerk.get("{week_a}/replay").json_at("matches") == "true"
  })
}

test "a pitch is held until its week's Sunday ends in UTC" {
  with_server(() => {
    (_, bo, _) = three_holders(open_market())
    move_clock_to("2027-03-14T23:59:59Z")
    expect set_menu(bo, ["Tea"]).status() == 409
    move_clock_to("2027-03-15T00:00:00Z")
    expect set_menu(bo, ["Tea"]).status() == 204
  })
}

test "vendors who hold pitches in different weeks aren't neighbors" {
  with_server(() => {
    clerk = open_market()
    _ = open_week(clerk, week_b)
    (ann, bo) = (trader(clerk, "Ann", ["Tea"]), trader(clerk, "Bo", ["Pie"]))
    _ = (enter(ann, [1]), enter(bo, [2], week_b))
    close_entries()
    expect run_draw(clerk).status() == 201 and run_draw(clerk, week_b).status() == 201

    for day in [6, 14, 15] {
      move_clock_to(noon_on(day))
      expect set_menu(bo, ["Tea"]).status() == 204 and set_menu(bo, ["Pie"]).status() == 204
    }
  })
}

test "a menu counts as it's written, even if its key is from an earlier release" {
  checked_key: Sql = each("null", "checked_key")
  with_server(() => {
    clerk = open_market()
    (_, bo, di) = three_holders(clerk)
    _ = (set_menu(di, ["Tea"]), clerk.put("/pitches/1/neighbors/3", ""))
    run_sql("update vendor set menu_key = 'old', checked_key = {checked_key}")

    expect is_same_as_neighbor(set_menu(bo, ["Tea"]))
    expect set_menu(bo, ["Pie"]).status() == 204 and set_menu(di, ["TEA"]).status() == 204
  })
}

test "every neighbor's menu counts, even if they're read in several batches" {
  with_server(() => {
    clerk = open_market()
    vendors = List.filled_by(25, at => trader(clerk, "Vendor {at}", ["Dish {at}"]))
    for at, vendor in vendors {
      _ = add_pitch(clerk, "Stall {at}")
      expect enter(vendor, [at + 1]).status() == 204
      if at > 0 {
        expect clerk.put("/pitches/1/neighbors/{at + 1}", "").status() == 204
      }
    }

    close_entries()
    expect run_draw(clerk).status() == 201
    run_sql("update vendor set menu_key = 'old'")
    for at in 1..25 {
      expect is_same_as_neighbor(set_menu(vendors[0], ["Dish {at}"]))
    }

    expect set_menu(vendors[0], ["Pie"]).status() == 204
  })
}

test "when two neighbors send the same menu at once, only one gets it" {
  set_time_limit(120s)
  with_server(() => {
    (ann, bo, _) = three_holders(open_market())
    statuses =
      simulate(only: [], () => tasks.map_index(2, i => set_menu([ann, bo][i], ["Pie"]).status()))
    expect statuses.sorted() == [204, 409] and menu_of(ann) != menu_of(bo)
  })
}

// A trigger holds up each change after its check, and before its commit.
test "when two neighbors send the same menu at once and it's slow to save, only one gets it" {
  with_server(() => {
    (ann, bo, _) = three_holders(open_market())
    add_stall_function()
    run_sql("create trigger stall after update on vendor execute function stall()")

    (_, statuses) = tasks.all(
      () => hold_lock(stall_lock),
      () => {
        wait(500ms)
        tasks.map_index(2, i => set_menu([ann, bo][i], ["Pie"]).status())
      },
    )

    expect statuses.sorted() == [204, 409]
  })
}

// Tea stops being Ann's present menu while her request to keep it is under way.
test "a vendor can't keep a menu that they give up, and a neighbor takes, all at once" {
  set_time_limit(120s)
  with_server(() => {
    (ann, bo, _) = three_holders(open_market())
    (kept, taken) = simulate(
      only: [],
      () => tasks.all(
        () => set_menu(ann, ["Tea"]).status(),
        () => {
          expect set_menu(ann, ["Pie"]).status() == 204
          set_menu(bo, ["Tea"]).status()
        },
      ),
    )

    expect (kept, taken) is (204, 204) | (204, 409) | (409, 204)
    expect menu_of(ann) != menu_of(bo)
  })
}

// This is the same race, with both requests for Tea held up by that menu's lock.
test "a vendor's two changes at once take turns, even if the first is held up" {
  with_server(() => {
    (ann, bo, _) = three_holders(open_market())
    label = "public/menu/{menus.key(["Tea"])}"
    (_, statuses) = tasks.all(
      () => hold_lock("select pg_advisory_xact_lock(hashtextextended({label}, 0))::text"),
      () => tasks.map_index(3, i => {
        wait(500ms * (i + 1))
        set_menu([bo, ann, ann][i], [["Tea", "Tea", "Pie"][i]]).status()
      }),
    )

    expect statuses == [409, 204, 204] and menu_of(ann) == `["Pie"]`
  })
}

// ## The report

test "the report ranks vendors with valid permits by the draws that they lost" {
  with_server(() => {
    clerk = open_market()
    vendors = ["Ann", "Bo", "Cy", "Di", "Ed"].map(name => trader(clerk, name, ["{name}'s pie"]))

    // Pitch 3 is off offer, so whoever asks for it loses. A 0 is a week that they don't enter.
    _ = clerk.patch("/pitches/3", `{"is_offered":false}`)
    choices = [
      ("2027-03-08", [3, 3, 3, 1, 3]),
      ("2027-03-15", [1, 3, 3, 0, 0]),
      ("2027-03-22", [0, 0, 3, 0, 0]),
    ]
    for (monday, wanted) in choices {
      _ = open_week(clerk, "/weeks/{monday}")
      for at, pitch in wanted {
        if pitch != 0 {
          expect enter(vendors[at], [pitch], "/weeks/{monday}").status() == 204
        }
      }
    }

    expect unlucky(clerk).is_empty()
    close_entries()
    for (monday, _) in choices { expect run_draw(clerk, "/weeks/{monday}").status() == 201 }

    expect unlucky(clerk) == ["Cy 3", "Bo 2", "Ed 1", "Ann 1"]
    expect unlucky(clerk, "never_won=true") == ["Cy 3", "Bo 2", "Ed 1"]
    expect unlucky(clerk, "after={clerk.get("{report}?limit=3").text_at("next")}") == ["Ann 1"]
    expect clerk.get(report).json_at("items.3")
      == `{"vendor_id":2,"name":"Ann","menu":["Ann's pie"],"losses":1,"wins":1}`

    // Today is 2027-03-05. Ann gets a second permit, Bo's ends today, and Cy's is revoked.
    _ = issue_permit(clerk, id_of(vendors[0]))
    _ = clerk.patch("/permits/2", `{"last_day":"2027-03-05"}`)
    _ = clerk.patch("/permits/3", `{"is_revoked":true}`)
    _ = clerk.patch("/permits/5", `{"first_day":"2027-03-06"}`)
    expect unlucky(clerk) == ["Bo 2", "Ann 1"]
    expect unlucky(clerk, "on=2027-03-06") == ["Ed 1", "Ann 1"]
    expect vendors[0].get(report).status() == 403
  })
}

// ## After the draw

test "whoever got no pitch waits, in the order of their turns" {
  with_drawn_week(scene: cast => {
    expect cast.auditor.get("{week_a}/replay").json_at("matches") == "true"
    expect waiting(cast.auditor) == ["1 Di", "2 Ed", "3 Flo"]
    expect cast.flo.get("{week_a}/waiting").body == `{"items":[{"place":3,"vendor_id":6}]}`
    expect waiting(cast.ann).is_empty()

    next = cast.clerk.get("{week_a}/waiting?limit=2").text_at("next")
    expect waiting(cast.clerk, "after={next}") == ["3 Flo"]
  })
}

test "the street shows the office who stands where, and a vendor their own pitch" {
  with_drawn_week(scene: cast => {
    expect street(cast.auditor) == ["1 Ann", "2 Bo", "3 Cy"]
    expect problems(cast.auditor) == ["[]", "[]", "[]"]

    bos_row = cast.auditor.get("{week_a}/street").json_at("items.1")
    expect bos_row
      == `{"pitch_id":2,"pitch_name":"Middle","vendor_id":2,"vendor_name":"Bo","menu":["Soup"],"problems":[]}`
    expect cast.bo.get("{week_a}/street").json_at("items") == "[{bos_row}]"
    expect street(cast.di).is_empty()

    next = cast.clerk.get("{week_a}/street?limit=2").text_at("next")
    expect street(cast.clerk, "after={next}") == ["3 Cy"]
  })
}

test "the street lists each holder's problems, which free no pitch" {
  has_old_keys = each(false, true)
  with_drawn_week(scene: cast => {
    clerk = cast.clerk
    expect set_menu(cast.ann, ["PIE"]).status() == 204
    expect clerk.put("/pitches/1/neighbors/3", "").status() == 204
    expect clerk.patch("/permits/3", `{"is_revoked":true}`).status() == 204
    expect clerk.patch("/pitches/3", `{"is_offered":false}`).status() == 204
    if has_old_keys { run_sql("update vendor set menu_key = 'old' where id < 3") }

    all_three = `["no_permit","not_offered","same_as_neighbor"]`
    expect problems(clerk) == [`["same_as_neighbor"]`, "[]", all_three]
    expect problems(cast.cy) == [all_three] and street(clerk) == ["1 Ann", "2 Bo", "3 Cy"]

    // The neighbor needn't be on the same page.
    expect clerk.get("{week_a}/street?limit=1").json_at("items.0.problems")
      == `["same_as_neighbor"]`

    expect release(clerk, "Cy").status() == 204 and changes(clerk) == ["released Cy 3 by 7"]
    expect street(clerk) == ["1 Ann", "2 Bo"] and problems(clerk) == ["[]", "[]"]
  })
}

// Ann and Bo won neighboring pitches when their menus' keys differed, and want them next week too.
// `folded` is what each key was the hash of.
test "Turkish menus from an earlier release are now identical, and their draw stands" {
  (dishes, folded): (List<Text>, List<Text>) = each(
    (["Balık ekmek", "BALIK EKMEK"], ["balık ekmek", "balik ekmek"]),
    (["İskender", "iskender"], ["i\u{307}skender", "iskender"]),
    (["Bal\u{1d6a4}k", "Balik"], ["balık", "balik"]),
  )
  sold: Sql = """
    update vendor set menu = array[dish], menu_key = key, checked_key = key
    from unnest({dishes}::text[], {folded}::text[]) with ordinality as sold (dish, plain, id),
      encode(sha256(convert_to(plain, 'UTF8')), 'hex') key
    where vendor.id = sold.id
    """
  inserts = drawn_week[..3] + [sold] + drawn_week[3..]
  with_saved_rows(steps_before_one_i, inserts, () => {
    clerk = join("Cleo", "clerk")
    expect problems(clerk) == [`["same_as_neighbor"]`, `["same_as_neighbor"]`, "[]"]

    expect open_week(clerk, week_b).status() == 204
    for id in [1, 2] {
      expect enter(new_token(clerk, "vendor", id), [id], week_b).status() == 204
    }

    close_entries()
    expect run_draw(clerk, week_b).status() == 201
    expect count_winners(clerk, week_b) == 1
    expect clerk.get("{week_a}/replay").json_at("matches") == "true"
    expect street(clerk) == ["1 Ann", "2 Bo", "3 Cy"]
  })
}

// ## Releases

test "a holder gives up their pitch for good" {
  with_drawn_week(scene: cast => {
    expect changes(cast.auditor).is_empty() and release(cast.ann, "Ann").status() == 204
    expect cast.auditor.get("{week_a}/street").json_at("items.0")
      == `{"pitch_id":1,"pitch_name":"North","vendor_id":null,"vendor_name":null,"menu":null,"problems":[]}`
    expect street(cast.ann).is_empty() and waiting(cast.ann).is_empty()
    expect is_conflict(release(cast.ann, "Ann"), "already_released")
    expect is_conflict(release(cast.clerk, "Ann"), "already_released")

    listed = cast.ann.get("{week_a}/changes")
    made_at = listed.text_at("items.0.made_at")
    expect made_at.starts_with("2027-03-01T09:00:")
    expect listed.json_at("items").replace(made_at, "TIME")
      == `[{"id":1,"kind":"released","vendor_id":1,"pitch_id":1,"clerk_id":null,"made_at":"TIME"}]`
    expect changes(cast.bo).is_empty()
    expect is_refused("update change set clerk_id = 7") and is_refused("delete from change")
  })
}

test "when a vendor leaves the list the rest move up, and no page skips one" {
  with_drawn_week(scene: cast => {
    next = cast.clerk.get("{week_a}/waiting?limit=1").text_at("next")
    expect release(cast.clerk, "Di").status() == 204
    expect waiting(cast.clerk, "after={next}") == ["1 Ed", "2 Flo"]
    expect waiting(cast.flo) == ["2 Flo"] and changes(cast.di) == ["released Di null by 7"]
    expect is_conflict(release(cast.di, "Di"), "already_released")
  })
}

test "only the vendor or a clerk can release someone, who has to have had a turn" {
  with_drawn_week(scene: cast => {
    expect release(cast.di, "Ann").status() == 404
    for other in [cast.auditor, admin()] { expect release(other, "Ann").status() == 403 }

    gus = trader(cast.clerk, "Gus", ["Nuts"])
    for by in [gus, cast.clerk] {
      for id in [id_of(gus), id_of(cast.clerk), 99] {
        expect release_vendor(by, id).status() == 404
      }
    }

    expect changes(cast.clerk).is_empty()
  })
}

// ## Fills

test "a released pitch goes to the first on the list who can have it, even in an old week" {
  with_drawn_week(each(steps_before_releases, database.Migrations.steps.size), cast => {
    Cast { ann, bo, flo, auditor, .. } = cast
    parts = ["draw", "outcomes", "inputs", "replay"]
    announced = parts.map(part => auditor.get("{week_a}/{part}").body)
    expect waiting(auditor) == ["1 Di", "2 Ed", "3 Flo"] and waiting(flo) == ["3 Flo"]
    expect street(auditor) == ["1 Ann", "2 Bo", "3 Cy"] and changes(auditor).is_empty()

    expect release(bo, "Bo").status() == 204
    expect street(auditor) == ["1 Ann", "2 Flo", "3 Cy"] and waiting(auditor) == ["1 Di", "2 Ed"]
    expect changes(auditor) == ["released Bo 2", "granted Flo 2"]
    expect changes(flo) == ["granted Flo 2"]
    expect parts.map(part => auditor.get("{week_a}/{part}").body) == announced
    expect auditor.get("{week_a}/replay").json_at("matches") == "true"

    // Menus go by the present holders.
    expect is_same_as_neighbor(set_menu(flo, ["Tea"])) and set_menu(bo, ["Tea"]).status() == 204
    expect is_same_as_neighbor(set_menu(ann, ["Pie"]))

    expect release(ann, "Ann").status() == 204 and street(auditor) == ["1 empty", "2 Flo", "3 Cy"]
    expect release(flo, "Flo").status() == 204 and street(auditor) == ["1 empty", "2 Di", "3 Cy"]
    expect is_conflict(release(bo, "Bo"), "already_released")

    next = auditor.get("{week_a}/changes?limit=2").text_at("next")
    expect changes(auditor, "after={next}") == ["released Ann 1", "released Flo 2", "granted Di 2"]
  })
}

test "a pitch that nobody could have stays empty until the next fill" {
  with_drawn_week(scene: cast => {
    Cast { bo, di, flo, clerk, .. } = cast
    expect release(di, "Di").status() == 204 and waiting(clerk) == ["1 Ed", "2 Flo"]
    expect set_menu(flo, ["Tea"]).status() == 204 and release(bo, "Bo").status() == 204
    expect set_menu(flo, ["Pie"]).status() == 204 and waiting(flo) == ["2 Flo"]

    // Nor does a request that's refused fill it.
    expect release(bo, "Bo").status() == 409
    for other in [flo, cast.auditor, admin()] { expect fill(other).status() == 403 }
    expect street(clerk) == ["1 Ann", "2 empty", "3 Cy"]

    filled = fill(clerk)
    expect filled.status() == 200 and filled.body == `{"granted":1}`
    expect fill(clerk).body == `{"granted":0}`
    expect changes(clerk) == ["released Di null", "released Bo 2", "granted Flo 2 by 7"]
  })
}

test "a fill goes by today's offer and permits, which have to cover the days that are past too" {
  (permits, granted): (List<(Int, Int)>, List<Text>) = each(
    ([(8, 10), (11, 14)], ["granted Ed 4 by 7", "granted Flo 2 by 7"]),
    ([(11, 14)], ["granted Flo 4 by 7"]),
  )
  with_drawn_week(scene: cast => {
    clerk = cast.clerk
    move_clock_to("2027-03-11T12:00:00Z")
    expect clerk.patch("/pitches/4", `{"is_offered":true}`).status() == 204
    issue_permits(clerk, id_of(cast.ed), permits, [])
    expect release(clerk, "Bo").status() == 204
    expect changes(clerk) == ["released Bo 2 by 7"] + granted
  })
}

test "a vendor who leaves the list sets off a fill too" {
  with_drawn_week(scene: cast => {
    expect cast.clerk.patch("/pitches/4", `{"is_offered":true}`).status() == 204
    expect release(cast.di, "Di").status() == 204
    expect changes(cast.clerk) == ["released Di null", "granted Flo 4"]
  })
}

test "a fill compares menus as they're written, even if their keys are from an earlier release" {
  old_key: Sql = each("'old'", "'old ' || id")
  with_drawn_week(scene: cast => {
    run_sql("update vendor set menu_key = {old_key}, checked_key = null")
    expect release(cast.bo, "Bo").status() == 204
    expect changes(cast.clerk) == ["released Bo 2", "granted Flo 2"]
  })
}

test "releases and fills stop when the week's Sunday ends in UTC" {
  with_drawn_week(scene: cast => {
    Cast { ann, bo, clerk, .. } = cast
    move_clock_to("2027-03-14T23:59:59Z")
    expect release(bo, "Bo").status() == 204

    move_clock_to("2027-03-15T00:00:00Z")
    for reply in [release(ann, "Ann"), release(bo, "Bo"), fill(clerk)] {
      expect is_conflict(reply, "week_over")
    }

    expect release(ann, "Bo").status() == 404
    expect release_vendor(clerk, 99).status() == 404
    expect street(clerk) == ["1 Ann", "2 Flo", "3 Cy"]
  })
}

// Calls each of the five routes that are for a drawn week.
fn street_statuses(by: TestClient, week_path: Str) -> List<Int> {
  reads = ["waiting", "street", "changes"].map(list => by.get("{week_path}/{list}"))
  (reads + [release(by, "Ann", week_path), fill(by, week_path)]).map(reply => reply.status())
}

test "a week has no street until it's drawn, and the admin never sees it" {
  with_drawn_week(scene: cast => {
    expect street_statuses(admin(), week_a) == [403; 5]
    expect street_statuses(cast.clerk, week_b) == [404; 5]

    expect open_week(cast.clerk, week_b).status() == 204
    expect enter(cast.ann, [1], week_b).status() == 204
    expect street_statuses(cast.clerk, week_b) == [404; 5]
    close_entries()
    expect street_statuses(cast.clerk, week_b) == [404; 5]
  })
}

test "the report counts a granted week as a win, and a release changes neither count" {
  with_drawn_week(each(steps_before_releases, database.Migrations.steps.size), cast => {
    clerk = cast.clerk
    expect unlucky(clerk) == ["Flo 1", "Di 1"]
    expect release(cast.bo, "Bo").status() == 204 and unlucky(clerk) == ["Di 1"]

    // Pitch 4 is off offer, so both lose the next week.
    _ = open_week(clerk, week_b)
    _ = (enter(cast.bo, [4], week_b), enter(cast.flo, [4], week_b))
    close_entries()
    expect run_draw(clerk, week_b).status() == 201
    for name in ["Di", "Flo"] { expect release(clerk, name).status() == 204 }

    expect unlucky(clerk) == ["Flo 1", "Di 1", "Bo 1"]
    expect unlucky(clerk, "never_won=true") == ["Di 1"]
    expect clerk.get(report).int_at("items.0.wins") == 1
  })
}

// ## Changes that the database refuses

// Saves a change as a route with a bug might.
fn is_change_refused(kind: Str, name: Str, pitch_id: Int?) -> Bool {
  is_refused("""
    insert into change (week, kind, vendor_id, pitch_id)
    select '2027-03-08', {kind}, id, {pitch_id} from account where name = {name}
    """)
}

test "the database itself refuses a change that doesn't follow from who holds what" {
  with_drawn_week(scene: _ => {
    expect is_change_refused("released", "Cy", 1) and is_change_refused("released", "Cy", none)
    expect is_change_refused("released", "Di", 3) and is_change_refused("granted", "Di", 3)
    expect not is_change_refused("released", "Cy", 3)

    expect is_change_refused("released", "Cy", 3)
    expect is_change_refused("granted", "Cy", 3) and is_change_refused("granted", "Bo", 3)
    expect not is_change_refused("granted", "Di", 3)

    expect is_change_refused("granted", "Flo", 3) and is_change_refused("granted", "Di", 4)
    expect not is_change_refused("released", "Flo", none)
    expect is_change_refused("granted", "Flo", 4)
  })
}

test "the database itself refuses a grant that lacks a day's permit" {
  gap = each(8, 11, 14)
  with_drawn_week(scene: cast => {
    expect is_change_refused("granted", "Ed", 4)
    issue_permits(cast.clerk, 5, [(1, gap - 1), (gap + 1, 31)], [(gap, gap)])
    expect is_change_refused("granted", "Ed", 4)
    issue_permits(cast.clerk, 5, [(gap, gap)], [])
    expect not is_change_refused("granted", "Ed", 4)
  })
}

test "the database itself refuses a grant beside a present holder's menu" {
  with_drawn_week(scene: cast => {
    _ = (set_menu(cast.di, ["TEA"]), set_menu(cast.flo, ["tea"]))
    expect not is_change_refused("released", "Bo", 2)
    expect is_change_refused("granted", "Di", 2)
    expect not is_change_refused("released", "Ann", 1)
    expect not is_change_refused("granted", "Di", 2)
    expect is_change_refused("granted", "Flo", 1)
  })
}

// ## Releases that race

test "two releases at once end as if the one that's listed first had come first" {
  set_time_limit(120s)
  with_drawn_week(scene: cast => {
    statuses = simulate(
      only: [],
      () => tasks.all(
        () => release(cast.ann, "Ann").status(),
        () => release(cast.bo, "Bo").status(),
      ),
    )

    listed = changes(cast.clerk)
    expect statuses == (204, 204) and street(cast.clerk)[0] == "1 empty"
    expect listed == ["released Ann 1", "released Bo 2", "granted Di 2"]
      or listed == ["released Bo 2", "granted Flo 2", "released Ann 1"]
  })
}

test "a vendor who copies a menu during a release gets the menu or the pitch beside it" {
  set_time_limit(120s)
  with_drawn_week(scene: cast => {
    (released, copied) = simulate(
      only: [],
      () => tasks.all(() => release(cast.bo, "Bo"), () => set_menu(cast.flo, ["Tea"])),
    )

    expect released.status() == 204
    expect (copied.status(), street(cast.clerk)[1]) is (409, "2 Flo") | (204, "2 empty")
  })
}

type Rival =
  | same_release
  | next_release
  | fill
  | copied_menu
  | revoked_permit
  | new_neighbors
  | off_offer

test "whatever could alter a release's fill waits for it, and comes after it" {
  set_time_limit(120s)
  rival = each(Rival.all)
  with_drawn_week(scene: cast => during_bos_release(cast, () => {
    clerk = cast.clerk
    match rival {
      :same_release => expect is_conflict(release(clerk, "Bo"), "already_released")
      :next_release => expect release(cast.ann, "Ann").status() == 204
      :fill => expect fill(clerk).body == `{"granted":0}`
      :copied_menu => expect is_same_as_neighbor(set_menu(cast.flo, ["Tea"]))
      :revoked_permit => expect clerk.patch("/permits/5", `{"is_revoked":true}`).status() == 204
      :new_neighbors => expect clerk.put("/pitches/2/neighbors/3", "").status() == 204
      :off_offer => expect clerk.patch("/pitches/2", `{"is_offered":false}`).status() == 204
    }

    expect street(cast.flo) == ["2 Flo"]
  }))
}

test "a release waits for a menu that's still being saved" {
  with_drawn_week(scene: cast => {
    (_, released) = tasks.all(
      () => hold_lock("update vendor set menu = array['Tea'], checked_key = null where id = 6"),
      () => {
        wait(500ms)
        release(cast.bo, "Bo")
      },
    )

    expect released.status() == 204 and street(cast.clerk)[1] == "2 empty"
  })
}

// The crowd is larger than the server's 16 connections.
test "a release and a crowd behind it hold up no reads, and no entries for another week" {
  set_time_limit(120s)
  with_drawn_week(scene: cast => {
    clerk = cast.clerk
    _ = open_week(clerk, week_b)
    during_bos_release(cast, () => {
      _ = tasks.all(
        () => tasks.map_index(20, at => if at % 2 == 0 {
          fill(clerk)
        } else {
          release(clerk, "Cy")
        }),
        () => {
          wait(200ms)
          for part in ["", "/waiting", "/changes", "/entries", "/outcomes", "/replay"] {
            expect clerk.get("{week_a}{part}").status() == 200
          }

          for path in ["/permits", "/vendors", "/pitches", report] {
            expect clerk.get(path).status() == 200
          }

          for vendor in [cast.bo, cast.flo] { expect enter(vendor, [2], week_b).status() == 204 }
          expect street(clerk) == ["1 Ann", "2 Bo", "3 Cy"]
        },
        () => {
          wait(200ms)
          expect is_repeat_of(repeat(cast.di, week_b), week_a, [2, 3])
          expect street(clerk) == ["1 Ann", "2 Bo", "3 Cy"]
        },
      )
    })
  })
}

test "a release that's still waiting for its turn when Sunday ends is too late" {
  with_drawn_week(scene: cast => {
    move_clock_to("2027-03-14T23:59:59Z")
    (_, released) = tasks.all(
      () => hold_lock("select starts_on from week for update"),
      () => {
        wait(500ms)
        release(cast.bo, "Bo")
      },
    )

    expect is_conflict(released, "week_over")
  })
}

test "a release and its fill both happen or neither does, whatever fails" {
  set_time_limit(120s)
  with_drawn_week(scene: cast => {
    retrying = with_key(cast.bo, "release-1")
    first = simulate(() => release(retrying, "Bo"))
    both: List<Text> = ["released Bo 2", "granted Flo 2"]
    listed = changes(cast.clerk)
    expect listed == both or (listed.is_empty() and first.end is not :status(204))

    // If its connection stalled, the first try holds its key until Postgres ends it for being idle.
    wait(61s)
    expect release(retrying, "Bo").status() == 204 and changes(cast.clerk) == both
  })
}

// ## Crowds

// Holds up Ann's entry in week C, and whatever uses these tables or reads an outcome. A lock on the
// outcomes' table would hold up every entry, since the database's rules name it.
fn stall_crowds(held_for: Duration) {
  run_sql("alter table outcome enable row level security, force row level security")
  run_sql("create policy stall on outcome using (pg_advisory_xact_lock_shared(1)::text = '')")
  hold_lock(
    """
      do 'begin
        lock table permit, permit_change, invitation, neighbor, change;
        perform pg_advisory_xact_lock(1);
        perform from entry where vendor_id = 1 for update;
      end'
      """,
    held_for,
  )
}

// Sends `size` requests at once, which are held up. Di then enters, repeats and withdraws in week
// C, all within a second. Returns the crowd's replies.
fn serve_di_during(cast: Cast, size: Int, send: concurrent fn(Int) -> Reply) -> List<Reply> {
  (_, replies, _) = tasks.all(
    () => stall_crowds(2s),
    () => {
      wait(200ms)
      tasks.map_index(size, at => send(at))
    },
    () => {
      wait(700ms)
      began = checkpoint().at
      expect enter(cast.di, [1], week_c).status() == 204
      expect is_repeat_of(repeat(cast.di, week_c), week_a, [2, 3])
      expect withdraw(cast.di, week_c).status() == 204
      expect checkpoint().at - began < 1000
    },
  )

  replies
}

test "52 slow replays hold up no entry" {
  with_three_weeks(cast => {
    replies = serve_di_during(cast, 52, _ => cast.auditor.get("{week_a}/replay"))
    expect replies.all(reply => reply.json_at("matches") == "true")
  })
}

const slow_reads: List<Text> = [
  "/permits",
  "/permit-changes",
  "/invitations",
  "/pitches",
  "{week_a}/outcomes",
  "{week_a}/replay",
  "{week_a}/waiting",
  "{week_a}/street",
  "{week_a}/changes",
  "{report}",
]

// Each crowd is larger than the server's 16 connections.
test "a crowd of any slow read holds up no entry" {
  set_time_limit(120s)
  path = each(slow_reads)
  with_three_weeks(cast => {
    replies = serve_di_during(cast, 20, _ => cast.clerk.get(path))
    expect replies.all(reply => reply.status() == 200)
  })
}

test "a crowd of one vendor's entries, repeats or withdrawals holds up no entry of another's" {
  (method, path, body): (Str, Str, Str) =
    each(("PUT", "entry", `{"ranking":[1]}`), ("POST", "entry/repeat", ""), ("DELETE", "entry", ""))
  with_three_weeks(cast => {
    replies = serve_di_during(cast, 20, _ => cast.ann.call(method, "{week_c}/{path}", body))
    expect replies.count(reply => reply.status() < 300) == if method == "DELETE" { 1 } else { 20 }
  })
}

test "a crowd of every kind of request at once, much of it the vendor's own, holds up no entry" {
  with_three_weeks(cast => {
    replies = serve_di_during(cast, 100, at => match at % 5 {
      0 => cast.clerk.get(slow_reads[at / 5 % slow_reads.size])
      1 => cast.di.get("/permits")
      2 => cast.auditor.get("{week_a}/replay")
      3 => issue_permit(cast.clerk, 1)
      else => enter(cast.ann, [1], week_c)
    })

    expect replies.all(reply => reply.status() < 300)
  })
}

test "a request that waits too long for its turn gets 503, and isn't done" {
  with_three_weeks(cast => {
    (_, replies) = tasks.all(
      () => stall_crowds(25s),
      () => {
        wait(200ms)
        tasks.map_index(10, at => if at < 5 {
          issue_permit(cast.clerk, 5)
        } else {
          cast.ed.get("/permits")
        })
      },
    )

    refused = replies.filter(reply => reply.status() >= 300)
    expect refused.map(reply => "{reply.status()} {reply.text_at("code")}")
      == ["503 busy", "503 busy"]
    expect cast.ed.get("/permits").int_at("items.size") == 4
  })
}

// ## Against a plain market

// Each dish has two menus that are identical.
const menus_of_dish: List<List<List<Text>>> = [
  [["Tea"], [" TEA", "tea"]],
  [["Tea", "Pie"], ["pie", "Tea"]],
  [["Soup"], ["SOUP "]],
]

// The server's callers beside the model. A vendor has the same position in both.
type Twins { clerk: TestClient, vendors: List<TestClient>, market: model.Market, rng: random.Rng }

fn Twins.open(seed: u64, vendor_count: Int = 4) -> Twins {
  var twins = Twins {
    clerk: open_market(),
    vendors: [],
    market: model.Market {},
    rng: random.new(seed),
  }

  twins.market.offered = Set.of([1, 2, 3])
  twins.market.neighbors = Set.of([(1, 2), (2, 1), (2, 3), (3, 2)])
  for name in vendor_names[..vendor_count] {
    vendor = trader(twins.clerk, name, ["Tea"])
    id = id_of(vendor)
    twins.vendors.push(vendor)
    twins.market.vendors.push(model.Vendor { id, dish: 0 })
    twins.market.permits.push(model.Permit { vendor_id: id, first_day: 1, last_day: 31 })
  }

  twins
}

fn Twins.shuffled_pitches(edit self) -> List<Int> {
  var ids: List<Int> = [1, 2, 3]
  @rng.shuffle(edit ids)
  ids
}

// Its days are within one of the week's ends, where a slip would show.
fn Twins.any_permit(edit self, vendor_id: Int, monday: Int) -> model.Permit {
  model.Permit {
    vendor_id,
    first_day: monday + 1 - @rng.below(3),
    last_day: monday + 5 + @rng.below(3),
  }
}

// The vendor enters, or withdraws if the ranking that's picked is empty. Some then repeat.
fn Twins.change_entry(edit self, at: Int, monday: Int) {
  ranking = copy @shuffled_pitches().first_items(min(@rng.below(8), 3))
  status = set_entry(@vendors[at], ranking, week_of(monday)).status()
  expect status == @market.set_entry(monday, @market.vendors[at].id, ranking)
  if @rng.below(4) == 0 { @repeat_entry(at, monday) }
}

fn Twins.repeat_entry(edit self, at: Int, monday: Int) {
  reply = repeat(@vendors[at], week_of(monday))
  match @market.repeat(monday, @market.vendors[at].id) {
    :copied(last) => expect is_repeat_of(reply, week_of(last.monday), last.ranking)
    :refused(status, code) => expect reply.status() == status and reply.text_at("code") == code
  }
}

fn Twins.change_menu(edit self, at: Int, dish: Int) {
  today = time.date(Moment.from_ms(checkpoint().at)).day
  reply = set_menu(@vendors[at], menus_of_dish[dish][@rng.below(2)])
  if @market.may_sell(@market.vendors[at], dish, today) {
    expect reply.status() == 204
    @market.vendors[at].dish = dish
  } else {
    expect is_same_as_neighbor(reply)
  }
}

fn Twins.toggle_neighbors(edit self, pitch: Int, other: Int) {
  were_neighbors = @market.neighbors.has((pitch, other))
  method = if were_neighbors { "DELETE" } else { "PUT" }
  expect @clerk.call(method, "/pitches/{pitch}/neighbors/{other}", "").status() == 204
  for pair in [(pitch, other), (other, pitch)] {
    if were_neighbors {
      _ = @market.neighbors.swap_remove(pair)
    } else {
      @market.neighbors.add(pair)
    }
  }
}

type MarketChange = menu | new_permit | amended_permit | renewal | offer | neighbors

fn Twins.change_market(edit self, monday: Int) {
  at = @rng.below(@vendors.size)
  pitches = @shuffled_pitches()
  (pitch, other) = (pitches[0], pitches[1])
  is_on = @rng.below(3) > 0

  match MarketChange.all[@rng.below(MarketChange.all.size)] {
    :menu => @change_menu(at, @rng.below(2))
    :new_permit => {
      permit = @any_permit(@market.vendors[at].id, monday)
      issued =
        issue_permit(@clerk, permit.vendor_id, march(permit.first_day), march(permit.last_day))
      expect issued.status() == 201
      @market.permits.push(permit)
    }
    :amended_permit => {
      amended = @rng.below(@market.permits.size)
      permit = model.Permit {
        ..@any_permit(@market.permits[amended].vendor_id, monday),
        is_revoked: not is_on,
      }

      terms = json.object()
        .put("first_day", march(permit.first_day))
        .put("last_day", march(permit.last_day))
        .put("is_revoked", permit.is_revoked)
      expect @clerk.patch("/permits/{amended + 1}", terms.finish()).status() == 204
      @market.permits[amended] = permit
    }
    :renewal => {
      // A permit now ends midweek, and the next overlaps it, meets it or leaves a day out.
      renewed = @rng.below(@market.permits.size)
      vendor_id = @market.permits[renewed].vendor_id
      last_day = monday + @rng.below(6)
      first_day = last_day + @rng.below(3)
      expect move_permit(@clerk, renewed + 1, march(1), march(last_day)).status() == 204
      expect issue_permit(@clerk, vendor_id, march(first_day), march(31)).status() == 201
      @market.permits[renewed] = model.Permit { ..@market.permits[renewed], first_day: 1, last_day }
      @market.permits.push(model.Permit { vendor_id, first_day, last_day: 31 })
    }
    :offer => {
      body = json.object().put("is_offered", is_on).finish()
      expect @clerk.patch("/pitches/{pitch}", body).status() == 204
      if is_on { @market.offered.add(pitch) } else { @market.offered.retain(id => id != pitch) }
    }
    :neighbors => @toggle_neighbors(pitch, other)
  }
}

fn Twins.check_report(self, day: Int) {
  lines = items(@clerk.get("{report}?on={march(day)}")).map(line => {
    (line.int_at("vendor_id"), line.int_at("losses"), line.int_at("wins"))
  })

  expect lines == @market.unlucky(day).map(vendor => (vendor.id, vendor.losses, vendor.wins))
}

test "three weeks of changes, draws, replays and reports agree with a plain market" (seed: u64) {
  set_time_limit(5m)
  with_server(() => {
    var twins = Twins.open(seed), announced = Map<Text, Text>()
    for monday in [8, 15, 22] {
      (week_path, deadline) = (week_of(monday), noon_on(monday - 3))
      expect open_week(twins.clerk, week_path, deadline).status() == 204
      for at in [0, 1, 2, 3, 0, 1] {
        twins.change_entry(at, monday)
        twins.change_market(monday)
      }

      move_clock_to(deadline)
      for _ in 0..3 { twins.change_market(monday) }
      drawn = run_draw(twins.clerk, week_path)
      expect drawn.status() == 201

      outcomes = json.encode(twins.market.draw(monday, drawn.text_at("seed")))
      expect twins.clerk.get("{week_path}/outcomes").json_at("items") == outcomes
      announced[week_path] = outcomes
      twins.check_report(monday)
      twins.check_report(monday + 6)
    }

    for week_path, outcomes in announced {
      replayed = twins.clerk.get("{week_path}/replay")
      expect replayed.json_at("outcomes") == outcomes and replayed.json_at("matches") == "true"
    }
  })
}

// This reads the table, since some entries are sealed from everyone.
fn Twins.check_entries(self) {
  rows = test_db.rows("""
    select concat_ws(' ', week, vendor_id, to_json(ranking)) from entry order by week, vendor_id
    """)
  expect rows.map(row => row[0] else panic("it isn't null"))
    == @market.entries
      .sorted_by(entry => (entry.monday, entry.vendor_id))
      .map(entry => "{march(entry.monday)} {entry.vendor_id} {json.encode(entry.ranking)}")
}

// The weeks close in any order, and every week's entries are compared after each step.
test "entries, repeats and new tokens in four weeks agree with a plain market" (seed: u64) {
  set_time_limit(5m)
  with_server(() => {
    var twins = Twins.open(seed, vendor_count: 2), mondays: List<Int> = [8, 15, 22, 29]
    twins.rng.shuffle(edit mondays)
    for turn, monday in mondays {
      expect open_week(twins.clerk, week_of(monday), noon_on(2 + turn)).status() == 204
    }

    for turn, closing in mondays {
      for _ in 0..12 {
        (at, monday) = (twins.rng.below(2), mondays[twins.rng.below(4)])
        match twins.rng.below(7) {
          0..=2 => twins.change_entry(at, monday)
          3..=5 => twins.repeat_entry(at, monday)
          else => {
            (id, name) = (twins.market.vendors[at].id, vendor_names[at])
            twins.vendors[at] = new_token(twins.clerk, name, id)
            twins.market.replace_token(id)
          }
        }

        twins.check_entries()
      }

      move_clock_to(noon_on(2 + turn))
      twins.market.closed.add(closing)
    }
  })
}

fn Twins.draw_two_weeks(edit self) {
  for (monday, closing_day) in [(8, 4), (15, 5)] {
    (week_path, deadline) = (week_of(monday), noon_on(closing_day))
    expect open_week(@clerk, week_path, deadline).status() == 204
    for at in 0..@vendors.size { @change_entry(at, monday) }
    move_clock_to(deadline)
    _ = @market.draw(monday, run_draw(@clerk, week_path).text_at("seed"))
  }
}

// Both weeks are drawn before either begins, so a vendor may hold two pitches at once.
test "menus that change after two draws agree with a plain market" (seed: u64) {
  set_time_limit(5m)
  with_server(() => {
    var twins = Twins.open(seed)
    for at, dish in [0, 1, 2, 1] { twins.change_menu(at, dish) }
    twins.draw_two_weeks()

    for day in [6, 14, 15, 21, 22] {
      move_clock_to(noon_on(day))
      for at in [0, 1, 2, 3, 0, 1, 2, 3] { twins.change_menu(at, twins.rng.below(3)) }
      pitches = twins.shuffled_pitches()
      twins.toggle_neighbors(pitches[0], pitches[1])
    }
  })
}

fn Twins.check_street(self, monday: Int) {
  week_path = week_of(monday)
  stalls = json.decode<List<model.Stall>>(@clerk.get("{week_path}/street").json_at("items"))
  expect stalls == [1, 2, 3].filter_map(pitch => @market.stall(monday, pitch))

  expect items(@clerk.get("{week_path}/waiting")).map(line => line.int_at("vendor_id"))
    == @market.waiting.filter(waiter => waiter.monday == monday).map(waiter => waiter.vendor_id)

  listed = items(@clerk.get("{week_path}/changes")).map(change => model.Change {
    monday,
    kind: change.text_at("kind"),
    vendor_id: change.int_at("vendor_id"),
    pitch: change.json_at("pitch_id").to_int(),
    clerk_id: change.json_at("clerk_id").to_int(),
  })

  expect listed == @market.changes.filter(change => change.monday == monday)

  // An auditor who applies the changes to the outcomes gets the street, with no help from the
  // model.
  outcomes = json.decode<List<model.Outcome>>(@clerk.get("{week_path}/outcomes").json_at("items"))
  var holders =
    Map.of_pairs(outcomes.filter_map(outcome => (try outcome.pitch_id, outcome.vendor_id)))
  for change in listed {
    pitch = change.pitch else continue
    if change.kind == "released" {
      expect holders.swap_remove(pitch) == change.vendor_id
    } else {
      expect not holders.has(pitch) and not holders.values().has(change.vendor_id)
      holders[pitch] = change.vendor_id
    }
  }

  expect holders == Map.of_pairs(stalls.filter_map(stall => (stall.pitch_id, try stall.vendor_id)))
}

// Both weeks are drawn first, so that one's changes could be mistaken for the other's.
test "releases and fills in a changing market agree with a plain one" (seed: u64) {
  set_time_limit(5m)
  with_server(() => {
    var twins = Twins.open(seed, vendor_count: 6)
    clerk_id = id_of(twins.clerk)
    for at in 0..6 { twins.change_menu(at, twins.rng.below(3)) }
    twins.draw_two_weeks()

    for monday in [8, 15, 8, 15, 8, 15, 8, 15] {
      for _ in 0..2 { twins.change_market(monday) }
      twins.change_menu(twins.rng.below(6), twins.rng.below(3))

      (week_path, at) = (week_of(monday), twins.rng.below(8))
      if twins.market.vendors.get(at)?.id is some(id) {
        (by, by_id): (TestClient, Int?) = if twins.rng.below(2) == 0 {
          (twins.clerk, clerk_id)
        } else {
          (twins.vendors[at], none)
        }

        status = release_vendor(by, id, week_path).status()
        expect status == twins.market.release(monday, id, by_id)
      } else {
        granted = fill(twins.clerk, week_path).int_at("granted")
        expect granted == twins.market.fill(monday, clerk_id)
      }

      twins.check_street(monday)
      twins.check_report(monday)
    }
  })
}
