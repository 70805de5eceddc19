// Menus, and keeping identical ones apart.
import sql
import tasks
import server/scenarios { TestClient, wait }
import server/test_db
import ../menus
import ./calls {
  add_pitch, close_entries, count_winners, enter, enter_both_weeks, id_of, is_same_as_neighbor,
  join, menu_of, new_token, open_week, outcome_of, run_draw, set_menu, week_a, week_b,
}
import ./harness {
  add_stall_function, hold_lock, move_clock_to, noon_on, run_sql, stall_lock, steps_before_one_i,
  with_saved_rows, with_server,
}
import ./markets {
  changes, drawn_week, open_market, problems, release, street, trader, with_drawn_week,
}

with harness

test "a vendor sets their menu, which only they and the office see" {
  with_server(() => {
    (clerk, ann, bo) = (join("Cleo", "clerk"), join("Ann", "vendor"), join("Bo", "vendor"))
    expect set_menu(ann, ["Tea", "Soup, hot"]).status() == 204
    expect clerk.get("/vendors/2").body == `{"id":2,"name":"Ann","menu":["Tea","Soup, hot"]}`
    expect clerk.get("/vendors").int_at("items.size") == 2
    expect bo.get("/vendors").json_at("items") == `[{"id":3,"name":"Bo","menu":[]}]`
    expect bo.get("/vendors/2").status() == 404
    expect clerk.get("/vendors/{id_of(clerk)}").status() == 404

    expect set_menu(ann, []).status() == 400
    expect set_menu(ann, ["Tea", " "]).status() == 400
    expect set_menu(ann, ["Tea\u{0}"]).status() == 400
    expect set_menu(clerk, ["Tea"]).status() == 403
  })
}

// ## In a draw

test "a pitch stays empty rather than put the same menu next door, however it's spelled" {
  with_server(() => {
    clerk = open_market()
    (ann, bo) =
      (trader(clerk, "Ann", ["Tea", "Fish tacos"]), trader(clerk, "Bo", ["fish  TACOS", "tea"]))
    _ = (enter(ann, [1]), enter(bo, [2]))
    close_entries()
    _ = run_draw(clerk)

    outcomes = (outcome_of(ann), outcome_of(bo))
    expect outcomes == ("pitch 1", "nothing_left") or outcomes == ("nothing_left", "pitch 2")
  })
}

test "a control character or wide letters don't get the same menu next door" {
  disguised = each("Tea\u{1}", "\u{ff34}\u{ff45}\u{ff41}")
  with_server(() => {
    clerk = open_market()
    (ann, bo) = (trader(clerk, "Ann", ["Tea"]), trader(clerk, "Bo", [disguised]))
    _ = (enter(ann, [1]), enter(bo, [2]))
    close_entries()
    expect run_draw(clerk).status() == 201 and count_winners(clerk) == 1
  })
}

test "Turkish capitals don't get the same menu next door, but another accent does" {
  (anns, bos, winners): (Text, Text, Int) = each(
    ("Balık ekmek", "BALIK EKMEK", 1),
    ("Tavuk şiş", "TAVUK ŞİŞ", 1),
    ("İskender", "iskender", 1),
    ("Phở bò", "Phở bơ", 2),
  )
  with_server(() => {
    clerk = open_market()
    (ann, bo) = (trader(clerk, "Ann", [anns]), trader(clerk, "Bo", [bos]))
    _ = (enter(ann, [1]), enter(bo, [2]))
    close_entries()
    expect run_draw(clerk).status() == 201 and count_winners(clerk) == winners
    expect clerk.get("{week_a}/outcomes").text_at("items.0.result") == "won"
  })
}

test "the draw goes by a vendor's latest menu" {
  (at_entry, at_draw, winners) = each(("Pie", "TEA", 1), ("Tea", "Pie", 2))
  with_server(() => {
    clerk = open_market()
    (ann, bo) = (trader(clerk, "Ann", ["Tea"]), trader(clerk, "Bo", [at_entry]))
    _ = (enter(ann, [1]), enter(bo, [2]))
    close_entries()
    expect set_menu(bo, [at_draw]).status() == 204
    expect run_draw(clerk).status() == 201 and count_winners(clerk) == winners
  })
}

// ## After a draw

// Ann holds pitch 1, Bo holds its neighbor 2, and Di holds 3, which has no neighbors.
fn three_holders(clerk: TestClient) -> (TestClient, TestClient, TestClient) {
  expect clerk.delete("/pitches/2/neighbors/3").status() == 204
  (ann, bo) = (trader(clerk, "Ann", ["Tea"]), trader(clerk, "Bo", ["Tea", "Water"]))
  di = trader(clerk, "Di", ["Soup"])
  _ = (enter(ann, [1]), enter(bo, [2]), enter(di, [3]))
  close_entries()
  expect run_draw(clerk).status() == 201 and count_winners(clerk) == 3
  (ann, bo, di)
}

test "a winner can't copy a neighbor's present menu" {
  with_server(() => {
    (ann, bo, _) = three_holders(open_market())
    refusal = set_menu(bo, [" TEA "])
    expect is_same_as_neighbor(refusal) and menu_of(bo) == `["Tea","Water"]`

    // They're both told the same, so it names neither.
    expect set_menu(ann, ["water", "tea"]).body == refusal.body
    expect set_menu(ann, ["Soup"]).status() == 204
    expect set_menu(bo, ["Tea"]).status() == 204
  })
}

test "a winner can't copy a neighbor's menu in Turkish capitals" {
  with_server(() => {
    (ann, bo, _) = three_holders(open_market())
    expect set_menu(ann, ["Balık ekmek"]).status() == 204
    expect is_same_as_neighbor(set_menu(bo, ["BALIK EKMEK"]))
  })
}

test "a clerk may make neighbors of identical menus, which can be kept but not gone back to" {
  with_server(() => {
    clerk = open_market()
    (ann, _, di) = three_holders(clerk)
    expect set_menu(ann, ["Soup"]).status() == 204
    expect clerk.put("/pitches/1/neighbors/3", "").status() == 204

    expect set_menu(di, ["SOUP"]).status() == 204 and menu_of(di) == `["SOUP"]`
    expect set_menu(di, ["Pie"]).status() == 204
    expect set_menu(di, ["Soup"]).status() == 409
    expect clerk.get("{week_a}/replay").json_at("matches") == "true"
  })
}

test "a pitch is held until its week's Sunday ends in UTC" {
  with_server(() => {
    (_, bo, _) = three_holders(open_market())
    move_clock_to("2027-03-14T23:59:59Z")
    expect set_menu(bo, ["Tea"]).status() == 409
    move_clock_to("2027-03-15T00:00:00Z")
    expect set_menu(bo, ["Tea"]).status() == 204
  })
}

test "a menu that's sent before Sunday ends still can't be a neighbor's, though it's held up" {
  with_server(() => {
    (_, bo, _) = three_holders(open_market())
    move_clock_to("2027-03-14T23:59:59Z")
    (_, copied) = tasks.all(
      () => hold_lock("lock table vendor in share mode"),
      () => {
        wait(500ms)
        set_menu(bo, ["Tea"])
      },
    )

    expect is_same_as_neighbor(copied) and set_menu(bo, ["Tea"]).status() == 204
  })
}

test "vendors who hold pitches in different weeks aren't neighbors" {
  with_server(() => {
    clerk = open_market()
    _ = open_week(clerk, week_b)
    (ann, bo) = (trader(clerk, "Ann", ["Tea"]), trader(clerk, "Bo", ["Pie"]))
    _ = (enter(ann, [1]), enter(bo, [2], week_b))
    close_entries()
    expect run_draw(clerk).status() == 201 and run_draw(clerk, week_b).status() == 201

    for day in [6, 14, 15] {
      move_clock_to(noon_on(day))
      expect set_menu(bo, ["Tea"]).status() == 204 and set_menu(bo, ["Pie"]).status() == 204
    }
  })
}

// ## Keys from an earlier release

// That release set Bo's menu either before an upgrade, or after a rollback.
test "two draws at once both work out a key from an earlier release again" {
  earlier_write: Sql = each(
    "update vendor set menu = array['Tea', chr(1)], menu_key = 'old', checked_key = null where id = 3",
    "update vendor set menu = array['Tea' || chr(1)], menu_key = 'old' where id = 3",
  )
  with_server(() => {
    clerk = open_market()
    _ = open_week(clerk, week_b)
    (ann, bo) = (trader(clerk, "Ann", ["Tea"]), trader(clerk, "Bo", ["Pie"]))
    _ = (enter_both_weeks(ann, [1]), enter_both_weeks(bo, [2]))
    run_sql(earlier_write)
    close_entries()

    (first, second) = tasks.all(() => run_draw(clerk), () => run_draw(clerk, week_b))
    expect first.status() == 201 and count_winners(clerk) == 1
    expect second.status() == 201 and count_winners(clerk, week_b) == 1
  })
}

test "a menu counts as it's written, even if its key is from an earlier release" {
  checked_key: Sql = each("null", "checked_key")
  with_server(() => {
    clerk = open_market()
    (_, bo, di) = three_holders(clerk)
    _ = (set_menu(di, ["Tea"]), clerk.put("/pitches/1/neighbors/3", ""))
    run_sql("update vendor set menu_key = 'old', checked_key = {checked_key}")

    expect is_same_as_neighbor(set_menu(bo, ["Tea"]))
    expect set_menu(bo, ["Pie"]).status() == 204 and set_menu(di, ["TEA"]).status() == 204
  })
}

test "every neighbor's menu counts, even if they're read in several batches" {
  with_server(() => {
    clerk = open_market()
    vendors = List.filled_by(25, at => trader(clerk, "Vendor {at}", ["Dish {at}"]))
    for at, vendor in vendors {
      _ = add_pitch(clerk, "Stall {at}")
      expect enter(vendor, [at + 1]).status() == 204
      if at > 0 {
        expect clerk.put("/pitches/1/neighbors/{at + 1}", "").status() == 204
      }
    }

    close_entries()
    fresh_keys = test_db.rows("select menu_key, checked_key from vendor order by id")
    run_sql("update vendor set menu_key = 'old'")
    expect run_draw(clerk).status() == 201 and count_winners(clerk) == 25
    expect test_db.rows("select menu_key, checked_key from vendor order by id") == fresh_keys

    run_sql("update vendor set menu_key = 'old'")
    for at in 1..25 {
      expect is_same_as_neighbor(set_menu(vendors[0], ["Dish {at}"]))
    }

    expect set_menu(vendors[0], ["Pie"]).status() == 204
  })
}

test "a fill compares menus as they're written, even if their keys are from an earlier release" {
  old_key: Sql = each("'old'", "'old ' || id")
  with_drawn_week(scene: cast => {
    run_sql("update vendor set menu_key = {old_key}, checked_key = null")
    expect release(cast.bo, "Bo").status() == 204
    expect changes(cast.clerk) == ["released Bo 2", "granted Flo 2"]
  })
}

// Ann and Bo won neighboring pitches when their menus' keys differed, and want them next week too.
// `folded` is what each key was the hash of.
test "Turkish menus from an earlier release are now identical, and their draw stands" {
  (dishes, folded): (List<Text>, List<Text>) = each(
    (["Balık ekmek", "BALIK EKMEK"], ["balık ekmek", "balik ekmek"]),
    (["İskender", "iskender"], ["i\u{307}skender", "iskender"]),
    (["Bal\u{1d6a4}k", "Balik"], ["balık", "balik"]),
  )
  sold: Sql = """
    update vendor set menu = array[dish], menu_key = key, checked_key = key
    from unnest({dishes}::text[], {folded}::text[]) with ordinality as sold (dish, plain, id),
      encode(sha256(convert_to(plain, 'UTF8')), 'hex') key
    where vendor.id = sold.id
    """
  inserts = drawn_week[..3] + [sold] + drawn_week[3..]
  with_saved_rows(steps_before_one_i, inserts, () => {
    clerk = join("Cleo", "clerk")
    expect problems(clerk) == [`["same_as_neighbor"]`, `["same_as_neighbor"]`, "[]"]

    expect open_week(clerk, week_b).status() == 204
    for id in [1, 2] {
      expect enter(new_token(clerk, "vendor", id), [id], week_b).status() == 204
    }

    close_entries()
    expect run_draw(clerk, week_b).status() == 201
    expect count_winners(clerk, week_b) == 1
    expect clerk.get("{week_a}/replay").json_at("matches") == "true"
    expect street(clerk) == ["1 Ann", "2 Bo", "3 Cy"]
  })
}

// ## Races

test "when two neighbors send the same menu at once, only one gets it" {
  set_time_limit(120s)
  with_server(() => {
    (ann, bo, _) = three_holders(open_market())
    statuses =
      simulate(only: [], () => tasks.map_index(2, i => set_menu([ann, bo][i], ["Pie"]).status()))
    expect statuses.sorted() == [204, 409] and menu_of(ann) != menu_of(bo)
  })
}

// A trigger holds up each change after its check, and before its commit.
test "when two neighbors send the same menu at once and it's slow to save, only one gets it" {
  with_server(() => {
    (ann, bo, _) = three_holders(open_market())
    add_stall_function()
    run_sql("create trigger stall after update on vendor execute function stall()")

    (_, statuses) = tasks.all(
      () => hold_lock(stall_lock),
      () => {
        wait(500ms)
        tasks.map_index(2, i => set_menu([ann, bo][i], ["Pie"]).status())
      },
    )

    expect statuses.sorted() == [204, 409]
  })
}

// Tea stops being Ann's present menu while her request to keep it is under way.
test "a vendor can't keep a menu that they give up, and a neighbor takes, all at once" {
  set_time_limit(120s)
  with_server(() => {
    (ann, bo, _) = three_holders(open_market())
    (kept, taken) = simulate(
      only: [],
      () => tasks.all(
        () => set_menu(ann, ["Tea"]).status(),
        () => {
          expect set_menu(ann, ["Pie"]).status() == 204
          set_menu(bo, ["Tea"]).status()
        },
      ),
    )

    expect (kept, taken) is (204, 204) | (204, 409) | (409, 204)
    expect menu_of(ann) != menu_of(bo)
  })
}

// This is the same race, with both requests for Tea held up by that menu's lock.
test "a vendor's two changes at once take turns, even if the first is held up" {
  with_server(() => {
    (ann, bo, _) = three_holders(open_market())
    label = "public/menu/{menus.key(["Tea"])}"
    (_, statuses) = tasks.all(
      () => hold_lock("select pg_advisory_xact_lock(hashtextextended({label}, 0))::text"),
      () => tasks.map_index(3, i => {
        wait(500ms * (i + 1))
        set_menu([bo, ann, ann][i], [["Tea", "Tea", "Pie"][i]]).status()
      }),
    )

    expect statuses == [409, 204, 204] and menu_of(ann) == `["Pie"]`
  })
}
