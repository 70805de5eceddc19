// Running a draw. menus.tests has the draws that keep menus apart.
import sql
import tasks
import server/scenarios { kill, move_clock, start, wait }
import ./calls {
  add_pitch, admin, close_entries, count_winners, enter, id_of, is_same_as_neighbor, issue_permit,
  issue_permits, join, move_permit, open_week, outcome_of, run_draw, set_menu, week_a, week_b,
}
import ./harness { hold_lock, is_refused, items, march, revocation, run_sql, with_server }
import ./markets { Setback, open_market, problems, three_winners, trader }

with harness

test "a clerk draws a week once, after entries close" {
  with_server(() => {
    clerk = open_market()
    ann = trader(clerk, "Ann", ["Tea"])
    _ = enter(ann, [2])
    expect run_draw(clerk).text_at("code") == "entries_open"

    close_entries()
    expect ann.get("{week_a}/draw").status() == 404 and ann.get("{week_a}/outcomes").status() == 404
    for other in [ann, join("Aud", "auditor"), admin()] { expect run_draw(other).status() == 403 }

    drawn = run_draw(clerk)
    expect drawn.status() == 201 and drawn.text_at("seed").size == 64
    expect ann.get("{week_a}/draw").body == drawn.body
    expect outcome_of(ann) == "pitch 2"
    expect run_draw(clerk).text_at("code") == "already_drawn"

    move_clock(-1h)  // A clock that's put back doesn't reopen the week.
    expect enter(ann, [1]).text_at("code") == "entries_closed"
  })
}

test "the draw goes by the permits and the pitches on offer as they are when it's run" {
  with_server(() => {
    clerk = open_market()
    vendors = ["Ann", "Bo", "Cy", "Di", "Ed"].map(name => trader(clerk, name, ["{name}'s pie"]))
    for vendor in vendors { _ = enter(vendor, [1, 2, 3]) }

    close_entries()
    _ = clerk.patch("/permits/1", `{"last_day":"2027-03-13"}`)
    _ = clerk.patch("/permits/2", `{"first_day":"2027-03-09"}`)
    _ = clerk.patch("/permits/3", `{"is_revoked":true}`)
    _ = clerk.patch("/permits/4", `{"last_day":"2027-03-07"}`)
    _ = clerk.patch("/permits/5", `{"first_day":"2027-03-08","last_day":"2027-03-14"}`)
    _ = clerk.patch("/pitches/1", `{"is_offered":false}`)
    _ = run_draw(clerk)
    expect vendors.map(vendor => outcome_of(vendor))
      == ["no_permit", "no_permit", "no_permit", "no_permit", "pitch 2"]
  })
}

test "one good permit is enough, wherever it comes among a vendor's others" {
  good = each(1..=3)
  with_server(() => {
    clerk = open_market()
    ann = trader(clerk, "Ann", ["Tea"])
    _ = (issue_permit(clerk, id_of(ann)), issue_permit(clerk, id_of(ann)), enter(ann, [1]))
    for id in 1..=3 {
      if id != good {
        expect clerk.patch("/permits/{id}", `{"is_revoked":true}`).status() == 204
      }
    }

    close_entries()
    expect run_draw(clerk).status() == 201 and outcome_of(ann) == "pitch 1"
    expect clerk.get("{week_a}/inputs").int_at("entrants.0.permits.size") == 3
  })
}

test "several permits cover a week if they leave no day out" {
  (valid, revoked, outcome): (List<(Int, Int)>, List<(Int, Int)>, Str) = each(
    ([(1, 10), (11, 31)], [], "pitch 1"),
    (List.filled_by(7, day => (8 + day, 8 + day)), [], "pitch 1"),
    ([(1, 10), (12, 31)], [], "no_permit"),
    ([(1, 10), (12, 31)], [(11, 11)], "no_permit"),
    ([(8, 11), (8, 11)], [], "no_permit"),
  )
  with_server(() => {
    (clerk, cy) = (open_market(), join("Cy", "vendor"))
    issue_permits(clerk, id_of(cy), valid, revoked)
    _ = (set_menu(cy, ["Tea"]), enter(cy, [1]))
    close_entries()
    expect run_draw(clerk).status() == 201 and outcome_of(cy) == outcome
    expect clerk.get("{week_a}/replay").json_at("matches") == "true"
  })
}

// Week A runs from the 8th to the 14th. A row that's edited moves to the end of its table.
test "a draw's inputs have the pitches on offer, the map and the week's permits, each in order" {
  with_server(() => {
    (clerk, ann) = (join("Cleo", "clerk"), join("Ann", "vendor"))
    for name in ["North", "Middle", "South"] { expect add_pitch(clerk, name).status() == 201 }
    expect clerk.post("/pitches", `{"name":"Yard","is_offered":false}`).status() == 201
    for pair in ["3/neighbors/2", "2/neighbors/1"] {
      expect clerk.put("/pitches/{pair}", "").status() == 204
    }

    expect clerk.patch("/pitches/1", `{"name":"Top"}`).status() == 204
    ann_id = id_of(ann)
    for last_day in [7, 8] {
      expect issue_permit(clerk, ann_id, "2027-02-27", march(last_day)).status() == 201
    }

    issue_permits(clerk, ann_id, [(14, 28), (15, 28), (9, 13)], [(8, 14)])
    _ = (open_week(clerk), set_menu(ann, ["Tea"]), enter(ann, [4, 1]))
    expect clerk.delete("/accounts/{ann_id}/token").status() == 204

    close_entries()
    expect run_draw(clerk).status() == 201 and outcome_of(clerk) == "pitch 1"
    expect problems(clerk) == ["[]", "[]", "[]"]

    inputs = clerk.get("{week_a}/inputs")
    expect inputs.json_at("pitches") == "[1,2,3]"
    expect inputs.json_at("neighbors")
      == `[{"pitch_id":1,"neighbor_id":2},{"pitch_id":2,"neighbor_id":3}]`
    expect inputs.int_at("entrants.0.permits.size") == 4
    expect [0, 1, 2, 3].map(at => inputs.int_at("entrants.0.permits.{at}.id")) == [2, 3, 5, 6]
  })
}

test "each week has a new seed and a new order, even after a restart" {
  with_server(() => {
    clerk = open_market()
    vendors = List.filled_by(8, at => trader(clerk, "Vendor {at}", ["Tea"]))
    mondays = ["2027-03-08", "2027-03-15", "2027-03-22"]
    for monday in mondays {
      _ = open_week(clerk, "/weeks/{monday}")
      for vendor in vendors { expect enter(vendor, [1], "/weeks/{monday}").status() == 204 }
    }

    close_entries()
    var seeds = Set<Text>(), orders = Set<List<Int>>()
    for monday in mondays {
      kill()
      start([])
      expect seeds.add(run_draw(clerk, "/weeks/{monday}").text_at("seed"))
      order = items(clerk.get("/weeks/{monday}/outcomes")).map(turn => turn.int_at("vendor_id"))
      expect order.size == vendors.size and orders.add(order)
    }
  })
}

test "a week that nobody entered can be drawn, and then stays drawn" {
  with_server(() => {
    clerk = open_market()
    close_entries()
    expect run_draw(clerk).status() == 201
    expect clerk.get("{week_a}/outcomes").json_at("items") == "[]"
    expect open_week(clerk, closes_at: "2027-03-06T12:00:00Z").status() == 409
  })
}

test "when two clerks draw at once, only one draw happens" {
  with_server(() => {
    clerks = [open_market(), join("Clem", "clerk")]
    _ = enter(trader(clerks[0], "Ann", ["Tea"]), [1])
    close_entries()

    replies = simulate(only: [], () => tasks.map_index(2, i => run_draw(clerks[i])))
    expect replies.map(reply => reply.status()).sorted() == [201, 409]
    expect replies.any(reply => reply.body == clerks[0].get("{week_a}/draw").body)
  })
}

test "a draw is saved whole or not at all, whatever fails" {
  set_time_limit(120s)
  with_server(() => {
    clerk = open_market()
    _ = enter(trader(clerk, "Ann", ["Tea"]), [1])
    close_entries()

    first = simulate(() => run_draw(clerk))
    second = run_draw(clerk)
    expect second.status() == 201 or second.text_at("code") == "already_drawn"

    replayed = clerk.get("{week_a}/replay")
    expect replayed.json_at("matches") == "true" and replayed.int_at("outcomes.size") == 1
    if first.end is :status(201) { expect first.text_at("seed") == replayed.text_at("seed") }
  })
}

// ## Changes during a draw

// A lock stalls the draw, either between two of its reads or just before it saves.
test "a change during a draw isn't confirmed until the draw is saved" {
  setback = each(Setback.all)
  stall: Sql = each("lock table entry", "lock table outcome")
  with_server(() => {
    clerk = open_market()
    cy = three_winners(clerk)[2]

    (_, drawn, phase_once_changed) = tasks.all(
      () => hold_lock(stall),
      () => {
        wait(500ms)
        run_draw(clerk)
      },
      () => {
        wait(1s)
        setback.check_too_late(clerk, cy)
        clerk.get(week_a).text_at("phase")
      },
    )

    expect drawn.status() == 201 and phase_once_changed == "drawn"
    expect count_winners(clerk) == 3
  })
}

test "a draw waits for a permit that's still being revoked" {
  with_server(() => {
    clerk = open_market()
    cy = three_winners(clerk)[2]

    (_, drawn) = tasks.all(
      () => hold_lock("""
        with revoked as (update permit set is_revoked = true where id = 3) {revocation(3)}
        """),
      () => {
        wait(500ms)
        run_draw(clerk)
      },
    )

    expect drawn.status() == 201 and outcome_of(cy) == "no_permit"
  })
}

test "a draw goes by every change that was confirmed before it was saved" {
  set_time_limit(120s)
  setback = each(Setback.all)
  with_server(() => {
    clerk = open_market()
    cy = three_winners(clerk)[2]

    (drawn, (changed, phase_once_changed)) = simulate(
      only: [],
      () => tasks.all(
        () => run_draw(clerk),
        () => (setback.send(clerk, cy), clerk.get(week_a).text_at("phase")),
      ),
    )

    expect drawn.status() == 201
    expect phase_once_changed == "drawn" or count_winners(clerk) < 3
    if setback is :copied_menu and count_winners(clerk) == 3 {
      expect is_same_as_neighbor(changed)
    } else {
      expect changed.status() == 204
    }
  })
}

// ## Draws that the database refuses

test "the database itself refuses to change a draw" {
  with_server(() => {
    clerk = open_market()
    _ = enter(trader(clerk, "Ann", ["Tea"]), [1])
    _ = open_week(clerk, week_b)
    close_entries()
    _ = (run_draw(clerk), run_draw(clerk, week_b))

    expect is_refused("update draw set seed = 'mine'")
    expect is_refused("delete from draw where week = '2027-03-15'")
    expect is_refused("update outcome set pitch_id = 2")
    expect is_refused("delete from outcome")
  })
}

// Saves a draw as a route with a bug might. The vendors are those of `three_winners`, and each gets
// the pitch with that id, or "no_permit", "nothing_left" or no outcome at all for "".
fn is_draw_refused(awards: [Text]) -> Bool {
  is_refused("""
    with drawn as (insert into draw values ('2027-03-08', 'seed', 1, now(), '') returning week)
    insert into outcome (week, turn, vendor_id, result, pitch_id)
    select week, turn, turn + 1, case when award ~ '[0-9]' then 'won' else award end,
      substring(award from '[0-9]+')::bigint
    from drawn, unnest({awards}::text[]) with ordinality as awards (award, turn)
    where award <> ''
    """)
}

test "the database itself refuses a draw that missed a change" {
  (setback, mended): (Setback, List<Text>) = each(
    (:revoked_permit, ["1", "3", "no_permit"]),
    (:copied_menu, ["1", "3", "nothing_left"]),
    (:new_neighbors, ["1", "nothing_left", "2"]),
    (:pitch_off_offer, ["1", "3", "nothing_left"]),
  )
  with_server(() => {
    clerk = open_market()
    expect setback.send(clerk, three_winners(clerk)[2]).status() == 204
    expect is_draw_refused(["1", "3", "2"])
    expect not is_draw_refused(mended)
  })
}

test "the database itself needs a winner's permit to run from Monday to Sunday" {
  with_server(() => {
    clerk = open_market()
    _ = three_winners(clerk)
    for (first_day, last_day) in [(9, 14), (8, 13), (8, 14)] {
      expect move_permit(clerk, 3, march(first_day), march(last_day)).status() == 204
      expect is_draw_refused(["1", "3", "2"]) == ((first_day, last_day) != (8, 14))
    }
  })
}

test "the database itself needs a permit on each day, and lets several share the week" {
  set_time_limit(120s)
  gap = each(8..=14)
  with_server(() => {
    clerk = open_market()
    cy_id = id_of(three_winners(clerk)[2])
    expect clerk.patch("/permits/3", `{"is_revoked":true}`).status() == 204
    issue_permits(clerk, cy_id, [(gap + 1, 31), (1, gap - 1), (1, gap - 1)], [])
    expect is_draw_refused(["1", "3", "2"])

    issue_permits(clerk, cy_id, [(gap, gap)], [])
    expect is_draw_refused(["1", "3", "no_permit"])
    expect not is_draw_refused(["1", "3", "2"])
  })
}

test "the database itself keeps identical menus apart, even if a key is stale" {
  with_server(() => {
    _ = three_winners(open_market())
    run_sql("update vendor set menu = array['Tea'] where id = 4")
    expect is_draw_refused(["1", "nothing_left", "2"])
    expect is_draw_refused(["nothing_left", "3", "2"])
    expect not is_draw_refused(["1", "3", "nothing_left"])
  })
}

test "the database itself refuses a draw that's early, or that wrongs a vendor" {
  with_server(() => {
    _ = three_winners(open_market())
    expect is_draw_refused(["1", "3", ""])
    expect is_draw_refused(["1", "3", "no_permit"])
    expect is_draw_refused(["3", "1", "2"])  // Ann and Bo didn't rank those.

    move_clock(-1s)
    expect is_draw_refused(["1", "3", "2"])
    move_clock(1s)
    expect not is_draw_refused(["1", "3", "2"])
  })
}
