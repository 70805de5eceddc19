// A week after its draw: who holds and who waits, and releases and fills.
import tasks
import server/db { Schema }
import server/scenarios { TestClient, wait }
import ../database
import ./calls {
  admin, close_entries, enter, fill, id_of, is_same_as_neighbor, issue_permits, open_week,
  outcome_of, release_vendor, run_draw, set_menu, week_a, week_b, with_key,
}
import ./harness {
  hold_lock, is_conflict, is_refused, move_clock_to, run_sql, steps_before_releases, with_server,
}
import ./markets {
  Cast, changes, during_bos_release, open_market, problems, release, street, trader, waiting,
  with_drawn_week,
}

with harness

test "whoever got no pitch waits, in the order of their turns" {
  with_drawn_week(scene: cast => {
    expect cast.auditor.get("{week_a}/replay").json_at("matches") == "true"
    expect waiting(cast.auditor) == ["1 Di", "2 Ed", "3 Flo"]
    expect cast.flo.get("{week_a}/waiting").body == `{"items":[{"place":3,"vendor_id":6}]}`
    expect waiting(cast.ann).is_empty()

    next = cast.clerk.get("{week_a}/waiting?limit=2").text_at("next")
    expect waiting(cast.clerk, "after={next}") == ["3 Flo"]
  })
}

test "the street shows the office who stands where, and a vendor their own pitch" {
  with_drawn_week(scene: cast => {
    expect street(cast.auditor) == ["1 Ann", "2 Bo", "3 Cy"]
    expect problems(cast.auditor) == ["[]", "[]", "[]"]

    bos_row = cast.auditor.get("{week_a}/street").json_at("items.1")
    expect bos_row
      == `{"pitch_id":2,"pitch_name":"Middle","vendor_id":2,"vendor_name":"Bo","menu":["Soup"],"problems":[]}`
    expect cast.bo.get("{week_a}/street").json_at("items") == "[{bos_row}]"
    expect street(cast.di).is_empty()

    next = cast.clerk.get("{week_a}/street?limit=2").text_at("next")
    expect street(cast.clerk, "after={next}") == ["3 Cy"]
  })
}

test "the street lists each holder's problems, which free no pitch" {
  has_old_keys = each(false, true)
  with_drawn_week(scene: cast => {
    clerk = cast.clerk
    expect set_menu(cast.ann, ["PIE"]).status() == 204
    expect clerk.put("/pitches/1/neighbors/3", "").status() == 204
    expect clerk.patch("/permits/3", `{"is_revoked":true}`).status() == 204
    expect clerk.patch("/pitches/3", `{"is_offered":false}`).status() == 204
    if has_old_keys { run_sql("update vendor set menu_key = 'old' where id < 3") }

    all_three = `["no_permit","not_offered","same_as_neighbor"]`
    expect problems(clerk) == [`["same_as_neighbor"]`, "[]", all_three]
    expect problems(cast.cy) == [all_three] and street(clerk) == ["1 Ann", "2 Bo", "3 Cy"]

    // The neighbor needn't be on the same page.
    expect clerk.get("{week_a}/street?limit=1").json_at("items.0.problems")
      == `["same_as_neighbor"]`

    expect release(clerk, "Cy").status() == 204 and changes(clerk) == ["released Cy 3 by 7"]
    expect street(clerk) == ["1 Ann", "2 Bo"] and problems(clerk) == ["[]", "[]"]
  })
}

// Calls each of the five routes that are for a drawn week.
fn street_statuses(by: TestClient, week_path: Str) -> List<Int> {
  reads = ["waiting", "street", "changes"].map(list => by.get("{week_path}/{list}"))
  (reads + [release(by, "Ann", week_path), fill(by, week_path)]).map(reply => reply.status())
}

test "a week has no street until it's drawn, and the admin never sees it" {
  with_drawn_week(scene: cast => {
    expect street_statuses(admin(), week_a) == [403; 5]
    expect street_statuses(cast.clerk, week_b) == [404; 5]

    expect open_week(cast.clerk, week_b).status() == 204
    expect enter(cast.ann, [1], week_b).status() == 204
    expect street_statuses(cast.clerk, week_b) == [404; 5]
    close_entries()
    expect street_statuses(cast.clerk, week_b) == [404; 5]
  })
}

// ## Releases

test "a holder gives up their pitch for good" {
  with_drawn_week(scene: cast => {
    expect changes(cast.auditor).is_empty() and release(cast.ann, "Ann").status() == 204
    expect cast.auditor.get("{week_a}/street").json_at("items.0")
      == `{"pitch_id":1,"pitch_name":"North","vendor_id":null,"vendor_name":null,"menu":null,"problems":[]}`
    expect street(cast.ann).is_empty() and waiting(cast.ann).is_empty()
    expect is_conflict(release(cast.ann, "Ann"), "already_released")
    expect is_conflict(release(cast.clerk, "Ann"), "already_released")

    listed = cast.ann.get("{week_a}/changes")
    made_at = listed.text_at("items.0.made_at")
    expect made_at.starts_with("2027-03-01T09:00:")
    expect listed.json_at("items").replace(made_at, "TIME")
      == `[{"id":1,"kind":"released","vendor_id":1,"pitch_id":1,"clerk_id":null,"made_at":"TIME"}]`
    expect changes(cast.bo).is_empty()
    expect is_refused("update change set clerk_id = 7") and is_refused("delete from change")
  })
}

test "when a vendor leaves the list the rest move up, and no page skips one" {
  with_drawn_week(scene: cast => {
    next = cast.clerk.get("{week_a}/waiting?limit=1").text_at("next")
    expect release(cast.clerk, "Di").status() == 204
    expect waiting(cast.clerk, "after={next}") == ["1 Ed", "2 Flo"]
    expect waiting(cast.flo) == ["2 Flo"] and changes(cast.di) == ["released Di null by 7"]
    expect is_conflict(release(cast.di, "Di"), "already_released")
  })
}

test "only the vendor or a clerk can release someone, who has to have had a turn" {
  with_drawn_week(scene: cast => {
    expect release(cast.di, "Ann").status() == 404
    for other in [cast.auditor, admin()] { expect release(other, "Ann").status() == 403 }

    gus = trader(cast.clerk, "Gus", ["Nuts"])
    for by in [gus, cast.clerk] {
      for id in [id_of(gus), id_of(cast.clerk), 99] {
        expect release_vendor(by, id).status() == 404
      }
    }

    expect changes(cast.clerk).is_empty()
  })
}

// ## Fills

test "a released pitch goes to the first on the list who can have it, even in an old week" {
  with_drawn_week(each(steps_before_releases, database.Migrations.steps.size), cast => {
    Cast { ann, bo, flo, auditor, .. } = cast
    parts = ["draw", "outcomes", "inputs", "replay"]
    announced = parts.map(part => auditor.get("{week_a}/{part}").body)
    expect waiting(auditor) == ["1 Di", "2 Ed", "3 Flo"] and waiting(flo) == ["3 Flo"]
    expect street(auditor) == ["1 Ann", "2 Bo", "3 Cy"] and changes(auditor).is_empty()

    expect release(bo, "Bo").status() == 204
    expect street(auditor) == ["1 Ann", "2 Flo", "3 Cy"] and waiting(auditor) == ["1 Di", "2 Ed"]
    expect changes(auditor) == ["released Bo 2", "granted Flo 2"]
    expect changes(flo) == ["granted Flo 2"]
    expect parts.map(part => auditor.get("{week_a}/{part}").body) == announced
    expect auditor.get("{week_a}/replay").json_at("matches") == "true"

    // Menus go by the present holders.
    expect is_same_as_neighbor(set_menu(flo, ["Tea"])) and set_menu(bo, ["Tea"]).status() == 204
    expect is_same_as_neighbor(set_menu(ann, ["Pie"]))

    expect release(ann, "Ann").status() == 204 and street(auditor) == ["1 empty", "2 Flo", "3 Cy"]
    expect release(flo, "Flo").status() == 204 and street(auditor) == ["1 empty", "2 Di", "3 Cy"]
    expect is_conflict(release(bo, "Bo"), "already_released")

    next = auditor.get("{week_a}/changes?limit=2").text_at("next")
    expect changes(auditor, "after={next}") == ["released Ann 1", "released Flo 2", "granted Di 2"]
  })
}

test "a pitch that nobody could have stays empty until the next fill" {
  with_drawn_week(scene: cast => {
    Cast { bo, di, flo, clerk, .. } = cast
    expect release(di, "Di").status() == 204 and waiting(clerk) == ["1 Ed", "2 Flo"]
    expect set_menu(flo, ["Tea"]).status() == 204 and release(bo, "Bo").status() == 204
    expect set_menu(flo, ["Pie"]).status() == 204 and waiting(flo) == ["2 Flo"]

    // Nor does a request that's refused fill it.
    expect release(bo, "Bo").status() == 409
    for other in [flo, cast.auditor, admin()] { expect fill(other).status() == 403 }
    expect street(clerk) == ["1 Ann", "2 empty", "3 Cy"]

    filled = fill(clerk)
    expect filled.status() == 200 and filled.body == `{"granted":1}`
    expect fill(clerk).body == `{"granted":0}`
    expect changes(clerk) == ["released Di null", "released Bo 2", "granted Flo 2 by 7"]
  })
}

test "a fill goes by today's offer and permits, which have to cover the days that are past too" {
  (permits, granted): (List<(Int, Int)>, List<Text>) = each(
    ([(8, 10), (11, 14)], ["granted Ed 4 by 7", "granted Flo 2 by 7"]),
    ([(11, 14)], ["granted Flo 4 by 7"]),
  )
  with_drawn_week(scene: cast => {
    clerk = cast.clerk
    move_clock_to("2027-03-11T12:00:00Z")
    expect clerk.patch("/pitches/4", `{"is_offered":true}`).status() == 204
    issue_permits(clerk, id_of(cast.ed), permits, [])
    expect release(clerk, "Bo").status() == 204
    expect changes(clerk) == ["released Bo 2 by 7"] + granted
  })
}

test "a vendor who leaves the list sets off a fill too" {
  with_drawn_week(scene: cast => {
    expect cast.clerk.patch("/pitches/4", `{"is_offered":true}`).status() == 204
    expect release(cast.di, "Di").status() == 204
    expect changes(cast.clerk) == ["released Di null", "granted Flo 4"]
  })
}

test "releases and fills stop when the week's Sunday ends in UTC" {
  with_drawn_week(scene: cast => {
    Cast { ann, bo, clerk, .. } = cast
    move_clock_to("2027-03-14T23:59:59Z")
    expect release(bo, "Bo").status() == 204

    move_clock_to("2027-03-15T00:00:00Z")
    for reply in [release(ann, "Ann"), release(bo, "Bo"), fill(clerk)] {
      expect is_conflict(reply, "week_over")
    }

    expect release(ann, "Bo").status() == 404
    expect release_vendor(clerk, 99).status() == 404
    expect street(clerk) == ["1 Ann", "2 Flo", "3 Cy"]
  })
}

test "a week that's over can still be drawn, but takes no release or fill" {
  with_server(() => {
    clerk = open_market()
    ann = trader(clerk, "Ann", ["Tea"])
    _ = enter(ann, [1])
    move_clock_to("2027-03-15T00:00:00Z")
    expect ann.get(week_a).text_at("phase") == "closed"

    expect run_draw(clerk).status() == 201 and outcome_of(ann) == "pitch 1"
    expect clerk.get("{week_a}/replay").json_at("matches") == "true"
    for reply in [release_vendor(ann, id_of(ann)), fill(clerk)] {
      expect is_conflict(reply, "week_over")
    }
  })
}

// ## Changes that the database refuses

// Saves a change as a route with a bug might.
fn is_change_refused(kind: Str, name: Str, pitch_id: Int?) -> Bool {
  is_refused("""
    insert into change (week, kind, vendor_id, pitch_id)
    select '2027-03-08', {kind}, id, {pitch_id} from account where name = {name}
    """)
}

test "the database itself refuses a change that doesn't follow from who holds what" {
  with_drawn_week(scene: _ => {
    expect is_change_refused("released", "Cy", 1) and is_change_refused("released", "Cy", none)
    expect is_change_refused("released", "Di", 3) and is_change_refused("granted", "Di", 3)
    expect not is_change_refused("released", "Cy", 3)

    expect is_change_refused("released", "Cy", 3)
    expect is_change_refused("granted", "Cy", 3) and is_change_refused("granted", "Bo", 3)
    expect not is_change_refused("granted", "Di", 3)

    expect is_change_refused("granted", "Flo", 3) and is_change_refused("granted", "Di", 4)
    expect not is_change_refused("released", "Flo", none)
    expect is_change_refused("granted", "Flo", 4)
  })
}

test "the database itself refuses a grant that lacks a day's permit" {
  gap = each(8, 11, 14)
  with_drawn_week(scene: cast => {
    expect is_change_refused("granted", "Ed", 4)
    issue_permits(cast.clerk, 5, [(1, gap - 1), (gap + 1, 31)], [(gap, gap)])
    expect is_change_refused("granted", "Ed", 4)
    issue_permits(cast.clerk, 5, [(gap, gap)], [])
    expect not is_change_refused("granted", "Ed", 4)
  })
}

test "the database itself refuses a grant beside a present holder's menu" {
  with_drawn_week(scene: cast => {
    _ = (set_menu(cast.di, ["TEA"]), set_menu(cast.flo, ["tea"]))
    expect not is_change_refused("released", "Bo", 2)
    expect is_change_refused("granted", "Di", 2)
    expect not is_change_refused("released", "Ann", 1)
    expect not is_change_refused("granted", "Di", 2)
    expect is_change_refused("granted", "Flo", 1)
  })
}

// ## Races and failures

test "two releases at once end as if the one that's listed first had come first" {
  set_time_limit(120s)
  with_drawn_week(scene: cast => {
    statuses = simulate(
      only: [],
      () => tasks.all(
        () => release(cast.ann, "Ann").status(),
        () => release(cast.bo, "Bo").status(),
      ),
    )

    listed = changes(cast.clerk)
    expect statuses == (204, 204) and street(cast.clerk)[0] == "1 empty"
    expect listed == ["released Ann 1", "released Bo 2", "granted Di 2"]
      or listed == ["released Bo 2", "granted Flo 2", "released Ann 1"]
  })
}

test "a vendor who copies a menu during a release gets the menu or the pitch beside it" {
  set_time_limit(120s)
  with_drawn_week(scene: cast => {
    (released, copied) = simulate(
      only: [],
      () => tasks.all(() => release(cast.bo, "Bo"), () => set_menu(cast.flo, ["Tea"])),
    )

    expect released.status() == 204
    expect (copied.status(), street(cast.clerk)[1]) is (409, "2 Flo") | (204, "2 empty")
  })
}

type Rival =
  | same_release
  | next_release
  | fill
  | copied_menu
  | revoked_permit
  | new_neighbors
  | off_offer

test "whatever could alter a release's fill waits for it, and comes after it" {
  set_time_limit(120s)
  rival = each(Rival.all)
  with_drawn_week(scene: cast => during_bos_release(cast, () => {
    clerk = cast.clerk
    match rival {
      :same_release => expect is_conflict(release(clerk, "Bo"), "already_released")
      :next_release => expect release(cast.ann, "Ann").status() == 204
      :fill => expect fill(clerk).body == `{"granted":0}`
      :copied_menu => expect is_same_as_neighbor(set_menu(cast.flo, ["Tea"]))
      :revoked_permit => expect clerk.patch("/permits/5", `{"is_revoked":true}`).status() == 204
      :new_neighbors => expect clerk.put("/pitches/2/neighbors/3", "").status() == 204
      :off_offer => expect clerk.patch("/pitches/2", `{"is_offered":false}`).status() == 204
    }

    expect street(cast.flo) == ["2 Flo"]
  }))
}

test "a release waits for a menu that's still being saved" {
  with_drawn_week(scene: cast => {
    (_, released) = tasks.all(
      () => hold_lock("update vendor set menu = array['Tea'], checked_key = null where id = 6"),
      () => {
        wait(500ms)
        release(cast.bo, "Bo")
      },
    )

    expect released.status() == 204 and street(cast.clerk)[1] == "2 empty"
  })
}

test "a release that's still waiting for its turn when Sunday ends is too late" {
  with_drawn_week(scene: cast => {
    move_clock_to("2027-03-14T23:59:59Z")
    (_, released) = tasks.all(
      () => hold_lock("select starts_on from week for update"),
      () => {
        wait(500ms)
        release(cast.bo, "Bo")
      },
    )

    expect is_conflict(released, "week_over")
  })
}

test "a release and its fill both happen or neither does, whatever fails" {
  set_time_limit(120s)
  with_drawn_week(scene: cast => {
    retrying = with_key(cast.bo, "release-1")
    first = simulate(() => release(retrying, "Bo"))
    both: List<Text> = ["released Bo 2", "granted Flo 2"]
    listed = changes(cast.clerk)
    expect listed == both or (listed.is_empty() and first.end is not :status(204))

    // If its connection stalled, the first try holds its key until Postgres ends it for being idle.
    wait(61s)
    expect release(retrying, "Bo").status() == 204 and changes(cast.clerk) == both
  })
}
