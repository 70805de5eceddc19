// Nobody but the vendor sees a ranking until entries have closed for good.
import json
import sql
import tasks
import server/scenarios { TestClient, wait }
import server/two_worlds
import ./calls {
  admin, close_entries, enter, enter_both_weeks, id_of, is_repeat_of, join, new_token, open_week,
  ranking_in, repeat, run_draw, set_menu, week_a, week_b, week_c, week_d, with_key, with_new_token,
  withdraw,
}
import ./harness {
  add_stall_function, hold_lock, move_clock_to, noon_on, run_sql, stall_lock, with_server,
}
import ./markets { four_weeks, open_market, trader }

with harness

test "only the vendor sees a ranking until entries close, and then the office does too" {
  with_server(() => {
    (clerk, auditor) = (open_market(), join("Aud", "auditor"))
    (ann, bo) = (trader(clerk, "Ann", ["Tea"]), trader(clerk, "Bo", ["Pie"]))
    _ = enter(ann, [3, 1])

    move_clock_to("2027-03-05T11:59:59Z")
    expect ann.get("{week_a}/entry").json_at("ranking") == "[3,1]"
    expect bo.get("{week_a}/entry").status() == 404
    for other in [clerk, auditor, bo, admin()] {
      expect other.get("{week_a}/entries").status() == 403
    }

    close_entries()
    for other in [clerk, auditor] {
      expect other.get("{week_a}/entries").json_at("items.0.ranking") == "[3,1]"
    }

    for other in [bo, admin()] { expect other.get("{week_a}/entries").status() == 403 }
  })
}

test "a clerk who takes over a vendor's account still can't read the ranking" {
  with_server(() => {
    clerk = open_market()
    ann = trader(clerk, "Ann", ["Tea"])
    _ = enter(ann, [3, 1])

    impostor = new_token(clerk, "Cleo", id_of(ann))
    expect impostor.get("{week_a}/entry").text_at("code") == "sealed"
    close_entries()
    expect impostor.get("{week_a}/entry").json_at("ranking") == "[3,1]"
  })
}

test "a vendor with a new token can replace their entry, and read that" {
  with_server(() => {
    clerk = open_market()
    earlier = trader(clerk, "Ann", ["Tea"])
    _ = enter(earlier, [3, 1])

    ann = new_token(clerk, "Ann", id_of(earlier))
    expect enter(ann, [2]).status() == 204
    expect ann.get("{week_a}/entry").json_at("ranking") == "[2]"
  })
}

// Ann and Cy rank the pitches one way in the first world, and another way in the second. A clerk
// then takes over Cy's account. The outsiders call every route, including any that are added later,
// and have to be sent the same bytes in both worlds.
test "no reply to anyone else depends on an open ranking" {
  set_time_limit(10m)
  two_worlds.run(with_server, worlds => {
    (clerk, auditor) = (open_market(), join("Aud", "auditor"))
    (ann, bo) = (trader(clerk, "Ann", ["Tea"]), trader(clerk, "Bo", ["Tea"]))
    cy = trader(clerk, "Cy", ["Pie"])
    cy_id = id_of(cy)
    expect open_week(clerk, week_b).status() == 204 and enter(bo, [3]).status() == 204
    move_clock_to("2027-03-05T11:00:00Z")

    // A guess replaces an entry, so Cy has a second one for the impostor to guess at.
    _ = worlds.secretly_either(
      owner: ann,
      outsiders: [clerk, auditor, bo, admin()],
      () => enter_both_weeks(cy, [3, 1]),
      () => enter_both_weeks(cy, [2]),
    )
    impostor = new_token(clerk, "impostor", cy_id)
    outsiders = [clerk, auditor, bo, admin(), impostor]
    _ = worlds.secretly_either(
      owner: ann,
      outsiders,
      () => enter(ann, [3, 1]),
      () => enter(ann, [2]),
    )

    _ = enter(with_key(impostor, "entry-1"), [3, 1], week_b)
    for outsider in outsiders { _ = run_draw(outsider) }
  })
}

test "the office isn't shown a ranking that was withdrawn in time" {
  with_server(() => {
    clerk = open_market()
    ann = trader(clerk, "Ann", ["Tea"])
    _ = enter(ann, [1])
    move_clock_to("2027-03-05T11:59:59Z")

    (_, withdrawn, shown) = tasks.all(
      () => hold_lock("select vendor_id from entry for no key update"),
      () => {
        wait(500ms)
        withdraw(ann)
      },
      () => {
        wait(1.5s)
        clerk.get("{week_a}/entries")
      },
    )

    expect withdrawn.status() == 204 and shown.json_at("items") == "[]"
  })
}

// ## Repeats

// C is made to close before B, so a copy would show the office B's ranking early.
test "a clerk who takes over a vendor's account can't repeat a ranking that's still sealed" {
  with_server(() => {
    (clerk, ann, _) = four_weeks()
    expect open_week(clerk, week_c, "2027-03-06T12:00:00Z").status() == 204
    _ = (enter(ann, [2, 1], week_b), enter(ann, [3], week_c))

    impostor = new_token(clerk, "Cleo", id_of(ann))
    refused = repeat(impostor, week_c)
    expect refused.status() == 403 and refused.text_at("code") == "sealed"
    expect impostor.get("{week_c}/entry").text_at("code") == "sealed"
    move_clock_to("2027-03-06T12:00:00Z")
    expect clerk.get("{week_c}/entries").json_at("items") == `[{"vendor_id":2,"ranking":[3]}]`
  })
}

test "a vendor with a new token can repeat a closed week's entry, and read the copy" {
  with_server(() => {
    (clerk, earlier, _) = four_weeks()
    _ = enter(earlier, [2, 1], week_b)
    ann = new_token(clerk, "Ann", id_of(earlier))

    move_clock_to("2027-03-12T11:59:59Z")
    expect repeat(ann, week_c).text_at("code") == "sealed" and ranking_in(ann, week_c) == []
    move_clock_to("2027-03-12T12:00:00Z")
    expect is_repeat_of(repeat(ann, week_c), week_b, [2, 1]) and ranking_in(ann, week_c) == [2, 1]
    expect is_repeat_of(repeat(ann, week_d), week_c, [2, 1])
  })
}

test "a vendor's own repeat is unsealed with its week, even if the original is still sealed" {
  with_server(() => {
    (clerk, ann, _) = four_weeks()
    expect open_week(clerk, week_c, noon_on(6)).status() == 204
    expect enter(ann, [2], week_b).status() == 204
    expect is_repeat_of(ann.post("{week_c}/entry/repeat", `{"ranking":[3]}`), week_b, [2])

    move_clock_to(noon_on(6))
    auditor = join("Aud", "auditor")
    expect auditor.get("{week_c}/entries").json_at("items") == `[{"vendor_id":2,"ranking":[2]}]`
    refused = auditor.get("{week_b}/entries")
    expect refused.status() == 403 and refused.text_at("code") == "sealed"
  })
}

// ## Keys

// A client may make its key from the ranking, so it mustn't even show that a key was used.
test "a clerk who takes over an account can't test a guess with the vendor's key" {
  with_server(() => {
    clerk = open_market()
    ann = trader(clerk, "Ann", ["Tea"])
    expect enter(with_key(ann, "entry-1"), [3, 1]).status() == 204

    impostor = with_key(new_token(clerk, "Cleo", id_of(ann)), "entry-1")
    guess = each([1, 3], [3, 1])
    expect set_menu(impostor, ["Tea"]).status() == 204
    expect enter(impostor, guess).status() == 204

    // The guess was saved like any new entry, so this shows nothing of Ann's.
    expect impostor.get("{week_a}/entry").json_at("ranking") == json.encode(guess)
  })
}

test "a clerk who takes over an account isn't sent a repeat's answer under the vendor's key" {
  with_server(() => {
    (clerk, ann, _) = four_weeks()
    _ = enter(ann, [2, 1], week_b)
    expect is_repeat_of(repeat(with_key(ann, "repeat-1"), week_c), week_b, [2, 1])

    impostor = new_token(clerk, "Cleo", id_of(ann))
    expect repeat(with_key(impostor, "repeat-1"), week_c).text_at("code") == "sealed"
  })
}

// ## A deadline that moves at the last instant

// The ways for someone else to come by Ann's ranking, once her week has closed.
type Peek = list | old_entry | repeat | draw

// Returns whether it gave the ranking away. `impostor` has a new token for her account.
fn Peek.works(self, clerk: TestClient, impostor: TestClient) -> Bool {
  reply = match self {
    :list => clerk.get("{week_a}/entries")
    :old_entry => impostor.get("{week_a}/entry")
    :repeat => repeat(impostor, week_b)
    :draw => run_draw(clerk)
  }

  if reply.status() < 300 { return true }
  expect reply.text_at("code") == if self is :draw { "entries_open" } else { "sealed" }
  false
}

// Ann has entered, and a clerk has taken her account over. Entries close in a second.
fn at_last_instant(scene: fn(TestClient, TestClient)) {
  with_server(() => {
    clerk = open_market()
    ann = trader(clerk, "Ann", ["Tea"])
    _ = (open_week(clerk, week_b, "2027-03-12T12:00:00Z"), enter(ann, [3, 1]))
    impostor = with_new_token(ann)
    move_clock_to("2027-03-05T11:59:59Z")
    scene(clerk, impostor)
  })
}

fn put_off(clerk: TestClient) -> Int {
  open_week(clerk, closes_at: "2027-03-06T12:00:00Z").status()
}

// The move is held up until after the old deadline. That's either before it writes the week, or by
// a trigger in its commit. Triggers go by name, so that one comes after the database's rules.
test "a deadline that's slow to move either stays, or nobody has seen a ranking" {
  set_time_limit(120s)
  peek = each(Peek.all)
  (stall, status): (Sql, Int) = each(("lock table week in share mode", 409), (stall_lock, 204))
  at_last_instant((clerk, impostor) => {
    add_stall_function()
    run_sql("""
      create constraint trigger zz_stall after update on week deferrable initially deferred
      for each row execute function stall()
      """)

    (_, moved, is_seen) = tasks.all(
      () => hold_lock(stall),
      () => {
        wait(500ms)
        put_off(clerk)
      },
      () => {
        wait(1.5s)
        peek.works(clerk, impostor)
      },
    )

    expect moved == status and is_seen == (moved == 409)
  })
}

test "when a move and a look race the deadline, a ranking is only seen if the move is refused" {
  set_time_limit(120s)
  peek = each(Peek.all)
  at_last_instant((clerk, impostor) => {
    move_clock_to("2027-03-05T11:59:59.99Z")
    (moved, is_seen) = simulate(
      only: [],
      () => tasks.all(() => put_off(clerk), () => [0, 1].any(_ => peek.works(clerk, impostor))),
    )

    expect (moved, is_seen) is (204, false) | (409, _)
  })
}
