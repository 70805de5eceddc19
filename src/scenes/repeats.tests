// Entering a week with the last entry's ranking. sealing.tests has the repeats of a sealed one, and
// retries.tests those under a key.
import sql
import tasks
import server/scenarios { anonymous, wait }
import ./calls {
  admin, enter, id_of, is_repeat_of, join, outcome_of, ranking_in, release_vendor, repeat, run_draw,
  set_entry, week_a, week_b, week_c, week_d, with_key, withdraw,
}
import ./harness { hold_lock, is_conflict, move_clock_to, with_server }
import ./markets { four_weeks, trader }

with harness

test "a repeat makes an ordinary entry, in that week alone" {
  with_server(() => {
    (clerk, ann, bo) = four_weeks()
    expect repeat(ann, week_b).body == `{"from":"2027-03-08","ranking":[3,1,2]}`
    expect ranking_in(ann, week_b) == [3, 1, 2]
    expect is_repeat_of(repeat(bo, week_b), week_a, [2])
    expect ranking_in(ann, week_c) == [] and ranking_in(bo, week_c) == []

    move_clock_to("2027-03-12T12:00:00Z")
    expect clerk.get("{week_b}/entries").json_at("items")
      == `[{"vendor_id":2,"ranking":[3,1,2]},{"vendor_id":3,"ranking":[2]}]`
    expect run_draw(clerk, week_b).status() == 201
    expect outcome_of(ann, week_b) == "pitch 3" and outcome_of(bo, week_b) == "pitch 2"
    expect clerk.get("{week_b}/replay").json_at("matches") == "true"
  })
}

test "a repeat reaches past skipped weeks and a release, and keeps a pitch that's off offer" {
  with_server(() => {
    (clerk, ann, _) = four_weeks()
    expect release_vendor(ann, id_of(ann)).status() == 204
    expect clerk.patch("/pitches/3", `{"is_offered":false}`).status() == 204
    expect is_repeat_of(repeat(ann, week_d), week_a, [3, 1, 2])

    move_clock_to("2027-03-26T12:00:00Z")
    expect run_draw(clerk, week_d).status() == 201 and outcome_of(ann, week_d) == "pitch 1"
  })
}

test "a repeat is a copy, which doesn't follow the entry that it came from" {
  with_server(() => {
    (_, ann, _) = four_weeks()
    _ = enter(ann, [2, 1], week_b)
    expect is_repeat_of(repeat(ann, week_c), week_b, [2, 1])
    expect enter(ann, [1], week_b).status() == 204 and ranking_in(ann, week_c) == [2, 1]
    expect is_repeat_of(repeat(ann, week_c), week_b, [1]) and ranking_in(ann, week_c) == [1]
    expect withdraw(ann, week_b).status() == 204 and ranking_in(ann, week_c) == [1]
    expect is_repeat_of(repeat(ann, week_c), week_a, [3, 1, 2])
    expect ranking_in(ann, week_c) == [3, 1, 2]
  })
}

test "the last entry goes by the weeks' dates, and not by when it was made" {
  with_server(() => {
    (_, ann, _) = four_weeks()
    _ = (enter(ann, [1], week_b), enter(ann, [2], week_c))
    expect is_repeat_of(repeat(ann, week_b), week_a, [3, 1, 2])
    expect ranking_in(ann, week_b) == [3, 1, 2] and ranking_in(ann, week_c) == [2]
    expect is_repeat_of(repeat(ann, week_d), week_c, [2])
  })
}

test "a repeat needs an entry of one's own in an earlier week" {
  with_server(() => {
    (clerk, _, _) = four_weeks()
    (cy, di) = (trader(clerk, "Cy", ["Jam"]), join("Di", "vendor"))
    _ = (enter(cy, [1], week_b), enter(cy, [2], week_c))
    expect is_conflict(repeat(cy, week_b), "no_earlier_entry") and ranking_in(cy, week_b) == [1]
    expect is_conflict(repeat(di, week_b), "no_earlier_entry")
  })
}

test "a closed week takes no repeat, but can be repeated before it's drawn" {
  with_server(() => {
    (clerk, ann, _) = four_weeks()
    cy = trader(clerk, "Cy", ["Jam"])
    _ = enter(ann, [1], week_b)
    move_clock_to("2027-03-12T12:00:00Z")
    expect is_conflict(repeat(ann, week_b), "entries_closed") and ranking_in(ann, week_b) == [1]
    expect is_conflict(repeat(cy, week_b), "entries_closed")
    expect is_repeat_of(repeat(ann, week_c), week_b, [1])
  })
}

test "a repeat needs a week that has been opened, and a vendor" {
  with_server(() => {
    (clerk, ann, _) = four_weeks()
    for vendor in [ann, join("Di", "vendor")] {
      expect repeat(vendor, "/weeks/2027-04-05").status() == 404
    }

    for other in [clerk, join("Aud", "auditor"), admin()] {
      expect repeat(other, week_b).status() == 403
    }

    expect repeat(anonymous(), week_b).status() == 401
  })
}

// ## Races and failures

test "a repeat that races a change to the last entry enters just what it answers with" {
  set_time_limit(120s)
  changed: List<Int> = each([1], [])
  with_server(() => {
    (_, ann, bo) = four_weeks()
    _ = enter(ann, [2, 1], week_b)
    (anns, change, bos) = simulate(
      only: [],
      () => tasks.all(
        () => repeat(ann, week_c),
        () => set_entry(ann, changed, week_b),
        () => repeat(bo, week_c),
      ),
    )

    entered = ranking_in(ann, week_c)
    expect entered == [2, 1] or entered == if changed.is_empty() { [3, 1, 2] } else { changed }
    expect is_repeat_of(anns, if entered == [3, 1, 2] { week_a } else { week_b }, entered)
    expect change.status() == 204 and ranking_in(ann, week_b) == changed
    expect is_repeat_of(bos, week_a, [2]) and ranking_in(bo, week_c) == [2]
  })
}

// The repeat has read B, and is held up as it saves C.
test "a repeat that's slow to save enters what it read, though the last entry has changed" {
  with_server(() => {
    (_, ann, _) = four_weeks()
    _ = (enter(ann, [2, 1], week_b), enter(ann, [3], week_c))
    (_, repeated, _) = tasks.all(
      () => hold_lock("select vendor_id from entry where week = '2027-03-22' for no key update"),
      () => {
        wait(500ms)
        repeat(ann, week_c)
      },
      () => {
        wait(1s)
        expect enter(ann, [1], week_b).status() == 204 and ranking_in(ann, week_c) == [3]
      },
    )

    expect is_repeat_of(repeated, week_b, [2, 1]) and ranking_in(ann, week_c) == [2, 1]
  })
}

// It's held up either as it's saved, or before it has reached the week.
test "a repeat that's held up past the deadline is in the first list, or else changes nothing" {
  (stall, is_in_time): (Sql, Bool) =
    each(("lock table entry in share mode", true), ("lock table week", false))
  with_server(() => {
    (clerk, ann, _) = four_weeks()
    _ = enter(ann, [1], week_b)
    move_clock_to("2027-03-12T11:59:59Z")

    (_, repeated, shown) = tasks.all(
      () => hold_lock(stall),
      () => {
        wait(500ms)
        repeat(ann, week_b)
      },
      () => {
        wait(1.2s)
        clerk.get("{week_b}/entries")
      },
    )

    expect clerk.get("{week_b}/entries").body == shown.body
    listed = shown.json_at("items.0.ranking")
    if is_in_time {
      expect is_repeat_of(repeated, week_a, [3, 1, 2]) and listed == "[3,1,2]"
    } else {
      expect is_conflict(repeated, "entries_closed") and listed == "[1]"
    }
  })
}

test "a repeat is saved whole or not at all, and only once, whatever fails" {
  set_time_limit(120s)
  with_server(() => {
    (_, ann, _) = four_weeks()
    _ = enter(ann, [1], week_c)
    retrying = with_key(ann, "repeat-1")
    first = simulate(() => repeat(retrying, week_c))

    // If its connection stalled, the first try holds its key until Postgres ends it for being idle.
    wait(61s)
    is_saved = ranking_in(ann, week_c) == [3, 1, 2]
    expect is_saved or (ranking_in(ann, week_c) == [1] and first.end is not :status(200))

    _ = enter(ann, [2], week_b)
    (source, ranking): (Str, List<Int>) = if is_saved { (week_a, [3, 1, 2]) } else { (week_b, [2]) }
    expect is_repeat_of(repeat(retrying, week_c), source, ranking)
    expect ranking_in(ann, week_c) == ranking
  })
}
