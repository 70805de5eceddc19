// Entering a week, and changing or withdrawing an entry until its deadline.
import json
import sql
import tasks
import server/scenarios { move_clock, wait }
import ./calls {
  close_entries, enter, join, outcome_of, run_draw, set_entry, set_menu, week_a, week_b, with_key,
  withdraw,
}
import ./harness { hold_lock, is_refused, move_clock_to, with_server }
import ./markets { open_market, three_winners, trader }

with harness

test "a vendor enters, changes and withdraws until the deadline, and not after it" {
  with_server(() => {
    clerk = open_market()
    (ann, bo) = (trader(clerk, "Ann", ["Tea"]), trader(clerk, "Bo", ["Pie"]))
    expect enter(ann, [1]).status() == 204 and enter(bo, [1]).status() == 204

    move_clock_to("2027-03-05T11:59:59Z")
    expect enter(ann, [3, 1]).status() == 204
    expect withdraw(bo).status() == 204

    close_entries()
    expect enter(ann, [2]).text_at("code") == "entries_closed"
    expect enter(bo, [2]).text_at("code") == "entries_closed"
    expect withdraw(ann).text_at("code") == "entries_closed"
    expect clerk.get("{week_a}/entries").json_at("items") == `[{"vendor_id":2,"ranking":[3,1]}]`
  })
}

test "an entry needs a menu, an open week, and real pitches that are each ranked once" {
  with_server(() => {
    (clerk, ann) = (open_market(), join("Ann", "vendor"))
    expect enter(ann, [1]).text_at("code") == "no_menu"
    _ = set_menu(ann, ["Tea"])
    expect enter(ann, []).status() == 400 and enter(ann, [1, 2, 1]).status() == 400
    expect enter(ann, [1, 9]).text_at("code") == "unknown_pitch"
    expect enter(ann, [1], week_b).status() == 404
    expect enter(clerk, [1]).status() == 403
    expect ann.get("{week_a}/entry").status() == 404
  })
}

test "the database itself refuses a late change to the entries" {
  with_server(() => {
    clerk = open_market()
    (ann, _) = (trader(clerk, "Ann", ["Tea"]), trader(clerk, "Bo", ["Pie"]))
    _ = enter(ann, [1, 2])
    expect not is_refused("update entry set ranking = array[2]")

    close_entries()
    expect is_refused("update entry set ranking = array[3]")
    expect is_refused("delete from entry")
    expect is_refused("insert into entry select week, 3, ranking, token_number from entry")
  })
}

test "the database itself keeps a drawn week's entries, even if its clock is put back" {
  with_server(() => {
    clerk = open_market()
    _ = (three_winners(clerk), trader(clerk, "Di", ["Soup"]))
    expect run_draw(clerk).status() == 201

    move_clock(-1h)
    expect is_refused("insert into entry values ('2027-03-08', 5, array[1], 0)")
    expect is_refused("update entry set ranking = array[1, 2, 3]")
    expect is_refused("delete from entry")
  })
}

// ## Changes that are held up past the deadline

// The test holds a lock on Ann's entry, so her change begins in time and is still waiting at the
// draw.
test "a change that's still being saved when the draw begins is waited for" {
  with_server(() => {
    clerk = open_market()
    ann = trader(clerk, "Ann", ["Tea"])
    _ = enter(ann, [1])
    move_clock_to("2027-03-05T11:59:59Z")

    (_, changed, drawn) = tasks.all(
      () => hold_lock("select vendor_id from entry for no key update"),
      () => {
        wait(500ms)
        enter(ann, [3])
      },
      () => {
        wait(1.5s)
        run_draw(clerk)
      },
    )

    expect drawn.status() == 201 and changed.status() == 204
    expect ann.get("{week_a}/entry").json_at("ranking") == "[3]" and outcome_of(ann) == "pitch 3"
  })
}

// The change is held up past the deadline, either as it's saved or before it has reached the week.
test "the first list of a week's entries is final, and has just the changes that were confirmed" {
  set_time_limit(120s)
  (earlier, later): (List<Int>, List<Int>) = each(([], [1]), ([1], [3]), ([1], []))
  (stall, status): (Sql, Int) = each(
    ("lock table entry in share mode", 204),
    ("lock table acted_once", 409),
    ("lock table week", 409),
  )
  with_server(() => {
    clerk = open_market()
    ann = trader(clerk, "Ann", ["Tea"])
    _ = set_entry(ann, earlier)
    move_clock_to("2027-03-05T11:59:59Z")

    (_, changed, shown) = tasks.all(
      () => hold_lock(stall),
      () => {
        wait(500ms)
        set_entry(with_key(ann, "last-change"), later)
      },
      () => {
        wait(1.2s)
        clerk.get("{week_a}/entries")
      },
    )

    expect clerk.get("{week_a}/entries").body == shown.body and changed.status() == status
    if status == 409 { expect changed.text_at("code") == "entries_closed" }

    kept = if status == 204 { later } else { earlier }
    if kept.is_empty() {
      expect shown.json_at("items") == "[]"
    } else {
      expect shown.json_at("items.0.ranking") == json.encode(kept)
    }
  })
}
