// No crowd of other requests holds up an entry. slow/crowds.py sends the built program larger ones.
import tasks
import server/scenarios { Reply, TestClient, checkpoint, wait }
import ./calls {
  add_account, admin, enter, fill, is_repeat_of, issue_permit, open_week, repeat, report, run_draw,
  set_menu, week_a, week_b, week_c, withdraw,
}
import ./harness { hold_lock, run_sql, with_server }
import ./markets {
  Cast, Setback, during_bos_release, open_market, release, street, three_winners, with_drawn_week,
  with_three_weeks,
}

with harness

// ## Behind a draw or a release

test "a draw holds up no reads, and no entries for another week" {
  with_server(() => {
    clerk = open_market()
    _ = open_week(clerk, week_b, "2027-03-12T12:00:00Z")
    cy = three_winners(clerk)[2]

    (_, drawn, phase_once_entered) = tasks.all(
      () => hold_lock("lock table outcome in share mode"),
      () => {
        wait(500ms)
        run_draw(clerk)
      },
      () => {
        wait(1s)
        for path in ["/permits", "/vendors", "/pitches"] { expect cy.get(path).status() == 200 }
        expect enter(cy, [1], week_b).status() == 204
        clerk.get(week_a).text_at("phase")
      },
    )

    expect drawn.status() == 201 and phase_once_entered == "closed"
  })
}

test "menus that wait for a draw don't make another week's entry late" {
  with_server(() => {
    clerk = open_market()
    _ = open_week(clerk, week_b, "2027-03-05T12:00:01.8Z")
    vendors = three_winners(clerk)

    (_, _, _, entered) = tasks.all(
      () => hold_lock("lock table outcome in share mode"),
      () => {
        wait(500ms)
        run_draw(clerk)
      },
      () => {
        wait(1s)
        tasks.map_index(20, _ => set_menu(vendors[0], ["Soup"]))
      },
      () => {
        wait(1.5s)
        enter(vendors[1], [1], week_b)
      },
    )

    expect entered.status() == 204
  })
}

// The writes that wait for a draw.
type Waiter = setback(Setback) | new_menu | new_vendor | new_deadline | second_draw

// Sends it, and checks the reply that it gets once the week has been drawn.
fn Waiter.check(self, clerk: TestClient, cy: TestClient) {
  match self {
    :setback(setback) => setback.check_too_late(clerk, cy)
    :new_menu => expect set_menu(cy, ["Soup"]).status() == 204
    :new_vendor => expect add_account(admin(), "Di", "vendor").status() == 201
    :new_deadline => expect open_week(clerk, closes_at: "2027-03-06T12:00:00Z").status() == 409
    :second_draw => expect run_draw(clerk).text_at("code") == "already_drawn"
  }
}

// The crowd is larger than the server's 16 connections.
test "a crowd of any write that waits for a draw holds up no reads or entries" {
  set_time_limit(120s)
  waiter: Waiter = each(
    Setback.all.map(setback => Waiter.setback(setback))
      + [Waiter.new_menu, Waiter.new_vendor, Waiter.new_deadline, Waiter.second_draw]
  )
  with_server(() => {
    clerk = open_market()
    _ = open_week(clerk, week_b, "2027-03-12T12:00:00Z")
    cy = three_winners(clerk)[2]

    (_, drawn, _, phase_once_served) = tasks.all(
      () => hold_lock("lock table outcome in share mode"),
      () => {
        wait(500ms)
        run_draw(clerk)
      },
      () => {
        wait(1s)
        tasks.map_index(20, _ => waiter.check(clerk, cy))
      },
      () => {
        wait(1.5s)
        expect enter(cy, [1], week_b).status() == 204
        expect withdraw(cy, week_b).status() == 204
        expect is_repeat_of(repeat(cy, week_b), week_a, [2])
        clerk.get(week_a).text_at("phase")
      },
    )

    expect drawn.status() == 201 and phase_once_served == "closed"
  })
}

// The crowd is larger than the server's 16 connections.
test "a release and a crowd behind it hold up no reads, and no entries for another week" {
  set_time_limit(120s)
  with_drawn_week(scene: cast => {
    clerk = cast.clerk
    _ = open_week(clerk, week_b)
    during_bos_release(cast, () => {
      _ = tasks.all(
        () => tasks.map_index(20, at => if at % 2 == 0 {
          fill(clerk)
        } else {
          release(clerk, "Cy")
        }),
        () => {
          wait(200ms)
          for part in ["", "/waiting", "/changes", "/entries", "/outcomes", "/replay"] {
            expect clerk.get("{week_a}{part}").status() == 200
          }

          for path in ["/permits", "/vendors", "/pitches", report] {
            expect clerk.get(path).status() == 200
          }

          for vendor in [cast.bo, cast.flo] { expect enter(vendor, [2], week_b).status() == 204 }
          expect street(clerk) == ["1 Ann", "2 Bo", "3 Cy"]
        },
        () => {
          wait(200ms)
          expect is_repeat_of(repeat(cast.di, week_b), week_a, [2, 3])
          expect street(clerk) == ["1 Ann", "2 Bo", "3 Cy"]
        },
      )
    })
  })
}

// ## Slow reads, and other entries

// Holds up Ann's entry in week C, and whatever uses these tables or reads an outcome. A lock on the
// outcomes' table would hold up every entry, since the database's rules name it.
fn stall_crowds(held_for: Duration) {
  run_sql("alter table outcome enable row level security, force row level security")
  run_sql("create policy stall on outcome using (pg_advisory_xact_lock_shared(1)::text = '')")
  hold_lock(
    """
      do 'begin
        lock table permit, permit_change, invitation, neighbor, change;
        perform pg_advisory_xact_lock(1);
        perform from entry where vendor_id = 1 for update;
      end'
      """,
    held_for,
  )
}

// Sends `size` requests at once, which are held up. Di then enters, repeats and withdraws in week
// C, all within a second. Returns the crowd's replies.
fn serve_di_during(cast: Cast, size: Int, send: concurrent fn(Int) -> Reply) -> List<Reply> {
  (_, replies, _) = tasks.all(
    () => stall_crowds(2s),
    () => {
      wait(200ms)
      tasks.map_index(size, at => send(at))
    },
    () => {
      wait(700ms)
      began = checkpoint().at
      expect enter(cast.di, [1], week_c).status() == 204
      expect is_repeat_of(repeat(cast.di, week_c), week_a, [2, 3])
      expect withdraw(cast.di, week_c).status() == 204
      expect checkpoint().at - began < 1000
    },
  )

  replies
}

test "52 slow replays hold up no entry" {
  with_three_weeks(cast => {
    replies = serve_di_during(cast, 52, _ => cast.auditor.get("{week_a}/replay"))
    expect replies.all(reply => reply.json_at("matches") == "true")
  })
}

const slow_reads: List<Text> = [
  "/permits",
  "/permit-changes",
  "/invitations",
  "/pitches",
  "{week_a}/outcomes",
  "{week_a}/replay",
  "{week_a}/waiting",
  "{week_a}/street",
  "{week_a}/changes",
  "{report}",
]

// Each crowd is larger than the server's 16 connections.
test "a crowd of any slow read holds up no entry" {
  set_time_limit(120s)
  path = each(slow_reads)
  with_three_weeks(cast => {
    replies = serve_di_during(cast, 20, _ => cast.clerk.get(path))
    expect replies.all(reply => reply.status() == 200)
  })
}

test "a crowd of one vendor's entries, repeats or withdrawals holds up no entry of another's" {
  (method, path, body): (Str, Str, Str) =
    each(("PUT", "entry", `{"ranking":[1]}`), ("POST", "entry/repeat", ""), ("DELETE", "entry", ""))
  with_three_weeks(cast => {
    replies = serve_di_during(cast, 20, _ => cast.ann.call(method, "{week_c}/{path}", body))
    expect replies.count(reply => reply.status() < 300) == if method == "DELETE" { 1 } else { 20 }
  })
}

test "a crowd of every kind of request at once, much of it the vendor's own, holds up no entry" {
  with_three_weeks(cast => {
    replies = serve_di_during(cast, 100, at => match at % 5 {
      0 => cast.clerk.get(slow_reads[at / 5 % slow_reads.size])
      1 => cast.di.get("/permits")
      2 => cast.auditor.get("{week_a}/replay")
      3 => issue_permit(cast.clerk, 1)
      else => enter(cast.ann, [1], week_c)
    })

    expect replies.all(reply => reply.status() < 300)
  })
}

test "a request that waits too long for its turn gets 503, and isn't done" {
  with_three_weeks(cast => {
    (_, replies) = tasks.all(
      () => stall_crowds(25s),
      () => {
        wait(200ms)
        tasks.map_index(10, at => if at < 5 {
          issue_permit(cast.clerk, 5)
        } else {
          cast.ed.get("/permits")
        })
      },
    )

    refused = replies.filter(reply => reply.status() >= 300)
    expect refused.map(reply => "{reply.status()} {reply.text_at("code")}")
      == ["503 busy", "503 busy"]
    expect cast.ed.get("/permits").int_at("items.size") == 4
  })
}
