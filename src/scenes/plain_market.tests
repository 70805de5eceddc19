// Random steps are sent to the server, and compared with the plain market in model.tests.
import json
import random
import time
import server/scenarios { TestClient, checkpoint }
import server/test_db
import ../model
import ./calls {
  fill, id_of, is_repeat_of, is_same_as_neighbor, issue_permit, move_permit, new_token, open_week,
  release_vendor, repeat, report, run_draw, set_entry, set_menu, week_of,
}
import ./harness { items, march, move_clock_to, noon_on, with_server }
import ./markets { open_market, trader, vendor_names }

with harness

// Each dish has two menus that are identical.
const menus_of_dish: List<List<List<Text>>> = [
  [["Tea"], [" TEA", "tea"]],
  [["Tea", "Pie"], ["pie", "Tea"]],
  [["Soup"], ["SOUP "]],
]

// The server's callers beside the model. A vendor has the same position in both.
type Twins { clerk: TestClient, vendors: List<TestClient>, market: model.Market, rng: random.Rng }

fn Twins.open(seed: u64, vendor_count: Int = 4) -> Twins {
  var twins = Twins {
    clerk: open_market(),
    vendors: [],
    market: model.Market {},
    rng: random.new(seed),
  }

  twins.market.offered = Set.of([1, 2, 3])
  twins.market.neighbors = Set.of([(1, 2), (2, 1), (2, 3), (3, 2)])
  for name in vendor_names[..vendor_count] {
    vendor = trader(twins.clerk, name, ["Tea"])
    id = id_of(vendor)
    twins.vendors.push(vendor)
    twins.market.vendors.push(model.Vendor { id, dish: 0 })
    twins.market.permits.push(model.Permit { vendor_id: id, first_day: 1, last_day: 31 })
  }

  twins
}

fn Twins.shuffled_pitches(edit self) -> List<Int> {
  var ids: List<Int> = [1, 2, 3]
  @rng.shuffle(edit ids)
  ids
}

// Its days are within one of the week's ends, where a slip would show.
fn Twins.any_permit(edit self, vendor_id: Int, monday: Int) -> model.Permit {
  model.Permit {
    vendor_id,
    first_day: monday + 1 - @rng.below(3),
    last_day: monday + 5 + @rng.below(3),
  }
}

// The vendor enters, or withdraws if the ranking that's picked is empty. Some then repeat.
fn Twins.change_entry(edit self, at: Int, monday: Int) {
  ranking = copy @shuffled_pitches().first_items(min(@rng.below(8), 3))
  status = set_entry(@vendors[at], ranking, week_of(monday)).status()
  expect status == @market.set_entry(monday, @market.vendors[at].id, ranking)
  if @rng.below(4) == 0 { @repeat_entry(at, monday) }
}

fn Twins.repeat_entry(edit self, at: Int, monday: Int) {
  reply = repeat(@vendors[at], week_of(monday))
  match @market.repeat(monday, @market.vendors[at].id) {
    :copied(last) => expect is_repeat_of(reply, week_of(last.monday), last.ranking)
    :refused(status, code) => expect reply.status() == status and reply.text_at("code") == code
  }
}

fn Twins.change_menu(edit self, at: Int, dish: Int) {
  today = time.date(Moment.from_ms(checkpoint().at)).day
  reply = set_menu(@vendors[at], menus_of_dish[dish][@rng.below(2)])
  if @market.may_sell(@market.vendors[at], dish, today) {
    expect reply.status() == 204
    @market.vendors[at].dish = dish
  } else {
    expect is_same_as_neighbor(reply)
  }
}

fn Twins.toggle_neighbors(edit self, pitch: Int, other: Int) {
  were_neighbors = @market.neighbors.has((pitch, other))
  method = if were_neighbors { "DELETE" } else { "PUT" }
  expect @clerk.call(method, "/pitches/{pitch}/neighbors/{other}", "").status() == 204
  for pair in [(pitch, other), (other, pitch)] {
    if were_neighbors {
      _ = @market.neighbors.swap_remove(pair)
    } else {
      @market.neighbors.add(pair)
    }
  }
}

type MarketChange = menu | new_permit | amended_permit | renewal | offer | neighbors

fn Twins.change_market(edit self, monday: Int) {
  at = @rng.below(@vendors.size)
  pitches = @shuffled_pitches()
  (pitch, other) = (pitches[0], pitches[1])
  is_on = @rng.below(3) > 0

  match MarketChange.all[@rng.below(MarketChange.all.size)] {
    :menu => @change_menu(at, @rng.below(2))
    :new_permit => {
      permit = @any_permit(@market.vendors[at].id, monday)
      issued =
        issue_permit(@clerk, permit.vendor_id, march(permit.first_day), march(permit.last_day))
      expect issued.status() == 201
      @market.permits.push(permit)
    }
    :amended_permit => {
      amended = @rng.below(@market.permits.size)
      permit = model.Permit {
        ..@any_permit(@market.permits[amended].vendor_id, monday),
        is_revoked: not is_on,
      }

      terms = json.object()
        .put("first_day", march(permit.first_day))
        .put("last_day", march(permit.last_day))
        .put("is_revoked", permit.is_revoked)
      expect @clerk.patch("/permits/{amended + 1}", terms.finish()).status() == 204
      @market.permits[amended] = permit
    }
    :renewal => {
      // A permit now ends midweek, and the next overlaps it, meets it or leaves a day out.
      renewed = @rng.below(@market.permits.size)
      vendor_id = @market.permits[renewed].vendor_id
      last_day = monday + @rng.below(6)
      first_day = last_day + @rng.below(3)
      expect move_permit(@clerk, renewed + 1, march(1), march(last_day)).status() == 204
      expect issue_permit(@clerk, vendor_id, march(first_day), march(31)).status() == 201
      @market.permits[renewed] = model.Permit { ..@market.permits[renewed], first_day: 1, last_day }
      @market.permits.push(model.Permit { vendor_id, first_day, last_day: 31 })
    }
    :offer => {
      body = json.object().put("is_offered", is_on).finish()
      expect @clerk.patch("/pitches/{pitch}", body).status() == 204
      if is_on { @market.offered.add(pitch) } else { @market.offered.retain(id => id != pitch) }
    }
    :neighbors => @toggle_neighbors(pitch, other)
  }
}

fn Twins.check_report(self, day: Int) {
  lines = items(@clerk.get("{report}?on={march(day)}")).map(line => {
    (line.int_at("vendor_id"), line.int_at("losses"), line.int_at("wins"))
  })

  expect lines == @market.unlucky(day).map(vendor => (vendor.id, vendor.losses, vendor.wins))
}

test "three weeks of changes, draws, replays and reports agree with a plain market" (seed: u64) {
  set_time_limit(5m)
  with_server(() => {
    var twins = Twins.open(seed), announced = Map<Text, Text>()
    for monday in [8, 15, 22] {
      (week_path, deadline) = (week_of(monday), noon_on(monday - 3))
      expect open_week(twins.clerk, week_path, deadline).status() == 204
      for at in [0, 1, 2, 3, 0, 1] {
        twins.change_entry(at, monday)
        twins.change_market(monday)
      }

      move_clock_to(deadline)
      for _ in 0..3 { twins.change_market(monday) }
      drawn = run_draw(twins.clerk, week_path)
      expect drawn.status() == 201

      outcomes = json.encode(twins.market.draw(monday, drawn.text_at("seed")))
      expect twins.clerk.get("{week_path}/outcomes").json_at("items") == outcomes
      announced[week_path] = outcomes
      twins.check_report(monday)
      twins.check_report(monday + 6)
    }

    for week_path, outcomes in announced {
      replayed = twins.clerk.get("{week_path}/replay")
      expect replayed.json_at("outcomes") == outcomes and replayed.json_at("matches") == "true"
    }
  })
}

// This reads the table, since some entries are sealed from everyone.
fn Twins.check_entries(self) {
  rows = test_db.rows("""
    select concat_ws(' ', week, vendor_id, to_json(ranking)) from entry order by week, vendor_id
    """)
  expect rows.map(row => row[0] else panic("it isn't null"))
    == @market.entries
      .sorted_by(entry => (entry.monday, entry.vendor_id))
      .map(entry => "{march(entry.monday)} {entry.vendor_id} {json.encode(entry.ranking)}")
}

// The weeks close in any order, and every week's entries are compared after each step.
test "entries, repeats and new tokens in four weeks agree with a plain market" (seed: u64) {
  set_time_limit(5m)
  with_server(() => {
    var twins = Twins.open(seed, vendor_count: 2), mondays: List<Int> = [8, 15, 22, 29]
    twins.rng.shuffle(edit mondays)
    for turn, monday in mondays {
      expect open_week(twins.clerk, week_of(monday), noon_on(2 + turn)).status() == 204
    }

    for turn, closing in mondays {
      for _ in 0..12 {
        (at, monday) = (twins.rng.below(2), mondays[twins.rng.below(4)])
        match twins.rng.below(7) {
          0..=2 => twins.change_entry(at, monday)
          3..=5 => twins.repeat_entry(at, monday)
          else => {
            (id, name) = (twins.market.vendors[at].id, vendor_names[at])
            twins.vendors[at] = new_token(twins.clerk, name, id)
            twins.market.replace_token(id)
          }
        }

        twins.check_entries()
      }

      move_clock_to(noon_on(2 + turn))
      twins.market.closed.add(closing)
    }
  })
}

fn Twins.draw_two_weeks(edit self) {
  for (monday, closing_day) in [(8, 4), (15, 5)] {
    (week_path, deadline) = (week_of(monday), noon_on(closing_day))
    expect open_week(@clerk, week_path, deadline).status() == 204
    for at in 0..@vendors.size { @change_entry(at, monday) }
    move_clock_to(deadline)
    _ = @market.draw(monday, run_draw(@clerk, week_path).text_at("seed"))
  }
}

// Both weeks are drawn before either begins, so a vendor may hold two pitches at once.
test "menus that change after two draws agree with a plain market" (seed: u64) {
  set_time_limit(5m)
  with_server(() => {
    var twins = Twins.open(seed)
    for at, dish in [0, 1, 2, 1] { twins.change_menu(at, dish) }
    twins.draw_two_weeks()

    for day in [6, 14, 15, 21, 22] {
      move_clock_to(noon_on(day))
      for at in [0, 1, 2, 3, 0, 1, 2, 3] { twins.change_menu(at, twins.rng.below(3)) }
      pitches = twins.shuffled_pitches()
      twins.toggle_neighbors(pitches[0], pitches[1])
    }
  })
}

fn Twins.check_street(self, monday: Int) {
  week_path = week_of(monday)
  stalls = json.decode<List<model.Stall>>(@clerk.get("{week_path}/street").json_at("items"))
  expect stalls == [1, 2, 3].filter_map(pitch => @market.stall(monday, pitch))

  expect items(@clerk.get("{week_path}/waiting")).map(line => line.int_at("vendor_id"))
    == @market.waiting.filter(waiter => waiter.monday == monday).map(waiter => waiter.vendor_id)

  listed = items(@clerk.get("{week_path}/changes")).map(change => model.Change {
    monday,
    kind: change.text_at("kind"),
    vendor_id: change.int_at("vendor_id"),
    pitch: change.json_at("pitch_id").to_int(),
    clerk_id: change.json_at("clerk_id").to_int(),
  })

  expect listed == @market.changes.filter(change => change.monday == monday)

  // An auditor who applies the changes to the outcomes gets the street, with no help from the
  // model.
  outcomes = json.decode<List<model.Outcome>>(@clerk.get("{week_path}/outcomes").json_at("items"))
  var holders =
    Map.of_pairs(outcomes.filter_map(outcome => (try outcome.pitch_id, outcome.vendor_id)))
  for change in listed {
    pitch = change.pitch else continue
    if change.kind == "released" {
      expect holders.swap_remove(pitch) == change.vendor_id
    } else {
      expect not holders.has(pitch) and not holders.values().has(change.vendor_id)
      holders[pitch] = change.vendor_id
    }
  }

  expect holders == Map.of_pairs(stalls.filter_map(stall => (stall.pitch_id, try stall.vendor_id)))
}

// Both weeks are drawn first, so that one's changes could be mistaken for the other's.
test "releases and fills in a changing market agree with a plain one" (seed: u64) {
  set_time_limit(5m)
  with_server(() => {
    var twins = Twins.open(seed, vendor_count: 6)
    clerk_id = id_of(twins.clerk)
    for at in 0..6 { twins.change_menu(at, twins.rng.below(3)) }
    twins.draw_two_weeks()

    for monday in [8, 15, 8, 15, 8, 15, 8, 15] {
      for _ in 0..2 { twins.change_market(monday) }
      twins.change_menu(twins.rng.below(6), twins.rng.below(3))

      (week_path, at) = (week_of(monday), twins.rng.below(8))
      if twins.market.vendors.get(at)?.id is some(id) {
        (by, by_id): (TestClient, Int?) = if twins.rng.below(2) == 0 {
          (twins.clerk, clerk_id)
        } else {
          (twins.vendors[at], none)
        }

        status = release_vendor(by, id, week_path).status()
        expect status == twins.market.release(monday, id, by_id)
      } else {
        granted = fill(twins.clerk, week_path).int_at("granted")
        expect granted == twins.market.fill(monday, clerk_id)
      }

      twins.check_street(monday)
      twins.check_report(monday)
    }
  })
}
