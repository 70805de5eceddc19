fn march(day: Int) -> Date { Date.of(2027, 3, day) else panic("March has that day") }

fn permit(first_day: Int, last_day: Int, is_revoked: Bool = false) -> Permit {
  Permit { id: 1, first_day: march(first_day), last_day: march(last_day), is_revoked }
}

fn vendor(vendor_id: Int, ranking: [Int], dish: Str) -> Entrant {
  Entrant { vendor_id, ranking, menu_key: dish, permits: [permit(1, 31)] }
}

// Pitches 1, 2 and 3 are in a row, in the week from the 8th to the 14th.
fn short_street(entrants: [Entrant], seed: Str = "seed") -> Inputs {
  neighbors: List<Pair> = [
    Pair { pitch_id: 1, neighbor_id: 2 },
    Pair { pitch_id: 2, neighbor_id: 3 },
  ]
  Inputs { week: march(8), seed, pitches: [1, 2, 3], neighbors, entrants, coverage: :each_day }
}

// With the usual seed, vendors 1, 2 and 3 take their turns in the order 3, 1, 2.
fn awards(entrants: [Entrant]) -> List<Award> {
  draw(short_street(entrants)).map(turn => turn.award)
}

fn order(vendor_ids: [Int], seed: Str) -> List<Int> {
  entrants = vendor_ids.map(id => vendor(id, [1], "tea"))
  draw(short_street(entrants, seed)).map(turn => turn.entrant.vendor_id)
}

// These orders were worked out with Python's hashlib. If this fails, past draws no longer replay.
test "a seed gives the same order for good, whoever entered first" {
  expect order([1, 2, 3, 4, 5, 6, 7, 8], "seed") == [7, 8, 5, 6, 3, 1, 2, 4]
  expect order([8, 7, 6, 5, 4, 3, 2, 1], "seed") == [7, 8, 5, 6, 3, 1, 2, 4]
  expect order([1, 2, 3, 4, 5, 6, 7, 8], "other") == [5, 7, 2, 6, 1, 4, 3, 8]
}

test "each order is about as likely as the others" {
  var counts = Map<List<Int>, Int>()
  for seed in 0..6000 { counts.increment(order([1, 2, 3], "{seed}")) }
  expect counts.size == 6 and counts.all((_, count) => 900 <= count <= 1100)
}

test "each vendor gets their best pitch that's left" {
  entrants = [vendor(3, [2, 1], "tea"), vendor(1, [2, 3, 1], "soup"), vendor(2, [3, 2], "pie")]
  expect awards(entrants) == [:pitch(2), :pitch(3), :nothing_left]
}

test "pitches stay empty on both sides of the same menu" {
  entrants = [vendor(3, [2], "tea"), vendor(1, [1, 3], "tea"), vendor(2, [3], "soup")]
  expect awards(entrants) == [:pitch(2), :nothing_left, :pitch(3)]
}

test "the same menu may be two pitches away" {
  expect awards([vendor(3, [1], "tea"), vendor(1, [2, 3], "tea")]) == [:pitch(1), :pitch(3)]
}

expect awards([]).is_empty()
expect awards([vendor(1, [9, 3], "tea")]) == [:pitch(3)]  // Pitch 9 isn't on offer.

fn award_with(permits: [Permit], coverage: Coverage) -> Award {
  street = short_street([Entrant { ..vendor(1, [1], "tea"), permits }])
  draw(Inputs { ..street, coverage })[0].award
}

test "unrevoked permits have to run from Monday to Sunday" {
  rule = each(Coverage.all)
  expect award_with([permit(8, 14)], rule) == :pitch(1)
  expect award_with([permit(1, 7), permit(8, 14, is_revoked: true), permit(8, 20)], rule)
    == :pitch(1)
  expect award_with([permit(9, 14)], rule) == :no_permit
  expect award_with([permit(8, 13)], rule) == :no_permit
  expect award_with([permit(8, 14, is_revoked: true)], rule) == :no_permit
  expect award_with([], rule) == :no_permit
}

test "permits that meet midweek cover it, except in a draw that asked for one" {
  expect award_with([permit(11, 31), permit(1, 10)], :each_day) == :pitch(1)
  expect award_with([permit(1, 10), permit(11, 31)], :one_permit) == :no_permit
}

test "a vendor with no permit keeps nobody else from a pitch" {
  unlicensed = Entrant { ..vendor(3, [1], "tea"), permits: [] }
  expect awards([unlicensed, vendor(1, [1], "tea")]) == [:no_permit, :pitch(1)]
}

// ## Fills

// `held` has the dish on each pitch of the short street that's taken.
fn grants(held: [(Int, Text)], waiting: [Entrant]) -> List<Int?> {
  Inputs { week, pitches, neighbors, .. } = short_street([])
  fill(FillInputs { week, pitches, neighbors, held: Map.of_pairs(held), waiting })
}

test "a fill goes down the list, and gives each vendor their best pitch that's free" {
  waiting = [vendor(1, [9, 2, 3, 1], "soup"), vendor(2, [3, 1], "pie"), vendor(3, [1, 3], "jam")]
  expect grants([(2, "tea")], waiting) == [3, 1, none]
}

test "a fill keeps a menu away from a holder's, and from one that it has just granted" {
  expect grants([(1, "tea")], [vendor(1, [2], "tea"), vendor(2, [2, 3], "tea")]) == [none, 3]
  expect grants([], [vendor(1, [2], "tea"), vendor(2, [1, 3], "tea")]) == [2, none]
}

test "a fill needs a permit on each day, and goes on past holders whose menus clash" {
  with_gap = Entrant { ..vendor(1, [3], "pie"), permits: [permit(8, 10), permit(12, 14)] }
  renewed = Entrant { ..vendor(2, [3], "pie"), permits: [permit(8, 10), permit(11, 14)] }
  expect grants([(1, "tea"), (2, "tea")], [with_gap, renewed]) == [none, 3]
}
