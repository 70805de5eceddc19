// A plain market, written from README.md and NOTES.md, which scenes/plain_market.tests compares the
// server with. It shares no code with the server. Days are days of March 2027.
import codec
import json { Json }
import sha256

pub data Permit { vendor_id: Int, first_day: Int, last_day: Int, is_revoked: Bool = false }

// Vendors have identical menus if they have the same `dish`.
pub data Vendor { id: Int, dish: Int, losses: Int = 0, wins: Int = 0 }

// `has_old_token` is set once the token that it was made with has been replaced.
pub data Entry { monday: Int, vendor_id: Int, ranking: List<Int>, has_old_token: Bool = false }
pub data Win { monday: Int, vendor_id: Int, pitch: Int }
pub data Waiter { monday: Int, vendor_id: Int, ranking: List<Int> }
pub data Change { monday: Int, kind: Text, vendor_id: Int, pitch: Int?, clerk_id: Int? }

pub data Market {
  vendors: List<Vendor> = [],
  permits: List<Permit> = [],
  offered: Set<Int> = Set(),
  neighbors: Set<(Int, Int)> = Set(),  // It has each pair both ways round.
  entries: List<Entry> = [],
  closed: Set<Int> = Set(),
  wins: List<Win> = [],  // Those that haven't been given up.
  waiting: List<Waiter> = [],
  changes: List<Change> = [],
}

pub data Outcome { turn: Int, vendor_id: Int, result: Text, pitch_id: Int? }
pub Outcome is Json { writes_null = true }

fn Market.has_permit(self, vendor: Vendor, days: [Int]) -> Bool {
  valid = @permits.filter(permit => permit.vendor_id == vendor.id and not permit.is_revoked)
  days.all(day => valid.any(permit => permit.first_day <= day <= permit.last_day))
}

// An empty ranking withdraws the entry. Returns the reply's status.
pub fn Market.set_entry(edit self, monday: Int, vendor_id: Int, ranking: List<Int>) -> Int {
  if @closed.has(monday) { return 409 }
  at = @entries.find_where(entry => entry.monday == monday and entry.vendor_id == vendor_id)
  if at is some(found) { _ = @entries.remove(found) }
  if not ranking.is_empty() { @entries.push(Entry { monday, vendor_id, ranking }) }
  if at is none and ranking.is_empty() { 404 } else { 204 }
}

pub type Repeat = copied(Entry) | refused(status: Int, code: Text)

pub fn Market.repeat(edit self, monday: Int, vendor_id: Int) -> Repeat {
  if @closed.has(monday) { return :refused(409, "entries_closed") }
  earlier = @entries.filter(entry => entry.vendor_id == vendor_id and entry.monday < monday)
  last = earlier.max_by(entry => entry.monday) else return :refused(409, "no_earlier_entry")
  if last.has_old_token and not @closed.has(last.monday) { return :refused(403, "sealed") }
  _ = @set_entry(monday, vendor_id, last.ranking)
  :copied(last)
}

pub fn Market.replace_token(edit self, vendor_id: Int) {
  for edit entry in @entries {
    if entry.vendor_id == vendor_id { entry.has_old_token = true }
  }
}

// Draws the week, and counts its wins and losses.
pub fn Market.draw(edit self, monday: Int, seed: Str) -> List<Outcome> {
  @closed.add(monday)
  queue = @entries
    .filter(entry => entry.monday == monday)
    .sorted_by(entry => codec.hex(sha256.sha256("{seed}:{entry.vendor_id}")))

  var dish_at = Map<Int, Int>(), outcomes = List<Outcome>()
  for at, entry in queue {
    vendor = @vendor(entry.vendor_id)
    var outcome = Outcome {
      turn: at + 1,
      vendor_id: vendor.id,
      result: "no_permit",
      pitch_id: none,
    }

    if @has_permit(vendor, List.filled_by(7, day => monday + day)) {
      outcome.result = "nothing_left"
      for pitch in entry.ranking {
        is_barred = dish_at.any((taken, dish) => {
          taken == pitch or (dish == vendor.dish and @neighbors.has((taken, pitch)))
        })

        if @offered.has(pitch) and not is_barred {
          dish_at[pitch] = vendor.dish
          @wins.push(Win { monday, vendor_id: vendor.id, pitch })
          outcome = Outcome { ..outcome, result: "won", pitch_id: pitch }
          break
        }
      }
    }

    if outcome.pitch_id is none {
      @waiting.push(Waiter { monday, vendor_id: vendor.id, ranking: entry.ranking })
    }

    outcomes.push(outcome)
  }

  for edit vendor in @vendors {
    outcome = outcomes.first_where(outcome => outcome.vendor_id == vendor.id) else continue
    if outcome.result == "won" { vendor.wins += 1 } else { vendor.losses += 1 }
  }

  outcomes
}

fn Market.vendor(self, id: Int) -> edit Vendor {
  @vendors.first_where(vendor => vendor.id == id) else panic("there's such a vendor")
}

fn Market.is_covered(self, vendor_id: Int, monday: Int) -> Bool {
  @has_permit(@vendor(vendor_id), List.filled_by(7, day => monday + day))
}

fn Market.clashes(self, ours: Win) -> Bool {
  @wins.any(theirs => {
    theirs.monday == ours.monday
      and @neighbors.has((ours.pitch, theirs.pitch))
      and @vendor(theirs.vendor_id).dish == @vendor(ours.vendor_id).dish
  })
}

// Returns how many pitches were granted.
pub fn Market.fill(edit self, monday: Int, clerk_id: Int?) -> Int {
  var granted = 0
  for waiter in @waiting.filter(waiter => waiter.monday == monday) {
    vendor_id = waiter.vendor_id
    if not @is_covered(vendor_id, monday) { continue }
    pitch = waiter.ranking.first_where(pitch => {
      @offered.has(pitch)
        and not @wins.any(win => win.monday == monday and win.pitch == pitch)
        and not @clashes(Win { monday, vendor_id, pitch })
    }) else continue

    @wins.push(Win { monday, vendor_id, pitch })
    @waiting.retain(other => other != waiter)
    @changes.push(Change { monday, kind: "granted", vendor_id, pitch, clerk_id })
    @vendor(vendor_id).losses -= 1
    @vendor(vendor_id).wins += 1
    granted += 1
  }

  granted
}

// Returns the reply's status, in a week that isn't over.
pub fn Market.release(edit self, monday: Int, vendor_id: Int, clerk_id: Int?) -> Int {
  var pitch: Int? = none
  if @wins.find_where(win => win.monday == monday and win.vendor_id == vendor_id) is some(at) {
    pitch = @wins.remove(at).pitch
  } else if @waiting.find_where(waiter => waiter.monday == monday and waiter.vendor_id == vendor_id)
      is some(at) {
    _ = @waiting.remove(at)
  } else {
    has_left = @changes.any(change => change.monday == monday and change.vendor_id == vendor_id)
    return if has_left { 409 } else { 404 }
  }

  @changes.push(Change { monday, kind: "released", vendor_id, pitch, clerk_id })
  _ = @fill(monday, clerk_id)
  204
}

pub data Stall { pitch_id: Int, vendor_id: Int? = none, problems: List<Text> = [] }
pub Stall is Json

pub fn Market.stall(self, monday: Int, pitch_id: Int) -> Stall? {
  win = @wins.first_where(win => win.monday == monday and win.pitch == pitch_id)
    else return if @offered.has(pitch_id) { Stall { pitch_id } } else { none }

  var problems = List<Text>()
  if not @is_covered(win.vendor_id, monday) { problems.push("no_permit") }
  if not @offered.has(pitch_id) { problems.push("not_offered") }
  if @clashes(win) { problems.push("same_as_neighbor") }
  Stall { pitch_id, vendor_id: win.vendor_id, problems }
}

pub fn Market.may_sell(self, vendor: Vendor, dish: Int, today: Int) -> Bool {
  held = @wins.filter(win => today <= win.monday + 6)
  sellers = @vendors.filter(other => other.dish == dish).map(other => other.id)
  is_next_door = held.any(ours => {
    ours.vendor_id == vendor.id and held.any(theirs => {
      sellers.has(theirs.vendor_id)
        and theirs.monday == ours.monday
        and @neighbors.has((ours.pitch, theirs.pitch))
    })
  })

  dish == vendor.dish or not is_next_door
}

pub fn Market.unlucky(self, day: Int) -> List<Vendor> {
  @vendors
    .filter(vendor => vendor.losses > 0 and @has_permit(vendor, [day]))
    .sorted_by(vendor => (-vendor.losses, -vendor.id))
}
