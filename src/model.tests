// A plain market, written from README.md and NOTES.md, for main.tests to compare the server with.
// It shares no code with the server. Days are days of March 2027.
import codec
import json { Json }
import sha256

pub data Permit { vendor_id: Int, first_day: Int, last_day: Int, is_revoked: Bool = false }

// Vendors have identical menus if they have the same `dish`. An empty ranking is no entry.
pub data Vendor { id: Int, dish: Int, ranking: List<Int> = [], losses: Int = 0, wins: Int = 0 }

pub data Win { monday: Int, vendor_id: Int, pitch: Int }

pub data Market {
  vendors: List<Vendor> = [],
  permits: List<Permit> = [],
  offered: Set<Int> = Set(),
  neighbors: Set<(Int, Int)> = Set(),  // It has each pair both ways round.
  wins: List<Win> = [],
}

pub data Outcome { turn: Int, vendor_id: Int, result: Text, pitch_id: Int? }
pub Outcome is Json { writes_null = true }

fn Market.has_permit(self, vendor: Vendor, days: [Int]) -> Bool {
  valid = @permits.filter(permit => permit.vendor_id == vendor.id and not permit.is_revoked)
  days.all(day => valid.any(permit => permit.first_day <= day <= permit.last_day))
}

// Draws the week, counts its wins and losses, and clears the entries for the next.
pub fn Market.draw(edit self, monday: Int, seed: Str) -> List<Outcome> {
  queue = @vendors
    .filter(vendor => not vendor.ranking.is_empty())
    .sorted_by(vendor => codec.hex(sha256.sha256("{seed}:{vendor.id}")))

  var dish_at = Map<Int, Int>(), outcomes = List<Outcome>()
  for at, vendor in queue {
    var outcome = Outcome {
      turn: at + 1,
      vendor_id: vendor.id,
      result: "no_permit",
      pitch_id: none,
    }

    if @has_permit(vendor, List.filled_by(7, day => monday + day)) {
      outcome.result = "nothing_left"
      for pitch in vendor.ranking {
        is_barred = dish_at.any((taken, dish) => {
          taken == pitch or (dish == vendor.dish and @neighbors.has((taken, pitch)))
        })

        if @offered.has(pitch) and not is_barred {
          dish_at[pitch] = vendor.dish
          @wins.push(Win { monday, vendor_id: vendor.id, pitch })
          outcome = Outcome { ..outcome, result: "won", pitch_id: pitch }
          break
        }
      }
    }

    outcomes.push(outcome)
  }

  for edit vendor in @vendors {
    vendor.ranking = []
    outcome = outcomes.first_where(outcome => outcome.vendor_id == vendor.id) else continue
    if outcome.result == "won" { vendor.wins += 1 } else { vendor.losses += 1 }
  }

  outcomes
}

pub fn Market.may_sell(self, vendor: Vendor, dish: Int, today: Int) -> Bool {
  held = @wins.filter(win => today <= win.monday + 6)
  sellers = @vendors.filter(other => other.dish == dish).map(other => other.id)
  is_next_door = held.any(ours => {
    ours.vendor_id == vendor.id and held.any(theirs => {
      sellers.has(theirs.vendor_id)
        and theirs.monday == ours.monday
        and @neighbors.has((ours.pitch, theirs.pitch))
    })
  })

  dish == vendor.dish or not is_next_door
}

pub fn Market.unlucky(self, day: Int) -> List<Vendor> {
  @vendors
    .filter(vendor => vendor.losses > 0 and @has_permit(vendor, [day]))
    .sorted_by(vendor => (-vendor.losses, -vendor.id))
}
