// The draw itself. It depends on nothing but its `Inputs`, which are recorded, so running it again
// is a replay.
//
// Every past draw is replayed by this code. To draw by other rules, keep these for the old weeks,
// and record which rules each draw used.

part filling

import codec
import json { Json }
import sha256
import sql { Row }
import time { Date }

pub data Permit { id: Int, first_day: Date, last_day: Date, is_revoked: Bool }
pub Permit is Row

pub data Entrant {
  vendor_id: Int,
  ranking: List<Int>,  // The ids of pitches, best first.
  menu_key: Text,      // Identical menus have the same key.
  permits: List<Permit>,
}

// Two pitches that are side by side, in either order.
pub data Pair { pitch_id: Int, neighbor_id: Int }
pub Pair is Row

// Whether one permit has to run all week, or each day may have a different one.
pub type Coverage = one_permit | each_day

pub data Inputs {
  week: Date,  // Its Monday.
  seed: Text,
  pitches: List<Int>,  // Those on offer.
  neighbors: List<Pair>,
  entrants: List<Entrant>,
  coverage: Coverage = :one_permit,  // This default is for the draws that were saved without it.
}

pub Inputs is Json {
  is_saved = true
  omits_defaults = true
}

pub type Award = pitch(Int) | no_permit | nothing_left
pub data Turn { entrant: Entrant, award: Award }

// Vendors take turns in an order that the seed decides, and each gets the first pitch on their list
// that they can have. The result is in that order.
pub fn draw(inputs: Inputs) -> List<Turn> uses nothing {
  // Every entrant has exactly one turn.
  claim is_permutation(result.map(turn => turn.entrant), inputs.entrants)

  // The turns are in the order of the tickets, which depend on nothing but the seed and the vendor.
  claim every at in 1..result.size {
    ticket(inputs.seed, result[at - 1].entrant.vendor_id)
      <= ticket(inputs.seed, result[at].entrant.vendor_id)
  }

  // A pitch goes only to someone who ranked it, and who has a permit on every day of the week.
  claim every turn in result {
    if turn.award is :pitch(won) {
      inputs.pitches.has(won)
        and turn.entrant.ranking.has(won)
        and has_permit_each_day(turn.entrant.permits, inputs.week)
    }
  }

  // No two vendors share a pitch, and no two with the same menu are side by side.
  claim every i in 0..result.size {
    every j in 0..result.size {
      if i != j and result[i].award is :pitch(one) and result[j].award is :pitch(other) {
        one != other
          and (not are_neighbors(inputs.neighbors, one, other)
            or result[i].entrant.menu_key != result[j].entrant.menu_key)
      }
    }
  }

  // Nobody is passed over for any other reason.
  claim every at in 0..result.size { is_fair(inputs, result[..at], result[at]) }

  queue = inputs.entrants.sorted_by(entrant => ticket(inputs.seed, entrant.vendor_id))
  var street = Street.of(inputs.pitches, inputs.neighbors, Map()), turns = List<Turn>()
  for at, entrant in queue {
    invariant turns.map(turn => turn.entrant) == queue[..at]
    invariant street.shows(inputs, turns)
    invariant every done in 0..turns.size { is_fair(inputs, turns[..done], turns[done]) }

    award = street.award_for(entrant, inputs)
    prove every pitch: Int {
      street.has_room(pitch, entrant.menu_key) == can_have(inputs, turns, entrant.menu_key, pitch)
    }

    prove is_fair(inputs, turns, Turn { entrant, award })

    spec earlier = turns
    if award is :pitch(won) { street.menus[won] = entrant.menu_key }
    turns.push(Turn { entrant, award })
    prove every done in 0..turns.size { turns[..done] == earlier[..done] }
  }

  turns
}

// The lowest ticket goes first. It depends only on the seed and the vendor, so it doesn't matter
// who entered first, and an auditor can work it out with any SHA-256 tool.
fn ticket(seed: Str, vendor_id: Int) -> Text { codec.hex(sha256.sha256("{seed}:{vendor_id}")) }

// It takes day numbers, and includes both.
fn Permit.covers(self, first: Int, last: Int) -> Bool {
  not @is_revoked and @first_day.day_number() <= first and last <= @last_day.day_number()
}

pub fn is_week_covered(permits: [Permit], week: Date) -> Bool {
  claim result == has_permit_each_day(permits, week)

  monday = week.day_number()
  every day in 0..7 {
    permits.any(permit => permit.covers(monday + day, monday + day))
  }
}

fn Entrant.is_covered(self, inputs: Inputs) -> Bool {
  claim result == is_permitted(self, inputs)

  monday = inputs.week.day_number()
  match inputs.coverage {
    :one_permit => @permits.any(permit => permit.covers(monday, monday + 6))
    :each_day => is_week_covered(@permits, inputs.week)
  }
}

// The street as it fills up. `menus` has the key of the menu on each pitch that's held.
type Street { offered: Set<Int>, neighbors: Map<Int, List<Int>>, menus: Map<Int, Text> }

fn Street.of(pitches: [Int], pairs: [Pair], take menus: Map<Int, Text>) -> Street {
  claim lists(result.neighbors, pairs)
  claim every pitch: Int { result.offered.has(pitch) == pitches.has(pitch) }
  claim identical(result.menus, menus)

  var neighbors = Map<Int, List<Int>>()
  for at, pair in pairs {
    invariant lists(neighbors, pairs[..at])

    neighbors.get_or_insert(pair.pitch_id, []).push(pair.neighbor_id)
    neighbors.get_or_insert(pair.neighbor_id, []).push(pair.pitch_id)
  }

  Street { offered: Set.of(pitches), neighbors, menus }
}

fn Street.has_room(self, pitch: Int, menu: Str) -> Bool {
  if not @offered.has(pitch) or @menus.has(pitch) { return false }
  beside = @neighbors.get(pitch) else return true
  not beside.any(neighbor => @menus.get(neighbor) is some(sold) and sold == menu)
}

fn Street.best_for(self, entrant: Entrant) -> Int? {
  entrant.ranking.first_where(pitch => @has_room(pitch, entrant.menu_key))
}

fn Street.award_for(self, entrant: Entrant, inputs: Inputs) -> Award {
  if not entrant.is_covered(inputs) { return :no_permit }
  :pitch(@best_for(entrant) else return :nothing_left)
}

// ## The terms of the claims

spec fn is_valid_on(permit: Permit, day_number: Int) -> Bool {
  not permit.is_revoked
    and permit.first_day.day_number() <= day_number <= permit.last_day.day_number()
}

spec fn covers_each_day(permit: Permit, monday: Date) -> Bool {
  every day in 0..7 { is_valid_on(permit, monday.day_number() + day) }
}

spec fn has_permit_each_day(permits: [Permit], monday: Date) -> Bool {
  every day in 0..7 {
    any permit in permits { is_valid_on(permit, monday.day_number() + day) }
  }
}

spec fn is_permitted(entrant: Entrant, inputs: Inputs) -> Bool {
  match inputs.coverage {
    :one_permit => any permit in entrant.permits { covers_each_day(permit, inputs.week) }
    :each_day => has_permit_each_day(entrant.permits, inputs.week)
  }
}

spec fn are_neighbors(pairs: [Pair], one: Int, other: Int) -> Bool {
  pairs.has(Pair { pitch_id: one, neighbor_id: other })
    or pairs.has(Pair { pitch_id: other, neighbor_id: one })
}

// Whether a vendor with this menu can have the pitch, once the `earlier` turns have been taken.
spec fn can_have(inputs: Inputs, earlier: [Turn], menu: Str, pitch: Int) -> Bool {
  inputs.pitches.has(pitch) and every turn in earlier {
    if turn.award is :pitch(won) {
      won != pitch
        and not (are_neighbors(inputs.neighbors, pitch, won) and turn.entrant.menu_key == menu)
    }
  }
}

spec fn is_fair(inputs: Inputs, earlier: [Turn], turn: Turn) -> Bool {
  entrant = turn.entrant
  best = entrant.ranking.first_where(pitch => can_have(inputs, earlier, entrant.menu_key, pitch))
  match turn.award {
    :no_permit => not is_permitted(entrant, inputs)
    :nothing_left => is_permitted(entrant, inputs) and best is none
    :pitch(won) => is_permitted(entrant, inputs) and best == won
  }
}

spec fn lists(neighbors: Map<Int, List<Int>>, pairs: [Pair]) -> Bool {
  every one: Int {
    every other: Int {
      (neighbors.get(one) is some(beside) and beside.has(other)) == are_neighbors(pairs, one, other)
    }
  }
}

spec fn Street.shows(self, inputs: Inputs, turns: [Turn]) -> Bool {
  lists(@neighbors, inputs.neighbors)
    and (every pitch: Int { @offered.has(pitch) == inputs.pitches.has(pitch) })
    and (every turn in turns {
      if turn.award is :pitch(won) { @menus.get(won) == turn.entrant.menu_key }
    })
    and every pitch, _ in @menus {
      any turn in turns { turn.award == :pitch(pitch) }
    }
}
