// A fill hands a drawn week's free pitches down its waiting list, by the same rules as a draw.
part of lottery

pub data FillInputs {
  week: Date,          // Its Monday.
  pitches: List<Int>,  // Those on offer.
  neighbors: List<Pair>,
  held: Map<Int, Text>,    // The key of the menu on each pitch that's held.
  waiting: List<Entrant>,  // In the list's order.
}

// Returns the pitch that each waiting vendor gets, if any, in the list's order.
pub fn fill(inputs: FillInputs) -> List<Int?> uses nothing {
  claim result.size == inputs.waiting.size

  // A pitch goes only to someone who ranked it, and who has a permit on every day of the week. It
  // was on offer and unheld, with no holder of their menu beside it.
  claim every at, entrant in inputs.waiting {
    if result[at] is some(pitch) {
      entrant.ranking.has(pitch)
        and has_permit_each_day(entrant.permits, inputs.week)
        and is_free(inputs, [], entrant.menu_key, pitch)
    }
  }

  // No two vendors get the same pitch, and no two with the same menu get neighboring ones.
  claim every i in 0..result.size {
    every j in 0..i {
      if result[i] is some(one) and result[j] is some(other) {
        one != other
          and (not are_neighbors(inputs.neighbors, one, other)
            or inputs.waiting[i].menu_key != inputs.waiting[j].menu_key)
      }
    }
  }

  // Whoever has permits gets nothing worse than a pitch that they could have had at their turn.
  claim every at, entrant in inputs.waiting {
    every rank, pitch in entrant.ranking {
      if has_permit_each_day(entrant.permits, inputs.week)
          and is_free(inputs, result[..at], entrant.menu_key, pitch) {
        result[at] is some(got) and entrant.ranking[..rank + 1].has(got)
      }
    }
  }

  // So if someone behind them gets a pitch that they prefer, their own menu is sold beside it.
  claim every at, entrant in inputs.waiting {
    every behind in at + 1..result.size {
      every rank, pitch in entrant.ranking {
        if result[behind] == pitch and has_permit_each_day(entrant.permits, inputs.week) {
          (result[at] is some(got) and entrant.ranking[..rank].has(got))
            or is_sold_beside(inputs, result[..at], entrant.menu_key, pitch)
        }
      }
    }
  }

  var street = Street.of(inputs.pitches, inputs.neighbors, inputs.held), granted = List<Int?>()
  for at, entrant in inputs.waiting {
    invariant granted.size == at
    invariant street.shows_fill(inputs, granted)
    invariant every done in 0..at {
      is_best(inputs, granted[..done], inputs.waiting[done], granted[done])
    }

    best = if is_week_covered(entrant.permits, inputs.week) {
      street.best_for(entrant)
    } else {
      none
    }

    prove every pitch: Int {
      street.has_room(pitch, entrant.menu_key) == is_free(inputs, granted, entrant.menu_key, pitch)
    }

    prove is_best(inputs, granted, entrant, best)

    spec earlier = granted
    if best is some(pitch) { street.menus[pitch] = entrant.menu_key }
    granted.push(best)
    prove every done in 0..granted.size { granted[..done] == earlier[..done] }
  }

  granted
}

// ## The terms of the claims
// `granted` is what the first few on the list have got.

spec fn is_sold_beside(inputs: FillInputs, granted: [Int?], menu: Str, pitch: Int) -> Bool {
  (any held, sold in inputs.held {
    sold == menu and are_neighbors(inputs.neighbors, pitch, held)
  })
    or any at, grant in granted {
      grant is some(got)
        and inputs.waiting.get(at) is some(entrant)
        and entrant.menu_key == menu
        and are_neighbors(inputs.neighbors, pitch, got)
    }
}

spec fn is_free(inputs: FillInputs, granted: [Int?], menu: Str, pitch: Int) -> Bool {
  inputs.pitches.has(pitch)
    and not inputs.held.has(pitch)
    and not granted.has(pitch)
    and not is_sold_beside(inputs, granted, menu, pitch)
}

spec fn is_best(inputs: FillInputs, granted: [Int?], entrant: Entrant, grant: Int?) -> Bool {
  best = entrant.ranking.first_where(pitch => is_free(inputs, granted, entrant.menu_key, pitch))
  if has_permit_each_day(entrant.permits, inputs.week) { grant == best } else { grant is none }
}

spec fn Street.shows_fill(self, inputs: FillInputs, granted: [Int?]) -> Bool {
  lists(@neighbors, inputs.neighbors)
    and (every pitch: Int { @offered.has(pitch) == inputs.pitches.has(pitch) })
    and (every pitch, sold in inputs.held { @menus.get(pitch) == sold })
    and (every at, grant in granted {
      if grant is some(got) {
        inputs.waiting.get(at) is some(entrant) and @menus.get(got) == entrant.menu_key
      }
    })
    and every pitch, _ in @menus { inputs.held.has(pitch) or granted.has(pitch) }
}
