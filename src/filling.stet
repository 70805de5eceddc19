// A fill hands a drawn week's free pitches down its waiting list, by the same rules as a draw.
part of lottery

pub data FillInputs {
  week: Date,          // Its Monday.
  pitches: List<Int>,  // Those on offer.
  neighbors: List<Pair>,
  held: Map<Int, Text>,    // The key of the menu on each pitch that's held.
  waiting: List<Entrant>,  // In the list's order.
}

// Returns the pitch that each waiting vendor gets, if any, in the list's order.
pub fn fill(inputs: FillInputs) -> List<Int?> uses nothing {
  var street = Street.of(inputs.pitches, inputs.neighbors, inputs.held), granted = List<Int?>()
  for entrant in inputs.waiting {
    best = if is_week_covered(entrant.permits, inputs.week) {
      street.best_for(entrant)
    } else {
      none
    }

    if best is some(pitch) { street.menus[pitch] = entrant.menu_key }
    granted.push(best)
  }

  granted
}
