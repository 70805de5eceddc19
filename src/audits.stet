// Auditors replay a past draw. That reads only what was saved with the draw, and none of today's
// permits, menus or pitches.
import cores
import error
import json { Json }
import time { Date }
import server/db { Tx }
import server/http
import server/verbs { Verbs }
import ./access { Official, User }
import ./api { Monday }
import ./draws { Outcome }
import ./lottery { Inputs }

pub fn add_routes(edit router: http.Router<User>) {
  router.with(api.whole_week, group => {
    group.query("GET /weeks/:week/inputs", show_inputs)
    group.query("GET /weeks/:week/replay", replay)
  })
}

fn show_inputs(official: Official, edit tx: Tx, week: Monday) -> Inputs {
  saved = error.found(tx.one<Text>("select inputs from {official.draws()} where week = {week}"))

  // A large week has tens of MB, and the entries on this core mustn't wait for them to be read.
  cores.compute(() => json.try_decode<Inputs>(saved) else panic("saved inputs read back"))
    else fail error.unavailable("too much work is waiting", code: "busy")
}

// `outcomes` are worked out afresh, and `matches` says whether they and their seed are those that
// were announced.
data Replay is Json { week: Date, seed: Text, matches: Bool, outcomes: List<Outcome> }

fn replay(official: Official, edit tx: Tx, week: Monday) -> Replay {
  // It's the draw of the saved inputs.
  claim if succeeds {
    any show_inputs(_, _, saved_week) returned saved {
      saved_week == week
        and result.seed == saved.seed
        and result.outcomes == draws.outcomes_of(saved)
    }
  }

  // It matches just if it has the published seed, and each announced outcome is the same.
  claim if succeeds {
    any read_announced(_, _, announced_week) returned announced {
      any draws.find(_, published_week) returned published {
        announced_week == week
          and published_week == week
          and result.matches == (result.seed == published.seed and result.outcomes == announced)
      }
    }
  }

  inputs = show_inputs(official, edit tx, week)
  outcomes = draws.outcomes_of(inputs)
  announced = read_announced(official, edit tx, week)
  published = draws.find(edit tx, week)
  matches = inputs.seed == published.seed and outcomes == announced
  Replay { week, seed: inputs.seed, matches, outcomes }
}

fn read_announced(official: Official, edit tx: Tx, week: Date) -> List<Outcome> {
  tx.all<Outcome>("select * from {official.outcomes()} where week = {week} order by turn")
}

// A draw's inputs are saved as JSON, which loses nothing.
pub proof fn inputs_read_back(inputs: Inputs) {
  claim json.try_decode<Inputs>(json.encode(inputs)) == inputs
}
