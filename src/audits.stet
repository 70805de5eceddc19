// Auditors replay a past draw. That reads only what was saved with the draw, and none of today's
// permits, menus or pitches.
import error
import json { Json }
import time { Date }
import server/db { Tx }
import server/http
import server/verbs { Verbs }
import ./access { Official, User }
import ./draws { Outcome }
import ./lottery { Inputs }
import ./weeks { Monday }

pub fn add_routes(edit router: http.Router<User>) {
  router.with(draws.whole_week, group => {
    group.query("GET /weeks/:week/inputs", show_inputs)
    group.query("GET /weeks/:week/replay", replay)
  })
}

fn show_inputs(official: Official, edit tx: Tx, week: Monday) -> Inputs {
  saved = tx.one<json.AsText<Inputs>>("select inputs from {official.draws()} where week = {week}")
  error.found(saved).value
}

// `outcomes` are worked out afresh, and `matches` says whether they're those that were announced.
data Replay is Json { week: Date, seed: Text, matches: Bool, outcomes: List<Outcome> }

fn replay(official: Official, edit tx: Tx, week: Monday) -> Replay {
  inputs = show_inputs(official, edit tx, week)
  outcomes = draws.outcomes_of(inputs)
  announced =
    tx.all<Outcome>("select * from {official.outcomes()} where week = {week} order by turn")
  Replay { week, seed: inputs.seed, matches: outcomes == announced, outcomes }
}
