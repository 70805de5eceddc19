// A clerk runs a week's draw. The seed and all else that it depends on are saved with its outcomes,
// in one transaction.
import codec
import error
import json { Json }
import sql { Row }
import time { Date }
import server/db { Page, Tx }
import server/http { Created }
import server/row
import server/verbs { Verbs }
import ./access { Clerk, Draw, Member, User }
import ./api { Monday, Paging }
import ./entrants { Entered, VendorPermit, entrants_of }
import ./lottery { Entrant, Inputs }
import ./pitches
import ./retries

pub fn add_routes(edit router: http.Router<User>) {
  router.with(api.whole_week, group => {
    retries.change(edit group, "POST /weeks/:week/draw", run_draw)
  })

  router.query("GET /weeks/:week/draw", show_draw)
  router.query("GET /weeks/:week/outcomes", list_outcomes)
}

pub type Result = won | no_permit | nothing_left
pub Result is Row

// `turn` counts from 1.
pub data Outcome { turn: Int, vendor_id: Int, result: Result, pitch_id: Int? }
pub Outcome is Json { writes_null = true }
pub Outcome is Row

pub fn outcomes_of(inputs: Inputs) -> List<Outcome> uses nothing {
  // What's saved and shown is what the draw decided, turn for turn.
  claim result.size == lottery.draw(inputs).size
  claim every at, turn in lottery.draw(inputs) {
    outcome = result[at]
    outcome.turn == at + 1 and outcome.vendor_id == turn.entrant.vendor_id and match turn.award {
      :pitch(id) => outcome.result is :won and outcome.pitch_id == id
      :no_permit => outcome.result is :no_permit and outcome.pitch_id is none
      :nothing_left => outcome.result is :nothing_left and outcome.pitch_id is none
    }
  }

  var outcomes = List<Outcome>()
  for at, turn in lottery.draw(inputs) {
    (result, pitch_id): (Result, Int?) = match turn.award {
      :pitch(id) => (:won, id)
      :no_permit => (:no_permit, none)
      :nothing_left => (:nothing_left, none)
    }

    outcomes.push(Outcome { turn: at + 1, vendor_id: turn.entrant.vendor_id, result, pitch_id })
  }

  outcomes
}

data NewOutcome is Row { week: Date, outcome: Outcome }

fn run_draw(clerk: Clerk, edit tx: Tx, week: Monday) -> Created<Draw> {
  // The draw goes by the first seed that's picked, and by the inputs just as they were read.
  claim new_seed.calls.size <= 1
  claim before outcomes_of(inputs) {
    inputs.week == week
      and (any new_seed() returned seed { inputs.seed == seed })
      and any read_inputs(_, _, _, _) returned found { inputs == found }
  }

  // Only a replay asks for a single permit.
  claim before outcomes_of(inputs) { inputs.coverage is :each_day }

  // Nothing is read for the draw until entries have closed, and its tables are locked.
  claim before read_inputs(_, _, read_week, _) {
    Clerk.freeze_market returned _
      and any Clerk.lock_week(_, _, locked) returned found {
        locked == read_week and found.phase is :closed
      }
  }

  // Old menu keys are worked out again in between.
  claim before Clerk.refresh_menu_keys(_, _) { Clerk.freeze_market returned _ }
  claim before read_inputs(_, _, _, _) { Clerk.refresh_menu_keys returned _ }

  match clerk.lock_week(edit tx, week).phase {
    :open => fail error.conflict("Entries for that week haven't closed.", code: "entries_open")
    :drawn => fail error.conflict("That week has been drawn.", code: "already_drawn")
    :closed => {}
  }

  // The inputs take several reads, and have to be what the tables hold when the draw is saved.
  clerk.freeze_market(edit tx)
  clerk.refresh_menu_keys(edit tx)

  inputs = read_inputs(clerk, edit tx, week, new_seed())
  outcomes = outcomes_of(inputs).map(outcome => NewOutcome { week, outcome })
  draw = row.required(tx.execute_one<Draw>("""
    insert into {clerk.draws()} (week, seed, drawn_by, inputs)
    values ({week}, {inputs.seed}, {clerk.account_id()}, {json.AsText(inputs)})
    returning week, seed, drawn_by, drawn_at
    """))
  _ = tx.insert_all(clerk.outcomes(), outcomes)
  Created(draw)
}

// Nobody chooses the seed, or sees it before it's saved, so nobody can shop for a result.
fn new_seed() -> Text {
  claim any Random.bytes(size) returned bytes { size == 32 and result == codec.hex(bytes) }

  codec.hex(Random.bytes(32))
}

fn read_inputs(clerk: Clerk, edit tx: Tx, week: Date, seed: Str) -> Inputs {
  map = pitches.read_map(edit tx)
  Inputs {
    week,
    seed,
    pitches: map.offered,
    neighbors: map.neighbors,
    entrants: read_entrants(clerk, edit tx, week),
    coverage: :each_day,
  }
}

// Each comes with the permits that touch the week, so that an auditor can see why one fell short.
fn read_entrants(clerk: Clerk, edit tx: Tx, week: Date) -> List<Entrant> {
  touching = clerk.permits().where(access.touches_week(week))
  permits = tx.all<VendorPermit>("select * from {touching} order by id")
  entries = tx.all<Entered>("""
    select entry.vendor_id, entry.ranking, vendor.menu_key
    from {clerk.entries_to_draw()} join {clerk.vendors()} on vendor.id = entry.vendor_id
    where entry.week = {week} order by entry.vendor_id
    """)
  entrants_of(entries, permits)
}

// The draw as it's published.
pub fn find(edit tx: Tx, week: Date) -> Draw {
  error.found(tx.one<Draw>("select * from {access.draws()} where week = {week}"))
}

fn show_draw(_: Member, edit tx: Tx, week: Monday) -> Draw { find(edit tx, week) }

fn list_outcomes(member: Member, edit tx: Tx, week: Monday, paging: Paging) -> Page<Outcome> {
  _ = find(edit tx, week)
  tx.page<Outcome>(member.outcomes().where("week = {week}"), "turn", paging.page())
}
