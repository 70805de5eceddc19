// A clerk opens each week's lottery by giving it a deadline.
import error
import json { Json }
import server/db { Page, Tx }
import server/http
import server/row
import server/verbs { Verbs }
import ./access { Clerk, Member, User, Week }
import ./api { Monday, Paging }
import ./retries

pub fn add_routes(edit router: http.Router<User>) {
  retries.change(edit router, "PUT /weeks/:week", set_deadline)
  router.query("GET /weeks", list_weeks)
  router.query("GET /weeks/:week", show_week)
}

data Deadline is Json { closes_at: Moment }

fn set_deadline(clerk: Clerk, edit tx: Tx, week: Monday, new: Deadline) {
  // Entries close by the database's clock, which every copy of the server shares.
  now = row.required(tx.one<Moment>("select now()"))
  if new.closes_at <= now { fail error.bad_request("closes_at must be in the future.") }

  // All of Monday is allowed, since that's Sunday evening in cities to the west.
  if new.closes_at >= week.start_of_day() + 24h {
    fail error.bad_request("closes_at can't be after the week's Monday, in UTC.")
  }

  clerk.set_deadline(edit tx, week, new.closes_at)
}

fn list_weeks(_: Member, edit tx: Tx, paging: Paging) -> Page<Week> {
  tx.page<Week>(access.weeks(), "starts_on desc", paging.page())
}

fn show_week(_: Member, edit tx: Tx, week: Monday) -> Week { access.find_week(edit tx, week) }
