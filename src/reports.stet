// Which vendors with valid permits have entered most often without winning, and what they sell.
import json { Json }
import sql { Row }
import time
import server/db { Page, Tx }
import server/http
import server/verbs { Verbs }
import ./access { Clerk, User }
import ./api { Day, Paging }

pub fn add_routes(edit router: http.Router<User>) {
  router.query("GET /reports/unlucky-vendors", list_unlucky)
}

// `on` is the day on which the permit has to be valid, and is today if it's left out.
data Filter is http.Query { on: Day? = none, never_won: Bool = false }

data Unlucky is Json, Row { vendor_id: Int, name: Text, menu: List<Text>, losses: Int, wins: Int }

// This counts outcomes and not entries, so it gives nothing away about a week that isn't drawn.
// Each grant turns one of the vendor's lost weeks into a win.
fn list_unlucky(clerk: Clerk, edit tx: Tx, filter: Filter, paging: Paging) -> Page<Unlucky> {
  day = filter.on else time.date(Clock.now())
  var rows: sql.Rows<Unlucky> = """
    select tally.vendor_id, account.name, vendor.menu,
      tally.losses - coalesce(granted.weeks, 0) as losses,
      tally.wins + coalesce(granted.weeks, 0) as wins
    from (
      select outcome.vendor_id,
        count(*) filter (where outcome.result <> 'won') as losses,
        count(*) filter (where outcome.result = 'won') as wins
      from {clerk.outcomes()} group by outcome.vendor_id) tally
    left join (
      select change.vendor_id, count(*) as weeks from {clerk.changes()}
      where change.kind = 'granted' group by change.vendor_id) granted using (vendor_id)
    join {clerk.vendors()} on vendor.id = tally.vendor_id
    join {clerk.accounts()} on account.id = tally.vendor_id
    where tally.losses > coalesce(granted.weeks, 0) and exists (
      select 1 from {clerk.permits()}
      where permit.vendor_id = tally.vendor_id and not permit.is_revoked
        and {day}::date between permit.first_day and permit.last_day)
    """
  if filter.never_won { rows = rows.where("wins = 0") }
  tx.page<Unlucky>(rows, "losses desc, vendor_id desc", paging.page())
}
