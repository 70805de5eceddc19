// Clerks issue, correct and revoke permits. A permit is never deleted, and the database refuses any
// change to one that isn't listed.
import error
import json { Json }
import sql { Row }
import time { Date }
import server/db { Page, Tx }
import server/http { Created }
import server/row
import server/verbs { Verbs }
import ./access { Clerk, Member, User }
import ./api { Added, Day, Paging, VendorFilter }
import ./locks
import ./retries

pub fn add_routes(edit router: http.Router<User>) {
  retries.change(edit router, "POST /permits", issue)
  retries.change(edit router, "PATCH /permits/:id", amend)
  router.query("GET /permits", list_permits)
  router.query("GET /permit-changes", list_changes)
}

// Both days are included.
data NewPermit is Json { vendor_id: Int, first_day: Day, last_day: Day }
data Terms is Json, Row { first_day: Day, last_day: Day, is_revoked: Bool }

fn check_days(first_day: Date, last_day: Date) {
  if last_day < first_day {
    fail error.bad_request("last_day can't be before first_day.")
  }
}

fn issue(clerk: Clerk, edit tx: Tx, new: NewPermit) -> Created<Added> {
  check_days(new.first_day, new.last_day)
  if tx.one<Int>("select id from {clerk.vendors()} where id = {new.vendor_id}") is none {
    fail error.bad_request("There's no such vendor.", code: "unknown_vendor")
  }

  added = row.required(tx.execute_one<Added>("""
    insert into {clerk.permits()} (vendor_id, first_day, last_day)
    values ({new.vendor_id}, {new.first_day}, {new.last_day}) returning id
    """))
  record_change(clerk, edit tx, added.id, before: none)
  Created(added)
}

data Editable is Row { id: Int, terms: Terms }

fn amend(clerk: Clerk, edit tx: Tx, id: Int, patch: http.Patch<Terms>) {
  before = error.found(tx.find_for_update<Editable>(clerk.permits(), id))
  terms = patch.applied_to(before.terms)
  check_days(terms.first_day, terms.last_day)
  if terms == before.terms { return }

  tx.save(clerk.permits(), before, Editable { id, terms })
  record_change(clerk, edit tx, id, before.terms)
}

// Call this once the permit is written. That waits for any draw or fill, and holds off the next, so
// the row's time is on the right side of theirs.
fn record_change(clerk: Clerk, edit tx: Tx, id: Int, before: Terms?) {
  // Rows are added in turn, so that their ids, their times and their commits are in one order.
  locks.take_exclusive(edit tx, :permit_changes)
  tx.execute("""
    insert into {clerk.permit_changes()} (
      permit_id, vendor_id, old_first_day, old_last_day, old_is_revoked,
      first_day, last_day, is_revoked, clerk_id, clerk_name)
    select permit.id, permit.vendor_id,
      {before?.first_day}::date, {before?.last_day}::date, {before?.is_revoked}::boolean,
      permit.first_day, permit.last_day, permit.is_revoked, account.id, account.name
    from {clerk.permits()}, {clerk.accounts()}
    where permit.id = {id} and account.id = {clerk.account_id()}
    """)
}

data Listed is Json, Row {
  id: Int,
  vendor_id: Int,
  first_day: Date,
  last_day: Date,
  is_revoked: Bool,
}

fn list_permits(member: Member, edit tx: Tx, filter: VendorFilter, paging: Paging) -> Page<Listed> {
  tx.page<Listed>(filter.apply(member.permits()), "id", paging.page())
}

data Change {
  id: Int,
  permit_id: Int,
  vendor_id: Int,
  before: json.AsText<Terms>?,
  after: Terms,
  clerk_id: Int,
  clerk_name: Text,
  made_at: Moment,
}

Change is Json { writes_null = true }
Change is Row

fn list_changes(member: Member, edit tx: Tx, filter: VendorFilter, paging: Paging) -> Page<Change> {
  rows: sql.Rows<Change> = """
    select permit_change.*,
      case when old_first_day is not null then json_build_object(
        'first_day', old_first_day, 'last_day', old_last_day, 'is_revoked', old_is_revoked)
      end as before
    from {member.permit_changes()}
    """
  tx.page<Change>(filter.apply(rows), "id", paging.page())
}
