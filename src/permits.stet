// Clerks issue, correct and revoke permits. A permit is never deleted.
import error
import json { Json }
import sql { Row }
import time { Date }
import server/db { Page, Tx }
import server/http { Created }
import server/row
import server/verbs { Verbs }
import ./access { Clerk, Member, User }
import ./accounts { Added, Paging }
import ./retries

pub fn add_routes(edit router: http.Router<User>) {
  retries.change(edit router, "POST /permits", issue)
  retries.change(edit router, "PATCH /permits/:id", amend)
  router.query("GET /permits", list_permits)
}

// Postgres has no year 0.
pub type Day = Date where it.year >= 1, "must be in the year 1 or later"

// Both days are included.
data NewPermit is Json { vendor_id: Int, first_day: Day, last_day: Day }
data Terms is Json, Row { first_day: Day, last_day: Day, is_revoked: Bool }

fn check_days(first_day: Date, last_day: Date) {
  if last_day < first_day {
    fail error.bad_request("last_day can't be before first_day.")
  }
}

fn issue(clerk: Clerk, edit tx: Tx, new: NewPermit) -> Created<Added> {
  check_days(new.first_day, new.last_day)
  if tx.one<Int>("select id from {clerk.vendors()} where id = {new.vendor_id}") is none {
    fail error.bad_request("There's no such vendor.", code: "unknown_vendor")
  }

  Created(row.required(tx.execute_one<Added>("""
    insert into {clerk.permits()} (vendor_id, first_day, last_day)
    values ({new.vendor_id}, {new.first_day}, {new.last_day}) returning id
    """)))
}

data Editable is Row { id: Int, terms: Terms }

fn amend(clerk: Clerk, edit tx: Tx, id: Int, patch: http.Patch<Terms>) {
  before = error.found(tx.find_for_update<Editable>(clerk.permits(), id))
  terms = patch.applied_to(before.terms)
  check_days(terms.first_day, terms.last_day)
  tx.save(clerk.permits(), before, Editable { id, terms })
}

data Listed is Json, Row {
  id: Int,
  vendor_id: Int,
  first_day: Date,
  last_day: Date,
  is_revoked: Bool,
}

data Filter is http.Query { vendor_id: Int? = none }

fn list_permits(member: Member, edit tx: Tx, filter: Filter, paging: Paging) -> Page<Listed> {
  var rows = member.permits()
  if filter.vendor_id is some(vendor_id) { rows = rows.where("vendor_id = {vendor_id}") }
  tx.page<Listed>(rows, "id", paging.page())
}
