// What happens to a week after its draw, and how it stands now.
import json { Json }
import sql { Row }
import server/db { Page, Tx }
import server/http
import server/verbs { Verbs }
import ./access { Clerk, Kind, LockedStreet, Member, Releaser, User, Waiting }
import ./api { Monday, Paging }
import ./draws
import ./entrants { VendorPermit, entrants_of }
import ./lottery { FillInputs }
import ./pitches
import ./retries

pub fn add_routes(edit router: http.Router<User>) {
  router.with(api.whole_week, group => {
    retries.change(edit group, "POST /weeks/:week/vendors/:id/release", release)
    retries.change(edit group, "POST /weeks/:week/fill", run_fill)
  })

  router.query("GET /weeks/:week/waiting", list_waiting)
  router.query("GET /weeks/:week/street", list_street)
  router.query("GET /weeks/:week/changes", list_changes)
}

fn release(releaser: Releaser, edit tx: Tx, week: Monday, id: Int) {
  // Every release also fills that street.
  claim if succeeds {
    any Releaser.release(_, _, _, _) returned locked { fill(locked, _) returned _ }
  }

  street = releaser.release(edit tx, week, id)
  _ = fill(street, edit tx)
}

data Filled is Json { granted: Int }

fn run_fill(clerk: Clerk, edit tx: Tx, week: Monday) -> Filled {
  street = clerk.lock_street(edit tx, week)
  fill(street, edit tx)
}

fn fill(street: LockedStreet, edit tx: Tx) -> Filled {
  // Each grant that's saved is one that the fill made of the inputs, just as they were read.
  claim before LockedStreet.grant(_, _, vendor_id, pitch_id) {
    any read_inputs(_, _) returned found {
      any at, entrant in found.waiting {
        entrant.vendor_id == vendor_id and lottery.fill(found)[at] == pitch_id
      }
    }
  }

  inputs = read_inputs(street, edit tx)
  granted = lottery.fill(inputs)
  for at, pitch in granted {
    if pitch is some(pitch_id) {
      street.grant(edit tx, inputs.waiting[at].vendor_id, pitch_id)
    }
  }

  Filled { granted: granted.count(pitch => pitch is not none) }
}

fn read_inputs(street: LockedStreet, edit tx: Tx) -> FillInputs {
  entries = street.waiting_entries(edit tx)
  map = pitches.read_map(edit tx)
  FillInputs {
    week: street.week,
    pitches: map.offered,
    neighbors: map.neighbors,
    held: street.held_menus(edit tx),
    waiting: entrants_of(entries, street.permits(edit tx)),
  }
}

// A page goes by turns, since places move up when someone leaves, and the next page would skip one.
fn list_waiting(member: Member, edit tx: Tx, week: Monday, paging: Paging) -> Page<Waiting> {
  _ = draws.find(edit tx, week)
  tx.page<Waiting>(member.waiting_list(week), "turn", paging.page())
}

type Problem = no_permit | not_offered | same_as_neighbor

data Stall {
  pitch_id: Int,
  pitch_name: Text,
  is_offered: Bool = true,
  vendor_id: Int?,
  vendor_name: Text?,
  menu: List<Text>?,
  problems: List<Problem> = [],
}

Stall is Json {
  writes_null = true
  skip is_offered
}

Stall is Row { skip problems }

fn list_street(member: Member, edit tx: Tx, week: Monday, paging: Paging) -> Page<Stall> {
  _ = draws.find(edit tx, week)
  rows: sql.Rows<Stall> = """
    select spot.*, account.name as vendor_name, vendor.menu
    from {member.street(week)} spot
    left join {member.vendors()} on vendor.id = spot.vendor_id
    left join {member.accounts()} on account.id = spot.vendor_id
    """
  var page = tx.page<Stall>(rows, "pitch_id", paging.page())

  vendor_ids = page.items.filter_map(stall => stall.vendor_id)
  clashing = member.beside_same_menu(edit tx, week, vendor_ids)
  touching = member.permits().where(access.touches_week(week))
  permits = tx.all<VendorPermit>("select * from {touching} where vendor_id = any({vendor_ids})")
  for edit stall in page.items {
    vendor_id = stall.vendor_id else continue
    own = permits.filter(issued => issued.vendor_id == vendor_id).map(issued => issued.permit)
    if not lottery.is_week_covered(own, week) { stall.problems.push(:no_permit) }
    if not stall.is_offered { stall.problems.push(:not_offered) }
    if clashing.has(vendor_id) { stall.problems.push(:same_as_neighbor) }
  }

  page
}

data Change { id: Int, kind: Kind, vendor_id: Int, pitch_id: Int?, clerk_id: Int?, made_at: Moment }
Change is Json { writes_null = true }
Change is Row

// A week's changes are added under its lock, so their ids are in the order that they happened.
fn list_changes(member: Member, edit tx: Tx, week: Monday, paging: Paging) -> Page<Change> {
  _ = draws.find(edit tx, week)
  tx.page<Change>(member.changes().where("week = {week}"), "id", paging.page())
}
