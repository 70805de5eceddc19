// Who is calling, and which rows they may reach. A statement takes each table from one of these
// functions, so a handler can't forget a rule.
//
// Some rules need rows that no caller may be handed, so each of those is a part of this module:
// - deadlines.stet moves a week's deadline, and lets entries be written until then.
// - sealing.stet says who may read a ranking, and when.
// - holdings.stet works out who holds each pitch after a draw, and who is waiting.
// - menu_rule.stet keeps a holder's menu apart from their neighbors'.

part deadlines, sealing, holdings, menu_rule

import error
import json { Json }
import keys
import sql { Row }
import time { Date }
import server/auth
import server/db { Tx }
import server/http { MaybeStaff, SignedIn, Staff }
import server/row
import server/row_ids
import server/tables
import server/verbs
import ./entrants { Entered, VendorPermit }
import ./locks
import ./lottery { Pair }
import ./menus { Menu }

// ## Signing in

pub type Role = vendor | auditor | clerk
pub Role is Json
pub Role is Row

// What a token lets its holder act as. The library ranks these by position, and counts everyone
// from `auditor` on as staff.
pub type Standing = invited | vendor | auditor | clerk | admin

// An account's `token_number` goes up each time that its token is replaced or ended.
pub data User { account_id: Int, standing: Standing, token_number: Int }

// The admin's token is a setting, so no account has this id, and its number comes from its hash.
fn admin(token_hash: [u8; 32]) -> User {
  token_number = Int((token_hash.be64(0) else panic("a hash has 32 bytes")) >> 1)
  User { account_id: 0, standing: :admin, token_number }
}

// Each token has a name of its own, for its idempotency keys to belong to.
pub fn User.token_name(self) -> Text { "{@account_id}/{@token_number}" }

fn User.owner_id(self) -> Text { "{@account_id}" }

fn User.found(self) -> auth.LookupResult<User> { :found(self, Int(@standing)) }

data TokenOwner is Row { id: Int, role: Role, is_invitation: Bool, token_number: Int }

table standing_of(is_invitation: Bool, role: Role) -> Standing {
  true  | _        => :invited
  false | :vendor  => :vendor
  false | :auditor => :auditor
  false | :clerk   => :clerk
}

// Every token but the admin's is stored, as its hash.
pub fn sign_in(request: http.SignInRequest, admin_token: keys.Key) -> auth.SignIn<User> {
  proof = auth.verify_key("ADMIN_TOKEN", request.bearer(), admin_token) catch e {
    return auth.key_unavailable(e)
  }

  if proof is not none {
    // Only a lookup is given the hash, and only a proof has the log say that the admin called.
    var token_hash = [u8(0); 32]
    _ = auth.by_hash_with_id(request.bearer(), hash => {
      token_hash = hash
      admin(hash).found()
    }, User.owner_id)

    return auth.by_proof_lookup_with_id(proof, _ => admin(token_hash).found(), User.owner_id)
  }

  auth.by_hash_with_id(request.bearer(), hash => {
    owner = Accounts.whole().find_by_token<TokenOwner>("token_hash", hash) else return :unknown
    standing = standing_of(owner.is_invitation, owner.role)
    User { account_id: owner.id, standing, token_number: owner.token_number }.found()
  }, User.owner_id)
}

// ## Callers
// A handler's first parameter is one of these. The jobs don't form a ladder, since the admin may do
// little but hand out accounts, so each type lists who it lets in.

// The token is looked up again in the request's transaction, so that a request which was held open
// can't be used after its token has ended. It then stays locked until the commit. If the lock can't
// be had, the token is being ended (see `Registrar.lock_token`).
fn let_in(edit tx: Tx, caller: SignedIn<User>, allowed: [Standing]) {
  if not allowed.has(caller.id.standing) { fail error.forbidden() }
  if caller.id.standing is :admin { return }

  is_locked = locks.try_shared(edit tx, :token(caller.id.account_id))
  current = tx.one<Int>("select token_number from {Accounts.readable(caller.owner())}")
  if not is_locked or current != caller.id.token_number { fail error.new(401, code: "token_ended") }
}

fn refused(allowed: [Standing]) -> List<Str> {
  Standing.all.filter(standing => not allowed.has(standing)).map(standing => standing.name)
}

// Someone who holds an invitation, which is only good for getting a token.
pub check Invited { caller: SignedIn<User> }

pub Invited is verbs.Caller<User> {
  checks = refused([:invited])
  fn admit(take by: SignedIn<User>, _: (), edit tx: Tx) -> Invited {
    let_in(edit tx, by, [:invited])
    Invited { caller: by }
  }
}

// Anyone who has an account and its token. Clerks and auditors see every vendor's rows, and a
// vendor only their own.
pub check Member { caller: SignedIn<User>, staff: Staff<User>? }

pub Member is verbs.Caller<User> {
  checks = refused([:vendor, :auditor, :clerk])
  fn admit(take by: MaybeStaff<User>, _: (), edit tx: Tx) -> Member {
    let_in(edit tx, by.caller, [:vendor, :auditor, :clerk])
    Member { caller: take by.caller, staff: take by.staff }
  }
}

pub check Vendor { caller: SignedIn<User> }

pub Vendor is verbs.Caller<User> {
  checks = refused([:vendor])
  fn admit(take by: SignedIn<User>, _: (), edit tx: Tx) -> Vendor {
    let_in(edit tx, by, [:vendor])
    Vendor { caller: by }
  }
}

pub fn Vendor.account_id(self) -> Int { @caller.id.account_id }

pub fn Vendor.token_number(self) -> Int { @caller.id.token_number }

pub fn Vendor.token_name(self) -> Text { @caller.id.token_name() }

pub check Clerk { staff: Staff<User> }

pub Clerk is verbs.Caller<User> {
  checks = refused([:clerk])
  fn admit(take by: Staff<User>, _: (), edit tx: Tx) -> Clerk {
    let_in(edit tx, http.caller_of_staff(by), [:clerk])
    Clerk { staff: by }
  }
}

pub fn Clerk.account_id(self) -> Int { @staff.id.account_id }

// A clerk or an auditor.
pub check Official { staff: Staff<User> }

pub Official is verbs.Caller<User> {
  checks = refused([:auditor, :clerk])
  fn admit(take by: Staff<User>, _: (), edit tx: Tx) -> Official {
    let_in(edit tx, http.caller_of_staff(by), [:auditor, :clerk])
    Official { staff: by }
  }
}

// A vendor, who may release themselves from a week, or a clerk, who may release anyone.
pub check Releaser { caller: SignedIn<User> }

pub Releaser is verbs.Caller<User> {
  checks = refused([:vendor, :clerk])
  fn admit(take by: SignedIn<User>, _: (), edit tx: Tx) -> Releaser {
    let_in(edit tx, by, [:vendor, :clerk])
    Releaser { caller: by }
  }
}

// Someone who hands out accounts.
pub check Registrar { staff: Staff<User> }

pub Registrar is verbs.Caller<User> {
  checks = refused([:clerk, :admin])
  fn admit(take by: Staff<User>, _: (), edit tx: Tx) -> Registrar {
    let_in(edit tx, http.caller_of_staff(by), [:clerk, :admin])
    Registrar { staff: by }
  }
}

// ## Accounts

pub type Accounts {}

Accounts is tables.OfMember {
  name = "account"
  member_column = "id"
  fixed = ["role"]
}

// This has no row once the invitation has been used or replaced, even by a request that's running
// now.
pub fn Invited.account(self) -> sql.Writable<Accounts> {
  Accounts.writable(@caller.owner()).where("token_number = {@caller.id.token_number}")
}

pub fn Member.account(self) -> sql.Rows<Accounts> { Accounts.readable(@caller.owner()) }

pub fn Member.accounts(self) -> sql.Rows<Accounts> {
  staff = @staff else return @account()
  Accounts.whole().for_staff(staff).read_only()
}

pub fn Clerk.accounts(self) -> sql.Rows<Accounts> { Accounts.whole().for_staff(@staff).read_only() }

// A clerk manages only vendors' accounts, and so can't appoint or shut out an auditor.
pub fn Registrar.accounts(self) -> sql.Writable<Accounts, sql.Everyone> {
  accounts = Accounts.whole().for_staff(@staff)
  if @staff.id.standing is :admin { accounts } else { accounts.restrict_to("role = 'vendor'") }
}

// Call this to end or replace an account's token. It waits for the requests that are using the
// token, and keeps new ones out. Fails with 404 if the registrar doesn't manage that account.
pub fn Registrar.lock_token(self, edit tx: Tx, id: Int) {
  _ = error.found(tx.one<Int>("select id from {@accounts()} where id = {id}"))
  locks.take_exclusive(edit tx, :token(id))
}

// ## Invitations

pub type Invitations {}

Invitations is tables.OfMember {
  name = "invitation"
  member_column = "vendor_id"
  fixed = ["token_number", "issued_by", "issued_at"]
}

// This has no row unless the invitation is a vendor's, and was made since those were first
// recorded.
pub fn Invited.invitation(self) -> sql.Writable<Invitations> {
  Invitations.writable(@caller.owner()).where("token_number = {@caller.id.token_number}")
}

pub fn Member.invitations(self) -> sql.Rows<Invitations> {
  staff = @staff else return Invitations.readable(@caller.owner())
  Invitations.whole().for_staff(staff).read_only()
}

pub fn Registrar.invitations(self) -> sql.Writable<Invitations, sql.Everyone> {
  Invitations.whole().for_staff(@staff)
}

// The admin has no account.
pub fn Registrar.account_id(self) -> Int? {
  if @staff.id.standing is :admin { none } else { @staff.id.account_id }
}

// ## Vendors

pub type Vendors {}

Vendors is tables.OfMember {
  name = "vendor"
  member_column = "id"
}

pub fn Vendor.profile(self) -> sql.Rows<Vendors> { Vendors.readable(@caller.owner()) }

pub fn Member.vendors(self) -> sql.Rows<Vendors> {
  staff = @staff else return Vendors.readable(@caller.owner())
  Vendors.whole().for_staff(staff).read_only()
}

pub fn Registrar.vendors(self) -> sql.Writable<Vendors, sql.Everyone> {
  Vendors.whole().for_staff(@staff)
}

pub fn Clerk.vendors(self) -> sql.Rows<Vendors> { Vendors.whole().for_staff(@staff).read_only() }

// ## Permits

pub type Permits {}

Permits is tables.OfMember {
  name = "permit"
  member_column = "vendor_id"
}

pub fn Member.permits(self) -> sql.Rows<Permits> {
  staff = @staff else return Permits.readable(@caller.owner())
  Permits.whole().for_staff(staff).read_only()
}

pub fn Clerk.permits(self) -> sql.Writable<Permits, sql.Everyone> {
  Permits.whole().for_staff(@staff)
}

// The permits that run on any day of the week, whether or not they're revoked.
pub fn touches_week(week: Date) -> sql.Where<Permits> {
  "first_day <= {week}::date + 6 and last_day >= {week}"
}

pub type PermitChanges {}

PermitChanges is tables.OfMember {
  name = "permit_change"
  member_column = "vendor_id"
}

pub fn Member.permit_changes(self) -> sql.Rows<PermitChanges> {
  staff = @staff else return PermitChanges.readable(@caller.owner())
  PermitChanges.whole().for_staff(staff).read_only()
}

pub fn Clerk.permit_changes(self) -> sql.Writable<PermitChanges, sql.Everyone> {
  PermitChanges.whole().for_staff(@staff)
}

// ## The street map, which anyone may read

pub type Pitches {}
pub data Pitch is Row { id: Int, name: Text, is_offered: Bool }

Pitches is tables.Unowned {
  name = "pitch"
  Public = Pitch
}

pub type Neighbors {}

Neighbors is tables.Unowned {
  name = "neighbor"
  Public = Pair
}

pub fn pitches() -> sql.Rows<Pitch> { Pitches.readable() }

pub fn neighbors() -> sql.Rows<Pair> { Neighbors.readable() }

pub fn Clerk.pitches(self) -> sql.Writable<Pitches, sql.Everyone> {
  Pitches.whole().for_staff(@staff)
}

pub fn Clerk.neighbors(self) -> sql.Writable<Neighbors, sql.Everyone> {
  Neighbors.whole().for_staff(@staff)
}

// ## Weeks, which anyone may read

pub type Weeks {}

Weeks is tables.Shared { name = "week" }

pub type Phase = open | closed | drawn
pub Phase is Row

pub data Week { starts_on: Date, closes_at: Moment, phase: Phase }
pub Week is Json
pub Week is Row

pub fn weeks() -> sql.Rows<Week> {
  """
    select starts_on, closes_at,
      case
        when exists (select 1 from {draws()} where draw.week = week.starts_on) then 'drawn'
        when now() < closes_at then 'open'
        else 'closed'
      end as phase
    from {Weeks.rows()}
    """
}

// Fails with 404 if no clerk has opened that week.
pub fn find_week(edit tx: Tx, week: Date) -> Week {
  error.found(tx.one<Week>("select * from {weeks()} w where w.starts_on = {week}"))
}

// ## Draws

// What anyone may read of a draw. That leaves out its inputs, which have everyone's rankings.
pub data Draw { week: Date, seed: Text, drawn_by: Int, drawn_at: Moment }
pub Draw is Json
pub Draw is Row

// A draw is never deleted, so a retry may be shown it.
pub Draw is row_ids.Searchable { skip seed }

pub type Draws {}

Draws is tables.Unowned {
  name = "draw"
  Public = Draw
}

pub type Outcomes {}

Outcomes is tables.OfMember {
  name = "outcome"
  member_column = "vendor_id"
}

pub fn draws() -> sql.Rows<Draw> { Draws.readable() }

pub fn Member.outcomes(self) -> sql.Rows<Outcomes> {
  staff = @staff else return Outcomes.readable(@caller.owner())
  Outcomes.whole().for_staff(staff).read_only()
}

// Waits for any change to a permit, a menu or the map, and holds off the next until the commit.
// These are locks on whole tables, so they cover new rows, and a writer needn't know of them. They
// don't hold up reads or entries.
fn lock_market(edit tx: Tx) {
  _ = tx.execute_and_count("lock table permit, vendor, pitch, neighbor in share mode")
}

pub fn Clerk.freeze_market(self, edit tx: Tx) { lock_market(edit tx) }

pub fn Clerk.draws(self) -> sql.Writable<Draws, sql.Everyone> { Draws.whole().for_staff(@staff) }

pub fn Clerk.outcomes(self) -> sql.Writable<Outcomes, sql.Everyone> {
  Outcomes.whole().for_staff(@staff)
}

pub fn Official.draws(self) -> sql.Rows<Draws> { Draws.whole().for_staff(@staff).read_only() }

pub fn Official.outcomes(self) -> sql.Rows<Outcomes> {
  Outcomes.whole().for_staff(@staff).read_only()
}
