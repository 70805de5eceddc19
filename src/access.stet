// Who is calling, and which rows they may reach. A statement takes each table from one of these
// functions, so a handler can't forget a rule.

part holdings

import error
import json { Json }
import keys
import sql { Row }
import time { Date }
import server/auth
import server/db { Tx }
import server/http { MaybeStaff, SignedIn, Staff }
import server/row
import server/row_ids
import server/tables
import server/verbs
import ./draws { Entered, Held }
import ./locks
import ./lottery { Pair }
import ./menus { Menu }

// ## Signing in

pub type Role = vendor | auditor | clerk
pub Role is Json
pub Role is Row

// What a token lets its holder act as. The library ranks these by position, and counts everyone
// from `auditor` on as staff.
pub type Standing = invited | vendor | auditor | clerk | admin

// An account's `token_number` goes up each time that its token is replaced or ended.
pub data User { account_id: Int, standing: Standing, token_number: Int }

// The admin's token is a setting, so no account has this id, and its number comes from its hash.
fn admin(token_hash: [u8; 32]) -> User {
  token_number = Int((token_hash.be64(0) else panic("a hash has 32 bytes")) >> 1)
  User { account_id: 0, standing: :admin, token_number }
}

// Each token has a name of its own, for its idempotency keys to belong to.
pub fn User.token_name(self) -> Text { "{@account_id}/{@token_number}" }

fn User.owner_id(self) -> Text { "{@account_id}" }

fn User.found(self) -> auth.LookupResult<User> { :found(self, Int(@standing)) }

data TokenOwner is Row { id: Int, role: Role, is_invitation: Bool, token_number: Int }

table standing_of(is_invitation: Bool, role: Role) -> Standing {
  true  | _        => :invited
  false | :vendor  => :vendor
  false | :auditor => :auditor
  false | :clerk   => :clerk
}

// Every token but the admin's is stored, as its hash.
pub fn sign_in(request: http.SignInRequest, admin_token: keys.Key) -> auth.SignIn<User> {
  proof = auth.verify_key("ADMIN_TOKEN", request.bearer(), admin_token) catch e {
    return auth.key_unavailable(e)
  }

  if proof is not none {
    // Only a lookup is given the hash, and only a proof has the log say that the admin called.
    var token_hash = [u8(0); 32]
    _ = auth.by_hash_with_id(request.bearer(), hash => {
      token_hash = hash
      admin(hash).found()
    }, User.owner_id)

    return auth.by_proof_lookup_with_id(proof, _ => admin(token_hash).found(), User.owner_id)
  }

  auth.by_hash_with_id(request.bearer(), hash => {
    owner = Accounts.whole().find_by_token<TokenOwner>("token_hash", hash) else return :unknown
    standing = standing_of(owner.is_invitation, owner.role)
    User { account_id: owner.id, standing, token_number: owner.token_number }.found()
  }, User.owner_id)
}

// ## Callers
// A handler's first parameter is one of these. The jobs don't form a ladder, since the admin may do
// little but hand out accounts, so each type lists who it lets in.

// The token is looked up again in the request's transaction, so that a request which was held open
// can't be used after its token has ended. It then stays locked until the commit. If the lock can't
// be had, the token is being ended (see `Registrar.lock_token`).
fn let_in(edit tx: Tx, caller: SignedIn<User>, allowed: [Standing]) {
  if not allowed.has(caller.id.standing) { fail error.forbidden() }
  if caller.id.standing is :admin { return }

  is_locked = locks.try_share(edit tx, :token(caller.id.account_id))
  current = tx.one<Int>("select token_number from {Accounts.readable(caller.owner())}")
  if not is_locked or current != caller.id.token_number { fail error.new(401, code: "token_ended") }
}

fn refused(allowed: [Standing]) -> List<Str> {
  Standing.all.filter(standing => not allowed.has(standing)).map(standing => standing.name)
}

// Someone who holds an invitation, which is only good for getting a token.
pub check Invited { caller: SignedIn<User> }

pub Invited is verbs.Caller<User> {
  checks = refused([:invited])
  fn admit(take by: SignedIn<User>, _: (), edit tx: Tx) -> Invited {
    let_in(edit tx, by, [:invited])
    Invited { caller: by }
  }
}

// Anyone who has an account and its token. Clerks and auditors see every vendor's rows, and a
// vendor only their own.
pub check Member { caller: SignedIn<User>, staff: Staff<User>? }

pub Member is verbs.Caller<User> {
  checks = refused([:vendor, :auditor, :clerk])
  fn admit(take by: MaybeStaff<User>, _: (), edit tx: Tx) -> Member {
    let_in(edit tx, by.caller, [:vendor, :auditor, :clerk])
    Member { caller: take by.caller, staff: take by.staff }
  }
}

pub check Vendor { caller: SignedIn<User> }

pub Vendor is verbs.Caller<User> {
  checks = refused([:vendor])
  fn admit(take by: SignedIn<User>, _: (), edit tx: Tx) -> Vendor {
    let_in(edit tx, by, [:vendor])
    Vendor { caller: by }
  }
}

pub check Clerk { staff: Staff<User> }

pub Clerk is verbs.Caller<User> {
  checks = refused([:clerk])
  fn admit(take by: Staff<User>, _: (), edit tx: Tx) -> Clerk {
    let_in(edit tx, http.caller_of_staff(by), [:clerk])
    Clerk { staff: by }
  }
}

// A clerk or an auditor.
pub check Official { staff: Staff<User> }

pub Official is verbs.Caller<User> {
  checks = refused([:auditor, :clerk])
  fn admit(take by: Staff<User>, _: (), edit tx: Tx) -> Official {
    let_in(edit tx, http.caller_of_staff(by), [:auditor, :clerk])
    Official { staff: by }
  }
}

// A vendor, who may release themselves from a week, or a clerk, who may release anyone.
pub check Releaser { caller: SignedIn<User> }

pub Releaser is verbs.Caller<User> {
  checks = refused([:vendor, :clerk])
  fn admit(take by: SignedIn<User>, _: (), edit tx: Tx) -> Releaser {
    let_in(edit tx, by, [:vendor, :clerk])
    Releaser { caller: by }
  }
}

// Someone who hands out accounts.
pub check Registrar { staff: Staff<User> }

pub Registrar is verbs.Caller<User> {
  checks = refused([:clerk, :admin])
  fn admit(take by: Staff<User>, _: (), edit tx: Tx) -> Registrar {
    let_in(edit tx, http.caller_of_staff(by), [:clerk, :admin])
    Registrar { staff: by }
  }
}

// ## Accounts

pub type Accounts {}

Accounts is tables.OfMember {
  name = "account"
  member_column = "id"
  fixed = ["role"]
}

// This has no row once the invitation has been used or replaced, even by a request that's running
// now.
pub fn Invited.account(self) -> sql.Writable<Accounts> {
  Accounts.writable(@caller.owner()).where("token_number = {@caller.id.token_number}")
}

pub fn Member.account(self) -> sql.Rows<Accounts> { Accounts.readable(@caller.owner()) }

pub fn Member.accounts(self) -> sql.Rows<Accounts> {
  staff = @staff else return @account()
  Accounts.whole().for_staff(staff).read_only()
}

pub fn Clerk.accounts(self) -> sql.Rows<Accounts> { Accounts.whole().for_staff(@staff).read_only() }

// A clerk manages only vendors' accounts, and so can't appoint or shut out an auditor.
pub fn Registrar.accounts(self) -> sql.Writable<Accounts, sql.Everyone> {
  accounts = Accounts.whole().for_staff(@staff)
  if @staff.id.standing is :admin { accounts } else { accounts.restrict_to("role = 'vendor'") }
}

// Call this to end or replace an account's token. It waits for the requests that are using the
// token, and keeps new ones out. Fails with 404 if the registrar doesn't manage that account.
pub fn Registrar.lock_token(self, edit tx: Tx, id: Int) {
  _ = error.found(tx.one<Int>("select id from {@accounts()} where id = {id}"))
  locks.wait_for_sharers(edit tx, :token(id))
}

// ## Invitations

pub type Invitations {}

Invitations is tables.OfMember {
  name = "invitation"
  member_column = "vendor_id"
  fixed = ["token_number", "issued_by", "issued_at"]
}

// This has no row unless the invitation is a vendor's, and was made since those were first
// recorded.
pub fn Invited.invitation(self) -> sql.Writable<Invitations> {
  Invitations.writable(@caller.owner()).where("token_number = {@caller.id.token_number}")
}

pub fn Member.invitations(self) -> sql.Rows<Invitations> {
  staff = @staff else return Invitations.readable(@caller.owner())
  Invitations.whole().for_staff(staff).read_only()
}

pub fn Registrar.invitations(self) -> sql.Writable<Invitations, sql.Everyone> {
  Invitations.whole().for_staff(@staff)
}

// The admin has no account.
pub fn Registrar.account_id(self) -> Int? {
  if @staff.id.standing is :admin { none } else { @staff.id.account_id }
}

// ## Vendors

pub type Vendors {}

Vendors is tables.OfMember {
  name = "vendor"
  member_column = "id"
}

pub fn Vendor.profile(self) -> sql.Rows<Vendors> { Vendors.readable(@caller.owner()) }

// This is the only way to write a menu.
pub fn Vendor.set_menu(self, edit tx: Tx, menu: Menu) {
  key = menus.key(menu)

  // These keep the check true until the commit. They wait for a draw, for the vendor's other
  // changes, and for anyone else who is taking an identical menu, and then hold those off.
  _ = tx.execute_and_count("lock table vendor in row exclusive mode")
  own = Vendors.writable(@caller.owner())
  present = row.required(tx.one<List<Text>>("select menu from {own} for no key update"))
  locks.wait_for_sharers(edit tx, :menu(key))

  if @is_sold_next_door(edit tx, key) and key != menus.key(present) {
    fail error.conflict("That menu is sold beside a pitch of yours.", code: "same_as_neighbor")
  }

  tx.must_change("""
    update {own} set menu = {menu}::text[], menu_key = {key}, checked_key = {key} where true
    """)
}

data StoredKey is Row { id: Int, menu_key: Text?, checked_key: Text? }
data Sold is Row { id: Int, menu: List<Text> }

// Returns the key of each one's present menu, by today's rules. These may be any vendors, so only
// what comes of comparing the keys may reach a reply.
fn menu_keys(edit tx: Tx, vendor_ids: [Int]) -> Map<Int, Text> {
  var found = Map<Int, Text>(), stale = List<Int>()
  if vendor_ids.is_empty() { return found }

  stored = Vendors.whole().any_owner_read<StoredKey>("id = any({vendor_ids})")
  for vendor in tx.all<StoredKey>("select * from {stored}") {
    if vendor.menu_key is some(key) and vendor.checked_key == key {
      found[vendor.id] = key
    } else {
      stale.push(vendor.id)
    }
  }

  // An earlier release stored these. Working out many at a stretch would pass the request's limit
  // on CPU time.
  for batch in stale.chunks(20) {
    sellers = Vendors.whole().any_owner_read<Sold>("id = any({batch})")
    for sold in tx.all<Sold>("select * from {sellers}") { found[sold.id] = menus.key(sold.menu) }
  }

  found
}

pub fn Member.vendors(self) -> sql.Rows<Vendors> {
  staff = @staff else return Vendors.readable(@caller.owner())
  Vendors.whole().for_staff(staff).read_only()
}

pub fn Registrar.vendors(self) -> sql.Writable<Vendors, sql.Everyone> {
  Vendors.whole().for_staff(@staff)
}

pub fn Clerk.vendors(self) -> sql.Rows<Vendors> { Vendors.whole().for_staff(@staff).read_only() }

// A draw can mend a menu's key, but can't touch the menu.
pub fn Clerk.set_menu_key(self, edit tx: Tx, vendor_id: Int, key: Str) {
  tx.must_change("""
    update {Vendors.whole().for_staff(@staff)} set menu_key = {key}, checked_key = {key}
    where id = {vendor_id}
    """)
}

// ## Permits

pub type Permits {}

Permits is tables.OfMember {
  name = "permit"
  member_column = "vendor_id"
}

pub fn Member.permits(self) -> sql.Rows<Permits> {
  staff = @staff else return Permits.readable(@caller.owner())
  Permits.whole().for_staff(staff).read_only()
}

pub fn Clerk.permits(self) -> sql.Writable<Permits, sql.Everyone> {
  Permits.whole().for_staff(@staff)
}

pub type PermitChanges {}

PermitChanges is tables.OfMember {
  name = "permit_change"
  member_column = "vendor_id"
}

pub fn Member.permit_changes(self) -> sql.Rows<PermitChanges> {
  staff = @staff else return PermitChanges.readable(@caller.owner())
  PermitChanges.whole().for_staff(staff).read_only()
}

pub fn Clerk.permit_changes(self) -> sql.Writable<PermitChanges, sql.Everyone> {
  PermitChanges.whole().for_staff(@staff)
}

// ## The street map, which anyone may read

pub type Pitches {}
pub data Pitch is Row { id: Int, name: Text, is_offered: Bool }

Pitches is tables.Unowned {
  name = "pitch"
  Public = Pitch
}

pub type Neighbors {}

Neighbors is tables.Unowned {
  name = "neighbor"
  Public = Pair
}

pub fn pitches() -> sql.Rows<Pitch> { Pitches.readable() }

pub fn neighbors() -> sql.Rows<Pair> { Neighbors.readable() }

pub fn Clerk.pitches(self) -> sql.Writable<Pitches, sql.Everyone> {
  Pitches.whole().for_staff(@staff)
}

pub fn Clerk.neighbors(self) -> sql.Writable<Neighbors, sql.Everyone> {
  Neighbors.whole().for_staff(@staff)
}

// ## Weeks, which anyone may read

pub type Weeks {}

Weeks is tables.Shared { name = "week" }

pub type Phase = open | closed | drawn
pub Phase is Row

pub data Week { starts_on: Date, closes_at: Moment, phase: Phase }
pub Week is Json
pub Week is Row

pub fn weeks() -> sql.Rows<Week> {
  """
    select starts_on, closes_at,
      case
        when exists (select 1 from {draws()} where draw.week = week.starts_on) then 'drawn'
        when now() < closes_at then 'open'
        else 'closed'
      end as phase
    from {Weeks.rows()}
    """
}

// Fails with 404 if no clerk has opened that week.
pub fn find_week(edit tx: Tx, week: Date) -> Week {
  error.found(tx.one<Week>("select * from {weeks()} w where w.starts_on = {week}"))
}

// Waits for any entry, deadline or draw that's being saved, and returns the week as it then is.
pub fn Clerk.lock_week(self, edit tx: Tx, week: Date) -> Week {
  _ = error.found(
    tx.one<Date>("select starts_on from {Weeks.rows()} where starts_on = {week} for update")
  )
  find_week(edit tx, week)
}

// This is the only way to write a week. The rules in database.stet say which moves are refused, and
// these locks keep what they find true until the commit is seen.
pub fn Clerk.set_deadline(self, edit tx: Tx, week: Date, closes_at: Moment) {
  added = tx.execute_and_count("""
    insert into {Weeks.rows()} (starts_on, closes_at) values ({week}, {closes_at})
    on conflict do nothing
    """)
  if added == 1 { return }

  // A draw is waited for first, so that nobody waits for it behind the deadline's lock.
  present = row.required(tx.one<Moment>("""
    select closes_at from {Weeks.rows()} where starts_on = {week} for no key update
    """))
  locks.wait_for_sharers(edit tx, :deadline(week))

  // Any other move needs a week with no entries. This one mustn't wait for them, or a rush of them
  // could keep it out until it was too late.
  is_put_off = row.required(tx.one<Moment>("select clock_timestamp()")) < present <= closes_at
  if not is_put_off { _ = @lock_week(edit tx, week) }

  tx.must_change("update {Weeks.rows()} set closes_at = {closes_at} where starts_on = {week}")
}

// A week looks closed while a move that was made in time is being committed. So this is a deadline
// that has passed, with any such move waited for. If a later read finds that the week still has it,
// the week's entries have closed for good.
pub type PassedDeadline { week: Date, closes_at: Moment }

fn wait_for_moves(edit tx: Tx, week: Date) -> PassedDeadline? {
  found = find_week(edit tx, week)
  if found.phase is :open { return none }
  locks.share(edit tx, :deadline(week))
  PassedDeadline { week, closes_at: found.closes_at }
}

// Returns none if the week is open. It has a snapshot of its own, which wouldn't show the move.
pub fn passed_deadline(week: Date) -> PassedDeadline? {
  db.snapshot(tx => wait_for_moves(edit tx, week))
}

pub fn PassedDeadline.stands(self, edit tx: Tx) -> Bool {
  find_week(edit tx, @week).closes_at == @closes_at
}

// ## Entries

pub type Entries {}

Entries is tables.OfMember {
  name = "entry"
  member_column = "vendor_id"
  fixed = ["week"]
}

fn is_closed_for_good(passed: PassedDeadline?) -> sql.Where<Entries> {
  """
    entry.week = {passed?.week} and exists (
      select 1 from {Weeks.rows()} w
      where w.starts_on = entry.week and w.closes_at = {passed?.closes_at})
    """
}

pub fn Vendor.account_id(self) -> Int { @caller.id.account_id }

pub fn Vendor.token_number(self) -> Int { @caller.id.token_number }

pub fn Vendor.token_name(self) -> Text { @caller.id.token_name() }

// This is the only way to write an entry. It keeps the week locked until the commit, so a draw or
// an earlier deadline waits for the entries that are being saved.
pub fn Vendor.open_entry(self, edit tx: Tx, week: Date) -> sql.Writable<Entries> {
  check_open(edit tx, week)  // Latecomers take no lock, so they can't hold up the draw.

  // `now()` is when this transaction began, and the office may have read the entries since then.
  if not locks.try_share(edit tx, :entries(week)) { fail entries_closed() }
  _ = tx.one<Date>("""
    select starts_on from {Weeks.rows()}
    where starts_on = {week} and clock_timestamp() < closes_at for key share
    """)
    else fail entries_closed()

  check_open(edit tx, week)
  Entries.writable(@caller.owner()).restrict_to("week = {week}")
}

fn check_open(edit tx: Tx, week: Date) {
  if find_week(edit tx, week).phase is not :open { fail entries_closed() }
}

fn entries_closed() -> error.Error {
  error.conflict("Entries for that week have closed.", code: "entries_closed")
}

// A clerk can get a token for any vendor, by using the invitation themselves. So until entries
// close, a ranking is only shown to the token that it was entered with.
fn Vendor.unsealed_entries(self, passed: PassedDeadline?) -> sql.Rows<Entries> {
  Entries.readable(@caller.owner())
    .where_any(["token_number = {@token_number()}", is_closed_for_good(passed)])
}

// `ranking` is none if it's sealed from the caller's token.
pub data OwnEntry { week: Date, ranking: List<Int>? }
pub OwnEntry is Row

// It's one statement, so that an entry which is withdrawn meanwhile isn't taken for a sealed one.
fn Vendor.own_entries(self, passed: PassedDeadline?) -> sql.Rows<OwnEntry> {
  """
    select own.week,
      (select shown.ranking from {@unsealed_entries(passed)} shown where shown.week = own.week)
        as ranking
    from {Entries.readable(@caller.owner())} own
    """
}

pub fn Vendor.find_entry(self, week: Date) -> OwnEntry? {
  found = try db.one<OwnEntry>("select * from {@own_entries(none)} listed where week = {week}")
  if found.ranking is not none { return found }

  passed = passed_deadline(week)
  db.one<OwnEntry>("select * from {@own_entries(passed)} listed where week = {week}")
}

pub fn Vendor.last_entry_before(self, edit tx: Tx, week: Date) -> OwnEntry? {
  var passed: PassedDeadline? = none
  loop {
    found = try tx.one<OwnEntry>("""
      select * from {@own_entries(passed)} listed where week < {week} order by week desc limit 1
      """)
    if found.ranking is not none or passed?.week == found.week { return found }
    passed = wait_for_moves(edit tx, found.week) else return found
  }
}

// The office has no way to the entries of a week that's still open.
pub fn Official.unsealed_entries(self, passed: PassedDeadline) -> sql.Rows<Entries> {
  Entries.whole().for_staff(@staff).read_only().where(is_closed_for_good(passed))
}

// This is for a draw, which has locked its week, so that the deadline can't be moving.
pub fn Clerk.unsealed_entries(self) -> sql.Rows<Entries> {
  Entries.whole()
    .for_staff(@staff)
    .read_only()
    .where(
      "exists (select 1 from {weeks()} w where w.starts_on = entry.week and w.phase <> 'open')"
    )
}

// ## Draws

// What anyone may read of a draw. That leaves out its inputs, which have everyone's rankings.
pub data Draw { week: Date, seed: Text, drawn_by: Int, drawn_at: Moment }
pub Draw is Json
pub Draw is Row

// A draw is never deleted, so a retry may be shown it.
pub Draw is row_ids.Searchable { skip seed }

pub type Draws {}

Draws is tables.Unowned {
  name = "draw"
  Public = Draw
}

pub type Outcomes {}

Outcomes is tables.OfMember {
  name = "outcome"
  member_column = "vendor_id"
}

pub fn draws() -> sql.Rows<Draw> { Draws.readable() }

pub fn Member.outcomes(self) -> sql.Rows<Outcomes> {
  staff = @staff else return Outcomes.readable(@caller.owner())
  Outcomes.whole().for_staff(staff).read_only()
}

pub fn Clerk.account_id(self) -> Int { @staff.id.account_id }

// Waits for any change to a permit, a menu or the map, and holds off the next until the commit.
// These are locks on whole tables, so they cover new rows, and a writer needn't know of them. They
// don't hold up reads or entries.
fn lock_market(edit tx: Tx) {
  _ = tx.execute_and_count("lock table permit, vendor, pitch, neighbor in share mode")
}

pub fn Clerk.freeze_market(self, edit tx: Tx) { lock_market(edit tx) }

pub fn Clerk.draws(self) -> sql.Writable<Draws, sql.Everyone> { Draws.whole().for_staff(@staff) }

pub fn Clerk.outcomes(self) -> sql.Writable<Outcomes, sql.Everyone> {
  Outcomes.whole().for_staff(@staff)
}

pub fn Official.draws(self) -> sql.Rows<Draws> { Draws.whole().for_staff(@staff).read_only() }

pub fn Official.outcomes(self) -> sql.Rows<Outcomes> {
  Outcomes.whole().for_staff(@staff).read_only()
}
