// Nobody but the vendor sees a ranking until entries close for good. Every way to read an entry is
// in this file, and there are three of them.
//
// 1. The token that entered a ranking may always read it. It isn't enough to have the account,
//    since a clerk can get a token for any vendor by using the invitation themselves.
// 2. Once the week has closed for good, so may the vendor's later tokens, and the office.
// 3. A draw or a fill reads a closed week's rankings while it has the week locked.
//
// A draw also saves its rankings among its inputs, which the office reads by `Official.draws`. The
// rows that `Vendor.open_entry` returns aren't sealed, so only use those to write.
part of access

pub type Entries {}

Entries is tables.OfMember {
  name = "entry"
  member_column = "vendor_id"
  fixed = ["week"]
}

// ## Closed for good
// The clock alone can't say that. If a clerk puts the deadline off just in time, the week looks
// closed until their move is committed, and is then open again. So a reader notes the deadline that
// has passed, waits for any move, and only reads rankings if the week still has that deadline.

type PassedDeadline { week: Date, closes_at: Moment }

// Returns none if the week is open. The result has to be checked by a later statement, which can't
// share a snapshot with this one, or it wouldn't see the move.
fn wait_for_moves(edit tx: Tx, week: Date) -> PassedDeadline? {
  found = find_week(edit tx, week)
  if found.phase is :open { return none }
  locks.take_shared(edit tx, :deadline(week))
  PassedDeadline { week, closes_at: found.closes_at }
}

// That week's entries, if it still has that deadline. With no deadline, no entry matches.
fn is_closed_for_good(passed: PassedDeadline?) -> sql.Where<Entries> {
  """
    entry.week = {passed?.week} and exists (
      select 1 from {Weeks.rows()} w
      where w.starts_on = entry.week and w.closes_at = {passed?.closes_at})
    """
}

// ## The vendor
// Each read is first tried with the token alone, and only waits for moves if the ranking is sealed.

// `ranking` is none if it's sealed from the caller's token.
pub data OwnEntry { week: Date, ranking: List<Int>? }
pub OwnEntry is Row

// It's one statement, so that an entry which is withdrawn meanwhile isn't taken for a sealed one.
fn Vendor.own_entries(self, passed: PassedDeadline?) -> sql.Rows<OwnEntry> {
  unsealed = Entries.readable(@caller.owner())
    .where_any(["token_number = {@token_number()}", is_closed_for_good(passed)])
  """
    select own.week,
      (select shown.ranking from {unsealed} shown where shown.week = own.week) as ranking
    from {Entries.readable(@caller.owner())} own
    """
}

pub fn Vendor.find_entry(self, week: Date) -> OwnEntry? {
  found = try db.one<OwnEntry>("select * from {@own_entries(none)} listed where week = {week}")
  if found.ranking is not none { return found }

  passed = db.snapshot(tx => wait_for_moves(edit tx, week))
  db.one<OwnEntry>("select * from {@own_entries(passed)} listed where week = {week}")
}

// This is for a repeat. It runs in a write, where each statement sees the latest commits.
pub fn Vendor.last_entry_before(self, edit tx: Tx, week: Date) -> OwnEntry? {
  var passed: PassedDeadline? = none

  // During the wait, the vendor may withdraw that entry or make a later one. Their last entry is
  // then in another week, whose moves have to be waited for in turn. So a ranking only counts as
  // sealed if its week is open, or is the one that was just waited for.
  loop {
    found = try tx.one<OwnEntry>("""
      select * from {@own_entries(passed)} listed where week < {week} order by week desc limit 1
      """)
    if found.ranking is not none or passed?.week == found.week { return found }
    passed = wait_for_moves(edit tx, found.week) else return found
  }
}

// ## The office

pub data Entry { vendor_id: Int, ranking: List<Int> }
pub Entry is Json
pub Entry is Row

// Fails with 403 while they're sealed. Each step has a new snapshot, so that it sees what the last
// one waited for.
pub fn Official.list_entries(self, week: Date, wanted: db.PageRequest) -> db.Page<Entry> {
  passed = db.snapshot(tx => wait_for_moves(edit tx, week)) else fail still_sealed()

  // Changes that began in time may still be being saved. Waiting for them keeps new ones out, so it
  // mustn't be done to a week that's open again.
  db.snapshot(tx => {
    if not passed.stands(edit tx) { fail still_sealed() }
    locks.take_exclusive(edit tx, :entries(week))
  })

  db.snapshot(tx => {
    if not passed.stands(edit tx) { fail still_sealed() }  // An empty week can be opened again.
    unsealed = Entries.whole().for_staff(@staff).read_only().where(is_closed_for_good(passed))
    tx.page<Entry>(unsealed, "vendor_id", wanted)
  })
}

fn PassedDeadline.stands(self, edit tx: Tx) -> Bool {
  find_week(edit tx, @week).closes_at == @closes_at
}

fn still_sealed() -> error.Error {
  error.forbidden("Rankings are sealed until entries close.", code: "sealed")
}

// ## A draw or a fill
// These have the week locked, so its deadline can't be moving.

// Call `lock_week` first. This has no rows of a week that's open.
pub fn Clerk.entries_to_draw(self) -> sql.Rows<Entries> {
  Entries.whole()
    .for_staff(@staff)
    .read_only()
    .where(
      "exists (select 1 from {weeks()} w where w.starts_on = entry.week and w.phase <> 'open')"
    )
}

// The week has been drawn. A vendor's release runs a fill too, so these mustn't reach a reply.
fn LockedStreet.entries_to_fill(self) -> sql.Rows<Entry> {
  Entries.whole().any_owner_read<Entry>("week = {@week}")
}
