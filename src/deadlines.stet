// A week's deadline can be moved, and its entries written, while other requests are doing the same
// or running its draw. The locks here put those in order.
part of access

// Waits for any entry, deadline or draw that's being saved, and returns the week as it then is.
pub fn Clerk.lock_week(self, edit tx: Tx, week: Date) -> Week {
  _ = error.found(
    tx.one<Date>("select starts_on from {Weeks.rows()} where starts_on = {week} for update")
  )
  find_week(edit tx, week)
}

// This is the only way to write a week. The rules in database.stet say which moves are refused, and
// these locks keep what they find true until the commit is seen.
pub fn Clerk.set_deadline(self, edit tx: Tx, week: Date, closes_at: Moment) {
  added = tx.execute_and_count("""
    insert into {Weeks.rows()} (starts_on, closes_at) values ({week}, {closes_at})
    on conflict do nothing
    """)
  if added == 1 { return }

  // A draw is waited for first, so that nobody waits for it behind the deadline's lock.
  present = row.required(tx.one<Moment>("""
    select closes_at from {Weeks.rows()} where starts_on = {week} for no key update
    """))
  locks.take_exclusive(edit tx, :deadline(week))

  // Any other move needs a week with no entries. This one mustn't wait for them, or a rush of them
  // could keep it out until it was too late.
  is_put_off = row.required(tx.one<Moment>("select clock_timestamp()")) < present <= closes_at
  if not is_put_off { _ = @lock_week(edit tx, week) }

  tx.must_change("update {Weeks.rows()} set closes_at = {closes_at} where starts_on = {week}")
}

// This is the only way to write an entry. It keeps the week locked until the commit, so a draw or
// an earlier deadline waits for the entries that are being saved.
pub fn Vendor.open_entry(self, edit tx: Tx, week: Date) -> sql.Writable<Entries> {
  check_open(edit tx, week)  // Latecomers take no lock, so they can't hold up the draw.

  // `now()` is when this transaction began, and the office may have read the entries since then.
  if not locks.try_shared(edit tx, :entries(week)) { fail entries_closed() }
  _ = tx.one<Date>("""
    select starts_on from {Weeks.rows()}
    where starts_on = {week} and clock_timestamp() < closes_at for key share
    """)
    else fail entries_closed()

  check_open(edit tx, week)
  Entries.writable(@caller.owner()).restrict_to("week = {week}")
}

fn check_open(edit tx: Tx, week: Date) {
  if find_week(edit tx, week).phase is not :open { fail entries_closed() }
}

fn entries_closed() -> error.Error {
  error.conflict("Entries for that week have closed.", code: "entries_closed")
}
