// Postgres's advisory locks, which are held until the commit. Unlike a row's lock, one can be taken
// in a read, and a stream of new sharers can't keep out whoever is waiting to have it exclusively.
import time { Date }
import server/db { Tx }
import server/row

// Requests share the first three, and another takes one exclusively to wait for them and keep new
// ones out. Nobody shares the last two, which just make requests take turns.
pub type Lock =
  | token(Int)      // Shared by an account's requests, and taken to end its token.
  | entries(Date)   // Shared by changes to a week's entries, and taken to list them.
  | deadline(Date)  // Shared before a week is unsealed, and taken to move its deadline.
  | menu(Text)      // Taken to change to a menu with that key.
  | permit_changes  // Taken to list a change to a permit.

// Every copy of the server has to use the same names.
fn Lock.label(self) -> Text {
  match self {
    :token(account_id) => "/token/{account_id}"
    :entries(week) => "/entries/{week}"
    :deadline(week) => "/deadline/{week}"
    :menu(key) => "/menu/{key}"
    :permit_changes => "/permit-changes"
  }
}

// Never waits. Returns false if someone has the lock exclusively, or is waiting for that.
pub fn try_shared(edit tx: Tx, lock: Lock) -> Bool {
  row.required(tx.one<Bool>("""
    select pg_try_advisory_xact_lock_shared(hashtextextended(current_schema() || {lock.label()}, 0))
    """))
}

// Waits for whoever has the lock exclusively, or is waiting for that.
pub fn take_shared(edit tx: Tx, lock: Lock) {
  _ = tx.one<Text>("""
    select pg_advisory_xact_lock_shared(hashtextextended(current_schema() || {lock.label()}, 0))::text
    """)
}

// Waits for everyone who has the lock, shared or not, and keeps others out until the commit.
pub fn take_exclusive(edit tx: Tx, lock: Lock) {
  _ = tx.one<Text>("""
    select pg_advisory_xact_lock(hashtextextended(current_schema() || {lock.label()}, 0))::text
    """)
}
