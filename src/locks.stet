// Locks that many requests share until they commit, so that another can wait for them all. They're
// Postgres's advisory locks. Unlike a row's lock, one can be taken in a read, and a stream of new
// sharers can't keep out whoever is waiting.
import time { Date }
import server/db { Tx }
import server/row

pub type Lock = token(Int) | entries(Date) | deadline(Date) | menu(Text) | permit_changes

// Every copy of the server has to use the same names.
fn Lock.label(self) -> Text {
  match self {
    :token(account_id) => "/token/{account_id}"
    :entries(week) => "/entries/{week}"
    :deadline(week) => "/deadline/{week}"
    :menu(key) => "/menu/{key}"
    :permit_changes => "/permit-changes"
  }
}

// Never waits. Returns false if someone has all of the lock, or is waiting for that.
pub fn try_share(edit tx: Tx, lock: Lock) -> Bool {
  row.required(tx.one<Bool>("""
    select pg_try_advisory_xact_lock_shared(hashtextextended(current_schema() || {lock.label()}, 0))
    """))
}

// Waits for whoever has all of the lock, or is waiting for that.
pub fn share(edit tx: Tx, lock: Lock) {
  _ = tx.one<Text>("""
    select pg_advisory_xact_lock_shared(hashtextextended(current_schema() || {lock.label()}, 0))::text
    """)
}

// Waits for those who share the lock, and keeps new ones out until the commit.
pub fn wait_for_sharers(edit tx: Tx, lock: Lock) {
  _ = tx.one<Text>("""
    select pg_advisory_xact_lock(hashtextextended(current_schema() || {lock.label()}, 0))::text
    """)
}
