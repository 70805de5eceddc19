// Runs the real server beside a new database, on a simulated network and clock. The tests in this
// folder are grouped by feature, and share the helpers here, in calls.tests and in markets.tests.
import sql
import time
import server/db { Db, Schema }
import server/scenarios { Reply, checkpoint, move_clock, wait }
import server/test_db
import ../database
import ../main

pub fn with_server(scene: fn()) { test_db.run(main.main, database.Migrations.steps, scene) }

// Starts on a database that has run only its first `steps` migrations, and then had these rows
// added.
pub fn with_saved_rows(steps: Int, inserts: [Sql], scene: fn()) {
  test_db.run(main.main, database.Migrations.steps[..steps], inserts: inserts, scene)
}

// How many migrations had been run by the first release, and before some later changes.
pub const first_release_steps = 19
pub const steps_before_releases = 31
pub const steps_before_one_i = 39
pub const steps_before_permit_changes = 40

// ## Time
// A scene begins on Monday 2027-03-01, just after 09:00.

pub fn march(day: Int) -> Text { "2027-03-{day.zero_pad(2)}" }

pub fn noon_on(day: Int) -> Text { "{march(day)}T12:00:00Z" }

pub fn move_clock_to(moment: Str) {
  target = time.parse(moment) else panic("that's a time")
  move_clock(target - Moment.from_ms(checkpoint().at))
}

// ## Replies

// Returns each item of a page as if it were a whole reply, so that its fields can be read by name.
pub fn items(page: Reply) -> List<Reply> {
  List.filled_by(page.int_at("items.size"), at => Reply {
    ..page,
    body: page.json_at("items.{at}"),
  })
}

pub fn is_conflict(reply: Reply, code: Str) -> Bool {
  reply.status() == 409 and reply.text_at("code") == code
}

pub fn moment_at(reply: Reply, path: Str) -> Moment {
  time.parse(reply.text_at(path)) else panic("that's a time")
}

// ## The database

// Sends a statement straight to the database. The test fails if it's refused.
pub fn run_sql(statement: Sql) {
  with db.Pool = db.new_pool(), Db = test_db.of_scene() { _ = db.execute(db.unchecked(statement)) }
}

// Tries a statement, as a route with a bug might.
pub fn is_refused(statement: Sql) -> Bool {
  run_sql(statement) catch _ { return true }
  false
}

// Takes the statement's locks, and keeps them for a while.
pub fn hold_lock(statement: Sql, held_for: Duration = 2s) {
  var patient = test_db.of_scene()
  patient.idle_transaction_timeout = none
  with db.Pool = db.new_pool(), Db = patient {
    db.transaction_no_retry(tx => {
      _ = tx.execute_and_count(db.unchecked(statement))
      wait(held_for)
    })
  }
}

// Adds `stall()`, for a trigger to call. It waits for as long as a test holds `stall_lock`.
pub fn add_stall_function() {
  run_sql("""
    create function stall() returns trigger language plpgsql
    as 'begin perform pg_advisory_xact_lock_shared(1); return new; end'
    """)
}

pub const stall_lock: Sql = "select pg_advisory_xact_lock(1)::text"

// Adds the row that lists a permit's revocation by Cleo.
pub fn revocation(permit_id: Int) -> Sql {
  """
    insert into permit_change (
      permit_id, vendor_id, old_first_day, old_last_day, old_is_revoked,
      first_day, last_day, is_revoked, clerk_id, clerk_name)
    select id, vendor_id, first_day, last_day, false, first_day, last_day, true, 1, 'Cleo'
    from permit where id = {permit_id}
    """
}
