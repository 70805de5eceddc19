// Who holds which pitch in a drawn week, and who is waiting for one. Those questions cross vendors,
// so each function that's exported narrows its answer to what the caller may know.
part of access

// ## Changes since the draw

pub type Kind = released | granted
pub Kind is Row

pub type Changes {}

Changes is tables.OfMember {
  name = "change"
  member_column = "vendor_id"
}

pub fn Member.changes(self) -> sql.Rows<Changes> {
  staff = @staff else return Changes.readable(@caller.owner())
  Changes.whole().for_staff(staff).read_only()
}

pub fn Clerk.changes(self) -> sql.Rows<Changes> { Changes.whole().for_staff(@staff).read_only() }

// ## Holders

pub data Holder { week: Date, pitch_id: Int?, vendor_id: Int }
pub Holder is Row

fn released() -> sql.Rows<Holder> { Changes.whole().any_owner_read<Holder>("kind = 'released'") }

// Those who won or were granted a pitch, and haven't been released. Postgres expects a new week to
// have few changes, and with `not exists` it might scan them all for each holder.
fn holders() -> sql.Rows<Holder> {
  won = Outcomes.whole().any_owner_read<Holder>("result = 'won'")
  granted = Changes.whole().any_owner_read<Holder>("kind = 'granted'")
  """
    select got.* from (select * from {won} union all select * from {granted}) got
    where (
      select gone.vendor_id from {released()} gone
      where gone.vendor_id = got.vendor_id and gone.week = got.week) is null
    """
}

fn held_by(vendor_id: Int) -> sql.Rows<Holder> { holders().where("vendor_id = {vendor_id}") }

type DatabaseTime {}

// Pitches are held until the week's Sunday ends in UTC. This says whether it had by that time, for
// any row that has a `week`.
fn is_week_over(at: sql.Fragment<DatabaseTime>) -> sql.Fragment<Week> {
  "({at} at time zone 'UTC')::date > week + 6"
}

// A pitch that's held or on offer.
pub data Spot { pitch_id: Int, pitch_name: Text, is_offered: Bool, vendor_id: Int? }
pub Spot is Row

pub fn Member.street(self, week: Date) -> sql.Rows<Spot> {
  all: sql.Rows<Spot> = """
    select pitch.id as pitch_id, pitch.name as pitch_name, pitch.is_offered, holder.vendor_id
    from {pitches()}
    left join {holders()} holder on holder.week = {week} and holder.pitch_id = pitch.id
    where pitch.is_offered or holder.vendor_id is not null
    """
  if @staff is none { all.where("vendor_id = {@caller.id.account_id}") } else { all }
}

// ## The waiting list

data VendorTurn is Row { week: Date, turn: Int, vendor_id: Int }

// Everyone on the week's waiting list. Either kind of change takes a vendor off it for good.
fn waiting(week: Date) -> sql.Rows<VendorTurn> {
  changed = Changes.whole().any_owner_read<Holder>("week = {week}")
  lost = Outcomes.whole().any_owner_read<VendorTurn>("week = {week} and result <> 'won'")
  """
    select lost.* from {lost} lost
    where lost.vendor_id not in (select changed.vendor_id from {changed} changed)
    """
}

// `place` counts from 1.
pub data Waiting { place: Int, vendor_id: Int, turn: Int = 0 }
pub Waiting is Json { skip turn }
pub Waiting is Row

pub fn Member.waiting_list(self, week: Date) -> sql.Rows<Waiting> {
  all: sql.Rows<Waiting> = """
    select row_number() over (order by listed.turn) as place, listed.vendor_id, listed.turn
    from {waiting(week)} listed
    """
  if @staff is none { all.where("vendor_id = {@caller.id.account_id}") } else { all }
}

// ## Releasing and filling

// A drawn week that isn't over. Until the commit, no other request can change who holds or waits in
// it, or any permit, menu or pitch. A change can only be added through one of these.
pub type LockedStreet { pub readonly week: Date, clerk_id: Int? }

// The week has to have been drawn. Its locks are taken in the same order as a draw's.
fn lock_street(edit tx: Tx, week: Date, clerk_id: Int?) -> LockedStreet {
  _ = tx.one<Date>("select starts_on from {Weeks.rows()} where starts_on = {week} for update")
  lock_market(edit tx)

  // `now()` is from before the wait for those locks.
  is_over = is_week_over(at: "clock_timestamp()")
  if row.required(tx.one<Bool>("select {is_over} from {draws()} where week = {week}")) {
    fail error.conflict("That week is over.", code: "week_over")
  }

  LockedStreet { week, clerk_id }
}

// Fails with 404 unless the week has been drawn.
pub fn Clerk.lock_street(self, edit tx: Tx, week: Date) -> LockedStreet {
  if find_week(edit tx, week).phase is not :drawn { fail error.not_found() }
  lock_street(edit tx, week, @account_id())
}

fn LockedStreet.add_change(self, edit tx: Tx, kind: Kind, vendor_id: Int, pitch_id: Int?) {
  tx.execute("""
    insert into {Changes.whole().any_owner_insert()} (week, kind, vendor_id, pitch_id, clerk_id)
    values ({@week}, {kind}, {vendor_id}, {pitch_id}, {@clerk_id})
    """)
}

// Takes the vendor out of the week. Fails with 404 unless they had a turn in its draw, and the
// caller may release them.
pub fn Releaser.release(self, edit tx: Tx, week: Date, vendor_id: Int) -> LockedStreet {
  user = @caller.id
  clerk_id: Int? = if user.standing is :clerk { user.account_id } else { none }
  if clerk_id is none and vendor_id != user.account_id { fail error.not_found() }

  turn = Outcomes.whole().any_owner_read<VendorTurn>("week = {week} and vendor_id = {vendor_id}")
  _ = error.found(tx.one<VendorTurn>("select * from {turn}"))

  street = lock_street(edit tx, week, clerk_id)
  earlier = released().where("week = {week} and vendor_id = {vendor_id}")
  if tx.one<Holder>("select * from {earlier}") is not none {
    fail error.conflict("That vendor has been released.", code: "already_released")
  }

  held = tx.one<Holder>("select * from {held_by(vendor_id)} held where held.week = {week}")
  street.add_change(edit tx, :released, vendor_id, held?.pitch_id)
  street
}

// The rest is for a fill. A vendor's release runs one too, so nothing that these read may reach a
// reply.

// The key of the menu on each pitch that's held.
pub fn LockedStreet.held_menus(self, edit tx: Tx) -> Map<Int, Text> {
  held = tx.all<Holder>("select * from {holders()} held where held.week = {@week}")
  sold = menu_keys(edit tx, held.map(holder => holder.vendor_id))
  Map.of(held, holder => {
    (holder.pitch_id else panic("a win or a grant has a pitch"), sold[holder.vendor_id])
  })
}

// These are in the waiting list's order.
pub fn LockedStreet.waiting_entries(self, edit tx: Tx) -> List<Entered> {
  listed = tx.all<Entry>("""
    select ranked.* from {waiting(@week)} listed
    cross join lateral (
      select * from {@entries_to_fill()} entered
      where entered.vendor_id = listed.vendor_id limit 1) ranked
    order by listed.turn
    """)
  sold = menu_keys(edit tx, listed.map(entry => entry.vendor_id))
  listed.map(entry => Entered {
    vendor_id: entry.vendor_id,
    ranking: entry.ranking,
    menu_key: sold[entry.vendor_id],
  })
}

// Those that touch the week.
pub fn LockedStreet.permits(self, edit tx: Tx) -> List<VendorPermit> {
  permits = Permits.whole().any_owner_read<VendorPermit>(touches_week(@week))
  tx.all<VendorPermit>("select * from {permits}")
}

pub fn LockedStreet.grant(self, edit tx: Tx, vendor_id: Int, pitch_id: Int) {
  @add_change(edit tx, :granted, vendor_id, pitch_id)
}
