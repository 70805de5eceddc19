// Nobody may change to a menu that's sold beside a pitch of theirs. menus.stet says when two menus
// are identical, and lottery.stet keeps them apart in a draw or a fill.
part of access

// This is the only way to write a menu.
pub fn Vendor.set_menu(self, edit tx: Tx, menu: Menu) {
  key = menus.key(menu)

  // These keep the check true until the commit. They wait for a draw, for the vendor's other
  // changes, and for anyone else who is taking an identical menu, and then hold those off.
  _ = tx.execute_and_count("lock table vendor in row exclusive mode")
  own = Vendors.writable(@caller.owner())
  present = row.required(tx.one<List<Text>>("select menu from {own} for no key update"))
  locks.take_exclusive(edit tx, :menu(key))

  if @is_sold_next_door(edit tx, key) and key != menus.key(present) {
    fail error.conflict("That menu is sold beside a pitch of yours.", code: "same_as_neighbor")
  }

  tx.must_change("""
    update {own} set menu = {menu}::text[], menu_key = {key}, checked_key = {key} where true
    """)
}

// ## Neighbors' menus

// Two vendors who hold neighboring pitches in the same week.
data NextDoor is Row { ours: Int, theirs: Int }

fn next_door(edit tx: Tx, ours: sql.Rows<Holder>) -> List<NextDoor> {
  // Postgres expects a new week to have few outcomes. The `limit` keeps it from scanning them all.
  tx.all<NextDoor>("""
    select distinct own.vendor_id as ours, holder.vendor_id as theirs
    from {ours} own
    cross join lateral (
      select pair.neighbor_id as id from {neighbors()} pair where pair.pitch_id = own.pitch_id
      union all
      select pair.pitch_id from {neighbors()} pair where pair.neighbor_id = own.pitch_id) beside
    cross join lateral (
      select held.vendor_id from {holders()} held
      where held.week = own.week and held.pitch_id = beside.id limit 1) holder
    """)
}

// Whether a menu with this key is beside a pitch that the vendor holds, in a week that wasn't over
// when this transaction began.
fn Vendor.is_sold_next_door(self, edit tx: Tx, key: Str) -> Bool {
  is_over = is_week_over(at: "now()")
  own = held_by(@caller.id.account_id).where("not ({is_over})")
  neighbor_ids = next_door(edit tx, own).map(pair => pair.theirs)
  menu_keys(edit tx, neighbor_ids).any((_, sold) => sold == key)
}

// Returns those of the vendors who hold a pitch beside an identical menu that week. A vendor can
// only ask about themselves.
pub fn Member.beside_same_menu(self, edit tx: Tx, week: Date, vendor_ids: [Int]) -> Set<Int> {
  shown = if @staff is none { held_by(@caller.id.account_id) } else { holders() }
  pairs = next_door(edit tx, shown.where("week = {week} and vendor_id = any({vendor_ids})"))
  sold = menu_keys(edit tx, vendor_ids + pairs.map(pair => pair.theirs))
  Set.of(pairs.filter(pair => sold[pair.ours] == sold[pair.theirs]).map(pair => pair.ours))
}

// ## Stored keys

// A key is stale if an earlier release stored it, since that compared menus by other rules.
fn has_stale_key() -> sql.Where<Vendors> { "menu_key is distinct from checked_key" }

// Working out more keys at a stretch would pass an ordinary request's limit on CPU time.
const keys_at_once = 20

data StoredMenu is Row { id: Int, menu: List<Text> }

fn work_out_keys(edit tx: Tx, vendor_ids: [Int]) -> Map<Int, Text> {
  require vendor_ids.size <= keys_at_once

  stored = Vendors.whole().any_owner_read<StoredMenu>("id = any({vendor_ids})")
  Map.of(tx.all<StoredMenu>("select * from {stored}"), found => (found.id, menus.key(found.menu)))
}

data StoredKey is Row { id: Int, menu_key: Text? }

// Returns the key of each one's present menu, by today's rules. These may be any vendors, so only
// what comes of comparing the keys may reach a reply.
fn menu_keys(edit tx: Tx, vendor_ids: [Int]) -> Map<Int, Text> {
  var found = Map<Int, Text>()
  if vendor_ids.is_empty() { return found }

  fresh =
    Vendors.whole().any_owner_read<StoredKey>("id = any({vendor_ids}) and not ({has_stale_key()})")
  for vendor in tx.all<StoredKey>("select * from {fresh}") {
    if vendor.menu_key is some(key) { found[vendor.id] = key }
  }

  stale = Set.of(vendor_ids.filter(id => not found.has(id))).keys()
  for batch in stale.chunks(keys_at_once) {
    for id, key in work_out_keys(edit tx, batch) { found[id] = key }
  }

  found
}

// Replaces every stale key, for a draw to read, and can't touch a menu. The market has to be
// frozen, so that no menu changes meanwhile.
pub fn Clerk.refresh_menu_keys(self, edit tx: Tx) {
  stale = tx.all<Int>("select id from {@vendors().where(has_stale_key())}")
  for batch in stale.chunks(keys_at_once) {
    fresh = work_out_keys(edit tx, batch)
    tx.must_change("""
      update {Vendors.whole().for_staff(@staff)}
      set (menu_key, checked_key) = (
        select given.key, given.key
        from unnest({fresh.keys()}::bigint[], {fresh.values()}::text[]) given (id, key)
        where given.id = vendor.id)
      where id = any({batch})
      """)
  }
}
