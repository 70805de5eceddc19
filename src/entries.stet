// A vendor enters a week by ranking the pitches that they want. sealing.stet keeps each ranking
// sealed, and the rules in database.stet keep it as it was at the deadline.
import error
import json { Json }
import sql
import time { Date }
import server/db { Page, Tx }
import server/http
import server/verbs { Verbs }
import ./access { Entries, Entry, Official, OwnEntry, User, Vendor }
import ./api { Monday, Paging }
import ./pitches
import ./retries

pub fn add_routes(edit router: http.Router<User>) {
  // These two see to their own keys. retries.stet says why, and why a withdrawal doesn't.
  router.change("PUT /weeks/:week/entry", enter_once, key: :ignored)
  router.change("POST /weeks/:week/entry/repeat", repeat_once, key: :ignored)

  retries.change(edit router, "DELETE /weeks/:week/entry", withdraw)
  router.read("GET /weeks/:week/entry", show_own_entry)
  router.read("GET /weeks/:week/entries", list_entries)
}

// The ids of pitches, best first.
type Ranking = List<Int>
  where 1 <= it.size <= 500 and Set.of(it).size == it.size,
    "must have 1 to 500 pitches, with none repeated"

data NewEntry is Json { ranking: Ranking }

fn enter_once(vendor: Vendor, edit tx: Tx, request: http.Request, week: Monday, new: NewEntry) {
  _ = retries.once_for_entry(vendor, edit tx, request, compared: new, same => {
    enter(vendor, edit same, week, new)
    true
  })
}

// A permit isn't needed yet, since one may be issued before the draw.
fn enter(vendor: Vendor, edit tx: Tx, week: Monday, new: NewEntry) {
  entry = vendor.open_entry(edit tx, week)
  if not pitches.all_exist(edit tx, new.ranking) {
    fail error.bad_request("The ranking has a pitch that doesn't exist.", code: "unknown_pitch")
  }

  if tx.one<Int>("select id from {vendor.profile()} where menu_key is not null") is none {
    fail error.conflict("Set your menu before you enter.", code: "no_menu")
  }

  save(vendor, edit tx, entry, week, new.ranking)
}

// `from` is the week that the ranking was taken from.
data Repeated { from: Date, ranking: List<Int> }
Repeated is Json { is_saved = true }  // It's kept with the request's key.

fn repeat_once(vendor: Vendor, edit tx: Tx, request: http.Request, week: Monday) -> Repeated {
  retries.once_for_entry(
    vendor,
    edit tx,
    request,
    compared: week,
    same => repeat(vendor, edit same, week),
  )
}

// The last entry passed `enter`'s checks, and neither a pitch nor a menu can be removed.
fn repeat(vendor: Vendor, edit tx: Tx, week: Monday) -> Repeated {
  // The answer is the entry that was found, and its ranking was saved in this week.
  claim if succeeds {
    (any Vendor.last_entry_before(_, _, asked) returned found {
      asked == week and found == OwnEntry { week: result.from, ranking: result.ranking }
    })
      and any save(_, _, _, saved_week, saved) returned _ {
        saved_week == week and saved == result.ranking
      }
  }

  // It's saved once, and only after the week was found open and the ranking was read.
  claim save.calls.size <= 1
  claim before save(_, _, _, _, saved) {
    (any Vendor.open_entry(_, _, opened) returned _ { opened == week })
      and any Vendor.last_entry_before(_, _, _) returned found { found?.ranking == saved }
  }

  entry = vendor.open_entry(edit tx, week)
  earlier = vendor.last_entry_before(edit tx, week)
    else fail error.conflict("You have no entry before that week.", code: "no_earlier_entry")

  // A sealed ranking can't be copied even unseen, since this week may close before its own does.
  ranking = earlier.ranking else fail error.forbidden(
    "Your last entry was made with an earlier token, and is sealed until its week closes.",
    code: "sealed",
  )

  save(vendor, edit tx, entry, week, ranking)
  Repeated { from: earlier.week, ranking }
}

fn save(vendor: Vendor, edit tx: Tx, entry: sql.Writable<Entries>, week: Monday, ranking: [Int]) {
  tx.execute("""
    insert into {entry} (week, ranking, token_number)
    values ({week}, {ranking}::bigint[], {vendor.token_number()})
    on conflict (week, vendor_id) do update
    set ranking = excluded.ranking, token_number = excluded.token_number
    """)
}

fn withdraw(vendor: Vendor, edit tx: Tx, week: Monday) {
  entry = vendor.open_entry(edit tx, week)
  tx.must_change("delete from {entry} where week = {week}")
}

fn show_own_entry(vendor: Vendor, week: Monday) -> Entry {
  ranking = error.found(vendor.find_entry(week)).ranking else fail error.forbidden(
    "That entry was made with an earlier token. It still counts, and you can replace it.",
    code: "sealed",
  )

  Entry { vendor_id: vendor.account_id(), ranking }
}

fn list_entries(official: Official, week: Monday, paging: Paging) -> Page<Entry> {
  official.list_entries(week, paging.page())
}
