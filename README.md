# Street Pitch Lottery

An HTTP service on Postgres that hands out street vending pitches in a weekly lottery. Vendors rank
the pitches that they want, sealed until a deadline. A clerk runs the draw, and an auditor can replay
it at any later time. A pitch that's given back goes down a waiting list. NOTES.md has the open
questions and the smaller rules.

## Running it

Postgres 14 or later has to be installed. This builds the service, and serves it on a development
database:

    export ADMIN_TOKEN=$(openssl rand -hex 16)
    stet run

For production, `stet release` builds it into out/. It needs `DATABASE_URL` and `ADMIN_TOKEN`, and
listens on `HOST` and `PORT` (127.0.0.1 and 8080). Any number of copies can share a database. Each has
16 connections, or `SQL_POOL`. Don't lower that, or a crowd may leave none for entries. A crowd also needs
room to wait, so give each copy 2 GB of memory and 16,384 open files (`ulimit -Hn`), or more.
Earlier builds don't keep all of this one's rules, so they won't start on its database. Stop any such
copies before you upgrade.

Here's a whole week, in bash with GNU date and the same `ADMIN_TOKEN`:

    api() { curl -s -X "$2" "127.0.0.1:8080$3" -H "Authorization: Bearer $1" ${4:+--json "$4"}; }
    field() { python3 -c "import json, sys; print(json.load(sys.stdin)['$1'])"; }
    join() {
      id=$(api $ADMIN_TOKEN POST /accounts "{\"name\": \"$1\", \"role\": \"$2\"}" | field id)
      api $(api $ADMIN_TOKEN POST /accounts/$id/invitation | field invitation) POST /token | field token
    }
    ann=$(join Ann vendor); clerk=$(join Cleo clerk); auditor=$(join Aud auditor)
    week=/weeks/$(date -d 'next monday' +%F)

    api $clerk POST /pitches '{"name": "Fountain"}'
    api $clerk POST /permits '{"vendor_id": 1, "first_day": "2027-01-01", "last_day": "2099-12-31"}'
    api $clerk PUT $week "{\"closes_at\": \"$(date -u -d '5 seconds' +%FT%TZ)\"}"
    api $ann PUT /me/menu '{"menu": ["Tea", "Fish tacos"]}'
    api $ann PUT $week/entry '{"ranking": [1]}'
    sleep 5
    api $clerk POST $week/draw
    api $ann GET $week/outcomes
    api $auditor GET $week/replay
    api $ann POST $week/vendors/1/release
    api $clerk GET $week/street

## Repeating an entry

A vendor can enter a week with the ranking from their last entry, which is the one in the latest earlier
week, by date, where they have one. It counts however old it is and whatever came of it, unless it was
withdrawn. The ranking is copied whole, even pitches that are off offer, and replaces any entry that they
have in that week. The copy is an ordinary entry, and doesn't follow later changes to the original.

After the usual 404 and 409 `entries_closed`, a vendor with no earlier entry gets 409 `no_earlier_entry`.
If their last entry was made with an earlier token and its week is still open, they get 403 `sealed`, as
they would for reading it, and no older entry is used in its place.

## The draw

The service picks a random seed. Vendors take turns in the order of the SHA-256 of `SEED:VENDOR_ID`,
lowest first. Each day from Monday to Sunday has to lie within some unrevoked permit of the vendor's.
They then get the first pitch on their list that's on offer, is still free, and has no neighbor with an
identical menu. Menus are identical if they name the same items, whatever their order, repeats, case,
extra spaces or invisible characters. Forms such as full-width letters count as the plain ones
(Unicode's NFKC), and i, ı, I and İ count as one letter.

The seed, the rankings, the permits, a key for each menu and the street map are saved with the result.
A replay draws only from those, and `matches` if it has the published seed and the announced outcomes.
Draws whose inputs lack `"coverage": "each_day"` needed a single permit for the whole week, and are
replayed by that rule.

## After the draw

A vendor holds a pitch until they're released, or that week's Sunday ends in UTC. Until then, they can't
change to a menu that's identical to the present one of someone who holds a neighboring pitch in the
same week, by today's map. A menu that's identical to their own present one is always accepted.

Entrants who got no pitch, even for want of a permit, wait in the order of their turns. A release takes a
holder or a waiting vendor out of the week for good, and then fills the street. A clerk can also ask for
a fill, and nothing else causes one.

A fill goes once down the waiting list, by the permits, menus and map as they are then. Each vendor whose
permits cover all seven days gets the first pitch in their ranking that's on offer, is unheld, and has no
neighbor with an identical menu. The rest go on waiting, and holders never move. Once the Sunday has
ended, releases and fills get 409 `week_over`, and the street shows its last holders.

## Limits

- With up to 1,000 other requests waiting at one copy, an entry, a repeat or a withdrawal is answered
  within a second. The crowd's requests wait their turn, or else get 503 `busy` and aren't done.
  The exception is a rush of entries themselves, since a week's are committed one at a time. On four cores
  that was about 500 a second, so when 1,000 vendors entered at once, the last waited about 2 s. A
  vendor's entry also waits behind their own earlier ones.
- Fills aren't replayed. A replay covers only the draw. The list of changes shows what each fill granted,
  but the permits, menus and map that it went by aren't saved.
- A clerk can still steer a draw or a fill by editing permits, but `GET /permit-changes` shows it. Edits
  from before that list was added aren't in it, and nor are edits to the map.
- A clerk may always correct the map, even if that makes neighbors of identical menus. Both vendors
  then keep their pitches and their menus. So do neighbors who won when an earlier release told their
  menus apart. The street shows `same_as_neighbor` for both.
- Accents other than the dot of an i, punctuation, spellings and look-alike letters from other alphabets
  make menus differ. So "Phở bò" may stand beside "Phở bơ", "hot dog" beside "hotdog", and "Tea" beside
  "Tea" with a Cyrillic "е".
- There's no rate limit. Each write's `Idempotency-Key` is kept for a day, so an account that writes
  flat out can take tens of GB. The remedy is to end its token.

## Routes

Send `Authorization: Bearer TOKEN`. "Members" are vendors, clerks and auditors, and "the office" is
clerks and auditors. Where a route says "own", a vendor sees only their own rows. `:week` is a Monday,
such as 2027-03-08. A list is `{items, next}`, and takes `after=NEXT` and a `limit` of up to 100. A
write may have an `Idempotency-Key`, which belongs to the token that sent it. An error is `{error}`,
often with a `code`.

| Route | Who | What |
|-|-|-|
| `POST /accounts`, `GET /accounts` | admin; clerks, for vendors | `{name, role}`: `vendor`, `clerk` or `auditor` |
| `POST /accounts/:id/invitation` | the same | Ends the account's token, and returns an invitation to pass on |
| `DELETE /accounts/:id/token` | the same | Ends the token or the invitation. A clerk's unused invitations end whenever their token does |
| `POST /token` | whoever has an invitation | Exchanges it, once, for a token |
| `GET /invitations` | members (own) | Those made for vendors, oldest first: `{id, vendor_id, issued_by, issued_at, used_at}`. `issued_by` is null for the admin, and `used_at` until it's exchanged. Takes `vendor_id` |
| `GET /me` | members | The caller's account |
| `PUT /me/menu` | vendors | `{menu}`: 1 to 100 items, of up to 100 characters. A neighbor's gets 409 `same_as_neighbor` |
| `GET /vendors`, `GET /vendors/:id` | members (own) | Names and menus |
| `POST /permits` | clerks | `{vendor_id, first_day, last_day}`, with both days included |
| `PATCH /permits/:id` | clerks | Any of `first_day`, `last_day` and `is_revoked` |
| `GET /permits` | members (own) | Takes `vendor_id` |
| `GET /permit-changes` | members (own) | Each issue and edit of a permit, oldest first: `{id, permit_id, vendor_id, before, after, clerk_id, clerk_name, made_at}`. `before` and `after` are `{first_day, last_day, is_revoked}`, and `before` is null for a new permit. An edit that changes nothing isn't listed. Takes `vendor_id` |
| `POST /pitches`, `PATCH /pitches/:id` | clerks | `{name, is_offered}` |
| `PUT`, `DELETE /pitches/:id/neighbors/:other` | clerks | Being neighbors is mutual |
| `GET /pitches` | members | The street map |
| `PUT /weeks/:week` | clerks | `{closes_at}` opens the week, or moves its deadline. Once it has entries, that can only move later, while they're open. Any other move gets 409 |
| `GET /weeks`, `GET /weeks/:week` | members | `phase` is `open`, `closed` or `drawn` |
| `PUT`, `GET`, `DELETE /weeks/:week/entry` | vendors | `{ranking}`: 1 to 500 pitches' ids, best first |
| `POST /weeks/:week/entry/repeat` | vendors | Enters with their last entry's ranking. Returns `{from, ranking}`, where `from` is that entry's week |
| `GET /weeks/:week/entries` | the office | Every ranking, once entries close |
| `POST /weeks/:week/draw` | clerks | Runs the draw, once entries close |
| `GET /weeks/:week/draw` | members | Its seed, and who ran it when |
| `GET /weeks/:week/outcomes` | members (own) | Each turn's `result`: `won`, `no_permit` or `nothing_left` |
| `GET /weeks/:week/inputs` | the office | All that the draw went by |
| `GET /weeks/:week/replay` | the office | The outcomes worked out again, and whether that `matches` |
| `POST /weeks/:week/vendors/:id/release` | that vendor; clerks | Takes them out of a drawn week, and fills it. A second gets 409 `already_released` |
| `POST /weeks/:week/fill` | clerks | Returns `{granted}`, the number of pitches handed out |
| `GET /weeks/:week/waiting` | members (own) | `{place, vendor_id}`, from place 1 |
| `GET /weeks/:week/street` | members (own) | Each pitch that's held or on offer: `{pitch_id, pitch_name, vendor_id, vendor_name, menu, problems}`. A holder's `problems` are any of `no_permit`, `not_offered` and `same_as_neighbor`, as things are today |
| `GET /weeks/:week/changes` | members (own) | Oldest first: `{id, kind, vendor_id, pitch_id, clerk_id, made_at}`. `kind` is `released` or `granted`. `pitch_id` is null for someone who left the list, and `clerk_id` if a vendor's request caused it |
| `GET /reports/unlucky-vendors` | clerks | Vendors with a valid permit and their menus, most losses first. Takes `on=DATE` and `never_won=true` |
| `GET /healthz` | anyone | Whether it's serving |

## What's proved, and what's tested

### Proved

These rules are about the permits, menus and map that a draw or a fill is given. "Limits" and "After the
draw" say what can change later. Menus are compared by their keys, where a key is a hash of a menu's items.

The draw (src/lottery.stet):

- Every entrant has exactly one turn, lowest ticket first. That a ticket is the SHA-256 described above
  is only tested.
- A pitch goes only to someone who ranked it, and who has an unrevoked permit on each of the seven days.
- No pitch goes to two vendors, and no two with the same menu key get neighboring pitches.
- A vendor whose permits cover the week is never told `no_permit`. They get the best pitch on their list
  that they could have at their turn. Only the replay of an old draw asks for a single permit.

Running a draw, and replaying it (src/draws.stet and src/audits.stet):

- A draw picks one seed, of 32 random bytes, and changes nothing in the inputs that were gathered for it.
- Before it gathers them, it asks for the locks on the week, permits, menus and map, is told that entries
  have closed, and asks for old menu keys to be worked out again.
- Given the entries and permits, each entry makes one entrant, with its own ranking and menu key, and
  just that vendor's permits.
- The list of outcomes says what the draw decided, turn for turn.
- Inputs that are written as JSON read back the same.
- A replay draws again from the saved inputs. It `matches` just if their seed is the published one, and
  its outcomes are exactly those that were announced.

Menus (src/menus.stet):

- Order and repeats never change a menu's key. That case, spaces and invisible characters don't either,
  and that different menus get different keys, are only tested.

A fill (src/filling.stet and src/streets.stet):

- A pitch is granted only if it's on offer and unheld, and only to someone who ranked it and has an
  unrevoked permit on each of the seven days.
- No pitch is granted twice, or beside the same menu key, whether that's a holder's or another grant's.
  Each place on the waiting list gets at most one pitch.
- A vendor whose permits cover the week gets the best pitch that they could have at their turn. So if
  someone behind them gets one that they prefer, their own menu was already sold beside it.
- Every release that succeeds runs a fill, and only the fill's own grants are sent to be saved. That all
  of them are is only tested.

A repeat (src/entries.stet):

- It answers with the week and the ranking of the entry that it found. It sends just that ranking to be
  saved, once, in the week that was asked for.
- It first runs the same check of the deadline as any entry. That the check refuses a closed week is only
  tested. So is that the entry is the caller's own last one, and isn't sealed from them.

The proofs don't cover the SQL, the code that gathers its rows for a draw or a fill, or retries. So it
isn't proved that the right rows are read, locked and saved, or that a request succeeds. That includes
saving the seed, inputs and outcomes that a draw really used, so **it's only tested that a real draw's
replay matches.** If the published seed or outcomes didn't agree with the saved inputs, the replay would
say so.

### Checked by the database on every write

These hold whichever route writes (src/database.stet):

- Entries aren't changed by a transaction that began after the deadline, or once the week is drawn.
  While there are entries, the deadline only moves later, and only before it has passed.
- A week has one draw, which comes after its deadline and has an outcome for each entry. A draw and its
  outcomes are never changed or deleted.
- By the tables as they are when a draw is committed, each winner has an unrevoked permit on every day
  of the week, and nobody who has gets `no_permit`.
- By the same tables, a winner's pitch is on offer and in their ranking, and has no other winner. No
  two neighbors have the same menu key, or the very same menu.
- A recorded invitation is never deleted.
- A permit is only added or changed along with a row that has its old terms, its new ones, a clerk and a
  time. Neither a permit nor that row is ever deleted, and the row is never changed.
- A release or a grant is never changed or deleted, and a vendor has at most one of each in a week. A
  release names the pitch that they held.
- A grant goes to someone who was waiting, and has an unrevoked permit on every day of the week. Its
  pitch has no other holder, and no neighbor with the very same menu, or the same up-to-date key.

### Only tested

- **That rankings stay sealed.** One test plays a scene twice, with different open rankings. It calls
  every route as a clerk, an auditor, another vendor, the admin and a clerk who has taken over an
  account, and each has to be sent the same bytes both times. It doesn't compare how long replies take.
  Rankings aren't sealed from someone who can read the database, and the server's log shows that a
  caller asked for a repeat.
- **That moving a deadline unseals nothing.** A move is held up past the old deadline, and raced against
  it, while the office lists the entries or draws, or a new token reads or repeats one.
- **That a repeat copies the caller's own last entry,** unless it's sealed from their token, that a
  refused one changes nothing, and that no week's entry changes with another's. Random entries, repeats
  and new tokens, in four weeks that close in any order, are compared with the plain market after each
  step. Repeats are also tried in races, at the deadline, through crashes, and behind a draw or a release.
- **That a draw reads and saves the right rows,** that a new menu gets its key, that a replay matches
  after things have changed, and the report. Three weeks of random changes are compared with a plain
  market in src/model.tests.
- **That a winner can't copy a neighbor's menu.** Random changes of menus and the map are compared with
  the same plain market, and a menu is raced against other menus and against a draw.
- **Who holds and who waits,** and so that a fill reads the right rows, the three lists and `week_over`.
  Random releases and fills in two weeks are compared with the plain market, and each time the listed
  changes are applied to the outcomes and have to give the street.
- **That a release and its fill happen together,** through crashes, and in races with other releases,
  fills and changes to permits, menus and the map. They hold up no reads, or other weeks' entries.
- **Races:** entries at the deadline, two draws at once, a change to a permit, a menu or the map during
  a draw, and crashes during one. The office's first list of a week's entries is final, and nothing is
  written with a token once it has ended.
- **That a crowd holds up no entries,** whether it's of writes behind a draw, slow reads or one vendor's
  entries. slow/crowds.py sends the built program crowds of 1,000, in a city of 10,000 vendors who each
  rank 500 pitches. The slowest entry took 0.4 s. The gate doesn't run it, since it takes minutes and
  needs an idle machine.
- **That invisible characters, full-width ones and any letter's capital don't disguise a menu,** even
  in Turkish, or in a menu from an earlier release.
- **That a change to a permit names the right clerk, and is timed on the right side of a draw or a fill,**
  whichever of them is held up, and that edits at once are listed in order.
- **That a key belongs to its token.** Each write that takes one is retried, which has to do nothing, and
  is then sent under a new token, which has to carry it out.
- **That a clerk's unused invitations end with their token,** and that no others do, over random resets
  and in races with the dismissal. The same resets check the list of invitations.
- **Who may call each route,** and that vendors can't reach each other's rows.

test/busy-week.py also checks the built program against a separate lottery in Python. With 10,000
vendors who each rank 500 pitches, a draw took about 5 s and a replay about 1 s. One that first had to
work out 10,000 old keys for the largest menus took 17 s. The script also races releases, and has
every holder ask for the same menu, through two copies of the program. At that size, where a draw took 1.6 s,
a release took 0.3 s, or 4 s with those old keys, and a fill of 2,500 pitches took 1.3 s. A repeat by
each of those vendors, eight at a time, took 9 s in all.
