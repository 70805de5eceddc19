# Street Pitch Lottery

A city's market office hands out pitches, the marked spots where street vendors may trade, in a weekly
lottery. This is the HTTP service that runs the lottery, and it keeps its data in Postgres. It's meant to
make the lottery fair, and to let anyone in the office check afterwards that it was.

There are four kinds of caller, and each signs in with a token:

- **Vendors** say what they sell, and enter a week by ranking the pitches that they want. A ranking is
  sealed, so that nobody else can see it, until the week's deadline.
- **Clerks** keep the permits and the street map, open each week, and run its draw after the deadline.
  They can also ask which vendors have lost most often.
- **Auditors** can replay any draw from what was saved with it, and change nothing.
- **The admin** hands out accounts, and can do nothing else.

A pitch only goes to a vendor whose permits cover the whole week, and never beside an identical menu.
Vendors who get none go on a waiting list, for any pitch that's given back. SPEC.md is the owner's brief,
NOTES.md has the rules that must always hold and some smaller ones, and AGENTS.md is a guide to the code.

## Running a week

You need Stet, and Postgres 14 or later. These commands build the service, and serve it on a development
database:

    export ADMIN_TOKEN=only-for-trying-this-out
    stet run

Once it says that it's ready, paste the following into bash in another terminal. It needs curl 7.82 or
later, Python 3 and GNU date. It expects a new database, in which Ann and the pitch each get the id 1.

    ADMIN_TOKEN=only-for-trying-this-out
    api() { curl -s -X "$2" "127.0.0.1:8080$3" -H "Authorization: Bearer $1" ${4:+--json "$4"} | awk 1; }
    field() { python3 -c "import json, sys; print(json.load(sys.stdin)['$1'])"; }

    # The admin adds each account and invites it. The invitation is exchanged for a token.
    sign_up() {
      id=$(api $ADMIN_TOKEN POST /accounts "{\"name\": \"$1\", \"role\": \"$2\"}" | field id)
      api $(api $ADMIN_TOKEN POST /accounts/$id/invitation | field invitation) POST /token | field token
    }
    ann=$(sign_up Ann vendor); clerk=$(sign_up Cleo clerk); auditor=$(sign_up Aud auditor)

    # The clerk adds a pitch, gives Ann a permit, and opens next week for five seconds.
    week=/weeks/$(date -u -d 'next monday' +%F)
    api $clerk POST /pitches '{"name": "Fountain"}'
    api $clerk POST /permits '{"vendor_id": 1, "first_day": "2020-01-01", "last_day": "2099-12-31"}'
    api $clerk PUT $week "{\"closes_at\": \"$(date -u -d '5 seconds' +%FT%TZ)\"}"

    # Ann says what she sells, and enters.
    api $ann PUT /me/menu '{"menu": ["Tea", "Fish tacos"]}'
    api $ann PUT $week/entry '{"ranking": [1]}'

    # After the deadline, the clerk runs the draw. Ann has won, and the auditor's replay matches.
    sleep 5
    api $clerk POST $week/draw
    api $ann GET $week/outcomes
    api $auditor GET $week/replay

    # Ann gives the pitch back. Nobody is waiting for it, so the street shows it empty.
    api $ann POST $week/vendors/1/release
    api $clerk GET $week/street

## Deploying it

`stet release` builds the service into out/. It needs `DATABASE_URL`, and an `ADMIN_TOKEN` of 16 bytes or
more that can't be guessed, such as `openssl rand -hex 16` prints. It listens on `HOST` and `PORT`, which
are 127.0.0.1 and 8080 unless you set them.

Any number of copies can share a database. Each has 16 connections to it, unless you set `SQL_POOL`. Don't
lower that, or a crowd may leave none for entries. A crowd also needs room to wait, so give each copy at
least 2 GB of memory and 16,384 open files (`ulimit -Hn`). A build that predates some of the database's
rules won't start on it, so stop any such copies before you upgrade.

## The draw

A draw doesn't run by itself, and a clerk may run it at any time after the deadline. The service picks a
random seed, which nobody can choose. Vendors take turns in the order of the SHA-256 of `SEED:VENDOR_ID`,
lowest first, so past wins and losses make no difference. A vendor needs an unrevoked permit on each day
from Monday to Sunday, and several permits may share the week. They then get the first pitch on their
list that's on offer, is still free, and has no neighbor with an identical menu.

Menus are identical if they name the same items, whatever their order, repeats, case, extra spaces or
invisible characters. Forms such as full-width letters count as the plain ones (Unicode's NFKC), and
i, ı, I and İ count as one letter. The service compares menus by their keys, which are hashes of their items.

The seed, the rankings, the permits, a key for each menu and the street map are saved with the result.
A replay draws only from those, and `matches` if it has the published seed and the announced outcomes.
Draws whose inputs lack `"coverage": "each_day"` needed a single permit for the whole week, and are
replayed by that rule.

## After the draw

A vendor holds a pitch until they're released, or that week's Sunday ends in UTC. Until then, they can't
change to a menu that's identical to the present one of someone who holds a neighboring pitch in the
same week, by today's map. A menu that's identical to their own present one is always accepted.

Entrants who got no pitch, even for want of a permit, wait in the order of their turns. A release takes a
holder or a waiting vendor out of the week for good, and then fills the street. A clerk can also ask for
a fill, and nothing else causes one.

A fill hands out the free pitches. It goes once down the waiting list, by the permits, menus and map as
they are then. Each vendor whose permits cover all seven days gets the first pitch in their ranking that's
on offer, is unheld, and has no neighbor with an identical menu. The rest go on waiting, and holders never
move. Once the Sunday has ended, releases and fills get 409 `week_over`, and the street shows its last
holders.

## Repeating an entry

A vendor can enter a week with the ranking from their last entry, which is the one in the latest earlier
week, by date, where they have one. It counts however old it is and whatever came of it, unless it was
withdrawn. The ranking is copied whole, even pitches that are off offer, and replaces any entry that they
have in that week. The copy is an ordinary entry, and doesn't follow later changes to the original.

The week has to be open, as for any entry. A vendor with no earlier entry then gets 409 `no_earlier_entry`.
If their last entry was made with an earlier token and its week is still open, they get 403 `sealed`, as
they would for reading it, and no older entry is used in its place.

## Limits

### Trust in the office

- A clerk can take over a vendor's account, by inviting them and using the invitation. That doesn't show
  the clerk an open ranking, but they can withdraw the entry, release the vendor with no `clerk_id`, or
  plant a ranking, which the vendor's next repeat carries on. The vendor sees that their token has ended,
  and `GET /invitations` says who made the invitation.
- A clerk who passes on a token, in place of an invitation, can read that token's rankings, even after
  being dismissed. A vendor can't replace their own token, so they should only accept an invitation.
- A clerk can steer a draw or a fill by editing permits, but `GET /permit-changes` shows it. Edits from
  before that list was added aren't in it, and nor are edits to the map.
- An auditor can't list the clerks. A draw, a release, a grant and an invitation give only a clerk's id.
  Nor is it listed when the admin takes over a clerk's account.
- Fills aren't replayed. The list of changes shows what each fill granted, but the permits, menus and map
  that it went by aren't saved.
- Rankings aren't sealed from someone who can read the database.

### Rules that may surprise

- A repeat into a week that closes sooner unseals the copy, while the original is still sealed. The
  office's list doesn't mark it as a repeat, but the server's log shows that one was asked for.
- Weeks end in UTC, which is Sunday afternoon in some cities. A week that's over can still be drawn,
  though nobody can use its pitches.
- A holder keeps their pitch if their permit is revoked, or the pitch is taken off offer. A clerk may also
  correct the map, even if that makes neighbors of identical menus, and both vendors then keep their
  pitches and their menus. So do neighbors who won when an earlier release told their menus apart. The
  street lists each of these among a holder's `problems`.
- Accents other than the dot of an i, punctuation, spellings and look-alike letters from other alphabets
  make menus differ. So "Phở bò" may stand beside "Phở bơ", "hot dog" beside "hotdog", and "Tea" beside
  "Tea" with a Cyrillic "е".
- Making or exchanging an invitation ignores `Idempotency-Key`. A retried exchange gets 401. A retried
  invitation makes a new one, and ends any token that was made from the first.

### Load and backups

- With up to 1,000 other requests waiting at one copy, an entry, a repeat or a withdrawal is answered
  within a second. The crowd's requests wait their turn, or else get 503 `busy` and aren't done.
- A rush of entries themselves is served in order, since a week's are committed one at a time. On four
  cores that was about 500 a second, so when 1,000 vendors entered at once, the last waited about 2 s. An
  entry is refused if the deadline passes while it waits, and it also waits behind the vendor's own
  earlier ones.
- In a large week, most of a crowd of releases get 503 `busy`, and those vendors keep their pitches until
  they try again. The office's writes wait in the same queue.
- There's no rate limit. Each write's `Idempotency-Key` is kept for a day, so an account that writes
  flat out can take tens of GB. The remedy is to end its token.
- Restoring a backup undoes all that came after it, with no warning. It revives tokens that had been
  ended, and lets a week be drawn again with a new seed.

### Timings

These were measured on four cores, for a week in which 10,000 vendors each ranked 500 of 2,500 pitches.

| Request | Time |
|-|-|
| A draw | 3.5 s |
| A replay | 0.5 s |
| A release, with its fill | 0.7 s |
| A fill that grants all 2,500 pitches | 2 s |
| An entry or a repeat | Under 0.01 s |
| The slowest entry during a crowd of 1,000 other requests | 0.5 s |
| A draw, if every vendor has the largest menu, with a key from an earlier release | 17 s |
| A release, with those same menus and keys | 10 s |

## Routes

Send `Authorization: Bearer TOKEN` with each request. "Members" are vendors, clerks and auditors, and "the
office" is clerks and auditors. Where a route says "own", a vendor sees only their own rows. `:week` is a
Monday, such as 2027-03-08. A list is `{items, next}`, and takes `after=NEXT` and a `limit` of up to 100.
An error is `{error}`, often with a `code`.

A write may have an `Idempotency-Key`, which belongs to the token that sent it. A retry under that key
gets the first answer and does nothing more, and a different request under it gets 409 `key_reused`.

| Route | Who | What |
|-|-|-|
| `POST /accounts`, `GET /accounts` | admin; clerks, for vendors | Adds or lists accounts. An account is `{name, role}`, where the role is `vendor`, `clerk` or `auditor` |
| `POST /accounts/:id/invitation` | the same | Ends the account's token, and returns an invitation to pass on |
| `DELETE /accounts/:id/token` | the same | Ends the token or the invitation. A clerk's unused invitations end whenever their token does |
| `POST /token` | whoever has an invitation | Exchanges it, once, for a token |
| `GET /invitations` | members (own) | Lists those made for vendors, oldest first, as `{id, vendor_id, issued_by, issued_at, used_at}`. `issued_by` is null for the admin, and `used_at` until it's exchanged. Takes `vendor_id` |
| `GET /me` | members | Returns the caller's account |
| `PUT /me/menu` | vendors | Sets `{menu}`, which has 1 to 100 items of up to 100 characters. A neighbor's gets 409 `same_as_neighbor` |
| `GET /vendors`, `GET /vendors/:id` | members (own) | Returns vendors' names and menus |
| `POST /permits` | clerks | Issues one for `{vendor_id, first_day, last_day}`, with both days included |
| `PATCH /permits/:id` | clerks | Changes any of `first_day`, `last_day` and `is_revoked` |
| `GET /permits` | members (own) | Lists them. Takes `vendor_id` |
| `GET /permit-changes` | members (own) | Lists each issue and edit of a permit, oldest first, as `{id, permit_id, vendor_id, before, after, clerk_id, clerk_name, made_at}`. `before` and `after` are `{first_day, last_day, is_revoked}`, and `before` is null for a new permit. An edit that changes nothing isn't listed. Takes `vendor_id` |
| `POST /pitches`, `PATCH /pitches/:id` | clerks | Adds or changes a pitch, which is `{name, is_offered}` |
| `PUT`, `DELETE /pitches/:id/neighbors/:other` | clerks | Makes two pitches neighbors of each other, or parts them |
| `GET /pitches` | members | Returns the street map |
| `PUT /weeks/:week` | clerks | `{closes_at}` opens the week, or moves its deadline. Once it has entries, that can only move later, while they're open. Any other move gets 409 |
| `GET /weeks`, `GET /weeks/:week` | members | Returns each week's deadline, and a `phase` of `open`, `closed` or `drawn` |
| `PUT`, `GET`, `DELETE /weeks/:week/entry` | vendors | Makes, reads or withdraws an entry. Its `{ranking}` has 1 to 500 pitches' ids, best first |
| `POST /weeks/:week/entry/repeat` | vendors | Enters with their last entry's ranking. Returns `{from, ranking}`, where `from` is that entry's week |
| `GET /weeks/:week/entries` | the office | Lists every ranking, once entries close |
| `POST /weeks/:week/draw` | clerks | Runs the draw, once entries close |
| `GET /weeks/:week/draw` | members | Returns its seed, and who ran it when |
| `GET /weeks/:week/outcomes` | members (own) | Lists each turn's `result`, which is `won`, `no_permit` or `nothing_left` |
| `GET /weeks/:week/inputs` | the office | Returns all that the draw went by |
| `GET /weeks/:week/replay` | the office | Works the outcomes out again, and says whether that `matches` |
| `POST /weeks/:week/vendors/:id/release` | that vendor; clerks | Takes them out of a drawn week, and fills it. A second gets 409 `already_released` |
| `POST /weeks/:week/fill` | clerks | Returns `{granted}`, the number of pitches handed out |
| `GET /weeks/:week/waiting` | members (own) | Lists who is waiting, as `{place, vendor_id}`, from place 1 |
| `GET /weeks/:week/street` | members (own) | Lists each pitch that's held or on offer, as `{pitch_id, pitch_name, vendor_id, vendor_name, menu, problems}`. A holder's `problems` are any of `no_permit`, `not_offered` and `same_as_neighbor`, as things are today |
| `GET /weeks/:week/changes` | members (own) | Lists releases and grants, oldest first, as `{id, kind, vendor_id, pitch_id, clerk_id, made_at}`. `kind` is `released` or `granted`. `pitch_id` is null for someone who left the list, and `clerk_id` if a vendor's request caused it |
| `GET /reports/unlucky-vendors` | clerks | Lists vendors who have a valid permit, with their menus, most losses first. Takes `on=DATE` and `never_won=true` |
| `GET /healthz` | anyone | Says whether it's serving |

## What's proved, and what's tested

A proof covers every input, and a test only those that it tries. In short, the way that a draw or a fill
hands out pitches is proved, and the database checks most of it again when it's saved. That rankings stay
sealed, and that the right rows are read and locked, is only tested. `stet prove --thorough` checks the
proofs, and `stet test --thorough --scripts` runs the tests, which can take half an hour.

### Proved

These rules are about the permits, menus and map that a draw or a fill is given. "Limits" and "After the
draw" say what can change later.

This is proved of the draw itself, in src/lottery.stet:

- Every entrant has exactly one turn, lowest ticket first. That a ticket is the SHA-256 described above
  is only tested.
- A pitch goes only to someone who ranked it, and who has an unrevoked permit on each of the seven days.
- No pitch goes to two vendors, and no two with the same menu key get neighboring pitches.
- A vendor whose permits cover the week is never told `no_permit`. They get the best pitch on their list
  that they could have at their turn. Only the replay of an old draw asks for a single permit.

This is proved of running a draw and replaying it, in src/draws.stet, src/entrants.stet and src/audits.stet:

- A draw picks one seed, of 32 random bytes, and changes nothing in the inputs that were gathered for it.
- Before it gathers them, it asks for the locks on the week, permits, menus and map, is told that entries
  have closed, and asks for old menu keys to be worked out again.
- Given the entries and permits, each entry makes one entrant, with its own ranking and menu key, and
  just that vendor's permits.
- The list of outcomes says what the draw decided, turn for turn.
- Inputs that are written as JSON read back the same.
- A replay draws again from the saved inputs. It `matches` just if their seed is the published one, and
  its outcomes are exactly those that were announced.

This is proved of menus, in src/menus.stet:

- Order and repeats never change a menu's key. That case, spaces and invisible characters don't either,
  and that different menus get different keys, are only tested.

This is proved of a fill, in src/filling.stet and src/streets.stet:

- A pitch is granted only if it's on offer and unheld, and only to someone who ranked it and has an
  unrevoked permit on each of the seven days.
- No pitch is granted twice, or beside the same menu key, whether that's a holder's or another grant's.
  Each place on the waiting list gets at most one pitch.
- A vendor whose permits cover the week gets the best pitch that they could have at their turn. So if
  someone behind them gets one that they prefer, their own menu was already sold beside it.
- Every release that succeeds runs a fill, and only the fill's own grants are sent to be saved. That all
  of them are is only tested.

This is proved of a repeat, in src/entries.stet:

- It answers with the week and the ranking of the entry that it found. It sends just that ranking to be
  saved, once, in the week that was asked for.
- It first runs the same check of the deadline as any entry. That the check refuses a closed week is only
  tested. So is that the entry is the caller's own last one, and isn't sealed from them.

The proofs don't cover the SQL, the code that gathers its rows for a draw or a fill, or retries. So it
isn't proved that the right rows are read, locked and saved, or that a request succeeds. That includes
saving the seed, inputs and outcomes that a draw really used, so **it's only tested that a real draw's
replay matches.** If the published seed or outcomes didn't agree with the saved inputs, the replay would
say so.

### Checked by the database on every write

These rules are in src/database.stet, and hold whichever route writes:

- Entries aren't changed by a transaction that began after the deadline, or once the week is drawn.
  While there are entries, the deadline only moves later, and only before it has passed.
- A week has one draw, which comes after its deadline and has an outcome for each entry. A draw and its
  outcomes are never changed or deleted.
- By the tables as they are when a draw is committed, each winner has an unrevoked permit on every day
  of the week, and nobody who has gets `no_permit`.
- By the same tables, a winner's pitch is on offer and in their ranking, and has no other winner. No
  two neighbors have the same menu key, or the very same menu.
- A recorded invitation is never deleted.
- A permit is only added or changed along with a row that has its old terms, its new ones, a clerk and a
  time. Neither a permit nor that row is ever deleted, and the row is never changed.
- A release or a grant is never changed or deleted, and a vendor has at most one of each in a week. A
  release names the pitch that they held.
- A grant goes to someone who was waiting, and has an unrevoked permit on every day of the week. Its
  pitch has no other holder, and no neighbor with the very same menu, or the same up-to-date key.

### Only tested

The tests in src/scenes run the real server beside Postgres, on a simulated network and clock. Several
send it random steps, and compare each answer with a plain market, which is a separate, simple version of
the rules in src/model.tests.

- **Rankings stay sealed.** One test plays a scene twice, with different open rankings. It calls every
  route as a clerk, an auditor, another vendor, the admin and a clerk who has taken over an account, and
  each has to be sent the same bytes both times. It doesn't compare how long replies take.
- **Moving a deadline unseals nothing.** A move is held up past the old deadline, and raced against it,
  while the office lists the entries or draws, or a new token reads or repeats one.
- **A repeat copies the caller's own last entry,** unless it's sealed from their token. A refused one
  changes nothing, and no week's entry changes with another's. Random entries, repeats and new tokens, in
  four weeks that close in any order, are compared with the plain market. Repeats are also tried in races,
  at the deadline, through crashes, and behind a draw or a release.
- **A draw reads and saves the right rows,** a new menu gets its key, a replay matches after things have
  changed, and the report is right. Three weeks of random changes are compared with the plain market.
- **A winner can't copy a neighbor's menu.** Random changes of menus and the map are compared with the
  plain market, and a menu is raced against other menus and against a draw.
- **The street, the waiting list and the changes are right,** and so a fill reads the right rows. Random
  releases and fills in two weeks are compared with the plain market, and each time the listed changes are
  applied to the outcomes and have to give the street. Releases and fills stop when the week is over.
- **A release and its fill happen together,** through crashes, and in races with other releases, fills
  and changes to permits, menus and the map. They hold up no reads, or other weeks' entries.
- **Requests that race end as if they had taken turns.** The tests try entries at the deadline, two draws
  at once, and a crash or a change to a permit, a menu or the map during a draw. The office's first list
  of a week's entries is final, and nothing is written with a token once it has ended.
- **A crowd holds up no entries,** whether it's of writes behind a draw, slow reads or one vendor's
  entries. slow/crowds.py also sends the built program crowds of 1,000. It has to be run by hand, since it
  takes minutes and needs an idle machine.
- **Invisible characters, full-width ones and capitals don't disguise a menu,** even in Turkish, or in a
  menu from an earlier release.
- **A change to a permit names the right clerk, and is timed on the right side of a draw or a fill,**
  whichever of them is held up. Edits that come at once are listed in order.
- **An `Idempotency-Key` belongs to its token.** Each write that takes one is retried, which has to do
  nothing, and is then sent under a new token, which has to carry it out. Keys that an earlier build saved
  for a token still count.
- **A clerk's unused invitations end with their token,** and no others do, over random resets and in races
  with the dismissal. The same resets check the list of invitations.
- **Each route lets in only the callers that it should,** and vendors can't reach each other's rows.
- **The built program agrees with a separate lottery in Python.** test/busy-week.py runs a busy week
  through two copies of it. Entries race the deadline, releases and repeats race each other, and every
  holder asks for the same menu.
