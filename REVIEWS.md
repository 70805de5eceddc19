# Reviews

## 2027-01-07, at f7bbced

One bug was found, and it's a small one.

### Bug: a Turkish menu in capitals stands beside the same menu in small letters

- **Input:** Pitches 1 and 2 are neighbors. Ann's menu is `["Balık ekmek"]`, and Bo's is
  `["BALIK EKMEK"]`. Both have permits. Ann ranks `[1]`, Bo ranks `[2]`, and a clerk runs the draw.
- **Right answer:** Whoever has the second turn gets `nothing_left`. SPEC.md says that identical menus
  never end up side by side, and README.md that menus are identical whatever their case. Bo's is just
  Ann's in capitals, by Turkish rules and by Unicode's default ones.
- **What it did:** Both won, and the street showed no `problems` for either. The same happened with
  `"Tavuk şiş"` and `"TAVUK ŞİŞ"`, and with `"İskender"` and `"iskender"`. After a draw, a holder beside
  `"Balık ekmek"` was refused `"balık ekmek"` with 409, but got 204 for `"BALIK EKMEK"`.

### For the owner to decide

README.md or NOTES.md allows each of these, so they aren't counted as bugs. Each was tried, and could
hurt someone.

1. **A clerk can steer a fill and leave no trace.** A clerk revoked the permit of the first vendor on the
   list, released a holder, and restored the permit. The second on the list got the pitch. No route
   shows that the permit was ever revoked, and the replay still matches.
2. **A clerk can plant a ranking, and a repeat carries it on.** A clerk used Bo's invitation, replaced his
   `[2, 1]` with `[4]`, and invited him again. Bo couldn't read the entry before it closed, and his
   repeat then entered `[4]`, which was never his own (rule 11). He does see that his token ended, the
   invitations, and the repeat's answer.
3. **A clerk who passes on a token, in place of the invitation, can read that vendor's open rankings,**
   even once dismissed (rule 1). A vendor can't replace their own token.
4. **A repeat can unseal an open ranking.** Ann repeated an open week's entry in a later week that closed
   sooner. The office read the copy while the original was still sealed, though nothing marks it as a
   copy. The server's log also shows a repeat, which tells its reader that a ranking is the last one.
5. **Nearly identical menus stand side by side.** `"Shepherd's pie"` stood beside `"Shepherd’s pie"`, which
   is how many phones type it, and `"γύρος"` beside `"ΓΥΡΟΣ"`, its usual form in capitals. A vendor can
   also dodge the rule on purpose, with `"Tea."`, an extra item `"."`, or a Cyrillic "е".
6. **A mistyped deadline can't be put right** once one vendor has entered (409). If it's too early, the
   rest miss that week.
7. **A week ends at midnight in UTC,** which is Sunday afternoon in some cities. After that, a release
   got `week_over`, and a holder could copy their neighbor's menu. A clerk could also still draw a week
   that was over, and hand out pitches that nobody can use.
8. **Later changes leave holders in place.** A corrected map left identical menus side by side, and a
   winner whose permit was revoked kept the pitch. The street does list both as `problems`.
9. **One vendor can fill the disk.** Repeats of 500 pitches, each with a new key, took 8 MB in 10 s.
   Another vendor's entries weren't slowed.

### What else was tried, and held

All of it ran against the built program on Postgres, except README.md's example, which used `stet run`.

- **Strangers:** 25 requests, each with no token, a wrong one, an invitation, a vendor's and an
  auditor's. A clerk who took over an account couldn't read or repeat its open ranking.
- **Odd input:** NULs, quotes, braces and the largest menus; the years 0, 1 and 9999; bad ids, patches
  and pages; and keys that were retried or reused. About 7,000 letters and symbols were compared with
  their capital, small and decomposed forms, and only the dotless i (and its italic form) differed.
- **Races and restarts:** 24 callers sent about 60,000 requests of mixed kinds to two copies, through six
  deadlines and draws. One copy was killed five times, the database's connections were cut four times,
  and lost replies were retried under their keys. The entries and releases were just those that were
  confirmed, and no street broke a rule. The replays, changes, waiting lists and report all agreed.
- **Slow callers:** 40 half-sent entries held up nobody, and were refused when they ended too late.
- **Size:** 25,000 vendors who each ranked 500 pitches were drawn in 9 s, and replayed in 1 s. With
  10,000 vendors, ten weeks of history slowed nothing. Both had their entries loaded by SQL.

## 2027-01-07, at f91bbe9

This one looked where the review above didn't. It found one bug, which needs an unusual load. The code
hasn't changed, so the Turkish bug above is still open too.

### Bug: a crowd of writes behind a draw makes another week's entries miss their deadline

- **Input:** Start a copy, and send it no entries yet, as after a restart. Week A has closed, with 10,000
  entries of 500 pitches (loaded by SQL), so its draw takes about 5 s. Week B closes in 3 s. A clerk
  draws A. After 0.3 s, one vendor sends `PUT /me/menu` on 700 connections at once. Half a second later,
  with 2 s to spare, 20 other vendors each send `PUT /weeks/B/entry`.
- **Right answer:** All 20 get 204 at once. NOTES.md says that during a draw "reads and other weeks'
  entries go on, however many are waiting", and README.md that a crowd of writes holds up no entries.
- **What it did:** 17 to 19 of them waited until the draw was over, and then got 409 `entries_closed`, so
  those vendors missed the week. That happened in all seven runs, with 700 writes from one vendor, or one
  each from 550 or 700 vendors. With 450 it didn't.
- **On a copy that had already served entries,** it didn't happen in ten draws with 700 to 2,500 writes
  waiting. But with the draw's table locks held for 8 s from psql, an entry waited 8 s behind 1,500
  writes, and `GET /me` waited 9 s behind 3,000.

The server's log said that requests were being delayed, so this is close to the library's way of holding
off callers. It's counted because NOTES.md rules it out, and one vendor can do it to the rest.

### For the owner to decide

These go on from the nine above. Each was tried, and none is counted as a bug.

10. **A clerk can pick the winner of the draw itself.** Four vendors ranked one pitch, which the office
    can see once entries close. A clerk moved three of their permits to 2030, drew, and moved them back.
    The fourth won, and the replay matches. The inputs show the three with no permits, and no route shows
    that those were changed, or by whom, so it looks just as if they had been issued late.
11. **An auditor's replays can hold up entries.** With 20 or 52 replays of large draws at once, an entry
    waited over a second. One that waits past its deadline is refused.
12. **Many releases at once are mostly refused, and hold up the office.** Of 100 holders in a week with
    10,000 entries of 500 pitches, 63 got 503 `busy`, and kept their pitches. Revoking a permit and ending
    a token each took 15 s meanwhile.
13. **An invitation ignores its `Idempotency-Key`,** though README.md says that a write may have one. A
    clerk's retry ended the token that the vendor had just made, which seals their open entries from them.
14. **A withdrawal's key outlives its token, unlike an entry's.** Ann entered under key `1` and withdrew
    under key `2`. With a new token she did the same again, as an app that counts from 1 would. Both got
    204, but she was still entered.
15. **Restoring a backup undoes what came after it, with no warning.** A dismissed clerk's token worked
    again, and a week that had been drawn was drawn again with a new seed. README.md doesn't mention
    backups.
16. **An auditor can't tell who a clerk is.** A draw, a change and an invitation give only the clerk's id,
    and `GET /accounts` is 403 for an auditor. Nor is it listed when the admin takes over a clerk's account.

### What else was tried, and held

All of it ran against the built program on Postgres.

- **Upgrades:** The first release (2ea7e52) made a drawn week, open entries, and menus with old keys and
  blank items. Two of today's copies took them over. The replay and inputs were the same, and fills,
  repeats and two draws at once went by today's rules. That build and 789027a then refused to start. An
  entry's key didn't carry over from the first release, so its retry replaced a later entry.
- **Backups:** After `pg_dump` and `pg_restore`, three replays and a street were the same.
- **Five years of history,** loaded by SQL, with 5,000 vendors and 1.3 million outcomes: a draw took 2 s,
  and a release, a repeat, a menu or a page of a week's lists or the report took under 0.4 s. The report's
  pages had each vendor once, in order.
- **A draw that goes wrong:** One whose clerk hung up was saved once. When a copy froze during one, entries
  went on at the other copy, which drew the week about a minute later. Both replays matched.
- **Races:** In 300 races on two copies between a week's first entry and an earlier deadline, the entry was
  always kept, and was only unsealed if the new deadline was accepted. A vendor who sent 3,000 repeats at
  once was shut out as soon as their token was ended.
- **Odd requests:** unknown and doubled fields, a seed sent with a draw, HEAD, deadlines with offsets, leap
  seconds or no zone, one key used for two weeks or two vendors, the item `NULL`, and menus that NFKC makes
  18 times as long.
