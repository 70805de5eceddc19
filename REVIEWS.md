# Reviews

## 2027-01-07, at f7bbced

One bug was found, and it's a small one.

### Bug: a Turkish menu in capitals stands beside the same menu in small letters

- **Input:** Pitches 1 and 2 are neighbors. Ann's menu is `["Balık ekmek"]`, and Bo's is
  `["BALIK EKMEK"]`. Both have permits. Ann ranks `[1]`, Bo ranks `[2]`, and a clerk runs the draw.
- **Right answer:** Whoever has the second turn gets `nothing_left`. SPEC.md says that identical menus
  never end up side by side, and README.md that menus are identical whatever their case. Bo's is just
  Ann's in capitals, by Turkish rules and by Unicode's default ones.
- **What it did:** Both won, and the street showed no `problems` for either. The same happened with
  `"Tavuk şiş"` and `"TAVUK ŞİŞ"`, and with `"İskender"` and `"iskender"`. After a draw, a holder beside
  `"Balık ekmek"` was refused `"balık ekmek"` with 409, but got 204 for `"BALIK EKMEK"`.

### For the owner to decide

README.md or NOTES.md allows each of these, so they aren't counted as bugs. Each was tried, and could
hurt someone.

1. **A clerk can steer a fill and leave no trace.** A clerk revoked the permit of the first vendor on the
   list, released a holder, and restored the permit. The second on the list got the pitch. No route
   shows that the permit was ever revoked, and the replay still matches.
2. **A clerk can plant a ranking, and a repeat carries it on.** A clerk used Bo's invitation, replaced his
   `[2, 1]` with `[4]`, and invited him again. Bo couldn't read the entry before it closed, and his
   repeat then entered `[4]`, which was never his own (rule 11). He does see that his token ended, the
   invitations, and the repeat's answer.
3. **A clerk who passes on a token, in place of the invitation, can read that vendor's open rankings,**
   even once dismissed (rule 1). A vendor can't replace their own token.
4. **A repeat can unseal an open ranking.** Ann repeated an open week's entry in a later week that closed
   sooner. The office read the copy while the original was still sealed, though nothing marks it as a
   copy. The server's log also shows a repeat, which tells its reader that a ranking is the last one.
5. **Nearly identical menus stand side by side.** `"Shepherd's pie"` stood beside `"Shepherd’s pie"`, which
   is how many phones type it, and `"γύρος"` beside `"ΓΥΡΟΣ"`, its usual form in capitals. A vendor can
   also dodge the rule on purpose, with `"Tea."`, an extra item `"."`, or a Cyrillic "е".
6. **A mistyped deadline can't be put right** once one vendor has entered (409). If it's too early, the
   rest miss that week.
7. **A week ends at midnight in UTC,** which is Sunday afternoon in some cities. After that, a release
   got `week_over`, and a holder could copy their neighbor's menu. A clerk could also still draw a week
   that was over, and hand out pitches that nobody can use.
8. **Later changes leave holders in place.** A corrected map left identical menus side by side, and a
   winner whose permit was revoked kept the pitch. The street does list both as `problems`.
9. **One vendor can fill the disk.** Repeats of 500 pitches, each with a new key, took 8 MB in 10 s.
   Another vendor's entries weren't slowed.

### What else was tried, and held

All of it ran against the built program on Postgres, except README.md's example, which used `stet run`.

- **Strangers:** 25 requests, each with no token, a wrong one, an invitation, a vendor's and an
  auditor's. A clerk who took over an account couldn't read or repeat its open ranking.
- **Odd input:** NULs, quotes, braces and the largest menus; the years 0, 1 and 9999; bad ids, patches
  and pages; and keys that were retried or reused. About 7,000 letters and symbols were compared with
  their capital, small and decomposed forms, and only the dotless i (and its italic form) differed.
- **Races and restarts:** 24 callers sent about 60,000 requests of mixed kinds to two copies, through six
  deadlines and draws. One copy was killed five times, the database's connections were cut four times,
  and lost replies were retried under their keys. The entries and releases were just those that were
  confirmed, and no street broke a rule. The replays, changes, waiting lists and report all agreed.
- **Slow callers:** 40 half-sent entries held up nobody, and were refused when they ended too late.
- **Size:** 25,000 vendors who each ranked 500 pitches were drawn in 9 s, and replayed in 1 s. With
  10,000 vendors, ten weeks of history slowed nothing. Both had their entries loaded by SQL.
