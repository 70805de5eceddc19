# Notes

## Open questions about the spec

- Does an entry have to be answered within a second even when the 1,000 waiting requests are other
  vendors' entries? For now they're served in order, at about 500 a second on four cores, so the last of
  such a rush waits about 2 s, and is refused if the deadline passes first.

## What must always hold

1. Nobody but me sees my ranking until entries close for good, not even whoever hands out the tokens,
   and even if the deadline is moved at the last instant.
2. Once entries close, nobody can add, change or withdraw one.
3. A pitch goes only to someone who has an unrevoked permit on every day of the week, and nobody who
   has is told `no_permit`.
4. Two vendors with identical menus never get pitches side by side, even if that leaves one empty.
5. Nobody else gets my pitch until I'm released, and I get the best one on my list that I could have
   when my turn came.
6. A week is drawn once. Every draw, old or new, replays to exactly its original result, whatever has
   changed since.
7. No change of menu puts me beside an identical menu while I hold my pitch, even if two changes, or a
   change and a draw or a fill, come at once.
8. A fill never gives someone behind me on the waiting list a pitch that I could have had and would
   have preferred.
9. No fill leaves a pitch with two holders or a vendor with two pitches in a week, grants a pitch
   without permits for the whole week, or puts identical menus side by side, whatever comes at once.
10. The draw's outcomes, with the listed changes applied in order, give exactly the holders on the
    street. A listed change is never altered or removed.
11. A repeat enters exactly the ranking that it answers with, and that ranking was my own.
12. Changing or withdrawing one week's entry never changes another week's.
13. A repeat that's refused changes nothing.
14. A write that's answered with success was done, by that request or by an earlier one with the same
    token and key.
15. No permit changes without a row that says who changed it, when, and from what. That row is never
    altered or removed, and its time shows truly whether it came before or after a draw or a grant.

## Other rules

- The admin only manages accounts, and can't read or do anything else.
- While entries are open, a ranking is shown only to the token that entered it. A vendor who gets a new
  token keeps the entry and can replace it, but can't read or repeat it until entries close.
- An `Idempotency-Key` belongs to the token that sent it, even the admin's, so under a new token it counts
  as new. So does one that an earlier release kept for a whole account. Entries and repeats share one set
  of keys, and all other writes another. Making or exchanging an invitation ignores its key.
- A repeat that's retried under its key gets its first answer, and copies nothing again.
- A repeated entry is unsealed when its own week closes, even if the week that it came from closes
  later. Nothing in the office's list says that it was a repeat.
- Ending or replacing a token waits for the writes that are already using it, and refuses new ones.
  So nothing is written with a token after the office has been told that it ended.
- Invitations and tokens don't expire. Ending a vendor's token doesn't withdraw their entries.
- A clerk may reset a vendor's token, even while they have an open entry. A clerk who uses that
  invitation themselves can replace or withdraw the entry, or release the vendor with no `clerk_id`, so
  the list of invitations says who made it.
- When a clerk's token is ended or replaced, their unused invitations get 401 for good. Tokens that were
  already made from their invitations go on working.
- An invitation from before they were recorded isn't listed, and no clerk's dismissal ends it.
- Vendors never see each other's rankings, menus or outcomes, even after the draw. A refused menu, or
  `same_as_neighbor` on their row of the street, only tells them that some neighbor sells it.
- A deadline has to be in the future, and no later than the end of the week's Monday in UTC. It can be
  changed, even after it has passed, as long as the week has no entries and hasn't been drawn. With
  entries it can only move later, and only if the database saves that before it passes.
- While a last-instant move is being committed, the week may look `closed` and refuse an entry, and then
  be open again. Anything that would show a ranking waits for the move.
- A change to an entry counts if the database began to save it before the deadline. The draw and the
  office's list of entries wait for those, so what they show is final.
- A vendor needs a menu to enter, but not a permit. Permits, menus and the map count as they are when
  the draw is run, and not as they were at the deadline.
- While a draw, a release or a fill is running, a change to a permit, a menu or the map, or a new vendor,
  waits for it, and so comes after it. Reads and other weeks' entries go on.
- At a time, each copy of the service runs two entries, repeats or withdrawals for each vendor, four other
  writes, two reads of a replay or a draw's inputs, and four other reads. A request that has waited 20 s
  for its turn gets 503 `busy`, and isn't done.
- A ranking may name a pitch that's off offer, which the draw skips. A new pitch is on offer unless the
  clerk says otherwise. Pitches and permits are never deleted.
- The service alone picks the seed. A clerk can read the rankings by then, and could otherwise try seeds
  until a friend won.
- A draw's `drawn_at` is when it was saved, and not when it was asked for. It, and the times of grants
  and of changes to permits, go by the database's clock.
- The list of changes to permits shows a vendor the name of the clerk who made each of theirs.
- A draw doesn't run by itself, and a clerk may run it late.
- Revoking a permit or taking a pitch off offer after the draw leaves the result as it was, so the
  winner holds the pitch until they're released.
- A week's releases and fills take turns. One that's still waiting for its turn when Sunday ends gets
  `week_over`.
- The street shows `no_permit` if any of that week's seven days lacks a permit, even a day that's past.
- A vendor gets at most one pitch a week, and past wins and losses don't change their chances.
- The report counts the drawn weeks that a vendor entered and got no pitch in, from the draw or a
  fill, even if they won in other weeks. `never_won=true` leaves out anyone who has ever got one. Being
  released changes neither count.
- In the report, a week that was lost for want of a permit counts as a loss, "today" is in UTC, vendors
  with no losses are left out, and the newer vendor comes first in a tie.
