# Notes

## What must always hold

"I" am a vendor, as the service knows me by my token. README.md's limits say what a clerk can do by
misusing my account, and when my own repeat shows my ranking early.

1. Nobody but me sees my ranking until entries close for good, not even whoever hands out the tokens,
   and even if the deadline is moved at the last instant.
2. Once entries close, nobody can add, change or withdraw one.
3. Whatever comes at once, a draw or a fill gives a pitch only to someone who has an unrevoked permit on
   every day of the week. It never gives anyone a second pitch that week, or a pitch whose holder hasn't
   been released.
4. No draw, fill or change of menu puts identical menus side by side, even if that leaves a pitch empty,
   and whatever comes at once.
5. At my turn in a draw or a fill, I get the best pitch on my list that I could have, so nobody behind me
   gets one that I could have had and would have preferred. If my permits cover the week, I'm never told
   `no_permit`.
6. A week is drawn once. Every draw, old or new, replays to exactly its original result, whatever has
   changed since.
7. The draw's outcomes, with the listed changes applied in order, give exactly the holders on the
   street. A listed change is never altered or removed.
8. A repeat enters exactly the ranking that it answers with, and that ranking was my own. One that's
   refused changes nothing.
9. Changing or withdrawing one week's entry never changes another week's.
10. A write that's answered with success was done, by that request or by an earlier one with the same
    token and key.
11. No permit changes without a row that says who changed it, when, and from what. That row is never
    altered or removed, and its time shows truly whether it came before or after a draw or a grant.

## Other rules

### Tokens and keys

- Invitations and tokens don't expire. When a token ends, a vendor's entries still count, and so do the
  tokens that were made from a clerk's invitations.
- Ending or replacing a token waits for the writes that are already using it, and refuses new ones.
- An invitation from before they were recorded isn't listed, and no clerk's dismissal ends it.
- Entries and repeats share one set of `Idempotency-Key`s, and all other writes another, withdrawals
  included. A key that an earlier release kept for a whole account counts as new.
- Under a used key, an entry is a retry if it has the same week and ranking, and a repeat if it has the
  same week. Any other write has to have the very same method, URL and body.

### Deadlines and entries

- A deadline has to be in the future, and no later than the end of the week's Monday in UTC. A week that
  has no entries and hasn't been drawn can be given a new one even after the old one has passed.
- A later deadline counts only if the database saves it before the old one passes. While that's being
  committed, the week may look `closed` and refuse an entry, and then be open again.
- A change to an entry counts if the database began to save it before the deadline. The draw and the
  office's list of entries wait for those.
- A vendor needs a menu to enter, but not a permit. Their ranking may name a pitch that's off offer.
- While entries are open, a ranking is shown only to the token that entered it. A vendor who gets a new
  token can replace the entry, but can't read it until entries close.
- Vendors never see each other's rankings, even after the draw. A refused menu, or `same_as_neighbor` on
  their row of the street, only tells them that some neighbor sells it.

### Draws and fills

- A draw goes by the permits, menus and map as they are when it's run, and not as they were at the
  deadline.
- While a draw, a release or a fill is running, a change to a permit, a menu or the map, or a new vendor,
  waits for it, and so comes after it.
- A week's releases and fills take turns. One that's still waiting for its turn when Sunday ends gets
  `week_over`.
- A draw's `drawn_at` is when it was saved, and not when it was asked for. It, and the times of grants
  and of changes to permits, go by the database's clock.
- The street shows `no_permit` if any of that week's seven days lacks a permit, even a day that's past.
- A new pitch is on offer unless the clerk says otherwise. Pitches are never deleted.

### The report

- A loss is a drawn week that a vendor entered and got no pitch in, from the draw or a fill, even for
  want of a permit. Being released changes neither their losses nor their wins.
- Vendors with no losses are left out, and with `never_won=true` so is anyone who has ever got a pitch.
  The newer vendor comes first in a tie. Without `on`, a permit has to be valid today, in UTC.

### Queues

- At a time, each copy of the service runs two entries, repeats or withdrawals for each vendor, four other
  writes, two reads of a replay or a draw's inputs, and four other reads. A request that has waited 20 s
  for its turn gets 503 `busy`.
