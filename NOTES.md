# Notes

## Open questions about the spec

- **Do two permits that meet midweek cover the week?** For now, no: one permit has to run from Monday
  to Sunday. A clerk who renews a permit can extend its last day.
- **What does "most often without winning" count?** For now, the drawn weeks that a vendor entered and
  got no pitch in, even if they won in other weeks. `never_won=true` gives the stricter reading.
- **May a clerk choose the seed?** For now, no. A clerk can read the rankings by then, and could try
  seeds until a friend won. The service picks it as it draws, and a week is drawn once.
- **What if a permit, a menu or the map changes after the draw?** For now, the result stands. A winner
  whose permit is revoked, or who copies a neighbor's menu, keeps the pitch in the record, and the
  office has to deal with that on the street.

## What must always hold

1. Nobody but me sees my ranking until entries close, not even whoever hands out the tokens.
2. Once entries close, nobody can add, change or withdraw one.
3. A pitch goes only to someone whose permit covers the whole week.
4. Two vendors with identical menus never get pitches side by side, even if that leaves one empty.
5. Nobody else gets my pitch, and I get the best one on my list that I could have when my turn came.
6. A week is drawn once, and replaying it gives exactly the original result, whatever has changed since.
