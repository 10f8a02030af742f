# Notes

## Open questions about the spec
- **How far may a modifier travel without a question?** In `bgr mr cola -on`, the cola can't take
  `-on`. It goes to the burger, with a note, because that's the only dish between the same commas
  that can take it. With two such dishes, or across a comma, the server is asked.
- **Can subgroups overlap?** They can't: `3 bgr mr (1 +ch) (1 +bac)` is three different burgers.
  Plates that no subgroup names get just the modifiers outside the parentheses.
- **Should an allergy be checked against the ingredients?** It isn't. The menu doesn't say what
  contains what, so `!dairy +ch` prints both, and the kitchen has to judge.

## Rules that must always hold
1. I get as many plates as I ordered: the subgroups and the rest add up to the quantity.
2. A dish never gets a modifier that the menu doesn't allow on it.
3. If my line is doubtful or lacks a required choice, I'm asked, and the kitchen gets nothing of it
   until I've answered.
4. An allergy is on the ticket of every station that works on that plate.
5. Plates are combined only if they're identical, allergies included.
6. The normalized line, typed in again, is the same order and raises no question.
