# Notes

## Open questions about the spec
- Should a move to an *earlier* dish between the same commas be asked about as a move? In
  `bgr mr cola -on !nut`, the server was already asked whose the allergy is, and that's still the
  one question. After "Only the cola", the allergy stays as answered, and `-on` moves with a note.
- Is the number in `!red-40` or `!omega-3` a quantity? "Leave it out" for the hyphen would shorten
  the allergy, so rule 4 comes first: it's asked about like `!sea bass`, and answer 3 makes it a
  number of plates. So is `!nut+5spice`. In `!nut+2 cola`, just the sign is questioned.
- Should a modifier in parentheses be asked about after a side that moves, as in
  `bgr mr cae sub sal (-crou)`? It is, since the ticket says "each modifier written after it".
- Should a sign right before a dish be questioned alone, like one before a number? In
  `bgr mr + cola`, "Leave it out" still drops the cola, against rule 1. It's among the reviews'
  findings that the ticket leaves as they are, so README.md gives it as a limit.

## Rules that must always hold
1. I get as many plates as I ordered: the subgroups and the rest add up to the quantity. Whatever I
   answer, I get every dish that I ordered, in its quantity.
2. A dish never gets a modifier that the menu doesn't allow on it.
3. If my line is doubtful or lacks a required choice, I'm asked, and the kitchen gets nothing of it
   until I've answered. That includes any doubt about whose an allergy is.
4. An allergy is on the ticket of every station that makes any part of that plate or its side, and a
   quoted one is there as I wrote it. No answer drops or shortens an allergy, and no move leaves one
   behind unasked. A plate with an allergy prints all of its entries, even for what's kept ready.
5. Plates are combined only if they're identical, sides and allergies included.
6. The normalized line, typed in again, is the same order and raises no question.
7. A side's modifier reaches the station that makes that side, and never lands on the dish, nor the
   dish's on the side. If it could be for either, I'm asked first, even if the side has moved to
   another dish. Naming the standard changes nothing, so that alone doesn't bring an entry for a
   side that's kept ready.
8. Whatever has to be made to order reaches the station that makes it.
9. On a menu with no `kept ready` line, no entry is left out.

## Other rules
- An allergy outside parentheses is for all of that dish's plates, and a subgroup can't take it
  back.
- The server is asked whose an allergy is if it follows no dish on a line with several, or if it
  follows several dishes with no comma between them, unless the earlier ones have it too. That
  includes one in a subgroup that has all of its dish's plates, as in `bgr mr cola (!nut)`.
- An allergy in any other subgroup is asked about if an earlier dish between the same commas has it
  on none of its plates. Answer 1 keeps it only where it's written, and answer 2 also puts it on
  every plate of each such dish. To pick one plate, the server retypes the line.
- No answer about an allergy takes it off a dish where it's clear, decides about a different
  allergy, or changes where a modifier goes. A dish that has been answered for isn't asked about
  again when a later one has the same allergy.
- An unknown bare word right after an allergy, or after an allergy and a comma, can't be left out.
  Nor can any word that a sign joins to one. That's so if it's quoted, or in parentheses or
  brackets. Answer 1 makes one allergy of the two, as typed, so `!nut oil` is "nut oil". Answer 2
  makes it a further allergy, as if it had its own `!`. Both drop the sign or the commas. Any other
  suggestions follow, and keep the commas. The brackets or parentheses may close before the comma,
  so in `2 bgr mr (1 !nut), kiwi`, answer 2 warns of kiwi on both burgers.
- The whole words of a name are its runs of letters and digits, so `egg` is one in "duck-egg".
- Quotes keep an allergy's words, but not their case or spacing.
- The normalized line writes an allergy by its code if it has one, and quotes it if it would
  otherwise be taken for a different one.
- A code that's both a dish and an option, such as `ff`, is a dish after a number or a comma. Right
  after a dish that still requires that choice, it's the option. After any other dish that offers
  it, the server is asked. That includes the options of the side that the dish has outside
  parentheses. Before square brackets, a code is never a dish. One that was read as a dish stays a
  dish when an answer supplies a choice or moves a side, and later questions show it as `1 ff`.
- A modifier that its dish doesn't allow moves without a question only if just one dish or side
  between the same commas can take it, as in `bgr mr cola -on`. It never crosses a comma without
  one.
- A modifier that follows no dish, as in `mr bgr`, is placed like one that its dish doesn't allow.
- A modifier inside parentheses never moves to another dish, except by the answer that it's for a
  side that moved, as in `bgr mr cae sub sal (-crou)`. It's then for that side on all of its plates.
- An ingredient's modifier that would change nothing is questioned, such as `+on` on a dish that has
  onion, and so are two for the same ingredient or choice, and one that every subgroup overrides.
- A subgroup needs a count, unless the dish's quantity is 1. Subgroups don't nest, and a comma alone
  doesn't start one: `(1 +ch, -on)` is one plate.
- Subgroups never overlap: `3 bgr mr (1 +ch) (1 +bac)` is three different burgers. Plates that no
  subgroup names get just the modifiers outside the parentheses.
- Allergies aren't checked against ingredients, so `!dairy +ch` prints both.
- A dish or a side *can take* a modifier if it allows it and, for an ingredient, would be changed by
  it. In a subgroup, that's judged after the modifiers outside the parentheses. Having been given
  the same modifier already doesn't count, so `bgr mr -tom sub sal -tom` is asked about.
- If a side is named both outside and inside parentheses, the last naming before a modifier says
  whether it had brackets. So in `2 bgr mr sub sal (1 sub sal [] -tom)`, `-tom` is the burger's.
- A side that has to move takes its brackets along, with one note. If it has none and comes before
  its dish, as in `sub sal bgr mr -tom`, that dish's modifiers count as written after it.
- An allergy that goes along with a modifier is put on all of the new dish's plates, even if it was
  on just some of the old one's. It isn't asked about again there, and no later answer takes it off.
  It decides nothing about any other dish.
- The server is asked before a side with an allergy in its brackets moves to a later dish, even if
  that dish has the allergy already.
- An answer about whose a modifier is decides that modifier alone. Sides are offered in the order of
  the dish's choices. Later questions show the decision as `<-tom>` for the dish, or
  `<-tom for sal>`, which can't be typed.
- A modifier after a side that moved is also asked about before it goes to a different side. If
  several sides moved, they're offered in the order that they were written.
- A side that's chosen by an answer doesn't put the modifiers that came before it in doubt.
- An answer that moves a side or leaves it out does the same to the modifiers in its brackets. An
  allergy in them stays where it was written, and also goes along with a side that's moved.
- Commas inside square brackets are ignored. Misplaced brackets have to be retyped, and an unknown
  word right before brackets can't be left out.
- A note or a question calls a side by its name, with no count: "the fries".
- A misspelled code is never corrected without a question.
- An unknown word that begins the line or follows a comma is also offered each dish that has it as a
  whole word of its name, after the other suggestions.
- Outside parentheses, an unknown bare word can't be left out if a modifier, an option or a subgroup
  follows it before the next dish or comma. A code such as `ff` counts as an option there if an
  earlier dish between the same commas offers it. Suggestions remain. With none, the order isn't
  sent, and the server is told to retype it.
- A line's first doubt is reported alone. Once there's none, all of its missing choices are listed.
- Identical plates are combined within a line, and never across lines. The sides of different plates
  stay apart on a ticket.
- `kept ready` is read like `comes with`, so commas may come between its codes. A code may be there
  twice. It's for that choice's option alone, and not for another option, an ingredient or a dish
  with the same code.
- An option of a side's choice that's kept ready at a third station prints no entry there, even if
  the side is made to order. A standard part that isn't kept ready prints its entry there, even if
  the side is kept ready.
- Dishes are printed in the menu's order, and a dish's largest portion comes first.
- The sentence says what's added before anything that starts with "no", such as "no side".
- Case doesn't matter, and `;` is a comma. A code is a letter and then letters or digits, and can't
  be `no`, `add`, `extra` or `sub`.
- Quantities have no limit, except that a line's plates have to add up to a 64-bit integer.
