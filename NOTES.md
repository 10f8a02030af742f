# Notes

## Rules that must always hold
Where a rule has an exception, it points to the [limits] in README.md.

1. I get as many plates as I ordered: the subgroups and the rest add up to the quantity. Whatever I
   answer, I get every dish that I ordered, in its quantity. The exceptions are the [limits] on
   answers, such as `bgr mr + cola`, where `+ cola` is read as a modifier and "Leave it out" drops
   it.
2. A dish never gets a modifier that the menu doesn't allow on it.
3. If my line is doubtful or lacks a required choice, I'm asked, and the kitchen gets nothing of it
   until I've answered. That includes any doubt about whose an allergy is. The [limits] give the
   doubts that aren't raised, such as in `cola !nut bgr mr`.
4. An allergy is on the ticket of every station that makes any part of that plate or its side, even
   a part that's kept ready, and a quoted one is there as I wrote it. No move leaves an allergy
   behind unasked. No answer drops or shortens one, or takes it off a dish where it's clear, except
   after "ask one at a time", which is among the [limits].
5. Plates are combined only if they're identical, sides and allergies included.
6. The normalized line, typed in again, is the same order and raises no question.
7. A side's modifier reaches the station that makes that side, and never lands on the dish, nor the
   dish's on the side. If it could be for either, I'm asked first, even if the side has moved to
   another dish. The [limits] have two exceptions: `bgr mr (sub sal) -tom`, and an answer that
   leaves out or replaces a side that has no brackets.
8. Whatever has to be made to order reaches the station that makes it, so an entry is left out only
   for what the menu lists as kept ready. Naming the standard changes nothing, so that alone doesn't
   bring an entry for a side that's kept ready.

## Other rules

### Words and numbers
- Case doesn't matter, and `;` is a comma. Commas inside square brackets are ignored.
- A code is a letter and then letters or digits, and can't be `no`, `add`, `extra` or `sub`.
- The whole words of a name are its runs of letters and digits, so `egg` is one in "duck-egg".
- Quantities have no limit, except that a line's plates have to add up to a 64-bit integer.
- A subgroup needs a count, unless the dish's quantity is 1. Subgroups don't nest, and a comma alone
  doesn't start one: `(1 +ch, -on)` is one plate. Nor do they overlap: `3 bgr mr (1 +ch) (1 +bac)`
  is three different burgers.
- A code that's both a dish and an option, such as `ff`, is a dish after a number or a comma. Right
  after a dish that still requires that choice, it's the option. After any other dish that offers
  it, the server is asked. That includes the options of the side that the dish has outside
  parentheses. One that was read as a dish stays a dish when an answer supplies a choice or moves a
  side, and later questions show it as `1 ff`.

### Questions
- A line's first doubt is reported alone. Once there's none, all of its missing choices are listed.
- A note or a question calls a side by its name, with no count: "the fries".
- Misplaced brackets have to be retyped.
- A misspelled code is never corrected without a question. An unknown word that begins the line or
  follows a comma is also offered each dish that has it as a whole word of its name, after the other
  suggestions.
- An unknown word can't be left out if brackets follow it. Outside parentheses, a bare one also
  can't if a modifier, an option or a subgroup follows it before the next dish or comma. A code such
  as `ff` counts as an option there if an earlier dish between the same commas offers it, but an
  ingredient with no sign doesn't count (`bgr mr pizza mush`, in the [limits]). Suggestions remain.
  With none, the order isn't sent, and the server is told to retype it.

### Modifiers
- A dish or a side *can take* a modifier if it allows it and, for an ingredient, would be changed by
  it. In a subgroup, that's judged after the modifiers outside the parentheses. Having been given
  the same modifier already doesn't count, so `bgr mr -tom sub sal -tom` is asked about.
- An ingredient's modifier that would change nothing is questioned, such as `+on` on a dish that has
  onion, and so are two for the same ingredient or choice, even if they're alike, and one that every
  subgroup overrides.
- A modifier that follows no dish, as in `mr bgr`, is placed like one that its dish doesn't allow.
- An answer about whose a modifier is decides that modifier alone. A dish's sides are offered in the
  order of its choices, and sides that moved in the order that they were written.

### Sides
- If a side is named both outside and inside parentheses, the last naming before a modifier says
  whether it had brackets. So in `2 bgr mr sub sal (1 sub sal [] -tom)`, `-tom` is the burger's.
- A side that moves takes the modifiers in its brackets along, with one note unless an answer moved
  it. An answer that leaves it out drops them too. If it has no brackets and comes before its dish,
  as in `sub sal bgr mr -tom`, that dish's modifiers count as written after it.
- A modifier that follows a side that has moved, and that the side can take, is asked about before
  it goes to a dish or to a different side. That's so even in parentheses, as in
  `bgr mr cae sub sal (-crou)`. The answer that it's the side's is the only way for a modifier in
  parentheses to reach another dish, and it's then for that side on all of its plates.
- A side that's chosen by an answer doesn't put in doubt the modifiers before it that its dish took.
  But one that had to move is asked about if the new side can take it too: in `bgr mr stk mr -tom`,
  answering `sal` brings a question about `-tom`.

### An allergy's name
- Quotes keep an allergy's words, but not their case or spacing. The normalized line writes an
  allergy by its code if it has one, and quotes it if it would otherwise be taken for a different
  one.
- A word that may be more of an allergy, as in `!sea bass`, `!nut, kiwi` or `!nut+mush`, can't be
  left out, even if the allergy is quoted, or in parentheses or brackets. Answer 1 makes one allergy
  of the two, as typed, so `!nut oil` is "nut oil". Answer 2 makes it a further allergy, as if it
  had its own `!`. Both drop the sign or the commas. Any other suggestions follow, and keep the
  commas. The brackets or parentheses may close before the comma, so in `2 bgr mr (1 !nut), kiwi`,
  answer 2 warns of kiwi on both burgers.
- The number in `!red-40` or `!omega-3` is asked about in the same way, and so is `!nut+5spice`,
  since leaving out the sign would shorten the allergy. Answer 3 makes it a number of plates. In
  `!nut+2 cola`, just the sign is questioned.

### Whose an allergy is
- An allergy outside parentheses is for all of that dish's plates, and a subgroup can't take it
  back.
- The server is asked whose an allergy is if it follows no dish on a line with several, or if it
  follows several dishes with no comma between them, unless the earlier ones have it too. That
  includes one in a subgroup that has all of its dish's plates, as in `bgr mr cola (!nut)`.
- An allergy in any other subgroup is asked about if an earlier dish between the same commas has it
  on none of its plates. Answer 1 keeps it only where it's written, and answer 2 also puts it on
  every plate of each such dish. To pick one plate, the server retypes the line.
- No answer about an allergy decides about a different allergy, or changes where a modifier goes. A
  dish that has been answered for isn't asked about again when a later one has the same allergy.
- When a modifier moves to an *earlier* dish between the same commas, as in `bgr mr cola -on !nut`,
  the one question is whose the allergy is. After "Only the cola", `-on` moves with a note.
- An allergy that goes along with a modifier is put on all of the new dish's plates, even if it was
  on just some of the old one's. It isn't asked about again there, and no later answer takes it off.
  It decides nothing about any other dish.
- An allergy in a side's brackets stays where it was written if an answer moves the side or leaves
  it out, and also goes along with a side that's moved. The server is asked before such a side moves
  to a later dish, even if that dish has the allergy already.

### Tickets and the sentence
- Identical plates are combined within a line, and never across lines. The sides of different plates
  stay apart on a ticket.
- Dishes are printed in the menu's order, and a dish's largest portion comes first.
- The sentence says what's added before anything that starts with "no", such as "no side".
- `kept ready` is read like `comes with`, so commas may come between its codes. A code may be there
  twice. It's for that choice's option alone, and not for another option, an ingredient or a dish
  with the same code.
- An option of a side's choice that's kept ready at a third station prints no entry there, even if
  the side is made to order. A standard part that isn't kept ready prints its entry there, even if
  the side is kept ready.

[limits]: README.md#limits
