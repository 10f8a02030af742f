# Server Order Shorthand

Expands a server's order codes into a ticket for each kitchen station, a sentence to read back and
a normalized order line. It asks about anything that's missing or doubtful.

Build it with `stet build -o out/shorthand`, and try it with the sample menu:

    $ out/shorthand diner.menu '3 bgr mr -on (1 +ch sub sal !nut)'
    == GRILL =======================
    A  2 x BURGER
         medium rare
         fries (from Fryer)
         NO onion
    B  1 x BURGER
         *** ALLERGY: NUTS ***
         medium rare
         SUB salad for fries (from Pantry)
         salad: vinaigrette
         NO onion
         ADD cheese

    == FRYER =======================
    A  2 x FRIES
         for burger (Grill)

    == PANTRY ======================
    B  1 x SALAD
         *** ALLERGY: NUTS ***
         salad: vinaigrette
         for burger (Grill)

    Read back: Three burgers medium rare with no onion, one of them with cheese and salad instead of fries (allergy to nuts).
    Order: 3 bgr mr -on (1 +ch sub sal !nut)

The letters let the stations match up the parts of a plate. With no order, `out/shorthand diner.menu`
reads one from each line of standard input. All that follows the menu is the order, even `-h`,
except for `--ask` and `--`.

At a terminal, it asks its questions one at a time: type the code or number beside an answer, or
just Enter to cancel the order. Otherwise it prints the questions and goes on to the next line,
unless `--ask` tells it to read the answers too. Questions go to standard error, and an order with
an open question prints no tickets.

It exits with 0 if every order was printed, 1 if one wasn't, 2 if the arguments, the menu or the
input can't be used, and 3 if the output can't be written.

## The shorthand

| Write | For |
|-|-|
| `bgr`, `3 bgr` | one burger, or three |
| `mr` | an option of a choice, here medium rare |
| `sub sal` | an option in place of the standard one |
| `sub sal [ranch -tom]` | a side, with modifiers for it alone |
| `-on`, `no on` | no onion |
| `+ch`, `add ch` | with cheese |
| `++pk`, `extra pk` | extra pickles |
| `!nut`, `!on`, `!kiwi`, `!"sea bass"` | an allergy, which needn't be on the menu |
| `(1 +ch) (2 wd)`, `(1 +ch, 2 wd)` | subgroups, which add to or override what's outside the parentheses |
| `,` | the end of a dish, which no modifier crosses without a question |
| `#12` | the table |

A modifier belongs to the dish that it follows. If that dish doesn't allow it, and just one other
between the same commas can take it, it goes there with a note. Otherwise you're asked. A
modifier's sign or word right before a number, as in `#12 - 3 bgr mr`, is questioned, and leaving it
out keeps the number.

An allergy in quotes is printed as it's written. Without quotes, a code in `[allergies]` is expanded.
So is an ingredient's code, unless it's a whole word of the ingredient's name: `!on` is ONION, but
with `egg = fried egg`, `!egg` is EGG. Anything else stays as it's typed, even an option's code.

**Where an ingredient's name says too little, use quotes, or give the code an `[allergies]` entry.**
With `pea = snow peas`, `!pea` warns only of SNOW PEAS, and `!"pea"` of PEA.

For `!sea bass` without quotes, you're asked whether that's one allergy or two. So too for an unknown
word after a comma, as in `!nut, kiwi`, and for any word that's joined on by `+`, `++` or `-`, as in
`!nut+mush`. **With a space before the sign, `!nut +mush` adds mushrooms.**

You're also asked about an allergy that may be meant for the dishes before it, as in
`2 bgr mr 2 cola (1 !nut)`. To say it yourself, write it on them too, or put a comma between them.

And you're asked before a modifier moves from a dish with an allergy to one that has it on none of
its plates, as in `cola sub sal !nut bgr mr`. If the salad is for the burger, both dishes get the
allergy. Where you've been asked whose an allergy is, it stays as you answered.

## Sides

A side, such as the sample menu's side salad, has choices and ingredients of its own:

    $ out/shorthand diner.menu 'bgr mr -on sub sal [ranch -tom +chk]'
    == GRILL =======================
    A  1 x BURGER
         medium rare
         SUB salad for fries (from Pantry)
         salad: SUB ranch for vinaigrette
         salad: NO tomato
         salad: ADD grilled chicken (from Grill)
         NO onion

    == PANTRY ======================
    A  1 x SALAD
         salad: SUB ranch for vinaigrette
         salad: NO tomato
         salad: ADD grilled chicken (from Grill)
         for burger (Grill)

    Read back: One burger medium rare with salad (with grilled chicken, ranch instead of vinaigrette and no tomato) instead of fries and no onion.
    Order: 1 bgr mr -on sub sal [-tom +chk sub ranch]

A side's rows go to its station and to the dish's. A third station that makes a part of it gets an
entry such as `BACON FOR SALAD`. A side's missing choices are asked for, like a dish's.

| Write | And the modifier is |
|-|-|
| `bgr mr sub sal [-tom]` | the salad's, since it's in the brackets right after it |
| `bgr mr -tom sub sal`, `bgr mr sub sal [] -tom` | the burger's, since it's before the salad or after its brackets |
| `bgr mr sub sal ranch` | the salad's, since there are no brackets, and only the salad can take it |
| `bgr mr sub sal -tom` | asked about: is it for the burger, the salad or both? |
| `bgr mr ranch sub sal` | moved to the salad, with a note, since the burger doesn't allow it |
| `bgr mr cae sub sal -crou` | asked about, once the salad has moved to the burger: is it the Caesar's or the salad's? |

When a modifier has to move, sides count as dishes, even a standard one that wasn't named. One in
parentheses moves only to its own plates' side, and one outside them never reaches a side that only
a subgroup has. An allergy in brackets counts as written just after them, so it's for the whole
plate. A code before brackets is never a dish, so `bgr mr sal [ranch]` needs no `sub`.

A subgroup with the same side adds to that side's modifiers, or overrides them, and one with another
side gets none of them. In `4 bgr mr sub sal [ranch -crou] (1 sub sal [vin]) (1 sub ff)`, none of
the three salads has croutons.

The normalized line gives a side once if it's the same on all of the dish's plates, and otherwise in
full in each subgroup that needs it. A standard side that's changed is written as `sub ff [+gravy]`.

Once you've said whose a modifier is, any further question shows it as `<-tom>` for the dish, or as
`<-tom for sal>`. An allergy that went along with it is shown as `<!nut>`, and the place where a
side was as `<sal to dish 1>`. That isn't shorthand that you can type.

## The menu

Copy [diner.menu](diner.menu), which uses every feature. It lists the stations, and then has
`[ingredients]`, `[allergies]`, a `[choice NAME]` for each choice and a `[dish CODE]` for each dish:

    [dish bgr]
    name = burger
    plural = burgers
    station = Grill
    comes with = let tom on pk
    may add = ch bac avo mush
    choose = temperature, side (ff)

A choice is required unless its standard option follows in parentheses. In a choice, `read as = with`
gives the word that's said before an option.

A section with a choice's name and an option's code makes that option a side:

    [option side sal]
    comes with = tom on crou
    may add = chk avo
    choose = dressing (vin)

A side's parts are made at its station, unless they have an `@`. A side can't have sides.

### What's kept ready

Anywhere in its section, a choice may list those of its own options that are made ahead:

    [choice side]
    kept ready = slaw
    ff = fries @ Fryer
    slaw = coleslaw @ Pantry

Then `bgr mr sub slaw` prints nothing at the Pantry, and the Grill's entry still says
`SUB coleslaw for fries (from Pantry)`. A station with no entries gets no ticket, and the letters
stay as they were.

- An entry is left out only if every part in its first row is kept ready. Otherwise it's printed in
  full, as in `FRIES + BACON`. The entry at a dish's own station is always printed.
- A side is kept ready only as it comes. With a changed ingredient, or a choice that's required or
  isn't the standard, it's made to order.
- **A plate with an allergy has all of its entries,** so that every station hears of it.

## Limits

Each of these can send a wrong order, so check the sentence that's read back.

Allergies:
- Allergies aren't checked against ingredients. `!dairy +ch` prints both, and the kitchen has to
  judge.
- An allergy on an earlier dish isn't asked about. `cola !nut bgr mr` warns only the Bar.
- Their counts aren't compared. `4 bgr mr (1 !nut) 4 cola (3 !nut)` marks just one burger.
- A code or a table after an allergy keeps its meaning. `club !wheat rye` puts the sandwich on rye,
  and `!red #40` is RED, for table 40. Give each allergy its own `!`, or use quotes.
- An ingredient's name may say too little. On the sample menu, `!chk` warns only of GRILLED CHICKEN.
- "Ask one at a time" can put a clear allergy in doubt. In `2 bgr (2 !nut) 2 cola !nut`, you're then
  asked whose it is, and "Only the 2 burgers" takes it off the colas.

Answers:
- A stray sign before a dish with no quantity makes it an unknown modifier. For
  `bgr mr + club -tom`, "Leave it out" drops the club, and the burger loses its tomato. `add2` is
  one unknown word, too.
- An unknown dish can be left out if its modifier has no sign. `bgr mr pizza mush` can end as a
  burger with mushrooms.
- If you leave out or replace a side that has no brackets, what follows it is read without it.
  Leaving out the side in `bgr mr sub caesar +avo` gives the burger avocado. Choosing the rings in
  `club sub sal -on sub rings bgr mr` takes the burger's onion. A topping whose code is also a dish
  becomes that dish.
- Orders that are pasted or typed ahead of a question are used up as its answers. They aren't sent,
  and the exit code can still be 0.

Subgroups:
- A modifier after parentheses is for all of the plates. `3 bgr mr (2) +ch` puts cheese on all
  three.
- It never goes to a side inside them. `bgr mr (sub sal) -tom` takes the burger's tomato, unasked.

Tickets and menus:
- The letters start again on each line, so two orders for one table can both have an "A".
- Two sides with the same name look alike in questions and on tickets.
- A misspelling such as `keptready = slaw` is read as one more option of its choice.

## What's proved, and what's tested

The proofs start from the *draft*: the line's dishes, quantities and subgroups, with each modifier
and allergy where it was written, such as in a side's brackets, or after a side with none. They end
at the text of the tickets. They hold for any menu, and say nothing of a run that crashes.
src/meaning.stet says what a draft asks for, and src/ticket_rules.stet what the tickets have to hold.

Proved:
- **Counts.** An order has as many of each dish as were ordered, and the counts on the ticket of the
  dish's own station add up to that. Each subgroup has its count, and the other plates make up the
  rest.
- **Which dish or side.** No dish or side gets a modifier that the menu doesn't allow on it.
  - A modifier in brackets goes only to a side with that code.
  - One in parentheses stays with its subgroup's dish or side.
  - Any other goes to the dish that it follows, or to that dish's own side if it was named earlier
    with no brackets. If neither allows it, it goes to another dish or side between the same commas.
    Either way, the line is sent only if just one of them can take it.
- **Each plate.** For every choice and ingredient of the dish and its sides, a plate has its
  subgroup's wish, or else the shared one, or else the standard. It has a side's parts exactly when
  it has that side. No modifier drops off, except a shared one that the subgroup overrides, or whose
  side it replaces.
- **Allergies.** The draft has every allergy among the line's words, and no other, and a quoted one
  is never looked up. A plate has just those of its dish and its subgroup, and on a line with one
  dish, those that follow no dish.
- **Combining.** Plates are combined exactly when they're identical, sides and allergies included.
- **Tickets.** A plate has an entry at every station that makes a part of it or its side, except
  for what's kept ready, and at no other. The entry has the plate's count, and its allergies right
  below. At the dish's station and at a side's, it names each of that side's choices and changed
  ingredients.
- **Kept ready.** An entry is left out exactly when it's not at the dish's own station, the plate
  has no allergy, and all that the station supplies for it is kept ready. A ready side includes its
  standard parts from the same station. A side with a change or a required choice is made to order,
  and always reaches its station. If nothing is kept ready, no entry is left out.
- **Doubts.** A line isn't sent if a plate lacks a required choice, if the subgroups have too many
  plates, or if two different modifiers are for the same choice or ingredient in the same place.
- **Whose allergy.** A line with several dishes isn't sent if an allergy follows none of them. Nor
  is it sent, until you've answered, if a dish has an allergy that an earlier one between the same
  commas lacks. That leaves out an allergy that your answer sent along with a modifier.
- **Moves.** A modifier never moves by itself from a dish with an allergy to one that has it on none
  of its plates, unless you've answered for that allergy on a dish between the same commas.
- **Printing.** Apart from `--help`, standard output is written only to send the order of a line
  that was understood. That happens at most once for a line, and unless the write fails, it starts
  with all of the order's tickets.

Only tested:
- That the menu's file is read as it's meant, such as which station makes an ingredient or a side,
  which options are sides or kept ready, and what an ingredient's code means as an allergy.
- Cutting the line into words and making the draft, so which dish or subgroup a word was written on,
  which brackets it's in, which sides were named before it, and whether `ff` is a dish or a side.
- That a clear line is accepted and sent, as it was typed, and the exit code. The proofs would
  allow a needless question.
- The other doubts, such as a modifier that would change nothing, one that follows a side that has
  moved, or a word that may be more of an allergy.
- The questions' wording, and what their answers do. An answer rewrites the line, or says that an
  allergy isn't for the earlier dishes, and the proofs start from there.
- That no answer drops or shortens an allergy, decides about a different one, loses a dish or its
  quantity, or leaves an unknown dish's modifiers to another dish, apart from the limits above.
- That an answer that moves a modifier sends the allergies along.
- The rest of a ticket's text: the dish's rows such as `NO onion`, whether a side's row says `NO` or
  `ADD`, that there are no other rows, the names of the parts that another station makes, the table,
  and that the letters tell plates apart.
- The notes, the sentence, and that the normalized line is the same order.

Besides examples, the tests compare the tickets with plain models', on the sample menu and on
generated ones, and answer the questions about random lines at random, on three menus. Model servers
answer truthfully about allergies and about sides' modifiers, which have to end up where they were
meant.
