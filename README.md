# Server Order Shorthand

This command is for a restaurant's servers. You type an order in short codes, and it prints a ticket
for each kitchen station, a sentence to read back to the table, and the order line in a standard
form, which is called the normalized line. If anything is missing or doubtful, it asks you before
the kitchen gets any of the order.

## Taking an order

Build the program in the project's folder:

    $ stet build -o out/shorthand

Then give it a menu and an order. This one uses the sample menu. It orders three burgers, medium
rare with no onion, and one of them has cheese and a salad and is for a guest with a nut allergy.

    $ out/shorthand diner.menu '3 bgr mr -on (1 +ch sub sal !nut)'
    == GRILL =======================
    A  2 x BURGER
         medium rare
         fries (from Fryer)
         NO onion
    B  1 x BURGER
         *** ALLERGY: NUTS ***
         medium rare
         SUB salad for fries (from Pantry)
         salad: vinaigrette
         NO onion
         ADD cheese

    == FRYER =======================
    A  2 x FRIES
         for burger (Grill)

    == PANTRY ======================
    B  1 x SALAD
         *** ALLERGY: NUTS ***
         salad: vinaigrette
         for burger (Grill)

    Read back: Three burgers medium rare with no onion, one of them with cheese and salad instead of fries (allergy to nuts).
    Order: 3 bgr mr -on (1 +ch sub sal !nut)

The letters let the stations match up the parts of a plate.

To take one order after another, run `out/shorthand diner.menu` with no order. It then reads one
from each line of standard input.

### Answering a question

If you leave out something that the kitchen needs, you're asked for it:

    $ out/shorthand diner.menu '2 bgr -on'
      2 bgr -on
      ^^^^^
    Which temperature for the 2 burgers?
      r   rare
      mr  medium rare
      m   medium
      mw  medium well
      wd  well done
      1   They differ, so ask one at a time

At a terminal, type the code or the number beside an answer, or press just Enter to cancel the
order. The questions come one at a time, and the tickets are printed after the last one.

## The shorthand

| Write | For |
|-|-|
| `bgr`, `3 bgr` | one burger, or three |
| `mr` | an option of a choice, here medium rare |
| `sub sal` | an option in place of the standard one |
| `sub sal [ranch -tom]` | a side, with modifiers for it alone |
| `-on`, `no on` | no onion |
| `+ch`, `add ch` | with cheese |
| `++pk`, `extra pk` | extra pickles |
| `!nut`, `!on`, `!kiwi`, `!"sea bass"` | an allergy, which needn't be on the menu |
| `(1 +ch) (2 wd)`, `(1 +ch, 2 wd)` | subgroups, which add to or override what's outside the parentheses |
| `,` | the end of a dish, which no modifier crosses without a question |
| `#12` | the table |

A modifier, such as `-on` or `mr`, belongs to the dish that it follows. If that dish doesn't allow
it, and just one other dish between the same commas can take it, it goes there with a note, as in
`bgr mr cola -on`. Otherwise you're asked.

### Allergies

An allergy is printed on the ticket of every station that makes a part of its plate.

An allergy in quotes is printed as it's written. Without quotes, a code in `[allergies]` is
expanded. So is an ingredient's code, unless it's a whole word of the ingredient's name: `!on` is
ONION, but with `egg = fried egg`, `!egg` is EGG. Anything else stays as it's typed, even an
option's code.

**Where an ingredient's name says too little, use quotes, or give the code an `[allergies]` entry.**
With `pea = snow peas`, `!pea` warns only of SNOW PEAS, and `!"pea"` of PEA.

You're asked about an allergy that may be meant for the dishes before it, as in
`2 bgr mr 2 cola (1 !nut)`. To say it yourself, write it on them too, or put a comma between them.

### Sides

A side, such as the sample menu's side salad, has choices and ingredients of its own. Write them in
square brackets right after it:

    $ out/shorthand diner.menu 'bgr mr -on sub sal [ranch -tom +chk]'
    == GRILL =======================
    A  1 x BURGER
         medium rare
         SUB salad for fries (from Pantry)
         salad: SUB ranch for vinaigrette
         salad: NO tomato
         salad: ADD grilled chicken (from Grill)
         NO onion

    == PANTRY ======================
    A  1 x SALAD
         salad: SUB ranch for vinaigrette
         salad: NO tomato
         salad: ADD grilled chicken (from Grill)
         for burger (Grill)

    Read back: One burger medium rare with salad (with grilled chicken, ranch instead of vinaigrette and no tomato) instead of fries and no onion.
    Order: 1 bgr mr -on sub sal [-tom +chk sub ranch]

A side's rows go to its station and to the dish's. A third station that makes a part of it gets an
entry such as `BACON FOR SALAD`. A side's missing choices are asked for, like a dish's.

| Write | And the modifier is |
|-|-|
| `bgr mr sub sal [-tom]` | the salad's, since it's in the brackets right after it |
| `bgr mr -tom sub sal`, `bgr mr sub sal [] -tom` | the burger's, since it's before the salad or after its brackets |
| `bgr mr sub sal ranch` | the salad's, since there are no brackets, and only the salad can take it |
| `bgr mr sub sal -tom` | asked about: is it for the burger, the salad or both? |

## Writing a menu

Copy [diner.menu](diner.menu), which uses every feature. It lists the stations, and then has
`[ingredients]`, `[allergies]`, a `[choice NAME]` for each choice and a `[dish CODE]` for each dish:

    [dish bgr]
    name = burger
    plural = burgers
    station = Grill
    comes with = let tom on pk
    may add = ch bac avo mush
    choose = temperature, side (ff)

A choice is required unless its standard option follows in parentheses. In a choice,
`read as = with` gives the word that's said before an option.

A section with a choice's name and an option's code makes that option a side:

    [option side sal]
    comes with = tom on crou
    may add = chk avo
    choose = dressing (vin)

A side's parts are made at its station, unless they have an `@`. A side can't have sides.

### What's kept ready

Anywhere in its section, a choice may list those of its own options that are made ahead:

    [choice side]
    kept ready = slaw
    ff = fries @ Fryer
    slaw = coleslaw @ Pantry

Then `bgr mr sub slaw` prints nothing at the Pantry, and the Grill's entry still says
`SUB coleslaw for fries (from Pantry)`. A station with no entries gets no ticket, and the letters
stay as they were.

- An entry is left out only if every part in its first row is kept ready. Otherwise it's printed in
  full, as in `FRIES + BACON`. The entry at a dish's own station is always printed.
- A side is kept ready only as it comes. With a changed ingredient, or a choice that's required or
  isn't the standard, it's made to order.
- **A plate with an allergy has all of its entries,** so that every station hears of it.

## Running it from a script

If standard input isn't a terminal, the command prints an order's questions and goes on to the next
line. With `--ask`, it reads the answers from standard input too. Questions go to standard error,
and an order with an open question prints no tickets.

All that follows the menu on the command line is the order, even `-h`, except for `--ask` and `--`.

The command exits with 0 if every order was printed, with 1 if one wasn't, with 2 if the arguments,
the menu or the input can't be used, and with 3 if the output can't be written.

## Less common cases

### Stray signs and words

A modifier's sign or word right before a number, as in `#12 - 3 bgr mr`, is questioned, and leaving
it out keeps the number.

For `!sea bass` without quotes, you're asked whether that's one allergy or two. You're asked the
same about an unknown word after a comma, as in `!nut, kiwi`, and about any word that's joined on by
`+`, `++` or `-`, as in `!nut+mush`. **With a space before the sign, `!nut +mush` adds mushrooms.**

### Modifiers that move

When a modifier has to move, sides count as dishes, even a standard one that wasn't named. So in
`bgr mr ranch sub sal`, the ranch goes to the salad, with a note. A modifier in parentheses moves
only to its own plates' side, and one outside them never reaches a side that only a subgroup has.

A side can move too. In `bgr mr cae sub sal -crou`, the side salad goes to the burger, and you're
asked whether `-crou` is for that salad or the Caesar.

You're asked before a modifier moves from a dish with an allergy to one that has it on none of its
plates, as in `cola sub sal !nut bgr mr`. If the salad is for the burger, both dishes get the
allergy. Where you've been asked whose an allergy is, it stays as you answered.

### More about sides

An allergy in brackets counts as written just after them, so it's for the whole plate. A code before
brackets is never a dish, so `bgr mr sal [ranch]` needs no `sub`.

A subgroup with the same side adds to that side's modifiers, or overrides them, and one with another
side gets none of them. In `4 bgr mr sub sal [ranch -crou] (1 sub sal [vin]) (1 sub ff)`, none of
the three salads has croutons.

The normalized line gives a side once if it's the same on all of the dish's plates, and otherwise in
full in each subgroup that needs it. A standard side that's changed is written as `sub ff [+gravy]`.

### Marks that only a question shows

Once you've said whose a modifier is, any further question shows it as `<-tom>` for the dish, or as
`<-tom for sal>`. An allergy that went along with it is shown as `<!nut>`, and the place where a
side was as `<sal to dish 1>`. That isn't shorthand that you can type.

## Limits

Each of these can send a wrong order, so check the sentence that's read back.

These limits are about allergies:
- Allergies aren't checked against ingredients. `!dairy +ch` prints both, and the kitchen has to
  judge.
- An allergy on an earlier dish isn't asked about. `cola !nut bgr mr` warns only the Bar.
- The counts of allergies aren't compared. `4 bgr mr (1 !nut) 4 cola (3 !nut)` marks just one
  burger.
- A code or a table after an allergy keeps its meaning. `club !wheat rye` puts the sandwich on rye,
  and `!red #40` is RED, for table 40. Give each allergy its own `!`, or use quotes.
- An ingredient's name may say too little. On the sample menu, `!chk` warns only of GRILLED CHICKEN.
- "Ask one at a time" can put a clear allergy in doubt. In `2 bgr (2 !nut) 2 cola !nut`, you're then
  asked whose it is, and "Only the 2 burgers" takes it off the colas.

These are about answers:
- A stray sign before a dish with no quantity makes it an unknown modifier. In `bgr mr + cola`,
  "Leave it out" drops what's underlined, which includes the cola. In `bgr mr + club -tom`, the
  burger then loses its tomato as well. `add2` is one unknown word, too.
- An unknown dish can be left out if its modifier has no sign. `bgr mr pizza mush` can end as a
  burger with mushrooms.
- If you leave out or replace a side that has no brackets, what follows it is read without it.
  Leaving out the side in `bgr mr sub caesar +avo` gives the burger avocado. Choosing the rings in
  `club sub sal -on sub rings bgr mr` takes the burger's onion. A topping whose code is also a dish
  becomes that dish.
- Orders that are pasted or typed ahead of a question are used up as its answers. They aren't sent,
  and the exit code can still be 0.

These are about subgroups:
- A modifier after parentheses is for all of the plates. `3 bgr mr (2) +ch` puts cheese on all
  three.
- A modifier after parentheses never goes to a side inside them. `bgr mr (sub sal) -tom` takes the
  burger's tomato, unasked.

These are about tickets and menus:
- The letters start again on each line, so two orders for one table can both have an "A".
- Two sides with the same name look alike in questions and on tickets.
- A misspelling such as `keptready = slaw` is read as one more option of its choice.

## What's proved, and what's only tested

Stet's compiler proves some of the program's rules for every menu and every order, and the rest are
tested on examples and on generated orders. `stet prove` checks the proofs, and
`stet test --scripts` runs the tests.

In short, once a line has been read, it's proved that the plates add up to the quantity, that no
dish gets a modifier that it doesn't allow, that only identical plates are combined, and that an
allergy is on every station's ticket for its plate. Reading the menu and the line, and what your
answers do to the line, are mostly only tested.

### What's proved

The proofs start from the *draft*, which is the line's dishes, quantities and subgroups, with each
modifier and allergy where it was written, such as in a side's brackets, or after a side with none.
They end at the text of the tickets, and say nothing of a run that crashes. src/meaning.stet says
what a draft asks for, and src/ticket_rules.stet says what the tickets have to hold.

- **Counts.** An order has as many of each dish as were ordered, and the counts on the ticket of the
  dish's own station add up to that. Each subgroup has its count, and the other plates make up the
  rest.
- **Which dish or side.** No dish or side gets a modifier that the menu doesn't allow on it.
  - A modifier in brackets goes only to a side with that code.
  - One in parentheses stays with its subgroup's dish or side.
  - Any other goes to the dish that it follows, or to that dish's own side if it was named earlier
    with no brackets. If neither allows it, it goes to another dish or side between the same commas.
    Either way, the line is sent only if just one of them can take it.
- **Each plate.** For every choice and ingredient of the dish and its sides, a plate has its
  subgroup's wish, or else the shared one, or else the standard. It has a side's parts exactly when
  it has that side. No modifier drops off, except a shared one that the subgroup overrides, or whose
  side it replaces.
- **Allergies.** The draft has every allergy among the line's words, and no other, and a quoted one
  is never looked up. A plate has just those of its dish and its subgroup, and on a line with one
  dish, those that follow no dish.
- **Combining.** Plates are combined exactly when they're identical, sides and allergies included.
- **Tickets.** A plate has an entry at every station that makes a part of it or its side, except
  for what's kept ready, and at no other. The entry has the plate's count, and its allergies right
  below. At the dish's station and at a side's, it names each of that side's choices and changed
  ingredients.
- **Kept ready.** An entry is left out exactly when it's not at the dish's own station, the plate
  has no allergy, and all that the station supplies for it is kept ready. A ready side includes its
  standard parts from the same station. A side with a change or a required choice is made to order,
  and always reaches its station. If nothing is kept ready, no entry is left out.
- **Doubts.** A line isn't sent if a plate lacks a required choice, if the subgroups have too many
  plates, or if two different modifiers are for the same choice or ingredient in the same place.
- **Whose allergy.** A line with several dishes isn't sent if an allergy follows none of them. Nor
  is it sent, until you've answered, if a dish has an allergy that an earlier one between the same
  commas lacks. That leaves out an allergy that your answer sent along with a modifier.
- **Moves.** A modifier never moves by itself from a dish with an allergy to one that has it on none
  of its plates, unless you've answered for that allergy on a dish between the same commas.
- **Printing.** Apart from `--help`, standard output is written only to send the order of a line
  that was understood. That happens at most once for a line, and unless the write fails, it starts
  with all of the order's tickets.

### What's only tested

- **The menu.** It's only tested that the file is read as it's meant, such as which station makes an
  ingredient or a side, which options are sides or kept ready, and what an ingredient's code means
  as an allergy.
- **Reading the line.** Cutting it into words and making the draft are only tested. That decides
  which dish or subgroup a word was written on, which brackets it's in, which sides were named
  before it, and whether `ff` is a dish or a side.
- **Clear lines.** The proofs would allow a needless question. It's only tested that a clear line is
  accepted and sent as it was typed, and that the exit code is right.
- **The other doubts.** The tests check that you're asked about a modifier that would change
  nothing, one that follows a side that has moved, and a word that may be more of an allergy.
- **Questions and answers.** An answer rewrites the line, or says that an allergy isn't for the
  earlier dishes, and the proofs start from there. So the questions' wording and what their answers
  do are only tested. Apart from the limits above, the tests check that no answer drops or shortens
  an allergy, decides about a different one, loses a dish or its quantity, or leaves an unknown
  dish's modifiers to another dish. They also check that an answer that moves a modifier sends the
  allergies along.
- **The rest of a ticket's text.** The tests check the dish's rows such as `NO onion`, whether a
  side's row says `NO` or `ADD`, that there are no other rows, the names of the parts that another
  station makes, the table, and that the letters tell plates apart.
- **What follows the tickets.** The tests check the notes and the sentence, and that the normalized
  line is the same order.

Besides examples, the tests compare the tickets with plain models', on the sample menu and on
generated ones, and answer the questions about random lines at random, on three menus. Model servers
answer truthfully about allergies and about sides' modifiers, which have to end up where they were
meant.
