# Server Order Shorthand

Expands a server's order codes into a ticket for each kitchen station, a sentence to read back and
a normalized order line. It asks about anything that's missing or doubtful.

Build it with `stet build -o out/shorthand`, and try it with the sample menu:

    $ out/shorthand diner.menu '3 bgr mr -on (1 +ch sub sal !nut)'
    == GRILL =======================
    A  2 x BURGER
         medium rare
         fries (from Fryer)
         NO onion
    B  1 x BURGER
         *** ALLERGY: NUTS ***
         medium rare
         SUB salad for fries (from Pantry)
         NO onion
         ADD cheese

    == FRYER =======================
    A  2 x FRIES
         for burger (Grill)

    == PANTRY ======================
    B  1 x SALAD
         *** ALLERGY: NUTS ***
         for burger (Grill)

    Read back: Three burgers medium rare with no onion, one of them with cheese and salad instead of fries (allergy to nuts).
    Order: 3 bgr mr -on (1 +ch sub sal !nut)

The letters let the stations match up the parts of a plate. With no order, `out/shorthand diner.menu`
reads one from each line of standard input.

At a terminal, it asks its questions one at a time: type the code or number beside an answer, or
just Enter to cancel the order. Otherwise it prints the questions and goes on to the next line,
unless `--ask` tells it to read the answers too. Questions go to standard error, and an order with
an open question prints no tickets.

It exits with 0 if every order was printed, 1 if one wasn't, 2 if the arguments, the menu or the
input can't be used, and 3 if the output can't be written.

## The shorthand

| Write | For |
|-|-|
| `bgr`, `3 bgr` | one burger, or three |
| `mr` | an option of a choice, here medium rare |
| `sub sal` | an option in place of the standard one |
| `-on`, `no on` | no onion |
| `+ch`, `add ch` | with cheese |
| `++pk`, `extra pk` | extra pickles |
| `!nut`, `!on`, `!kiwi`, `!"sea bass"` | an allergy, which needn't be on the menu |
| `(1 +ch) (2 wd)`, `(1 +ch, 2 wd)` | subgroups, which add to or override what's outside the parentheses |
| `,` | the end of a dish, which no modifier crosses without a question |
| `#12` | the table |

A modifier belongs to the dish that it follows. If that dish doesn't allow it, and just one other
between the same commas can take it, it goes there with a note. Otherwise you're asked.

## The menu

Copy [diner.menu](diner.menu), which uses every feature. It lists the stations, and then has
`[ingredients]`, `[allergies]`, a `[choice NAME]` for each choice and a `[dish CODE]` for each dish:

    [dish bgr]
    name = burger
    plural = burgers
    station = Grill
    comes with = let tom on pk
    may add = ch bac avo mush
    choose = temperature, side (ff)

A choice is required unless its standard option follows in parentheses. In a choice, `read as = with`
gives the word that's said before an option.

## What's proved, and what's tested

Proved, once a line has been read into its dishes and subgroups:
- A dish's subgroups and its other plates add up to its quantity, and each dish has as many plates
  as were ordered of it in all.
- Each plate has one setting for each of its dish's choices and ingredients, and only one that the
  menu offers for that dish.
- An allergy that was found on a dish or a subgroup is on all of those plates.
- Combining loses no plate and changes none, and leaves no two identical ones apart.
- A station has an entry for a plate exactly when it makes the dish or a part of it, and that entry
  has every one of the plate's allergies.

Only tested: reading the menu and the line, which dish a modifier or an allergy goes to, that a plate
gets the modifiers that were asked for, when a question is asked and what its answers do, the wording
of the tickets and putting them together for printing, the sentence, and that the normalized line is
the same order. Besides examples, the tests compare the tickets with a plain model's, and answer the
questions about random lines at random.
