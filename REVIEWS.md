# Reviews

Bugs 1, 2, 4 and 5 have since been fixed, and so have the words that follow an allergy after a sign
or a comma. README.md gives as limits the other findings that could send a wrong order.

## 2027-01-07, at f51f3a9

Every order below is run as `tmp/main --ask diner.menu 'ORDER'`.

### Bugs, worst first

**1. A side moves to a later dish, and the allergy written right after it stays behind, unasked.**
- Input: `cola sub sal !nut bgr mr`, or `cola sub sal [ranch] !nut bgr mr`.
- Right: a question before anything is printed. NOTES.md's rule 3 covers "any doubt about whose an
  allergy is". The owner has settled that `cola sub sal [!nut] bgr mr` is asked about, and README.md
  says that an allergy in brackets "counts as written just after them", so these are the same case.
- Seen: no question. The salad goes to the burger, and only the Bar's cola says `ALLERGY: NUTS`.
  The Pantry makes the salad, and the Grill plates it, with no warning.

**2. A side moves to another dish, and the modifier written right after it lands on a dish, unasked.**
- Input: `bgr mr cae sub sal -crou`.
- Right: a question, since the side salad and the Caesar can both take `-crou`, and it comes right
  after the side, which has no brackets. Rule 7 says "If it could be for either, I'm asked first",
  and SPEC.md that "doubtful cases are questioned". With `cola` for `cae`, the side does get it.
- Seen: no question, and no note about `-crou`. The order is `1 bgr mr sub sal, 1 cae -crou`, so the
  side salad keeps its croutons and the Caesar loses them.
- The same happens when the side moves forward, or by an answer:

  | Input | Answer | Sent, with no question about the modifier |
  |-|-|-|
  | `cae sub sal -crou bgr mr` | | `1 bgr mr sub sal, 1 cae -crou` |
  | `bgr mr cae sal +chk` | 1, "The side" | `1 bgr mr sub sal, 1 cae +chk` |
  | `bgr mr, cae sub sal -crou` | 1, "It's for the burger" | `1 bgr mr sub sal, 1 cae -crou` |
  | `bgr mr, sub sal -crou cae` | 1, "It's for the burger" | the same, with a note |

**3. Minor: a side that's chosen by an answer reopens a modifier that had moved.**
- Input: `bgr mr stk mr -tom`, answering `sal` for the steak's side.
- Right: the order is sent with `-tom` on the burger. NOTES.md says "A side that's chosen by an
  answer doesn't put the modifiers that came before it in doubt".
- Seen: a second question, whether `-tom` is for the burger or the steak's salad. Nothing wrong is
  sent, so the owner may prefer to narrow that line of NOTES.md.

### For the owner to decide

These follow the written rules, or fall in gaps that they name, but could hurt a guest.

- **Should a second allergy after a comma or a plus be droppable?** `bgr mr !nut, kiwi`,
  `2 bgr mr (1 !nut, kiwi)` and `bgr mr !nut+egg` offer only "Leave it out", which warns of NUTS
  alone. `bgr mr !nut+mush` *adds* mushrooms, unasked.
- **Should a known code right after an allergy be asked about?** `club !wheat rye` warns of WHEAT and
  puts the sandwich on rye. `bgr mr !red #40` warns of RED, for table 40.
- **Should an allergy's counts be compared?** `4 bgr mr (1 !nut) 4 cola (3 !nut)` is sent unasked,
  with three colas marked and just one burger.
- **Should leaving out a side give its modifiers to the dish?** In `bgr mr sub caesar +avo`, the only
  answer is "Leave it out", and the burger then gets the avocado. Leaving out the salad in
  `bgr mr sub rings sub sal -tom` takes the burger's tomato. For an unknown dish, that's ruled out.
- **Should a subgroup with only a count be asked about?** `3 bgr mr (2) +ch` puts cheese on all three.
- **Should a subgroup with all of the plates hide its side?** `bgr mr (sub sal) -tom` takes the
  burger's tomato unasked, though it's a question without the parentheses.
- **Should the sample menu have `chk = chicken` in `[allergies]`?** `!chk` warns only of GRILLED
  CHICKEN, which is the trap that README.md describes.
- **Should a near miss of `kept ready` be refused?** A menu with `keptready = slaw` or `ready = slaw`
  is accepted, since that reads as one more option.

### What was tried

No bug was found in `kept ready`. A plate with an allergy prints its ready entries too, as the open
question in NOTES.md says.

- All of the program's source was read, and the 23 given cases pass.
- By hand: sides that move, allergies beside them, subgroups, answers, and odd `kept ready` lines.
- 648,000 random lines, and 97,200 more with random answers, on 648 generated menus with two choices
  of sides, shared codes and ready options. About 137,000 were sent. There was no panic, endless
  questioning or vanished allergy, and each normalized line gave the same tickets with no question.
  For the lines that needed no answer, the entries were compared with those of the same menu without
  `kept ready`, and just the ones that README.md names were left out.
- CRLF, a byte order mark, invalid UTF-8, a NUL, no last newline,
  a full disk, a closed standard error, slow input, and the program piped into itself.
- A menu of 300 dishes with 30 sides each, and a line with all 300: about a second.

In README.md's proved rules, two sentences said more than their claims. "A side named before it"
holds only for the dish's own side (bug 2). And the proved doubts about allergies leave out a side
that moves (bug 1), even with the allergy in its brackets. Both are corrected there.

## 2027-01-07, a second review, at e80ad73

This one looked mostly at what an answer does to the rest of the line. The code hasn't changed, so
the three bugs above still stand, and the numbers go on from theirs. Orders are run as above.

### Bugs, worst first

**4. Choosing a side by an answer makes another dish vanish from the order.**
- Menu: diner.menu, with `bp = baked potato @ Fryer` in `[choice side]`, and these at its end:

      [choice topping]
      but = butter
      chili = chili

      [option side bp]
      choose = topping

      [dish chili]
      name = bowl of chili
      station = Pantry
      may add = on ch

- Input: `stk mr chili`, answering `bp` to "Which side for the steak?".
- Right: a steak and a bowl of chili, with the topping asked for, as `stk mr chili bp` gives. Or else
  a question about which the chili is. Rule 1 says "I get as many plates as I ordered", and answering
  `ff` does send both.
- Seen: `1 stk mr bp [sub chili]` is sent with no further question, and the Pantry gets no ticket.
  A note after the tickets says that "chili" went to the baked potato.
- What was written on the bowl lands on the steak. An answer that moves the side loses the bowl too:

  | Input | Answers | Sent |
  |-|-|-|
  | `stk mr chili +on` | `bp` | `1 stk mr bp [sub chili] +on` |
  | `stk mr chili !nut` | 2, "Only the bowl of chili (dish 2)", and `bp` | `1 stk mr bp [sub chili] !nut` |
  | `bgr mr chili, sub bp` | 1, "It's for the burger" | `1 bgr mr sub bp [sub chili]` |

**5. A quantity after a stray `-`, `+` or `add` is left out along with it.**
- Input: `#12 - 3 bgr mr`, answering 1, "Leave it out", which is the only answer.
- Right: three burgers, or a request to retype the line (rule 1). NOTES.md says that "a code is a
  letter and then letters or digits", so the `3` can only be a quantity.
- Seen: `- 3` is underlined as something that the menu lacks, and `#12 1 bgr mr` is sent. The
  question doesn't say that the count will change.
- Likewise, with answer 3, "Leave it out". The other two answers are "rare" and "medium".

  | Input | Sent |
  |-|-|
  | `bgr mr + 2 cola`, or `bgr mr, add 2 cola` | `1 bgr mr, 1 cola` |
  | `4 bgr mr (1 +ch + 2 !nut)` | `4 bgr mr (1 +ch !nut)`, so the warning is on the wrong plate, and not on the two |

**6. An unknown dish's modifier lands on another dish, if it's spelled out or has no sign.**
- Input: `bgr mr pizza mush`, answering 1, "Leave it out", and then 2, "+mush".
- Right: `pizza` can't be left out, as in `bgr mr pizza +mush`. README.md says that no answer "leaves
  an unknown dish's modifiers to another dish". NOTES.md's rule is narrower, and doesn't say whether
  such a word counts as a modifier.
- Seen: `1 bgr mr +mush`. The second question shows the line as `bgr mr mush`, but doesn't ask whose
  the mushrooms are.
- So too for `bgr mr pizza cheese`. And `bgr tuna rare`, answering 1 and 1, sends the burger rare,
  without asking for its temperature.
- With a stray sign before a dish, one answer does it. For `bgr mr + club -tom` the only answer is
  "Leave it out", which sends `1 bgr mr -tom`.

**7. Minor: "ask one at a time" puts a clear allergy in doubt, and an answer then takes it off.**
- Input: `2 bgr (2 !nut) 2 cola !nut`, answering 1, "They differ, so ask one at a time".
- Right: just the two temperatures are asked for, since every plate has the allergy. That's what
  happens for `2 bgr !nut 2 cola !nut`. NOTES.md says "No answer about an allergy takes it off a dish
  where it's clear".
- Seen: the next question is "Which plates does the allergy to nuts apply to?". A second 1, "Only the
  2 burgers", and then `mr` and `wd`, sends the colas with no warning.

**More on bug 1.** It also happens to an option that has no `[option]` section, and so isn't a side.
`cola sub rings !nut bgr mr` moves the rings to the burger, and warns only the Bar, unasked. So does
`bgr mr, cola sub rings !gf`, once the answer is "It's for the burger".

### For the owner to decide

- **Should orders that are pasted or typed ahead survive a question?** Paste the three lines `bgr`,
  `2 cola` and `club !nut` at a terminal, and then answer `mr`. The last two each get "That isn't one
  of the answers", and are gone. Nothing says that they weren't sent, and the exit code is 0.
- **Should a hyphen in an allergy always be asked about?** It isn't if the menu has that modifier on
  any dish. `bgr mr !green-on` warns of GREEN, and holds the onion. `bgr mr !egg-mayo` offers only
  "Leave it out", which warns of EGG.
- **Should an allergy on an earlier dish be asked about?** `cola !nut bgr mr` warns only the Bar,
  unasked, though `bgr mr cola !nut` is a question.
- **Should a side's modifier go to another dish once an answer replaces the side?** In
  `club sub sal -on sub rings bgr mr`, putting the rings in place of the salad takes the onion off
  the burger, with a note.
- **Should tickets tell orders apart?** The letters start again on each line. After
  `#4 bgr mr sub sal [ranch]` and `#4 bgr wd sub sal`, the Pantry has two different salads that are
  both "A" for table 4.
- **Should two sides with one name be told apart?** A dish with two sides needs two choices, whose
  codes differ, such as `sal` and `sal2`. If both are named "salad", the question is `Is "-tom" for
  the salad or the salad?`, and the Pantry's `SALAD + SALAD` starts the rows of both with `salad:`.

### What was tried

- All of the program's source and the owner's earlier tickets were read.
- By hand: several answers in a row, stray signs, spelled-out words, a code that's both a dish and a
  side's option, two sides with one name, and Greek, accented and Persian text.
- About 13,700 clear random orders were typed again without their required choices, and answered at
  random, often one plate at a time. 46 of them raised a question about an allergy, as in bug 7. All
  the others kept their counts, their other modifiers and their allergies.
- diner.menu cut short at every byte, and 6,000 copies with random damage: no panic or hang.
- A menu through a link or a pipe, a folder as the menu or the input, and a closed input.
- A real terminal, with pasted lines and Ctrl-D. At a question, Ctrl-D ends the run, with exit code 1.
- A misspelled code on a menu of 300 dishes with 30 sides each: under half a second.
