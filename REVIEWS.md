# Reviews

## 2027-01-07, at f51f3a9

Every order below is run as `tmp/main --ask diner.menu 'ORDER'`.

### Bugs, worst first

**1. A side moves to a later dish, and the allergy written right after it stays behind, unasked.**
- Input: `cola sub sal !nut bgr mr`, or `cola sub sal [ranch] !nut bgr mr`.
- Right: a question before anything is printed. NOTES.md's rule 3 covers "any doubt about whose an
  allergy is". The owner has settled that `cola sub sal [!nut] bgr mr` is asked about, and README.md
  says that an allergy in brackets "counts as written just after them", so these are the same case.
- Seen: no question. The salad goes to the burger, and only the Bar's cola says `ALLERGY: NUTS`.
  The Pantry makes the salad, and the Grill plates it, with no warning.

**2. A side moves to another dish, and the modifier written right after it lands on a dish, unasked.**
- Input: `bgr mr cae sub sal -crou`.
- Right: a question, since the side salad and the Caesar can both take `-crou`, and it comes right
  after the side, which has no brackets. Rule 7 says "If it could be for either, I'm asked first",
  and SPEC.md that "doubtful cases are questioned". With `cola` for `cae`, the side does get it.
- Seen: no question, and no note about `-crou`. The order is `1 bgr mr sub sal, 1 cae -crou`, so the
  side salad keeps its croutons and the Caesar loses them.
- The same happens when the side moves forward, or by an answer:

  | Input | Answer | Sent, with no question about the modifier |
  |-|-|-|
  | `cae sub sal -crou bgr mr` | | `1 bgr mr sub sal, 1 cae -crou` |
  | `bgr mr cae sal +chk` | 1, "The side" | `1 bgr mr sub sal, 1 cae +chk` |
  | `bgr mr, cae sub sal -crou` | 1, "It's for the burger" | `1 bgr mr sub sal, 1 cae -crou` |
  | `bgr mr, sub sal -crou cae` | 1, "It's for the burger" | the same, with a note |

**3. Minor: a side that's chosen by an answer reopens a modifier that had moved.**
- Input: `bgr mr stk mr -tom`, answering `sal` for the steak's side.
- Right: the order is sent with `-tom` on the burger. NOTES.md says "A side that's chosen by an
  answer doesn't put the modifiers that came before it in doubt".
- Seen: a second question, whether `-tom` is for the burger or the steak's salad. Nothing wrong is
  sent, so the owner may prefer to narrow that line of NOTES.md.

### For the owner to decide

These follow the written rules, or fall in gaps that they name, but could hurt a guest.

- **Should a second allergy after a comma or a plus be droppable?** `bgr mr !nut, kiwi`,
  `2 bgr mr (1 !nut, kiwi)` and `bgr mr !nut+egg` offer only "Leave it out", which warns of NUTS
  alone. `bgr mr !nut+mush` *adds* mushrooms, unasked.
- **Should a known code right after an allergy be asked about?** `club !wheat rye` warns of WHEAT and
  puts the sandwich on rye. `bgr mr !red #40` warns of RED, for table 40.
- **Should an allergy's counts be compared?** `4 bgr mr (1 !nut) 4 cola (3 !nut)` is sent unasked,
  with three colas marked and just one burger.
- **Should leaving out a side give its modifiers to the dish?** In `bgr mr sub caesar +avo`, the only
  answer is "Leave it out", and the burger then gets the avocado. Leaving out the salad in
  `bgr mr sub rings sub sal -tom` takes the burger's tomato. For an unknown dish, that's ruled out.
- **Should a subgroup with only a count be asked about?** `3 bgr mr (2) +ch` puts cheese on all three.
- **Should a subgroup with all of the plates hide its side?** `bgr mr (sub sal) -tom` takes the
  burger's tomato unasked, though it's a question without the parentheses.
- **Should the sample menu have `chk = chicken` in `[allergies]`?** `!chk` warns only of GRILLED
  CHICKEN, which is the trap that README.md describes.
- **Should a near miss of `kept ready` be refused?** A menu with `keptready = slaw` or `ready = slaw`
  is accepted, since that reads as one more option.

### What was tried

No bug was found in `kept ready`. A plate with an allergy prints its ready entries too, as the open
question in NOTES.md says.

- All of the program's source was read, and the 23 given cases pass.
- By hand: sides that move, allergies beside them, subgroups, answers, and odd `kept ready` lines.
- 648,000 random lines, and 97,200 more with random answers, on 648 generated menus with two choices
  of sides, shared codes and ready options. About 137,000 were sent. There was no panic, endless
  questioning or vanished allergy, and each normalized line gave the same tickets with no question.
  For the lines that needed no answer, the entries were compared with those of the same menu without
  `kept ready`, and just the ones that README.md names were left out.
- CRLF, a byte order mark, invalid UTF-8, a NUL, no last newline,
  a full disk, a closed standard error, slow input, and the program piped into itself.
- A menu of 300 dishes with 30 sides each, and a line with all 300: about a second.

In README.md's proved rules, two sentences said more than their claims. "A side named before it"
holds only for the dish's own side (bug 2). And the proved doubts about allergies leave out a side
that moves (bug 1), even with the allergy in its brackets. Both are corrected there.
