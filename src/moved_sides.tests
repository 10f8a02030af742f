// The burger's salad is written away from the burger, with modifiers after it.
import ./dialogs
import ./samples

// The modifiers take the place of the star. The replies are those that move the salad.
table Layout    | written: Str             | replies: Str {
  back          | "bgr mr cae sub sal *"   | ""
  forward       | "cae sub sal * bgr mr"   | ""
  subgroup      | "bgr mr cae sub sal (*)" | ""
  like_a_dish   | "bgr mr cae sal *"       | "1"
  over_comma    | "bgr mr, cae sub sal *"  | "1"
  ahead         | "cae sub sal *, bgr mr"  | "1"
  after_no_dish | "bgr mr, sub sal * cae"  | "1"
  at_the_start  | "sub sal * cae, bgr mr"  | "1"
}

type Owner = caesar | salad

// Either salad can take these.
const changes: [Str; 3] = ["-crou", "+chk", "++crou"]

test "each modifier that a moved side can take is asked about, and goes where the server says" (
  layout: Layout,
  owners: [Owner?; 2],
  is_extra: Bool,
  has_other_salad: Bool,
) {
  var written = "", replies = copy layout.replies, on_caesar = "", on_salad = ""
  for at, drawn in owners {
    owner = drawn else continue
    change = " {changes[if is_extra { at + 1 } else { at }]}"
    written.add(change)
    replies.add(if owner is :caesar { " 1" } else { " 2" })
    if owner is :caesar { on_caesar.add(change) } else { on_salad.add(change) }
  }

  // The side can't take `-parm`, so that needs no question.
  other = if has_other_salad { "club sub sal, " } else { "" }
  expect dialogs.outcome(other + layout.written.replace("*", "{written} -parm"), replies)
    == dialogs.outcome("{other}bgr mr sub sal [{on_salad}], cae -parm{on_caesar}")
}

test "the question about a modifier after a moved side offers the dish, and then the side" {
  expect dialogs.outcome("bgr mr cae sub sal -crou")
    == "Is \"-crou\" for the Caesar salad, or for the side that it follows?"
      + " | It's for the Caesar salad (dish 2) | It's for the salad with the burger (dish 1)"
}

test "nothing is in doubt before a moved side, or after its brackets, a dish or a comma" {
  expect dialogs.outcome(
    each("bgr mr cae -crou sub sal", "bgr mr cae sub sal [] -crou", "sub sal cae -crou bgr mr")
  ) == "1 bgr mr sub sal, 1 cae -crou"
  expect dialogs.outcome("bgr mr cola sub sal, -crou cae")
    == "1 bgr mr sub sal, 1 cae -crou, 1 cola"
}

test "a modifier is asked about after a side that an answer moves, but not one that it replaces" {
  expect dialogs.outcome("club bgr mr rings sub sal -tom", "1 2")
    == "1 bgr mr sub rings, 1 club sub sal [-tom]"
  expect dialogs.outcome("bgr mr, cae sub sal rings -crou", "1 1")
    == "1 bgr mr sub rings, 1 cae -crou"
}

test "a modifier after a moved side isn't asked about once another answer has given it to the dish" {
  expect dialogs.outcome("bgr mr cae ++crou sub sal -crou", "2") == "1 bgr mr sub sal, 1 cae -crou"
  expect dialogs.outcome("bgr mr cae +chk sub sal +chk", "2") == "1 bgr mr sub sal, 1 cae ++chk"
  expect dialogs.outcome("bgr mr 2 sal sub sal (1)", "ranch vin")
    == "1 bgr mr sub sal, 2 sal (1 ranch) (1 vin)"
}

test "either answer about a modifier after a moved side takes an allergy along" {
  expect dialogs.outcome("bgr mr cae sub sal -crou !nut", "2")
    == "1 bgr mr sub sal [-crou] !nut, 1 cae !nut"
  expect dialogs.outcome("bgr mr, cola sub sal -crou !nut cae", "1 1")
    == "1 bgr mr sub sal !nut, 1 cae -crou !nut, 1 cola !nut"
}

test "each side that moved is offered, even beside the dish's own side" {
  inn = samples.inn()
  expect dialogs.outcome("stk 1 chili sub ff sub sal +ch", "3", inn)
    == "1 stk ff sub sal [+ch], 1 chili"
  expect dialogs.outcome("stk nil club ff sub sal +ch", "2", inn)
    == "1 stk nil sub sal [+ch], 1 club"
  expect dialogs.outcome("stk nil, stk ff soup sub sal +ch", "1 4", inn)
    == dialogs.outcome("stk nil sal [+ch], stk ff", menu: inn)
}
