// The burger's salad is written away from the burger, with modifiers after it.
import ./samples

// The modifiers take the place of the star. The replies are those that move the salad.
table Layout    | written: Str             | replies: Str {
  back          | "bgr mr cae sub sal *"   | ""
  forward       | "cae sub sal * bgr mr"   | ""
  subgroup      | "bgr mr cae sub sal (*)" | ""
  like_a_dish   | "bgr mr cae sal *"       | "1"
  over_comma    | "bgr mr, cae sub sal *"  | "1"
  ahead         | "cae sub sal *, bgr mr"  | "1"
  after_no_dish | "bgr mr, sub sal * cae"  | "1"
  at_the_start  | "sub sal * cae, bgr mr"  | "1"
}

type Owner = caesar | salad

// Either salad can take these.
const changes: [Str; 3] = ["-crou", "+chk", "++crou"]

test "each modifier that the side can take is asked about, and goes where the server says" (
  layout: Layout,
  owners: [Owner?; 2],
  is_extra: Bool,
  has_other_salad: Bool,
) {
  var written = "", replies = copy layout.replies, on_caesar = "", on_salad = ""
  for at, drawn in owners {
    owner = drawn else continue
    change = " {changes[if is_extra { at + 1 } else { at }]}"
    written.add(change)
    replies.add(if owner is :caesar { " 1" } else { " 2" })
    if owner is :caesar { on_caesar.add(change) } else { on_salad.add(change) }
  }

  // The side can't take `-parm`, so that needs no question.
  other = if has_other_salad { "club sub sal, " } else { "" }
  expect samples.outcome(other + layout.written.replace("*", "{written} -parm"), replies)
    == samples.outcome("{other}bgr mr sub sal [{on_salad}], cae -parm{on_caesar}")
}
