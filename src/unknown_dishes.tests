// A server orders a dish that the menu doesn't have, among others that it does.
import ./dialogs
import ./order_line { OrderLine }

// What's written after the unknown dish, and whether it says how to make that dish.
table Note     | written: Str  | is_for_dish: Bool {
  removal      | "-tom"        | true
  addition     | "add avo"     | true
  misspelled   | "+cheeze"     | true
  option       | "wd"          | true
  substitution | "sub sal"     | true
  subgroup     | "(1 +ch)"     | true
  guest        | "(!kiwi)"     | true
  allergy      | "!nut"        | false
  long_allergy | "!star-fruit" | false
  joined       | "!nut+mush"   | true
  table_name   | "#4"          | false
  unknown_word | "xyzzy"       | false
}

fn can_leave_out(line: Str) -> Bool {
  question = dialogs.next_question(OrderLine(line)) else panic("the pizza wasn't asked about")
  expect question.span.of_line(line) == "pizza"
  question.answers.any(answer => not answer.apply(line).contains("pizza"))
}

type Notes = List<Note> where it.size <= 3

test "an unknown dish can be left out just if nothing of its own would be left for another dish" (
  notes: Notes,
) {
  before = each("", "bgr mr", "stk", "club,")
  after = each("", "cae -parm", "2 bgr wd", ", mr bgr")
  expect can_leave_out("{before} pizza {notes.map(note => note.written).join(" ")} {after}")
    == not notes.any(note => note.is_for_dish)
}

test "after an unknown dish, a code such as `ff` counts as an option if an earlier dish offers it" {
  expect not can_leave_out(each("stk mr pizza ff", "bgr mr pizza ff", "bgr mr cola pizza ff"))
  expect can_leave_out(each("cola pizza ff", "stk mr, pizza ff", "stk mr pizza 1 ff"))
}

expect can_leave_out("2 bgr mr (1 pizza +ch) -on")
