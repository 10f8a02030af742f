const line = "3 bgr (1 +ch) cola-on"
const cheese = Span { start: 9, end: 12 }
const onion = Span { start: 18, end: 21 }

test "an answer rewrites the line and keeps it tidy" {
  edits = [onion.erase(), cheese.append("mr"), Span { start: 14, end: 18 }.prepend(",")]
  expect Answer { label: "", edits }.apply(line) == "3 bgr (1 +ch mr), cola"
  expect leave_out(cheese).apply(line) == "3 bgr (1) cola-on"
}

test "an answer is picked by its code if it has one, and otherwise by its number" {
  rare = Answer { label: "medium rare", edits: [], code: "mr" }
  question = Question { span: cheese, text: "Which?", answers: [leave_out(cheese), rare] }
  expect question.rows(line) == [
    "  3 bgr (1 +ch) cola-on",
    "           ^^^",
    "Which?",
    "  1   Leave it out",
    "  mr  medium rare",
  ]
  expect question.answer_for(" MR ") == rare
  expect question.answer_for("1") == leave_out(cheese)
  expect question.answer_for(each("", "0", "2", "m")) is none
}

test "a long line is cut down to what's near the question, without its control characters" {
  question = Question { span: Span { start: 100, end: 101 }, text: "?" }
  expect question.rows("{"é".repeat(50)}\u{1b}{"b".repeat(50)}")[..2]
    == ["  ...{"é".repeat(18)}\u{fffd}{"b".repeat(36)}...", "  {" ".repeat(21)}^"]
}
