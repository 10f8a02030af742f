// Questions for the server. An answer is a rewrite of the order line, and perhaps a cutoff. The
// line is then read afresh, so an answered line passes through the same checks as a typed one.
import printf
import unicode

// How much of the line is shown on each side of the part in question.
const context_bytes = 36

// Byte offsets in the line.
pub data Span { start: Size, end: Size } where start <= end

pub fn Span.through(self, last: Span) -> Span { Span { start: @start, end: last.end } }

pub fn Span.of_line(self, line: Str) -> Str { line[@start..@end] }

pub data Edit { span: Span, text: Text }

pub fn Span.replace(self, text: Str) -> Edit { Edit { span: self, text } }

pub fn Span.erase(self) -> Edit { @replace("") }

pub fn Span.prepend(self, text: Str) -> Edit { Span { start: @start, end: @start }.replace(text) }

pub fn Span.append(self, text: Str) -> Edit { Span { start: @end, end: @end }.replace(text) }

// Records an answer about whose an allergy is. The line can't, since a comma would speak of every
// allergy, so it's kept beside the line. It says two things:
// - The allergy doesn't reach from the dish at this position back to the ones before it.
// - The allergy has been answered for between that dish's commas, so it stays as answered even if a
//   modifier moves away from it.
pub data Cutoff { allergy: Text, dish: Int }

// An answer with no code is picked by its number. Its edits mustn't overlap.
pub data Answer {
  label: Text,
  edits: List<Edit>,
  // Those that each of the question's answers also makes.
  common_edits: Frozen<List<Edit>>? = none,
  code: Text? = none,
  cutoff: Cutoff? = none,
}

pub fn leave_out(span: Span) -> Answer { Answer { label: "Leave it out", edits: [span.erase()] } }

pub fn Answer.apply(self, line: Str) -> Text {
  var rewritten = "", done = 0, edits = copy @edits
  if @common_edits is some(common) { edits.extend(common) }
  for change in edits.sorted_by(change => (change.span.start, change.span.end)) {
    add_words(edit rewritten, line[done..change.span.start])
    add_words(edit rewritten, change.text)
    done = change.span.end
  }

  add_words(edit rewritten, line[done..])
  rewritten
}

fn add_words(edit line: Text, piece: Str) {
  words = piece.trim()
  is_tight = line.is_empty()
    or ["(", "["].any(sign => line.ends_with(sign))
    or [")", "]", ","].any(sign => words.starts_with(sign))
  if not is_tight and not words.is_empty() { line.push(' ') }
  line.add(words)
}

// If there are no answers, the line has to be typed again.
pub data Question { span: Span, text: Text, answers: List<Answer> = [] }

fn Question.keys(self) -> List<Text> {
  var keys = List<Text>()
  for at, answer in @answers { keys.push(answer.code else "{at + 1}") }
  keys
}

pub fn Question.answer_for(self, reply: Str) -> Answer? {
  @answers[try @keys().find(unicode.lower(unicode.trim(reply)))]
}

// The part in question, underlined in its line, and then the question and its answers.
pub fn Question.rows(self, line: Str) -> List<Text> {
  before = line[..@span.start]
  after = line[@span.end..]
  left = if before.size > context_bytes {
    "...{before.last_bytes(context_bytes)}"
  } else {
    copy before
  }

  right = if after.size > context_bytes {
    "{after.first_bytes(context_bytes)}..."
  } else {
    copy after
  }

  part = printable(@span.of_line(line))
  indent = " ".repeat(unicode.display_width(printable(left)))
  var rows: List<Text> = [
    "  {printable(left)}{part}{printable(right)}",
    "  {indent}{"^".repeat(max(unicode.display_width(part), 1))}",
    @text,
  ]

  keys = @keys()
  width = keys.map(key => unicode.display_width(key)).max() else 0
  for at, answer in @answers {
    rows.push("  {unicode.pad_end(keys[at], width)}  {answer.label}")
  }

  rows
}

fn printable(text: Str) -> Text { printf.replace_control_chars(text.replace("\t", " ")) }
