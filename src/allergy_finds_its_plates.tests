// A model server, who knows whose each allergy is, writes it anywhere, and answers truthfully.
import ./dialogs
import ./samples

// In the menu's order, as an order's batches are.
const courses: [Str; 4] = ["bgr mr", "club", "cae", "cola"]
const allergens: [Str; 3] = ["egg", "kiwi", "soy"]
const guest_allergens: [Str; 2] = ["celery", "mustard"]

type Position = Int where 0 <= it <= 3

// It's written after a course, or else at the start. It's meant for one course, or else for all.
data Warning { after: Position?, meant_for: Position? }

// It's written on one of a course's two plates. The guest may also have had the earlier courses
// between the same commas.
data GuestWarning { course: Position, had_earlier: Bool }

data Scribble {
  has_comma_before: [Bool; 4],
  has_parentheses: [Bool; 4],
  warnings: [Warning; 3],
  guest_warnings: [GuestWarning?; 2],
}

fn Scribble.on_one_plate(self, course: Position) -> List<Text> {
  [0, 1].filter(at => @guest_warnings[at]?.course == course).map(at => copy guest_allergens[at])
}

fn Scribble.warnings_after(self, course: Position?) -> Text {
  var text = ""
  for at, warning in @warnings {
    if warning.after == course { text.add(" !{allergens[at]}") }
  }

  text
}

fn Scribble.line(self) -> Text {
  var line = @warnings_after(none)
  for at, course in courses {
    if @has_comma_before[at] { line.add(",") }
    notes = @warnings_after(at)
    own = @on_one_plate(at).map(name => " !{name}").join("")
    if own.is_empty() {
      line.add(if @has_parentheses[at] { " {course} ({notes})" } else { " {course}{notes}" })
    } else {
      line.add(" 2 {course}{notes} (1{own})")
    }
  }

  line
}

// An allergy that follows just one dish is that dish's. Only the server knows about any other.
fn Scribble.owner(self, warning: Warning) -> Position? {
  if warning.after is some(at) and (at == 0 or @has_comma_before[at]) {
    at
  } else {
    warning.meant_for
  }
}

// The allergies on each of the course's portions.
fn Scribble.expected(self, course: Position) -> List<List<Text>> {
  var shared = [0, 1, 2]
    .filter(at => (@owner(@warnings[at]) else course) == course)
    .map(at => copy allergens[at])
  for at, written in @guest_warnings {
    warning = written else continue
    if warning.had_earlier
        and course < warning.course
        and not @has_comma_before[course + 1..warning.course + 1].has(true) {
      shared.push(guest_allergens[at])
    }
  }

  own = @on_one_plate(course)
  if own.is_empty() {
    [shared.sorted()]
  } else {
    [shared.sorted(), (shared + own).sorted()].sorted()
  }
}

// The position of the truthful answer.
fn Scribble.reply(self, question: Str) -> Int {
  if allergens.find_where(name => question.contains("allergy to {name}")) is some(at) {
    return @warnings[at].meant_for else courses.size
  }

  at = guest_allergens.find_where(name => question.contains("allergy to {name}"))
    else panic("{question}")
  if @guest_warnings[at]?.had_earlier == true { 1 } else { 0 }
}

// The allergies on each portion of each dish, once the questions have been answered.
fn allergies_sent(
  typed: Str,
  most_questions: Int,
  reply: fn(Str) -> Int,
) -> List<List<List<Text>>> {
  understood = dialogs.settled_by(samples.diner(), typed, most_questions, (question, _) => {
    question.answers[reply(question.text)]
  })

  understood.order.batches.map(
    batch => batch.portions.map(portion => copy portion.plate.allergies).sorted()
  )
}

test "each allergy ends up on the dishes that the server means" (scribble: Scribble) {
  most_questions = allergens.size + guest_allergens.size
  expect allergies_sent(scribble.line(), most_questions, question => scribble.reply(question))
    == [0, 1, 2, 3].map(course => scribble.expected(course)).list()
}

test "an allergy in several subgroups is spread to just the earlier dishes that lack it" (
  is_written: [Bool; 4],
  is_spread: Bool,
) {
  var line = "", expected = List<List<List<Text>>>()
  for at, course in courses {
    line.add(if is_written[at] { " 2 {course} (1 !soy)" } else { " 2 {course}" })
    expected.push(
      if is_written[at] {
        [[], ["soy"]]
      } else if is_spread and is_written[at..].has(true) {
        [["soy"]]
      } else {
        [[]]
      }
    )
  }

  expect allergies_sent(line, 2, _ => if is_spread { 1 } else { 0 }) == expected
}
