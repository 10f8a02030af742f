// A model server, who knows whose each allergy is, writes it anywhere, and answers truthfully.
import ./interpret
import ./samples

// In the menu's order, as an order's batches are.
const courses: [Str; 4] = ["bgr mr", "club", "cae", "cola"]
const allergens: [Str; 3] = ["egg", "kiwi", "soy"]

type Position = Int where 0 <= it <= 3

// It's written after a course, or else at the start. It's meant for one course, or else for all.
data Warning { after: Position?, meant_for: Position? }

data Scribble { has_comma_before: [Bool; 4], has_parentheses: [Bool; 4], warnings: [Warning; 3] }

fn Scribble.warnings_after(self, course: Position?) -> Text {
  var text = ""
  for at, warning in @warnings {
    if warning.after == course { text.add(" !{allergens[at]}") }
  }

  text
}

fn Scribble.line(self) -> Text {
  var line = @warnings_after(none)
  for at, course in courses {
    if @has_comma_before[at] { line.add(",") }
    notes = @warnings_after(at)
    line.add(if @has_parentheses[at] { " {course} ({notes})" } else { " {course}{notes}" })
  }

  line
}

// An allergy that follows just one dish is that dish's. Only the server knows about any other.
fn Scribble.owner(self, warning: Warning) -> Position? {
  if warning.after is some(at) and (at == 0 or @has_comma_before[at]) {
    at
  } else {
    warning.meant_for
  }
}

fn Scribble.expected(self, course: Position) -> List<Text> {
  [0, 1, 2]
    .filter(at => (@owner(@warnings[at]) else course) == course)
    .map(at => copy allergens[at])
}

test "each allergy ends up on the dishes that the server means" (scribble: Scribble) {
  diner = samples.diner()
  var line = scribble.line()
  for _ in 0..=allergens.size {
    understood = interpret.interpret(diner, line) catch unclear {
      question = unclear.questions[0]
      asked = allergens.find_where(name => question.text.contains("allergy to {name}"))
        else panic("{samples.summary(question, line)}")
      line = question.answers[scribble.warnings[asked].meant_for else courses.size].apply(line)
      continue
    }

    expect understood.order.batches.map(batch => batch.portions[0].plate.allergies)
      == [0, 1, 2, 3].map(course => scribble.expected(course)).list()
    return
  }

  panic("an allergy was asked about twice")
}
