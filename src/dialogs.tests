// Ways to answer a line's questions, for the other tests.
import ./interpret { Understood }
import ./menu { Menu }
import ./normal_line
import ./order { Order }
import ./order_line { OrderLine }
import ./question { Answer, Question }
import ./samples

// The question that the server would be asked next, or none if the line is understood.
pub fn next_question(line: OrderLine, menu: Menu = samples.diner()) -> Question? {
  _ = interpret.interpret(menu, line) catch unclear { return unclear.questions[0] }
  none
}

pub type BadReply = no_question | no_such_answer

// The line after these replies, which are parted by spaces.
pub fn answered(typed: Str, replies: Str, menu: Menu = samples.diner()) -> OrderLine {
  var line = OrderLine(typed)
  for reply in replies.words() {
    question = next_question(line, menu) else fail BadReply.no_question
    line = line.after(question.answer_for(reply) else fail BadReply.no_such_answer)
  }

  line
}

// The normalized line after these replies, or else the next question with its answers.
pub fn outcome(typed: Str, replies: Str = "", menu: Menu = samples.diner()) -> Text {
  line = answered(typed, replies, menu)
  understood = interpret.interpret(menu, line) catch unclear {
    question = unclear.questions[0]
    return question.text + question.answers.map(answer => " | {answer.label}").join("")
  }

  normal_line.of_order(menu, understood.order)
}

// Has a model server answer until the line is understood.
pub fn settled_by(
  menu: Menu,
  typed: Str,
  most_questions: Int,
  server: fn(Question, OrderLine) -> Answer,
) -> Understood {
  var line = OrderLine(typed)
  for _ in 0..=most_questions {
    return interpret.interpret(menu, line) catch unclear {
      line = line.after(server(unclear.questions[0], line))
      continue
    }
  }

  panic("something was asked about twice")
}

// An order that's sent, and the labels of the answers that led to it.
pub data Ending { order: Order, labels: List<Text> }

// What's sent for every way of answering the line's questions.
pub fn endings(typed: Str, menu: Menu = samples.diner()) -> List<Ending> {
  var open: List<(OrderLine, List<Text>)> = [(OrderLine(typed), [])], found = List<Ending>()
  while open.pop() is some((line, labels)) {
    if labels.size > typed.size { panic("the questions never end") }
    understood = interpret.interpret(menu, line) catch unclear {
      for answer in unclear.questions[0].answers {
        open.push((line.after(answer), labels + [answer.label]))
      }

      continue
    }

    found.push(Ending { order: understood.order, labels })
  }

  found
}
