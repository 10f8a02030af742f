// The sample menu and a few helpers, for the other tests.
import ./interpret
import ./menu { Dish, Menu }
import ./menu_file
import ./order { Order }
import ./question { Question }

pub const diner_file: [u8] = embed "../diner.menu"

pub fn diner() -> Menu {
  menu_file.parse(diner_file.utf8_lossy()) catch e { panic("diner.menu: {e.message}") }
}

pub fn dish(code: Str) -> Dish { diner().dish(code) else panic("the diner has no {code}") }

// The part in question, the question, and the line that each answer leads to.
pub fn summary(question: Question, line: Str) -> Text {
  outcomes = question.answers.map(answer => " | {answer.apply(line)}")
  "[{question.span.of_line(line)}] {question.text}{outcomes.join("")}"
}

pub fn order_of(line: Str) -> Order {
  understood = interpret.interpret(diner(), line) catch unclear {
    panic("{summary(unclear.questions[0], line)}")
  }

  understood.order
}
