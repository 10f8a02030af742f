// An order line, from when it's typed until it's understood.
import ./question { Answer, Cutoff }

// The line as the server typed it, or as their answers have left it. Only `after` changes one, so
// the command and its tests all answer a question in the same way.
pub type OrderLine {
  pub readonly text: Text,
  pub readonly cutoffs: List<Cutoff> = [],  // What the answers have said that the text can't.
  pub readonly is_answered: Bool = false,   // Only then may the text have marks such as `<-tom>`.
}

pub fn OrderLine.new(typed: Str) -> OrderLine { OrderLine { text: typed } }

pub fn OrderLine.after(take self, answer: Answer) -> OrderLine {
  var cutoffs = take @cutoffs
  if answer.cutoff is some(cutoff) { cutoffs.push(cutoff) }
  OrderLine { text: answer.apply(@text), cutoffs, is_answered: true }
}
