import cli
import io
import system
import ./interpret { Understood }
import ./menu { Menu }
import ./menu_file
import ./normal_line
import ./order { is_from }
import ./order_line { OrderLine }
import ./question { Answer, Question }
import ./read_back
import ./tickets

// Expands a server's order codes into kitchen tickets. With no ORDER, it reads one from each line
// of standard input. An order looks like '3 bgr mr -on (1 +ch sub sal)'.
data Options {
  menu: cli.File,  // the menu's file, such as diner.menu
  order: cli.Rest,
  ask: Bool,  // wait for answers even if standard input isn't a terminal
}

Options is cli.Cli { menu as "MENU", order as "ORDER" }

// The kitchen gets nothing but the order of a line that raised no question.
claim never uses Stdout except [send, print_help, cli.read, cli.report]

claim before print_help(_) { interpret.interpret never called }

claim before send(_, sent) {
  last interpret.interpret returned understood and understood == sent
}

// The ways that a run can fail. Each one holds the message for the user.
type Failure = read_failed(Text) | write_failed(Text)

fn load_menu(file: cli.File) -> Menu {
  text = io.read_text(file.path()) catch e { fail Failure.read_failed("{e}") }
  menu_file.parse(text) catch e {
    fail Failure.read_failed("{file.text()}:{e.line_number}: {e.message}")
  }
}

fn send(menu: Menu, understood: Understood) {
  proved require is_from(understood.order, menu)
  claim if succeeds {
    io.printed() is some(printed)
      and printed.starts_with(tickets.rows(menu, understood.order).join("\n"))
  }

  rows = tickets.rows(menu, understood.order)
    + understood.notes.map(note => "Note: {note}")
    + ["Read back: {read_back.sentence(understood.order)}"]
    + ["Order: {normal_line.of_order(menu, understood.order)}", ""]
  io.write_stdout("{rows.join("\n")}\n") catch e {
    fail Failure.write_failed("the tickets are incomplete: {e.text()}")
  }
}

// Where the server types. Prompts and questions go to standard error, so that standard output can
// go to a printer.
unique type Session { input: io.Reader, is_terminal: Bool, can_ask: Bool }

fn Session.next_line(edit self, prompt: Str) -> Text? {
  if @is_terminal { _ = Stderr.write(prompt) }
  line = @input.read_line() catch e { fail Failure.read_failed("{e}") }
  if @is_terminal and line is none { io.print_error("") }
  line?.utf8_lossy()
}

// Returns none if the server gives up on the order, or the input ends.
fn Session.ask(edit self, question: Question, line: Str) -> Answer? {
  show(question, line)
  if question.answers.is_empty() { return none }
  loop {
    reply = try @next_line("answer (Enter cancels)> ")
    if reply.is_blank() { return none }
    if question.answer_for(reply) is some(answer) { return answer }
    io.print_error("That isn't one of the answers.")
  }
}

// Asks until the line is clear. If nobody can be asked, it shows the questions and returns none.
fn Session.settle(edit self, menu: Menu, typed: Str) -> Understood? {
  claim if succeeds and result is some(understood) { is_from(understood.order, menu) }

  var line = OrderLine(typed)
  loop {
    return interpret.interpret(menu, line) catch unclear {
      if not @can_ask {
        for question in unclear.questions { show(question, line.text) }
        return none
      }

      answer = try @ask(unclear.questions[0], line.text)
      line = line.after(answer)
      continue
    }
  }
}

fn show(question: Question, line: Str) { io.print_error(question.rows(line).join("\n")) }

// Returns whether the order went to the kitchen.
fn Session.take_order(edit self, menu: Menu, line: Str) -> Bool {
  claim send.calls.size <= 1
  claim if succeeds { result == send returned _ }

  understood = @settle(menu, line) else {
    io.print_error("This order was not sent.\n")
    return false
  }

  send(menu, understood)
  true
}

// Returns whether every order went to the kitchen.
fn run(options: Options) -> Bool {
  menu = load_menu(options.menu)

  // Options stop at the menu, since `-h` may be a modifier. No modifier starts with two dashes.
  rest = options.order.texts()
  words = rest.filter(word => word != "--ask" and word != "--")
  is_terminal = Terminal.is_terminal(:input)
  can_ask = options.ask or rest.has("--ask") or is_terminal
  var session = Session { input: io.stdin(), is_terminal, can_ask }
  if not words.is_empty() { return session.take_order(menu, words.join(" ")) }

  var all_sent = true
  while session.next_line("order> ") is some(line) {
    if not line.is_blank() and not session.take_order(menu, line) { all_sent = false }
  }

  all_sent
}

fn report_error(exit_code: u8, message: Str) -> u8 {
  io.report(exit_code, "shorthand: {system.unquoted_line(message)}")
}

// If cli printed the help, it would end with its own exit code when that fails.
fn print_help(help: [LogLine]) -> u8 {
  io.write_stdout(help.map(row => "{row.unquoted()}\n").join("")) catch e {
    return report_error(3, "the help is incomplete: {e.text()}")
  }

  0
}

fn main() -> u8 {
  options = cli.read<Options>("shorthand", prints_help: false) catch e {
    return if e.reason is :help { print_help(e.help) } else { cli.report(e) }
  }

  all_sent = run(options) catch failure {
    return match failure {
      :read_failed(message) => report_error(2, message)
      :write_failed(message) => report_error(3, message)
    }
  }

  if all_sent { 0 } else { 1 }
}
