import cli
import io
import system
import ./interpret { Understood }
import ./menu { Menu }
import ./menu_file
import ./normal_line
import ./question { Question }
import ./read_back
import ./tickets

// Expands a server's order codes into kitchen tickets. With no ORDER, it reads one from each line
// of standard input. An order looks like '3 bgr mr -on (1 +ch sub sal)'.
data Options { menu: cli.File, order: List<cli.AnyText> }

Options is cli.Cli { menu as "MENU", order as "ORDER" }

// The ways that a run can fail. Each one holds the message for the user.
type Failure = read_failed(Text) | write_failed(Text)

fn load_menu(file: cli.File) -> Menu {
  text = io.read_text(file.path()) catch e { fail Failure.read_failed("{e}") }
  menu_file.parse(text) catch e {
    fail Failure.read_failed("{file.text()}:{e.line_number}: {e.message}")
  }
}

fn next_line(edit input: io.Reader) -> Text? {
  line = input.read_line() catch e { fail Failure.read_failed("{e}") }
  line?.utf8_lossy()
}

fn show(question: Question, line: Str) { io.print_error(question.rows(line).join("\n")) }

fn send(menu: Menu, understood: Understood) {
  rows = tickets.rows(menu.stations, understood.order)
    + understood.notes.map(note => "Note: {note}")
    + ["Read back: {read_back.sentence(understood.order)}"]
    + ["Order: {normal_line.of_order(menu, understood.order)}", ""]
  io.write_stdout("{rows.join("\n")}\n") catch e {
    fail Failure.write_failed("the tickets are incomplete: {e.text()}")
  }
}

// Returns whether the order went to the kitchen.
fn take_order(menu: Menu, line: Str) -> Bool {
  understood = interpret.interpret(menu, line) catch unclear {
    for question in unclear.questions { show(question, line) }
    io.print_error("This order was not sent.\n")
    return false
  }

  send(menu, understood)
  true
}

// Returns whether every order went to the kitchen.
fn run(options: Options) -> Bool {
  menu = load_menu(options.menu)
  if not options.order.is_empty() {
    return take_order(menu, options.order.map(word => word.text()).join(" "))
  }

  var input = io.stdin(), all_sent = true
  while next_line(edit input) is some(line) {
    if not line.is_blank() and not take_order(menu, line) { all_sent = false }
  }

  all_sent
}

fn report_error(exit_code: u8, message: Str) -> u8 {
  io.report(exit_code, "shorthand: {system.unquoted_line(message)}")
}

fn main() -> u8 {
  options = cli.read<Options>("shorthand") catch e { return cli.report(e) }
  all_sent = run(options) catch failure {
    return match failure {
      :read_failed(message) => report_error(2, message)
      :write_failed(message) => report_error(3, message)
    }
  }

  if all_sent { 0 } else { 1 }
}
