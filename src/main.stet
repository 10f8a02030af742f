import cli
import io
import system
import ./menu { Menu }
import ./menu_file

// Checks a restaurant's menu.
data Options { menu: cli.File }

Options is cli.Cli { menu as "MENU" }

// The ways that a run can fail. Each one holds the message for the user.
type Failure = read_failed(Text)

fn load_menu(file: cli.File) -> Menu {
  text = io.read_text(file.path()) catch e { fail Failure.read_failed("{e}") }
  menu_file.parse(text) catch e {
    fail Failure.read_failed("{file.text()}:{e.line_number}: {e.message}")
  }
}

fn report_error(exit_code: u8, message: Str) -> u8 {
  io.report(exit_code, "shorthand: {system.unquoted_line(message)}")
}

fn main() -> u8 {
  options = cli.read<Options>("shorthand") catch e { return cli.report(e) }
  _ = load_menu(options.menu) catch failure {
    return match failure {
      :read_failed(message) => report_error(2, message)
    }
  }

  0
}
