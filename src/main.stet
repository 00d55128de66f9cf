// The command that drives the library. Only this file reads or prints.
import cli
import io
import system
import ./report
import ./roster { Roster }

// Works out swimming instructors' pay from a roster in JSON.
data Options { command: Command }

type Command =
  | pay(roster: cli.FileOrDash)  // show each instructor's blocks, pay and warnings

Options is cli.Cli { command as "COMMAND" }

type Failure = unreadable(Text) | refused(Text) | output_lost(Text)

fn load(file: cli.FileOrDash) -> Roster {
  source = io.reader_or_stdin(file.path()).read_all() catch e { fail Failure.unreadable("{e}") }
  Roster.from_json(source) catch e { fail Failure.refused("{e}") }
}

fn run(command: Command) {
  output = match command {
    :pay(file) => {
      loaded = load(file)
      report.statements_text(loaded.statements(), loaded.agreement)
    }
  }

  io.with_stdout(add => add(output)) catch e { fail Failure.output_lost("output was lost: {e}") }
}

fn report_error(exit_code: u8, message: Str) -> u8 {
  io.report(exit_code, "swimpay: {system.unquoted_line(message)}")
}

fn main() -> u8 {
  options = cli.read<Options>("swimpay") catch e { return cli.report(e) }
  run(options.command) catch failure {
    return match failure {
      :refused(message) => report_error(1, message)
      :unreadable(message) => report_error(2, message)
      :output_lost(message) => report_error(3, message)
    }
  }

  0
}
