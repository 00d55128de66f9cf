// The command that drives the library. Only this file reads or prints.
import cli
import io
import system
import time
import ./clock { ClockTime }
import ./lessons { Length, Lesson, Name }
import ./payroll { Period, payroll_for }
import ./quotes { quote_extra }
import ./report
import ./roster { Roster }

// Works out swimming instructors' pay from a roster in JSON.
data Options { command: Command }

type Command =
  | pay(roster: cli.FileOrDash)             // show each instructor's blocks, pay and warnings
  | quote(roster: cli.FileOrDash, Extra)    // price an extra lesson for each instructor
  | payroll(roster: cli.FileOrDash, Range)  // add up each instructor's pay for a period, as CSV

data Extra {
  date: time.Date,   // the lesson's date, as in 2027-01-11
  start: ClockTime,  // when it starts, as in 16:30
  minutes: Length,   // how long it lasts
  pool: Name,        // one of the roster's pools
}

data Range {
  from: time.Date,  // the period's first day, as in 2027-01-11
  to: time.Date,    // its last day
} where from <= to, "--from is after --to"

Options is cli.Cli { command as "COMMAND" }

Extra is cli.Cli {
  date as "--date DATE", start as "--start TIME", pool as "--pool NAME"
}

Range is cli.Cli { from as "--from DATE", to as "--to DATE" }

type Failure = unreadable(Text) | refused(Text) | output_lost(Text)

fn load(file: cli.FileOrDash) -> Roster {
  claim if succeeds {
    any io.Reader.read_all(_) returned source {
      Roster.from_json(source) returns roster and identical(result, roster)
    }
  }

  source = io.reader_or_stdin(file.path()).read_all() catch e { fail Failure.unreadable("{e}") }
  Roster.from_json(source) catch e { fail Failure.refused("{e}") }
}

fn run(command: Command) {
  // What's printed is the library's answer for the roster that was loaded, and nothing else.
  claim if succeeds {
    match command {
      :pay(file) => any load(from) returned loaded {
        from == file
          and io.printed() == report.statements_text(loaded.statements(), loaded.agreement).bytes
      }
      :quote(file, Extra { date, start, minutes, pool }) => any load(from) returned loaded {
        from == file
          and quote_extra(loaded, Lesson { date, start, minutes, pool }) returns offers
          and io.printed() == report.quotes_text(offers, loaded.agreement).bytes
      }
      :payroll(file, range) => any load(from) returned loaded {
        from == file and any payroll_for(roster, period) returned rows {
          identical(roster, loaded)
            and period.from == range.from
            and period.to == range.to
            and io.printed() == report.payroll_csv(rows, loaded.agreement).bytes
        }
      }
    }
  }

  output = match command {
    :pay(file) => {
      loaded = load(file)
      report.statements_text(loaded.statements(), loaded.agreement)
    }
    :quote(file, Extra { date, start, minutes, pool }) => {
      loaded = load(file)
      offers = quote_extra(loaded, Lesson { date, start, minutes, pool }) catch e {
        fail Failure.refused("{e}")
      }

      report.quotes_text(offers, loaded.agreement)
    }
    :payroll(file, Range { from, to }) => {
      loaded = load(file)
      report.payroll_csv(payroll_for(loaded, Period { from, to }), loaded.agreement)
    }
  }

  io.with_stdout(add => add(output)) catch e { fail Failure.output_lost("output was lost: {e}") }
}

fn report_error(exit_code: u8, message: Str) -> u8 {
  io.report(exit_code, "swimpay: {system.unquoted_line(message)}")
}

fn main() -> u8 {
  options = cli.read<Options>("swimpay") catch e { return cli.report(e) }
  run(options.command) catch failure {
    return match failure {
      :refused(message) => report_error(1, message)
      :unreadable(message) => report_error(2, message)
      :output_lost(message) => report_error(3, message)
    }
  }

  0
}
