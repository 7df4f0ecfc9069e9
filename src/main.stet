// The command: reads a setup and a log, and prints the library's report.
import cli
import io
import json
import system
import time
import ../relief { Entry, Problem, Setup }
import ./render { render }

// Reports what each site still lacks, how long it has waited and who should be alerted.
data Options {
  setup: cli.File,      // sites, items, kits, substitutes, escalation times and routes, as JSON
  log: cli.FileOrDash,  // one JSON entry on each line, or - for standard input
  at: time.Timestamp?,  // report as of this time, such as 2027-01-07T12:00:00Z, instead of now
  is_json: Bool,        // print the report as JSON
}

Options is cli.Cli {
  setup as "SETUP", log as "LOG", at as "--at TIME", is_json as "--json"
}

// The ways that a run can fail. Each one holds the message for the user.
type Failure = invalid(Text) | read_failed(Text) | write_failed(Text)

fn read_setup(file: cli.File) -> Setup {
  source = io.read(file.path()) catch e { fail Failure.read_failed("{e}") }
  json.decode_strict<Setup>(source) catch e { fail Failure.invalid("setup: {e}") }
}

fn read_log(file: cli.FileOrDash) -> List<Entry> {
  source = io.reader_or_stdin(file.path()).read_all() catch e { fail Failure.read_failed("{e}") }
  text = source.utf8() else fail Failure.invalid("log: it isn't UTF-8")
  relief.parse_log(text) catch e { fail Failure.invalid("log: {e}") }
}

fn run(options: Options) {
  rules = read_setup(options.setup)
  log = read_log(options.log)
  as_of = options.at?.moment() else Clock.now()
  report = relief.reconcile(rules, log, as_of) catch e {
    fail Failure.invalid(if e is Problem(_) { "setup: {e}" } else { "log: {e}" })
  }

  output = if options.is_json { json.pretty(json.encode(report)) + "\n" } else { render(report) }
  io.with_stdout(printer => printer(output)) catch e {
    fail Failure.write_failed("the output is incomplete: {e.text()}")
  }
}

// Prints the message on standard error, with any control characters escaped, and returns the code.
fn report_error(exit_code: u8, message: Str) -> u8 {
  io.report(exit_code, "relief: {system.unquoted_line(message)}")
}

fn main() -> u8 {
  options = cli.read<Options>("relief") catch e { return cli.report(e) }
  run(options) catch failure {
    return match failure {
      :invalid(message) => report_error(1, message)
      :read_failed(message) => report_error(2, message)
      :write_failed(message) => report_error(3, message)
    }
  }

  0
}
