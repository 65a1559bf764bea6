// voter-roll BYLAWS [EVENTS]
import cli
import io
import json
import system
import time { Date }
import ./bylaws
import ./render { render }
import ./replay { Replay }
import ./report { Report }

// Replays a foundation's events, and reports today's roll, each motion's result and the members
// who are close to losing active status.
data Options {
  bylaws: cli.File,   // the thresholds, as JSON
  events: cli.File?,  // one JSON object on each line (default: standard input)
  today: Date?,       // the day to report on, as 2026-03-01 (default: today in UTC)
  json: Bool,         // print JSON
}

Options is cli.Cli {
  bylaws as "BYLAWS", events as "EVENTS", today as "--today DATE"
}

data BadInput { message: Text }

fn read_report(options: Options) -> Report {
  rules = bylaws.parse(io.read(options.bylaws.path())) catch json.Error(e) {
    fail BadInput { message: "bylaws: {e}" }
  }

  var log = Replay.new(rules, options.today else time.date(Clock.now()))
  io.reader_or_stdin(options.events?.path())
      .each_line(line => log.add_line(line)) catch replay.BadLine(e) {
    fail BadInput { message: "{e}" }
  }

  Report.of(log.finish())
}

fn complain(exit_code: u8, message: Str) -> u8 {
  io.report(exit_code, "voter-roll: {system.unquoted_line(message)}")
}

fn main() -> u8 {
  options = cli.read<Options>("voter-roll") catch e { return cli.report(e) }
  findings = read_report(options) catch e {
    return match e {
      BadInput(bad) => complain(1, bad.message)
      io.Error(error) => complain(2, "{error}")
    }
  }

  output = if options.json { json.encode(findings) + "\n" } else { render(findings) }
  io.with_stdout(add => add(output)) catch e { return complain(3, "the output is incomplete: {e}") }
  0
}
