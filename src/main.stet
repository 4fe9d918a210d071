// prize-odds FILE
//
// Prints the figures that the older module publishes for each box.
import cli
import io
import system
import ./catalog { Invalid }
import ./old_odds { OldOdds }

// Prints the published odds of each box.
data Options { file: cli.File }

Options is cli.Cli { file as "FILE" }

type Failure = invalid(Text) | read_failed(Text) | write_failed(Text)

fn report_on(source: [u8]) -> Text {
  prizes = catalog.read(source)
  var report = ""
  for box in prizes.boxes {
    for line in OldOdds.notice(old_odds.tables_of(prizes), box.root, box.draws, prizes.places) {
      report.add("{box.id} {line.name} {line.per_draw}\n")
    }
  }

  report
}

fn run(options: Options) {
  source = io.read(options.file.path()) catch e { fail Failure.read_failed("{e}") }
  report = report_on(source) catch Invalid(e) { fail Failure.invalid(e.message) }
  io.write_stdout(report) catch e { fail Failure.write_failed("the report is incomplete: {e}") }
}

// Prints the message on standard error, with any control characters escaped, and returns the code.
fn report_error(exit_code: u8, message: Str) -> u8 {
  io.report(exit_code, "prize-odds: {system.unquoted_line(message)}")
}

fn main() -> u8 {
  options = cli.read<Options>("prize-odds") catch e { return cli.report(e) }
  run(options) catch failure {
    return match failure {
      :invalid(message) => report_error(1, message)
      :read_failed(message) => report_error(2, message)
      :write_failed(message) => report_error(3, message)
    }
  }

  0
}
