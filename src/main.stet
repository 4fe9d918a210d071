// prize-odds FILE
//
// Compares each box's published odds with the exact ones, and lists the notices that need
// correcting.
import cli
import io
import system
import ./catalog { Catalog, Invalid }
import ./comparison { Comparison }
import ./layout { WrongAnswer }
import ./report

// Compares published prize odds with the exact ones.
data Options { file: cli.File }

Options is cli.Cli { file as "FILE" }

type Failure = invalid(Text) | read_failed(Text) | write_failed(Text) | wrong_answer(Text)

fn compare_all(prizes: Catalog) -> List<Comparison> {
  prizes.boxes.map(box => Comparison.of(prizes, box) catch e {
    fail match e {
      Invalid(problem) => Failure.invalid("{box.id}: {problem.message}")
      WrongAnswer(problem) => Failure.wrong_answer("{box.id}: {problem.message}")
    }
  })
}

fn run(options: Options) {
  source = io.read(options.file.path()) catch e { fail Failure.read_failed("{e}") }
  prizes = catalog.read(source) catch e { fail Failure.invalid(e.message) }
  comparisons = compare_all(prizes)
  io.write_stdout(report.text(comparisons)) catch e {
    fail Failure.write_failed("the report is incomplete: {e}")
  }
}

// Prints the message on standard error, with any control characters escaped, and returns the code.
fn report_error(exit_code: u8, message: Str) -> u8 {
  io.report(exit_code, "prize-odds: {system.unquoted_line(message)}")
}

fn main() -> u8 {
  options = cli.read<Options>("prize-odds") catch e { return cli.report(e) }
  run(options) catch failure {
    return match failure {
      :invalid(message) => report_error(1, message)
      :read_failed(message) => report_error(2, message)
      :write_failed(message) => report_error(3, message)
      :wrong_answer(message) => report_error(4, message)
    }
  }

  0
}
