// prize-odds FILE [--out FOLDER] [--language en|ko]
//
// Compares each box's published odds with the exact ones, and lists the notices that need
// correcting. With --out, it also writes each box's new notice.
import cli
import io
import system
import ./catalog { Catalog, Invalid, Places, PrizeBox }
import ./checks { Accepted, Checker }
import ./comparison { Comparison }
import ./layout { Layout, WrongAnswer }
import ./notice
import ./odds { Odds }
import ./report
import ./wording { Language }

// A file is only ever replaced by the notice that was just made, and only once every box has been
// accepted. Nothing is removed.
claim before io.save(_, contents, _) {
  compare_all returned _ and last notice.text returned text and contents == text
}

claim never uses files except [files.read, io.make_folders, io.save]

// Compares published prize odds with the exact ones.
data Options {
  file: cli.File,
  out: cli.File?,            // write each box's notice in this folder
  language: Language = :en,  // the notices' language
}

Options is cli.Cli {
  file as "FILE", out as "-o --out FOLDER", language as "--language"
}

type Failure = invalid(Text) | read_failed(Text) | write_failed(Text) | wrong_answer(Text)

fn compare_all(prizes: Catalog) -> List<Comparison> {
  // **No box is passed over.** Each has been accepted, and has its own comparison.
  claim if succeeds {
    result.size == prizes.boxes.size and every at, compared in result {
      compared.odds.box == prizes.boxes[at] and Comparison.of(prizes) returned compared
    }
  }

  // **A refusal doesn't wait.** No box is laid out, and no odds are worked out, until every box has
  // been accepted.
  claim before Layout.of(_, _) {
    every box in prizes.boxes { Checker.accept(_, prizes, box) returned _ }
  }

  claim before Odds.of(_, _) {
    every box in prizes.boxes { Checker.accept(_, prizes, box) returned _ }
  }

  var checker = Checker(), all = List<Accepted>()
  for at, box in prizes.boxes {
    invariant all.size == at and every done in 0..at { all[done].box == prizes.boxes[done] }

    all.push(for_box(box, () => checker.accept(prizes, box)))
  }

  all.map(accepted => {
    for_box(accepted.box, () => Comparison.of(prizes, Layout.of(prizes, accepted)))
  })
}

// Puts the box's id in the message if the work fails.
fn for_box<T>(box: PrizeBox, work: fn() -> T fails Invalid | WrongAnswer) -> T {
  work() catch e {
    fail match e {
      Invalid(problem) => Failure.invalid("{box.id}: {problem.message}")
      WrongAnswer(problem) => Failure.wrong_answer("{box.id}: {problem.message}")
    }
  }
}

// A notice that needed no correction is written too, so that it replaces one from an earlier run.
fn save_notices(
  folder: Path,
  input: Path,
  comparisons: [Comparison],
  places: Places,
  language: Language,
) {
  for compared in comparisons {
    if io.is_same_file(notice_path(folder, compared), input) {
      fail Failure.write_failed("the notice of {compared.odds.box.id} would replace the input")
    }
  }

  io.make_folders(folder)
  for compared in comparisons {
    text = notice.text(compared.odds, places, language)
    io.save(notice_path(folder, compared), text)
  }
}

fn notice_path(folder: Path, compared: Comparison) -> Path { "{folder}/{compared.odds.box.id}.txt" }

fn carry_out(options: Options) {
  source = io.read(options.file.path()) catch e { fail Failure.read_failed("{e}") }
  prizes = catalog.read(source) catch e { fail Failure.invalid(e.message) }
  comparisons = compare_all(prizes)
  if options.out is some(folder) {
    save_notices(
      folder.path(),
      options.file.path(),
      comparisons,
      prizes.places,
      options.language,
    ) catch io.Error(e) {
      fail Failure.write_failed("the notices are incomplete: {e}")
    }
  }

  io.write_stdout(report.text(comparisons)) catch e {
    fail Failure.write_failed("the report is incomplete: {e}")
  }
}

// Prints the message on standard error, with any control characters escaped, and returns the code.
fn report_error(exit_code: u8, message: Str) -> u8 {
  io.report(exit_code, "prize-odds: {system.unquoted_line(message)}")
}

fn main() -> u8 {
  options = cli.read<Options>("prize-odds") catch e { return cli.report(e) }
  carry_out(options) catch failure {
    return match failure {
      :invalid(message) => report_error(1, message)
      :read_failed(message) => report_error(2, message)
      :write_failed(message) => report_error(3, message)
      :wrong_answer(message) => report_error(4, message)
    }
  }

  0
}
