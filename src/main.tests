// The command itself: its options, exit codes and files. These tests run the real main, and the
// real Python, on a simulated machine. The helpers let other modules' tests do that too.
import server/scenarios {
  CommandResult, check_all_or_nothing, check_concurrent, read_file, run_command, write_file,
}
import ./catalog
import ./old_odds { OldOdds }
import ./results { notice_of }
import ./samples { Sketch, box_of, file_of, numbered }

// ## Running the command

pub fn with_file(source: Str, scene: fn()) {
  scenarios.run(main, autostart: false, files: [("in.json", source)], scene)
}

// Expects this report, and nothing on standard error.
pub fn expect_report(source: Str, report: Str) {
  with_file(source, () => {
    expect run_command("in.json") == CommandResult { stdout: report }
  })
}

// Expects this message, with no report and no notice.
pub fn expect_refused(source: Str, message: Str) {
  with_file(source, () => {
    expect run_command("in.json --out out")
      == CommandResult { exit_code: 1, stderr: "prize-odds: {message}\n" }
    expect read_file("out/box.txt") is none
  })
}

// Returns the lines of the box's rules, in its notice in this language.
pub fn rules_in(source: Str, id: Str, language: Language) -> List<Text> {
  var rules = List<Text>()
  with_file(source, () => {
    expect run_command("in.json --out out --language {language.name}").exit_code == 0
    notice = read_file("out/{id}.txt") else panic("it was written")
    rules = notice.split_text("\n\n")[1].lines().map(line => Text(line))
  })

  rules
}

pub const coins = `
  {
    "tables": {
      "coin": [{"table": "win", "weight": 1}, {"item": "tails", "weight": 3}],
      "win": [{"item": "앞면", "weight": 1}]
    },
    "boxes": [
      {"id": "plain", "name": "Plain", "table": "coin", "draws": [2]},
      {
        "id": "kind", "name": "Kind", "table": "coin", "draws": [2],
        "pity": {"table": "win", "guaranteed_at": 2}
      }
    ]
  }
  `

pub const coins_report = """
  plain (Plain)

  Prize  On draw 2
  tails     75.00%
  앞면      25.00%

  Prize  Within 2  Expected draws
  tails    93.75%            1.33
  앞면     43.75%            4.00

  kind (Kind)

  Prize         On draw 2
  tails  75.00% -> 18.75%
  앞면   25.00% -> 81.25%

  Prize                     Within 2  Expected draws
  Any from win  43.75% -> guaranteed    4.00 -> 1.75
  tails                       93.75%            1.33
  앞면          43.75% -> guaranteed    4.00 -> 1.75

  Notices that need correcting: 1 of 2
    kind (Kind): 6 wrong figures

  """

// ## The report and the exit codes

test "the report compares every box, and lists those that need correcting" with scenarios {
  with_file(coins, () => {
    expect run_command("in.json") == CommandResult { stdout: coins_report }
  })
}

test "a notice is listed if its rounding hides a prize or a failure" with scenarios {
  with_file(coins.replace(`"weight": 3`, `"weight": 999999`), () => {
    expect run_command("in.json").stdout
      .contains("  plain (Plain): 2 possible wins shown as 0%, 2 uncertain wins shown as 100%\n")
  })
}

test "a file with no boxes has nothing to correct" with scenarios {
  with_file(`{"tables": {}, "boxes": []}`, () => {
    expect run_command("in.json")
      == CommandResult { stdout: "Notices that need correcting: 0 of 0\n" }
  })
}

test "a wrong answer from Python stops the command" with scenarios {
  with_file(coins, () => {
    OldOdds.flatten.answer_next([])
    expect run_command("in.json") == CommandResult {
      exit_code: 4,
      stderr: "prize-odds: plain: the flattened chances of \"coin\" don't add up to one\n",
    }
  })
}

test "a missing file is reported" with scenarios {
  with_file(coins, () => {
    expect run_command("x")
      == CommandResult { exit_code: 2, stderr: "prize-odds: \"x\": no such file or folder\n" }
  })
}

// ## Writing notices

test "--out writes every box's notice, and replaces an earlier one" with scenarios {
  with_file(coins, () => {
    write_file("out/plain.txt", "stale")
    expect run_command("in.json --out out") == CommandResult { stdout: coins_report }
    expect read_file("out/plain.txt")?.starts_with("Plain: prize odds\n") == true
    expect read_file("out/kind.txt")?.contains("is guaranteed within 2 draws") == true
  })
}

test "--out keeps the notice of a box that has left the file" with scenarios {
  with_file(coins, () => {
    write_file("out/retired.txt", "old")
    expect run_command("in.json --out out").exit_code == 0
    expect read_file("out/retired.txt") == "old"
  })
}

test "each box's file has its own notice, with the file's places" with scenarios {
  source = coins.replace(`"tables"`, `"places": 3, "tables"`)
  prizes = Catalog { ..catalog.read(coins), places: 3 }
  expected = prizes.boxes.map(box => notice_of(samples.with_box(prizes, box), :ko))
  with_file(source, () => {
    expect run_command("in.json --out out --language ko").exit_code == 0
    expect read_file("out/plain.txt") == expected[0] and read_file("out/kind.txt") == expected[1]
  })
}

test "--language chooses the notices' language" with scenarios {
  with_file(coins, () => {
    expect run_command("in.json --out out --language ko") == CommandResult { stdout: coins_report }
    expect read_file("out/plain.txt")?.starts_with("Plain 확률 정보\n") == true
    expect run_command("in.json --out out --language fr").exit_code == 2
  })
}

test "no notice is written if any box is refused" with scenarios {
  with_file(coins.replace(`"pity"`, `"owned": ["crown"], "pity"`), () => {
    expect run_command("in.json --out out").exit_code == 1
    expect read_file("out/plain.txt") is none
  })
}

test "a notice never replaces the input" with scenarios {
  with_file(coins, () => {
    write_file("out/kind.txt", coins)
    expect run_command("out/kind.txt --out out") == CommandResult {
      exit_code: 3,
      stderr: "prize-odds: the notice of kind would replace the input\n",
    }

    expect read_file("out/kind.txt") == coins and read_file("out/plain.txt") is none
  })
}

test "a folder that can't be made is reported" with scenarios {
  with_file(coins, () => {
    write_file("out", "a file")
    found = run_command("in.json --out out")
    expect found.exit_code == 3 and found.stderr.contains("the notices are incomplete")
  })
}

test "whatever fails, a notice is the old one or the whole new one" with scenarios {
  with_file(samples.file_with(`"draws": [1]`), () => {
    write_file("out/hero.txt", "old")
    check_all_or_nothing("in.json --out out")
  })
}

test "two commands at once act as if one ran after the other" with scenarios {
  with_file(samples.file_with(`"draws": [1]`), () => {
    write_file("other.json", samples.file_with(`"draws": [2]`))
    check_concurrent("in.json --out out", "other.json --out out")
  })
}

// ## Every box is checked first

test "a box beyond a limit is refused without waiting for a slow one before it" with scenarios {
  slow_items = numbered("r", List.filled_by(18, at => 1_000_000_007 + 3.pow(at)))
  slow_box = box_of("box", [1], [`"no_duplicates": ["rare"]`])
  expect_refused(
    file_of("all: rare 1 | gold 1; rare: {slow_items}", [slow_box, box_of("last", [100_001])]),
    "last: a draw count is over 100,000",
  )
}

// A flattening takes time and memory for each of a box's items, so a refusal can't afford any.
test "a box beyond a limit is refused before any box is flattened" (earlier: Sketch, wait: Bool) {
  var prizes = earlier.catalog()
  var last = PrizeBox { ..prizes.boxes[0], id: "last" }
  if wait {
    last.pity = catalog.Pity { inner: "looks", rise: none, guaranteed_at: 10_001 }
    (prizes.tables.get("all") else panic("a sketch has it"))[2].weight = 1
  } else {
    last.draws = [100_001]
  }

  prizes.boxes.push(last)
  expect compare_all(prizes) fails :invalid(_)
  expect OldOdds.flatten never called
}
