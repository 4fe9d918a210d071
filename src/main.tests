// The command itself: its options, exit codes and files. These tests run the real main, and the
// real Python, on a simulated machine. The helpers let other modules' tests do that too.
import server/scenarios {
  CommandResult, check_all_or_nothing, check_concurrent, read_file, run_command, write_file,
}
import ./catalog { Rise }
import ./old_odds { OldOdds }
import ./results { notice_of }
import ./samples { Sketch, box_of, file_of, numbered, one_box, pity_of, small_banner, with_places }

pub fn with_file(source: Str, scene: fn()) {
  scenarios.run(main, autostart: false, files: [("in.json", source)], scene)
}

// Expects this report, and nothing on standard error.
pub fn expect_report(source: Str, report: Str) {
  with_file(source, () => {
    expect run_command("in.json") == CommandResult { stdout: report }
  })
}

// Expects this message, with no report and no notice.
pub fn expect_refused(source: Str, message: Str) {
  with_file(source, () => {
    expect run_command("in.json --out out")
      == CommandResult { exit_code: 1, stderr: "prize-odds: {message}\n" }
    expect read_file("out/box.txt") is none
  })
}

// Returns the lines of the box's rules, in its notice in this language.
pub fn rules_in(source: Str, id: Str, language: Language) -> List<Text> {
  var rules = List<Text>()
  with_file(source, () => {
    expect run_command("in.json --out out --language {language.name}").exit_code == 0
    notice = read_file("out/{id}.txt") else panic("it was written")
    rules = notice.split_text("\n\n")[1].lines().map(line => Text(line))
  })

  rules
}

pub const coins = `
  {
    "tables": {
      "coin": [{"table": "win", "weight": 1}, {"item": "tails", "weight": 3}],
      "win": [{"item": "앞면", "weight": 1}]
    },
    "boxes": [
      {"id": "plain", "name": "Plain", "table": "coin", "draws": [2]},
      {
        "id": "kind", "name": "Kind", "table": "coin", "draws": [2],
        "pity": {"table": "win", "guaranteed_at": 2}
      }
    ]
  }
  `

pub const coins_report = """
  plain (Plain)

  Prize  On draw 2
  tails     75.00%
  앞면      25.00%

  Prize  Within 2  Expected draws
  tails    93.75%            1.33
  앞면     43.75%            4.00

  kind (Kind)

  Prize         On draw 2
  tails  75.00% -> 18.75%
  앞면   25.00% -> 81.25%

  Prize                     Within 2  Expected draws
  Any from win  43.75% -> guaranteed    4.00 -> 1.75
  tails                       93.75%            1.33
  앞면          43.75% -> guaranteed    4.00 -> 1.75

  Notices that need correcting: 1 of 2
    kind (Kind): 6 wrong figures

  """

test "the report compares every box, and lists those that need correcting" with scenarios {
  with_file(coins, () => {
    expect run_command("in.json") == CommandResult { stdout: coins_report }
  })
}

test "a notice is listed if its rounding hides a prize or a failure" with scenarios {
  with_file(coins.replace(`"weight": 3`, `"weight": 999999`), () => {
    expect run_command("in.json").stdout
      .contains("  plain (Plain): 2 possible wins shown as 0%, 2 uncertain wins shown as 100%\n")
  })
}

test "a file with no boxes has nothing to correct" with scenarios {
  with_file(`{"tables": {}, "boxes": []}`, () => {
    expect run_command("in.json")
      == CommandResult { stdout: "Notices that need correcting: 0 of 0\n" }
  })
}

test "a wrong answer from Python stops the run" with scenarios {
  with_file(coins, () => {
    OldOdds.flatten.answer_next([])
    expect run_command("in.json") == CommandResult {
      exit_code: 4,
      stderr: "prize-odds: plain: the flattened chances of \"coin\" don't add up to one\n",
    }
  })
}

test "a missing file is reported" with scenarios {
  with_file(coins, () => {
    expect run_command("x")
      == CommandResult { exit_code: 2, stderr: "prize-odds: \"x\": no such file or folder\n" }
  })
}

test "--out writes every box's notice, and replaces an earlier one" with scenarios {
  with_file(coins, () => {
    write_file("out/plain.txt", "stale")
    expect run_command("in.json --out out") == CommandResult { stdout: coins_report }
    expect read_file("out/plain.txt")?.starts_with("Plain: prize odds\n") == true
    expect read_file("out/kind.txt")?.contains("is guaranteed within 2 draws") == true
  })
}

test "--out keeps the notice of a box that has left the file" with scenarios {
  with_file(coins, () => {
    write_file("out/retired.txt", "old")
    expect run_command("in.json --out out").exit_code == 0
    expect read_file("out/retired.txt") == "old"
  })
}

test "each box's file has its own notice, with the file's places" with scenarios {
  source = coins.replace(`"tables"`, `"places": 3, "tables"`)
  prizes = Catalog { ..catalog.read(coins), places: 3 }
  expected = prizes.boxes.map(box => notice_of(samples.with_box(prizes, box), :ko))
  with_file(source, () => {
    expect run_command("in.json --out out --language ko").exit_code == 0
    expect read_file("out/plain.txt") == expected[0] and read_file("out/kind.txt") == expected[1]
  })
}

test "--language chooses the notices' language" with scenarios {
  with_file(coins, () => {
    expect run_command("in.json --out out --language ko") == CommandResult { stdout: coins_report }
    expect read_file("out/plain.txt")?.starts_with("Plain 확률 정보\n") == true
    expect run_command("in.json --out out --language fr").exit_code == 2
  })
}

test "no notice is written if any box is refused" with scenarios {
  with_file(coins.replace(`"pity"`, `"owned": ["crown"], "pity"`), () => {
    expect run_command("in.json --out out").exit_code == 1
    expect read_file("out/plain.txt") is none
  })
}

test "a notice never replaces the input" with scenarios {
  with_file(coins, () => {
    write_file("out/kind.txt", coins)
    expect run_command("out/kind.txt --out out") == CommandResult {
      exit_code: 3,
      stderr: "prize-odds: the notice of kind would replace the input\n",
    }

    expect read_file("out/kind.txt") == coins and read_file("out/plain.txt") is none
  })
}

test "a folder that can't be made is reported" with scenarios {
  with_file(coins, () => {
    write_file("out", "a file")
    found = run_command("in.json --out out")
    expect found.exit_code == 3 and found.stderr.contains("the notices are incomplete")
  })
}

test "whatever fails, a notice is the old one or the whole new one" with scenarios {
  with_file(samples.file_with(`"draws": [1]`), () => {
    write_file("out/hero.txt", "old")
    check_all_or_nothing("in.json --out out")
  })
}

test "two runs at once act as if one ran after the other" with scenarios {
  with_file(samples.file_with(`"draws": [1]`), () => {
    write_file("other.json", samples.file_with(`"draws": [2]`))
    check_concurrent("in.json --out out", "other.json --out out")
  })
}

test "a box beyond a limit is refused without waiting for a slow one before it" with scenarios {
  slow_items = numbered("r", List.filled_by(18, at => 1_000_000_007 + 3.pow(at)))
  slow_box = box_of("box", [1], [`"no_duplicates": ["rare"]`])
  expect_refused(
    file_of("all: rare 1 | gold 1; rare: {slow_items}", [slow_box, box_of("last", [100_001])]),
    "last: a draw count is over 100,000",
  )
}

// A flattening takes time and memory for each of a box's items, so a refusal can't afford any.
test "a box beyond a limit is refused before any box is flattened" (earlier: Sketch, wait: Bool) {
  var prizes = earlier.catalog()
  var last = PrizeBox { ..prizes.boxes[0], id: "last" }
  if wait {
    last.pity = catalog.Pity { inner: "looks", rise: none, guaranteed_at: 10_001 }
    (prizes.tables.get("all") else panic("a sketch has it"))[2].weight = 1
  } else {
    last.draws = [100_001]
  }

  prizes.boxes.push(last)
  expect compare_all(prizes) fails :invalid(_)
  expect OldOdds.flatten never called
}

const hide_retired = `"hide_retired": true`

test "retired items are named on one line, and don't widen a column" with scenarios {
  tables = "all: gold 3 | harvest lantern 0 | potion 1 | kite 0"
  source = file_of(tables, [box_of("daily", [1, 2], [hide_retired], "Daily Box")])

  report = """
    daily (Daily Box)

    Prize   On draw 1  On draw 2
    gold       75.00%     75.00%
    potion     25.00%     25.00%

    Prize   Within 1  Within 2  Expected draws
    gold      75.00%    93.75%            1.33
    potion    25.00%    43.75%            4.00

    Retired: harvest lantern, kite

    Notices that need correcting: 0 of 1

    """

  expect_report(source, report)
}

test "a table's weight of 0 retires those of its items that have no other entry in use"
    with scenarios {
  tables = "spring: kite 2 | potion 1 | 부채 1; all: gold 4 | lantern 0 | spring 0 | potion 1"
  source = file_of(tables, [box_of("daily", [1, 3], [hide_retired], "Daily Box")])

  report = """
    daily (Daily Box)

    Prize   On draw 1  On draw 3
    potion     20.00%     20.00%
    gold       80.00%     80.00%

    Prize   Within 1  Within 3  Expected draws
    potion    20.00%    48.80%            5.00
    gold      80.00%    99.20%            1.25

    Retired: kite, 부채, lantern

    Notices that need correcting: 0 of 1

    """

  expect_report(source, report)
}

test "each box has its own retired items, though they share tables" with scenarios {
  tables = "now: gold 1 | gem 1 | spring 0; rerun: gold 3 | spring 1; spring: kite 1 | lantern 0"
  boxes: List<Text> = [
    box_of("now", [1], [hide_retired], "Now Box", root: "now"),
    box_of("rerun", [1], [hide_retired], "Rerun Box", root: "rerun"),
    box_of("audit", [1], [`"hide_retired": false`], "Audit Box", root: "now"),
  ]

  source = with_places(file_of(tables, boxes), 1)

  report = """
    now (Now Box)

    Prize  On draw 1
    gold       50.0%
    gem        50.0%

    Prize  Within 1  Expected draws
    gold      50.0%             2.0
    gem       50.0%             2.0

    Retired: kite, lantern

    rerun (Rerun Box)

    Prize  On draw 1
    gold       75.0%
    kite       25.0%

    Prize  Within 1  Expected draws
    gold      75.0%             1.3
    kite      25.0%             4.0

    Retired: lantern

    audit (Audit Box)

    Prize    On draw 1
    gold         50.0%
    gem          50.0%
    kite          0.0%
    lantern       0.0%

    Prize    Within 1  Expected draws
    gold        50.0%             2.0
    gem         50.0%             2.0
    kite         0.0%           never
    lantern      0.0%           never

    Notices that need correcting: 0 of 3

    """

  expect_report(source, report)
}

test "a box with no retired item has no line for them" with scenarios {
  source = file_of("all: gold 3 | potion 1", [box_of("daily", [1], [hide_retired], "Daily Box")])

  report = """
    daily (Daily Box)

    Prize   On draw 1
    gold       75.00%
    potion     25.00%

    Prize   Within 1  Expected draws
    gold      75.00%            1.33
    potion    25.00%            4.00

    Notices that need correcting: 0 of 1

    """

  expect_report(source, report)
}

test "a banner keeps its \"Any from\" rows, and its player may own a retired item" with scenarios {
  tables = `
    all: legend 1 | gold 3; legend: pickup 1 | standard 1;
    pickup: dragon 1 | phoenix 0; standard: knight 1 | archer 1 | monk 0
    `
  rules: List<Text> = [
    pity_of("legend", 2, featured_at: 2),
    `"no_duplicates": ["standard"], "owned": ["monk", "knight"]`,
    hide_retired,
  ]

  source = file_of(tables, [box_of("banner", [1, 4], rules, "Banner Box")])

  report = """
    banner (Banner Box)

    Prize         On draw 1         On draw 4
    gold             75.00%  75.00% -> 29.30%
    dragon           12.50%  12.50% -> 51.25%
    knight   6.25% -> 0.00%    6.25% -> 1.81%
    archer  6.25% -> 12.50%   6.25% -> 17.65%

    Prize                   Within 1              Within 4  Expected draws
    Any from legend           25.00%  68.36% -> guaranteed    4.00 -> 1.75
    Any from pickup           12.50%  41.38% -> guaranteed    8.00 -> 2.63
    gold                      75.00%                99.61%            1.33
    dragon                    12.50%  41.38% -> guaranteed    8.00 -> 2.63
    knight            6.25% -> 0.00%       22.75% -> 2.00%  16.00 -> 14.00
    archer           6.25% -> 12.50%      22.75% -> 76.98%   16.00 -> 3.50

    Retired: phoenix, monk

    Notices that need correcting: 1 of 1
      banner (Banner Box): 18 wrong figures

    """

  expect_report(source, report)
}

test "a hide_retired that isn't true or false is refused" with scenarios {
  source = one_box("all: gold 3 | kite 0", [1], [`"hide_retired": "yes"`])

  with_file(source, () => {
    found = run_command("in.json")
    expect found.exit_code == 1 and found.stdout == "" and found.stderr.contains("hide_retired")
  })
}

test "a notice doesn't mention a protected table whose items are all retired" with scenarios {
  tables = "all: spring 0 | summer 1 | gold 3; spring: kite 1 | fan 1; summer: shell 1 | hat 1"
  protection = `"no_duplicates": ["spring", "summer"], "owned": ["kite"]`
  source = file_of(tables, [box_of("daily", [1, 2], [protection, hide_retired], "Daily Box")])

  report = """
    daily (Daily Box)

    Prize  On draw 1  On draw 2
    gold      75.00%     75.00%
    shell     12.50%     12.50%
    hat       12.50%     12.50%

    Prize  Within 1          Within 2  Expected draws
    gold     75.00%            93.75%            1.33
    shell    12.50%  23.44% -> 25.00%    8.00 -> 6.00
    hat      12.50%  23.44% -> 25.00%    8.00 -> 6.00

    Retired: kite, fan

    Notices that need correcting: 1 of 1
      daily (Daily Box): 4 wrong figures

    """

  expect_report(source, report)
  expect rules_in(source, "daily", :en) == [
    "- [summer] holds shell, hat.",
    "- [summer] gives no item that you own, until you own all of its items.",
    "- These odds are for a player who starts with only kite.",
    "- No longer available: kite, fan.",
  ]

  expect rules_in(source, "daily", :ko) == [
    "- [summer] 구성품: shell, hat",
    "- [summer] 구성품을 모두 모을 때까지 보유한 아이템은 나오지 않습니다.",
    "- 다음 아이템만 보유한 이용자 기준입니다: kite",
    "- 더 이상 획득할 수 없는 아이템: kite, fan",
  ]
}

test "a pity table isn't said to hold its retired item" with scenarios {
  tables = "all: legend 0 | gold 1; legend: knight 1 | pickup 1; pickup: dragon 1"
  pity = pity_of("legend", 3, featured_at: 1)
  source = file_of(tables, [box_of("banner", [1, 3], [pity, hide_retired], "Banner Box")])

  report = """
    banner (Banner Box)

    Prize    On draw 1            On draw 3
    gold    guaranteed     100.00% -> 0.00%
    dragon       0.00%  0.00% -> guaranteed

    Prize              Within 1             Within 3  Expected draws
    Any from legend       0.00%  0.00% -> guaranteed   never -> 3.00
    Any from pickup       0.00%  0.00% -> guaranteed   never -> 3.00
    gold             guaranteed           guaranteed            1.00
    dragon                0.00%  0.00% -> guaranteed   never -> 3.00

    Retired: knight

    Notices that need correcting: 1 of 1
      banner (Banner Box): 8 wrong figures

    """

  expect_report(source, report)
  expect rules_in(source, "banner", :en)[0] == "- [legend] holds dragon."
  expect rules_in(source, "banner", :ko)[0] == "- [legend] 구성품: dragon"
}

test "a retired name is quoted if it has a comma or begins with a quote" with scenarios {
  tables = `
    all: Aria 1 | Aria, Blade Dancer 0 | 1,000 gold 3
      | "Lucky" Coin 0 | The "Big" One 0 | Bo, "the Bold" 0
    `
  source = file_of(tables, [box_of("heroes", [1], [`"hide_retired": true`], "Heroes, Season 2")])

  report = """
    heroes (Heroes, Season 2)

    Prize       On draw 1
    Aria           25.00%
    1,000 gold     75.00%

    Prize       Within 1  Expected draws
    Aria          25.00%            4.00
    1,000 gold    75.00%            1.33

    Retired: "Aria, Blade Dancer", \"""Lucky"" Coin", The "Big" One, "Bo, ""the Bold\"""

    Notices that need correcting: 0 of 1

    """

  expect_report(source, report)
  names = `"Aria, Blade Dancer", """Lucky"" Coin", The "Big" One, "Bo, ""the Bold"""`
  expect rules_in(source, "heroes", :en)[1] == "- No longer available: {names}."
  expect rules_in(source, "heroes", :ko)[1] == "- 더 이상 획득할 수 없는 아이템: {names}"
}

test "so is a name that's held or owned, even if it's alone" with scenarios {
  tables = "all: heroes 1 | gold 1; heroes: Aria 1 | Aria, Blade Dancer 1"
  protection = `"no_duplicates": ["heroes"], "owned": ["Aria, Blade Dancer"]`
  source = file_of(tables, [box_of("heroes", [1, 2], [protection], "Hero Box")])

  report = """
    heroes (Hero Box)

    Prize                      On draw 1         On draw 2
    gold                          50.00%            50.00%
    Aria                25.00% -> 50.00%  25.00% -> 37.50%
    Aria, Blade Dancer   25.00% -> 0.00%  25.00% -> 12.50%

    Prize                       Within 1          Within 2  Expected draws
    gold                          50.00%            75.00%            2.00
    Aria                25.00% -> 50.00%  43.75% -> 75.00%    4.00 -> 2.00
    Aria, Blade Dancer   25.00% -> 0.00%  43.75% -> 12.50%    4.00 -> 6.00

    Notices that need correcting: 1 of 1
      heroes (Hero Box): 10 wrong figures

    """

  expect_report(source, report)
  expect rules_in(source, "heroes", :en) == [
    `- [heroes] holds Aria, "Aria, Blade Dancer".`,
    "- [heroes] gives no item that you own, until you own all of its items.",
    `- These odds are for a player who starts with only "Aria, Blade Dancer".`,
  ]

  expect rules_in(source, "heroes", :ko) == [
    `- [heroes] 구성품: Aria, "Aria, Blade Dancer"`,
    "- [heroes] 구성품을 모두 모을 때까지 보유한 아이템은 나오지 않습니다.",
    `- 다음 아이템만 보유한 이용자 기준입니다: "Aria, Blade Dancer"`,
  ]
}
