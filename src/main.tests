// The command itself: its options, exit codes and files. These tests run the real main, and the
// real Python, on a simulated machine. The helpers let other modules' tests do that too.
import server/scenarios {
  CommandResult, check_all_or_nothing, check_concurrent, read_file, run_command, write_file,
}
import ./catalog { Rise }
import ./old_odds { OldOdds }
import ./results { notice_of }
import ./samples { Sketch, box_of, file_of, numbered, one_box, pity_of, small_banner, with_places }

pub fn with_file(source: Str, scene: fn()) {
  scenarios.run(main, autostart: false, files: [("in.json", source)], scene)
}

// Expects this report, and nothing on standard error.
pub fn expect_report(source: Str, report: Str) {
  with_file(source, () => {
    expect run_command("in.json") == CommandResult { stdout: report }
  })
}

// Expects this message, with no report and no notice.
pub fn expect_refused(source: Str, message: Str) {
  with_file(source, () => {
    expect run_command("in.json --out out")
      == CommandResult { exit_code: 1, stderr: "prize-odds: {message}\n" }
    expect read_file("out/box.txt") is none
  })
}

// Returns the lines of the box's rules, in its notice in this language.
pub fn rules_in(source: Str, id: Str, language: Language) -> List<Text> {
  var rules = List<Text>()
  with_file(source, () => {
    expect run_command("in.json --out out --language {language.name}").exit_code == 0
    notice = read_file("out/{id}.txt") else panic("it was written")
    rules = notice.split_text("\n\n")[1].lines().map(line => Text(line))
  })

  rules
}

const coins = `
  {
    "tables": {
      "coin": [{"table": "win", "weight": 1}, {"item": "tails", "weight": 3}],
      "win": [{"item": "앞면", "weight": 1}]
    },
    "boxes": [
      {"id": "plain", "name": "Plain", "table": "coin", "draws": [2]},
      {
        "id": "kind", "name": "Kind", "table": "coin", "draws": [2],
        "pity": {"table": "win", "guaranteed_at": 2}
      }
    ]
  }
  `

const coins_report = """
  plain (Plain)

  Prize  On draw 2
  tails     75.00%
  앞면      25.00%

  Prize  Within 2  Expected draws
  tails    93.75%            1.33
  앞면     43.75%            4.00

  kind (Kind)

  Prize         On draw 2
  tails  75.00% -> 18.75%
  앞면   25.00% -> 81.25%

  Prize                     Within 2  Expected draws
  Any from win  43.75% -> guaranteed    4.00 -> 1.75
  tails                       93.75%            1.33
  앞면          43.75% -> guaranteed    4.00 -> 1.75

  Notices that need correcting: 1 of 2
    kind (Kind): 6 wrong figures

  """

test "the report compares every box, and lists those that need correcting" with scenarios {
  with_file(coins, () => {
    expect run_command("in.json") == CommandResult { stdout: coins_report }
  })
}

test "a notice is listed if its rounding hides a prize or a failure" with scenarios {
  with_file(coins.replace(`"weight": 3`, `"weight": 999999`), () => {
    expect run_command("in.json").stdout
      .contains("  plain (Plain): 2 possible wins shown as 0%, 2 uncertain wins shown as 100%\n")
  })
}

test "a file with no boxes has nothing to correct" with scenarios {
  with_file(`{"tables": {}, "boxes": []}`, () => {
    expect run_command("in.json")
      == CommandResult { stdout: "Notices that need correcting: 0 of 0\n" }
  })
}

test "a wrong answer from Python stops the run" with scenarios {
  with_file(coins, () => {
    OldOdds.flatten.answer_next([])
    expect run_command("in.json") == CommandResult {
      exit_code: 4,
      stderr: "prize-odds: plain: the flattened chances of \"coin\" don't add up to one\n",
    }
  })
}

test "a missing file is reported" with scenarios {
  with_file(coins, () => {
    expect run_command("x")
      == CommandResult { exit_code: 2, stderr: "prize-odds: \"x\": no such file or folder\n" }
  })
}

test "--out writes every box's notice, and replaces an earlier one" with scenarios {
  with_file(coins, () => {
    write_file("out/plain.txt", "stale")
    expect run_command("in.json --out out") == CommandResult { stdout: coins_report }
    expect read_file("out/plain.txt")?.starts_with("Plain: prize odds\n") == true
    expect read_file("out/kind.txt")?.contains("is guaranteed within 2 draws") == true
  })
}

test "--out keeps the notice of a box that has left the file" with scenarios {
  with_file(coins, () => {
    write_file("out/retired.txt", "old")
    expect run_command("in.json --out out").exit_code == 0
    expect read_file("out/retired.txt") == "old"
  })
}

test "each box's file has its own notice, with the file's places" with scenarios {
  source = coins.replace(`"tables"`, `"places": 3, "tables"`)
  prizes = Catalog { ..catalog.read(coins), places: 3 }
  expected = prizes.boxes.map(box => notice_of(samples.with_box(prizes, box), :ko))
  with_file(source, () => {
    expect run_command("in.json --out out --language ko").exit_code == 0
    expect read_file("out/plain.txt") == expected[0] and read_file("out/kind.txt") == expected[1]
  })
}

test "--language chooses the notices' language" with scenarios {
  with_file(coins, () => {
    expect run_command("in.json --out out --language ko") == CommandResult { stdout: coins_report }
    expect read_file("out/plain.txt")?.starts_with("Plain 확률 정보\n") == true
    expect run_command("in.json --out out --language fr").exit_code == 2
  })
}

test "no notice is written if any box is refused" with scenarios {
  with_file(coins.replace(`"pity"`, `"owned": ["crown"], "pity"`), () => {
    expect run_command("in.json --out out").exit_code == 1
    expect read_file("out/plain.txt") is none
  })
}

test "a notice never replaces the input" with scenarios {
  with_file(coins, () => {
    write_file("out/kind.txt", coins)
    expect run_command("out/kind.txt --out out") == CommandResult {
      exit_code: 3,
      stderr: "prize-odds: the notice of kind would replace the input\n",
    }

    expect read_file("out/kind.txt") == coins and read_file("out/plain.txt") is none
  })
}

test "a folder that can't be made is reported" with scenarios {
  with_file(coins, () => {
    write_file("out", "a file")
    found = run_command("in.json --out out")
    expect found.exit_code == 3 and found.stderr.contains("the notices are incomplete")
  })
}

test "whatever fails, a notice is the old one or the whole new one" with scenarios {
  with_file(samples.file_with(`"draws": [1]`), () => {
    write_file("out/hero.txt", "old")
    check_all_or_nothing("in.json --out out")
  })
}

test "two runs at once act as if one ran after the other" with scenarios {
  with_file(samples.file_with(`"draws": [1]`), () => {
    write_file("other.json", samples.file_with(`"draws": [2]`))
    check_concurrent("in.json --out out", "other.json --out out")
  })
}

test "a box beyond a limit is refused without waiting for a slow one before it" with scenarios {
  slow_items = numbered("r", List.filled_by(18, at => 1_000_000_007 + 3.pow(at)))
  slow_box = box_of("box", [1], [`"no_duplicates": ["rare"]`])
  expect_refused(
    file_of("all: rare 1 | gold 1; rare: {slow_items}", [slow_box, box_of("last", [100_001])]),
    "last: a draw count is over 100,000",
  )
}

// A flattening takes time and memory for each of a box's items, so a refusal can't afford any.
test "a box beyond a limit is refused before any box is flattened" (earlier: Sketch, wait: Bool) {
  var prizes = earlier.catalog()
  var last = PrizeBox { ..prizes.boxes[0], id: "last" }
  if wait {
    last.pity = catalog.Pity { inner: "looks", rise: none, guaranteed_at: 10_001 }
    (prizes.tables.get("all") else panic("a sketch has it"))[2].weight = 1
  } else {
    last.draws = [100_001]
  }

  prizes.boxes.push(last)
  expect compare_all(prizes) fails :invalid(_)
  expect OldOdds.flatten never called
}

test "a featured prize is guaranteed within 180 draws, and not within 179" with scenarios {
  tables = `
    all: legend 6 | gold 994; legend: pickup 1 | standard 1;
    pickup: dragon 1; standard: knight 1 | archer 1
    `
  pity = pity_of("legend", 90, featured_at: 2, rise: Rise { after: 73, percent: 6 })
  source = file_of(tables, [box_of("banner", [1, 90, 179, 180], [pity], "Dragon Banner")])

  report = """
    banner (Dragon Banner)

    Prize   On draw 1        On draw 90       On draw 179       On draw 180
    gold       99.40%  99.40% -> 99.02%  99.40% -> 98.79%  99.40% -> 98.79%
    dragon      0.30%    0.30% -> 0.72%    0.30% -> 0.78%    0.30% -> 0.78%
    knight      0.15%    0.15% -> 0.13%    0.15% -> 0.22%    0.15% -> 0.22%
    archer      0.15%    0.15% -> 0.13%    0.15% -> 0.22%    0.15% -> 0.22%

    Prize            Within 1             Within 90            Within 179            Within 180    Expected draws
    Any from legend     0.60%  41.82% -> guaranteed  65.95% -> guaranteed  66.15% -> guaranteed   166.67 -> 62.30
    Any from pickup     0.30%      23.69% -> 59.39%     41.60% -> >99.99%  41.77% -> guaranteed   333.33 -> 93.45
    gold               99.40%    100.00% -> >99.99%    100.00% -> >99.99%    100.00% -> >99.99%              1.01
    dragon              0.30%      23.69% -> 59.39%     41.60% -> >99.99%  41.77% -> guaranteed   333.33 -> 93.45
    knight              0.15%      12.64% -> 27.64%      23.56% -> 43.72%      23.68% -> 43.86%  666.67 -> 311.49
    archer              0.15%      12.64% -> 27.64%      23.56% -> 43.72%      23.68% -> 43.86%  666.67 -> 311.49

    Notices that need correcting: 1 of 1
      banner (Dragon Banner): 32 wrong figures, 3 uncertain wins shown as 100%

    """

  expect_report(source, report)
}

test "a featured item that comes by another way doesn't clear the losses" with scenarios {
  tables = `
    all: rare 1 | gold 2 | ring 1; rare: event 2 | ring 1; event: pickup 1 | knight 1;
    pickup: dragon 3 | ring 1
    `
  source = one_box(tables, [1, 5, 6], [pity_of("rare", 2, featured_at: 3)])

  report = """
    box (Box)

    Prize   On draw 1         On draw 5         On draw 6
    gold       50.00%  50.00% -> 35.35%  50.00% -> 23.49%
    ring       35.42%  35.42% -> 34.00%  35.42% -> 35.05%
    knight      8.33%    8.33% -> 9.17%   8.33% -> 14.22%
    dragon      6.25%   6.25% -> 21.47%   6.25% -> 27.24%

    Prize            Within 1              Within 5              Within 6  Expected draws
    Any from rare      25.00%  76.27% -> guaranteed  82.20% -> guaranteed    4.00 -> 1.75
    Any from pickup     8.33%      35.28% -> 81.25%  40.67% -> guaranteed   12.00 -> 3.69
    gold               50.00%      96.88% -> 90.82%      98.44% -> 93.99%    2.00 -> 2.50
    ring               35.42%      88.76% -> 90.22%      92.74% -> 93.74%    2.82 -> 2.70
    knight              8.33%      35.28% -> 62.49%      40.67% -> 69.36%   12.00 -> 5.69
    dragon              6.25%      27.58% -> 65.08%      32.11% -> 81.90%   16.00 -> 4.93

    Notices that need correcting: 1 of 1
      box (Box): 26 wrong figures

    """

  expect_report(source, report)
}

test "the featured table and one beside it may both be protected" with scenarios {
  tables = `
    all: rare 1 | gold 2 | standard 1; rare: pickup 1 | standard 2;
    pickup: dragon 1 | phoenix 3; standard: knight 1 | archer 2 | monk 4
    `
  protection = `"no_duplicates": ["pickup", "standard"], "owned": ["monk"]`
  source = one_box(tables, [1, 4, 8], [pity_of("rare", 2, featured_at: 2), protection])

  report = """
    box (Box)

    Prize           On draw 1         On draw 4         On draw 8
    gold               50.00%  50.00% -> 19.53%  50.00% -> 25.71%
    dragon              2.08%   2.08% -> 19.03%   2.08% -> 16.55%
    phoenix             6.25%   6.25% -> 31.75%   6.25% -> 21.53%
    knight    5.95% -> 13.89%   5.95% -> 14.10%    5.95% -> 7.56%
    archer   11.90% -> 27.78%  11.90% -> 11.91%  11.90% -> 10.66%
    monk      23.81% -> 0.00%   23.81% -> 3.67%  23.81% -> 17.99%

    Prize                    Within 1              Within 4              Within 8  Expected draws
    Any from rare              25.00%  68.36% -> guaranteed  89.99% -> guaranteed    4.00 -> 1.75
    Any from pickup             8.33%  29.39% -> guaranteed  50.15% -> guaranteed   12.00 -> 2.92
    gold                       50.00%      93.75% -> 85.16%      99.61% -> 97.55%    2.00 -> 2.50
    dragon                      2.08%       8.08% -> 38.67%  15.50% -> guaranteed   48.00 -> 5.10
    phoenix                     6.25%      22.75% -> 79.56%  40.33% -> guaranteed   16.00 -> 3.65
    knight            5.95% -> 13.89%      21.77% -> 66.75%      38.80% -> 96.75%   16.80 -> 3.70
    archer           11.90% -> 27.78%      39.77% -> 81.10%      63.72% -> 98.28%    8.40 -> 2.85
    monk              23.81% -> 0.00%       66.30% -> 6.05%      88.64% -> 50.24%    4.20 -> 9.30

    Notices that need correcting: 1 of 1
      box (Box): 42 wrong figures

    """

  expect_report(source, report)
}

test "a toss may be certain, have no weight, or have all of it" with scenarios {
  tables = small_banner + "; " + `
    all0: rare0 1 | gold 3; rare0: pickup 0 | knight 1;
    all1: rare1 1 | gold 3; rare1: pickup 1 | knight 0
    `
  source = file_of(tables, [
    box_of("always", [1, 3], [pity_of("rare", 3, featured_at: 1)]),
    box_of("no-weight", [1, 2, 6], [pity_of("rare0", 3, featured_at: 2)], root: "all0"),
    box_of("no-loss", [1, 3], [pity_of("rare1", 3, featured_at: 1_000_000_000)], root: "all1"),
  ])

  report = """
    always (Box)

    Prize          On draw 1         On draw 3
    gold              75.00%  75.00% -> 32.81%
    knight   12.50% -> 0.00%   12.50% -> 0.00%
    dragon  12.50% -> 25.00%  12.50% -> 67.19%

    Prize                    Within 1              Within 3  Expected draws
    Any from rare              25.00%  57.81% -> guaranteed    4.00 -> 2.31
    Any from pickup  12.50% -> 25.00%  33.01% -> guaranteed    8.00 -> 2.31
    gold                       75.00%                98.44%            1.33
    knight            12.50% -> 0.00%       33.01% -> 0.00%   8.00 -> never
    dragon           12.50% -> 25.00%  33.01% -> guaranteed    8.00 -> 2.31

    no-weight (Box)

    Prize   On draw 1         On draw 2         On draw 6
    gold       75.00%            75.00%  75.00% -> 46.66%
    knight     25.00%  25.00% -> 18.75%  25.00% -> 16.85%
    dragon      0.00%    0.00% -> 6.25%   0.00% -> 36.50%

    Prize            Within 1        Within 2              Within 6  Expected draws
    Any from rare0     25.00%          43.75%  82.20% -> guaranteed    4.00 -> 2.31
    Any from pickup     0.00%  0.00% -> 6.25%   0.00% -> guaranteed   never -> 4.63
    gold               75.00%          93.75%                99.98%            1.33
    knight             25.00%          43.75%  82.20% -> guaranteed    4.00 -> 2.31
    dragon              0.00%  0.00% -> 6.25%   0.00% -> guaranteed   never -> 4.63

    no-loss (Box)

    Prize   On draw 1         On draw 3
    gold       75.00%  75.00% -> 32.81%
    knight      0.00%             0.00%
    dragon     25.00%  25.00% -> 67.19%

    Prize            Within 1              Within 3  Expected draws
    Any from rare1     25.00%  57.81% -> guaranteed    4.00 -> 2.31
    Any from pickup    25.00%  57.81% -> guaranteed    4.00 -> 2.31
    gold               75.00%                98.44%            1.33
    knight              0.00%                 0.00%           never
    dragon             25.00%  57.81% -> guaranteed    4.00 -> 2.31

    Notices that need correcting: 3 of 3
      always (Box): 16 wrong figures
      no-weight (Box): 15 wrong figures
      no-loss (Box): 8 wrong figures

    """

  expect_report(source, report)
}

test "the new figures count from the start, and the old ones ignore it" with scenarios {
  with_toss = pity_of("rare", 5, featured_at: 2)
  with_rise = pity_of("rare", 5, rise: Rise { after: 2, percent: 10 })
  source = file_of(small_banner, [
    box_of("due", [1, 2], [with_toss, `"start": {"misses": 4, "losses": 1}`]),
    box_of("half-way", [1, 6, 7], [with_toss, `"start": {"misses": 3}`]),
    box_of("plain", [1, 2], [with_rise, `"start": {"misses": 3}`]),
  ])

  report = """
    due (Box)

    Prize              On draw 1  On draw 2
    gold         75.00% -> 0.00%     75.00%
    knight       12.50% -> 0.00%     12.50%
    dragon  12.50% -> guaranteed     12.50%

    Prize                        Within 1              Within 2  Expected draws
    Any from rare    25.00% -> guaranteed  43.75% -> guaranteed    4.00 -> 1.00
    Any from pickup  12.50% -> guaranteed  23.44% -> guaranteed    8.00 -> 1.00
    gold                  75.00% -> 0.00%      93.75% -> 75.00%    1.33 -> 2.33
    knight                12.50% -> 0.00%      23.44% -> 12.50%    8.00 -> 7.10
    dragon           12.50% -> guaranteed  23.44% -> guaranteed    8.00 -> 1.00

    half-way (Box)

    Prize   On draw 1         On draw 6         On draw 7
    gold       75.00%  75.00% -> 69.07%  75.00% -> 55.72%
    knight     12.50%   12.50% -> 9.36%  12.50% -> 13.24%
    dragon     12.50%  12.50% -> 21.58%  12.50% -> 31.04%

    Prize            Within 1              Within 6              Within 7  Expected draws
    Any from rare      25.00%  82.20% -> guaranteed  86.65% -> guaranteed    4.00 -> 1.75
    Any from pickup    12.50%      55.12% -> 88.13%  60.73% -> guaranteed    8.00 -> 3.28
    gold               75.00%                99.98%                99.99%            1.33
    knight             12.50%      55.12% -> 73.09%      60.73% -> 81.09%    8.00 -> 4.80
    dragon             12.50%      55.12% -> 88.13%  60.73% -> guaranteed    8.00 -> 3.28

    plain (Box)

    Prize          On draw 1         On draw 2
    gold    75.00% -> 55.00%  75.00% -> 33.75%
    knight  12.50% -> 22.50%  12.50% -> 33.13%
    dragon  12.50% -> 22.50%  12.50% -> 33.13%

    Prize                  Within 1              Within 2  Expected draws
    Any from rare  25.00% -> 45.00%  43.75% -> guaranteed    4.00 -> 1.55
    gold           75.00% -> 55.00%      93.75% -> 88.75%    1.33 -> 1.60
    knight         12.50% -> 22.50%      23.44% -> 52.81%    8.00 -> 4.43
    dragon         12.50% -> 22.50%      23.44% -> 52.81%    8.00 -> 4.43

    Notices that need correcting: 3 of 3
      due (Box): 18 wrong figures
      half-way (Box): 18 wrong figures
      plain (Box): 18 wrong figures

    """

  expect_report(source, report)
}

test "a start of zeros changes nothing" with scenarios {
  start = each(`"start": {}`, `"start": {"misses": 0, "losses": 0}`)
  expect_report(coins.replace("[2]", "[2], {start}"), coins_report)
}

const hide_retired = `"hide_retired": true`

test "retired items are named on one line, and don't widen a column" with scenarios {
  tables = "all: gold 3 | harvest lantern 0 | potion 1 | kite 0"
  source = file_of(tables, [box_of("daily", [1, 2], [hide_retired], "Daily Box")])

  report = """
    daily (Daily Box)

    Prize   On draw 1  On draw 2
    gold       75.00%     75.00%
    potion     25.00%     25.00%

    Prize   Within 1  Within 2  Expected draws
    gold      75.00%    93.75%            1.33
    potion    25.00%    43.75%            4.00

    Retired: harvest lantern, kite

    Notices that need correcting: 0 of 1

    """

  expect_report(source, report)
}

test "a table's weight of 0 retires those of its items that have no other entry in use"
    with scenarios {
  tables = "spring: kite 2 | potion 1 | 부채 1; all: gold 4 | lantern 0 | spring 0 | potion 1"
  source = file_of(tables, [box_of("daily", [1, 3], [hide_retired], "Daily Box")])

  report = """
    daily (Daily Box)

    Prize   On draw 1  On draw 3
    potion     20.00%     20.00%
    gold       80.00%     80.00%

    Prize   Within 1  Within 3  Expected draws
    potion    20.00%    48.80%            5.00
    gold      80.00%    99.20%            1.25

    Retired: kite, 부채, lantern

    Notices that need correcting: 0 of 1

    """

  expect_report(source, report)
}

test "each box has its own retired items, though they share tables" with scenarios {
  tables = "now: gold 1 | gem 1 | spring 0; rerun: gold 3 | spring 1; spring: kite 1 | lantern 0"
  boxes: List<Text> = [
    box_of("now", [1], [hide_retired], "Now Box", root: "now"),
    box_of("rerun", [1], [hide_retired], "Rerun Box", root: "rerun"),
    box_of("audit", [1], [`"hide_retired": false`], "Audit Box", root: "now"),
  ]

  source = with_places(file_of(tables, boxes), 1)

  report = """
    now (Now Box)

    Prize  On draw 1
    gold       50.0%
    gem        50.0%

    Prize  Within 1  Expected draws
    gold      50.0%             2.0
    gem       50.0%             2.0

    Retired: kite, lantern

    rerun (Rerun Box)

    Prize  On draw 1
    gold       75.0%
    kite       25.0%

    Prize  Within 1  Expected draws
    gold      75.0%             1.3
    kite      25.0%             4.0

    Retired: lantern

    audit (Audit Box)

    Prize    On draw 1
    gold         50.0%
    gem          50.0%
    kite          0.0%
    lantern       0.0%

    Prize    Within 1  Expected draws
    gold        50.0%             2.0
    gem         50.0%             2.0
    kite         0.0%           never
    lantern      0.0%           never

    Notices that need correcting: 0 of 3

    """

  expect_report(source, report)
}

test "a box with no retired item has no line for them" with scenarios {
  source = file_of("all: gold 3 | potion 1", [box_of("daily", [1], [hide_retired], "Daily Box")])

  report = """
    daily (Daily Box)

    Prize   On draw 1
    gold       75.00%
    potion     25.00%

    Prize   Within 1  Expected draws
    gold      75.00%            1.33
    potion    25.00%            4.00

    Notices that need correcting: 0 of 1

    """

  expect_report(source, report)
}

test "a banner keeps its \"Any from\" rows, and its player may own a retired item" with scenarios {
  tables = `
    all: legend 1 | gold 3; legend: pickup 1 | standard 1;
    pickup: dragon 1 | phoenix 0; standard: knight 1 | archer 1 | monk 0
    `
  rules: List<Text> = [
    pity_of("legend", 2, featured_at: 2),
    `"no_duplicates": ["standard"], "owned": ["monk", "knight"]`,
    hide_retired,
  ]

  source = file_of(tables, [box_of("banner", [1, 4], rules, "Banner Box")])

  report = """
    banner (Banner Box)

    Prize         On draw 1         On draw 4
    gold             75.00%  75.00% -> 29.30%
    dragon           12.50%  12.50% -> 51.25%
    knight   6.25% -> 0.00%    6.25% -> 1.81%
    archer  6.25% -> 12.50%   6.25% -> 17.65%

    Prize                   Within 1              Within 4  Expected draws
    Any from legend           25.00%  68.36% -> guaranteed    4.00 -> 1.75
    Any from pickup           12.50%  41.38% -> guaranteed    8.00 -> 2.63
    gold                      75.00%                99.61%            1.33
    dragon                    12.50%  41.38% -> guaranteed    8.00 -> 2.63
    knight            6.25% -> 0.00%       22.75% -> 2.00%  16.00 -> 14.00
    archer           6.25% -> 12.50%      22.75% -> 76.98%   16.00 -> 3.50

    Retired: phoenix, monk

    Notices that need correcting: 1 of 1
      banner (Banner Box): 18 wrong figures

    """

  expect_report(source, report)
}

test "a hide_retired that isn't true or false is refused" with scenarios {
  source = one_box("all: gold 3 | kite 0", [1], [`"hide_retired": "yes"`])

  with_file(source, () => {
    found = run_command("in.json")
    expect found.exit_code == 1 and found.stdout == "" and found.stderr.contains("hide_retired")
  })
}

test "a notice doesn't mention a protected table whose items are all retired" with scenarios {
  tables = "all: spring 0 | summer 1 | gold 3; spring: kite 1 | fan 1; summer: shell 1 | hat 1"
  protection = `"no_duplicates": ["spring", "summer"], "owned": ["kite"]`
  source = file_of(tables, [box_of("daily", [1, 2], [protection, hide_retired], "Daily Box")])

  report = """
    daily (Daily Box)

    Prize  On draw 1  On draw 2
    gold      75.00%     75.00%
    shell     12.50%     12.50%
    hat       12.50%     12.50%

    Prize  Within 1          Within 2  Expected draws
    gold     75.00%            93.75%            1.33
    shell    12.50%  23.44% -> 25.00%    8.00 -> 6.00
    hat      12.50%  23.44% -> 25.00%    8.00 -> 6.00

    Retired: kite, fan

    Notices that need correcting: 1 of 1
      daily (Daily Box): 4 wrong figures

    """

  expect_report(source, report)
  expect rules_in(source, "daily", :en) == [
    "- [summer] holds shell, hat.",
    "- [summer] gives no item that you own, until you own all of its items.",
    "- These odds are for a player who starts with only kite.",
    "- No longer available: kite, fan.",
  ]

  expect rules_in(source, "daily", :ko) == [
    "- [summer] 구성품: shell, hat",
    "- [summer] 구성품을 모두 모을 때까지 보유한 아이템은 나오지 않습니다.",
    "- 다음 아이템만 보유한 이용자 기준입니다: kite",
    "- 더 이상 획득할 수 없는 아이템: kite, fan",
  ]
}

test "a pity table isn't said to hold its retired item" with scenarios {
  tables = "all: legend 0 | gold 1; legend: knight 1 | pickup 1; pickup: dragon 1"
  pity = pity_of("legend", 3, featured_at: 1)
  source = file_of(tables, [box_of("banner", [1, 3], [pity, hide_retired], "Banner Box")])

  report = """
    banner (Banner Box)

    Prize    On draw 1            On draw 3
    gold    guaranteed     100.00% -> 0.00%
    dragon       0.00%  0.00% -> guaranteed

    Prize              Within 1             Within 3  Expected draws
    Any from legend       0.00%  0.00% -> guaranteed   never -> 3.00
    Any from pickup       0.00%  0.00% -> guaranteed   never -> 3.00
    gold             guaranteed           guaranteed            1.00
    dragon                0.00%  0.00% -> guaranteed   never -> 3.00

    Retired: knight

    Notices that need correcting: 1 of 1
      banner (Banner Box): 8 wrong figures

    """

  expect_report(source, report)
  expect rules_in(source, "banner", :en)[0] == "- [legend] holds dragon."
  expect rules_in(source, "banner", :ko)[0] == "- [legend] 구성품: dragon"
}

test "a retired name is quoted if it has a comma or begins with a quote" with scenarios {
  tables = `
    all: Aria 1 | Aria, Blade Dancer 0 | 1,000 gold 3
      | "Lucky" Coin 0 | The "Big" One 0 | Bo, "the Bold" 0
    `
  source = file_of(tables, [box_of("heroes", [1], [`"hide_retired": true`], "Heroes, Season 2")])

  report = """
    heroes (Heroes, Season 2)

    Prize       On draw 1
    Aria           25.00%
    1,000 gold     75.00%

    Prize       Within 1  Expected draws
    Aria          25.00%            4.00
    1,000 gold    75.00%            1.33

    Retired: "Aria, Blade Dancer", \"""Lucky"" Coin", The "Big" One, "Bo, ""the Bold\"""

    Notices that need correcting: 0 of 1

    """

  expect_report(source, report)
  names = `"Aria, Blade Dancer", """Lucky"" Coin", The "Big" One, "Bo, ""the Bold"""`
  expect rules_in(source, "heroes", :en)[1] == "- No longer available: {names}."
  expect rules_in(source, "heroes", :ko)[1] == "- 더 이상 획득할 수 없는 아이템: {names}"
}

test "so is a name that's held or owned, even if it's alone" with scenarios {
  tables = "all: heroes 1 | gold 1; heroes: Aria 1 | Aria, Blade Dancer 1"
  protection = `"no_duplicates": ["heroes"], "owned": ["Aria, Blade Dancer"]`
  source = file_of(tables, [box_of("heroes", [1, 2], [protection], "Hero Box")])

  report = """
    heroes (Hero Box)

    Prize                      On draw 1         On draw 2
    gold                          50.00%            50.00%
    Aria                25.00% -> 50.00%  25.00% -> 37.50%
    Aria, Blade Dancer   25.00% -> 0.00%  25.00% -> 12.50%

    Prize                       Within 1          Within 2  Expected draws
    gold                          50.00%            75.00%            2.00
    Aria                25.00% -> 50.00%  43.75% -> 75.00%    4.00 -> 2.00
    Aria, Blade Dancer   25.00% -> 0.00%  43.75% -> 12.50%    4.00 -> 6.00

    Notices that need correcting: 1 of 1
      heroes (Hero Box): 10 wrong figures

    """

  expect_report(source, report)
  expect rules_in(source, "heroes", :en) == [
    `- [heroes] holds Aria, "Aria, Blade Dancer".`,
    "- [heroes] gives no item that you own, until you own all of its items.",
    `- These odds are for a player who starts with only "Aria, Blade Dancer".`,
  ]

  expect rules_in(source, "heroes", :ko) == [
    `- [heroes] 구성품: Aria, "Aria, Blade Dancer"`,
    "- [heroes] 구성품을 모두 모을 때까지 보유한 아이템은 나오지 않습니다.",
    `- 다음 아이템만 보유한 이용자 기준입니다: "Aria, Blade Dancer"`,
  ]
}

// Returns large, different weights: the powers of 7 from this one on, as remainders by 99,991.
fn powers_of_seven(first: Size, count: Size) -> List<Int> {
  var powers: List<Int> = [1]
  while powers.size < first + count { powers.push(powers[powers.size - 1] * 7 % 99_991) }
  powers[first..]
}

// Working out the order of this table's items would take minutes.
fn slow_spring() -> Text { "spring: {numbered("s", powers_of_seven(6, 18), first: 0)}" }

test "a retired protected table takes no time" with scenarios {
  rules = `"no_duplicates": ["spring"], "hide_retired": true`
  source =
    file_of("all: spring 0 | gold 1; {slow_spring()}", [box_of("b", [1, 10, 100], [rules], "B")])

  report = """
    b (B)

    Prize   On draw 1  On draw 10  On draw 100
    gold   guaranteed  guaranteed   guaranteed

    Prize    Within 1   Within 10  Within 100  Expected draws
    gold   guaranteed  guaranteed  guaranteed            1.00

    Retired: s0, s1, s2, s3, s4, s5, s6, s7, s8, s9, s10, s11, s12, s13, s14, s15, s16, s17

    Notices that need correcting: 0 of 1

    """

  expect_report(source, report)
}

test "nor does it without hide_retired, beside a protected table that a guarantee gives"
    with scenarios {
  tables = "all: spring 0 | legend 0 | gold 1; legend: dragon 1 | knight 3; {slow_spring()}"
  rules: List<Text> = [pity_of("legend", 2), `"no_duplicates": ["spring", "legend"]`]
  names = List.filled_by(18, at => "s{at}".pad_end(3))
  on_draw = names.map(name => "{name}          0.00%             0.00%")
  within = names.map(name => "{name}                   0.00%                0.00%           never")
  report = """
    b (B)

    Prize    On draw 1         On draw 4
    gold    guaranteed  100.00% -> 0.00%
    dragon       0.00%   0.00% -> 75.00%
    knight       0.00%   0.00% -> 25.00%
    {on_draw.join("\n")}

    Prize              Within 1             Within 4  Expected draws
    Any from legend       0.00%  0.00% -> guaranteed   never -> 2.00
    gold             guaranteed           guaranteed            1.00
    dragon                0.00%  0.00% -> guaranteed   never -> 3.50
    knight                0.00%  0.00% -> guaranteed   never -> 2.50
    {within.join("\n")}

    Notices that need correcting: 1 of 1
      b (B): 9 wrong figures

    """

  expect_report(file_of(tables, [box_of("b", [1, 4], rules, "B")]), report)
}

const no_rules_report: Str = embed "golden/no_rules_report.txt"

test "a box with no rules has exact figures for 10,000 draws" with scenarios {
  groups = List.filled_by(4, at => {
    "t{at}: {numbered("i{at}_", powers_of_seven(20 * at + 6, 20), first: 0)}; "
  })

  tables = groups.join("") + "all: t0 1 | t1 1 | t2 1 | t3 1 | gold 996"
  expect_report(one_box(tables, [1, 10_000]), no_rules_report)
}
