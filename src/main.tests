// These tests run the real main, and the real Python, on a simulated machine.
import server/scenarios {
  CommandResult, check_all_or_nothing, check_concurrent, read_file, run_command, write_file,
}
import ./old_odds { OldOdds }
import ./results { notice_of }
import ./samples { Sketch, one_box, table_of }

const coins = `
  {
    "tables": {
      "coin": [{"table": "win", "weight": 1}, {"item": "tails", "weight": 3}],
      "win": [{"item": "앞면", "weight": 1}]
    },
    "boxes": [
      {"id": "plain", "name": "Plain", "table": "coin", "draws": [2]},
      {
        "id": "kind", "name": "Kind", "table": "coin", "draws": [2],
        "pity": {"table": "win", "guaranteed_at": 2}
      }
    ]
  }
  `

fn with_file(source: Str, scene: fn()) {
  scenarios.run(main, autostart: false, files: [("in.json", source)], scene)
}

const coins_report = """
  plain (Plain)

  Prize  On draw 2
  tails     75.00%
  앞면      25.00%

  Prize  Within 2  Expected draws
  tails    93.75%            1.33
  앞면     43.75%            4.00

  kind (Kind)

  Prize         On draw 2
  tails  75.00% -> 18.75%
  앞면   25.00% -> 81.25%

  Prize                     Within 2  Expected draws
  Any from win  43.75% -> guaranteed    4.00 -> 1.75
  tails                       93.75%            1.33
  앞면          43.75% -> guaranteed    4.00 -> 1.75

  Notices that need correcting: 1 of 2
    kind (Kind): 6 wrong figures

  """

test "the report compares every box, and lists those that need correcting" with scenarios {
  with_file(coins, () => {
    expect run_command("in.json") == CommandResult { stdout: coins_report }
  })
}

test "a notice is listed if its rounding hides a prize or a failure" with scenarios {
  with_file(coins.replace(`"weight": 3`, `"weight": 999999`), () => {
    expect run_command("in.json").stdout
      .contains("  plain (Plain): 2 possible wins shown as 0%, 2 uncertain wins shown as 100%\n")
  })
}

test "a file with no boxes has nothing to correct" with scenarios {
  with_file(`{"tables": {}, "boxes": []}`, () => {
    expect run_command("in.json")
      == CommandResult { stdout: "Notices that need correcting: 0 of 0\n" }
  })
}

test "a table that Python refuses is reported" with scenarios {
  with_file(coins.replace(`"item": "tails"`, `"table": "coin"`), () => {
    expect run_command("in.json") == CommandResult {
      exit_code: 1,
      stderr: "prize-odds: plain: the table \"coin\" contains itself\n",
    }
  })
}

test "a protected pity table that isn't in its box is a mistake in the file" with scenarios {
  rules = `"pity": {"table": "unused", "guaranteed_at": 2}, "no_duplicates": ["unused"]`
  with_file(samples.file_with(`"draws": [1], ` + rules), () => {
    expect run_command("in.json") == CommandResult {
      exit_code: 1,
      stderr: "prize-odds: hero: the table \"unused\" isn't in this box\n",
    }
  })
}

test "a wrong answer from Python stops the run" with scenarios {
  with_file(coins, () => {
    OldOdds.flatten.answer_next([])
    expect run_command("in.json") == CommandResult {
      exit_code: 4,
      stderr: "prize-odds: plain: the flattened chances of \"coin\" don't add up to one\n",
    }
  })
}

test "a missing file is reported" with scenarios {
  with_file(coins, () => {
    expect run_command("x")
      == CommandResult { exit_code: 2, stderr: "prize-odds: \"x\": no such file or folder\n" }
  })
}

test "--out writes every box's notice, and replaces an earlier one" with scenarios {
  with_file(coins, () => {
    write_file("out/plain.txt", "stale")
    expect run_command("in.json --out out") == CommandResult { stdout: coins_report }
    expect read_file("out/plain.txt")?.starts_with("Plain: prize odds\n") == true
    expect read_file("out/kind.txt")?.contains("is guaranteed within 2 draws") == true
  })
}

test "--out keeps the notice of a box that has left the file" with scenarios {
  with_file(coins, () => {
    write_file("out/retired.txt", "old")
    expect run_command("in.json --out out").exit_code == 0
    expect read_file("out/retired.txt") == "old"
  })
}

test "each box's file has its own notice, with the file's places" with scenarios {
  source = coins.replace(`"tables"`, `"places": 3, "tables"`)
  prizes = Catalog { ..catalog.read(coins), places: 3 }
  expected = prizes.boxes.map(box => notice_of(samples.with_box(prizes, box), :ko))
  with_file(source, () => {
    expect run_command("in.json --out out --language ko").exit_code == 0
    expect read_file("out/plain.txt") == expected[0] and read_file("out/kind.txt") == expected[1]
  })
}

test "--language chooses the notices' language" with scenarios {
  with_file(coins, () => {
    expect run_command("in.json --out out --language ko") == CommandResult { stdout: coins_report }
    expect read_file("out/plain.txt")?.starts_with("Plain 확률 정보\n") == true
    expect run_command("in.json --out out --language fr").exit_code == 2
  })
}

test "no notice is written if any box is refused" with scenarios {
  with_file(coins.replace(`"pity"`, `"owned": ["crown"], "pity"`), () => {
    expect run_command("in.json --out out").exit_code == 1
    expect read_file("out/plain.txt") is none
  })
}

test "a notice never replaces the input" with scenarios {
  with_file(coins, () => {
    write_file("out/kind.txt", coins)
    expect run_command("out/kind.txt --out out") == CommandResult {
      exit_code: 3,
      stderr: "prize-odds: the notice of kind would replace the input\n",
    }

    expect read_file("out/kind.txt") == coins and read_file("out/plain.txt") is none
  })
}

test "a folder that can't be made is reported" with scenarios {
  with_file(coins, () => {
    write_file("out", "a file")
    found = run_command("in.json --out out")
    expect found.exit_code == 3 and found.stderr.contains("the notices are incomplete")
  })
}

test "whatever fails, a notice is the old one or the whole new one" with scenarios {
  with_file(samples.file_with(`"draws": [1]`), () => {
    write_file("out/hero.txt", "old")
    check_all_or_nothing("in.json --out out")
  })
}

test "two runs at once act as if one ran after the other" with scenarios {
  with_file(samples.file_with(`"draws": [1]`), () => {
    write_file("other.json", samples.file_with(`"draws": [2]`))
    check_concurrent("in.json --out out", "other.json --out out")
  })
}

const rare_or_gold = `
  "all": [{"table": "rare", "weight": 6}, {"item": "gold", "weight": 994}],
  "rare": [{"item": "r1", "weight": 1}]
  `

fn expect_refused(source: Str, message: Str) {
  with_file(source, () => {
    expect run_command("in.json --out out")
      == CommandResult { exit_code: 1, stderr: "prize-odds: {message}\n" }
    expect read_file("out/box.txt") is none
  })
}

test "a draw count over 100,000 is refused" with scenarios {
  count = each(100_001, 1_000_000_000, Int.max_value())
  expect_refused(
    one_box(rare_or_gold, "\"draws\": [1, {count}]"),
    "box: a draw count is over 100,000",
  )
}

fn box_with_pity(rule: Str) -> Text {
  one_box(rare_or_gold, `"draws": [1, 4], "pity": {"table": "rare", ` + rule + "}")
}

test "a wait of over 10,000 draws for a guarantee is refused" with scenarios {
  rule = each(
    `"guaranteed_at": 10001`,
    `"guaranteed_at": 1000000000`,
    `"rise": {"after": 9999, "percent": 50}`,
    `"rise": {"after": 0, "percent": 0.000000001}`,
    `"rise": {"after": 1000000000, "percent": 6}`,
  )

  expect_refused(box_with_pity(rule), "box: the wait for a guarantee is over 10,000 draws")
}

test "a guarantee at the 10,000th draw is accepted" with scenarios {
  set_time_limit(120s)
  source = box_with_pity(`"guaranteed_at": 10000`).replace("[1, 4]", "[1, 10]")
  with_file(source.replace(": 6}", ": 1}").replace("994", "4999"), () => {
    expect run_command("in.json") == CommandResult {
      stdout: """
        box (Box)

        Prize  On draw 1  On draw 10
        gold      99.98%      99.98%
        r1         0.02%       0.02%

        Prize          Within 1           Within 10      Expected draws
        Any from rare     0.02%               0.20%  5000.00 -> 4323.46
        gold             99.98%  100.00% -> >99.99%                1.00
        r1                0.02%               0.20%  5000.00 -> 4323.46

        Notices that need correcting: 1 of 1
          box (Box): 2 wrong figures, 1 uncertain win shown as 100%

        """,
    }
  })
}

test "a far guarantee is fine if a rise ends the wait in time" with scenarios {
  rule = `"guaranteed_at": 1000000000, "rise": {"after": 2, "percent": 50}`
  with_file(box_with_pity(rule), () => {
    expect run_command("in.json") == CommandResult {
      stdout: """
        box (Box)

        Prize  On draw 1         On draw 4
        gold      99.40%  99.40% -> 50.59%
        r1         0.60%   0.60% -> 49.41%

        Prize          Within 1             Within 4  Expected draws
        Any from rare     0.60%  2.38% -> guaranteed  166.67 -> 3.47
        gold             99.40%   100.00% -> >99.99%            1.01
        r1                0.60%  2.38% -> guaranteed  166.67 -> 3.47

        Notices that need correcting: 1 of 1
          box (Box): 6 wrong figures, 1 uncertain win shown as 100%

        """,
    }
  })
}

// Every set of these has a total of its own.
fn doubling(count: Size) -> List<Int> { List.filled_by(count, at => 1 << at) }

const half_rare = `"all": [{"table": "rare", "weight": 1}, {"item": "gold", "weight": 1}], `

test "a protected table with too many different weights is refused" with scenarios {
  large = List.filled_by(40, at => 10_000_000 + (at + 20).pow(9) % 990_000_001)
  expect_refused(
    one_box(
      half_rare + table_of("rare", each(doubling(19), large)),
      `"draws": [1, 3], "no_duplicates": ["rare"]`,
    ),
    `box: the protected table "rare" has too many different weights`,
  )
}

test "a box that breaks several limits is told of the first" with scenarios {
  tables = half_rare.replace("]", `, {"table": "epic", "weight": 0}]`)
    + "{table_of("rare", doubling(19))}, {table_of("epic", doubling(19))}"
  (draws, wait, protected, message) = each(
    (100_001, 10_001, `["rare"]`, "a draw count is over 100,000"),
    (1, 10_001, `["rare"]`, "the wait for a guarantee is over 10,000 draws"),
    (1, 2, `["rare", "epic"]`, `the protected table "rare" has too many different weights`),
    (1, 2, `["epic", "rare"]`, `the protected table "epic" has too many different weights`),
  )

  pity = "\"pity\": \{\"table\": \"rare\", \"guaranteed_at\": {wait}}"
  expect_refused(
    one_box(tables, "\"draws\": [{draws}], {pity}, \"no_duplicates\": {protected}"),
    "box: {message}",
  )
}

test "a box with another mistake too is told of that one" with scenarios {
  rules = `"pity": {"table": "rare", "guaranteed_at": 10001}, "no_duplicates": ["all"]`
  expect_refused(
    one_box(half_rare + table_of("rare", doubling(19)), `"draws": [100001], ` + rules),
    `box: the protected table "all" contains "rare", which has a rule of its own`,
  )
}

test "owned items don't count toward a table's limit" with scenarios {
  owned = List.filled_by(16, at => "\"r{at + 1}\"").join(", ")
  fields = `"draws": [1, 3], "no_duplicates": ["rare"], "owned": [` + owned + "]"
  with_file(one_box(half_rare + table_of("rare", doubling(19)), fields), () => {
    expect run_command("in.json") == CommandResult {
      stdout: """
        box (Box)

        Prize         On draw 1         On draw 3
        gold             50.00%            50.00%
        r1                0.00%             0.00%
        r2                0.00%             0.00%
        r3                0.00%             0.00%
        r4                0.00%             0.00%
        r5                0.00%             0.00%
        r6                0.00%             0.00%
        r7       0.01% -> 0.00%    0.01% -> 0.00%
        r8       0.01% -> 0.00%    0.01% -> 0.00%
        r9       0.02% -> 0.00%    0.02% -> 0.00%
        r10      0.05% -> 0.00%    0.05% -> 0.00%
        r11      0.10% -> 0.00%    0.10% -> 0.00%
        r12      0.20% -> 0.00%    0.20% -> 0.00%
        r13      0.39% -> 0.00%    0.39% -> 0.00%
        r14      0.78% -> 0.00%    0.78% -> 0.00%
        r15      1.56% -> 0.00%    1.56% -> 0.00%
        r16      3.13% -> 0.00%    3.13% -> 0.00%
        r17      6.25% -> 7.14%   6.25% -> 15.60%
        r18    12.50% -> 14.29%  12.50% -> 17.86%
        r19    25.00% -> 28.57%  25.00% -> 16.55%

        Prize          Within 1          Within 3            Expected draws
        gold             50.00%            87.50%                      2.00
        r1                0.00%             0.00%  1048574.00 -> 1048580.00
        r2                0.00%             0.00%    524287.00 -> 524293.00
        r3                0.00%             0.00%    262143.50 -> 262149.50
        r4                0.00%             0.00%    131071.75 -> 131077.75
        r5                0.00%             0.00%      65535.88 -> 65541.88
        r6                0.00%    0.01% -> 0.00%      32767.94 -> 32773.94
        r7       0.01% -> 0.00%    0.02% -> 0.00%      16383.97 -> 16389.97
        r8       0.01% -> 0.00%    0.04% -> 0.00%        8191.98 -> 8197.98
        r9       0.02% -> 0.00%    0.07% -> 0.00%        4095.99 -> 4101.99
        r10      0.05% -> 0.00%    0.15% -> 0.00%        2048.00 -> 2054.00
        r11      0.10% -> 0.00%    0.29% -> 0.00%        1024.00 -> 1030.00
        r12      0.20% -> 0.00%    0.58% -> 0.00%          512.00 -> 518.00
        r13      0.39% -> 0.00%    1.17% -> 0.00%          256.00 -> 262.00
        r14      0.78% -> 0.00%    2.33% -> 0.00%          128.00 -> 134.00
        r15      1.56% -> 0.00%    4.61% -> 0.00%            64.00 -> 70.00
        r16      3.13% -> 0.00%    9.09% -> 0.00%            32.00 -> 38.00
        r17      6.25% -> 7.14%  17.60% -> 32.50%             16.00 -> 4.93
        r18    12.50% -> 14.29%  33.01% -> 50.00%              8.00 -> 4.00
        r19    25.00% -> 28.57%  57.81% -> 67.50%              4.00 -> 3.07

        Notices that need correcting: 1 of 1
          box (Box): 72 wrong figures

        """,
    }
  })
}

test "many items of one weight are within the limit" with scenarios {
  table = table_of("rare", List.filled(20, 1_000_003))
  source = one_box(table, `"draws": [1, 20], "no_duplicates": ["rare"]`).replace("all", "rare")
  names = List.filled_by(20, at => "r{at + 1}".pad_end(5))
  report = ["box (Box)", "", "Prize  On draw 1  On draw 20"]
    + names.map(name => "{name}      5.00%       5.00%")
    + ["", "Prize  Within 1             Within 20  Expected draws"]
    + names.map(name => "{name}     5.00%  64.15% -> guaranteed  20.00 -> 10.50")
    + ["", "Notices that need correcting: 1 of 1", "  box (Box): 40 wrong figures", ""]
  with_file(source, () => {
    expect run_command("in.json") == CommandResult { stdout: report.join("\n") }
  })
}

test "a box beyond a limit is refused without waiting for a slow one before it" with scenarios {
  slow = `"draws": [1], "no_duplicates": ["rare"]}, `
  last = `{"id": "last", "name": "Last", "table": "all", "draws": [100001]`
  expect_refused(
    one_box(
      half_rare + table_of("rare", List.filled_by(18, at => 1_000_000_007 + 3.pow(at))),
      slow + last,
    ),
    "last: a draw count is over 100,000",
  )
}

// A flattening takes time and memory for each of a box's items, so a refusal can't afford any.
test "a box beyond a limit is refused before any box is flattened" (earlier: Sketch, wait: Bool) {
  var prizes = earlier.catalog()
  var last = PrizeBox { ..prizes.boxes[0], id: "last" }
  if wait {
    last.pity = catalog.Pity { inner: "looks", rise: none, guaranteed_at: 10_001 }
    (prizes.tables.get("all") else panic("a sketch has it"))[2].weight = 1
  } else {
    last.draws = [100_001]
  }

  prizes.boxes.push(last)
  expect compare_all(prizes) fails :invalid(_)
  expect OldOdds.flatten never called
}

fn expect_report(source: Str, report: Str) {
  with_file(source, () => {
    expect run_command("in.json") == CommandResult { stdout: report }
  })
}

test "a featured prize is guaranteed within 180 draws, and not within 179" with scenarios {
  source = `
    {
      "tables": {
        "all": [{"table": "legend", "weight": 6}, {"item": "gold", "weight": 994}],
        "legend": [{"table": "pickup", "weight": 1}, {"table": "standard", "weight": 1}],
        "pickup": [{"item": "dragon", "weight": 1}],
        "standard": [{"item": "knight", "weight": 1}, {"item": "archer", "weight": 1}]
      },
      "boxes": [
        {
          "id": "banner", "name": "Dragon Banner", "table": "all", "draws": [1, 90, 179, 180],
          "pity": {
            "table": "legend", "rise": {"after": 73, "percent": 6}, "guaranteed_at": 90,
            "featured": {"table": "pickup", "guaranteed_at": 2}
          }
        }
      ]
    }
    `

  report = """
    banner (Dragon Banner)

    Prize   On draw 1        On draw 90       On draw 179       On draw 180
    gold       99.40%  99.40% -> 99.02%  99.40% -> 98.79%  99.40% -> 98.79%
    dragon      0.30%    0.30% -> 0.72%    0.30% -> 0.78%    0.30% -> 0.78%
    knight      0.15%    0.15% -> 0.13%    0.15% -> 0.22%    0.15% -> 0.22%
    archer      0.15%    0.15% -> 0.13%    0.15% -> 0.22%    0.15% -> 0.22%

    Prize            Within 1             Within 90            Within 179            Within 180    Expected draws
    Any from legend     0.60%  41.82% -> guaranteed  65.95% -> guaranteed  66.15% -> guaranteed   166.67 -> 62.30
    Any from pickup     0.30%      23.69% -> 59.39%     41.60% -> >99.99%  41.77% -> guaranteed   333.33 -> 93.45
    gold               99.40%    100.00% -> >99.99%    100.00% -> >99.99%    100.00% -> >99.99%              1.01
    dragon              0.30%      23.69% -> 59.39%     41.60% -> >99.99%  41.77% -> guaranteed   333.33 -> 93.45
    knight              0.15%      12.64% -> 27.64%      23.56% -> 43.72%      23.68% -> 43.86%  666.67 -> 311.49
    archer              0.15%      12.64% -> 27.64%      23.56% -> 43.72%      23.68% -> 43.86%  666.67 -> 311.49

    Notices that need correcting: 1 of 1
      banner (Dragon Banner): 32 wrong figures, 3 uncertain wins shown as 100%

    """

  expect_report(source, report)
}

test "a featured item that comes by another way doesn't clear the losses" with scenarios {
  source = `
    {
      "tables": {
        "all": [
          {"table": "rare", "weight": 1},
          {"item": "gold", "weight": 2},
          {"item": "ring", "weight": 1}
        ],
        "rare": [{"table": "event", "weight": 2}, {"item": "ring", "weight": 1}],
        "event": [{"table": "pickup", "weight": 1}, {"item": "knight", "weight": 1}],
        "pickup": [{"item": "dragon", "weight": 3}, {"item": "ring", "weight": 1}]
      },
      "boxes": [
        {
          "id": "box", "name": "Box", "table": "all", "draws": [1, 5, 6],
          "pity": {
            "table": "rare", "guaranteed_at": 2,
            "featured": {"table": "pickup", "guaranteed_at": 3}
          }
        }
      ]
    }
    `

  report = """
    box (Box)

    Prize   On draw 1         On draw 5         On draw 6
    gold       50.00%  50.00% -> 35.35%  50.00% -> 23.49%
    ring       35.42%  35.42% -> 34.00%  35.42% -> 35.05%
    knight      8.33%    8.33% -> 9.17%   8.33% -> 14.22%
    dragon      6.25%   6.25% -> 21.47%   6.25% -> 27.24%

    Prize            Within 1              Within 5              Within 6  Expected draws
    Any from rare      25.00%  76.27% -> guaranteed  82.20% -> guaranteed    4.00 -> 1.75
    Any from pickup     8.33%      35.28% -> 81.25%  40.67% -> guaranteed   12.00 -> 3.69
    gold               50.00%      96.88% -> 90.82%      98.44% -> 93.99%    2.00 -> 2.50
    ring               35.42%      88.76% -> 90.22%      92.74% -> 93.74%    2.82 -> 2.70
    knight              8.33%      35.28% -> 62.49%      40.67% -> 69.36%   12.00 -> 5.69
    dragon              6.25%      27.58% -> 65.08%      32.11% -> 81.90%   16.00 -> 4.93

    Notices that need correcting: 1 of 1
      box (Box): 26 wrong figures

    """

  expect_report(source, report)
}

test "the featured table and one beside it may both be protected" with scenarios {
  source = `
    {
      "tables": {
        "all": [
          {"table": "rare", "weight": 1},
          {"item": "gold", "weight": 2},
          {"table": "standard", "weight": 1}
        ],
        "rare": [{"table": "pickup", "weight": 1}, {"table": "standard", "weight": 2}],
        "pickup": [{"item": "dragon", "weight": 1}, {"item": "phoenix", "weight": 3}],
        "standard": [
          {"item": "knight", "weight": 1},
          {"item": "archer", "weight": 2},
          {"item": "monk", "weight": 4}
        ]
      },
      "boxes": [
        {
          "id": "box", "name": "Box", "table": "all", "draws": [1, 4, 8],
          "pity": {
            "table": "rare", "guaranteed_at": 2,
            "featured": {"table": "pickup", "guaranteed_at": 2}
          },
          "no_duplicates": ["pickup", "standard"], "owned": ["monk"]
        }
      ]
    }
    `

  report = """
    box (Box)

    Prize           On draw 1         On draw 4         On draw 8
    gold               50.00%  50.00% -> 19.53%  50.00% -> 25.71%
    dragon              2.08%   2.08% -> 19.03%   2.08% -> 16.55%
    phoenix             6.25%   6.25% -> 31.75%   6.25% -> 21.53%
    knight    5.95% -> 13.89%   5.95% -> 14.10%    5.95% -> 7.56%
    archer   11.90% -> 27.78%  11.90% -> 11.91%  11.90% -> 10.66%
    monk      23.81% -> 0.00%   23.81% -> 3.67%  23.81% -> 17.99%

    Prize                    Within 1              Within 4              Within 8  Expected draws
    Any from rare              25.00%  68.36% -> guaranteed  89.99% -> guaranteed    4.00 -> 1.75
    Any from pickup             8.33%  29.39% -> guaranteed  50.15% -> guaranteed   12.00 -> 2.92
    gold                       50.00%      93.75% -> 85.16%      99.61% -> 97.55%    2.00 -> 2.50
    dragon                      2.08%       8.08% -> 38.67%  15.50% -> guaranteed   48.00 -> 5.10
    phoenix                     6.25%      22.75% -> 79.56%  40.33% -> guaranteed   16.00 -> 3.65
    knight            5.95% -> 13.89%      21.77% -> 66.75%      38.80% -> 96.75%   16.80 -> 3.70
    archer           11.90% -> 27.78%      39.77% -> 81.10%      63.72% -> 98.28%    8.40 -> 2.85
    monk              23.81% -> 0.00%       66.30% -> 6.05%      88.64% -> 50.24%    4.20 -> 9.30

    Notices that need correcting: 1 of 1
      box (Box): 42 wrong figures

    """

  expect_report(source, report)
}

test "a toss may be certain, have no weight, or have all of it" with scenarios {
  source = `
    {
      "tables": {
        "all": [{"table": "rare", "weight": 1}, {"item": "gold", "weight": 3}],
        "rare": [{"table": "pickup", "weight": 1}, {"item": "knight", "weight": 1}],
        "pickup": [{"item": "dragon", "weight": 1}],
        "all0": [{"table": "rare0", "weight": 1}, {"item": "gold", "weight": 3}],
        "rare0": [{"table": "pickup", "weight": 0}, {"item": "knight", "weight": 1}],
        "all1": [{"table": "rare1", "weight": 1}, {"item": "gold", "weight": 3}],
        "rare1": [{"table": "pickup", "weight": 1}, {"item": "knight", "weight": 0}]
      },
      "boxes": [
        {
          "id": "always", "name": "Box", "table": "all", "draws": [1, 3],
          "pity": {
            "table": "rare", "guaranteed_at": 3,
            "featured": {"table": "pickup", "guaranteed_at": 1}
          }
        },
        {
          "id": "no-weight", "name": "Box", "table": "all0", "draws": [1, 2, 6],
          "pity": {
            "table": "rare0", "guaranteed_at": 3,
            "featured": {"table": "pickup", "guaranteed_at": 2}
          }
        },
        {
          "id": "no-loss", "name": "Box", "table": "all1", "draws": [1, 3],
          "pity": {
            "table": "rare1", "guaranteed_at": 3,
            "featured": {"table": "pickup", "guaranteed_at": 1000000000}
          }
        }
      ]
    }
    `

  report = """
    always (Box)

    Prize          On draw 1         On draw 3
    gold              75.00%  75.00% -> 32.81%
    knight   12.50% -> 0.00%   12.50% -> 0.00%
    dragon  12.50% -> 25.00%  12.50% -> 67.19%

    Prize                    Within 1              Within 3  Expected draws
    Any from rare              25.00%  57.81% -> guaranteed    4.00 -> 2.31
    Any from pickup  12.50% -> 25.00%  33.01% -> guaranteed    8.00 -> 2.31
    gold                       75.00%                98.44%            1.33
    knight            12.50% -> 0.00%       33.01% -> 0.00%   8.00 -> never
    dragon           12.50% -> 25.00%  33.01% -> guaranteed    8.00 -> 2.31

    no-weight (Box)

    Prize   On draw 1         On draw 2         On draw 6
    gold       75.00%            75.00%  75.00% -> 46.66%
    knight     25.00%  25.00% -> 18.75%  25.00% -> 16.85%
    dragon      0.00%    0.00% -> 6.25%   0.00% -> 36.50%

    Prize            Within 1        Within 2              Within 6  Expected draws
    Any from rare0     25.00%          43.75%  82.20% -> guaranteed    4.00 -> 2.31
    Any from pickup     0.00%  0.00% -> 6.25%   0.00% -> guaranteed   never -> 4.63
    gold               75.00%          93.75%                99.98%            1.33
    knight             25.00%          43.75%  82.20% -> guaranteed    4.00 -> 2.31
    dragon              0.00%  0.00% -> 6.25%   0.00% -> guaranteed   never -> 4.63

    no-loss (Box)

    Prize   On draw 1         On draw 3
    gold       75.00%  75.00% -> 32.81%
    knight      0.00%             0.00%
    dragon     25.00%  25.00% -> 67.19%

    Prize            Within 1              Within 3  Expected draws
    Any from rare1     25.00%  57.81% -> guaranteed    4.00 -> 2.31
    Any from pickup    25.00%  57.81% -> guaranteed    4.00 -> 2.31
    gold               75.00%                98.44%            1.33
    knight              0.00%                 0.00%           never
    dragon             25.00%  57.81% -> guaranteed    4.00 -> 2.31

    Notices that need correcting: 3 of 3
      always (Box): 16 wrong figures
      no-weight (Box): 15 wrong figures
      no-loss (Box): 8 wrong figures

    """

  expect_report(source, report)
}

test "a featured wait of 10,001 draws is refused" with scenarios {
  source = `
    {
      "tables": {
        "all": [{"table": "rare", "weight": 1}, {"item": "gold", "weight": 3}],
        "rare": [{"table": "pickup", "weight": 1}, {"item": "knight", "weight": 1}],
        "pickup": [{"item": "dragon", "weight": 1}]
      },
      "boxes": [
        {
          "id": "box", "name": "Box", "table": "all", "draws": [1],
          "pity": {
            "table": "rare", "guaranteed_at": 73,
            "featured": {"table": "pickup", "guaranteed_at": 137}
          }
        }
      ]
    }
    `

  expect_refused(source, "box: the wait for a guarantee is over 10,000 draws")
}

test "a featured table that's also outside the pity table is refused" with scenarios {
  source = `
    {
      "tables": {
        "all": [
          {"table": "rare", "weight": 1},
          {"item": "gold", "weight": 3},
          {"table": "pickup", "weight": 0}
        ],
        "rare": [{"table": "pickup", "weight": 1}, {"item": "knight", "weight": 1}],
        "pickup": [{"item": "dragon", "weight": 1}]
      },
      "boxes": [
        {
          "id": "box", "name": "Box", "table": "all", "draws": [1],
          "pity": {
            "table": "rare", "guaranteed_at": 5,
            "featured": {"table": "pickup", "guaranteed_at": 2}
          }
        }
      ]
    }
    `

  expect_refused(source, `box: the featured table "pickup" must be only inside the pity table`)
}

test "the new figures count from the start, and the old ones ignore it" with scenarios {
  source = `
    {
      "tables": {
        "all": [{"table": "rare", "weight": 1}, {"item": "gold", "weight": 3}],
        "rare": [{"table": "pickup", "weight": 1}, {"item": "knight", "weight": 1}],
        "pickup": [{"item": "dragon", "weight": 1}]
      },
      "boxes": [
        {
          "id": "due", "name": "Box", "table": "all", "draws": [1, 2],
          "pity": {
            "table": "rare", "guaranteed_at": 5,
            "featured": {"table": "pickup", "guaranteed_at": 2}
          },
          "start": {"misses": 4, "losses": 1}
        },
        {
          "id": "half-way", "name": "Box", "table": "all", "draws": [1, 6, 7],
          "pity": {
            "table": "rare", "guaranteed_at": 5,
            "featured": {"table": "pickup", "guaranteed_at": 2}
          },
          "start": {"misses": 3}
        },
        {
          "id": "plain", "name": "Box", "table": "all", "draws": [1, 2],
          "pity": {"table": "rare", "guaranteed_at": 5, "rise": {"after": 2, "percent": 10}},
          "start": {"misses": 3}
        }
      ]
    }
    `

  report = """
    due (Box)

    Prize              On draw 1  On draw 2
    gold         75.00% -> 0.00%     75.00%
    knight       12.50% -> 0.00%     12.50%
    dragon  12.50% -> guaranteed     12.50%

    Prize                        Within 1              Within 2  Expected draws
    Any from rare    25.00% -> guaranteed  43.75% -> guaranteed    4.00 -> 1.00
    Any from pickup  12.50% -> guaranteed  23.44% -> guaranteed    8.00 -> 1.00
    gold                  75.00% -> 0.00%      93.75% -> 75.00%    1.33 -> 2.33
    knight                12.50% -> 0.00%      23.44% -> 12.50%    8.00 -> 7.10
    dragon           12.50% -> guaranteed  23.44% -> guaranteed    8.00 -> 1.00

    half-way (Box)

    Prize   On draw 1         On draw 6         On draw 7
    gold       75.00%  75.00% -> 69.07%  75.00% -> 55.72%
    knight     12.50%   12.50% -> 9.36%  12.50% -> 13.24%
    dragon     12.50%  12.50% -> 21.58%  12.50% -> 31.04%

    Prize            Within 1              Within 6              Within 7  Expected draws
    Any from rare      25.00%  82.20% -> guaranteed  86.65% -> guaranteed    4.00 -> 1.75
    Any from pickup    12.50%      55.12% -> 88.13%  60.73% -> guaranteed    8.00 -> 3.28
    gold               75.00%                99.98%                99.99%            1.33
    knight             12.50%      55.12% -> 73.09%      60.73% -> 81.09%    8.00 -> 4.80
    dragon             12.50%      55.12% -> 88.13%  60.73% -> guaranteed    8.00 -> 3.28

    plain (Box)

    Prize          On draw 1         On draw 2
    gold    75.00% -> 55.00%  75.00% -> 33.75%
    knight  12.50% -> 22.50%  12.50% -> 33.13%
    dragon  12.50% -> 22.50%  12.50% -> 33.13%

    Prize                  Within 1              Within 2  Expected draws
    Any from rare  25.00% -> 45.00%  43.75% -> guaranteed    4.00 -> 1.55
    gold           75.00% -> 55.00%      93.75% -> 88.75%    1.33 -> 1.60
    knight         12.50% -> 22.50%      23.44% -> 52.81%    8.00 -> 4.43
    dragon         12.50% -> 22.50%      23.44% -> 52.81%    8.00 -> 4.43

    Notices that need correcting: 3 of 3
      due (Box): 18 wrong figures
      half-way (Box): 18 wrong figures
      plain (Box): 18 wrong figures

    """

  expect_report(source, report)
}

test "a start beyond the draw that a rise makes certain is refused" with scenarios {
  source = `
    {
      "tables": {
        "all": [{"table": "rare", "weight": 1}, {"item": "gold", "weight": 3}],
        "rare": [{"table": "pickup", "weight": 1}, {"item": "knight", "weight": 1}],
        "pickup": [{"item": "dragon", "weight": 1}]
      },
      "boxes": [
        {
          "id": "box", "name": "Box", "table": "all", "draws": [1],
          "pity": {
            "table": "rare", "guaranteed_at": 90, "rise": {"after": 2, "percent": 25},
            "featured": {"table": "pickup", "guaranteed_at": 2}
          },
          "start": {"misses": 5}
        }
      ]
    }
    `

  expect_refused(source, "box: no player can have that start")
}

test "without its rule, a starting count has to be 0" with scenarios {
  fields = each(
    `"start": {"misses": 1}`,
    `"start": {"losses": 1}`,
    `"start": {"losses": 1}, "pity": {"table": "rare", "guaranteed_at": 9}`,
    `"start": {"misses": 9223372036854775807, "losses": 9223372036854775807}`,
  )

  expect_refused(
    one_box(rare_or_gold, `"draws": [1], ` + fields),
    "box: no player can have that start",
  )
}

test "a start of zeros changes nothing" with scenarios {
  start = each(`"start": {}`, `"start": {"misses": 0, "losses": 0}`)
  expect_report(coins.replace("[2]", "[2], {start}"), coins_report)
}

test "a start is only refused after the last of the limits" with scenarios {
  fields = `"draws": [1], "no_duplicates": ["rare"], "start": {"misses": 1}`
  expect_refused(
    one_box(half_rare + table_of("rare", doubling(19)), fields),
    `box: the protected table "rare" has too many different weights`,
  )
}

test "retired items are named on one line, and don't widen a column" with scenarios {
  source = `
    {
      "tables": {
        "all": [
          {"item": "gold", "weight": 3}, {"item": "harvest lantern", "weight": 0},
          {"item": "potion", "weight": 1}, {"item": "kite", "weight": 0}
        ]
      },
      "boxes": [
        {"id": "daily", "name": "Daily Box", "table": "all", "draws": [1, 2], "hide_retired": true}
      ]
    }
    `

  report = """
    daily (Daily Box)

    Prize   On draw 1  On draw 2
    gold       75.00%     75.00%
    potion     25.00%     25.00%

    Prize   Within 1  Within 2  Expected draws
    gold      75.00%    93.75%            1.33
    potion    25.00%    43.75%            4.00

    Retired: harvest lantern, kite

    Notices that need correcting: 0 of 1

    """

  expect_report(source, report)
}

test "a table's weight of 0 retires those of its items that have no other entry in use"
    with scenarios {
  source = `
    {
      "tables": {
        "spring": [
          {"item": "kite", "weight": 2}, {"item": "potion", "weight": 1},
          {"item": "부채", "weight": 1}
        ],
        "all": [
          {"item": "gold", "weight": 4}, {"item": "lantern", "weight": 0},
          {"table": "spring", "weight": 0}, {"item": "potion", "weight": 1}
        ]
      },
      "boxes": [
        {"id": "daily", "name": "Daily Box", "table": "all", "draws": [1, 3], "hide_retired": true}
      ]
    }
    `

  report = """
    daily (Daily Box)

    Prize   On draw 1  On draw 3
    potion     20.00%     20.00%
    gold       80.00%     80.00%

    Prize   Within 1  Within 3  Expected draws
    potion    20.00%    48.80%            5.00
    gold      80.00%    99.20%            1.25

    Retired: kite, 부채, lantern

    Notices that need correcting: 0 of 1

    """

  expect_report(source, report)
}

test "each box has its own retired items, though they share tables" with scenarios {
  source = `
    {
      "places": 1,
      "tables": {
        "now": [
          {"item": "gold", "weight": 1}, {"item": "gem", "weight": 1},
          {"table": "spring", "weight": 0}
        ],
        "rerun": [{"item": "gold", "weight": 3}, {"table": "spring", "weight": 1}],
        "spring": [{"item": "kite", "weight": 1}, {"item": "lantern", "weight": 0}]
      },
      "boxes": [
        {"id": "now", "name": "Now Box", "table": "now", "draws": [1], "hide_retired": true},
        {"id": "rerun", "name": "Rerun Box", "table": "rerun", "draws": [1], "hide_retired": true},
        {"id": "audit", "name": "Audit Box", "table": "now", "draws": [1], "hide_retired": false}
      ]
    }
    `

  report = """
    now (Now Box)

    Prize  On draw 1
    gold       50.0%
    gem        50.0%

    Prize  Within 1  Expected draws
    gold      50.0%             2.0
    gem       50.0%             2.0

    Retired: kite, lantern

    rerun (Rerun Box)

    Prize  On draw 1
    gold       75.0%
    kite       25.0%

    Prize  Within 1  Expected draws
    gold      75.0%             1.3
    kite      25.0%             4.0

    Retired: lantern

    audit (Audit Box)

    Prize    On draw 1
    gold         50.0%
    gem          50.0%
    kite          0.0%
    lantern       0.0%

    Prize    Within 1  Expected draws
    gold        50.0%             2.0
    gem         50.0%             2.0
    kite         0.0%           never
    lantern      0.0%           never

    Notices that need correcting: 0 of 3

    """

  expect_report(source, report)
}

test "a box with no retired item has no line for them" with scenarios {
  source = `
    {
      "tables": {
        "all": [{"item": "gold", "weight": 3}, {"item": "potion", "weight": 1}]
      },
      "boxes": [
        {"id": "daily", "name": "Daily Box", "table": "all", "draws": [1], "hide_retired": true}
      ]
    }
    `

  report = """
    daily (Daily Box)

    Prize   On draw 1
    gold       75.00%
    potion     25.00%

    Prize   Within 1  Expected draws
    gold      75.00%            1.33
    potion    25.00%            4.00

    Notices that need correcting: 0 of 1

    """

  expect_report(source, report)
}

test "a banner keeps its \"Any from\" rows, and its player may own a retired item" with scenarios {
  source = `
    {
      "tables": {
        "all": [{"table": "legend", "weight": 1}, {"item": "gold", "weight": 3}],
        "legend": [{"table": "pickup", "weight": 1}, {"table": "standard", "weight": 1}],
        "pickup": [{"item": "dragon", "weight": 1}, {"item": "phoenix", "weight": 0}],
        "standard": [
          {"item": "knight", "weight": 1}, {"item": "archer", "weight": 1},
          {"item": "monk", "weight": 0}
        ]
      },
      "boxes": [
        {
          "id": "banner", "name": "Banner Box", "table": "all", "draws": [1, 4],
          "pity": {
            "table": "legend", "guaranteed_at": 2,
            "featured": {"table": "pickup", "guaranteed_at": 2}
          },
          "no_duplicates": ["standard"], "owned": ["monk", "knight"], "hide_retired": true
        }
      ]
    }
    `

  report = """
    banner (Banner Box)

    Prize         On draw 1         On draw 4
    gold             75.00%  75.00% -> 29.30%
    dragon           12.50%  12.50% -> 51.25%
    knight   6.25% -> 0.00%    6.25% -> 1.81%
    archer  6.25% -> 12.50%   6.25% -> 17.65%

    Prize                   Within 1              Within 4  Expected draws
    Any from legend           25.00%  68.36% -> guaranteed    4.00 -> 1.75
    Any from pickup           12.50%  41.38% -> guaranteed    8.00 -> 2.63
    gold                      75.00%                99.61%            1.33
    dragon                    12.50%  41.38% -> guaranteed    8.00 -> 2.63
    knight            6.25% -> 0.00%       22.75% -> 2.00%  16.00 -> 14.00
    archer           6.25% -> 12.50%      22.75% -> 76.98%   16.00 -> 3.50

    Retired: phoenix, monk

    Notices that need correcting: 1 of 1
      banner (Banner Box): 18 wrong figures

    """

  expect_report(source, report)
}

test "a hide_retired that isn't true or false is refused" with scenarios {
  source = `
    {
      "tables": {
        "all": [{"item": "gold", "weight": 3}, {"item": "kite", "weight": 0}]
      },
      "boxes": [
        {"id": "daily", "name": "Daily Box", "table": "all", "draws": [1], "hide_retired": "yes"}
      ]
    }
    `

  with_file(source, () => {
    found = run_command("in.json")
    expect found.exit_code == 1 and found.stdout == "" and found.stderr.contains("hide_retired")
  })
}

// Returns the lines of the box's rules, in its notice in this language.
fn rules_in(source: Str, id: Str, language: Language) -> List<Text> {
  var rules = List<Text>()
  with_file(source, () => {
    expect run_command("in.json --out out --language {language.name}").exit_code == 0
    notice = read_file("out/{id}.txt") else panic("it was written")
    rules = notice.split_text("\n\n")[1].lines().map(line => Text(line))
  })

  rules
}

test "a notice doesn't mention a protected table whose items are all retired" with scenarios {
  source = `
    {
      "tables": {
        "all": [
          {"table": "spring", "weight": 0}, {"table": "summer", "weight": 1},
          {"item": "gold", "weight": 3}
        ],
        "spring": [{"item": "kite", "weight": 1}, {"item": "fan", "weight": 1}],
        "summer": [{"item": "shell", "weight": 1}, {"item": "hat", "weight": 1}]
      },
      "boxes": [
        {
          "id": "daily", "name": "Daily Box", "table": "all", "draws": [1, 2],
          "no_duplicates": ["spring", "summer"], "owned": ["kite"], "hide_retired": true
        }
      ]
    }
    `

  report = """
    daily (Daily Box)

    Prize  On draw 1  On draw 2
    gold      75.00%     75.00%
    shell     12.50%     12.50%
    hat       12.50%     12.50%

    Prize  Within 1          Within 2  Expected draws
    gold     75.00%            93.75%            1.33
    shell    12.50%  23.44% -> 25.00%    8.00 -> 6.00
    hat      12.50%  23.44% -> 25.00%    8.00 -> 6.00

    Retired: kite, fan

    Notices that need correcting: 1 of 1
      daily (Daily Box): 4 wrong figures

    """

  expect_report(source, report)
  expect rules_in(source, "daily", :en) == [
    "- [summer] holds shell, hat.",
    "- [summer] gives no item that you own, until you own all of its items.",
    "- These odds are for a player who starts with only kite.",
    "- No longer available: kite, fan.",
  ]

  expect rules_in(source, "daily", :ko) == [
    "- [summer] 구성품: shell, hat",
    "- [summer] 구성품을 모두 모을 때까지 보유한 아이템은 나오지 않습니다.",
    "- 다음 아이템만 보유한 이용자 기준입니다: kite",
    "- 더 이상 획득할 수 없는 아이템: kite, fan",
  ]
}

test "a pity table isn't said to hold its retired item" with scenarios {
  source = `
    {
      "tables": {
        "all": [{"table": "legend", "weight": 0}, {"item": "gold", "weight": 1}],
        "legend": [{"item": "knight", "weight": 1}, {"table": "pickup", "weight": 1}],
        "pickup": [{"item": "dragon", "weight": 1}]
      },
      "boxes": [
        {
          "id": "banner", "name": "Banner Box", "table": "all", "draws": [1, 3],
          "pity": {"table": "legend", "guaranteed_at": 3, "featured": {"table": "pickup", "guaranteed_at": 1}},
          "hide_retired": true
        }
      ]
    }
    `

  report = """
    banner (Banner Box)

    Prize    On draw 1            On draw 3
    gold    guaranteed     100.00% -> 0.00%
    dragon       0.00%  0.00% -> guaranteed

    Prize              Within 1             Within 3  Expected draws
    Any from legend       0.00%  0.00% -> guaranteed   never -> 3.00
    Any from pickup       0.00%  0.00% -> guaranteed   never -> 3.00
    gold             guaranteed           guaranteed            1.00
    dragon                0.00%  0.00% -> guaranteed   never -> 3.00

    Retired: knight

    Notices that need correcting: 1 of 1
      banner (Banner Box): 8 wrong figures

    """

  expect_report(source, report)
  expect rules_in(source, "banner", :en)[0] == "- [legend] holds dragon."
  expect rules_in(source, "banner", :ko)[0] == "- [legend] 구성품: dragon"
}

test "a retired name is quoted if it has a comma or begins with a quote" with scenarios {
  source = `
    {
      "tables": {
        "all": [
          {"item": "Aria", "weight": 1}, {"item": "Aria, Blade Dancer", "weight": 0},
          {"item": "1,000 gold", "weight": 3}, {"item": "\"Lucky\" Coin", "weight": 0},
          {"item": "The \"Big\" One", "weight": 0}, {"item": "Bo, \"the Bold\"", "weight": 0}
        ]
      },
      "boxes": [
        {
          "id": "heroes", "name": "Heroes, Season 2", "table": "all", "draws": [1],
          "hide_retired": true
        }
      ]
    }
    `

  report = """
    heroes (Heroes, Season 2)

    Prize       On draw 1
    Aria           25.00%
    1,000 gold     75.00%

    Prize       Within 1  Expected draws
    Aria          25.00%            4.00
    1,000 gold    75.00%            1.33

    Retired: "Aria, Blade Dancer", \"""Lucky"" Coin", The "Big" One, "Bo, ""the Bold\"""

    Notices that need correcting: 0 of 1

    """

  expect_report(source, report)
  names = `"Aria, Blade Dancer", """Lucky"" Coin", The "Big" One, "Bo, ""the Bold"""`
  expect rules_in(source, "heroes", :en)[1] == "- No longer available: {names}."
  expect rules_in(source, "heroes", :ko)[1] == "- 더 이상 획득할 수 없는 아이템: {names}"
}

test "so is a name that's held or owned, even if it's alone" with scenarios {
  source = `
    {
      "tables": {
        "all": [{"table": "heroes", "weight": 1}, {"item": "gold", "weight": 1}],
        "heroes": [{"item": "Aria", "weight": 1}, {"item": "Aria, Blade Dancer", "weight": 1}]
      },
      "boxes": [
        {
          "id": "heroes", "name": "Hero Box", "table": "all", "draws": [1, 2],
          "no_duplicates": ["heroes"], "owned": ["Aria, Blade Dancer"]
        }
      ]
    }
    `

  report = """
    heroes (Hero Box)

    Prize                      On draw 1         On draw 2
    gold                          50.00%            50.00%
    Aria                25.00% -> 50.00%  25.00% -> 37.50%
    Aria, Blade Dancer   25.00% -> 0.00%  25.00% -> 12.50%

    Prize                       Within 1          Within 2  Expected draws
    gold                          50.00%            75.00%            2.00
    Aria                25.00% -> 50.00%  43.75% -> 75.00%    4.00 -> 2.00
    Aria, Blade Dancer   25.00% -> 0.00%  43.75% -> 12.50%    4.00 -> 6.00

    Notices that need correcting: 1 of 1
      heroes (Hero Box): 10 wrong figures

    """

  expect_report(source, report)
  expect rules_in(source, "heroes", :en) == [
    `- [heroes] holds Aria, "Aria, Blade Dancer".`,
    "- [heroes] gives no item that you own, until you own all of its items.",
    `- These odds are for a player who starts with only "Aria, Blade Dancer".`,
  ]

  expect rules_in(source, "heroes", :ko) == [
    `- [heroes] 구성품: Aria, "Aria, Blade Dancer"`,
    "- [heroes] 구성품을 모두 모을 때까지 보유한 아이템은 나오지 않습니다.",
    `- 다음 아이템만 보유한 이용자 기준입니다: "Aria, Blade Dancer"`,
  ]
}

test "an item that's also outside its protected table is told of before a draw count"
    with scenarios {
  source = `
    {
      "tables": {
        "all": [{"table": "spring", "weight": 1}, {"item": "kite", "weight": 1}],
        "spring": [{"item": "kite", "weight": 1}, {"item": "fan", "weight": 1}]
      },
      "boxes": [
        {
          "id": "b", "name": "B", "table": "all", "draws": [100001], "no_duplicates": ["spring"]
        }
      ]
    }
    `

  expect_refused(source, `b: "kite" is in a protected table, and also outside that table`)
}

// Working out the order of spring's items would take minutes.
test "a retired protected table takes no time" with scenarios {
  source = `
    {
      "tables": {
        "all": [{"table": "spring", "weight": 0}, {"item": "gold", "weight": 1}],
        "spring": [
          {"item": "s0", "weight": 17658}, {"item": "s1", "weight": 23615},
          {"item": "s2", "weight": 65314}, {"item": "s3", "weight": 57234},
          {"item": "s4", "weight": 674}, {"item": "s5", "weight": 4718},
          {"item": "s6", "weight": 33026}, {"item": "s7", "weight": 31200},
          {"item": "s8", "weight": 18418}, {"item": "s9", "weight": 28935},
          {"item": "s10", "weight": 2563}, {"item": "s11", "weight": 17941},
          {"item": "s12", "weight": 25596}, {"item": "s13", "weight": 79181},
          {"item": "s14", "weight": 54312}, {"item": "s15", "weight": 80211},
          {"item": "s16", "weight": 61522}, {"item": "s17", "weight": 30690}
        ]
      },
      "boxes": [
        {
          "id": "b", "name": "B", "table": "all", "draws": [1, 10, 100],
          "no_duplicates": ["spring"], "hide_retired": true
        }
      ]
    }
    `

  report = """
    b (B)

    Prize   On draw 1  On draw 10  On draw 100
    gold   guaranteed  guaranteed   guaranteed

    Prize    Within 1   Within 10  Within 100  Expected draws
    gold   guaranteed  guaranteed  guaranteed            1.00

    Retired: s0, s1, s2, s3, s4, s5, s6, s7, s8, s9, s10, s11, s12, s13, s14, s15, s16, s17

    Notices that need correcting: 0 of 1

    """

  expect_report(source, report)
}

test "nor does it without hide_retired, beside a protected table that a guarantee gives"
    with scenarios {
  source = `
    {
      "tables": {
        "all": [
          {"table": "spring", "weight": 0}, {"table": "legend", "weight": 0},
          {"item": "gold", "weight": 1}
        ],
        "legend": [{"item": "dragon", "weight": 1}, {"item": "knight", "weight": 3}],
        "spring": [
          {"item": "s0", "weight": 17658}, {"item": "s1", "weight": 23615},
          {"item": "s2", "weight": 65314}, {"item": "s3", "weight": 57234},
          {"item": "s4", "weight": 674}, {"item": "s5", "weight": 4718},
          {"item": "s6", "weight": 33026}, {"item": "s7", "weight": 31200},
          {"item": "s8", "weight": 18418}, {"item": "s9", "weight": 28935},
          {"item": "s10", "weight": 2563}, {"item": "s11", "weight": 17941},
          {"item": "s12", "weight": 25596}, {"item": "s13", "weight": 79181},
          {"item": "s14", "weight": 54312}, {"item": "s15", "weight": 80211},
          {"item": "s16", "weight": 61522}, {"item": "s17", "weight": 30690}
        ]
      },
      "boxes": [
        {
          "id": "b", "name": "B", "table": "all", "draws": [1, 4],
          "pity": {"table": "legend", "guaranteed_at": 2}, "no_duplicates": ["spring", "legend"]
        }
      ]
    }
    `

  report = """
    b (B)

    Prize    On draw 1         On draw 4
    gold    guaranteed  100.00% -> 0.00%
    dragon       0.00%   0.00% -> 75.00%
    knight       0.00%   0.00% -> 25.00%
    s0           0.00%             0.00%
    s1           0.00%             0.00%
    s2           0.00%             0.00%
    s3           0.00%             0.00%
    s4           0.00%             0.00%
    s5           0.00%             0.00%
    s6           0.00%             0.00%
    s7           0.00%             0.00%
    s8           0.00%             0.00%
    s9           0.00%             0.00%
    s10          0.00%             0.00%
    s11          0.00%             0.00%
    s12          0.00%             0.00%
    s13          0.00%             0.00%
    s14          0.00%             0.00%
    s15          0.00%             0.00%
    s16          0.00%             0.00%
    s17          0.00%             0.00%

    Prize              Within 1             Within 4  Expected draws
    Any from legend       0.00%  0.00% -> guaranteed   never -> 2.00
    gold             guaranteed           guaranteed            1.00
    dragon                0.00%  0.00% -> guaranteed   never -> 3.50
    knight                0.00%  0.00% -> guaranteed   never -> 2.50
    s0                    0.00%                0.00%           never
    s1                    0.00%                0.00%           never
    s2                    0.00%                0.00%           never
    s3                    0.00%                0.00%           never
    s4                    0.00%                0.00%           never
    s5                    0.00%                0.00%           never
    s6                    0.00%                0.00%           never
    s7                    0.00%                0.00%           never
    s8                    0.00%                0.00%           never
    s9                    0.00%                0.00%           never
    s10                   0.00%                0.00%           never
    s11                   0.00%                0.00%           never
    s12                   0.00%                0.00%           never
    s13                   0.00%                0.00%           never
    s14                   0.00%                0.00%           never
    s15                   0.00%                0.00%           never
    s16                   0.00%                0.00%           never
    s17                   0.00%                0.00%           never

    Notices that need correcting: 1 of 1
      b (B): 9 wrong figures

    """

  expect_report(source, report)
}

test "a box with no rules has exact figures for 10,000 draws" with scenarios {
  tables = List.filled_by(4, group => {
    entries = List.filled_by(20, at => {
      "\{\"item\": \"i{group}_{at}\", \"weight\": {power_of_seven(20 * group + at + 6)}}"
    })

    "\"t{group}\": [{entries.join(", ")}], "
  })

  all = `
    "all": [
      {"table": "t0", "weight": 1}, {"table": "t1", "weight": 1}, {"table": "t2", "weight": 1},
      {"table": "t3", "weight": 1}, {"item": "gold", "weight": 996}
    ]
    `

  report = """
    box (Box)

    Prize        On draw 1    On draw 10000
    i0_0   0.00% -> <0.01%  0.00% -> <0.01%
    i0_1   0.00% -> <0.01%  0.00% -> <0.01%
    i0_2             0.01%            0.01%
    i0_3             0.01%            0.01%
    i0_4   0.00% -> <0.01%  0.00% -> <0.01%
    i0_5   0.00% -> <0.01%  0.00% -> <0.01%
    i0_6             0.01%            0.01%
    i0_7   0.00% -> <0.01%  0.00% -> <0.01%
    i0_8   0.00% -> <0.01%  0.00% -> <0.01%
    i0_9   0.00% -> <0.01%  0.00% -> <0.01%
    i0_10  0.00% -> <0.01%  0.00% -> <0.01%
    i0_11  0.00% -> <0.01%  0.00% -> <0.01%
    i0_12  0.00% -> <0.01%  0.00% -> <0.01%
    i0_13            0.01%            0.01%
    i0_14            0.01%            0.01%
    i0_15            0.01%            0.01%
    i0_16            0.01%            0.01%
    i0_17  0.00% -> <0.01%  0.00% -> <0.01%
    i0_18  0.00% -> <0.01%  0.00% -> <0.01%
    i0_19  0.00% -> <0.01%  0.00% -> <0.01%
    i1_0   0.00% -> <0.01%  0.00% -> <0.01%
    i1_1             0.01%            0.01%
    i1_2   0.00% -> <0.01%  0.00% -> <0.01%
    i1_3             0.01%            0.01%
    i1_4   0.00% -> <0.01%  0.00% -> <0.01%
    i1_5             0.01%            0.01%
    i1_6             0.01%            0.01%
    i1_7             0.01%            0.01%
    i1_8   0.00% -> <0.01%  0.00% -> <0.01%
    i1_9   0.00% -> <0.01%  0.00% -> <0.01%
    i1_10  0.00% -> <0.01%  0.00% -> <0.01%
    i1_11            0.01%            0.01%
    i1_12            0.01%            0.01%
    i1_13            0.01%            0.01%
    i1_14  0.00% -> <0.01%  0.00% -> <0.01%
    i1_15  0.00% -> <0.01%  0.00% -> <0.01%
    i1_16            0.01%            0.01%
    i1_17            0.01%            0.01%
    i1_18            0.01%            0.01%
    i1_19            0.01%            0.01%
    i2_0             0.01%            0.01%
    i2_1   0.00% -> <0.01%  0.00% -> <0.01%
    i2_2             0.01%            0.01%
    i2_3             0.01%            0.01%
    i2_4             0.01%            0.01%
    i2_5   0.00% -> <0.01%  0.00% -> <0.01%
    i2_6             0.01%            0.01%
    i2_7             0.01%            0.01%
    i2_8             0.01%            0.01%
    i2_9   0.00% -> <0.01%  0.00% -> <0.01%
    i2_10  0.00% -> <0.01%  0.00% -> <0.01%
    i2_11  0.00% -> <0.01%  0.00% -> <0.01%
    i2_12  0.00% -> <0.01%  0.00% -> <0.01%
    i2_13  0.00% -> <0.01%  0.00% -> <0.01%
    i2_14  0.00% -> <0.01%  0.00% -> <0.01%
    i2_15            0.01%            0.01%
    i2_16  0.00% -> <0.01%  0.00% -> <0.01%
    i2_17            0.01%            0.01%
    i2_18            0.01%            0.01%
    i2_19            0.01%            0.01%
    i3_0   0.00% -> <0.01%  0.00% -> <0.01%
    i3_1             0.01%            0.01%
    i3_2   0.00% -> <0.01%  0.00% -> <0.01%
    i3_3             0.01%            0.01%
    i3_4             0.01%            0.01%
    i3_5             0.01%            0.01%
    i3_6   0.00% -> <0.01%  0.00% -> <0.01%
    i3_7   0.00% -> <0.01%  0.00% -> <0.01%
    i3_8             0.01%            0.01%
    i3_9             0.01%            0.01%
    i3_10  0.00% -> <0.01%  0.00% -> <0.01%
    i3_11  0.00% -> <0.01%  0.00% -> <0.01%
    i3_12  0.00% -> <0.01%  0.00% -> <0.01%
    i3_13  0.00% -> <0.01%  0.00% -> <0.01%
    i3_14  0.00% -> <0.01%  0.00% -> <0.01%
    i3_15            0.01%            0.01%
    i3_16            0.01%            0.01%
    i3_17  0.00% -> <0.01%  0.00% -> <0.01%
    i3_18  0.00% -> <0.01%  0.00% -> <0.01%
    i3_19            0.01%            0.01%
    gold            99.60%           99.60%

    Prize         Within 1        Within 10000  Expected draws
    i0_0   0.00% -> <0.01%              23.74%        36901.18
    i0_1   0.00% -> <0.01%              30.40%        27592.67
    i0_2             0.01%              63.30%         9976.44
    i0_3             0.01%              58.46%        11384.86
    i0_4   0.00% -> <0.01%               1.03%       966767.06
    i0_5   0.00% -> <0.01%               6.98%       138109.58
    i0_6             0.01%              39.76%        19729.94
    i0_7   0.00% -> <0.01%              38.05%        20884.65
    i0_8   0.00% -> <0.01%              24.62%        35378.49
    i0_9   0.00% -> <0.01%              35.86%        22519.47
    i0_10  0.00% -> <0.01%               3.86%       254233.71
    i0_11  0.00% -> <0.01%              24.07%        36319.10
    i0_12  0.00% -> <0.01%              32.49%        25457.14
    i0_13            0.01%              70.34%         8229.26
    i0_14            0.01%              56.55%        11997.37
    i0_15            0.01%              70.80%         8123.59
    i0_16            0.01%              61.10%        10591.35
    i0_17  0.00% -> <0.01%              37.56%        21231.70
    i0_18  0.00% -> <0.01%              20.38%        43884.77
    i0_19  0.00% -> <0.01%               5.87%       165171.36
    i1_0   0.00% -> <0.01%              19.98%        44858.41
    i1_1             0.01%              52.92%        13275.23
    i1_2   0.00% -> <0.01%              34.94%        23262.32
    i1_3             0.01%              44.44%        17018.11
    i1_4   0.00% -> <0.01%               7.44%       129280.42
    i1_5             0.01%              41.81%        18468.63
    i1_6             0.01%              42.96%        17810.12
    i1_7             0.01%              50.42%        14252.77
    i1_8   0.00% -> <0.01%               6.60%       146564.72
    i1_9   0.00% -> <0.01%              37.97%        20937.82
    i1_10  0.00% -> <0.01%              10.82%        87335.38
    i1_11            0.01%              55.14%        12476.48
    i1_12            0.01%              53.58%        13030.03
    i1_13            0.01%              41.09%        18899.75
    i1_14  0.00% -> <0.01%              37.81%        21051.68
    i1_15  0.00% -> <0.01%               9.19%       103714.42
    i1_16            0.01%              49.08%        14816.35
    i1_17            0.01%              49.77%        14522.28
    i1_18            0.01%              54.36%        12750.79
    i1_19            0.01%              47.63%        15461.76
    i2_0             0.01%              43.68%        17419.00
    i2_1   0.00% -> <0.01%              21.84%        40573.68
    i2_2             0.01%              54.26%        12784.08
    i2_3             0.01%              53.25%        13151.16
    i2_4             0.01%              45.53%        16459.36
    i2_5   0.00% -> <0.01%              38.17%        20800.22
    i2_6             0.01%              41.51%        18648.09
    i2_7             0.01%              60.33%        10815.10
    i2_8             0.01%              55.70%        12281.51
    i2_9   0.00% -> <0.01%               4.06%       241418.94
    i2_10  0.00% -> <0.01%              25.17%        34488.42
    i2_11  0.00% -> <0.01%              13.38%        69638.25
    i2_12  0.00% -> <0.01%               6.03%       160872.71
    i2_13  0.00% -> <0.01%              35.28%        22981.82
    i2_14  0.00% -> <0.01%              19.49%        46128.60
    i2_15            0.01%              43.70%        17407.56
    i2_16  0.00% -> <0.01%              22.05%        40143.57
    i2_17            0.01%              55.10%        12488.95
    i2_18            0.01%              58.93%        11238.67
    i2_19            0.01%              43.47%        17534.80
    i3_0   0.00% -> <0.01%              21.79%        40679.92
    i3_1             0.01%              48.66%        14999.76
    i3_2   0.00% -> <0.01%              36.27%        22200.21
    i3_3             0.01%              64.83%         9569.60
    i3_4             0.01%              62.86%        10097.02
    i3_5             0.01%              45.57%        16439.33
    i3_6   0.00% -> <0.01%               4.09%       239307.52
    i3_7   0.00% -> <0.01%              25.36%        34186.79
    i3_8             0.01%              62.97%        10065.41
    i3_9             0.01%              46.75%        15871.35
    i3_10  0.00% -> <0.01%              17.65%        51501.98
    i3_11  0.00% -> <0.01%              26.30%        32776.41
    i3_12  0.00% -> <0.01%               2.72%       363175.73
    i3_13  0.00% -> <0.01%              17.53%        51882.25
    i3_14  0.00% -> <0.01%              25.56%        33882.74
    i3_15            0.01%              63.65%         9882.64
    i3_16            0.01%              53.17%        13180.70
    i3_17  0.00% -> <0.01%               3.96%       247357.24
    i3_18  0.00% -> <0.01%              24.65%        35336.75
    i3_19            0.01%              60.42%        10789.03
    gold            99.60%  100.00% -> >99.99%            1.00

    Notices that need correcting: 1 of 1
      box (Box): 123 possible wins shown as 0%, 1 uncertain win shown as 100%

    """

  expect_report(one_box(tables.join("") + all, `"draws": [1, 10000]`), report)
}

// Returns its remainder by 99,991.
fn power_of_seven(exponent: Size) -> Int {
  var power = 1
  for _ in 0..exponent { power = power * 7 % 99_991 }
  power
}
