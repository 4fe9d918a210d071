import server/scenarios
import ./catalog { Catalog }
import ./main { expect_report, rules_in }
import ./model { Game }
import ./odds { expect_same_as_model, expect_same_unless_refused }
import ./results { notice_of, odds_of, report_of }
import ./samples { Nest, Sketch, box_of, file_of, one_box, pity_of, with_places }
import ./wording { Language }

const hide_retired = `"hide_retired": true`

// ## Which items are retired

test "the retired items are the plain model's" (sketch: Sketch, nest: Nest) {
  set_time_limit(120s)
  expect_same_as_model(samples.hiding_retired(sketch.catalog()))
  expect_same_unless_refused(samples.hiding_retired(nest.catalog()))
}

// Returns the retired items of a banner with these two guarantees, if each name in `unweighted` has
// a weight of 0.
fn retired_with(unweighted: [Str], draws: Int, hits: Int) -> List<Text> {
  var tables: Text = `
    all: event 1 | gold 1; event: legend 1 | kite 1; legend: pickup 1 | knight 1;
    pickup: dragon 1 | egg 1
    `
  for name in unweighted { tables = tables.replace("{name} 1", "{name} 0") }
  rules: List<Text> = [hide_retired, pity_of("legend", draws, featured_at: hits)]
  prizes = catalog.read(one_box(tables, [1], rules))
  odds_of(prizes).offer.retired.keys()
}

test "an item that a guarantee still gives isn't retired, even after the last published draw" {
  expect retired_with(["legend"], draws: 5, hits: 2) == []
  expect retired_with(["pickup"], draws: 5, hits: 2) == []
  expect retired_with(["event"], draws: 5, hits: 2) == ["kite"]
  expect retired_with(["event", "legend", "pickup", "egg"], draws: 5, hits: 2) == ["kite", "egg"]
}

test "an item that a guarantee shuts out is retired only if it has no weight either" {
  expect retired_with([], draws: 1, hits: 1) == []
  expect retired_with(["gold"], draws: 1, hits: 1) == ["gold"]
  expect retired_with(["legend"], draws: 5, hits: 1) == ["knight"]
}

test "an owned item that waits for the others isn't retired" {
  rules = `"draws": [1], "no_duplicates": ["rare"], "owned": ["shield"]`
  odds = odds_of(samples.catalog_with("{rules}, {pity_of("rare", 2)}, {hide_retired}"))
  shield = odds.items.first_where(item => item.name == "shield") else panic("it's in the box")
  expect shield.within[0].is_zero() and odds.offer.retired.is_empty()
}

test "a table's weight of 0 retires those of its items that have no other entry in use"
    with scenarios {
  tables = "spring: kite 2 | potion 1 | 부채 1; all: gold 4 | lantern 0 | spring 0 | potion 1"
  source = file_of(tables, [box_of("daily", [1, 3], [hide_retired], "Daily Box")])

  report = """
    daily (Daily Box)

    Prize   On draw 1  On draw 3
    potion     20.00%     20.00%
    gold       80.00%     80.00%

    Prize   Within 1  Within 3  Expected draws
    potion    20.00%    48.80%            5.00
    gold      80.00%    99.20%            1.25

    Retired: kite, 부채, lantern

    Notices that need correcting: 0 of 1

    """

  expect_report(source, report)
}

test "each box has its own retired items, though they share tables" with scenarios {
  tables = "now: gold 1 | gem 1 | spring 0; rerun: gold 3 | spring 1; spring: kite 1 | lantern 0"
  boxes: List<Text> = [
    box_of("now", [1], [hide_retired], "Now Box", root: "now"),
    box_of("rerun", [1], [hide_retired], "Rerun Box", root: "rerun"),
    box_of("audit", [1], [`"hide_retired": false`], "Audit Box", root: "now"),
  ]

  source = with_places(file_of(tables, boxes), 1)

  report = """
    now (Now Box)

    Prize  On draw 1
    gold       50.0%
    gem        50.0%

    Prize  Within 1  Expected draws
    gold      50.0%             2.0
    gem       50.0%             2.0

    Retired: kite, lantern

    rerun (Rerun Box)

    Prize  On draw 1
    gold       75.0%
    kite       25.0%

    Prize  Within 1  Expected draws
    gold      75.0%             1.3
    kite      25.0%             4.0

    Retired: lantern

    audit (Audit Box)

    Prize    On draw 1
    gold         50.0%
    gem          50.0%
    kite          0.0%
    lantern       0.0%

    Prize    Within 1  Expected draws
    gold        50.0%             2.0
    gem         50.0%             2.0
    kite         0.0%           never
    lantern      0.0%           never

    Notices that need correcting: 0 of 3

    """

  expect_report(source, report)
}

// ## In the report

test "a report names the retired items on one line, and they don't widen a column" with scenarios {
  tables = "all: gold 3 | harvest lantern 0 | potion 1 | kite 0"
  source = file_of(tables, [box_of("daily", [1, 2], [hide_retired], "Daily Box")])

  report = """
    daily (Daily Box)

    Prize   On draw 1  On draw 2
    gold       75.00%     75.00%
    potion     25.00%     25.00%

    Prize   Within 1  Within 2  Expected draws
    gold      75.00%    93.75%            1.33
    potion    25.00%    43.75%            4.00

    Retired: harvest lantern, kite

    Notices that need correcting: 0 of 1

    """

  expect_report(source, report)
}

test "a box with no retired item has no line for them" with scenarios {
  source = file_of("all: gold 3 | potion 1", [box_of("daily", [1], [hide_retired], "Daily Box")])

  report = """
    daily (Daily Box)

    Prize   On draw 1
    gold       75.00%
    potion     25.00%

    Prize   Within 1  Expected draws
    gold      75.00%            1.33
    potion    25.00%            4.00

    Notices that need correcting: 0 of 1

    """

  expect_report(source, report)
}

test "a banner keeps its \"Any from\" rows, and its player may own a retired item" with scenarios {
  tables = `
    all: legend 1 | gold 3; legend: pickup 1 | standard 1;
    pickup: dragon 1 | phoenix 0; standard: knight 1 | archer 1 | monk 0
    `
  rules: List<Text> = [
    pity_of("legend", 2, featured_at: 2),
    `"no_duplicates": ["standard"], "owned": ["monk", "knight"]`,
    hide_retired,
  ]

  source = file_of(tables, [box_of("banner", [1, 4], rules, "Banner Box")])

  report = """
    banner (Banner Box)

    Prize         On draw 1         On draw 4
    gold             75.00%  75.00% -> 29.30%
    dragon           12.50%  12.50% -> 51.25%
    knight   6.25% -> 0.00%    6.25% -> 1.81%
    archer  6.25% -> 12.50%   6.25% -> 17.65%

    Prize                   Within 1              Within 4  Expected draws
    Any from legend           25.00%  68.36% -> guaranteed    4.00 -> 1.75
    Any from pickup           12.50%  41.38% -> guaranteed    8.00 -> 2.63
    gold                      75.00%                99.61%            1.33
    dragon                    12.50%  41.38% -> guaranteed    8.00 -> 2.63
    knight            6.25% -> 0.00%       22.75% -> 2.00%  16.00 -> 14.00
    archer           6.25% -> 12.50%      22.75% -> 76.98%   16.00 -> 3.50

    Retired: phoenix, monk

    Notices that need correcting: 1 of 1
      banner (Banner Box): 18 wrong figures

    """

  expect_report(source, report)
}

test "hide_retired swaps the retired items' rows for one line, and changes nothing else" (
  sketch: Sketch,
) {
  set_time_limit(120s)
  prizes = sketch.catalog()
  retired = samples.item_names(prizes).filter(name => Game(prizes).is_retired(name))
  line = if retired.is_empty() { "" } else { "Retired: {retired.join(", ")}\n\n" }
  expect samples.words_by_line(report_of(samples.hiding_retired(prizes)))
    == samples.words_by_line(report_of(prizes).replace("Notices that", "{line}Notices that"))
      .filter(words => words.is_empty() or not retired.has(words[0]))
}

test "hide_retired hides no figure that needs correcting, and no chance however small" (
  sketch: Sketch,
) {
  set_time_limit(120s)
  prizes = Catalog { ..sketch.catalog(), places: 0 }
  kept = samples.words_by_line(report_of(samples.hiding_retired(prizes)))
  for words in samples.words_by_line(report_of(prizes)) {
    expect kept.has(words) or words[1..].all(cell => cell == "0%" or cell == "never")
  }
}

// ## In a notice

fn notice_hiding_retired(rules: [Text] = []) -> Text {
  tables = "all: gold 1 | harvest lantern 0 | spring 0; spring: kite 1"
  notice_of(samples.hiding_retired(catalog.read(one_box(tables, [1], rules))))
}

test "a notice names the retired items in its last rule, and they don't widen a column" {
  expect notice_hiding_retired() == """
    Box: prize odds

    - Every draw is independent.
    - No longer available: harvest lantern, kite.

    Chance that a given draw gives each prize
    Prize      Draw 1
    gold   guaranteed

    Chance of winning each prize at least once
    Prize      1 draw  Expected draws
    gold   guaranteed            1.00

    Figures are rounded, so a column may not add up to exactly 100%.

    """
}

test "a retired item is still named as owned, though its protected table has no rule" {
  found = notice_hiding_retired([`"no_duplicates": ["spring"], "owned": ["kite"]`])
  expect found.split_text("\n\n")[1].lines() == [
    "- These odds are for a player who starts with only kite.",
    "- No longer available: harvest lantern, kite.",
  ]
}

test "a notice doesn't mention a protected table whose items are all retired" with scenarios {
  tables = "all: spring 0 | summer 1 | gold 3; spring: kite 1 | fan 1; summer: shell 1 | hat 1"
  protection = `"no_duplicates": ["spring", "summer"], "owned": ["kite"]`
  source = file_of(tables, [box_of("daily", [1, 2], [protection, hide_retired], "Daily Box")])

  report = """
    daily (Daily Box)

    Prize  On draw 1  On draw 2
    gold      75.00%     75.00%
    shell     12.50%     12.50%
    hat       12.50%     12.50%

    Prize  Within 1          Within 2  Expected draws
    gold     75.00%            93.75%            1.33
    shell    12.50%  23.44% -> 25.00%    8.00 -> 6.00
    hat      12.50%  23.44% -> 25.00%    8.00 -> 6.00

    Retired: kite, fan

    Notices that need correcting: 1 of 1
      daily (Daily Box): 4 wrong figures

    """

  expect_report(source, report)
  expect rules_in(source, "daily", :en) == [
    "- [summer] holds shell, hat.",
    "- [summer] gives no item that you own, until you own all of its items.",
    "- These odds are for a player who starts with only kite.",
    "- No longer available: kite, fan.",
  ]

  expect rules_in(source, "daily", :ko) == [
    "- [summer] 구성품: shell, hat",
    "- [summer] 구성품을 모두 모을 때까지 보유한 아이템은 나오지 않습니다.",
    "- 다음 아이템만 보유한 이용자 기준입니다: kite",
    "- 더 이상 획득할 수 없는 아이템: kite, fan",
  ]
}

test "a pity table isn't said to hold its retired item" with scenarios {
  tables = "all: legend 0 | gold 1; legend: knight 1 | pickup 1; pickup: dragon 1"
  pity = pity_of("legend", 3, featured_at: 1)
  source = file_of(tables, [box_of("banner", [1, 3], [pity, hide_retired], "Banner Box")])

  report = """
    banner (Banner Box)

    Prize    On draw 1            On draw 3
    gold    guaranteed     100.00% -> 0.00%
    dragon       0.00%  0.00% -> guaranteed

    Prize              Within 1             Within 3  Expected draws
    Any from legend       0.00%  0.00% -> guaranteed   never -> 3.00
    Any from pickup       0.00%  0.00% -> guaranteed   never -> 3.00
    gold             guaranteed           guaranteed            1.00
    dragon                0.00%  0.00% -> guaranteed   never -> 3.00

    Retired: knight

    Notices that need correcting: 1 of 1
      banner (Banner Box): 8 wrong figures

    """

  expect_report(source, report)
  expect rules_in(source, "banner", :en)[0] == "- [legend] holds dragon."
  expect rules_in(source, "banner", :ko)[0] == "- [legend] 구성품: dragon"
}

// Returns what hide_retired should make of a notice's rules, if these items are retired.
fn rules_without(rules: Str, retired: [Text], language: Language) -> Text {
  (holds, unavailable, end) = match language {
    :en => ("] holds ", "- No longer available: ", ".")
    :ko => ("] 구성품: ", "- 더 이상 획득할 수 없는 아이템: ", "")
  }

  var kept = List<Text>(), emptied = List<Text>()
  for line in rules.lines() {
    if line.cut_text(holds) is (group, some(items)) {
      left = items.trim_suffix(end).split_text(", ").filter(item => not retired.has(item))
      if left.is_empty() {
        emptied.push("{group}] ")
      } else {
        kept.push("{group}{holds}{left.join(", ")}{end}")
      }
    } else if not emptied.any(group => line.starts_with(group)) {
      kept.push(line)
    }
  }

  if not retired.is_empty() { kept.push("{unavailable}{retired.join(", ")}{end}") }
  kept.join("\n")
}

test "hide_retired names the retired items in one rule, and takes them out of the rows and tables" (
  sketch: Sketch,
) {
  set_time_limit(120s)
  prizes = sketch.catalog()
  retired = samples.item_names(prizes).filter(name => Game(prizes).is_retired(name))
  for language in Language.all {
    var sections = notice_of(prizes, language).split_text("\n\n").map(section => Text(section))
    sections[1] = rules_without(sections[1], retired, language)
    expect samples.words_by_line(notice_of(samples.hiding_retired(prizes), language))
      == samples.words_by_line(sections.join("\n\n"))
        .filter(words => words.is_empty() or not retired.has(words[0]))
  }
}
