import server/scenarios
import ./catalog { Invalid, Rise, Start }
import ./layout { Layout, layout_with }
import ./main { expect_refused, expect_report }
import ./model { Game }
import ./results { layout_of }
import ./samples { Nest, Sketch, Small, box_of, file_of, numbered, one_box, pity_of, small_banner }

// ## Tables and names

test "a table that contains itself is refused in the older module's words" with scenarios {
  source = one_box("all: win 1 | all 3; win: heads 1", [2])
  expect_refused(source, `box: the table "all" contains itself`)
}

test "a cycle is refused even if it passes a weight of 0" with scenarios {
  source = one_box("all: rare 1 | gold 1; rare: gem 1 | all 0", [1])
  expect_refused(source, `box: the table "all" contains itself`)
}

test "a cycle through a table with a rule is refused" {
  expect layout_with(
    `"no_duplicates": ["rare"]`,
    `"item": "sword"`,
    `"table": "rare"`,
  ) fails Invalid { message: `the table "rare" contains itself` }
}

test "an owned item or a rule's table that isn't in the box is refused" {
  expect layout_with(`"owned": ["crown"]`) fails Invalid {
    message: `the owned item "crown" isn't in this box`,
  }

  expect layout_with(each(`"no_duplicates": ["unused"]`, pity_of("unused", 5))) fails Invalid {
    message: `the table "unused" isn't in this box`,
  }
}

test "a protected pity table that isn't in its box is a mistake in the file" with scenarios {
  source = samples.file_with(`"draws": [1], "no_duplicates": ["unused"], ` + pity_of("unused", 2))
  expect_refused(source, `hero: the table "unused" isn't in this box`)
}

fn expect_refused_as_in_model(prizes: Catalog) {
  if model.is_refused(prizes) {
    expect layout_of(prizes) fails Invalid { .. }
  } else {
    expect layout_of(prizes) succeeds
  }
}

test "however tables nest, a box is refused just when its rules don't fit them" (nest: Nest) {
  set_time_limit(120s)
  expect_refused_as_in_model(nest.catalog())
  expect_refused_as_in_model(samples.hiding_retired(nest.catalog()))
}

test "whichever tables the rules name, they're accepted only if they fit the box" {
  set_time_limit(120s)
  expect_refused_as_in_model(samples.each_choice_of_tables())
}

// ## Where the featured table is

const banner_tables = `
  all: rare 1 | looks 3 | gold 0; rare: event 1 | knight 1; event: pickup 1; pickup: dragon 1;
  looks: hat 1 | cape 0; unused: crown 1
  `

pub fn banner_with(featured: Str, protected: Str, tables: Str = banner_tables) -> Layout {
  rules: List<Text> = [
    "\"no_duplicates\": [\"{protected}\"]",
    pity_of("rare", 5, featured_at: 2).replace("pickup", featured),
  ]

  layout_of(catalog.read(one_box(tables, [1], rules)))
}

test "a featured table has to be below the pity table" {
  name = each("all", "rare", "looks", "unused")
  expect banner_with(name, each(name, "pickup")) fails Invalid {
    message: "the featured table \"{name}\" must be only inside the pity table",
  }
}

test "the box can't reach the featured table from outside the pity table, even at weight 0" {
  tables = banner_tables.replace(each("gold", "cape"), each("pickup", "event"))
  expect banner_with("pickup", "looks", tables) fails Invalid {
    message: `the featured table "pickup" must be only inside the pity table`,
  }
}

test "a featured table that's also outside the pity table is refused" with scenarios {
  tables = small_banner.replace("gold 3", "gold 3 | pickup 0")
  source = one_box(tables, [1], [pity_of("rare", 5, featured_at: 2)])

  expect_refused(source, `box: the featured table "pickup" must be only inside the pity table`)
}

test "a featured table may be at any depth, with a protected table anywhere that fits" {
  set_time_limit(120s)
  expect_refused_as_in_model(samples.each_depth_of_banner())
}

// ## Draw counts

const rare_or_gold = "all: rare 6 | gold 994; rare: r1 1"

test "a draw count may be 100,000" {
  expect layout_with(pity_of("rare", 5), "[1]", "[1, 99999, 100000]") succeeds
}

test "a draw count over 100,000 is refused" with scenarios {
  expect_refused(
    one_box(rare_or_gold, [1, each(100_001, 1_000_000_000, Int.max_value())]),
    "box: a draw count is over 100,000",
  )
}

// ## The wait for a guarantee

test "a wait of over 10,000 draws for a guarantee is refused" with scenarios {
  rule = each(
    `"guaranteed_at": 10001`,
    `"guaranteed_at": 1000000000`,
    `"rise": {"after": 9999, "percent": 50}`,
    `"rise": {"after": 0, "percent": 0.000000001}`,
    `"rise": {"after": 1000000000, "percent": 6}`,
  )

  source = one_box(rare_or_gold, [1, 4], [`"pity": {"table": "rare", ` + rule + "}"])
  expect_refused(source, "box: the wait for a guarantee is over 10,000 draws")
}

test "a guarantee at the 10,000th draw is accepted" with scenarios {
  set_time_limit(120s)
  source = one_box("all: rare 1 | gold 4999; rare: r1 1", [1, 10], [pity_of("rare", 10_000)])
  report = """
    box (Box)

    Prize  On draw 1  On draw 10
    gold      99.98%      99.98%
    r1         0.02%       0.02%

    Prize          Within 1           Within 10      Expected draws
    Any from rare     0.02%               0.20%  5000.00 -> 4323.46
    gold             99.98%  100.00% -> >99.99%                1.00
    r1                0.02%               0.20%  5000.00 -> 4323.46

    Notices that need correcting: 1 of 1
      box (Box): 2 wrong figures, 1 uncertain win shown as 100%

    """

  expect_report(source, report)
}

test "a far guarantee is fine if a rise ends the wait in time" with scenarios {
  pity = pity_of("rare", 1_000_000_000, rise: Rise { after: 2, percent: 50 })
  report = """
    box (Box)

    Prize  On draw 1         On draw 4
    gold      99.40%  99.40% -> 50.59%
    r1         0.60%   0.60% -> 49.41%

    Prize          Within 1             Within 4  Expected draws
    Any from rare     0.60%  2.38% -> guaranteed  166.67 -> 3.47
    gold             99.40%   100.00% -> >99.99%            1.01
    r1                0.60%  2.38% -> guaranteed  166.67 -> 3.47

    Notices that need correcting: 1 of 1
      box (Box): 6 wrong figures, 1 uncertain win shown as 100%

    """

  expect_report(one_box(rare_or_gold, [1, 4], [pity]), report)
}

fn featured_wait(tables: Str, draws: Int, hits: Int) -> Int {
  source = one_box(tables, [1], [pity_of("rare", draws, featured_at: hits)])
  layout_of(catalog.read(source)).banner.featured_wait
}

test "a featured wait may be 10,000 draws, and a toss that can't be lost doesn't add to it" {
  expect featured_wait(small_banner, draws: 100, hits: 100) == 10_000
  expect featured_wait(small_banner.replace("knight 1", "knight 0"), draws: 100, hits: 101) == 100
}

test "a featured wait of 10,001 draws is refused" with scenarios {
  source = one_box(small_banner, [1], [pity_of("rare", 73, featured_at: 137)])

  expect_refused(source, "box: the wait for a guarantee is over 10,000 draws")
}

// ## A protected table's kinds

// Every set of these has a total of its own.
fn doubling(count: Size) -> List<Int> { List.filled_by(count, at => 1 << at) }

// Half of the draws come from "rare", whose items have these weights.
fn half_rare(weights: [Int]) -> Text { "all: rare 1 | gold 1; rare: {numbered("r", weights)}" }

const protects_rare = `"no_duplicates": ["rare"]`

test "a protected table with too many different weights is refused" with scenarios {
  large = List.filled_by(40, at => 10_000_000 + (at + 20).pow(9) % 990_000_001)
  expect_refused(
    one_box(half_rare(each(doubling(19), large)), [1, 3], [protects_rare]),
    `box: the protected table "rare" has too many different weights`,
  )
}

test "owned items don't count toward a table's limit" with scenarios {
  owned = List.filled_by(16, at => "\"r{at + 1}\"").join(", ")
  source = one_box(half_rare(doubling(19)), [1, 3], [protects_rare, "\"owned\": [{owned}]"])
  report = """
    box (Box)

    Prize         On draw 1         On draw 3
    gold             50.00%            50.00%
    r1                0.00%             0.00%
    r2                0.00%             0.00%
    r3                0.00%             0.00%
    r4                0.00%             0.00%
    r5                0.00%             0.00%
    r6                0.00%             0.00%
    r7       0.01% -> 0.00%    0.01% -> 0.00%
    r8       0.01% -> 0.00%    0.01% -> 0.00%
    r9       0.02% -> 0.00%    0.02% -> 0.00%
    r10      0.05% -> 0.00%    0.05% -> 0.00%
    r11      0.10% -> 0.00%    0.10% -> 0.00%
    r12      0.20% -> 0.00%    0.20% -> 0.00%
    r13      0.39% -> 0.00%    0.39% -> 0.00%
    r14      0.78% -> 0.00%    0.78% -> 0.00%
    r15      1.56% -> 0.00%    1.56% -> 0.00%
    r16      3.13% -> 0.00%    3.13% -> 0.00%
    r17      6.25% -> 7.14%   6.25% -> 15.60%
    r18    12.50% -> 14.29%  12.50% -> 17.86%
    r19    25.00% -> 28.57%  25.00% -> 16.55%

    Prize          Within 1          Within 3            Expected draws
    gold             50.00%            87.50%                      2.00
    r1                0.00%             0.00%  1048574.00 -> 1048580.00
    r2                0.00%             0.00%    524287.00 -> 524293.00
    r3                0.00%             0.00%    262143.50 -> 262149.50
    r4                0.00%             0.00%    131071.75 -> 131077.75
    r5                0.00%             0.00%      65535.88 -> 65541.88
    r6                0.00%    0.01% -> 0.00%      32767.94 -> 32773.94
    r7       0.01% -> 0.00%    0.02% -> 0.00%      16383.97 -> 16389.97
    r8       0.01% -> 0.00%    0.04% -> 0.00%        8191.98 -> 8197.98
    r9       0.02% -> 0.00%    0.07% -> 0.00%        4095.99 -> 4101.99
    r10      0.05% -> 0.00%    0.15% -> 0.00%        2048.00 -> 2054.00
    r11      0.10% -> 0.00%    0.29% -> 0.00%        1024.00 -> 1030.00
    r12      0.20% -> 0.00%    0.58% -> 0.00%          512.00 -> 518.00
    r13      0.39% -> 0.00%    1.17% -> 0.00%          256.00 -> 262.00
    r14      0.78% -> 0.00%    2.33% -> 0.00%          128.00 -> 134.00
    r15      1.56% -> 0.00%    4.61% -> 0.00%            64.00 -> 70.00
    r16      3.13% -> 0.00%    9.09% -> 0.00%            32.00 -> 38.00
    r17      6.25% -> 7.14%  17.60% -> 32.50%             16.00 -> 4.93
    r18    12.50% -> 14.29%  33.01% -> 50.00%              8.00 -> 4.00
    r19    25.00% -> 28.57%  57.81% -> 67.50%              4.00 -> 3.07

    Notices that need correcting: 1 of 1
      box (Box): 72 wrong figures

    """

  expect_report(source, report)
}

test "many items of one weight are within the limit" with scenarios {
  tables = "rare: {numbered("r", List.filled(20, 1_000_003))}"
  source = file_of(tables, [box_of("box", [1, 20], [protects_rare], root: "rare")])
  names = List.filled_by(20, at => "r{at + 1}".pad_end(5))
  report = ["box (Box)", "", "Prize  On draw 1  On draw 20"]
    + names.map(name => "{name}      5.00%       5.00%")
    + ["", "Prize  Within 1             Within 20  Expected draws"]
    + names.map(name => "{name}     5.00%  64.15% -> guaranteed  20.00 -> 10.50")
    + ["", "Notices that need correcting: 1 of 1", "  box (Box): 40 wrong figures", ""]
  expect_report(source, report.join("\n"))
}

// Returns why a box is refused if this is its one table, and is protected.
fn refusal_of_table(weights: [Int], owned: [Text] = []) -> Text? {
  tables = "all: {numbered("a", weights)}"
  var prizes = catalog.read(one_box(tables, [1], [`"no_duplicates": ["all"]`]))
  for name in owned { prizes.boxes[0].owned.push(name) }
  _ = layout_of(prizes) catch Invalid(e) { return e.message }
  none
}

// A set's total says how many items it has of each weight, so each choice of those is one kind.
fn three_weights(counts: [Int; 3], unit: Int = 1) -> List<Int> {
  List.filled(counts[0], unit)
    + List.filled(counts[1], unit * 1000)
    + List.filled(counts[2], unit * 1_000_000)
}

const too_varied = `the protected table "all" has too many different weights`

type Count = Int where 55 <= it <= 80  // Three of 66 are the first to be too many.
type Unit = Int where 1 <= it <= 1_000_000_000_000

test "a table is refused just when its missing items have over 300,000 kinds of set" (
  counts: [Count; 3],
  unit: Unit,
  owned: Small,
  weightless: Small,
) {
  set_time_limit(120s)
  weights = List.filled_by(owned, at => 7 + at)
    + List.filled(weightless, 0)
    + three_weights([counts[0], counts[1], counts[2]], unit)
  kinds = (counts[0] + 1) * (counts[1] + 1) * (counts[2] + 1)
  expect refusal_of_table(weights, List.filled_by(owned, at => "a{at + 1}"))
    == if kinds > 300_000 { too_varied } else { none }
}

test "300,000 kinds are accepted, and 300,001 aren't" {
  set_time_limit(120s)
  expect refusal_of_table(three_weights([49, 59, 99])) is none
  expect refusal_of_table(three_weights([12, 46, 490])) == too_varied
}

// ## The start

test "a start beyond the draw that a rise makes certain is refused" with scenarios {
  pity = pity_of("rare", 90, featured_at: 2, rise: Rise { after: 2, percent: 25 })
  source = one_box(small_banner, [1], [pity, `"start": {"misses": 5}`])

  expect_refused(source, "box: no player can have that start")
}

test "without its rule, a starting count has to be 0" with scenarios {
  fields = each(
    `"start": {"misses": 1}`,
    `"start": {"losses": 1}`,
    `"start": {"losses": 1}, "pity": {"table": "rare", "guaranteed_at": 9}`,
    `"start": {"misses": 9223372036854775807, "losses": 9223372036854775807}`,
  )

  expect_refused(one_box(rare_or_gold, [1], [fields]), "box: no player can have that start")
}

test "a start is refused just when no player can have it" (
  sketch: Sketch,
  misses: Small,
  losses: Small,
) {
  var prizes = sketch.catalog()
  most = Game(prizes).highest_counts()
  prizes.boxes[0].start = Start { misses, losses }
  if misses <= most.misses and losses <= most.losses {
    expect layout_of(prizes) succeeds
  } else {
    expect layout_of(prizes) fails Invalid { message: "no player can have that start" }
  }
}

// ## Which of several mistakes is told

test "a box that breaks several limits is told of the first" with scenarios {
  tables = "all: rare 1 | gold 1 | epic 0; "
    + "rare: {numbered("r", doubling(19))}; epic: {numbered("e", doubling(19))}"
  (draws, wait, protected, message) = each(
    (100_001, 10_001, `["rare"]`, "a draw count is over 100,000"),
    (1, 10_001, `["rare"]`, "the wait for a guarantee is over 10,000 draws"),
    (1, 2, `["rare", "epic"]`, `the protected table "rare" has too many different weights`),
    (1, 2, `["epic", "rare"]`, `the protected table "epic" has too many different weights`),
  )

  expect_refused(
    one_box(tables, [draws], [pity_of("rare", wait), `"no_duplicates": ` + protected]),
    "box: {message}",
  )
}

test "a box that breaks limits and has another mistake too is told of that mistake" with scenarios {
  expect_refused(
    one_box(
      half_rare(doubling(19)),
      [100_001],
      [pity_of("rare", 10_001), `"no_duplicates": ["all"]`],
    ),
    `box: the protected table "all" contains "rare", which has a rule of its own`,
  )
}

test "a retired table with no weight inside is told of before a draw count" with scenarios {
  source = one_box("all: spring 0 | gold 1; spring: kite 0", [100_001], [`"hide_retired": true`])
  expect_refused(source, `box: the table "spring" has nothing with a weight above 0`)
}

test "a protected table that contains the pity table is told of before the wait" with scenarios {
  tables = "all: event 1 | gold 1; event: rare 1 | kite 1; rare: gem 1"
  expect_refused(
    one_box(tables, [1], [pity_of("rare", 10_001), `"no_duplicates": ["event"]`]),
    `box: the protected table "event" contains "rare", which has a rule of its own`,
  )
}

test "an item that's also outside its protected table is told of before a draw count"
    with scenarios {
  tables = "all: spring 1 | kite 1; spring: kite 1 | fan 1"
  source = one_box(tables, [100_001], [`"no_duplicates": ["spring"]`])

  expect_refused(source, `box: "kite" is in a protected table, and also outside that table`)
}

test "a start is only refused after the last of the limits" with scenarios {
  expect_refused(
    one_box(half_rare(doubling(19)), [1], [protects_rare, `"start": {"misses": 1}`]),
    `box: the protected table "rare" has too many different weights`,
  )
}
