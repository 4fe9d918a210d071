import ./catalog { Invalid }
import ./fraction { ratio }
import ./old_odds { Share }
import ./results { layout_of }
import ./samples

fn layout_with(rules: Str, from: Str = "gold", to: Str = "gold") -> Layout {
  prizes = catalog.read(samples.file_with(`"draws": [1], ` + rules).replace(from, to))
  layout_of(prizes)
}

fn described(layout: Layout) -> List<Text> {
  layout.sources
    .map(source => {
      rate = source.rate
      "{source.items.names.join("+")} {rate.wins.featured}|{rate.wins.miss}/{rate.total}"
    })
    .sorted()
}

const pity = `"pity": {"table": "rare", "guaranteed_at": 5}`

test "with no rules, each item is its own source" {
  expect described(layout_with(`"owned": ["hat"]`))
    == ["cape 1|0/5", "gold 3|0/5", "hat 1|0/10", "shield 1|0/20", "sword 1|0/20"]
}

test "a protected table is one source, inside or outside the pity table" {
  layout = layout_with(pity + `, "no_duplicates": ["rare", "looks"]`)
  expect described(layout) == ["gold 0|2/3", "hat+cape 0|1/3", "sword+shield 1|0/1"]
  expect layout.banner.schedule.chance(0).reduced() == ratio(1, 10)
}

test "an item can be on both sides of the pity table" {
  expect described(layout_with(pity, "shield", "gold")).has("gold 3|4/6")
}

test "rules that don't fit the box are refused" {
  expect layout_with(`"owned": ["crown"]`) fails Invalid {
    message: `the owned item "crown" isn't in this box`,
  }

  expect layout_with(
    each(`"no_duplicates": ["unused"]`, pity.replace("rare", "unused"))
  ) fails Invalid { message: `the table "unused" isn't in this box` }
  expect layout_with(`"no_duplicates": ["rare"]`, "shield", "gold") fails Invalid {
    message: `"gold" is in a protected table, and also outside that table`,
  }

  expect layout_with(
    each(`"no_duplicates": ["all", "rare"]`, pity + `, "no_duplicates": ["all"]`)
  ) fails Invalid {
    message: `the protected table "all" contains "rare", which has a rule of its own`,
  }
}

test "of several ambiguous tables, the one told of is the first that's flattened, the pity's first" {
  tables = `
    all: a 1 | b 1 | rare 1; a: x 1 | kite 1; b: y 1 | kite 1; rare: c 1; c: z 1;
    x: x1 1; y: y1 1; z: z1 1
    `
  (protected, outer, inner) = each(
    (`["b", "a", "y", "x"]`, "a", "x"),
    (`["a", "b", "y"]`, "b", "y"),
    (`["a", "x", "c", "z"], ` + pity, "c", "z"),
  )

  prizes = catalog.read(samples.one_box(tables, [1], [`"no_duplicates": ` + protected]))
  expect layout_of(prizes) fails Invalid {
    message: "the protected table \"{outer}\" contains \"{inner}\", which has a rule of its own",
  }
}

test "a cycle through a table with a rule is refused" {
  expect layout_with(
    `"no_duplicates": ["rare"]`,
    `"item": "sword"`,
    `"table": "rare"`,
  ) fails Invalid { message: `the table "rare" contains itself` }
}

test "a flattening that doesn't add up to one is refused" {
  OldOdds.flatten.answer_next([Share { name: "gold", chance: ratio(99, 100) }])
  expect layout_with(pity) fails WrongAnswer { .. }
}

test "a draw count may be 100,000" {
  expect layout_with(pity, "[1]", "[1, 99999, 100000]") succeeds
}

// Returns why a box is refused if this is its one table, and is protected.
fn refusal_of_table(weights: [Int], owned: [Text] = []) -> Text? {
  tables = "all: {samples.numbered("a", weights)}"
  var prizes = catalog.read(samples.one_box(tables, [1], [`"no_duplicates": ["all"]`]))
  for name in owned { prizes.boxes[0].owned.push(name) }
  _ = layout_of(prizes) catch Invalid(e) { return e.message }
  none
}

// A set's total says how many items it has of each weight, so each choice of those is one kind.
fn three_weights(counts: [Int; 3], unit: Int = 1) -> List<Int> {
  List.filled(counts[0], unit)
    + List.filled(counts[1], unit * 1000)
    + List.filled(counts[2], unit * 1_000_000)
}

const too_varied = `the protected table "all" has too many different weights`

type Count = Int where 55 <= it <= 80  // Three of 66 are the first to be too many.
type Unit = Int where 1 <= it <= 1_000_000_000_000

test "a table is refused just when its missing items have over 300,000 kinds of set" (
  counts: [Count; 3],
  unit: Unit,
  owned: samples.Small,
  weightless: samples.Small,
) {
  set_time_limit(120s)
  weights = List.filled_by(owned, at => 7 + at)
    + List.filled(weightless, 0)
    + three_weights([counts[0], counts[1], counts[2]], unit)
  kinds = (counts[0] + 1) * (counts[1] + 1) * (counts[2] + 1)
  expect refusal_of_table(weights, List.filled_by(owned, at => "a{at + 1}"))
    == if kinds > 300_000 { too_varied } else { none }
}

test "300,000 kinds are accepted, and 300,001 aren't" {
  set_time_limit(120s)
  expect refusal_of_table(three_weights([49, 59, 99])) is none
  expect refusal_of_table(three_weights([12, 46, 490])) == too_varied
}

const banner_tables = `
  all: rare 1 | looks 3 | gold 0; rare: event 1 | knight 1; event: pickup 1; pickup: dragon 1;
  looks: hat 1 | cape 0; unused: crown 1
  `

fn banner_with(featured: Str, protected: Str, tables: Str = banner_tables) -> Layout {
  rules: List<Text> = [
    "\"no_duplicates\": [\"{protected}\"]",
    samples.pity_of("rare", 5, featured_at: 2).replace("pickup", featured),
  ]

  layout_of(catalog.read(samples.one_box(tables, [1], rules)))
}

test "a featured table has to be below the pity table" {
  name = each("all", "rare", "looks", "unused")
  expect banner_with(name, each(name, "pickup")) fails Invalid {
    message: "the featured table \"{name}\" must be only inside the pity table",
  }
}

test "the box can't reach it from outside too, even at weight 0" {
  tables = banner_tables.replace(each("gold", "cape"), each("pickup", "event"))
  expect banner_with("pickup", "looks", tables) fails Invalid {
    message: `the featured table "pickup" must be only inside the pity table`,
  }
}

test "it may be protected, but a table that contains it may not" {
  expect banner_with("pickup", "pickup") succeeds
  name = each("rare", "event")
  expect banner_with("pickup", name) fails Invalid {
    message: "the protected table \"{name}\" contains \"pickup\", which has a rule of its own",
  }
}
