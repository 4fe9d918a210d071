import ./catalog { Entry, File, Name }
import ./old_odds { OldOdds }
import ./samples { Level, Nest }

// Returns the older module's chances.
fn flattened(prizes: Catalog, root: Str, closed: [Text]) -> Map<Node, Fraction> {
  shares = OldOdds.flatten(old_odds.tables_of(prizes, root, closed), root)
  Map.of(shares, share => (prizes.node(share.name), share.chance))
}

test "the chances on the file's graph are the older module's" (
  nest: Nest,
  root: Level,
  heavier: [u32; 4],
) {
  var prizes = nest.catalog()
  for at, factor in heavier {
    for edit entry in prizes.tables.value_at(at) {
      entry.weight = if factor % 4 == 1 {
        Int.max_value()
      } else {
        entry.weight * (1 + Int(factor))
      }
    }
  }

  for goal in root..4 {
    expect chance_of(prizes, u32(root), u32(goal))
      == flattened(prizes, "t{root}", ["t{goal}"])[u32(goal)]
  }

  weights = item_weights(prizes, u32(root))
  denominator = fraction.sum_of(weights.values())
  expect Map.of_pairs(
    weights.map((item, numerator) => (item, Fraction { numerator, denominator }.reduced()))
  ) == flattened(prizes, "t{root}", [])
}

// Each entry is one of the four tables, or else gold.
type Entries = List<(Level?, Bool)> where it.size <= 3

test "tables can be flattened just when the older module accepts them" (all: [Entries; 4]) {
  var tables = Map<Name, List<Entry>>()
  for at, entries in all {
    tables["t{at}"] = entries.map(((level, has_weight)) => Entry {
      item: if level is none { Name("gold") } else { none },
      inner: level.map(inner => Name("t{inner}")),
      weight: if has_weight { 1 } else { 0 },
    })
  }

  prizes = Catalog.of(File { tables, boxes: [] })
  for root in 0..4 {
    if can_be_flattened(prizes, u32(root)) {
      expect flattened(prizes, "t{root}", []) succeeds
    } else {
      expect flattened(prizes, "t{root}", []) fails catalog.Invalid { .. }
    }
  }
}
