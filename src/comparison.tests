import ./fraction { ratio, whole }
import ./results { comparison_of, odds_of }
import ./samples { Level, Nest, Sketch }

fn steps(count: u64) -> Nat { Nat.from_u64(count) }

test "each way that a figure can mislead" {
  expect fault_of_chance(steps(3333), ratio(1, 3), 2) is none
  expect fault_of_chance(steps(3334), ratio(1, 3), 2) == :wrong
  expect fault_of_chance(steps(0), ratio(1, 30_000), 2) == :hides_prize
  expect fault_of_chance(steps(10_000), ratio(29_999, 30_000), 2) == :hides_failure
  expect fault_of_chance(steps(0), whole(0), 2) is none
  expect fault_of_chance(steps(10_000), whole(1), 2) is none
  expect fault_of_draws(none, whole(90), 2) == :wrong and fault_of_draws(none, none, 2) is none
}

test "a guarantee changes the published figures" {
  found = comparison_of(
    samples.catalog_with(`"draws": [1, 2], "pity": {"table": "rare", "guaranteed_at": 2}`)
  )
  expect found.pity_table == Row {
    name: "rare",
    on_draw: [],
    within: [
      Figure { published: "10.00%", exact: "10.00%", fault: none },
      Figure { published: "19.00%", exact: "guaranteed", fault: :wrong },
    ],
    expected_draws: Figure { published: "10.00", exact: "1.90", fault: :wrong },
  }

  expect found.items[0].on_draw[1] == Figure { published: "60.00%", exact: "6.00%", fault: :wrong }
}

test "a guarantee that changes no displayed figure needs no correction" {
  prizes = samples.catalog_with(`"draws": [1, 2], "pity": {"table": "rare", "guaranteed_at": 200}`)
  expect comparison_of(prizes).faults() == []
}

test "without rules, both versions agree to the displayed precision" (
  sketch: Sketch,
  weights: [u32; 3],
  places: Places,
) {
  var prizes = Catalog { ..sketch.catalog(), places }
  prizes.boxes[0] = PrizeBox {
    ..prizes.boxes[0],
    pity: none,
    no_duplicates: [],
    start: catalog.Start {},
    draws: [1, 2, 50],
  }

  edit looks = prizes.tables.get("looks") else panic("a sketch has looks")
  for at, weight in weights { looks[at].weight += weight }
  expect not comparison_of(prizes).faults().has(:wrong)
}

test "both versions agree on a figure that's exactly half way" {
  // The sword's chance is 1/800, or 0.125%.
  source = samples.file_with(`"draws": [1]`).replace(`"weight": 6`, `"weight": 396`)
  found = comparison_of(catalog.read(source))
  expect found.faults() == [] and found.items[1].within[0].published == "0.13%"
}

test "an old notice that's incomplete, or disagrees for no reason, is refused" {
  prizes = samples.catalog_with(`"draws": [1]`)
  var lines = OldOdds.notice(old_odds.tables_of(prizes, "all"), "all", [1], 2)
  match each(0..3) {
    0 => lines[0].per_draw = lines[0].per_draw.add(steps(1))
    1 => lines[0].within = []
    else => _ = lines.pop()
  }

  OldOdds.notice.answer_next(lines)
  expect comparison_of(prizes) fails WrongAnswer { .. }
}

test "one wrong figure is a fault, whichever row and column it's in" {
  // The guarantee is too far off to change a displayed figure.
  prizes = samples.catalog_with(`"draws": [1, 2], "pity": {"table": "rare", "guaranteed_at": 200}`)
  box = prizes.boxes[0]
  var of_items = old_lines(prizes, box, []), of_pity_table = old_lines(prizes, box, ["rare"])
  name = each("gold", "sword", "shield", "hat", "cape", "rare")
  edit notice = if name == "rare" { of_pity_table } else { of_items }
  edit line = notice.get(name) else panic("it's in the box")
  match each(0..3) {
    0 => line.within[0] = line.within[0].add(steps(1))
    1 => line.within[1] = line.within[1].add(steps(1))
    else => line.expected_draws = none
  }

  expect compare(odds_of(prizes), of_items, of_pity_table, Map(), 2).faults() == [:wrong]
}

test "one wrong figure in the featured table's row is a fault" {
  // Every draw hits, and the featured guarantee is too far off to change a displayed figure.
  featured = `"featured": {"table": "rare", "guaranteed_at": 200}`
  prizes = samples.catalog_with(
    `"draws": [1], "pity": {"table": "all", "guaranteed_at": 9, ` + featured + "}"
  )
  expect comparison_of(prizes).faults() == []

  box = prizes.boxes[0]
  var of_featured_table = old_lines(prizes, box, ["rare"])
  edit line = of_featured_table.get("rare") else panic("it's in the box")
  if each(true, false) { line.within[0] = steps(1001) } else { line.expected_draws = none }
  odds = odds_of(prizes)
  (of_items, of_pity_table) = (old_lines(prizes, box, []), old_lines(prizes, box, ["all"]))
  expect compare(odds, of_items, of_pity_table, of_featured_table, 2).faults() == [:wrong]
}

// Otherwise each box would cost as much as the whole file.
test "Python is only ever sent the tables that it's asked about" (nest: Nest, root: Level) {
  var prizes = nest.catalog()
  prizes.boxes[0].root = "t{root}"
  _ = comparison_of(prizes) catch catalog.Invalid(_) {}
  for call in OldOdds.flatten.calls { expect is_all_below(call.args.tables, call.args.root) }
  for call in OldOdds.notice.calls { expect is_all_below(call.args.tables, call.args.root) }
}

// With no cycles, the root leads to every table if each of the others is in some table.
fn is_all_below(tables: old_odds.Tables, root: Str) -> Bool {
  held = tables.values().flat_map(entries => entries.map(entry => entry.0))
  tables.keys().all(name => name == root or held.has(name))
}
