import ./fraction { ratio }
import ./samples

fn odds_with(fields: Str) -> Odds {
  prizes = samples.catalog_with(fields)
  Odds.of(prizes, prizes.boxes[0])
}

// Returns the chance within each draw count, and then the expected draws.
fn Prize.figures(self) -> List<Fraction> {
  @within.map(chance => chance.reduced()) + [(@expected_draws else whole(0)).reduced()]
}

fn Odds.figures(self, name: Str) -> List<Fraction> {
  (@items.first_where(item => item.name == name) else panic("it's in the box")).figures()
}

test "items are in the file's order, and plain draws are independent" {
  odds = odds_with(`"draws": [1, 2]`)
  expect odds.items.map(item => item.name) == ["gold", "sword", "shield", "hat", "cape"]
  expect odds.figures("hat") == [ratio(1, 10), ratio(19, 100), whole(10)]
  expect odds.on_draw[1].chance(3).reduced() == ratio(1, 10)
}

test "a guarantee of a table isn't a guarantee of one item" {
  odds = odds_with(`"draws": [2], "pity": {"table": "rare", "guaranteed_at": 2}`)
  expect odds.pity_table?.figures() == [whole(1), ratio(19, 10)]
  expect odds.figures("sword") == [ratio(201, 400), ratio(19, 5)]
}

const protected = `"pity": {"table": "rare", "guaranteed_at": 2}, "no_duplicates": ["rare"]`

test "with duplicate protection, it is" {
  odds = odds_with(`"draws": [3, 4], ` + protected)
  expect odds.figures("sword") == [ratio(119, 200), whole(1), ratio(57, 20)]
}

test "an owned item waits until the others are owned" {
  odds = odds_with(`"draws": [1, 2], "owned": ["shield"], ` + protected)
  expect odds.figures("sword") == [ratio(1, 10), whole(1), ratio(19, 10)]
  expect odds.figures("shield") == [whole(0), ratio(1, 200), ratio(57, 10)]
}
