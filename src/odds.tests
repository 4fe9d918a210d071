import ./fraction { Fraction, ratio, whole }
import ./model { Game, Ratio }
import ./results { odds_of }
import ./samples { Nest, Pickup, Sketch }

fn odds_with(fields: Str) -> Odds { odds_of(samples.catalog_with(fields)) }

// Returns the chance within each draw count, and then the expected draws.
fn Prize.figures(self) -> List<Fraction> {
  @within.map(chance => chance.reduced()) + [(@expected_draws else whole(0)).reduced()]
}

fn Odds.figures(self, name: Str) -> List<Fraction> {
  (@items.first_where(item => item.name == name) else panic("it's in the box")).figures()
}

test "items are in the file's order, and plain draws are independent" {
  odds = odds_with(`"draws": [1, 2]`)
  expect odds.items.map(item => item.name) == ["gold", "sword", "shield", "hat", "cape"]
  expect odds.figures("hat") == [ratio(1, 10), ratio(19, 100), whole(10)]
  expect odds.on_draw[1].chance(3).reduced() == ratio(1, 10)
}

test "a guarantee of a table isn't a guarantee of one item" {
  odds = odds_with(`"draws": [2], "pity": {"table": "rare", "guaranteed_at": 2}`)
  expect odds.pity_table?.figures() == [whole(1), ratio(19, 10)]
  expect odds.figures("sword") == [ratio(201, 400), ratio(19, 5)]
}

const protected = `"pity": {"table": "rare", "guaranteed_at": 2}, "no_duplicates": ["rare"]`

test "with duplicate protection, enough guarantees of a table guarantee each item" {
  odds = odds_with(`"draws": [3, 4], ` + protected)
  expect odds.figures("sword") == [ratio(119, 200), whole(1), ratio(57, 20)]
}

test "an owned item waits until the others are owned" {
  odds = odds_with(`"draws": [1, 2], "owned": ["shield"], ` + protected)
  expect odds.figures("sword") == [ratio(1, 10), whole(1), ratio(19, 10)]
  expect odds.figures("shield") == [whole(0), ratio(1, 200), ratio(57, 10)]
}

fn Fraction.in_model(self) -> Ratio { Ratio(@numerator.to_integer(), @denominator.to_integer()) }

pub fn expect_same_as_model(prizes: Catalog) {
  game = Game(prizes)
  draws = prizes.boxes[0].draws
  most = draws[draws.size - 1]
  odds = odds_of(prizes)
  in_box = model.below(prizes, prizes.boxes[0].root)
  expect odds.items.map(item => item.name)
    == samples.item_names(prizes).filter(name => in_box.has(name))
  expect odds.offer.retired.keys() == odds.items
    .map(item => item.name)
    .filter(name => { prizes.boxes[0].hide_retired and game.is_retired(name) })
  expect odds.pity_table?.name == prizes.boxes[0].pity?.inner
  expect odds.featured_table?.name == prizes.boxes[0].pity?.featured?.inner

  for at, item in odds.items {
    on_draw = game.by_draw(item.name, most, first_only: false)
    expect odds.on_draw.map(all => all.chance(at).in_model()) == draws.map(n => on_draw[n - 1])
  }

  var all = copy odds.items
  if odds.pity_table is some(prize) { all.push(prize) }
  if odds.featured_table is some(prize) { all.push(prize) }
  for prize in all {
    within = game.within(prize.name, most)
    expect prize.within.map(chance => chance.in_model()) == draws.map(n => within[n - 1])
    expect prize.expected_draws?.in_model() == game.expected_draws(prize.name)
  }
}

test "every figure is exactly the plain model's" (sketch: Sketch) {
  set_time_limit(120s)
  expect_same_as_model(sketch.catalog())
}

// Generated weights are often 0, so this has a box in which everything can happen.
test "a box with a rise, a guarantee and protected tables has the model's figures" {
  set_time_limit(120s)
  expect_same_as_model(
    Sketch {
      weights: [1, 3, 2, 1, 2, 1, 1, 1, 3, 1, 2, 3],
      shares_prizes: each(true, false),
      protects_rare: true,
      protects_gems: true,
      protects_looks: true,
      owns: [each(true, false), false, each(true, false), false],
      guarantee: 2,
      rises_after: 1,
    }.catalog()
  )
}

test "a banner with all the rules at once has the model's figures" {
  set_time_limit(120s)
  expect_same_as_model(
    Sketch {
      weights: [1, 3, 2, 1, 2, 1, 1, 1, 3, 1, 2, 0],
      shares_prizes: each(true, false),
      protects_rare: true,
      protects_gems: true,
      protects_looks: true,
      owns: [true, false, each(true, false), false],
      guarantee: 2,
      rises_after: 1,
      pickup: Pickup { weights: [2, 3, 1, 1], guaranteed_at: each(2, 3) },
      start: each((0, 0), (1, 1)),
    }.catalog()
  )
}

test "a box whose rule covers its whole table has the model's figures" {
  rules = each(
    `"no_duplicates": ["all"], "owned": ["gold"]`,
    `"pity": {"table": "all", "guaranteed_at": 3}`,
    `"pity": {"table": "all", "guaranteed_at": 3}, "no_duplicates": ["all", "all"]`,
  )

  expect_same_as_model(samples.catalog_with(`"draws": [1, 5, 6], ` + rules))
}

// checks.tests has the boxes that are refused.
pub fn expect_same_unless_refused(prizes: Catalog) {
  if not model.is_refused(prizes) { expect_same_as_model(prizes) }
}

test "however tables nest, a box that's accepted has the model's figures" (nest: Nest) {
  set_time_limit(120s)
  expect_same_unless_refused(nest.catalog())
}

test "a box has the model's figures whichever tables its rules name, and at whatever depth" {
  set_time_limit(120s)
  expect_same_unless_refused(
    if each(true, false) { samples.each_choice_of_tables() } else { samples.each_depth_of_banner() }
  )
}
