import ./banner { Roll }
import ./model { Game }
import ./results { odds_of }
import ./samples { Sketch }

// A timeline is kept by its rates, and takes nearly all of a small box's time.
test "a pity table's only item shares the table's timeline" {
  source = samples.one_box("all: rare 6 | gold 994; rare: r1 1", [1], [samples.pity_of("rare", 90)])
  odds = odds_of(catalog.read(source))
  expect odds.pity_table?.target.rate == odds.items[1].target.rate
}

test "prizes that come on the very same draws have one rate, and so one timeline" (sketch: Sketch) {
  prizes = sketch.catalog()
  odds = odds_of(prizes)
  most = Game(prizes).highest_counts()
  var rolls: List<Roll> = [:featured]
  if most.losses > 0 { rolls.push(:loss) }
  if most.misses > 0 { rolls.push(:miss) }

  var rates = Map<List<Fraction>, Rate>()
  for prize in odds.items + [odds.pity_table, odds.featured_table].filter_map(row => row) {
    rate = prize.target.rate
    chances = rolls.map(roll => {
      Fraction { numerator: rate.weights.on(roll), denominator: rate.total }.reduced()
    })

    expect rates.get_or_insert(chances, rate) == rate
  }
}
