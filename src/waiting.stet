// The expected number of draws to clear each stage.
//
// No number of draws is enough for most prizes, so this doesn't add up draw by draw. It splits a
// stage into *runs*, each of which ends at a hit or a win. The first run starts with the misses
// that the stage before left, and every later one starts with none. Those later runs are all alike,
// so their number is geometric, and its average is exact.
import big { Nat }
import ./fraction { Fraction, Fractions, Positive, divide_exactly, subtract }
import ./schedule { Schedule }
import ./spread { Spread }
import ./stages { Outcomes, Rate, Stages }

// A player who keeps missing reaches a hit in the end, and the first draw can miss unless it's the
// last.
pub fn can_clear(schedule: Schedule, rate: Rate) -> Bool {
  claim result == any misses in 0..schedule.hits.size {
    any is_hit: Bool {
      schedule.allows(misses, is_hit) and rate.allows(is_hit, true)
    }
  }

  not rate.on_hit.is_zero() or (schedule.longest_wait() > 1 and not rate.on_miss.is_zero())
}

// For each stage, returns the expected draws from the start until it's cleared. Returns none if
// some stage can't be cleared.
pub fn expected_draws(schedule: Schedule, all: Stages) -> Fractions? {
  claim (result is not none) == every rate in all { can_clear(schedule, rate) }

  if not all.all(rate => can_clear(schedule, rate)) { return none }
  var start = Spread.certain(0, schedule.longest_wait()), lengths = List<Fraction>()
  for at, rate in all {
    ways = stages.outcomes_by_misses(schedule, rate)
    stage = Stage.solve(ways, schedule.total.mul(rate.total), start)
    lengths.push(stage.length())
    if at + 1 < all.size and not rate.on_miss.is_zero() {
      start = stage.misses_at_end()
    } else {
      start = Spread.certain(0, schedule.longest_wait())
    }
  }

  var elapsed = Fractions.of(lengths)
  for at in 1..all.size {
    elapsed.numerators[at] = elapsed.numerators[at].add(elapsed.numerators[at - 1])
  }

  elapsed
}

// The draws that a stage is expected to make, in all or after some number of misses, are
// `(first * escape + later * restart) / denominator`, if its first run makes `first` of them and a
// later run makes `later`.
type Stage {
  runs: Runs,
  start: Spread,
  first: RunTotals,
  later: RunTotals,
  escape: Nat,  // the weight of a later run ending with a win
  denominator: Positive,
}

// `start` has the chance of each number of misses as the stage begins.
fn Stage.solve(ways: [Outcomes], total: Positive, start: Spread) -> Stage {
  runs = Runs { ways, total, scale: total.pow(ways.size - 1) }
  first = runs.totals(start)
  later = runs.totals(runs.no_misses())
  escape = subtract(runs.scale.mul(total), later.restart)
  if escape.is_zero() { panic("the stage can be cleared") }

  denominator = start.total.mul(runs.scale).mul(escape)
  Stage { runs, start, first, later, escape, denominator }
}

fn Stage.combine(self, first: Nat, later: Nat) -> Nat {
  first.mul(@escape).add(later.mul(@first.restart))
}

fn Stage.length(self) -> Fraction {
  Fraction { numerator: @combine(@first.draws, @later.draws), denominator: @denominator }
}

// Returns the chance of each number of misses just after the draw that clears this stage.
fn Stage.misses_at_end(self) -> Spread {
  var later = List<Nat>(), weights = List.filled(@runs.ways.size, Nat.zero())
  @runs.follow(@runs.no_misses(), (_, reached) => later.push(reached))
  @runs.follow(@start, (misses, reached) => {
    draws = @combine(reached, later[misses])
    weights[0] = weights[0].add(draws.mul(@runs.ways[misses].hit_win))
    if misses + 1 < weights.size { weights[misses + 1] = draws.mul(@runs.ways[misses].miss_win) }
  })

  Spread.checked(weights, @denominator.mul(@runs.total))
    else panic("a stage is cleared exactly once")
}

// Each of `ways` is out of `total`. `scale` has a factor of `total` for each miss that a run can
// have, which keeps every weight whole.
type Runs { ways: List<Outcomes>, total: Positive, scale: Nat }

// The weights of a run's draws, and of its ending in a hit that doesn't win.
data RunTotals { draws: Nat, restart: Nat }

fn Runs.no_misses(self) -> Spread { Spread.certain(0, @ways.size) }

// Passes on the chance that a run makes a draw after each number of misses, out of
// `start.total * scale`. For a slow rise, a list of them all would take gigabytes.
fn Runs.follow(self, start: Spread, visit: fn(Size, Nat)) {
  var carried = Nat.zero()
  for misses, weight in start.weights {
    reached = carried.add(weight.mul(@scale))
    visit(misses, reached)
    carried = divide_exactly(reached.mul(@ways[misses].miss_loss), @total)
  }
}

fn Runs.totals(self, start: Spread) -> RunTotals {
  var draws = Nat.zero(), restart = Nat.zero()
  @follow(start, (misses, reached) => {
    draws = draws.add(reached)
    restart = restart.add(reached.mul(@ways[misses].hit_loss))
  })

  RunTotals { draws, restart }
}
