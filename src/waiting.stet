// The expected number of draws to clear each stage.
//
// No number of draws is enough for most prizes, so this doesn't add up draw by draw. It splits a
// stage into *runs*, each of which ends at a hit or a win. The first run starts with the misses
// that the stage before left, and every later one starts with none. Those later runs are all alike,
// so their number is geometric, and its average is exact.
import big { Nat }
import ./fraction { Fraction, Fractions, Positive, divide_exactly, subtract, sum_of }
import ./schedule { Schedule }
import ./spread { Spread }
import ./stages { Outcomes, Stages }

// For each stage, returns the expected draws from the start until it's cleared. Returns none if
// some stage can't be cleared.
pub fn expected_draws(schedule: Schedule, all: Stages) -> Fractions? {
  var start = Spread.certain(0, schedule.longest_wait()), lengths = List<Fraction>()
  for at, rate in all {
    ways = stages.outcomes_by_misses(schedule, rate)
    stage = try Stage.solve(ways, schedule.total.mul(rate.total), start)
    lengths.push(stage.length())
    if at + 1 < all.size and not rate.on_miss.is_zero() {
      start = stage.misses_at_end()
    } else {
      start = Spread.certain(0, schedule.longest_wait())
    }
  }

  var elapsed = Fractions.of(lengths)
  for at in 1..all.size {
    elapsed.numerators[at] = elapsed.numerators[at].add(elapsed.numerators[at - 1])
  }

  elapsed
}

// The expected number of draws that a stage makes after `i` misses is
// `(first_run[i] * escape + later_run[i] * restart) / denominator`.
type Stage {
  ways: List<Outcomes>,
  total: Positive,  // what each of `ways` is out of
  first_run: List<Nat>,
  later_run: List<Nat>,
  restart: Nat,  // the weight of the first run ending without a win
  escape: Nat,   // the weight of a later run ending with a win
  denominator: Positive,
}

// `start` has the chance of each number of misses as the stage begins.
fn Stage.solve(ways: [Outcomes], total: Positive, start: Spread) -> Stage? {
  // A run has at most this many misses, so scaling by it keeps every weight whole.
  scale = total.pow(ways.size - 1)
  first_run = run_from(start, ways, total, scale)
  later_run = run_from(Spread.certain(0, ways.size), ways, total, scale)
  restart = restart_weight(first_run, ways)
  escape = subtract(scale.mul(total), restart_weight(later_run, ways))
  if escape.is_zero() { return none }

  denominator = start.total.mul(scale).mul(escape)
  Stage { ways, total, first_run, later_run, restart, escape, denominator }
}

// Returns the chance that a run makes a draw after each number of misses, out of
// `start.total * scale`.
fn run_from(start: Spread, ways: [Outcomes], total: Positive, scale: Nat) -> List<Nat> {
  var reached = List<Nat>(), carried = Nat.zero()
  for misses, weight in start.weights {
    reached.push(carried.add(weight.mul(scale)))
    carried = divide_exactly(reached[misses].mul(ways[misses].miss_loss), total)
  }

  reached
}

fn restart_weight(run: [Nat], ways: [Outcomes]) -> Nat {
  sum_of(List.filled_by(run.size, misses => run[misses].mul(ways[misses].hit_loss)))
}

fn Stage.combine(self, first: Nat, later: Nat) -> Nat {
  first.mul(@escape).add(later.mul(@restart))
}

fn Stage.length(self) -> Fraction {
  Fraction {
    numerator: @combine(sum_of(@first_run), sum_of(@later_run)),
    denominator: @denominator,
  }
}

// Returns the chance of each number of misses just after the draw that clears this stage.
fn Stage.misses_at_end(self) -> Spread {
  var weights = List.filled(@ways.size, Nat.zero())
  for misses, ways in @ways {
    draws = @combine(@first_run[misses], @later_run[misses])
    weights[0] = weights[0].add(draws.mul(ways.hit_win))
    if misses + 1 < weights.size { weights[misses + 1] = draws.mul(ways.miss_win) }
  }

  Spread.checked(weights, @denominator.mul(@total)) else panic("a stage is cleared exactly once")
}
