// The expected number of draws to clear each stage.
//
// No number of draws is enough for most prizes, so this doesn't add up draw by draw. It splits the
// draws into *laps*, each of which ends when both counts start again. All the laps after the first
// are alike, so one of them says how each stage's draws follow from those of the stages before it.
import big { Nat }
import ./banner { Banner, Roll }
import ./fraction { Chance, Fractions, Positive, divide_exactly, subtract }
import ./stages { Outcomes, Rate, Stages, outcomes }

// A player who keeps missing and losing reaches a featured prize in the end. The first draw can
// miss, and the first toss can be lost, unless it's the last.
pub fn can_clear(banner: Banner, rate: Rate) -> Bool {
  claim result == any position in 0..banner.featured_wait {
    any roll: Roll { banner.allows(position, roll) and rate.allows(roll, true) }
  }

  prove if banner.toss.weights.size > 1 { banner.allows(banner.pity.weights.size - 1, :loss) }
  prove if banner.pity.weights.size > 1 { banner.allows(0, :miss) }
  not rate.weights.featured.is_zero()
    or (banner.can_lose() and not rate.weights.loss.is_zero())
    or (banner.can_miss() and not rate.weights.miss.is_zero())
}

// For each stage, returns the expected draws from the start until it's cleared. Returns none if
// some stage can't be cleared. The stages have one rate, but the last may have just a share of it.
pub fn expected_draws(banner: Banner, all: Stages) -> Fractions? {
  require all[..all.size - 1].all(rate => rate == all[0])
  claim (result is not none) == every rate in all { can_clear(banner, rate) }

  if not all.all(rate => can_clear(banner, rate)) { return none }
  last = all[all.size - 1]
  var elapsed = if last == all[0] {
    lengths(banner, last, all.size)
  } else {
    earlier = lengths(banner, all[0], all.size - 1)
    with_slower_stage(earlier, lengths(banner, last, 1), last.share_of(all[0]))
  }

  for at in 1..all.size {
    elapsed.numerators[at] = elapsed.numerators[at].add(elapsed.numerators[at - 1])
  }

  elapsed
}

// Returns the draws that each of this many stages is expected to take, if all have this rate.
fn lengths(banner: Banner, rate: Rate, count: Size) -> Fractions {
  later = Lap.follow(banner, rate, 0, count)
  first = if banner.start == 0 { copy later } else { Lap.follow(banner, rate, banner.start, count) }

  // Each stage makes the denominator longer by `escape`, the weight of a later lap that has an
  // advance.
  var ends = Fractions { numerators: later.ends, denominator: later.scale }
  if count > 1 { ends = ends.reduced() }
  escape = subtract(ends.denominator, ends.numerators[0])
  escapes = escape.pow(count)

  // These are the draws of all the later laps. If a lap ends with some advances, the laps after it
  // have that many fewer stages to go.
  var draws = List<Nat>()
  for stage in 0..count {
    second_lap = sum_of_products(first.ends, later.draws, stage).mul(ends.denominator).mul(escapes)
    draws.push(
      divide_exactly(second_lap.add(sum_of_products(ends.numerators, draws, stage)), escape)
    )
  }

  factor = later.scale.mul(escapes)
  for stage, own in first.draws { draws[stage] = draws[stage].add(own.mul(factor)) }
  Fractions { numerators: draws, denominator: first.scale.mul(factor) }
}

// Adds up `ends[i] * draws[j]` wherever `i + j` is `stage`.
fn sum_of_products(ends: [Nat], draws: [Nat], stage: Size) -> Nat {
  var sum = Nat.zero()
  for advances, weight in ends {
    if draws.get(stage - advances) is some(after) { sum = sum.add(weight.mul(after)) }
  }

  sum
}

// Adds the length of a last stage, which only `share` of the advances clear. `alone` is its length
// if it came first. Wherever it came, it would take as long as the stage in that place does, and
// then, unless that advance cleared it, as long as it takes one place later. This solves for the
// later one.
fn with_slower_stage(earlier: Fractions, alone: Fractions, share: Chance) -> Fractions {
  rest = fraction.opposite(share)
  var last = alone.numerators[0].mul(earlier.denominator), factor: Nat = alone.denominator
  for length in earlier.numerators {
    last = subtract(last, length.mul(factor)).mul(rest.denominator)
    factor = factor.mul(rest.numerator)
  }

  Fractions {
    numerators: earlier.numerators.map(length => length.mul(factor)) + [last],
    denominator: earlier.denominator.mul(factor),
  }
}

// A lap is expected to make `draws[i] / scale` draws while it has `i` advances, and it ends with
// that many with the chance `ends[i] / scale`.
data Lap { draws: List<Nat>, ends: List<Nat>, scale: Positive }

// Leaves out what happens once a lap has `count` advances.
fn Lap.follow(banner: Banner, rate: Rate, start: Size, count: Size) -> Lap {
  total = banner.total().mul(rate.total)
  zeros = List.filled(min(count, banner.featured_wait + 1), Nat.zero())

  // A factor of `total` for each draw that a lap can have keeps every weight whole.
  var lap = Lap { draws: zeros, ends: zeros, scale: total.pow(banner.featured_wait) }
  var reached = copy zeros, lost = copy zeros
  reached[0] = lap.scale
  for position in start..banner.featured_wait {
    for advances, weight in reached { lap.draws[advances] = lap.draws[advances].add(weight) }
    parts = replace(edit reached, zeros).map(weight => divide_exactly(weight, total))
    rolls = banner.rolls(position)
    pass_on(parts, outcomes(rolls, rate, :featured), edit lap.ends)
    pass_on(parts, outcomes(rolls, rate, :loss), edit lost)
    pass_on(parts, outcomes(rolls, rate, :miss), edit reached)

    // This draw couldn't miss, so only the losses since the last such draw lead on from it.
    if banner.next(position, :loss) == position + 1 { reached = replace(edit lost, zeros) }
  }

  lap
}

// `parts` and `next` have a weight for each number of advances, before a draw and after it.
fn pass_on(parts: [Nat], ways: Outcomes, edit next: [Nat]) {
  for advances, weight in parts {
    if weight.is_zero() { continue }
    next[advances] = next[advances].add(weight.mul(ways.stay))
    if advances + 1 < next.size {
      next[advances + 1] = next[advances + 1].add(weight.mul(ways.advance))
    }
  }
}
