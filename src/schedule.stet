// The chance of each *try*, until one that can't fail. A success starts the tries again. A box has
// two schedules:
// - In the pity's, a try is a draw. It succeeds if it's a hit, and a failure is a miss.
// - In the toss's, a try is a hit. It succeeds if it's featured, and a failure is a loss.
import big { Nat }
import ./catalog { Draws, Featured, Invalid, Percent, Pity }
import ./fraction { Chance, Fraction, Positive }

const max_wait = 10_000

// After `i` failures in a row, the next try succeeds with the chance `weights[i] / total`. `base`
// is its chance by the file's weights alone.
pub type Schedule {
  pub readonly weights: List<Nat>,
  pub readonly total: Positive,
  pub readonly base: Chance,
}
  // It ends at the first try that can't fail.
  claim @weights.size > 0 and @weights[@weights.size - 1].value() == @total.value()
  claim every failures in 0..@weights.size - 1 { @weights[failures].value() < @total.value() }

  // Its length sets the time and the memory of everything that follows it.
  claim @weights.size <= 10_000

// 100%, in the units of a file's `percent`, which has sixteen places.
const all_units = 100 * 10_000_000_000_000_000

// The code and its claims both count in these units, so a wrong number would get past them.
claim Percent(100).units == all_units

// The chance that the file gives the draw after this many misses, out of `base`'s denominator times
// `all_units`. It may be above 100%.
spec fn promised(pity: Pity, base: Fraction, misses: Int) -> Int {
  draw = misses + 1
  if pity.guaranteed_at == draw { return base.denominator.value() * all_units }
  added = if pity.rise is some(rise) { max(draw - rise.after, 0) * rise.percent.units } else { 0 }
  base.numerator.value() * all_units + added * base.denominator.value()
}

// Whether each draw has the chance that the file gives it, up to 100%.
pub spec fn Schedule.follows(self, pity: Pity?) -> Bool {
  rule = pity else return @weights.size == 1
  full = @base.denominator.value() * all_units
  every misses, weight in @weights {
    weight.value() * full == min(promised(rule, @base, misses), full) * @total.value()
  }
}

// Whether the file makes this draw certain for a player who has missed so far, and no earlier one.
pub spec fn is_pity_wait(draws: Int, pity: Pity, base: Fraction) -> Bool {
  full = base.denominator.value() * all_units
  draws >= 1
    and promised(pity, base, draws - 1) >= full
    and every misses in 0..draws - 1 { promised(pity, base, misses) < full }
}

// Stands for a rule that the box doesn't have: the first try always succeeds.
pub fn Schedule.always() -> Schedule {
  claim result.follows(none)

  Schedule { weights: [fraction.one()], total: fraction.one(), base: fraction.certain }
}

pub fn Schedule.of(pity: Pity, base: Chance) -> Schedule {
  // **The file's schedule.**
  claim if succeeds { result.base == base and result.follows(pity) }

  // Nobody waits longer than the file's guarantee.
  claim if succeeds and pity.guaranteed_at is some(draw) { result.weights.size <= draw }

  // It's refused just when the file makes none of the first 10,000 draws certain.
  claim fails == every misses in 0..10_000 {
    promised(pity, base, misses) < base.denominator.value() * all_units
  }

  (units, after) = if pity.rise is some(rise) { (rise.percent.units, rise.after) } else { (0, 0) }
  step = fraction.ratio(u64(units), all_units).reduced()
  prove every misses in 0..10_000 {
    (promised(pity, base, misses) < base.denominator.value() * all_units)
      == can_fail(base, step, after, pity.guaranteed_at, misses)
  } by {
    in_units(base, step, units, max(misses + 1 - after, 0))
  }

  schedule = Schedule.rising(base, step, after, pity.guaranteed_at)
  prove every misses in 0..schedule.weights.size {
    schedule.weights[misses].value() * (base.denominator.value() * all_units)
      == min(promised(pity, base, misses), base.denominator.value() * all_units)
        * schedule.total.value()
  } by {
    in_units(base, step, units, max(misses + 1 - after, 0))

    // On both sides, only the last draw is certain.
    prove schedule.weights[misses].value()
      == if misses + 1 < schedule.weights.size {
        risen(base, step, after, misses)
      } else {
        schedule.total.value()
      }

    prove min(promised(pity, base, misses), base.denominator.value() * all_units)
      == if misses + 1 < schedule.weights.size {
        base.numerator.value() * all_units
          + max(misses + 1 - after, 0) * units * base.denominator.value()
      } else {
        base.denominator.value() * all_units
      }
  }

  schedule
}

// The most hits that the file lets a featured prize take, if `base` is its share of them by weight.
pub spec fn hits_needed(featured: Featured, base: Fraction) -> Int {
  if base.numerator.value() == base.denominator.value() { 1 } else { featured.guaranteed_at }
}

// Whether each toss goes by the weights, until the one that the file makes certain.
pub spec fn Schedule.follows_toss(self, featured: Featured?) -> Bool {
  rule = featured else return @weights.size == 1
  @weights.size == hits_needed(rule, @base)
    and every losses in 0..@weights.size - 1 { fraction.is_same(@weights[losses], @total, @base) }
}

// Returns the chance that a hit is featured, after each number of losses in a row.
pub fn Schedule.of_toss(featured: Featured, base: Chance) -> Schedule {
  claim if succeeds { result.base == base and result.follows_toss(featured) }
  claim fails == (hits_needed(featured, base) > 10_000)

  Schedule.rising(base, fraction.whole(0), 0, featured.guaranteed_at)
}

// A chance that has risen this many times is the same in the file's units as in the step's.
proof fn in_units(base: Fraction, step: Fraction, units: Int, rises: Int) {
  require step.numerator.value() * all_units == units * step.denominator.value()

  spec (top, bottom) = (base.numerator.value(), base.denominator.value())
  spec by_step = top * step.denominator.value() + rises * step.numerator.value() * bottom
  spec by_file = top * all_units + rises * units * bottom
  claim by_step * (bottom * all_units) == by_file * (bottom * step.denominator.value())
  claim (by_step < bottom * step.denominator.value()) == (by_file < bottom * all_units)

  prove by_step * all_units == by_file * step.denominator.value()
}

// The chance that the rise alone gives after this many failures, times both denominators.
spec fn risen(base: Fraction, step: Fraction, after: Int, failures: Int) -> Int {
  base.numerator.value() * step.denominator.value()
    + max(failures + 1 - after, 0) * step.numerator.value() * base.denominator.value()
}

spec fn can_fail(
  base: Fraction,
  step: Fraction,
  after: Int,
  guaranteed_at: Draws?,
  failures: Int,
) -> Bool {
  guaranteed_at != failures + 1
    and risen(base, step, after, failures) < base.denominator.value() * step.denominator.value()
}

fn Schedule.rising(base: Chance, step: Fraction, after: Size, guaranteed_at: Draws?) -> Schedule {
  require not step.is_zero() or guaranteed_at is not none
  claim fails
    == every failures in 0..10_000 { can_fail(base, step, after, guaranteed_at, failures) }
  claim if succeeds {
    result.base == base
      and result.total.value() == base.denominator.value() * step.denominator.value()
  }

  // Until the last try, the chance is the base chance plus a step for each try past `after`.
  claim if succeeds {
    every failures in 0..result.weights.size - 1 {
      result.weights[failures].value() == risen(base, step, after, failures)
    }
  }

  // A guarantee is never late, and no try is certain without a guarantee or a rise to 100%.
  claim if succeeds and guaranteed_at is some(last) { result.weights.size <= last }
  claim if succeeds {
    guaranteed_at == result.weights.size
      or risen(base, step, after, result.weights.size - 1) >= result.total.value()
  }

  total = base.denominator.mul(step.denominator)
  increase = step.numerator.mul(base.denominator)
  var weights = List<Nat>(), weight = base.numerator.mul(step.denominator)
  loop {
    invariant weight.value() == risen(base, step, after, weights.size - 1)
    invariant weights.size < 10_000  // It never grows past the limit, even on the way to a refusal.

    if weights.size >= after { weight = weight.add(increase) }
    if guaranteed_at == weights.size + 1 or weight.compare(total) >= 0 { break }
    weights.push(weight)
    check_wait(weights.size + 1)
  }

  weights.push(total)
  Schedule { weights, total, base }
}

pub fn check_wait(draws: Int) {
  if draws > max_wait {
    fail Invalid { message: "the wait for a guarantee is over {max_wait.with_commas()} draws" }
  }
}

// Returns the most tries that a success can take.
pub fn Schedule.tries(self) -> Size {
  claim every pity: Pity {
    if @follows(pity) { is_pity_wait(result, pity, @base) }
  }

  @weights.size
}

pub fn Schedule.chance(self, failures: Size) -> Chance {
  claim result.numerator == @weights[failures] and result.denominator == @total

  Fraction { numerator: @weights[failures], denominator: @total }
}

// Whether the try after this many failures has any chance of succeeding, or of failing.
pub spec fn Schedule.allows(self, failures: Int, is_success: Bool) -> Bool {
  0 <= failures < @weights.size
    and if is_success {
      @weights[failures].value() > 0
    } else {
      @weights[failures].value() < @total.value()
    }
}
