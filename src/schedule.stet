// How the chance of a box's pity table grows while it's missed. A draw that comes through that
// table is a *hit*, and starts the count of misses again.
import big { Nat }
import ./catalog { Draws, Featured, Invalid, Percent, Pity }
import ./fraction { Chance, Fraction, Positive }

const max_wait = 10_000

// After `i` misses in a row, the next draw hits with the chance `hits[i] / total`. `base` is the
// table's chance by its weights alone.
pub type Schedule {
  pub readonly hits: List<Nat>,
  pub readonly total: Positive,
  pub readonly base: Chance,
}
  // It ends at the first draw that can't miss.
  claim @hits.size > 0 and @hits[@hits.size - 1].value() == @total.value()
  claim every misses in 0..@hits.size - 1 { @hits[misses].value() < @total.value() }

  // Its length sets the time and the memory of everything that follows it.
  claim @hits.size <= 10_000

// 100%, in the units of a file's `percent`, which has sixteen places.
const all_units = 100 * 10_000_000_000_000_000

// The code and its claims both count in these units, so a wrong number would get past them.
claim Percent(100).units == all_units

// The chance that the file gives the draw after this many misses, out of `base`'s denominator times
// `all_units`. It may be above 100%.
spec fn promised(pity: Pity, base: Fraction, misses: Int) -> Int {
  draw = misses + 1
  if pity.guaranteed_at == draw { return base.denominator.value() * all_units }
  added = if pity.rise is some(rise) { max(draw - rise.after, 0) * rise.percent.units } else { 0 }
  base.numerator.value() * all_units + added * base.denominator.value()
}

// Whether each draw has the chance that the file gives it, up to 100%.
pub spec fn Schedule.follows(self, pity: Pity?) -> Bool {
  rule = pity else return @hits.size == 1
  full = @base.denominator.value() * all_units
  every misses, hit in @hits {
    hit.value() * full == min(promised(rule, @base, misses), full) * @total.value()
  }
}

// Whether the file makes this draw certain for a player who has missed so far, and no earlier one.
pub spec fn is_longest_wait(draws: Int, pity: Pity, base: Fraction) -> Bool {
  full = base.denominator.value() * all_units
  draws >= 1
    and promised(pity, base, draws - 1) >= full
    and every misses in 0..draws - 1 { promised(pity, base, misses) < full }
}

// A box with no pity is treated as one whose every draw hits.
pub fn Schedule.always() -> Schedule {
  claim result.follows(none)

  Schedule { hits: [fraction.one()], total: fraction.one(), base: fraction.certain }
}

pub fn Schedule.of(pity: Pity, base: Chance) -> Schedule {
  // **The file's schedule.**
  claim if succeeds { result.base == base and result.follows(pity) }

  // Nobody waits longer than the file's guarantee.
  claim if succeeds and pity.guaranteed_at is some(draw) { result.hits.size <= draw }

  // It's refused just when the file makes none of the first 10,000 draws certain.
  claim fails == every misses in 0..10_000 {
    promised(pity, base, misses) < base.denominator.value() * all_units
  }

  (units, after) = if pity.rise is some(rise) { (rise.percent.units, rise.after) } else { (0, 0) }
  step = fraction.ratio(u64(units), all_units).reduced()
  prove every misses in 0..10_000 {
    (promised(pity, base, misses) < base.denominator.value() * all_units)
      == can_miss(base, step, after, pity.guaranteed_at, misses)
  } by {
    in_units(base, step, units, max(misses + 1 - after, 0))
  }

  schedule = Schedule.rising(base, step, after, pity.guaranteed_at)
  prove every misses in 0..schedule.hits.size {
    schedule.hits[misses].value() * (base.denominator.value() * all_units)
      == min(promised(pity, base, misses), base.denominator.value() * all_units)
        * schedule.total.value()
  } by {
    in_units(base, step, units, max(misses + 1 - after, 0))

    // On both sides, only the last draw is certain.
    prove schedule.hits[misses].value()
      == if misses + 1 < schedule.hits.size {
        risen(base, step, after, misses)
      } else {
        schedule.total.value()
      }

    prove min(promised(pity, base, misses), base.denominator.value() * all_units)
      == if misses + 1 < schedule.hits.size {
        base.numerator.value() * all_units
          + max(misses + 1 - after, 0) * units * base.denominator.value()
      } else {
        base.denominator.value() * all_units
      }
  }

  schedule
}

// The most hits that the file lets a featured prize take, if `base` is its share of them by weight.
pub spec fn wins_needed(featured: Featured, base: Fraction) -> Int {
  if base.numerator.value() == base.denominator.value() { 1 } else { featured.guaranteed_at }
}

// Whether each toss goes by the weights, until the one that the file makes certain.
pub spec fn Schedule.follows_toss(self, featured: Featured?) -> Bool {
  rule = featured else return @hits.size == 1
  @hits.size == wins_needed(rule, @base)
    and every losses in 0..@hits.size - 1 { fraction.is_same(@hits[losses], @total, @base) }
}

// Returns the chance that a hit is featured, after each number of losses in a row.
pub fn Schedule.of_toss(featured: Featured, base: Chance) -> Schedule {
  claim if succeeds { result.base == base and result.follows_toss(featured) }
  claim fails == (wins_needed(featured, base) > 10_000)

  Schedule.rising(base, fraction.whole(0), 0, featured.guaranteed_at)
}

// A chance that has risen this many times is the same in the file's units as in the step's.
proof fn in_units(base: Fraction, step: Fraction, units: Int, rises: Int) {
  require step.numerator.value() * all_units == units * step.denominator.value()

  spec (top, bottom) = (base.numerator.value(), base.denominator.value())
  spec by_step = top * step.denominator.value() + rises * step.numerator.value() * bottom
  spec by_file = top * all_units + rises * units * bottom
  claim by_step * (bottom * all_units) == by_file * (bottom * step.denominator.value())
  claim (by_step < bottom * step.denominator.value()) == (by_file < bottom * all_units)

  prove by_step * all_units == by_file * step.denominator.value()
}

// The chance that the rise alone gives after this many misses, times both denominators.
spec fn risen(base: Fraction, step: Fraction, after: Int, misses: Int) -> Int {
  base.numerator.value() * step.denominator.value()
    + max(misses + 1 - after, 0) * step.numerator.value() * base.denominator.value()
}

spec fn can_miss(
  base: Fraction,
  step: Fraction,
  after: Int,
  guaranteed_at: Draws?,
  misses: Int,
) -> Bool {
  guaranteed_at != misses + 1
    and risen(base, step, after, misses) < base.denominator.value() * step.denominator.value()
}

fn Schedule.rising(base: Chance, step: Fraction, after: Size, guaranteed_at: Draws?) -> Schedule {
  require not step.is_zero() or guaranteed_at is not none
  claim fails == every misses in 0..10_000 { can_miss(base, step, after, guaranteed_at, misses) }
  claim if succeeds {
    result.base == base
      and result.total.value() == base.denominator.value() * step.denominator.value()
  }

  // Until the last draw, the chance is the base chance plus a step for each draw past `after`.
  claim if succeeds {
    every misses in 0..result.hits.size - 1 {
      result.hits[misses].value() == risen(base, step, after, misses)
    }
  }

  // A guarantee is never late, and no draw is certain without a guarantee or a rise to 100%.
  claim if succeeds and guaranteed_at is some(draw) { result.hits.size <= draw }
  claim if succeeds {
    guaranteed_at == result.hits.size
      or risen(base, step, after, result.hits.size - 1) >= result.total.value()
  }

  total = base.denominator.mul(step.denominator)
  increase = step.numerator.mul(base.denominator)
  var hits = List<Nat>(), hit = base.numerator.mul(step.denominator)
  loop {
    invariant hit.value() == risen(base, step, after, hits.size - 1)
    invariant hits.size < 10_000  // It never grows past the limit, even on the way to a refusal.

    if hits.size >= after { hit = hit.add(increase) }
    if guaranteed_at == hits.size + 1 or hit.compare(total) >= 0 { break }
    hits.push(hit)
    check_wait(hits.size + 1)
  }

  hits.push(total)
  Schedule { hits, total, base }
}

pub fn check_wait(draws: Int) {
  if draws > max_wait {
    fail Invalid { message: "the wait for a guarantee is over {max_wait.with_commas()} draws" }
  }
}

pub fn Schedule.longest_wait(self) -> Size {
  claim every pity: Pity {
    if @follows(pity) { is_longest_wait(result, pity, @base) }
  }

  @hits.size
}

pub fn Schedule.chance(self, misses: Size) -> Chance {
  claim result.numerator == @hits[misses] and result.denominator == @total

  Fraction { numerator: @hits[misses], denominator: @total }
}

// Whether the draw after this many misses has any chance of hitting, or of missing.
pub spec fn Schedule.allows(self, misses: Int, is_hit: Bool) -> Bool {
  0 <= misses < @hits.size
    and if is_hit { @hits[misses].value() > 0 } else { @hits[misses].value() < @total.value() }
}
