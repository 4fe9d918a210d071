// How the chance of a box's pity table grows while it's missed. A draw that comes through that
// table is a *hit*, and starts the count of misses again.
import big { Nat }
import ./catalog { Draws, Pity }
import ./fraction { Chance, Fraction, Positive }

// After `i` misses in a row, the next draw hits with the chance `hits[i] / total`.
pub type Schedule { pub readonly hits: List<Nat>, pub readonly total: Positive }
  // It ends at the first draw that can't miss.
  claim @hits.size > 0 and @hits[@hits.size - 1].value() == @total.value()
  claim every misses in 0..@hits.size - 1 { @hits[misses].value() < @total.value() }

// A box with no pity is treated as one whose every draw hits.
pub fn Schedule.always() -> Schedule { Schedule { hits: [fraction.one()], total: fraction.one() } }

pub fn Schedule.of(pity: Pity, base: Chance) -> Schedule {
  rise = pity.rise else return Schedule.rising(base, fraction.whole(0), 0, pity.guaranteed_at)
  step = fraction.ratio(u64(rise.percent.units), 1_000_000_000_000_000_000).reduced()
  Schedule.rising(base, step, rise.after, pity.guaranteed_at)
}

// The chance that the rise alone gives after this many misses, times both denominators.
spec fn risen(base: Fraction, step: Fraction, after: Int, misses: Int) -> Int {
  base.numerator.value() * step.denominator.value()
    + max(misses + 1 - after, 0) * step.numerator.value() * base.denominator.value()
}

fn Schedule.rising(base: Chance, step: Fraction, after: Size, guaranteed_at: Draws?) -> Schedule {
  require not step.is_zero() or guaranteed_at is not none
  claim result.total.value() == base.denominator.value() * step.denominator.value()

  // Until the last draw, the chance is the base chance plus a step for each draw past `after`.
  claim every misses in 0..result.hits.size - 1 {
    result.hits[misses].value() == risen(base, step, after, misses)
  }

  // A guarantee is never late, and no draw is certain without a guarantee or a rise to 100%.
  claim if guaranteed_at is some(draw) { result.hits.size <= draw }
  claim guaranteed_at == result.hits.size
    or risen(base, step, after, result.hits.size - 1) >= result.total.value()

  total = base.denominator.mul(step.denominator)
  increase = step.numerator.mul(base.denominator)
  var hits = List<Nat>(), hit = base.numerator.mul(step.denominator)
  loop {
    invariant hit.value() == risen(base, step, after, hits.size - 1)

    if hits.size >= after { hit = hit.add(increase) }
    if guaranteed_at == hits.size + 1 or hit.compare(total) >= 0 { break }
    hits.push(hit)
  }

  hits.push(total)
  Schedule { hits, total }
}

pub fn Schedule.longest_wait(self) -> Size { @hits.size }

pub fn Schedule.chance(self, misses: Size) -> Chance {
  claim result.numerator == @hits[misses] and result.denominator == @total

  Fraction { numerator: @hits[misses], denominator: @total }
}
