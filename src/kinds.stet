// Two sets of a table's items are of one *kind* if they have as many items and the same total
// weight. The work in pick_order grows with the number of kinds, so they're counted first.
import big { Nat }
import ./fraction { Positive }

// This is 10^30 + 57. No table's total is likely to be a multiple of it.
const prime: Positive = Nat.from_u64(10).pow(30).add(Nat.from_u64(57))

// Many boxes may protect one table, so the weights that have passed aren't counted again.
pub type Limit { most: Int, passed: Set<List<(Positive, Int)>> }

pub fn Limit.new(most: Int) -> Limit { Limit { most, passed: Set() } }

// Whether the sets of these items, the empty one too, are of too many kinds.
pub fn Limit.is_broken_by(edit self, weights: [Positive]) -> Bool {
  var counts = Counts()
  for weight in weights { counts.increment(weight) }
  if not choices_are_over(counts, @most) { return false }

  tally = counts.map((weight, count) => (weight, count))
  if @passed.has(tally) { return false }
  if are_over(weights, counts, @most) { return true }
  @passed.add(tally)
  false
}

fn are_over(weights: [Positive], counts: Counts, limit: Int) -> Bool {
  above_all = fraction.sum_of(weights).add(fraction.one())
  if Nat.from_u64(u64(weights.size + 1)).mul(above_all).bit_length() <= 127 {
    return short_sums_are_over(counts, above_all, limit)
  }

  // Nested tables can give weights of thousands of digits, whose totals would take gigabytes. So
  // their remainders are tried first: those can only make the count too low.
  remainders_are_over(counts, prime, limit) or remainders_are_over(counts, above_all, limit)
}

// How many items have each weight.
type Counts = Map<Positive, Int>

// Sets that have as many items of each weight are of one kind, so this count can only be too high.
fn choices_are_over(counts: Counts, limit: Int) -> Bool {
  var choices = 1
  for _, count in counts { choices = choices.checked_mul(count + 1) else return true }

  choices > limit
}

// Neighboring numbers, from `first` up to but not including `end`.
data Span { first: i128, end: i128 }

// Adding `above_all` to every weight makes each kind one number, which has to fit in an i128. Many
// different weights only stay within the limit if their totals are close, so those are kept as
// spans.
fn short_sums_are_over(counts: Counts, above_all: Nat, limit: Int) -> Bool {
  // Taking the same from every weight, or dividing them all, keeps each set's kind.
  weights = counts.keys().sorted_by(weight => short(weight))
  var common = Nat.zero()
  for weight in weights { common = common.gcd(fraction.subtract(weight, weights[0])) }

  var kinds: List<Span> = [Span { first: 0, end: 1 }]
  for weight in weights {
    extra = if weight == weights[0] {
      0
    } else {
      (short(weight) - short(weights[0])) / short(common)
    }

    // Batches of 1, 2, 4 and so on can make up any number of the items.
    var left = counts[weight], batch = 1
    while left > 0 {
      kinds = with_and_without(kinds, (short(above_all) + extra) * min(batch, left))
      if kinds.sum(span => span.end - span.first) > limit { return true }
      left -= min(batch, left)
      batch *= 2
    }
  }

  false
}

fn short(number: Nat) -> i128 { number.to_integer().to_i128() else panic("it fits") }

// Returns each sum, and each sum plus `step`. Spans are in rising order, and don't touch.
fn with_and_without(sums: [Span], step: i128) -> List<Span> {
  var merged = List<Span>(), next = 0
  merged.reserve(2 * sums.size)
  for span in sums {
    while next < sums.size and sums[next].first <= span.first + step {
      add_span(edit merged, sums[next])
      next += 1
    }

    add_span(edit merged, Span { first: span.first + step, end: span.end + step })
  }

  merged
}

fn add_span(edit spans: List<Span>, span: Span) {
  if edit spans.last() is some(last) and span.first <= last.end {
    last.end = max(last.end, span.end)
  } else {
    spans.push(span)
  }
}

// Whether there are too many kinds, if totals count as equal when they leave the same remainder. It
// stops at the first kind too many.
fn remainders_are_over(counts: Counts, divisor: Positive, limit: Int) -> Bool {
  var kinds = Set<(Size, Nat)>()
  kinds.add((0, Nat.zero()))
  for weight, count in counts {
    step = (weight.div_rem(divisor) else panic("a divisor isn't zero")).remainder

    // Another item of the same weight can only extend the kinds that the last one made.
    var extended = 0
    for _ in 0..count {
      known = kinds.size
      for at in extended..known {
        (size, sum) = kinds.key_at(at)
        larger = sum.add(step)
        kinds.put((size + 1, larger.checked_sub(divisor) else larger))
        if kinds.size > limit { return true }
      }

      extended = known
    }
  }

  false
}
