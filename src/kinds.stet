// Two sets of a table's items are of one *kind* if they have as many items and the same total
// weight. The work in pick_order grows with the number of kinds, so they're counted first.
import big { Nat }
import ./fraction { Positive }

// This is 10^30 + 57. No table's total is likely to be a multiple of it.
const prime: Positive = Nat.from_u64(10).pow(30).add(Nat.from_u64(57))

// Whether the sets of these items, the empty one too, are of more than `limit` kinds.
pub fn are_over(weights: [Positive], limit: Int) -> Bool {
  if 2.checked_pow(weights.size) is some(sets) and sets <= limit { return false }

  // Nested tables can give weights of thousands of digits, whose totals would take gigabytes. So
  // their remainders are tried first: those can only make the count too low.
  above_all = fraction.sum_of(weights).add(fraction.one())
  (above_all.compare(prime) > 0 and remainders_are_over(weights, prime, limit))
    or remainders_are_over(weights, above_all, limit)
}

// The same, if totals count as equal when they leave the same remainder. It stops at the first kind
// too many.
fn remainders_are_over(weights: [Positive], divisor: Positive, limit: Int) -> Bool {
  var kinds = Set<(Size, Nat)>()
  kinds.add((0, Nat.zero()))
  for weight, alike in weights.group_by(weight => weight) {
    step = (weight.div_rem(divisor) else panic("a divisor isn't zero")).remainder

    // Another item of the same weight can only extend the kinds that the last one made.
    var extended = 0
    for _ in alike {
      known = kinds.size
      for at in extended..known {
        (size, sum) = kinds.key_at(at)
        larger = sum.add(step)
        kinds.put((size + 1, larger.checked_sub(divisor) else larger))
        if kinds.size > limit { return true }
      }

      extended = known
    }
  }

  false
}
