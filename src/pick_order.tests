import random
import tasks
import ./fraction { Fraction, ratio, whole }

fn chances(weight: u64, others: [u64]) -> List<Fraction> {
  found = position(Nat.from_u64(weight), others.map(other => Positive(Nat.from_u64(other))))
  List.filled_by(found.weights.size, at => found.chance(at).reduced())
}

expect chances(5, []) == [whole(1)]
expect chances(1, [2, 3]) == [ratio(1, 6), ratio(1, 4), ratio(7, 12)]
expect chances(7, List.filled(99, u64(7))) == List.filled(100, ratio(1, 100))

// Tries every order.
fn chance_of_position(weight: u64, others: [u64], at: Int) -> Fraction {
  total = weight + others.sum()
  if at == 0 { return ratio(weight, total) }

  var sum = whole(0)
  for first, other in others {
    var rest = copy others
    _ = rest.remove(first)
    sum = sum.plus(ratio(other, total).times(chance_of_position(weight, rest, at - 1))).reduced()
  }

  sum
}

type SmallWeight = u64 where 1 <= it <= 1000
type Few = List<SmallWeight> where it.size <= 5

test "an item's chance at each position agrees with trying every order" (
  weight: SmallWeight,
  few: Few,
) {
  others = few.map(other => u64(other))
  expect chances(weight, others)
    == List.filled_by(others.size + 1, at => chance_of_position(weight, others, at).reduced())
}

// The answer for twelve such items is twelve numbers of at most 16 KB, and the sets take under 1
// MB.
fn expect_to_fit_in_memory(weights: [u64]) {
  found = tasks.isolated(limits: tasks.Limits { memory: 4 << 20 }, () => {
    others = weights[1..].map(other => Positive(Nat.from_u64(other)))
    position(Nat.from_u64(weights[0]), others).weights.size
  })

  expect found == weights.size
}

test "large, different weights don't fill memory" {
  set_time_limit(120s)
  expect_to_fit_in_memory(List.filled_by(12, at => u64(10_000_000 + 7.pow(at + 9) % 990_000_001)))
}

type Bits = Int where 1 <= it <= 62

test "weights of any size don't fill memory" (seed: u64, bits: Bits) {
  set_time_limit(120s)
  var rng = random.new(seed)
  expect_to_fit_in_memory(List.filled_by(12, _ => u64(1 + rng.below(1 << bits))))
}
