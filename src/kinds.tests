import tasks

fn positive(weights: [Int]) -> List<Positive> {
  weights.map(weight => Positive(Nat.from_u64(u64(weight))))
}

// Tries every set.
fn plain_count(weights: [Int]) -> Int {
  var seen = Set<(Int, Int)>()
  for members in 0..1 << weights.size {
    var size = 0, sum = 0
    for at, weight in weights {
      if ((members >> at) & 1) == 1 {
        size += 1
        sum += weight
      }
    }

    seen.add((size, sum))
  }

  seen.size
}

fn breaks(weights: [Positive], most: Int) -> Bool {
  var limit = Limit(most)
  limit.is_broken_by(weights)
}

fn expect_kinds(weights: [Positive], count: Int) {
  expect not breaks(weights, count)
  expect count == 1 or breaks(weights, count - 1)
}

type SmallWeight = Int where 1 <= it <= 12
type Few = List<SmallWeight> where it.size <= 10

test "the count of kinds agrees with trying every set" (few: Few) {
  weights = few.map(weight => Int(weight))
  expect_kinds(positive(weights), plain_count(weights))
}

test "a table's answer doesn't depend on the tables before it" (tables: List<Few>, most: u8) {
  var limit = Limit(Int(most) + 1)
  for few in tables + tables {
    weights = few.map(weight => Int(weight))
    expect limit.is_broken_by(positive(weights)) == (plain_count(weights) > Int(most) + 1)
  }
}

test "many items of one weight are counted in one pass" {
  expect_kinds(positive(List.filled(100_000, 7)), 100_001)
}

type Digits = Int where 0 <= it <= 10_000

// Nested tables are put over one denominator, so each that's added makes every weight longer.
test "counting takes little memory, however long the weights are" (digits: Digits) {
  unit = Nat.from_u64(10).pow(digits)
  weights = List.filled_by(20, at => Positive(unit.shl(at)))
  expect tasks.isolated(limits: tasks.Limits { memory: 4 << 20 }, () => breaks(weights, 10_000))
}

// Scaling every weight, or adding the same to each, keeps each set's kind.
test "long weights are counted exactly, even if their remainders are alike" (few: Few) {
  weights = few.map(weight => Int(weight))
  (scale, added) = each(
    (prime, Nat.zero()),
    (prime, Nat.from_u64(5)),
    (fraction.one(), fraction.subtract(prime, Nat.from_u64(5))),
    (Positive(Nat.from_u64(7).pow(100)), Nat.zero()),
  )

  long = positive(weights).map(weight => Positive(weight.mul(scale).add(added)))
  expect_kinds(long, plain_count(weights))
}

type Shift = Int where 110 <= it <= 130

test "weights are counted exactly if their totals only just fit in an i128, or only just don't" (
  few: Few,
  shift: Shift,
) {
  weights = few.map(weight => Int(weight))
  expect_kinds(positive(weights).map(weight => Positive(weight.shl(shift))), plain_count(weights))
}

type Copies = Int where 1 <= it <= 40

test "any number of items may share a weight" (ones: Copies, twos: Copies) {
  // Each set has some number of both, and its size and its total say which.
  weights = List.filled(ones, 1) + List.filled(twos, 2)
  counts = Counts.of_pairs([(positive([1])[0], ones), (positive([2])[0], twos)])
  above_all = Nat.from_u64(u64(weights.sum() + 1))
  expect short_sums_are_over(counts, above_all, (ones + 1) * (twos + 1) - 1)
  expect not short_sums_are_over(counts, above_all, (ones + 1) * (twos + 1))
}
