import ./fraction { ratio }

fn nats(numbers: [u64]) -> List<Nat> { numbers.map(number => Nat.from_u64(number)) }

test "chances are put over one denominator" {
  spread = Spread.of([ratio(1, 2), ratio(1, 3), ratio(0, 1), ratio(1, 6)]) else panic("it's whole")
  expect spread.weights == nats([3, 2, 0, 1]) and spread.chance(1) == ratio(2, 6)
  values = Fractions.of([ratio(1, 1), ratio(3, 2), ratio(50, 1), ratio(0, 1)])
  expect spread.average(values) == ratio(12, 12)
}

test "chances that don't add up to one are refused" {
  expect Spread.of([]) is none
  expect Spread.of([ratio(1, 2), ratio(each(499_999_999, 500_000_001), 1_000_000_000)]) is none
}

test "two draws of a one-in-three prize" {
  var chain = Chain(Nat.from_u64(3))
  chain.add_state([Move { to: 0, weight: Nat.from_u64(2) }, Move { to: 1, weight: fraction.one() }])
  chain.add_state([Move { to: 1, weight: Nat.from_u64(3) }])
  expect Spread.certain(0, 2).after(chain).after(chain).chance(1) == ratio(5, 9)
}
