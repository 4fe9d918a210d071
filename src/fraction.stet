// Exact fractions that are 0 or more. They aren't kept in lowest terms, since a chance over many
// draws has thousands of digits, and reducing it would cost more than working it out.
import big { Nat }

pub type Positive = Nat where not it.is_zero()

pub data Fraction { numerator: Nat, denominator: Positive }

pub type Chance = Fraction where it.numerator.compare(it.denominator) <= 0

pub fn one() -> Positive {
  claim result.value() == 1

  Nat.from_u64(1)
}

pub fn whole(number: u64) -> Fraction {
  claim result.numerator.value() == number and result.denominator.value() == 1

  Fraction { numerator: Nat.from_u64(number), denominator: one() }
}

pub const impossible: Chance = whole(0)
pub const certain: Chance = whole(1)

pub fn ratio(numerator: u64, denominator: u64) -> Fraction {
  require denominator > 0
  claim result.numerator.value() == numerator and result.denominator.value() == denominator

  Fraction { numerator: Nat.from_u64(numerator), denominator: Nat.from_u64(denominator) }
}

pub fn Fraction.is_zero(self) -> Bool { @numerator.is_zero() }

pub fn Fraction.is_one(self) -> Bool { @numerator.compare(@denominator) == 0 }

pub fn Fraction.plus(self, other: Fraction) -> Fraction {
  Fraction {
    numerator: @numerator.mul(other.denominator).add(other.numerator.mul(@denominator)),
    denominator: @denominator.mul(other.denominator),
  }
}

pub fn Fraction.times(self, other: Fraction) -> Fraction {
  Fraction {
    numerator: @numerator.mul(other.numerator),
    denominator: @denominator.mul(other.denominator),
  }
}

pub fn Fraction.divided_by(self, other: Fraction) -> Fraction {
  require not other.is_zero()

  @times(Fraction { numerator: other.denominator, denominator: other.numerator })
}

pub fn Fraction.reduced(self) -> Fraction {
  claim is_same(result.numerator, result.denominator, self)

  common = @numerator.gcd(@denominator)
  Fraction {
    numerator: divide_exactly(@numerator, common),
    denominator: divide_exactly(@denominator, common),
  }
}

// Returns the chance that it doesn't happen.
pub fn opposite(chance: Chance) -> Chance {
  claim result.denominator == chance.denominator
  claim result.numerator.value() + chance.numerator.value() == chance.denominator.value()

  Fraction { ..chance, numerator: subtract(chance.denominator, chance.numerator) }
}

// The caller knows that `part` isn't the larger.
pub fn subtract(total: Nat, part: Nat) -> Nat {
  claim result.value() == total.value() - part.value()

  total.checked_sub(part) else panic("a part is at most its total")
}

// The caller knows that there's no remainder.
pub fn divide_exactly(number: Nat, divisor: Nat) -> Nat {
  claim result.value() * divisor.value() == number.value()

  division = number.div_rem(divisor) else panic("a divisor isn't zero")
  if not division.remainder.is_zero() { panic("the division is exact") }
  division.quotient
}

// Returns the least number that all of these divide.
pub fn common_multiple(numbers: [Nat]) -> Positive {
  var multiple: Nat = one()
  for number in numbers {
    multiple = multiple.mul(divide_exactly(number, multiple.gcd(number)))
  }

  multiple
}

// Several fractions with one denominator.
pub data Fractions { numerators: List<Nat>, denominator: Positive }

pub spec fn is_same(numerator: Nat, denominator: Nat, other: Fraction) -> Bool {
  numerator.value() * other.denominator.value() == other.numerator.value() * denominator.value()
}

pub fn Fractions.of(values: [Fraction]) -> Fractions {
  claim result.numerators.size == values.size
  claim every at, value in values { is_same(result.numerators[at], result.denominator, value) }

  denominator = common_multiple(values.map(value => value.denominator))
  var numerators = List<Nat>()
  for done, value in values {
    invariant numerators.size == done
    invariant every at in 0..done { is_same(numerators[at], denominator, values[at]) }

    numerators.push(value.numerator.mul(divide_exactly(denominator, value.denominator)))
  }

  Fractions { numerators, denominator }
}

pub fn Fractions.reduced(self) -> Fractions {
  var common: Nat = copy @denominator
  for numerator in @numerators { common = common.gcd(numerator) }
  Fractions {
    numerators: @numerators.map(numerator => divide_exactly(numerator, common)),
    denominator: divide_exactly(@denominator, common),
  }
}

pub fn sum_of(numbers: [Nat]) -> Nat {
  claim result.value() == numbers.sum(number => number.value())

  var sum = Nat.zero()
  for number in numbers { sum = sum.add(number) }

  sum
}
