// How an exact figure is shown. Nothing is rounded anywhere else in the new calculation.
import big { Nat }
import unicode { Align }
import ./catalog { Places }
import ./fraction { Chance, Fraction }
import ./wording { Language, says_guaranteed, says_never }

// A *step* is the last displayed digit, so with two places 12.50 is 1250 steps.
pub type ShownChance =
  | impossible
  | almost_impossible  // It can happen, but would round to 0%.
  | percent(steps: Nat)
  | almost_certain  // It can fail, but would round to 100%.
  | guaranteed

pub fn steps_in_one(places: Places) -> Nat {
  claim result.value() == big.power(10, places)

  Nat.from_u64(10).pow(places)
}

pub fn steps_in_100(places: Places) -> Nat {
  claim result.value() == 100 * big.power(10, places)

  steps_in_one(places).mul(Nat.from_u64(100))
}

// Whether `steps` is the whole number nearest to `exact * scale`, with halves going up.
pub spec fn is_nearest(steps: Int, exact: Fraction, scale: Int) -> Bool {
  error = steps * exact.denominator.value() - exact.numerator.value() * scale
  -exact.denominator.value() < 2 * error <= exact.denominator.value()
}

pub fn rounded(exact: Fraction, scale: Nat) -> Nat {
  claim is_nearest(result.value(), exact, scale.value())

  division =
    exact.numerator.mul(scale).div_rem(exact.denominator) else panic("a denominator isn't zero")
  is_below_half = division.remainder.add(division.remainder).compare(exact.denominator) < 0
  if is_below_half { division.quotient } else { division.quotient.add(fraction.one()) }
}

pub fn show(chance: Chance, places: Places) -> ShownChance {
  // **No false promise.** It says guaranteed exactly when failure is impossible.
  claim (result is :guaranteed) == (chance.numerator.value() == chance.denominator.value())

  // **No hidden prize.** It says zero exactly when winning is impossible.
  claim (result is :impossible) == (chance.numerator.value() == 0)

  // A number is the nearest one, and is never 0% or 100%.
  claim if result is :percent(steps) {
    is_nearest(steps.value(), chance, 100 * big.power(10, places))
      and steps.value() != 0
      and steps.value() != 100 * big.power(10, places)
  }

  claim if result is :almost_impossible { is_nearest(0, chance, 100 * big.power(10, places)) }
  claim if result is :almost_certain {
    is_nearest(100 * big.power(10, places), chance, 100 * big.power(10, places))
  }

  if chance.is_zero() { return :impossible }
  if chance.is_one() { return :guaranteed }

  full = steps_in_100(places)
  steps = rounded(chance, full)
  if steps.is_zero() { return :almost_impossible }
  if steps.compare(full) == 0 { return :almost_certain }
  :percent(steps)
}

// Whether the text is this many steps, written as digits with `places` of them after a point.
pub spec fn spells(text: [u8], steps: Int, places: Int) -> Bool {
  point = if places <= 0 { text.size } else { text.size - places - 1 }
  if point < 1 or (places > 0 and text[point] != '.') { return false }
  digits = if places <= 0 { text } else { text[..point] + text[point + 1..] }
  (every digit in digits { '0' <= digit <= '9' }) and value_of_digits(digits, 10) == steps
}

pub spec fn spells_percent(text: [u8], steps: Int, places: Int) -> Bool {
  text.last() == '%' and spells(text[..text.size - 1], steps, places)
}

// Whether the text is a percentage with no digit but 0, and no `<` in front.
pub spec fn says_zero(text: [u8]) -> Bool {
  every byte in text { byte == '0' or byte == '.' or byte == '%' }
}

proof fn leading_zeros(count: Int, digits: [u8]) {
  claim value_of_digits(repeated_byte('0', count) + digits, 10) == value_of_digits(digits, 10)
}

pub fn decimal_text(steps: Nat, places: Places) -> Text {
  claim spells(result, steps.value(), places)

  digits = steps.decimal().pad_start(places + 1, '0')
  proof leading_zeros(places + 1 - decimal(steps.value()).char_count(), decimal(steps.value()))
  point = digits.size - places
  if places == 0 { digits } else { "{digits[..point]}.{digits[point..]}" }
}

pub fn percent_text(steps: Nat, places: Places) -> Text {
  claim spells_percent(result, steps.value(), places)
  claim says_zero(result) == (steps.value() == 0)

  "{decimal_text(steps, places)}%"
}

pub fn chance_text(chance: Chance, places: Places, language: Language = :en) -> Text {
  spec full = 100 * big.power(10, places)

  // **No false promise in print,** in either language.
  claim says_guaranteed(result) == (chance.numerator.value() == chance.denominator.value())
  claim not spells_percent(result, full, places)

  // **No hidden prize in print.**
  claim says_zero(result) == (chance.numerator.value() == 0)
  claim not says_never(result)

  // The digits are those of the figure that `show` chose.
  claim match show(chance, places) {
    :impossible => spells_percent(result, 0, places)
    :almost_impossible =>
      result.bytes.first() == '<' and spells_percent(result.bytes[1..], 1, places)
    :percent(steps) => spells_percent(result, steps.value(), places)
    :almost_certain =>
      result.bytes.first() == '>' and spells_percent(result.bytes[1..], full - 1, places)
    :guaranteed => says_guaranteed(result)
  }

  match show(chance, places) {
    :impossible => percent_text(Nat.zero(), places)
    :almost_impossible => "<{percent_text(fraction.one(), places)}"
    :percent(steps) => percent_text(steps, places)
    :almost_certain =>
      ">{percent_text(fraction.subtract(steps_in_100(places), fraction.one()), places)}"
    :guaranteed => language.say(:guaranteed)
  }
}

// `expected` is none for a prize that can't be won.
pub fn draws_text(expected: Fraction?, places: Places, language: Language = :en) -> Text {
  claim says_never(result) == (expected is none)
  claim not says_guaranteed(result)
  claim if expected is some(draws) {
    spells(result, rounded(draws, steps_in_one(places)).value(), places)
  }

  draws = expected else return language.say(:never_won)
  decimal_text(rounded(draws, steps_in_one(places)), places)
}

// Lines up a heading and its rows, with names on the left and figures to their right.
pub fn table_text(rows: [List<Text>]) -> Text {
  require not rows.is_empty()

  alignments = List.filled_by(rows[0].size, at => if at == 0 { Align.left } else { Align.right })
  unicode.format_table(rows, alignments)
}
