// A prize is *steady* if every draw gives it with one chance, whatever came before. Its figures
// need no stages.
import big
import ./banner { Banner }
import ./catalog { Draws }
import ./fraction { Chance, Fraction, impossible }
import ./target { Draw, Target }
import ./waiting { can_clear }

// Whether the chance leaves room for each draw of the run to go as it did.
spec fn allows(chance: Fraction, run: [Draw]) -> Bool {
  every draw in run {
    if draw.gift is :the_prize {
      chance.numerator.value() > 0
    } else {
      chance.numerator.value() < chance.denominator.value()
    }
  }
}

pub spec fn is_honest(chance: Fraction, banner: Banner, target: Target) -> Bool {
  every run: List<Draw> {
    if target.is_possible(banner, run) { allows(chance, run) }
  }
}

// Returns the prize's chance on every draw, if it's known to be steady.
pub fn chance_of(banner: Banner, target: Target) -> Chance? {
  claim if result is some(chance) { is_honest(chance, banner, target) }
  claim if result is none {
    target.share.numerator.value() > 0 and can_clear(banner, target.rate)
  }

  chance = if is_out_of_reach(banner, target) {
    impossible
  } else if is_under_no_rule(banner, target) {
    Fraction { numerator: target.rate.weights.featured, denominator: target.rate.total }
  } else {
    return none
  }

  prove every run: List<Draw> {
    if target.is_possible(banner, run) { allows(chance, run) }
  } by {
    each_draw_is_allowed(chance, banner, target, run)
  }

  chance
}

fn is_out_of_reach(banner: Banner, target: Target) -> Bool {
  target.share.is_zero() or not can_clear(banner, target.rate)
}

// With a wait of one draw, every roll is featured. A source of one item has no duplicates to avoid.
fn is_under_no_rule(banner: Banner, target: Target) -> Bool {
  banner.featured_wait == 1 and target.share.is_one() and target.others_missing == 0
}

proof fn each_draw_is_allowed(chance: Fraction, banner: Banner, target: Target, run: [Draw]) {
  require target.is_possible(banner, run)
  require if is_out_of_reach(banner, target) {
    chance.is_zero()
  } else {
    is_under_no_rule(banner, target)
      and chance.numerator == target.rate.weights.featured
      and chance.denominator == target.rate.total
  }

  claim allows(chance, run)

  if run.size > 0 {
    each_draw_is_allowed(chance, banner, target, run[..run.size - 1])
  }
}

// Returns the chance of winning at least once in this many draws.
pub fn within(chance: Chance, draws: Draws) -> Chance {
  proved require draws <= 100_000
  claim every banner: Banner {
    every target: Target {
      if is_honest(chance, banner, target) { target.is_honest_within(banner, draws, result) }
    }
  }

  miss = fraction.opposite(chance)
  proof powers_keep_order(miss.numerator.value(), miss.denominator.value(), draws)
  fraction.opposite(Fraction {
    numerator: miss.numerator.pow(draws),
    denominator: miss.denominator.pow(draws),
  })
}

proof fn powers_keep_order(low: Int, high: Int, exponent: Int) {
  require exponent >= 1
  decreases exponent
  claim if 0 <= low < high { 0 <= big.power(low, exponent) < big.power(high, exponent) }

  if exponent > 1 { powers_keep_order(low, high, exponent - 1) }
}

// Returns none if the prize can't be won.
pub fn expected_draws(chance: Chance) -> Fraction? {
  if chance.is_zero() { none } else { fraction.certain.divided_by(chance) }
}
