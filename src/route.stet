// Turns the wait for one prize into stages, and the progress through them back into its chances.
part proofs/route

import ./banner { Banner, Roll }
import ./fraction { Chance, Fraction, Fractions, Positive, certain }
import ./pick_order
import ./spread { Spread }
import ./stages { Progress, Rate, Stages, Turn, can_go, can_reach }
import ./target { Draw, Player, Target }
import ./waiting { can_clear }

// How a prize is won. It first comes as one of `stages` is cleared, and `first_at` has the chance
// of each. After the last stage, an advance gives it with the chance `again`.
pub type Route {
  pub readonly target: Target,
  pub readonly stages: Stages,
  first_at: Spread,
  again: Chance,
}
  claim @first_at.weights.size == @stages.size and @first_at.allows(@stages.size - 1)
  claim @again.numerator.value() > 0
  claim stages_fit(@target, @stages)
  claim if not @target.is_owned {
    every stage in 0..@stages.size { @first_at.allows(stage) }
  }

// `missing` has the weights of the source's items that the player can win and doesn't own.
pub fn Route.to(target: Target, missing: [Positive]) -> Route {
  require not target.share.is_zero()
  proved require missing.size == target.others_missing + if target.is_owned { 0 } else { 1 }
  claim result.target == target

  Target { rate, share, .. } = target
  if target.is_owned {
    // It can't come until every missing item has. Those stages are put over the last one's total.
    unchanged = Fraction { numerator: share.denominator, denominator: share.denominator }
    all = List.filled(missing.size, rate.times(unchanged)) + [rate.times(share)]
    return Route {
      target,
      stages: all,
      first_at: Spread.certain(missing.size, all.size),
      again: certain,
    }
  }

  var others = copy missing
  weight = others.remove(others.find(share.numerator) else panic("the item is missing"))
  Route {
    target,
    stages: List.filled(missing.size, rate),
    first_at: pick_order.position(weight, others),
    again: share,
  }
}

// Returns the chance of having won the prize by the draw that this progress is for.
pub fn Route.within(self, progress: Progress) -> Chance {
  claim every banner: Banner {
    every draws: Int {
      if progress.is_honest(banner, @stages, draws) {
        @target.is_honest_within(banner, draws, result)
      }
    }
  }

  chance = @first_at.average(progress.cleared)
  prove every banner: Banner {
    every run: List<Draw> {
      if progress.is_honest(banner, @stages, run.size) and @target.is_possible(banner, run) {
        if @target.player_after(banner, run).has_won {
          chance.numerator.value() > 0
        } else {
          chance.numerator.value() < chance.denominator.value()
        }
      }
    }
  } by {
    run_is_reached(@target, banner, @stages, run)
  }

  chance
}

// Returns the chance that this very draw gives the prize.
pub fn Route.on_draw(self, progress: Progress) -> Fraction {
  claim every banner: Banner {
    every draws: Int {
      if progress.is_honest(banner, @stages, draws) and @target.can_come_on(banner, draws) {
        result.numerator.value() > 0
      }
    }
  }

  chance = @first_at.average(progress.clearing).plus(progress.extra_advance.times(@again))
  prove every banner: Banner {
    every run: List<Draw> {
      if progress.is_honest(banner, @stages, run.size)
          and @target.is_possible(banner, run)
          and run.last() is some(last)
          and last.gift is :the_prize {
        chance.numerator.value() > 0
      }
    }
  } by {
    run_is_reached(@target, banner, @stages, run[..run.size - 1])
    draw_is_a_turn(
      @target,
      banner,
      @stages,
      @target.player_after(banner, run[..run.size - 1]),
      run[run.size - 1],
    )
  }

  chance
}

// `until_cleared` has the expected draws for each stage, or is none if one can't be cleared.
pub fn Route.expected_draws(self, until_cleared: Fractions?) -> Fraction? {
  claim every banner: Banner {
    if @target.can_be_won(banner)
        and (until_cleared is not none) == every rate in @stages { can_clear(banner, rate) } {
      result is not none
    }
  }

  prove every banner: Banner {
    every run: List<Draw> {
      if @target.is_possible(banner, run) and @target.player_after(banner, run).has_won {
        every rate in @stages { can_clear(banner, rate) }
      }
    }
  } by {
    a_win_clears(@target, banner, @stages, run)
  }

  until_cleared.map(draws => @first_at.average(draws))
}
