// One row of a box's exact odds: an item, or anything from the pity table or the featured table.
import ./banner { Banner }
import ./catalog { Draws }
import ./fraction { Chance, Fraction }
import ./target { Target }

// `within` has the chance of winning it at least once, for each of the box's draw counts.
// `expected_draws` is none if it can't be won.
pub data Prize { name: Text, target: Target, within: List<Chance>, expected_draws: Fraction? }

// **No false promise, and no hidden prize.** A chance is one only if no run of that many draws can
// fail, and zero only if none can win. A prize that some run wins has its expected draws.
pub spec fn Prize.is_honest(self, banner: Banner, draw_counts: [Draws]) -> Bool {
  @within.size == draw_counts.size
    and (every at, draws in draw_counts { @target.is_honest_within(banner, draws, @within[at]) })
    and if @target.can_be_won(banner) { @expected_draws is not none }
}
