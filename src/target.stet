// The game as it looks to a player who wants one prize. A *run* is a series of draws, and it *wins*
// if one of them gives that prize. This says only which runs can happen, and works out no chance.
// The claims on the exact odds are about these runs.
import ./banner { Banner, Roll }
import ./fraction { Chance, Fraction }
import ./stages { Rate }

// A prize, and how it stands before the first draw.
pub data Target {
  rate: Rate,     // the chance that a draw comes from the prize's source
  share: Chance,  // its share of that source, by the listed weights
  is_owned: Bool,
  others_missing: Size,  // how many of the source's other items can be won, and aren't owned
}

// Whether every draw from its source gives it, as with the prize of an "Any from" row.
pub spec fn Target.is_whole_source(self) -> Bool {
  @share.numerator.value() == @share.denominator.value() and not @is_owned and @others_missing == 0
}

// Whether it's the prize of the pity table's row, which every hit gives and no miss does. A banner
// that can't have a loss gives a loss no chance, as Rate.in_banner explains.
pub spec fn Target.is_any_hit(self, banner: Banner) -> Bool {
  @is_whole_source()
    and @rate.weights.featured.value() == @rate.total.value()
    and @rate.weights.loss.value()
      == (if banner.toss.weights.size > 1 { @rate.total.value() } else { 0 })
    and @rate.weights.miss.value() == 0
}

// Whether it's the prize of the featured table's row, which just the featured hits give.
pub spec fn Target.is_any_featured(self) -> Bool {
  @is_whole_source()
    and @rate.weights.featured.value() == @rate.total.value()
    and @rate.weights.loss.value() == 0
    and @rate.weights.miss.value() == 0
}

pub spec type Gift = the_prize | from_same_source | from_elsewhere
pub spec data Draw { roll: Roll, gift: Gift }
pub spec data Player { position: Int, has_won: Bool, others_missing: Int }

pub spec fn Target.player_after(self, banner: Banner, run: [Draw]) -> Player {
  claim 0 <= result.others_missing <= @others_missing
  claim result.has_won == any draw in run { draw.gift is :the_prize }

  last = run.last()
    else return Player { position: banner.start, has_won: false, others_missing: @others_missing }
  player = @player_after(banner, run[..run.size - 1])
  Player {
    position: banner.after(player.position, last.roll),
    has_won: player.has_won or last.gift is :the_prize,
    others_missing: max(
      player.others_missing - if last.gift is :from_same_source { 1 } else { 0 },
      0,
    ),
  }
}

// Whether the player's next draw can go this way. A source gives nothing that's owned until it has
// nothing else to give.
pub spec fn Target.allows(self, banner: Banner, player: Player, draw: Draw) -> Bool {
  is_missing = @share.numerator.value() > 0 and not @is_owned and not player.has_won
  owns_all = not is_missing and player.others_missing == 0
  banner.allows(player.position, draw.roll)
    and @rate.allows(draw.roll, draw.gift is not :from_elsewhere)
    and match draw.gift {
      :the_prize => is_missing or (owns_all and @share.numerator.value() > 0)
      :from_same_source => player.others_missing > 0
        or (owns_all and @share.numerator.value() < @share.denominator.value())
      :from_elsewhere => true
    }
}

pub spec fn Target.is_possible(self, banner: Banner, run: [Draw]) -> Bool {
  last = run.last() else return true
  earlier = run[..run.size - 1]
  @is_possible(banner, earlier) and @allows(banner, @player_after(banner, earlier), last)
}

// A claim about every possible run would say nothing if there were none.
pub proof fn a_player_can_always_draw(target: Target, banner: Banner, run: [Draw]) {
  require target.is_possible(banner, run)
  claim any draw: Draw { target.is_possible(banner, run + [draw]) }

  player = target.player_after(banner, run)
  roll: Roll = if banner.allows(player.position, :miss) {
    :miss
  } else if banner.allows(player.position, :loss) {
    :loss
  } else {
    :featured
  }

  gift: Gift = if target.rate.allows(roll, false) {
    :from_elsewhere
  } else if target.allows(banner, player, Draw { roll, gift: :the_prize }) {
    :the_prize
  } else {
    :from_same_source
  }

  prove target.is_possible(banner, run + [Draw { roll, gift }])
}

// Whether some run of this many draws wins the prize, or with `has_won` false, fails to.
pub spec fn Target.can_end(self, banner: Banner, draws: Int, has_won: Bool) -> Bool {
  any run: List<Draw> {
    run.size == draws
      and @is_possible(banner, run)
      and @player_after(banner, run).has_won == has_won
  }
}

// Whether this is an honest chance of winning the prize within so many draws.
pub spec fn Target.is_honest_within(self, banner: Banner, draws: Int, chance: Fraction) -> Bool {
  (if @can_end(banner, draws, true) { chance.numerator.value() > 0 })
    and if @can_end(banner, draws, false) { chance.numerator.value() < chance.denominator.value() }
}

// Whether the draw with this number can give the prize.
pub spec fn Target.can_come_on(self, banner: Banner, draws: Int) -> Bool {
  any run: List<Draw> {
    run.size == draws
      and @is_possible(banner, run)
      and run.last() is some(last)
      and last.gift is :the_prize
  }
}

// Whether any run can, however long.
pub spec fn Target.can_be_won(self, banner: Banner) -> Bool {
  any run: List<Draw> {
    @is_possible(banner, run) and @player_after(banner, run).has_won
  }
}

// **Nobody waits longer.** In any run, from any start, a stretch of draws with no featured prize is
// shorter than the featured wait.
pub proof fn nobody_waits_longer(target: Target, banner: Banner, run: [Draw], since: Int) {
  require target.is_possible(banner, run),
    0 <= since <= run.size,
    every at in since..run.size { run[at].roll is not :featured }
  claim run.size - since <= target.player_after(banner, run).position < banner.featured_wait

  if run.size > 0 {
    nobody_waits_longer(target, banner, run[..run.size - 1], min(since, run.size - 1))
  }
}

// The prize of the featured table's row comes within what the start has left of that wait.
pub proof fn the_wait_is_enough(target: Target, banner: Banner, run: [Draw]) {
  require target.is_any_featured(), target.is_possible(banner, run)

  spec player = target.player_after(banner, run)
  claim player.has_won or banner.start + run.size <= player.position < banner.featured_wait

  if run.size > 0 { the_wait_is_enough(target, banner, run[..run.size - 1]) }
}

// The run of a player who starts from zero, misses whenever they can, and loses every toss.
spec fn unluckiest_run(banner: Banner, draws: Int) -> [Draw] {
  decreases draws

  if draws <= 0 { return [] }
  roll: Roll = if banner.allows(draws - 1, :miss) { :miss } else { :loss }
  unluckiest_run(banner, draws - 1) + [Draw { roll, gift: :from_elsewhere }]
}

// **No shorter wait could be promised.** From zero, any fewer draws can fail to give a featured
// prize.
pub proof fn no_wait_is_shorter(target: Target, banner: Banner, draws: Int) {
  require target.is_any_featured(), banner.start == 0, 0 <= draws < banner.featured_wait
  decreases draws

  spec run = unluckiest_run(banner, draws)
  spec player = target.player_after(banner, run)
  claim run.size == draws and target.is_possible(banner, run)
  claim not player.has_won and player.position == draws

  if draws > 0 { no_wait_is_shorter(target, banner, draws - 1) }
}
