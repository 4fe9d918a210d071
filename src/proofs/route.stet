// Every run that a player can have is one of the runs that the stages follow.
part of route

// Whether a draw at each stage can advance, or fail to, whenever the player's draw can.
spec fn stages_fit(target: Target, all: [Rate]) -> Bool {
  share = target.share
  share.numerator.value() > 0
    and all.size == target.others_missing + 1
    and every stage, rate in all {
      every roll: Roll {
        is_shared = target.is_owned
          and stage == target.others_missing
          and share.numerator.value() < share.denominator.value()
        rate.allows(roll, true) == target.rate.allows(roll, true)
          and rate.allows(roll, false) == (target.rate.allows(roll, false) or is_shared)
      }
    }
}

// A stage is cleared by each missing item, and by the prize itself.
spec fn cleared_by(target: Target, player: Player) -> Int {
  target.others_missing - player.others_missing + if player.has_won { 1 } else { 0 }
}

spec fn turn_of(target: Target, player: Player, draw: Draw) -> Turn {
  is_advance = match draw.gift {
    :the_prize => true
    :from_same_source => player.others_missing > 0 or not target.is_owned
    :from_elsewhere => false
  }

  Turn { roll: draw.roll, is_advance }
}

spec fn can_stand(target: Target, banner: Banner, player: Player) -> Bool {
  0 <= player.position < banner.featured_wait
    and 0 <= player.others_missing <= target.others_missing
    and if player.has_won { player.others_missing == 0 or not target.is_owned }
}

proof fn draw_is_a_turn(target: Target, banner: Banner, all: Stages, player: Player, draw: Draw) {
  require stages_fit(target, all),
    can_stand(target, banner, player),
    target.allows(banner, player, draw)
  claim can_go(
    banner,
    all,
    cleared_by(target, player),
    player.position,
    turn_of(target, player, draw),
  )
}

proof fn run_is_reached(target: Target, banner: Banner, all: Stages, run: [Draw]) {
  require stages_fit(target, all), target.is_possible(banner, run)

  spec player = target.player_after(banner, run)
  claim can_stand(target, banner, player)
  claim can_reach(banner, all, run.size, cleared_by(target, player), player.position)

  if run.last() is some(last) {
    earlier = run[..run.size - 1]
    before = target.player_after(banner, earlier)
    run_is_reached(target, banner, all, earlier)
    draw_is_a_turn(target, banner, all, before, last)

    // That turn leaves the stages just where the draw leaves the player.
    turn = turn_of(target, before, last)
    prove cleared_by(target, player) == turn.cleared(cleared_by(target, before), all)
      and player.position == banner.after(before.position, turn.roll)
  }
}

proof fn a_win_clears(target: Target, banner: Banner, all: Stages, run: [Draw]) {
  require stages_fit(target, all),
    target.is_possible(banner, run),
    target.player_after(banner, run).has_won
  claim every rate in all { can_clear(banner, rate) }

  earlier = run[..run.size - 1]
  if target.player_after(banner, earlier).has_won { a_win_clears(target, banner, all, earlier) }
}
