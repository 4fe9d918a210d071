// Every run that a player can have is one of the runs that the stages follow.
part of route

// Whether each stage can be won and lost whenever the player's draw can.
spec fn stages_fit(target: Target, all: [Rate]) -> Bool {
  share = target.share
  if share.numerator.value() == 0 {
    return all.size == 1 and all[0].allows(true, false) and all[0].allows(false, false)
  }

  all.size == target.others_missing + 1 and every stage, rate in all {
    every is_hit: Bool {
      is_shared = target.is_owned
        and stage == target.others_missing
        and share.numerator.value() < share.denominator.value()
      rate.allows(is_hit, true) == target.rate.allows(is_hit, true)
        and rate.allows(is_hit, false) == (target.rate.allows(is_hit, false) or is_shared)
    }
  }
}

// A stage is cleared by each missing item, and by the prize itself.
spec fn cleared_by(target: Target, player: Player) -> Int {
  if target.share.numerator.value() == 0 { return 0 }
  target.others_missing - player.others_missing + if player.has_won { 1 } else { 0 }
}

spec fn turn_of(target: Target, player: Player, draw: Draw) -> Turn {
  is_win = match draw.gift {
    :the_prize => true
    :from_same_source =>
      target.share.numerator.value() > 0 and (player.others_missing > 0 or not target.is_owned)
    :from_elsewhere => false
  }

  Turn { is_hit: draw.is_hit, is_win }
}

spec fn can_stand(target: Target, schedule: Schedule, player: Player) -> Bool {
  0 <= player.misses < schedule.hits.size
    and 0 <= player.others_missing <= target.others_missing
    and if player.has_won {
      target.share.numerator.value() > 0 and (player.others_missing == 0 or not target.is_owned)
    }
}

proof fn draw_is_a_turn(
  target: Target,
  schedule: Schedule,
  all: Stages,
  player: Player,
  draw: Draw,
) {
  require stages_fit(target, all),
    can_stand(target, schedule, player),
    target.allows(schedule, player, draw)
  claim can_go(
    schedule,
    all,
    cleared_by(target, player),
    player.misses,
    turn_of(target, player, draw),
  )
}

proof fn run_is_reached(target: Target, schedule: Schedule, all: Stages, run: [Draw]) {
  require stages_fit(target, all), target.is_possible(schedule, run)

  spec player = target.player_after(run)
  claim can_stand(target, schedule, player)
  claim can_reach(schedule, all, run.size, cleared_by(target, player), player.misses)

  if run.last() is some(last) {
    earlier = run[..run.size - 1]
    before = target.player_after(earlier)
    run_is_reached(target, schedule, all, earlier)
    draw_is_a_turn(target, schedule, all, before, last)

    // That turn leaves the stages just where the draw leaves the player.
    turn = turn_of(target, before, last)
    prove cleared_by(target, player) == turn.cleared(cleared_by(target, before), all)
      and player.misses == turn.misses(before.misses)
  }
}

proof fn a_win_clears(target: Target, schedule: Schedule, all: Stages, run: [Draw]) {
  require stages_fit(target, all),
    target.is_possible(schedule, run),
    target.player_after(run).has_won
  claim every rate in all { can_clear(schedule, rate) }

  earlier = run[..run.size - 1]
  if target.player_after(earlier).has_won { a_win_clears(target, schedule, all, earlier) }
}
