// Follows a player through a list of stages, draw by draw. A draw that *wins* clears a stage. An
// ordinary item has one stage, and a protected table has one for each item that's still missing.
import big { Nat }
import ./catalog { DrawCounts }
import ./fraction { Chance, Fraction, Fractions, Positive, subtract }
import ./schedule { Schedule }
import ./spread { Chain, Move, Spread, leads_to }

// The chance that a draw wins, out of `total`, if it hits the pity table and if it misses.
pub data Rate { on_hit: Nat, on_miss: Nat, total: Positive }
  where on_hit.compare(total) <= 0 and on_miss.compare(total) <= 0

// Whether a draw that hits, or one that misses, has any chance of winning, or of losing.
pub spec fn Rate.allows(self, is_hit: Bool, is_win: Bool) -> Bool {
  wins = if is_hit { @on_hit.value() } else { @on_miss.value() }
  if is_win { wins > 0 } else { wins < @total.value() }
}

pub fn Rate.new(on_hit: Chance, on_miss: Chance) -> Rate {
  claim fraction.is_same(result.on_hit, result.total, on_hit)
  claim fraction.is_same(result.on_miss, result.total, on_miss)

  common = Fractions.of([on_hit.reduced(), on_miss.reduced()])
  Rate { on_hit: common.numerators[0], on_miss: common.numerators[1], total: common.denominator }
}

// Returns the rate of winning and then passing a test with this chance.
pub fn Rate.times(self, chance: Chance) -> Rate {
  claim every is_hit: Bool {
    result.allows(is_hit, true) == (@allows(is_hit, true) and chance.numerator.value() > 0)
      and result.allows(is_hit, false)
        == (@allows(is_hit, false) or chance.numerator.value() < chance.denominator.value())
  }

  Rate {
    on_hit: @on_hit.mul(chance.numerator),
    on_miss: @on_miss.mul(chance.numerator),
    total: @total.mul(chance.denominator),
  }
}

// Returns the chance that `whole` was multiplied by to make this rate.
pub fn Rate.share_of(self, whole: Rate) -> Chance {
  require @total == whole.total and @on_hit.mul(whole.on_miss) == @on_miss.mul(whole.on_hit)

  Fraction {
    numerator: @on_hit.add(@on_miss),
    denominator: whole.on_hit.add(whole.on_miss),
  }.reduced()
}

// The rates share their total, so that every draw has the same denominator.
pub type Stages = List<Rate> where it.size > 0 and it.all(rate => rate.total == it[0].total)

// The four ways that a draw can go, as weights.
pub data Outcomes { hit_win: Nat, hit_loss: Nat, miss_win: Nat, miss_loss: Nat }

pub fn outcomes(hit: Chance, rate: Rate) -> Outcomes {
  // They add up to exactly one.
  claim result.hit_win.value()
      + result.hit_loss.value()
      + result.miss_win.value()
      + result.miss_loss.value()
    == hit.denominator.value() * rate.total.value()

  // A draw that can't miss doesn't.
  claim if hit.is_one() {
    result.miss_win.value() == 0 and result.miss_loss.value() == 0
  }

  // Each way has a chance if both of its halves do.
  spec can_hit = hit.numerator.value() > 0
  spec can_miss = hit.numerator.value() < hit.denominator.value()
  claim (result.hit_win.value() > 0) == (can_hit and rate.allows(true, true))
  claim (result.hit_loss.value() > 0) == (can_hit and rate.allows(true, false))
  claim (result.miss_win.value() > 0) == (can_miss and rate.allows(false, true))
  claim (result.miss_loss.value() > 0) == (can_miss and rate.allows(false, false))

  miss = fraction.opposite(hit)
  Outcomes {
    hit_win: hit.numerator.mul(rate.on_hit),
    hit_loss: hit.numerator.mul(subtract(rate.total, rate.on_hit)),
    miss_win: miss.numerator.mul(rate.on_miss),
    miss_loss: miss.numerator.mul(subtract(rate.total, rate.on_miss)),
  }
}

// A player who has cleared every stage goes on drawing at the last one's rate.
fn rate_after(stages: Stages, cleared: Size) -> read Rate { stages[min(cleared, stages.size - 1)] }

// Whether the next draw can go this way, after this many stages cleared and misses in a row.
pub spec fn can_go(
  schedule: Schedule,
  stages: Stages,
  cleared: Int,
  misses: Int,
  turn: Turn,
) -> Bool {
  0 <= cleared <= stages.size
    and schedule.allows(misses, turn.is_hit)
    and stages[min(cleared, stages.size - 1)].allows(turn.is_hit, turn.is_win)
}

pub spec data Turn { is_hit: Bool, is_win: Bool }

pub spec fn Turn.cleared(self, before: Int, stages: Stages) -> Int {
  if @is_win { min(before + 1, stages.size) } else { before }
}

pub spec fn Turn.misses(self, before: Int) -> Int {
  if @is_hit { 0 } else { before + 1 }
}

// Whether some run of this many draws ends with these stages cleared and misses in a row.
pub spec fn can_reach(
  schedule: Schedule,
  stages: Stages,
  draws: Int,
  cleared: Int,
  misses: Int,
) -> Bool {
  decreases draws

  if draws <= 0 { return cleared == 0 and misses == 0 }
  any was_cleared in 0..=stages.size {
    any missed in 0..schedule.hits.size {
      any turn: Turn {
        can_reach(schedule, stages, draws - 1, was_cleared, missed)
          and can_go(schedule, stages, was_cleared, missed, turn)
          and cleared == turn.cleared(was_cleared, stages)
          and misses == turn.misses(missed)
      }
    }
  }
}

// The state `cleared * width + misses` stands for a number of stages cleared and of misses in a
// row.
spec fn state_of(schedule: Schedule, cleared: Int, misses: Int) -> Int {
  cleared * schedule.hits.size + misses
}

// Whether there's a move for every way that the next draw can go.
spec fn has_every_turn(
  moves: [Move],
  schedule: Schedule,
  stages: Stages,
  cleared: Int,
  misses: Int,
) -> Bool {
  every turn: Turn {
    if can_go(schedule, stages, cleared, misses, turn) {
      leads_to(moves, state_of(schedule, turn.cleared(cleared, stages), turn.misses(misses)))
    }
  }
}

spec fn is_complete(chain: Chain, schedule: Schedule, stages: Stages) -> Bool {
  chain.moves.size == state_of(schedule, stages.size + 1, 0) and every cleared in 0..=stages.size {
    every misses in 0..schedule.hits.size {
      chain.moves.get(state_of(schedule, cleared, misses)) is some(moves)
        and has_every_turn(moves, schedule, stages, cleared, misses)
    }
  }
}

fn moves_from(schedule: Schedule, stages: Stages, cleared: Size, misses: Size) -> List<Move> {
  claim result.sum(move => move.weight.value()) == schedule.total.value() * stages[0].total.value()
  claim has_every_turn(result, schedule, stages, cleared, misses)

  width = schedule.longest_wait()
  same = cleared * width
  next = min(cleared + 1, stages.size) * width
  ways = outcomes(schedule.chance(misses), rate_after(stages, cleared))
  var moves: List<Move> = [
    Move { to: next, weight: ways.hit_win },
    Move { to: same, weight: ways.hit_loss },
  ]

  if misses + 1 < width {
    moves.push(Move { to: next + misses + 1, weight: ways.miss_win })
    moves.push(Move { to: same + misses + 1, weight: ways.miss_loss })
  }

  moves
}

fn chain_of(schedule: Schedule, stages: Stages) -> Chain {
  claim is_complete(result, schedule, stages)

  width = schedule.longest_wait()
  var chain = Chain(schedule.total.mul(stages[0].total))
  for state in 0..(stages.size + 1) * width {
    invariant chain.moves.size == state
    invariant every done in 0..state {
      has_every_turn(chain.moves[done], schedule, stages, done / width, done % width)
    }

    chain.add_state(moves_from(schedule, stages, state / width, state % width))
  }

  prove every cleared in 0..=stages.size {
    every misses in 0..width {
      chain.moves.get(state_of(schedule, cleared, misses)) is some(moves)
        and has_every_turn(moves, schedule, stages, cleared, misses)
    }
  } by {
    state_is_numbered(schedule, stages, cleared, misses)
  }

  chain
}

proof fn state_is_numbered(schedule: Schedule, stages: Stages, cleared: Int, misses: Int) {
  require 0 <= cleared <= stages.size, 0 <= misses < schedule.hits.size

  spec state = state_of(schedule, cleared, misses)
  claim 0 <= state < state_of(schedule, stages.size + 1, 0)
  claim state / schedule.hits.size == cleared and state % schedule.hits.size == misses
}

// Whether every state that this many draws can reach has a chance above zero.
spec fn covers(states: Spread, schedule: Schedule, stages: Stages, draws: Int) -> Bool {
  states.weights.size == state_of(schedule, stages.size + 1, 0)
    and every cleared in 0..=stages.size {
      every misses in 0..schedule.hits.size {
        if can_reach(schedule, stages, draws, cleared, misses) {
          states.allows(state_of(schedule, cleared, misses))
        }
      }
    }
}

fn draw(states: Spread, chain: Chain, schedule: Schedule, stages: Stages, made: Size) -> Spread {
  proved require is_complete(chain, schedule, stages) and covers(states, schedule, stages, made)
  claim covers(result, schedule, stages, made + 1)

  next = states.after(chain)
  prove every cleared in 0..=stages.size {
    every misses in 0..schedule.hits.size {
      every turn: Turn {
        if can_reach(schedule, stages, made, cleared, misses)
            and can_go(schedule, stages, cleared, misses, turn) {
          next.allows(state_of(schedule, turn.cleared(cleared, stages), turn.misses(misses)))
        }
      }
    }
  }

  next
}

// How things stand at one draw.
pub data Progress {
  cleared: Fractions,   // For each stage, the chance that it's cleared by the end of this draw.
  clearing: Fractions,  // For each stage, the chance that this very draw clears it.
  extra_win: Chance,    // The chance that this draw wins after every stage was cleared.
}

// Whether these chances leave room for a run that ends with this many stages cleared: none of those
// stages is ruled out, and none of the others is certain.
pub spec fn Progress.allows_end(self, cleared: Int) -> Bool {
  every stage, weight in @cleared.numerators {
    if stage < cleared { weight.value() > 0 } else { weight.value() < @cleared.denominator.value() }
  }
}

// Whether they leave room for this draw to win, with this many stages cleared before it.
pub spec fn Progress.allows_win(self, cleared: Int) -> Bool {
  (@clearing.numerators.get(cleared) else @extra_win.numerator).value() > 0
}

// Whether they leave room for all that can happen in this many draws.
pub spec fn Progress.is_honest(self, schedule: Schedule, stages: Stages, draws: Int) -> Bool {
  @cleared.numerators.size == stages.size
    and @clearing.numerators.size == stages.size
    and (every weight in @cleared.numerators { weight.value() <= @cleared.denominator.value() })
    and (every cleared in 0..=stages.size {
      every misses in 0..schedule.hits.size {
        if can_reach(schedule, stages, draws, cleared, misses) { @allows_end(cleared) }
      }
    })
    and every cleared in 0..=stages.size {
      every misses in 0..schedule.hits.size {
        if can_reach(schedule, stages, draws - 1, cleared, misses)
            and can_win(schedule, stages, cleared, misses) {
          @allows_win(cleared)
        }
      }
    }
}

pub spec fn can_win(schedule: Schedule, stages: Stages, cleared: Int, misses: Int) -> Bool {
  can_go(schedule, stages, cleared, misses, Turn { is_hit: true, is_win: true })
    or can_go(schedule, stages, cleared, misses, Turn { is_hit: false, is_win: true })
}

// Returns the progress at each of these draws.
pub fn progress(schedule: Schedule, stages: Stages, draw_counts: DrawCounts) -> List<Progress> {
  proved require catalog.are_few_enough(draw_counts)
  claim result.size == draw_counts.size
  claim every at, draws in draw_counts { result[at].is_honest(schedule, stages, draws) }

  chain = chain_of(schedule, stages)
  var states = Spread.certain(0, chain.moves.size), made: Size = 0, found = List<Progress>()
  for at, draws in draw_counts {
    invariant covers(states, schedule, stages, made)
    invariant made == if at == 0 { 0 } else { draw_counts[at - 1] }
    invariant found.size == at

    // Each progress so far is for its own draw count.
    invariant every done in 0..at { found[done].is_honest(schedule, stages, draw_counts[done]) }

    while made < draws - 1 {
      states = draw(states, chain, schedule, stages, made)
      made += 1
    }

    next = draw(states, chain, schedule, stages, made)
    found.push(progress_between(states, next, schedule, stages))
    states = next
    made += 1
  }

  found
}

// `before` and `after` have the chance of each state on either side of one draw.
fn progress_between(before: Spread, after: Spread, schedule: Schedule, stages: Stages) -> Progress {
  claim every draws: Int {
    if covers(before, schedule, stages, draws - 1) and covers(after, schedule, stages, draws) {
      result.is_honest(schedule, stages, draws)
    }
  }

  wins = List.filled_by(stages.size + 1, cleared => next_win(schedule, stages, before, cleared))
  past = List.filled_by(stages.size, stage => weight_past(schedule, after, stage))
  Progress {
    cleared: Fractions { numerators: past, denominator: after.total },
    clearing: Fractions { numerators: wins[..stages.size], denominator: after.total },
    extra_win: Fraction { numerator: wins[stages.size], denominator: after.total },
  }
}

// Returns the weight of having cleared this stage.
fn weight_past(schedule: Schedule, states: Spread, stage: Size) -> Nat {
  claim result.value() <= states.total.value()
  claim every cleared: Size {
    every misses in 0..schedule.hits.size {
      if states.allows(state_of(schedule, cleared, misses)) {
        if stage < cleared { result.value() > 0 } else { result.value() < states.total.value() }
      }
    }
  }

  states.weight_from((stage + 1) * schedule.longest_wait())
}

// Returns the weight of having cleared this many stages and then winning the next draw.
fn next_win(schedule: Schedule, stages: Stages, states: Spread, cleared: Size) -> Nat {
  claim every misses in 0..schedule.hits.size {
    if states.allows(state_of(schedule, cleared, misses))
        and can_win(schedule, stages, cleared, misses) {
      result.value() > 0
    }
  }

  var weight = Nat.zero()
  for misses in 0..schedule.longest_wait() {
    invariant every done in 0..misses {
      if states.allows(state_of(schedule, cleared, done))
          and can_win(schedule, stages, cleared, done) {
        weight.value() > 0
      }
    }

    ways = outcomes(schedule.chance(misses), rate_after(stages, cleared))
    state = states.weights[cleared * schedule.longest_wait() + misses]
    weight = weight.add(state.mul(ways.hit_win.add(ways.miss_win)))
  }

  weight
}
