// Follows a player through a list of stages, draw by draw. An ordinary item has one stage, and a
// protected table has one for each item that's still missing. A draw that comes at its stage's rate
// is an *advance*, and clears that stage if one is left. Which advance wins a prize is up to
// route.stet.
import big { Nat }
import ./banner { Banner, ByRoll, Roll }
import ./catalog { DrawCounts }
import ./fraction { Chance, Fraction, Fractions, Positive, impossible, subtract }
import ./spread { Chain, Move, Spread, leads_to }

// The chance that a draw advances, out of `total`, for each way that it can roll.
pub data Rate { weights: ByRoll, total: Positive }
  where weights.featured.compare(total) <= 0
    and weights.loss.compare(total) <= 0
    and weights.miss.compare(total) <= 0

// Whether a draw with this roll has any chance of advancing, or of not advancing.
pub spec fn Rate.allows(self, roll: Roll, is_advance: Bool) -> Bool {
  weights = @weights.on(roll).value()
  if is_advance { weights > 0 } else { weights < @total.value() }
}

pub fn Rate.new(on_featured: Chance, on_loss: Chance, on_miss: Chance) -> Rate {
  claim fraction.is_same(result.weights.featured, result.total, on_featured)
  claim fraction.is_same(result.weights.loss, result.total, on_loss)
  claim fraction.is_same(result.weights.miss, result.total, on_miss)

  Fractions { numerators, denominator } =
    Fractions.of([on_featured.reduced(), on_loss.reduced(), on_miss.reduced()])
  Rate {
    weights: ByRoll { featured: numerators[0], loss: numerators[1], miss: numerators[2] },
    total: denominator,
  }
}

// Gives no chance on a roll that this banner can't have. Prizes that come on the same draws then
// have equal rates, and so share a timeline.
pub fn Rate.in_banner(
  banner: Banner,
  on_featured: Chance,
  on_loss: Chance,
  on_miss: Chance,
) -> Rate {
  Rate(
    on_featured,
    if banner.can_lose() { on_loss } else { impossible },
    if banner.can_miss() { on_miss } else { impossible },
  )
}

// Returns the rate of advancing and then passing a test with this chance.
pub fn Rate.times(self, chance: Chance) -> Rate {
  claim every roll: Roll {
    result.allows(roll, true) == (@allows(roll, true) and chance.numerator.value() > 0)
      and result.allows(roll, false)
        == (@allows(roll, false) or chance.numerator.value() < chance.denominator.value())
  }

  Rate { weights: @weights.times(chance.numerator), total: @total.mul(chance.denominator) }
}

// Returns the chance that `whole` was multiplied by to make this rate.
pub fn Rate.share_of(self, whole: Rate) -> Chance {
  require @total == whole.total
    and @weights.times(whole.weights.sum()) == whole.weights.times(@weights.sum())

  Fraction { numerator: @weights.sum(), denominator: whole.weights.sum() }.reduced()
}

// The rates share their total, so that every draw has the same denominator.
pub type Stages = List<Rate> where it.size > 0 and it.all(rate => rate.total == it[0].total)

// The two ways that a draw with one roll can go, as weights.
pub data Outcomes { advance: Nat, stay: Nat }

// `rolls` has the weight of each roll.
pub fn outcomes(rolls: ByRoll, rate: Rate, roll: Roll) -> Outcomes {
  // They add up to exactly the roll's chance.
  claim result.advance.value() + result.stay.value() == rolls.on(roll).value() * rate.total.value()

  // Each way has a chance if both of its halves do, and otherwise has none.
  spec can_roll = rolls.on(roll).value() > 0
  claim (result.advance.value() > 0) == (can_roll and rate.allows(roll, true))
  claim (result.stay.value() > 0) == (can_roll and rate.allows(roll, false))

  Outcomes {
    advance: rolls.on(roll).mul(rate.weights.on(roll)),
    stay: rolls.on(roll).mul(subtract(rate.total, rate.weights.on(roll))),
  }
}

// A player who has cleared every stage goes on drawing at the last one's rate.
fn rate_after(stages: Stages, cleared: Size) -> read Rate { stages[min(cleared, stages.size - 1)] }

// Whether the next draw can go this way, from this position and with this many stages cleared.
pub spec fn can_go(
  banner: Banner,
  stages: Stages,
  cleared: Int,
  position: Int,
  turn: Turn,
) -> Bool {
  0 <= cleared <= stages.size
    and banner.allows(position, turn.roll)
    and stages[min(cleared, stages.size - 1)].allows(turn.roll, turn.is_advance)
}

pub spec data Turn { roll: Roll, is_advance: Bool }

pub spec fn Turn.cleared(self, before: Int, stages: Stages) -> Int {
  if @is_advance { min(before + 1, stages.size) } else { before }
}

// Whether some run of this many draws ends at this position, with these stages cleared.
pub spec fn can_reach(
  banner: Banner,
  stages: Stages,
  draws: Int,
  cleared: Int,
  position: Int,
) -> Bool {
  decreases draws

  if draws <= 0 { return cleared == 0 and position == banner.start }
  any was_cleared in 0..=stages.size {
    any was_at in 0..banner.featured_wait {
      any turn: Turn {
        can_reach(banner, stages, draws - 1, was_cleared, was_at)
          and can_go(banner, stages, was_cleared, was_at, turn)
          and cleared == turn.cleared(was_cleared, stages)
          and position == banner.after(was_at, turn.roll)
      }
    }
  }
}

// The state `cleared * width + position` stands for a number of stages cleared and a position.
spec fn state_of(banner: Banner, cleared: Int, position: Int) -> Int {
  cleared * banner.featured_wait + position
}

// Whether there's a move for every way that the next draw can go.
spec fn has_every_turn(
  moves: [Move],
  banner: Banner,
  stages: Stages,
  cleared: Int,
  position: Int,
) -> Bool {
  every turn: Turn {
    if can_go(banner, stages, cleared, position, turn) {
      leads_to(
        moves,
        state_of(banner, turn.cleared(cleared, stages), banner.after(position, turn.roll)),
      )
    }
  }
}

spec fn is_complete(chain: Chain, banner: Banner, stages: Stages) -> Bool {
  chain.moves.size == state_of(banner, stages.size + 1, 0) and every cleared in 0..=stages.size {
    every position in 0..banner.featured_wait {
      chain.moves.get(state_of(banner, cleared, position)) is some(moves)
        and has_every_turn(moves, banner, stages, cleared, position)
    }
  }
}

fn moves_from(banner: Banner, stages: Stages, cleared: Size, position: Size) -> List<Move> {
  claim result.sum(move => move.weight.value()) == banner.total().value() * stages[0].total.value()
  claim has_every_turn(result, banner, stages, cleared, position)

  rolls = banner.rolls(position)
  moves_on(banner, stages, cleared, position, rolls, :featured)
    + moves_on(banner, stages, cleared, position, rolls, :loss)
    + moves_on(banner, stages, cleared, position, rolls, :miss)
}

fn moves_on(
  banner: Banner,
  stages: Stages,
  cleared: Size,
  position: Size,
  rolls: ByRoll,
  roll: Roll,
) -> List<Move> {
  claim result.sum(move => move.weight.value()) == rolls.on(roll).value() * stages[0].total.value()
  claim every turn: Turn {
    if turn.roll == roll
        and rolls.on(roll).value() > 0
        and can_go(banner, stages, cleared, position, turn) {
      leads_to(
        result,
        state_of(banner, turn.cleared(cleared, stages), banner.after(position, roll)),
      )
    }
  }

  if rolls.on(roll).is_zero() { return [] }
  ways = outcomes(rolls, rate_after(stages, cleared), roll)
  next = banner.next(position, roll)
  [
    Move { to: min(cleared + 1, stages.size) * banner.featured_wait + next, weight: ways.advance },
    Move { to: cleared * banner.featured_wait + next, weight: ways.stay },
  ]
}

fn chain_of(banner: Banner, stages: Stages) -> Chain {
  claim is_complete(result, banner, stages)

  width = banner.featured_wait
  var chain = Chain(banner.total().mul(stages[0].total))
  for state in 0..(stages.size + 1) * width {
    invariant chain.moves.size == state
    invariant every done in 0..state {
      has_every_turn(chain.moves[done], banner, stages, done / width, done % width)
    }

    chain.add_state(moves_from(banner, stages, state / width, state % width))
  }

  prove every cleared in 0..=stages.size {
    every position in 0..width {
      chain.moves.get(state_of(banner, cleared, position)) is some(moves)
        and has_every_turn(moves, banner, stages, cleared, position)
    }
  } by {
    state_is_numbered(banner, stages, cleared, position)
  }

  chain
}

proof fn state_is_numbered(banner: Banner, stages: Stages, cleared: Int, position: Int) {
  require 0 <= cleared <= stages.size, 0 <= position < banner.featured_wait

  spec state = state_of(banner, cleared, position)
  claim 0 <= state < state_of(banner, stages.size + 1, 0)
  claim state / banner.featured_wait == cleared and state % banner.featured_wait == position
}

// Whether every state that this many draws can reach has a chance above zero.
spec fn covers(states: Spread, banner: Banner, stages: Stages, draws: Int) -> Bool {
  states.weights.size == state_of(banner, stages.size + 1, 0) and every cleared in 0..=stages.size {
    every position in 0..banner.featured_wait {
      if can_reach(banner, stages, draws, cleared, position) {
        states.allows(state_of(banner, cleared, position))
      }
    }
  }
}

fn draw(states: Spread, chain: Chain, banner: Banner, stages: Stages, made: Size) -> Spread {
  proved require is_complete(chain, banner, stages) and covers(states, banner, stages, made)
  claim covers(result, banner, stages, made + 1)

  next = states.after(chain)
  prove every cleared in 0..=stages.size {
    every position in 0..banner.featured_wait {
      every turn: Turn {
        if can_reach(banner, stages, made, cleared, position)
            and can_go(banner, stages, cleared, position, turn) {
          next.allows(
            state_of(banner, turn.cleared(cleared, stages), banner.after(position, turn.roll))
          )
        }
      }
    }
  }

  next
}

// How things stand at one draw.
pub data Progress {
  cleared: Fractions,     // For each stage, the chance that it's cleared by the end of this draw.
  clearing: Fractions,    // For each stage, the chance that this very draw clears it.
  extra_advance: Chance,  // The chance that this draw advances after every stage was cleared.
}

// Whether these chances leave room for a run that ends with this many stages cleared: none of those
// stages is ruled out, and none of the others is certain.
pub spec fn Progress.allows_end(self, cleared: Int) -> Bool {
  every stage, weight in @cleared.numerators {
    if stage < cleared { weight.value() > 0 } else { weight.value() < @cleared.denominator.value() }
  }
}

// Whether they leave room for this draw to advance, with this many stages cleared before it.
pub spec fn Progress.allows_advance(self, cleared: Int) -> Bool {
  (@clearing.numerators.get(cleared) else @extra_advance.numerator).value() > 0
}

// Whether they leave room for all that can happen in this many draws.
pub spec fn Progress.is_honest(self, banner: Banner, stages: Stages, draws: Int) -> Bool {
  @cleared.numerators.size == stages.size
    and @clearing.numerators.size == stages.size
    and (every weight in @cleared.numerators { weight.value() <= @cleared.denominator.value() })
    and (every cleared in 0..=stages.size {
      every position in 0..banner.featured_wait {
        if can_reach(banner, stages, draws, cleared, position) { @allows_end(cleared) }
      }
    })
    and every cleared in 0..=stages.size {
      every position in 0..banner.featured_wait {
        if can_reach(banner, stages, draws - 1, cleared, position)
            and can_advance(banner, stages, cleared, position) {
          @allows_advance(cleared)
        }
      }
    }
}

pub spec fn can_advance(banner: Banner, stages: Stages, cleared: Int, position: Int) -> Bool {
  any roll: Roll {
    can_go(banner, stages, cleared, position, Turn { roll, is_advance: true })
  }
}

// Returns the progress at each of these draws.
pub fn progress(banner: Banner, stages: Stages, draw_counts: DrawCounts) -> List<Progress> {
  proved require catalog.are_few_enough(draw_counts)
  claim result.size == draw_counts.size
  claim every at, draws in draw_counts { result[at].is_honest(banner, stages, draws) }

  chain = chain_of(banner, stages)
  var states = Spread.certain(banner.start, chain.moves.size)
  var made: Size = 0
  var found = List<Progress>()
  for at, draws in draw_counts {
    invariant covers(states, banner, stages, made)
    invariant made == if at == 0 { 0 } else { draw_counts[at - 1] }
    invariant found.size == at

    // Each progress so far is for its own draw count.
    invariant every done in 0..at { found[done].is_honest(banner, stages, draw_counts[done]) }

    while made < draws - 1 {
      states = draw(states, chain, banner, stages, made)
      made += 1
    }

    next = draw(states, chain, banner, stages, made)
    found.push(progress_between(states, next, banner, stages))
    states = next
    made += 1
  }

  found
}

// `before` and `after` have the chance of each state on either side of one draw.
fn progress_between(before: Spread, after: Spread, banner: Banner, stages: Stages) -> Progress {
  claim every draws: Int {
    if covers(before, banner, stages, draws - 1) and covers(after, banner, stages, draws) {
      result.is_honest(banner, stages, draws)
    }
  }

  advances =
    List.filled_by(stages.size + 1, cleared => next_advance(banner, stages, before, cleared))
  past = List.filled_by(stages.size, stage => weight_past(banner, after, stage))
  Progress {
    cleared: Fractions { numerators: past, denominator: after.total },
    clearing: Fractions { numerators: advances[..stages.size], denominator: after.total },
    extra_advance: Fraction { numerator: advances[stages.size], denominator: after.total },
  }
}

// Returns the weight of having cleared this stage.
fn weight_past(banner: Banner, states: Spread, stage: Size) -> Nat {
  claim result.value() <= states.total.value()
  claim every cleared: Size {
    every position in 0..banner.featured_wait {
      if states.allows(state_of(banner, cleared, position)) {
        if stage < cleared { result.value() > 0 } else { result.value() < states.total.value() }
      }
    }
  }

  states.weight_from((stage + 1) * banner.featured_wait)
}

// Returns the weight of having cleared this many stages and then advancing on the next draw.
fn next_advance(banner: Banner, stages: Stages, states: Spread, cleared: Size) -> Nat {
  claim every position in 0..banner.featured_wait {
    if states.allows(state_of(banner, cleared, position))
        and can_advance(banner, stages, cleared, position) {
      result.value() > 0
    }
  }

  var weight = Nat.zero()
  for position in 0..banner.featured_wait {
    invariant every done in 0..position {
      if states.allows(state_of(banner, cleared, done))
          and can_advance(banner, stages, cleared, done) {
        weight.value() > 0
      }
    }

    state = states.weights[cleared * banner.featured_wait + position]
    if state.is_zero() { continue }
    weight =
      weight.add(state.mul(advance_weight(banner.rolls(position), rate_after(stages, cleared))))
  }

  weight
}

fn advance_weight(rolls: ByRoll, rate: Rate) -> Nat {
  claim every roll: Roll {
    if rolls.on(roll).value() > 0 and rate.allows(roll, true) { result.value() > 0 }
  }

  on_hit = rolls.featured.mul(rate.weights.featured).add(rolls.loss.mul(rate.weights.loss))
  on_hit.add(rolls.miss.mul(rate.weights.miss))
}
