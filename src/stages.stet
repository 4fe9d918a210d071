// Follows a player through a list of stages, draw by draw. A draw that *wins* clears a stage. An
// ordinary item has one stage, and a protected table has one for each item that's still missing.
import big { Nat }
import ./catalog { Draws }
import ./fraction { Chance, Fraction, Fractions, Positive, subtract, sum_of }
import ./schedule { Schedule }
import ./spread { Chain, Move, Spread }

// The chance that a draw wins, out of `total`, if it hits the pity table and if it misses.
pub data Rate { on_hit: Nat, on_miss: Nat, total: Positive }
  where on_hit.compare(total) <= 0 and on_miss.compare(total) <= 0

pub fn Rate.new(on_hit: Chance, on_miss: Chance) -> Rate {
  common = Fractions.of([on_hit.reduced(), on_miss.reduced()])
  Rate { on_hit: common.numerators[0], on_miss: common.numerators[1], total: common.denominator }
}

// Returns the rate of winning and then passing a test with this chance.
pub fn Rate.times(self, chance: Chance) -> Rate {
  Rate {
    on_hit: @on_hit.mul(chance.numerator),
    on_miss: @on_miss.mul(chance.numerator),
    total: @total.mul(chance.denominator),
  }
}

// The rates share their total, so that every draw has the same denominator.
pub type Stages = List<Rate> where it.size > 0 and it.all(rate => rate.total == it[0].total)

// The four ways that a draw can go, as weights.
pub data Outcomes { hit_win: Nat, hit_loss: Nat, miss_win: Nat, miss_loss: Nat }

pub fn outcomes(hit: Chance, rate: Rate) -> Outcomes {
  // They add up to exactly one.
  claim result.hit_win.value()
      + result.hit_loss.value()
      + result.miss_win.value()
      + result.miss_loss.value()
    == hit.denominator.value() * rate.total.value()

  // A draw that can't miss doesn't.
  claim if hit.is_one() {
    result.miss_win.value() == 0 and result.miss_loss.value() == 0
  }

  miss = fraction.opposite(hit)
  Outcomes {
    hit_win: hit.numerator.mul(rate.on_hit),
    hit_loss: hit.numerator.mul(subtract(rate.total, rate.on_hit)),
    miss_win: miss.numerator.mul(rate.on_miss),
    miss_loss: miss.numerator.mul(subtract(rate.total, rate.on_miss)),
  }
}

// Returns the outcomes after each number of misses.
pub fn outcomes_by_misses(schedule: Schedule, rate: Rate) -> List<Outcomes> {
  List.filled_by(schedule.longest_wait(), misses => outcomes(schedule.chance(misses), rate))
}

// A player who has cleared every stage goes on drawing at the last one's rate.
fn rate_after(stages: Stages, cleared: Size) -> read Rate { stages[min(cleared, stages.size - 1)] }

// The state `cleared * width + misses` stands for a number of stages cleared and of misses in a
// row.
fn chain_of(schedule: Schedule, stages: Stages) -> Chain {
  width = schedule.longest_wait()
  var chain = Chain(schedule.total.mul(stages[0].total))
  for cleared in 0..=stages.size {
    invariant chain.total.value() == schedule.total.value() * stages[0].total.value()

    same = cleared * width
    next = min(cleared + 1, stages.size) * width
    for misses in 0..width {
      invariant chain.total.value() == schedule.total.value() * stages[0].total.value()

      ways = outcomes(schedule.chance(misses), rate_after(stages, cleared))
      var moves: List<Move> = [
        Move { to: next, weight: ways.hit_win },
        Move { to: same, weight: ways.hit_loss },
      ]

      if misses + 1 < width {
        moves.push(Move { to: next + misses + 1, weight: ways.miss_win })
        moves.push(Move { to: same + misses + 1, weight: ways.miss_loss })
      }

      chain.add_state(moves)
    }
  }

  chain
}

// How things stand at one draw.
pub data Progress {
  cleared: Fractions,   // For each stage, the chance that it's cleared by the end of this draw.
  clearing: Fractions,  // For each stage, the chance that this very draw clears it.
  extra_win: Chance,    // The chance that this draw wins after every stage was cleared.
}

// Returns the progress at each of these draws, which are in rising order.
pub fn progress(schedule: Schedule, stages: Stages, draw_counts: [Draws]) -> List<Progress> {
  chain = chain_of(schedule, stages)
  var states = Spread.certain(0, chain.moves.size), made = 0, found = List<Progress>()
  for draws in draw_counts {
    for _ in made..draws - 1 { states = states.after(chain) }
    wins = List.filled_by(stages.size + 1, cleared => next_win(schedule, stages, states, cleared))
    states = states.after(chain)
    made = draws

    width = schedule.longest_wait()
    past = List.filled_by(stages.size, stage => sum_of(states.weights[(stage + 1) * width..]))
    found.push(Progress {
      cleared: Fractions { numerators: past, denominator: states.total },
      clearing: Fractions { numerators: wins[..stages.size], denominator: states.total },
      extra_win: Fraction { numerator: wins[stages.size], denominator: states.total },
    })
  }

  found
}

// Returns the weight of having cleared this many stages and then winning the next draw.
fn next_win(schedule: Schedule, stages: Stages, states: Spread, cleared: Size) -> Nat {
  var weight = Nat.zero()
  for misses, ways in outcomes_by_misses(schedule, rate_after(stages, cleared)) {
    state = states.weights[cleared * schedule.longest_wait() + misses]
    weight = weight.add(state.mul(ways.hit_win.add(ways.miss_win)))
  }

  weight
}
