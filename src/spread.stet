// The chances of all the outcomes of something, and how a draw changes them.
import big { Nat }
import ./fraction { Chance, Fraction, Fractions, Positive, sum_of }

// Outcome `i` has the chance `weights[i] / total`. With one denominator for all of them, a draw
// only has to multiply and add.
pub type Spread { pub readonly weights: List<Nat>, pub readonly total: Positive }
  // **Nothing missing.** The chances of all the outcomes add up to exactly one.
  claim @weights.sum(weight => weight.value()) == @total.value()

pub fn Spread.new(take weights: List<Nat>, take total: Positive) -> Spread {
  proved require weights.sum(weight => weight.value()) == total.value()
  claim result.weights == old weights and result.total == old total

  Spread { weights, total }
}

// Returns none unless the weights add up to `total`.
pub fn Spread.checked(take weights: List<Nat>, take total: Positive) -> Spread? {
  claim (result is not none) == old (weights.sum(weight => weight.value()) == total.value())
  claim if result is some(spread) { spread.weights == old weights and spread.total == old total }

  if sum_of(weights).compare(total) != 0 { return none }
  Spread(weights, total)
}

// Returns none unless the chances add up to exactly one. It never rescales them to fit.
pub fn Spread.of(chances: [Fraction]) -> Spread? {
  claim if result is some(spread) {
    spread.weights.size == chances.size
      and every at, chance in chances { fraction.is_same(spread.weights[at], spread.total, chance) }
  }

  common = Fractions.of(chances)
  Spread.checked(common.numerators, common.denominator)
}

// Whether this outcome has a chance above zero.
pub spec fn Spread.allows(self, outcome: Int) -> Bool {
  0 <= outcome < @weights.size and @weights[outcome].value() > 0
}

// One outcome out of `size` is certain.
pub fn Spread.certain(outcome: Size, size: Size) -> Spread {
  require outcome < size
  claim result.weights.size == size and result.allows(outcome)

  var weights = List.filled(size, Nat.zero())
  weights[outcome] = fraction.one()
  Spread(weights, fraction.one())
}

pub fn Spread.chance(self, outcome: Size) -> Chance {
  claim result.numerator == @weights[outcome] and result.denominator == @total

  // A certain outcome leaves no chance for any other.
  claim every other in 0..@weights.size {
    if other != outcome and @allows(other) { result.numerator.value() < @total.value() }
  }

  Fraction { numerator: @weights[outcome], denominator: @total }
}

// Returns the weight of this outcome and all the later ones.
pub fn Spread.weight_from(self, first: Size) -> Nat {
  claim result.value() <= @total.value()
  claim every outcome in 0..@weights.size {
    if @allows(outcome) {
      if outcome >= first { result.value() > 0 } else { result.value() < @total.value() }
    }
  }

  sum_of(@weights[first..])
}

// Returns the average of the values, which has one for each outcome.
pub fn Spread.average(self, values: Fractions) -> Fraction {
  require values.numerators.size == @weights.size
  spec one = values.denominator.value()

  // It's zero only if each outcome that can happen has the value zero.
  claim every at, value in values.numerators {
    if @allows(at) and value.value() > 0 { result.numerator.value() > 0 }
  }

  // An average of chances is one only if each outcome that can happen has the chance one.
  claim if every value in values.numerators { value.value() <= one } {
    every at, value in values.numerators {
      if @allows(at) and value.value() < one {
        result.numerator.value() < result.denominator.value()
      }
    }
  }

  var sum = Nat.zero()
  for at, weight in @weights {
    spec most = @weights[..at].sum(each_weight => each_weight.value()) * one

    invariant every done in 0..at {
      if @allows(done) and values.numerators[done].value() > 0 { sum.value() > 0 }
    }

    invariant if every value in values.numerators { value.value() <= one } {
      sum.value() <= most and every done in 0..at {
        if @allows(done) and values.numerators[done].value() < one { sum.value() < most }
      }
    }

    sum = sum.add(weight.mul(values.numerators[at]))
  }

  Fraction { numerator: sum, denominator: @total.mul(values.denominator) }
}

pub data Move { to: Size, weight: Nat }

pub spec fn leads_to(moves: [Move], state: Int) -> Bool {
  any move in moves { move.to == state and move.weight.value() > 0 }
}

// What one draw does: from state `i`, each of `moves[i]` has the chance `weight / total`.
pub type Chain { pub readonly moves: List<List<Move>>, pub readonly total: Positive }
  // From any state, the chances of all the moves add up to exactly one.
  claim every row in @moves { row.sum(move => move.weight.value()) == @total.value() }

pub fn Chain.new(take total: Positive) -> Chain {
  claim result.total == old total and result.moves.is_empty()

  Chain { moves: [], total }
}

pub fn Chain.add_state(edit self, take moves: List<Move>) {
  proved require moves.sum(move => move.weight.value()) == @total.value()
  claim @total == old @total and @moves == old @moves + [old moves]

  @moves.push(moves)
}

// Returns the chance of each state one draw later. The weights and the total are worked out
// separately, so the claim on Spread shows that a draw neither loses nor invents any chance.
pub fn Spread.after(self, chain: Chain) -> Spread {
  require chain.moves.size == @weights.size
  claim result.weights.size == @weights.size

  // Whatever can happen keeps a chance above zero.
  claim every from in 0..@weights.size {
    every to in 0..@weights.size {
      if @allows(from) and leads_to(chain.moves[from], to) { result.allows(to) }
    }
  }

  var next = List.filled(@weights.size, Nat.zero())
  for state, weight in @weights {
    invariant next.sum(each_weight => each_weight.value())
      == @weights[..state].sum(each_weight => each_weight.value()) * chain.total.value()
    invariant every from in 0..state {
      every to in 0..next.size {
        if @allows(from) and leads_to(chain.moves[from], to) { next[to].value() > 0 }
      }
    }

    if not weight.is_zero() { share_out(weight, chain.moves[state], edit next) }
  }

  Spread(next, @total.mul(chain.total))
}

fn share_out(weight: Nat, moves: [Move], edit next: [Nat]) {
  claim next.sum(state => state.value())
    == (old next).sum(state => state.value())
      + weight.value() * moves.sum(move => move.weight.value())
  claim every to in 0..next.size {
    if (old next)[to].value() > 0 or (weight.value() > 0 and leads_to(moves, to)) {
      next[to].value() > 0
    }
  }

  for done, move in moves {
    invariant next.sum(state => state.value())
      == (old next).sum(state => state.value())
        + weight.value() * moves[..done].sum(each_move => each_move.weight.value())

    if not move.weight.is_zero() { next[move.to] = next[move.to].add(weight.mul(move.weight)) }
  }
}
