// A box's two counts together. A draw that comes through the pity table is a *hit*, and any other
// is a *miss*. A hit that doesn't come through the featured table is a *loss*. A box with no pity
// is treated as one whose every draw hits, and one with no featured table as one that has no
// losses.
//
// Both counts make one *position*: the losses times the pity's wait, plus the misses. That's how
// much of the wait for a featured prize is behind the player.
import big { Nat }
import ./catalog { PrizeBox, Start }
import ./fraction { Positive }
import ./schedule { Schedule }

// The ways that a draw can go for the counts.
pub type Roll = featured | loss | miss

pub type Banner {
  pub readonly pity: Schedule,
  pub readonly toss: Schedule,
  pub readonly featured_wait: Size,
  pub readonly start: Size,  // the position before the first draw
}
  claim @featured_wait == @pity.weights.size * @toss.weights.size
  claim @start < @featured_wait

  // This sets the time and the memory of everything that follows it.
  claim 1 <= @featured_wait <= 10_000

// checks.stet has refused any box that doesn't meet these.
pub fn Banner.of(take pity: Schedule, take toss: Schedule, start: Start = Start {}) -> Banner {
  require pity.weights.size * toss.weights.size <= 10_000
  require start.misses < pity.weights.size and start.losses < toss.weights.size
  claim result.pity == old pity and result.toss == old toss and result.starts_with(start)

  featured_wait = pity.tries() * toss.tries()
  position = start.losses * pity.tries() + start.misses
  Banner { pity, toss, featured_wait, start: position }
}

pub spec fn Banner.starts_with(self, start: Start) -> Bool {
  @misses(@start) == start.misses and @losses(@start) == start.losses
}

pub spec fn Banner.follows(self, box: PrizeBox) -> Bool {
  @pity.follows(box.pity) and @toss.follows_toss(box.featured()) and @starts_with(box.start)
}

pub spec fn Banner.misses(self, position: Int) -> Int { position % @pity.weights.size }

pub spec fn Banner.losses(self, position: Int) -> Int { position / @pity.weights.size }

// Whether the draw from this position has any chance of going this way.
pub spec fn Banner.allows(self, position: Int, roll: Roll) -> Bool {
  0 <= position < @featured_wait
    and @pity.allows(@misses(position), roll is not :miss)
    and (roll is :miss or @toss.allows(@losses(position), roll is :featured))
}

pub spec fn Banner.after(self, position: Int, roll: Roll) -> Int {
  match roll {
    :featured => 0
    :loss => (@losses(position) + 1) * @pity.weights.size
    :miss => position + 1
  }
}

pub fn Banner.next(self, position: Size, roll: Roll) -> Size {
  claim result == @after(position, roll)

  // Every hit clears the misses. A featured prize clears the losses, and a miss leaves them alone.
  claim if @allows(position, roll) {
    @misses(result) == (if roll is :miss { @misses(position) + 1 } else { 0 })
      and @losses(result) == match roll {
        :featured => 0
        :loss => @losses(position) + 1
        :miss => @losses(position)
      }
  }

  wait = @pity.tries()
  match roll {
    :featured => 0
    :loss => (position / wait + 1) * wait
    :miss => position + 1
  }
}

// A weight for each roll.
pub data ByRoll { featured: Nat, loss: Nat, miss: Nat }

pub fn ByRoll.on(self, roll: Roll) -> read Nat {
  match roll {
    :featured => @featured
    :loss => @loss
    :miss => @miss
  }
}

pub fn ByRoll.sum(self) -> Nat { @featured.add(@loss).add(@miss) }

pub fn ByRoll.times(self, factor: Nat) -> ByRoll {
  ByRoll { featured: @featured.mul(factor), loss: @loss.mul(factor), miss: @miss.mul(factor) }
}

// Whether any draw can be a loss.
pub fn Banner.can_lose(self) -> Bool { @toss.tries() > 1 }

// Whether any can be a miss.
pub fn Banner.can_miss(self) -> Bool { @pity.tries() > 1 }

pub fn Banner.total(self) -> Positive { @pity.total.mul(@toss.total) }

// Returns the chance of each roll from this position, out of `total()`.
pub fn Banner.rolls(self, position: Size) -> ByRoll {
  require position < @featured_wait

  // They add up to exactly one, and just those that can happen have a chance.
  claim result.featured.value() + result.loss.value() + result.miss.value()
    == @pity.total.value() * @toss.total.value()
  claim every roll: Roll { (result.on(roll).value() > 0) == @allows(position, roll) }

  hit = @pity.chance(position % @pity.tries())
  toss = @toss.chance(position / @pity.tries())
  ByRoll {
    featured: hit.numerator.mul(toss.numerator),
    loss: hit.numerator.mul(fraction.opposite(toss).numerator),
    miss: fraction.opposite(hit).numerator.mul(toss.denominator),
  }
}
