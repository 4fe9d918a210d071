// A box with its nesting taken out by the older module's flattening. Only the tables that have a
// rule are kept apart.
import ./banner { Banner }
import ./catalog { Catalog, Name, PrizeBox }
import ./checks { Accepted }
import ./fraction { Chance, Fraction, Positive, impossible, subtract }
import ./old_odds { OldOdds }
import ./schedule { Schedule }
import ./spread { Spread }
import ./stages { Rate }

// How one draw from a table is shared among its prizes.
pub data Shares { names: List<Text>, spread: Spread } where names.size == spread.weights.size

pub fn Shares.only(name: Str) -> Shares { Shares { names: [name], spread: Spread.certain(0, 1) } }

// Where items come from. It's a protected table, or else a single item, which behaves just as a
// protected table that holds nothing else would.
pub data Source { name: Text, rate: Rate, items: Shares }

// No item is in two sources.
pub type Layout {
  pub readonly box: PrizeBox,
  pub readonly banner: Banner,
  pub readonly sources: List<Source>,
}
  claim @banner.follows(@box) and catalog.are_few_enough(@box.draws)

// Python's answer can't be right, so nothing is published.
pub data WrongAnswer { message: Text }

// Every published figure comes from the older module's chances, so the schedules are made from
// those here. The checks only measured them.
pub fn Layout.of(prizes: Catalog, accepted: Accepted) -> Layout {
  claim if succeeds { result.box == accepted.box }

  box = accepted.box
  var pity = Schedule.always(), toss = Schedule.always()
  var to_pity: Fork? = none, to_featured: Fork? = none
  if box.pity is some(rule) {
    hit = Fork.of(prizes, box, box.root, rule.inner)
    pity = Schedule.of(rule, hit.chance())
    to_pity = hit
    if rule.featured is some(featured) {
      featured_hit = Fork.of(prizes, box, rule.inner, featured.inner)
      toss = Schedule.of_toss(featured, featured_hit.chance())
      to_featured = featured_hit
    }
  }

  banner = Banner.of(pity, toss, box.start)
  protected = Set.of(box.no_duplicates.map(name => Text(name)))
  innermost = box.featured()?.inner else box.pity?.inner else box.root
  on_featured = flatten(prizes, innermost, protected.keys())
  var sources = List<Source>()
  for name, rate in rates_of(banner, on_featured, to_featured, to_pity) {
    items = if protected.has(name) { flatten(prizes, name, []) } else { Shares.only(name) }
    sources.push(Source { name, rate, items })
  }

  Layout { box, banner, sources }
}

// Flattens everything below `root`, except that each table in `closed` stays one prize.
pub fn flatten(prizes: Catalog, root: Str, closed: [Text]) -> Shares {
  shares = OldOdds.flatten(old_odds.tables_of(prizes, root, closed), root)
  spread = Spread.of(shares.map(share => share.chance))
    else fail WrongAnswer { message: "the flattened chances of \"{root}\" don't add up to one" }
  Shares { names: shares.map(share => share.name), spread }
}

// How a table's draws are shared, if a table with a rule below it counts as one prize. That one is
// at the position `inner`.
data Fork { shares: Shares, inner: Size }

fn Fork.of(prizes: Catalog, box: PrizeBox, outer: Str, inner: Name) -> Fork {
  shares = flatten(prizes, outer, (box.no_duplicates + [inner]).map(name => Text(name)))
  position = shares.names.find(inner)
    else fail WrongAnswer { message: "the flattened chances of \"{outer}\" leave out \"{inner}\"" }
  Fork { shares, inner: position }
}

// Returns the chance that a draw goes on to the inner table.
fn Fork.chance(self) -> Chance { @shares.spread.chance(@inner).reduced() }

// Returns the chance of the prize at this position, on a draw that doesn't go on.
fn Fork.chance_otherwise(self, position: Size?) -> Chance {
  weights = @shares.spread.weights
  weight = weights[position else return impossible]
  if weight.is_zero() { return impossible }
  Fraction { numerator: weight, denominator: subtract(@shares.spread.total, weights[@inner]) }
}

// Where a source is among the shares of each roll. Weights can be very long, so they stay there.
data Positions { featured: Size? = none, loss: Size? = none, miss: Size? = none }

// A loss is a hit that doesn't go on to the featured table, and a miss is a draw that doesn't go on
// to the pity table.
fn rates_of(
  banner: Banner,
  on_featured: Shares,
  to_featured: Fork?,
  to_pity: Fork?,
) -> Map<Text, Rate> {
  var positions = Map<Text, Positions>()
  for at, name in on_featured.names { positions[name] = Positions { featured: at } }
  if to_featured is some(fork) {
    for at, name in fork.shares.names {
      if at != fork.inner { positions.get_or_insert(name, Positions {}).loss = at }
    }
  }

  if to_pity is some(fork) {
    for at, name in fork.shares.names {
      if at != fork.inner { positions.get_or_insert(name, Positions {}).miss = at }
    }
  }

  var rates = Map<Text, Rate>()
  for name, Positions { featured, loss, miss } in positions {
    rates[name] = Rate.in_banner(
      banner,
      featured.map(at => on_featured.spread.chance(at)) else impossible,
      to_featured?.chance_otherwise(loss) else impossible,
      to_pity?.chance_otherwise(miss) else impossible,
    )
  }

  rates
}

pub spec fn is_missing(source: Source, owned: [Text], at: Int) -> Bool {
  source.items.spread.allows(at)
    and source.items.names.get(at) is some(name)
    and not owned.has(name)
}

pub spec fn missing_count(source: Source, owned: [Text], end: Int) -> Int {
  range_list(0, end).count(at => is_missing(source, owned, at))
}

// Returns the weights of the source's items that the player can win and doesn't own.
pub fn missing_weights(source: Source, owned: [Text]) -> List<Positive> {
  claim result.size == missing_count(source, owned, source.items.names.size)

  weights = source.items.spread.weights
  var missing = List<Positive>()
  for at, name in source.items.names {
    invariant missing.size == missing_count(source, owned, at)

    if not owned.has(name) and not weights[at].is_zero() { missing.push(weights[at]) }
  }

  missing
}
