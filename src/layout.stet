// A box with its nesting taken out by the older module's flattening. Only the tables that have a
// rule are kept apart.
import big { Nat }
import ./banner { Banner }
import ./catalog { Catalog, Name, PrizeBox }
import ./checks { Checker }
import ./fraction { Chance, Fraction, Positive, impossible }
import ./old_odds { OldOdds }
import ./spread { Spread }
import ./stages { Rate }

// How one draw from a table is shared among its prizes.
pub data Shares { names: List<Text>, spread: Spread } where names.size == spread.weights.size

// Where items come from. It's a protected table, or else a single item, which behaves just as a
// protected table that holds nothing else would.
pub data Source { name: Text, rate: Rate, items: Shares }

// A box that has been accepted. No item is in two sources.
pub type Layout {
  pub readonly box: PrizeBox,
  pub readonly banner: Banner,
  pub readonly sources: List<Source>,
}
  claim @banner.follows(@box) and catalog.are_few_enough(@box.draws)

// Python's answer can't be right, so nothing is published.
pub data WrongAnswer { message: Text }

pub fn Layout.of(prizes: Catalog, box: PrizeBox) -> Layout {
  claim if succeeds { result.box == box }

  var checker = Checker()
  checker.accept(prizes, box)

  protected = Set.of(box.no_duplicates.map(name => Text(name)))
  hit = Fork.of(prizes, box, box.root, box.pity?.inner)
  won_toss = Fork.of(prizes, box, hit.inner, box.featured()?.inner)
  var banner = Banner.for_box(box, hit.chance, won_toss.chance)
  banner.start_at(box.start)

  on_featured = flatten(prizes, won_toss.inner, protected.keys()).by_name()
  var sources = List<Source>()
  for name, rate in rates_of(banner, on_featured, won_toss.otherwise, hit.otherwise) {
    items = if protected.has(name) {
      flatten(prizes, name, [])
    } else {
      Shares { names: [name], spread: Spread.certain(0, 1) }
    }

    sources.push(Source { name, rate, items })
  }

  Layout { box, banner, sources }
}

// Returns the items that a draw from this table can give. The pity table gives those of the
// featured table whatever its weight.
pub fn items_in(prizes: Catalog, box: PrizeBox, name: Str) -> List<Text> {
  var tables: List<Text> = [name], items = Set<Text>()
  if box.pity?.inner == name and box.featured() is some(featured) { tables.push(featured.inner) }
  for root in tables {
    shares = flatten(prizes, root, [])
    for at, item in shares.names {
      if not shares.spread.chance(at).is_zero() { items.add(item) }
    }
  }

  prizes.in_file_order(items.keys())
}

// Flattens everything below `root`, except that each table in `closed` stays one prize.
fn flatten(prizes: Catalog, root: Str, closed: [Text]) -> Shares {
  shares = OldOdds.flatten(old_odds.tables_of(prizes, root, closed), root)
  spread = Spread.of(shares.map(share => share.chance))
    else fail WrongAnswer { message: "the flattened chances of \"{root}\" don't add up to one" }
  Shares { names: shares.map(share => share.name), spread }
}

// A name's chance is its outcome's weight over `total`, which is zero only if all of those are.
// Weights can be very long, so they stay in their spread.
data Chances { outcomes: Map<Text, Size>, spread: Spread, total: Nat }

fn Shares.by_name(take self) -> Chances {
  Shares { names, spread } = take self
  var outcomes = Map<Text, Size>()
  for at, name in names { outcomes[name] = at }
  total = copy spread.total
  Chances { outcomes, spread, total }
}

fn Chances.of(self, name: Str) -> Chance {
  at = @outcomes.get(name) else return impossible
  weight = @spread.weights[at]
  if weight.is_zero() { impossible } else { Fraction { numerator: weight, denominator: @total } }
}

// A draw from some table goes on to the table `inner` with this chance. One that doesn't is shared
// as in `otherwise`.
data Fork { inner: Text, chance: Chance, otherwise: Chances }

// If no rule names a table below `outer`, every draw goes on from `outer` itself.
fn Fork.of(prizes: Catalog, box: PrizeBox, outer: Str, named: Name?) -> Fork {
  inner = named.map(name => Text(name)) else Text(outer)
  closed = box.no_duplicates.map(name => Text(name)) + [inner]
  var otherwise = flatten(prizes, outer, closed).by_name()
  chance = otherwise.of(inner)
  otherwise.outcomes.retain((name, _) => name != inner)
  otherwise.total = fraction.subtract(otherwise.total, chance.numerator)
  Fork { inner, chance: chance.reduced(), otherwise }
}

// A roll that can't happen gets no chance, so prizes that come on the same draws share a timeline.
fn rates_of(
  banner: Banner,
  on_featured: Chances,
  on_loss: Chances,
  on_miss: Chances,
) -> Map<Text, Rate> {
  var rates = Map<Text, Rate>()
  for name in Set.of(
    on_featured.outcomes.keys() + on_loss.outcomes.keys() + on_miss.outcomes.keys()
  ) {
    rates[name] = Rate(
      on_featured.of(name),
      if banner.can_lose() { on_loss.of(name) } else { impossible },
      if banner.can_miss() { on_miss.of(name) } else { impossible },
    )
  }

  rates
}

pub spec fn is_missing(source: Source, owned: [Text], at: Int) -> Bool {
  source.items.spread.allows(at)
    and source.items.names.get(at) is some(name)
    and not owned.has(name)
}

pub spec fn missing_count(source: Source, owned: [Text], end: Int) -> Int {
  range_list(0, end).count(at => is_missing(source, owned, at))
}

// Returns the weights of the source's items that the player can win and doesn't own.
pub fn missing_weights(source: Source, owned: [Text]) -> List<Positive> {
  claim result.size == missing_count(source, owned, source.items.names.size)

  weights = source.items.spread.weights
  var missing = List<Positive>()
  for at, name in source.items.names {
    invariant missing.size == missing_count(source, owned, at)

    if not owned.has(name) and not weights[at].is_zero() { missing.push(weights[at]) }
  }

  missing
}
