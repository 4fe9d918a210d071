// A box with its nesting taken out by the older module's flattening. Only the tables that have a
// rule are kept apart.
import big { Nat }
import ./banner { Banner }
import ./catalog { Catalog, Draws, Invalid, Name, PrizeBox }
import ./fraction { Chance, Fraction, Positive, certain, impossible }
import ./kinds
import ./old_odds { OldOdds }
import ./schedule { Schedule }
import ./spread { Spread }
import ./stages { Rate }

const max_draws = 100_000
const max_kinds = 300_000

// How one draw from a table is shared among its prizes.
pub data Shares { names: List<Text>, spread: Spread } where names.size == spread.weights.size

// Where items come from. It's a protected table, or else a single item, which behaves just as a
// protected table that holds nothing else would.
pub data Source { name: Text, rate: Rate, items: Shares }

// A box that has been accepted. No item is in two sources.
pub type Layout {
  pub readonly box: PrizeBox,
  pub readonly banner: Banner,
  pub readonly sources: List<Source>,
}
  claim @banner.follows(@box) and catalog.are_few_enough(@box.draws)

// Python's answer can't be right, so nothing is published.
pub data WrongAnswer { message: Text }

pub fn Layout.of(prizes: Catalog, box: PrizeBox) -> Layout {
  claim if succeeds { result.box == box }

  // Closing a table could hide a cycle through it, so the whole box is flattened first.
  everything = flatten(prizes, box.root, [])
  for name in box.owned {
    if not everything.names.has(name) { refuse("the owned item \"{name}\" isn't in this box") }
  }

  for name in box.tables_with_rules() {
    if box.pity is some(pity) and pity.featured?.inner == name {
      check_is_only_inside(prizes, box.root, pity.inner, name)
    } else if not flatten(prizes, box.root, [name]).names.has(name) {
      refuse("the table \"{name}\" isn't in this box")
    }
  }

  protected = box.no_duplicates.map(name => Text(name))
  hit = Fork.of(prizes, box, box.root, box.pity?.inner)
  won_toss = Fork.of(prizes, box, hit.inner, box.featured()?.inner)
  on_featured = flatten(prizes, won_toss.inner, protected).by_name()
  var sources = List<Source>()
  for name, rate in rates_of(on_featured, won_toss.otherwise, hit.otherwise) {
    items = if protected.has(name) {
      protected_items(prizes, box, name)
    } else {
      Shares { names: [name], spread: Spread.certain(0, 1) }
    }

    sources.push(Source { name, rate, items })
  }

  check_sources_are_apart(sources)

  // Only the start is checked after the limits, so a box with another mistake is told of that one.
  check_draw_counts(box.draws)
  schedule = if box.pity is some(pity) { Schedule.of(pity, hit.chance) } else { Schedule.always() }
  toss = if box.featured() is some(featured) {
    Schedule.of_toss(featured, won_toss.chance)
  } else {
    Schedule.always()
  }

  var banner = Banner.of(schedule, toss)
  for name in Set.of(protected) {
    source = sources.first_where(source => source.name == name) else panic("it's in the box")
    if kinds.are_over(missing_weights(source, box.owned), max_kinds) {
      refuse("the protected table \"{name}\" has too many different weights")
    }
  }

  banner.start_at(box.start)
  Layout { box, banner, sources }
}

// Returns the items that a draw from this table can give. The pity table gives those of the
// featured table whatever its weight.
pub fn items_in(prizes: Catalog, box: PrizeBox, name: Str) -> List<Text> {
  var tables: List<Text> = [name], items = Set<Text>()
  if box.pity?.inner == name and box.featured() is some(featured) { tables.push(featured.inner) }
  for root in tables {
    shares = flatten(prizes, root, [])
    for at, item in shares.names {
      if not shares.spread.chance(at).is_zero() { items.add(item) }
    }
  }

  prizes.in_file_order(items.keys())
}

fn refuse(take message: Text) { fail Invalid { message } }

// Flattens everything below `root`, except that each table in `closed` stays one prize.
fn flatten(prizes: Catalog, root: Str, closed: [Text]) -> Shares {
  shares = OldOdds.flatten(old_odds.tables_of(prizes, root, closed), root)
  spread = Spread.of(shares.map(share => share.chance))
    else fail WrongAnswer { message: "the flattened chances of \"{root}\" don't add up to one" }
  Shares { names: shares.map(share => share.name), spread }
}

// A name's chance is its outcome's weight over `total`, which is zero only if all of those are.
// Weights can be very long, so they stay in their spread.
data Chances { outcomes: Map<Text, Size>, spread: Spread, total: Nat }

fn Shares.by_name(take self) -> Chances {
  Shares { names, spread } = take self
  var outcomes = Map<Text, Size>()
  for at, name in names { outcomes[name] = at }
  total = copy spread.total
  Chances { outcomes, spread, total }
}

fn Chances.of(self, name: Str) -> Chance {
  at = @outcomes.get(name) else return impossible
  weight = @spread.weights[at]
  if weight.is_zero() { impossible } else { Fraction { numerator: weight, denominator: @total } }
}

// A draw from some table goes on to the table `inner` with this chance. One that doesn't is shared
// as in `otherwise`.
data Fork { inner: Text, chance: Chance, otherwise: Chances }

// If no rule names a table below `outer`, every draw goes on from `outer` itself.
fn Fork.of(prizes: Catalog, box: PrizeBox, outer: Str, named: Name?) -> Fork {
  inner = named.map(name => Text(name)) else Text(outer)
  closed = box.no_duplicates.map(name => Text(name)) + [inner]
  var otherwise = flatten(prizes, outer, closed).by_name()
  chance = otherwise.of(inner)
  otherwise.outcomes.retain((name, _) => name != inner)
  otherwise.total = fraction.subtract(otherwise.total, chance.numerator)
  Fork { inner, chance: chance.reduced(), otherwise }
}

fn rates_of(on_featured: Chances, on_loss: Chances, on_miss: Chances) -> Map<Text, Rate> {
  var rates = Map<Text, Rate>()
  for name in Set.of(
    on_featured.outcomes.keys() + on_loss.outcomes.keys() + on_miss.outcomes.keys()
  ) {
    rates[name] = Rate(on_featured.of(name), on_loss.of(name), on_miss.of(name))
  }

  rates
}

fn check_is_only_inside(prizes: Catalog, root: Str, pity_table: Str, featured: Str) {
  is_below = featured != pity_table and old_odds.tables_of(prizes, pity_table).has(featured)
  if not is_below or old_odds.tables_of(prizes, root, [pity_table]).has(featured) {
    refuse("the featured table \"{featured}\" must be only inside the pity table")
  }
}

// A rule inside a protected table would compete with it for the same items, in a way that only the
// game's server knows.
fn protected_items(prizes: Catalog, box: PrizeBox, name: Str) -> Shares {
  others = box.tables_with_rules().filter(other => other != name)
  items = flatten(prizes, name, others)
  if others.first_where(other => items.names.has(other)) is some(inner) {
    refuse("the protected table \"{name}\" contains \"{inner}\", which has a rule of its own")
  }

  items
}

fn check_sources_are_apart(sources: [Source]) {
  var seen = Set<Text>()
  for source in sources {
    for name in source.items.names {
      if seen.has(name) {
        refuse("\"{name}\" is in a protected table, and also outside that table")
      }

      seen.add(name)
    }
  }
}

fn check_draw_counts(counts: [Draws]) {
  claim succeeds == catalog.are_few_enough(counts)

  if counts.any(count => count > max_draws) {
    refuse("a draw count is over {max_draws.with_commas()}")
  }
}

pub spec fn is_missing(source: Source, owned: [Text], at: Int) -> Bool {
  source.items.spread.allows(at)
    and source.items.names.get(at) is some(name)
    and not owned.has(name)
}

pub spec fn missing_count(source: Source, owned: [Text], end: Int) -> Int {
  range_list(0, end).count(at => is_missing(source, owned, at))
}

// Returns the weights of the source's items that the player can win and doesn't own.
pub fn missing_weights(source: Source, owned: [Text]) -> List<Positive> {
  claim result.size == missing_count(source, owned, source.items.names.size)

  weights = source.items.spread.weights
  var missing = List<Positive>()
  for at, name in source.items.names {
    invariant missing.size == missing_count(source, owned, at)

    if not owned.has(name) and not weights[at].is_zero() { missing.push(weights[at]) }
  }

  missing
}
