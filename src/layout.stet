// A box with its nesting taken out by the older module's flattening. Only the tables that have a
// rule are kept apart.
import ./banner { Banner }
import ./catalog { Catalog, Draws, Invalid, PrizeBox }
import ./fraction { Chance, Positive, impossible }
import ./kinds
import ./old_odds { OldOdds }
import ./schedule { Schedule }
import ./spread { Spread }
import ./stages { Rate }

const max_draws = 100_000
const max_kinds = 300_000

// How one draw from a table is shared among its prizes.
pub data Shares { names: List<Text>, spread: Spread } where names.size == spread.weights.size

// Where items come from. It's a protected table, or else a single item, which behaves just as a
// protected table that holds nothing else would.
pub data Source { name: Text, rate: Rate, items: Shares }

// A box that has been accepted. No item is in two sources.
pub type Layout {
  pub readonly box: PrizeBox,
  pub readonly banner: Banner,
  pub readonly sources: List<Source>,
}
  claim @banner.schedule.follows(@box.pity) and catalog.are_few_enough(@box.draws)

// Python's answer can't be right, so nothing is published.
pub data WrongAnswer { message: Text }

pub fn Layout.of(prizes: Catalog, box: PrizeBox) -> Layout {
  claim if succeeds { result.box == box }

  // Closing a table could hide a cycle through it, so the whole box is flattened first.
  everything = flatten(prizes, box.root, [])
  for name in box.owned {
    if not everything.names.has(name) { refuse("the owned item \"{name}\" isn't in this box") }
  }

  for name in box.tables_with_rules() {
    if not flatten(prizes, box.root, [name]).names.has(name) {
      refuse("the table \"{name}\" isn't in this box")
    }
  }

  protected = box.no_duplicates.map(name => Text(name))
  top = flatten(prizes, box.root, box.tables_with_rules())
  var rates = Map<Text, Rate>()
  if box.pity is some(pity) {
    rates = rates_with_pity(top, flatten(prizes, pity.inner, protected), pity.inner)
  } else {
    for at, name in top.names {
      rates[name] = Rate(top.spread.chance(at), impossible, impossible)
    }
  }

  var sources = List<Source>()
  for name, rate in rates {
    items = if protected.has(name) {
      protected_items(prizes, box, name)
    } else {
      Shares { names: [name], spread: Spread.certain(0, 1) }
    }

    sources.push(Source { name, rate, items })
  }

  check_sources_are_apart(sources)

  // The limits come last, so that a box with another mistake is told of that one.
  check_draw_counts(box.draws)
  schedule = if box.pity is some(pity) {
    Schedule.of(pity, top.chance_of(pity.inner))
  } else {
    Schedule.always()
  }

  for name in Set.of(protected) {
    source = sources.first_where(source => source.name == name) else panic("it's in the box")
    if kinds.are_over(missing_weights(source, box.owned), max_kinds) {
      refuse("the protected table \"{name}\" has too many different weights")
    }
  }

  Layout { box, banner: Banner.of(schedule, Schedule.always()), sources }
}

// Returns the items that a draw from this table can give.
pub fn items_in(prizes: Catalog, name: Str) -> List<Text> {
  shares = flatten(prizes, name, [])
  var items = List<Text>()
  for at, item in shares.names {
    if not shares.spread.chance(at).is_zero() { items.push(item) }
  }

  prizes.in_file_order(items)
}

fn refuse(take message: Text) { fail Invalid { message } }

// Flattens everything below `root`, except that each table in `closed` stays one prize.
fn flatten(prizes: Catalog, root: Str, closed: [Text]) -> Shares {
  shares = OldOdds.flatten(old_odds.tables_of(prizes, root, closed), root)
  spread = Spread.of(shares.map(share => share.chance))
    else fail WrongAnswer { message: "the flattened chances of \"{root}\" don't add up to one" }
  Shares { names: shares.map(share => share.name), spread }
}

fn Shares.chance_of(self, name: Str) -> Chance {
  at = @names.find_where(each_name => each_name == name) else return impossible
  @spread.chance(at)
}

// A hit is shared as in `inside`, and a miss among the rest of `top`.
fn rates_with_pity(top: Shares, inside: Shares, pity_table: Str) -> Map<Text, Rate> {
  miss = fraction.opposite(top.chance_of(pity_table))
  var rates = Map<Text, Rate>()
  for at, name in inside.names {
    rates[name] = Rate(inside.spread.chance(at), impossible, impossible)
  }

  for at, name in top.names {
    if name == pity_table { continue }

    // If the box gives nothing but the pity table, no draw misses.
    on_miss = if miss.is_zero() { impossible } else { top.spread.chance(at).divided_by(miss) }
    rates[name] = Rate(inside.chance_of(name), impossible, on_miss)
  }

  rates
}

// A rule inside a protected table would compete with it for the same items, in a way that only the
// game's server knows.
fn protected_items(prizes: Catalog, box: PrizeBox, name: Str) -> Shares {
  others = box.tables_with_rules().filter(other => other != name)
  items = flatten(prizes, name, others)
  if others.first_where(other => items.names.has(other)) is some(inner) {
    refuse("the protected table \"{name}\" contains \"{inner}\", which has a rule of its own")
  }

  items
}

fn check_sources_are_apart(sources: [Source]) {
  var seen = Set<Text>()
  for source in sources {
    for name in source.items.names {
      if seen.has(name) {
        refuse("\"{name}\" is in a protected table, and also outside that table")
      }

      seen.add(name)
    }
  }
}

fn check_draw_counts(counts: [Draws]) {
  claim succeeds == catalog.are_few_enough(counts)

  if counts.any(count => count > max_draws) {
    refuse("a draw count is over {max_draws.with_commas()}")
  }
}

pub spec fn is_missing(source: Source, owned: [Text], at: Int) -> Bool {
  source.items.spread.allows(at)
    and source.items.names.get(at) is some(name)
    and not owned.has(name)
}

pub spec fn missing_count(source: Source, owned: [Text], end: Int) -> Int {
  range_list(0, end).count(at => is_missing(source, owned, at))
}

// Returns the weights of the source's items that the player can win and doesn't own.
pub fn missing_weights(source: Source, owned: [Text]) -> List<Positive> {
  claim result.size == missing_count(source, owned, source.items.names.size)

  weights = source.items.spread.weights
  var missing = List<Positive>()
  for at, name in source.items.names {
    invariant missing.size == missing_count(source, owned, at)

    if not owned.has(name) and not weights[at].is_zero() { missing.push(weights[at]) }
  }

  missing
}
