// Which of a box's items are retired, and which are on offer in each of its tables with a rule.
import ./catalog { Catalog, PrizeBox }
import ./layout
import ./prize { Prize }

pub type Offer {
  pub readonly retired: Set<Text>,  // the items that `hide_retired` leaves with no rows, in order
  pub readonly contents: Map<Text, List<Text>>,  // the items on offer in each table with a rule
}
  // **Nothing retired is on offer.** No table is said to hold a retired item.
  claim every _, names in @contents {
    every name in names { not @retired.has(name) }
  }

pub fn Offer.of(prizes: Catalog, box: PrizeBox, items: [Prize]) -> Offer {
  claim if succeeds and not box.hide_retired { result.retired.is_empty() }
  claim if succeeds {
    every item in items {
      if result.retired.has(item.name) { item.expected_draws is none }
    }
  }

  retired = if box.hide_retired { retired_among(items, prizes, box) } else { Set<Text>() }
  contents = contents_without(retired, prizes, box)
  Offer { retired, contents }
}

// Returns the items that have no chance by the weights, and are never won. Neither is enough alone,
// since a guarantee can give an item of a table with no weight, or shut out one that has weight.
fn retired_among(items: [Prize], prizes: Catalog, box: PrizeBox) -> Set<Text> {
  claim if succeeds {
    every item in items {
      if result.has(item.name) { item.expected_draws is none }
    }
  }

  var in_use = Set.of(items_in(prizes, box, box.root))
  for at, item in items {
    invariant every done in items[..at] { done.expected_draws is none or in_use.has(done.name) }

    if item.expected_draws is not none { in_use.add(item.name) }
  }

  Set.of(items.map(item => item.name).filter(name => not in_use.has(name)))
}

// A table whose items are all retired is left out.
fn contents_without(retired: Set<Text>, prizes: Catalog, box: PrizeBox) -> Map<Text, List<Text>> {
  var contents = Map<Text, List<Text>>()
  for name in box.tables_with_rules() {
    on_offer = items_in(prizes, box, name).filter(item => not retired.has(item))
    if not on_offer.is_empty() { contents[name] = on_offer }
  }

  contents
}

// Returns the items that a draw from this table can give. The pity table gives those of the
// featured table whatever its weight.
fn items_in(prizes: Catalog, box: PrizeBox, name: Str) -> List<Text> {
  var tables: List<Text> = [name], items = Set<Text>()
  if box.pity?.inner == name and box.featured() is some(featured) { tables.push(featured.inner) }
  for root in tables {
    shares = layout.flatten(prizes, root, [])
    for at, item in shares.names {
      if not shares.spread.chance(at).is_zero() { items.add(item) }
    }
  }

  prizes.in_file_order(items.keys())
}
