// A box is *ambiguous* if a protected table contains another table that has a rule, or an item
// that's also outside it. The two would compete for the same items, in a way that only the game's
// server knows.
import ./catalog { Catalog, Node, PrizeBox }
import ./nesting
import ./old_odds { OldOdds }

// The order in which to go through a table's prizes. It only decides which reason is found first.
type Order = graph | older_module

// Returns why the box is ambiguous, if it is. Of several reasons, it gives the first in the older
// module's order. That costs a call of Python, so a box is first tried in the graph's.
pub fn reason(prizes: Catalog, box: PrizeBox) -> Text? {
  if box.no_duplicates.is_empty() { return none }
  found = try first_reason(prizes, box, :graph)
  first_reason(prizes, box, :older_module) else found
}

fn first_reason(prizes: Catalog, box: PrizeBox, order: Order) -> Text? {
  protected = Set.of(box.no_duplicates.map(name => prizes.node(name)))
  with_rules = Set.of(box.tables_with_rules().map(name => prizes.node(name)))
  sources = sources_of(prizes, box, protected, order)

  above_rules = nesting.tables_above(prizes, prizes.node(box.root), with_rules)
  for outer in sources {
    if prizes.is_table(outer) and protected.has(outer) and above_rules.has(outer) {
      (name, inner) = (prizes.name(outer), prizes.name(nearest_rule(prizes, outer, with_rules)))
      return "the protected table \"{name}\" contains \"{inner}\", which has a rule of its own"
    }
  }

  item = try first_shared_item(prizes, sources, protected, order)
  "\"{prizes.name(item)}\" is in a protected table, and also outside that table"
}

// Returns the first item that turns up in a second source.
fn first_shared_item(
  prizes: Catalog,
  sources: [Node],
  protected: Set<Node>,
  order: Order,
) -> Node? {
  var source_of = Map<Node, Node>()
  source_of.reserve(sources.size)
  for source in sources {
    if not prizes.is_table(source) {
      if source_of.get_or_insert(source, source) != source { return source }
    } else if protected.has(source) {
      for item in below(prizes, source, Set(), order) {
        if source_of.get_or_insert(item, source) != source { return item }
      }
    }
  }

  none
}

// Returns what the featured table gives, then the pity table and then the rest of the box. Each
// protected table counts as one prize, and one may be listed more than once.
fn sources_of(prizes: Catalog, box: PrizeBox, protected: Set<Node>, order: Order) -> List<Node> {
  var sources = List<Node>(), closed = copy protected
  for level in [box.featured()?.inner, box.pity?.inner, box.root] {
    outer = prizes.node(level else continue)
    sources.append(below(prizes, outer, closed, order))
    closed.add(outer)
  }

  sources
}

// Returns the first of the tables with rules that's below `outer` with none of the others between.
fn nearest_rule(prizes: Catalog, outer: Node, with_rules: Set<Node>) -> Node {
  others = with_rules.keys().filter(other => other != outer)
  held = Set.of(nesting.prizes_below(prizes, outer, Set.of(others)))
  others.first_where(other => held.has(other)) else panic("it's above one of them")
}

fn below(prizes: Catalog, root: Node, closed: Set<Node>, order: Order) -> List<Node> {
  match order {
    :graph => nesting.prizes_below(prizes, root, closed)
    :older_module => {
      name = prizes.name(root)
      tables = old_odds.tables_of(prizes, name, closed.map(node => prizes.name(node)))
      OldOdds.flatten(tables, name).map(share => prizes.node(share.name))
    }
  }
}
