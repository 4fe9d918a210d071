// Every reason to refuse a box, in the order that they're told. Python is only asked to help word a
// mistake that has been found, so a box that passes costs little, however many of them there are.
import ./banner { Banner }
import ./catalog { Catalog, Draws, Invalid, Node, PrizeBox }
import ./fraction { Positive, certain }
import ./kinds
import ./nesting
import ./old_odds { OldOdds }

const max_draws = 100_000
const max_kinds = 300_000

// One of these serves all the boxes of a file.
pub type Checker { limit: kinds.Limit }

pub fn Checker.new() -> Checker { Checker { limit: kinds.Limit(max_kinds) } }

pub fn Checker.accept(edit self, prizes: Catalog, box: PrizeBox) {
  claim if succeeds { catalog.are_few_enough(box.draws) }

  root = prizes.node(box.root)
  if not nesting.can_be_flattened(prizes, root) {
    _ = names_below(prizes, box.root, [])
    panic("the older module says what's wrong with such tables")
  }

  check_names(prizes, box)
  if is_ambiguous(prizes, box) { refuse(ambiguity(prizes, box)) }

  // Only the start is checked after the limits, so a box with another mistake is told of that one.
  check_draw_counts(box.draws)
  pity_table = prizes.node(box.pity?.inner else box.root)
  hit = box.pity.map(_ => nesting.chance_of(prizes, root, pity_table))
  toss = box.featured().map(rule => nesting.chance_of(prizes, pity_table, prizes.node(rule.inner)))
  var banner = Banner.for_box(box, hit else certain, toss else certain)
  check_kinds(prizes, box, edit @limit)
  banner.start_at(box.start)
}

fn refuse(take message: Text) { fail Invalid { message } }

fn check_names(prizes: Catalog, box: PrizeBox) {
  is_in_box = nesting.reached(prizes, prizes.node(box.root))
  for name in box.owned {
    if not prizes.item_order.has(name) or not is_in_box[prizes.node(name)] {
      refuse("the owned item \"{name}\" isn't in this box")
    }
  }

  for name in Set.of(box.tables_with_rules()) {
    if box.pity is some(pity) and pity.featured?.inner == name {
      if not is_only_inside(prizes, box.root, pity.inner, name) {
        refuse("the featured table \"{name}\" must be only inside the pity table")
      }
    } else if not is_in_box[prizes.node(name)] {
      refuse("the table \"{name}\" isn't in this box")
    }
  }
}

fn is_only_inside(prizes: Catalog, root: Str, pity_table: Str, featured: Str) -> Bool {
  (outer, inner) = (prizes.node(pity_table), prizes.node(featured))
  inner != outer
    and nesting.reached(prizes, outer)[inner]
    and not nesting.reached(prizes, prizes.node(root), closed: outer)[inner]
}

// Whether a protected table contains another table that has a rule, or something that's also
// outside it. The two would compete for the same items, in a way that only the game's server knows.
fn is_ambiguous(prizes: Catalog, box: PrizeBox) -> Bool {
  if box.no_duplicates.is_empty() { return false }
  protected = Set.of(box.no_duplicates.map(name => prizes.node(name)))
  with_rules = Set.of(box.tables_with_rules().map(name => prizes.node(name)))

  // The protected table that each table or item is in, if any.
  root = prizes.node(box.root)
  var keepers = Map<Node, Node?>()
  keepers[root] = none
  for outer in reverse nesting.innermost_first(prizes, root) {
    keeper: Node? = if protected.has(outer) { outer } else { keepers[outer] }
    for inner in prizes.nesting.successors(outer) {
      if keeper is not none and with_rules.has(inner) { return true }
      if keepers.get_or_insert(inner, keeper) != keeper { return true }
    }
  }

  false
}

// Says why the box is ambiguous. Of several reasons, it gives the first in the older module's
// order.
fn ambiguity(prizes: Catalog, box: PrizeBox) -> Text {
  protected = Set.of(box.no_duplicates.map(name => Text(name)))
  with_rules = box.tables_with_rules()
  var has_rule = List.filled(prizes.nesting.node_count, false)
  for name in with_rules { has_rule[prizes.node(name)] = true }
  leads_to_rule = prizes.nesting.ancestors(has_rule)

  sources = source_names(prizes, box, protected.keys())
  for name in sources {
    contents = prizes.nesting.successors(prizes.node(name))
    if protected.has(name) and contents.any(inner => leads_to_rule[inner]) {
      others = with_rules.filter(other => other != name)
      held = Set.of(names_below(prizes, name, others))
      inner = others.first_where(other => held.has(other)) else panic("it leads to one")
      return "the protected table \"{name}\" contains \"{inner}\", which has a rule of its own"
    }
  }

  var seen = Set<Text>()
  for source in sources {
    for name in if protected.has(source) { names_below(prizes, source, []) } else { [source] } {
      if seen.has(name) {
        return "\"{name}\" is in a protected table, and also outside that table"
      }

      seen.add(name)
    }
  }

  panic("the box is ambiguous")
}

// Returns what the featured table gives, then the pity table and then the rest of the box. Each
// protected table is one name.
fn source_names(prizes: Catalog, box: PrizeBox, protected: [Text]) -> Set<Text> {
  var names = Set<Text>(), closed = copy protected
  for level in [box.featured()?.inner, box.pity?.inner, box.root] {
    outer = level else continue
    names.extend(names_below(prizes, outer, closed))
    closed.push(outer)
  }

  names
}

fn names_below(prizes: Catalog, root: Str, closed: [Text]) -> List<Text> {
  OldOdds.flatten(old_odds.tables_of(prizes, root, closed), root).map(share => share.name)
}

fn check_draw_counts(counts: [Draws]) {
  claim succeeds == catalog.are_few_enough(counts)

  if counts.any(count => count > max_draws) {
    refuse("a draw count is over {max_draws.with_commas()}")
  }
}

fn check_kinds(prizes: Catalog, box: PrizeBox, edit limit: kinds.Limit) {
  owned = Set.of(box.owned.map(name => prizes.node(name)))
  for name in Set.of(box.no_duplicates) {
    missing = nesting.item_weights(prizes, prizes.node(name))
      .filter_map((item, weight) => if owned.has(item) { none } else { Positive.of(weight) })
    if limit.is_broken_by(missing) {
      refuse("the protected table \"{name}\" has too many different weights")
    }
  }
}
