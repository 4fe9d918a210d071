// What the checks of a box need to know of its tables. Every box is checked before any is
// flattened, so this works on the file's graph, and costs little for each item. No published figure
// comes from here.
import big { Integer, Nat }
import ./catalog { Catalog, Node }
import ./fraction { Chance, Fraction, Fractions }

// Returns whether `root` leads to each node, whatever the weights, without entering `closed`.
pub fn reached(prizes: Catalog, root: Node, closed: Node? = none) -> List<Bool> {
  require root < prizes.nesting.node_count

  prizes.nesting.reached_along([root], (outer, _) => closed != Node(outer))
}

// Returns the tables that `root` leads to, whatever their weights. Each comes after all that it
// contains, unless there's a cycle.
pub fn innermost_first(prizes: Catalog, root: Node) -> List<Node> {
  require root < prizes.nesting.node_count

  prizes.nesting.postorder([root]).filter(node => prizes.is_table(node))
}

// Returns what a draw from `root` can give, whatever the weights, if each table in `closed` counts
// as one prize. An item is listed once for each of its entries.
pub fn prizes_below(prizes: Catalog, root: Node, closed: Set<Node>) -> List<Node> {
  var found = List<Node>(), tables = Set.of([root]), done = 0
  while done < tables.size {
    outer = tables.key_at(done)
    done += 1
    if closed.has(outer) {
      found.push(outer)
      continue
    }

    for inner in prizes.nesting.successors(outer) {
      if prizes.is_table(inner) { tables.add(inner) } else { found.push(inner) }
    }
  }

  found
}

// Returns the tables from `root` down that contain one of the tables in `goals`, at any depth. They
// are innermost first.
pub fn tables_above(prizes: Catalog, root: Node, goals: Set<Node>) -> Set<Node> {
  var above = Set<Node>()
  for outer in innermost_first(prizes, root) {
    contents = prizes.nesting.successors(outer)
    if contents.any(inner => prizes.is_table(inner) and (goals.has(inner) or above.has(inner))) {
      above.add(outer)
    }
  }

  above
}

// Whether every table that `root` leads to has some weight, and none contains itself.
pub fn can_be_flattened(prizes: Catalog, root: Node) -> Bool {
  var is_done = List.filled(prizes.tables.size, false)
  for outer in innermost_first(prizes, root) {
    contents = prizes.nesting.successors(outer)
    if contents.any(inner => prizes.is_table(inner) and not is_done[inner]) { return false }
    if prizes.tables.value_at(outer).all(entry => entry.weight == 0) { return false }
    is_done[outer] = true
  }

  true
}

// Returns the chance that a draw from `root` comes through the table `goal`, which is below it.
pub fn chance_of(prizes: Catalog, root: Node, goal: Node) -> Chance {
  units = unit_chances(prizes, [goal] + tables_above(prizes, root, Set.of([goal])).keys())
  units[0].times(total_of(prizes, goal)).reduced()
}

// Returns each item below `root`, with a weight that's in proportion to its chance.
pub fn item_weights(prizes: Catalog, root: Node) -> Map<Node, Nat> {
  tables = innermost_first(prizes, root)
  units = Fractions.of(unit_chances(prizes, tables)).numerators
  var weights = Map<Node, Nat>()
  for at, outer in tables {
    for index, entry in prizes.tables.value_at(outer) {
      if entry.item is none { continue }
      edit weight = weights.get_or_insert(prizes.nesting.successors(outer)[index], Nat.zero())
      weight = weight.add(units[at].mul(Nat.from_u64(u64(entry.weight))))
    }
  }

  weights
}

// For each table, returns the chance that one unit of its weight has in a draw from the last one.
// They're innermost first, and no way from the last to another of them leaves the list.
fn unit_chances(prizes: Catalog, tables: [Node]) -> List<Fraction> {
  var chances = Map.of(tables, node => (node, fraction.whole(0)))
  chances[tables[tables.size - 1]] = fraction.whole(1)
  for at, outer in reverse tables {
    unit = chances.value_at(at).divided_by(total_of(prizes, outer)).reduced()
    for index, entry in prizes.tables.value_at(outer) {
      if entry.inner is none { continue }
      edit chance = chances.get(prizes.nesting.successors(outer)[index]) else continue
      chance = chance.plus(unit.times(fraction.whole(u64(entry.weight)))).reduced()
    }

    chances[outer] = unit
  }

  chances.values()
}

fn total_of(prizes: Catalog, outer: Node) -> Fraction {
  total = prizes.tables.value_at(outer).sum(entry => i128(entry.weight))
  Fraction { numerator: Integer.from_i128(total).magnitude, denominator: fraction.one() }
}
