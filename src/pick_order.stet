// The order in which a protected table gives its items. Each pick is by weight among those that
// are left.
//
// Following every set of owned items would take 2^n steps. But an item of weight w comes before all
// of a set that weighs s with the chance w / (w + s), whatever else is in the table. So it's enough
// to count the sets by size and weight, and then use inclusion and exclusion.
import big { Nat }
import ./fraction { Positive, divide_exactly, subtract }
import ./spread { Spread }

// Returns the chance that an item of this weight is the first pick, the second, and so on.
pub fn position(weight: Positive, others: [Positive]) -> Spread {
  // It can come at any position. That's checked below, and not derived.
  claim result.weights.size == others.size + 1
  claim every at in 0..=others.size { result.allows(at) }

  // The sets, by what they weigh together with this item.
  by_total = count_sets(others).entry_list().group_by(entry => weight.add(entry.key.1))
  denominator = fraction.common_multiple(by_total.keys())

  // later[j] starts as the expected number of sets of j items that all come after this one.
  var later = List.filled(others.size + 1, Nat.zero())
  for total, sets in by_total {
    // The chance of coming before all of such a set. Keeping one for each total would take
    // gigabytes.
    before = divide_exactly(denominator, total).mul(weight)
    for MapEntry { key: (size, _), value: count } in sets {
      later[size] = later[size].add(count.mul(before))
    }
  }

  // As a polynomial that's E[(1 + y)^r], where r items come later. Putting y - 1 for y leaves the
  // chance of each r, and no step on the way goes below zero.
  for done in 0..others.size {
    for size in reverse done..others.size { later[size] = subtract(later[size], later[size + 1]) }
  }

  if later.any(chance => chance.is_zero()) { panic("the items can come in any order") }
  Spread.checked(later.reversed(), denominator) else panic("an item is picked exactly once")
}

// Counts the subsets of these items, by their size and their total weight.
fn count_sets(weights: [Positive]) -> Map<(Size, Nat), Nat> {
  var sets = Map<(Size, Nat), Nat>()
  sets[(0, Nat.zero())] = fraction.one()
  for weight in weights {
    for MapEntry { key: (size, sum), value: count } in sets.entry_list() {
      edit larger = sets.get_or_insert((size + 1, sum.add(weight)), Nat.zero())
      larger = larger.add(count)
    }
  }

  sets
}
