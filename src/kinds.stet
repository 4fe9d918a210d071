// Two sets of a table's items are of one *kind* if they have as many items and the same total
// weight. The work in pick_order grows with the number of kinds, so they're counted first.
import big { Nat }
import ./fraction { Positive }

// Whether the sets of these items, the empty one too, are of more than `limit` kinds. It stops at
// the first kind too many.
pub fn are_over(weights: [Positive], limit: Int) -> Bool {
  if 2.checked_pow(weights.size) is some(sets) and sets <= limit { return false }

  var kinds = Set<(Size, Nat)>()
  kinds.add((0, Nat.zero()))
  for weight, alike in weights.group_by(weight => weight) {
    // Another item of the same weight can only extend the kinds that the last one made.
    var extended = 0
    for _ in alike {
      known = kinds.size
      for at in extended..known {
        (size, sum) = kinds.key_at(at)
        kinds.put((size + 1, sum.add(weight)))
        if kinds.size > limit { return true }
      }

      extended = known
    }
  }

  false
}
