// Every reason to refuse a box, in the order that they're told. Python is only asked to help word a
// mistake that has been found, so a box that passes costs little, however many of them there are.
import ./ambiguity
import ./banner { Banner }
import ./catalog { Catalog, Draws, Invalid, PrizeBox }
import ./fraction { Positive, certain }
import ./kinds
import ./nesting
import ./old_odds

const max_draws = 100_000
const max_kinds = 300_000

// One of these serves all the boxes of a file.
pub type Checker { limit: kinds.Limit }

pub fn Checker.new() -> Checker { Checker { limit: kinds.Limit(max_kinds) } }

pub fn Checker.accept(edit self, prizes: Catalog, box: PrizeBox) {
  claim if succeeds { catalog.are_few_enough(box.draws) }

  root = prizes.node(box.root)
  if not nesting.can_be_flattened(prizes, root) {
    refuse(old_odds.objection_to(prizes, box.root) else panic("it refuses such tables too"))
  }

  check_names(prizes, box)
  if ambiguity.reason(prizes, box) is some(reason) { refuse(reason) }

  // Only the start is checked after the limits, so a box with another mistake is told of that one.
  check_draw_counts(box.draws)
  pity_table = prizes.node(box.pity?.inner else box.root)
  hit = box.pity.map(_ => nesting.chance_of(prizes, root, pity_table))
  toss = box.featured().map(rule => nesting.chance_of(prizes, pity_table, prizes.node(rule.inner)))
  var banner = Banner.for_box(box, hit else certain, toss else certain)
  check_kinds(prizes, box, edit @limit)
  banner.start_at(box.start)
}

fn refuse(take message: Text) { fail Invalid { message } }

fn check_names(prizes: Catalog, box: PrizeBox) {
  is_in_box = nesting.reached(prizes, prizes.node(box.root))
  for name in box.owned {
    if not prizes.item_order.has(name) or not is_in_box[prizes.node(name)] {
      refuse("the owned item \"{name}\" isn't in this box")
    }
  }

  for name in Set.of(box.tables_with_rules()) {
    if box.pity is some(pity) and pity.featured?.inner == name {
      if not is_only_inside(prizes, box.root, pity.inner, name) {
        refuse("the featured table \"{name}\" must be only inside the pity table")
      }
    } else if not is_in_box[prizes.node(name)] {
      refuse("the table \"{name}\" isn't in this box")
    }
  }
}

fn is_only_inside(prizes: Catalog, root: Str, pity_table: Str, featured: Str) -> Bool {
  (outer, inner) = (prizes.node(pity_table), prizes.node(featured))
  inner != outer
    and nesting.reached(prizes, outer)[inner]
    and not nesting.reached(prizes, prizes.node(root), closed: outer)[inner]
}

fn check_draw_counts(counts: [Draws]) {
  claim succeeds == catalog.are_few_enough(counts)

  if counts.any(count => count > max_draws) {
    refuse("a draw count is over {max_draws.with_commas()}")
  }
}

fn check_kinds(prizes: Catalog, box: PrizeBox, edit limit: kinds.Limit) {
  owned = Set.of(box.owned.map(name => prizes.node(name)))
  for name in Set.of(box.no_duplicates) {
    missing = nesting.item_weights(prizes, prizes.node(name))
      .filter_map((item, weight) => if owned.has(item) { none } else { Positive.of(weight) })
    if limit.is_broken_by(missing) {
      refuse("the protected table \"{name}\" has too many different weights")
    }
  }
}
