// Every reason to refuse a box, in the order that they're told. Python is only asked to help word a
// mistake that has been found, so a box that passes costs little, however many of them there are.
import ./ambiguity
import ./catalog { Catalog, Draws, Invalid, PrizeBox, Start }
import ./fraction { Positive }
import ./kinds
import ./nesting
import ./old_odds
import ./schedule { Schedule }

const max_draws = 100_000
const max_kinds = 300_000

// A box that has passed every check. It holds nothing that the checks worked out, since all of a
// file's boxes are accepted before any is laid out, and one schedule can have 10,000 chances.
pub type Accepted { pub readonly box: read PrizeBox }
  claim catalog.are_few_enough(@box.draws)

// One of these serves all the boxes of a file.
pub type Checker { limit: kinds.Limit }

pub fn Checker.new() -> Checker { Checker { limit: kinds.Limit(max_kinds) } }

pub fn Checker.accept(edit self, prizes: Catalog, box: PrizeBox) -> Accepted {
  claim if succeeds { result.box == box }

  check_tables(prizes, box)
  check_names(prizes, box)
  if ambiguity.reason(prizes, box) is some(reason) { refuse(reason) }

  // Only the start is checked after the limits, so a box with another mistake is told of that one.
  check_draw_counts(box.draws)
  (pity, toss) = schedules_of(prizes, box)
  check_featured_wait(pity, toss)
  check_kinds(prizes, box, edit @limit)
  check_start(box.start, pity, toss)
  Accepted { box }
}

fn refuse(take message: Text) { fail Invalid { message } }

fn check_tables(prizes: Catalog, box: PrizeBox) {
  if not nesting.can_be_flattened(prizes, prizes.node(box.root)) {
    refuse(old_odds.objection_to(prizes, box.root) else panic("the older module can't either"))
  }
}

fn check_names(prizes: Catalog, box: PrizeBox) {
  is_in_box = nesting.reached(prizes, prizes.node(box.root))
  for name in box.owned {
    if not prizes.item_order.has(name) or not is_in_box[prizes.node(name)] {
      refuse("the owned item \"{name}\" isn't in this box")
    }
  }

  for name in Set.of(box.tables_with_rules()) {
    if box.pity is some(pity) and pity.featured?.inner == name {
      if not is_only_inside(prizes, box.root, pity.inner, name) {
        refuse("the featured table \"{name}\" must be only inside the pity table")
      }
    } else if not is_in_box[prizes.node(name)] {
      refuse("the table \"{name}\" isn't in this box")
    }
  }
}

fn is_only_inside(prizes: Catalog, root: Str, pity_table: Str, featured: Str) -> Bool {
  (outer, inner) = (prizes.node(pity_table), prizes.node(featured))
  inner != outer
    and nesting.reached(prizes, outer)[inner]
    and not nesting.reached(prizes, prizes.node(root), closed: outer)[inner]
}

fn check_draw_counts(counts: [Draws]) {
  claim succeeds == catalog.are_few_enough(counts)

  if counts.any(count => count > max_draws) {
    refuse("a draw count is over {max_draws.with_commas()}")
  }
}

// Returns the pity's schedule and the toss's, by the graph's chances. Either is refused if it's too
// long by itself.
fn schedules_of(prizes: Catalog, box: PrizeBox) -> (Schedule, Schedule) {
  claim if succeeds {
    result.0.follows(box.pity) and result.1.follows_toss(box.featured())
  }

  rule = box.pity else return (Schedule.always(), Schedule.always())
  pity_table = prizes.node(rule.inner)
  pity = Schedule.of(rule, nesting.chance_of(prizes, prizes.node(box.root), pity_table))
  featured = rule.featured else return (pity, Schedule.always())
  share = nesting.chance_of(prizes, pity_table, prizes.node(featured.inner))
  (pity, Schedule.of_toss(featured, share))
}

fn check_featured_wait(pity: Schedule, toss: Schedule) {
  claim fails == (pity.weights.size * toss.weights.size > 10_000)

  schedule.check_wait(pity.tries() * toss.tries())
}

fn check_kinds(prizes: Catalog, box: PrizeBox, edit limit: kinds.Limit) {
  owned = Set.of(box.owned.map(name => prizes.node(name)))
  for name in Set.of(box.no_duplicates) {
    missing = nesting.item_weights(prizes, prizes.node(name))
      .filter_map((item, weight) => if owned.has(item) { none } else { Positive.of(weight) })
    if limit.is_broken_by(missing) {
      refuse("the protected table \"{name}\" has too many different weights")
    }
  }
}

fn check_start(start: Start, pity: Schedule, toss: Schedule) {
  claim succeeds == (start.misses < pity.weights.size and start.losses < toss.weights.size)

  if start.misses >= pity.tries() or start.losses >= toss.tries() {
    refuse("no player can have that start")
  }
}
