// A box's exact odds, for a player who has the box's starting counts.
import ./banner { Banner }
import ./catalog { Catalog, PrizeBox }
import ./fraction { Chance }
import ./layout { Layout }
import ./offer { Offer }
import ./prize { Prize }
import ./solver { Solution, Solver, is_target_in }
import ./spread { Spread }

pub type Odds {
  pub readonly box: PrizeBox,
  pub readonly banner: Banner,
  pub readonly items: List<Prize>,
  pub readonly pity_table: Prize?,      // winning anything through the pity table
  pub readonly featured_table: Prize?,  // the same for the featured table
  pub readonly on_draw: List<Spread>,   // for each draw count, each item's chance on that very draw
  pub readonly offer: Offer,
}
  claim catalog.are_few_enough(@box.draws)
  claim @banner.follows(@box)
  claim every item in @items { item.is_honest(@banner, @box.draws) }
  claim if @pity_table is some(prize) { prize.is_honest(@banner, @box.draws) }
  claim if @featured_table is some(prize) { prize.is_honest(@banner, @box.draws) }

  // Each published draw has a chance for every item, which is above zero if it can give that item.
  claim @on_draw.size == @box.draws.size
  claim every at, spread in @on_draw {
    spread.weights.size == @items.size and every index, item in @items {
      if item.target.can_come_on(@banner, @box.draws[at]) { spread.allows(index) }
    }
  }

  // **No prize is retired.** An item is named as retired only if the box asks for that, and no run
  // of any length can win it.
  claim if not @box.hide_retired { @offer.retired.is_empty() }
  claim every item in @items {
    if @offer.retired.has(item.name) { not item.target.can_be_won(@banner) }
  }

pub fn Odds.of(prizes: Catalog, laid_out: Layout) -> Odds {
  claim if succeeds {
    result.box == laid_out.box and result.banner == laid_out.banner
  }

  // Each item's target is the one that its source gives it.
  claim if succeeds {
    every item in result.items {
      any source in laid_out.sources {
        is_target_in(source, laid_out.box.owned, item.name, item.target)
      }
    }
  }

  // Every hit that can happen wins the pity table, and nothing else does.
  claim if succeeds {
    result.pity_table?.name == laid_out.box.pity?.inner
      and if result.pity_table is some(prize) { prize.target.is_any_hit(laid_out.banner) }
  }

  // Every hit but a loss wins the featured table, and nothing else does.
  claim if succeeds {
    result.featured_table?.name == laid_out.box.featured()?.inner
      and if result.featured_table is some(prize) { prize.target.is_any_featured() }
  }

  Layout { box, banner, sources } = laid_out
  var solver = Solver(banner, box.draws), found = Map<Text, Solution>()
  for source in sources {
    invariant every _, solution in found {
      solution.is_honest(banner, box.draws) and any from in sources {
        is_target_in(from, box.owned, solution.prize.name, solution.prize.target)
      }
    }

    for solution in solver.solve_source(source, box.owned) { found[solution.prize.name] = solution }
  }

  names = prizes.in_file_order(found.keys())
  in_order = names.map(name => found.get(name) else panic("each item was found"))
  items = in_order.map(solution => solution.prize)
  on_draw = List.filled_by(box.draws.size, at => one_draw(in_order, at))

  pity_table = box.pity.map(pity => solver.solve_any_hit(pity.inner))
  featured_table = box.featured().map(featured => solver.solve_any_featured(featured.inner))
  offer = Offer.of(prizes, box, items)
  Odds { box, banner, items, pity_table, featured_table, on_draw, offer }
}

// Returns each item's chance on the draw at this position among the draw counts.
fn one_draw(items: [Solution], at: Size) -> Spread {
  claim result.weights.size == items.size
  claim every index, item in items {
    if item.on_draw.get(at) is some(chance) and chance.numerator.value() > 0 {
      result.allows(index)
    }
  }

  Spread.of(items.map(item => item.on_draw[at])) else panic("a draw gives one item")
}

// Returns the positions of the items that have rows, in both the report and the notice.
pub fn Odds.items_with_rows(self) -> List<Size> {
  // **Rows or retired,** and never both.
  claim every at, item in @items { result.has(at) != @offer.retired.has(item.name) }

  var found = List<Size>()
  for at, item in @items {
    if not @offer.retired.has(item.name) { found.push(at) }
  }

  found
}

// Returns the chance that the draw at each count gives this item.
pub fn Odds.chances_on_draw(self, item: Size) -> List<Chance> {
  require item < @items.size
  claim never panics
  claim result.size == @on_draw.size
  claim every at, spread in @on_draw {
    result[at].numerator == spread.weights[item] and result[at].denominator == spread.total
  }

  @on_draw.map(spread => spread.chance(item))
}
