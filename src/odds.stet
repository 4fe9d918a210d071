// A box's exact odds, for a player who has the box's starting counts.
import ./banner { Banner }
import ./catalog { Catalog, DrawCounts, Draws, PrizeBox }
import ./fraction { Chance, Fraction, Fractions, Positive, certain, impossible }
import ./layout { Layout, Source }
import ./offer { Offer }
import ./route { Route }
import ./spread { Spread }
import ./stages { Progress, Rate, Stages }
import ./steady
import ./target { Target }
import ./waiting

// `within` has the chance of winning it at least once, for each of the box's draw counts.
// `expected_draws` is none if it can't be won.
pub data Prize { name: Text, target: Target, within: List<Chance>, expected_draws: Fraction? }

// **No false promise, and no hidden prize.** A chance is one only if no run of that many draws can
// fail, and zero only if none can win. A prize that some run wins has its expected draws.
pub spec fn Prize.is_honest(self, banner: Banner, draw_counts: [Draws]) -> Bool {
  @within.size == draw_counts.size
    and (every at, draws in draw_counts { @target.is_honest_within(banner, draws, @within[at]) })
    and if @target.can_be_won(banner) { @expected_draws is not none }
}

pub type Odds {
  pub readonly box: PrizeBox,
  pub readonly banner: Banner,
  pub readonly items: List<Prize>,
  pub readonly pity_table: Prize?,      // winning anything through the pity table
  pub readonly featured_table: Prize?,  // the same for the featured table
  pub readonly on_draw: List<Spread>,   // for each draw count, each item's chance on that very draw
  pub readonly offer: Offer,
}
  claim catalog.are_few_enough(@box.draws)
  claim @banner.follows(@box)
  claim every item in @items { item.is_honest(@banner, @box.draws) }
  claim if @pity_table is some(prize) { prize.is_honest(@banner, @box.draws) }
  claim if @featured_table is some(prize) { prize.is_honest(@banner, @box.draws) }

  // Each published draw has a chance for every item, which is above zero if it can give that item.
  claim @on_draw.size == @box.draws.size
  claim every at, spread in @on_draw {
    spread.weights.size == @items.size and every index, item in @items {
      if item.target.can_come_on(@banner, @box.draws[at]) { spread.allows(index) }
    }
  }

  // **No prize is retired.** An item is named as retired only if the box asks for that, and no run
  // of any length can win it.
  claim if not @box.hide_retired { @offer.retired.is_empty() }
  claim every item in @items {
    if @offer.retired.has(item.name) { not item.target.can_be_won(@banner) }
  }

pub fn Odds.of(prizes: Catalog, laid_out: Layout) -> Odds {
  claim if succeeds {
    result.box == laid_out.box and result.banner == laid_out.banner
  }

  // Each item's target is the one that its source gives it.
  claim if succeeds {
    every item in result.items {
      any source in laid_out.sources {
        is_target_in(source, laid_out.box.owned, item.name, item.target)
      }
    }
  }

  // Every hit that can happen wins the pity table, and nothing else does.
  claim if succeeds {
    result.pity_table?.name == laid_out.box.pity?.inner
      and if result.pity_table is some(prize) {
        prize.target.is_any_hit(counts_loss: laid_out.banner.toss.hits.size > 1)
      }
  }

  // Every hit but a loss wins the featured table, and nothing else does.
  claim if succeeds {
    result.featured_table?.name == laid_out.box.featured()?.inner
      and if result.featured_table is some(prize) { prize.target.is_any_hit(counts_loss: false) }
  }

  Layout { box, banner, sources } = laid_out
  var solver = Solver { banner, draw_counts: box.draws }, found = Map<Text, Figures>()
  for source in sources {
    invariant every name, figures in found {
      figures.is_honest(banner, box.draws)
        and any from in sources { is_target_in(from, box.owned, name, figures.target) }
    }

    for at, figures in solver.solve_source(source, box.owned) {
      found[source.items.names[at]] = figures
    }
  }

  names = prizes.in_file_order(found.keys())
  in_order = names.map(name => found.get(name) else panic("each item was found"))
  items = List.filled_by(names.size, at => in_order[at].prize(names[at]))
  on_draw = List.filled_by(box.draws.size, at => one_draw(in_order, at))

  pity_table =
    box.pity.map(pity => solver.solve_any_hit(counts_loss: banner.can_lose()).prize(pity.inner))
  featured_table =
    box.featured().map(featured => solver.solve_any_hit(counts_loss: false).prize(featured.inner))
  offer = Offer.of(prizes, box, items)
  Odds { box, banner, items, pity_table, featured_table, on_draw, offer }
}

// Returns each item's chance on the draw at this position among the draw counts.
fn one_draw(items: [Figures], at: Size) -> Spread {
  claim result.weights.size == items.size
  claim every index, item in items {
    if item.on_draw.get(at) is some(chance) and chance.numerator.value() > 0 {
      result.allows(index)
    }
  }

  Spread.of(items.map(item => item.on_draw[at])) else panic("a draw gives one item")
}

// Returns the positions of the items that have rows, in both the report and the notice.
pub fn Odds.items_with_rows(self) -> List<Size> {
  // **Rows or retired,** and never both.
  claim every at, item in @items { result.has(at) != @offer.retired.has(item.name) }

  var found = List<Size>()
  for at, item in @items {
    if not @offer.retired.has(item.name) { found.push(at) }
  }

  found
}

// Returns the chance that the draw at each count gives this item.
pub fn Odds.chances_on_draw(self, item: Size) -> List<Chance> {
  require item < @items.size
  claim never panics
  claim result.size == @on_draw.size
  claim every at, spread in @on_draw {
    result[at].numerator == spread.weights[item] and result[at].denominator == spread.total
  }

  @on_draw.map(spread => spread.chance(item))
}

spec fn is_target_at(source: Source, owned: [Text], at: Int, target: Target) -> Bool {
  target.rate == source.rate
    and source.items.spread.weights.get(at) == target.share.numerator
    and target.share.denominator == source.items.spread.total
    and source.items.names.get(at) is some(name)
    and target.is_owned == owned.has(name)
    and target.others_missing
      == layout.missing_count(source, owned, source.items.names.size)
        - if layout.is_missing(source, owned, at) { 1 } else { 0 }
}

spec fn is_target_in(source: Source, owned: [Text], name: [u8], target: Target) -> Bool {
  any at, listed in source.items.names {
    listed == name and is_target_at(source, owned, at, target)
  }
}

data Figures {
  target: Target,
  on_draw: List<Fraction>,
  within: List<Chance>,
  expected_draws: Fraction?,
}

spec fn Figures.is_honest(self, banner: Banner, draw_counts: [Draws]) -> Bool {
  @within.size == draw_counts.size
    and @on_draw.size == draw_counts.size
    and (every at, draws in draw_counts { @target.is_honest_within(banner, draws, @within[at]) })
    and (every at, draws in draw_counts {
      if @target.can_come_on(banner, draws) { @on_draw[at].numerator.value() > 0 }
    })
    and if @target.can_be_won(banner) { @expected_draws is not none }
}

fn Figures.prize(self, name: Str) -> Prize {
  Prize { name, target: @target, within: @within, expected_draws: @expected_draws }
}

data Timeline { progress: List<Progress>, expected_draws: Fractions? }

// Most items share their stages with others, and a timeline is the slow part, so each is kept.
type Solver { banner: Banner, draw_counts: DrawCounts, timelines: Map<Stages, Timeline> = Map() }
  claim catalog.are_few_enough(@draw_counts)

  // A timeline is kept under the stages that it's for.
  claim every all, timeline in @timelines {
    timeline.progress.size == @draw_counts.size
      and (every at, draws in @draw_counts { timeline.progress[at].is_honest(@banner, all, draws) })
      and (timeline.expected_draws is not none)
        == every rate in all { waiting.can_clear(@banner, rate) }
  }

// `missing` has the weights of the source's items that the player can win and doesn't own.
fn Solver.solve(edit self, target: Target, missing: [Positive]) -> Figures {
  proved require missing.size
    == target.others_missing + if target.is_owned or target.share.is_zero() { 0 } else { 1 }
  claim @banner == old @banner and @draw_counts == old @draw_counts
  claim result.target == target and result.is_honest(@banner, @draw_counts)

  chance = steady.chance_of(@banner, target) else return @follow(Route.to(target, missing))
  Figures {
    target,
    on_draw: List.filled(@draw_counts.size, chance),
    within: @draw_counts.map(draws => steady.within(chance, draws)),
    expected_draws: steady.expected_draws(chance),
  }
}

fn Solver.follow(edit self, route: Route) -> Figures {
  claim @banner == old @banner and @draw_counts == old @draw_counts
  claim result.target == route.target and result.is_honest(@banner, @draw_counts)

  if not @timelines.has(route.stages) {
    @timelines[route.stages] = Timeline {
      progress: stages.progress(@banner, route.stages, @draw_counts),
      expected_draws: waiting.expected_draws(@banner, route.stages),
    }
  }

  timeline = @timelines.get(route.stages) else panic("it was just added")
  Figures {
    target: route.target,
    on_draw: timeline.progress.map(at => route.on_draw(at)),
    within: timeline.progress.map(at => route.within(at)),
    expected_draws: route.expected_draws(timeline.expected_draws),
  }
}

fn Solver.solve_any_hit(edit self, counts_loss: Bool) -> Figures {
  claim @banner == old @banner and @draw_counts == old @draw_counts
  claim result.target.is_any_hit(counts_loss) and result.is_honest(@banner, @draw_counts)

  target = Target {
    rate: Rate(certain, if counts_loss { certain } else { impossible }, impossible),
    share: certain,
    is_owned: false,
    others_missing: 0,
  }

  @solve(target, [certain.numerator])
}

// Returns the figures of each of the source's items, in its order.
fn Solver.solve_source(edit self, source: Source, owned: [Text]) -> List<Figures> {
  claim @banner == old @banner and @draw_counts == old @draw_counts
  claim result.size == source.items.names.size
  claim every at, figures in result {
    is_target_at(source, owned, at, figures.target) and figures.is_honest(@banner, @draw_counts)
  }

  // A route costs time for every missing item, so there's none for a source that gives nothing.
  claim before Route.to(_, _) { waiting.can_clear(old @banner, source.rate) }

  missing = layout.missing_weights(source, owned)

  // Items of one weight have the same target, unless only some of them are owned.
  var solved = Map<Target, Figures>(), found = List<Figures>()
  for at, name in source.items.names {
    invariant every target, figures in solved {
      figures.target == target and figures.is_honest(@banner, @draw_counts)
    }

    invariant found.size == at
    invariant every done, figures in found {
      is_target_at(source, owned, done, figures.target) and figures.is_honest(@banner, @draw_counts)
    }

    (share, is_owned) = (source.items.spread.chance(at), owned.has(name))
    others_missing = if is_owned or share.is_zero() { missing.size } else { missing.size - 1 }
    wanted = Target { rate: copy source.rate, share, is_owned, others_missing }
    found.push(solved.get_or_insert_by(wanted, () => @solve(wanted, missing)))
  }

  found
}
