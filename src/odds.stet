// A box's exact odds, for a player who starts with no misses.
import big { Nat }
import ./catalog { Catalog, DrawCounts, PrizeBox }
import ./fraction { Chance, Fraction, Fractions, Positive, certain, impossible }
import ./layout { Layout, Source }
import ./pick_order
import ./schedule { Schedule }
import ./spread { Spread }
import ./stages { Progress, Rate, Stages }
import ./waiting

// `within` has the chance of winning it at least once, for each of the box's draw counts.
// `expected_draws` is none if it can't be won.
pub data Prize { name: Text, within: List<Chance>, expected_draws: Fraction? }

pub type Odds {
  pub readonly box: PrizeBox,
  pub readonly schedule: Schedule,
  pub readonly items: List<Prize>,
  pub readonly pity_table: Prize?,  // winning anything through the pity table
  pub readonly on_draw: List<Spread>,  // for each draw count, each item's chance on that very draw
  pub readonly contents: Map<Text, List<Text>>,  // the items of each table that has a rule
}
  claim @schedule.follows(@box.pity)

pub fn Odds.of(prizes: Catalog, box: PrizeBox) -> Odds {
  claim if succeeds { result.box == box }

  Layout { schedule, sources } = Layout.of(prizes, box)
  var solver = Solver { schedule, draw_counts: box.draws }, found = Map<Text, Figures>()
  for source in sources {
    for name, figures in solver.solve_source(source, box.owned) { found[name] = figures }
  }

  items = prizes.item_names().filter_map(name => found.get(name)?.prize(name))
  in_order = items.map(item => found.get(item.name) else panic("each item was found"))
  on_draw = List.filled_by(box.draws.size, at => {
    Spread.of(in_order.map(figures => figures.on_draw[at])) else panic("a draw gives one item")
  })

  pity_table =
    box.pity.map(pity => solver.solve(Route.single(Rate(certain, impossible))).prize(pity.inner))
  var contents = Map<Text, List<Text>>()
  for name in box.tables_with_rules() { contents[name] = layout.items_in(prizes, name) }
  Odds { box, schedule, items, pity_table, on_draw, contents }
}

// Returns the chance that the draw at each count gives this item.
pub fn Odds.chances_on_draw(self, item: Size) -> List<Chance> {
  claim result.size == @on_draw.size
  claim every at, spread in @on_draw { result[at] == spread.chance(item) }

  @on_draw.map(spread => spread.chance(item))
}

// How an item is won. It first comes as one of `stages` is cleared, and `first_at` has the chance
// of each. After the last stage, a win gives it with the chance `again`.
data Route { stages: Stages, first_at: Spread, again: Chance }

fn Route.single(rate: Rate) -> Route {
  Route { stages: [rate], first_at: Spread.certain(0, 1), again: certain }
}

// `missing` has the weights of the source's items that the player can win and doesn't own.
fn route_to(source: Source, item: Size, is_owned: Bool, missing: [Positive]) -> Route {
  share = source.items.spread.chance(item)
  if share.is_zero() { return Route.single(Rate(impossible, impossible)) }

  if is_owned {
    // It can't come until every missing item has. Those stages are put over the last one's total.
    unchanged = Fraction { numerator: share.denominator, denominator: share.denominator }
    all = List.filled(missing.size, source.rate.times(unchanged)) + [source.rate.times(share)]
    return Route { stages: all, first_at: Spread.certain(missing.size, all.size), again: certain }
  }

  var others = copy missing
  weight = others.remove(others.find(share.numerator) else panic("the item is missing"))
  Route {
    stages: List.filled(missing.size, source.rate),
    first_at: pick_order.position(weight, others),
    again: share,
  }
}

data Figures { on_draw: List<Fraction>, within: List<Chance>, expected_draws: Fraction? }

fn Figures.prize(self, name: Str) -> Prize {
  Prize { name, within: @within, expected_draws: @expected_draws }
}

data Timeline { progress: List<Progress>, expected_draws: Fractions? }

// Most items share their stages with others, and a timeline is the slow part, so each is kept.
type Solver {
  schedule: Schedule,
  draw_counts: DrawCounts,
  timelines: Map<List<Rate>, Timeline> = Map(),
}

fn Solver.solve(edit self, route: Route) -> Figures {
  if not @timelines.has(route.stages) {
    @timelines[route.stages] = Timeline {
      progress: stages.progress(@schedule, route.stages, @draw_counts),
      expected_draws: waiting.expected_draws(@schedule, route.stages),
    }
  }

  timeline = @timelines.get(route.stages) else panic("it was just added")
  Figures {
    on_draw: timeline.progress.map(at => {
      route.first_at.average(at.clearing).plus(at.extra_win.times(route.again))
    }),
    within: timeline.progress.map(at => route.first_at.average(at.cleared)),
    expected_draws: timeline.expected_draws.map(draws => route.first_at.average(draws)),
  }
}

fn Solver.solve_source(edit self, source: Source, owned: [Text]) -> Map<Text, Figures> {
  weights = source.items.spread.weights
  var missing = List<Positive>()
  for at, name in source.items.names {
    if not owned.has(name) and not weights[at].is_zero() { missing.push(weights[at]) }
  }

  // Items of one weight have the same figures, unless only some of them are owned.
  var solved = Map<(Nat, Bool), Figures>(), found = Map<Text, Figures>()
  for at, name in source.items.names {
    is_owned = owned.has(name)
    found[name] = solved.get_or_insert_by((weights[at], is_owned), () => {
      @solve(route_to(source, at, is_owned, missing))
    })
  }

  found
}
