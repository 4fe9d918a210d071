// A box's exact odds, for a player who starts with no misses.
import big { Nat }
import ./catalog { Catalog, DrawCounts, PrizeBox }
import ./fraction { Chance, Fraction, Fractions, Positive, certain, impossible }
import ./layout { Layout, Source }
import ./route { Route }
import ./schedule { Schedule }
import ./spread { Spread }
import ./stages { Progress, Rate }
import ./target { Target }
import ./waiting

// `within` has the chance of winning it at least once, for each of the box's draw counts.
// `expected_draws` is none if it can't be won.
pub data Prize { name: Text, within: List<Chance>, expected_draws: Fraction? }

pub type Odds {
  pub readonly box: PrizeBox,
  pub readonly schedule: Schedule,
  pub readonly items: List<Prize>,
  pub readonly pity_table: Prize?,  // winning anything through the pity table
  pub readonly on_draw: List<Spread>,  // for each draw count, each item's chance on that very draw
  pub readonly contents: Map<Text, List<Text>>,  // the items of each table that has a rule
}
  claim @schedule.follows(@box.pity)

pub fn Odds.of(prizes: Catalog, box: PrizeBox) -> Odds {
  claim if succeeds { result.box == box }

  Layout { schedule, sources } = Layout.of(prizes, box)
  var solver = Solver { schedule, draw_counts: box.draws }, found = Map<Text, Figures>()
  for source in sources {
    for name, figures in solver.solve_source(source, box.owned) { found[name] = figures }
  }

  items = prizes.item_names().filter_map(name => found.get(name)?.prize(name))
  in_order = items.map(item => found.get(item.name) else panic("each item was found"))
  on_draw = List.filled_by(box.draws.size, at => {
    Spread.of(in_order.map(figures => figures.on_draw[at])) else panic("a draw gives one item")
  })

  pity_table = box.pity.map(pity => solver.solve(any_hit()).prize(pity.inner))
  var contents = Map<Text, List<Text>>()
  for name in box.tables_with_rules() { contents[name] = layout.items_in(prizes, name) }
  Odds { box, schedule, items, pity_table, on_draw, contents }
}

// Returns the chance that the draw at each count gives this item.
pub fn Odds.chances_on_draw(self, item: Size) -> List<Chance> {
  claim result.size == @on_draw.size
  claim every at, spread in @on_draw { result[at] == spread.chance(item) }

  @on_draw.map(spread => spread.chance(item))
}

// Returns the route to a prize that every hit gives.
fn any_hit() -> Route {
  target = Target {
    rate: Rate(certain, impossible),
    share: certain,
    is_owned: false,
    others_missing: 0,
  }

  Route.to(target, [certain.numerator])
}

data Figures { on_draw: List<Fraction>, within: List<Chance>, expected_draws: Fraction? }

fn Figures.prize(self, name: Str) -> Prize {
  Prize { name, within: @within, expected_draws: @expected_draws }
}

data Timeline { progress: List<Progress>, expected_draws: Fractions? }

// Most items share their stages with others, and a timeline is the slow part, so each is kept.
type Solver {
  schedule: Schedule,
  draw_counts: DrawCounts,
  timelines: Map<List<Rate>, Timeline> = Map(),
}

fn Solver.solve(edit self, route: Route) -> Figures {
  if not @timelines.has(route.stages) {
    @timelines[route.stages] = Timeline {
      progress: stages.progress(@schedule, route.stages, @draw_counts),
      expected_draws: waiting.expected_draws(@schedule, route.stages),
    }
  }

  timeline = @timelines.get(route.stages) else panic("it was just added")
  Figures {
    on_draw: timeline.progress.map(at => route.on_draw(at)),
    within: timeline.progress.map(at => route.within(at)),
    expected_draws: timeline.expected_draws.map(draws => route.first_at.average(draws)),
  }
}

fn Solver.solve_source(edit self, source: Source, owned: [Text]) -> Map<Text, Figures> {
  weights = source.items.spread.weights
  var missing = List<Positive>()
  for at, name in source.items.names {
    if not owned.has(name) and not weights[at].is_zero() { missing.push(weights[at]) }
  }

  // Items of one weight have the same figures, unless only some of them are owned.
  var solved = Map<(Nat, Bool), Figures>(), found = Map<Text, Figures>()
  for at, name in source.items.names {
    is_owned = owned.has(name)
    found[name] = solved.get_or_insert_by((weights[at], is_owned), () => {
      share = source.items.spread.chance(at)
      others_missing = if is_owned or share.is_zero() { missing.size } else { missing.size - 1 }
      @solve(Route.to(Target { rate: copy source.rate, share, is_owned, others_missing }, missing))
    })
  }

  found
}
