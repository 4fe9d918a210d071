// Works out each prize's exact figures, by its one chance if it's steady, and otherwise by
// following its route through the stages.
import ./banner { Banner }
import ./catalog { DrawCounts, Draws }
import ./fraction { Fraction, Fractions, Positive, certain, impossible }
import ./layout { Shares, Source }
import ./prize { Prize }
import ./route { Route }
import ./stages { Progress, Rate, Stages }
import ./steady
import ./target { Target }
import ./waiting

// `on_draw` has the chance that the very draw at each count gives the prize.
pub data Solution { prize: Prize, on_draw: List<Fraction> }

// Whether its prize is honest, and it has a chance on each of those draws that can give it.
pub spec fn Solution.is_honest(self, banner: Banner, draw_counts: [Draws]) -> Bool {
  @prize.is_honest(banner, draw_counts)
    and @on_draw.size == draw_counts.size
    and every at, draws in draw_counts {
      if @prize.target.can_come_on(banner, draws) { @on_draw[at].numerator.value() > 0 }
    }
}

data Timeline { progress: List<Progress>, expected_draws: Fractions? }

// Most items share their stages with others, and a timeline is the slow part, so each is kept.
pub type Solver {
  pub readonly banner: Banner,
  pub readonly draw_counts: DrawCounts,
  timelines: Map<Stages, Timeline>,
}
  claim catalog.are_few_enough(@draw_counts)

  // A timeline is kept under the stages that it's for.
  claim every all, timeline in @timelines {
    timeline.progress.size == @draw_counts.size
      and (every at, draws in @draw_counts { timeline.progress[at].is_honest(@banner, all, draws) })
      and (timeline.expected_draws is not none)
        == every rate in all { waiting.can_clear(@banner, rate) }
  }

pub fn Solver.new(banner: Banner, draw_counts: DrawCounts) -> Solver {
  proved require catalog.are_few_enough(draw_counts)
  claim result.banner == banner and result.draw_counts == draw_counts

  Solver { banner, draw_counts, timelines: Map() }
}

// Returns the solution for each of the source's items, in its order.
pub fn Solver.solve_source(edit self, source: Source, owned: [Text]) -> List<Solution> {
  claim @banner == old @banner and @draw_counts == old @draw_counts
  claim result.size == source.items.names.size
  claim every at, solution in result {
    solution.prize.name == source.items.names[at]
      and is_target_at(source, owned, at, solution.prize.target)
      and solution.is_honest(@banner, @draw_counts)
  }

  // A route costs time for every missing item, so there's none for a source that gives nothing.
  claim before Route.to(_, _) { waiting.can_clear(old @banner, source.rate) }

  missing = layout.missing_weights(source, owned)

  // Items of one weight have the same target, unless only some of them are owned.
  var solved = Map<Target, Solution>(), found = List<Solution>()
  for at, name in source.items.names {
    invariant every target, solution in solved {
      solution.prize.target == target and solution.is_honest(@banner, @draw_counts)
    }

    invariant found.size == at
    invariant every done, solution in found {
      solution.prize.name == source.items.names[done]
        and is_target_at(source, owned, done, solution.prize.target)
        and solution.is_honest(@banner, @draw_counts)
    }

    (share, is_owned) = (source.items.spread.chance(at), owned.has(name))
    others_missing = if is_owned or share.is_zero() { missing.size } else { missing.size - 1 }
    wanted = Target { rate: copy source.rate, share, is_owned, others_missing }
    alike = solved.get_or_insert_by(wanted, () => @solve(name, wanted, missing))
    found.push(Solution { ..alike, prize: Prize { ..alike.prize, name } })
  }

  found
}

// Returns the pity table's "Any from" row.
pub fn Solver.solve_any_hit(edit self, name: Str) -> Prize {
  claim @banner == old @banner and @draw_counts == old @draw_counts
  claim result.name == name and result.target.is_any_hit(@banner)
  claim result.is_honest(@banner, @draw_counts)

  @solve_as_item(name, Rate.in_banner(@banner, certain, certain, impossible))
}

// Returns the featured table's.
pub fn Solver.solve_any_featured(edit self, name: Str) -> Prize {
  claim @banner == old @banner and @draw_counts == old @draw_counts
  claim result.name == name and result.target.is_any_featured()
  claim result.is_honest(@banner, @draw_counts)

  @solve_as_item(name, Rate.in_banner(@banner, certain, impossible, impossible))
}

// Any prize from a table wins its row, so that's the row of a single item that comes at its rate.
fn Solver.solve_as_item(edit self, name: Str, rate: Rate) -> Prize {
  claim @banner == old @banner and @draw_counts == old @draw_counts
  claim result.name == name and result.target.rate == rate and result.target.is_whole_source()
  claim result.is_honest(@banner, @draw_counts)

  @solve_source(Source { name, rate, items: Shares.only(name) }, owned: [])[0].prize
}

// `missing` has the weights of the source's items that the player can win and doesn't own.
fn Solver.solve(edit self, name: Str, target: Target, missing: [Positive]) -> Solution {
  proved require missing.size
    == target.others_missing + if target.is_owned or target.share.is_zero() { 0 } else { 1 }
  claim @banner == old @banner and @draw_counts == old @draw_counts
  claim result.prize.target == target and result.is_honest(@banner, @draw_counts)

  chance = steady.chance_of(@banner, target) else return @follow(name, Route.to(target, missing))
  within = @draw_counts.map(draws => steady.within(chance, draws))
  Solution {
    prize: Prize { name, target, within, expected_draws: steady.expected_draws(chance) },
    on_draw: List.filled(@draw_counts.size, chance),
  }
}

fn Solver.follow(edit self, name: Str, route: Route) -> Solution {
  claim @banner == old @banner and @draw_counts == old @draw_counts
  claim result.prize.target == route.target and result.is_honest(@banner, @draw_counts)

  if not @timelines.has(route.stages) {
    @timelines[route.stages] = Timeline {
      progress: stages.progress(@banner, route.stages, @draw_counts),
      expected_draws: waiting.expected_draws(@banner, route.stages),
    }
  }

  timeline = @timelines.get(route.stages) else panic("it was just added")
  Solution {
    prize: Prize {
      name,
      target: route.target,
      within: timeline.progress.map(at => route.within(at)),
      expected_draws: route.expected_draws(timeline.expected_draws),
    },
    on_draw: timeline.progress.map(at => route.on_draw(at)),
  }
}

spec fn is_target_at(source: Source, owned: [Text], at: Int, target: Target) -> Bool {
  target.rate == source.rate
    and source.items.spread.weights.get(at) == target.share.numerator
    and target.share.denominator == source.items.spread.total
    and source.items.names.get(at) is some(name)
    and target.is_owned == owned.has(name)
    and target.others_missing
      == layout.missing_count(source, owned, source.items.names.size)
        - if layout.is_missing(source, owned, at) { 1 } else { 0 }
}

pub spec fn is_target_in(source: Source, owned: [Text], name: [u8], target: Target) -> Bool {
  any at, listed in source.items.names {
    listed == name and is_target_at(source, owned, at, target)
  }
}
