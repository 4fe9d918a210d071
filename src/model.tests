// A slow, plain model of the game. It walks the nested tables for every state that a player can be
// in, and uses neither the Python nor any of the program's arithmetic.
import big { Integer }
import ./catalog { Catalog, Pity, PrizeBox, Start }

// In lowest terms, so `==` compares values.
pub data Ratio { top: Integer, bottom: Integer }

pub fn Ratio.new(top: Integer, bottom: Integer) -> Ratio {
  common = top.magnitude.gcd(bottom.magnitude).to_integer()
  Ratio { top: quotient(top, common), bottom: quotient(bottom, common) }
}

fn quotient(a: Integer, b: Integer) -> Integer { a.div_rounded(b, :floor) else panic("zero") }

pub fn of(top: Int, bottom: Int = 1) -> Ratio {
  Ratio(Integer.from_int(top), Integer.from_int(bottom))
}

fn Ratio.add(self, b: Ratio) -> Ratio {
  Ratio(@top.mul(b.bottom).add(b.top.mul(@bottom)), @bottom.mul(b.bottom))
}

fn Ratio.mul(self, b: Ratio) -> Ratio { Ratio(@top.mul(b.top), @bottom.mul(b.bottom)) }
fn Ratio.div(self, b: Ratio) -> Ratio { Ratio(@top.mul(b.bottom), @bottom.mul(b.top)) }
fn Ratio.rest(self) -> Ratio { Ratio(@bottom.sub(@top), @bottom) }

// Counts the last displayed digit of this number times `scale`, with halves going up.
pub fn Ratio.steps(self, scale: Int, places: Int) -> Integer {
  raised = @mul(of(scale)).mul(of(10.pow(places))).add(of(1, 2))
  quotient(raised.top, raised.bottom)
}

pub fn written(steps: Integer, places: Int) -> Text {
  one = Integer.from_int(10.pow(places))
  units = quotient(steps, one)
  if places == 0 { return units.decimal() }
  "{units.decimal()}.{steps.sub(units.mul(one)).add(one).decimal()[1..]}"
}

// Writes a chance as README.md says to, with this word for a certain one.
pub fn Ratio.percent(self, places: Int, guaranteed: Str) -> Text {
  if self == of(1) { return guaranteed }
  steps = @steps(100, places)
  if steps == of(1).steps(100, places) { return ">{written(steps.sub_int(1), places)}%" }
  if steps.is_zero() and self != of(0) { return "<{written(steps.add_int(1), places)}%" }
  "{written(steps, places)}%"
}

// `owned` is sorted, and has only the items of protected tables.
data State { misses: Int, losses: Int, owned: List<Text> }

// One way down through the tables to an item.
data Way {
  item: Text,
  chance: Ratio,
  is_hit: Bool = false,
  is_featured: Bool = false,
  is_protected: Bool = false,
}

pub type Game { prizes: Catalog, box: PrizeBox }

pub fn Game.new(prizes: Catalog) -> Game { Game { prizes, box: prizes.boxes[0] } }

fn Game.ways(self, name: Text, owned: [Text]) -> List<Way> {
  entries = @prizes.tables.get(name) else return [Way { item: name, chance: of(1) }]

  var ways = List<Way>()
  total = entries.sum(entry => entry.weight)
  for entry in entries {
    if entry.weight == 0 { continue }
    for way in @ways(entry.item else entry.inner else "", owned) {
      ways.push(Way { ..way, chance: way.chance.mul(of(entry.weight, total)) })
    }
  }

  if @box.no_duplicates.has(name) {
    fresh = ways.filter(way => not owned.has(way.item))
    if not fresh.is_empty() { ways = rescaled(fresh, of(1)) }
    for edit way in ways { way.is_protected = true }
  }

  if @box.pity?.inner == name {
    for edit way in ways { way.is_hit = true }
  }

  if @box.pity?.featured?.inner == name {
    for edit way in ways { way.is_featured = true }
  }

  ways
}

fn total_of(ways: [Way]) -> Ratio {
  var total = of(0)
  for way in ways { total = total.add(way.chance) }
  total
}

fn rescaled(ways: [Way], total: Ratio) -> List<Way> {
  factor = total.div(total_of(ways))
  ways.map(way => Way { ..way, chance: way.chance.mul(factor) })
}

// Returns every way that a draw through the pity table can go.
fn Game.hits(self, pity: Pity, state: State) -> List<Way> {
  if pity.featured is some(featured) and state.losses == featured.guaranteed_at - 1 {
    return @ways(featured.inner, state.owned).map(way => Way { ..way, is_hit: true })
  }

  @ways(pity.inner, state.owned)
}

// Returns every way that the next draw can go.
fn Game.draw(self, state: State) -> List<Way> {
  plain = @ways(@box.root, state.owned)
  pity = @box.pity else return plain
  var hit = total_of(plain.filter(way => way.is_hit))
  if pity.rise is some(rise) and state.misses >= rise.after {
    hit = hit.add(of(rise.percent.units, 10.pow(18)).mul(of(state.misses - rise.after + 1)))
  }

  hits = @hits(pity, state)
  if pity.guaranteed_at == state.misses + 1 or hit.rest().top.sign() <= 0 { return hits }
  misses = rescaled(plain.filter(way => not way.is_hit), hit.rest())
  if hit == of(0) { misses } else { rescaled(hits, hit) + misses }
}

fn Game.start(self) -> State {
  State {
    misses: @box.start.misses,
    losses: @box.start.losses,
    owned: @box.owned.map(name => "{name}").sorted(),
  }
}

fn Game.after(self, state: State, way: Way) -> State {
  var owned = copy state.owned
  if way.is_protected { owned.push_unique(way.item) }
  misses = if way.is_hit or @box.pity is none { 0 } else { state.misses + 1 }
  var losses = state.losses
  if way.is_hit and @box.pity?.featured is not none { losses += 1 }
  if way.is_featured { losses = 0 }
  State { misses, losses, owned: owned.sorted() }
}

fn add_to(edit chances: Map<State, Ratio>, state: State, chance: Ratio) {
  chances[state] = (chances.get(state) else of(0)).add(chance)
}

// A prize is an item's name, the pity table's or the featured table's.
fn Game.gives(self, way: Way, prize: Str) -> Bool {
  way.item == prize
    or (way.is_hit and @box.pity?.inner == prize)
    or (way.is_featured and @box.pity?.featured?.inner == prize)
}

// Returns the pity table's chance on each draw of a player who keeps missing it.
pub fn Game.chances_while_missing(self) -> List<Ratio> {
  var chances = List<Ratio>()
  while chances.last() != of(1) {
    chances.push(
      total_of(@draw(State { ..@start(), misses: chances.size }).filter(way => way.is_hit))
    )
  }

  chances
}

// Returns the featured table's chance on each hit of a player who keeps losing.
pub fn Game.tosses_while_losing(self, pity: Pity) -> List<Ratio> {
  var tosses = List<Ratio>()
  while tosses.last() != of(1) {
    hits = @hits(pity, State { ..@start(), losses: tosses.size })
    tosses.push(total_of(hits.filter(way => way.is_featured)))
  }

  tosses
}

// Returns the highest counts that a player can have.
pub fn Game.highest_counts(self) -> Start {
  pity = @box.pity else return Start {}
  losses = if pity.featured is none { 0 } else { @tosses_while_losing(pity).size - 1 }
  Start { misses: @chances_while_missing().size - 1, losses }
}

// Returns the draws that the unluckiest player needs for a guaranteed prize, with both counts at
// zero.
pub fn Game.longest_wait(self, prize: Str) -> Int {
  var waiting = Set.of([State { ..@start(), misses: 0, losses: 0 }]), draws = 0
  while not waiting.is_empty() {
    var next = Set<State>()
    for state in waiting {
      for way in @draw(state) {
        if not @gives(way, prize) { next.add(@after(state, way)) }
      }
    }

    waiting = next
    draws += 1
  }

  draws
}

// Whether weights of 0 cut off each of the item's entries, and it has stopped coming. A player who
// owns nothing can be given whatever anyone can, so only the counts have to be tried.
pub fn Game.is_retired(self, item: Str) -> Bool {
  var ways = @ways(@box.root, [])
  most = @highest_counts()
  for misses in 0..=most.misses {
    for losses in 0..=most.losses { ways += @draw(State { misses, losses, owned: [] }) }
  }

  not ways.any(way => way.item == item)
}

// Returns the chance that each draw gives the prize, or with `first_only`, gives it first.
pub fn Game.by_draw(self, prize: Str, draws: Int, first_only: Bool) -> List<Ratio> {
  var states = Map.of_pairs([(@start(), of(1))]), found = List<Ratio>()
  for _ in 0..draws {
    var next = Map<State, Ratio>(), won = of(0)
    for state, reached in states {
      for way in @draw(state) {
        chance = reached.mul(way.chance)
        if @gives(way, prize) { won = won.add(chance) }
        if not (first_only and @gives(way, prize)) { add_to(edit next, @after(state, way), chance) }
      }
    }

    states = next
    found.push(won)
  }

  found
}

pub fn Game.within(self, prize: Str, draws: Int) -> List<Ratio> {
  var sums = @by_draw(prize, draws, first_only: true)
  for at in 1..draws { sums[at] = sums[at].add(sums[at - 1]) }
  sums
}

// Says that the expected draws from a state are `draws`, plus those from each next state times its
// chance.
data Equation { draws: Ratio, next: Map<State, Ratio> }

// Writes an equation for each state, and solves them by substitution.
pub fn Game.expected_draws(self, prize: Str) -> Ratio? {
  var states: List<State> = [@start()], equations = List<Equation>()
  while equations.size < states.size {
    state = copy states[equations.size]
    var next = Map<State, Ratio>()
    for way in @draw(state) {
      if @gives(way, prize) { continue }
      states.push_unique(@after(state, way))
      add_to(edit next, @after(state, way), way.chance)
    }

    equations.push(Equation { draws: of(1), next })
  }

  while equations.pop() is some(popped) {
    var last = popped
    state = states[equations.size]
    leaves = (last.next.swap_remove(state) else of(0)).rest()
    if leaves == of(0) { return none }
    if equations.is_empty() { return last.draws.div(leaves) }

    for edit equation in equations {
      factor = (equation.next.swap_remove(state) else continue).div(leaves)
      equation.draws = equation.draws.add(factor.mul(last.draws))
      for other, chance in last.next { add_to(edit equation.next, other, factor.mul(chance)) }
    }
  }

  panic("the start has an equation")
}

// Returns the tables and items below this table, whatever their weights, without entering `closed`.
pub fn below(prizes: Catalog, name: Str, closed: Str = "") -> List<Text> {
  entries = prizes.tables.get(name) else return []
  if name == closed { return [] }
  entries.flat_map(entry => [entry.name()] + below(prizes, entry.name(), closed))
}

// These three are the rules for a refusal in NOTES.md and README.md.
fn has_ambiguous_protection(prizes: Catalog) -> Bool {
  box = prizes.boxes[0]
  box.no_duplicates.any(name => below(prizes, name).any(inside => {
    box.tables_with_rules().has(inside)
      or (not prizes.tables.has(inside) and below(prizes, box.root, closed: name).has(inside))
  }))
}

fn names_what_it_lacks(prizes: Catalog) -> Bool {
  box = prizes.boxes[0]
  in_box = [Text(box.root)] + below(prizes, box.root)
  box.tables_with_rules().any(name => not in_box.has(name))
    or box.owned.any(name => not in_box.has(name))
}

fn misplaces_featured(prizes: Catalog) -> Bool {
  box = prizes.boxes[0]
  pity = box.pity else return false
  name = pity.featured?.inner else return false
  not below(prizes, pity.inner).has(name) or below(prizes, box.root, closed: pity.inner).has(name)
}

// Whether the box's rules don't fit its tables.
pub fn is_refused(prizes: Catalog) -> Bool {
  has_ambiguous_protection(prizes) or names_what_it_lacks(prizes) or misplaces_featured(prizes)
}
