// Sets each figure that the older module publishes beside the exact one.
import big { Nat }
import ./catalog { Catalog, Places, PrizeBox }
import ./display { is_nearest }
import ./fraction { Chance, Fraction }
import ./layout { Layout, WrongAnswer }
import ./odds { Odds }
import ./old_odds { OldLine, OldOdds }
import ./prize { Prize }

// Why a published figure misleads. The last two are correctly rounded.
pub type Fault = wrong | hides_prize | hides_failure

// A published chance is fair if it's rounded right, and says 0% or 100% only if that's exactly so.
spec fn is_fair_chance(published: Nat, exact: Fraction, places: Int) -> Bool {
  full = 100 * big.power(10, places)
  is_nearest(published.value(), exact, full)
    and (published.value() != 0 or exact.numerator.value() == 0)
    and (published.value() != full or exact.numerator.value() == exact.denominator.value())
}

spec fn is_fair_draws(published: Nat?, exact: Fraction?, places: Int) -> Bool {
  match (published, exact) {
    (some(steps), some(draws)) => is_nearest(steps.value(), draws, big.power(10, places))
    (none, none) => true
    else => false
  }
}

// `published` is in steps of the last displayed digit.
pub fn fault_of_chance(published: Nat, exact: Chance, places: Places) -> Fault? {
  claim (result == :wrong) == not is_nearest(published.value(), exact, 100 * big.power(10, places))
  claim (result is none) == is_fair_chance(published, exact, places)

  scale = display.steps_in_100(places)
  if not is_rounding_of(published, exact, scale) { return :wrong }
  if published.is_zero() and not exact.is_zero() { return :hides_prize }
  if published.compare(scale) == 0 and not exact.is_one() { return :hides_failure }
  none
}

// Each is none for a prize that's never won.
pub fn fault_of_draws(published: Nat?, exact: Fraction?, places: Places) -> Fault? {
  claim (result is none) == is_fair_draws(published, exact, places)

  is_right = match (published, exact) {
    (some(steps), some(draws)) => is_rounding_of(steps, draws, display.steps_in_one(places))
    (none, none) => true
    else => false
  }

  if is_right { none } else { :wrong }
}

fn is_rounding_of(steps: Nat, exact: Fraction, scale: Nat) -> Bool {
  claim result == is_nearest(steps.value(), exact, scale.value())

  steps.compare(display.rounded(exact, scale)) == 0
}

pub data Figure { published: Text, exact: Text, fault: Fault? }

// The lists have a figure for each draw count. A table's row has none in `on_draw`, since
// its items have theirs.
pub data Row { name: Text, on_draw: List<Figure>, within: List<Figure>, expected_draws: Figure }

// The older module's notice, by each prize's name.
type OldNotice = Map<Text, OldLine>

// Whether the old notice has a line for this prize, and every figure on it is fair.
spec fn is_fair_line(notice: OldNotice, prize: Prize, on_draw: [Chance], places: Int) -> Bool {
  line = notice.get(prize.name) else return false
  line.within.size == prize.within.size
    and (every chance in on_draw { is_fair_chance(line.per_draw, chance, places) })
    and (every at, chance in prize.within { is_fair_chance(line.within[at], chance, places) })
    and is_fair_draws(line.expected_draws, prize.expected_draws, places)
}

spec fn Row.has(self, fault: Fault) -> Bool {
  (any figure in @on_draw { figure.fault == fault })
    or (any figure in @within { figure.fault == fault })
    or @expected_draws.fault == fault
}

spec fn Row.is_fair(self) -> Bool {
  (every figure in @on_draw { figure.fault is none })
    and (every figure in @within { figure.fault is none })
    and @expected_draws.fault is none
}

pub data Comparison { odds: Odds, items: List<Row>, pity_table: Row?, featured_table: Row? }

pub spec fn Comparison.is_fair(self) -> Bool {
  (every row in @items { row.is_fair() })
    and (if @pity_table is some(row) { row.is_fair() })
    and if @featured_table is some(row) { row.is_fair() }
}

pub fn Comparison.of(prizes: Catalog, laid_out: Layout) -> Comparison {
  // **Both versions agree.** A box with no rules is never reported with figures that differ.
  claim if succeeds and laid_out.box.pity is none and laid_out.box.no_duplicates.is_empty() {
    not result.faults().has(:wrong)
  }

  // The answer is the whole comparison of this box's odds, to the file's places.
  claim if succeeds {
    result.odds.box == laid_out.box and compare(places: prizes.places) returned result
  }

  box = laid_out.box
  odds = Odds.of(prizes, laid_out)
  of_items = old_lines(prizes, box, [])
  of_pity_table = odds.pity_table.map(prize => old_lines(prizes, box, [prize.name])) else Map()
  of_featured_table =
    odds.featured_table.map(prize => old_lines(prizes, box, [prize.name])) else Map()
  comparison = compare(odds, of_items, of_pity_table, of_featured_table, prizes.places)
  if box.pity is none and box.no_duplicates.is_empty() and comparison.faults().has(:wrong) {
    fail WrongAnswer { message: "the two versions disagree, though every draw is independent" }
  }

  comparison
}

fn compare(
  odds: Odds,
  of_items: OldNotice,
  of_pity_table: OldNotice,
  of_featured_table: OldNotice,
  places: Places,
) -> Comparison {
  claim if succeeds { result.odds == odds }

  // **No figure is passed over.** This is about the numbers, and not the faults that were noted.
  claim if succeeds {
    result.is_fair()
      == ((every at, item in odds.items {
        is_fair_line(of_items, item, odds.chances_on_draw(at), places)
      })
        and (if odds.pity_table is some(prize) { is_fair_line(of_pity_table, prize, [], places) })
        and if odds.featured_table is some(prize) {
          is_fair_line(of_featured_table, prize, [], places)
        })
  }

  var items = List<Row>()
  for at, item in odds.items {
    invariant items.size == at
    invariant every done in 0..at {
      items[done].is_fair()
        == is_fair_line(of_items, odds.items[done], odds.chances_on_draw(done), places)
    }

    items.push(row_for(item, odds.chances_on_draw(at), of_items, places))
  }

  pity_table = odds.pity_table.map(prize => row_for(prize, [], of_pity_table, places))
  featured_table = odds.featured_table.map(prize => row_for(prize, [], of_featured_table, places))
  Comparison { odds, items, pity_table, featured_table }
}

fn old_lines(prizes: Catalog, box: PrizeBox, closed: [Text]) -> OldNotice {
  proved require catalog.are_few_enough(box.draws)

  draws = box.draws.map(count => Int(count))
  tables = old_odds.tables_of(prizes, box.root, closed)
  lines = OldOdds.notice(tables, box.root, draws, prizes.places)
  Map.of(lines, line => (line.name, line))
}

fn row_for(prize: Prize, on_draw: [Chance], lines: OldNotice, places: Places) -> Row {
  claim if succeeds {
    result.is_fair() == is_fair_line(lines, prize, on_draw, places)
  }

  claim if fails { not is_fair_line(lines, prize, on_draw, places) }

  line = lines.get(prize.name)
    else fail WrongAnswer { message: "the old notice leaves out \"{prize.name}\"" }
  if line.within.size != prize.within.size {
    fail WrongAnswer { message: "the old notice has other draw counts" }
  }

  Row {
    name: prize.name,
    on_draw: on_draw.map(chance => chance_figure(line.per_draw, chance, places)),
    within: List.filled_by(prize.within.size, at => {
      chance_figure(line.within[at], prize.within[at], places)
    }),
    expected_draws: Figure {
      published: line.expected_draws.map(steps => display.decimal_text(steps, places)) else "never",
      exact: display.draws_text(prize.expected_draws, places),
      fault: fault_of_draws(line.expected_draws, prize.expected_draws, places),
    },
  }
}

fn chance_figure(published: Nat, exact: Chance, places: Places) -> Figure {
  claim (result.fault is none) == is_fair_chance(published, exact, places)

  Figure {
    published: display.percent_text(published, places),
    exact: display.chance_text(exact, places),
    fault: fault_of_chance(published, exact, places),
  }
}

fn Row.faults(self) -> List<Fault> {
  claim result.is_empty() == @is_fair()
  claim every fault: Fault { result.has(fault) == @has(fault) }

  (@on_draw + @within + [@expected_draws]).filter_map(figure => figure.fault)
}

// The notice needs correcting if there are any.
pub fn Comparison.faults(self) -> List<Fault> {
  claim result.is_empty() == @is_fair()
  claim every fault: Fault {
    result.has(fault)
      == ((any row in @items { row.has(fault) })
        or (@pity_table is some(row) and row.has(fault))
        or (@featured_table is some(row) and row.has(fault)))
  }

  var faults = @items.flat_map(row => row.faults())
  if @pity_table is some(row) { faults.append(row.faults()) }
  if @featured_table is some(row) { faults.append(row.faults()) }
  faults
}
