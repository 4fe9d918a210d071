import server/scenarios
import ./catalog { PrizeBox }
import ./main { expect_report }
import ./results { odds_of }
import ./samples { Sketch, box_of, file_of, numbered, one_box, pity_of }

// Returns large, different weights: the powers of 7 from this one on, as remainders by 99,991.
fn powers_of_seven(first: Size, count: Size) -> List<Int> {
  var powers: List<Int> = [1]
  while powers.size < first + count { powers.push(powers[powers.size - 1] * 7 % 99_991) }
  powers[first..]
}

// ## A protected table that gives nothing

// Working out the order of this table's items would take minutes.
fn slow_spring() -> Text { "spring: {numbered("s", powers_of_seven(6, 18), first: 0)}" }

test "a retired protected table takes no time" with scenarios {
  rules = `"no_duplicates": ["spring"], "hide_retired": true`
  source =
    file_of("all: spring 0 | gold 1; {slow_spring()}", [box_of("b", [1, 10, 100], [rules], "B")])

  report = """
    b (B)

    Prize   On draw 1  On draw 10  On draw 100
    gold   guaranteed  guaranteed   guaranteed

    Prize    Within 1   Within 10  Within 100  Expected draws
    gold   guaranteed  guaranteed  guaranteed            1.00

    Retired: s0, s1, s2, s3, s4, s5, s6, s7, s8, s9, s10, s11, s12, s13, s14, s15, s16, s17

    Notices that need correcting: 0 of 1

    """

  expect_report(source, report)
}

test "a retired protected table takes no time without hide_retired, beside one that a guarantee gives"
    with scenarios {
  tables = "all: spring 0 | legend 0 | gold 1; legend: dragon 1 | knight 3; {slow_spring()}"
  rules: List<Text> = [pity_of("legend", 2), `"no_duplicates": ["spring", "legend"]`]
  names = List.filled_by(18, at => "s{at}".pad_end(3))
  on_draw = names.map(name => "{name}          0.00%             0.00%")
  within = names.map(name => "{name}                   0.00%                0.00%           never")
  report = """
    b (B)

    Prize    On draw 1         On draw 4
    gold    guaranteed  100.00% -> 0.00%
    dragon       0.00%   0.00% -> 75.00%
    knight       0.00%   0.00% -> 25.00%
    {on_draw.join("\n")}

    Prize              Within 1             Within 4  Expected draws
    Any from legend       0.00%  0.00% -> guaranteed   never -> 2.00
    gold             guaranteed           guaranteed            1.00
    dragon                0.00%  0.00% -> guaranteed   never -> 3.50
    knight                0.00%  0.00% -> guaranteed   never -> 2.50
    {within.join("\n")}

    Notices that need correcting: 1 of 1
      b (B): 9 wrong figures

    """

  expect_report(file_of(tables, [box_of("b", [1, 4], rules, "B")]), report)
}

// ## A box with no rules

const no_rules_report: Str = embed "golden/no_rules_report.txt"

test "a box with no rules has exact figures for 10,000 draws" with scenarios {
  groups = List.filled_by(4, at => {
    "t{at}: {numbered("i{at}_", powers_of_seven(20 * at + 6, 20), first: 0)}; "
  })

  tables = groups.join("") + "all: t0 1 | t1 1 | t2 1 | t3 1 | gold 996"
  expect_report(one_box(tables, [1, 10_000]), no_rules_report)
}

type Later = Int where 2 <= it <= 300

// Each item's chance on a draw is put over the denominator of all the others', so one that grew
// with the draws would cost that length for every pair of items.
test "without rules, a later draw's chances are the very numbers of the first's" (
  sketch: Sketch,
  later: Later,
) {
  box = PrizeBox { id: "a", name: "A", root: "all", draws: [1, later], pity: none }
  odds = odds_of(samples.with_box(sketch.catalog(), box))
  expect odds.on_draw[1].weights == odds.on_draw[0].weights
}
