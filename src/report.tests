import ./catalog { Catalog, Places, PrizeBox }
import ./model { Game, Ratio }
import ./results { comparison_of, report_of }
import ./samples { Sketch }

test "each figure is under its own draw count" {
  found = report_of(
    samples.catalog_with(`"draws": [1, 2], "pity": {"table": "rare", "guaranteed_at": 2}`)
  )
  expect found == """
    hero (Hero Box)

    Prize   On draw 1        On draw 2
    gold       60.00%  60.00% -> 6.00%
    sword       5.00%  5.00% -> 45.50%
    shield      5.00%  5.00% -> 45.50%
    hat        10.00%  10.00% -> 1.00%
    cape       20.00%  20.00% -> 2.00%

    Prize          Within 1              Within 2  Expected draws
    Any from rare    10.00%  19.00% -> guaranteed   10.00 -> 1.90
    gold             60.00%      84.00% -> 66.00%    1.67 -> 2.17
    sword             5.00%       9.75% -> 50.25%   20.00 -> 3.80
    shield            5.00%       9.75% -> 50.25%   20.00 -> 3.80
    hat              10.00%      19.00% -> 11.00%  10.00 -> 18.00
    cape             20.00%      36.00% -> 22.00%    5.00 -> 8.50

    Notices that need correcting: 1 of 1
      hero (Hero Box): 17 wrong figures

    """
}

test "a notice is listed if only a later draw's chance is wrong" {
  // The rise is too small to change any other whole number.
  source = `
    {
      "places": 0,
      "tables": {
        "all": [{"table": "rare", "weight": 1}, {"item": "gold", "weight": 1}],
        "rare": [{"item": "sword", "weight": 1}]
      },
      "boxes": [{
        "id": "a", "name": "A", "table": "all", "draws": [1, 3],
        "pity": {"table": "rare", "rise": {"after": 2, "percent": 2}}
      }]
    }
    `
  found = report_of(catalog.read(source))
  expect found.contains("sword        50%  50% -> 51%\n")
  expect found.ends_with("1 of 1\n  a (A): 1 wrong figure\n")
}

test "a prize that only the guarantee gives was published as never" {
  source = samples.file_with(`"draws": [2], "pity": {"table": "rare", "guaranteed_at": 2}`)
  found = report_of(catalog.read(source.replace(`"rare", "weight": 1`, `"rare", "weight": 0`)))
  expect found.contains("Any from rare  0.00% -> guaranteed   never -> 2.00\n")
  expect found.contains("sword              0.00% -> 50.00%   never -> 4.00\n")
}

type Several = List<Bool> where it.size <= 6

test "the summary names each notice that needs correcting, and no other" (are_faulty: Several) {
  prizes = samples.catalog_with(`"draws": [1, 2], "pity": {"table": "rare", "guaranteed_at": 2}`)
  var comparisons = List<Comparison>(), lines = ""
  for at, is_faulty in are_faulty {
    var box = PrizeBox { ..prizes.boxes[0], id: "box{at}" }
    if is_faulty { lines.add("  box{at} (Hero Box): 17 wrong figures\n") } else { box.pity = none }
    comparisons.push(comparison_of(samples.with_box(prizes, box)))
  }

  expect text(comparisons).cut_text("Notices that need correcting: ").1
    == "{are_faulty.count(is_faulty => is_faulty)} of {are_faulty.size}\n{lines}"
}

// Returns why a published chance misleads.
fn chance_fault(published: Ratio, exact: Ratio, places: Int) -> Fault? {
  shown = published.steps(100, places)
  if shown != exact.steps(100, places) { return :wrong }
  if shown.is_zero() and exact != model.of(0) { return :hides_prize }
  if shown == model.of(1).steps(100, places) and exact != model.of(1) { return :hides_failure }
  none
}

// The old version is the model of a game with no rules.
fn faults_in_model(prizes: Catalog) -> List<Fault> {
  (game, box, places) = (Game(prizes), prizes.boxes[0], prizes.places)
  var faults = List<Fault?>()
  for name in samples.item_names(prizes) + samples.table_rows(box) {
    var without_rules = copy prizes
    without_rules.boxes[0] = PrizeBox { ..box, pity: none, no_duplicates: [] }
    if prizes.tables.has(name) { _ = without_rules.tables.swap_remove(name) }
    plain = Game(without_rules)

    var pairs: List<(List<Ratio>, List<Ratio>)> = [(plain.within(name, 6), game.within(name, 6))]
    if not prizes.tables.has(name) {
      pairs.push((plain.by_draw(name, 6, false), game.by_draw(name, 6, false)))
    }

    for (published, exact) in pairs {
      for n in box.draws {
        faults.push(chance_fault(published[n - 1], exact[n - 1], places))
      }
    }

    if plain.expected_draws(name)?.steps(1, places) != game.expected_draws(name)?.steps(1, places) {
      faults.push(:wrong)
    }
  }

  faults.filter_map(fault => fault)
}

test "a notice is listed with just the faults that the plain model finds" (
  sketch: Sketch,
  places: Places,
) {
  set_time_limit(120s)
  prizes = Catalog { ..sketch.catalog(), places }
  faults = faults_in_model(prizes)
  expect report_of(prizes).cut_text("Notices that need correcting: ").1
    == if faults.is_empty() { "0 of 1\n" } else { "1 of 1\n  a (A): {count_faults(faults)}\n" }
}
