import ./catalog { Catalog }
import ./model { Game }
import ./samples { Sketch }

fn notice_of(prizes: Catalog, language: Language = :en) -> Text {
  text(prizes.boxes[0], Odds.of(prizes, prizes.boxes[0]), prizes.places, language)
}

const every_rule = `
  "draws": [1, 4], "no_duplicates": ["rare"], "owned": ["shield"],
  "pity": {"table": "rare", "rise": {"after": 2, "percent": 40}, "guaranteed_at": 4}
  `

test "a notice gives the rules and the exact figures" {
  expect notice_of(samples.catalog_with(every_rule)) == """
    Hero Box: prize odds

    - [rare] holds sword, shield.
    - A prize from [rare] is guaranteed within 4 draws.
    - The count starts at zero, and again whenever a prize comes from [rare].
    - [rare] gives no item that you own, until you own all of its items.
    - These odds are for a player who starts with only shield.

    Chance of a prize from [rare], counting draws since the last one
    Draw      Chance
    1-2       10.00%
    3         50.00%
    4     guaranteed

    Chance that a given draw gives each prize
    Prize   Draw 1  Draw 4
    gold    60.00%  33.54%
    sword   10.00%  45.10%
    shield   0.00%   4.60%
    hat     10.00%   5.59%
    cape    20.00%  11.18%

    Chance of winning each prize at least once
    Prize            1 draw     4 draws  Expected draws
    Any from [rare]  10.00%  guaranteed            3.12
    gold             60.00%      95.34%            1.73
    sword            10.00%  guaranteed            3.12
    shield            0.00%       5.95%            9.35
    hat              10.00%      28.70%           12.64
    cape             20.00%      51.31%            6.04

    Figures are rounded, so a column may not add up to exactly 100%.

    """
}

test "a Korean notice has the same figures, and no English" {
  prizes = samples.catalog_with(every_rule)
  korean = notice_of(prizes, :ko)
  expect korean.contains("- 4회 이내에 [rare] 보상을 확정 획득합니다.\n")
  expect korean.count("확정") == notice_of(prizes).count("guaranteed")
  expect figures_in(korean) == figures_in(notice_of(prizes))

  var rest = korean
  for name in prizes.item_names() + ["rare", "Hero Box"] { rest = rest.replace(name, "") }
  expect not rest.bytes.any(byte => byte.is_letter())
}

fn figures_in(notice: Str) -> List<Text> {
  notice.words()
    .map(word => Text(word))
    .filter(word => word.has('.') and word[0].is_digit() and not word.starts_with("100%"))
}

test "a rise that reaches 100% first brings the guarantee forward" {
  found = notice_of(samples.catalog_with(every_rule.replace("40", "90")))
  expect found.contains("is guaranteed within 3 draws")
}

test "a long run of draws isn't a guarantee" {
  found = notice_of(samples.catalog_with(`"draws": [5000]`), each(Language.all))
  expect found.contains(">99.99%")
    and not found.contains("guaranteed")
    and not found.contains("확정")
}

test "the text says guaranteed or zero exactly when the plain model does" (sketch: Sketch) {
  set_time_limit(120s)
  prizes = Catalog { ..sketch.catalog(), places: 0 }
  lines = notice_of(prizes).lines().map(line => Text(line))
  for name in prizes.item_names() {
    rows =
      lines.filter(line => line.starts_with(name)).map(line => line.words().map(word => Text(word)))
    exact = [Game(prizes).by_draw(name, 6, first_only: false), Game(prizes).within(name, 6)]
    expect rows.size == 2
    for section, cells in rows {
      for at, draws in prizes.boxes[0].draws {
        expect (cells[at + 1] == "guaranteed") == (exact[section][draws - 1] == model.of(1))
        expect (cells[at + 1] == "0%") == (exact[section][draws - 1] == model.of(0))
      }
    }
  }
}
