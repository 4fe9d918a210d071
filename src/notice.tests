import server/scenarios
import ./catalog { Catalog }
import ./main { expect_report, rules_in }
import ./model { Game }
import ./results { notice_of }
import ./samples { Sketch, Small }

const every_rule = `
  "draws": [1, 4], "no_duplicates": ["rare"], "owned": ["shield"],
  "pity": {"table": "rare", "rise": {"after": 2, "percent": 40}, "guaranteed_at": 4}
  `

test "a notice gives the rules and the exact figures" {
  expect notice_of(samples.catalog_with(every_rule)) == """
    Hero Box: prize odds

    - [rare] holds sword, shield.
    - A prize from [rare] is guaranteed within 4 draws.
    - The count starts at zero, and again whenever a prize comes from [rare].
    - [rare] gives no item that you own, until you own all of its items.
    - These odds are for a player who starts with only shield.

    Chance of a prize from [rare], counting draws since the last one
    Draw      Chance
    1-2       10.00%
    3         50.00%
    4     guaranteed

    Chance that a given draw gives each prize
    Prize   Draw 1  Draw 4
    gold    60.00%  33.54%
    sword   10.00%  45.10%
    shield   0.00%   4.60%
    hat     10.00%   5.59%
    cape    20.00%  11.18%

    Chance of winning each prize at least once
    Prize            1 draw     4 draws  Expected draws
    Any from [rare]  10.00%  guaranteed            3.12
    gold             60.00%      95.34%            1.73
    sword            10.00%  guaranteed            3.12
    shield            0.00%       5.95%            9.35
    hat              10.00%      28.70%           12.64
    cape             20.00%      51.31%            6.04

    Figures are rounded, so a column may not add up to exactly 100%.

    """
}

test "a Korean notice gives the rules and the exact figures, even of a hat that can't be won" {
  source = samples.file_with(every_rule).replace(`"hat", "weight": 1`, `"hat", "weight": 0`)
  expect notice_of(catalog.read(source), :ko) == """
    Hero Box 확률 정보

    - [rare] 구성품: sword, shield
    - 4회 이내에 [rare] 보상을 확정 획득합니다.
    - 누적 횟수는 0에서 시작하며, [rare]에서 보상을 얻을 때마다 초기화됩니다.
    - [rare] 구성품을 모두 모을 때까지 보유한 아이템은 나오지 않습니다.
    - 다음 아이템만 보유한 이용자 기준입니다: shield

    [rare] 보상의 회차별 확률 (마지막 획득 이후)
    회차    확률
    1-2   10.00%
    3     50.00%
    4       확정

    해당 회차에 각 보상이 나올 확률
    보상     1회차   4회차
    gold    60.00%  33.54%
    sword   10.00%  45.10%
    shield   0.00%   4.60%
    hat      0.00%   0.00%
    cape    30.00%  16.77%

    각 보상을 한 번 이상 획득할 확률
    보상            1회 이내  4회 이내  기대 횟수
    [rare] 중 하나    10.00%      확정       3.12
    gold              60.00%    95.34%       1.73
    sword             10.00%      확정       3.12
    shield             0.00%     5.95%       9.35
    hat                0.00%     0.00%  획득 불가
    cape              30.00%    68.55%       3.85

    반올림한 값이므로 합계가 정확히 100%가 아닐 수 있습니다.

    """
}

const even_banner = "all: legend 1 | gold 1; legend: pickup 1 | knight 1; pickup: dragon 1"

// Returns the notice of a banner whose guarantees are at 2 draws and at 3 hits.
fn banner_notice(language: Language, tables: Str = even_banner, rules: [Text] = []) -> Text {
  source = samples.one_box(tables, [1, 6], [samples.pity_of("legend", 2, featured_at: 3)] + rules)
  notice_of(catalog.read(source), language)
}

test "a banner's notice gives the featured table's guarantee, and the chance of each toss" {
  expect banner_notice(:en).starts_with("""
    Box: prize odds

    - [legend] holds knight, dragon.
    - [pickup] holds dragon.
    - A prize from [legend] is guaranteed within 2 draws.
    - The count starts at zero, and again whenever a prize comes from [legend].
    - A prize from [pickup] is guaranteed within 6 draws.
    - A prize from [legend] that doesn't come from [pickup] counts as a loss, and only a prize that comes from [pickup] clears the losses.

    Chance of a prize from [legend], counting draws since the last one
    Draw      Chance
    1         50.00%
    2     guaranteed

    Chance that a prize from [legend] is from [pickup], counting wins since the last one
    Win      Chance
    1-2      50.00%
    3    guaranteed

    Chance that a given draw gives each prize
    """)
}

test "a banner's Korean notice gives the featured guarantee, and the chance of each toss" {
  expect banner_notice(:ko).starts_with("""
    Box 확률 정보

    - [legend] 구성품: knight, dragon
    - [pickup] 구성품: dragon
    - 2회 이내에 [legend] 보상을 확정 획득합니다.
    - 누적 횟수는 0에서 시작하며, [legend]에서 보상을 얻을 때마다 초기화됩니다.
    - 6회 이내에 [pickup] 보상을 확정 획득합니다.
    - [legend] 보상이 [pickup]에서 나오지 않으면 실패 1회로 누적되며, 실패 횟수는 [pickup]에서 보상을 얻을 때만 초기화됩니다.

    [legend] 보상의 회차별 확률 (마지막 획득 이후)
    회차    확률
    1     50.00%
    2       확정

    [legend] 보상이 [pickup]에서 나올 당첨 회차별 확률 (마지막 [pickup] 획득 이후)
    당첨 회차    확률
    1-2        50.00%
    3            확정

    해당 회차에 각 보상이 나올 확률
    """)
}

test "the pity table holds the featured items, even if their table's weight is 0" {
  tables =
    "all: legend 1 | gold 1; legend: pickup 0 | knight 1; pickup: egg 0 | knight 1 | dragon 1"
  expect banner_notice(:en, tables)
    .contains("- [legend] holds knight, dragon.\n- [pickup] holds knight, dragon.\n")
}

fn banner_sections(start: Str, language: Language) -> List<Text> {
  banner_notice(language, rules: [`"start": ` + start])
    .split_text("\n\n")
    .map(section => Text(section))
}

test "a notice gives the starting counts, and its guarantees and their tables count from zero" {
  start = `{"misses": 1, "losses": 2}`
  (english, korean) = (banner_sections(start, :en), banner_sections(start, :ko))
  expect english[1].lines()[2..5] == [
    "- A prize from [legend] is guaranteed within 2 draws.",
    "- The count goes back to zero whenever a prize comes from [legend].",
    "- A prize from [pickup] is guaranteed within 6 draws.",
  ]

  expect english[1].lines()[6..] == [
    "- These odds are for a player who has already made 1 draw without a prize from [legend].",
    "- These odds are for a player who already has 2 losses in a row.",
    "- Each guarantee above is the full wait, so this player's may be shorter.",
  ]

  expect korean[1].lines()[3] == "- 누적 횟수는 [legend]에서 보상을 얻을 때마다 초기화됩니다."
  expect korean[1].lines()[6..] == [
    "- [legend] 보상 없이 이미 1회를 연속으로 뽑은 이용자 기준입니다.",
    "- 실패가 이미 2회 누적된 이용자 기준입니다.",
    "- 위의 보장 횟수는 누적이 없을 때의 값이므로, 이 이용자의 남은 횟수는 더 적을 수 있습니다.",
  ]

  expect english[2..4] == banner_sections(`{}`, :en)[2..4]
  expect korean[2..4] == banner_sections(`{}`, :ko)[2..4]
}

test "a notice gives the counts above 0, and says \"starts at zero\" only if there are none" {
  (misses, losses) = (each(0, 1), each(0, 1))
  rules = banner_sections("\{\"misses\": {misses}, \"losses\": {losses}}", :en)[1]
  expect rules.contains("has already made") == (misses > 0)
  expect rules.contains("already has") == (losses > 0)
  expect rules.contains("starts at zero") == (misses + losses == 0)
  expect rules.contains("may be shorter") == (misses + losses > 0)
}

// Returns the sentences below the title, for a box with these rules.
fn rules_with(rules: Str, language: Language) -> List<Text> {
  notice_of(samples.catalog_with(`"draws": [1], ` + rules), language)
    .lines()
    .filter_map(line => line.strip_prefix("- ").map(sentence => Text(sentence)))
}

test "a box with no rules says that its draws are independent" {
  expect rules_with(`"owned": ["hat"]`, :en) == ["Every draw is independent."]
  expect rules_with(`"owned": ["hat"]`, :ko) == ["모든 뽑기는 독립 시행입니다."]
}

test "without a protected table, an owned item changes no figure and isn't stated" with scenarios {
  source = samples.one_box("all: rare 1 | gold 799; rare: 용의 검 1", [1], [`"owned": ["gold"]`])
  report = """
    box (Box)

    Prize    On draw 1
    gold        99.88%
    용의 검      0.13%

    Prize    Within 1  Expected draws
    gold       99.88%            1.00
    용의 검     0.13%          800.00

    Notices that need correcting: 0 of 1

    """

  expect_report(source, report)
  expect rules_in(source, "box", :ko) == ["- 모든 뽑기는 독립 시행입니다."]
}

test "a box with only a guarantee states it, and doesn't call its draws independent" {
  rules = `"pity": {"table": "looks", "guaranteed_at": 7}`
  expect rules_with(rules, :en) == [
    "[looks] holds hat, cape.",
    "A prize from [looks] is guaranteed within 7 draws.",
    "The count starts at zero, and again whenever a prize comes from [looks].",
  ]
}

test "a box with only duplicate protection states it, and doesn't call its draws independent" {
  expect rules_with(`"no_duplicates": ["looks"]`, :en) == [
    "[looks] holds hat, cape.",
    "[looks] gives no item that you own, until you own all of its items.",
    "These odds are for a player who starts with no items.",
  ]

  expect rules_with(`"no_duplicates": ["looks"]`, :ko) == [
    "[looks] 구성품: hat, cape",
    "[looks] 구성품을 모두 모을 때까지 보유한 아이템은 나오지 않습니다.",
    "보유한 아이템이 없는 이용자 기준입니다.",
  ]
}

test "every protected table and every owned item is stated" {
  expect rules_with(`"no_duplicates": ["rare", "looks"], "owned": ["hat", "sword"]`, :en) == [
    "[rare] holds sword, shield.",
    "[looks] holds hat, cape.",
    "[rare] gives no item that you own, until you own all of its items.",
    "[looks] gives no item that you own, until you own all of its items.",
    "These odds are for a player who starts with only hat, sword.",
  ]
}

test "a table or an owned item that's listed twice is stated once" {
  expect rules_with(`"no_duplicates": ["looks", "looks"], "owned": ["hat", "hat"]`, :en) == [
    "[looks] holds hat, cape.",
    "[looks] gives no item that you own, until you own all of its items.",
    "These odds are for a player who starts with only hat.",
  ]
}

test "listing a name again changes nothing in a notice" (
  sketch: Sketch,
  tables: Small,
  items: Small,
) {
  set_time_limit(120s)
  prizes = sketch.catalog()
  var repeated = copy prizes
  edit box = repeated.boxes[0]
  box.no_duplicates += copy box.no_duplicates.last_items(tables)
  box.owned += copy box.owned.last_items(items)
  for language in Language.all {
    expect notice_of(repeated, language) == notice_of(prizes, language)
  }
}

test "a table isn't said to hold an item that it can't give" {
  source = samples.file_with(`"draws": [1], "no_duplicates": ["looks"]`)
  found = notice_of(catalog.read(source.replace(`"hat", "weight": 1`, `"hat", "weight": 0`)))
  expect found.contains("- [looks] holds cape.\n")
}

test "items are in the order that the file first names them, even in another box's table" {
  source = samples.file_with(`"draws": [1], "no_duplicates": ["looks"]`)
    .replace(`"all": [`, `"first": [{"item": "cape", "weight": 1}], "all": [`)
  found = notice_of(catalog.read(source))
  expect found.contains("- [looks] holds cape, hat.\n")
  expect cells_of(found.split_text("\n\n")[2]).map(row => row[0])
    == ["cape", "gold", "sword", "shield", "hat"]
}

test "a Korean notice has the same figures, and no English" {
  prizes = samples.catalog_with(every_rule)
  korean = notice_of(prizes, :ko)
  expect korean.contains("- 4회 이내에 [rare] 보상을 확정 획득합니다.\n")
  expect korean.count("확정") == notice_of(prizes).count("guaranteed")
  expect figures_in(korean) == figures_in(notice_of(prizes))

  var rest = korean
  for name in samples.item_names(prizes) + ["rare", "Hero Box"] { rest = rest.replace(name, "") }
  expect not rest.bytes.any(byte => byte.is_letter())
}

fn figures_in(notice: Str) -> List<Text> {
  notice.words()
    .map(word => Text(word))
    .filter(word => word.has('.') and word[0].is_digit() and not word.starts_with("100%"))
}

test "a rise that reaches 100% first brings the guarantee forward" {
  found = notice_of(samples.catalog_with(every_rule.replace("40", "90")))
  expect found.contains("is guaranteed within 3 draws")
}

test "a long run of draws isn't a guarantee" {
  found = notice_of(samples.catalog_with(`"draws": [5000]`), each(Language.all))
  expect found.contains(">99.99%")
    and not found.contains("guaranteed")
    and not found.contains("확정")
}

test "a notice says guaranteed or zero exactly when the plain model does" (sketch: Sketch) {
  set_time_limit(120s)
  prizes = Catalog { ..sketch.catalog(), places: 0 }
  lines = notice_of(prizes).lines().map(line => Text(line))
  for name in samples.item_names(prizes) {
    rows =
      lines.filter(line => line.starts_with(name)).map(line => line.words().map(word => Text(word)))
    exact = [Game(prizes).by_draw(name, 6, first_only: false), Game(prizes).within(name, 6)]
    expect rows.size == 2
    for section, cells in rows {
      for at, draws in prizes.boxes[0].draws {
        expect (cells[at + 1] == "guaranteed") == (exact[section][draws - 1] == model.of(1))
        expect (cells[at + 1] == "0%") == (exact[section][draws - 1] == model.of(0))
      }
    }
  }
}

// Returns the cells of a table, without its title and its columns' headings.
fn cells_of(section: Str) -> List<List<Text>> {
  section.lines()[2..].map(line => {
    line.split_text("  ").map(cell => Text(cell.trim())).filter(cell => not cell.is_empty())
  })
}

// Returns the chance that a section gives for each draw or each hit, in order.
fn chances_in(section: Str) -> List<Text> {
  var chances = List<Text>()
  for row in cells_of(section) {
    (first, last) = row[0].cut('-')
    expect first.to_int() == chances.size + 1
    chances.grow_to((last else first).to_int() else panic("it's a draw"), row[1])
  }

  chances
}

// These words are written out again, so that a slip in wording.stet isn't in the test too.
fn expect_notice_of_model(prizes: Catalog, language: Language) {
  (guaranteed, never_won, any_from, promise) = match language {
    :en => ("guaranteed", "never", "Any from [T]", "[T] is guaranteed within N draw")
    :ko => ("확정", "획득 불가", "[T] 중 하나", "- N회 이내에 [T] 보상을 확정")
  }

  (game, box, places) = (Game(prizes), prizes.boxes[0], prizes.places)
  var on_draw = List<List<Text>>(), within = List<List<Text>>()
  for name in samples.table_rows(box) + samples.item_names(prizes) {
    if not prizes.tables.has(name) {
      each_draw = game.by_draw(name, 6, first_only: false)
      on_draw.push([name] + box.draws.map(n => each_draw[n - 1].percent(places, guaranteed)))
    }

    so_far = game.within(name, 6)
    wait = game.expected_draws(name).map(draws => model.written(draws.steps(1, places), places))
    within.push(
      [if prizes.tables.has(name) { any_from.replace("T", name) } else { name }]
        + box.draws.map(n => so_far[n - 1].percent(places, guaranteed))
        + [wait else Text(never_won)]
    )
  }

  notice = notice_of(prizes, language)
  sections = notice.split_text("\n\n")
  expect sections.size == 5 + samples.table_rows(box).size
  expect cells_of(sections[sections.size - 3]) == on_draw
  expect cells_of(sections[sections.size - 2]) == within
  if box.pity is not none {
    chances = game.chances_while_missing()
    expect chances_in(sections[2]) == chances.map(chance => chance.percent(places, guaranteed))
    expect sections[1].contains(promise.replace("N", "{chances.size}").replace("T", "rare"))
  }

  if box.pity is some(pity) and pity.featured is not none {
    tosses = game.tosses_while_losing(pity)
    expect chances_in(sections[3]) == tosses.map(toss => toss.percent(places, guaranteed))
    wait = game.longest_wait("pickup")
    expect sections[1].contains(promise.replace("N", "{wait}").replace("T", "pickup"))
  }
}

test "every printed figure is the plain model's, rounded once" (sketch: Sketch, places: Places) {
  set_time_limit(120s)
  for language in Language.all {
    expect_notice_of_model(Catalog { ..sketch.catalog(), places }, language)
  }
}
