import server/scenarios
import ./catalog { Catalog, Entry, File, Name, PrizeBox }
import ./main { expect_report, rules_in }
import ./results { notice_of, report_of }
import ./samples { Small, box_of, file_of, one_box }

test "a retired name is quoted if it has a comma or begins with a quote" with scenarios {
  tables = `
    all: Aria 1 | Aria, Blade Dancer 0 | 1,000 gold 3
      | "Lucky" Coin 0 | The "Big" One 0 | Bo, "the Bold" 0
    `
  source = file_of(tables, [box_of("heroes", [1], [`"hide_retired": true`], "Heroes, Season 2")])

  report = """
    heroes (Heroes, Season 2)

    Prize       On draw 1
    Aria           25.00%
    1,000 gold     75.00%

    Prize       Within 1  Expected draws
    Aria          25.00%            4.00
    1,000 gold    75.00%            1.33

    Retired: "Aria, Blade Dancer", \"""Lucky"" Coin", The "Big" One, "Bo, ""the Bold\"""

    Notices that need correcting: 0 of 1

    """

  expect_report(source, report)
  names = `"Aria, Blade Dancer", """Lucky"" Coin", The "Big" One, "Bo, ""the Bold"""`
  expect rules_in(source, "heroes", :en)[1] == "- No longer available: {names}."
  expect rules_in(source, "heroes", :ko)[1] == "- 더 이상 획득할 수 없는 아이템: {names}"
}

test "a held or owned name with a comma is quoted, even if it's alone" with scenarios {
  tables = "all: heroes 1 | gold 1; heroes: Aria 1 | Aria, Blade Dancer 1"
  protection = `"no_duplicates": ["heroes"], "owned": ["Aria, Blade Dancer"]`
  source = file_of(tables, [box_of("heroes", [1, 2], [protection], "Hero Box")])

  report = """
    heroes (Hero Box)

    Prize                      On draw 1         On draw 2
    gold                          50.00%            50.00%
    Aria                25.00% -> 50.00%  25.00% -> 37.50%
    Aria, Blade Dancer   25.00% -> 0.00%  25.00% -> 12.50%

    Prize                       Within 1          Within 2  Expected draws
    gold                          50.00%            75.00%            2.00
    Aria                25.00% -> 50.00%  43.75% -> 75.00%    4.00 -> 2.00
    Aria, Blade Dancer   25.00% -> 0.00%  43.75% -> 12.50%    4.00 -> 6.00

    Notices that need correcting: 1 of 1
      heroes (Hero Box): 10 wrong figures

    """

  expect_report(source, report)
  expect rules_in(source, "heroes", :en) == [
    `- [heroes] holds Aria, "Aria, Blade Dancer".`,
    "- [heroes] gives no item that you own, until you own all of its items.",
    `- These odds are for a player who starts with only "Aria, Blade Dancer".`,
  ]

  expect rules_in(source, "heroes", :ko) == [
    `- [heroes] 구성품: Aria, "Aria, Blade Dancer"`,
    "- [heroes] 구성품을 모두 모을 때까지 보유한 아이템은 나오지 않습니다.",
    `- 다음 아이템만 보유한 이용자 기준입니다: "Aria, Blade Dancer"`,
  ]
}

test "a name isn't quoted for a mark that only looks like a comma or a quote" with scenarios {
  tables = "all: gold 3 | gem 1 | gold\u{2800} 0 | Aria，Blade Dancer 0 | “Lucky” Coin 0"
  report = """
    box (Box)

    Prize  On draw 1
    gold      75.00%
    gem       25.00%

    Prize  Within 1  Expected draws
    gold     75.00%            1.33
    gem      25.00%            4.00

    Retired: gold\u{2800}, Aria，Blade Dancer, “Lucky” Coin

    Notices that need correcting: 0 of 1

    """

  expect_report(one_box(tables, [1], [`"hide_retired": true`]), report)
}

table Piece | text: Str {
  word      | "Aria"
  comma     | ","
  separator | ", B"
  quote     | `"`
  period    | "."
}

type Pieces = List<Piece> where 1 <= it.size <= 4
type Spellings = List<Pieces> where 2 <= it.size <= 6

// Reads a list as a player would. A comma ends a name, except between quotes that open that name.
fn names_in(list: Str) -> List<Text> {
  var names = List<Text>(), rest = list
  loop {
    var name = ""
    if rest.starts_with(`"`) {
      while rest.strip_prefix(`"`) is some(opened) {
        (inside, some(after)) = opened.cut('"') else panic("a quote is closed")
        name += if after.starts_with(`"`) { inside + `"` } else { Text(inside) }
        rest = after
      }
    } else {
      name = rest.cut(',').0
      rest = rest[name.size..]
    }

    names.push(name)
    if rest.is_empty() { return names }
    rest = rest.strip_prefix(", ") else panic("a name ends at a separator")
  }
}

fn names_between(text: Str, opening: Str, closing: Str) -> List<Text> {
  names_in((text.cut_text(opening).1 else panic("it has that line")).cut_text(closing).0)
}

test "every list of items reads back as just those items" (spellings: Spellings, in_use: Small) {
  names = Set.of(spellings.map(pieces => Name(pieces.map(piece => piece.text).join("")))).keys()
  if names.size < 2 { return }
  split = min(in_use + 1, names.size - 1)
  entries = List.filled_by(names.size, at => {
    Entry { item: names[at], inner: none, weight: if at < split { 1 } else { 0 } }
  })

  var box = PrizeBox { id: "a", name: "A", root: "all", draws: [1], pity: none }
  box = PrizeBox { ..box, no_duplicates: ["all"], owned: names[1..], hide_retired: true }
  prizes = Catalog.of(File { tables: Map.of_pairs([(Name("all"), entries)]), boxes: [box] })
  all = names.map(name => Text(name))
  (held, owned, retired) = (all[..split], all[1..], all[split..])

  english = notice_of(prizes, :en)
  expect names_between(english, "] holds ", ".\n") == held
  expect names_between(english, "starts with only ", ".\n") == owned
  expect names_between(english, "No longer available: ", ".\n") == retired

  korean = notice_of(prizes, :ko)
  expect names_between(korean, "구성품: ", "\n") == held
  expect names_between(korean, "기준입니다: ", "\n") == owned
  expect names_between(korean, "없는 아이템: ", "\n") == retired

  expect names_between(report_of(prizes), "Retired: ", "\n") == retired
}
