import server/scenarios { run_command }
import ./main { expect_refused, with_file }
import ./samples

const valid = `
  {
    "tables": {
      "all": [{"table": "rare", "weight": 1}, {"item": "gold", "weight": 9}],
      "rare": [{"item": "검", "weight": 1}]
    },
    "boxes": [
      {"id": "a", "name": "A", "table": "all", "draws": [1, 10]},
      {"id": "b", "name": "B", "table": "rare", "draws": [5]}
    ]
  }
  `

// Returns why the valid file is refused after one replacement.
fn refusal(from: Str, to: Str) -> Text {
  _ = read(valid.replace(from, to)) catch e { return e.message }
  "accepted"
}

test "a valid file is read" {
  catalog = read(valid)
  expect catalog.places == 2 and catalog.boxes[0].draws == [1, 10]
  expect catalog.tables.get("all")?.map(entry => entry.name()) == ["rare", "gold"]
}

test "names have to mean one thing" {
  expect refusal(`"rare", "weight"`, `"rar", "weight"`) == `there's no table named "rar"`
  expect refusal(`"table": "all"`, `"table": "al"`) == `there's no table named "al"`
  expect refusal("[5]", `[5], "no_duplicates": ["x"]`) == `there's no table named "x"`
  expect refusal(`"gold"`, `"rare"`) == `"rare" is both an item and a table`
  expect refusal(`"id": "b"`, `"id": "a"`) == `two boxes have the id "a"`
  expect refusal(`"item": "gold"`, `"item": "gold", "table": "rare"`).contains("either an item")
  expect refusal("검", each("", "gold ", `a\nb`, "\u{1100}\u{1165}\u{11b7}")).contains("printable")
}

test "an invisible character doesn't make a second item, or a name" {
  expect refusal("검", `gold\u200b`) == `"gold" and "gold\u200b" look the same`
  expect refusal("검", "\u{3164}").contains("printable")  // This is the Hangul filler.
}

test "two items that differ only in an invisible character refuse the file" with scenarios {
  source = samples.one_box("all: gold 1 | gold\u{200b} 1", [1])
  expect_refused(source, `"gold" and "gold\u200b" look the same`)
}

test "a symbol that only looks blank counts as visible" {
  expect refusal("검", each("\u{2800}", "gold\u{2800}")) == "accepted"
}

// Whether a file can have these two names, as items or tables.
fn accepts_both(first: Str, second: Str, tables: (Bool, Bool)) -> Bool {
  var source = valid.replace(if tables.0 { "all" } else { "gold" }, first)
  source = source.replace(if tables.1 { "rare" } else { "검" }, second)
  _ = read(source) catch _ { return false }
  true
}

// These are a soft hyphen, the Hangul fillers, the zero-width characters, a variation selector, a
// byte-order mark and a tag.
const invisible =
  "\u{ad}\u{115f}\u{1160}\u{3164}\u{ffa0}\u{200b}\u{200c}\u{200d}\u{2060}\u{fe0f}\u{feff}\u{e0041}"

type Spot = Int where 0 <= it <= 4
type Disguise = hide(Spot, u8) | widen_space | no_break_space | double_space | decompose(u8)
type Disguises = List<Disguise> where it.size <= 8  // Each can double the spaces.

fn Disguise.apply(self, name: Str) -> Text {
  marks = invisible.char_list()
  match self {
    :hide(at, mark) => {
      var chars = name.char_list()
      chars.insert(at, marks[Int(mark) % marks.size])
      chars.map(char => "{char}").join("")
    }
    :widen_space => name.replace(" ", "\u{3000}")
    :no_break_space => name.replace(" ", "\u{a0}")
    :double_space => name.replace(" ", "  ")
    :decompose(mark) => name.replace("용", "요{marks[Int(mark) % marks.size]}\u{11bc}")
  }
}

test "two spellings that look the same are never two names" (
  disguises: Disguises,
  tables: (Bool, Bool),
) {
  var name = "용의 활"
  for disguise in disguises { name = disguise.apply(name) }
  if name != "용의 활" { expect not accepts_both("용의 활", name, tables) }
}

test "names that look different are accepted, even if they need an invisible character" {
  other = each("용의활", "용의 활 2", "bow", "Bow\u{fe0f}!", "👩\u{200d}🚀", "용의\u{a0}창")
  expect accepts_both(each("용의 활", "Bow"), other, (each(true, false), each(true, false)))
}

test "look-alike letters from different alphabets make different names" {
  expect accepts_both("Bow", each("B\u{43e}w", "\u{392}ow"), (each(true, false), each(true, false)))
}

test "a name can't be invisible" {
  mark = each(invisible.char_list())
  expect refusal(each(`"검"`, `"B"`), each("\"{mark}\"", "\"{mark} {mark}\"")).contains("printable")
}

test "values are checked as they're read" {
  expect refusal(`"weight": 9`, each(`"weight": -1`, `"weight": 0.5`)).contains("weight")
  expect refusal("[1, 10]", each("[]", "[0]", "[10, 1]", "[1, 1]")).contains("draws")
  expect refusal(`"id": "b"`, each(`"id": "../b"`, `"id": "B"`, `"id": ""`)).contains("a to z")
  expect refusal(`"tables"`, `"places": 19, "tables"`).contains("places")
  expect refusal(`"name": "B"`, `"name": "B", "pitty": 1`).contains("isn't allowed")
}

test "a mistake in a table says which table" {
  expect read(`{"tables": {"전설": [{"item": "검", "weight": -1}]}, "boxes": []}`) fails Invalid {
    message: `"tables.전설[0].weight": must be at least 0`,
  }

  expect refusal(`"rare": [`, `"전설": [], "전설": [], "rare": [`).contains("전설")
}

fn refusal_of_pity(pity: Str) -> Text { refusal(`"name": "A"`, `"name": "A", "pity": ` + pity) }

test "a pity names a table, and does something" {
  expect refusal_of_pity(`{"table": "rare", "rise": {"after": 0, "percent": 0.5}}`) == "accepted"
  expect refusal_of_pity(`{"table": "x", "guaranteed_at": 9}`) == `there's no table named "x"`
  expect refusal_of_pity(`{"table": "rare"}`).contains("must have a rise or guaranteed_at")
  expect refusal_of_pity(`{"table": "rare", "guaranteed_at": 0}`).contains("guaranteed_at")
  percent = each("0", "-1", "100.1", "0.00000000000000015")
  expect refusal_of_pity(`{"table": "rare", "rise": {"after": 0, "percent": ` + percent + `}}`)
    .contains("percent")
}

fn refusal_of_featured(featured: Str) -> Text {
  refusal_of_pity(`{"table": "all", "guaranteed_at": 9, "featured": ` + featured + "}")
}

test "a featured table has a name, and a guarantee of at least 1" {
  expect refusal_of_featured(`{"table": "rare", "guaranteed_at": 1}`) == "accepted"
  expect refusal_of_featured(`{"table": "x", "guaranteed_at": 1}`) == `there's no table named "x"`
  expect refusal_of_featured(`{"guaranteed_at": 1}`).contains("table")
  expect refusal_of_featured(`{"table": "rare"}`).contains("guaranteed_at")
  expect refusal_of_featured(`{"table": "rare", "guaranteed_at": 0}`).contains("at least 1")
  expect refusal_of_featured(`{"table": "rare", "guaranteed_at": 1, "rise": 1}`)
    .contains("isn't allowed")
}

test "a start's counts are whole, at least 0, and 0 by default" {
  expect read(valid).boxes[1].start == Start { misses: 0, losses: 0 }
  expect read(valid.replace("[5]", `[5], "start": {"losses": 2}`)).boxes[1].start
    == Start { misses: 0, losses: 2 }
  field = each("misses", "losses", "wins")
  expect refusal("[5]", "[5], \"start\": \{\"{field}\": {each("-1", "0.5")}}").contains("start")
}

test "a damaged file is read or refused, without a panic" (position: u16, new_byte: u8?) {
  var source = copy valid.bytes
  at = Int(position) % source.size
  if new_byte is some(byte) { source[at] = byte } else { source.truncate(at) }
  _ = read(source) catch _ {}
}

test "hide_retired is false unless a box says true" {
  value = each(true, false)
  boxes = read(valid.replace("[5]", "[5], \"hide_retired\": {value}")).boxes
  expect boxes.map(box => box.hide_retired) == [false, value]
}

test "a hide_retired that isn't true or false is refused by name" {
  value = each(`"yes"`, `"true"`, "1", "0", "null", "[]", `{}`)
  expect refusal("[5]", `[5], "hide_retired": ` + value).contains("hide_retired")
}

test "a hide_retired that isn't true or false ends the command with 1" with scenarios {
  source = samples.one_box("all: gold 3 | kite 0", [1], [`"hide_retired": "yes"`])

  with_file(source, () => {
    found = run_command("in.json")
    expect found.exit_code == 1 and found.stdout == "" and found.stderr.contains("hide_retired")
  })
}
