// Boxes for the tests of several modules.
import json
import ./banner { Banner }
import ./catalog { Catalog, Entry, Featured, File, Name, Pity, PrizeBox, Rise, Start }
import ./fraction { Chance }
import ./model { Game }
import ./schedule { Schedule }

// One draw gives a sword or a shield with 5% each, a hat or a cape with 10% and 20%, or else gold.
const hero_tables = `
  "tables": {
    "all": [
      {"table": "rare", "weight": 1}, {"table": "looks", "weight": 3}, {"item": "gold", "weight": 6}
    ],
    "rare": [{"item": "sword", "weight": 1}, {"item": "shield", "weight": 1}],
    "looks": [{"item": "hat", "weight": 1}, {"item": "cape", "weight": 2}],
    "unused": [{"item": "crown", "weight": 1}]
  }
  `

// Returns a file with one box, which has these further fields.
pub fn file_with(fields: Str) -> Text {
  "\{"
    + hero_tables
    + `, "boxes": [{"id": "hero", "name": "Hero Box", "table": "all", `
    + fields
    + "}]}"
}

pub fn catalog_with(fields: Str) -> Catalog { catalog.read(file_with(fields)) }

pub fn hiding_retired(take prizes: Catalog) -> Catalog {
  prizes.boxes[0].hide_retired = true
  prizes
}

pub fn with_box(take prizes: Catalog, take box: PrizeBox) -> Catalog {
  prizes.boxes = [box]
  prizes
}

// Writes out tables from an outline such as "all: rare 1 | gold 3; rare: gem 1". A name is a table
// if the outline gives its entries, and otherwise an item.
fn tables_from(outline: Str) -> Text {
  var tables = Map<Text, Text>()
  for table in outline.split(';') {
    if table.cut(':') is (name, some(entries)) { tables[name.trim()] = entries }
  }

  written = tables.map((name, entries) => {
    listed = entries.split('|').map(entry => {
      (prize, some(weight)) = entry.trim().cut_last(' ') else panic("an entry has a weight")
      kind = if tables.has(prize) { "table" } else { "item" }
      "\{\"{kind}\": {json.encode(Text(prize))}, \"weight\": {weight}}"
    })

    "\"{name}\": [{listed.join(", ")}]"
  })

  "\{{written.join(", ")}}"
}

// Returns an outline's entries for an item of each weight, such as "r1 5 | r2 7".
pub fn numbered(prefix: Str, weights: [Int], first: Int = 1) -> Text {
  List.filled_by(weights.size, at => "{prefix}{first + at} {weights[at]}").join(" | ")
}

// Returns a box for `file_of`. Each of the rules is one or more fields, in JSON.
pub fn box_of(
  id: Str,
  draws: [Int],
  rules: [Text] = [],
  name: Str = "Box",
  root: Str = "all",
) -> Text {
  fields = "\"id\": \"{id}\", \"name\": \"{name}\", \"table\": \"{root}\", \"draws\": {draws}"
  "\{{([fields] + rules).join(", ")}}"
}

pub fn file_of(outline: Str, boxes: [Text]) -> Text {
  "\{\"tables\": {tables_from(outline)}, \"boxes\": [{boxes.join(", ")}]}"
}

// Returns a file whose one box has the id "box", and draws from "all".
pub fn one_box(outline: Str, draws: [Int], rules: [Text] = []) -> Text {
  file_of(outline, [box_of("box", draws, rules)])
}

// Returns a box's pity. If it has a `featured_at`, its featured table is "pickup".
pub fn pity_of(
  name: Str,
  guaranteed_at: Int,
  featured_at: Int? = none,
  rise: Rise? = none,
) -> Text {
  var fields = "\"table\": \"{name}\", \"guaranteed_at\": {guaranteed_at}"
  if rise is some(Rise { after, percent }) {
    fields += ", \"rise\": \{\"after\": {after}, \"percent\": {percent}}"
  }

  if featured_at is some(hits) {
    fields += ", \"featured\": \{\"table\": \"pickup\", \"guaranteed_at\": {hits}}"
  }

  "\"pity\": \{{fields}}"
}

pub fn with_places(source: Str, places: Int) -> Text {
  source.replace(`"tables"`, "\"places\": {places}, \"tables\"")
}

// A quarter of the draws come from "rare", and half of those from "pickup".
pub const small_banner = "all: rare 1 | gold 3; rare: pickup 1 | knight 1; pickup: dragon 1"

// Returns each item once, in the order that the file first names them.
pub fn item_names(prizes: Catalog) -> List<Text> {
  var names = List<Text>()
  for _, entries in prizes.tables {
    for entry in entries {
      if entry.item is some(name) { names.push_unique(name) }
    }
  }

  names
}

// Returns each line's words, so that two tables compare equal whatever their columns' widths.
pub fn words_by_line(text: Str) -> List<List<Text>> {
  text.lines().map(line => line.words().map(word => Text(word)))
}

// Returns the tables that have an "Any from" row.
pub fn table_rows(box: PrizeBox) -> List<Text> {
  [box.pity?.inner, box.pity?.featured?.inner].filter_map(row => row.map(name => Text(name)))
}

pub fn guarantee(base: Chance, at: Int) -> Schedule {
  Schedule.of(Pity { inner: "rare", rise: none, guaranteed_at: at }, base)
}

pub fn without_toss(take schedule: Schedule) -> Banner { Banner.of(schedule, Schedule.always()) }

pub type Small = Int where 0 <= it <= 3

type Hits = Int where 1 <= it <= 3

// The choices for a featured table, "pickup". It takes the place of the gems in "rare", and holds
// them and a dragon.
pub data Pickup { weights: [Small; 4], guaranteed_at: Hits }

// The choices for a generated box.
pub data Sketch {
  weights: [Small; 12],
  shares_prizes: Bool,  // whether gold and the gems are both inside and outside "rare" and "pickup"
  protects_rare: Bool,  // or "pickup", if there is one
  protects_gems: Bool,
  protects_looks: Bool,
  owns: [Bool; 4],
  guarantee: Small?,
  rises_after: Small?,
  pickup: Pickup? = none,
  start: (Small, Small) = (0, 0),
}

fn item(name: Name, weight: Int) -> Entry { Entry { item: name, inner: none, weight } }
fn inner(name: Name, weight: Int) -> Entry { Entry { item: none, inner: name, weight } }

// Gives a table that has no weight some, since it would be refused.
fn drawable(take entries: List<Entry>) -> List<Entry> {
  if entries.all(entry => entry.weight == 0) {
    for edit entry in entries { entry.weight = 1 }
  }

  entries
}

// Gives the box as much of these counts as a player can have, since more would be refused.
fn started(take prizes: Catalog, misses: Small, losses: Small) -> Catalog {
  most = Game(prizes).highest_counts()
  prizes.boxes[0].start = Start {
    misses: min(misses, most.misses),
    losses: min(losses, most.losses),
  }

  prizes
}

pub fn Sketch.catalog(self) -> Catalog {
  w = @weights
  below_rare: Name = if @pickup is none { "gems" } else { "pickup" }
  var all: List<Entry> = [inner("rare", w[0]), inner("looks", w[1]), item("gold", w[2])]
  var rare: List<Entry> = [item("sword", w[3]), inner(below_rare, w[4])]
  if @shares_prizes {
    all.push(inner("gems", w[5]))
    rare.push(item("gold", w[6]))
  }

  var tables = Map<Name, List<Entry>>()
  if @pickup is some(Pickup { weights, .. }) {
    var pickup: List<Entry> = [item("dragon", weights[0]), inner("gems", weights[1])]
    if @shares_prizes {
      pickup.push(item("gold", weights[2]))
      rare.push(inner("gems", weights[3]))
    }

    tables["pickup"] = drawable(pickup)
  }

  tables["all"] = drawable(all)
  tables["rare"] = drawable(rare)
  tables["gems"] = drawable([item("ruby", w[7]), item("pearl", w[8])])
  tables["looks"] = drawable([item("hat", w[9]), item("cape", w[10]), item("boots", w[11])])

  var box = PrizeBox { id: "a", name: "A", root: "all", draws: [1, 2, 3, 6], pity: none }
  if @protects_looks { box.no_duplicates.push("looks") }
  if @protects_rare and not @shares_prizes {
    box.no_duplicates.push(if @pickup is none { "rare" } else { "pickup" })
  } else if @protects_gems {
    box.no_duplicates.push("gems")
  }

  ownable: List<Name> = ["hat", "cape", "ruby", "sword"]
  for at, name in ownable {
    if @owns[at] { box.owned.push(name) }
  }

  if @guarantee is not none or @rises_after is not none {
    box.pity = Pity {
      inner: "rare",
      rise: @rises_after.map(after => Rise { after, percent: 37.5 }),
      guaranteed_at: @guarantee.map(misses => misses + 1),
      featured: @pickup.map(pickup => Featured {
        inner: "pickup",
        guaranteed_at: pickup.guaranteed_at,
      }),
    }
  }

  started(Catalog.of(File { tables, boxes: [box] }), @start.0, @start.1)
}

pub type Level = Int where 0 <= it <= 3

// The choices for a box whose nesting is generated too. Each table holds an item of its own and the
// next table, and may also hold any later table or another table's item.
pub data Nest {
  weights: [[Small; 2]; 4],
  shortcuts: [(Level, Small)?; 4],
  shared_item: (Level, Level)?,
  pity_table: Level?,
  featured: (Level, Hits)?,
  guarantee: Small,
  rises_after: Small?,
  protected: (Level?, Level?),
  owns: [Bool; 4],
  start: (Small, Small) = (0, 0),
}

pub fn Nest.catalog(self) -> Catalog {
  (names, items): (List<Name>, List<Name>) = (["t0", "t1", "t2", "t3"], ["a", "b", "c", "d"])
  var tables = Map<Name, List<Entry>>()
  var box = PrizeBox { id: "a", name: "A", root: "t0", draws: [1, 2, 5], pity: none }
  for level, [own, next] in @weights {
    var entries: List<Entry> = [item(items[level], own)]
    entries.push(if level < 3 { inner(names[level + 1], next) } else { item("e", next) })
    if @shortcuts[level] is some((to, weight)) and to > level {
      entries.push(inner(names[to], weight))
    }

    if @shared_item is some((from, to)) and to == level { entries.push(item(items[from], 1)) }
    tables[names[level]] = drawable(entries)
    if @owns[level] { box.owned.push(items[level]) }
  }

  box.no_duplicates = [@protected.0, @protected.1].filter_map(level => level.map(at => names[at]))
  box.pity = @pity_table.map(level => Pity {
    inner: names[level],
    rise: @rises_after.map(after => Rise { after, percent: 20 }),
    guaranteed_at: @guarantee + 1,
    featured: @featured.map(((at, guaranteed_at)) => Featured { inner: names[at], guaranteed_at }),
  })

  started(Catalog.of(File { tables, boxes: [box] }), @start.0, @start.1)
}

// Returns each choice of tables for a box and its rules. They're above, below and beside each
// other.
pub fn each_choice_of_tables() -> Catalog {
  var prizes = catalog_with(`"draws": [1, 3]`)
  names = prizes.tables.keys()
  edit box = prizes.boxes[0]
  box.root = each(names)
  if each(true, false) {
    box.pity = Pity { inner: each(names), rise: none, guaranteed_at: 2 }
  }

  box.no_duplicates = names.filter(_ => each(true, false))
  if each(true, false) { box.owned = ["sword"] }
  prizes
}

// Returns banners with the featured table and a protected table at each depth.
pub fn each_depth_of_banner() -> Catalog {
  (pity_table, featured) = each((0, 1), (0, 3), (1, 2), (1, 3))
  Nest {
    weights: [[2, 1], [1, each(0, 2)], [3, 1], [1, 2]],
    shortcuts: [each(none, (3, 1)), each(none, (3, 1)), none, none],
    shared_item: (0, 2),
    pity_table,
    featured: (featured, 3),
    guarantee: 1,
    rises_after: none,
    protected: (each(none, 1, 2, 3), none),
    owns: [false, false, false, true],
  }.catalog()
}
