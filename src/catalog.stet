// The operator's file: nested prize tables, and the boxes that draw from them.
import graph { Graph }
import json { Json }
import unicode

// Korean can be written in two ways that look alike, so a name has to be in the composed form.
// Otherwise one item could be counted as two.
pub type Name = Text where is_name(it), "must be printable text in NFC, with no space at either end"

fn is_name(text: Str) -> Bool {
  not as_seen(text).is_empty()
    and unicode.trim(text) == text
    and unicode.nfc(text) == text
    and not text.char_list().any(char => char.is_unsafe_to_print())
}

// Returns what a reader sees of a name: no invisible characters, and one plain space between words.
fn as_seen(name: Str) -> Text {
  var visible = ""
  for char in name.chars {
    if not unicode.is_default_ignorable(char) { visible.push_char(char) }
  }

  unicode.nfc(unicode.words(visible).join(" "))
}

// Writes out the characters that can't be told by looking, so that a message can point to them.
fn spelled_out(name: Str) -> Text {
  name.char_list()
    .map(char => {
      is_unseen = unicode.is_default_ignorable(char) or (char.is_space() and char != ' ')
      if is_unseen { "\\u{Int(char).hex(4)}" } else { "{char}" }
    })
    .join("")
}

// An id names a notice's file, so it's kept to what every file system tells apart.
pub type BoxId = Text where is_id(it), "must be made of a to z, 0 to 9, - and _"

fn is_id(text: Str) -> Bool {
  not text.is_empty() and text.bytes.all(byte => byte is 'a'..='z' | '0'..='9' | '-' | '_')
}

pub type Draws = Int where it >= 1
pub type Weight = Int where it >= 0
pub type Places = Int where 0 <= it <= 18

pub type DrawCounts = List<Draws>
  where is_rising(it), "must have at least one count, and each must be above the one before"

fn is_rising(counts: [Draws]) -> Bool {
  claim result == (counts.size > 0 and every at in 1..counts.size { counts[at - 1] < counts[at] })

  for at in 1..counts.size {
    if counts[at - 1] >= counts[at] { return false }
  }

  not counts.is_empty()
}

// Work that grows with a draw count requires this.
pub spec fn are_few_enough(counts: [Draws]) -> Bool {
  every count in counts { count <= 100_000 }
}

pub data Entry { item: Name?, inner: Name?, weight: Weight }
  where (item is none) != (inner is none), "must have either an item or a table"

pub Entry is Json { inner as "table" }

pub fn Entry.name(self) -> Text { @item else @inner else panic("an entry has a name") }

// Sixteen places are the most with which 100 fits in a Decimal.
pub type Percent = Decimal(16)

// After `after` misses in a row, the next draw and each later one add `percent` to the chance.
pub data Rise { after: Size, percent: Percent }
  where 0 < percent <= 100, "percent must be above 0 and at most 100"

// A table below the pity table. After one fewer than `guaranteed_at` of the pity table's prizes in
// a row have come from elsewhere, the next comes from this one.
pub data Featured { inner: Name, guaranteed_at: Draws }

pub Featured is Json { inner as "table" }

// Makes a nested table likelier the longer it has been missed.
pub data Pity { inner: Name, rise: Rise?, guaranteed_at: Draws?, featured: Featured? = none }
  where rise is not none or guaranteed_at is not none, "must have a rise or guaranteed_at"

pub Pity is Json { inner as "table" }

pub type Count = Int where it >= 0

// The misses and the losses in a row that a player brings from an earlier banner.
pub data Start { misses: Count = 0, losses: Count = 0 }

pub data PrizeBox {
  id: BoxId,
  name: Name,
  root: Name,
  draws: DrawCounts,
  pity: Pity?,
  no_duplicates: List<Name> = [],  // the tables with duplicate protection
  owned: List<Name> = [],          // the items that the player has before the first draw
  start: Start = Start {},
  hide_retired: Bool = false,
}

pub PrizeBox is Json { root as "table" }

pub fn PrizeBox.featured(self) -> Featured? { @pity?.featured }

pub fn PrizeBox.tables_with_rules(self) -> List<Text> {
  var names = List<Text>()
  if @pity is some(pity) { names.push(pity.inner) }
  if @featured() is some(featured) { names.push(featured.inner) }
  for name in @no_duplicates { names.push(name) }
  names
}

pub data File { places: Places = 2, tables: Map<Name, List<Entry>>, boxes: List<PrizeBox> }

pub File is Json

// A table or an item. The tables are numbered first, and each kind is in the file's order.
pub type Node = u32

// `item_order` numbers the items as the file first names them, so that no box has to go through
// the whole file. `nesting` has an edge for each entry of a table, in order.
pub data Catalog {
  places: Places,
  tables: Map<Name, List<Entry>>,
  boxes: List<PrizeBox>,
  item_order: Map<Text, Size>,
  nesting: Graph,
}

// Every table that an entry names has to be in the file.
pub fn Catalog.of(take file: File) -> Catalog {
  File { places, tables, boxes } = take file
  var item_order = Map<Text, Size>()
  for _, entries in tables {
    for entry in entries {
      if entry.item is some(name) and not item_order.has(name) {
        item_order[name] = item_order.size
      }
    }
  }

  var catalog = Catalog { places, tables, boxes, item_order, nesting: Graph.new() }
  catalog.nesting = Graph.filled_by(
    catalog.tables.size + catalog.item_order.size,
    (edit edges, at) => {
      if at >= catalog.tables.size { return }
      for entry in catalog.tables.value_at(at) { edges.add(catalog.node(entry.name())) }
    },
  )

  catalog
}

pub fn Catalog.node(self, name: Str) -> Node {
  if @tables.position(name) is some(at) { return Node(at) }
  Node(@tables.size + (@item_order.get(name) else panic("it's a table or an item of the file")))
}

pub fn Catalog.is_table(self, node: Node) -> Bool { node < @tables.size }

pub fn Catalog.name(self, node: Node) -> Text {
  if @is_table(node) { @tables.key_at(node) } else { @item_order.key_at(node - @tables.size) }
}

// The file can't be used, and the message tells its author why.
pub data Invalid { message: Text }

pub fn read(source: [u8]) -> Catalog {
  file = json.decode_strict<File>(source) catch e { fail Invalid { message: e.public_message() } }
  for _, entries in file.tables {
    for entry in entries {
      if entry.inner is some(name) { check_table(file.tables, name) }

      // The Python module tells tables from items by their names alone.
      if entry.item is some(name) and file.tables.has(name) {
        fail Invalid { message: "\"{name}\" is both an item and a table" }
      }
    }
  }

  catalog = Catalog.of(file)
  check_names_look_different(
    catalog.tables.keys().map(name => Text(name)) + catalog.item_order.keys()
  )

  var ids = Set<Text>()
  for box in catalog.boxes {
    if ids.has(box.id) {
      fail Invalid { message: "two boxes have the id \"{box.id}\"" }
    }

    ids.add(box.id)
    check_table(catalog.tables, box.root)
    for name in box.tables_with_rules() { check_table(catalog.tables, name) }
  }

  catalog
}

// A notice would show them as one name with two different chances.
fn check_names_look_different(names: [Text]) {
  var seen = Map<Text, Text>()
  for name in names {
    first = seen.get_or_insert(as_seen(name), name)
    if first != name {
      fail Invalid { message: "\"{spelled_out(first)}\" and \"{spelled_out(name)}\" look the same" }
    }
  }
}

fn check_table(tables: Map<Name, List<Entry>>, name: Str) {
  if not tables.has(name) {
    fail Invalid { message: "there's no table named \"{name}\"" }
  }
}

// Returns these items in the order that the file first names them.
pub fn Catalog.in_file_order(self, items: [Text]) -> List<Text> {
  items.sorted_by(name => Int(@item_order.get(name) else panic("it's one of the file's items")))
}
