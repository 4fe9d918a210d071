// The older Python module, legacy/prize_tables.py. old_odds.py answers the port.
import big { Nat }
import ./catalog { Catalog, Invalid }
import ./fraction { Chance }

// A name that has no table of its own is a prize.
pub type Tables = Map<Text, List<(Text, Int)>>

// A prize's published figures. Each is a count of the last displayed digit, so with two places 1250
// is 12.50. `within` has a percentage for each draw count.
pub data OldLine { name: Text, per_draw: Nat, within: List<Nat>, expected_draws: Nat? }

// A prize's chance in one draw. Its type is tested as it arrives from Python.
pub data Share { name: Text, chance: Chance }

pub port OldOdds {
  flatten(tables: Tables, root: Str) readonly -> List<Share> fails Invalid
  notice(tables: Tables, root: Str, draw_counts: [Int], places: Int) readonly -> List<OldLine>
    fails Invalid
}

// Returns the tables that `root` leads to, whatever their weights. Those in `closed` are left out,
// so that each counts as one prize.
pub fn tables_of(source: Catalog, root: Str, closed: [Text] = []) -> Tables {
  var tables = Tables(), waiting: List<Text> = [root]
  left_out = Set.of(closed)
  while waiting.pop() is some(name) {
    if source.tables.get(name) is some(entries)
        and not left_out.has(name)
        and not tables.has(name) {
      tables[name] = entries.map(entry => (entry.name(), entry.weight))
      for entry in entries {
        if entry.inner is some(inner) { waiting.push(inner) }
      }
    }
  }

  tables
}

// Returns the older module's own words for why it can't flatten `root`, if it can't.
pub fn objection_to(source: Catalog, root: Str) -> Text? {
  _ = OldOdds.flatten(tables_of(source, root), root) catch e { return e.message }
  none
}
