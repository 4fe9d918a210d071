// Boxes for the tests of several modules.
import ./catalog { Catalog }

// One draw gives a sword or a shield with 5% each, a hat or a cape with 10% and 20%, or else gold.
const tables = `
  "tables": {
    "all": [
      {"table": "rare", "weight": 1}, {"table": "looks", "weight": 3}, {"item": "gold", "weight": 6}
    ],
    "rare": [{"item": "sword", "weight": 1}, {"item": "shield", "weight": 1}],
    "looks": [{"item": "hat", "weight": 1}, {"item": "cape", "weight": 2}],
    "unused": [{"item": "crown", "weight": 1}]
  }
  `

// Returns a file with one box, which has these further fields.
pub fn file_with(fields: Str) -> Text {
  "\{" + tables + `, "boxes": [{"id": "hero", "name": "Hero Box", "table": "all", ` + fields + "}]}"
}

pub fn catalog_with(fields: Str) -> Catalog { catalog.read(file_with(fields)) }
