import ./catalog
import ./fraction { ratio }
import ./old_odds { Share }
import ./results { layout_of }
import ./samples

// Lays out the hero's box with these rules, after one replacement in its file.
pub fn layout_with(rules: Str, from: Str = "gold", to: Str = "gold") -> Layout {
  layout_of(catalog.read(samples.file_with(`"draws": [1], ` + rules).replace(from, to)))
}

fn described(layout: Layout) -> List<Text> {
  layout.sources
    .map(source => {
      rate = source.rate
      "{source.items.names.join("+")} {rate.weights.featured}|{rate.weights.miss}/{rate.total}"
    })
    .sorted()
}

const pity = `"pity": {"table": "rare", "guaranteed_at": 5}`

test "with no rules, each item is its own source" {
  expect described(layout_with(`"owned": ["hat"]`))
    == ["cape 1|0/5", "gold 3|0/5", "hat 1|0/10", "shield 1|0/20", "sword 1|0/20"]
}

test "a protected table is one source, inside or outside the pity table" {
  layout = layout_with(pity + `, "no_duplicates": ["rare", "looks"]`)
  expect described(layout) == ["gold 0|2/3", "hat+cape 0|1/3", "sword+shield 1|0/1"]
  expect layout.banner.pity.chance(0).reduced() == ratio(1, 10)
}

test "an item can be on both sides of the pity table" {
  expect described(layout_with(pity, "shield", "gold")).has("gold 3|4/6")
}

test "a flattening that doesn't add up to one is refused" {
  OldOdds.flatten.answer_next([Share { name: "gold", chance: ratio(99, 100) }])
  expect layout_with(pity) fails WrongAnswer { .. }
}

test "a flattening that leaves out the pity table is refused" {
  OldOdds.flatten.answer_next([Share { name: "gold", chance: ratio(1, 1) }])
  expect layout_with(pity) fails WrongAnswer { .. }
}
