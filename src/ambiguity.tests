import ./catalog { Invalid }
import ./checks { banner_with }
import ./layout { layout_with }
import ./results { layout_of }
import ./samples { one_box, pity_of }

test "a protected table's item can't also be outside that table" {
  expect layout_with(`"no_duplicates": ["rare"]`, "shield", "gold") fails Invalid {
    message: `"gold" is in a protected table, and also outside that table`,
  }
}

test "a protected table can't contain the pity table or another protected table" {
  rules =
    each(`"no_duplicates": ["all", "rare"]`, pity_of("rare", 5) + `, "no_duplicates": ["all"]`)
  expect layout_with(rules) fails Invalid {
    message: `the protected table "all" contains "rare", which has a rule of its own`,
  }
}

test "the featured table may be protected, but a table that contains it may not" {
  expect banner_with("pickup", "pickup") succeeds
  name = each("rare", "event")
  expect banner_with("pickup", name) fails Invalid {
    message: "the protected table \"{name}\" contains \"pickup\", which has a rule of its own",
  }
}

test "of several ambiguous tables, the one told of is the first that's flattened, the pity's first" {
  tables = `
    all: a 1 | b 1 | rare 1; a: x 1 | kite 1; b: y 1 | kite 1; rare: c 1; c: z 1;
    x: x1 1; y: y1 1; z: z1 1
    `
  (protected, outer, inner) = each(
    (`["b", "a", "y", "x"]`, "a", "x"),
    (`["a", "b", "y"]`, "b", "y"),
    (`["a", "x", "c", "z"], ` + pity_of("rare", 5), "c", "z"),
  )

  prizes = catalog.read(one_box(tables, [1], [`"no_duplicates": ` + protected]))
  expect layout_of(prizes) fails Invalid {
    message: "the protected table \"{outer}\" contains \"{inner}\", which has a rule of its own",
  }
}

test "of several shared items, the one told of is the first that's flattened a second time" {
  tables = "all: a 1 | b 1 | fan 1 | kite 1; a: kite 1 | hat 1; b: hat 1 | fan 1"
  (protected, item) = each((`["a"]`, "kite"), (`["b"]`, "fan"), (`["b", "a"]`, "hat"))
  prizes = catalog.read(one_box(tables, [1], [`"no_duplicates": ` + protected]))
  expect layout_of(prizes) fails Invalid {
    message: "\"{item}\" is in a protected table, and also outside that table",
  }
}

// `reason` asks the older module only about a box that the graph finds ambiguous.
test "a box is ambiguous in both orders or in neither" (nest: samples.Nest) {
  prizes = nest.catalog()
  expect (first_reason(prizes, prizes.boxes[0], :graph) is none)
    == (first_reason(prizes, prizes.boxes[0], :older_module) is none)
}
