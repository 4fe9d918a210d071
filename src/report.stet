// What the operator reads: each box's figures, and then the notices that need correcting.
import ./comparison { Comparison, Fault, Figure, Row }
import ./display
import ./wording

pub fn text(comparisons: [Comparison]) -> Text {
  comparisons.map(compared => box_section(compared)).join("") + summary(comparisons)
}

fn title(compared: Comparison) -> Text { "{compared.odds.box.id} ({compared.odds.box.name})" }

fn cell(figure: Figure) -> Text {
  if figure.fault is none { figure.exact } else { "{figure.published} -> {figure.exact}" }
}

fn within_row(name: Str, row: Row) -> List<Text> {
  [Text(name)] + row.within.map(figure => cell(figure)) + [cell(row.expected_draws)]
}

fn box_section(compared: Comparison) -> Text {
  draws = compared.odds.box.draws
  var on_draw: List<List<Text>> = [["Prize"] + draws.map(count => "On draw {count}")]
  var within: List<List<Text>> = [
    ["Prize"] + draws.map(count => "Within {count}") + ["Expected draws"],
  ]
  if compared.pity_table is some(row) { within.push(within_row("Any from {row.name}", row)) }
  if compared.featured_table is some(row) { within.push(within_row("Any from {row.name}", row)) }
  for item in compared.odds.items_with_rows() {
    row = compared.items[item]
    on_draw.push([row.name] + row.on_draw.map(figure => cell(figure)))
    within.push(within_row(row.name, row))
  }

  "{title(compared)}\n\n{display.table_text(on_draw)}\n{display.table_text(within)}\n"
    + retired_line(compared.odds.offer.retired.keys())
}

fn retired_line(names: [Text]) -> Text {
  if names.is_empty() { "" } else { "Retired: {wording.item_list(names)}\n\n" }
}

table description(fault: Fault) -> (Str, Str) {
  :wrong         => ("wrong figure", "wrong figures")
  :hides_prize   => ("possible win shown as 0%", "possible wins shown as 0%")
  :hides_failure => ("uncertain win shown as 100%", "uncertain wins shown as 100%")
}

fn needing_correction(comparisons: [Comparison]) -> List<Comparison> {
  // **The right notices.** A notice is listed exactly when one of its figures misleads.
  claim every compared in comparisons { result.has(compared) == not compared.is_fair() }

  comparisons.filter(compared => not compared.faults().is_empty())
}

fn summary(comparisons: [Comparison]) -> Text {
  listed = needing_correction(comparisons)
  var lines = "Notices that need correcting: {listed.size} of {comparisons.size}\n"
  for compared in listed {
    lines.add("  {title(compared)}: {count_faults(compared.faults())}\n")
  }

  lines
}

fn count_faults(faults: [Fault]) -> Text {
  var counts = List<Text>()
  for kind in Fault.all {
    (one, many) = description(kind)
    count = faults.count(fault => fault == kind)
    if count > 0 { counts.push(count.with_noun(one, many)) }
  }

  counts.join(", ")
}
