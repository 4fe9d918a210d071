// What a player reads. It's made from the exact odds alone.
import ./catalog { Places, PrizeBox }
import ./display
import ./odds { Odds, Prize }

type Notice { box: read PrizeBox, odds: read Odds, places: Places }

pub fn text(box: PrizeBox, odds: Odds, places: Places) -> Text {
  notice = Notice { box, odds, places }
  var sections: List<Text> = ["{box.name}: prize odds\n", notice.rules()]
  if box.pity is some(pity) { sections.push(notice.schedule_table(pity.inner)) }
  sections.push(notice.on_draw_table())
  sections.push(notice.within_table())
  sections.push("Figures are rounded, so a column may not add up to exactly 100%.\n")
  sections.join("\n")
}

fn Notice.rules(self) -> Text {
  var lines = List<Text>()
  for name, items in @odds.contents { lines.push("[{name}] holds {items.join(", ")}.") }
  if @box.pity is some(pity) {
    wait = @odds.schedule.longest_wait()
    lines.push(
      "A prize from [{pity.inner}] is guaranteed within {wait.with_noun("draw", "draws")}."
    )
    lines.push("The count starts at zero, and again whenever a prize comes from [{pity.inner}].")
  }

  for name in @odds.contents.keys().filter(name => @box.no_duplicates.any(other => other == name)) {
    lines.push("[{name}] gives no item that you own, until you own all of its items.")
  }

  if @box.no_duplicates.is_empty() {
    if @box.pity is none { lines.push("Every draw is independent.") }
  } else if @box.owned.is_empty() {
    lines.push("These odds are for a player who starts with no items.")
  } else {
    lines.push("These odds are for a player who starts with only {@box.owned.join(", ")}.")
  }

  lines.map(line => "- {line}\n").join("")
}

// Neighboring draws with the very same chance share a row.
fn Notice.schedule_table(self, name: Str) -> Text {
  schedule = @odds.schedule
  var rows: List<List<Text>> = [["Draw", "Chance"]], first = 1
  for run in schedule.hits.chunks_by(hit => hit) {
    last = first + run.size - 1
    draws = if first == last { "{first}" } else { "{first}-{last}" }
    rows.push([draws, display.chance_text(schedule.chance(first - 1), @places)])
    first = last + 1
  }

  "Chance of a prize from [{name}], counting draws since the last one\n{display.table_text(rows)}"
}

fn Notice.on_draw_table(self) -> Text {
  var rows: List<List<Text>> = [["Prize"] + @box.draws.map(count => "Draw {count}")]
  for at, item in @odds.items {
    chances = @odds.on_draw.map(spread => display.chance_text(spread.chance(at), @places))
    rows.push([item.name] + chances)
  }

  "Chance that a given draw gives each prize\n{display.table_text(rows)}"
}

fn Notice.within_table(self) -> Text {
  counts = @box.draws.map(count => count.with_noun("draw", "draws"))
  var rows: List<List<Text>> = [["Prize"] + counts + ["Expected draws"]]
  if @odds.pity_table is some(prize) { rows.push(@within_row("Any from [{prize.name}]", prize)) }
  for item in @odds.items { rows.push(@within_row(item.name, item)) }
  "Chance of winning each prize at least once\n{display.table_text(rows)}"
}

fn Notice.within_row(self, label: Str, prize: Prize) -> List<Text> {
  [Text(label)]
    + prize.within.map(chance => display.chance_text(chance, @places))
    + [display.draws_text(prize.expected_draws, @places)]
}
