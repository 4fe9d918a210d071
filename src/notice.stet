// What a player reads. It's made from the exact odds alone.
import ./catalog { Places, Start }
import ./display { says_zero }
import ./fraction { Chance }
import ./odds { Odds }
import ./prize { Prize }
import ./schedule { Schedule, hits_needed, is_pity_wait }
import ./wording { Language, Phrase, says_guaranteed, says_never }

type Notice { odds: read Odds, places: Places, language: Language }

pub fn text(odds: Odds, places: Places, language: Language) -> Text {
  notice = Notice { odds, places, language }
  var sections: List<Text> = [notice.line(:title(odds.box.name)), notice.rule_list()]
  if odds.box.pity is some(pity) {
    sections.push(
      notice.schedule_table(:schedule_heading(pity.inner), :draw_column, odds.banner.pity)
    )
    if pity.featured is some(featured) {
      heading = Phrase.toss_heading(pity.inner, featured.inner)
      sections.push(notice.schedule_table(heading, :hit_column, odds.banner.toss))
    }
  }

  sections.push(notice.on_draw_table())
  sections.push(notice.within_table())
  sections.push(notice.line(:rounding))
  sections.join("\n")
}

fn Notice.say(self, phrase: Phrase) -> Text { @language.say(phrase) }

fn Notice.line(self, phrase: Phrase) -> Text { "{@say(phrase)}\n" }

fn Notice.chance(self, chance: Chance) -> Text { display.chance_text(chance, @places, @language) }

spec fn promises(rule: Phrase, name: [u8], wait: Int) -> Bool {
  rule is :guarantee(group, draws) and group == name and draws == wait
}

fn rules(odds: Odds) -> List<Phrase> {
  // Draws are called independent only in a box that has no rule.
  claim result.any(rule => rule is :independent)
    == (odds.box.pity is none and odds.box.no_duplicates.is_empty())

  // **The guarantee is the file's.** It's stated if the box has one, and it names the box's pity
  // table and the first draw that the file makes certain. A featured table's is stated too, and is
  // that wait times the hits needed. There's no other.
  spec wait = odds.banner.pity.weights.size
  claim if odds.box.pity is some(pity) {
    is_pity_wait(wait, pity, odds.banner.pity.base)
      and any rule in result { promises(rule, pity.inner, wait) }
  }

  claim if odds.box.featured() is some(featured) {
    odds.banner.featured_wait == wait * hits_needed(featured, odds.banner.toss.base)
      and any rule in result { promises(rule, featured.inner, odds.banner.featured_wait) }
  }

  claim every rule in result {
    if rule is :guarantee(_, _) {
      (odds.box.pity is some(pity) and promises(rule, pity.inner, wait))
        or (odds.box.featured() is some(featured)
          and promises(rule, featured.inner, odds.banner.featured_wait))
    }
  }

  // They end by naming the retired items, just if there are any.
  claim (result.last() is some(:retired(_))) == not odds.offer.retired.is_empty()

  // **Nothing retired is on offer.** No table is said to hold an item that they name as retired.
  claim every rule in result {
    if rule is :holds(_, held) and result.last() is some(:retired(gone)) {
      every name in held { not gone.has(name) }
    }
  }

  box = odds.box
  var found = List<Phrase>()
  for name, items in odds.offer.contents { found.push(:holds(name, items)) }
  if box.pity is some(pity) {
    Start { misses, losses } = box.start
    is_carried_over = misses > 0 or losses > 0
    found.push(:guarantee(pity.inner, odds.banner.pity.tries()))
    found.push(
      if is_carried_over { :count_clears(pity.inner) } else { :count_restarts(pity.inner) }
    )
    if pity.featured is some(featured) {
      found.push(:guarantee(featured.inner, odds.banner.featured_wait))
      found.push(:losses(pity.inner, featured.inner))
    }

    if misses > 0 { found.push(:starting_misses(pity.inner, misses)) }
    if losses > 0 { found.push(:starting_losses(losses)) }
    if is_carried_over { found.push(:guarantees_from_zero) }
  }

  for name in Set.of(box.no_duplicates) {
    if odds.offer.contents.has(name) { found.push(:no_duplicates(name)) }
  }

  if box.no_duplicates.is_empty() {
    if box.pity is none { found.push(:independent) }
  } else if box.owned.is_empty() {
    found.push(:owns_nothing)
  } else {
    found.push(:owns(Set.of(box.owned.map(name => Text(name))).keys()))
  }

  prove every rule in found {
    if rule is :holds(_, held) {
      every name in held { not odds.offer.retired.has(name) }
    }
  }

  if not odds.offer.retired.is_empty() { found.push(:retired(odds.offer.retired.keys())) }
  found
}

fn Notice.rule_list(self) -> Text { rules(@odds).map(rule => "- {@line(rule)}").join("") }

// Neighbors with the very same chance share a row.
fn Notice.schedule_table(self, heading: Phrase, column: Phrase, chances: Schedule) -> Text {
  var rows: List<List<Text>> = [[@say(column), @say(:chance_column)]], first = 1
  for alike in chances.weights.chunks_by(weight => weight) {
    last = first + alike.size - 1
    counts = if first == last { "{first}" } else { "{first}-{last}" }
    rows.push([counts, @chance(chances.chance(first - 1))])
    first = last + 1
  }

  @line(heading) + display.table_text(rows)
}

fn Notice.on_draw_table(self) -> Text {
  counts = @odds.box.draws.map(count => @say(:on_draw_column(count)))
  rows = @odds.items_with_rows().map(item => @on_draw_row(item))
  @line(:on_draw_heading) + display.table_text([[@say(:prize_column)] + counts] + rows)
}

fn Notice.on_draw_row(self, item: Size) -> List<Text> {
  claim result.size == @odds.box.draws.size + 1 and result[0] == @odds.items[item].name

  // **No hidden prize on a draw.** A cell says zero only if that draw can't give the item.
  claim every at, draws in @odds.box.draws {
    if says_zero(result[at + 1]) {
      not @odds.items[item].target.can_come_on(@odds.banner, draws)
    }
  }

  // **No false promise on a draw.** It says guaranteed only if that draw can't give another item.
  claim every at, draws in @odds.box.draws {
    every index, other in @odds.items {
      if says_guaranteed(result[at + 1]) and index != item {
        not other.target.can_come_on(@odds.banner, draws)
      }
    }
  }

  [@odds.items[item].name] + @odds.on_draw.map(spread => @chance(spread.chance(item)))
}

fn Notice.within_table(self) -> Text {
  counts = @odds.box.draws.map(count => @say(:within_column(count)))
  var rows: List<List<Text>> = [[@say(:prize_column)] + counts + [@say(:expected_column)]]
  if @odds.pity_table is some(prize) { rows.push(@within_row(@say(:any_from(prize.name)), prize)) }
  if @odds.featured_table is some(prize) {
    rows.push(@within_row(@say(:any_from(prize.name)), prize))
  }

  for at in @odds.items_with_rows() {
    item = @odds.items[at]
    rows.push(@within_row(item.name, item))
  }

  @line(:within_heading) + display.table_text(rows)
}

fn Notice.within_row(self, label: Str, prize: Prize) -> List<Text> {
  proved require prize.is_honest(@odds.banner, @odds.box.draws)
  claim result.size == @odds.box.draws.size + 2 and result[0] == label

  // **No false promise.** A cell says guaranteed only if no run of that many draws can fail.
  claim every at, draws in @odds.box.draws {
    if says_guaranteed(result[at + 1]) { not prize.target.can_end(@odds.banner, draws, false) }
  }

  // **No hidden prize.** It says zero only if no such run can win.
  claim every at, draws in @odds.box.draws {
    if says_zero(result[at + 1]) { not prize.target.can_end(@odds.banner, draws, true) }
  }

  // The expected draws promise nothing, and say never only if no run of any length can win.
  claim not says_guaranteed(result[result.size - 1])
  claim if says_never(result[result.size - 1]) { not prize.target.can_be_won(@odds.banner) }

  [Text(label)]
    + prize.within.map(chance => @chance(chance))
    + [display.draws_text(prize.expected_draws, @places, @language)]
}
