// Every phrase of a notice, in each language. Under `toss_heading`, a notice calls a hit a "win".

pub type Language = en | ko

pub type Phrase =
  | title(box: Text)
  | holds(group: Text, items: List<Text>)
  | guarantee(group: Text, draws: Int)
  | count_restarts(group: Text)
  | count_clears(group: Text)
  | losses(group: Text, featured: Text)
  | starting_misses(group: Text, misses: Int)
  | starting_losses(losses: Int)
  | guarantees_from_zero
  | no_duplicates(group: Text)
  | independent
  | owns_nothing
  | owns(items: List<Text>)
  | retired(items: List<Text>)
  | schedule_heading(group: Text)
  | toss_heading(group: Text, featured: Text)
  | on_draw_heading
  | within_heading
  | draw_column
  | hit_column
  | chance_column
  | prize_column
  | on_draw_column(draw: Int)
  | within_column(draws: Int)
  | expected_column
  | any_from(group: Text)
  | guaranteed
  | never_won
  | rounding

// Whether a player would read this cell of a table as a promise, in either language.
pub spec fn says_guaranteed(cell: [u8]) -> Bool { cell == "guaranteed" or cell == "확정" }

// Whether a player would read it as a prize that can't be won.
pub spec fn says_never(cell: [u8]) -> Bool { cell == "never" or cell == "획득 불가" }

pub fn Language.say(self, phrase: Phrase) -> Text {
  claim if phrase is :guaranteed { says_guaranteed(result) }
  claim if phrase is :never_won { says_never(result) }

  // The sentence about a guarantee gives the number of draws that it was handed.
  claim if phrase is :guarantee(group, draws) {
    match self {
      :en => result.bytes.starts_with(
        "A prize from ["
          + group.bytes
          + "] is guaranteed within "
          + decimal_with_commas(draws)
          + " draw"
      )
      :ko => result.bytes.starts_with(
        decimal_with_commas(draws) + "회 이내에 [" + group.bytes + "]"
      )
    }
  }

  match self {
    :en => english(phrase)
    :ko => korean(phrase)
  }
}

// Joins names so that they can be read in only one way.
pub fn item_list(names: [Text]) -> Text {
  names
    .map(name => {
      needs_quotes = name.has(',') or name.starts_with(`"`)
      if needs_quotes { `"` + name.replace(`"`, `""`) + `"` } else { name }
    })
    .join(", ")
}

fn english(phrase: Phrase) -> Text {
  match phrase {
    :title(box) => "{box}: prize odds"
    :holds(group, items) => "[{group}] holds {item_list(items)}."
    :guarantee(group, draws) =>
      "A prize from [{group}] is guaranteed within {draws.with_noun("draw", "draws")}."
    :count_restarts(group) =>
      "The count starts at zero, and again whenever a prize comes from [{group}]."
    :count_clears(group) => "The count goes back to zero whenever a prize comes from [{group}]."
    :losses(group, featured) =>
      "A prize from [{group}] that doesn't come from [{featured}] counts as a loss, "
        + "and only a prize that comes from [{featured}] clears the losses."
    :starting_misses(group, misses) => "These odds are for a player who has already made {misses.with_noun("draw", "draws in a row")} "
      + "without a prize from [{group}]."
    :starting_losses(losses) =>
      "These odds are for a player who already has {losses.with_noun("loss", "losses in a row")}."
    :guarantees_from_zero =>
      "Each guarantee above is the full wait, so this player's may be shorter."
    :no_duplicates(group) => "[{group}] gives no item that you own, until you own all of its items."
    :independent => "Every draw is independent."
    :owns_nothing => "These odds are for a player who starts with no items."
    :owns(items) => "These odds are for a player who starts with only {item_list(items)}."
    :retired(items) => "No longer available: {item_list(items)}."
    :schedule_heading(group) =>
      "Chance of a prize from [{group}], counting draws since the last one"
    :toss_heading(group, featured) =>
      "Chance that a prize from [{group}] is from [{featured}], counting wins since the last one"
    :on_draw_heading => "Chance that a given draw gives each prize"
    :within_heading => "Chance of winning each prize at least once"
    :draw_column => "Draw"
    :hit_column => "Win"
    :chance_column => "Chance"
    :prize_column => "Prize"
    :on_draw_column(draw) => "Draw {draw}"
    :within_column(draws) => draws.with_noun("draw", "draws")
    :expected_column => "Expected draws"
    :any_from(group) => "Any from [{group}]"
    :guaranteed => "guaranteed"
    :never_won => "never"
    :rounding => "Figures are rounded, so a column may not add up to exactly 100%."
  }
}

// No particle follows a name unless it's the same after every syllable, as 에서 is.
fn korean(phrase: Phrase) -> Text {
  match phrase {
    :title(box) => "{box} 확률 정보"
    :holds(group, items) => "[{group}] 구성품: {item_list(items)}"
    :guarantee(group, draws) => "{draws.with_commas()}회 이내에 [{group}] 보상을 확정 획득합니다."
    :count_restarts(group) =>
      "누적 횟수는 0에서 시작하며, [{group}]에서 보상을 얻을 때마다 초기화됩니다."
    :count_clears(group) => "누적 횟수는 [{group}]에서 보상을 얻을 때마다 초기화됩니다."
    :losses(group, featured) =>
      "[{group}] 보상이 [{featured}]에서 나오지 않으면 실패 1회로 누적되며, "
        + "실패 횟수는 [{featured}]에서 보상을 얻을 때만 초기화됩니다."
    :starting_misses(group, misses) =>
      "[{group}] 보상 없이 이미 {misses.with_commas()}회를 연속으로 뽑은 이용자 기준입니다."
    :starting_losses(losses) => "실패가 이미 {losses.with_commas()}회 누적된 이용자 기준입니다."
    :guarantees_from_zero =>
      "위의 보장 횟수는 누적이 없을 때의 값이므로, 이 이용자의 남은 횟수는 더 적을 수 있습니다."
    :no_duplicates(group) => "[{group}] 구성품을 모두 모을 때까지 보유한 아이템은 나오지 않습니다."
    :independent => "모든 뽑기는 독립 시행입니다."
    :owns_nothing => "보유한 아이템이 없는 이용자 기준입니다."
    :owns(items) => "다음 아이템만 보유한 이용자 기준입니다: {item_list(items)}"
    :retired(items) => "더 이상 획득할 수 없는 아이템: {item_list(items)}"
    :schedule_heading(group) => "[{group}] 보상의 회차별 확률 (마지막 획득 이후)"
    :toss_heading(group, featured) =>
      "[{group}] 보상이 [{featured}]에서 나올 당첨 회차별 확률 (마지막 [{featured}] 획득 이후)"
    :on_draw_heading => "해당 회차에 각 보상이 나올 확률"
    :within_heading => "각 보상을 한 번 이상 획득할 확률"
    :draw_column => "회차"
    :hit_column => "당첨 회차"
    :chance_column => "확률"
    :prize_column => "보상"
    :on_draw_column(draw) => "{draw}회차"
    :within_column(draws) => "{draws.with_commas()}회 이내"
    :expected_column => "기대 횟수"
    :any_from(group) => "[{group}] 중 하나"
    :guaranteed => "확정"
    :never_won => "획득 불가"
    :rounding => "반올림한 값이므로 합계가 정확히 100%가 아닐 수 있습니다."
  }
}
