// What the program makes of a file's first box, at each step on the way to its notice and report.
import ./catalog { Catalog }
import ./checks { Checker }
import ./comparison { Comparison }
import ./layout { Layout }
import ./notice
import ./odds { Odds }
import ./report
import ./wording { Language }

pub fn layout_of(prizes: Catalog) -> Layout {
  var checker = Checker()
  Layout.of(prizes, checker.accept(prizes, prizes.boxes[0]))
}

pub fn odds_of(prizes: Catalog) -> Odds { Odds.of(prizes, layout_of(prizes)) }

pub fn comparison_of(prizes: Catalog) -> Comparison { Comparison.of(prizes, layout_of(prizes)) }

pub fn notice_of(prizes: Catalog, language: Language = :en) -> Text {
  notice.text(odds_of(prizes), prizes.places, language)
}

pub fn report_of(prizes: Catalog) -> Text { report.text([comparison_of(prizes)]) }
