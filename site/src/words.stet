// What the page says about a move.
import ./rules/journey { Happening, Report }

table story(happening: Happening) -> Str {
  :landed(:bends)   => "The stem bends, and holds."
  :landed(:shakes)  => "The stiff stem shakes."
  :landed(:bridges) => "The stem bows into a bridge."
  :landed(:folds)   => "Too heavy, too high! The stem folds."
  :grounded(:soil)  => "Thud! Down among the ants."
  :grounded(:stone) => "A stone gives back all of your push."
  :grounded(:water) => "Splash! You paddle to the bank."
  :grounded(:home)  => "Home at last!"
  :crossed          => "Across, without spending a jump."
  :dropped          => "That's a little lighter."
}

pub fn seeds(count: Int) -> Text { count.with_noun("seed", "seeds") }

pub fn news(report: Report) -> Text {
  var text: Text = story(report.happening)
  if report.picked > 0 { text.add(" You pick {seeds(report.picked)}.") }
  if report.lost.size > 0 { text.add(" The ants get {seeds(report.lost.size)}.") }
  text
}
