// What the player is told of the last move, or in place of that.
import ./game { Game }
import ./journey { Report }

pub type News = how_to_leap | welcome_back | moved(reports: List<Report>)

// A journey that was kept has no news of its last move, so he's welcomed back until the next.
pub fn News.new(opened: Game) -> News {
  if opened.has_begun() { :welcome_back } else { :how_to_leap }
}

// A fold is over in a moment, so it stays in the news beside the fall that follows it.
pub fn News.after(self, report: Report) -> News {
  match self {
    :moved(earlier) if earlier.last()?.happening == :landed(:folds) => :moved(earlier + [report])
    else => :moved([report])
  }
}
