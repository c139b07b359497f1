import test_tabs { BrowserTab, css }
import ../player { figures, open_game }

with test_tabs

fn starts_a_pull(tab: BrowserTab, x: F64, y: F64) -> Bool {
  tab.point_at(css("#pad"), x, y)
  tab.pointer_down()
  has_band = tab.count(css(".band")) == 1
  tab.pointer_up()
  has_band
}

test "a pull can begin on the words that say to press anywhere" {
  tab = open_game()
  words = tab.bounding_box(css("footer [role=status]"))
  expect starts_a_pull(tab, words.x + words.width / 2.0, words.y + words.height / 2.0)
}
