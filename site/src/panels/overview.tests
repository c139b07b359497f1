import test_tabs { BrowserTab, css }
import ../player { NoRuler, choose, follow, jump, open_game }
import ../rules/levels { Level }
import ../rules/routes { hungry_route }
import ../scene/ruler { Ruler }

with test_tabs, Ruler = NoRuler {}

fn progress(tab: BrowserTab) -> Text? { tab.attribute(css(".overview"), "aria-label") }

test "at home, he has come the whole way" {
  tab = open_game()
  follow(tab, hungry_route)
  expect progress(tab) == "100% of the way home"
}

test "in any meadow, he has come none of the way until he's past where he began" {
  tab = open_game()
  choose(tab, Level.all[each(0..Level.all.size)].title)
  expect progress(tab) == "0% of the way home"
  jump(tab, -45, 100)
  expect progress(tab) == "0% of the way home"
}

test "the overview shows how far he's come, and which stems still have seeds" {
  tab = open_game()
  expect tab.count(css(".overview .ear")) == 11
  jump(tab, 30, 88)
  expect tab.count(css(".overview .ear")) == 10

  // He's a little past the first stem, which is at 340 mm, on the way from 130 to 3450.
  expect tab.attribute(css(".overview"), "aria-label") == "7% of the way home"
}
