// The bridge here is the second stem of Dewdrop Bank, which is 3 mm thick and so bears 3,600.
import test_tabs { css, wait }
import ./player {
  NoRuler, cross, drop_seed, figures, follow, jump, label_for, on_a_bridge, open_game, status,
  transform,
}
import ./rules/routes { feast_route }
import ./scene/ruler { Ruler }

with test_tabs, Ruler = NoRuler {}

test "he picks nothing from a bridge that one more seed would fold" {
  tab = open_game()
  stalk = css("[data-stem='1'] .stalk")
  upright = tab.attribute(stalk, "d")
  jump(tab, 30, 88)
  jump(tab, 40, 66)
  expect figures(tab) == "28 27 3/16 0 0"

  // He grips at 272 mm, and 14 × 272 is 3,808.
  cross(tab)
  expect figures(tab) == "28 27 3/16 0 0"
  expect tab.count(css("[data-stem='1'] .seed")) == 3 and tab.count(css(".folded")) == 0
  expect upright is not none and tab.attribute(stalk, "d") == upright
  expect status(tab)
    == "Across, without spending a jump. One more seed would have folded the bridge."
}

test "after dropping a seed, he picks one from that bridge" {
  tab = on_a_bridge()
  drop_seed(tab)

  // 13 × 272 is 3,536.
  cross(tab)
  expect figures(tab) == "28 26 3/16 1 0"
}

test "a lower grip lets him pick two, and the lowest seed stays hanging" {
  tab = open_game()
  lowest = "[data-stem='1'] > g:last-of-type"
  hung_at = transform(tab, lowest)
  jump(tab, 30, 88)
  jump(tab, 55, 60)

  // He grips at 235 mm. 15 × 235 is 3,525, and 16 × 235 is 3,760.
  cross(tab)
  expect figures(tab) == "28 25 5/16 0 0"
  expect tab.count(css("[data-stem='1'] .seed")) == 1
  expect transform(tab, lowest) == hung_at
  expect status(tab)
    == "Across, without spending a jump. You pick 2 seeds. "
      + "One more seed would have folded the bridge."
}

test "he picks all of a bridge's seeds if it will bear them, and hears of none left" {
  tab = open_game()
  jump(tab, 45, 100)
  jump(tab, 55, 72)

  // He grips at 232 mm with two seeds, and 15 × 232 is 3,480.
  cross(tab)
  expect figures(tab) == "28 24 5/16 1 0"
  expect status(tab) == "Across, without spending a jump. You pick 3 seeds."
}

test "the label of a bridge says if it will be a dead end" {
  set_time_limit(120s)
  (leaps, label, is_dead_end) =
    each((4, "Bridges · pick 3", false), (8, "Bridges · pick 3 · dead end", true))
  tab = open_game()
  follow(tab, feast_route[..leaps])
  :leap(heading, push) = feast_route[leaps] else panic("that step is no leap")
  expect label_for(tab, heading, push) == [label]
  jump(tab, heading, push)
  expect tab.is_disabled("Cross bridge") == is_dead_end
}

test "he's told why he left a seed, and can cross the bridge by its button or its key" {
  tab = open_game()
  jump(tab, 30, 88)
  expect tab.is_disabled("Cross bridge")
  jump(tab, 40, 66)
  expect status(tab)
    == "The stem bows into a bridge. One more seed would fold your perch. You can cross from here."
  if each(true, false) { tab.click("Cross bridge") } else { tab.press("c") }
  tab.press("c")
  wait(3s)
  expect status(tab)
    == "Across, without spending a jump. One more seed would have folded the bridge."
  expect figures(tab) == "28 27 3/16 0 0"
}
