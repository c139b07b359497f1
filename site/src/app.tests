// The page as a whole, and its plainest moves. Each other part of the game has a file of its own.
import test_tabs { css }
import ./player {
  NoRuler, aim_at, cross, figures, follow, jump, jump_as_aimed, label_for, open_game, status,
}
import ./rules/routes { feast_route }
import ./scene/ruler { Ruler }

with test_tabs, Ruler = NoRuler {}

test "the first meadow is drawn with all its stems and seeds" {
  tab = open_game()
  expect tab.count(css(".stem")) == 16 and tab.count(css(".stem .seed")) == 30
  expect tab.count(css(".hopper")) == 1 and tab.count(css(".pack .seed")) == 0

  // With an empty pack, only the two thinnest stems can fold.
  expect tab.count(css(".frail")) == 2
}

test "the example in README.md runs as shown" {
  tab = open_game()
  expect tab.has_text(css("hgroup"), "Dewdrop Bank")
  expect label_for(tab, 30, 88) == ["Shakes · pick 3"]
  jump_as_aimed(tab)
  expect status(tab) == "The stiff stem shakes. You pick 3 seeds."
  expect figures(tab) == "29 27 3/16 0 0"

  expect label_for(tab, 55, 60) == ["Bridges"]
  jump_as_aimed(tab)
  expect status(tab) == "The stem bows into a bridge. You can cross from here."
  expect figures(tab) == "28 27 3/16 0 0"

  cross(tab)
  expect status(tab)
    == "Across, without spending a jump. You pick 2 seeds. "
      + "One more seed would have folded the bridge."
  expect figures(tab) == "28 25 5/16 0 0"

  expect label_for(tab, 90, 15) == ["Soil · 1 to the ants"]
  jump_as_aimed(tab)
  expect status(tab) == "Thud! The ants get 1 seed." and figures(tab) == "27 25 4/16 1 0"
}

test "a leap to the seeds moves them from the stem to his back" {
  tab = open_game()
  expect figures(tab) == "30 30 0/16 0 0"
  jump(tab, 30, 88)
  expect figures(tab) == "29 27 3/16 0 0"
  expect status(tab) == "The stiff stem shakes. You pick 3 seeds."
  expect tab.count(css(".stem .seed")) == 27 and tab.count(css(".pack .seed")) == 3

  // At a weight of 13, a 3 mm stem folds above 276 mm, and both of those are taller.
  expect tab.count(css(".frail")) == 4
  expect tab.texts(css("#angle, #push")) == ["Angle 30° right", "Push 88% stem takes 14%"]
}

test "a dropped seed goes to the ants, and costs no jump" {
  tab = open_game()
  expect tab.is_disabled("Drop a seed")
  jump(tab, 30, 88)
  tab.click("Drop a seed")
  expect figures(tab) == "29 27 2/16 1 0"
  expect status(tab) == "That's a little lighter. The ants get 1 seed."
}

test "landing on the red folds the stem, and an ant comes for each seed that falls" {
  tab = open_game()
  jump(tab, 30, 88)
  aim_at(tab, 36, 74)
  expect tab.texts(css(".marker.harmful")) == ["Folds! · 3 to the ants"]
  jump(tab, 36, 74)
  expect tab.attribute(css(".folded"), "data-stem") == "1"

  // The overview loses one of its two 3 mm stems, and still shows nine with seeds.
  expect tab.count(css(".overview .stalk")) == 15 and tab.count(css(".overview .ear")) == 9
  expect tab.count(css(".overview .stalk[stroke-width^='1.2']")) == 1
  expect figures(tab) == "28 24 2/16 4 0" and tab.count(css(".spill .ant")) == 4
  expect status(tab)
    == "Too heavy, too high! The stem folds. The ants get 3 seeds. " + "Thud! The ants get 1 seed."
}

test "random clicks and keys never break the page" {
  set_time_limit(120s)
  open_game().run_random_steps(80)
}

test "water spills three seeds, as its label says" {
  tab = open_game()
  follow(tab, feast_route[..4])
  expect figures(tab) == "26 23 5/16 2 0"
  expect label_for(tab, 20, 100) == ["Water! · 3 to the ants"]
  jump_as_aimed(tab)
  expect figures(tab) == "25 23 2/16 5 0"
  expect status(tab) == "Splash! You paddle to the bank. The ants get 3 seeds."
}
