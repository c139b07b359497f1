import test_tabs { css, wait }
import ../player {
  NoRuler, best_harvests, choose, ending, ending_buttons, ending_stars, figures, follow, hop, jump,
  open_game, status, stay,
}
import ../rules/routes { empty_route, feast_route, frost_folding_route, hungry_route }
import ../scene/ruler { Ruler }

with test_tabs, Ruler = NoRuler {}

test "a full pack is stored at home, and leads on to the next meadow" {
  set_time_limit(120s)
  tab = open_game()
  follow(tab, feast_route)
  stay(tab)
  expect figures(tab) == "18 12 0/16 2 16"
  expect ending(tab) == [
    "A feast until spring!",
    "You stored 16 seeds in 12 jumps. It takes 6 more to earn another star.",
  ]
  expect ending_stars(tab) == 3
  tab.click("On to Puddle Hollow")
  expect figures(tab) == "30 25 0/16 0 0" and tab.count(css(".spill, dialog")) == 0
}

test "getting home with too little isn't a win" {
  tab = open_game()
  follow(tab, hungry_route)
  stay(tab)
  expect ending(tab) == [
    "A hungry winter",
    "You stored 2 seeds in 8 jumps. It takes 6 more to earn a star, and last the winter.",
  ]
  expect ending_buttons(tab) == ["Try again"]
}

test "winter catches him after thirty jumps, and what he carries isn't stored" {
  set_time_limit(120s)
  tab = open_game()
  jump(tab, 30, 88)
  jump(tab, -60, 60)
  hop(tab, 28)
  wait(1s)
  expect ending(tab)[0] == "Winter came first"
  expect figures(tab) == "0 27 3/16 0 0"
  expect tab.count(css(".flake")) == 75
  tab.click("Try again")
  expect figures(tab) == "30 30 0/16 0 0" and tab.count(css(".flake")) == 0
}

test "a heavy pack that never gets home earns no star and no record" {
  set_time_limit(120s)
  tab = open_game()
  follow(tab, feast_route[..9])

  // He drops onto a stone, and spends his last jumps there.
  jump(tab, -15, 70)
  hop(tab, 20)
  wait(1s)
  expect figures(tab) == "0 14 14/16 2 0"
  expect ending_stars(tab) == 0
  expect ending_buttons(tab) == ["Try again"]
  tab.click("Try again")
  tab.click("Meadows")
  expect tab.count(css(".best")) == 3 and tab.count(css(".best small")) == 0
}

test "caught out on a second trip, he earns nothing for what he had stored" {
  set_time_limit(120s)
  tab = open_game()
  follow(tab, feast_route)
  hop(tab, 14)
  follow(tab, [:leap(-50, 100), :leap(-20, 100), :leap(-60, 100), :leap(-30, 100)])
  wait(1s)
  expect figures(tab) == "0 9 3/16 2 16"
  expect ending(tab)
    == ["Winter came first", "You never got back to the 16 seeds that you had stored."]
  expect ending_stars(tab) == 0 and ending_buttons(tab) == ["Try again"]
  tab.press("escape")
  tab.press("s")
  expect best_harvests(tab) == []
  tab.click("Show the ending")
  expect ending(tab)[0] == "Winter came first"
}

test "once Escape has closed the ending, its button brings it back, until the next journey" {
  set_time_limit(120s)
  tab = open_game()
  follow(tab, feast_route)
  expect not tab.is_visible("Show the ending")
  stay(tab)
  told = ending(tab)
  expect told.size == 2
  tab.press("escape")
  wait(2s)
  expect ending(tab) == []
  tab.click("Show the ending")
  expect ending(tab) == told
  tab.press("escape")
  tab.press_in("Show the ending", each("enter", "space"))
  expect ending(tab) == told
  tab.press("escape")
  expect tab.is_focused("Show the ending")
  tab.press("enter")
  tab.click("Try again")
  wait(2s)
  expect ending(tab) == [] and not tab.is_visible("Show the ending")
  tab.press("space")
  expect figures(tab) == "29 30 0/16 0 0"
}

test "staying with no seeds is a hungry winter, and no best harvest" {
  tab = open_game()
  follow(tab, empty_route)
  expect figures(tab) == "22 30 0/16 0 0"
  expect status(tab)
    == "Home at last! You have 0 seeds stored. It takes 8 more to earn a star, and last the winter."
  stay(tab)
  expect ending(tab) == [
    "A hungry winter",
    "You stored 0 seeds in 8 jumps. It takes 8 more to earn a star, and last the winter.",
  ]
  expect ending_stars(tab) == 0
  tab.press("escape")
  expect best_harvests(tab) == []
}

test "a feast in the last meadow leads on to no other" {
  set_time_limit(120s)
  tab = open_game()
  choose(tab, "Frost Edge")
  follow(tab, frost_folding_route[..5])
  expect figures(tab) == "25 16 4/16 0 0"
  expect status(tab) == "Too heavy, too high! The stem folds. A stone gives back all of your push."
  follow(tab, frost_folding_route[5..])
  expect figures(tab) == "11 4 0/16 0 16"
  stay(tab)
  expect ending(tab)[1] == "You stored 16 seeds in 19 jumps. It takes 2 more to earn another star."
  expect ending_stars(tab) == 3 and ending_buttons(tab) == ["Try again"]
}

test "caught out with nothing stored, he's told how to go further" {
  set_time_limit(120s)
  tab = open_game()
  hop(tab, 30)
  expect ending(tab) == [
    "Winter came first",
    "Your jumps ran out before you got home. Thick stems throw you further, and bridges are free.",
  ]
}
