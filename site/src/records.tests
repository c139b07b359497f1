import test_tabs { css }
import ./player { NoRuler, best_harvests, choose, figures, follow, hop, open_game, stay }
import ./rules/routes { feast_route, frost_hungry_route, hungry_route, puddle_hungry_route }
import ./scene/ruler { Ruler }

with test_tabs, Ruler = NoRuler {}

test "a best harvest from before jumps were kept outlasts a smaller one, but not its equal" {
  (kept, shown) = each((3, "3 seeds"), (2, "2 seeds in 8 jumps"), (1, "2 seeds in 8 jumps"))
  tab = open_game()
  tab.store(:local, "records", `{"best":{"night":9,"morning":` + "{kept}}}")
  follow(tab, hungry_route)
  stay(tab)
  tab.reload()
  expect best_harvests(tab) == [shown, "9 seeds"]
}

test "of two harvests of the same size, the best is the one that took fewer jumps" {
  set_time_limit(120s)
  tab = open_game()
  tab.store(:local, "records", `{"best":{"morning":16}}`)
  expect best_harvests(tab) == ["16 seeds"]
  for (hops, jumps) in [(2, 14), (0, 12), (1, 12)] {
    follow(tab, feast_route)
    hop(tab, hops)
    stay(tab)
    tab.click("Try again")
    expect best_harvests(tab) == ["16 seeds in {jumps} jumps"]
  }
}

test "of two tabs that are both at the door, the better harvest is kept, whichever stays first" {
  set_time_limit(120s)
  (quick, slow) = (open_game(), open_game())
  follow(quick, hungry_route)
  follow(slow, hungry_route)
  hop(slow, 1)
  for tab in each([quick, slow], [slow, quick]) { tab.press("s") }
  slow.reload()
  expect best_harvests(slow) == ["2 seeds in 8 jumps"]
}

test "a screen reader is given each meadow's best harvest" {
  tab = open_game()
  tab.store(:local, "harvests", `{"best":{"evening":{"seeds":13,"jumps":21}}}`)
  tab.click("Meadows")
  id = tab.attribute("Start Puddle Hollow", "aria-describedby") else panic("it has no description")
  expect tab.texts(css("#{id} .sr-only, #{id} small")) == ["Best harvest:", "13 seeds in 21 jumps"]
  expect tab.name_of(css("#{id} .stars")) == "2 of 4 stars"
}

test "the best harvest outlasts a worse one, and a reload" {
  set_time_limit(120s)
  tab = open_game()
  follow(tab, feast_route)
  stay(tab)
  tab.click("Try again")
  follow(tab, hungry_route)
  stay(tab)
  tab.reload()
  tab.click("Meadows")
  expect tab.texts(css(".best small")) == ["16 seeds in 12 jumps"]
  expect tab.count(css(".earned")) == 3 and tab.count(css(".choice.morning .earned")) == 3
}

test "each meadow keeps its own best harvest" {
  set_time_limit(120s)
  tab = open_game()
  choose(tab, "Puddle Hollow")
  follow(tab, puddle_hungry_route)
  stay(tab)
  tab.click("Try again")
  choose(tab, "Frost Edge")
  follow(tab, frost_hungry_route)
  stay(tab)
  tab.click("Try again")
  expect figures(tab) == "30 20 0/16 0 0"
  tab.reload()
  tab.click("Meadows")
  expect tab.count(css(".choice.morning .best small")) == 0
  expect tab.texts(css(".choice.evening .best small")) == ["1 seed in 11 jumps"]
  expect tab.texts(css(".choice.night .best small")) == ["2 seeds in 12 jumps"]
}
