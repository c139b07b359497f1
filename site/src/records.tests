import test_tabs { css }
import ./player { best_harvests, follow, hungry_route, open_game }

with test_tabs

test "a best harvest from before jumps were kept outlasts a smaller one, but not its equal" {
  (kept, shown) = each((3, "3 seeds"), (2, "2 seeds in 8 jumps"), (1, "2 seeds in 8 jumps"))
  tab = open_game()
  tab.store(:local, "records", `{"best":{"night":9,"morning":` + "{kept}}}")
  follow(tab, hungry_route)
  tab.reload()
  expect best_harvests(tab) == [shown, "9 seeds"]
}

test "a screen reader is given each meadow's best harvest" {
  tab = open_game()
  tab.store(:local, "harvests", `{"best":{"evening":{"seeds":13,"jumps":21}}}`)
  tab.click("Meadows")
  id = tab.attribute("Start Puddle Hollow", "aria-describedby") else panic("it has no description")
  expect tab.texts(css("#{id} .sr-only, #{id} small")) == ["Best harvest:", "13 seeds in 21 jumps"]
  expect tab.name_of(css("#{id} .stars")) == "2 of 3 stars"
}
