// Getting home, going back out, and staying.
import test_tabs { BrowserTab, css, wait }
import ./player {
  NoRuler, best_harvests, choose, ending, ending_stars, figures, follow, hop, jump, open_game,
  shown_aim, status, stay,
}
import ./rules/routes { Step, feast_route, frost_feast_route, second_trip }
import ./scene/ruler { Ruler }

with test_tabs, Ruler = NoRuler {}

// The news and the jumps figure have to agree.
fn is_warned(tab: BrowserTab) -> Bool {
  stands_out = tab.count(css(".jumps.late")) == 1
  expect status(tab).ends_with(" Time to head home.") == stands_out
  stands_out
}

fn follow_unwarned(tab: BrowserTab, route: [Step]) {
  for step in route {
    follow(tab, [step])
    expect not is_warned(tab)
  }
}

test "getting home stores his pack, and the journey goes on until he stays" {
  set_time_limit(120s)
  tab = open_game()
  for step in feast_route {
    tab.press("s")
    expect not tab.is_visible("Stay for winter")
    follow(tab, [step])
  }

  expect figures(tab) == "18 12 0/16 2 16" and shown_aim(tab) == ["30° left", "85%"]
  expect status(tab)
    == "Home at last! You have 16 seeds stored. It takes 6 more to earn another star."
  expect tab.count(css("dialog")) == 0 and best_harvests(tab) == []
  stay(tab)
  expect ending(tab) == [
    "A feast until spring!",
    "You stored 16 seeds in 12 jumps. It takes 6 more to earn another star.",
  ]
  expect ending_stars(tab) == 3
  expect figures(tab) == "18 12 0/16 2 16" and not tab.is_visible("Stay for winter")
}

test "a second trip adds to what's stored, and the ground spills none of that" {
  set_time_limit(120s)
  tab = open_game()
  follow_unwarned(tab, feast_route)
  follow_unwarned(tab, second_trip[..1])
  expect figures(tab) == "17 12 0/16 2 16" and status(tab) == "Thud!"
  tab.press("d")
  follow_unwarned(tab, second_trip[1..5])
  expect figures(tab) == "13 6 6/16 2 16"
  follow_unwarned(tab, second_trip[5..])
  expect figures(tab) == "10 6 0/16 2 22" and shown_aim(tab) == ["30° left", "85%"]
  expect status(tab) == "Home at last! You have 22 seeds stored."
  tab.press("s")
  wait(1s)
  expect ending_stars(tab) == 4 and tab.count(css(".ending .bumper.earned")) == 1
  tab.reload()
  expect best_harvests(tab) == ["22 seeds in 20 jumps"]
  tab.click("Meadows")
  expect tab.name_of(css(".choice.morning .stars")) == "4 of 4 stars"
}

test "he's warned while he's late, and stays unasked with one jump left, but not with two" {
  set_time_limit(120s)
  tab = open_game()
  follow(tab, feast_route)
  hop(tab, 12)
  expect figures(tab) == "6 12 0/16 2 16"

  // These leave him 283, 544 and 253 mm from the door, with 5, 4 and 3 jumps.
  follow_unwarned(tab, [:leap(-50, 100)])
  for heading in [-20, 20] {
    jump(tab, heading, 100)
    expect is_warned(tab)
  }

  follow_unwarned(tab, [:leap(20, 85)])
  expect figures(tab) == "2 7 0/16 2 21" and tab.is_visible("Stay for winter")
  hop(tab, 1)
  expect ending_stars(tab) == 3
  expect ending(tab)[1] == "You stored 21 seeds in 29 jumps. It takes 1 more to earn another star."
}

test "he's warned on his first trip too, but only while he's ready to aim" {
  set_time_limit(120s)
  tab = open_game()

  // He starts 3,320 mm from the door, which is too far with 18 jumps, but not with 19.
  hop(tab, 11)
  expect not is_warned(tab)
  hop(tab, 1)
  expect is_warned(tab)
  tab.click("Leap")
  expect not is_warned(tab)
}

test "home on his last jump, he stays without being asked" {
  set_time_limit(120s)
  tab = open_game()
  follow(tab, feast_route)
  hop(tab, 14)
  follow(tab, [:leap(-50, 100), :leap(-20, 100)])
  expect figures(tab) == "2 9 3/16 2 16"
  follow(tab, [:leap(20, 100), :leap(20, 85)])
  expect figures(tab) == "0 7 0/16 2 21" and ending_stars(tab) == 3
  tab.press("escape")
  expect best_harvests(tab) == ["21 seeds in 30 jumps"]
}

test "with no seed left on any stem, he stays as soon as he's home, and not before" {
  set_time_limit(120s)
  tab = open_game()
  choose(tab, "Frost Edge")
  follow(tab, frost_feast_route)
  expect figures(tab) == "11 4 0/16 0 16"
  follow(tab, [:leap(-35, 100), :leap(-30, 80), :leap(-50, 100), :leap(-60, 100)])
  expect figures(tab) == "7 0 4/16 0 16" and ending(tab) == []
  follow(tab, [:leap(35, 100), :leap(30, 100), :leap(40, 100), :leap(20, 90)])
  expect figures(tab) == "3 0 0/16 0 20" and ending_stars(tab) == 4
  expect ending(tab) == ["A bumper crop!", "You stored 20 seeds in 27 jumps."]
}
