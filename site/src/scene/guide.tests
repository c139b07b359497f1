import test_tabs { css, wait }
import ../player {
  NoRuler, aim_at, bottom, box, figures, follow, jump_as_aimed, label_for, open_game, place,
  screens,
}
import ../rules/routes { feast_route }
import ./ruler { Ruler }

with test_tabs

test "the guide says what a leap will do, and he lands on its mark" with Ruler = NoRuler {} {
  tab = open_game()
  expect label_for(tab, 30, 88) == ["Shakes · pick 3"]
  tab.click("Leap")
  expect tab.count(css(".guide")) == 0
  wait(4s)
  aim_at(tab, 90, 15)
  expect tab.texts(css(".marker.harmful")) == ["Soil · 1 to the ants"]
  mark = tab.attribute(css(".ring"), "cx")?.to_float() else panic("there's no mark")
  jump_as_aimed(tab)
  expect figures(tab) == "28 27 2/16 1 0"
  feet = place(tab, ".hopper")
  expect feet.x.to_fixed(1) == mark.to_fixed(1) and feet.y == 0.0
}

test "the figures don't hide the forecast of a high landing" {
  set_time_limit(120s)
  tab = open_game()
  tab.resize(844, 390)
  follow(tab, feast_route[..8])
  aim_at(tab, 0, 100)
  expect not box(tab, ".marker rect").overlaps(box(tab, ".board"))
}

test "on any screen, the forecast is clear of the figures, however high he'll land" {
  set_time_limit(120s)
  tab = open_game()

  // He's on the tallest stem in this meadow, and is aiming at its seeds.
  follow(tab, feast_route[..8])
  aim_at(tab, 0, 100)
  for (width, height) in screens {
    tab.resize(width, height)
    wait(100ms)
    expect box(tab, ".marker rect").y >= bottom(box(tab, ".board"))
  }
}

test "on any screen, the label doesn't cover the ring, however high or low he'll land" {
  set_time_limit(120s)
  tab = open_game()
  follow(tab, feast_route[..8])
  tab.set_frame_rate(2)
  for (width, height) in screens {
    tab.resize(width, height)
    for heading in [0, 15, 135] {
      aim_at(tab, heading, 100)
      wait(3s)
      expect not box(tab, ".marker rect").overlaps(box(tab, ".ring"))
    }
  }
}
