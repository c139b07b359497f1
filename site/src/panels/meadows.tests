import test_tabs { css, wait }
import ../player { NoRuler, box, figures, give_up_for, jump, open_game, screens, shown_aim, status }
import ../scene/ruler { Ruler }

with test_tabs, Ruler = NoRuler {}

test "looking at the meadows leaves the journey alone" {
  tab = open_game()
  jump(tab, 30, 88)
  tab.click("Meadows")
  tab.press("d")
  tab.click("Back to the meadow")
  wait(100ms)
  tab.press("space")
  expect figures(tab) == "28 27 3/16 0 0"
}

test "starting over forgets the last journey's aim and news" {
  tab = open_game()
  jump(tab, 32, 88)
  give_up_for(tab, "Dewdrop Bank")
  expect shown_aim(tab) == ["30° right", "85%"] and status(tab).starts_with("Press anywhere")
}

test "changing meadow in the middle of a leap starts afresh, with less to see by night" {
  tab = open_game()
  expect tab.count(css(".marker")) == 1
  tab.click("Leap")
  give_up_for(tab, "Frost Edge")
  wait(4s)
  expect figures(tab) == "30 20 0/16 0 0"
  expect tab.count(css(".dot")) == 7 and tab.count(css(".marker")) == 0
}

test "on any screen, a meadow's button has room for its best harvest" {
  set_time_limit(120s)
  tab = open_game()
  tab.store(:local, "harvests", `{"best":{"morning":{"seeds":22,"jumps":20}}}`)
  tab.click("Meadows")
  for (width, height) in screens {
    tab.resize(width, height)
    (choice, best) = (box(tab, ".choice.morning"), box(tab, ".choice.morning .best"))
    expect best.x + best.width <= choice.x + choice.width - 10.0
    expect choice.x + choice.width <= F64(width) and not tab.overflows_horizontally(css(".choice"))
  }
}
