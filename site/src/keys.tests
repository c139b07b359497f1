import test_tabs { wait }
import ./player { NoRuler, figures, open_game, shown_aim, take_off_for_home }
import ./scene/ruler { Ruler }

with test_tabs, Ruler = NoRuler {}

test "the keys aim, leap and drop, and holding one only repeats the aiming" {
  tab = open_game()
  tab.key_down("up")
  tab.key_repeat("up")
  tab.key_up("up")
  for key in ["left", "left", "right", "down"] { tab.press(key) }
  expect shown_aim(tab) == ["28° right", "87%"]
  tab.key_down("space")
  tab.press("left")
  wait(4s)
  tab.key_repeat("space")
  tab.key_up("space")
  tab.press("d")
  expect figures(tab) == "29 27 2/16 1 0" and shown_aim(tab) == ["28° right", "87%"]
}

test "an S that's held from before he gets home doesn't make him stay" {
  tab = open_game()
  take_off_for_home(tab)
  tab.key_down("s")
  wait(4s)
  tab.key_repeat("s")
  tab.key_up("s")
  expect tab.is_visible("Stay for winter")
}
