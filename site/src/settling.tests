// Aiming begins only after the perch has settled.
import test_tabs { css, wait }
import ./player { NoRuler, aim_at, figures, jump, open_game, pull_back, shown_aim, take_off }
import ./scene/ruler { Ruler }

with test_tabs, Ruler = NoRuler {}

test "nothing can be aimed, dropped or leaped until the perch has settled" {
  tab = open_game()
  aim_at(tab, 30, 88)
  tab.double_click("Leap")
  wait(1s)
  for control in ["Angle", "Push", "Settling…", "Drop a seed"] { expect tab.is_disabled(control) }
  wait(2s)
  for control in ["Angle", "Push", "Leap", "Drop a seed"] { expect not tab.is_disabled(control) }
  expect figures(tab) == "29 27 3/16 0 0"
}

test "no key or pull does anything while a bridge is still swaying" {
  tab = open_game()
  jump(tab, 30, 88)
  take_off(tab, 40, 66)
  wait(1s)
  pull_back(tab)
  expect tab.count(css(".band")) == 0
  tab.pointer_up()
  for key in ["left", "up", "c", "d", "space"] { tab.press(key) }
  expect tab.is_disabled("Settling…") and tab.is_disabled("Cross bridge")
  wait(4s)
  expect figures(tab) == "28 27 3/16 0 0" and shown_aim(tab) == ["40° right", "66%"]
  expect not tab.is_disabled("Cross bridge")
}

test "a perch goes on settling after the tab has been hidden" {
  tab = open_game()
  take_off(tab, 30, 88)
  wait(1s)
  tab.hide()
  wait(10m)
  tab.show()
  wait(100ms)
  expect tab.is_disabled("Settling…")
  wait(2s)
  expect not tab.is_disabled("Leap")
}
