import test_tabs { css, wait }
import ./player { aim_at, figures, jump, open_game, shown_aim }

with test_tabs

test "Space on the button that drops a seed drops one, and spends no jump" {
  tab = open_game()
  jump(tab, 30, 88)
  tab.press_in("Drop a seed", "space")
  expect figures(tab) == "29 27 2/16 1 0"
}

test "Space leaps after a click on Leap" {
  tab = open_game()
  jump(tab, 30, 88)
  tab.press("space")
  expect figures(tab) == "28 27 3/16 0 0"
}

test "the arrow keys aim after a leap that was made from a slider" {
  tab = open_game()
  aim_at(tab, 30, 88)
  tab.press_in("Push", "space")
  wait(4s)
  tab.press("up")
  expect shown_aim(tab) == ["30° right", "90%"]
}
