import test_tabs { BrowserTab, css, wait }
import ./player { figures, jump, open_game, shown_aim }

with test_tabs

test "Enter alone never loses a journey, however often it's pressed" {
  tab = open_game()
  jump(tab, 30, 88)
  tab.click("Meadows")
  for _ in 0..5 {
    tab.press("enter")
    expect figures(tab) == "29 27 3/16 0 0" and shown_aim(tab) == ["30° right", "88%"]
  }
}
