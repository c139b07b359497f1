import test_tabs { open_tab }
import ./player { NoRuler, figures, jump }
import ./scene/ruler { Ruler }

with test_tabs, Ruler = NoRuler {}

test "he leaps and picks with the sound on, and it stays off once it's been turned off" {
  tab = open_tab("/")
  expect tab.attribute("Sound", "aria-pressed") == "true"
  jump(tab, 30, 88)
  expect figures(tab) == "29 27 3/16 0 0"
  tab.click("Sound")
  tab.reload()
  expect tab.attribute("Sound", "aria-pressed") == "false"
}
