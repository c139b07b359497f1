// The bridge here is the second stem of Dewdrop Bank, which is 3 mm thick and so bears 3,600.
import test_tabs { BrowserTab, css, wait }
import ./player { figures, jump, open_game, status }

with test_tabs

fn cross(tab: BrowserTab) {
  tab.click("Cross bridge")
  wait(4s)
}

test "he picks nothing from a bridge that one more seed would fold" {
  tab = open_game()
  jump(tab, 30, 88)
  jump(tab, 40, 66)
  expect figures(tab) == "28 27 3/16 0 0"

  // He grips at 272 mm, and 14 × 272 is 3,808.
  cross(tab)
  expect figures(tab) == "28 27 3/16 0 0"
  expect tab.count(css("[data-stem='1'] .seed")) == 3 and tab.count(css(".folded")) == 0
  expect status(tab)
    == "Across, without spending a jump. One more seed would have folded the bridge."
}
