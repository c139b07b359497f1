import test_tabs { BrowserTab, css }
import ../player { follow, hungry_route, open_game }

with test_tabs

fn progress(tab: BrowserTab) -> Text? { tab.attribute(css(".overview"), "aria-label") }

test "at home, he has come the whole way" {
  tab = open_game()
  follow(tab, hungry_route)
  expect progress(tab) == "100% of the way home"
}
