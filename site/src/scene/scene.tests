import test_tabs { BoundingBox, BrowserTab, css, wait }
import ../player { aim_at, feast_route, follow, open_game }

with test_tabs

fn box(tab: BrowserTab, selector: Str) -> BoundingBox { tab.bounding_box(css(selector)) }

fn bottom(area: BoundingBox) -> F64 { area.y + area.height }

test "on a small phone held sideways, the figures don't hide the first seeds" {
  tab = open_game()
  tab.resize(667, 375)
  expect not box(tab, "[data-stem='0']").overlaps(box(tab, ".board"))
}

test "the figures don't hide the forecast of a high landing" {
  set_time_limit(120s)
  tab = open_game()
  tab.resize(844, 390)
  follow(tab, feast_route[..8])
  aim_at(tab, 0, 100)
  expect not box(tab, ".marker rect").overlaps(box(tab, ".board"))
}
