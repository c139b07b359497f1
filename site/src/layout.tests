// The figures and the controls fit on each size of screen. The camera is in scene/scene.tests.
import test_tabs { BrowserTab, css, wait }
import ./player { aim_at, bottom, box, follow, hop, jump, open_game, screens, status, stay }
import ./rules/routes { hungry_route }

with test_tabs

test "the figures and the controls leave room for the meadow on any screen" {
  (width, height) = each((360, 640), (844, 390), (1366, 768))
  tab = open_game()
  tab.resize(width, height)
  for part in ["header", "footer", ".board"] { expect not tab.overflows_horizontally(css(part)) }
  expect box(tab, ".board").height < 110.0
}

fn expect_controls_to_fit(tab: BrowserTab) {
  for (width, height) in screens {
    tab.resize(width, height)
    wait(100ms)
    parts = tab.bounding_boxes(css("button, input, label b, label small, .board"))
    for index, part in parts {
      expect part.x >= 0.0 and part.x + part.width <= F64(width) and bottom(part) <= F64(height)
      expect not parts[..index].any(other => other.overlaps(part))
    }

    expect not tab.overflows_horizontally(css("footer button"))
    expect box(tab, ".soil").y <= box(tab, "footer").y
  }
}

test "on any screen, every control is whole and has its place to itself" {
  set_time_limit(120s)
  tab = open_game()

  // On a stem, the sliders' labels are at their longest.
  jump(tab, 30, 88)
  aim_at(tab, -135, 100)
  expect_controls_to_fit(tab)
}

test "on any screen, the controls fit at home and after the ending, and Leap hasn't moved" {
  set_time_limit(120s)
  tab = open_game()
  leap = box(tab, ".leap")
  follow(tab, hungry_route)
  expect box(tab, ".leap") == leap and tab.is_visible("Stay for winter")
  expect_controls_to_fit(tab)
  stay(tab)
  tab.press("escape")
  expect tab.is_visible("Show the ending")
  expect_controls_to_fit(tab)
}

test "on any screen, long news stays on the soil, even with the warning" {
  set_time_limit(120s)
  tab = open_game()
  hop(tab, 14)
  follow(tab, [:leap(10, 100), :leap(15, 100)])
  expect status(tab)
    == "The stem bows into a bridge. You pick 2 seeds. One more seed would fold your perch. "
      + "You can cross from here. Time to head home."
  expect_controls_to_fit(tab)
}
