import test_tabs { BoundingBox, BrowserTab, css, wait }
import ../player { NoRuler, box, figures, open_game, pull_back, shown_aim }
import ../scene/ruler { Ruler }

with test_tabs, Ruler = NoRuler {}

fn starts_a_pull(tab: BrowserTab, x: F64, y: F64) -> Bool {
  tab.point_at(css("#pad"), x, y)
  tab.pointer_down()
  has_band = tab.count(css(".band")) == 1
  tab.pointer_up()
  has_band
}

test "a pull can begin on the words that say to press anywhere" {
  tab = open_game()
  words = box(tab, "footer [role=status]")
  expect starts_a_pull(tab, words.x + words.width / 2.0, words.y + words.height / 2.0)
}

test "a pull can begin anywhere but on the controls" {
  set_time_limit(120s)
  (width, height) = each((390, 800), (844, 390))
  tab = open_game()
  tab.resize(width, height)
  controls = tab.bounding_boxes(css(".moves, .tools"))
  for x in [5, width / 2] {
    for y in 5..height by 30 {
      spot = BoundingBox { x: F64(x), y: F64(y), width: 1.0, height: 1.0 }
      if controls.any(area => area.overlaps(spot)) { continue }
      expect starts_a_pull(tab, spot.x, spot.y)
    }
  }

  expect figures(tab) == "30 30 0/16 0 0"
}

test "pulling back aims the other way, and letting go leaps" {
  tab = open_game()
  pull_back(tab)
  expect shown_aim(tab) == ["37° right", "67%"] and tab.count(css(".band")) == 1
  tab.pointer_up()
  expect figures(tab) == "29 30 0/16 0 0" and tab.count(css(".band")) == 0
}

test "a pull that's eased off or escaped spends nothing, and puts the aim back" {
  tab = open_game()
  pull_back(tab)
  if each(true, false) { tab.press("escape") } else { tab.point_at(css("#pad"), 395.0, 205.0) }
  tab.pointer_up()
  expect figures(tab) == "30 30 0/16 0 0" and shown_aim(tab) == ["30° right", "85%"]
}

test "switching to another tab calls off a pull" {
  tab = open_game()
  pull_back(tab)
  expect shown_aim(tab) == ["37° right", "67%"]
  tab.hide()
  tab.show()
  tab.pointer_up()
  expect figures(tab) == "30 30 0/16 0 0" and shown_aim(tab) == ["30° right", "85%"]
}

test "a pull that's held through a leap, or begun during one, doesn't leap again" {
  tab = open_game()
  is_early = each(true, false)
  if is_early { pull_back(tab) }
  tab.press("space")
  if not is_early { pull_back(tab) }
  wait(4s)
  tab.pointer_up()
  expect figures(tab).starts_with("29 ")
}

test "a second finger neither steers the pull nor lets it go" {
  tab = open_game()
  tab.finger_down(css("#pad"), 400.0, 200.0)
  tab.finger_move(css("#pad"), 340.0, 280.0)
  tab.finger_down(css("#pad"), 500.0, 200.0, finger: 2)
  tab.finger_move(css("#pad"), 600.0, 300.0, finger: 2)
  tab.finger_up(finger: 2)
  expect shown_aim(tab) == ["37° right", "67%"] and figures(tab) == "30 30 0/16 0 0"
  tab.finger_up()
  expect figures(tab) == "29 30 0/16 0 0"
}
