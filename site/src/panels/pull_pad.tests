import test_tabs { BoundingBox, BrowserTab, css }
import ../player { NoRuler, box, figures, open_game }
import ../scene/ruler { Ruler }

with test_tabs, Ruler = NoRuler {}

fn starts_a_pull(tab: BrowserTab, x: F64, y: F64) -> Bool {
  tab.point_at(css("#pad"), x, y)
  tab.pointer_down()
  has_band = tab.count(css(".band")) == 1
  tab.pointer_up()
  has_band
}

test "a pull can begin on the words that say to press anywhere" {
  tab = open_game()
  words = box(tab, "footer [role=status]")
  expect starts_a_pull(tab, words.x + words.width / 2.0, words.y + words.height / 2.0)
}

test "a pull can begin anywhere but on the controls" {
  set_time_limit(120s)
  (width, height) = each((390, 800), (844, 390))
  tab = open_game()
  tab.resize(width, height)
  controls = tab.bounding_boxes(css(".moves, .tools"))
  for x in [5, width / 2] {
    for y in 5..height by 30 {
      spot = BoundingBox { x: F64(x), y: F64(y), width: 1.0, height: 1.0 }
      if controls.any(area => area.overlaps(spot)) { continue }
      expect starts_a_pull(tab, spot.x, spot.y)
    }
  }

  expect figures(tab) == "30 30 0/16 0 0"
}
