import test_tabs { BoundingBox, BrowserTab, css, wait }
import ../player { aim_at, feast_route, follow, jump, open_game }

with test_tabs

fn box(tab: BrowserTab, selector: Str) -> BoundingBox { tab.bounding_box(css(selector)) }

fn bottom(area: BoundingBox) -> F64 { area.y + area.height }

test "on a small phone held sideways, the figures don't hide the first seeds" {
  tab = open_game()
  tab.resize(667, 375)
  expect not box(tab, "[data-stem='0']").overlaps(box(tab, ".board"))
}

test "the figures don't hide the forecast of a high landing" {
  set_time_limit(120s)
  tab = open_game()
  tab.resize(844, 390)
  follow(tab, feast_route[..8])
  aim_at(tab, 0, 100)
  expect not box(tab, ".marker rect").overlaps(box(tab, ".board"))
}

// These are phones both ways up, a tablet, laptops, and each side of the style sheets' breakpoints.
const screens = [
  (320, 568), (360, 640), (390, 800), (480, 320), (568, 320), (667, 375), (720, 500), (720, 501),
  (721, 500), (721, 501), (740, 360), (844, 390), (768, 1024), (1366, 640), (2560, 1080),
]

test "on any screen, every stem stands clear between the figures and the controls" {
  set_time_limit(120s)
  tab = open_game()

  // This meadow has the tallest stem.
  tab.click("Meadows")
  tab.click("Start Puddle Hollow")
  for (width, height) in screens {
    tab.resize(width, height)
    wait(100ms)
    (board, soil) = (box(tab, ".board"), box(tab, ".soil"))
    expect tab.bounding_boxes(css(".stem")).all(stem => stem.y >= bottom(board))
    expect soil.y <= box(tab, "footer").y and bottom(soil) >= F64(height)
  }
}

test "on any screen, every control is whole and has its place to itself" {
  set_time_limit(120s)
  tab = open_game()

  // On a stem, the sliders' labels are at their longest.
  jump(tab, 30, 88)
  aim_at(tab, -135, 100)
  for (width, height) in screens {
    tab.resize(width, height)
    wait(100ms)
    parts = tab.bounding_boxes(css("button, input, label b, label small, .board"))
    for index, part in parts {
      expect part.x >= 0.0 and part.x + part.width <= F64(width) and bottom(part) <= F64(height)
      expect not parts[..index].any(other => other.overlaps(part))
    }
  }
}

test "on any screen, the forecast is clear of the figures, however high he'll land" {
  set_time_limit(120s)
  tab = open_game()

  // He's on the tallest stem in this meadow, and is aiming at its seeds.
  follow(tab, feast_route[..8])
  aim_at(tab, 0, 100)
  for (width, height) in screens {
    tab.resize(width, height)
    wait(100ms)
    expect box(tab, ".marker rect").y >= bottom(box(tab, ".board"))
  }
}

// These are the parts of a leap that are off the screen, or behind the figures or the controls.
fn out_of_sight(tab: BrowserTab, width: Int, height: Int) -> List<BoundingBox> {
  panels = tab.bounding_boxes(css(".board, .tools, .moves"))
  tab.bounding_boxes(css(".hopper, .dot, .ring, .marker rect")).filter(part => {
    is_across = part.x >= 0.0 and part.x + part.width <= F64(width)
    is_down = part.y >= 0.0 and bottom(part) <= F64(height)
    not (is_across and is_down) or panels.any(panel => panel.overlaps(part))
  })
}

test "on an upright phone, a backward leap is seen to its end" {
  (push, label) = each((60, "Stone"), (100, "Soil · 1 to the ants"))
  tab = open_game()
  tab.resize(390, 800)
  jump(tab, 30, 88)
  aim_at(tab, -45, push)
  wait(3s)
  expect tab.texts(css(".marker")) == [label] and tab.count(css(".ring")) == 1
  expect out_of_sight(tab, 390, 800) == []
}

type Stance = first_stem | tallest_stem | left_end | puddle_hollow

fn stand(tab: BrowserTab, stance: Stance) {
  match stance {
    :first_stem => jump(tab, 30, 88)
    :tallest_stem => follow(tab, feast_route[..8])
    :left_end => jump(tab, -60, 100)
    :puddle_hollow => {
      tab.click("Meadows")
      tab.click("Start Puddle Hollow")
      follow(tab, [(15, 85), (15, 85), (15, 100)])
    }
  }
}

test "on any screen, he and all of the guide come into sight, wherever he aims" {
  set_time_limit(120s)
  tab = open_game()
  stand(tab, Stance.all[each(0..4)])

  // Only the camera moves from here on, and it goes by the clock.
  tab.set_frame_rate(2)
  for (width, height) in screens {
    tab.resize(width, height)
    for heading in [-60, -15, 15, 70] {
      aim_at(tab, heading, 100)
      wait(3s)
      expect out_of_sight(tab, width, height) == []
    }
  }
}
