import test_tabs { BoundingBox, BrowserTab, css, wait }
import ../player {
  aim_at, bottom, box, choose, figures, follow, give_up_for, hop, jump, open_game, place, screens,
  shown_aim, status, take_off, transform,
}
import ../rules/routes { feast_route, hungry_route }

with test_tabs

test "on a small phone held sideways, the figures don't hide the first seeds" {
  tab = open_game()
  tab.resize(667, 375)
  expect not box(tab, "[data-stem='0']").overlaps(box(tab, ".board"))
}

test "on any screen, every stem stands clear between the figures and the controls" {
  set_time_limit(120s)
  tab = open_game()

  // This meadow has the tallest stem.
  choose(tab, "Puddle Hollow")
  for (width, height) in screens {
    tab.resize(width, height)
    wait(100ms)
    (board, soil) = (box(tab, ".board"), box(tab, ".soil"))
    expect tab.bounding_boxes(css(".stem")).all(stem => stem.y >= bottom(board))
    expect soil.y <= box(tab, "footer").y and bottom(soil) >= F64(height)
  }
}

test "the soil rises smoothly to hold news that's too long for it" {
  set_time_limit(120s)
  tab = open_game()
  tab.resize(390, 800)
  hop(tab, 14)
  jump(tab, 10, 100)
  take_off(tab, 15, 100)
  var levels = List<F64>()
  for _ in 0..=100 {
    levels.push(box(tab, ".soil").y)
    wait(50ms)
  }

  expect levels[0] - levels[100] > 10.0
  for step in 1..=100 { expect (levels[step] - levels[step - 1]).abs() < 4.0 }
}

// These are the parts of a leap that are off the screen, or behind the figures or the controls.
fn out_of_sight(tab: BrowserTab, width: Int, height: Int) -> List<BoundingBox> {
  covers = tab.bounding_boxes(css(".board, .tools, .moves"))
  tab.bounding_boxes(css(".hopper, .dot, .ring, .marker rect")).filter(part => {
    is_across = part.x >= 0.0 and part.x + part.width <= F64(width)
    is_down = part.y >= 0.0 and bottom(part) <= F64(height)
    not (is_across and is_down) or covers.any(cover => cover.overlaps(part))
  })
}

test "on an upright phone, a backward leap is seen to its end" {
  (push, label) = each((60, "Stone"), (100, "Soil · 1 to the ants"))
  tab = open_game()
  tab.resize(390, 800)
  jump(tab, 30, 88)
  aim_at(tab, -45, push)
  wait(3s)
  expect tab.texts(css(".marker")) == [label] and tab.count(css(".ring")) == 1
  expect out_of_sight(tab, 390, 800) == []
}

type Stance = first_stem | high_stem | left_end | puddle_hollow | door | back_out

fn stand(tab: BrowserTab, stance: Stance) {
  match stance {
    :first_stem => jump(tab, 30, 88)
    :high_stem => follow(tab, [:leap(20, 100), :leap(15, 100), :leap(15, 100)])
    :left_end => jump(tab, -60, 100)
    :puddle_hollow => {
      choose(tab, "Puddle Hollow")
      follow(tab, [:leap(20, 85), :leap(20, 100)])
    }
    :door => follow(tab, hungry_route)
    :back_out => follow(tab, feast_route + [:leap(-50, 100), :leap(-20, 100)])
  }
}

test "on any screen, he and all of the guide come into sight, wherever he aims" {
  set_time_limit(120s)
  tab = open_game()
  stand(tab, Stance.all[each(0..Stance.all.size)])

  // Only the camera moves from here on, and it goes by the clock.
  tab.set_frame_rate(2)
  for (width, height) in screens {
    tab.resize(width, height)
    for heading in [-60, -15, 15, 70] {
      aim_at(tab, heading, 100)
      wait(3s)
      expect out_of_sight(tab, width, height) == []
    }
  }
}

fn view_of(tab: BrowserTab) -> (Text?, Text) {
  (tab.attribute(css(".scene"), "viewBox"), transform(tab, ".scene > g:last-child"))
}

// The weakest hop is always in sight, so the view that it gets is the usual one.
fn is_usual_view(tab: BrowserTab, heading: Int, push: Int) -> Bool {
  aim_at(tab, heading, push)
  wait(4s)
  aimed = view_of(tab)
  aim_at(tab, 0, 15)
  wait(4s)
  view_of(tab) == aimed
}

test "the view stays as it is for a leap that fits, and comes back after one that doesn't" {
  tab = open_game()
  tab.resize(390, 800)
  jump(tab, 30, 88)
  before = view_of(tab)
  expect is_usual_view(tab, 40, 66) and view_of(tab) == before
  expect not is_usual_view(tab, -45, 60) and view_of(tab) == before
}

test "a leap into the open sky beside the figures fits, but one behind them doesn't" {
  set_time_limit(120s)
  tab = open_game()
  stand(tab, :high_stem)
  aim_at(tab, -10, 100)
  wait(4s)
  expect tab.bounding_boxes(css(".dot")).any(dot => dot.y < bottom(box(tab, ".board")))
  expect is_usual_view(tab, -10, 100) and not is_usual_view(tab, 15, 100)
}

test "the view moves a little in each frame" {
  set_time_limit(120s)
  tab = open_game()
  tab.resize(390, 800)
  jump(tab, 30, 88)
  aim_at(tab, -45, 100)
  var places = List<F64>()
  for _ in 0..=40 {
    places.push(box(tab, ".hopper").x)
    wait(50ms)
  }

  whole_way = places[40] - places[0]
  expect whole_way > 100.0
  for step in 1..=40 {
    expect 0.0 <= places[step] - places[step - 1] < whole_way / 5.0
  }
}

// This is where he is across an upright phone, as a share of its width.
fn place_across(tab: BrowserTab) -> F64 {
  him = box(tab, ".hopper")
  (him.x + him.width / 2.0) / 390.0
}

fn place_when_aiming(tab: BrowserTab, heading: Int) -> F64 {
  aim_at(tab, heading, 40)
  wait(4s)
  place_across(tab)
}

test "once he has been home, the view turns smoothly to the side that he aims toward" {
  set_time_limit(120s)
  tab = open_game()
  tab.resize(390, 800)
  stand(tab, :back_out)
  for heading in [-10, 0] { expect place_when_aiming(tab, heading) > 0.6 }
  for heading in [10, 0] { expect place_when_aiming(tab, heading) < 0.4 }

  aim_at(tab, -10, 40)
  var last = place_across(tab)
  for _ in 0..40 {
    wait(50ms)
    expect 0.0 <= place_across(tab) - last < 0.08
    last = place_across(tab)
  }

  expect last > 0.6
}

test "the view doesn't turn before he has been home, even if he was on his last journey" {
  set_time_limit(120s)
  tab = open_game()
  tab.resize(390, 800)
  stand(tab, :door)
  expect place_across(tab) > 0.6
  give_up_for(tab, "Dewdrop Bank")
  follow(tab, hungry_route[..3])
  expect place_when_aiming(tab, -10) < 0.4
}

test "after a reload, the view is at once as it was, and goes on turning with his aim" {
  set_time_limit(120s)
  tab = open_game()
  tab.resize(390, 800)
  follow(tab, feast_route)
  hop(tab, 12)
  follow(tab, [:leap(-50, 100), :leap(-20, 100)])
  aim_at(tab, -10, 40)
  before = place_when_aiming(tab, 0)
  tab.reload()
  expect figures(tab) == "4 9 3/16 2 16" and status(tab) == "Welcome back. Time to head home."
  for _ in 0..2 {
    expect place_across(tab) > 0.5 and place_across(tab).is_near(before, 0.005)
    wait(2s)
  }

  expect place_when_aiming(tab, 10) < 0.5
  follow(tab, [:leap(20, 100), :leap(20, 85)])
  expect figures(tab) == "2 7 0/16 2 21"
}

test "a reload doesn't make the view turn before he has been home, or lose sight of the guide" {
  tab = open_game()
  tab.resize(390, 800)
  follow(tab, hungry_route[..3])
  aim_at(tab, -45, 100)
  tab.reload()
  expect out_of_sight(tab, 390, 800) == [] and tab.count(css(".ring")) == 1
  expect place_when_aiming(tab, -10) < 0.4
}

test "a moving view leaves the aim of a held pull alone" {
  tab = open_game()
  tab.resize(390, 800)
  jump(tab, 30, 88)
  before = view_of(tab)
  tab.point_at(css("#pad"), 100.0, 300.0)
  tab.pointer_down()
  tab.point_at(css("#pad"), 190.0, 390.0)
  expect shown_aim(tab) == ["45° left", "85%"]
  wait(3s)
  expect view_of(tab) != before and shown_aim(tab) == ["45° left", "85%"]
  tab.point_at(css("#pad"), 190.0, 390.1)
  expect shown_aim(tab) == ["45° left", "85%"]
}

test "the view makes no room for the part of a leap that's hidden" {
  (title, out, back, dots) = each(("Puddle Hollow", 45, -20, 12), ("Frost Edge", 15, -14, 7))
  tab = open_game()
  tab.resize(390, 800)
  choose(tab, title)
  jump(tab, out, 100)
  expect is_usual_view(tab, back, 100)
  left_edge = -place(tab, ".scene > g:last-child").x
  aim_at(tab, back, 100)
  expect tab.count(css(".dot")) == dots and tab.count(css(".marker")) == 0

  // It did end off the screen.
  jump(tab, back, 100)
  expect place(tab, ".hopper").x < left_edge
}
