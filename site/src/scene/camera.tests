import ../player { screens }
import ../rules/flight { Aim }
import ../rules/forecast { Forecast }
import ../rules/journey { Journey }
import ../rules/levels { Level }
import ../rules/stem { Grip, Side }
import ./glimpse { Glimpse }
import ./paths { scenery_from, scenery_to, soil_depth }

test "the camera keeps him in the window, from the first stone to the door" {
  focus = Point { x: each(20.0, 1500.0, 3450.0), y: each(0.0, 700.0) }
  frame = Frame(Screen { size: each((360, 640), (844, 390), (2560, 1080)) }, focus, 3520.0)
  expect 0.0 < focus.x - frame.corner.x < frame.width
  expect 0.0 <= focus.y - frame.corner.y < frame.sky
}

test "looking left, he has as much room there as he otherwise has on the right, short of the ends" {
  window = Screen { size: screens[each(0..screens.size)] }
  (middle, turned) = (Point { x: 2300.0, y: 0.0 }, Leeway { turn: 1.0 })
  (ahead, back) = (Frame(window, middle, 4600.0), Frame(window, middle, 4600.0, leeway: turned))
  expect (middle.x - back.corner.x).is_near(ahead.corner.x + ahead.width - middle.x, 0.001)
  expect Frame(window, Point { x: 130.0, y: 0.0 }, 4600.0, leeway: turned).corner.x == 0.0
  at_door = Frame(window, Point { x: 4530.0, y: 0.0 }, 4600.0, leeway: turned)
  expect at_door.corner.x + at_door.width < 4820.001
}

fn expect_room(level: Level, stem_choice: u8, below_tip: u8, side: Side, looking: Side, aim: Aim) {
  var trip = Journey(level.meadow())
  (home_x, stems) = (trip.meadow.home_x, copy trip.meadow.stems)
  stem = stems[Int(stem_choice) % stems.size]
  trip.take_off()
  _ = trip.land(Grip { stem, height: max(stem.length - below_tip, 0), side })
  if trip.perch is :air { _ = trip.come_down(stem.x) }
  feet = trip.position() else panic("he's still in the air")
  guide = Glimpse(Forecast(trip, aim), level.sight).areas()
  parts = [Area.around(feet, 50.0)] + guide

  // The panels fall short of their least room, fill it, or outgrow it.
  for (window, growth) in screens.flat_map(size => [(size, -30.0), (size, 0.0), (size, 20.0)]) {
    layout = Screen { size: window }.layout()
    figures = Rect { x: 0.0, y: 0.0, width: F64(window.0), height: layout.least_figures + growth }
    footer_height = layout.least_soil + growth
    screen = Screen { size: window, panels: [figures], footer_height }
    frame = Frame(screen, feet, home_x, leeway: make_room(screen, feet, home_x, looking, parts))
    (left, right) = (frame.corner.x, frame.corner.x + frame.width)
    for part in parts {
      expect left <= part.left and part.right <= right
      expect part.top <= frame.corner.y + frame.sky - figures.height / frame.scale
    }

    for part in guide {
      expect (frame.corner.y + frame.sky - part.bottom) * frame.scale
        <= F64(window.1) - footer_height
    }

    expect scenery_from <= left and right <= scenery_to
    expect frame.height - frame.sky <= soil_depth
  }
}

test "from any perch, the view makes room for any leap, and shows no end to the scenery" (
  level: Level,
  stem_choice: u8,
  below_tip: u8,
  side: Side,
  looking: Side,
  aim: Aim,
) {
  expect_room(level, stem_choice, below_tip, side, looking, aim)
}

test "the soil is deep enough for the widest view, which is from the tip of the tallest stem" {
  expect_room(:evening, 7, 0, :right, each(Side.left, Side.right), Aim {
    heading: 0,
    push: each(97, 100),
  })
}
