import test_tabs { BrowserTab, css }
import ../player { jump, open_game }

with test_tabs

// This is the height at which a colored part of the second stem begins. It stands almost straight.
fn zone_start(tab: BrowserTab, zone: Str) -> F64? {
  target = css("[data-stem='1'] .{zone}")
  if tab.count(target) == 0 { return none }
  path = try tab.attribute(target, "d")
  y = try path.cut('L').0.cut(' ').1
  -(try y.to_float()).round()
}

test "the blue and the red begin where the rules say, for the load that he has" {
  tab = open_game()

  // The stem is 330 mm long and its strength is 3600, against his weight of 10, and then 13.
  expect zone_start(tab, "supple") == 220.0 and zone_start(tab, "frail") is none
  jump(tab, 30, 88)
  expect zone_start(tab, "supple") == 220.0 and zone_start(tab, "frail") == 276.0
}

test "a stem that was too stiff to bow turns blue once he's heavier" {
  tab = open_game()
  expect tab.count(css("[data-stem='6'] .supple")) == 0
  jump(tab, 30, 88)
  expect tab.count(css("[data-stem='6'] .supple")) == 1
}

test "a bridge is drawn reaching its neighbor, which grows at 720 mm" {
  tab = open_game()
  jump(tab, 30, 88)
  jump(tab, 40, 66)
  tip = tab.attribute(css("[data-stem='1'] .awns"), "transform") else ""
  expect tip.cut(' ').0.strip_prefix("translate(")?.to_float() is some(x) and 700.0 < x < 750.0
}
