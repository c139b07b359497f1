import test_tabs { BrowserTab, css, wait }
import ../player { NoRuler, jump, on_a_bridge, open_game, place }
import ./ruler { Ruler }

with test_tabs, Ruler = NoRuler {}

// This is the height at which a colored part of the second stem begins. It stands almost straight.
fn zone_start(tab: BrowserTab, zone: Str) -> F64? {
  target = css("[data-stem='1'] .{zone}")
  if tab.count(target) == 0 { return none }
  path = try tab.attribute(target, "d")
  y = try path.cut('L').0.cut(' ').1
  -(try y.to_float()).round()
}

test "the blue and the red begin where the rules say, for the load that he has" {
  tab = open_game()

  // The stem is 330 mm long and its strength is 3600, against his weight of 10, and then 13.
  expect zone_start(tab, "supple") == 220.0 and zone_start(tab, "frail") is none
  jump(tab, 30, 88)
  expect zone_start(tab, "supple") == 220.0 and zone_start(tab, "frail") == 276.0
}

test "a stem that was too stiff to bow turns blue once he's heavier" {
  tab = open_game()
  expect tab.count(css("[data-stem='6'] .supple")) == 0
  jump(tab, 30, 88)
  expect tab.count(css("[data-stem='6'] .supple")) == 1
}

test "a bridge is drawn reaching its neighbor, which grows at 720 mm" {
  tab = on_a_bridge()
  expect 700.0 < place(tab, "[data-stem='1'] .awns").x < 750.0
}

test "a folded stem is drawn lying down, with no seeds and no colors" {
  tab = open_game()
  jump(tab, 30, 88)
  parts = css("[data-stem='1'] .seed, [data-stem='1'] .supple, [data-stem='1'] .frail")
  expect tab.count(parts) == 5
  jump(tab, 36, 74)
  expect tab.count(parts) == 0 and tab.count(css(".stem .seed")) == 24
  tip = place(tab, "[data-stem='1'] .awns")
  expect tip.x > 720.0 and tip.y < 60.0
}

test "he's drawn walking along a bridge, to the stem that he steps onto" {
  tab = on_a_bridge()

  // That stem grows at 720 mm, and his stride is 26.
  expect not place(tab, ".hopper").x.is_near(720.0, 26.0)
  tab.click("Cross bridge")
  wait(650ms)
  expect place(tab, ".hopper").x.is_near(720.0, 26.0)
  expect tab.is_disabled("Leap")
}
