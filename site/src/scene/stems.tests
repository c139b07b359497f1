import test_tabs { BrowserTab, css, wait }
import ../player { NoRuler, jump, open_game }
import ./ruler { Ruler }

with test_tabs, Ruler = NoRuler {}

// This is the height at which a colored part of the second stem begins. It stands almost straight.
fn zone_start(tab: BrowserTab, zone: Str) -> F64? {
  target = css("[data-stem='1'] .{zone}")
  if tab.count(target) == 0 { return none }
  path = try tab.attribute(target, "d")
  y = try path.cut('L').0.cut(' ').1
  -(try y.to_float()).round()
}

test "the blue and the red begin where the rules say, for the load that he has" {
  tab = open_game()

  // The stem is 330 mm long and its strength is 3600, against his weight of 10, and then 13.
  expect zone_start(tab, "supple") == 220.0 and zone_start(tab, "frail") is none
  jump(tab, 30, 88)
  expect zone_start(tab, "supple") == 220.0 and zone_start(tab, "frail") == 276.0
}

test "a stem that was too stiff to bow turns blue once he's heavier" {
  tab = open_game()
  expect tab.count(css("[data-stem='6'] .supple")) == 0
  jump(tab, 30, 88)
  expect tab.count(css("[data-stem='6'] .supple")) == 1
}

test "a bridge is drawn reaching its neighbor, which grows at 720 mm" {
  tab = open_game()
  jump(tab, 30, 88)
  jump(tab, 40, 66)
  tip = tab.attribute(css("[data-stem='1'] .awns"), "transform") else ""
  expect tip.cut(' ').0.strip_prefix("translate(")?.to_float() is some(x) and 700.0 < x < 750.0
}

// This is where something is drawn in the meadow, with y up from the soil.
fn place(tab: BrowserTab, selector: Str) -> (F64, F64)? {
  transform = try tab.attribute(css(selector), "transform")
  (x, y) = (try transform.strip_prefix("translate(")).cut(')').0.cut(' ')
  (try x.to_float(), -(try y?.to_float()))
}

test "a folded stem is drawn lying down, with no seeds and no colors" {
  tab = open_game()
  jump(tab, 30, 88)
  parts = css("[data-stem='1'] .seed, [data-stem='1'] .supple, [data-stem='1'] .frail")
  expect tab.count(parts) == 5
  jump(tab, 36, 74)
  expect tab.count(parts) == 0 and tab.count(css(".stem .seed")) == 24
  expect place(tab, "[data-stem='1'] .awns") is some((x, y)) and x > 720.0 and y < 60.0
}

test "he's drawn walking along a bridge, to the stem that he steps onto" {
  tab = open_game()
  jump(tab, 30, 88)
  jump(tab, 40, 66)

  // That stem grows at 720 mm, and his stride is 26.
  expect place(tab, ".hopper") is some((start, _)) and not start.is_near(720.0, 26.0)
  tab.click("Cross bridge")
  wait(650ms)
  expect place(tab, ".hopper") is some((end, _)) and end.is_near(720.0, 26.0)
  expect tab.is_disabled("Leap")
}
