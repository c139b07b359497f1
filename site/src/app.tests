import test_tabs { css, wait }
import ./player {
  NoRuler, aim_at, bottom, box, figures, jump, jump_as_aimed, open_game, place, pull_back,
  shown_aim, status, take_off,
}
import ./scene/ruler { Ruler }

with test_tabs, Ruler = NoRuler {}

test "the first meadow is drawn with all its stems and seeds" {
  tab = open_game()
  expect tab.count(css(".stem")) == 16 and tab.count(css(".stem .seed")) == 30
  expect tab.count(css(".hopper")) == 1 and tab.count(css(".pack .seed")) == 0

  // With an empty pack, only the two thinnest stems can fold.
  expect tab.count(css(".frail")) == 2
}

test "a leap to the seeds moves them from the stem to his back" {
  tab = open_game()
  expect figures(tab) == "30 30 0/16 0 0"
  jump(tab, 30, 88)
  expect figures(tab) == "29 27 3/16 0 0"
  expect status(tab) == "The stiff stem shakes. You pick 3 seeds."
  expect tab.count(css(".stem .seed")) == 27 and tab.count(css(".pack .seed")) == 3

  // At a weight of 13, a 3 mm stem folds above 276 mm, and both of those are taller.
  expect tab.count(css(".frail")) == 4
  expect tab.texts(css("#angle, #push")) == ["Angle 30° right", "Push 88% stem takes 14%"]
}

test "nothing can be aimed, dropped or leaped until the perch has settled" {
  tab = open_game()
  aim_at(tab, 30, 88)
  tab.double_click("Leap")
  wait(1s)
  for control in ["Angle", "Push", "Settling…", "Drop a seed"] { expect tab.is_disabled(control) }
  wait(2s)
  for control in ["Angle", "Push", "Leap", "Drop a seed"] { expect not tab.is_disabled(control) }
  expect figures(tab) == "29 27 3/16 0 0"
}

test "no key or pull does anything while a bridge is still swaying" {
  tab = open_game()
  jump(tab, 30, 88)
  take_off(tab, 40, 66)
  wait(1s)
  pull_back(tab)
  expect tab.count(css(".band")) == 0
  tab.pointer_up()
  for key in ["left", "up", "c", "d", "space"] { tab.press(key) }
  expect tab.is_disabled("Settling…") and tab.is_disabled("Cross bridge")
  wait(4s)
  expect figures(tab) == "28 27 3/16 0 0" and shown_aim(tab) == ["40° right", "66%"]
  expect not tab.is_disabled("Cross bridge")
}

test "a perch goes on settling after the tab has been hidden" {
  tab = open_game()
  take_off(tab, 30, 88)
  wait(1s)
  tab.hide()
  wait(10m)
  tab.show()
  wait(100ms)
  expect tab.is_disabled("Settling…")
  wait(2s)
  expect not tab.is_disabled("Leap")
}

test "a dropped seed goes to the ants, and costs no jump" {
  tab = open_game()
  expect tab.is_disabled("Drop a seed")
  jump(tab, 30, 88)
  tab.click("Drop a seed")
  expect figures(tab) == "29 27 2/16 1 0"
  expect status(tab) == "That's a little lighter. The ants get 1 seed."
}

test "the guide says what a leap will do, and he lands on its mark" {
  tab = open_game()
  aim_at(tab, 30, 88)
  expect tab.texts(css(".marker")) == ["Shakes · pick 3"]
  tab.click("Leap")
  expect tab.count(css(".guide")) == 0
  wait(4s)
  aim_at(tab, 90, 15)
  expect tab.texts(css(".marker.harmful")) == ["Soil · 1 to the ants"]
  mark = tab.attribute(css(".ring"), "cx")?.to_float() else panic("there's no mark")
  jump_as_aimed(tab)
  expect figures(tab) == "28 27 2/16 1 0"
  feet = place(tab, ".hopper")
  expect feet.x.to_fixed(1) == mark.to_fixed(1) and feet.y == 0.0
}

test "pulling back aims the other way, and letting go leaps" {
  tab = open_game()
  pull_back(tab)
  expect shown_aim(tab) == ["37° right", "67%"] and tab.count(css(".band")) == 1
  tab.pointer_up()
  expect figures(tab) == "29 30 0/16 0 0" and tab.count(css(".band")) == 0
}

test "a pull that's eased off or escaped spends nothing, and puts the aim back" {
  tab = open_game()
  pull_back(tab)
  if each(true, false) { tab.press("escape") } else { tab.point_at(css("#pad"), 395.0, 205.0) }
  tab.pointer_up()
  expect figures(tab) == "30 30 0/16 0 0" and shown_aim(tab) == ["30° right", "85%"]
}

test "a pull that's held through a leap, or begun during one, doesn't leap again" {
  tab = open_game()
  is_early = each(true, false)
  if is_early { pull_back(tab) }
  tab.press("space")
  if not is_early { pull_back(tab) }
  wait(4s)
  tab.pointer_up()
  expect figures(tab).starts_with("29 ")
}

test "the keys aim, leap and drop, and holding one only repeats the aiming" {
  tab = open_game()
  tab.key_down("up")
  tab.key_repeat("up")
  tab.key_up("up")
  for key in ["left", "left", "right", "down"] { tab.press(key) }
  expect shown_aim(tab) == ["28° right", "87%"]
  tab.key_down("space")
  tab.press("left")
  wait(4s)
  tab.key_repeat("space")
  tab.key_up("space")
  tab.press("d")
  expect figures(tab) == "29 27 2/16 1 0" and shown_aim(tab) == ["28° right", "87%"]
}

test "an arrow key on a slider moves only that slider" {
  tab = open_game()
  tab.press_in("Push", "right")
  expect shown_aim(tab) == ["30° right", "86%"] and tab.is_focused("Push")
}

test "Space leaps after aiming by keys, even if a button was clicked before" {
  tab = open_game()
  jump(tab, 30, 88)
  tab.click("Drop a seed")
  wait(2s)
  tab.press("right")
  tab.press("space")
  expect figures(tab) == "28 27 2/16 1 0"
}

test "landing on the red folds the stem, and an ant comes for each seed that falls" {
  tab = open_game()
  jump(tab, 30, 88)
  aim_at(tab, 36, 74)
  expect tab.texts(css(".marker.harmful")) == ["Folds! · 3 to the ants"]
  jump(tab, 36, 74)
  expect tab.attribute(css(".folded"), "data-stem") == "1"

  // The overview loses one of its two 3 mm stems, and still shows nine with seeds.
  expect tab.count(css(".overview .stalk")) == 15 and tab.count(css(".overview .ear")) == 9
  expect tab.count(css(".overview .stalk[stroke-width^='1.2']")) == 1
  expect figures(tab) == "28 24 2/16 4 0" and tab.count(css(".spill .ant")) == 4
  expect status(tab)
    == "Too heavy, too high! The stem folds. The ants get 3 seeds. " + "Thud! The ants get 1 seed."
}

test "he's told why he left a seed, and can cross the bridge by its button or its key" {
  tab = open_game()
  jump(tab, 30, 88)
  expect tab.is_disabled("Cross bridge")
  jump(tab, 40, 66)
  expect status(tab)
    == "The stem bows into a bridge. One more seed would fold your perch. You can cross from here."
  if each(true, false) { tab.click("Cross bridge") } else { tab.press("c") }
  tab.press("c")
  wait(3s)
  expect status(tab)
    == "Across, without spending a jump. One more seed would have folded the bridge."
  expect figures(tab) == "28 27 3/16 0 0"
}

test "a short hop falls past his own stem, as the help warns" {
  tab = open_game()
  jump(tab, 60, 60)
  expect status(tab) == "The stem bends, and holds."
  jump(tab, 0, 15)
  expect status(tab) == "Thud!" and figures(tab) == "28 30 0/16 0 0"
  tab.click("How to play")
  expect tab.has_text(css("dialog"), "For 0.45 seconds you can't grab a stem")
}

test "the colors are explained until the first leap, and after that in the help" {
  tab = open_game()
  expect tab.is_visible("Red folds")
  jump(tab, 30, 88)
  expect not tab.is_visible("Red folds")
  tab.click("How to play")
  expect tab.is_visible("Dotted red folds.") and tab.is_visible("Push harder")
  tab.press("escape")
  expect tab.count(css("dialog")) == 0
}

test "the help gives the rules of going back out" {
  tab = open_game()
  tab.click("How to play")
  for rule in [
    "A fourth star takes 22 in Dewdrop Bank, 20 in Puddle Hollow and 18 in Frost Edge.",
    "Home stores your pack, which holds 16.",
    "Only staying counts.",
    "more than 200 mm away for each jump that you have beyond 2.",
    "dead end",
  ] {
    expect tab.has_text(css("dialog"), rule)
  }

  expect tab.is_visible("Stay for winter")
}

test "the help says what's kept" {
  tab = open_game()
  tab.click("How to play")
  for rule in [
    "Your browser keeps your journey, along with your meadow, your best harvests",
    "A reload or a new tab goes on where you left off",
    "It keeps just one journey",
  ] {
    expect tab.has_text(css("dialog"), rule)
  }

  // On a laptop, all of it shows without scrolling.
  (button, sheet) = (tab.bounding_box("Back to the meadow"), box(tab, "dialog"))
  expect bottom(button) <= bottom(sheet)
}

test "the overview shows how far he's come, and which stems still have seeds" {
  tab = open_game()
  expect tab.count(css(".overview .ear")) == 11
  jump(tab, 30, 88)
  expect tab.count(css(".overview .ear")) == 10

  // He's a little past the first stem, which is at 340 mm, on the way from 130 to 3450.
  expect tab.attribute(css(".overview"), "aria-label") == "7% of the way home"
}

test "the figures and the controls leave room for the meadow on any screen" {
  (width, height) = each((360, 640), (844, 390), (1366, 768))
  tab = open_game()
  tab.resize(width, height)
  for part in ["header", "footer", ".board"] { expect not tab.overflows_horizontally(css(part)) }
  expect box(tab, ".board").height < 110.0
}

test "he leaps and picks with the sound on, and it stays off once it's been turned off" {
  tab = test_tabs.open_tab("/")
  expect tab.attribute("Sound", "aria-pressed") == "true"
  jump(tab, 30, 88)
  expect figures(tab) == "29 27 3/16 0 0"
  tab.click("Sound")
  tab.reload()
  expect tab.attribute("Sound", "aria-pressed") == "false"
}

test "a second finger neither steers the pull nor lets it go" {
  tab = open_game()
  tab.finger_down(css("#pad"), 400.0, 200.0)
  tab.finger_move(css("#pad"), 340.0, 280.0)
  tab.finger_down(css("#pad"), 500.0, 200.0, finger: 2)
  tab.finger_move(css("#pad"), 600.0, 300.0, finger: 2)
  tab.finger_up(finger: 2)
  expect shown_aim(tab) == ["37° right", "67%"] and figures(tab) == "30 30 0/16 0 0"
  tab.finger_up()
  expect figures(tab) == "29 30 0/16 0 0"
}

test "random clicks and keys never break the page" {
  set_time_limit(120s)
  open_game().run_random_steps(80)
}
