import test_tabs { css }
import ../player { NoRuler, bottom, box, figures, jump, open_game, status }
import ../scene/ruler { Ruler }

with test_tabs, Ruler = NoRuler {}

test "the colors are explained until the first leap, and after that in the help" {
  tab = open_game()
  expect tab.is_visible("Red folds")
  jump(tab, 30, 88)
  expect not tab.is_visible("Red folds")
  tab.click("How to play")
  expect tab.is_visible("Dotted red folds.") and tab.is_visible("Push harder")
  tab.press("escape")
  expect tab.count(css("dialog")) == 0
}

test "the help gives the rules of going back out" {
  tab = open_game()
  tab.click("How to play")
  for rule in [
    "A fourth star takes 22 in Dewdrop Bank, 20 in Puddle Hollow and 18 in Frost Edge.",
    "Home stores your pack, which holds 16.",
    "Only staying counts.",
    "more than 200 mm away for each jump that you have beyond 2.",
    "dead end",
  ] {
    expect tab.has_text(css("dialog"), rule)
  }

  expect tab.is_visible("Stay for winter")
}

test "the help says what's kept" {
  tab = open_game()
  tab.click("How to play")
  for rule in [
    "Your browser keeps your journey, along with your meadow, your best harvests",
    "A reload or a new tab goes on where you left off",
    "It keeps just one journey",
  ] {
    expect tab.has_text(css("dialog"), rule)
  }

  // On a laptop, all of it shows without scrolling.
  (button, sheet) = (tab.bounding_box("Back to the meadow"), box(tab, "dialog"))
  expect bottom(button) <= bottom(sheet)
}

test "a short hop falls past his own stem, as the help warns" {
  tab = open_game()
  jump(tab, 60, 60)
  expect status(tab) == "The stem bends, and holds."
  jump(tab, 0, 15)
  expect status(tab) == "Thud!" and figures(tab) == "28 30 0/16 0 0"
  tab.click("How to play")
  expect tab.has_text(css("dialog"), "For 0.45 seconds you can't grab a stem")
}
