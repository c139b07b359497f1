import test_tabs { BrowserTab, css, wait }
import ./player { aim_at, figures, jump, open_game, shown_aim }

with test_tabs

test "Space on the button that drops a seed drops one, and spends no jump" {
  tab = open_game()
  jump(tab, 30, 88)
  tab.press_in("Drop a seed", "space")
  expect figures(tab) == "29 27 2/16 1 0"
}

fn tab_to_drop(tab: BrowserTab) {
  tab.focus("Leap")
  for _ in 0..2 {
    if not tab.is_focused("Drop a seed") { tab.press("tab") }
  }

  expect tab.is_focused("Drop a seed")
}

test "each Space or Enter on Drop a seed drops one, until an arrow key moves on" {
  tab = open_game()
  jump(tab, 30, 88)
  tab_to_drop(tab)

  // The second comes while the stem sways, and the last finds his pack empty.
  for (pause, key, after) in [
    (0s, "space", "29 27 2/16 1 0"),
    (0s, "space", "29 27 2/16 1 0"),
    (4s, "space", "29 27 1/16 2 0"),
    (4s, "enter", "29 27 0/16 3 0"),
    (4s, "space", "29 27 0/16 3 0"),
  ] {
    wait(pause)
    tab.press(key)
    expect figures(tab) == after
  }

  for key in ["up", "space"] { tab.press(key) }
  expect figures(tab) == "28 27 0/16 3 0" and shown_aim(tab) == ["30° right", "90%"]
}

test "Space leaps after a click on Drop a seed" {
  tab = open_game()
  jump(tab, 30, 88)
  tab.click("Drop a seed")
  wait(4s)
  tab.press("space")
  expect figures(tab) == "28 27 2/16 1 0"
}

test "Space leaps after a click on Leap" {
  tab = open_game()
  jump(tab, 30, 88)
  tab.press("space")
  expect figures(tab) == "28 27 3/16 0 0"
}

test "the arrow keys aim after a leap that was made from a slider" {
  tab = open_game()
  aim_at(tab, 30, 88)
  tab.press_in("Push", "space")
  wait(4s)
  tab.press("up")
  expect shown_aim(tab) == ["30° right", "90%"]
}

// He has three seeds and a bridge to cross, so every control is enabled.
fn on_a_bridge(browser: Str = "tab") -> BrowserTab {
  tab = open_game(browser: browser)
  jump(tab, 30, 88)
  jump(tab, 40, 66)
  tab
}

fn outcome(button: Str, key: Str) -> (Text, Text?) {
  // Each key has a browser to itself, or the second would go on with the first one's journey.
  tab = on_a_bridge(browser: key)
  tab.press_in(button, key)
  wait(4s)
  seen = (tab.screen(), tab.stored(:local, "sound"))
  tab.close()
  seen
}

const buttons: List<Text> = [
  "Meadows", "How to play", "Sound", "Leap", "Cross bridge", "Drop a seed",
]

test "Space on any button does what Enter does" {
  set_time_limit(120s)
  expect open_game().count(css("button")) == buttons.size
  button = buttons[each(0..buttons.size)]
  expect outcome(button, "space") == outcome(button, "enter")
}

type Use =
  | click(Text)
  | press(control: Text, key: Text)
  | sound_on_and_off
  | drop_on_ground
  | dialog(Text)

// After each of these the player is done with the control, which a click or a move has used.
const uses: List<Use> = [
  :click("Leap"),
  :click("Cross bridge"),
  :click("Drop a seed"),
  :sound_on_and_off,
  :press("Leap", "enter"),
  :press("Cross bridge", "enter"),
  :press("Angle", "space"),
  :press("Push", "c"),
  :drop_on_ground,
  :dialog("Meadows"),
  :dialog("How to play"),
]

fn perform(tab: BrowserTab, use: Use) {
  match use {
    :click(button) => tab.click(button)
    :press(control, key) => tab.press_in(control, key)
    :sound_on_and_off => for _ in 0..2 { tab.click("Sound") }
    :drop_on_ground => {
      jump(tab, 135, 15)
      tab.click("Drop a seed")
    }
    :dialog(button) => {
      tab.click(button)
      tab.press("escape")
    }
  }

  wait(4s)
}

test "whichever control was used last, the next key aims or leaps" {
  set_time_limit(120s)
  tab = on_a_bridge()
  perform(tab, uses[each(0..uses.size)])
  (key, readout, change) = each(("space", ".jumps dd", -1), ("up", "#push b", 2))
  before = number(tab, readout)
  tab.press(key)
  expect number(tab, readout) == before + change
}

fn number(tab: BrowserTab, selector: Str) -> Int {
  tab.texts(css(selector))[0].replace("%", "").to_int() else panic("that isn't a number")
}
