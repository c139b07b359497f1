import test_tabs { BrowserTab, css, wait }
import ./player {
  NoRuler, aim_at, box, click_at, drop_seed, fallen, figures, jump, jumps_left, number, on_a_bridge,
  open_game, shown_aim,
}
import ./scene/ruler { Ruler }

with test_tabs, Ruler = NoRuler {}

test "Space on the button that drops a seed drops one, and spends no jump" {
  tab = open_game()
  jump(tab, 30, 88)
  tab.press_in("Drop a seed", "space")
  expect figures(tab) == "29 27 2/16 1 0"
}

fn tab_to_drop(tab: BrowserTab) {
  tab.focus("Leap")
  for _ in 0..2 {
    if not tab.is_focused("Drop a seed") { tab.press("tab") }
  }

  expect tab.is_focused("Drop a seed")
}

test "each Space or Enter on Drop a seed drops one, until an arrow key moves on" {
  tab = open_game()
  jump(tab, 30, 88)
  tab_to_drop(tab)

  // The second comes while the stem sways, and the last finds his pack empty.
  for (pause, key, after) in [
    (0s, "space", "29 27 2/16 1 0"),
    (0s, "space", "29 27 2/16 1 0"),
    (4s, "space", "29 27 1/16 2 0"),
    (4s, "enter", "29 27 0/16 3 0"),
    (4s, "space", "29 27 0/16 3 0"),
  ] {
    wait(pause)
    tab.press(key)
    expect figures(tab) == after
  }

  for key in ["up", "space"] { tab.press(key) }
  expect figures(tab) == "28 27 0/16 3 0" and shown_aim(tab) == ["30° right", "90%"]
}

test "Space leaps after a click on Drop a seed" {
  tab = open_game()
  jump(tab, 30, 88)
  drop_seed(tab)
  tab.press("space")
  expect figures(tab) == "28 27 2/16 1 0"
}

test "Space leaps after a click on Leap" {
  tab = open_game()
  jump(tab, 30, 88)
  tab.press("space")
  expect figures(tab) == "28 27 3/16 0 0"
}

test "the arrow keys aim after a leap that was made from a slider" {
  tab = open_game()
  aim_at(tab, 30, 88)
  tab.press_in("Push", "space")
  wait(4s)
  tab.press("up")
  expect shown_aim(tab) == ["30° right", "90%"]
}

fn outcome(button: Str, key: Str) -> (Text, Text?) {
  // Each key has a browser to itself, or the second would go on with the first one's journey.
  tab = on_a_bridge(browser: key)
  tab.press_in(button, key)
  wait(4s)
  seen = (tab.screen(), tab.stored(:local, "sound"))
  tab.close()
  seen
}

const buttons: List<Text> = [
  "Meadows", "How to play", "Sound", "Leap", "Cross bridge", "Drop a seed",
]

test "Space on any button does what Enter does" {
  set_time_limit(120s)
  expect open_game().count(css("button")) == buttons.size
  button = buttons[each(0..buttons.size)]
  expect outcome(button, "space") == outcome(button, "enter")
}

type Use =
  | click(Text)
  | press(control: Text, key: Text)
  | sound_on_and_off
  | drop_on_ground
  | dialog(Text)

// After each of these the player is done with the control, which a click or a move has used.
const uses: List<Use> = [
  :click("Leap"),
  :click("Cross bridge"),
  :click("Drop a seed"),
  :sound_on_and_off,
  :press("Leap", "enter"),
  :press("Cross bridge", "enter"),
  :press("Angle", "space"),
  :press("Push", "c"),
  :drop_on_ground,
  :dialog("Meadows"),
  :dialog("How to play"),
]

fn perform(tab: BrowserTab, use: Use) {
  match use {
    :click(button) => tab.click(button)
    :press(control, key) => tab.press_in(control, key)
    :sound_on_and_off => for _ in 0..2 { tab.click("Sound") }
    :drop_on_ground => {
      jump(tab, 135, 15)
      tab.click("Drop a seed")
    }
    :dialog(button) => {
      tab.click(button)
      tab.press("escape")
    }
  }

  wait(4s)
}

test "whichever control was used last, the next key aims or leaps" {
  set_time_limit(120s)
  tab = on_a_bridge()
  perform(tab, uses[each(0..uses.size)])
  (key, readout, change) = each(("space", ".jumps dd", -1), ("up", "#push b", 2))
  before = number(tab, readout)
  tab.press(key)
  expect number(tab, readout) == before + change
}

type Staying = space | enter | held_space | held_enter | d | c | escape | pause | look_away
type Stayings = List<Staying> where it.size <= 8

// None of these moves on from the button.
fn stay_on(tab: BrowserTab, step: Staying) {
  match step {
    :space | :enter | :d | :c | :escape => tab.press(step.name)
    :held_space | :held_enter => {
      key = if step == :held_space { "space" } else { "enter" }
      tab.key_down(key)
      wait(2s)
      tab.key_repeat(key)
      tab.key_up(key)
    }
    :pause => wait(2s)
    :look_away => {
      tab.hide()
      tab.show()
    }
  }
}

test "no key on Drop a seed spends a jump, and each press drops one seed if he's ready and has any" (
  is_on_ground: Bool,
  steps: Stayings,
) {
  set_time_limit(120s)
  tab = on_a_bridge()
  if is_on_ground { jump(tab, 135, 15) }
  jumps = jumps_left(tab)
  tab_to_drop(tab)
  for step in steps {
    // A crossing can add to his pack meanwhile, so a drop is counted by what the ants get.
    before = fallen(tab)
    can_drop = not tab.is_disabled("Angle") and tab.count(css(".pack .seed")) > 0
    is_a_press = step is :space | :enter | :held_space | :held_enter | :d
    stay_on(tab, step)
    expect jumps_left(tab) == jumps and tab.is_focused("Drop a seed")
    expect fallen(tab) == before + if is_a_press and can_drop { 1 } else { 0 }
  }
}

type Leaving = arrow | click(Text) | click_grayed(Text) | tap(Text) | touch_sky | click_sky

const leavings: List<Leaving> = [
  :arrow,
  :click("Leap"),
  :click("Cross bridge"),
  :click("Drop a seed"),
  :click("Sound"),
  :tap("Drop a seed"),
  :click_grayed(".leap"),
  :click_grayed(".drop"),
  :touch_sky,
  :click_sky,
]

test "once an arrow key or the pointer has moved on from Drop a seed, Space leaps" {
  set_time_limit(120s)
  tab = on_a_bridge()
  tab_to_drop(tab)
  match leavings[each(0..leavings.size)] {
    :arrow => tab.press("left")
    :click(button) => tab.click(button)
    :tap(button) => tab.tap(button)
    :click_grayed(selector) => {
      tab.press("space")
      across = box(tab, selector).x - box(tab, ".buttons").x
      click_at(tab, ".buttons", across + 20.0, 20.0)
    }
    :touch_sky => {
      // A finger that has moved doesn't take the focus, as a tap would.
      tab.finger_down(css("#pad"), 400.0, 200.0)
      tab.finger_move(css("#pad"), 340.0, 280.0)
      tab.finger_up()
    }
    :click_sky => click_at(tab, "#pad", 400.0, 200.0)
  }

  wait(4s)
  before = jumps_left(tab)
  tab.press("space")
  expect jumps_left(tab) == before - 1
}

test "Tab moves on from Drop a seed even while the stem sways, and a slider takes the focus from it" {
  tab = on_a_bridge()
  tab_to_drop(tab)
  tab.press("space")
  tab.press("shift+tab")
  expect tab.is_focused(css("[aria-label=Sound]"))
  wait(4s)
  tab_to_drop(tab)
  click_at(tab, "[aria-label=Push]", 100.0, 10.0)
  expect tab.is_focused("Push")
}

test "an arrow key on a slider moves only that slider" {
  tab = open_game()
  tab.press_in("Push", "right")
  expect shown_aim(tab) == ["30° right", "86%"] and tab.is_focused("Push")
}

test "Space leaps after aiming by keys, even if a button was clicked before" {
  tab = open_game()
  jump(tab, 30, 88)
  tab.click("Drop a seed")
  wait(2s)
  tab.press("right")
  tab.press("space")
  expect figures(tab) == "28 27 2/16 1 0"
}
