import test_tabs { BrowserTab, css, wait }
import ./player { aim_at, figures, jump, open_game, shown_aim }

with test_tabs

test "Enter alone never loses a journey, however often it's pressed" {
  tab = open_game()
  jump(tab, 30, 88)
  tab.click("Meadows")
  for _ in 0..5 {
    tab.press("enter")
    expect figures(tab) == "29 27 3/16 0 0" and shown_aim(tab) == ["30° right", "88%"]
  }
}

type Stage = flying | settling | aiming | crossing

fn under_way(stage: Stage) -> BrowserTab {
  tab = open_game()
  aim_at(tab, 30, 88)
  tab.click("Leap")
  match stage {
    :flying => {}
    :settling => wait(1s)
    :aiming => wait(4s)
    :crossing => {
      wait(4s)
      jump(tab, 40, 66)
      tab.click("Cross bridge")
    }
  }

  tab
}

type Key = enter | space | escape | tab | c | d
type Press = key(Key) | button(index: u8) | pause

// This is the one press by which he agrees.
const agree = "Give it up"

fn perform(tab: BrowserTab, press: Press) {
  match press {
    :key(key) => {
      is_on_agree = tab.count(css("button:focus", text: agree)) > 0
      if not (is_on_agree and key is :enter | :space) { tab.press(key.name) }
    }
    :button(index) => {
      buttons: List<Text> = if tab.count(css("dialog")) == 0 {
        ["Meadows", "How to play"]
      } else {
        tab.texts(css("dialog button"))
          .filter(label => label != agree)
          .map(label => css("dialog button", text: label))
      }

      tab.click(buttons[Int(index) % buttons.size])
    }
    :pause => wait(500ms)
  }
}

fn jumps_left(tab: BrowserTab) -> Int {
  tab.texts(css(".jumps dd"))[0].to_int() else panic("that isn't a number")
}

test "at any stage of a journey, no presses give it up unless one of them agrees to" (
  stage: Stage,
  presses: List<Press>,
) {
  set_time_limit(120s)
  tab = under_way(stage)
  tab.click("Meadows")
  for press in presses {
    before = jumps_left(tab)
    perform(tab, press)
    expect jumps_left(tab) <= before
  }
}

test "a double click on any part of a meadow's button doesn't give up the journey" {
  set_time_limit(120s)
  (width, height) = each((390, 800), (844, 390))
  tab = under_way(:aiming)
  tab.resize(width, height)
  for title in ["Dewdrop Bank", "Puddle Hollow", "Frost Edge"] {
    for (across, down) in [(0.2, 0.2), (0.5, 0.2), (0.8, 0.2), (0.2, 0.8), (0.5, 0.8), (0.8, 0.8)] {
      tab.click("Meadows")
      choice = tab.bounding_box("Start {title}")
      tab.point_at("Start {title}", across * choice.width, down * choice.height)
      tab.double_click("Start {title}")
      expect figures(tab) == "29 27 3/16 0 0"
      tab.press("escape")
    }
  }
}
