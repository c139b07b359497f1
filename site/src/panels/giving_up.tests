import test_tabs { BrowserTab, css, role, wait }
import ../player {
  NoRuler, aim_at, best_harvests, choose, click_at, ending, figures, follow, jump, jumps_left,
  on_a_bridge, open_game, pull_back, shown_aim, stay, take_off, take_off_for_home,
  take_off_for_last_hop,
}
import ../rules/routes { feast_route, hungry_route }
import ../scene/ruler { Ruler }

with test_tabs, Ruler = NoRuler {}

test "Enter alone never loses a journey, however often it's pressed" {
  tab = open_game()
  jump(tab, 30, 88)
  tab.click("Meadows")
  for _ in 0..5 {
    tab.press("enter")
    expect figures(tab) == "29 27 3/16 0 0" and shown_aim(tab) == ["30° right", "88%"]
  }
}

fn stakes(tab: BrowserTab) -> Text { tab.texts(css("dialog p")).join("") }

test "he's asked before he gives up a journey, but not before his first leap" {
  tab = open_game()
  jump(tab, 30, 88)
  choose(tab, "Puddle Hollow")
  expect stakes(tab)
    == "You carry 3 seeds, and have 29 jumps left. If you give up, you start Puddle Hollow afresh."
  expect tab.is_focused("Keep going")
  tab.press("d")
  expect figures(tab) == "29 27 3/16 0 0"
  tab.click("Give it up")
  expect figures(tab) == "30 25 0/16 0 0" and tab.count(css("dialog")) == 0
  choose(tab, "Frost Edge")
  expect figures(tab) == "30 20 0/16 0 0" and tab.count(css("dialog")) == 0
}

test "giving up at the door earns nothing, and S doesn't act behind the question" {
  set_time_limit(120s)
  tab = open_game()
  follow(tab, feast_route)
  choose(tab, "Puddle Hollow")
  expect stakes(tab)
    == "You carry 0 seeds, and have 18 jumps left. "
      + "The 16 seeds that you've stored won't count unless you stay for winter. "
      + "If you give up, you start Puddle Hollow afresh."
  tab.press("s")
  tab.click(css("dialog p"))
  tab.press("s")
  wait(1s)
  tab.click("Give it up")
  expect figures(tab) == "30 25 0/16 0 0" and best_harvests(tab) == []
}

test "if he gets home behind the question, it stays, and counts what he has stored" {
  tab = open_game()
  take_off_for_home(tab)
  choose(tab, "Frost Edge")
  wait(4s)
  expect stakes(tab).contains("The 2 seeds that you've stored won't count")
  tab.press("s")
  tab.click("Keep going")
  expect tab.is_visible("Stay for winter")
}

test "he can agree by the keyboard alone" {
  tab = open_game()
  jump(tab, 30, 88)
  tab.press_in("Meadows", "enter")
  for key in ["enter", "tab", each("enter", "space")] { tab.press(key) }
  expect figures(tab) == "30 30 0/16 0 0" and tab.count(css("dialog")) == 0
}

test "keeping a journey changes nothing, and the next Space leaps" {
  tab = open_game()
  jump(tab, 30, 88)
  aim_at(tab, -20, 40)
  before = tab.screen()
  tab.press_in("Meadows", "enter")
  tab.click("Start Frost Edge")
  tab.press(each("enter", "space", "escape"))
  wait(100ms)
  expect tab.screen() == before
  tab.press("space")
  expect figures(tab) == "28 27 3/16 0 0" and tab.count(css("dialog")) == 0
}

type Wandering = none_yet | click_words | click_outside | tab_away

test "no game key acts while the question is open, wherever the focus has gone" {
  set_time_limit(120s)
  tab = on_a_bridge()
  choose(tab, "Dewdrop Bank")
  wandering = Wandering.all[each(0..4)]
  match wandering {
    :none_yet => {}
    :click_words => tab.click(css("dialog p"))
    :click_outside => click_at(tab, "dialog", -100.0, -100.0)
    :tab_away => for _ in 0..2 { tab.press("tab") }
  }

  for key in ["left", "up", "d", "c"] { tab.press(key) }
  if wandering is :click_words | :click_outside { tab.press("space") }
  wait(2s)
  expect tab.is_visible("Give up this journey?")
  expect figures(tab) == "28 27 3/16 0 0" and shown_aim(tab) == ["40° right", "66%"]
  tab.click("Keep going")
  expect not tab.is_disabled("Cross bridge")
}

test "a pull that was being held doesn't leap behind the question" {
  tab = open_game()
  jump(tab, 30, 88)
  pull_back(tab)
  tab.press_in("Meadows", "enter")
  tab.press("enter")
  tab.point_at(css("dialog"), 5.0, 5.0)
  tab.pointer_up()
  expect figures(tab) == "29 27 3/16 0 0" and shown_aim(tab) == ["37° right", "67%"]
}

test "the question keeps up with a leap that lands behind it" {
  tab = under_way(:flying)
  choose(tab, "Frost Edge")
  expect stakes(tab).starts_with("You carry 0 seeds, and have 29 jumps left.")
  wait(4s)
  expect stakes(tab).starts_with("You carry 3 seeds, and have 29 jumps left.")
}

test "if he has to stay behind the question, it gives way to the ending" {
  set_time_limit(120s)
  tab = open_game()
  take_off_for_last_hop(tab)
  choose(tab, "Frost Edge")
  wait(4s)
  expect ending(tab)[0] == "A hungry winter"
  tab.click("Try again")
  jump(tab, 30, 88)
  expect figures(tab) == "29 27 3/16 0 0" and tab.count(css("dialog")) == 0
}

test "once the journey is over, a meadow starts at once" {
  tab = open_game()
  follow(tab, hungry_route)
  stay(tab)
  tab.press("escape")
  choose(tab, "Frost Edge")
  expect figures(tab) == "30 20 0/16 0 0" and tab.count(css("dialog")) == 0
}

type Stage = flying | settling | aiming | crossing

fn under_way(stage: Stage) -> BrowserTab {
  tab = open_game()
  take_off(tab, 30, 88)
  match stage {
    :flying => {}
    :settling => wait(1s)
    :aiming => wait(4s)
    :crossing => {
      wait(4s)
      jump(tab, 40, 66)
      tab.click("Cross bridge")
    }
  }

  tab
}

type Key = enter | space | escape | tab | c | d
type Press = key(Key) | button(index: u8) | pause
type Presses = List<Press> where it.size <= 12

// This is the one press by which he agrees.
const agree = "Give it up"

fn perform(tab: BrowserTab, press: Press) {
  match press {
    :key(key) => {
      // Sound would need a real browser, which is much slower.
      is_off_limits = tab.count(css("button:focus", text: agree)) > 0
        or tab.count(css("[aria-label=Sound]:focus")) > 0
      if not (is_off_limits and key is :enter | :space) { tab.press(key.name) }
    }
    :button(index) => {
      buttons: List<Text> = if tab.count(css("dialog")) == 0 {
        [role(:button, "Meadows"), role(:button, "How to play")]
      } else {
        tab.texts(css("dialog button"))
          .filter(label => label != agree)
          .map(label => css("dialog button", text: label))
      }

      tab.click(buttons[Int(index) % buttons.size])
    }
    :pause => wait(500ms)
  }
}

test "at any stage of a journey, no presses give it up unless one of them agrees to" (
  stage: Stage,
  presses: Presses,
) {
  set_time_limit(120s)
  tab = under_way(stage)
  tab.click("Meadows")
  for press in presses {
    before = jumps_left(tab)
    perform(tab, press)
    expect jumps_left(tab) <= before
  }
}

test "a double click on any part of a meadow's button doesn't give up the journey" {
  set_time_limit(120s)
  (width, height) = each((390, 800), (844, 390))
  tab = under_way(:aiming)
  tab.resize(width, height)
  for title in ["Dewdrop Bank", "Puddle Hollow", "Frost Edge"] {
    for (across, down) in [(0.2, 0.2), (0.5, 0.2), (0.8, 0.2), (0.2, 0.8), (0.5, 0.8), (0.8, 0.8)] {
      tab.click("Meadows")
      choice = tab.bounding_box("Start {title}")
      tab.point_at("Start {title}", across * choice.width, down * choice.height)
      tab.double_click("Start {title}")
      expect figures(tab) == "29 27 3/16 0 0"
      tab.press("escape")
    }
  }
}

test "a double click just where the button that agrees will appear doesn't give up the journey" {
  tab = under_way(:aiming)
  tab.resize(390, 800)
  choose(tab, "Puddle Hollow")
  wait(1s)
  danger = tab.bounding_box(agree)
  tab.press("escape")
  tab.click("Meadows")
  wait(1s)
  choice = tab.bounding_box("Start Puddle Hollow")
  (x, y) = (danger.x + danger.width / 2.0 - choice.x, danger.y + danger.height / 2.0 - choice.y)
  tab.point_at("Start Puddle Hollow", x, y)
  tab.double_click("Start Puddle Hollow")
  expect figures(tab) == "29 27 3/16 0 0" and tab.is_visible(agree)
}
