// What a player does and sees, for all of the page tests. The steps come first, then the places
// that they lead to, and then the readings.
import page { Rect }
import test_tabs { BoundingBox, BrowserTab, css, open_tab, wait }
import ./rules/point { Point }
import ./rules/routes { Step, hungry_route }
import ./scene/ruler { Ruler }

// With this, the camera goes by the panels' least room, and a test needs no real browser.
pub data NoRuler {}

pub NoRuler is Ruler {
  fn rect(self, _selector: Str) -> Rect? { none }
}

// These are phones both ways up, a tablet, laptops, and each side of the style sheets' breakpoints.
pub const screens = [
  (320, 568), (360, 640), (390, 800), (480, 320), (568, 320), (667, 375), (720, 500), (720, 501),
  (721, 500), (721, 501), (667, 280), (740, 360), (844, 390), (768, 1024), (1366, 640),
  (2560, 1080),
]

pub fn open_game(browser: Str = "tab") -> BrowserTab {
  tab = open_tab("/", browser: browser)
  tab.set_frame_rate(20)

  // Sound needs a real browser, which is much slower, so only its own test has it on.
  tab.store(:local, "sound", "false")
  tab
}

pub fn choose(tab: BrowserTab, title: Str) {
  tab.click("Meadows")
  tab.click("Start {title}")
}

pub fn give_up_for(tab: BrowserTab, title: Str) {
  choose(tab, title)
  tab.click("Give it up")
}

pub fn aim_at(tab: BrowserTab, heading: Int, push: Int) {
  tab.type("Angle", "{heading}")
  tab.type("Push", "{push}")
}

// This pull aims 37° to the right, with a push of 67%.
pub fn pull_back(tab: BrowserTab) {
  tab.point_at(css("#pad"), 400.0, 200.0)
  tab.pointer_down()
  tab.point_at(css("#pad"), 340.0, 280.0)
}

pub fn click_at(tab: BrowserTab, selector: Str, x: F64, y: F64) {
  tab.point_at(css(selector), x, y)
  tab.pointer_down()
  tab.pointer_up()
}

// These two only begin a move. The steps below them wait until he's ready to aim again.
pub fn take_off(tab: BrowserTab, heading: Int, push: Int) {
  aim_at(tab, heading, push)
  tab.click("Leap")
}

pub fn set_off(tab: BrowserTab, step: Step) {
  match step {
    :leap(heading, push) => take_off(tab, heading, push)
    :cross => tab.click("Cross bridge")
  }
}

pub fn jump(tab: BrowserTab, heading: Int, push: Int) {
  aim_at(tab, heading, push)
  jump_as_aimed(tab)
}

pub fn jump_as_aimed(tab: BrowserTab) { move_by(tab, "Leap") }

pub fn cross(tab: BrowserTab) { follow(tab, [:cross]) }

pub fn drop_seed(tab: BrowserTab) { move_by(tab, "Drop a seed") }

fn move_by(tab: BrowserTab, button: Str) {
  tab.click(button)
  wait(4s)
}

pub fn hop(tab: BrowserTab, times: Int) {
  for _ in 0..times { jump(tab, 0, 15) }
}

pub fn follow(tab: BrowserTab, route: [Step]) {
  for step in route {
    set_off(tab, step)
    wait(4s)
  }
}

// This waits for the ending too.
pub fn stay(tab: BrowserTab) {
  tab.click("Stay for winter")
  wait(1s)
}

// He has three seeds and a bridge to cross, so every control is enabled.
pub fn on_a_bridge(browser: Str = "tab") -> BrowserTab {
  tab = open_game(browser: browser)
  jump(tab, 30, 88)
  jump(tab, 40, 66)
  tab
}

// He's in the air with two seeds, and will come down at his door.
pub fn take_off_for_home(tab: BrowserTab) {
  follow(tab, hungry_route[..7])
  set_off(tab, hungry_route[7])
}

// He has two seeds stored, and has just left the ground for a hop after which he'll have to stay.
pub fn take_off_for_last_hop(tab: BrowserTab) {
  follow(tab, hungry_route)
  hop(tab, 20)
  take_off(tab, 0, 15)
}

// These are the jumps left, and then the seeds on stems, carried, fallen and stored.
pub fn figures(tab: BrowserTab) -> Text { tab.texts(css("header dd")).join(" ") }

pub fn jumps_left(tab: BrowserTab) -> Int { number(tab, ".jumps dd") }

pub fn fallen(tab: BrowserTab) -> Int { number(tab, ".carried + div dd") }

pub fn number(tab: BrowserTab, selector: Str) -> Int {
  tab.texts(css(selector))[0].replace("%", "").to_int() else panic("that isn't a number")
}

pub fn status(tab: BrowserTab) -> Text { tab.texts(css("footer [role=status]")).join("") }

pub fn shown_aim(tab: BrowserTab) -> List<Text> { tab.texts(css("footer b")) }

// This aims, and reads the guide's label. There's none if he can't see the leap to its end.
pub fn label_for(tab: BrowserTab, heading: Int, push: Int) -> List<Text> {
  aim_at(tab, heading, push)
  tab.texts(css(".marker"))
}

// These are the ending's heading and its words, or nothing if it isn't open.
pub fn ending(tab: BrowserTab) -> List<Text> {
  told = tab.texts(css(".ending h2, .ending p"))
  expect told.is_empty() or tab.count(css("dialog")) == 1
  told
}

// The stars that are drawn as earned have to agree with what a screen reader is told.
pub fn ending_stars(tab: BrowserTab) -> Int {
  earned = tab.count(css(".ending .earned"))
  expect tab.name_of(css(".ending .stars")) == "{earned} of 4 stars"
  earned
}

pub fn ending_buttons(tab: BrowserTab) -> List<Text> { tab.texts(css(".ending button")) }

// These are the best harvests that Meadows shows.
pub fn best_harvests(tab: BrowserTab) -> List<Text> {
  tab.click("Meadows")
  shown = tab.texts(css(".best small"))
  tab.click("Back to the meadow")
  shown
}

pub fn box(tab: BrowserTab, selector: Str) -> BoundingBox { tab.bounding_box(css(selector)) }

pub fn bottom(area: BoundingBox) -> F64 { area.y + area.height }

pub fn transform(tab: BrowserTab, selector: Str) -> Text {
  tab.attribute(css(selector), "transform") else panic("it has no transform")
}

// This is where its transform puts something in the meadow, with y up from the soil.
pub fn place(tab: BrowserTab, selector: Str) -> Point {
  translation(transform(tab, selector)) else panic("it isn't translated")
}

fn translation(steps: Str) -> Point? {
  (x, y) = (try steps.strip_prefix("translate(")).cut(')').0.cut(' ')
  Point { x: try x.to_float(), y: -(try y?.to_float()) }
}
