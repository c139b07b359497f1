// These steps are shared by the page tests.
import page { Rect }
import test_tabs { BrowserTab, css, open_tab, wait }
import ./scene/ruler { Ruler }

// With this, the camera goes by its least margins, and a test needs no real browser.
pub data NoRuler {}

pub NoRuler is Ruler {
  fn rect(self, _selector: Str) -> Rect? { none }
}

pub fn open_game(browser: Str = "tab") -> BrowserTab {
  tab = open_tab("/", browser: browser)
  tab.set_frame_rate(20)

  // Sound needs a real browser, which is much slower, so only its own test has it on.
  tab.store(:local, "sound", "false")
  tab
}

pub fn aim_at(tab: BrowserTab, heading: Int, push: Int) {
  tab.type("Angle", "{heading}")
  tab.type("Push", "{push}")
}

pub fn jump(tab: BrowserTab, heading: Int, push: Int) {
  aim_at(tab, heading, push)
  tab.click("Leap")
  wait(4s)
}

// These are the jumps left, and then the seeds on stems, carried, fallen and stored.
pub fn figures(tab: BrowserTab) -> Text { tab.texts(css("header dd")).join(" ") }

pub fn status(tab: BrowserTab) -> Text { tab.texts(css("footer [role=status]")).join("") }

// This pull aims 37° to the right, with a push of 67%.
pub fn pull_back(tab: BrowserTab) {
  tab.point_at(css("#pad"), 400.0, 200.0)
  tab.pointer_down()
  tab.point_at(css("#pad"), 340.0, 280.0)
}

pub fn shown_aim(tab: BrowserTab) -> List<Text> { tab.texts(css("footer b")) }

// These are ways home through the first meadow, as a heading and a push for each jump.
pub const hungry_route = [
  (15, 100), (45, 100), (30, 100), (30, 100), (25, 100), (35, 100), (45, 100), (30, 100),
]

pub const feast_route = [
  (15, 100), (20, 100), (20, 100), (25, 100), (20, 85), (5, 70), (40, 100), (25, 100), (0, 100),
  (20, 100), (35, 100), (20, 100),
]

pub fn follow(tab: BrowserTab, route: [(Int, Int)]) {
  for (heading, push) in route { jump(tab, heading, push) }
}

// These are phones both ways up, a tablet, laptops, and each side of the style sheets' breakpoints.
pub const screens = [
  (320, 568), (360, 640), (390, 800), (480, 320), (568, 320), (667, 375), (720, 500), (720, 501),
  (721, 500), (721, 501), (667, 280), (740, 360), (844, 390), (768, 1024), (1366, 640),
  (2560, 1080),
]

// These are the best harvests that Meadows shows.
pub fn best_harvests(tab: BrowserTab) -> List<Text> {
  tab.click("Meadows")
  shown = tab.texts(css(".best small"))
  tab.click("Back to the meadow")
  shown
}

pub fn choose(tab: BrowserTab, title: Str) {
  tab.click("Meadows")
  tab.click("Start {title}")
}

pub fn hop(tab: BrowserTab, times: Int) {
  for _ in 0..times { jump(tab, 0, 15) }
}

// This waits for the ending too.
pub fn stay(tab: BrowserTab) {
  tab.click("Stay for winter")
  wait(1s)
}

// These are the ending's heading and its words, or nothing if it isn't open.
pub fn ending(tab: BrowserTab) -> List<Text> { tab.texts(css(".ending h2, .ending p")) }
