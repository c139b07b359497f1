import test_tabs { BrowserTab, css, wait }
import ./player {
  NoRuler, aim_at, best_harvests, choose, cross, ending, ending_stars, figures, follow, give_up_for,
  hop, jump, jump_as_aimed, open_game, set_off, shown_aim, status, stay, take_off,
  take_off_for_home, take_off_for_last_hop, transform,
}
import ./rules/routes { feast_route, hungry_route, second_trip }
import ./scene/ruler { Ruler }

with test_tabs, Ruler = NoRuler {}

fn is_fresh(tab: BrowserTab, title: Str, seeds: Int) -> Bool {
  wait(2s)
  tab.texts(css("hgroup p"))[0].starts_with(title)
    and figures(tab) == "30 {seeds} 0/16 0 0"
    and shown_aim(tab) == ["30° right", "85%"]
    and status(tab).starts_with("Press anywhere")
    and tab.is_visible("Red folds")
    and tab.count(css("dialog")) == 0
}

test "a reload goes on with his seeds, his aim and his bridge" {
  tab = open_game()
  jump(tab, 30, 88)
  aim_at(tab, 55, 60)
  tab.reload()
  expect figures(tab) == "29 27 3/16 0 0" and shown_aim(tab) == ["55° right", "60%"]
  expect tab.texts(css(".marker")) == ["Bridges"] and status(tab) == "Welcome back."
  expect not tab.is_visible("Red folds") and tab.count(css("dialog")) == 0
  jump_as_aimed(tab)
  expect status(tab) == "The stem bows into a bridge. You can cross from here."
  aim_at(tab, 10, 50)
  tab.reload()
  expect figures(tab) == "28 27 3/16 0 0"
  expect status(tab) == "Welcome back. You can cross from here."
  cross(tab)
  expect figures(tab) == "28 25 5/16 0 0"
}

test "a folded stem lies as it did, and the ants don't come again" {
  tab = open_game()
  follow(tab, feast_route[..3] + [:leap(45, 60)])
  expect figures(tab) == "26 22 5/16 3 0" and tab.count(css(".spill")) == 3
  aim_at(tab, -30, 100)
  wait(4s)
  drawn = (tab.attribute(css(".folded .stalk"), "d"), transform(tab, ".hopper"))
  tab.reload()
  expect tab.attribute(css(".folded .stalk"), "d") == drawn.0
  expect transform(tab, ".hopper") == drawn.1 and tab.count(css(".spill")) == 0
  jump_as_aimed(tab)
  expect figures(tab) == "25 22 5/16 3 0" and status(tab) == "The stem bends, and holds."
}

// Players' browsers hold text like this, so it has to go on opening as the same journey.
const kept_text = `{"level":"morning","snapshot":{"footing":{"stem":[3,228,"left"]},`
  + `"seeds":["carried","carried","fallen","on_stem","on_stem","on_stem","fallen","carried",`
  + `"carried","carried","fallen","on_stem","on_stem","on_stem","on_stem","on_stem",`
  + `"on_stem","on_stem","on_stem","on_stem","on_stem","on_stem","on_stem","on_stem",`
  + `"on_stem","on_stem","on_stem","on_stem","on_stem","on_stem"],`
  + `"folds":[[4,"right"]],"jumps_left":25,"gaze":{"aim":{"heading":-30,"push":100}}}}`

test "a journey is kept as the same text that it always was" {
  tab = open_game()
  follow(tab, feast_route[..3] + [:leap(45, 60), :leap(-30, 100)])
  expect tab.stored(:local, "journey") == kept_text
  expect tab.stored_keys(:local).sorted() == ["journey", "sound"]
}

test "the text that one browser kept opens as the same journey in another" {
  tab = open_game()
  tab.store(:local, "journey", kept_text)
  tab.reload()
  expect status(tab) == "Welcome back." and figures(tab) == "25 22 5/16 3 0"
  expect tab.texts(css("#angle, #push")) == ["Angle 30° left", "Push 100% stem takes 11%"]
  expect tab.count(css(".folded")) == 1 and tab.attribute(css(".folded"), "data-stem") == "4"
}

test "a reload at the door earns nothing" {
  tab = open_game()
  follow(tab, hungry_route)
  before = figures(tab)
  tab.reload()
  expect figures(tab) == before and best_harvests(tab) == []
}

test "he can stay after a reload at the door, and the next reload starts afresh" {
  set_time_limit(120s)
  tab = open_game()
  follow(tab, feast_route)
  tab.reload()
  expect figures(tab) == "18 12 0/16 2 16" and shown_aim(tab) == ["30° left", "85%"]
  expect status(tab)
    == "Welcome back. You have 16 seeds stored. It takes 6 more to earn another star."
  expect best_harvests(tab) == [] and tab.count(css("dialog")) == 0
  stay(tab)
  expect ending_stars(tab) == 3
  expect ending(tab)[1].starts_with("You stored 16 seeds in 12 jumps.")
  tab.reload()
  expect is_fresh(tab, "Dewdrop Bank", 30) and best_harvests(tab) == ["16 seeds in 12 jumps"]
}

test "the meadow is kept, and a journey that was given up isn't" {
  tab = open_game()
  choose(tab, "Frost Edge")
  aim_at(tab, 10, 50)
  tab.reload()
  expect is_fresh(tab, "Frost Edge", 20)
  choose(tab, "Puddle Hollow")
  expect tab.count(css("dialog")) == 0
  jump(tab, 25, 95)
  aim_at(tab, 0, 85)
  tab.reload()
  expect tab.has_text(css("hgroup"), "Puddle Hollow") and figures(tab) == "29 23 2/16 0 0"
  give_up_for(tab, "Dewdrop Bank")
  expect status(tab).starts_with("Press anywhere")
  tab.reload()
  expect is_fresh(tab, "Dewdrop Bank", 30)
}

test "a reload doesn't answer the question about giving up" {
  tab = open_game()
  jump(tab, 30, 88)
  choose(tab, "Frost Edge")
  tab.reload()
  expect figures(tab) == "29 27 3/16 0 0" and tab.count(css("dialog")) == 0
}

test "a reload during a leap finds it made, even if it folds a stem and he falls" {
  tab = open_game()
  jump(tab, 30, 88)
  take_off(tab, 36, 74)
  wait(each(0ms, 300ms, 900ms))
  expect tab.is_disabled("Angle")
  tab.reload()
  expect figures(tab) == "28 24 2/16 4 0" and tab.attribute(css(".folded"), "data-stem") == "1"
  expect status(tab) == "Welcome back." and not tab.is_disabled("Leap")
}

test "a reload during a crossing or a drop finds it made" {
  (key, made) = each(("c", "28 25 5/16 0 0"), ("d", "28 27 2/16 1 0"))
  tab = open_game()
  follow(tab, [:leap(30, 88), :leap(55, 60)])
  tab.press(key)
  expect tab.is_disabled("Angle")
  tab.reload()
  expect figures(tab) == made and not tab.is_disabled("Leap")
}

test "a reload during the leap home finds his pack stored, and him aiming back out" {
  tab = open_game()
  take_off_for_home(tab)
  tab.reload()
  expect status(tab).starts_with("Welcome back. You have 2 seeds stored.")
  expect shown_aim(tab) == ["30° left", "85%"] and tab.is_visible("Stay for winter")
}

test "two trips with a reload at some moment of every leap earn what they do without any" {
  set_time_limit(480s)
  (steady, reloader) = (open_game(), open_game(browser: "reloader"))
  for turn, step in feast_route + second_trip {
    follow(steady, [step])
    set_off(reloader, step)
    wait(400ms * (turn % 7))
    reloader.reload()
    expect figures(reloader) == figures(steady) and shown_aim(reloader) == shown_aim(steady)
  }

  stay(reloader)
  expect ending(reloader) == ["A bumper crop!", "You stored 22 seeds in 20 jumps."]
}

test "what can't be read starts Dewdrop Bank afresh, and leaves best harvests alone" {
  tab = open_game()
  choose(tab, "Puddle Hollow")
  jump(tab, 25, 95)
  sound = tab.stored(:local, "journey") else panic("nothing was kept")
  tab.store(:local, "harvests", `{"best":{"morning":{"seeds":16,"jumps":12}}}`)
  tab.store(
    :local,
    "journey",
    each("junk", "", sound.first_bytes(100), sound.replace("evening", "night")),
  )
  tab.reload()
  expect is_fresh(tab, "Dewdrop Bank", 30) and best_harvests(tab) == ["16 seeds in 12 jumps"]
  jump(tab, 30, 88)
  aim_at(tab, 55, 60)
  tab.reload()
  expect figures(tab) == "29 27 3/16 0 0"
}

test "a last leap earns its harvest whenever he reloads, and its ending is shown just once" {
  set_time_limit(120s)
  tab = open_game()
  take_off_for_last_hop(tab)
  if each(true, false) { tab.reload() }
  wait(4s)
  expect figures(tab).starts_with("1 ")
  expect ending(tab)[1].starts_with("You stored 2 seeds in 29 jumps.")
  tab.reload()
  expect is_fresh(tab, "Dewdrop Bank", 30) and best_harvests(tab) == ["2 seeds in 29 jumps"]
}

test "a reload doesn't save him from winter, or bring back a journey that it ended" {
  set_time_limit(120s)
  tab = open_game()
  choose(tab, "Frost Edge")
  hop(tab, 29)
  tab.click("Leap")
  if each(true, false) { tab.reload() }
  wait(4s)
  expect figures(tab) == "0 20 0/16 0 0" and ending(tab)[0] == "Winter came first"
  tab.reload()
  expect is_fresh(tab, "Frost Edge", 20) and best_harvests(tab) == []
}

test "a journey that's given up during its last leap earns nothing" {
  set_time_limit(120s)
  tab = open_game()
  take_off_for_last_hop(tab)
  give_up_for(tab, "Frost Edge")
  tab.reload()
  expect is_fresh(tab, "Frost Edge", 20) and best_harvests(tab) == []
}

test "each tab plays on by itself, and a new one goes on from the last that was played in" {
  (first, second) = (open_game(), open_game())
  jump(first, 30, 88)
  aim_at(first, 55, 60)
  expect figures(first) == "29 27 3/16 0 0" and figures(second) == "30 30 0/16 0 0"
  jump(second, 15, 100)
  aim_at(second, 20, 100)
  expect figures(second) == "29 27 2/16 1 0" and figures(first) == "29 27 3/16 0 0"
  expect figures(open_game()) == "29 27 2/16 1 0"
  aim_at(first, 53, 60)
  third = open_game()
  expect figures(third) == "29 27 3/16 0 0" and shown_aim(third) == ["53° right", "60%"]
}

test "aiming or starting a meadow in a tab with no journey takes the place of one that was kept" {
  (first, second) = (open_game(), open_game())
  choose(second, "Frost Edge")
  jump(first, 30, 88)
  if each(true, false) { second.press("left") } else { choose(second, "Frost Edge") }
  expect is_fresh(open_game(), "Frost Edge", 20) and figures(first) == "29 27 3/16 0 0"
}

test "keys that do nothing, dialogs and closing a tab don't take the place of another's journey" {
  (idle, busy) = (open_game(), open_game())
  hop(idle, 1)
  jump(busy, 30, 88)
  for key in ["c", "d", "s", "down", "escape"] { idle.press(key) }
  choose(idle, "Frost Edge")
  idle.click("Keep going")
  idle.close()
  expect figures(open_game()) == "29 27 3/16 0 0"
}

test "a leap that lands later, even a last one, doesn't take the place of another tab's journey" {
  set_time_limit(120s)
  (early, late) = (open_game(), open_game())
  is_last = each(true, false)
  if is_last { take_off_for_last_hop(early) } else { early.click("Leap") }
  early.hide()
  jump(late, 30, 88)
  early.show()
  early.press("space")
  wait(4s)
  expect ending(early).is_empty() == not is_last
  if is_last {
    for key in ["escape", "space", "s", "left"] { early.press(key) }
  }

  third = open_game()
  expect figures(third) == "29 27 3/16 0 0" and shown_aim(third) == ["30° right", "88%"]
}

test "if the browser won't keep anything, the game plays just the same" {
  (keeping_tab, full) = (open_game(), open_game(browser: "full"))
  full.set_storage_full(true)
  for tab in [keeping_tab, full] { follow(tab, [:leap(30, 88), :leap(55, 60)]) }
  expect figures(full) == "28 27 3/16 0 0" and full.screen() == keeping_tab.screen()
  full.reload()
  expect is_fresh(full, "Dewdrop Bank", 30)
}

type Parting = stays | gives_up | leaps

test "a journey doesn't come back as it was before a move that the browser wouldn't keep" {
  set_time_limit(120s)
  tab = open_game()
  follow(tab, hungry_route)
  tab.set_storage_full(true)
  match Parting.all[each(0..3)] {
    :stays => stay(tab)
    :gives_up => give_up_for(tab, "Dewdrop Bank")
    :leaps => hop(tab, 1)
  }

  tab.reload()
  expect is_fresh(tab, "Dewdrop Bank", 30)
}

test "once the browser has room again, the next move keeps the whole journey" {
  tab = open_game()
  tab.set_storage_full(true)
  jump(tab, 30, 88)
  tab.set_storage_full(false)
  jump(tab, 55, 60)
  tab.reload()
  expect figures(tab) == "28 27 3/16 0 0"
}
