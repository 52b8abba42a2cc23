// What the browser keeps from one visit to the next.
import test_tabs { BrowserTab, css, wait }
import ./test_helpers/browser_tabs { blank_tab, open_my_track, open_page, open_scene, reload }
import ./test_helpers/panels { click_and_wait, summary }
import ./test_helpers/pixels { balls_shown }
import ./test_helpers/places { boxes }
import ./test_helpers/pointing { drag_over }
import ./test_helpers/text_dialog { text_shown }
import ./test_helpers/texts { my_track }
import ./world { World }

with test_tabs

// Opens the page again as a new tab would, with this text as the last world to change.
fn reopen_with(tab: BrowserTab, kept: Str) {
  tab.store(:session, "tab", none)
  tab.store(:local, "world", kept)
  reload(tab)
}

test "a reload brings back the layout, the switches, the balls and the lap, still paused" {
  set_time_limit(5m)
  tab = open_scene(:eight)
  var world = World(:eight)
  world.make(:clear)
  world.make(:throw(0))
  world.animate(1)
  tab.click("Clear the track")
  tab.click("Switch 1")
  wait(400ms)
  drag_over(tab, world, 10, 14)
  for _ in 0..2 { tab.click("One lap") }
  wait(800ms)

  reload(tab)
  wait(700ms)
  expect summary(tab)
    == "eight | 5 5 balls in 72 boxes | 0 balls in 56 boxes | 5 on the track, 195 in the tray | Lap 2"
  expect tab.is_visible("Play") and balls_shown(tab, world) == boxes(20, 24)
}

test "a reload puts paused carriers at their lap's start, and keeps no tool, toggle, speed or view" {
  set_time_limit(5m)
  tab = open_my_track()
  (toggles, first_speed) = (["Chimes", "Signaller", "Carriers"], tab.value("Speed"))
  tab.click("Erase")
  click_and_wait(tab, toggles, 50ms)
  tab.type("Speed", "-8")
  tab.scroll_by(css("canvas"), 0.0, -200.0)
  click_and_wait(tab, ["Play"], 1s)
  tab.click("Pause")
  expect toggles.all(label => is_pressed(tab, label)) and tab.is_visible("Show all")

  reload(tab)
  expect tab.is_visible("Play")
  expect text_shown(tab) == "layout: 13 / thrown: none / lap: 0 / {my_track}"
  expect is_pressed(tab, "Paint") and not toggles.any(label => is_pressed(tab, label))
  expect tab.value("Speed") == first_speed and not tab.is_visible("Show all")
}

fn is_pressed(tab: BrowserTab, label: Str) -> Bool {
  tab.attribute(label, "aria-pressed") == "true"
}

test "what can't be read, or breaks a rule, opens as a first visit does" {
  set_time_limit(5m)
  tab = open_page()
  first_visit = summary(tab)
  expect first_visit.starts_with("junction") and first_visit.contains("109 on the track, 91 in")

  reopen_with(tab, one_ring_with(29))
  expect summary(tab)
    == "overtaking | 29 29 balls in 60 boxes | 29 on the track, 171 in the tray | Lap 7"
  for text in [
    one_ring_with(30),
    "nothing at all",
    one_ring_with(3).replace("overtaking", "maze"),
    one_ring_with(3).replace(`"overtaking"`, `{"own":[601]}`),
  ] {
    reopen_with(tab, text)
    expect summary(tab) == first_visit and tab.is_visible("Pause")
  }
}

test "a tab's own copy is held to the same rules, and gives way to the last world to change" {
  set_time_limit(5m)
  tab = open_page()
  cases: List<(Text, Text)> = [(one_ring_with(29), "29"), (one_ring_with(30), "3"), ("cut", "3")]
  for (text, run) in cases {
    tab.store(:session, "tab", `{"is_looking":false,"kept":` + text + "}")
    tab.store(:local, "world", one_ring_with(3))
    reload(tab)
    expect tab.texts(css(".run")) == [run]
  }
}

test "a tab's copy that an earlier page wrote still opens, with the track that its link covers" {
  set_time_limit(5m)
  tab = open_page()
  (link, covered) = (one_ring_with(3), one_ring_with(5))
  tab.store(:session, "tab", `{"kept":` + link + `,"is_looking":true,"covered":` + covered + "}")
  tab.store(:local, "world", one_ring_with(7))
  reload(tab)
  expect tab.texts(css(".run")) == ["3"]
  tab.click("Undo")
  expect tab.texts(css(".run")) == ["5"] and open_page().texts(css(".run")) == ["7"]
}

test "a person's own wheels are kept, and are in the list only while they're in use" {
  set_time_limit(5m)
  tab = open_page()
  presets: List<Text> = ["Junction", "One ring", "Figure of eight", "Quilt", "Rosette"]
  expect tab.texts(css("option")) == presets
  reopen_with(tab, one_ring_with(3).replace(`"overtaking"`, `{"own":[13]}`))
  own = "own | 3 3 balls in 13 boxes | 3 on the track, 197 in the tray | Lap 7"
  expect summary(tab) == own and tab.texts(css("option")) == presets + ["My own"]

  tab.type("Layout", "Junction")
  expect tab.value("Layout") == "junction" and tab.texts(css("option")) == presets
  tab.click("Undo")
  expect summary(tab) == own
}

fn one_ring_with(count: Int) -> Text {
  balls = boxes(1, count).map(place => "{place}").join(",")
  `{"scene":"overtaking","thrown":[],"laps":7,"is_paused":true,"balls":[` + balls + "]}"
}

test "a world that was playing plays on from its latest lap, with no steps to undo" {
  set_time_limit(5m)
  tab = open_scene(:overtaking)
  tab.set_frame_rate(20)
  tab.click("Play")
  wait(2600ms)
  before = summary(tab)
  expect before.ends_with("Lap 4")
  reload(tab)
  expect summary(tab) == before and tab.is_disabled("Undo")
  wait(800ms)
  expect tab.texts(css(".laps")) == ["Lap 5"]
}

test "someone who has asked for less motion comes back paused, whether or not they were" {
  set_time_limit(5m)
  tab = open_scene(:overtaking)
  tab.set_reduced_motion(true)
  for _ in 0..2 {
    reload(tab)
    expect tab.value("Layout") == "overtaking" and tab.is_visible("Play")
    tab.click("Play")
  }
}

test "a new tab has the last world to change, and neither of two tabs disturbs the other" {
  set_time_limit(5m)
  first = open_scene(:overtaking)
  second = open_page()
  expect summary(second) == summary(first)
  second.type("Layout", "Figure of eight")
  first.click("Clear the track")
  wait(50ms)
  (cleared, eight) = (summary(first), summary(second))
  expect cleared == "overtaking | 0 balls in 60 boxes | 0 on the track, 200 in the tray | Lap 0"
  expect eight.starts_with("eight | 8 6 5 4 3 2 1 29 balls")

  // Time passing isn't a change, and nor is being hidden or reloaded.
  second.hide()
  wait(300ms)
  second.show()
  reload(second)
  expect summary(second) == eight
  third = open_page()
  expect summary(third) == cleared

  // The third has changed nothing, and still keeps what it opened with.
  second.click("Clear the track")
  wait(50ms)
  expect summary(first) == cleared and first.is_enabled("Undo")
  for tab in [first, third] {
    reload(tab)
    expect summary(tab) == cleared
  }
}

test "if the browser won't keep anything, all else still works" {
  set_time_limit(5m)
  tab = blank_tab()
  tab.set_storage_full(true)
  tab.visit("/")
  wait(50ms)
  tab.type("Layout", "One ring")
  tab.click("Clear the track")
  wait(700ms)
  expect summary(tab)
    == "overtaking | 0 balls in 60 boxes | 0 on the track, 200 in the tray | Lap 1"
  tab.click("Undo")
  expect tab.texts(css(".run")) == ["7", "4", "2", "1"] and tab.count(css(".toast")) == 0
  expect tab.stored_keys(:local).is_empty() and tab.stored_keys(:session).is_empty()
}
