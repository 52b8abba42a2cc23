import test_tabs { BrowserTab, css, wait }
import ./notation
import ./test_helpers/browser_tabs { open_my_track, open_one_ring, open_scene, reload }
import ./test_helpers/panels { click_and_wait, fits_phone, summary, type_keys }
import ./test_helpers/pixels { balls_shown }
import ./test_helpers/pointing { drag_over, point_at_box }
import ./test_helpers/text_dialog { enter, load_text, text_shown }
import ./test_helpers/texts { lines, one_ring, ones, two_wheels, zeros }
import ./world { World }

with test_tabs

const opening =
  "overtaking | 7 4 2 1 14 balls in 60 boxes | 14 on the track, 186 in the tray | Lap 0"

test "Text shows the world, loading it unchanged is no step, and its keys aren't shortcuts" {
  set_time_limit(5m)
  tab = open_one_ring()
  tab.press("t")
  expect tab.value("Track") == lines(one_ring) and tab.is_focused("Track")
  tab.click("Load")
  expect not tab.is_visible("Track") and tab.is_disabled("Undo")

  tab.click("Text")
  for key in ["x", "r", "z", "p"] { tab.press(key) }
  expect tab.value("Track").contains("xrzp")
  tab.press("tab")
  expect not tab.is_focused("Track")
  tab.press("x")
  click_and_wait(tab, ["Close"], 400ms)
  expect summary(tab) == opening and tab.is_visible("Play") and text_shown(tab) == one_ring

  tab.press("?")
  expect tab.has_text(css(".shortcuts"), "Text")
}

test "a pattern from a book becomes a wheel, which can be run and painted" {
  set_time_limit(5m)
  (tab, world) = (open_one_ring(), World(:own([13])))
  load_text(tab, "11.11 .... ....")
  expect summary(tab) == "own | 3 1 4 balls in 13 boxes | 4 on the track, 196 in the tray | Lap 0"
  click_and_wait(tab, ["One lap"], 400ms)
  expect text_shown(tab) == "layout: 13 / thrown: none / lap: 1 / 0010011100000"
  for _ in 0..2 { click_and_wait(tab, ["One lap"], 400ms) }
  expect text_shown(tab) == "layout: 13 / thrown: none / lap: 3 / 1000100000011"
  drag_over(tab, world, 7, 8)
  expect text_shown(tab).ends_with("1000100110011")
  expect balls_shown(tab, world) == [0, 4, 7, 8, 11, 12]
}

test "two wheels can be joined, and come back after a reload" {
  set_time_limit(5m)
  tab = open_one_ring()
  load_text(tab, "111000000000 / 1000001100000")
  expect tab.texts(css(".ledger li")) == ["3 3 balls in 12 boxes", "2 1 3 balls in 13 boxes"]
  tab.click("Switch 1")
  expect text_shown(tab) == two_wheels
  click_and_wait(tab, ["One lap"], 400ms)
  later = "layout: 12 13 / thrown: 1 / lap: 1 / 0001110000000011000010000"
  expect text_shown(tab) == later
  reload(tab)
  expect text_shown(tab) == later and tab.is_disabled("Undo")
}

test "a joined ring may have a crowded wheel, and a load is one step" {
  set_time_limit(5m)
  tab = open_one_ring()
  load_text(tab, "Thrown: 1 / LAYOUT: 12 20 / lap: 40 / {ones(6)}{zeros(26)}")
  for lap in [40, 41] {
    click_and_wait(tab, ["Switch 1"], 400ms)
    expect tab.texts(css(".ledger small, .laps")) == ["6 balls in 32 boxes", "Lap {lap}"]
    tab.click("Dismiss")
    click_and_wait(tab, ["One lap"], 400ms)
  }

  click_and_wait(tab, ["Switch 1"], 400ms)
  split = "layout: 12 20 / thrown: none / lap: 42 / 000000000000 / 00000000001111110000"
  expect text_shown(tab) == split
  for _ in 0..2 { tab.click("Undo") }
  expect text_shown(tab) == one_ring and tab.is_disabled("Undo")
  for _ in 0..2 { tab.click("Redo") }
  expect text_shown(tab) == split
}

test "a run can be loaded across a named layout's switch, and cut there" {
  set_time_limit(5m)
  tab = open_one_ring()
  load_text(tab, "layout: figure of eight / thrown: 1 / {zeros(70)}{ones(5)}{zeros(53)}")
  expect tab.texts(css(".run")) == ["5"]
  tab.click("Switch 1")
  expect text_shown(tab)
    == "layout: Figure of eight / thrown: none / lap: 0 / {zeros(70)}11 / {zeros(28)}111{zeros(25)}"

  // The split left the second ring starting from the switch, which makes no difference.
  tab.click("Text")
  tab.click("Load")
  tab.click("Undo")
  expect tab.texts(css(".run")) == ["5"]
  tab.click("Text")
  tab.click("Load")
  expect tab.is_enabled("Redo")
}

test "a refusal keeps the text, says why, and changes nothing" {
  set_time_limit(5m)
  tab = open_one_ring()
  tab.click("Text")
  cases: List<(Text, Text)> = [
    ("", "There's no ring"),
    ("1100", "under half full"),
    ("00", "3 to 600 boxes"),
    ("lap: 2 / 10x00", "Line 2"),
    ("10000 / 10000", "at least 12 boxes"),
    ("layout: One ring / {zeros(59)}", "its line has 59"),
    ("layout: Figure of eight / thrown: 2 / {zeros(128)}", "no switch"),
    ("{ones(201)}{zeros(399)}", "201 balls"),
  ]

  for (text, reason) in cases {
    enter(tab, text)
    expect tab.count(css(".typing .alert")) == 0
    tab.click("Load")
    expect tab.has_text(css(".typing .alert"), reason) and tab.value("Track") == lines(text)
    expect summary(tab) == opening
  }

  tab.click("Close")
  expect text_shown(tab) == one_ring and tab.is_disabled("Undo") and tab.is_disabled("Redo")

  load_text(tab, "100")
  expect summary(tab) == "own | 1 1 ball in 3 boxes | 1 on the track, 199 in the tray | Lap 0"
  load_text(tab, "{ones(200)}{zeros(400)}")
  expect summary(tab)
    == "own | 200 200 balls in 600 boxes | 200 on the track, 0 in the tray | Lap 0"
}

test "Text finishes the lap and a waiting edit, and pauses, with trains or carriers" {
  set_time_limit(5m)
  tab = open_one_ring()
  tab.set_frame_rate(20)
  tab.click("Play")
  wait(200ms)
  tab.click("Clear the track")
  expect text_shown(tab) == "layout: One ring / thrown: none / lap: 1 / {zeros(60)}"

  tab.click("One lap")
  expect text_shown(tab).contains("lap: 2")
  for label in ["Carriers", "Play", "Pause"] { click_and_wait(tab, [label], 400ms) }
  expect text_shown(tab).contains("lap: 3")
  wait(1s)
  expect tab.texts(css(".laps")) == ["Lap 3"] and tab.is_visible("Play")
}

test "Text finishes only the lap that's under way, and drops further presses of One lap" {
  set_time_limit(5m)
  tab = open_my_track()
  type_keys(tab, "n n n")
  expect text_shown(tab) == "layout: 13 / thrown: none / lap: 1 / 0010011100000"
  wait(2s)
  expect tab.texts(css(".laps")) == ["Lap 1"]
}

test "Text ends a drag, and a smaller track loads without the brush that was on the larger" {
  set_time_limit(5m)
  (tab, world) = (open_one_ring(), World(:overtaking))
  point_at_box(tab, world, 50)
  tab.pointer_down()
  tab.press("t")
  expect tab.value("Track").ends_with("1{zeros(9)}1{zeros(9)}")
  tab.press("escape")
  point_at_box(tab, world, 54)
  tab.pointer_up()
  wait(50ms)
  expect tab.texts(css(".tally")) == ["15 on the track, 185 in the tray"]

  tab.press("t")
  enter(tab, "00000")
  tab.press_in("Load", "enter")
  for key in ["k", "k"] { tab.press(key) }
  expect text_shown(tab).ends_with(" / 10000")
}

test "the count stops at a million million, so what's written there loads and is kept" {
  set_time_limit(5m)
  tab = open_one_ring()
  load_text(tab, "lap: 1000000000000 / 10000")
  click_and_wait(tab, ["One lap"], 400ms)
  last = "layout: 5 / thrown: none / lap: 1000000000000 / 01000"
  expect text_shown(tab) == last and tab.texts(css(".laps")) == ["Lap 1,000,000,000,000"]
  load_text(tab, last)
  reload(tab)
  expect text_shown(tab) == last
}

test "past the last lap that's counted, Undo works, and the world's own text is still no step" {
  set_time_limit(5m)
  tab = open_one_ring()
  load_text(tab, "lap: 999999999999 / 11000")
  for _ in 0..3 { click_and_wait(tab, ["One lap"], 400ms) }
  last = "layout: 5 / thrown: none / lap: 1000000000000 / 01100"
  expect text_shown(tab) == last
  click_and_wait(tab, ["Clear the track", "Undo"], 50ms)
  expect text_shown(tab) == last
  load_text(tab, last)
  expect tab.is_enabled("Redo")

  // The same goes once the trains have run on from there.
  click_and_wait(tab, ["One lap"], 400ms)
  load_text(tab, "layout: 5 / thrown: none / lap: 1000000000000 / 00011")
  expect tab.is_enabled("Redo")
}

test "on a phone the tray's count shows, and Text can be opened, edited and loaded" {
  set_time_limit(5m)
  tab = open_scene(:eight)
  tab.resize(390, 844)
  click_and_wait(tab, ["Clear the track"], 400ms)
  expect tab.is_visible("0 on the track, 200 in the tray") and fits_phone(tab, css(".tally"))

  tab.click("Text")
  for target in ["Track", "Load", "Copy text", "Copy link", "Close"] {
    expect fits_phone(tab, target)
  }

  tab.type("Track", "11000")
  tab.click("Load")
  expect tab.is_visible("2 on the track, 198 in the tray")
}

// Presses the field just beside a line's number, and types there.
fn type_beside(tab: BrowserTab, number: Int, key: Str) {
  frame = tab.bounding_box(css(".numbered"))
  label = tab.bounding_box(css(".lines b", text: "{number}"))
  middle = label.y + label.height / 2.0 - frame.y
  expect 0.0 < middle < frame.height
  tab.point_at(css(".numbered"), label.x + label.width + 2.0 - frame.x, middle)
  tab.pointer_down()
  tab.pointer_up()
  tab.press(key)
}

test "on a phone each line's number is beside its start, after scrolling or typing too" {
  set_time_limit(5m)
  tab = open_scene(:junction)
  tab.resize(390, 844)
  tab.click("Text")
  written = tab.value("Track")
  expect written == notation.write(World(:junction).snapshot())
  expect tab.texts(css(".lines b")) == ["1", "2", "3", "4", "5", "6", "7", "8"]
  expect fits_phone(tab, css(".numbered")) and not tab.overflows_horizontally(css(".numbered"))
  tab.click("Copy text")
  expect tab.copied() == written

  for number in 1..=8 { type_beside(tab, number, "x") }
  marked = written.lines().map(line => "x{line}").join("\n")
  expect tab.value("Track") == marked

  for key in ["ctrl+end", "enter", "1"] { tab.press(key) }
  type_beside(tab, 9, "0")
  expect tab.value("Track") == "{marked}\n01"

  scrolled = tab.bounding_box(css(".lines b", text: "4")).y
  tab.finger_down(css(".numbered"), 150.0, 50.0)
  tab.finger_move(css(".numbered"), 150.0, 250.0)
  tab.finger_up()
  expect tab.bounding_box(css(".lines b", text: "4")).y > scrolled + 20.0
  type_beside(tab, 4, "y")
  expect tab.value("Track").lines()[3].starts_with("yx0")
}

test "a message's line has that number in the field, after blank lines, dots and spaces" {
  set_time_limit(5m)
  tab = open_one_ring()
  tab.click("Text")
  above = "lap: 2 /  / {".".repeat(130)} / {"1... .. ".repeat(20)} / "
  enter(tab, "{above} / 0000 / ")
  expect tab.count(css(".lines b")) == 7
  type_beside(tab, 6, "x")
  tab.click("Load")
  expect tab.value("Track") == lines("{above} / x0000 / ")
  expect tab.has_text(css(".typing .alert"), "Line 6: \"x\" isn't a box.")
}
