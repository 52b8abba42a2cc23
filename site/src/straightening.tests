// Straighten, on the page.
import test_tabs { BrowserTab, css, wait }
import ./test_helpers/browser_tabs { open_one_ring, open_scene, reload }
import ./test_helpers/panels { click_and_wait, fits_phone, summary }
import ./test_helpers/pixels { has_band, spoke_colors }
import ./test_helpers/places { boxes }
import ./test_helpers/text_dialog { load_text, text_shown }
import ./test_helpers/texts { ones, zeros }
import ./world { World }

with test_tabs

// With a slash between the ledger's rows.
fn runs_shown(tab: BrowserTab) -> Text { tab.texts(css(".lengths")).join(" / ") }

test "Junction's five rings become seven in one step, and the bands keep their past" {
  set_time_limit(5m)
  (tab, world) = (open_scene(:junction), World(:junction))
  opening = summary(tab)
  seven = "8 5 4 3 2 1 / 4 3 2 1 / 5 1 1 / 5 2 1 1 / 6 3 / 7 6 4 3 2 1 1 / 8 6 5 3 2 2 1"
  click_and_wait(tab, ["Straighten"], 400ms)
  expect runs_shown(tab) == seven and has_band(spoke_colors(tab, world))
  expect tab.texts(css(".tally, .laps")) == ["109 on the track, 91 in the tray", "Lap 0"]
  expect tab.is_visible("Play") and tab.is_disabled("Straighten")

  // The button had the focus when it was disabled.
  tab.press("z")
  expect summary(tab) == opening and text_shown(tab).contains("thrown: 1 8 /")
  expect tab.is_enabled("Straighten") and not has_band(spoke_colors(tab, world))
  tab.click("Redo")
  reload(tab)
  expect runs_shown(tab) == seven and tab.is_disabled("Straighten")
}

test "U cuts a run that lies across a switch, and the help lists it" {
  set_time_limit(5m)
  tab = open_one_ring()
  load_text(tab, "layout: 12 12 12 / thrown: 1 2 / lap: 7 / 000000000011111000000000000011000000")
  expect runs_shown(tab) == "5 2"
  tab.press("u")
  expect text_shown(tab)
    == "layout: 12 12 12 / thrown: none / lap: 7 / 000000000011 / 000000111000 / 000011000000"
  tab.click("One lap")
  expect text_shown(tab).ends_with("lap: 8 / 110000000000 / 000000000111 / 000000110000")

  tab.press("?")
  expect tab.has_text(css(".shortcuts"), "Straighten")
}

test "all of Quilt's switches are straightened at once, and one Undo throws them again" {
  set_time_limit(5m)
  tab = open_one_ring()
  numbers = boxes(1, 17).map(number => "{number}").join(" ")
  joined = "layout: Quilt / thrown: {numbers} / lap: 0 / 111{zeros(477)}"
  load_text(tab, joined)
  click_and_wait(tab, ["Straighten"], 400ms)
  expect tab.texts(css(".ledger li"))
    == ["3 3 balls in 40 boxes"] + List<Text>.filled(11, "0 balls in 40 boxes")
  tab.click("Undo")
  expect text_shown(tab) == joined
}

test "in mid-lap the lap finishes first, a second U adds no step, and the world plays on" {
  set_time_limit(5m)
  tab = open_scene(:eight)
  tab.set_frame_rate(20)
  tab.type("Speed", "0")
  tab.click("Play")
  wait(500ms)
  for _ in 0..2 { tab.press("u") }
  expect tab.texts(css(".laps")) == ["Lap 0"]
  wait(200ms)
  two: List<Text> = ["8 6 5 19 balls in 72 boxes", "4 3 2 1 10 balls in 56 boxes"]
  expect tab.texts(css(".ledger li")) == two and tab.texts(css(".laps")) == ["Lap 1"]
  wait(1s)
  expect tab.texts(css(".ledger li")) == two and tab.texts(css(".laps")) == ["Lap 2"]

  tab.click("Undo")
  wait(1200ms)
  expect runs_shown(tab) == "8 6 5 4 3 2 1" and tab.texts(css(".laps")) == ["Lap 1"]
  expect tab.is_visible("Play")
}

test "with no switch thrown, the button is disabled and U does nothing" {
  set_time_limit(5m)
  tab = open_scene(:overtaking)
  expect tab.is_disabled("Straighten")

  // An edit would finish the lap of carriers that are paused.
  for label in ["Carriers", "Play", "Pause"] {
    tab.click(label)
    wait(100ms)
  }

  tab.press("u")
  wait(200ms)
  expect tab.texts(css(".laps")) == ["Lap 0"]

  tab.type("Layout", "Rosette")
  opening = summary(tab)
  expect tab.is_disabled("Straighten")
  for label in ["Clear the track", "Undo"] { tab.click(label) }
  tab.press("u")
  wait(50ms)
  expect summary(tab) == opening
  tab.click("Redo")
  expect tab.texts(css(".tally")) == ["0 on the track, 200 in the tray"]
  tab.click("Switch 7")
  wait(50ms)
  expect tab.is_enabled("Straighten")
}

test "the other wheels are left as they were, and the signaller stays on and throws again" {
  set_time_limit(5m)
  tab = open_scene(:quilt)
  tab.click("Signaller")
  before = tab.texts(css(".ledger li"))
  expect before[4].ends_with("in 160 boxes")
  click_and_wait(tab, ["Straighten"], 400ms)
  after = tab.texts(css(".ledger li"))
  expect after[..4] + after[8..] == before[..4] + before[5..]
  expect tab.texts(css(".lengths"))[4..8] == ["7 6 2", "2", "5", "4 3 1 1"]
  expect after.all(row => row.ends_with("in 40 boxes"))
  expect tab.attribute("Signaller", "aria-pressed") == "true"

  tab.click("One lap")
  wait(400ms)
  expect tab.count(css(".ledger li")) == 11 and tab.is_enabled("Straighten")
}

test "a wheel that would be half full refuses it all, which isn't a step" {
  set_time_limit(5m)
  tab = open_one_ring()
  crowded = "layout: 12 20 20 / thrown: 1 2 / lap: 0 / {ones(6)}{zeros(46)}"
  load_text(tab, crowded)
  for label in ["Clear the track", "Undo"] { tab.click(label) }
  click_and_wait(tab, ["Straighten"], 400ms)
  expect tab.has_text(css(".toast"), "6 balls in a ring of 12 boxes")
  tab.click("Dismiss")
  expect text_shown(tab) == crowded and tab.is_enabled("Redo")

  // Two laps take the run on to the next wheel.
  for _ in 0..2 { tab.click("One lap") }
  wait(800ms)
  click_and_wait(tab, ["Straighten"], 400ms)
  expect tab.texts(css(".ledger li"))
    == ["0 balls in 12 boxes", "6 6 balls in 20 boxes", "0 balls in 20 boxes"]
}

test "on a phone the button is in sight, and takes no room from the track or the ledger's words" {
  set_time_limit(5m)
  tab = open_scene(:junction)
  tab.resize(390, 844)
  wait(50ms)

  // That's the size that the stage had before there was a button.
  stage = tab.bounding_box(css(".stage"))
  expect stage.width >= 374.0 and stage.height >= 590.0 and fits_phone(tab, "Straighten")
  button = tab.bounding_box("Straighten")
  expect not tab.bounding_boxes(css(".stage, .ledger small")).any(box => box.overlaps(button))
  tab.tap("Straighten")
  wait(50ms)
  expect tab.count(css(".ledger li")) == 7 and tab.bounding_box(css(".stage")) == stage
}
