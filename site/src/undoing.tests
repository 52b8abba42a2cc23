// Undo and Redo, on the page.
import test_tabs { css, wait }
import ./test_helpers/browser_tabs { open_one_ring, open_page, open_scene }
import ./test_helpers/panels { click_and_wait, summary }
import ./test_helpers/pixels { balls_shown, brightness, has_band, spoke_colors }
import ./test_helpers/places { boxes }
import ./test_helpers/pointing { drag_over, drag_through, lift, point_at_box, slide, touch }
import ./test_helpers/text_dialog { text_shown }
import ./test_helpers/texts { zeros }
import ./world { World }

with test_tabs

test "Undo goes back over the laps to before the latest step, and Redo comes back" {
  set_time_limit(5m)
  (tab, world) = (open_scene(:overtaking), World(:overtaking))
  tab.click("Clear the track")
  drag_over(tab, world, 10, 16)
  click_and_wait(tab, ["One lap", "One lap", "One lap"], 50ms)
  wait(1100ms)

  click_and_wait(tab, ["Undo"], 50ms)
  expect summary(tab)
    == "overtaking | 0 balls in 60 boxes | 0 on the track, 200 in the tray | Lap 0"
  click_and_wait(tab, ["Redo"], 50ms)
  expect tab.texts(css(".laps")) == ["Lap 3"] and balls_shown(tab, world) == boxes(31, 37)

  click_and_wait(tab, ["Undo", "Undo"], 50ms)
  expect summary(tab)
    == "overtaking | 7 4 2 1 14 balls in 60 boxes | 14 on the track, 186 in the tray | Lap 0"
  expect balls_shown(tab, world) == boxes(4, 9) + boxes(14, 18) + [32, 33, 40]
  expect tab.is_enabled("Redo")
  drag_over(tab, world, 50, 50)
  expect tab.is_disabled("Redo")
}

test "choosing a layout is a step, and a refusal isn't" {
  set_time_limit(5m)
  (tab, world) = (open_scene(:eight), World(:eight))
  tab.click("Clear the track")
  drag_through(tab, world, [105, 119, 76])
  click_and_wait(tab, ["Switch 1"], 50ms)
  expect tab.has_text(css(".toast"), "Refused")
  tab.type("Layout", "Quilt")

  click_and_wait(tab, ["Undo"], 50ms)
  expect summary(tab)
    == "eight | 28 28 balls in 128 boxes | 28 on the track, 172 in the tray | Lap 0"
  expect balls_shown(tab, world) == boxes(72, 76) + boxes(105, 127)
  click_and_wait(tab, ["Undo"], 50ms)
  expect summary(tab) == "eight | 0 balls in 128 boxes | 0 on the track, 200 in the tray | Lap 0"
}

test "with nothing to do, both are disabled and their keys leave the world playing" {
  set_time_limit(5m)
  tab = open_page()
  for key in ["z", "y"] { tab.press(key) }
  expect tab.is_disabled("Undo") and tab.is_disabled("Redo")
  expect tab.is_visible("Pause") and tab.texts(css(".laps")) == ["Lap 0"]

  // This Clear is still waiting for the lap to end.
  for key in ["x", "z"] { tab.press(key) }
  wait(200ms)
  expect tab.texts(css(".tally, .laps")) == ["109 on the track, 91 in the tray", "Lap 1"]

  // The keys still work after a button has been disabled with the focus on it.
  click_and_wait(tab, ["Redo"], 50ms)
  expect tab.texts(css(".tally")) == ["0 on the track, 200 in the tray"] and tab.is_disabled("Redo")
  tab.press("z")
  expect tab.texts(css(".tally")) == ["109 on the track, 91 in the tray"]

  tab.press("?")
  expect tab.has_text(css(".shortcuts"), "Undo") and tab.has_text(css(".shortcuts"), "Redo")
}

test "both pause the world, and Redo returns to the end of the lap that was under way" {
  set_time_limit(5m)
  tab = open_scene(:overtaking)
  tab.set_frame_rate(20)
  tab.type("Speed", "0")
  opening = summary(tab)
  tab.click("Play")
  wait(500ms)
  tab.click("Scatter new runs")
  wait(1600ms)
  scattered = tab.texts(css(".run"))
  expect tab.texts(css(".laps")) == ["Lap 2"] and scattered != ["7", "4", "2", "1"]

  for _ in 0..2 {
    tab.click("Undo")
    wait(500ms)
    expect summary(tab) == opening.replace("Lap 0", "Lap 1")
    tab.click("Play")
    wait(1200ms)
    tab.click("Redo")
    wait(500ms)
    expect tab.texts(css(".run")) == scattered and tab.texts(css(".laps")) == ["Lap 3"]
    expect tab.is_visible("Play")
  }
}

test "the signaller's throws aren't steps, and Undo puts them back too" {
  set_time_limit(5m)
  tab = open_scene(:eight)
  opening = summary(tab)
  click_and_wait(tab, ["Clear the track", "Signaller", "One lap"], 50ms)
  wait(400ms)
  expect tab.attribute("Switch 1", "aria-pressed") == "false"
  click_and_wait(tab, ["Undo"], 50ms)
  expect summary(tab) == opening and tab.attribute("Switch 1", "aria-pressed") == "true"
  click_and_wait(tab, ["Redo"], 50ms)
  expect tab.attribute("Switch 1", "aria-pressed") == "false"
}

test "a finger's drag is one step, and Undo ends one that's under way" {
  set_time_limit(5m)
  (tab, world) = (open_scene(:overtaking), World(:overtaking))
  click_and_wait(tab, ["Clear the track"], 50ms)
  touch(tab, world, world.middle_of(10))
  slide(tab, world, world.middle_of(14))
  expect tab.texts(css(".run")) == ["5"]
  tab.press("z")
  slide(tab, world, world.middle_of(18))
  lift(tab)
  expect tab.count(css(".run")) == 0
  click_and_wait(tab, ["Redo"], 50ms)
  expect tab.texts(css(".run")) == ["5"]
}

test "a step in the middle of a drag divides it in two" {
  set_time_limit(5m)
  (tab, world) = (open_one_ring(), World(:overtaking))
  tab.click("Clear the track")
  point_at_box(tab, world, 10)
  tab.pointer_down()
  point_at_box(tab, world, 14)
  tab.press("x")
  point_at_box(tab, world, 17)
  tab.pointer_up()
  expect text_shown(tab).ends_with(" / {zeros(15)}111{zeros(42)}")

  for lengths in ["", "5", "", "7 4 2 1"] {
    tab.click("Undo")
    expect tab.texts(css(".run")).join(" ") == lengths
  }

  expect tab.is_disabled("Undo")
}

test "a smaller layout comes back whole, without the brush that was on the larger one" {
  set_time_limit(5m)
  tab = open_scene(:overtaking)
  opening = summary(tab)
  tab.type("Layout", "Rosette")
  wait(50ms)
  point_at_box(tab, World(:rosette), 400)
  tab.scroll_by(css("canvas"), 0.0, -200.0)
  expect tab.is_visible("Show all")
  for key in ["z", "k"] { tab.press(key) }
  wait(50ms)
  expect summary(tab) == opening and not tab.is_visible("Show all")
}

test "the bands show no lap that was undone" {
  set_time_limit(5m)
  (tab, world) = (open_scene(:overtaking), World(:overtaking))
  click_and_wait(tab, ["Clear the track"], 50ms)
  drag_over(tab, world, 0, 11)

  // These laps go right round the paper, so they lie where those before lap 0 belong.
  tab.type("Speed", "16")
  tab.set_frame_rate(10)
  tab.click("Play")
  wait(5500ms)
  tab.set_frame_rate(60)
  wait(200ms)
  expect has_band(spoke_colors(tab, world))
  tab.click("Undo")
  expect spoke_colors(tab, world).all(color => brightness(color) < 70)
}
