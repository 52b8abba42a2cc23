// Undo and Redo, on the page.
import test_tabs { BrowserTab, css, wait }
import ./looking { balls_shown, boxes, drag_over, drag_through, open_scene, summary }
import ./world { World }

with test_tabs

fn click_each(tab: BrowserTab, labels: [Str]) {
  for label in labels { tab.click(label) }
  wait(50ms)
}

test "Undo goes back over the laps to before the latest step, and Redo comes back" {
  set_time_limit(5m)
  (tab, world) = (open_scene(:overtaking), World(:overtaking))
  tab.click("Clear the track")
  drag_over(tab, world, 10, 16)
  click_each(tab, ["One lap", "One lap", "One lap"])
  wait(1100ms)

  click_each(tab, ["Undo"])
  expect summary(tab)
    == "overtaking | 0 balls in 60 boxes | 0 on the track, 200 in the tray | Lap 0"
  click_each(tab, ["Redo"])
  expect tab.texts(css(".laps")) == ["Lap 3"] and balls_shown(tab, world) == boxes(31, 37)

  click_each(tab, ["Undo", "Undo"])
  expect summary(tab)
    == "overtaking | 7 4 2 1 14 balls in 60 boxes | 14 on the track, 186 in the tray | Lap 0"
  expect balls_shown(tab, world) == boxes(4, 9) + boxes(14, 18) + [32, 33, 40]
  expect tab.is_enabled("Redo")
  drag_over(tab, world, 50, 50)
  expect tab.is_disabled("Redo")
}

test "choosing a layout is a step, and a refusal isn't" {
  set_time_limit(5m)
  (tab, world) = (open_scene(:eight), World(:eight))
  tab.click("Clear the track")
  drag_through(tab, world, [105, 119, 76])
  click_each(tab, ["Switch 1"])
  expect tab.has_text(css(".toast"), "Refused")
  tab.type("Layout", "Quilt")

  click_each(tab, ["Undo"])
  expect summary(tab)
    == "eight | 28 28 balls in 128 boxes | 28 on the track, 172 in the tray | Lap 0"
  expect balls_shown(tab, world) == boxes(72, 76) + boxes(105, 127)
  click_each(tab, ["Undo"])
  expect summary(tab) == "eight | 0 balls in 128 boxes | 0 on the track, 200 in the tray | Lap 0"
}
