// What the browser keeps from one visit to the next.
import test_tabs { BrowserTab, css, wait }
import ./looking { balls_shown, boxes, drag_over, open_scene, summary }
import ./world { World }

with test_tabs

pub fn reload(tab: BrowserTab) {
  tab.reload()
  wait(50ms)
}

test "a reload brings back the layout, the switches, the balls and the lap, still paused" {
  set_time_limit(5m)
  tab = open_scene(:eight)
  var world = World(:eight)
  world.make(:clear)
  world.make(:throw(0))
  world.animate(1)
  tab.click("Clear the track")
  tab.click("Switch 1")
  wait(400ms)
  drag_over(tab, world, 10, 14)
  for _ in 0..2 { tab.click("One lap") }
  wait(800ms)

  reload(tab)
  wait(700ms)
  expect summary(tab)
    == "eight | 5 5 balls in 72 boxes | 0 balls in 56 boxes | 5 on the track, 195 in the tray | Lap 2"
  expect tab.is_visible("Play") and balls_shown(tab, world) == boxes(20, 24)
}
