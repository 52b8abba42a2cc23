// The eraser in mid-lap, when the beads aren't where the lap will leave them.
import shading { Vec2 }
import test_tabs { BrowserTab, css, wait }
import ./looking { balls_shown, boxes, drag_over, open_scene, pixel_of }
import ./world { World }

with test_tabs

type Hand = mouse | finger

fn put_down(tab: BrowserTab, world: World, point: Vec2, hand: Hand) {
  (x, y) = pixel_of(tab, world.layout, point)
  if hand == :finger { return tab.finger_down(css("main"), x, y) }
  tab.point_at(css("canvas"), x, y)
  tab.pointer_down()
}

// The world stands still until then, so it's paused first, and goes no further.
fn pause_and_lift(tab: BrowserTab, hand: Hand) {
  wait(150ms)
  if tab.is_visible("Pause") { tab.press("p") }
  if hand == :finger { tab.finger_up() } else { tab.pointer_up() }
  wait(150ms)
}

// One ring with balls in 10 to 16, and the eraser in hand.
fn open_run_of_seven() -> (BrowserTab, World) {
  (tab, world) = (open_scene(:overtaking), World(:overtaking))
  tab.click("Clear the track")
  drag_over(tab, world, 10, 16)
  tab.click("Erase")
  tab.type("Speed", "0")
  (tab, world)
}

test "the eraser takes the gliding bead that it's pressed on" {
  set_time_limit(5m)
  hand = each(Hand.mouse, Hand.finger)
  (tab, world) = open_run_of_seven()
  tab.click("Play")
  wait(250ms)

  // The front bead has gone a quarter of the way from box 16 to box 23.
  put_down(tab, world, world.layout.point(18, 0.25, []), hand)
  pause_and_lift(tab, hand)
  expect tab.texts(css(".laps")) == ["Lap 1"] and tab.texts(css(".run")) == ["6"]
  expect tab.texts(css(".tally")) == ["6 on the track, 194 in the tray"]
  expect balls_shown(tab, world) == boxes(17, 22)
}

test "the eraser takes a bead that's waiting for a paused carrier" {
  set_time_limit(5m)
  hand = each(Hand.mouse, Hand.finger)
  (tab, world) = open_run_of_seven()
  tab.click("Carriers")
  tab.click("Play")
  wait(500ms)
  tab.click("Pause")

  // The last ball that's picked up is the first to be dropped, in box 17.
  put_down(tab, world, world.middle_of(16), hand)
  pause_and_lift(tab, hand)
  expect tab.texts(css(".laps")) == ["Lap 1"] and tab.texts(css(".run")) == ["6"]
  tab.click("Carriers")
  expect balls_shown(tab, world) == boxes(18, 23)
}
