// Fingers on the canvas: one paints on a track, and two pinch.
import shading { Vec2 }
import test_tabs { BrowserTab, css, wait }
import ./test_helpers/browser_tabs { open_scene }
import ./test_helpers/pixels { color_at, draw_frame, length_shown }
import ./test_helpers/pointing { lift, move_mouse, slide, touch }
import ./world { World }

with test_tabs

// The figure of eight with no balls, in a window where a box is about ten pixels long.
fn open_empty_track() -> (BrowserTab, World) {
  tab = open_scene(:eight)
  tab.resize(780, 560)
  tab.click("Clear the track")
  wait(50ms)
  (tab, World(:eight))
}

fn knob_width(tab: BrowserTab) -> F64 { tab.bounding_box("Switch 1").width }

test "a finger paints and erases, and needn't be as exact as a mouse" {
  set_time_limit(5m)
  (tab, world) = open_empty_track()
  touch(tab, world, world.middle_of(10))
  slide(tab, world, world.middle_of(14))
  lift(tab)
  draw_frame(tab)
  expect tab.texts(css(".run")) == ["5"]
  expect [9, 10, 14, 15].map(
    place => length_shown(color_at(tab, world.layout, world.middle_of(place)))
  ) == [none, 5, 5, none]

  tab.click("Erase")
  beside_track = world.middle_of(14) - world.middle_of(14).normalize_or_zero() * 1.3
  move_mouse(tab, world, beside_track)
  tab.click(css("canvas"))
  wait(50ms)
  expect tab.texts(css(".run")) == ["5"]
  touch(tab, world, beside_track)
  lift(tab)
  expect tab.texts(css(".run")) == ["4"]
  expect not tab.is_visible("Show all")
}

test "a second finger neither paints nor ends a stroke that's under way" {
  set_time_limit(5m)
  (tab, world) = open_empty_track()
  touch(tab, world, world.middle_of(10))
  slide(tab, world, world.middle_of(12))
  touch(tab, world, world.middle_of(40), finger: 2)
  slide(tab, world, world.middle_of(44), finger: 2)
  lift(tab, finger: 2)
  slide(tab, world, world.middle_of(15))
  lift(tab)
  expect tab.texts(css(".run")) == ["6"]
  expect not tab.is_visible("Show all")
}

test "the world goes on after a touch is interrupted, which paints nothing" {
  set_time_limit(5m)
  (tab, world) = open_empty_track()
  touch(tab, world, world.middle_of(10))
  tab.set_frame_rate(15)
  tab.press("p")
  wait(1s)
  expect tab.texts(css(".laps")) == ["Lap 0"]
  tab.cancel_touch()
  wait(1s)
  expect tab.texts(css(".laps")) == ["Lap 1"]
  expect tab.texts(css(".tally")) == ["0 on the track, 200 in the tray"]
}

test "a pinch zooms about the fingers and paints nothing, and the brush then follows the view" {
  set_time_limit(5m)
  (tab, world) = open_empty_track()
  width = knob_width(tab)

  // The first finger stays at the wheel's center, which is the map's origin. The second is on the
  // track.
  touch(tab, world, Vec2.zero())
  touch(tab, world, world.middle_of(5), finger: 2)
  slide(tab, world, world.middle_of(5) * 1.5, finger: 2)
  lift(tab, finger: 2)
  lift(tab)
  expect (knob_width(tab) / width - 1.5).abs() < 0.03
  expect tab.texts(css(".tally")) == ["0 on the track, 200 in the tray"]
  expect tab.is_visible("Show all")

  touch(tab, world, world.middle_of(4) * 1.5)
  slide(tab, world, world.middle_of(6) * 1.5)
  lift(tab)
  tab.click("Show all")
  draw_frame(tab)
  expect tab.texts(css(".run")) == ["3"]
  expect [4, 6].map(place => length_shown(color_at(tab, world.layout, world.middle_of(place))))
    == [3, 3]
}

test "a pinch that begins on a track zooms too, and paints nothing" {
  set_time_limit(5m)
  (tab, world) = open_empty_track()
  width = knob_width(tab)
  touch(tab, world, world.middle_of(5))
  touch(tab, world, Vec2.zero(), finger: 2)
  slide(tab, world, world.middle_of(5) * 1.5)
  lift(tab)
  lift(tab, finger: 2)
  expect tab.texts(css(".tally")) == ["0 on the track, 200 in the tray"]
  expect (knob_width(tab) / width - 1.5).abs() < 0.03

  // The brush has let go of the world.
  tab.click("One lap")
  wait(500ms)
  expect tab.texts(css(".laps")) == ["Lap 1"]
}

test "pinching to look closer at a paused carrier leaves it in mid-lap" {
  set_time_limit(5m)
  (tab, world) = open_empty_track()
  tab.click("Carriers")
  tab.click("Play")
  wait(300ms)
  tab.click("Pause")
  touch(tab, world, world.middle_of(5))
  wait(50ms)
  touch(tab, world, Vec2.zero(), finger: 2)
  slide(tab, world, world.middle_of(5) * 1.5)
  lift(tab)
  lift(tab, finger: 2)
  expect tab.is_visible("Show all")
  expect tab.texts(css(".laps")) == ["Lap 0"]

  // An edit still has to finish the lap.
  touch(tab, world, world.middle_of(5) * 1.5)
  lift(tab)
  wait(50ms)
  expect tab.texts(css(".laps")) == ["Lap 1"] and tab.texts(css(".run")) == ["1"]
}

test "a pinch that begins on a knob zooms, and throws no switch" {
  set_time_limit(5m)
  (tab, world) = open_empty_track()
  (width, knob) = (knob_width(tab), world.layout.switches[0].knob())
  touch(tab, world, knob)
  touch(tab, world, Vec2.zero(), finger: 2)
  slide(tab, world, knob * -0.5, finger: 2)
  lift(tab)
  lift(tab, finger: 2)
  expect (knob_width(tab) / width - 1.5).abs() < 0.03
  expect tab.count(css(".ledger li")) == 1
}

test "a finger that wobbles onto the next box can still begin a pinch" {
  set_time_limit(5m)
  (tab, world) = open_empty_track()
  touch(tab, world, world.layout.point(5, 0.9, world.throws))
  slide(tab, world, world.layout.point(6, 0.2, world.throws))
  touch(tab, world, Vec2.zero(), finger: 2)
  slide(tab, world, world.middle_of(5) * -0.5, finger: 2)
  lift(tab)
  lift(tab, finger: 2)
  expect tab.texts(css(".tally")) == ["0 on the track, 200 in the tray"]
  expect tab.is_visible("Show all")
}

test "two unsteady fingers zoom and edit nothing, whatever each one lands on" {
  set_time_limit(15m)
  (tab, world) = open_empty_track()
  width = knob_width(tab)
  spots = [
    Vec2.zero(),
    world.layout.wheels[1].center,
    world.layout.point(20, 0.9, world.throws),
    world.layout.point(90, 0.9, world.throws),
    world.layout.switches[0].knob(),
  ]
  for first in spots {
    for second in spots.filter(spot => spot != first) {
      slipped = first + shading.vec2(-0.3, 0)
      touch(tab, world, first)
      slide(tab, world, slipped)
      touch(tab, world, second, finger: 2)
      slide(tab, world, slipped.mix(second, 1.25), finger: 2)
      lift(tab)
      lift(tab, finger: 2)
      expect tab.texts(css(".ledger small")) == ["0 balls in 128 boxes"]
      expect (knob_width(tab) / width - 1.25).abs() < 0.05
      tab.click("Show all")
      wait(50ms)
    }
  }
}

test "a tap on a knob throws its switch, even if it wobbles" {
  set_time_limit(5m)
  (tab, world) = open_empty_track()
  knob = world.layout.switches[0].knob()
  touch(tab, world, knob)
  slide(tab, world, knob + shading.vec2(0.3, 0))
  lift(tab)
  expect tab.texts(css(".ledger small")) == ["0 balls in 72 boxes", "0 balls in 56 boxes"]
}
