import test_tabs { BrowserTab, css, wait }
import ./layout { knob_radius }
import ./test_helpers/browser_tabs { open_scene }
import ./test_helpers/pixels { color_at, draw_frame, length_shown }
import ./test_helpers/text_dialog { load_text, text_shown }
import ./test_helpers/texts { zeros }
import ./world { World }

with test_tabs

fn knobs_apart(tab: BrowserTab) -> (F64, F64) {
  (first, last) = (tab.bounding_box("Switch 1"), tab.bounding_box("Switch 8"))
  (last.x - first.x, last.y - first.y)
}

test "dragging the background moves the view and paints nothing, and the wheel zooms" {
  set_time_limit(5m)
  tab = open_scene(:junction)
  (knob, apart) = (tab.bounding_box("Switch 1"), knobs_apart(tab))
  tab.point_at(css("canvas"), 380.0, 110.0)
  tab.pointer_down()
  tab.point_at(css("canvas"), 420.0, 130.0)
  tab.pointer_up()
  wait(50ms)
  expect (tab.bounding_box("Switch 1").x - knob.x - 40.0).abs() < 1.0
  expect tab.texts(css(".tally")) == ["109 on the track, 91 in the tray"]

  tab.scroll_by(css("canvas"), 0.0, -200.0)
  wait(50ms)
  expect knobs_apart(tab).0 > apart.0 * 1.1

  tab.click("Show all")
  wait(50ms)
  expect tab.bounding_box("Switch 1") == knob
}

test "on a phone the layout stands on end, and the controls fit" {
  set_time_limit(5m)
  tab = open_scene(:junction)
  tab.resize(390, 800)
  wait(50ms)
  draw_frame(tab)
  var world = World(:junction)
  world.fit_to(vec2(390, 800))
  ring = world.yard.rings[0]
  expect knobs_apart(tab).1 > 200.0
  for run in ring.runs {
    expect length_shown(color_at(tab, world.layout, world.middle_of(ring.cells[run[0]].place)))
      == run.size
  }

  for box in tab.bounding_boxes(css(".toolbar .group")) {
    expect box.x >= 0.0 and box.x + box.width <= 390.0 and box.y + box.height <= 800.0
  }

  // They take two rows, or one if it's held sideways.
  expect tab.bounding_box(css(".toolbar")).height < 100.0
  tab.resize(800, 390)
  expect tab.bounding_box(css(".toolbar")).height < 50.0
}

test "on a small phone, the largest row zooms until the boxes beside its knob can be pressed" {
  set_time_limit(5m)
  tab = open_scene(:overtaking)
  tab.resize(568, 320)
  load_text(tab, "{zeros(12)} / {zeros(588)}")
  for _ in 0..30 { tab.scroll_by("Switch 1", 0.0, -300.0) }
  wait(50ms)
  knob = tab.bounding_box("Switch 1")
  expect (knob.width - least_closest_box * F64(knob_radius) * 3.0).abs() < 1.0

  world = World(:own([12, 588]))
  for place in [2, 12 + 294 + 2] {
    offset = (world.middle_of(place) - world.layout.switches[0].knob()) * F32(least_closest_box)
    tab.point_at(
      css("main"),
      knob.x + knob.width / 2.0 + F64(offset.x),
      knob.y + knob.height / 2.0 + F64(offset.y),
    )
    tab.pointer_down()
    tab.pointer_up()
  }

  expect text_shown(tab).ends_with("none / lap: 0 / 001{zeros(9)} / {zeros(296)}1{zeros(291)}")
}
