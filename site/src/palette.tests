import shading { vec3 }
import test_tabs { TestColor, css, wait }
import ./draw/bands { lap_width }
import ./draw/carriers
import ./draw/trains
import ./ink
import ./test_helpers/browser_tabs { open_scene }
import ./test_helpers/panels { chip_color }
import ./test_helpers/pixels { brightness, color_at, draw_frame, length_shown }
import ./test_helpers/pointing { drag_over }
import ./world { World }

fn distance(a: TestColor, b: TestColor) -> F32 {
  vec3(F32(a.r - b.r), F32(a.g - b.g), F32(a.b - b.b)).length()
}

fn is_white(color: TestColor) -> Bool { min(color.r, min(color.g, color.b)) > 200 }

test "a run of 14 isn't like a run of 2, in the ledger, on its beads or in its band"
    with test_tabs {
  set_time_limit(5m)
  (tab, world) = (open_scene(:overtaking), World(:overtaking))
  tab.click("Clear the track")
  drag_over(tab, world, 10, 23)
  drag_over(tab, world, 45, 46)
  orange = TestColor { r: 255, g: 149, b: 56 }
  expect tab.texts(css(".run")) == ["14", "2"]
  expect chip_color(tab, 2) == orange and distance(chip_color(tab, 14), orange) > 150

  draw_frame(tab)
  expect length_shown(color_at(tab, world.layout, world.middle_of(45))) == 2
  expect distance(color_at(tab, world.layout, world.middle_of(16)), orange) > 150
  expect [16, 45].map(place => is_white(color_at(tab, world.layout, world.middle_of(place) * 1.04)))
    == [true, false]

  // In the middle of the first lap, the runs lay over boxes 17 to 30, and 46 and 47.
  for _ in 0..5 { tab.click("One lap") }
  wait(2s)
  draw_frame(tab)
  spread = (4.5 * lap_width / world.layout.wheels[0].radius).exp()
  expect length_shown(color_at(tab, world.layout, world.layout.point(47, 0, []) / spread)) == 2
  for place in 21..27 {
    seen = color_at(tab, world.layout, world.middle_of(place) / spread)
    expect brightness(seen) > 110 and length_shown(seen) != 2
  }
}

fn color_of(length: Int) -> TestColor {
  hex = Int(run_hex(length))
  TestColor { r: hex >> 16, g: (hex >> 8) & 255, b: hex & 255 }
}

// The two most alike of the first twelve are 54 apart.
test "a long run's color is far from every short one's, and not near another's up to 24" {
  for long in 13..=200 {
    for short in 1..=12 { expect distance(color_of(long), color_of(short)) > 100 }
  }

  for long in 13..=24 {
    for other in 13..long { expect distance(color_of(long), color_of(other)) > 54 }
  }
}

test "just the runs of over twelve have white rims on their beads, and white bars on their bands" {
  var world = World(:overtaking)
  world.make(:clear)
  for length in 1..=29 {
    world.make(:paint(length, true))
    for bead in trains.beads_of(world) + carriers.beads_of(world) {
      expect bead.trim == if length > 12 { 1 } else { 0 }
    }

    pixels = ink.print(world.history.current(), world.layout)
    expect pixels.has(0xffffffff) == (length > 12)
    if length > 1 { expect pixels.has(run_color(length).opaque().to_bytes()) }
  }
}
