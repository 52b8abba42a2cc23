import shading
import test_tabs { BrowserTab, TestColor, css, wait }
import ./scenes { Scene }
import ./test_helpers/browser_tabs { open_one_ring, open_scene }
import ./test_helpers/panels { chip_color }
import ./test_helpers/pixels { color_at, draw_frame, length_shown }
import ./test_helpers/pointing { drag_over }
import ./test_helpers/text_dialog { load_text }
import ./test_helpers/texts { ones, zeros }
import ./world { World }

with test_tabs

test "the ledger lists each ring's runs, and they stay the same as it runs" {
  set_time_limit(5m)
  tab = open_scene(:junction)
  expect tab.texts(css(".ledger small")) == [
    "23 balls in 80 boxes",
    "10 balls in 40 boxes",
    "34 balls in 120 boxes",
    "9 balls in 40 boxes",
    "33 balls in 120 boxes",
  ]
  expect tab.texts(css(".tally")) == ["109 on the track, 91 in the tray"]

  tab.type("Layout", "One ring")
  tab.type("Speed", "16")
  tab.set_frame_rate(15)
  tab.click("Play")
  for _ in 0..10 {
    expect tab.texts(css(".run")) == ["7", "4", "2", "1"]
    wait(200ms)
  }
}

test "pointing at a row lights its ring's rails, and no other's" {
  set_time_limit(5m)
  tab = open_scene(:junction)
  tab.hover(css(".ledger li", showing: "23 balls"))
  draw_frame(tab)
  layout = Scene.junction.layout()
  rail_lights = [0, 1].map(k => {
    wheel = layout.wheels[k]
    color_at(tab, layout, wheel.center + shading.vec2(0, wheel.radius + 0.62)).r
  })

  expect rail_lights[0] > 200 and rail_lights[1] < 160
}

test "each row lists its own ring's lengths, and each number has the color of its run's beads" {
  set_time_limit(5m)
  (tab, world) = (open_scene(:junction), World(:overtaking))
  expect tab.texts(css(".ledger .lengths"))
    == ["8 5 4 3 2 1", "4 3 2 1", "8 6 5 5 3 2 2 2 1", "5 2 1 1", "7 6 6 4 3 3 2 1 1"]

  tab.type("Layout", "One ring")
  wait(50ms)
  draw_frame(tab)
  for run in world.yard.rings[0].runs {
    expect length_shown(chip_color(tab, run.size)) == run.size
    expect length_shown(color_at(tab, world.layout, world.middle_of(run[0]))) == run.size
  }

  // The deep colors begin after twelve, and only they are trimmed with white.
  tab.click("Clear the track")
  drag_over(tab, world, 0, 12)
  drag_over(tab, world, 30, 41)
  expect chip_color(tab, 13) == TestColor { r: 8, g: 122, b: 20 }
  expect chip_color(tab, 12) == TestColor { r: 134, g: 220, b: 255 }
  expect tab.texts(css(".run.long")) == ["13"]
}

test "a 25 has the same color and white rim as a 13" {
  set_time_limit(5m)
  tab = open_one_ring()
  load_text(tab, "{ones(25)}{zeros(30)}{ones(13)}{zeros(32)}")
  expect tab.texts(css(".run")) == ["25", "13"] and tab.texts(css(".run.long")) == ["25", "13"]
  for length in [25, 13] {
    expect chip_color(tab, length) == TestColor { r: 8, g: 122, b: 20 }
  }
}

// For each row, the wheels that its small map picks out. The points read "1.0,2.0 3.0,4.0".
fn wheels_on_maps(tab: BrowserTab, layout: Layout) -> List<List<Int>> {
  List.filled_by(tab.count(css(".ledger li")), row => {
    points = tab.attribute(css(".ledger li:nth-child({row + 1}) polygon"), "points") else ""
    var found = Set<Int>()
    for point in points.words() {
      [x, y] = point.split(',').list().filter_map(number => number.to_float())
        else panic("can't read {point}")
      at = shading.vec2(F32(x), F32(y))
      found.add(layout.wheels.find_where(wheel => wheel.distance(at).abs() < 0.1) else -1)
    }

    found.keys().sorted()
  })
}

test "each row's small map shows its own ring, and follows a splice or a change of layout" {
  set_time_limit(5m)
  tab = open_scene(:junction)
  expect wheels_on_maps(tab, Scene.junction.layout()) == [[0], [1], [2, 6], [3], [4, 5]]
  tab.click("Switch 8")
  wait(50ms)
  expect wheels_on_maps(tab, Scene.junction.layout()) == [[0], [1], [2, 6], [3], [4], [5]]
  tab.type("Layout", "Figure of eight")
  wait(50ms)
  expect wheels_on_maps(tab, Scene.eight.layout()) == [[0, 1]]
  expect tab.count(css(".ledger circle")) == 2
}
