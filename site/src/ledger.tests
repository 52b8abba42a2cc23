import shading
import test_tabs { css, wait }
import ./looking { brightness, color_at, draw_frame, open_scene }
import ./scenes { Scene }

with test_tabs

test "the ledger lists each ring's runs, and they stay the same as it runs" {
  set_time_limit(5m)
  tab = open_scene(:junction)
  expect tab.texts(css(".ledger small")) == [
    "23 balls in 80 boxes",
    "10 balls in 40 boxes",
    "34 balls in 120 boxes",
    "9 balls in 40 boxes",
    "33 balls in 120 boxes",
  ]
  expect tab.texts(css(".tally")) == ["109 on the track, 91 in the tray"]

  tab.type("Layout", "One ring")
  tab.type("Speed", "16")
  tab.set_frame_rate(15)
  tab.click("Play")
  for _ in 0..10 {
    expect tab.texts(css(".run")) == ["7", "4", "2", "1"]
    wait(200ms)
  }
}

test "pointing at a row lights its ring's rails, and no other's" {
  set_time_limit(5m)
  tab = open_scene(:junction)
  tab.hover(css(".ledger li", showing: "23 balls"))
  draw_frame(tab)
  layout = Scene.junction.layout()
  rail_lights = [0, 1].map(k => {
    wheel = layout.wheels[k]
    color_at(tab, layout, wheel.center + shading.vec2(0, wheel.radius + 0.62)).r
  })

  expect rail_lights[0] > 200 and rail_lights[1] < 160
}
