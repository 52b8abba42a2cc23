// What the pointer can do on the canvas can be done with the keys alone.
import test_tabs { BrowserTab, css, wait }
import ./looking { color_at, draw_frame, length_shown, open_scene }
import ./world { World }

with test_tabs

fn press_each(tab: BrowserTab, keys: Str) {
  for key in keys.words() { tab.press(key) }
  wait(50ms)
}

test "the keys paint a run, and erase a ball" {
  set_time_limit(5m)
  (tab, world) = (open_scene(:overtaking), World(:overtaking))

  // The brush appears at box 0, and goes back to 58.
  press_each(tab, "x l j j k l k l k l k l k")
  expect tab.texts(css(".run")) == ["5"]
  press_each(tab, "e k")
  draw_frame(tab)
  expect tab.texts(css(".run")) == ["4"]
  expect [57, 58, 1, 2].map(
    place => length_shown(color_at(tab, world.layout, world.middle_of(place)))
  ) == [none, 4, 4, none]
}
