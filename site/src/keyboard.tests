// What the pointer can do on the canvas can be done with the keys alone.
import test_tabs { becomes_true, css, wait }
import ./test_helpers/browser_tabs { open_scene }
import ./test_helpers/panels { type_keys }
import ./test_helpers/pixels { color_at, draw_frame, length_shown }
import ./world { World }

with test_tabs

test "the keys paint a run, and erase a ball" {
  set_time_limit(5m)
  (tab, world) = (open_scene(:overtaking), World(:overtaking))

  // The brush appears at box 0, and goes back to 58.
  type_keys(tab, "x l j j k l k l k l k l k")
  expect tab.texts(css(".run")) == ["5"]
  type_keys(tab, "e k")
  draw_frame(tab)
  expect tab.texts(css(".run")) == ["4"]
  expect [57, 58, 1, 2].map(
    place => length_shown(color_at(tab, world.layout, world.middle_of(place)))
  ) == [none, 4, 4, none]
}

test "the keys reach each ring in the ledger's order, and pick out its row" {
  set_time_limit(5m)
  tab = open_scene(:junction)
  type_keys(tab, "x")
  for size in [80, 40, 120, 40, 120] {
    type_keys(tab, "i k")
    expect tab.texts(css(".ledger .lit small")) == ["1 ball in {size} boxes"]
  }

  expect tab.texts(css(".ledger .lengths")) == ["1", "1", "1", "1", "1"]
}

test "the keys zoom and move the view, but leave the slider its arrows" {
  set_time_limit(5m)
  tab = open_scene(:eight)
  knob = tab.bounding_box("Switch 1")
  tab.press_in("Speed", "right")
  wait(50ms)
  expect tab.value(css("input")) == "4" and tab.bounding_box("Switch 1") == knob

  tab.focus("Switch 1")
  type_keys(tab, "shift+tab left")
  expect (tab.bounding_box("Switch 1").x - knob.x - 100.0).abs() < 1.0
  type_keys(tab, "+")
  expect tab.bounding_box("Switch 1").width > knob.width * 1.1
}

test "the keys scroll the ledger to its last row" {
  set_time_limit(5m)
  tab = open_scene(:rosette)

  // Chromium would let a list that scrolls take the focus without this, but Safari wouldn't.
  expect tab.attribute(css(".ledger ul"), "tabindex") == "0"
  list = tab.bounding_box(css(".ledger ul"))
  expect not tab.bounding_box(css(".ledger li:last-child")).overlaps(list)
  tab.press_in(css(".ledger ul"), "end")
  expect becomes_true(2s, () => tab.bounding_box(css(".ledger li:last-child")).overlaps(list))
}
