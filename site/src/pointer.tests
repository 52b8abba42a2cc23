import test_tabs { BrowserTab, css, wait }
import ./test_helpers/browser_tabs { open_page, open_scene }
import ./test_helpers/pixels { color_at, draw_frame, length_shown }
import ./test_helpers/pointing { drag_over, move_mouse, point_at_box }
import ./world { World }

with test_tabs

test "a drag paints a run from the tray, and the eraser puts balls back" {
  set_time_limit(5m)
  (tab, world) = (open_scene(:overtaking), World(:overtaking))
  tab.click("Clear the track")
  drag_over(tab, world, 10, 14)
  draw_frame(tab)
  expect tab.texts(css(".run")) == ["5"]
  expect tab.texts(css(".tally")) == ["5 on the track, 195 in the tray"]
  expect length_shown(color_at(tab, world.layout, world.middle_of(12))) == 5

  // The two pairs that are left are a run of three, in the middle of passing a run of one.
  tab.click("Erase")
  drag_over(tab, world, 12, 12)
  draw_frame(tab)
  expect tab.texts(css(".run")) == ["3", "1"]
  expect [10, 11, 13, 14].map(
    place => length_shown(color_at(tab, world.layout, world.middle_of(place)))
  ) == [3, 3, 1, 3]

  // A thread holds the longer run together across the gap.
  expect length_shown(color_at(tab, world.layout, world.middle_of(12))) == 3

  point_at_box(tab, world, 30)
  draw_frame(tab)
  (brush_rim, bare_bed) = (world.layout.point(31, 0.14, []), world.layout.point(35, 0.14, []))
  expect color_at(tab, world.layout, brush_rim).r > 200
    and color_at(tab, world.layout, bare_bed).r < 40
}

test "a split that would leave a ring half full is refused, and that ring glows red" {
  set_time_limit(5m)
  (tab, world) = (open_scene(:eight), World(:eight))
  tab.click("Clear the track")
  drag_over(tab, world, 105, 119)
  drag_over(tab, world, 120, 76)
  expect tab.texts(css(".run")) == ["28"]

  tab.click("Switch 1")
  wait(50ms)
  draw_frame(tab)
  expect tab.has_text(css(".toast"), "Refused: that would leave 28 balls in a ring of 56 boxes.")
  expect tab.texts(css(".ledger small")) == ["28 balls in 128 boxes"]
  refused = color_at(tab, world.layout, world.middle_of(88))
  spared = color_at(tab, world.layout, world.middle_of(30))
  expect refused.r > 150 and refused.r > 2 * refused.b and spared.r < 100

  tab.click("Erase")
  drag_over(tab, world, 76, 76)
  tab.click("Switch 1")
  wait(50ms)
  expect tab.texts(css(".ledger small")) == ["0 balls in 72 boxes", "27 balls in 56 boxes"]
}

test "the world stands still while the brush is down" {
  set_time_limit(5m)
  (tab, world) = (open_page(), World(:junction))
  tab.set_frame_rate(15)
  point_at_box(tab, world, 20)
  tab.pointer_down()
  wait(2s)
  expect tab.texts(css(".laps")) == ["Lap 1"]
  tab.pointer_up()
  wait(1400ms)
  expect tab.texts(css(".laps")) == ["Lap 3"]
}

fn right_click_on(tab: BrowserTab, world: World, place: Int) {
  point_at_box(tab, world, place)
  tab.right_click(css("canvas"))
  wait(50ms)
}

test "Shift and the right button borrow the other tool" {
  set_time_limit(5m)
  (tab, world) = (open_scene(:overtaking), World(:overtaking))
  tab.click("Clear the track")
  drag_over(tab, world, 10, 17)
  tab.key_down("shift")
  drag_over(tab, world, 16, 19)
  tab.key_up("shift")
  expect tab.texts(css(".run")) == ["6"]
  right_click_on(tab, world, 10)
  expect tab.texts(css(".run")) == ["5"]

  tab.click("Erase")
  tab.key_down("shift")
  drag_over(tab, world, 40, 42)
  tab.key_up("shift")
  right_click_on(tab, world, 30)
  expect tab.texts(css(".run")) == ["5", "3", "1"]
}

test "painting stops when the tray is empty, and a notice says why" {
  set_time_limit(5m)
  (tab, world) = (open_scene(:rosette), World(:rosette))
  tab.click("Clear the track")

  // Seven wheels take 22 balls each, and three take 15, which leaves one in the tray.
  for number in [0, 7, 8, 9, 10, 11, 12, 1, 2, 3] {
    wheel = world.layout.wheels[number]
    drag_over(
      tab,
      world,
      wheel.first_place,
      wheel.first_place + if wheel.size == 48 { 21 } else { 14 },
    )
  }

  expect tab.texts(css(".tally")) == ["199 on the track, 1 in the tray"]
  expect tab.count(css(".toast")) == 0
  first = world.layout.wheels[4].first_place
  drag_over(tab, world, first, first + 4)
  expect tab.texts(css(".tally")) == ["200 on the track, 0 in the tray"]
  expect tab.count(css(".toast")) == 1
  expect tab.has_text(css(".toast"), "The tray is empty. Erase some balls to put them back in it.")
}

test "an eraser that leaves the track and comes back spares the balls in between" {
  set_time_limit(5m)
  (tab, world) = (open_scene(:overtaking), World(:overtaking))
  tab.click("Clear the track")
  drag_over(tab, world, 0, 25)
  tab.click("Erase")
  (first, last) = (world.middle_of(0), world.middle_of(25))
  for k, point in [first, first * 0.5, first * 0, last * 0.5, last] {
    move_mouse(tab, world, point)
    if k == 0 { tab.pointer_down() }
  }

  tab.pointer_up()
  wait(50ms)
  expect tab.texts(css(".run")) == ["24"]
}

test "a second refusal has its own notice, with its own numbers" {
  set_time_limit(5m)
  (tab, world) = (open_scene(:eight), World(:eight))
  tab.click("Clear the track")
  drag_over(tab, world, 105, 119)
  drag_over(tab, world, 120, 77)
  tab.click("Switch 1")
  wait(50ms)
  expect tab.has_text(css(".toast"), "29 balls in a ring of 56 boxes")
  tab.click("Erase")
  drag_over(tab, world, 77, 77)
  tab.click("Switch 1")
  wait(50ms)
  expect tab.has_text(css(".toast"), "28 balls in a ring of 56 boxes")
}
