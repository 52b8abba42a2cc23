// The mouse and fingers on the canvas. A point is on the map, and `world` has to be on the page's
// layout.
import shading { Vec2, vec2 }
import test_tabs { BrowserTab, css, wait }
import ../camera { Camera }
import ../layout { Layout }
import ../world { World }

pub fn pixel_of(tab: BrowserTab, layout: Layout, point: Vec2) -> (F64, F64) {
  stage = tab.bounding_box(css(".stage"))
  (top_left, size) = (vec2(F32(stage.x), F32(stage.y)), vec2(F32(stage.width), F32(stage.height)))
  pixel = Camera.fitting(layout, top_left, size).to_window(point)
  (F64(pixel.x), F64(pixel.y))
}

pub fn move_mouse(tab: BrowserTab, world: World, point: Vec2) {
  (x, y) = pixel_of(tab, world.layout, point)
  tab.point_at(css("canvas"), x, y)
}

pub fn point_at_box(tab: BrowserTab, world: World, place: Int) {
  move_mouse(tab, world, world.middle_of(place))
}

// Drags the pointer from the middle of one box to the middle of another.
pub fn drag_over(tab: BrowserTab, world: World, from: Int, to: Int) {
  drag_through(tab, world, [from, to])
}

pub fn drag_through(tab: BrowserTab, world: World, places: [Int]) {
  for k, place in places {
    point_at_box(tab, world, place)
    if k == 0 { tab.pointer_down() }
  }

  tab.pointer_up()
  wait(50ms)
}

pub fn touch(tab: BrowserTab, world: World, point: Vec2, finger: Int = 1) {
  (x, y) = pixel_of(tab, world.layout, point)
  tab.finger_down(css("main"), x, y, finger: finger)
  wait(50ms)
}

pub fn slide(tab: BrowserTab, world: World, point: Vec2, finger: Int = 1) {
  (x, y) = pixel_of(tab, world.layout, point)
  tab.finger_move(css("main"), x, y, finger: finger)
  wait(50ms)
}

pub fn lift(tab: BrowserTab, finger: Int = 1) {
  tab.finger_up(finger: finger)
  wait(50ms)
}
