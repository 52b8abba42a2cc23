// Helpers for tests that open the page on a GPU and look at its picture.
import shading { Vec2, vec2 }
import test_tabs { BrowserTab, TestColor, css, open_blank_tab, wait }
import ./camera { Camera }
import ./layout { Layout }
import ./palette
import ./scenes { Scene }
import ./world { World }

pub fn open_page() -> BrowserTab { open_at("/") }

// Drawing is slow without a real GPU, so it's only on while a test looks.
pub fn open_at(address: Str) -> BrowserTab {
  tab = open_blank_tab()
  tab.add_gpu()
  tab.resize(1000, 640)
  tab.set_gpu_drawing(false)
  tab.visit(address)
  wait(50ms)
  tab
}

// The page, at rest at the start of a scene.
pub fn open_scene(scene: Scene) -> BrowserTab {
  tab = open_page()
  tab.click("Pause")

  // Choosing the scene that's already open wouldn't take it back to its start.
  if scene == :junction { tab.type("Layout", Scene.overtaking.title()) }
  tab.type("Layout", scene.title())
  wait(50ms)
  tab
}

pub fn draw_frame(tab: BrowserTab) {
  tab.set_gpu_drawing(true)
  wait(40ms)
  tab.set_gpu_drawing(false)
}

pub fn pixel_of(tab: BrowserTab, layout: Layout, point: Vec2) -> (F64, F64) {
  stage = tab.bounding_box(css(".stage"))
  (top_left, size) = (vec2(F32(stage.x), F32(stage.y)), vec2(F32(stage.width), F32(stage.height)))
  pixel = Camera.fitting(layout, top_left, size).to_window(point)
  (F64(pixel.x), F64(pixel.y))
}

pub fn color_at(tab: BrowserTab, layout: Layout, point: Vec2) -> TestColor {
  (x, y) = pixel_of(tab, layout, point)
  tab.color_at(css("canvas"), x, y)
}

pub fn brightness(color: TestColor) -> Int { max(color.r, max(color.g, color.b)) }

// The length of run whose color this is, however it's lit, or none if it's dark or no run's color.
pub fn length_shown(color: TestColor) -> Int? {
  if brightness(color) < 110 { return none }
  seen = shading.vec3(F32(color.r), F32(color.g), F32(color.b)).normalize_or_zero()
  length = try List.filled_by(12, k => k + 1).max_by(length => likeness(seen, length))
  if likeness(seen, length) > 0.99 { length } else { none }
}

fn likeness(seen: shading.Vec3, length: Int) -> F32 {
  color = palette.run_color(length).to_srgb()
  seen.dot(shading.vec3(color.r, color.g, color.b).normalize_or_zero())
}

// Drags the pointer from the middle of one box to the middle of another.
pub fn drag_over(tab: BrowserTab, world: World, from: Int, to: Int) {
  drag_through(tab, world, [from, to])
}

pub fn drag_through(tab: BrowserTab, world: World, places: [Int]) {
  for k, place in places {
    point_at_box(tab, world, place)
    if k == 0 { tab.pointer_down() }
  }

  tab.pointer_up()
  wait(50ms)
}

pub fn point_at_box(tab: BrowserTab, world: World, place: Int) {
  (x, y) = pixel_of(tab, world.layout, world.middle_of(place))
  tab.point_at(css("canvas"), x, y)
}

// The layout, the lap, each ring's row and the tray, as the panels give them.
pub fn summary(tab: BrowserTab) -> Text {
  "{tab.value("Layout")} | {tab.texts(css(".ledger li, .tally, .laps")).join(" | ")}"
}

// The boxes that show a bead. A thread crosses empty boxes too, so it looks to one side, which is
// the one that's away from the other track at a switch.
pub fn balls_shown(tab: BrowserTab, world: World) -> List<Int> {
  draw_frame(tab)
  List.filled_by(world.layout.box_count(), place => place).filter(place => {
    middle = world.middle_of(place)
    inward = (world.layout.wheel_of(place).center - middle).normalize_or_zero()
    brightness(color_at(tab, world.layout, middle + inward * 0.3)) > 150
  })
}
