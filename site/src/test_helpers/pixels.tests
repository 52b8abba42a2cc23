// Reading the picture that the GPU draws.
import shading { Vec2 }
import test_tabs { BrowserTab, TestColor, css, wait }
import ../layout { Layout }
import ../palette
import ../world { World }
import ./pointing { pixel_of }

pub fn draw_frame(tab: BrowserTab) {
  tab.set_gpu_drawing(true)
  wait(40ms)
  tab.set_gpu_drawing(false)
}

pub fn color_at(tab: BrowserTab, layout: Layout, point: Vec2) -> TestColor {
  (x, y) = pixel_of(tab, layout, point)
  tab.color_at(css("canvas"), x, y)
}

pub fn brightness(color: TestColor) -> Int { max(color.r, max(color.g, color.b)) }

// The length of run whose color this is, however it's lit, or none if it's dark or no run's color.
pub fn length_shown(color: TestColor) -> Int? {
  if brightness(color) < 110 { return none }
  seen = shading.vec3(F32(color.r), F32(color.g), F32(color.b)).normalize_or_zero()
  length = try List.filled_by(12, k => k + 1).max_by(length => likeness(seen, length))
  if likeness(seen, length) > 0.99 { length } else { none }
}

fn likeness(seen: shading.Vec3, length: Int) -> F32 {
  color = palette.run_color(length).to_srgb()
  seen.dot(shading.vec3(color.r, color.g, color.b).normalize_or_zero())
}

// The boxes that show a bead. A thread crosses empty boxes too, so it looks to one side, which is
// the one that's away from the other track at a switch.
pub fn balls_shown(tab: BrowserTab, world: World) -> List<Int> {
  draw_frame(tab)
  List.filled_by(world.layout.box_count(), place => place).filter(place => {
    middle = world.middle_of(place)
    inward = (world.layout.wheel_of(place).center - middle).normalize_or_zero()
    brightness(color_at(tab, world.layout, middle + inward * 0.3)) > 150
  })
}

// The colors along a spoke of the first wheel, from well inside it to near its track. Only bands
// light those up.
pub fn spoke_colors(tab: BrowserTab, world: World) -> List<TestColor> {
  draw_frame(tab)
  spoke = List.filled_by(20, k => world.middle_of(0) * (0.4 + F32(k) * 0.025))
  spoke.map(point => color_at(tab, world.layout, point))
}

pub fn has_band(colors: [TestColor]) -> Bool { colors.any(color => brightness(color) > 150) }
