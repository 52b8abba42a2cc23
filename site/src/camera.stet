// Converts between the map, which is measured in boxes, and the window, which is measured in
// pixels.
import shading { Camera2d, Vec2, vec2 }
import ./layout { Layout }

// The room that's left round the wheels, in boxes.
const margin: F32 = 3

// The map's origin is drawn at `origin`, and a box is `scale` pixels long.
pub data Camera { origin: Vec2 = Vec2.zero(), scale: F32 = 1 }

// Shows the whole layout in the middle of a rectangle of the window.
pub fn Camera.fitting(layout: Layout, top_left: Vec2, size: Vec2) -> Camera {
  (low, high) = layout.bounds()
  scales = size.max(vec2(1, 1)) / (high - low + 2 * margin)
  scale = min(scales.x, scales.y)
  Camera { origin: top_left + size / 2 - low.mix(high, 0.5) * scale, scale }
}

pub fn Camera.to_window(self, point: Vec2) -> Vec2 { @origin + point * @scale }

pub fn Camera.to_map(self, pixel: Vec2) -> Vec2 { (pixel - @origin) / @scale }

// The part of the map that a window of this size shows.
pub fn Camera.view(self, window_size: Vec2) -> Camera2d {
  Camera2d { top_left: @to_map(Vec2.zero()), size: window_size / @scale }
}
