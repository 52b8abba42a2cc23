// Which part of the map the window shows.
import page
import shading { vec2 }
import ./camera { Camera }
import ./layout { Layout }

pub var camera = Camera {}

// Called before each frame, since the window or the layout may have changed.
pub fn fit(layout: Layout) {
  stage = page.rect(".stage") else return
  (top_left, size) = (vec2(F32(stage.x), F32(stage.y)), vec2(F32(stage.width), F32(stage.height)))
  fitted = Camera.fitting(layout, top_left, size)
  if fitted != @camera { @camera = fitted }
}
