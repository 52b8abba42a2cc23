// Which part of the map the window shows.
import page
import shading { Vec2, vec2 }
import extra/gestures { Motion, Placement }
import ./camera { Camera }
import ./layout { Layout }

const least_zoom = 0.5
const most_zoom = 8.0

// A track too large for that zooms on, until a box is this many pixels long.
const least_closest_box = 24.0

pub var camera = Camera {}

// How the person has moved and zoomed the view, after it was fitted to the stage.
var placement = Placement {}

// A box's length in pixels, before any zoom.
var fitted_scale = least_closest_box

pub live is_moved = @placement != Placement {}

pub fn follow(motion: Motion) {
  @placement.follow(
    motion,
    min_scale: least_zoom,
    max_scale: max(most_zoom, least_closest_box / @fitted_scale),
  )
}

// The arrows move the view, and + and - zoom it.
pub fn press(event: KeyEvent) {
  canvas = page.rect("canvas") else panic("the page always has a canvas")
  motion = gestures.key(event, canvas.width, canvas.height) else return
  event.prevent_default()
  follow(motion)
}

pub fn reset() { @placement = Placement {} }

// The top left corner and the size of the part of the window that the panels leave free.
pub fn stage() -> (Vec2, Vec2) {
  rect = page.rect(".stage") else panic("the page always has a stage")
  (vec2(F32(rect.x), F32(rect.y)), vec2(F32(rect.width), F32(rect.height)))
}

// Called before each frame, since the window or the layout may have changed.
pub fn fit(layout: Layout) {
  (top_left, size) = stage()
  fitted = Camera.fitting(layout, top_left, size)
  @fitted_scale = F64(fitted.scale)
  (shift, zoom) = (vec2(F32(@placement.x), F32(@placement.y)), F32(@placement.scale))
  moved = Camera { origin: shift + fitted.origin * zoom, scale: fitted.scale * zoom }
  if moved != @camera { @camera = moved }
}
