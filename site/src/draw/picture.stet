// Draws one frame, from the back to the front.
import browser
import graphics { Frame }
import shading { Camera2d }
import ../focus { Focus }
import ../palette
import ../world { World }
import ./bands { Paper }
import ./beads
import ./carriers
import ./knobs
import ./strokes { Stroke }
import ./track
import ./trains

// How the world is to be shown. `view` is the part of the map that the canvas covers.
pub data Look { view: Camera2d, focus: Focus, shows_carriers: Bool }

pub fn draw(canvas: HTMLCanvasElement, edit paper: Paper, world: World, look: Look) {
  paper.catch_up(world.layout, world.history)
  scenery = knobs.strokes_of(world) + track.strokes_of(world, look.focus)
  (vehicles, balls, flashes) = if look.shows_carriers {
    (carriers.strokes_of(world), carriers.beads_of(world), List<Stroke>())
  } else {
    (trains.couplings_of(world), trains.beads_of(world), trains.flashes_of(world))
  }

  frame = Frame.new(canvas)
  pixel_size = look.view.size.y / F32(frame.height)
  frame.render_to_screen(palette.night, (edit pass) => {
    pass.camera = look.view
    paper.draw(edit pass, world, pixel_size)
    strokes.draw(edit pass, scenery + vehicles, :alpha, pixel_size)
    strokes.draw(edit pass, flashes + track.alarm_of(world), :add, pixel_size)
    beads.draw(edit pass, balls, pixel_size)
  })
}
