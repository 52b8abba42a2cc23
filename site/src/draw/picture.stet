// Draws one frame, from the back to the front.
import browser
import graphics { Frame }
import shading { Camera2d }
import ../focus { Focus }
import ../palette
import ../world { World }
import ./bands { Paper }
import ./beads
import ./knobs
import ./strokes
import ./track
import ./trains

pub fn draw(
  canvas: HTMLCanvasElement,
  edit paper: Paper,
  world: World,
  focus: Focus,
  view: Camera2d,
) {
  paper.catch_up(world.layout, world.history)
  frame = Frame.new(canvas)
  pixel_size = view.size.y / F32(frame.height)
  flat = knobs.rods_of(world)
    + knobs.strokes_of(world)
    + track.strokes_of(world, focus)
    + trains.couplings_of(world)
  frame.render_to_screen(palette.night, (edit pass) => {
    pass.camera = view
    paper.draw(edit pass, world, pixel_size)
    strokes.draw(edit pass, flat, :alpha, pixel_size)
    strokes.draw(edit pass, track.alarm_of(world), :add, pixel_size)
    beads.draw(edit pass, trains.beads_of(world), pixel_size)
  })
}
