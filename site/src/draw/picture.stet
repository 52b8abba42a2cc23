// Draws one frame, from the back to the front.
import browser
import graphics { Frame }
import shading { Camera2d }
import ../palette
import ../world { World }
import ./beads { Bead }
import ./strokes
import ./track

pub fn draw(canvas: HTMLCanvasElement, world: World, view: Camera2d) {
  frame = Frame.new(canvas)
  pixel_size = view.size.y / F32(frame.height)
  frame.render_to_screen(palette.night, (edit pass) => {
    pass.camera = view
    strokes.draw(edit pass, track.strokes_of(world), :alpha, pixel_size)
    beads.draw(edit pass, beads_of(world), pixel_size)
  })
}

fn beads_of(world: World) -> List<Bead> {
  world.yard.rings.flat_map(ring => ring.runs.flat_map(run => run.map(at => Bead {
    at: world.point(ring, F32(at) + 0.5),
    color: palette.run_color(run.size),
  })))
}
