// Draws one frame, from the back to the front.
import browser
import gpu
import graphics { Frame }
import shading { Camera2d }
import ../focus { Focus }
import ../layout { Layout }
import ../palette
import ../world { World }
import ./bands { Paper }
import ./beads
import ./carriers
import ./knobs
import ./strokes { Stroke }
import ./track
import ./trains

// How the world is to be shown. `view` is the part of the map that the canvas covers.
pub data Look { view: Camera2d, focus: Focus, shows_carriers: Bool }

// What's kept on the GPU from one frame to the next. The scenery is thousands of strokes, so it's
// only made again when something that it was made from has changed.
pub type Picture {
  paper: Paper,
  scenery: gpu.Buffer<Stroke>,
  scenery_source: ScenerySource? = none,
}

data ScenerySource { layout: Layout, throws: List<F32>, focus: Focus }

pub fn Picture.new(layout: Layout) -> Picture {
  Picture { paper: Paper(layout), scenery: gpu.Buffer.of(List<Stroke>()) }
}

fn Picture.catch_up(edit self, world: World, focus: Focus) {
  @paper.catch_up(world.layout, world.history)
  source = ScenerySource { layout: world.layout, throws: world.throws, focus }
  if @scenery_source == source { return }
  @scenery = gpu.Buffer.of(knobs.strokes_of(world) + track.strokes_of(world, focus))
  @scenery_source = source
}

pub fn Picture.draw(edit self, canvas: HTMLCanvasElement, world: World, look: Look) {
  @catch_up(world, look.focus)
  (vehicles, balls, flashes) = if look.shows_carriers {
    (carriers.strokes_of(world), carriers.beads_of(world), List<Stroke>())
  } else {
    (trains.couplings_of(world), trains.beads_of(world), trains.flashes_of(world))
  }

  marks = track.start_marks_of(world, F32(canvas.client_height) / look.view.size.y)
  frame = Frame.new(canvas)
  pixel_size = look.view.size.y / F32(frame.height)
  frame.render_to_screen(palette.night, (edit pass) => {
    pass.camera = look.view
    @paper.draw(edit pass, world, pixel_size)
    strokes.draw(edit pass, @scenery, :alpha, pixel_size)
    strokes.draw(edit pass, gpu.Buffer.of(marks + vehicles), :alpha, pixel_size)
    strokes.draw(edit pass, gpu.Buffer.of(flashes + track.alarm_of(world)), :add, pixel_size)
    beads.draw(edit pass, balls, pixel_size)
  })
}
