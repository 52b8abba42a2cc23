// The track: a dark bed between two rails, with a dot for each box.
import ../palette
import ../world { World }
import ./strokes { Stroke, dot }

pub const half_width: F32 = 0.62
const rail_width: F32 = 0.075

// The rails are what shows of a wider stroke under the bed, so tracks merge cleanly where they
// cross.
pub fn strokes_of(world: World, pointed_out: Int?) -> List<Stroke> {
  var rails = List<Stroke>(), bed = List<Stroke>(), boxes = List<Stroke>()
  for ring in world.yard.rings {
    path = world.path(ring, 0, F32(ring.cells.size))
    if ring.cells.any(cell => cell.place == pointed_out) {
      strokes.add_line(edit rails, path, half_width + rail_width, palette.brass.opaque())
    } else {
      strokes.add_line(edit rails, path, half_width, palette.rail.opaque())
    }

    strokes.add_line(edit bed, path, half_width - rail_width, palette.track_bed.opaque())
    for at in 0..ring.cells.size {
      boxes.push(dot(world.point(ring, F32(at) + 0.5), 0.15, palette.empty_box.opaque()))
    }
  }

  rails + bed + boxes
}
