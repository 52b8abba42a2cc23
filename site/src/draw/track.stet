// The track: a dark bed between two rails, with a dot for each box.
import shading { Rgb, Vec2 }
import ../palette
import ../rules/ring { Ring }
import ../world { World }
import ./strokes { Stroke, dot }

pub const half_width: F32 = 0.62
const rail_width: F32 = 0.075

// Each box is drawn as this many straight pieces.
const pieces = 3

// The rails are what shows of a wider stroke under the bed, so tracks merge cleanly where they
// cross.
pub fn strokes_of(world: World) -> List<Stroke> {
  var rails = List<Stroke>(), bed = List<Stroke>(), boxes = List<Stroke>()
  for ring in world.yard.rings {
    path = path_of(world, ring)
    add_line(edit rails, path, half_width, palette.rail)
    add_line(edit bed, path, half_width - rail_width, palette.track_bed)
    for at in 0..ring.cells.size {
      boxes.push(dot(world.point(ring, F32(at) + 0.5), 0.15, palette.empty_box.opaque()))
    }
  }

  rails + bed + boxes
}

fn path_of(world: World, ring: Ring) -> List<Vec2> {
  List.filled_by(ring.cells.size * pieces + 1, k => world.point(ring, F32(k) / F32(pieces)))
}

fn add_line(edit line: List<Stroke>, path: [Vec2], radius: F32, color: Rgb) {
  for k in 1..path.size {
    line.push(Stroke { from: path[k - 1], to: path[k], radius, color: color.opaque() })
  }
}
