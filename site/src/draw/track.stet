// The track: a dark bed between two rails, with a dot for each box.
import ../focus { Focus }
import ../palette
import ../world { World }
import ./strokes { Stroke, dot }

pub const half_width: F32 = 0.62
const rail_width: F32 = 0.075

// The rails are what shows of a wider stroke under the bed, so tracks merge cleanly where they
// cross.
pub fn strokes_of(world: World, focus: Focus) -> List<Stroke> {
  var rails = List<Stroke>(), bed = List<Stroke>(), boxes = List<Stroke>()
  for ring in world.yard.rings {
    path = world.path(ring, 0, F32(ring.cells.size))
    if ring.cells.any(cell => focus.rings.has(cell.place)) {
      strokes.add_line(edit rails, path, half_width + rail_width, palette.brass.opaque())
    } else {
      strokes.add_line(edit rails, path, half_width, palette.rail.opaque())
    }

    strokes.add_line(edit bed, path, half_width - rail_width, palette.track_bed.opaque())
    for at in 0..ring.cells.size {
      boxes.push(dot(world.point(ring, F32(at) + 0.5), 0.15, palette.empty_box.opaque()))
    }
  }

  if focus.box is some(place) {
    boxes.push(dot(world.middle_of(place), half_width + 0.1, palette.brass.opaque()))
    boxes.push(dot(world.middle_of(place), half_width - 0.05, palette.empty_box.opaque()))
  }

  rails + bed + boxes
}

// The ring that an edit would have overfilled glows red for a moment.
pub fn alarm_of(world: World) -> List<Stroke> {
  if world.alarm.strength == 0 { return [] }
  glow = palette.alarm.with_alpha(0.5 * world.alarm.strength * world.alarm.strength)
  world.alarm.places.map(place => dot(world.middle_of(place), 1.7, glow, blur: 1.7))
}
