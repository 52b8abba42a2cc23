// The track: a dark bed between two rails, with a dot for each box.
import shading { Vec2 }
import ../focus { Focus }
import ../palette
import ../rules/ring { Ring }
import ../world { World }
import ./strokes { Stroke, dot }

pub const half_width: F32 = 0.62
const rail_width: F32 = 0.075
const least_mark_pixels: F32 = 8

// The rails are what shows of a wider stroke under the bed, so tracks merge cleanly where they
// cross.
pub fn strokes_of(world: World, focus: Focus) -> List<Stroke> {
  var rails = List<Stroke>(), bed = List<Stroke>(), boxes = List<Stroke>()
  for ring in world.yard.rings {
    path = world.path(ring, 0, F32(ring.cells.size))
    if ring.cells.any(cell => focus.rings.has(cell.place)) {
      strokes.add_line(edit rails, path, half_width + rail_width, palette.brass.opaque())
    } else {
      strokes.add_line(edit rails, path, half_width, palette.rail.opaque())
    }

    strokes.add_line(edit bed, path, half_width - rail_width, palette.track_bed.opaque())
    for at in 0..ring.cells.size {
      boxes.push(dot(world.point(ring, F32(at) + 0.5), 0.15, palette.empty_box.opaque()))
    }
  }

  if focus.box is some(place) {
    boxes.push(dot(world.middle_of(place), half_width + 0.1, palette.brass.opaque()))
    boxes.push(dot(world.middle_of(place), half_width - 0.05, palette.empty_box.opaque()))
  }

  rails + bed + boxes
}

// Each ring's first box has a white dot, with a bar just before it and two arrows that point the
// way. `scale` is a box's length in pixels, since on a large wheel they're enlarged to stay in
// sight.
pub fn start_marks_of(world: World, scale: F32) -> List<Stroke> {
  var marks = List<Stroke>()
  for ring in world.yard.rings {
    room = F32(world.layout.wheel_of(ring.lowest_place()).size) / 12
    size = max(min(least_mark_pixels / scale, room), 1)
    first = F32(ring.first_box())
    (start, onward) = heading_from(world, ring, first)
    bar = onward.perpendicular() * (0.52 * size)
    add_mark(edit marks, [start + bar, start - bar], size)
    for boxes in [1, 2] {
      (at, ahead) = heading_from(world, ring, first + F32(boxes) * size)
      (tip, back, aside) = (ahead * 0.25, ahead * -0.2, ahead.perpendicular() * 0.52)
      add_mark(
        edit marks,
        [back + aside, tip, back - aside].map(offset => at + offset * size),
        size,
      )
    }

    marks.push(dot(world.point(ring, first + 0.5), 0.15 * size, palette.start_mark.opaque()))
  }

  marks
}

fn add_mark(edit marks: List<Stroke>, path: [Vec2], size: F32) {
  strokes.add_line(edit marks, path, 0.09 * size, palette.start_mark.opaque())
}

// A point on a ring, and the way that the track runs on from it.
fn heading_from(world: World, ring: Ring, along: F32) -> (Vec2, Vec2) {
  at = world.point(ring, along)
  (at, (world.point(ring, along + 0.05) - at).normalize_or_zero())
}

// The ring that an edit would have overfilled glows red for a moment.
pub fn alarm_of(world: World) -> List<Stroke> {
  if world.alarm.strength == 0 { return [] }
  glow = palette.alarm.with_alpha(0.5 * world.alarm.strength * world.alarm.strength)
  world.alarm.places.map(place => dot(world.middle_of(place), 1.7, glow, blur: 1.7))
}
