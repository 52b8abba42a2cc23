// The close-up of a lap, which shows each ring's carrier at work in place of the gliding trains.
import shading { Vec2, mix, white }
import ../palette { run_color }
import ../rides { carrier_along, rides_of }
import ../rules/ring { Ring }
import ../world { World }
import ./beads { Bead, trim_for }
import ./strokes { Stroke, dot }

pub fn beads_of(world: World) -> List<Bead> {
  var found = List<Bead>()
  for course in world.courses() {
    (rides, carrier) = (rides_of(course), carrier_along(course, world.phase))
    for ride in rides {
      progress = ride.progress(carrier)
      found.push(Bead {
        at: beside(world, course.ring, ride.along(carrier), ride.height(rides, carrier)),
        color: run_color(ride.length_before).mix(run_color(ride.length_after), progress),
        trim: mix(trim_for(ride.length_before), trim_for(ride.length_after), progress),
        landing: course.place_at(ride.to),
      })
    }
  }

  found
}

// Each carrier is a white cart with a mast for its stack. A shadow sets the stack off from the
// bands.
pub fn strokes_of(world: World) -> List<Stroke> {
  var all = List<Stroke>()
  for course in world.courses() {
    (rides, carrier) = (rides_of(course), carrier_along(course, world.phase))
    height = rides.map(ride => ride.height(rides, carrier)).max() else 0
    (base, top) = (world.point(course.ring, carrier), beside(world, course.ring, carrier, height))
    all.push(Stroke {
      from: base,
      to: top,
      radius: 1.2,
      color: palette.night.with_alpha(0.95),
      blur: 0.6,
    })

    all.push(Stroke { from: base, to: top, radius: 0.08, color: white.opaque() })
    strokes.add_line(
      edit all,
      world.path(course.ring, carrier - 0.35, carrier + 0.35),
      0.6,
      white.opaque(),
    )
    all.push(dot(base, 0.3, palette.track_bed.opaque()))
  }

  all
}

// A point that's `height` balls in from the track, toward the center of its wheel.
pub fn beside(world: World, ring: Ring, along: F32, height: F32) -> Vec2 {
  heading = (world.point(ring, along + 0.5) - world.point(ring, along - 0.5)).normalize_or_zero()
  inward = heading.perpendicular() * turn_near(world, ring, along)
  world.point(ring, along) + inward * (height * 2 * beads.radius)
}

// Which way the track turns, averaged over four boxes, so that a stack swings over smoothly as it
// crosses to another wheel.
fn turn_near(world: World, ring: Ring, along: F32) -> F32 {
  here = along.floor().to_int_clamped()
  var turn: F32 = 0
  for at in here - 2..=here + 2 {
    overlap = min(F32(at) + 1, along + 2) - max(F32(at), along - 2)
    turn += world.layout.wheel_of(ring.cells[at.floor_mod(ring.cells.size)].place).turn * overlap
      / 4
  }

  turn
}
