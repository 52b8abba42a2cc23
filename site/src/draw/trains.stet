// Each run glides along as a train of beads. Short ones are drawn last, so that they stay in sight
// while a long one passes through them.
import ../palette { run_color }
import ../world { World }
import ./beads { Bead }
import ./strokes { Stroke }

pub fn beads_of(world: World) -> List<Bead> {
  var found = List<Bead>()
  for course in world.courses() {
    for trip in course.trips {
      color = run_color(trip.length())
      for bead in 0..trip.length() {
        found.push(Bead { at: world.point(course.ring, trip.along(bead, world.phase)), color })
      }
    }
  }

  found
}

// A thread runs through each train, and holds it together across the gaps of a collision.
pub fn couplings_of(world: World) -> List<Stroke> {
  var threads = List<Stroke>()
  for course in world.courses() {
    for trip in course.trips {
      (back, front) = (trip.along(0, world.phase), trip.along(trip.length() - 1, world.phase))
      color = run_color(trip.length()) * 0.7
      strokes.add_line(edit threads, world.path(course.ring, back, front), 0.13, color.opaque())
    }
  }

  threads
}
