// Each run glides along as a train of beads. Short ones are drawn last, so that they stay in sight
// while a long one passes through them.
import shading { white }
import ../palette { run_color }
import ../passings
import ../world { World }
import ./beads { Bead }
import ./strokes { Stroke }

const flash_laps = 1.0

pub fn beads_of(world: World) -> List<Bead> {
  var found = List<Bead>()
  for course in world.courses() {
    for trip in course.trips {
      (color, trim) = (run_color(trip.length()), beads.trim_for(trip.length()))
      for bead in 0..trip.length() {
        at = world.point(course.ring, trip.along(bead, world.phase))
        found.push(Bead { at, color, trim, landing: course.place_at(trip.to[bead]) })
      }
    }
  }

  found
}

// A thread runs through each train, and holds it together across the gaps of a collision.
pub fn couplings_of(world: World) -> List<Stroke> {
  var threads = List<Stroke>()
  for course in world.courses() {
    for trip in course.trips {
      (back, front) = (trip.along(0, world.phase), trip.along(trip.length() - 1, world.phase))
      color = run_color(trip.length()) * 0.7
      strokes.add_line(edit threads, world.path(course.ring, back, front), 0.13, color.opaque())
    }
  }

  threads
}

// Each overtaking makes a flash of light, which swells and fades unless an edit puts it out.
pub fn flashes_of(world: World) -> List<Stroke> {
  recent = passings.between(world.history, world.time() - flash_laps, world.time())
  recent
    .filter(passing => not world.history.is_doused_after(passing.time, passing.place))
    .map(passing => {
      age = F32((world.time() - passing.time) / flash_laps)
      color = run_color(passing.long).mix(white, 0.5).with_alpha(0.55 * (1 - age).powi(3))
      radius = 1.4 + 2 * age.sqrt()
      strokes.dot(world.middle_of(passing.place), radius, color, blur: radius)
    })
}
