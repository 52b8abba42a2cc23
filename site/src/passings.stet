// The moments when one run overtakes another, which get a flash and a chime.
import ./history { History }
import ./motion { Course, Trip }

// `long` and `short` are the runs' lengths, and `time` is in laps.
pub data Passing { long: Int, short: Int, time: F64, place: Int }

// A run overtakes another when its middle passes the other's.
fn passings_on(course: Course, lap_number: Int) -> List<Passing> {
  var found = List<Passing>()
  cells = course.ring.cells
  middles = course.trips.map(trip => (middle(trip, 0), middle(trip, 1)))
  for k, short in course.trips {
    for j, long in course.trips[..k] {
      (behind, ahead) = (middles[k].0 - middles[j].0, middles[j].1 - middles[k].1)
      if behind < 0 or ahead <= 0 { continue }
      phase = behind / (behind + ahead)
      found.push(Passing {
        long: long.length(),
        short: short.length(),
        time: F64(lap_number) + F64(phase),
        place: cells[middle(short, phase).to_int_clamped() % cells.size].place,
      })
    }
  }

  found
}

fn middle(trip: Trip, phase: F32) -> F32 {
  List.filled_by(trip.length(), bead => trip.along(bead, phase)).sum() / F32(trip.length())
}

// The passings from one time up to another.
pub fn between(past: History, from: F64, to: F64) -> List<Passing> {
  past.laps
    .filter(lap => F64(lap.number + 1) > from)
    .flat_map(lap => lap.courses.flat_map(course => passings_on(course, lap.number)))
    .filter(passing => from <= passing.time < to)
}
