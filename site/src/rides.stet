// A lap as the rule tells it: the carrier goes round, and the balls that it holds stand in a stack.
import shading { smoothstep }
import ./motion { Course }

// One ball's ride, between two positions that are counted as a Trip's are. It may belong to a
// different run when it lands, so it has a run length for each end.
pub data Ride { from: Int, to: Int, length_before: Int, length_after: Int }

// The last ball that was picked up is the first to be dropped.
pub fn rides_of(course: Course) -> List<Ride> {
  var before = Map<Int, Int>(), after = Map<Int, Int>()
  for trip in course.trips {
    for at in trip.from { before[at] = trip.length() }
    for at in trip.to { after[at] = trip.length() }
  }

  var rides = List<Ride>(), on_board = List<(Int, Int)>()
  for at in course.start..course.start + course.ring.cells.size {
    if before.get(at) is some(length) { on_board.push((at, length)) }
    if after.get(at) is some(length_after) {
      (from, length_before) = on_board.pop() else panic("a ball lands only after it's picked up")
      rides.push(Ride { from, to: at, length_before, length_after })
    }
  }

  rides
}

// How far round its ring the carrier is, when `phase` of the lap has passed.
pub fn carrier_along(course: Course, phase: F32) -> F32 {
  F32(course.start) + phase * F32(course.ring.cells.size)
}

pub fn Ride.along(self, carrier: F32) -> F32 { carrier.clamp(F32(@from) + 0.5, F32(@to) + 0.5) }

// From 0 before it's picked up to 1 once it has been dropped.
pub fn Ride.progress(self, carrier: F32) -> F32 {
  smoothstep(F32(@from) + 0.5, F32(@to) + 0.5, carrier)
}

// How many balls high it is. Each one joins the stack at the bottom, and lifts the others.
pub fn Ride.height(self, rides: [Ride], carrier: F32) -> F32 {
  if @lift(carrier) == 0 { return 0 }
  rides.sum(other => if other.from >= @from { other.lift(carrier) } else { 0 })
}

fn Ride.lift(self, carrier: F32) -> F32 {
  smoothstep(F32(@from) + 0.5, F32(@from) + 1, carrier)
    * smoothstep(F32(@to) + 0.5, F32(@to), carrier)
}
