// Follows each run through one lap, so that it can glide from its old boxes to its new ones.
import shading { mix }
import ./rules/ring { Ring, boxes_in }
import ./rules/runs { Run, quiet_box }

// Where a run's balls are before a lap and after it. The positions go on past the ring's last box
// and don't wrap, so a run that gets a smaller one has really been pushed back.
pub data Trip { from: Run, to: Run }

pub fn Trip.length(self) -> Int { @from.size }

// How far round the ring the middle of one of its beads is, when `phase` of the lap has passed.
pub fn Trip.along(self, bead: Int, phase: F32) -> F32 {
  mix(F32(@from[bead]), F32(@to[bead]), phase) + 0.5
}

// What happens on one ring in one lap. The carrier sets out empty from the box at `start`, and the
// trips are longest first.
pub data Course { ring: Ring, start: Int, trips: List<Trip> }

// Both lists of runs have the same lengths, and runs of one length never overtake each other. So
// once they're sorted from the same place, each run is paired with itself.
pub fn Course.of(ring: Ring) -> Course {
  (start, size) = (quiet_box(boxes_in(ring.cells)), ring.cells.size)
  before = unrolled(ring.runs, start, size)
  after = unrolled(ring.after_lap().runs, start, size)
  Course {
    ring,
    start,
    trips: List.filled_by(before.size, k => Trip { from: before[k], to: after[k] }),
  }
}

fn unrolled(runs: [Run], start: Int, size: Int) -> List<Run> {
  runs
    .map(run => run.map(at => if at < start { at + size } else { at }))
    .sorted_by(run => (-Int(run.size), run[run.size - 1]))
}
