// Follows each run through one lap, so that it can glide from its old boxes to its new ones.
import shading { mix }
import ./rules/energy { is_longest_first }
import ./rules/ring { Ring, boxes_in }
import ./rules/runs { Run, quiet_box }

// Where a run's balls are before a lap and after it. The positions go on past the ring's last box
// and don't wrap, so a run that gets a smaller one has really been pushed back.
pub data Trip { from: Run, to: Run }

pub fn Trip.length(self) -> Int { @from.size }

// How far round the ring the middle of one of its beads is, when `phase` of the lap has passed.
pub fn Trip.along(self, bead: Int, phase: F32) -> F32 {
  mix(F32(@from[bead]), F32(@to[bead]), phase) + 0.5
}

// What happens on one ring in one lap. The carrier sets out empty from the box at `start`, and the
// trips are longest first.
pub data Course { ring: Ring, start: Int, trips: List<Trip> }

// The place of a position that's counted as a Trip's are.
pub fn Course.place_at(self, at: Int) -> Int { @ring.cells[at % @ring.cells.size].place }

// Both lists of runs have the same lengths, and runs of one length never overtake each other. So
// once they're sorted from the same place, each run is paired with itself.
pub fn Course.of(ring: Ring) -> Course {
  claim result.ring == ring

  // Each run sets out just once, and each of the next lap's is landed on just once.
  claim is_permutation(result.trips.map(trip => rolled_up(trip.from, ring.cells.size)), ring.runs)
  claim is_permutation(
    result.trips.map(trip => rolled_up(trip.to, ring.cells.size)),
    ring.after_lap().runs,
  )

  // No run changes its length, and so its color, on the way.
  claim every trip in result.trips { trip.to.size == trip.from.size }

  // Counting from where the carrier sets out empty, two of one length land in the order that they
  // left in.
  claim result.start == quiet_box(boxes_in(ring.cells))
  claim every trip in result.trips {
    is_counted_from(result.start, ring.cells.size, trip.from)
      and is_counted_from(result.start, ring.cells.size, trip.to)
  }

  claim every a in result.trips {
    every b in result.trips {
      if a.from.size == b.from.size and front(a.from) < front(b.from) { front(a.to) <= front(b.to) }
    }
  }

  (start, size) = (quiet_box(boxes_in(ring.cells)), ring.cells.size)
  before = unrolled(ring.runs, start, size)
  next = ring.after_lap()
  after = unrolled(next.runs, start, size)
  proof are_in_one_order(before.map(run => Int(run.size)), ring.lengths)
  proof are_in_one_order(after.map(run => Int(run.size)), next.lengths)
  trips = List.filled_by(before.size, k => Trip { from: before[k], to: after[k] })
  prove trips.map(trip => rolled_up(trip.from, size)) == before.map(run => rolled_up(run, size))
  prove trips.map(trip => rolled_up(trip.to, size)) == after.map(run => rolled_up(run, size))
  Course { ring, start, trips }
}

fn unrolled(runs: [Run], start: Int, size: Int) -> List<Run> {
  proved require every run in runs {
    run.size >= 1 and every at in run { 0 <= at < size }
  }

  proved require 0 <= start <= size
  claim every run in result { is_counted_from(start, size, run) }
  claim is_permutation(result.map(run => rolled_up(run, size)), runs)
  claim is_permutation(result.map(run => Int(run.size)), runs.map(run => Int(run.size)))
  claim every later in 0..result.size {
    every earlier in 0..later {
      result[earlier].size > result[later].size
        or (result[earlier].size == result[later].size
          and front(result[earlier]) <= front(result[later]))
    }
  }

  laid_out = runs.map(run => run.map(at => if at < start { at + size } else { at }))
  spec unsorted = laid_out
  sorted = laid_out.sorted_by(run => (-Int(run.size), run[run.size - 1]))
  prove unsorted.map(run => rolled_up(run, size)) == runs
  prove unsorted.map(run => Int(run.size)) == runs.map(run => Int(run.size))
  sorted
}

spec fn rolled_up(run: [Int], size: Int) -> [Int] {
  run.map(at => if at < size { at } else { at - size })
}

spec fn is_counted_from(start: Int, size: Int, run: [Int]) -> Bool {
  every at in run { start <= at < start + size }
}

spec fn front(run: [Int]) -> Int { run.last() else 0 }

proof fn are_in_one_order(a: [Int], b: [Int]) {
  require is_permutation(a, b), is_longest_first(a), is_longest_first(b)
  claim a == b

  proof permutation_sorted(a, b, (x, y) => x > y)
}
