// One closed loop of track, with the runs that are hidden in it.
import ./carrier { count_balls, is_under_half, left_behind, load_after }
import ./cuts { ends_empty, opened_at }
import ./energy { energy_of_lengths, is_longest_first }
import ./runs { Run, are_grouped_from, are_runs_of, energy_of_runs, find_runs, lengths_of }

// A box keeps its `place` on the map, whichever ring it's spliced into.
pub data Cell { place: Int, has_ball: Bool }

pub fn boxes_in(cells: [Cell]) -> List<Bool> {
  claim count_balls(result) == balls_in(cells)

  cells.map(cell => cell.has_ball)
}

pub fn balls_in(cells: [Cell]) -> Int { cells.count(cell => cell.has_ball) }

pub fn can_be_ring(cells: [Cell]) -> Bool {
  claim result == (2 * cells.count(cell => cell.has_ball) < cells.size)

  balls_in(cells) < cells.size - balls_in(cells)
}

// The cells are in the order that the carrier visits them, and the lengths are longest first.
pub type Ring {
  pub readonly cells: List<Cell>,
  pub readonly runs: List<Run>,
  pub readonly lengths: List<Int>,
}
  // No ring is ever half full.
  claim 2 * balls_in(@cells) < @cells.size
  // The runs are never out of date, they have the right balls, and the lengths are theirs.
  claim are_runs_of(boxes_in(@cells), @runs)
  claim any cut in 0..=@cells.size { are_grouped_from(cut, boxes_in(@cells), @runs) }
  claim is_permutation(@lengths, @runs.map(run => Int(run.size))) and is_longest_first(@lengths)

pub fn Ring.new(take cells: List<Cell>) -> Ring {
  proved require can_be_ring(cells)
  claim result.cells == cells

  runs = find_runs(boxes_in(cells))
  Ring { cells, lengths: lengths_of(runs), runs }
}

// A ring is known by this, since a splice renumbers the others.
pub fn Ring.lowest_place(self) -> Int {
  @cells.map(cell => cell.place).min() else panic("a ring has at least one box")
}

// The position of the box that has the lowest place.
pub fn Ring.first_box(self) -> Size {
  claim result < @cells.size and every cell in @cells { @cells[result].place <= cell.place }

  lowest = @lowest_place()
  @cells.find_where(cell => cell.place == lowest) else panic("some box has the lowest place")
}

pub fn Ring.from_first_box(self) -> List<Cell> {
  claim result == opened_at(@cells, @first_box())
  claim result.size == @cells.size and balls_in(result) == balls_in(@cells)

  first = @first_box()
  @cells[first..] + @cells[..first]
}

// How many balls the carrier has on board as it comes to a box.
pub fn Ring.load_at(self, at: Size) -> Int {
  require at < @cells.size
  claim (result == 0) == ends_empty(opened_at(@cells, at))

  carrier.load_at_start(boxes_in(@cells[at..] + @cells[..at]))
}

// The ring after one lap of the carrier. Its runs are found afresh, from its boxes alone.
pub fn Ring.after_lap(self) -> Ring {
  claim result.lengths == @lengths
  claim is_one_lap_on(result.cells, @cells)

  boxes = carrier.lap(boxes_in(@cells))
  cells = List.filled_by(boxes.size, at => Cell { place: @cells[at].place, has_ball: boxes[at] })
  prove boxes_in(cells) == boxes
  next = Ring(cells)
  prove every seats in 0..=boxes.size {
    energy_of_lengths(seats, next.lengths) == energy_of_lengths(seats, @lengths)
  } by {
    energy.lap_keeps_energy(seats, boxes_in(@cells), boxes)

    // The old lengths account for the whole of each energy.
    lengths_have_energy(seats, @runs, @lengths)

    // So do the new ones.
    lengths_have_energy(seats, next.runs, next.lengths)
  }

  proof energy.energies_fix_lengths(next.lengths, @lengths, boxes.size)
  next
}

// The boxes are where they were, and hold the same number of balls, as the carrier leaves them.
pub spec fn is_one_lap_on(now: [Cell], before: [Cell]) -> Bool {
  now.size == before.size
    and (every at, cell in now { cell.place == before[at].place })
    and balls_in(now) == balls_in(before)
    and boxes_in(now) == left_behind(load_after(0, boxes_in(before)), boxes_in(before))
}

proof fn lengths_have_energy(seats: Int, runs: [Run], lengths: [Int]) {
  require is_permutation(lengths, runs.map(run => Int(run.size)))
  claim energy_of_lengths(seats, lengths) == energy_of_runs(seats, runs)
}
