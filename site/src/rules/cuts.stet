// A track can be cut wherever the carrier passes empty, and its pieces put together in any other
// way, and every run stays whole. Nothing here runs.
import ./carrier { load_after }
import ./energy { riders }
import ./grouping { largest_full, runs_along }
import ./ring { Cell, Ring }
import ./runs { are_grouped_from, numbers_from }

// A ring's runs, with each ball known by its place on the map, which a splice doesn't change.
pub spec fn placed_runs(ring: Ring) -> [[Int]] { renamed(ring.runs, places_of(ring.cells)) }

// The line that's made by cutting a ring open just before a box.
pub spec fn opened_at(cells: [Cell], cut: Int) -> [Cell] {
  require 0 <= cut <= cells.size

  cells[cut..] + cells[..cut]
}

// Whether a carrier that comes to these boxes empty leaves them empty.
pub spec fn ends_empty(cells: [Cell]) -> Bool { load_after(0, balls_of(cells)) == 0 }

spec fn balls_of(cells: [Cell]) -> [Bool] { cells.map(cell => cell.has_ball) }

spec fn places_of(cells: [Cell]) -> [Int] { cells.map(cell => cell.place) }

spec fn runs_of_line(cells: [Cell]) -> [[Int]] { runs_along(balls_of(cells), places_of(cells)) }

// ## Rings

// If one ring is two others end to end, and each was cut open where its carrier is empty, then it
// has their runs and no others.
pub proof fn runs_are_shared_out(whole: Ring, cut: Int, first: Ring, a: Int, second: Ring, b: Int) {
  require 0 <= cut <= whole.cells.size, 0 <= a <= first.cells.size, 0 <= b <= second.cells.size
  require opened_at(whole.cells, cut) == opened_at(first.cells, a) + opened_at(second.cells, b)
  require ends_empty(opened_at(first.cells, a)), ends_empty(opened_at(second.cells, b))
  claim is_permutation(placed_runs(whole), placed_runs(first) + placed_runs(second))
  claim is_permutation(whole.lengths, first.lengths + second.lengths)

  pieces_add_up(opened_at(first.cells, a), opened_at(second.cells, b))
  can_be_read_from(whole, cut)
  can_be_read_from(first, a)
  can_be_read_from(second, b)
  has_lengths_of_runs(whole)
  has_lengths_of_runs(first)
  has_lengths_of_runs(second)
}

proof fn has_lengths_of_runs(ring: Ring) {
  claim is_permutation(ring.lengths, placed_runs(ring).map(run => Int(run.size)))

  prove placed_runs(ring).map(run => Int(run.size)) == ring.runs.map(run => Int(run.size))
}

// The runs come out the same wherever a ring is cut open, so long as the carrier is empty there.
proof fn can_be_read_from(ring: Ring, cut: Int) {
  require 0 <= cut <= ring.cells.size, ends_empty(opened_at(ring.cells, cut))
  claim is_permutation(placed_runs(ring), runs_of_line(opened_at(ring.cells, cut)))

  prove every own in 0..=ring.cells.size {
    if are_grouped_from(own, balls_of(ring.cells), ring.runs) {
      is_permutation(placed_runs(ring), runs_of_line(opened_at(ring.cells, cut)))
    }
  } by {
    was_read_from(ring.cells, ring.runs, own)
    cuts_agree(ring.cells, min(own, cut), max(own, cut))
  }
}

// A ring's own runs are those of the line that `find_runs` made of it.
proof fn was_read_from(cells: [Cell], runs: [List<Int>], cut: Int) {
  require are_grouped_from(cut, balls_of(cells), runs)
  claim ends_empty(opened_at(cells, cut))
  claim renamed(runs, places_of(cells)) == runs_of_line(opened_at(cells, cut))

  boxes = balls_of(cells)
  prove balls_of(opened_at(cells, cut)) == boxes[cut..] + boxes[..cut]
  prove numbers_from(cut, cells.size).map(name => places_of(cells).get(name) else 0)
    == places_of(opened_at(cells, cut))
  names_are_ignored(boxes[cut..] + boxes[..cut], numbers_from(cut, cells.size), places_of(cells))
  load_goes_on(0, boxes[cut..], boxes[..cut])
  load_goes_on(0, boxes[..cut], boxes[cut..])
  starts_with_less(0, load_after(0, boxes[..cut]), boxes[cut..])
  starts_with_less(load_after(0, boxes[cut..]), load_after(0, boxes), boxes[..cut])
}

proof fn cuts_agree(cells: [Cell], a: Int, b: Int) {
  require 0 <= a <= b <= cells.size
  require ends_empty(opened_at(cells, a)), ends_empty(opened_at(cells, b))
  claim is_permutation(runs_of_line(opened_at(cells, a)), runs_of_line(opened_at(cells, b)))

  (inner, outer) = (cells[a..b], cells[b..] + cells[..a])

  // The two lines are the same two pieces, in opposite orders.
  prove opened_at(cells, a) == inner + outer and opened_at(cells, b) == outer + inner
  last_piece_ends_empty(inner, outer)
  last_piece_ends_empty(outer, inner)
  pieces_add_up(inner, outer)
  pieces_add_up(outer, inner)
}

// ## Lines

pub proof fn last_piece_ends_empty(first: [Cell], second: [Cell]) {
  require ends_empty(first + second)
  claim ends_empty(second)

  load_goes_on(0, balls_of(first), balls_of(second))
  starts_with_less(0, load_after(0, balls_of(first)), balls_of(second))
}

proof fn pieces_add_up(first: [Cell], second: [Cell]) {
  require ends_empty(first), ends_empty(second)
  claim ends_empty(first + second)
  claim runs_of_line(first + second) == runs_of_line(first) + runs_of_line(second)

  load_goes_on(0, balls_of(first), balls_of(second))
  runs_go_on(balls_of(first), balls_of(second), places_of(first), places_of(second))
}

proof fn load_goes_on(start: Int, first: [Bool], second: [Bool]) {
  claim load_after(start, first + second) == load_after(load_after(start, first), second)

  if second.size > 0 { load_goes_on(start, first, second[..second.size - 1]) }
}

proof fn starts_with_less(less: Int, more: Int, boxes: [Bool]) {
  require less <= more
  claim load_after(less, boxes) <= load_after(more, boxes)

  if boxes.size > 0 { starts_with_less(less, more, boxes[..boxes.size - 1]) }
}

// Once the carrier is empty, what comes next is grouped as if it stood alone.
proof fn runs_go_on(first: [Bool], second: [Bool], first_names: [Int], second_names: [Int]) {
  require first_names.size == first.size, second_names.size == second.size
  require load_after(0, first) == 0
  claim runs_along(first + second, first_names + second_names)
    == runs_along(first, first_names) + runs_along(second, second_names)

  if second.size > 0 {
    (earlier, names) = (second[..second.size - 1], second_names[..second.size - 1])
    runs_go_on(first, earlier, first_names, names)
    forgets_quiet_start(first, earlier)
    has_run_to_join(earlier, names)
  }
}

proof fn forgets_quiet_start(first: [Bool], second: [Bool]) {
  require load_after(0, first) == 0
  claim largest_full(first + second) == largest_full(second)

  prove every seats in 0..=first.size + second.size {
    (seats <= largest_full(first + second)) == (seats <= largest_full(second))
  } by {
    // Every small carrier is empty after the first piece.
    energy.holds_less(seats, 0, 0, first)

    // So it does the second as if alone.
    energy.goes_on(seats, 0, first, second)
    grouping.is_full_up_to_largest(seats, first + second)
    grouping.is_full_up_to_largest(seats, second)
  }

  grouping.is_full_up_to_largest(0, second)
}

// So a ball never has to look back past a quiet place for its run.
proof fn has_run_to_join(line: [Bool], names: [Int]) {
  require names.size == line.size
  claim largest_full(line) == 0 or count_of_length(largest_full(line), runs_along(line, names)) > 0

  full = largest_full(line)
  grouping.is_full_up_to_largest(full, line)
  if full > 0 {
    grouping.is_full_up_to_largest(full + 1, line)

    // One more seat holds no fewer balls, and at most one more.
    grouping.more_seats_hold_more(full, full + 1, line)
    has_run_for_last_seat(full, line, names)
  }
}

spec fn count_of_length(length: Int, runs: [[Int]]) -> Int { runs.count(run => run.size == length) }

// If one more seat would be of no use just now, but one fewer would be missed, then some run has
// that many balls.
proof fn has_run_for_last_seat(seats: Int, line: [Bool], names: [Int]) {
  require names.size == line.size, seats >= 1
  claim if riders(seats - 1, 0, line) < riders(seats, 0, line)
      and riders(seats, 0, line) == riders(seats + 1, 0, line) {
    count_of_length(seats, runs_along(line, names)) > 0
  }

  if line.size > 0 {
    (earlier, earlier_names) = (line[..line.size - 1], names[..line.size - 1])
    has_run_for_last_seat(seats, earlier, earlier_names)
    if seats > 1 { has_run_for_last_seat(seats - 1, earlier, earlier_names) }
    grouping.is_full_up_to_largest(seats - 1, earlier)
    grouping.is_full_up_to_largest(seats, earlier)
  }
}

spec fn renamed(runs: [[Int]], labels: [Int]) -> [[Int]] {
  runs.map(run => run.map(name => labels.get(name) else 0))
}

// The grouping doesn't depend on what the boxes are called.
proof fn names_are_ignored(line: [Bool], names: [Int], labels: [Int]) {
  require names.size == line.size
  claim renamed(runs_along(line, names), labels)
    == runs_along(line, names.map(name => labels.get(name) else 0))

  if line.size > 0 {
    names_are_ignored(line[..line.size - 1], names[..line.size - 1], labels)
  }
}
