// Finds the runs that a ring is made of, even while they're passing through each other.
//
// Number the carrier's seats from the front. Let each ball take the first free seat, and let each
// empty box get the ball from the first seat that's taken. Then a ball in the front seat begins a
// run, and any other belongs to the run of the ball that sits just in front of it.
import ./carrier { count_balls, is_under_half, load_after }
import ./energy { boardings, energy, energy_of_lengths, is_longest_first, riders }
import ./grouping { largest_full, runs_along, with_ball }

// The boxes that hold a run's balls, from its back to its front. In a collision they have gaps.
pub type Run = List<Int>

// The runs in the order that the carrier meets them, when it sets out from `quiet_box`.
pub fn find_runs(boxes: [Bool]) -> List<Run> {
  proved require is_under_half(boxes)
  claim are_runs_of(boxes, result)
  claim are_grouped_from(quiet_box(boxes), boxes, result)

  cut = quiet_box(boxes)
  runs = runs_in_line(boxes[cut..] + boxes[..cut], cut)
  prove every seats in 0..=boxes.size { energy_of_runs(seats, runs) == energy(seats, boxes) } by {
    energy.can_cut_open(seats, boxes, cut)
  }

  runs
}

// Each ball is in exactly one run, no empty box is in any, and the lengths have the ring's
// energies.
pub spec fn are_runs_of(boxes: [Bool], runs: [Run]) -> Bool {
  (every run in runs { 1 <= run.size <= boxes.size })
    and (every run in runs {
      every box in run { 0 <= box < boxes.size }
    })
    and (every box, has_ball in boxes { times_listed(box, runs) == Int(has_ball) })
    and every seats in 0..=boxes.size { energy_of_runs(seats, runs) == energy(seats, boxes) }
}

// They're the runs of the line that's made by cutting the ring open where the carrier is empty.
pub spec fn are_grouped_from(cut: Int, boxes: [Bool], runs: [Run]) -> Bool {
  0 <= cut <= boxes.size
    and load_after(load_after(0, boxes), boxes[..cut]) == 0
    and runs == runs_along(boxes[cut..] + boxes[..cut], numbers_from(cut, boxes.size))
}

pub spec fn numbers_from(first: Int, size: Int) -> [Int] {
  range_list(first, size) + range_list(0, first)
}

pub spec fn energy_of_runs(seats: Int, runs: [Run]) -> Int { runs.sum(run => min(run.size, seats)) }

spec fn times_listed(box: Int, runs: [Run]) -> Int {
  runs.sum(run => run.count(listed => listed == box))
}

// The first box that the carrier comes to with nothing on board. No run lies across that place.
pub fn quiet_box(boxes: [Bool]) -> Int {
  proved require is_under_half(boxes)
  claim 0 <= result <= boxes.size
  claim load_after(load_after(0, boxes), boxes[..result]) == 0

  var load = carrier.load_at_start(boxes), at = 0
  spec start = load
  while load > 0 {
    invariant 0 <= at <= boxes.size and load == load_after(start, boxes[..at])

    // Most boxes are empty, so this reaches 0 before the lap is over.
    invariant load == start + 2 * count_balls(boxes[..at]) - at

    load += if boxes[at] { 1 } else { -1 }
    at += 1
  }

  at
}

// `line` is a ring that has been cut open, so that it begins with the box numbered `first_box`.
fn runs_in_line(line: [Bool], first_box: Int) -> List<Run> {
  proved require 0 <= first_box <= line.size
  claim every run in result { 1 <= run.size <= line.size }
  claim every run in result {
    every box in run { 0 <= box < line.size }
  }

  claim every at, has_ball in line {
    times_listed(wrapped(first_box + at, line.size), result) == Int(has_ball)
  }

  claim every count in 0..=line.size { energy_of_runs(count, result) == boardings(count, 0, line) }
  claim result == runs_along(line, numbers_from(first_box, line.size))

  // Each seat that's taken has the number of its ball's run.
  var seats = List<Int?>.filled(line.size, none), runs = List<Run>()
  for at, has_ball in line {
    invariant every count in 0..=line.size { taken(seats[..count]) == riders(count, 0, line[..at]) }

    // A ball boards each carrier that has at least as many seats as its run now has balls.
    invariant every count in 0..=line.size {
      energy_of_runs(count, runs) == boardings(count, 0, line[..at])
    }

    invariant every other in 0..line.size {
      times_listed(wrapped(first_box + other, line.size), runs) == Int(other < at and line[other])
    }

    invariant runs == runs_along(line[..at], numbers_from(first_box, line.size)[..at])

    if has_ball {
      // The first free seat is the one behind the largest carrier that's full.
      spec full = largest_full(line[..at])
      proof grouping.is_full_up_to_largest(full, line[..at])
      proof grouping.is_full_up_to_largest(full + 1, line[..at])
      board(edit seats, edit runs, wrapped(first_box + at, line.size))
    } else {
      alight(edit seats, runs)
    }
  }

  runs
}

fn wrapped(box: Int, size: Size) -> Int {
  if box < size { box } else { box - size }
}

spec fn taken(seats: [Int?]) -> Int { seats.count(seat => seat is not none) }

// A ball with a free seat behind it is the newest of its run, so its seat tells the run's length.
// No run that began after a ball's own has reached its seat.
spec fn are_seated(seats: [Int?], runs: [Run]) -> Bool {
  every seat in 0..seats.size {
    if seats[seat] is some(run) {
      0 <= run < runs.size
        and (if seat + 1 < seats.size and seats[seat + 1] is none { runs[run].size == seat + 1 })
        and every later in run + 1..runs.size { runs[later].size <= seat }
    }
  }
}

fn board(edit seats: List<Int?>, edit runs: List<Run>, box: Int) {
  proved require are_seated(seats, runs)
  proved require every run in runs { 1 <= run.size <= seats.size }
  claim seats.size == old seats.size and are_seated(seats, runs)
  claim every run in runs { 1 <= run.size <= seats.size }
  claim every other: Int {
    times_listed(other, runs) == times_listed(other, old runs) + Int(other == box)
  }

  claim every count in 0..=seats.size {
    taken(seats[..count]) == min(taken((old seats)[..count]) + 1, count)
  }

  claim every count in 0..=seats.size {
    energy_of_runs(count, runs)
      == energy_of_runs(count, old runs) + Int(taken((old seats)[..count]) < count)
  }

  // The run in the seat ahead is the latest one of its length.
  claim every full in 0..seats.size {
    if taken((old seats)[..full]) == full and taken((old seats)[..full + 1]) == full {
      runs == with_ball(old runs, full, box)
    }
  }

  seat = seats.find_where(seat => seat is none) else panic("there's a seat for every box")
  if seat > 0 and seats[seat - 1] is some(run) {
    runs[run].push(box)
    seats[seat] = run
  } else {
    seats[seat] = runs.size
    runs.push([box])
  }
}

fn alight(edit seats: List<Int?>, runs: [Run]) {
  proved require are_seated(seats, runs)
  claim seats.size == old seats.size and are_seated(seats, runs)
  claim every count in 0..=seats.size {
    taken(seats[..count]) == max(taken((old seats)[..count]) - 1, 0)
  }

  if seats.find_where(seat => seat is not none) is some(seat) { seats[seat] = none }
}

pub fn lengths_of(runs: [Run]) -> List<Int> {
  claim is_permutation(result, runs.map(run => Int(run.size)))
  claim if every run in runs { run.size >= 1 } { is_longest_first(result) }

  runs.map(run => Int(run.size)).sorted_by(length => -length)
}
