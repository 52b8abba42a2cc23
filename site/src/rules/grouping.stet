// Which balls go together in a run. Nothing here runs: it's the definition that runs.stet is proved
// to follow, and the mathematics behind the claim that a clear switch breaks up no run.
//
// Send carriers of every size along a line of boxes, as in energy.stet. Find the largest one that's
// full as it comes to a ball. If that has k seats, the ball joins the latest run that has k balls
// so far. If none is full, the ball begins a new run.
import ./carrier { load_after }
import ./energy { riders }

// The runs in the order that they begin. Each lists its boxes from back to front, by their `names`.
pub spec fn runs_along(line: [Bool], names: [Int]) -> [[Int]] {
  require names.size == line.size
  claim every run in result { run.size >= 1 }

  has_ball = line.last() else return []
  earlier = line[..line.size - 1]
  runs = runs_along(earlier, names[..earlier.size])
  if has_ball { with_ball(runs, largest_full(earlier), names[earlier.size]) } else { runs }
}

pub spec fn with_ball(runs: [[Int]], length: Int, name: Int) -> [[Int]] {
  latest = runs.find_last_where(run => run.size == length) else return runs + [[name]]
  runs.with_item_at(latest, runs[latest] + [name])
}

// How many seats the largest carrier has that's full after these boxes.
pub spec fn largest_full(line: [Bool]) -> Int { largest_full_up_to(load_after(0, line), line) }

spec fn largest_full_up_to(most: Int, line: [Bool]) -> Int {
  if most <= 0 { return 0 }
  if riders(most, 0, line) == most { most } else { largest_full_up_to(most - 1, line) }
}

// A carrier is full exactly if it's no larger than that one.
pub proof fn is_full_up_to_largest(seats: Int, line: [Bool]) {
  require seats >= 0
  claim 0 <= largest_full(line) <= line.size
  claim (riders(seats, 0, line) == seats) == (seats <= largest_full(line))

  // No carrier holds more than the real one, so a larger one can't be full.
  energy.holds_less(seats, 0, 0, line)
  is_full_up_to(seats, load_after(0, line), line)
}

proof fn is_full_up_to(seats: Int, most: Int, line: [Bool]) {
  require seats >= 0, most >= 0
  claim 0 <= largest_full_up_to(most, line) <= most
  claim if seats <= most {
    (riders(seats, 0, line) == seats) == (seats <= largest_full_up_to(most, line))
  }

  if seats <= most { more_seats_hold_more(seats, most, line) }
  if most > 0 { is_full_up_to(seats, most - 1, line) }
}

pub proof fn more_seats_hold_more(fewer: Int, more: Int, line: [Bool]) {
  require 0 <= fewer <= more
  claim 0 <= riders(more, 0, line) - riders(fewer, 0, line) <= more - fewer

  if line.size > 0 { more_seats_hold_more(fewer, more, line[..line.size - 1]) }
}
