// The quantities that a lap conserves. Nothing here runs: it's the mathematics behind the claim
// that a ring keeps its run lengths.
//
// Imagine a carrier with only so many seats, which leaves a ball where it is when it's full. The
// number of balls that board it in one lap is the ring's energy for that many seats. A run gives it
// one ball for each seat, or all of its balls if it's shorter, so the energies fix the run lengths.
import ./carrier { count_balls, is_under_half, left_behind, load_after }

// How many balls that carrier holds after these boxes, if it came to them holding `start`.
pub spec fn riders(seats: Int, start: Int, boxes: [Bool]) -> Int {
  claim if 0 <= start <= seats { 0 <= result <= seats }

  has_ball = boxes.last() else return start
  load = riders(seats, start, boxes[..boxes.size - 1])
  if has_ball { min(load + 1, seats) } else { max(load - 1, 0) }
}

// How many balls board it on the way.
pub spec fn boardings(seats: Int, start: Int, boxes: [Bool]) -> Int {
  has_ball = boxes.last() else return 0
  earlier = boxes[..boxes.size - 1]
  boardings(seats, start, earlier) + Int(has_ball and riders(seats, start, earlier) < seats)
}

// Like the real carrier, this one gets its first load from a practice lap.
pub spec fn energy(seats: Int, boxes: [Bool]) -> Int {
  boardings(seats, riders(seats, 0, boxes), boxes)
}

// ## A lap keeps every energy

// Send one small carrier round just ahead of the real one, and another just behind it. A ball
// boards the one behind at exactly the boxes where the one ahead drops a ball, and the one ahead
// drops as many as it picks up.
pub proof fn lap_keeps_energy(seats: Int, boxes: [Bool], after: [Bool]) {
  require seats >= 0, is_under_half(boxes), is_under_half(after)
  require after == left_behind(load_after(0, boxes), boxes)
  claim energy(seats, after) == energy(seats, boxes)

  (load, ahead) = (load_after(0, boxes), riders(seats, 0, boxes))
  carrier.ends_as_it_began(boxes)
  has_one_steady_load(seats, ahead, boxes)

  // The load of the one behind is found from the other two.
  behind = if ahead < load { seats - ahead } else { 0 }
  stay_in_step(seats, load, ahead, behind, boxes)

  // It ends the lap with that load too, so it's the one that its own practice lap would find.
  has_one_steady_load(seats, behind, after)
  stay_in_step(seats, load, ahead, riders(seats, 0, after), boxes)
}

spec fn are_in_step(seats: Int, load: Int, ahead: Int, behind: Int) -> Bool {
  0 <= ahead <= load and 0 <= behind <= seats - ahead and (ahead == load or ahead + behind == seats)
}

proof fn stay_in_step(seats: Int, load: Int, ahead: Int, behind: Int, boxes: [Bool]) {
  require are_in_step(seats, load, ahead, behind)
  claim are_in_step(
    seats,
    load_after(load, boxes),
    riders(seats, ahead, boxes),
    riders(seats, behind, left_behind(load, boxes)),
  )
  claim boardings(seats, behind, left_behind(load, boxes))
    == boardings(seats, ahead, boxes) + ahead - riders(seats, ahead, boxes)

  if boxes.size > 0 {
    earlier = boxes[..boxes.size - 1]
    stay_in_step(seats, load, ahead, behind, earlier)
  }
}

// The practice lap finds the only load with which a lap ends as it began.
proof fn has_one_steady_load(seats: Int, start: Int, boxes: [Bool]) {
  require 0 <= start <= seats, is_under_half(boxes)
  claim (riders(seats, start, boxes) == start) == (start == riders(seats, 0, boxes))

  catches_up(seats, start, boxes)
}

proof fn catches_up(seats: Int, start: Int, boxes: [Bool]) {
  require 0 <= start <= seats
  claim riders(seats, 0, boxes) <= riders(seats, start, boxes)
  claim riders(seats, start, boxes)
    <= max(riders(seats, 0, boxes), start + 2 * count_balls(boxes) - boxes.size)

  if boxes.size > 0 { catches_up(seats, start, boxes[..boxes.size - 1]) }
}

pub proof fn holds_less(seats: Int, start: Int, load: Int, boxes: [Bool]) {
  require start <= load
  claim riders(seats, start, boxes) <= load_after(load, boxes) or seats < 0

  if boxes.size > 0 { holds_less(seats, start, load, boxes[..boxes.size - 1]) }
}

// ## Cutting a ring open

// Where the real carrier is empty, so is every smaller one. So a ring that's cut open there can be
// read as a line, by carriers that start with nothing.
pub proof fn can_cut_open(seats: Int, boxes: [Bool], cut: Int) {
  require seats >= 0, is_under_half(boxes), 0 <= cut <= boxes.size
  require load_after(load_after(0, boxes), boxes[..cut]) == 0
  claim energy(seats, boxes) == boardings(seats, 0, boxes[cut..] + boxes[..cut])

  start = riders(seats, 0, boxes)
  holds_less(seats, start, load_after(0, boxes), boxes[..cut])
  has_one_steady_load(seats, start, boxes)
  goes_on(seats, start, boxes[..cut], boxes[cut..])
  goes_on(seats, 0, boxes[cut..], boxes[..cut])
}

pub proof fn goes_on(seats: Int, start: Int, first: [Bool], second: [Bool]) {
  claim riders(seats, start, first + second) == riders(seats, riders(seats, start, first), second)
  claim boardings(seats, start, first + second)
    == boardings(seats, start, first) + boardings(seats, riders(seats, start, first), second)

  if second.size > 0 { goes_on(seats, start, first, second[..second.size - 1]) }
}

// ## Energies fix the lengths

// The energy of a ring whose runs have these lengths.
pub spec fn energy_of_lengths(seats: Int, lengths: [Int]) -> Int {
  lengths.sum(length => min(length, seats))
}

pub spec fn is_longest_first(lengths: [Int]) -> Bool {
  (every length in lengths { length >= 1 }) and every later in 0..lengths.size {
    every earlier in 0..later { lengths[earlier] >= lengths[later] }
  }
}

// The last seat that adds to the energy tells how long the longest run is. Take that run away from
// both lists, and go on with the rest.
pub proof fn energies_fix_lengths(a: [Int], b: [Int], most: Int) {
  require is_longest_first(a), is_longest_first(b), most >= 1
  require every length in a { length <= most }, every length in b { length <= most }
  require every seats in 0..=most { energy_of_lengths(seats, a) == energy_of_lengths(seats, b) }
  claim a == b

  longest = max(a.first() else 0, b.first() else 0)
  if longest > 0 {
    seat_adds(longest, a)
    seat_adds(longest, b)
    energies_fix_lengths(a[1..], b[1..], most)
  }
}

proof fn seat_adds(seat: Int, lengths: [Int]) {
  claim energy_of_lengths(seat, lengths) - energy_of_lengths(seat - 1, lengths)
    == lengths.count(length => length >= seat)
}
