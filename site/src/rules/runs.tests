import random
import ../test_helpers/rings { boxes_of, every_ring, large_ring }
import ../test_helpers/textbook { pair_off }

fn runs_in(picture: Str) -> List<Run> { find_runs(boxes_of(picture)) }

expect runs_in("...") == []
expect runs_in("ooo...o....") == [[0, 1, 2], [6]]
expect runs_in("o......oo") == [[7, 8, 0]]

test "runs are told apart in the middle of a collision" {
  expect runs_in("oo.oo......") == [[0, 1, 4], [3]]
  expect runs_in("ooo..ooo.......") == [[0, 1, 2, 7], [5, 6]]
}

// The textbook's way to find the lengths. Strike out each ball that has an empty box right after
// it, along with that box, and repeat. Round n strikes out one ball of each run that has at least
// n.
fn lengths_by_striking_out(boxes: [Bool]) -> List<Int> {
  var left = boxes.list(), lengths = List<Int>()
  while left.has(true) {
    starts_pair = List.filled_by(left.size, at => left[at] and not left[(at + 1) % left.size])
    pairs = starts_pair.count(is_start => is_start)
    lengths.grow_to(pairs, 0)
    for run in 0..pairs { lengths[run] += 1 }
    var rest = List<Bool>()
    for at, has_ball in left {
      if not starts_pair[at] and not starts_pair[(at - 1).floor_mod(left.size)] {
        rest.push(has_ball)
      }
    }

    left = rest
  }

  lengths
}

test "the lengths are the textbook's, on every small ring" {
  for boxes in every_ring(each(1..=13)) {
    expect lengths_of(find_runs(boxes)) == lengths_by_striking_out(boxes)
  }
}

test "the lengths are the textbook's, on larger rings" (start: List<Bool>, turn: u8) {
  var boxes = start + List.filled(max(2 * count_balls(start) + 1 - start.size, 0), false)
  boxes.rotate_left(Int(turn) % boxes.size)
  expect lengths_of(find_runs(boxes)) == lengths_by_striking_out(boxes)
}

test "each ball is in exactly one run, on every small ring" {
  for boxes in every_ring(each(1..=12)) {
    expect find_runs(boxes).flatten().sorted()
      == List.filled_by(boxes.size, at => at).filter(at => boxes[at])
  }
}

test "the balls that share a run are the textbook's, on every small ring" {
  for boxes in every_ring(each(1..=14)) {
    expect find_runs(boxes).sorted() == pair_off(boxes).map(run => run.balls).sorted()
  }
}

test "the runs and their lengths are the textbook's, on rings as large as the page's" (seed: u32) {
  var dice = random.new(seed)
  for _ in 0..5 {
    boxes = large_ring(edit dice)
    runs = find_runs(boxes)
    expect runs.sorted() == pair_off(boxes).map(run => run.balls).sorted()
    expect lengths_of(runs) == lengths_by_striking_out(boxes)
  }
}
