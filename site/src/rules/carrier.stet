// The one rule of the box-ball system. A carrier goes round a ring of boxes, picks up every ball,
// and drops one in each empty box while it has any. A box is true if it holds a ball.

pub fn count_balls(boxes: [Bool]) -> Int { boxes.count(has_ball => has_ball) }

pub fn is_under_half(boxes: [Bool]) -> Bool { count_balls(boxes) < boxes.size - count_balls(boxes) }

// What the carrier holds after passing these boxes, if it came to them holding `start`.
pub spec fn load_after(start: Int, boxes: [Bool]) -> Int {
  claim if start >= 0 { 0 <= result <= start + boxes.size }

  has_ball = boxes.last() else return start
  load = load_after(start, boxes[..boxes.size - 1])
  if has_ball { load + 1 } else { max(load - 1, 0) }
}

// What those boxes hold once it has passed.
pub spec fn left_behind(start: Int, boxes: [Bool]) -> [Bool] {
  claim result.size == boxes.size

  has_ball = boxes.last() else return []
  earlier = boxes[..boxes.size - 1]
  left_behind(start, earlier) + [not has_ball and load_after(start, earlier) > 0]
}

// A ring has no first box, so the carrier comes to box 0 with what it picked up behind it. A
// practice lap that moves nothing finds out how much that is.
pub fn load_at_start(boxes: [Bool]) -> Int {
  claim result == load_after(0, boxes)

  var load = 0
  for has_ball in boxes {
    load = if has_ball { load + 1 } else { max(load - 1, 0) }
  }

  load
}

// The ring after the carrier has been round it once.
pub fn lap(boxes: [Bool]) -> List<Bool> {
  proved require is_under_half(boxes)
  claim result == left_behind(load_after(0, boxes), boxes)
  claim count_balls(result) == count_balls(boxes)

  var load = load_at_start(boxes), after = List<Bool>()
  spec start = load
  for at, has_ball in boxes {
    invariant load == load_after(start, boxes[..at])
    invariant count_balls(after) + load == start + count_balls(boxes[..at])

    drops = not has_ball and load > 0
    after.push(drops)
    if has_ball { load += 1 }
    if drops { load -= 1 }
  }

  proof ends_as_it_began(boxes)
  after
}

// The carrier ends a lap with the load that it began with. This is why a ring has to be under half
// full: the spare boxes make it run empty somewhere, and from there on its first load is forgotten.
pub proof fn ends_as_it_began(boxes: [Bool]) {
  require is_under_half(boxes)
  claim load_after(load_after(0, boxes), boxes) == load_after(0, boxes)

  forgets_its_start(load_after(0, boxes), boxes)
}

proof fn forgets_its_start(start: Int, boxes: [Bool]) {
  require start >= 0
  claim load_after(start, boxes)
    == max(load_after(0, boxes), start + 2 * count_balls(boxes) - boxes.size)

  if boxes.size > 0 { forgets_its_start(start, boxes[..boxes.size - 1]) }
}
