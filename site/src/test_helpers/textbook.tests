// Takahashi and Satsuma's way to find the runs, which uses no carrier. Take the leftmost of the
// shortest blocks, whether it's of balls or of empty boxes, and as many from the start of the block
// after it. Those are one run's balls, and the boxes where it lands in the next lap. Close up the
// line, and repeat.
import ./rings { boxes_of }

pub data Pairing { balls: List<Int>, landings: List<Int> }

pub fn pair_off(boxes: [Bool]) -> List<Pairing> {
  cut = lowest_point(boxes)
  var line = List.filled_by(boxes.size, k => (cut + k) % boxes.size), found = List<Pairing>()
  while line.find_where(box => boxes[box]) is some(first_ball) {
    line.remove_range(0, first_ball)
    (from, length) = shortest_block(line.map(box => boxes[box]))
    paired = line[from..from + 2 * length].list()
    line.remove_range(from, from + 2 * length)
    found.push(Pairing {
      balls: paired.filter(box => boxes[box]),
      landings: paired.filter(box => not boxes[box]),
    })
  }

  found
}

// Draw the ring as a path that climbs at each ball and falls at each empty box. No run lies across
// its lowest point, so the ring can be cut open there.
fn lowest_point(boxes: [Bool]) -> Int {
  var height = 0, lowest = (0, 0)
  for at, has_ball in boxes {
    height += if has_ball { 1 } else { -1 }
    lowest = min(lowest, (height, at + 1))
  }

  lowest.1
}

// Where it begins, and how long it is.
fn shortest_block(line: [Bool]) -> (Int, Int) {
  var blocks = List<(Int, Int)>()
  for at, has_ball in line {
    if at == 0 or has_ball != line[at - 1] { blocks.push((at, 0)) }
    blocks[blocks.size - 1].1 += 1
  }

  blocks.min_by(((from, length)) => (length, from)) else panic("the line has a ball")
}

expect pair_off(boxes_of("oo.oo....."))
  == [Pairing { balls: [3], landings: [2] }, Pairing { balls: [0, 1, 4], landings: [5, 6, 7] }]

expect pair_off(boxes_of("o......oo")) == [Pairing { balls: [7, 8, 0], landings: [1, 2, 3] }]
