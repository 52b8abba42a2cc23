// Tests write a ring as a picture, with an o for a ball and a dot for an empty box.
import random { Rng }
import ../rules/ring { Cell, Ring, can_be_ring }
import ../rules/yard { Spot, Yard }

pub fn boxes_of(picture: Str) -> List<Bool> { picture.bytes.map(byte => byte == 'o') }

pub fn picture_of(boxes: [Bool]) -> Text {
  var picture = ""
  for has_ball in boxes {
    picture.add(if has_ball { "o" } else { "." })
  }

  picture
}

pub fn ring_of(picture: Str) -> Ring {
  boxes = boxes_of(picture)
  cells = List.filled_by(boxes.size, place => Cell { place, has_ball: boxes[place] })
  if not can_be_ring(cells) { panic("that ring is too full") }
  Ring(cells)
}

// A yard with a ring for each picture.
pub fn yard_of(pictures: [Str]) -> Yard {
  var yard = Yard(pictures.map(picture => Int(picture.size)))
  for number, picture in pictures {
    for at, has_ball in boxes_of(picture) { yard.paint(Spot { ring: number, at }, has_ball) }
  }

  yard
}

// Every way to fill a ring of this size so that it's under half full.
pub fn every_ring(size: Int) -> List<List<Bool>> {
  List
    .filled_by(1 << size, bits => List.filled_by(size, at => ((bits >> at) & 1) == 1))
    .filter(boxes => 2 * boxes.count(has_ball => has_ball) < size)
}

// A ring of 36 to 600 boxes, which is the most that the page allows. Half of them are as crowded as
// a ring can be, and their balls lie in anything from a fine dust to a few long blocks.
pub fn large_ring(edit dice: Rng) -> List<Bool> {
  size = dice.between(36, if dice.chance(0.5) { 80 } else { 600 })
  most = (size - 1) / 2
  balls = if dice.chance(0.5) { most } else { dice.between(1, most) }
  longest = 1 << dice.below(6)
  var blocks = blocks_of(true, balls, longest, edit dice)
  blocks.append(blocks_of(false, size - balls, longest, edit dice))
  dice.shuffle(edit blocks)
  var boxes = blocks.flatten()
  boxes.rotate_left(dice.below(size))
  boxes
}

fn blocks_of(has_ball: Bool, total: Int, longest: Int, edit dice: Rng) -> List<List<Bool>> {
  var blocks = List<List<Bool>>(), left = total
  while left > 0 {
    length = dice.between(1, min(longest, left))
    blocks.push(List.filled(length, has_ball))
    left -= length
  }

  blocks
}
