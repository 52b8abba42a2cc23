// The changes that a person can make to a yard between laps.
import random
import ./layout { Layout }
import ./rules/ring { balls_in }
import ./rules/yard { Refusal, Spot, Yard }
import ./switches

const longest_scattered = 8

pub type Edit = throw(switch: Int) | paint(place: Int, has_ball: Bool) | clear | scatter(seed: Int)

pub fn apply(edit yard: Yard, layout: Layout, change: Edit) {
  match change {
    :throw(number) => switches.throw(edit yard, layout.switches[number])
    :paint(place, has_ball) => yard.paint(yard.spot_of(place), has_ball)
    :clear => clear(edit yard)
    :scatter(seed) => scatter(edit yard, seed)
  }
}

fn clear(edit yard: Yard) {
  for ring in 0..yard.rings.size {
    for at, cell in copy yard.rings[ring].cells {
      if cell.has_ball { yard.paint(Spot { ring, at }, false) }
    }
  }
}

// Replaces the balls with random runs. Each has twice its length of empty boxes ahead of it, or a
// little more, so no ring is over a third full.
fn scatter(edit yard: Yard, seed: Int) {
  clear(edit yard)
  var dice = random.new(seed)
  for ring in 0..yard.rings.size {
    size = yard.rings[ring].cells.size
    var back = 0
    while size - back >= 3 {
      length = 1 + dice.below(min((size - back) / 3, longest_scattered))
      for at in back..back + length { yard.paint(Spot { ring, at }, true) }
      back += 3 * length + dice.below(4)
    }
  }
}

pub fn explain(refusal: Refusal) -> Text {
  match refusal {
    :too_full(cells) => "Refused: that would leave {balls_in(cells)} balls in a ring of {cells.size} boxes. A ring has to stay under half full."
    :tray_is_empty => "The tray is empty. Erase some balls to put them back in it."
  }
}
