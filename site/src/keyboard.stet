// A brush for someone who has no pointer. It's the same one that follows the mouse, so it's drawn
// the same way. Whichever of its keys is pressed first brings it out, at the first box.
import ./pointer
import ./session

// Moves it along its ring, the way that the runs go.
pub fn move_brush(boxes: Int) {
  place = session.focus.box else return pointer.hover(0)
  spot = session.yard.spot_of(place)
  cells = session.yard.rings[spot.ring].cells
  pointer.hover(cells[(spot.at + boxes).floor_mod(cells.size)].place)
}

// Goes through the rings in the ledger's order.
pub fn visit_next_ring() {
  place = session.focus.box else return pointer.hover(0)
  here = session.yard.rings[session.yard.spot_of(place).ring].lowest_place()
  later = session.yard.rings.map(ring => ring.lowest_place()).filter(other => other > here)
  pointer.hover(later.min() else 0)
}

pub fn dab() {
  place = session.focus.box else return pointer.hover(0)
  session.request(:paint(place, pointer.tool == :paint))
}
