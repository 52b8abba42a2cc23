// A brush for someone who has no pointer. It's the same one that follows the mouse, so it's drawn
// the same way.
import ./highlight
import ./pointer
import ./session

// While it's put away, each of its keys does only this. Place 0 is the first ring's first box.
fn bring_out_brush() { highlight.put_brush(0) }

// Moves it along its ring, the way that the runs go.
pub fn move_brush(boxes: Int) {
  place = highlight.focus.box else return bring_out_brush()
  spot = session.yard.spot_of(place)
  cells = session.yard.rings[spot.ring].cells
  highlight.put_brush(cells[(spot.at + boxes).floor_mod(cells.size)].place)
}

// Goes through the rings in the ledger's order.
pub fn visit_next_ring() {
  place = highlight.focus.box else return bring_out_brush()
  here = session.yard.rings[session.yard.spot_of(place).ring].lowest_place()
  later = session.yard.rings.map(ring => ring.lowest_place()).filter(other => other > here)
  highlight.put_brush(later.min() else 0)
}

pub fn dab() {
  place = highlight.focus.box else return bring_out_brush()
  session.request(:paint(place, pointer.tool == :paint))
}
