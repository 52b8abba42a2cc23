// What's picked out in the picture and the ledger: the brush's box, and the rings that are lit. The
// pointer and the keys share the one brush.
import ./focus { Focus }

pub var focus = Focus {}

pub fn show(focus: Focus) { @focus = focus }

pub fn clear() { @focus = Focus {} }

// Puts the brush on a box and lights its ring, or puts the brush away.
pub fn put_brush(place: Int?) {
  @focus = if place is some(found) { Focus { rings: [found], box: found } } else { Focus {} }
}
