// A mouse that isn't being moved never moves or hides the brush. But when the page shifts under
// one, a browser reports that it has come onto a row or a knob, or left the canvas. So while the
// brush is out, that waits until the mouse is seen to move.
import ./focus { Focus }
import ./highlight

// Where in the window the mouse last moved to.
var position: (F64, F64)? = none

// What to highlight when it next moves.
var deferred: Focus? = none

pub fn is_mouse(event: PointerEvent) -> Bool { not event.touch and not event.pen }

// A browser may report a move that goes nowhere.
pub fn is_at_rest(event: PointerEvent) -> Bool {
  is_mouse(event) and @position == (event.client_x, event.client_y)
}

// Any pointer has come onto a row or a knob. `rings` has a place on each ring that it lights.
pub fn enter(event: PointerEvent, rings: [Int]) {
  highlight_once_moved(event, Focus { rings: rings.list() })
}

// Any pointer has left a row, a knob or the canvas.
pub fn leave(event: PointerEvent) { highlight_once_moved(event, Focus {}) }

fn highlight_once_moved(event: PointerEvent, focus: Focus) {
  @deferred = if is_mouse(event) and highlight.focus.box is not none { focus } else { none }
  if @deferred is none { highlight.show(focus) }
}

// A move on the canvas places the brush for itself, so what was waiting is out of date.
pub fn drop_deferred() { @deferred = none }

// This hears each move anywhere in the window, after the canvas has.
pub fn note_move(event: PointerEvent) {
  if not is_mouse(event) or is_at_rest(event) { return }
  @position = (event.client_x, event.client_y)
  if @deferred.take() is some(focus) { highlight.show(focus) }
}

// No move follows this, so it counts as one, unless the mouse has never moved at all.
pub fn leave_window(event: PointerEvent) {
  if @position is not none { note_move(event) }
}
