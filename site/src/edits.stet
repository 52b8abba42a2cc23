// The changes that a person can make to a yard between laps.
import ./layout { Layout }
import ./rules/ring { balls_in }
import ./rules/yard { Refusal, Yard }
import ./switches

pub type Edit = throw(switch: Int)

pub fn apply(edit yard: Yard, layout: Layout, change: Edit) {
  match change {
    :throw(number) => switches.throw(edit yard, layout.switches[number])
  }
}

pub fn explain(refusal: Refusal) -> Text {
  match refusal {
    :too_full(cells) => "Refused: that would leave {balls_in(cells)} balls in a ring of {cells.size} boxes. A ring has to stay under half full."
    :tray_is_empty => "The tray is empty. Erase some balls to put them back in it."
  }
}
