// What a switch on the map means for the rings in a yard.
import ./layout { Layout, Switch }
import ./rules/ring { Ring }
import ./rules/yard { Yard, has_same_runs, is_spliced }

pub fn throw(edit yard: Yard, switch: Switch) {
  claim fails == must_refuse(old yard, switch)
  claim if fails { identical(yard, old yard) } else { is_spliced_at(yard, old yard, switch) }
  claim if succeeds { yard.rings.size != old yard.rings.size }
  claim every ring in old yard.rings { lies_on(ring, switch) or yard.rings.has(ring) }
  claim if is_clear(old yard, switch) { has_same_runs(yard.rings, old yard.rings) }

  yard.splice(yard.spot_of(switch.a.place()), yard.spot_of(switch.b.place()))
}

pub spec fn must_refuse(yard: Yard, switch: Switch) -> Bool {
  yard.must_refuse_splice(yard.spot_of(switch.a.place()), yard.spot_of(switch.b.place()))
}

pub spec fn is_spliced_at(now: Yard, before: Yard, switch: Switch) -> Bool {
  is_spliced(
    now.rings,
    before.rings,
    before.spot_of(switch.a.place()),
    before.spot_of(switch.b.place()),
  )
}

pub spec fn lies_on(ring: Ring, switch: Switch) -> Bool {
  any cell in ring.cells {
    cell.place == switch.a.place() or cell.place == switch.b.place()
  }
}

// The rings alone say which way a switch lies, so the picture can't disagree with them.
pub fn is_thrown(yard: Yard, switch: Switch) -> Bool {
  spot = yard.spot_of(switch.a.place())
  cells = yard.rings[spot.ring].cells
  not switch.a.wheel.has(cells[(spot.at - 1).floor_mod(cells.size)].place)
}

// The numbers of the switches that are thrown, in order.
pub fn thrown_in(yard: Yard, layout: Layout) -> List<Int> {
  List
    .filled_by(layout.switches.size, number => number)
    .filter(number => is_thrown(yard, layout.switches[number]))
}

// A layout's track with no balls on it, and with the switches of these numbers thrown.
pub fn empty_yard(layout: Layout, thrown: [Int]) -> Yard {
  var yard = Yard(layout.wheels.map(wheel => wheel.size))
  for number, switch in layout.switches {
    if thrown.has(number) {
      throw(edit yard, switch) catch _ { panic("an empty ring is never too full") }
    }
  }

  yard
}

pub fn would_split(yard: Yard, switch: Switch) -> Bool {
  yard.spot_of(switch.a.place()).ring == yard.spot_of(switch.b.place()).ring
}

// Whether the carrier passes it empty on both tracks. Throwing it then breaks up no run.
pub fn is_clear(yard: Yard, switch: Switch) -> Bool {
  yard.is_quiet_at(yard.spot_of(switch.a.place()))
    and yard.is_quiet_at(yard.spot_of(switch.b.place()))
}
