// The layouts that a person can choose from, and the runs that each one begins with.
import json { Json }
import ./layout { Layout, Neighbor }
import ./rules/yard { Spot, Yard }
import ./switches

pub type Scene = junction | overtaking | eight | quilt | rosette | own(Sizes)

pub Scene is Json

// The sizes of a person's own wheels, from left to right.
pub type Sizes = List<Int> where are_within_limits(it)

pub const most_wheels = 8
pub const most_boxes = 600

// A wheel in a row needs room for its switches.
pub fn fewest_boxes(wheels: Int) -> Int {
  if wheels == 1 { 3 } else { 12 }
}

fn are_within_limits(sizes: [Int]) -> Bool {
  1 <= sizes.size <= most_wheels
    and sizes.all(size => fewest_boxes(sizes.size) <= size <= most_boxes)
    and sizes.sum() <= most_boxes
}

// The ones that can always be chosen.
pub const presets: List<Scene> = [:junction, :overtaking, :eight, :quilt, :rosette]

pub table Scene.title(self) -> Str {
  :junction   => "Junction"
  :overtaking => "One ring"
  :eight      => "Figure of eight"
  :quilt      => "Quilt"
  :rosette    => "Rosette"
  :own(_)     => "My own"
}

pub fn Scene.layout(self) -> Layout {
  match self {
    :junction => junction()
    :overtaking => Layout(60, [])
    :eight => Layout(72, [Neighbor { size: 56, beside: 0, degrees: 0 }])
    :quilt => quilt()
    :rosette => rosette()
    :own(sizes) => Layout.row(sizes)
  }
}

// Three large wheels in a row, with four small ones that link them above and below.
fn junction() -> Layout {
  small = [45, 135, 225, 315].map(degrees => Neighbor { size: 40, beside: 0, degrees })
  east = Neighbor { size: 80, beside: 1, degrees: 315 }
  west = Neighbor { size: 80, beside: 2, degrees: 225 }
  Layout(80, small + [east, west])
}

// Four columns of three.
fn quilt() -> Layout {
  neighbors = List.filled_by(11, k => if k < 3 {
    Neighbor { size: 40, beside: k, degrees: 0 }
  } else {
    Neighbor { size: 40, beside: k - 3, degrees: 90 }
  })

  Layout(40, neighbors)
}

// Six petals round a heart, and six leaves that each touch two petals.
fn rosette() -> Layout {
  petals = List.filled_by(6, k => Neighbor { size: 36, beside: 0, degrees: 60 * k + 30 })
  leaves = List.filled_by(6, k => Neighbor { size: 48, beside: k + 1, degrees: 60 * k + 90 })
  Layout(48, petals + leaves)
}

// The run lengths for each wheel in turn. The list repeats if there are more wheels.
fn Scene.runs(self) -> List<List<Int>> {
  match self {
    :junction => [
      [8, 5, 4, 3, 2, 1],
      [4, 3, 2, 1],
      [5, 3, 2],
      [5, 2, 1, 1],
      [6, 3, 1],
      [7, 6, 4, 3, 2, 1],
      [8, 6, 5, 2, 2, 1],
    ]
    :overtaking => [[7, 4, 2, 1]]
    :eight => [[8, 5, 3, 1], [6, 4, 2]]
    :quilt => [[5, 2, 1], [4, 3], [6, 2], [3, 2, 1], [7, 1]]
    :rosette => [[8, 4, 1], [3, 2, 1], [5, 2], [6, 3], [4, 2, 1], [7, 1]]
    :own(_) => [[]]
  }
}

// The switches that are thrown at the start.
fn Scene.thrown(self) -> List<Int> {
  match self {
    :junction => [0, 7]
    :eight => [0]
    :quilt => [3, 8, 13]
    :overtaking | :rosette | :own(_) => []
  }
}

pub fn Scene.yard(self) -> Yard {
  (layout, runs) = (@layout(), @runs())
  var yard = Yard(layout.wheels.map(wheel => wheel.size))
  _ = {
    for number in 0..layout.wheels.size { spread_runs(edit yard, number, runs[number % runs.size]) }
    for number in @thrown() {
      switch = layout.switches[number]
      while not switches.is_clear(yard, switch) { yard.step() }
      switches.throw(edit yard, switch)
    }
  } catch _ {
    panic("the scene {@name} is too full")
  }

  yard
}

// Gives each run a stretch of its own length to move into, and shares out the rest of the ring.
fn spread_runs(edit yard: Yard, ring: Size, lengths: [Int]) {
  spare = yard.rings[ring].cells.size - 2 * lengths.sum()
  var back = 0
  for length in lengths {
    for at in back..back + length { yard.paint(Spot { ring, at }, true) }
    back += 2 * length + spare / lengths.size
  }
}
