// Where boxes are, on a track and on the map.
import shading { Vec2 }
import ../rules/ring { Cell }
import ../rules/yard { Yard }

// The places from one to another, with both ends.
pub fn boxes(first: Int, last: Int) -> List<Int> {
  List.filled_by(last + 1 - first, k => first + k)
}

// Each box, with the place of the one after it. That's all of a track, however its rings are
// listed.
pub fn connections_in(yard: Yard) -> List<(Cell, Int)> {
  var connections = List<(Cell, Int)>()
  for ring in yard.rings {
    for at, cell in ring.cells {
      connections.push((cell, ring.cells[(at + 1) % ring.cells.size].place))
    }
  }

  connections.sorted_by(connection => connection.0.place)
}

pub fn places_of_balls(yard: Yard) -> List<Int> {
  cells = yard.rings.flat_map(ring => ring.cells)
  cells.filter(cell => cell.has_ball).map(cell => cell.place).sorted()
}

pub fn is_near(a: Vec2, b: Vec2) -> Bool { (a - b).length() < 0.01 }
