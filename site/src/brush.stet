// Works out which boxes or bead the pointer is on.
import shading { Vec2 }
import ./draw/beads { Bead }
import ./world { World }

// A drag lets go of its track when the pointer strays this many boxes from it.
const leash: F32 = 2.5

// The nearest box that's no farther away than `reach`.
pub fn box_near(world: World, point: Vec2, reach: F32) -> Int? {
  places = List.filled_by(world.layout.box_count(), place => place)
  nearest = try places.min_by(place => distance(world, place, point))
  if distance(world, nearest, point) <= reach { nearest } else { none }
}

// The bead that's pressed at a point, whose nearest box is at `place`. Of beads that overlap there,
// the last is drawn on top. A press beside one counts too, up to about half a box along the track,
// as it does for a ball in a box.
pub fn bead_under(world: World, drawn: [Bead], point: Vec2, place: Int) -> Bead? {
  if drawn.last_where(bead => (bead.at - point).length() <= beads.radius) is some(top) {
    return top
  }

  nearest = try drawn.min_by(bead => (bead.at - point).length())
  reach = distance(world, place, point).hypot(0.5)
  if (nearest.at - point).length() <= reach { nearest } else { none }
}

// A drag, by the box that it's on. That's none once it has let go of its track, and until it comes
// within reach of another.
pub data Brush { place: Int? }

// Returns the boxes to paint on the way.
pub fn Brush.move_to(edit self, world: World, point: Vec2, reach: F32) -> List<Int> {
  if @place is some(from) {
    passed = boxes_toward(world, from, point)
    last = passed.last() else from
    if distance(world, last, point) <= max(leash, reach) {
      @place = last
      return passed
    }
  }

  @place = box_near(world, point, reach)
  if @place is some(landed) { [landed] } else { [] }
}

// The boxes that a drag passes on its way from a box to a point. It follows the ring, so a quick or
// shaky hand still paints one unbroken run.
fn boxes_toward(world: World, from: Int, point: Vec2) -> List<Int> {
  spot = world.yard.spot_of(from)
  cells = world.yard.rings[spot.ring].cells
  var passed = List<Int>(), at: Int = spot.at
  loop {
    choices = [at, (at + 1) % cells.size, (at - 1).floor_mod(cells.size)]
    next = choices.min_by(choice => distance(world, cells[choice].place, point)) else at
    if next == at { break }
    at = next
    passed.push(cells[at].place)
  }

  passed
}

fn distance(world: World, place: Int, point: Vec2) -> F32 {
  (world.middle_of(place) - point).length()
}
