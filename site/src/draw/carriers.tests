import ../scenes { Scene }
import ../test_helpers/places { is_near }
import ./trains

fn is_like(a: Bead, b: Bead) -> Bool {
  change = a.color - b.color
  is_near(a.at, b.at) and change.r.abs() + change.g.abs() + change.b.abs() < 0.01
}

fn are_alike(a: [Bead], b: [Bead]) -> Bool {
  a.size == b.size and b.all(bead => a.any(other => is_like(bead, other)))
}

test "on every ring, the carrier's balls begin and end a lap where the trains do" {
  var world = World(each(Scene.junction, Scene.quilt, Scene.rosette))
  expect are_alike(beads_of(world), trains.beads_of(world))
  world.run(0.9999)
  set_down = beads_of(world)
  world.run(1, limit: 1)
  expect are_alike(set_down, trains.beads_of(world))
}

test "every ring has a cart, which goes round it once in a lap" {
  var world = World(each(Scene.junction, Scene.quilt, Scene.rosette))
  for quarter in 0..4 {
    hubs = strokes_of(world).filter(stroke => stroke.color == palette.track_bed.opaque())
    expect hubs.size == world.yard.rings.size
    for course in world.courses() {
      cells = course.ring.cells
      place = cells[(course.start + cells.size * quarter / 4) % cells.size].place
      expect hubs.any(hub => is_near(hub.from, world.layout.point(place, 0, world.throws)))
    }

    world.run(0.25)
  }
}
