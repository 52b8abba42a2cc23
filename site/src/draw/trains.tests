import ../layout { is_near }
import ../scenes { Scene }

test "every ball on every ring is a bead of its run's color, and there are no others" {
  world = World(each(Scene.junction, Scene.quilt, Scene.rosette))
  drawn = beads_of(world)
  expect drawn.size == 200 - world.yard.tray
  for ring in world.yard.rings {
    for run in ring.runs {
      for at in run {
        middle = world.middle_of(ring.cells[at].place)
        expect drawn.filter(bead => is_near(bead.at, middle)).map(bead => bead.color)
          == [run_color(run.size)]
      }
    }
  }
}

test "as a lap ends, the beads have reached the boxes where the next lap has its balls" {
  var world = World(each(Scene.junction, Scene.quilt, Scene.rosette))
  world.run(0.9999)
  arriving = beads_of(world)
  world.run(1, limit: 1)
  arrived = beads_of(world)
  expect arriving.size == arrived.size
  for bead in arrived {
    expect arriving.any(other => is_near(other.at, bead.at) and other.color == bead.color)
  }
}

test "every run on every ring has a thread from its last ball to its first" {
  world = World(each(Scene.junction, Scene.quilt, Scene.rosette))
  threads = couplings_of(world)
  for ring in world.yard.rings {
    for run in ring.runs {
      own = threads.filter(thread => thread.color == (run_color(run.size) * 0.7).opaque())
      expect own.any(thread => is_near(thread.from, world.middle_of(ring.cells[run[0]].place)))
      expect own.any(
        thread => is_near(thread.to, world.middle_of(ring.cells[run[run.size - 1]].place))
      )
    }
  }
}
