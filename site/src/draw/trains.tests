import random
import ../edits { Edit }
import ../layout { Layout }
import ../passings { Passing }
import ../rules/ring { Ring }
import ../rules/yard { Yard }
import ../scenes { Scene }
import ../test_helpers/places { is_near }

test "every ball on every ring is a bead of its run's color, and there are no others" {
  world = World(each(Scene.junction, Scene.quilt, Scene.rosette))
  drawn = beads_of(world)
  expect drawn.size == 200 - world.yard.tray
  for ring in world.yard.rings {
    for run in ring.runs {
      for at in run {
        middle = world.middle_of(ring.cells[at].place)
        expect drawn.filter(bead => is_near(bead.at, middle)).map(bead => bead.color)
          == [run_color(run.size)]
      }
    }
  }
}

test "as a lap ends, the beads have reached the boxes where the next lap has its balls" {
  var world = World(each(Scene.junction, Scene.quilt, Scene.rosette))
  world.run(0.9999)
  arriving = beads_of(world)
  world.run(1, limit: 1)
  arrived = beads_of(world)
  expect arriving.size == arrived.size
  for bead in arrived {
    expect arriving.any(other => is_near(other.at, bead.at) and other.color == bead.color)
  }
}

test "every run on every ring has a thread from its last ball to its first" {
  world = World(each(Scene.junction, Scene.quilt, Scene.rosette))
  threads = couplings_of(world)
  for ring in world.yard.rings {
    for run in ring.runs {
      own = threads.filter(thread => thread.color == (run_color(run.size) * 0.7).opaque())
      expect own.any(thread => is_near(thread.from, world.middle_of(ring.cells[run[0]].place)))
      expect own.any(
        thread => is_near(thread.to, world.middle_of(ring.cells[run[run.size - 1]].place))
      )
    }
  }
}

// The places that have a ball, of those on a ring as it is now.
fn balls_at(ring: Ring, yard: Yard) -> List<Int> {
  ring.cells.map(cell => cell.place).filter(place => {
    spot = yard.spot_of(place)
    yard.rings[spot.ring].cells[spot.at].has_ball
  })
}

fn random_edit(layout: Layout, edit dice: random.Rng) -> Edit {
  match dice.below(12) {
    0 => :clear
    1 => :scatter(dice.below(1000))
    2 => :straighten
    3..=5 => :throw(dice.below(layout.switches.size))
    else => :paint(dice.below(layout.box_count()), dice.chance(0.5))
  }
}

test "a flash shows for a lap, unless an edit changes its ring's balls or leaves it none" (
  seed: u32,
) {
  set_time_limit(2m)
  var dice = random.new(seed)
  scene = dice.choice([Scene.eight, :junction, :own([12, 30, 12])]) else panic("there are scenes")
  var world = World(scene)
  for _ in 0..4 {
    var lit = passings.between(world.history, world.time() - 1.0, world.time())
    past = world.history.laps.filter(lap => lap.number < world.laps)
    for _ in 0..dice.below(5) {
      before = copy world.yard
      _ = world.make(random_edit(world.layout, edit dice)) catch _ {}
      lit.retain(passing => {
        ring = world.yard.rings[world.yard.spot_of(passing.place).ring]
        not ring.runs.is_empty() and balls_at(ring, world.yard) == balls_at(ring, before)
      })

      expect_flashes(world, lit)
    }

    // The bands are printed from these.
    expect world.history.laps.filter(lap => lap.number < world.laps) == past

    edited_at = world.time()
    world.run(0.5)
    expect_flashes(
      world,
      lit.filter(passing => passing.time >= world.time() - 1.0)
        + passings.between(world.history, edited_at, world.time()),
    )
    world.run(0.5)
  }
}

fn expect_flashes(world: World, lit: [Passing]) {
  expect flashes_of(world).map(flash => flash.from)
    == lit.map(passing => world.middle_of(passing.place))
}
