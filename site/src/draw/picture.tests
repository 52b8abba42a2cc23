import random
import ../edits { Edit }
import ../ink
import ../scenes { Scene }
import ../signaller { Signaller }
import ../test_helpers/random_tracks { random_wheels }

// Throws a switch, and paints or erases a solid or dotted stretch until that's refused.
fn meddle(edit world: World, edit dice: random.Rng) {
  (switch_count, box_count) = (world.layout.switches.size, world.layout.box_count())
  var changes = List<Edit>()
  if switch_count > 0 { changes.push(:throw(dice.below(switch_count))) }
  (first, stride, has_ball) = (dice.below(box_count), dice.between(1, 2), dice.chance(0.8))
  for k in 0..dice.between(1, 60) {
    changes.push(:paint((first + k * stride) % box_count, has_ball))
  }

  for change in changes {
    _ = world.make(change) catch _ { break }
  }
}

// A panic while drawing would stop the world for good, and no proof rules one out.
test "however the track is crowded and spliced, all of a frame can be worked out" (
  scene: Scene,
  seed: u32,
) {
  set_time_limit(2m)
  work_out_frames(scene, seed)
}

test "the same goes for a person's own wheels" (seed: u32) {
  set_time_limit(2m)
  var dice = random.new(seed)
  work_out_frames(random_wheels(edit dice), seed)
}

fn work_out_frames(scene: Scene, seed: u32) {
  var world = World(scene), dice = random.new(seed)
  if dice.chance(0.5) { world.signaller = Signaller(seed) }
  for _ in 0..5 {
    for _ in 0..dice.below(12) { meddle(edit world, edit dice) }
    world.run(F32(dice.float() * 3.0))
    world.animate(0.1)
    for balls in [trains.beads_of(world), carriers.beads_of(world)] {
      expect balls.size == 200 - world.yard.tray and balls.all(bead => bead.at.length() < 1000)
    }

    drawn = trains.couplings_of(world)
      + trains.flashes_of(world)
      + carriers.strokes_of(world)
      + track.strokes_of(world, Focus {})
      + track.start_marks_of(world, 2)
      + track.alarm_of(world)
    expect drawn.all(stroke => stroke.from.length() < 1000 and stroke.to.length() < 1000)
    expect ink.print(world.history.current(), world.layout).size
      == ink.width(world.layout) * ink.rows_per_lap
    world.hurry(1)
  }
}
