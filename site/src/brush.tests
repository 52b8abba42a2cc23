import random
import ./draw/carriers
import ./draw/trains
import ./layout { knob_radius }
import ./scenes { Scene }
import ./test_helpers/random_tracks { random_wheels }

test "the brush finds the box under the pointer, and nothing away from the track" {
  world = World(:junction)
  for place in 0..world.layout.box_count() by 7 {
    expect box_near(world, world.middle_of(place), 1) == place
  }

  expect box_near(world, Vec2.zero(), 1) is none
}

fn dragged(world: World, from: Int, point: Vec2) -> List<Int> {
  var brush = Brush { place: from }
  brush.move_to(world, point, 1)
}

test "a drag skips no box, in either direction" {
  world = World(:overtaking)
  expect dragged(world, 58, world.middle_of(2) * 1.1) == [59, 0, 1, 2]
  expect dragged(world, 5, world.middle_of(2)) == [4, 3, 2]
  expect dragged(world, 5, world.middle_of(20) * 2) == []
}

test "a drag follows a thrown switch onto the other wheel" {
  world = World(:eight)
  expect dragged(world, 69, world.middle_of(102)) == [70, 71, 100, 101, 102]
}

test "a drag that leaves its ring picks up the one that it lands on" {
  world = World(:rosette)
  expect dragged(world, 0, world.middle_of(400)) == [400]
}

test "wherever a drag wanders, it paints whenever it's on a track, and only near the pointer" (
  scene: Scene,
  seed: u32,
) {
  (world, stride) = (World(scene), F32(0.5))
  var dice = random.new(seed)
  var last_painted = dice.below(world.layout.box_count())
  var brush = Brush { place: last_painted }, point = world.middle_of(last_painted)
  for _ in 0..6 {
    goal = world.middle_of(dice.below(world.layout.box_count()))
    while point != goal {
      way = goal - point
      point = if way.length() <= stride { goal } else { point + way.normalize_or_zero() * stride }
      for place in brush.move_to(world, point, 1.1) {
        expect (world.middle_of(place) - point).length() <= 2.5 + stride
        last_painted = place
      }
    }

    // Beside a switch, that may be a box of the track that it was following.
    expect (world.middle_of(last_painted) - goal).length() <= 2.5
  }
}

// One ring with balls in these boxes, part of the way through a lap.
fn in_mid_lap(balls: [Int], phase: F32) -> World {
  var world = World(:overtaking)
  world.make(:clear)
  for place in balls { world.make(:paint(place, true)) }
  world.run(phase)
  world
}

// Where the bead lands that's pressed this far round the ring, and this far outside it.
fn landing_at(world: World, along: F64, aside: F32 = 0) -> Int? {
  on_track = world.point(world.yard.rings[0], F32(along))
  point = on_track + on_track.normalize_or_zero() * aside
  bead_under(world, trains.beads_of(world), point, try box_near(world, point, 2))?.landing
}

test "a press beside a bead counts, and one on the bare track ahead or behind doesn't" {
  world = in_mid_lap([10, 11], 0.25)
  expect [10.2, 10.6, 11.4, 11.6, 12.4, 12.8].map(along => landing_at(world, along))
    == [none, 12, 12, 13, 13, none]
  expect [10.2, 11, 12, 12.8].map(along => landing_at(world, along, aside: 1.5))
    == [none, 12, 13, none]
}

test "where two beads overlap, the press is on the one that shows" {
  // The single bead is at 3.15, on its way back to box 2. It's drawn over one of the longer run's,
  // which is at 3.25 and bound for box 6.
  world = in_mid_lap([0, 1, 3, 4], 0.35)
  expect [3.25, 3.65].map(along => landing_at(world, along)) == [2, 6]
}

test "every bead's landing is the box where it's drawn as the lap ends" (scene: Scene, laps: u8) {
  var world = World(scene)
  world.run(F32(laps % 16) + 0.9999)
  for bead in trains.beads_of(world) + carriers.beads_of(world) {
    expect box_near(world, bead.at, 0.1) == bead.landing
  }
}

test "each box of a person's own wheels can be pressed, clear of every knob's button" (seed: u32) {
  set_time_limit(2m)
  var dice = random.new(seed)
  var world = World(random_wheels(edit dice))
  for number in 0..world.layout.switches.size {
    if dice.chance(0.6) { world.make(:throw(number)) }
  }

  world.animate(1)
  for place in 0..world.layout.box_count() {
    middle = world.middle_of(place)
    to_knob = world.layout.switches.map(switch => (switch.knob() - middle).length()).min() else 99
    expect to_knob > knob_radius * 1.5
    if to_knob < 4 or place < 3 { expect box_near(world, middle, 1.1) == place }
  }
}
