import random
import ./scenes { Scene }

test "the brush finds the box under the pointer, and nothing away from the track" {
  world = World(:junction)
  for place in 0..world.layout.box_count() by 7 {
    expect box_near(world, world.middle_of(place), 1) == place
  }

  expect box_near(world, Vec2.zero(), 1) is none
}

fn dragged(world: World, from: Int, point: Vec2) -> List<Int> {
  var brush = Brush { place: from }
  brush.move_to(world, point, 1)
}

test "a drag skips no box, in either direction" {
  world = World(:overtaking)
  expect dragged(world, 58, world.middle_of(2) * 1.1) == [59, 0, 1, 2]
  expect dragged(world, 5, world.middle_of(2)) == [4, 3, 2]
  expect dragged(world, 5, world.middle_of(20) * 2) == []
}

test "a drag follows a thrown switch onto the other wheel" {
  world = World(:eight)
  expect dragged(world, 69, world.middle_of(102)) == [70, 71, 100, 101, 102]
}

test "a drag that leaves its ring picks up the one that it lands on" {
  world = World(:rosette)
  expect dragged(world, 0, world.middle_of(400)) == [400]
}

test "wherever a drag wanders, it paints whenever it's on a track, and only near the pointer" (
  scene: Scene,
  seed: u32,
) {
  (world, stride) = (World(scene), F32(0.5))
  var dice = random.new(seed)
  var last_painted = dice.below(world.layout.box_count())
  var brush = Brush { place: last_painted }, point = world.middle_of(last_painted)
  for _ in 0..6 {
    goal = world.middle_of(dice.below(world.layout.box_count()))
    while point != goal {
      way = goal - point
      point = if way.length() <= stride { goal } else { point + way.normalize_or_zero() * stride }
      for place in brush.move_to(world, point, 1.1) {
        expect (world.middle_of(place) - point).length() <= 2.5 + stride
        last_painted = place
      }
    }

    // Beside a switch, that may be a box of the track that it was following.
    expect (world.middle_of(last_painted) - goal).length() <= 2.5
  }
}
