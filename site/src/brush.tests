test "the brush finds the box under the pointer, and nothing away from the track" {
  world = World(:junction)
  for place in 0..world.layout.box_count() by 7 {
    expect box_near(world, world.middle_of(place), 1) == place
  }

  expect box_near(world, Vec2.zero(), 1) is none
}

test "a drag skips no box, in either direction" {
  world = World(:overtaking)
  expect boxes_toward(world, 58, world.middle_of(2) * 1.1, 1) == [59, 0, 1, 2]
  expect boxes_toward(world, 5, world.middle_of(2), 1) == [4, 3, 2]
  expect boxes_toward(world, 5, world.middle_of(20) * 2, 1) == []
}

test "a drag follows a thrown switch onto the other wheel" {
  world = World(:eight)
  expect boxes_toward(world, 69, world.middle_of(102), 1) == [70, 71, 100, 101, 102]
}

test "a drag that leaves its ring picks up the one that it lands on" {
  world = World(:rosette)
  expect boxes_toward(world, 0, world.middle_of(400), 1) == [400]
}
