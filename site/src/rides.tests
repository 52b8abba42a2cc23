import ./test_helpers/rings { ring_of }

test "the carrier stacks up a run, and sets it down in the boxes beyond" {
  rides = rides_of(Course.of(ring_of("ooo.....")))
  expect rides.map(ride => (ride.from, ride.to)) == [(2, 3), (1, 4), (0, 5)]
  expect rides.map(ride => (ride.along(0), ride.height(rides, 0))) == [(2.5, 0), (1.5, 0), (0.5, 0)]
  expect rides.map(ride => (ride.along(3), ride.height(rides, 3))) == [(3, 1), (3, 2), (3, 3)]
  expect rides.map(ride => (ride.along(8), ride.height(rides, 8))) == [(3.5, 0), (4.5, 0), (5.5, 0)]
}

test "in a collision, the runs trade balls" {
  rides = rides_of(Course.of(ring_of("oo.oo.....")))
  expect rides.map(ride => (ride.length_before, ride.length_after))
    == [(3, 1), (3, 3), (1, 3), (3, 3)]
}
