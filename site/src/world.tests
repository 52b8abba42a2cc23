test "a world opens at lap 0, with a full history" {
  world = World(:overtaking)
  expect world.laps == 0 and world.history.laps.size == history.depth
  expect world.courses().map(course => course.ring) == world.yard.rings
}

test "a world stops exactly at its limit, with every ball in a box" {
  var world = World(:overtaking)
  world.run(1.5)
  expect (world.laps, world.phase, world.next_rest()) == (1, 0.5, 2)
  world.run(3.25, limit: 3)
  expect (world.laps, world.phase, world.next_rest()) == (3, 0, 3)
  world.run(0.5, limit: 3)
  expect (world.laps, world.phase) == (3, 0)
}

test "a thrown switch joins two rings at once, and swings over in a moment" {
  var world = World(:rosette)
  world.make(:throw(4))
  expect world.yard.rings.size == 12 and world.courses().size == 12
  world.animate(throw_seconds / 2)
  expect world.throws[4] == 0.5 and world.throws[5] == 0
  world.animate(throw_seconds)
  expect world.throws[4] == 1
}

test "a ring can be painted to the brim with one long run, which keeps its length" {
  var world = World(:overtaking)
  world.make(:clear)
  for place in 0..29 { world.make(:paint(place, true)) }
  expect world.make(:paint(29, true)) fails Refusal.too_full(_)
  expect world.alarm.places.size == 60
  world.run(7)
  expect world.yard.rings[0].lengths == [29]
  expect world.courses()[0].trips[0].to[0] - world.courses()[0].trips[0].from[0] == 29
}

test "a refused edit raises the alarm, and changes nothing else" {
  var world = World(:eight)
  world.make(:clear)
  for place in 100..128 { world.make(:paint(place, true)) }
  before = copy world
  expect world.make(:throw(0)) fails Refusal.too_full(_)
  expect world.alarm.places.sorted() == List.filled_by(56, k => 72 + k)
  expect world.yard == before.yard and world.history == before.history
}

test "a snapshot brings back its own layout and switches, with no glow and no past" {
  var world = World(:eight)
  world.run(2.5)
  (snapshot, yard) = (world.snapshot(), copy world.yard)
  world.open(:rosette)
  world.make(:clear)
  for place in 0..24 {
    _ = world.make(:paint(place, true)) catch _ {}
  }

  expect world.alarm.strength == 1
  last_serial = world.history.current().serial

  world.restore(snapshot)
  expect (world.scene, world.laps, world.phase) == (:eight, 2, 0) and world.yard == yard
  expect world.layout == Scene.eight.layout() and world.throws == [1] and world.alarm == Alarm {}
  expect world.history.laps.map(lap => lap.number) == [2]
  expect last_serial < world.history.first_serial <= world.history.current().serial
}
