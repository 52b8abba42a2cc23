import random
import ./test_helpers/places { boxes, connections_in, places_of_balls }
import ./test_helpers/random_tracks { played_yard, random_wheels }

test "any world comes back ball for ball and switch for switch" (
  scene: Scene,
  seed: u32,
  is_paused: Bool,
) {
  set_time_limit(2m)
  expect_to_come_back(scene, seed, is_paused)
}

test "so does one on a person's own wheels" (seed: u32) {
  set_time_limit(2m)
  var dice = random.new(seed)
  expect_to_come_back(random_wheels(edit dice), seed, true)
}

fn expect_to_come_back(scene: Scene, seed: u32, is_paused: Bool) {
  var dice = random.new(seed)
  yard = played_yard(scene, edit dice)
  text = json.encode(Kept.of(Snapshot { scene, yard, laps: seed }, is_paused))
  read_back = json.decode<Kept>(text)
  snapshot = read_back.snapshot() else panic("it was turned away")
  expect (snapshot.scene, snapshot.laps, read_back.is_paused) == (scene, Int(seed), is_paused)
  expect connections_in(snapshot.yard) == connections_in(yard) and snapshot.yard.tray == yard.tray
}

fn can_open(scene: Scene, balls: List<Int>, thrown: List<Int> = [], laps: Int = 0) -> Bool {
  Kept { scene, thrown, balls, laps, is_paused: true }.snapshot() is not none
}

test "a ring that's half full is turned away, going by how the switches lie" {
  expect can_open(:overtaking, boxes(0, 28)) and not can_open(:overtaking, boxes(0, 29))
  expect can_open(:eight, boxes(72, 99), thrown: [0]) and not can_open(:eight, boxes(72, 99))
}

test "more balls than the tray has are turned away" {
  balls = boxes(0, 551).filter(place => place % 12 < 5)
  expect can_open(:rosette, balls[..200].list()) and not can_open(:rosette, balls[..201].list())
}

test "so is a ball, a switch or a lap that no world could have" {
  expect can_open(:eight, [0, 127], thrown: [0], laps: most_laps)
  wrong: List<List<Int>> = [[-1], [128], [0, 0]]
  for list in wrong {
    expect not can_open(:eight, list) and not can_open(:eight, [], thrown: list)
  }

  for laps in [-1, most_laps + 1, Int.max_value()] { expect not can_open(:eight, [], laps: laps) }
}

test "whatever is kept, it opens with just the balls that it lists, or not at all" (kept: Kept) {
  snapshot = kept.snapshot() else return
  expect places_of_balls(snapshot.yard) == kept.balls
}
