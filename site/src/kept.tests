import random
import ./rules/ring { Cell }
import ./scenes { painted_yard, random_wheels }

// Each box, with the place of the one after it. That's all of a track, however its rings are
// listed.
pub fn links_of(yard: Yard) -> List<(Cell, Int)> {
  var links = List<(Cell, Int)>()
  for ring in yard.rings {
    for at, cell in ring.cells {
      links.push((cell, ring.cells[(at + 1) % ring.cells.size].place))
    }
  }

  links.sorted_by(link => link.0.place)
}

test "any world comes back ball for ball and switch for switch" (
  scene: Scene,
  seed: u32,
  is_paused: Bool,
) {
  set_time_limit(2m)
  expect_to_come_back(scene, seed, is_paused)
}

test "so does one on a person's own wheels" (seed: u32) {
  set_time_limit(2m)
  var dice = random.new(seed)
  expect_to_come_back(random_wheels(edit dice), seed, true)
}

fn expect_to_come_back(scene: Scene, seed: u32, is_paused: Bool) {
  var dice = random.new(seed)
  var yard = painted_yard(scene, edit dice)
  for switch in scene.layout().switches {
    yard.step()
    if dice.chance(0.5) {
      _ = switches.throw(edit yard, switch) catch _ {}
    }
  }

  text = json.encode(Kept.of(Snapshot { scene, yard, laps: seed }, is_paused))
  read_back = json.decode<Kept>(text)
  snapshot = read_back.snapshot() else panic("it was turned away")
  expect (snapshot.scene, snapshot.laps, read_back.is_paused) == (scene, Int(seed), is_paused)
  expect links_of(snapshot.yard) == links_of(yard) and snapshot.yard.tray == yard.tray
}

fn can_open(scene: Scene, balls: List<Int>, thrown: List<Int> = [], laps: Int = 0) -> Bool {
  Kept { scene, thrown, balls, laps, is_paused: true }.snapshot() is not none
}

fn places(first: Int, count: Int) -> List<Int> { List.filled_by(count, k => first + k) }

test "a ring that's half full is turned away, going by how the switches lie" {
  expect can_open(:overtaking, places(0, 29)) and not can_open(:overtaking, places(0, 30))
  expect can_open(:eight, places(72, 28), thrown: [0]) and not can_open(:eight, places(72, 28))
}

test "more balls than the tray has are turned away" {
  balls = places(0, 552).filter(place => place % 12 < 5)
  expect can_open(:rosette, balls[..200].list()) and not can_open(:rosette, balls[..201].list())
}

test "so is a ball, a switch or a lap that no world could have" {
  expect can_open(:eight, [0, 127], thrown: [0], laps: most_laps)
  wrong: List<List<Int>> = [[-1], [128], [0, 0]]
  for list in wrong {
    expect not can_open(:eight, list) and not can_open(:eight, [], thrown: list)
  }

  for laps in [-1, most_laps + 1, Int.max_value()] { expect not can_open(:eight, [], laps: laps) }
}

test "whatever is kept, it opens with just the balls that it lists, or not at all" (kept: Kept) {
  snapshot = kept.snapshot() else return
  expect links_of(snapshot.yard).filter(link => link.0.has_ball).map(link => link.0.place)
    == kept.balls
}
