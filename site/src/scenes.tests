import random { Rng }

// A scene after someone has thrown switches at random and painted in blocks, anywhere from lightly
// to as much as is allowed. The paint goes on a few wheels, so the tray has enough to crowd them.
pub fn painted_yard(scene: Scene, edit dice: Rng) -> Yard {
  layout = scene.layout()
  var yard = Yard(layout.wheels.map(wheel => wheel.size))
  for switch in layout.switches {
    if dice.chance(0.4) { switches.throw(edit yard, switch) }
  }

  for wheel in dice.sample(layout.wheels, dice.between(1, layout.wheels.size)) {
    for _ in 0..dice.between(1, 12) {
      back = dice.below(wheel.size)
      for at in back..back + dice.between(1, 9) {
        _ = yard.paint(yard.spot_of(wheel.first_place + at % wheel.size), true) catch _ { break }
      }
    }
  }

  yard
}

// A person's own wheels, which are often as small or as large as they can be.
pub fn random_wheels(edit dice: Rng) -> Scene {
  count = dice.between(1, 8)
  var sizes = List.filled(count, if count == 1 { 3 } else { 12 })
  for _ in 0..dice.below(2 * count + 1) {
    spare = 600 - sizes.sum()
    sizes[dice.below(count)] += match dice.below(6) {
      0 => spare
      1 => dice.between(0, spare)
      else => min(dice.between(1, 9), spare)
    }
  }

  :own(sizes)
}

test "a lone wheel has 3 to 600 boxes, and a row has up to 8 wheels of at least 12" {
  allowed: List<List<Int>> = [[3], [600], [12, 12], [12, 588], List.filled(8, 75)]
  refused: List<List<Int>> = [
    [],
    [2],
    [601],
    [11, 12],
    [12, 11],
    [13, 588],
    List.filled(9, 12),
    [12, Int.max_value()],
  ]
  expect allowed.all(sizes => Sizes.of(sizes) is not none)
  expect refused.all(sizes => Sizes.of(sizes) is none)
}

test "every scene can be built, and has each of its layout's boxes" {
  for scene in presets {
    places = scene.yard().rings.flat_map(ring => ring.cells.map(cell => cell.place))
    expect places.sorted() == List.filled_by(scene.layout().box_count(), place => place)
  }
}

expect Scene.overtaking.yard().rings.map(ring => ring.lengths) == [[7, 4, 2, 1]]
expect Scene.eight.yard().rings.map(ring => ring.lengths) == [[8, 6, 5, 4, 3, 2, 1]]
