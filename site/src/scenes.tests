import random { Rng }

// A scene after someone has thrown switches at random and painted in blocks, anywhere from lightly
// to as much as is allowed. The paint goes on a few wheels, so the tray has enough to crowd them.
pub fn painted_yard(scene: Scene, edit dice: Rng) -> Yard {
  layout = scene.layout()
  var yard = Yard(layout.wheels.map(wheel => wheel.size))
  for switch in layout.switches {
    if dice.chance(0.4) { switches.throw(edit yard, switch) }
  }

  for wheel in dice.sample(layout.wheels, dice.between(1, layout.wheels.size)) {
    for _ in 0..dice.between(1, 12) {
      back = dice.below(wheel.size)
      for at in back..back + dice.between(1, 9) {
        _ = yard.paint(yard.spot_of(wheel.first_place + at % wheel.size), true) catch _ { break }
      }
    }
  }

  yard
}

test "every scene can be built, and has each of its layout's boxes" {
  for scene in Scene.all {
    places = scene.yard().rings.flat_map(ring => ring.cells.map(cell => cell.place))
    expect places.sorted() == List.filled_by(scene.layout().box_count(), place => place)
  }
}

expect Scene.overtaking.yard().rings.map(ring => ring.lengths) == [[7, 4, 2, 1]]
expect Scene.eight.yard().rings.map(ring => ring.lengths) == [[8, 6, 5, 4, 3, 2, 1]]
