// Tracks that are made at random, for tests that try many.
import random { Rng }
import ../rules/yard { Yard }
import ../scenes { Scene }
import ../switches
import ../world { Snapshot }

// A person's own wheels, which are often as small or as large as they can be.
pub fn random_wheels(edit dice: Rng) -> Scene {
  count = dice.between(1, 8)
  var sizes = List.filled(count, if count == 1 { 3 } else { 12 })
  for _ in 0..dice.below(2 * count + 1) {
    spare = 600 - sizes.sum()
    sizes[dice.below(count)] += match dice.below(6) {
      0 => spare
      1 => dice.between(0, spare)
      else => min(dice.between(1, 9), spare)
    }
  }

  :own(sizes)
}

// A scene after someone has thrown switches at random and painted in blocks, anywhere from lightly
// to as much as is allowed. The paint goes on a few wheels, so the tray has enough to crowd them.
pub fn painted_yard(scene: Scene, edit dice: Rng) -> Yard {
  layout = scene.layout()
  var yard = Yard(layout.wheels.map(wheel => wheel.size))
  for switch in layout.switches {
    if dice.chance(0.4) { switches.throw(edit yard, switch) }
  }

  for wheel in dice.sample(layout.wheels, dice.between(1, layout.wheels.size)) {
    for _ in 0..dice.between(1, 12) {
      back = dice.below(wheel.size)
      for at in back..back + dice.between(1, 9) {
        _ = yard.paint(yard.spot_of(wheel.first_place + at % wheel.size), true) catch _ { break }
      }
    }
  }

  yard
}

// A painted track, after laps and throws have left its rings in any order and begun anywhere.
pub fn played_yard(scene: Scene, edit dice: Rng) -> Yard {
  var yard = painted_yard(scene, edit dice)
  for switch in scene.layout().switches {
    yard.step()
    if dice.chance(0.5) {
      _ = switches.throw(edit yard, switch) catch _ {}
    }
  }

  yard
}

pub fn random_snapshot(edit dice: Rng) -> Snapshot {
  scene = if dice.chance(0.5) { scenes.presets[dice.below(5)] } else { random_wheels(edit dice) }
  yard = played_yard(scene, edit dice)
  Snapshot { scene, yard, laps: dice.below(Int(10).pow(dice.between(0, 12)) + 1) }
}
