import ./notation
import ./rules/ring { Cell }
import ./scenes { Scene }
import ./test_helpers/places { connections_in }
import ./test_helpers/random_tracks { painted_yard, random_wheels }
import ./test_helpers/texts { lines, ones, zeros }

test "clearing puts every ball back in the tray" {
  var yard = Scene.junction.yard()
  apply(edit yard, Scene.junction.layout(), :clear)
  expect yard.tray == supply and yard.rings.all(ring => ring.lengths.is_empty())
}

// The proof that scattering isn't refused needs this limit on a layout's size.
test "scattering is never refused, and gives every ring some runs" {
  scene = scenes.presets[each(0..5)]
  expect scene.layout().box_count() <= 3 * supply
  var yard = scene.yard()
  for seed in 0..3 {
    apply(edit yard, scene.layout(), :scatter(seed))
    expect yard.rings.all(ring => 0 < 3 * balls_in(ring.cells) <= ring.cells.size)
  }
}

test "the same goes for a person's own wheels" (seed: u32) {
  var dice = random.new(seed)
  scene = random_wheels(edit dice)
  var yard = scene.yard()
  apply(edit yard, scene.layout(), :scatter(seed))
  expect yard.rings.all(ring => 0 < 3 * balls_in(ring.cells) <= ring.cells.size)
}

test "a scattering that empties the tray part of the way through changes nothing" {
  var yard = Yard([400, 400])
  yard.paint(yard.spot_of(799), true)
  before = copy yard
  expect apply(edit yard, Scene.eight.layout(), :scatter(1)) fails Refusal.tray_is_empty
  expect yard == before
}

test "each number throws its own switch, and no other" {
  scene = each(Scene.junction, Scene.quilt, Scene.rosette)
  layout = scene.layout()
  for number in 0..layout.switches.size {
    var yard = Yard(layout.wheels.map(wheel => wheel.size))
    apply(edit yard, layout, :throw(number))
    for other, switch in layout.switches {
      expect switches.is_thrown(yard, switch) == (other == number)
    }
  }
}

// What Straighten should give, box by box: each keeps its ball, and leads to the next on its own
// wheel.
fn straight_connections(yard: Yard, layout: Layout) -> List<(Cell, Int)> {
  connections_in(yard).map(((cell, _)) => {
    wheel = layout.wheel_of(cell.place)
    (cell, if wheel.has(cell.place + 1) { cell.place + 1 } else { wheel.first_place })
  })
}

// Returns whether it was refused.
fn expect_to_straighten(before: Yard, layout: Layout) -> Bool {
  wanted = straight_connections(before, layout)
  crowded = layout.wheels.first_where(
    wheel => 2 * wanted.count(((cell, _)) => cell.has_ball and wheel.has(cell.place)) >= wheel.size
  )

  var yard = copy before
  _ = apply(edit yard, layout, :straighten) catch refusal {
    wheel = crowded else panic("it was refused, and no wheel is crowded")
    expect refusal == :too_full(wanted[wheel.first_place..][..wheel.size].map(((cell, _)) => cell))
    expect yard == before
    return true
  }

  expect crowded is none and connections_in(yard) == wanted and yard.tray == before.tray
  expect switches.thrown_in(yard, layout).is_empty()
  thrown = layout.switches.filter(switch => switches.is_thrown(before, switch))
  for wheel in layout.wheels {
    if thrown.any(switch => switch.a.wheel == wheel or switch.b.wheel == wheel) { continue }
    expect yard.rings.has(before.rings[before.spot_of(wheel.first_place).ring])
  }

  expect (yard == before) == thrown.is_empty()
  false
}

test "straightening parts the wheels and moves no ball, or is refused for a crowded wheel" {
  set_time_limit(2m)
  var dice = random.new(1), refusals = 0
  for round in 0..150 {
    scene = if round % 2 == 0 { scenes.presets[round % 5] } else { random_wheels(edit dice) }
    layout = scene.layout()
    var yard = painted_yard(scene, edit dice)

    // A wheel that has been joined and split off again no longer starts at its first box.
    for switch in layout.switches {
      if dice.chance(0.3) {
        _ = switches.throw(edit yard, switch) catch _ {}
      }
    }

    if expect_to_straighten(yard, layout) { refusals += 1 }
  }

  expect 15 < refusals < 135
}

test "a wheel that's exactly half full can't be straightened, and one with a ball fewer can" {
  for (balls, is_refused) in [(6, true), (5, false)] {
    text = "layout: 12 12 20 / thrown: 1 2 / {ones(balls)}{zeros(44 - balls)}"
    world = notation.parse(lines(text))
    expect expect_to_straighten(world.yard, world.scene.layout()) == is_refused
  }
}

test "straightening works where pressing the knobs in order would be refused" {
  // Four wheels in a circle make two rings. One of those has every ball, and is under half full
  // only with the empty wheel that's joined to it.
  layout = Scene.junction.layout()
  var yard = switches.empty_yard(layout, [2, 4, 5, 6, 7])
  for (first, count) in [(12, 39), (240, 30), (291, 9)] {
    for place in first..first + count { yard.paint(yard.spot_of(place), true) }
  }

  expect apply(edit yard, layout, :throw(2)) fails Refusal.too_full(_)
  expect not expect_to_straighten(yard, layout)
}
