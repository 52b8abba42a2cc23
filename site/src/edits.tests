import ./scenes { Scene }

test "clearing puts every ball back in the tray" {
  var yard = Scene.junction.yard()
  apply(edit yard, Scene.junction.layout(), :clear)
  expect yard.tray == supply and yard.rings.all(ring => ring.lengths.is_empty())
}

// The proof that scattering isn't refused needs this limit on a layout's size.
test "scattering is never refused, and gives every ring some runs" {
  scene = scenes.presets[each(0..5)]
  expect scene.layout().box_count() <= 3 * supply
  var yard = scene.yard()
  for seed in 0..3 {
    apply(edit yard, scene.layout(), :scatter(seed))
    expect yard.rings.all(ring => 0 < 3 * balls_in(ring.cells) <= ring.cells.size)
  }
}

test "the same goes for a person's own wheels" (seed: u32) {
  var dice = random.new(seed)
  scene = scenes.random_wheels(edit dice)
  var yard = scene.yard()
  apply(edit yard, scene.layout(), :scatter(seed))
  expect yard.rings.all(ring => 0 < 3 * balls_in(ring.cells) <= ring.cells.size)
}

test "a scattering that empties the tray part of the way through changes nothing" {
  var yard = Yard([400, 400])
  yard.paint(yard.spot_of(799), true)
  before = copy yard
  expect apply(edit yard, Scene.eight.layout(), :scatter(1)) fails Refusal.tray_is_empty
  expect yard == before
}

test "each number throws its own switch, and no other" {
  scene = each(Scene.junction, Scene.quilt, Scene.rosette)
  layout = scene.layout()
  for number in 0..layout.switches.size {
    var yard = Yard(layout.wheels.map(wheel => wheel.size))
    apply(edit yard, layout, :throw(number))
    for other, switch in layout.switches {
      expect switches.is_thrown(yard, switch) == (other == number)
    }
  }
}
