import ./rules/yard { supply }
import ./scenes { Scene }

test "clearing puts every ball back in the tray" {
  var yard = Scene.junction.yard()
  apply(edit yard, Scene.junction.layout(), :clear)
  expect yard.tray == supply and yard.rings.all(ring => ring.lengths.is_empty())
}

// Scattering isn't undone if it's refused part of the way through, so it must never be.
test "scattering is never refused, and gives every ring some runs" {
  scene = Scene.all[each(0..5)]
  expect scene.layout().box_count() <= 3 * supply
  var yard = scene.yard()
  for seed in 0..3 {
    apply(edit yard, scene.layout(), :scatter(seed))
    expect yard.rings.all(ring => 0 < 3 * balls_in(ring.cells) <= ring.cells.size)
  }
}
