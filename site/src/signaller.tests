import ./scenes { Scene }

fn all_lengths(yard: Yard) -> List<Int> { yard.rings.flat_map(ring => ring.lengths).sorted() }

test "the signaller keeps joining and splitting rings, and never breaks a run" {
  scene = each(Scene.junction, Scene.eight, Scene.quilt, Scene.rosette)
  var yard = scene.yard(), signaller = Signaller(1), joins = 0, splits = 0
  (layout, lengths) = (scene.layout(), all_lengths(yard))
  for _ in 0..200 {
    rings_before = yard.rings.size
    yard.step()
    signaller.work(edit yard, layout)
    joins += Int(yard.rings.size < rings_before)
    splits += Int(yard.rings.size > rings_before)
    expect all_lengths(yard) == lengths
  }

  expect joins >= 3 and splits >= 3 and joins + splits <= 200 / laps_between_throws
}

test "the signaller leaves a layout with no switches alone" {
  var yard = Scene.overtaking.yard(), signaller = Signaller(1)
  signaller.work(edit yard, Scene.overtaking.layout())
  expect yard == Scene.overtaking.yard()
}
