test "a lone wheel has 3 to 600 boxes, and a row has up to 8 wheels of at least 12" {
  allowed: List<List<Int>> = [[3], [600], [12, 12], [12, 588], List.filled(8, 75)]
  refused: List<List<Int>> = [
    [],
    [2],
    [601],
    [11, 12],
    [12, 11],
    [13, 588],
    List.filled(9, 12),
    [12, Int.max_value()],
  ]
  expect allowed.all(sizes => Sizes.of(sizes) is not none)
  expect refused.all(sizes => Sizes.of(sizes) is none)
}

test "every scene can be built, and has each of its layout's boxes" {
  for scene in presets {
    places = scene.yard().rings.flat_map(ring => ring.cells.map(cell => cell.place))
    expect places.sorted() == List.filled_by(scene.layout().box_count(), place => place)
  }
}

expect Scene.overtaking.yard().rings.map(ring => ring.lengths) == [[7, 4, 2, 1]]
expect Scene.eight.yard().rings.map(ring => ring.lengths) == [[8, 6, 5, 4, 3, 2, 1]]
